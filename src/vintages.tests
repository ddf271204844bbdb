import random

fn entry(year: Int, position: F64, uncertainty: Uncertainty) -> Vintage {
  Vintage { year, position, uncertainty }
}

expect Uncertainty.of(0.0) is none and Uncertainty.of(F64.infinity()) is none
expect merge([]).is_empty()

test "different years are kept as they are, oldest first" {
  expect merge([entry(2000, 5.0, 1.0), entry(1950, 9.0, 3.0)])
    == [entry(1950, 9.0, 3.0), entry(2000, 5.0, 1.0)]
}

test "an entry with half the uncertainty has four times the weight" {
  merged = merge([entry(2000, 20.0, 2.0), entry(2000, 10.0, 1.0)])
  expect merged.size == 1
  expect merged[0].position.is_near(12.0, 1e-12)
  expect merged[0].uncertainty.is_near(0.8.sqrt(), 1e-12)
}

test "weights that would overflow or vanish still give an average" {
  uncertainty: Uncertainty = each(5e-324, 1e-200, 1e200, 1.7e308)
  expect merge([entry(2000, 10.0, uncertainty), entry(2000, 20.0, uncertainty)])[0].position == 15.0
}

// There are few years, so that they often repeat.
type SampleYear = Int where 2000 <= it <= 2004
data Sample { year: SampleYear, position: i16, uncertainty: u8 }

fn entries_of(samples: [Sample]) -> List<Vintage> {
  samples.map(sample => {
    entry(sample.year, F64(sample.position) / 10.0, (F64(sample.uncertainty) + 1.0) / 10.0)
  })
}

test "each year gets the textbook inverse-variance average" (samples: List<Sample>) {
  entries = entries_of(samples)
  merged = merge(entries)
  var found = 0
  for year in 2000..=2004 {
    group = entries.filter(other => other.year == year)
    if group.is_empty() { continue }
    weight = group.sum(other => other.uncertainty.powi(-2))
    mean = group.sum(other => other.position * other.uncertainty.powi(-2)) / weight
    expect merged[found].year == year
    expect merged[found].position.is_near(mean, 1e-9)
    expect merged[found].uncertainty.is_near(1.0 / weight.sqrt(), 1e-12)
    found += 1
  }

  expect merged.size == found
}

test "the order of the entries makes no difference" (samples: List<Sample>, seed: Int) {
  var shuffled = entries_of(samples), rng = random.new(seed)
  rng.shuffle(edit shuffled)
  expect merge(shuffled) == merge(entries_of(samples))
}
