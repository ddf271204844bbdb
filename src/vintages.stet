// A transect's measurements, and how those of one year are merged.

// One standard deviation of a position, in the same unit.
pub type Uncertainty = F64 where it > 0.0 and it.is_finite(), "has to be a number above zero"

// Where the shoreline was in one year, as a distance from the baseline.
//
// A file's years have four digits, but that's a rule of survey.stet's alone. Merging, fitting and
// projecting don't rely on it, and are tested with any year.
pub data Vintage { year: Int, position: F64, uncertainty: Uncertainty }

// Averages two entries with weights of 1 / uncertainty². It works with the ratio of the weights,
// since the weights themselves can overflow.
fn weighted_average(a: Vintage, b: Vintage) -> Vintage {
  (surer, other) = if a.uncertainty <= b.uncertainty { (a, b) } else { (b, a) }
  ratio = surer.uncertainty / other.uncertainty
  other_weight = ratio * ratio
  total_weight = 1.0 + other_weight
  Vintage {
    year: a.year,
    position: surer.position + (other.position - surer.position) * (other_weight / total_weight),
    uncertainty: surer.uncertainty / total_weight.sqrt(),
  }
}

pub spec fn has_year(entries: [Vintage], year: Int) -> Bool {
  any entry in entries { entry.year == year }
}

// True if the years strictly increase, so that no year is there twice.
pub spec fn is_chronological(vintages: [Vintage]) -> Bool {
  every later in 0..vintages.size {
    every earlier in 0..later { vintages[earlier].year < vintages[later].year }
  }
}

// Sorting on every field keeps even the rounding independent of the order of the entries.
fn sort_key(entry: Vintage) -> (Int, u64, u64) {
  (entry.year, entry.position.ordered_bits(), entry.uncertainty.ordered_bits())
}

fn in_fixed_order(entries: [Vintage]) -> List<Vintage> { entries.sorted_by(sort_key) }

fn merge_neighbors(sorted: [Vintage]) -> List<Vintage> {
  proved require every later in 0..sorted.size {
    every earlier in 0..later { sorted[earlier].year <= sorted[later].year }
  }

  claim is_chronological(result)
  claim every entry in sorted { has_year(result, entry.year) }
  claim every vintage in result { has_year(sorted, vintage.year) }

  var merged = List<Vintage>()
  for at, entry in sorted {
    invariant every vintage in merged { at > 0 and vintage.year <= sorted[at - 1].year }

    if merged.last() is some(last) and last.year == entry.year {
      merged[merged.size - 1] = weighted_average(last, entry)
    } else {
      merged.push(entry)
    }
  }

  merged
}

// Returns one vintage for each year that has an entry, oldest first.
pub fn merge(entries: [Vintage]) -> List<Vintage> {
  claim is_chronological(result)
  claim every entry in entries { has_year(result, entry.year) }
  claim every vintage in result { has_year(entries, vintage.year) }

  merge_neighbors(in_fixed_order(entries))
}

proof fn only_copies_tie(a: Vintage, b: Vintage) {
  claim if sort_key(a) == sort_key(b) { identical(a, b) }
}

pub proof fn order_is_ignored(a: [Vintage], b: [Vintage]) {
  require is_permutation(a, b)
  claim identical(merge(a), merge(b))

  first = in_fixed_order(a)
  second = in_fixed_order(b)

  // Sorting only reorders, so the two lists still have the same entries.
  prove is_permutation(first, second)
  prove every i in 1..second.size {
    sort_key(second[i - 1]) < sort_key(second[i]) or identical(second[i - 1], second[i])
  } by {
    only_copies_tie(second[i - 1], second[i])
  }

  // Since different entries never tie, they have only one sorted order.
  permutation_sorted(first, second, (x, y) => sort_key(x) < sort_key(y))
}
