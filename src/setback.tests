import random
import ./samples { decades }
import ./selection

fn fits_of(record: [Vintage]) -> (Fit, List<Fit>) {
  :fitted(chosen, candidates) = selection.analyze(record).outcome else panic("it should be fitted")
  (chosen, candidates)
}

fn line_in(year: Int, record: [Vintage], baseline: Baseline = :land) -> Line {
  (chosen, candidates) = fits_of(record)
  line_for(chosen, candidates, record, Horizon { year, baseline })
}

const retreat = [100.0, 95.0, 90.0, 85.0]

test "a steady retreat, worked by hand" {
  line = line_in(2050, decades(retreat))
  error = (1.0 / 4.0 + 45.0.powi(2) / 500.0).sqrt()
  expect line.projected.position.is_near(70.0, 1e-9) and line.projected.error.is_near(error, 1e-9)
  expect line.position.is_near(70.0 - 2.0 * error, 1e-9)
  expect line.distance.is_near(15.0 + 2.0 * error, 1e-9)
  expect line.set_by == :linear
}

test "with the baseline at sea the same shore is gaining, and its gain isn't counted on" {
  line = line_in(2050, decades(retreat), :sea)
  expect line.projected.position.is_near(70.0, 1e-9)
  expect line.position.is_near(85.0 + 2.0 * 0.7.sqrt(), 1e-9)
}

test "a retreat that turns back is held at its turn" {
  // The parabola is lowest, at 0, in 2030.
  line = line_in(2070, decades([250.0, 160.0, 90.0, 40.0, 10.0], 1e-6))
  expect line.projected.position.is_near(160.0, 1e-6) and line.position.is_near(0.0, 1e-4)
}

test "the horizon may be from 0 to 200 years after the last vintage" {
  expect line_in(each(2020, 2220), decades(retreat)) succeeds
  expect line_in(
    each(2019, 2221, Int.min_value(), Int.max_value()),
    decades(retreat),
  ) fails :out_of_reach
}

// A horizon may be any Int, but no file can give vintages like these.
test "years at the ends of an Int don't overflow" {
  (first, other_end) =
    each((Int.min_value(), Int.max_value()), (Int.max_value() - 4, Int.min_value()))
  record = List.filled_by(4, at => Vintage { year: first + at, position: 0.0, uncertainty: 1.0 })
  expect line_in(first + 4, record) succeeds
  expect line_in(other_end, record) fails :out_of_reach
}

test "a horizon is only far if it's further ahead than the record is long" {
  expect not line_in(2050, decades(retreat)).is_far and line_in(2051, decades(retreat)).is_far
}

// At each size, adding 6 to a printed AICc rounds one way or the other.
test "a contender goes by its printed AICc" (whole: u16, millionths: u32) {
  (chosen, _) = fits_of(decades(retreat))
  printed = Int(whole) * each(1, 10_000) * 1_000_000 + Int(millionths)
  best = Fit { ..chosen, aicc: F64(printed) / 1e6 }
  expect is_contender(Fit { ..chosen, aicc: F64(printed + 6_000_000) / 1e6 }, best)
  expect not is_contender(Fit { ..chosen, aicc: F64(printed + 6_000_001) / 1e6 }, best)
}

test "a saturating fit that's only the straight line doesn't contend, but a jump does" {
  (line, candidates) = fits_of(decades([8.0, 7.0, 6.0, 5.0, 4.0, 3.0, 2.0, 1.0]))
  expect candidates[2].aicc < line.aicc + 6.0 and not is_contender(candidates[2], line)

  (flat, others) = fits_of(decades([1.0, -0.1, 0.0, 0.1, 0.0, 0.0, 0.0, 0.0]))
  expect flat.model == :linear and others[2].shape == :jump
  expect others[2].rates.latest.standard_error is none
  expect is_contender(others[2], flat)
}

// The search steps away from the straight line here, gains a little by rounding, and has no bend.
test "a saturating fit that's refined to no bend is still only the straight line" {
  positions = [
    100.00000006190352, 97.00000003095175, 94.00000003095175, 91.0, 88.0, 85.0,
    81.99999996904825, 78.99999996904825, 75.99999993809648,
  ]

  (line, candidates) = fits_of(decades(positions, 3.095176001754004e-8))
  expect candidates[2].chi_square < line.chi_square and candidates[2].shape == :line
  expect not is_contender(candidates[2], line)
}

// It jumps to a level of 100, with a standard error of 0.5, so its limit is exactly 99.
test "a tie on real data goes to the last vintage, whatever the rounding errors" {
  offset = F64(each(0..50)) * 1.7
  for (last, expected) in [(99.0, none), (99.00001, some(Model.saturating))] {
    record = decades([160.0, 99.75, 100.5, 100.75, last].map(position => position + offset))
    expect line_in(2050, record).set_by == expected
  }
}

test "a tie goes to the last vintage and then to the models in order, however they're listed" {
  sources: List<Model?> = [none, :linear, :accelerating, :saturating]
  first = each(0..4)
  var limits = List.filled_by(4, at => {
    Limit { model: sources[at], position: if at < first { 5.000001 } else { 5.0 } }
  })

  limits.swap(0, each(0..4))
  limits.swap(1, each(1..4))
  expect source_of(5.0, limits) == sources[first]
}

test "a line is refused when a number overflows, and not before" {
  (record, baseline) = each(
    (decades([0.0, 1e307, 2e307, 3e307], 1e300), Baseline.sea),  // the position
    (decades([0.0, 1e307, 2e307, 3e307], 1e300), Baseline.land),  // the same, on the seaward side
    (decades([0.0; 4], 5e307), Baseline.land),  // its error
    (decades([5e307, -5e307, -5e307, 5e307], 1e300), Baseline.land),  // its widened error
    (decades([0.0; 4], 1.5e307), Baseline.land),  // twice its error
    (decades([1.5e308, 1.4e308, 1.3e308, 1.2e308], 1e300), Baseline.land),  // the distance
  )

  expect line_in(2020, record, baseline) succeeds
  expect line_in(2220, record, baseline) fails :too_large
}

// A shoreline that may bend either way, with uneven years and up to three times its stated noise.
fn rough_record(edit rng: random.Rng) -> List<Vintage> {
  var record = List<Vintage>(), age = 0
  (rate, curve, drop) = (rng.normal(), 0.01 * rng.normal(), 20.0 * rng.normal())
  (decay, noise) = ((5.0 * rng.float() - 4.0).exp(), 3.0 * rng.float())
  for _ in 0..rng.between(4, 10) {
    t = F64(age)
    trend = rate * t + curve * t * t + drop * (-decay * t).exp()
    uncertainty = 0.2 + 5.0 * rng.float()
    record.push(Vintage {
      year: age,
      position: trend + noise * uncertainty * rng.normal(),
      uncertainty,
    })

    age += rng.between(1, 20)
  }

  record
}

test "an ordinary shore always has a line, which a later horizon never brings nearer" (seed: Int) {
  var rng = random.new(seed), distance = 0.0
  record = rough_record(edit rng)
  (chosen, candidates) = fits_of(record)
  expect is_contender(chosen, chosen)
  last = record[record.size - 1]
  for ahead in [0, 1, 2, 10, 50, 199, 200] {
    line =
      line_for(chosen, candidates, record, Horizon { year: last.year + ahead, baseline: :land })
    expect line.position <= min(last.position, line.projected.position - 2.0 * line.projected.error)
    expect line.distance >= distance
    distance = line.distance
  }
}

// The parabola never fits worse than the line, and from eight years its penalty is at most 5.6
// more.
test "only a record of up to seven vintages has a line that omits acceleration" (seed: Int) {
  var rng = random.new(seed)
  record = rough_record(edit rng)
  if line_in(record[record.size - 1].year, record).omits_acceleration { expect record.size <= 7 }
}

test "measuring from the sea mirrors the line" (seed: Int) {
  var rng = random.new(seed)
  record = rough_record(edit rng)
  year = record[record.size - 1].year + rng.below(201)
  from_land = line_in(year, record)
  from_sea =
    line_in(year, record.map(vintage => Vintage { ..vintage, position: -vintage.position }), :sea)
  expect from_sea.position == -from_land.position and from_sea.distance == from_land.distance
  expect from_sea.set_by == from_land.set_by
}

test "no numbers at all make it panic" (entries: List<Vintage>, ahead: u8, baseline: Baseline) {
  selection.Analysis { record, outcome } = selection.analyze(entries)
  :fitted(chosen, candidates) = outcome else return
  year = record[record.size - 1].year.checked_add(Int(ahead)) else return
  _ = line_for(chosen, candidates, record, Horizon { year, baseline }) catch _ { return }
}
