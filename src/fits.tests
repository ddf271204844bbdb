import random
import ./samples { decades }
import ./textbook { Observation }

fn expect_estimate(found: Estimate, value: F64, standard_error: F64) {
  expect found.value.is_near(value, 1e-9)
  expect found.standard_error is some(error) and error.is_near(standard_error, 1e-9)
}

expect not qualifies(:linear, 3) and qualifies(:linear, 4)
expect not qualifies(:accelerating, 4) and qualifies(:accelerating, 5)
expect not qualifies(:saturating, 4) and qualifies(:saturating, 5)

test "a line, worked by hand" {
  line = fit(:linear, decades([101.0, 89.0, 79.0, 71.0], 2.0))

  // The squares of the years' distances from their mean add up to 500.
  expect_estimate(line.rates.mean, -1.0, 2.0 / 500.0.sqrt())
  expect line.rates.latest == line.rates.mean
  expect line.rates.acceleration == Estimate { value: 0.0, standard_error: none }
  expect line.chi_square.is_near(1.0, 1e-12)
  expect line.aicc == 1.0 + 4.0 + 12.0
}

test "a parabola, worked by hand" {
  parabola = fit(:accelerating, decades([100.0, 99.0, 96.0, 91.0, 84.0], 2.0))

  // About the middle year, the variances of the coefficients of t and t² are independent.
  (of_t, of_square) = (4.0 / 1000.0, 4.0 / 140_000.0)
  expect_estimate(parabola.rates.mean, -0.4, of_t.sqrt())
  expect_estimate(parabola.rates.latest, -0.8, (of_t + 1600.0 * of_square).sqrt())
  expect_estimate(parabola.rates.acceleration, -0.02, 2.0 * of_square.sqrt())
  expect parabola.aicc == 6.0 + 24.0
}

test "a distance that halves every ten years" {
  rates = fit(:saturating, decades([160.0, 80.0, 40.0, 20.0, 10.0], 2.0)).rates
  decay = 2.0.ln() / 10.0
  expect rates.mean.value.is_near(-150.0 / 40.0, 1e-7)
  expect rates.latest.value.is_near(-10.0 * decay, 1e-7)
  expect rates.acceleration.value.is_near(10.0 * decay * decay, 1e-7)
}

test "a jump has a mean rate, but its latest rate of zero claims no standard error" {
  rates = fit(:saturating, decades([50.0, 19.0, 20.0, 21.0, 20.0], 2.0)).rates
  expect_estimate(rates.mean, -30.0 / 40.0, 5.0.sqrt() / 40.0)
  expect rates.latest.value.abs() < 1e-12 and rates.latest.standard_error is none
  expect rates.acceleration.standard_error is none
}

test "a fit says whether it's a line, a jump or a curve" {
  (positions, saturating_shape) = each(
    ([100.0, 99.0, 96.0, 91.0, 84.0], Shape.line),
    ([50.0, 19.0, 20.0, 21.0, 20.0], Shape.jump),
    ([160.0, 80.0, 40.0, 20.0, 10.0], Shape.curve),
  )

  shapes = Model.all.map(model => fit(model, decades(positions, 2.0)).shape)
  expect shapes == [:line, :curve, saturating_shape]
}

fn position_after(model: Model, record: [Vintage], years_ahead: Size) -> Estimate {
  curve_of(fit(model, record), record).position(years_ahead) else panic("it shouldn't overflow")
}

test "a line's later positions, worked by hand" {
  ahead = each(0, 1, 200)
  from_middle = F64(ahead) + 15.0
  expect_estimate(
    position_after(:linear, decades([101.0, 89.0, 79.0, 71.0], 2.0), ahead),
    85.0 - from_middle,
    2.0 * (1.0 / 4.0 + from_middle.powi(2) / 500.0).sqrt(),
  )
}

test "a parabola is followed through its turn, worked by hand" {
  // It turns 10 years after its last vintage. 50 years after its middle one, t² is 2300 above its
  // mean.
  expect_estimate(
    position_after(:accelerating, decades([25.0, 16.0, 9.0, 4.0, 1.0], 2.0), 30),
    4.0,
    2.0 * (1.0 / 5.0 + 2500.0 / 1000.0 + 2300.0.powi(2) / 140_000.0).sqrt(),
  )
}

test "a distance that halves every ten years goes on halving" {
  record = decades([160.0, 80.0, 40.0, 20.0, 10.0], 2.0)
  expect position_after(:saturating, record, 20).value.is_near(2.5, 1e-11)
}

test "a jump stays at its level, with the standard error of the mean of the later vintages" {
  var record = decades([50_000.0, 19.0, 20.0, 21.0, 20.0], 2.0)
  record[0].year = each(1989, 1980, 1000)
  record[0].uncertainty = each(0.001, 2.0, 1000.0)
  expect fit(:saturating, record).rates.latest.standard_error is none
  expect_estimate(position_after(:saturating, record, each(0, 1, 200)), 20.0, 1.0)
}

test "a later position that overflows is none" {
  record = each(decades([0.0, 1e307, 2e307, 3e307], 1e300), decades([0.0; 4], 5e307))
  curve = curve_of(fit(:linear, record), record)
  expect curve.position(0) is not none and curve.position(200) is none
}

test "the standard errors match the scatter of repeated surveys" {
  model = each(Model.all)
  truth = decades([160.0, 112.0, 78.4, 54.9, 38.4, 26.9, 18.8], 2.0)
  expected = fit(model, truth).rates
  var rng = random.new(1), squares = 0.0
  for _ in 0..2000 {
    survey = decades(truth.map(vintage => vintage.position + 2.0 * rng.normal()), 2.0)
    squares += (fit(model, survey).rates.latest.value - expected.latest.value).powi(2)
  }

  scatter = (squares / 2000.0).sqrt()
  expect expected.latest.standard_error is some(error) and (scatter / error).is_near(1.0, 0.05)
}

test "moving the baseline or the calendar changes nothing" {
  model = each(Model.all)
  record = decades([160.0, 81.0, 39.0, 22.0, 9.0], 2.0)
  moved = record.map(vintage => {
    Vintage { ..vintage, year: vintage.year - 5000, position: vintage.position + 5e9 }
  })

  expect fit(model, moved) == fit(model, record)
}

test "numbers that an F64 can't resolve are a breakdown" {
  model = each(Model.all)
  expect fit(model, decades([1.0, 2.0, 3.0, 4.0, 5.0], 1e-14)) fails :out_of_range
  expect fit(model, decades([0.0; 5], 5e-324)) fails :out_of_range
  expect fit(model, decades([-1e308, 1e308, 0.0, 0.0, 0.0], 1e308)) fails :out_of_range

  // No file can give this year.
  var ancient = decades([1.0, 2.0, 3.0, 4.0, 5.0], 2.0)
  ancient[0].year = Int.min_value()
  expect fit(model, ancient) fails :out_of_range
}

test "a position may be up to 1e12 of the smallest uncertainty from the first, on either side" {
  model = each(Model.all)
  side = each(-1.0, 1.0)
  farthest = each(1..5)
  var record = decades([0.0; 5], 2.0)
  record[each(0..5)].uncertainty = 0.5
  record[farthest].position = side * 5e11
  expect fit(model, record) succeeds
  record[farthest].position += side
  expect fit(model, record) fails :out_of_range
}

// A file's years span under 9,000, so only another caller could reach this limit.
test "the years may span up to a million" {
  var record = decades([1.0, 2.0, 3.0, 4.0], 2.0)
  record[0].year = record[3].year - 1_000_000
  expect fit(:linear, record) succeeds
  record[0].year -= 1
  expect fit(:linear, record) fails :out_of_range
}

test "a standard error that overflows is a breakdown" {
  record = List.filled_by(5, at => Vintage { year: 2000 + at, position: 0.0, uncertainty: 1.7e308 })
  expect fit(:accelerating, record) fails :out_of_range
}

data Sample { gap: u8, position: i16, uncertainty: u8 }

test "a line through uneven years and uncertainties is the textbook regression" (
  samples: [Sample; 6],
) {
  var record = List<Vintage>(), year = 1800
  for sample in samples {
    year += Int(sample.gap) + 1
    uncertainty = (F64(sample.uncertainty) + 1.0) / 10.0
    record.push(Vintage { year, position: F64(sample.position) / 10.0, uncertainty })
  }

  expected = textbook.regression(record.map(vintage => {
    Observation { x: F64(vintage.year), y: vintage.position, uncertainty: vintage.uncertainty }
  }))

  line = fit(:linear, record)
  expect_estimate(line.rates.mean, expected.slope, expected.slope_error)
  expect line.chi_square.is_near(expected.chi_square, 1e-9 * (1.0 + expected.chi_square))
}

// With no weight on the far year, the fit has to be the curve that the other six are exactly on.
// Most of these years are further off than a file's can be.
test "however far off one year is, a fit is right or it's a breakdown" (seed: Int) {
  var rng = random.new(seed)
  (model, curve) = each(
    (Model.linear, [0.0, -10.0, -20.0, -30.0, -40.0, -50.0]),
    (Model.accelerating, [0.0, -2.0, -8.0, -18.0, -32.0, -50.0]),
  )

  distance = 10.0.pow(1.0 + 17.0 * rng.float()).to_int() else panic("it's below 1e18")
  near = List.filled_by(6, at => Vintage { year: at, position: curve[at], uncertainty: 1.0 })
  far = Vintage { year: each(-1, 1) * distance, position: 0.0, uncertainty: 3.4e38 }
  found = fit(model, (near + [far]).sorted_by(vintage => vintage.year)) catch reason {
    expect reason == :out_of_range and distance > 100_000
    return
  }

  expect found.chi_square < 1e-3

  // Chi-square may leave out errors in the parameters, so this looks at the curve itself.
  (first, last) = (min(far.year, 0), max(far.year, 5))
  misses = near.map(vintage => {
    progress = F64(vintage.year - first) / F64(last - first)
    model.position(found.solution.parameters, progress) - vintage.position
  })

  expect misses.sum(miss => miss * miss) < 1e-3
}
