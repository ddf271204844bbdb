import extra/dual { Dual }

fn with_bend<T: Elementary>(bend: T) -> Parameters<T> {
  Parameters { end: T(60.0), change: T(-40.0), bend }
}

expect with_bend(1.0) + with_bend(3.0) * 0.5 == Parameters { end: 90.0, change: -60.0, bend: 2.5 }

test "each model's position halfway through the record" {
  expect Model.linear.position(with_bend(8.0), 0.5) == 80.0
  expect Model.accelerating.position(with_bend(-8.0), 0.5) == 82.0

  // The second half moves a third as far as the first, so the halves are 30 and 10.
  expect Model.saturating.position(with_bend(9.0.ln()), 0.5).is_near(70.0, 1e-12)
}

test "every curve runs from its start through its whole change" {
  model = each(Model.all)
  parameters = with_bend(each(0.0, 1e-7, 0.5, 5000.0))
  expect model.position(parameters, 0.0) == 100.0
  expect model.position(parameters, 1.0) == 60.0
}

test "each model's position half a record after its end" {
  expect Model.linear.later_position(with_bend(8.0), 1.5) == 40.0
  expect Model.accelerating.later_position(with_bend(-8.0), 1.5) == 34.0

  // The halves of the record moved 30 and 10, so the next moves a third of 10.
  expect Model.saturating.later_position(with_bend(9.0.ln()), 1.5).is_near(60.0 - 10.0 / 3.0, 1e-12)
}

test "a sharp saturating curve stays level long after its record, and doesn't overflow" {
  [bend] = Dual.variables([each(50.0, 700.0, 5000.0, 4e7)])
  share = later_share_left(bend, each(1.001, 2.0, 51.0))
  expect share.v.abs() < 1e-20 and share.d[0].abs() < 1e-20
}

test "the final slope and curvature are the position's derivatives" {
  model = each(Model.all)
  parameters = with_bend(each(0.0, 9e-6, 2e-5, 0.5, 7.0))
  step = 1e-4
  before = model.position(parameters, 1.0 - step)
  at_end = model.position(parameters, 1.0)
  after = model.position(parameters, 1.0 + step)
  expect model.final_slope(parameters).is_near((after - before) / (2.0 * step), 1e-6)
  expect model.final_curvature(parameters)
    .is_near((after - 2.0 * at_end + before) / (step * step), 1e-5)
}

test "the series meet the exact formulas, in value and in derivative" {
  [below] = Dual.variables([series_limit.nextafter(0.0)])
  [above] = Dual.variables([series_limit])
  for (series, exact) in [
    (share_left(below, 0.2), share_left(above, 0.2)),
    (saturated_final_slope(below), saturated_final_slope(above)),
  ] {
    expect series.v.is_near(exact.v, 1e-15)
    expect series.d[0].is_near(exact.d[0], 1e-10)
  }
}

// A curve's record is at least 4 years long, and it's followed for at most 200 more.
test "the series still meets the exact formula at the farthest horizon" {
  [below] = Dual.variables([series_limit.nextafter(0.0)])
  [above] = Dual.variables([series_limit])
  (series, exact) = (later_share_left(below, 51.0), later_share_left(above, 51.0))
  expect (series.v / exact.v).is_near(1.0, 1e-11)
  expect (series.d[0] / exact.d[0]).is_near(1.0, 1e-7)
}

test "the derivative by the bend keeps its digits when the shoreline has long been level" {
  slope = dual.derivative(bend => share_left(bend, 0.1), 400.0)
  expect (slope / (-0.1 * (-40.0).exp())).is_near(1.0, 1e-12)
}
