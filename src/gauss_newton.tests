const uneven_progress = [0.0, 0.15, 0.2, 0.55, 0.8, 0.9, 1.0]

pub fn points_on(model: Model, parameters: Parameters<F64>) -> List<Point> {
  uneven_progress.map(progress => {
    Point { progress, position: model.position(parameters, progress), uncertainty: 2.0 - progress }
  })
}

pub fn expect_exact(solution: Solution, expected: Parameters<F64>) {
  error = solution.parameters - expected
  expect error.end.abs() < 1e-6 and error.change.abs() < 1e-6 and error.bend.abs() < 1e-6
  expect solution.chi_square < 1e-12
}

test "a line is recovered" {
  line = Parameters { end: 85.0, change: -35.0, bend: 0.0 }
  expect_exact(solve_linear(points_on(:linear, line)), line)
}

test "a parabola is recovered" {
  parabola = Parameters { end: 85.0, change: -35.0, bend: each(-20.0, 0.0, 60.0) }
  expect_exact(solve_accelerating(points_on(:accelerating, parabola)), parabola)
}

test "a vague position barely pulls the line, and adds its own share to chi-square" {
  var points = points_on(:linear, Parameters { end: 10.0, change: 10.0, bend: 0.0 })
  points[1] = Point { progress: 0.15, position: 3001.5, uncertainty: 1000.0 }
  solution = solve_linear(points)
  expect solution.parameters.change.is_near(10.0, 0.01)
  expect solution.chi_square.is_near(9.0, 0.001)
}

test "overflow is a breakdown" {
  var points = points_on(:linear, flat_guess(0.0))
  points[1].position = 1e300
  expect solve_linear(points) fails :out_of_range
}

test "solving for many bends at once gives what solving for each does" {
  var points = points_on(:saturating, Parameters { end: 85.0, change: -35.0, bend: 4.0 })
  points[each(0..points.size)].uncertainty = each(1.0, 1.7e-4, 1e-10)
  bends = [0.0, 0.5, 4.0, 9.0, 300.0]
  expect solve_for_bends(:saturating, points, bends)
    == bends.map(bend => solve(:saturating, points, flat_guess(bend), :end_and_change))
}
