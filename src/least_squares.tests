fn system_of(unknowns: Unknowns, equations: [(Row, F64)]) -> System {
  var system = System.new(unknowns)
  for (coefficients, value) in equations { system.add(coefficients, value) }
  system
}

fn expect_solution(system: System, expected: Row) {
  solution = system.solution() else panic("there should be a solution")
  for i in 0..3 { expect solution[i].is_near(expected[i], 1e-12) }
}

// The points (0, 1), (1, 3) and (2, 9), with coefficients for 1, t and t².
const points: [(Row, F64)] = [
  ([1.0, 0.0, 0.0], 1.0),
  ([1.0, 1.0, 1.0], 3.0),
  ([1.0, 2.0, 4.0], 9.0),
]

test "the mean, the line and the parabola of three points" {
  expect_solution(system_of(1, points), [13.0 / 3.0, 0.0, 0.0])
  expect_solution(system_of(2, points), [1.0 / 3.0, 4.0, 0.0])
  expect_solution(system_of(3, points), [1.0, 0.0, 2.0])
}

test "the line explains all of the squares but its residuals'" {
  expect system_of(2, points).improvement().is_near(91.0 - 8.0 / 3.0, 1e-12)
  expect system_of(2, points).leftover.is_near(8.0 / 3.0, 1e-12)
}

test "a line is surest at the middle of its points" {
  line = system_of(2, points)
  expect line.standard_error([0.0, 1.0, 0.0]).is_near(0.5.sqrt(), 1e-12)
  expect line.standard_error([1.0, 0.0, 0.0]).is_near((5.0 / 6.0).sqrt(), 1e-12)
  expect line.standard_error([1.0, 1.0, 0.0]).is_near((1.0 / 3.0).sqrt(), 1e-12)
}

test "a very heavy equation doesn't wipe out the others" {
  expect_solution(system_of(2, [points[0], ([1e10, 1e10, 0.0], 3e10), points[2]]), [-1.0, 4.0, 0.0])
}

test "too few equations have no solution" { expect system_of(3, points[..2]).solution() is none }
