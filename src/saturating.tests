import random
import ./gauss_newton { expect_exact, flat_guess, points_on, solve_linear }
import ./textbook { Observation }

test "a saturating curve is recovered, from barely bent to nearly a jump" {
  curve = Parameters { end: 85.0, change: -35.0, bend: each(0.001, 0.3, 4.0, 30.0) }
  (shape, solution) = best_fit(points_on(:saturating, curve))
  expect_exact(solution, curve)
  expect shape == :curve
}

test "a shoreline that doesn't slow down gets the straight line, and never a negative bend" {
  (change, bend) = each((-35.0, -20.0), (-35.0, 0.0), (0.0, 0.0))
  points = points_on(:accelerating, Parameters { end: 85.0, change, bend })
  expect best_fit(points) == (:line, solve_linear(points))
}

test "a curve has to beat the line by 1e-10, or the line is its fit" {
  (bend, is_curved) = each((1e-6, false), (3e-6, false), (1e-5, true))
  points = points_on(:saturating, Parameters { end: -35.0, change: -35.0, bend })
  expect (solve_linear(points).chi_square > 1e-10) == is_curved
  expect (best_fit(points).0 == :curve) == is_curved
}

test "a shoreline that overshoots its level at the second point gets the jump" {
  positions = [50.0, 19.0, 20.0, 21.0, 20.0]
  points = List.filled_by(5, at => {
    Point { progress: F64(at) / 4.0, position: positions[at], uncertainty: 1.0 }
  })

  (shape, solution) = best_fit(points)
  expect shape == :jump
  expect solution.parameters.change.is_near(-30.0, 1e-12)
  expect solution.chi_square.is_near(2.0, 1e-12)
}

test "running out of steps is a breakdown, and not an answer" {
  points = points_on(:saturating, Parameters { end: 85.0, change: -35.0, bend: 4.0 })
  from = solve(:saturating, points, flat_guess(3.0), :end_and_change)
  expect refine(points, from, Bracket { low: 2.0, high: 5.0 }, 1) fails :no_convergence
}

// Uneven times, uncertainties that differ a hundredfold, and up to 100 times the stated noise.
fn rough_points(edit rng: random.Rng) -> List<Point> {
  var years: List<F64> = [0.0]
  for at in 0..rng.between(4, 11) { years.push(years[at] + (4.0 * rng.float()).exp()) }
  change = 10.0.pow(4.0 * rng.float() - 2.0)
  speed = 20.0 * rng.float() - 3.0
  noise = 10.0.pow(3.0 * rng.float() - 1.0)
  years.map(year => {
    progress = year / years[years.size - 1]
    uncertainty = 10.0.pow(2.0 * rng.float() - 1.0)
    position = change * (-speed * progress).exp() + noise * uncertainty * rng.normal()
    Point { progress, position, uncertainty }
  })
}

// The chi-square of a textbook weighted regression on exp(-bend * progress).
fn plain_chi_square(points: [Point], bend: F64) -> F64 {
  observations = points.map(point => {
    Observation {
      x: (-bend * point.progress).exp(),
      y: point.position,
      uncertainty: point.uncertainty,
    }
  })

  textbook.regression(observations).chi_square
}

// The chi-square is really that of the bend that was found, and no bend in a fine sweep beats it.
fn expect_best_curve(points: [Point]) {
  Solution { parameters, chi_square: found } = best_fit(points).1
  rounding = 1e-8 * (1.0 + found)
  if parameters.bend >= 0.001 {
    expect found.is_near(plain_chi_square(points, parameters.bend), rounding)
  }

  for step in 0..900 {
    expect found <= plain_chi_square(points, 0.001 * 1.02.powi(step)) + rounding
  }
}

test "no bend in a fine sweep fits rough data better" (seed: Int) {
  var rng = random.new(seed)
  expect_best_curve(rough_points(edit rng))
}

// The square root of the improvement is the next step's length, in standard errors.
test "polishing leaves a curve far nearer to its minimum than chi-square can tell" (seed: Int) {
  var rng = random.new(seed)
  points = rough_points(edit rng)
  (shape, found) = best_fit(points)
  if shape != :curve { return }
  polished = polish(points, found)
  left = linearize(:saturating, points, polished.parameters, :all_three).improvement().sqrt()
  expect left < 1e-10 * (1.0 + found.chi_square).sqrt() and polished.parameters.bend > 0.0
}

// Puts a chart before the surveys, which then take up the last `share` of the record.
fn after_old_chart(surveys: [Point], share: F64) -> List<Point> {
  [surveys[0]]
    + surveys.map(point => Point { ..point, progress: 1.0 - share * (1.0 - point.progress) })
}

// The uncertainties go up to 3.4e38, which GIS files often use for one that isn't known.
test "the best curve is found whichever points are vague, and however vague they are" (seed: Int) {
  var rng = random.new(seed), points = rough_points(edit rng)
  points = after_old_chart(points, each(0.05, 0.3, 0.9))
  for _ in 3..points.size {
    points[rng.below(points.size)].uncertainty = 3.4e38.pow(rng.float())
  }

  expect_best_curve(points)
}

// Puts rough points at new positions, of up to 100, and gives `count` of them a tiny uncertainty.
// That's as low as 1e-10, which is the least that a fit allows, and is often near it.
fn nearly_exact(edit rng: random.Rng, count: Int, position_at: fn(F64) -> F64) -> List<Point> {
  var points =
    rough_points(edit rng).map(point => Point { ..point, position: position_at(point.progress) })
  for _ in 0..count {
    points[rng.below(points.size)].uncertainty = 1e-10 * 1e8.pow(rng.float().powi(3))
  }

  points
}

// The scatter of the later points about their weighted mean. It's measured from the surest of them,
// so that no digits are lost.
fn plain_jump_chi_square(points: [Point]) -> F64 {
  later = points[1..]
  surest = later.min_by(point => point.uncertainty) else panic("there are later points")
  rows = later.map(point => (point.uncertainty.powi(-2), point.position - surest.position))
  mean = rows.sum(((w, y)) => w * y) / rows.sum(((w, _)) => w)
  rows.sum(((w, y)) => w * (y - mean).powi(2))
}

// The shore jumps, and may then creep back, or be measured with noise.
test "a curve is only the fit if it beats the jump, however exact any surveys are" (seed: Int) {
  var rng = random.new(seed)
  change = each(-1.0, 1.0) * (50.0 + 40.0 * rng.float())
  (creep, noise) = (each(0.0, 1e-12, 1e-6, 0.1), each(0.0, 1.0))
  var points =
    nearly_exact(edit rng, each(1, 2, 3, 20), progress => { change * (1.0 - creep * progress) })

  for edit point in points { point.position += noise * point.uncertainty * rng.normal() }
  points[0].position = 0.0

  (shape, found) = best_fit(points)
  jump = plain_jump_chi_square(points)
  rounding = 1e-10 * (1.0 + jump)
  if creep == 0.0 and noise == 0.0 { expect shape == :jump and found.parameters.bend > 0.0 }
  if shape == :curve { expect found.chi_square < jump - rounding / 2.0 }
  expect found.chi_square <= jump + 2.0 * rounding
}

// Three exact points would be off any one line by the rounding in their own positions.
test "the straight line is the fit of a straight shore, with one or two exact surveys" (seed: Int) {
  var rng = random.new(seed)
  change = 200.0 * rng.float() - 100.0
  points = nearly_exact(edit rng, each(1, 2), progress => change * progress)
  expect best_fit(points) == (:line, solve_linear(points))
}

test "a curve has to beat the jump by 1e-10, and by no more if a survey is nearly exact" {
  // The second point is this far short of the level, and the jump's chi-square is about its square.
  (shortfall, is_curved) = each((3e-6, false), (3e-5, true))
  level = 50.0 + 0.7 * F64(each(0..50))
  var points =
    List.filled_by(5, at => Point { progress: F64(at) / 4.0, position: level, uncertainty: 1.0 })
  points[0].position = 0.0
  points[1].position -= shortfall
  points[each(0, 3, 4)].uncertainty = each(1.0, 1e-10)
  expect (best_fit(points).0 == :curve) == is_curved
}

// At some sizes, the jump ties with both the line and the curve, though the curve beats the line.
test "a curve has to beat the jump too, however little the shore moves" {
  size = 1e-5 * 1.01.powi(each(0..300))
  shares = [0.0, 0.8, 1.0, 1.0, 1.0]
  points = List.filled_by(5, at => Point {
    progress: F64(at) / 4.0,
    position: size * shares[at],
    uncertainty: 1.0,
  })

  (shape, found) = best_fit(points)
  if shape == :curve {
    expect found.chi_square < plain_jump_chi_square(points) - 1e-10
  }
}

test may_hide_dip {
  110.0, 15.0, 14.0, 10.0 => true   // steep, and then slow
  14.0, 15.0, 110.0, 10.0 => true   // the same, from the other side
  19.0, 14.0, 11.0, 10.0  => false  // down a parabola
  110.0, 15.0, 10.1, 10.0 => false  // steep, and then steeper
  20.0, 15.0, 14.0, 10.0  => false  // slow, but not steep before that
}

// Chi-square dips to its lowest at a bend of about 16, rises, and then falls toward the jump's.
const narrow_dip = [
  (0.0, 38.2591861147842, 6.079712830550118),
  (0.5710035151975459, 0.22588350060235848, 0.15536892160229165),
  (0.7612273951670916, 0.9137137471551726, 0.4953266676437271),
  (0.7904529025759812, 9.605450817731088, 6.558434511222081),
  (0.8434294645351387, 0.1526012867090347, 0.17929041957989292),
  (1.0, -1.3809726038564514, 1.6238003728996537),
]

fn dip_points() -> List<Point> {
  narrow_dip.map(((progress, position, uncertainty)) => Point { progress, position, uncertainty })
}

test "the best curve is found in a dip between two trial bends" { expect_best_curve(dip_points()) }

// A last point with no weight stretches the record, which slides the dip past the trial bends.
test "a narrow dip is found wherever it falls among the trial bends" {
  share = 0.5 + F64(each(0..256)) / 512.0
  expect_best_curve(
    dip_points().map(point => Point { ..point, progress: share * point.progress })
      + [Point { progress: 1.0, position: 0.0, uncertainty: 1e30 }]
  )
}
