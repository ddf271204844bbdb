// Searches for the saturating model's best fit.
//
// Its chi-square can have several minima, so steps from one guess might not find the lowest. The
// search tries a series of bends, from the straight line to the jump, and then steps down into each
// dip that those trials show.
import ./gauss_newton { Breakdown, Point, Solution, linearize, solve, step_of }
import ./models { Parameters, Shape }

// Takes the points in order of progress.
pub fn best_fit(points: [Point]) -> (Shape, Solution) {
  require points.size >= 2

  trials = gauss_newton.solve_for_bends(:saturating, points, trial_bends(points))
  (line, jump) = (trials[0], trials[trials.size - 1])
  var shape = Shape.line, best = line
  if is_really_better(jump, line) { (shape, best) = (:jump, jump) }
  for dip in dips_among(trials) {
    found = refine(points, dip.start, dip.bracket)

    // The jump may be a little ahead of the line, and still not be `best`.
    if is_really_better(found, best) and is_really_better(found, jump) {
      (shape, best) = (refined_shape(found), found)
    }
  }

  (shape, best)
}

// A change in chi-square, relative to 1 + chi-square, that's safely more than rounding.
const real_change = 1e-10

fn is_really_better(a: Solution, b: Solution) -> Bool {
  a.chi_square < b.chi_square - real_change * (1.0 + b.chi_square)
}

// With nearly exact points, steps that only clear up rounding can end with no bend at all.
fn refined_shape(found: Solution) -> Shape {
  if found.parameters.bend == 0.0 { :line } else { :curve }
}

const first_trial_bend = 0.0625
const trial_bend_ratio = 1.2

// After this many time constants, the movement that's left is too small for an F64 to show.
const time_constants_to_level = 40.0

// From a straight line up to a shoreline that's already level at the second point. The vaguer the
// first point is, the farther from it the curve may start, and the longer it takes to become level.
fn trial_bends(points: [Point]) -> List<F64> {
  finest = points.map(point => point.uncertainty).min() else panic("there are points")
  vagueness = points[0].uncertainty.ln() - finest.ln()
  sharpest = (time_constants_to_level + vagueness) / points[1].progress
  var bends: List<F64> = [0.0], bend = first_trial_bend
  while bend < sharpest {
    bends.push(bend)
    bend *= trial_bend_ratio
  }

  bends + [sharpest]
}

// The range of bends that a search stays within.
data Bracket { low: F64, high: F64 }

// A trial that may be near a minimum, and the bends of the trials on either side of it.
data Dip { start: Solution, bracket: Bracket }

fn dips_among(trials: [Solution]) -> List<Dip> {
  lowest = trials.map(trial => trial.chi_square).min() else panic("there are trials")
  var dips = List<Dip>()
  for at, trial in trials {
    before = trials[max(at - 1, 0)]
    after = trials[min(at + 1, trials.size - 1)]
    is_low_point = trial.chi_square <= min(before.chi_square, after.chi_square)
    if is_low_point or may_hide_dip(before.chi_square, trial.chi_square, after.chi_square, lowest) {
      bracket = Bracket { low: before.parameters.bend, high: after.parameters.bend }
      dips.push(Dip { start: trial, bracket })
    }
  }

  dips
}

// A narrow dip can lie between two trials, so that neither is lower than both its neighbors. Its
// only sign is then a steep fall in chi-square that suddenly slows. Measured as heights above the
// lowest trial, three in a row of 100, 5 and 4 may hide one. Those of 9, 4 and 1 are an even
// descent.
//
// Takes the chi-squares of three trials in a row, and the lowest of all the trials'.
fn may_hide_dip(before: F64, middle: F64, after: F64, lowest: F64) -> Bool {
  height = middle - lowest

  // A dip only matters if it gets down to the lowest trial. Its bottom is like a parabola, which is
  // four times as high at twice the distance. So if that bottom is within one trial of the middle,
  // the fall to the middle was at least three times the middle's height.
  fall = max(before, after) - middle
  is_steep = fall > 3.0 * height + real_change * (1.0 + lowest)

  // The fall slows if the second step keeps a larger share of its height than the first did: 4 of
  // 5, after 5 of 100. That never happens on the way down one parabola. The shares are
  // cross-multiplied here, since a height may be zero.
  slows = height * height < (before - lowest) * (after - lowest)
  is_steep and slows
}

const max_steps = 200

// A change in chi-square, relative to 1 + chi-square, that's too small to be worth a step.
const converged_change = 1e-14

// Returns the solution that this step leads to, if it's in the bracket and is better than
// `to_beat`.
fn try_step(
  points: [Point],
  to: Parameters<F64>,
  bracket: Bracket,
  to_beat: Solution,
) -> Solution? {
  if not (bracket.low <= to.bend <= bracket.high) { return none }
  solution = solve(:saturating, points, to, :end_and_change)
  if solution.chi_square < to_beat.chi_square { solution } else { none }
}

// Takes a Gauss-Newton step, at the length that works best. Returns none at a minimum.
fn improve(points: [Point], from: Solution, bracket: Bracket) -> Solution? {
  system = linearize(:saturating, points, from.parameters, :all_three)

  // There's no step if the curve is flat, since its bend then makes no difference.
  step = try step_of(system)
  var length = 1.0
  while length * system.improvement() > converged_change * (1.0 + from.chi_square) {
    if try_step(points, from.parameters + step * length, bracket, from) is some(found) {
      // With large residuals, steps of the first length that works can crawl or zigzag.
      var best = found
      for factor in [2.0, 0.5] {
        while try_step(points, from.parameters + step * (length * factor), bracket, best)
            is some(better) {
          best = better
          length *= factor
        }
      }

      return best
    }

    length /= 2.0
  }

  none
}

// Steps down to the minimum that's in the bracket.
fn refine(points: [Point], from: Solution, bracket: Bracket, steps: Int = max_steps) -> Solution {
  var best = from
  for _ in 0..steps { best = improve(points, best, bracket) else return best }

  fail Breakdown.no_convergence
}

// A change of bend, relative to 1 + bend, that's safely more than rounding.
const probe_change = 1e-6
const polishing_steps = 3

// Sees how the Gauss-Newton step varies with the bend, and moves to where it would be zero. Returns
// none if that's no nearer to this minimum.
fn nearer_minimum(points: [Point], from: Solution) -> Solution? {
  bend = from.parameters.bend
  nudge = probe_change * (1.0 + bend)
  probe = solve(
    :saturating,
    points,
    Parameters { ..from.parameters, bend: bend + nudge },
    :end_and_change,
  )
  here = linearize(:saturating, points, from.parameters, :all_three)
  step = try step_of(here)
  probe_step = try step_of(linearize(:saturating, points, probe.parameters, :all_three))
  found = solve(
    :saturating,
    points,
    from.parameters + step * (nudge / (step.bend - probe_step.bend)),
    :end_and_change,
  )

  there = linearize(:saturating, points, found.parameters, :all_three)
  is_same_fit = not is_really_better(from, found) and not is_really_better(found, from)
  if is_same_fit and there.improvement() < here.improvement() { found } else { none }
}

// `refine` stops when chi-square can't show any more gain, about 1e-7 of a standard error from the
// minimum. This goes nearer, for `fits.curve_of`.
//
// Takes a fit whose shape is a curve. It's already a good fit, so it stands if a step overflows.
pub fn polish(points: [Point], from: Solution) -> Solution {
  var best = from
  for _ in 0..polishing_steps {
    nearer = nearer_minimum(points, best) catch _ { break }
    best = nearer else break
  }

  best
}
