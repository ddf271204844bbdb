// Searches for the saturating model's best fit.
import ./gauss_newton { Breakdown, Point, Solution, linearize, solve, step_of }
import ./models { Parameters, Shape }

// The saturating model can have several local minima, so its bend is scanned before it's refined.
const first_trial_bend = 0.0625
const trial_bend_ratio = 1.2

// After this many time constants, the movement that's left is too small for an F64 to show.
const time_constants_to_level = 40.0

const max_steps = 200

// Changes in chi-square, relative to 1 + chi-square. The first is too small to be worth a step, and
// the second is safely more than rounding.
const converged_change = 1e-14
const real_change = 1e-10

// From a straight line up to a shoreline that's already level at the second point. The vaguer the
// first point is, the farther from it the curve may start, and the longer it takes to become level.
fn trial_bends(points: [Point]) -> List<F64> {
  finest = points.map(point => point.uncertainty).min() else panic("there are points")
  vagueness = points[0].uncertainty.ln() - finest.ln()
  sharpest = (time_constants_to_level + vagueness) / points[1].progress
  var bends: List<F64> = [0.0], bend = first_trial_bend
  while bend < sharpest {
    bends.push(bend)
    bend *= trial_bend_ratio
  }

  bends + [sharpest]
}

// Two trial bends that have a minimum between them.
data Bracket { low: F64, high: F64 }

// Returns the solution that this step leads to, if it's in the bracket and is better than
// `to_beat`.
fn try_step(
  points: [Point],
  to: Parameters<F64>,
  bracket: Bracket,
  to_beat: Solution,
) -> Solution? {
  if not (bracket.low <= to.bend <= bracket.high) { return none }
  solution = solve(:saturating, points, to, :end_and_change)
  if solution.chi_square < to_beat.chi_square { solution } else { none }
}

// Takes a Gauss-Newton step, at the length that works best. Returns none at a minimum.
fn improve(points: [Point], from: Solution, bracket: Bracket) -> Solution? {
  system = linearize(:saturating, points, from.parameters, :all_three)

  // There's no step if the curve is flat, since its bend then makes no difference.
  step = try step_of(system)
  var length = 1.0
  while length * system.improvement() > converged_change * (1.0 + from.chi_square) {
    if try_step(points, from.parameters + step * length, bracket, from) is some(found) {
      // With large residuals, steps of the first length that works can crawl or zigzag.
      var best = found
      for factor in [2.0, 0.5] {
        while try_step(points, from.parameters + step * (length * factor), bracket, best)
            is some(better) {
          best = better
          length *= factor
        }
      }

      return best
    }

    length /= 2.0
  }

  none
}

fn refine(points: [Point], from: Solution, bracket: Bracket, steps: Int = max_steps) -> Solution {
  var best = from
  for _ in 0..steps { best = improve(points, best, bracket) else return best }

  fail Breakdown.no_convergence
}

fn is_really_better(a: Solution, b: Solution) -> Bool {
  a.chi_square < b.chi_square - real_change * (1.0 + b.chi_square)
}

// Takes the chi-squares of three trials in a row, and the lowest of all the trials'.
fn may_have_dip(before: F64, middle: F64, after: F64, lowest: F64) -> Bool {
  if middle <= min(before, after) { return true }

  // A narrower dip shows as a steep fall that then slows. On the way down to a single minimum, each
  // trial would gain a larger share of what's left than the one before it did. To be down to the
  // lowest by the next trial, a parabola has to have just fallen by three times what's left.
  left = middle - lowest
  is_steep = max(before, after) - middle > 3.0 * left + real_change * (1.0 + lowest)
  is_steep and left * left < (before - lowest) * (after - lowest)
}

// Takes the points in order of progress. The best curve may be one of the model's two limits: a
// straight line, or a jump between the first two points.
pub fn best_fit(points: [Point]) -> (Shape, Solution) {
  require points.size >= 2

  trials = gauss_newton.solve_for_bends(:saturating, points, trial_bends(points))
  line = trials[0]
  jump = trials[trials.size - 1]
  var best: (Shape, Solution) = if is_really_better(jump, line) {
    (:jump, jump)
  } else {
    (:line, line)
  }

  lowest = trials.map(trial => trial.chi_square).min() else panic("there are trials")
  for at, trial in trials {
    before = trials[max(at - 1, 0)]
    after = trials[min(at + 1, trials.size - 1)]
    if not may_have_dip(before.chi_square, trial.chi_square, after.chi_square, lowest) { continue }
    bracket = Bracket { low: before.parameters.bend, high: after.parameters.bend }
    refined = refine(points, trial, bracket)
    if is_really_better(refined, best.1) and is_really_better(refined, jump) {
      // With nearly exact points, steps that only clear up rounding can end with no bend at all.
      best = (if refined.parameters.bend == 0.0 { :line } else { :curve }, refined)
    }
  }

  best
}

// A change of bend, relative to 1 + bend, that's safely more than rounding.
const probe_change = 1e-6
const polishing_steps = 3

// Sees how the Gauss-Newton step varies with the bend, and moves to where it would be zero. Returns
// none if that's no nearer to this minimum.
fn nearer_minimum(points: [Point], from: Solution) -> Solution? {
  bend = from.parameters.bend
  nudge = probe_change * (1.0 + bend)
  probe = solve(
    :saturating,
    points,
    Parameters { ..from.parameters, bend: bend + nudge },
    :end_and_change,
  )
  here = linearize(:saturating, points, from.parameters, :all_three)
  step = try step_of(here)
  probe_step = try step_of(linearize(:saturating, points, probe.parameters, :all_three))
  found = solve(
    :saturating,
    points,
    from.parameters + step * (nudge / (step.bend - probe_step.bend)),
    :end_and_change,
  )

  there = linearize(:saturating, points, found.parameters, :all_three)
  is_same_fit = not is_really_better(from, found) and not is_really_better(found, from)
  if is_same_fit and there.improvement() < here.improvement() { found } else { none }
}

// `refine` stops when chi-square can't show any more gain, about 1e-7 of a standard error from the
// minimum. That's enough to change the sixth place of a curve that's followed for decades.
//
// Takes a saturating curve. It's already a good fit, so it stands if a step
// from it overflows.
pub fn polish(points: [Point], from: Solution) -> Solution {
  var best = from
  for _ in 0..polishing_steps {
    nearer = nearer_minimum(points, best) catch _ { break }
    best = nearer else break
  }

  best
}
