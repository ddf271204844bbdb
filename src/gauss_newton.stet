// The Gauss-Newton step, which moves a model's parameters toward its lowest chi-square.
//
// One step is all that a line or a parabola needs. saturating.stet builds its search from many.
import extra/dual { Dual }
import ./least_squares { System }
import ./models { Model, Parameters }

// A vintage, as the models see it.
pub data Point { progress: F64, position: F64, uncertainty: F64 }

// The parameters that a step may change.
pub table Free   | count: least_squares.Unknowns {
  end_and_change | 2
  all_three      | 3
}

pub data Solution { parameters: Parameters<F64>, chi_square: F64 }

// The reasons that a model which qualifies may have no fit.
pub type Breakdown = out_of_range | no_convergence

// Any formula of the result also gives its derivatives by end, change and bend, in that order.
pub fn as_variables(parameters: Parameters<F64>) -> Parameters<Dual<F64, 3>> {
  [end, change, bend] = Dual.variables([parameters.end, parameters.change, parameters.bend])
  Parameters { end, change, bend }
}

// The weighted Jacobian and residuals. Their least-squares solution is the Gauss-Newton step.
pub inline fn linearize(
  model: Model,
  points: [Point],
  parameters: Parameters<F64>,
  free: Free,
) -> System {
  variables = as_variables(parameters)
  var system = System.new(free.count)
  for point in points {
    scaled = (model.position(variables, point.progress) - point.position) / point.uncertainty
    system.add(scaled.d, -scaled.v)
  }

  system
}

pub fn step_of(system: System) -> Parameters<F64>? {
  [end, change, bend] = try system.solution()
  Parameters { end, change, bend }
}

fn take_step(model: Model, points: [Point], from: Parameters<F64>, free: Free) -> Parameters<F64> {
  step = step_of(linearize(model, points, from, free)) else fail Breakdown.out_of_range
  from + step
}

// Up to this many times a point's uncertainty, the rounding in a position is too small to show in
// chi-square.
const max_plain_range = 1e6

fn is_nearly_exact(points: [Point], parameters: Parameters<F64>) -> Bool {
  points.any(point => {
    parameters.end.abs() + point.position.abs() > max_plain_range * point.uncertainty
  })
}

fn plain_chi_square(model: Model, points: [Point], parameters: Parameters<F64>) -> F64 {
  points.sum(point => {
    ((point.position - model.position(parameters, point.progress)) / point.uncertainty).powi(2)
  })
}

// Rounding in the parameters can give a nearly exact point a residual that's big enough to decide
// between two fits. Chi-square is then taken as what a further step would leave, though that step
// is too small for the parameters to hold.
fn chi_square_at(model: Model, points: [Point], parameters: Parameters<F64>, free: Free) -> F64 {
  if is_nearly_exact(points, parameters) {
    linearize(model, points, parameters, free).leftover
  } else {
    plain_chi_square(model, points, parameters)
  }
}

fn solution_of(parameters: Parameters<F64>, chi_square: F64) -> Solution {
  if not chi_square.is_finite() { fail Breakdown.out_of_range }
  Solution { parameters, chi_square }
}

// Finds the best values of the free parameters, in one step. The model has to be linear in those,
// as the saturating one is while its bend is held.
pub fn solve(model: Model, points: [Point], from: Parameters<F64>, free: Free) -> Solution {
  parameters = take_step(model, points, from, free)
  solution_of(parameters, chi_square_at(model, points, parameters, free))
}

pub fn flat_guess(bend: F64) -> Parameters<F64> { Parameters { end: 0.0, change: 0.0, bend } }

pub fn solve_linear(points: [Point]) -> Solution {
  solve(:linear, points, flat_guess(0.0), :end_and_change)
}

pub fn solve_accelerating(points: [Point]) -> Solution {
  solve(:accelerating, points, flat_guess(0.0), :all_three)
}

// Gives what `solve` would for each of these bends, held in turn. Calling that would make a run 60%
// longer, since its test for nearly exact points keeps the loop from being vectorized.
pub fn solve_for_bends(model: Model, points: [Point], bends: [F64]) -> List<Solution> {
  found = bends.map(bend => take_step(model, points, flat_guess(bend), :end_and_change))

  // The larger the end is, the more it's rounded.
  if found.max_by(at => at.end.abs()) is some(largest) and is_nearly_exact(points, largest) {
    return found.map(at => solution_of(at, chi_square_at(model, points, at, :end_and_change)))
  }

  found.map(at => solution_of(at, plain_chi_square(model, points, at)))
}
