// Finds the parameters that minimize a model's chi-square.
import extra/dual { Dual }
import ./least_squares { System }
import ./models { Model, Parameters }

// A vintage, as the models see it.
pub data Point { progress: F64, position: F64, uncertainty: F64 }

// The parameters that a step may change.
pub table Free     | count: least_squares.Unknowns {
  start_and_change | 2
  all_three        | 3
}

pub data Solution { parameters: Parameters<F64>, free: Free, chi_square: F64 }

// The reasons that a model which qualifies may have no fit.
pub table Breakdown | message: Str {
  out_of_range      | "the numbers are too extreme to calculate with"
}

// Any formula of the result also gives its derivatives by start, change and bend, in that order.
pub fn as_variables(parameters: Parameters<F64>) -> Parameters<Dual<F64, 3>> {
  [start, change, bend] = Dual.variables([parameters.start, parameters.change, parameters.bend])
  Parameters { start, change, bend }
}

// The weighted Jacobian and residuals. Their least-squares solution is the Gauss-Newton step.
pub fn linearize(model: Model, points: [Point], parameters: Parameters<F64>, free: Free) -> System {
  variables = as_variables(parameters)
  var system = System.new(free.count)
  for point in points {
    scaled = (model.position(variables, point.progress) - point.position) / point.uncertainty
    system.add(scaled.d, -scaled.v)
  }

  system
}

fn step_of(system: System) -> Parameters<F64>? {
  [start, change, bend] = try system.solution()
  Parameters { start, change, bend }
}

// Takes one whole step. That lands on the minimum if the model is linear in its free parameters.
fn take_step(model: Model, points: [Point], from: Parameters<F64>, free: Free) -> Solution {
  step = step_of(linearize(model, points, from, free)) else fail Breakdown.out_of_range
  parameters = from + step
  chi_square = points.sum(point => {
    ((point.position - model.position(parameters, point.progress)) / point.uncertainty).powi(2)
  })

  if not chi_square.is_finite() { fail Breakdown.out_of_range }
  Solution { parameters, free, chi_square }
}

fn flat_start(bend: F64) -> Parameters<F64> { Parameters { start: 0.0, change: 0.0, bend } }

pub fn solve_linear(points: [Point]) -> Solution {
  take_step(:linear, points, flat_start(0.0), :start_and_change)
}

pub fn solve_accelerating(points: [Point]) -> Solution {
  take_step(:accelerating, points, flat_start(0.0), :all_three)
}
