// Fits one model to a transect's vintages, and gives the result in years.
import extra/dual { Dual }
import ./decimals
import ./gauss_newton { Breakdown, Free, Point, Solution }
import ./least_squares { System }
import ./models { Model, Shape }
import ./saturating
import ./vintages { Vintage }

pub type Finite = F64 where it.is_finite()

// There's no standard error for a value that the fit assumes, and doesn't measure.
pub data Estimate { value: Finite, standard_error: Finite? }

pub data Rates {
  mean: Estimate,          // from the first vintage to the last, per year
  latest: Estimate,        // at the last vintage, per year
  acceleration: Estimate,  // at the last vintage, per year²
}

pub data Fit {
  model: Model,
  shape: Shape,
  solution: Solution,
  rates: Rates,
  chi_square: Finite,
  aicc: Finite,
} where (rates.latest.standard_error is none) == (shape == :jump)

// An F64 has about 16 digits. If a transect's whole range is more than this many times its smallest
// uncertainty, too few are left to tell a good fit from a bad one.
const max_dynamic_range = 1e12

// The same limit for time, in years. It's the square root of that one, since a parabola squares
// time. No file reaches it, as a row's year is from 1000 to 9999. It keeps a fit right without that
// rule.
const max_span = 1e6

pub fn qualifies(model: Model, distinct_years: Size) -> Bool {
  distinct_years >= model.parameter_count + 2
}

fn finite(value: F64) -> Finite { Finite.of(value) else fail Breakdown.out_of_range }

// The small-sample AIC for known Gaussian errors, without the constant that all models share.
// It's rounded as it's printed, so that rounding errors can't decide a tie, and so that a reader
// can check the choice of model.
fn aicc(model: Model, chi_square: F64, distinct_years: Size) -> F64 {
  proved require qualifies(model, distinct_years)

  k = model.parameter_count
  correction = F64(2 * k * (k + 1)) / F64(distinct_years - k - 1)
  (chi_square + F64(2 * k) + correction).round_to(decimals.places)
}

// README.md's formula, worked out by hand for two parameters and for three.
pub spec fn has_right_aicc(fit: Fit, distinct_years: Size) -> Bool {
  unrounded = match fit.model {
    :linear => fit.chi_square + 4.0 + 12.0 / F64(distinct_years - 3)
    :accelerating | :saturating => fit.chi_square + 6.0 + 24.0 / F64(distinct_years - 4)
  }

  fit.aicc == unrounded.round_to(6)
}

fn years_between(from: Vintage, to: Vintage) -> F64 { F64(i128(to.year) - i128(from.year)) }

// Positions are taken from the first one, so that a distant baseline doesn't cost any digits.
fn points_of(record: [Vintage], span: F64) -> List<Point> {
  record.map(vintage => Point {
    progress: years_between(record[0], vintage) / span,
    position: vintage.position - record[0].position,
    uncertainty: vintage.uncertainty,
  })
}

fn check_range(points: [Point], span: F64) {
  var reach = 0.0, finest = F64.infinity()
  for point in points {
    reach = max(reach, point.position.abs())
    finest = min(finest, point.uncertainty)
  }

  if reach / finest > max_dynamic_range or span > max_span { fail Breakdown.out_of_range }
}

// The parameters that were fitted. A bend that was held adds nothing to the standard errors.
table free_in(shape: Shape) -> Free {
  :line or :jump => :end_and_change
  :curve         => :all_three
}

// The standard errors come from the Jacobian at the solution, by the delta method.
fn rates_of(model: Model, shape: Shape, solution: Solution, points: [Point], span: F64) -> Rates {
  system = gauss_newton.linearize(model, points, solution.parameters, free_in(shape))
  variables = gauss_newton.as_variables(solution.parameters)
  Rates {
    mean: estimate(system, variables.change / span, true),
    latest: estimate(system, model.final_slope(variables) / span, shape != :jump),
    acceleration: estimate(
      system,
      model.final_curvature(variables) / (span * span),
      shape == :curve,
    ),
  }
}

fn estimate(system: System, quantity: Dual<F64, 3>, is_measured: Bool) -> Estimate {
  Estimate {
    value: finite(quantity.v),
    standard_error: if is_measured { finite(system.standard_error(quantity.d)) } else { none },
  }
}

pub fn fit(model: Model, record: [Vintage]) -> Fit {
  // Together, these say that the record has enough distinct years.
  proved require vintages.is_chronological(record), record.size >= model.parameter_count + 2
  claim if succeeds {
    result.model == model and has_right_aicc(result, record.size)
  }

  span = years_between(record[0], record[record.size - 1])
  points = points_of(record, span)
  check_range(points, span)
  (shape, solution) = match model {
    :linear => (Shape.line, gauss_newton.solve_linear(points))
    :accelerating => (Shape.curve, gauss_newton.solve_accelerating(points))
    :saturating => saturating.best_fit(points)
  }

  Fit {
    model,
    shape,
    solution,
    rates: rates_of(model, shape, solution, points, span),
    chi_square: finite(solution.chi_square),
    aicc: finite(aicc(model, solution.chi_square, record.size)),
  }
}

// What it takes to follow a fit past its last vintage. It's several times the size of a Solution,
// so it's only made when it's wanted.
pub type Curve { model: Model, solution: Solution, system: System, origin: F64, span: F64 }

// Takes the record that was fitted.
pub fn curve_of(fitted: Fit, record: [Vintage]) -> Curve {
  model = fitted.model
  span = years_between(record[0], record[record.size - 1])
  points = points_of(record, span)

  // Following a curve for decades magnifies what's left of its distance from the minimum, until
  // that can show in the sixth place. The rates stay within the record, where it seldom does. So
  // only a projection pays for polishing, and a horizon changes no rate.
  var solution = fitted.solution
  if model == :saturating and fitted.shape == :curve {
    solution = saturating.polish(points, solution)
  }

  system = gauss_newton.linearize(model, points, solution.parameters, free_in(fitted.shape))
  Curve { model, solution, system, origin: record[0].position, span }
}

// The position this many years after the last vintage, or none if it or its standard error
// overflows. A jump's bend is held so sharp that it stays at its level, with that level's error.
pub fn Curve.position(self, years_ahead: Size) -> Estimate? {
  variables = gauss_newton.as_variables(@solution.parameters)
  position = @model.later_position(variables, 1.0 + F64(years_ahead) / @span) + @origin
  estimate(@system, position, true) catch _ { return none }
}
