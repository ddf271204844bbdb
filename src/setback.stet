// Draws a transect's setback line for a horizon year.
import ./fits { Curve, Finite, Fit }
import ./models { Model }
import ./scatter
import ./vintages { Vintage }

// Where the baseline lies. With `land`, smaller positions are landward.
pub type Baseline = land | sea

pub data Horizon { year: Int, baseline: Baseline }

pub type Length = F64 where it >= 0.0 and it.is_finite()

// Where a fit puts the shore in one year. The error is widened by that fit's scatter.
pub data Projection { position: Finite, error: Length }

// The most landward position that one contender allows for. The last vintage's has no model.
data Limit { model: Model?, position: Finite }

pub data Line {
  projected: Projection,  // by the chosen model, in the horizon year
  position: Finite,
  distance: Length,  // from the last vintage
  set_by: Model?,    // none for the last vintage
  is_far: Bool,      // the horizon is further ahead than the record is long
}

// The reasons that a fitted transect may have no line.
pub table NoLine | message: Str {
  out_of_reach   | "no projection: the horizon is not within the 200 years from the last vintage"
  too_large      | "no projection: the numbers are too large"
}

const max_years_ahead = 200
const max_aicc_excess = 6.0
const errors_of_margin = 2.0

// Half of the last place that's printed. Smaller differences count as none, so that rounding errors
// don't decide who contends, or a tie.
const half_a_place = 0.0000005

fn Baseline.moved_landward(self, position: F64, distance: F64) -> F64 {
  match self {
    :land => position - distance
    :sea => position + distance
  }
}

fn Baseline.more_landward(self, a: Finite, b: Finite) -> Finite {
  match self {
    :land => if b < a { b } else { a }
    :sea => if b > a { b } else { a }
  }
}

fn is_contender(fit: Fit, chosen: Fit) -> Bool {
  is_only_the_line = fit.model == :saturating and fit.solution.parameters.bend == 0.0
  not is_only_the_line and fit.aicc - chosen.aicc < max_aicc_excess + half_a_place
}

// `years` is the count of distinct years.
fn project(fit: Fit, curve: Curve, years: Size, years_ahead: Size) -> Projection {
  estimate = curve.position(years_ahead) else fail NoLine.too_large
  error = scatter.widened_error(estimate, fit, years) else panic("a position has an error")
  Projection { position: estimate.value, error: Length.of(error) else fail NoLine.too_large }
}

fn Projection.with_margin(self, baseline: Baseline) -> Finite {
  moved = baseline.moved_landward(@position, errors_of_margin * @error)
  Finite.of(moved) else fail NoLine.too_large
}

// Every year counts, since a shore that is gaining, or that turns, is most landward before the end.
fn limit_of(fit: Fit, record: [Vintage], years_ahead: Size, baseline: Baseline) -> Limit {
  curve = fits.curve_of(fit, record)
  var position = project(fit, curve, record.size, 0).with_margin(baseline)
  for ahead in 1..years_ahead + 1 {
    moved = project(fit, curve, record.size, ahead).with_margin(baseline)
    position = baseline.more_landward(position, moved)
  }

  Limit { model: fit.model, position }
}

// A tie goes to the last vintage, and then to the model that's declared first.
fn rank(source: Model?) -> Int {
  if source is some(model) { Int(model) } else { -1 }
}

fn source_of(position: F64, limits: [Limit]) -> Model? {
  tied = limits.filter(limit => (limit.position - position).abs() < half_a_place)
  first = tied.min_by(limit => rank(limit.model)) else panic("one of the limits is the line")
  first.model
}

// Takes the record that the candidates were fitted to.
pub fn line_for(chosen: Fit, candidates: [Fit], record: [Vintage], horizon: Horizon) -> Line {
  last = record[record.size - 1]
  gap = i128(horizon.year) - i128(last.year)
  if not (0 <= gap <= max_years_ahead) { fail NoLine.out_of_reach }
  years_ahead = Int(gap)

  var position = Finite.of(last.position) else fail NoLine.too_large
  var limits: List<Limit> = [Limit { model: none, position }]
  for fit in candidates {
    if not is_contender(fit, chosen) { continue }
    limit = limit_of(fit, record, years_ahead, horizon.baseline)
    position = horizon.baseline.more_landward(position, limit.position)
    limits.push(limit)
  }

  Line {
    projected: project(chosen, fits.curve_of(chosen, record), record.size, years_ahead),
    position,
    distance: Length.of((position - last.position).abs()) else fail NoLine.too_large,
    set_by: source_of(position, limits),
    is_far: gap > i128(last.year) - i128(record[0].year),
  }
}
