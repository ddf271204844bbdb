// Draws a transect's setback line for a horizon year.
import ./fits { Curve, Finite, Fit }
import ./models { Model }
import ./scatter
import ./vintages { Vintage }

// Where the baseline lies. With `land`, smaller positions are landward.
pub type Baseline = land | sea

pub data Horizon { year: Int, baseline: Baseline }

pub type Length = F64 where it >= 0.0 and it.is_finite()

// Where a fit puts the shore in one year. The error is widened by that fit's scatter.
pub data Projection { position: Finite, error: Length }

// The most landward position that one contender allows for. The last vintage's has no model.
data Limit { model: Model?, position: Finite }

pub data Line {
  projected: Projection,  // by the chosen model, in the horizon year
  position: Finite,
  distance: Length,          // from the last vintage
  set_by: Model?,            // none for the last vintage
  is_far: Bool,              // the horizon is further ahead than the record is long
  omits_acceleration: Bool,  // the chosen model is linear, and the parabola doesn't contend
}

// The reasons that a fitted transect may have no line.
pub type NoLine = out_of_reach | too_large

// What came of a fitted transect's line. None is asked for if there's no horizon.
pub type LineOutcome = not_asked | no_line(NoLine) | drawn(Line)

const max_years_ahead = 200
const max_aicc_excess = 6.0
const errors_of_margin = 2.0

// Half of the last place that's printed. Smaller differences count as none, so that rounding errors
// don't decide who contends, or a tie.
const half_a_place = 0.0000005

fn Baseline.moved_landward(self, position: F64, distance: F64) -> F64 {
  match self {
    :land => position - distance
    :sea => position + distance
  }
}

fn Baseline.more_landward(self, a: Finite, b: Finite) -> Finite {
  match self {
    :land => if b < a { b } else { a }
    :sea => if b > a { b } else { a }
  }
}

fn is_contender(fit: Fit, chosen: Fit) -> Bool {
  is_only_the_line = fit.model == :saturating and fit.shape == :line
  not is_only_the_line and fit.aicc - chosen.aicc < max_aicc_excess + half_a_place
}

fn project(fit: Fit, record: [Vintage], curve: Curve, years_ahead: Size) -> Projection {
  proved require fits.curve_of(fit, record) returns _, identical(curve, fits.curve_of(fit, record))
  claim if succeeds { identical(shore(fit, record, years_ahead), some(result)) }
  claim if fails { fails :too_large and shore(fit, record, years_ahead) is none }

  estimate = curve.position(years_ahead) else fail NoLine.too_large
  error = scatter.widened_error(estimate, fit, record.size) else panic("a position has an error")
  Projection { position: estimate.value, error: Length.of(error) else fail NoLine.too_large }
}

fn Projection.with_margin(self, baseline: Baseline) -> Finite {
  moved = baseline.moved_landward(@position, errors_of_margin * @error)
  Finite.of(moved) else fail NoLine.too_large
}

// Every year counts, since a shore that is gaining, or that turns, is most landward before the end.
fn limit_of(fit: Fit, record: [Vintage], years_ahead: Size, baseline: Baseline) -> Limit {
  claim if succeeds {
    result.model == fit.model
      and covers_fit(result.position, fit, record, years_ahead, baseline)
      and is_reached_by(result.position, fit, record, years_ahead, baseline)
  }

  claim if fails {
    fails :too_large and overflows(fit, record, years_ahead, baseline)
  }

  curve = fits.curve_of(fit, record)
  var position = project(fit, record, curve, 0).with_margin(baseline)
  for ahead in 1..years_ahead + 1 {
    // The limit is seaward of none of the years so far.
    invariant covers_fit(position, fit, record, ahead - 1, baseline)

    // It is also one of those years' own positions, and no farther landward.
    invariant is_reached_by(position, fit, record, ahead - 1, baseline)

    moved = project(fit, record, curve, ahead).with_margin(baseline)
    position = baseline.more_landward(position, moved)
  }

  Limit { model: fit.model, position }
}

// A tie goes to the last vintage, and then to the model that's declared first.
fn rank(source: Model?) -> Int {
  if source is some(model) { Int(model) } else { -1 }
}

fn source_of(position: F64, limits: [Limit]) -> Model? {
  claim any limit in limits { limit.model == result and ties(limit.position, position) }
  claim every limit in limits {
    if ties(limit.position, position) { place_of(result) <= place_of(limit.model) }
  }

  tied = limits.filter(limit => (limit.position - position).abs() < half_a_place)
  first = tied.min_by(limit => rank(limit.model)) else panic("one of the limits is the line")
  first.model
}

// Takes the record that the candidates were fitted to.
pub fn line_for(chosen: Fit, candidates: [Fit], record: [Vintage], horizon: Horizon) -> Line {
  claim (fails :out_of_reach) == not (0 <= lead(record, horizon) <= 200)
  claim if fails :too_large { is_too_large(chosen, candidates, record, horizon) }
  claim if succeeds { is_placed_right(result, chosen, candidates, record, horizon) }
  claim if succeeds {
    names_its_source(result, chosen, candidates, record, horizon)
  }

  claim if succeeds {
    identical(shore(chosen, record, lead(record, horizon)), some(result.projected))
      and result.is_far == (lead(record, horizon) > record[record.size - 1].year - record[0].year)
  }

  claim if succeeds {
    result.omits_acceleration
      == (chosen.model == :linear and every fit in candidates {
        if fit.model == :accelerating { not contends(fit, chosen) }
      })
  }

  last = record[record.size - 1]
  gap = i128(horizon.year) - i128(last.year)
  if not (0 <= gap <= max_years_ahead) { fail NoLine.out_of_reach }
  years_ahead = Int(gap)
  baseline = horizon.baseline

  var position = Finite.of(last.position) else fail NoLine.too_large
  var limits: List<Limit> = [Limit { model: none, position }]
  for at, fit in candidates {
    invariant covers(position, last.position, baseline)
    invariant every done in candidates[..at] {
      if contends(done, chosen) { covers_fit(position, done, record, years_ahead, baseline) }
    }

    invariant position == last.position or any done in candidates[..at] {
      contends(done, chosen) and is_reached_by(position, done, record, years_ahead, baseline)
    }

    invariant limits.size > 0 and limits[0].model is none and limits[0].position == last.position
    invariant every limit in limits {
      (limit.model is none and limit.position == last.position) or any done in candidates[..at] {
        contends(done, chosen)
          and limit_of(done, record, years_ahead, baseline) returns own
          and identical(limit, own)
      }
    }

    invariant every done in candidates[..at] {
      if contends(done, chosen) {
        limit_of(done, record, years_ahead, baseline) returns own
          and any limit in limits { identical(limit, own) }
      }
    }

    if not is_contender(fit, chosen) { continue }
    limit = limit_of(fit, record, years_ahead, baseline)
    position = baseline.more_landward(position, limit.position)
    limits.push(limit)
  }

  Line {
    projected: project(chosen, record, fits.curve_of(chosen, record), years_ahead),
    position,
    distance: Length.of((position - last.position).abs()) else fail NoLine.too_large,
    set_by: source_of(position, limits),
    is_far: gap > i128(last.year) - i128(record[0].year),
    omits_acceleration: chosen.model == :linear
      and not candidates.any(fit => fit.model == :accelerating and is_contender(fit, chosen)),
  }
}

pub fn outcome_for(
  chosen: Fit,
  candidates: [Fit],
  record: [Vintage],
  horizon: Horizon?,
) -> LineOutcome {
  claim match result {
    :not_asked => horizon is none
    :no_line(reason) => horizon is some(given)
      and line_for(chosen, candidates, record, given) fails failure
      and failure == reason
    :drawn(line) => horizon is some(given)
      and line_for(chosen, candidates, record, given) returns own
      and identical(line, own)
  }

  wanted = horizon else return :not_asked
  :drawn(line_for(chosen, candidates, record, wanted) catch reason { return :no_line(reason) })
}

// How many years the horizon is after the last vintage.
spec fn lead(record: [Vintage], horizon: Horizon) -> Int {
  last = record.last() else return -1
  horizon.year - last.year
}

// True if a line here is at this position, or landward of it.
spec fn covers(line: F64, position: F64, baseline: Baseline) -> Bool {
  if baseline == :land { line <= position } else { line >= position }
}

// An AICc has six places, so this is at most 6 above, whatever the rounding in the subtraction.
spec fn contends(fit: Fit, chosen: Fit) -> Bool {
  fit.aicc - chosen.aicc < 6.0000005 and (fit.model != :saturating or fit.shape != :line)
}

// Where a fit puts the shore this many years after the last vintage. It's none if that or its
// widened error is too large to hold.
spec fn shore(fit: Fit, record: [Vintage], ahead: Int) -> Projection? {
  opaque
  if Size.of(ahead) is some(years_ahead)
      and fits.curve_of(fit, record) returns curve
      and curve.position(years_ahead) returns some(estimate)
      and scatter.full_error(estimate, fit, record.size) is some(error) {
    return Projection { position: estimate.value, error: try Length.of(error) }
  }

  none
}

// The same, moved landward by twice that error.
spec fn doubted(fit: Fit, record: [Vintage], ahead: Int, baseline: Baseline) -> Finite? {
  Projection { position, error } = try shore(fit, record, ahead)
  Finite.of(if baseline == :land { position - 2.0 * error } else { position + 2.0 * error })
}

// These three are about the years from the last vintage to `years` after it, both included.
spec fn covers_fit(line: F64, fit: Fit, record: [Vintage], years: Int, baseline: Baseline) -> Bool {
  every ahead in 0..=years {
    doubted(fit, record, ahead, baseline) is some(moved) and covers(line, moved, baseline)
  }
}

spec fn is_reached_by(
  line: F64,
  fit: Fit,
  record: [Vintage],
  years: Int,
  baseline: Baseline,
) -> Bool {
  any ahead in 0..=years {
    doubted(fit, record, ahead, baseline) is some(moved) and moved == line
  }
}

spec fn overflows(fit: Fit, record: [Vintage], years: Int, baseline: Baseline) -> Bool {
  any ahead in 0..=years { doubted(fit, record, ahead, baseline) is none }
}

// The line is the most landward of the last vintage and of every contender's every year.
spec fn is_most_landward(
  line: F64,
  chosen: Fit,
  candidates: [Fit],
  record: [Vintage],
  horizon: Horizon,
) -> Bool {
  last = record.last() else return false
  (years, baseline) = (lead(record, horizon), horizon.baseline)
  covers(line, last.position, baseline)
    and (every fit in candidates {
      if contends(fit, chosen) { covers_fit(line, fit, record, years, baseline) }
    })
    and (line == last.position or any fit in candidates {
      contends(fit, chosen) and is_reached_by(line, fit, record, years, baseline)
    })
}

spec fn is_placed_right(
  line: Line,
  chosen: Fit,
  candidates: [Fit],
  record: [Vintage],
  horizon: Horizon,
) -> Bool {
  is_most_landward(line.position, chosen, candidates, record, horizon)
    and record.last() is some(last)
    and line.distance == (line.position - last.position).abs()
}

// The line is seaward of nowhere that the accelerating model allows for, up to the horizon.
pub spec fn allows_for_acceleration(
  line: Line,
  candidates: [Fit],
  record: [Vintage],
  horizon: Horizon,
) -> Bool {
  any fit in candidates {
    fit.model == :accelerating
      and covers_fit(line.position, fit, record, lead(record, horizon), horizon.baseline)
  }
}

spec fn is_too_large(chosen: Fit, candidates: [Fit], record: [Vintage], horizon: Horizon) -> Bool {
  last = record.last() else return false
  years = lead(record, horizon)
  not last.position.is_finite()
    or shore(chosen, record, years) is none
    or (any fit in candidates {
      contends(fit, chosen) and overflows(fit, record, years, horizon.baseline)
    })
    or any line: Finite {
      is_most_landward(line, chosen, candidates, record, horizon)
        and not (line - last.position).is_finite()
    }
}

spec fn ties(a: F64, b: F64) -> Bool { (a - b).abs() < 0.0000005 }

spec fn place_of(source: Model?) -> Int {
  match source {
    none => 1
    some(:linear) => 2
    some(:accelerating) => 3
    some(:saturating) => 4
  }
}

// `limit_of` claims that a limit is its contender's most landward position.
spec fn sets(
  source: Model?,
  line: F64,
  chosen: Fit,
  candidates: [Fit],
  record: [Vintage],
  horizon: Horizon,
) -> Bool {
  model = source else return record.last() is some(last) and ties(last.position, line)
  years = Size.of(lead(record, horizon)) else return false
  any fit in candidates {
    fit.model == model
      and contends(fit, chosen)
      and limit_of(fit, record, years, horizon.baseline) returns limit
      and ties(limit.position, line)
  }
}

spec fn names_its_source(
  line: Line,
  chosen: Fit,
  candidates: [Fit],
  record: [Vintage],
  horizon: Horizon,
) -> Bool {
  sets(line.set_by, line.position, chosen, candidates, record, horizon) and every other: Model? {
    if sets(other, line.position, chosen, candidates, record, horizon) {
      place_of(line.set_by) <= place_of(other)
    }
  }
}

proof fn margin_is_landward(projected: Projection) {
  claim projected.position - 2.0 * projected.error <= projected.position
  claim projected.position + 2.0 * projected.error >= projected.position
}

// Nobody is told to build where a model that fits nearly as well puts the sea, in any year.
pub proof fn line_is_never_seaward(
  chosen: Fit,
  candidates: [Fit],
  record: [Vintage],
  horizon: Horizon,
  fit: Fit,
  ahead: Int,
) {
  require any candidate in candidates { identical(candidate, fit) }
  require contends(fit, chosen), 0 <= ahead <= lead(record, horizon)
  claim if line_for(chosen, candidates, record, horizon) returns line {
    shore(fit, record, ahead) is some(projected)
      and covers(line.position, projected.position, horizon.baseline)
  }

  if shore(fit, record, ahead) is some(projected) { margin_is_landward(projected) }
}

proof fn rounding_keeps_order(far: F64, near: F64, last: F64, baseline: Baseline) {
  require far.is_finite(), near.is_finite(), last.is_finite()
  require covers(far, near, baseline), covers(near, last, baseline)
  claim (near - last).abs() <= (far - last).abs()
}

// Planning for longer never allows building nearer to the sea.
pub proof fn later_is_never_nearer(
  chosen: Fit,
  candidates: [Fit],
  record: [Vintage],
  early: Horizon,
  late: Horizon,
) {
  require early.baseline == late.baseline, early.year <= late.year
  claim if line_for(chosen, candidates, record, early) returns first
      and line_for(chosen, candidates, record, late) returns second {
    first.distance <= second.distance
  }

  if line_for(chosen, candidates, record, early) returns near
      and line_for(chosen, candidates, record, late) returns far {
    prove covers(far.position, near.position, late.baseline)
    rounding_keeps_order(
      far.position,
      near.position,
      record[record.size - 1].position,
      late.baseline,
    )
  }
}
