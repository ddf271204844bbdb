// Decides what a row's `note` says.
part notes_spec

import ./decimals { as_printed, number }
import ./fits { Fit, Rates }
import ./gauss_newton { Breakdown }
import ./models { Model }
import ./scatter
import ./setback { Horizon, LineOutcome }
import ./vintages { Vintage }

// Every note, in the order that they're printed. A row has at most one from each group.
pub type Note =
  // Why there's no fit. A row with one of these has no other note.
  | too_few_years
  | fit_failed(Model, Breakdown)
  // Why to be careful with the latest rate.
  | turned_around
  | slowing_down
  | already_level
  | poorly_known
  // Why the horizon gives no line, or a doubtful one.
  | out_of_reach
  | too_large
  | far_horizon
  // What the line leaves out.
  | no_acceleration
  // How the positions scatter.
  | poor_fit

pub fn Note.text(self) -> Text {
  match self {
    :too_few_years => "too few distinct years for any model"
    :fit_failed(model, :out_of_range) =>
      "the {model.name} fit failed: the numbers are too extreme to calculate with"
    :fit_failed(model, :no_convergence) =>
      "the {model.name} fit failed: Gauss-Newton did not converge"
    :turned_around => "turned around: the latest rate runs against the earlier movement"
    :slowing_down => "slowing down: the latest rate is smaller than the mean rate"
    :already_level => "already level at the second vintage: the latest rate is not measured"
    :poorly_known => "how fast it leveled off is poorly known: the latest rate is less sure than its standard error says"
    :out_of_reach => "no projection: the horizon is not within the 200 years from the last vintage"
    :too_large => "no projection: the numbers are too large"
    :far_horizon => "far horizon: it is further ahead than the record is long"
    :no_acceleration => "no acceleration allowed for: the record has too few years"
    :poor_fit => "poor fit: the positions scatter far more than their uncertainties allow"
  }
}

// All of a fitted row's notes. `years` is the count of distinct years, here and below.
pub fn on_fit(chosen: Fit, years: Size, outcome: LineOutcome) -> Text {
  claim are_all_due(result, chosen, years, outcome)
  claim accelerates_unless_noted(result, chosen)
  claim if outcome is :drawn(line) and line.omits_acceleration { warns_of_acceleration(result) }

  var text = ""
  append(edit text, on_latest_rate(chosen, years))
  append(edit text, on_horizon(outcome))
  append(edit text, on_acceleration(outcome))
  append(edit text, on_scatter(chosen, years))
  text
}

fn append(edit text: Text, note: Note?) {
  due = note else return
  if text != "" { text.add("; ") }
  text.add(due.text())
}

fn on_latest_rate(chosen: Fit, years: Size) -> Note? {
  match chosen.model {
    :linear => none
    :accelerating => on_parabola(chosen.rates)
    :saturating => on_leveling(chosen, years)
  }
}

// A parabola may bend either way. This goes by the printed rates, so that a reader can check it.
fn on_parabola(rates: Rates) -> Note? {
  mean = as_printed(rates.mean.value)
  latest = as_printed(rates.latest.value)
  if latest != 0.0 and (mean == 0.0 or (latest < 0.0) != (mean < 0.0)) { return :turned_around }
  if latest.abs() < mean.abs() { :slowing_down } else { none }
}

// A saturating curve's latest rate falls exponentially with its bend, and so does that rate's
// standard error. If the bend is vague, the two can both be tiny, and look like a shoreline known
// to be still.
fn on_leveling(fit: Fit, years: Size) -> Note? {
  if fit.shape == :jump { return :already_level }
  latest = fit.rates.latest
  error = scatter.widened_error(latest, fit, years) else panic("only a jump has no error")
  if error < latest.value.abs() { none } else { :poorly_known }
}

fn on_horizon(outcome: LineOutcome) -> Note? {
  match outcome {
    :not_asked => none
    :no_line(:out_of_reach) => :out_of_reach
    :no_line(:too_large) => :too_large
    :drawn(line) => if line.is_far { :far_horizon } else { none }
  }
}

fn on_acceleration(outcome: LineOutcome) -> Note? {
  if outcome is :drawn(line) and line.omits_acceleration { :no_acceleration } else { none }
}

fn on_scatter(chosen: Fit, years: Size) -> Note? {
  is_poor = as_printed(chosen.chi_square) > 4.0 * scatter.degrees_of_freedom(chosen, years)
  if is_poor { :poor_fit } else { none }
}
