// Writes the results as CSV, with a row for each transect.
import csv
import ./decimals { as_printed, number }
import ./fits { Estimate, Fit, Rates }
import ./models { Model }
import ./scatter
import ./selection { Analysis }
import ./setback { Horizon }
import ./vintages { Vintage }

// Each cell is empty unless it applies to the transect.
data Row {
  transect: Text,
  vintages: Text,
  first_year: Text,
  last_year: Text,
  model: Text = "none",
  mean_rate: Text = "",
  mean_rate_se: Text = "",
  latest_rate: Text = "",
  latest_rate_se: Text = "",
  acceleration: Text = "",
  acceleration_se: Text = "",
  chi_square: Text = "",
  linear_rate: Text = "",
  linear_rate_se: Text = "",
  aicc_linear: Text = "",
  aicc_accelerating: Text = "",
  aicc_saturating: Text = "",
  note: Text = "",
}

Row is csv.Csv

// These come before a row's note, if there's a horizon.
data LineCells {
  projected_position: Text = "",
  projected_position_se: Text = "",
  setback_position: Text = "",
  setback_distance: Text = "",
  setback_from: Text = "",
}

LineCells is csv.Csv

fn before_note(take row: List<Text>, added: [Text]) -> List<Text> {
  note = row.pop() else panic("a row ends with its note")
  row.extend(added)
  row.push(note)
  row
}

const plain_headings: List<Text> = csv.column_names<Row>()
const horizon_headings: List<Text> = before_note(plain_headings, csv.column_names<LineCells>())

fn headings_for(horizon: Horizon?) -> [Text] {
  if horizon is none { plain_headings } else { horizon_headings }
}

// The csv library's `write_record` would do this, but it claims nothing about what it writes.
fn Row.in_order(take self) -> List<Text> {
  [
    take @transect,
    take @vintages,
    take @first_year,
    take @last_year,
    take @model,
    take @mean_rate,
    take @mean_rate_se,
    take @latest_rate,
    take @latest_rate_se,
    take @acceleration,
    take @acceleration_se,
    take @chi_square,
    take @linear_rate,
    take @linear_rate_se,
    take @aicc_linear,
    take @aicc_accelerating,
    take @aicc_saturating,
    take @note,
  ]
}

fn LineCells.in_order(take self) -> List<Text> {
  [
    take @projected_position,
    take @projected_position_se,
    take @setback_position,
    take @setback_distance,
    take @setback_from,
  ]
}

pub data Transect { name: Text, analysis: Analysis }

// An error that overflows as it's widened is left out, since scatter mustn't fail a fit. `years` is
// the count of distinct years, here and below.
fn cells(estimate: Estimate, fit: Fit, years: Size) -> (Text, Text) {
  claim shows_estimate(result.0, result.1, estimate, fit, years)

  error = scatter.widened_error(estimate, fit, years)
  (number(estimate.value), if error is some(size) and size.is_finite() { number(size) } else { "" })
}

// The reasons to be careful with a model's latest rate.
table Caveat    | message: Str {
  turned_around | "turned around: the latest rate runs against the earlier movement"
  slowing_down  | "slowing down: the latest rate is smaller than the mean rate"
  already_level | "already level at the second vintage: the latest rate is not measured"
  poorly_known  | "how fast it leveled off is poorly known: the latest rate is less sure than its standard error says"
}

const poor_fit = "poor fit: the positions scatter far more than their uncertainties allow"
const far_horizon = "far horizon: it is further ahead than the record is long"
const no_acceleration = "no acceleration allowed for: the record has too few years"

// A parabola may bend either way. This goes by the printed rates, so that a reader can check it.
fn accelerating_caveat(rates: Rates) -> Caveat? {
  mean = as_printed(rates.mean.value)
  latest = as_printed(rates.latest.value)
  if latest != 0.0 and (mean == 0.0 or (latest < 0.0) != (mean < 0.0)) { return :turned_around }
  if latest.abs() < mean.abs() { :slowing_down } else { none }
}

// A saturating curve's latest rate falls exponentially with its bend, and so does that rate's
// standard error. If the bend is vague, the two can both be tiny, and look like a shoreline known
// to be still.
fn saturating_caveat(fit: Fit, years: Size) -> Caveat? {
  if fit.shape == :jump { return :already_level }
  latest = fit.rates.latest
  error = scatter.widened_error(latest, fit, years) else panic("only a jump has no error")
  if error < latest.value.abs() { none } else { :poorly_known }
}

fn joined(first: Str, second: Str) -> Text {
  if first == "" { second } else if second == "" { first } else { "{first}; {second}" }
}

fn note_on(chosen: Fit, years: Size, line_note: Str) -> Text {
  claim shows_caveats(result, chosen, years, line_note)
  claim accelerates_unless_noted(result, chosen)

  caveat = match chosen.model {
    :linear => none
    :accelerating => accelerating_caveat(chosen.rates)
    :saturating => saturating_caveat(chosen, years)
  }

  is_poor = as_printed(chosen.chi_square) > 4.0 * scatter.degrees_of_freedom(chosen, years)
  joined(caveat?.message else "", joined(line_note, if is_poor { poor_fit } else { "" }))
}

// Also returns the notes on the line, which may be empty.
fn line_cells(
  chosen: Fit,
  candidates: [Fit],
  record: [Vintage],
  horizon: Horizon?,
) -> (LineCells, Text) {
  claim if horizon is some(given) {
    shows_line(result.0.in_order(), chosen, candidates, record, given)
  }

  claim result.1 == line_note_for(chosen, candidates, record, horizon)

  // Nobody takes a straight line's setback for one that's safe from an acceleration, when it isn't.
  claim if chosen.model == :linear
      and horizon is some(given)
      and setback.line_for(chosen, candidates, record, given) returns drawn {
    setback.allows_for_acceleration(drawn, candidates, record, given)
      or result.1.ends_with(no_acceleration)
  }

  wanted = horizon else return (LineCells {}, "")
  line = setback.line_for(chosen, candidates, record, wanted) catch reason {
    return (LineCells {}, reason.message)
  }

  filled = LineCells {
    projected_position: number(line.projected.position),
    projected_position_se: number(line.projected.error),
    setback_position: number(line.position),
    setback_distance: number(line.distance),
    setback_from: line.set_by?.name else "last_vintage",
  }

  far_note = if line.is_far { far_horizon } else { "" }
  (filled, joined(far_note, if line.omits_acceleration { no_acceleration } else { "" }))
}

fn Row.add_chosen(edit self, chosen: Fit, years: Size) {
  @model = chosen.model.name
  (@mean_rate, @mean_rate_se) = cells(chosen.rates.mean, chosen, years)
  (@latest_rate, @latest_rate_se) = cells(chosen.rates.latest, chosen, years)
  (@acceleration, @acceleration_se) = cells(chosen.rates.acceleration, chosen, years)
  @chi_square = number(chosen.chi_square)
}

fn aicc_cell(candidates: [Fit], model: Model) -> Text {
  claim shows_aicc(result, model, candidates)

  if candidates.first_where(fit => fit.model == model) is some(fit) { number(fit.aicc) } else { "" }
}

fn Row.add_candidates(edit self, candidates: [Fit], years: Size) {
  @aicc_linear = aicc_cell(candidates, :linear)
  @aicc_accelerating = aicc_cell(candidates, :accelerating)
  @aicc_saturating = aicc_cell(candidates, :saturating)
  if candidates.first_where(fit => fit.model == :linear) is some(line) {
    (@linear_rate, @linear_rate_se) = cells(line.rates.mean, line, years)
  }
}

fn row_of(transect: Transect, horizon: Horizon?) -> List<Text> {
  claim shows(result, transect, horizon) by {
    years = transect.analysis.record.size
    prove if transect.analysis.outcome is :fitted(chosen, _) { shows_chosen(result, chosen, years) }
    prove if transect.analysis.outcome is :fitted(_, all) { shows_candidates(result, all, years) }
    prove if transect.analysis.outcome is :fitted(chosen, all) {
      shows_note(
        result,
        chosen,
        years,
        line_note_for(chosen, all, transect.analysis.record, horizon),
      )
    }

    prove if transect.analysis.outcome is :fitted(chosen, all) and horizon is some(given) {
      line_cells_in(result) is some(found)
        and shows_line(found, chosen, all, transect.analysis.record, given)
    }

    prove if transect.analysis.outcome is not :fitted(_, _) { shows_no_fit(result) }
  }

  record = transect.analysis.record
  var row = Row {
    transect: transect.name,
    vintages: "{record.size}",
    first_year: if record.first() is some(first) { "{first.year}" } else { "" },
    last_year: if record.last() is some(last) { "{last.year}" } else { "" },
  }

  var line = LineCells {}
  match transect.analysis.outcome {
    :too_few_years => row.note = "too few distinct years for any model"
    :broke_down(model, reason) => row.note = "the {model.name} fit failed: {reason.message}"
    :fitted(chosen, candidates) => {
      row.add_chosen(chosen, record.size)
      row.add_candidates(candidates, record.size)
      (filled, line_note) = line_cells(chosen, candidates, record, horizon)
      line = filled
      row.note = note_on(chosen, record.size, line_note)
    }
  }

  if horizon is none { row.in_order() } else { before_note(row.in_order(), line.in_order()) }
}

// The note is last, and `shows` says that these cells are under the same headings in both.
pub proof fn horizon_changes_no_old_cell(transect: Transect, horizon: Horizon) {
  claim if row_of(transect, none) returns plain and row_of(transect, horizon) returns extended {
    extended[..plain.size - 1] == plain[..plain.size - 1]
  }
}

pub fn to_csv(transects: [Transect], horizon: Horizon?) -> Text {
  claim is_report_of(result, transects, horizon)

  // Names are left exactly as they came, so that a GIS can join on them.
  var writer = csv.Writer.for_programs(',', line_ending: :lf)
  headings = headings_for(horizon)
  writer.write_row(headings)
  spec var table = Table { rows: [headings] }
  proof csv.written_table_grows(writer.pending_text(), "", table.rows, 0, writer)
  for at, transect in transects {
    invariant not writer.escapes_formulas() and writer.separator_byte() == ','
    invariant is_table_of(table, writer.pending_text(), transects[..at], horizon)

    spec before = writer.pending_text()
    row = row_of(transect, horizon)
    writer.write_row(row)
    spec table = Table { rows: table.rows + [row] }
    proof csv.written_table_grows(writer.pending_text(), before, table.rows, at + 1, writer)
  }

  prove is_table_of(table, writer.pending_text(), transects, horizon)
  writer.take_text()
}

// `shows` says that a row is as long as its table's headings, so its size tells which those are.
spec fn headings_of(row: [Text]) -> [Text] {
  if row.size == plain_headings.size { plain_headings } else { horizon_headings }
}

// The cell that a reader finds under this heading.
spec fn under(row: [Text], heading: Str) -> Text? { row.get(try headings_of(row).find(heading)) }

spec fn shows_record(row: [Text], record: [Vintage]) -> Bool {
  under(row, "vintages") == "{record.size}"
    and if record.is_empty() {
      under(row, "first_year") == "" and under(row, "last_year") == ""
    } else {
      under(row, "first_year") == "{record[0].year}"
        and under(row, "last_year") == "{record[record.size - 1].year}"
    }
}

spec fn shows_estimate(
  value: Text?,
  error: Text?,
  estimate: Estimate,
  fit: Fit,
  years: Size,
) -> Bool {
  opaque
  value == number(estimate.value) and match scatter.full_error(estimate, fit, years) {
    some(full) if full.is_finite() => error == number(full)
    else => error == ""
  }
}

spec fn shows_chosen(row: [Text], chosen: Fit, years: Size) -> Bool {
  Rates { mean, latest, acceleration } = chosen.rates
  under(row, "model") == chosen.model.name
    and shows_estimate(under(row, "mean_rate"), under(row, "mean_rate_se"), mean, chosen, years)
    and shows_estimate(
      under(row, "latest_rate"),
      under(row, "latest_rate_se"),
      latest,
      chosen,
      years,
    )
    and shows_estimate(
      under(row, "acceleration"),
      under(row, "acceleration_se"),
      acceleration,
      chosen,
      years,
    )
    and under(row, "chi_square") == number(chosen.chi_square)
}

spec fn shows_note(row: [Text], chosen: Fit, years: Size, line_note: Str) -> Bool {
  under(row, "note") is some(note)
    and shows_caveats(note, chosen, years, line_note)
    and accelerates_unless_noted(note, chosen)
}

// `setback.line_for` has the claims about the line itself.
spec fn shows_line(
  found: [Text],
  chosen: Fit,
  candidates: [Fit],
  record: [Vintage],
  horizon: Horizon,
) -> Bool {
  opaque
  [projected, error, position, distance, source] = found else return false
  if setback.line_for(chosen, candidates, record, horizon) returns line {
    return projected == number(line.projected.position)
      and error == number(line.projected.error)
      and position == number(line.position)
      and distance == number(line.distance)
      and source == if line.set_by is some(model) { model.name } else { "last_vintage" }
  }

  setback.line_for(chosen, candidates, record, horizon) fails _
    and every cell in found { cell == "" }
}

spec fn line_cells_in(row: [Text]) -> [Text]? {
  [
    try under(row, "projected_position"),
    try under(row, "projected_position_se"),
    try under(row, "setback_position"),
    try under(row, "setback_distance"),
    try under(row, "setback_from"),
  ]
}

spec fn line_note_for(chosen: Fit, candidates: [Fit], record: [Vintage], horizon: Horizon?) -> Str {
  opaque
  wanted = horizon else return ""
  if setback.line_for(chosen, candidates, record, wanted) fails reason { return reason.message }
  if setback.line_for(chosen, candidates, record, wanted) returns line {
    if line.is_far and line.omits_acceleration { return "{far_horizon}; {no_acceleration}" }
    if line.is_far { return far_horizon }
    if line.omits_acceleration { return no_acceleration }
  }

  ""
}

spec fn caveat_for(chosen: Fit, years: Size) -> Caveat? {
  Rates { mean, latest, .. } = chosen.rates
  match chosen.model {
    :linear => none
    :accelerating =>
      trend_of(try number(mean.value).to_float(), try number(latest.value).to_float())
    :saturating => match scatter.full_error(latest, chosen, years) {
      none => :already_level
      some(error) if error < latest.value.abs() => none
      else => :poorly_known
    }
  }
}

spec fn trend_of(mean: F64, latest: F64) -> Caveat? {
  if mean <= 0.0 < latest or latest < 0.0 <= mean { return :turned_around }
  if latest.abs() < mean.abs() { :slowing_down } else { none }
}

spec fn shows_caveats(note: Str, chosen: Fit, years: Size, line_note: Str) -> Bool {
  opaque
  some(chi_square) = number(chosen.chi_square).to_float() else return false
  is_poor = chi_square > 4.0 * scatter.spare_years(chosen, years)
  match caveat_for(chosen, years) {
    some(first) if line_note != "" and is_poor => note == "{first.message}; {line_note}; {poor_fit}"
    some(first) if line_note != "" => note == "{first.message}; {line_note}"
    some(first) if is_poor => note == "{first.message}; {poor_fit}"
    some(only) => note == only.message
    none if line_note != "" and is_poor => note == "{line_note}; {poor_fit}"
    none if is_poor => note == poor_fit
    none => note == line_note
  }
}

// A planner may take "accelerating" at its word, unless the note says otherwise.
spec fn accelerates_unless_noted(note: Str, chosen: Fit) -> Bool {
  opaque
  chosen.model != :accelerating
    or note.starts_with("turned around")
    or note.starts_with("slowing down")
    or (number(chosen.rates.mean.value).to_float() is some(mean)
      and number(chosen.rates.latest.value).to_float() is some(latest)
      and (latest <= mean <= 0.0 or 0.0 <= mean <= latest))
}

spec fn shows_aicc(cell: Text?, model: Model, candidates: [Fit]) -> Bool {
  if not candidates.any(fit => fit.model == model) { return cell == "" }
  any fit in candidates { fit.model == model and cell == number(fit.aicc) }
}

spec fn shows_linear_rate(value: Text?, error: Text?, candidates: [Fit], years: Size) -> Bool {
  if not candidates.any(fit => fit.model == :linear) { return value == "" and error == "" }
  any fit in candidates {
    fit.model == :linear and shows_estimate(value, error, fit.rates.mean, fit, years)
  }
}

spec fn shows_candidates(row: [Text], candidates: [Fit], years: Size) -> Bool {
  shows_aicc(under(row, "aicc_linear"), :linear, candidates)
    and shows_aicc(under(row, "aicc_accelerating"), :accelerating, candidates)
    and shows_aicc(under(row, "aicc_saturating"), :saturating, candidates)
    and shows_linear_rate(
      under(row, "linear_rate"),
      under(row, "linear_rate_se"),
      candidates,
      years,
    )
}

// This lists the columns that may be filled, so that it also covers any that's added later.
spec fn shows_no_fit(row: [Text]) -> Bool {
  under(row, "model") == "none"
    and under(row, "note") != ""
    and every at, heading in headings_of(row) {
      heading is "transect" | "vintages" | "first_year" | "last_year" | "model" | "note"
        or row.get(at) == ""
    }
}

spec fn shows(row: [Text], transect: Transect, horizon: Horizon?) -> Bool {
  opaque
  record = transect.analysis.record
  years = record.size
  row.size == headings_for(horizon).size
    and under(row, "transect") == transect.name
    and shows_record(row, record)
    and match transect.analysis.outcome {
      :fitted(chosen, candidates) => shows_chosen(row, chosen, years)
        and shows_candidates(row, candidates, years)
        and shows_note(row, chosen, years, line_note_for(chosen, candidates, record, horizon))
        and if horizon is some(given) {
          line_cells_in(row) is some(found) and shows_line(found, chosen, candidates, record, given)
        }
      :too_few_years | :broke_down(_, _) => shows_no_fit(row)
    }
}

spec data Table { rows: List<List<Text>> }

// Read as CSV, the text is this table, which is the headings and then a row for each transect.
spec fn is_table_of(table: Table, text: [u8], transects: [Transect], horizon: Horizon?) -> Bool {
  csv.is_written_table(text, table.rows, ',', false)
    and table.rows.size == transects.size + 1
    and table.rows[0] == headings_for(horizon)
    and every at, transect in transects { shows(table.rows[at + 1], transect, horizon) }
}

pub spec fn is_report_of(text: [u8], transects: [Transect], horizon: Horizon?) -> Bool {
  any table: Table { is_table_of(table, text, transects, horizon) }
}
