// Writes the results as CSV, with a row for each transect.
import csv
import ./decimals { number }
import ./fits { Estimate, Fit, Rates }
import ./models { Model }
import ./notes { Note }
import ./scatter
import ./selection { Analysis }
import ./setback { Horizon, LineOutcome }
import ./vintages { Vintage }

// Each cell is empty unless it applies to the transect.
data Row {
  transect: Text,
  vintages: Text,
  first_year: Text,
  last_year: Text,
  model: Text = "none",
  mean_rate: Text = "",
  mean_rate_se: Text = "",
  latest_rate: Text = "",
  latest_rate_se: Text = "",
  acceleration: Text = "",
  acceleration_se: Text = "",
  chi_square: Text = "",
  linear_rate: Text = "",
  linear_rate_se: Text = "",
  aicc_linear: Text = "",
  aicc_accelerating: Text = "",
  aicc_saturating: Text = "",
  note: Text = "",
}

Row is csv.Csv

// These come before a row's note, if there's a horizon.
data LineCells {
  projected_position: Text = "",
  projected_position_se: Text = "",
  setback_position: Text = "",
  setback_distance: Text = "",
  setback_from: Text = "",
}

LineCells is csv.Csv

fn before_note(take row: List<Text>, added: [Text]) -> List<Text> {
  note = row.pop() else panic("a row ends with its note")
  row.extend(added)
  row.push(note)
  row
}

const plain_headings: List<Text> = csv.column_names<Row>()
const horizon_headings: List<Text> = before_note(plain_headings, csv.column_names<LineCells>())

fn headings_for(horizon: Horizon?) -> [Text] {
  if horizon is none { plain_headings } else { horizon_headings }
}

// The csv library's `write_record` would do this, but it claims nothing about what it writes.
fn Row.in_order(take self) -> List<Text> {
  [
    take @transect,
    take @vintages,
    take @first_year,
    take @last_year,
    take @model,
    take @mean_rate,
    take @mean_rate_se,
    take @latest_rate,
    take @latest_rate_se,
    take @acceleration,
    take @acceleration_se,
    take @chi_square,
    take @linear_rate,
    take @linear_rate_se,
    take @aicc_linear,
    take @aicc_accelerating,
    take @aicc_saturating,
    take @note,
  ]
}

fn LineCells.in_order(take self) -> List<Text> {
  [
    take @projected_position,
    take @projected_position_se,
    take @setback_position,
    take @setback_distance,
    take @setback_from,
  ]
}

pub data Transect { name: Text, analysis: Analysis }

// An error that overflows as it's widened is left out, since scatter mustn't fail a fit. `years` is
// the count of distinct years, here and below.
fn cells(estimate: Estimate, fit: Fit, years: Size) -> (Text, Text) {
  claim shows_estimate(result.0, result.1, estimate, fit, years)

  error = scatter.widened_error(estimate, fit, years)
  (number(estimate.value), if error is some(size) and size.is_finite() { number(size) } else { "" })
}

fn line_cells(outcome: LineOutcome) -> LineCells {
  claim shows_line(result.in_order(), outcome)

  :drawn(line) = outcome else return LineCells {}
  LineCells {
    projected_position: number(line.projected.position),
    projected_position_se: number(line.projected.error),
    setback_position: number(line.position),
    setback_distance: number(line.distance),
    setback_from: line.set_by?.name else "last_vintage",
  }
}

fn Row.add_chosen(edit self, chosen: Fit, years: Size) {
  @model = chosen.model.name
  (@mean_rate, @mean_rate_se) = cells(chosen.rates.mean, chosen, years)
  (@latest_rate, @latest_rate_se) = cells(chosen.rates.latest, chosen, years)
  (@acceleration, @acceleration_se) = cells(chosen.rates.acceleration, chosen, years)
  @chi_square = number(chosen.chi_square)
}

fn aicc_cell(candidates: [Fit], model: Model) -> Text {
  claim shows_aicc(result, model, candidates)

  if candidates.first_where(fit => fit.model == model) is some(fit) { number(fit.aicc) } else { "" }
}

fn Row.add_candidates(edit self, candidates: [Fit], years: Size) {
  @aicc_linear = aicc_cell(candidates, :linear)
  @aicc_accelerating = aicc_cell(candidates, :accelerating)
  @aicc_saturating = aicc_cell(candidates, :saturating)
  if candidates.first_where(fit => fit.model == :linear) is some(line) {
    (@linear_rate, @linear_rate_se) = cells(line.rates.mean, line, years)
  }
}

fn row_of(transect: Transect, horizon: Horizon?) -> List<Text> {
  claim shows(result, transect, horizon) by {
    years = transect.analysis.record.size
    prove if transect.analysis.outcome is :fitted(chosen, _) { shows_chosen(result, chosen, years) }
    prove if transect.analysis.outcome is :fitted(_, all) { shows_candidates(result, all, years) }
    prove if transect.analysis.outcome is :fitted(chosen, all) {
      shows_note(
        result,
        chosen,
        years,
        setback.outcome_for(chosen, all, transect.analysis.record, horizon),
      )
    }

    prove if transect.analysis.outcome is :fitted(chosen, all) and horizon is not none {
      line_cells_in(result) is some(found)
        and shows_line(found, setback.outcome_for(chosen, all, transect.analysis.record, horizon))
    }

    prove if transect.analysis.outcome is not :fitted(_, _) { shows_no_fit(result) }
  }

  record = transect.analysis.record
  var row = Row {
    transect: transect.name,
    vintages: "{record.size}",
    first_year: if record.first() is some(first) { "{first.year}" } else { "" },
    last_year: if record.last() is some(last) { "{last.year}" } else { "" },
  }

  var line = LineCells {}
  match transect.analysis.outcome {
    :too_few_years => row.note = Note.too_few_years.text()
    :broke_down(model, reason) => row.note = Note.fit_failed(model, reason).text()
    :fitted(chosen, candidates) => {
      row.add_chosen(chosen, record.size)
      row.add_candidates(candidates, record.size)
      outcome = setback.outcome_for(chosen, candidates, record, horizon)
      line = line_cells(outcome)
      row.note = notes.on_fit(chosen, record.size, outcome)
    }
  }

  if horizon is none { row.in_order() } else { before_note(row.in_order(), line.in_order()) }
}

// The note is last, and `shows` says that these cells are under the same headings in both.
pub proof fn horizon_changes_no_old_cell(transect: Transect, horizon: Horizon) {
  claim if row_of(transect, none) returns plain and row_of(transect, horizon) returns extended {
    extended[..plain.size - 1] == plain[..plain.size - 1]
  }
}

pub fn to_csv(transects: [Transect], horizon: Horizon?) -> Text {
  claim is_report_of(result, transects, horizon)

  // Names are left exactly as they came, so that a GIS can join on them.
  var writer = csv.Writer.for_programs(',', line_ending: :lf)
  headings = headings_for(horizon)
  writer.write_row(headings)
  spec var table = Table { rows: [headings] }
  proof csv.written_table_grows(writer.pending_text(), "", table.rows, 0, writer)
  for at, transect in transects {
    invariant not writer.escapes_formulas() and writer.separator_byte() == ','
    invariant is_table_of(table, writer.pending_text(), transects[..at], horizon)

    spec before = writer.pending_text()
    row = row_of(transect, horizon)
    writer.write_row(row)
    spec table = Table { rows: table.rows + [row] }
    proof csv.written_table_grows(writer.pending_text(), before, table.rows, at + 1, writer)
  }

  prove is_table_of(table, writer.pending_text(), transects, horizon)
  writer.take_text()
}

// `shows` says that a row is as long as its table's headings, so its size tells which those are.
spec fn headings_of(row: [Text]) -> [Text] {
  if row.size == plain_headings.size { plain_headings } else { horizon_headings }
}

// The cell that a reader finds under this heading.
spec fn under(row: [Text], heading: Str) -> Text? { row.get(try headings_of(row).find(heading)) }

spec fn shows_record(row: [Text], record: [Vintage]) -> Bool {
  under(row, "vintages") == "{record.size}"
    and if record.is_empty() {
      under(row, "first_year") == "" and under(row, "last_year") == ""
    } else {
      under(row, "first_year") == "{record[0].year}"
        and under(row, "last_year") == "{record[record.size - 1].year}"
    }
}

spec fn shows_estimate(
  value: Text?,
  error: Text?,
  estimate: Estimate,
  fit: Fit,
  years: Size,
) -> Bool {
  opaque
  value == number(estimate.value) and match scatter.full_error(estimate, fit, years) {
    some(full) if full.is_finite() => error == number(full)
    else => error == ""
  }
}

spec fn shows_chosen(row: [Text], chosen: Fit, years: Size) -> Bool {
  Rates { mean, latest, acceleration } = chosen.rates
  under(row, "model") == chosen.model.name
    and shows_estimate(under(row, "mean_rate"), under(row, "mean_rate_se"), mean, chosen, years)
    and shows_estimate(
      under(row, "latest_rate"),
      under(row, "latest_rate_se"),
      latest,
      chosen,
      years,
    )
    and shows_estimate(
      under(row, "acceleration"),
      under(row, "acceleration_se"),
      acceleration,
      chosen,
      years,
    )
    and under(row, "chi_square") == number(chosen.chi_square)
}

spec fn shows_note(row: [Text], chosen: Fit, years: Size, outcome: LineOutcome) -> Bool {
  under(row, "note") is some(note)
    and notes.are_all_due(note, chosen, years, outcome)
    and notes.accelerates_unless_noted(note, chosen)
}

// `setback.outcome_for` and `line_for` have the claims about the line itself.
spec fn shows_line(found: [Text], outcome: LineOutcome) -> Bool {
  opaque
  [projected, error, position, distance, source] = found else return false
  :drawn(line) = outcome else return every cell in found { cell == "" }
  projected == number(line.projected.position)
    and error == number(line.projected.error)
    and position == number(line.position)
    and distance == number(line.distance)
    and source == if line.set_by is some(model) { model.name } else { "last_vintage" }
}

spec fn line_cells_in(row: [Text]) -> [Text]? {
  [
    try under(row, "projected_position"),
    try under(row, "projected_position_se"),
    try under(row, "setback_position"),
    try under(row, "setback_distance"),
    try under(row, "setback_from"),
  ]
}

spec fn shows_aicc(cell: Text?, model: Model, candidates: [Fit]) -> Bool {
  if not candidates.any(fit => fit.model == model) { return cell == "" }
  any fit in candidates { fit.model == model and cell == number(fit.aicc) }
}

spec fn shows_linear_rate(value: Text?, error: Text?, candidates: [Fit], years: Size) -> Bool {
  if not candidates.any(fit => fit.model == :linear) { return value == "" and error == "" }
  any fit in candidates {
    fit.model == :linear and shows_estimate(value, error, fit.rates.mean, fit, years)
  }
}

spec fn shows_candidates(row: [Text], candidates: [Fit], years: Size) -> Bool {
  shows_aicc(under(row, "aicc_linear"), :linear, candidates)
    and shows_aicc(under(row, "aicc_accelerating"), :accelerating, candidates)
    and shows_aicc(under(row, "aicc_saturating"), :saturating, candidates)
    and shows_linear_rate(
      under(row, "linear_rate"),
      under(row, "linear_rate_se"),
      candidates,
      years,
    )
}

// This lists the columns that may be filled, so that it also covers any that's added later.
spec fn shows_no_fit(row: [Text]) -> Bool {
  under(row, "model") == "none"
    and under(row, "note") != ""
    and every at, heading in headings_of(row) {
      heading is "transect" | "vintages" | "first_year" | "last_year" | "model" | "note"
        or row.get(at) == ""
    }
}

spec fn shows(row: [Text], transect: Transect, horizon: Horizon?) -> Bool {
  opaque
  record = transect.analysis.record
  years = record.size
  row.size == headings_for(horizon).size
    and under(row, "transect") == transect.name
    and shows_record(row, record)
    and match transect.analysis.outcome {
      :fitted(chosen, candidates) => shows_chosen(row, chosen, years)
        and shows_candidates(row, candidates, years)
        and setback.outcome_for(chosen, candidates, record, horizon) returns _
        and shows_note(row, chosen, years, setback.outcome_for(chosen, candidates, record, horizon))
        and if horizon is not none {
          line_cells_in(row) is some(found)
            and shows_line(found, setback.outcome_for(chosen, candidates, record, horizon))
        }
      :too_few_years | :broke_down(_, _) => shows_no_fit(row)
    }
}

spec data Table { rows: List<List<Text>> }

// Read as CSV, the text is this table, which is the headings and then a row for each transect.
spec fn is_table_of(table: Table, text: [u8], transects: [Transect], horizon: Horizon?) -> Bool {
  csv.is_written_table(text, table.rows, ',', false)
    and table.rows.size == transects.size + 1
    and table.rows[0] == headings_for(horizon)
    and every at, transect in transects { shows(table.rows[at + 1], transect, horizon) }
}

pub spec fn is_report_of(text: [u8], transects: [Transect], horizon: Horizon?) -> Bool {
  any table: Table { is_table_of(table, text, transects, horizon) }
}
