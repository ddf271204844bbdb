// Writes the results as CSV, with a row for each transect.
part report_spec

import csv
import ./decimals { number }
import ./fits { Estimate, Fit, Rates }
import ./models { Model }
import ./notes { Note }
import ./scatter
import ./selection { Analysis }
import ./setback { Horizon, LineOutcome }
import ./vintages { Vintage }

// Each cell is empty unless it applies to the transect.
data Row {
  transect: Text,
  vintages: Text,
  first_year: Text,
  last_year: Text,
  model: Text = "none",
  mean_rate: Text = "",
  mean_rate_se: Text = "",
  latest_rate: Text = "",
  latest_rate_se: Text = "",
  acceleration: Text = "",
  acceleration_se: Text = "",
  chi_square: Text = "",
  linear_rate: Text = "",
  linear_rate_se: Text = "",
  aicc_linear: Text = "",
  aicc_accelerating: Text = "",
  aicc_saturating: Text = "",
  note: Text = "",
}

Row is csv.Csv

// These come before a row's note, if there's a horizon.
data LineCells {
  projected_position: Text = "",
  projected_position_se: Text = "",
  setback_position: Text = "",
  setback_distance: Text = "",
  setback_from: Text = "",
}

LineCells is csv.Csv

fn before_note(take row: List<Text>, added: [Text]) -> List<Text> {
  note = row.pop() else panic("a row ends with its note")
  row.extend(added)
  row.push(note)
  row
}

const plain_headings: List<Text> = csv.column_names<Row>()
const horizon_headings: List<Text> = before_note(plain_headings, csv.column_names<LineCells>())

fn headings_for(horizon: Horizon?) -> [Text] {
  if horizon is none { plain_headings } else { horizon_headings }
}

// The csv library's `write_record` would do this, but it claims nothing about what it writes.
fn Row.in_order(take self) -> List<Text> {
  [
    take @transect,
    take @vintages,
    take @first_year,
    take @last_year,
    take @model,
    take @mean_rate,
    take @mean_rate_se,
    take @latest_rate,
    take @latest_rate_se,
    take @acceleration,
    take @acceleration_se,
    take @chi_square,
    take @linear_rate,
    take @linear_rate_se,
    take @aicc_linear,
    take @aicc_accelerating,
    take @aicc_saturating,
    take @note,
  ]
}

fn LineCells.in_order(take self) -> List<Text> {
  [
    take @projected_position,
    take @projected_position_se,
    take @setback_position,
    take @setback_distance,
    take @setback_from,
  ]
}

pub data Transect { name: Text, analysis: Analysis }

// An error that overflows as it's widened is left out, since scatter mustn't fail a fit. `years` is
// the count of distinct years, here and below.
fn cells(estimate: Estimate, fit: Fit, years: Size) -> (Text, Text) {
  claim shows_estimate(result.0, result.1, estimate, fit, years)

  error = scatter.widened_error(estimate, fit, years)
  (number(estimate.value), if error is some(size) and size.is_finite() { number(size) } else { "" })
}

fn line_cells(outcome: LineOutcome) -> LineCells {
  claim shows_line(result.in_order(), outcome)

  :drawn(line) = outcome else return LineCells {}
  LineCells {
    projected_position: number(line.projected.position),
    projected_position_se: number(line.projected.error),
    setback_position: number(line.position),
    setback_distance: number(line.distance),
    setback_from: line.set_by?.name else "last_vintage",
  }
}

fn Row.add_chosen(edit self, chosen: Fit, years: Size) {
  @model = chosen.model.name
  (@mean_rate, @mean_rate_se) = cells(chosen.rates.mean, chosen, years)
  (@latest_rate, @latest_rate_se) = cells(chosen.rates.latest, chosen, years)
  (@acceleration, @acceleration_se) = cells(chosen.rates.acceleration, chosen, years)
  @chi_square = number(chosen.chi_square)
}

fn aicc_cell(candidates: [Fit], model: Model) -> Text {
  claim shows_aicc(result, model, candidates)

  if candidates.first_where(fit => fit.model == model) is some(fit) { number(fit.aicc) } else { "" }
}

fn Row.add_candidates(edit self, candidates: [Fit], years: Size) {
  @aicc_linear = aicc_cell(candidates, :linear)
  @aicc_accelerating = aicc_cell(candidates, :accelerating)
  @aicc_saturating = aicc_cell(candidates, :saturating)
  if candidates.first_where(fit => fit.model == :linear) is some(line) {
    (@linear_rate, @linear_rate_se) = cells(line.rates.mean, line, years)
  }
}

fn row_of(transect: Transect, horizon: Horizon?) -> List<Text> {
  claim shows(result, transect, horizon) by {
    years = transect.analysis.record.size
    prove if transect.analysis.outcome is :fitted(chosen, _) { shows_chosen(result, chosen, years) }
    prove if transect.analysis.outcome is :fitted(_, all) { shows_candidates(result, all, years) }
    prove if transect.analysis.outcome is :fitted(chosen, all) {
      shows_note(
        result,
        chosen,
        years,
        setback.outcome_for(chosen, all, transect.analysis.record, horizon),
      )
    }

    prove if transect.analysis.outcome is :fitted(chosen, all) and horizon is not none {
      line_cells_in(result) is some(found)
        and shows_line(found, setback.outcome_for(chosen, all, transect.analysis.record, horizon))
    }

    prove if transect.analysis.outcome is not :fitted(_, _) { shows_no_fit(result) }
  }

  record = transect.analysis.record
  var row = Row {
    transect: transect.name,
    vintages: "{record.size}",
    first_year: if record.first() is some(first) { "{first.year}" } else { "" },
    last_year: if record.last() is some(last) { "{last.year}" } else { "" },
  }

  var line = LineCells {}
  match transect.analysis.outcome {
    :too_few_years => row.note = Note.too_few_years.text()
    :broke_down(model, reason) => row.note = Note.fit_failed(model, reason).text()
    :fitted(chosen, candidates) => {
      row.add_chosen(chosen, record.size)
      row.add_candidates(candidates, record.size)
      outcome = setback.outcome_for(chosen, candidates, record, horizon)
      line = line_cells(outcome)
      row.note = notes.on_fit(chosen, record.size, outcome)
    }
  }

  if horizon is none { row.in_order() } else { before_note(row.in_order(), line.in_order()) }
}

pub fn to_csv(transects: [Transect], horizon: Horizon?) -> Text {
  claim is_report_of(result, transects, horizon)

  // Names are left exactly as they came, so that a GIS can join on them.
  var writer = csv.Writer.for_programs(',', line_ending: :lf)
  headings = headings_for(horizon)
  writer.write_row(headings)
  spec var table = Table { rows: [headings] }
  proof csv.written_table_grows(writer.pending_text(), "", table.rows, 0, writer)
  for at, transect in transects {
    invariant not writer.escapes_formulas() and writer.separator_byte() == ','
    invariant is_table_of(table, writer.pending_text(), transects[..at], horizon)

    spec before = writer.pending_text()
    row = row_of(transect, horizon)
    writer.write_row(row)
    spec table = Table { rows: table.rows + [row] }
    proof csv.written_table_grows(writer.pending_text(), before, table.rows, at + 1, writer)
  }

  prove is_table_of(table, writer.pending_text(), transects, horizon)
  writer.take_text()
}
