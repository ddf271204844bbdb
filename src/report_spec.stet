// What the report has to show, as a reader would look it up. Only claims use this.
part of report

// `shows` says that a row is as long as its table's headings, so its size tells which those are.
spec fn headings_of(row: [Text]) -> [Text] {
  if row.size == plain_headings.size { plain_headings } else { horizon_headings }
}

// The cell that a reader finds under this heading.
spec fn under(row: [Text], heading: Str) -> Text? { row.get(try headings_of(row).find(heading)) }

spec fn shows_record(row: [Text], record: [Vintage]) -> Bool {
  under(row, "vintages") == "{record.size}"
    and if record.is_empty() {
      under(row, "first_year") == "" and under(row, "last_year") == ""
    } else {
      under(row, "first_year") == "{record[0].year}"
        and under(row, "last_year") == "{record[record.size - 1].year}"
    }
}

spec fn shows_estimate(
  value: Text?,
  error: Text?,
  estimate: Estimate,
  fit: Fit,
  years: Size,
) -> Bool {
  opaque
  value == number(estimate.value) and match scatter.full_error(estimate, fit, years) {
    some(full) if full.is_finite() => error == number(full)
    else => error == ""
  }
}

spec fn shows_chosen(row: [Text], chosen: Fit, years: Size) -> Bool {
  Rates { mean, latest, acceleration } = chosen.rates
  under(row, "model") == chosen.model.name
    and shows_estimate(under(row, "mean_rate"), under(row, "mean_rate_se"), mean, chosen, years)
    and shows_estimate(
      under(row, "latest_rate"),
      under(row, "latest_rate_se"),
      latest,
      chosen,
      years,
    )
    and shows_estimate(
      under(row, "acceleration"),
      under(row, "acceleration_se"),
      acceleration,
      chosen,
      years,
    )
    and under(row, "chi_square") == number(chosen.chi_square)
}

spec fn shows_note(row: [Text], chosen: Fit, years: Size, outcome: LineOutcome) -> Bool {
  under(row, "note") is some(note)
    and notes.are_all_due(note, chosen, years, outcome)
    and notes.accelerates_unless_noted(note, chosen)
}

// `setback.outcome_for` and `line_for` have the claims about the line itself.
spec fn shows_line(found: [Text], outcome: LineOutcome) -> Bool {
  opaque
  [projected, error, position, distance, source] = found else return false
  :drawn(line) = outcome else return every cell in found { cell == "" }
  projected == number(line.projected.position)
    and error == number(line.projected.error)
    and position == number(line.position)
    and distance == number(line.distance)
    and source == if line.set_by is some(model) { model.name } else { "last_vintage" }
}

spec fn line_cells_in(row: [Text]) -> [Text]? {
  [
    try under(row, "projected_position"),
    try under(row, "projected_position_se"),
    try under(row, "setback_position"),
    try under(row, "setback_distance"),
    try under(row, "setback_from"),
  ]
}

spec fn shows_aicc(cell: Text?, model: Model, candidates: [Fit]) -> Bool {
  if not candidates.any(fit => fit.model == model) { return cell == "" }
  any fit in candidates { fit.model == model and cell == number(fit.aicc) }
}

spec fn shows_linear_rate(value: Text?, error: Text?, candidates: [Fit], years: Size) -> Bool {
  if not candidates.any(fit => fit.model == :linear) { return value == "" and error == "" }
  any fit in candidates {
    fit.model == :linear and shows_estimate(value, error, fit.rates.mean, fit, years)
  }
}

spec fn shows_candidates(row: [Text], candidates: [Fit], years: Size) -> Bool {
  shows_aicc(under(row, "aicc_linear"), :linear, candidates)
    and shows_aicc(under(row, "aicc_accelerating"), :accelerating, candidates)
    and shows_aicc(under(row, "aicc_saturating"), :saturating, candidates)
    and shows_linear_rate(
      under(row, "linear_rate"),
      under(row, "linear_rate_se"),
      candidates,
      years,
    )
}

// This lists the columns that may be filled, so that it also covers any that's added later.
spec fn shows_no_fit(row: [Text]) -> Bool {
  under(row, "model") == "none"
    and under(row, "note") != ""
    and every at, heading in headings_of(row) {
      heading is "transect" | "vintages" | "first_year" | "last_year" | "model" | "note"
        or row.get(at) == ""
    }
}

spec fn shows(row: [Text], transect: Transect, horizon: Horizon?) -> Bool {
  opaque
  record = transect.analysis.record
  years = record.size
  row.size == headings_for(horizon).size
    and under(row, "transect") == transect.name
    and shows_record(row, record)
    and match transect.analysis.outcome {
      :fitted(chosen, candidates) => shows_chosen(row, chosen, years)
        and shows_candidates(row, candidates, years)
        and setback.outcome_for(chosen, candidates, record, horizon) returns _
        and shows_note(row, chosen, years, setback.outcome_for(chosen, candidates, record, horizon))
        and if horizon is not none {
          line_cells_in(row) is some(found)
            and shows_line(found, setback.outcome_for(chosen, candidates, record, horizon))
        }
      :too_few_years | :broke_down(_, _) => shows_no_fit(row)
    }
}

spec data Table { rows: List<List<Text>> }

// Read as CSV, the text is this table, which is the headings and then a row for each transect.
spec fn is_table_of(table: Table, text: [u8], transects: [Transect], horizon: Horizon?) -> Bool {
  csv.is_written_table(text, table.rows, ',', false)
    and table.rows.size == transects.size + 1
    and table.rows[0] == headings_for(horizon)
    and every at, transect in transects { shows(table.rows[at + 1], transect, horizon) }
}

pub spec fn is_report_of(text: [u8], transects: [Transect], horizon: Horizon?) -> Bool {
  any table: Table { is_table_of(table, text, transects, horizon) }
}

// The note is last, and `shows` says that these cells are under the same headings in both.
pub proof fn horizon_changes_no_old_cell(transect: Transect, horizon: Horizon) {
  claim if row_of(transect, none) returns plain and row_of(transect, horizon) returns extended {
    extended[..plain.size - 1] == plain[..plain.size - 1]
  }
}
