// Writes the results as CSV, with a row for each transect.
import csv
import ./fits { Estimate, Fit }
import ./selection { Analysis }

// Each cell is empty unless it applies to the transect.
data Row {
  transect: Text,
  vintages: Size,
  first_year: Int?,
  last_year: Int?,
  model: Text = "none",
  mean_rate: Text? = none,
  mean_rate_se: Text? = none,
  latest_rate: Text? = none,
  latest_rate_se: Text? = none,
  acceleration: Text? = none,
  acceleration_se: Text? = none,
  chi_square: Text? = none,
  linear_rate: Text? = none,
  linear_rate_se: Text? = none,
  aicc_linear: Text? = none,
  aicc_accelerating: Text? = none,
  aicc_saturating: Text? = none,
  note: Text? = none,
}

Row is csv.Csv

pub data Transect { name: Text, analysis: Analysis }

// This shows every place of an AICc, so that a reader can check the choice of model.
fn number(value: F64) -> Text {
  text = value.to_fixed(fits.aicc_places)
  if text.to_float() == 0.0 { text.trim_prefix("-") } else { text }
}

fn cells(estimate: Estimate) -> (Text?, Text?) {
  (number(estimate.value), estimate.standard_error.map(error => number(error)))
}

// A saturating curve's latest rate falls exponentially with its bend, and so does that rate's
// standard error. If the bend is vague, the two can both be tiny, and look like a shoreline known
// to be still.
fn caveat(chosen: Fit) -> Text? {
  if chosen.model != :saturating { return none }
  latest = chosen.rates.latest

  // Of the two limits that have no standard error, the straight line always loses to the linear
  // model.
  error = latest.standard_error
    else return "already level at the second vintage: the latest rate is not measured"
  if error < latest.value.abs() { return none }
  "how fast it leveled off is poorly known: the latest rate is less sure than its standard error says"
}

fn Row.add_chosen(edit self, chosen: Fit) {
  @model = chosen.model.name
  (@mean_rate, @mean_rate_se) = cells(chosen.rates.mean)
  (@latest_rate, @latest_rate_se) = cells(chosen.rates.latest)
  (@acceleration, @acceleration_se) = cells(chosen.rates.acceleration)
  @chi_square = number(chosen.chi_square)
  @note = caveat(chosen)
}

fn Row.add_candidate(edit self, candidate: Fit) {
  aicc = number(candidate.aicc)
  match candidate.model {
    :linear => {
      @aicc_linear = aicc
      (@linear_rate, @linear_rate_se) = cells(candidate.rates.mean)
    }
    :accelerating => @aicc_accelerating = aicc
    :saturating => @aicc_saturating = aicc
  }
}

fn row_of(transect: Transect) -> Row {
  record = transect.analysis.record
  var row = Row {
    transect: transect.name,
    vintages: record.size,
    first_year: record.first()?.year,
    last_year: record.last()?.year,
  }

  match transect.analysis.outcome {
    :too_few_years => row.note = "too few distinct years for any model"
    :broke_down(model, reason) => row.note = "the {model.name} fit failed: {reason.message}"
    :fitted(chosen, candidates) => {
      row.add_chosen(chosen)
      for candidate in candidates { row.add_candidate(candidate) }
    }
  }

  row
}

pub fn to_csv(transects: [Transect]) -> Text {
  // Names are left exactly as they came, so that a GIS can join on them.
  var writer = csv.Writer.for_programs(',', line_ending: :lf)
  writer.write_header<Row>()
  for transect in transects {
    writer.write_record(row_of(transect)) catch _ { panic("a Row fits its own header") }
  }

  writer.take_text()
}
