import ./gauss_newton { Breakdown }

// The claims say which number goes where, but they share `number` with the code.
test number {
  -1.5       => "-1.500000"
  -0.0000006 => "-0.000001"
  -0.0000004 => "0.000000"
  -0.0       => "0.000000"
  1e21       => "1000000000000000000000.000000"
}

test "a number reads back to within half of its last place" (value: fits.Finite) {
  expect number(value).to_float() is some(shown)
    and (shown - value).abs() <= 5e-7 + 2.0 * F64.epsilon() * value.abs()
}

// If two AICc values differed but printed the same, a reader would see a tie go the wrong way.
test "an AICc prints as exactly the value that was compared" (whole: u32, share: u32) {
  aicc = (F64(whole) + F64(share) / 4294967296.0).round_to(fits.aicc_places)
  expect number(aicc).to_float() == aicc
}

// The claims only say that there's a note, and only the line's overflow is easy to cause from a
// file.
test "a failed fit's note names its own model and reason" {
  model = each(Model.all)
  reason = each(Breakdown.all)
  analysis = Analysis { record: [], outcome: :broke_down(model, reason) }
  expect row_of(Transect { name: "a", analysis }, none).last()
    == "the {model.name} fit failed: {reason.message}"
}

test "a standard error that's too large to widen is left empty, and the fit stands" {
  vague = Estimate { value: 1.0, standard_error: 1e308 }
  sure = Estimate { value: 1.0, standard_error: 0.25 }
  rates = Rates { mean: sure, latest: vague, acceleration: sure }
  record = List.filled_by(5, at => Vintage { year: at, position: 0.0, uncertainty: 1.0 })
  chosen = Fit { ..fits.fit(:saturating, record), rates, chi_square: 8.0, aicc: 38.0 }
  analysis = Analysis { record, outcome: :fitted(chosen, [chosen]) }
  row = row_of(Transect { name: "a", analysis }, none)
  expect row[4..9] == ["saturating", "1.000000", "0.500000", "1.000000", ""]
  expect row.last() == Caveat.poorly_known.message
}
