import ./gauss_newton { Breakdown }

// The claims only say that there's a note, and only the line's overflow is easy to cause from a
// file.
test "a failed fit's note names its own model and reason" {
  model = each(Model.all)
  (reason, message) = each(
    (Breakdown.out_of_range, "the numbers are too extreme to calculate with"),
    (Breakdown.no_convergence, "Gauss-Newton did not converge"),
  )

  analysis = Analysis { record: [], outcome: :broke_down(model, reason) }
  expect row_of(Transect { name: "a", analysis }, none).last()
    == "the {model.name} fit failed: {message}"
}

test "a standard error that's too large to widen is left empty, and the fit stands" {
  vague = Estimate { value: 1.0, standard_error: 1e308 }
  sure = Estimate { value: 1.0, standard_error: 0.25 }
  rates = Rates { mean: sure, latest: vague, acceleration: sure }
  record = List.filled_by(5, at => Vintage { year: at, position: 0.0, uncertainty: 1.0 })
  chosen = Fit { ..fits.fit(:saturating, record), rates, chi_square: 8.0, aicc: 38.0 }
  analysis = Analysis { record, outcome: :fitted(chosen, [chosen]) }
  row = row_of(Transect { name: "a", analysis }, none)
  expect row[4..9] == ["saturating", "1.000000", "0.500000", "1.000000", ""]
  expect row.last() == Note.poorly_known.text()
}
