// Allows for positions that scatter about a fit by more than their uncertainties.
import ./fits { Estimate, Fit }

// `years` is the count of distinct years, here and below.
pub fn degrees_of_freedom(fit: Fit, years: Size) -> F64 { F64(years - fit.model.parameter_count) }

// A fit's standard errors come from the given uncertainties, but beaches often swing by more. This
// is allowed for only afterward, so that it can't change a fit or the choice of model.
pub fn widened_error(estimate: Estimate, fit: Fit, years: Size) -> F64? {
  claim if fits.qualifies(fit.model, years)
      and estimate.standard_error is some(given)
      and given >= 0.0 {
    result is some(widened) and widened >= given
  }

  error = try estimate.standard_error
  scatter = fit.chi_square / degrees_of_freedom(fit, years)
  if scatter > 1.0 { error * scatter.sqrt() } else { error }
}

pub spec fn spare_years(fit: Fit, years: Size) -> F64 {
  F64(years - if fit.model == :linear { 2 } else { 3 })
}

// The standard error of one of this fit's estimates, once the fit's own scatter is allowed for.
pub spec fn full_error(estimate: Estimate, fit: Fit, years: Size) -> F64? {
  given = try estimate.standard_error
  scatter = fit.chi_square / spare_years(fit, years)
  if scatter > 1.0 { given * scatter.sqrt() } else { given }
}
