// The textbook's weighted regression, which the fits are checked against. It shares no code with
// them.

pub data Observation { x: F64, y: F64, uncertainty: F64 }

pub data Regression { slope: F64, slope_error: F64, chi_square: F64 }

pub fn regression(observations: [Observation]) -> Regression {
  rows = observations.map(seen => (seen.uncertainty.powi(-2), seen.x, seen.y))
  total = rows.sum(((w, _, _)) => w)
  mean_x = rows.sum(((w, x, _)) => w * x) / total
  mean_y = rows.sum(((w, _, y)) => w * y) / total
  spread = rows.sum(((w, x, _)) => w * (x - mean_x).powi(2))
  slope = rows.sum(((w, x, y)) => w * (x - mean_x) * (y - mean_y)) / spread
  chi_square = rows.sum(((w, x, y)) => w * (y - mean_y - slope * (x - mean_x)).powi(2))
  Regression { slope, slope_error: 1.0 / spread.sqrt(), chi_square }
}
