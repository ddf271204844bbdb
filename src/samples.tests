// Made-up records that the tests of several modules share.
import ./vintages { Uncertainty, Vintage }

// A vintage every ten years, up to 2020.
pub fn decades(positions: [F64], uncertainty: Uncertainty = 1.0) -> List<Vintage> {
  List.filled_by(positions.size, at => {
    Vintage { year: 2020 - 10 * (positions.size - 1 - at), position: positions[at], uncertainty }
  })
}
