// Rows of input that several files of tests share.
import ../samples { decades }
import ../vintages { Uncertainty }

// A row every ten years, up to 2020.
pub fn decade_rows(name: Str, positions: [F64], uncertainty: Uncertainty = 1.0) -> Text {
  decades(positions, uncertainty)
    .map(vintage => "{name},{vintage.year},{vintage.position},{vintage.uncertainty}\n")
    .join("")
}

// Eight surveys from 1938 to 2022, each surer than the one before.
pub fn surveys(name: Str, positions: [F64; 8]) -> Text {
  years = [1938, 1955, 1972, 1988, 1998, 2006, 2014, 2022]
  uncertainties = [10.0, 7.0, 5.0, 4.0, 2.5, 1.5, 1.0, 0.7]
  List.filled_by(8, at => "{name},{years[at]},{positions[at]},{uncertainties[at]}\n").join("")
}

// The first transect of example/shorelines.csv, which is speeding up.
pub const bluff = "bluff,1938,212.4,7.5\nbluff,1955,207.9,5\nbluff,1972,196.1,4\n"
  + "bluff,1988,181.0,3\nbluff,2004,159.8,1.5\nbluff,2021,132.3,0.5\n"

// The shore of example/groin.csv, whose retreat slowed when a groin was built in 1980.
pub const groin =
  "groin,1938,386.0,10\ngroin,1955,348.5,7\ngroin,1972,317.2,5\ngroin,1979,302.6,4\n"
    + "groin,1980,299.1,4\ngroin,1988,297.9,4\ngroin,1998,292.0,2.5\ngroin,2006,290.1,1.5\n"
    + "groin,2014,286.2,1\ngroin,2022,283.3,0.7\n"
