// The notes, written out apart from the code that prints them.

pub const turned_around = "turned around: the latest rate runs against the earlier movement"
pub const slowing_down = "slowing down: the latest rate is smaller than the mean rate"
pub const already_level = "already level at the second vintage: the latest rate is not measured"

pub const poorly_known = "how fast it leveled off is poorly known: "
  + "the latest rate is less sure than its standard error says"

pub const out_of_reach =
  "no projection: the horizon is not within the 200 years from the last vintage"

pub const far_horizon = "far horizon: it is further ahead than the record is long"
pub const no_acceleration = "no acceleration allowed for: the record has too few years"
pub const poor_fit = "poor fit: the positions scatter far more than their uncertainties allow"
