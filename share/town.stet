// The town whose building department keeps this register.
pub const name = "Town of Wrenfield"

// A day in the register begins and ends in this zone, wherever the reader is.
pub const time_zone = "America/New_York"
