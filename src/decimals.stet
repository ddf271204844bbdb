// How numbers are printed.

// Every column that isn't a count or a year has this many decimal places.
pub const places = 6

// A number that rounds to zero has no sign.
pub fn number(value: F64) -> Text {
  text = value.to_fixed(places)
  if text.to_float() == 0.0 { text.trim_prefix("-") } else { text }
}

// The value that a reader sees. Takes a finite one.
pub fn as_printed(value: F64) -> F64 { number(value).to_float() else panic("it's all digits") }
