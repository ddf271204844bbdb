import ./fits

// The report's claims say which number goes where, but they share `number` with the code.
test number {
  -1.5       => "-1.500000"
  -0.0000006 => "-0.000001"
  -0.0000004 => "0.000000"
  -0.0       => "0.000000"
  1e21       => "1000000000000000000000.000000"
}

test "a number reads back to within half of its last place" (value: fits.Finite) {
  expect number(value).to_float() is some(shown)
    and (shown - value).abs() <= 5e-7 + 2.0 * F64.epsilon() * value.abs()
}

// If two AICc values differed but printed the same, a reader would see a tie go the wrong way.
test "an AICc prints as exactly the value that was compared" (whole: u32, share: u32) {
  aicc = (F64(whole) + F64(share) / 4294967296.0).round_to(places)
  expect number(aicc).to_float() == aicc
}
