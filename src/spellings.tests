// These go through the reader, since it trims a name before it's compared.
import ./survey { complaint, header, read_rows }

test "a no-break space after a name doesn't quietly start another transect" {
  expect complaint(header + "bluff,2004,159.8,1.5\nbluff\u{a0},2021,132.3,0.5\n")
    == "transect: looks like the name on line 2 but is typed differently, on line 3"
}

// Each way of typing a name, beside the name that a person takes it for.
table Typed        | seen: Str | text: Str {
  plain            | "Baía 7"  | "Ba\u{ed}a 7"
  no_break_after   | "Baía 7"  | "Ba\u{ed}a 7\u{a0}"
  no_break_inside  | "Baía 7"  | "Ba\u{ed}a\u{a0}7"
  two_spaces       | "Baía 7"  | "Ba\u{ed}a  7"
  line_break_after | "Baía 7"  | "Ba\u{ed}a 7\n"
  byte_order_mark  | "Baía 7"  | "\u{feff}Ba\u{ed}a 7"
  zero_width_space | "Baía 7"  | "Ba\u{ed}a \u{200b} 7"
  direction_mark   | "Baía 7"  | "Ba\u{ed}a 7\u{200e}"
  soft_hyphen      | "Baía 7"  | "Ba\u{ad}\u{ed}a 7"
  separate_accent  | "Baía 7"  | "Bai\u{301}a 7"
  no_accent        | "Baia 7"  | "Baia 7"
  no_space         | "Baía7"   | "Ba\u{ed}a7"
  lower_case       | "Baía 7"  | "ba\u{ed}a 7"
  upper_case       | "Baía 7"  | "BA\u{cd}A 7"
  upper_and_hidden | "Baía 7"  | "BAI\u{200b}\u{301}A\u{a0}7"
  superscript      | "Baía ⁷"  | "Ba\u{ed}a \u{2077}"
}

test "names are kept as typed, unless two that differ look the same" {
  (a, b) = (each(Typed.all), each(Typed.all))
  text = "{header}\"{a.text}\",1990,1,5\nother,1990,1,5\n\"{b.text}\",1991,1,5\n"
  if a != b and a.seen == b.seen {
    expect read_rows(text) fails LookAlikeName { first_line: 2, .. }
  } else {
    expect read_rows(text).map(row => row.transect) == [a.text, "other", b.text]
  }
}

// Both names are read as they were typed, or else the file is refused for them.
fn are_told_apart(a: Str, b: Str) -> Bool {
  rows = read_rows("{header}\"{a}\",1990,1,5\n\"{b}\",1991,1,5\n") catch LookAlikeName(e) {
    expect e.first_line == 2 and e.line > 2
    return false
  }

  expect rows.map(row => row.transect) == [a, b]
  a != b
}

test "no letter of any alphabet splits a transect by its case" {
  for code in 0..=0x10ffff {
    letter = Char.of(u32(code)) else continue
    if not unicode.is_upper(letter) and not unicode.is_lower(letter) { continue }
    name = "Cabo {letter}{letter}"
    for recased in [unicode.upper(name), unicode.lower(name), unicode.lower_simple(name)] {
      expect not are_told_apart(name, recased)
    }
  }
}

test "Turkish has its own capitals for i, but a dot or an accent still makes another name" {
  expect not are_told_apart("Kıyı", "KIYI") and not are_told_apart("İzmir", "izmir")
  expect are_told_apart("Kıyı", "Kiyi") and are_told_apart("İzmir", "Izmir")
  expect are_told_apart("Étang", "etang")
}

fn chars_with(property: Str) -> List<Char> {
  ranges = unicode.property_ranges(property) else panic("it's one of Unicode's properties")
  var chars = List<Char>()
  for range in ranges.chunks(2) {
    for code in range[0]..=range[1] {
      chars.push(Char.of(u32(code)) else panic("it's no surrogate"))
    }
  }

  chars
}

test "no character that can't be seen splits a transect, wherever it is in the name" {
  for unseen in chars_with(each("Control", "White_Space", "Default_Ignorable_Code_Point")) {
    for name in ["{unseen}pier 7", "pier {unseen} 7", "pier 7{unseen}", "PIER 7 {unseen}"] {
      // A space or a tab at either end isn't read as part of the name.
      if unseen is not ' ' | '\t' { expect not are_told_apart("pier 7", name) }
    }

    // Within a word only white space shows, and either way the name is fine if it's the only one.
    inside = "pi{unseen}er"
    expect are_told_apart("pier", inside) == unseen.is_space()
    expect read_rows(header + "\"{inside}\",1990,1,5\n".repeat(2)).map(row => row.transect)
      == [inside, inside]
  }
}
