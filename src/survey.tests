pub const header = "transect,year,position,uncertainty\n"

pub fn complaint(text: Str) -> Text {
  _ = read_rows(text) catch e { return "{e}" }
  "none"
}

test "a spreadsheet's export is read" {
  text = "\u{feff}Year, Source, Uncertainty, Position, Transect\r\n"
    + "1990, photo, 2, 14.5,\"Pier, north \"\r\n,,,,\r\n\r\n"
  expect read_rows(text)
    == [Row { transect: "Pier, north", year: 1990, position: 14.5, uncertainty: 2.0 }]
}

test "a missing column is refused, even with no rows" {
  expect read_rows(header).is_empty()
  expect complaint("transect,year,position\n") == "the header has no column called uncertainty"
  expect complaint("") == "the header has no column called transect"
}

test "a bad cell is refused, with its line and column" {
  (row, column) = each(
    (" ,1990,1,1", "transect"),
    ("\u{a0},1990,1,1", "transect"),
    ("\"\n\",1990,1,1", "transect"),
    ("a,1990.5,1,1", "year"),
    ("a,,1,1", "year"),
    ("a,99999999999999999999,1,1", "year"),
    ("a,1990,,1", "position"),
    ("a,1990,NaN,1", "position"),
    ("a,1990,1e999,1", "position"),
    ("a,1990,1,0", "uncertainty"),
    ("a,1990,1,-2", "uncertainty"),
    ("a,1990,1,Infinity", "uncertainty"),
    ("a,1990,1,", "uncertainty"),
  )

  expect read_rows("{header}a,1980,1,1\n{row}\n") fails csv.RecordError(e)
    and e.line == 3
    and e.column == column
}

test "a year is read if it has four digits, and any other is a bad cell" (drawn: Int) {
  year = each(drawn, drawn % 12_000, -2021, 0, 999, 1000, 9999, 10_000)
  text = "{header}a,1980,1,1\na,{year},1,1\n"
  if year > 0 and "{year}".size == 4 {
    expect read_rows(text)[1].year == year
  } else {
    expect read_rows(text) fails csv.RecordError(e) and e.line == 3 and e.column == "year"
  }
}

test "a decimal comma doesn't shift the cells" {
  expect read_rows(header + "a,1990,1,5,2\n") fails csv.ParseError {
    line: 2,
    kind: :wrong_cell_count,
  }
}

table Blank     | text: Str {
  empty         | ""
  spaces        | "  "
  tab           | "\t"
  no_break      | "\u{a0}"
  few_commas    | ",,"
  enough_commas | " , ,, "
  many_commas   | ",,,,,,"
  quoted        | "\"\",\" \""
  two_lines     | "\"\n\","
}

test "a blank row is skipped, wherever it is and however many cells it has" {
  lines: List<Text> = [header.trim(), "a,1990,1,5", "b,1991,2,5"]
  at = each(0..=lines.size)
  blank = Text(each(Blank.all).text)
  ending = each("\n", "\r\n")
  text =
    each("", "\u{feff}") + (lines[..at] + [blank] + lines[at..]).join(ending) + each("", ending)
  expect read_rows(text) == [
    Row { transect: "a", year: 1990, position: 1.0, uncertainty: 5.0 },
    Row { transect: "b", year: 1991, position: 2.0, uncertainty: 5.0 },
  ]
}

test "blank rows still count in a message's line number" (above: List<Blank>, below: List<Blank>) {
  start = above.map(blank => "{blank.text}\n").join("")
    + header
    + below.map(blank => "{blank.text}\n").join("")
  expect read_rows(start + "a,1990,1,0\n") fails csv.RecordError(e)
    and e.line == start.count("\n") + 1
}

test "a line that looks blank is kept if it's inside a quoted cell" {
  expect read_rows(header + "\"a\n,,\n  \nb\",1990,1,5\n,,\n").map(row => row.transect)
    == ["a\n,,\n  \nb"]
}

test "a row of the wrong length is refused if it has anything in it" {
  row = each("a", ",,1", "a,1990,1", ",,,,x", "a,1990,1,5,")
  expect read_rows("{header},,\n{row}\n") fails csv.ParseError { line: 3, kind: :wrong_cell_count }
}

// Names that a reader might wrongly change, or take for one another.
table SampleName | text: Name {
  lower          | "a"
  upper          | "B"
  number         | "7"
  padded_number  | "007"
  formula        | "=1+1"
  marked_formula | "'=1+1"
  comment        | "#3"
  heading        | "transect"
  punctuated     | "Pier, \"north\"\nend"
}

data Sample { name: SampleName, year: Year, position: Finite, uncertainty: Uncertainty }

// The proofs start from the rows that were read, so this is what ties those to the file.
test "every row is read as it was written, even if it's an exact repeat" (samples: List<Sample>) {
  var text = Text(header), expected = List<Row>()
  for Sample { name, year, position, uncertainty } in samples + samples {
    text.add("\"{name.text.replace("\"", "\"\"")}\",{year},{position},{uncertainty}\n")
    expected.push(Row { transect: name.text, year, position, uncertainty })
  }

  expect read_rows(text) == expected
}

test "two columns with one heading are refused" {
  expect read_rows(
    "transect,year,position,uncertainty,{each("year", " Year")}\n"
  ) fails RepeatedColumn { name: "year" }
}

// Headings that another table may bring, as they're written in the file.
table Heading | text: Str               | repeats: Str {
  id          | "id"                    | ""
  upper_id    | " ID"                   | ""
  empty       | ""                      | ""
  quoted      | "\"id\""                | ""
  two_lines   | "\"a, \"\"b\"\"\r\nc\"" | ""
  near_miss   | "year 2"                | ""
  transect    | "TRANSECT"              | "transect"
  year        | "year"                  | "year"
  position    | "\"Position\""          | "position"
  uncertainty | " uncertainty\t"        | "uncertainty"
}

test "other columns make no difference, unless one repeats a heading that's read" (
  others: List<(Heading, u8)>,
  above: Blank,
) {
  var headings = header.trim().split(',').map(name => Text(name))
  var cells: List<Text> = ["a", "1990", "1", "5"], repeated = List<Text>()
  allows_repeats = each(false, true)
  for (other, place) in others {
    if other.repeats != "" {
      if not allows_repeats { continue }
      repeated.push("the header has more than one column called {other.repeats}")
    }

    at = Int(place) % (headings.size + 1)
    headings.insert(at, other.text)
    cells.insert(at, "7")
  }

  start = each("", "\u{feff}") + each("", "{above.text}\n")
  text = start + "{headings.join(",")}\n{cells.join(",")}\n"
  if not repeated.is_empty() {
    expect repeated.has(complaint(text))
    return
  }

  expect read_rows(text) == [Row { transect: "a", year: 1990, position: 1.0, uncertainty: 5.0 }]
  expect read_rows(text + "a\n") fails csv.ParseError(e)
    and e.kind == :wrong_cell_count
    and e.line == text.count("\n") + 1
}
