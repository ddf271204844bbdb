// Reads the table of shoreline positions.
import csv
import ./fits { Finite }
import ./spellings { Casing, Spellings, appearance }
import ./vintages { Uncertainty }

type Name = Text where not it.is_blank(), "can't be blank"

// This catches a year that was typed with two digits. A `Vintage` may have any year.
type Year = Int where 1000 <= it <= 9999, "has to be from 1000 to 9999"

pub data Row { transect: Name, year: Year, position: Finite, uncertainty: Uncertainty }

Row is csv.Csv

pub data MissingColumn { name: Text }

MissingColumn is Shown {
  fn text(self) -> LogLine { "the header has no column called {@name}" }
}

pub data RepeatedColumn { name: Text }

RepeatedColumn is Shown {
  fn text(self) -> LogLine { "the header has more than one column called {@name}" }
}

// Turns each row of blank cells into empty lines, so that later rows keep their line numbers. A
// named reader skips those, but would take a blank row for the header, or refuse it for its length.
fn clear_blank_rows(text: Str) -> Text {
  var reader = csv.reader(text, ','), blank_lines = Set<Int>()
  while reader.next() {
    if not reader.row.all(cell => cell.is_blank()) { continue }
    quoted_breaks = reader.row.sum(cell => cell.count("\n"))
    for line in reader.line..=reader.line + quoted_breaks { blank_lines.add(line) }
  }

  var cleared = "", line_number = 0
  for line in text.split('\n') {
    line_number += 1
    if not blank_lines.has(line_number) { cleared.add(line) }
    cleared.push('\n')
  }

  cleared
}

fn column_name(heading: Str) -> Text { heading.trim().lower_ascii() }

// A named reader refuses any repeated heading, so this puts its column's number before each one
// that isn't read. The rest of it stays, since a line break in it counts toward later line numbers.
fn number_unread_headings(text: Str) -> Text {
  var reader = csv.reader(text, ','), changes = List<csv.Change>(), found = Set<Text>()
  if not reader.next() { return text }
  wanted = csv.column_names<Row>()
  for at, heading in reader.row {
    name = column_name(heading)
    if found.has(name) { fail RepeatedColumn { name } }
    if wanted.has(name) {
      found.add(name)
    } else {
      changes.push(:set(reader.row_number, at, "{at} {heading}"))
    }
  }

  csv.with_changes(text, csv.Writer.for_programs(','), changes)
}

pub fn read_rows(text: Str) -> List<Row> {
  // A transect is never split by the case of its name, or by a difference that nobody can see.
  claim if succeeds {
    every a in result {
      every b in result {
        every casing: Casing {
          if appearance(a.transect, casing) == appearance(b.transect, casing) {
            a.transect == b.transect
          }
        }
      }
    }
  }

  table = number_unread_headings(clear_blank_rows(text))
  var reader = csv.named_reader(table, ','), rows = List<Row>()
  reader.rename_columns(column_name)

  // Decoding would only notice this if the file had a row.
  for name in csv.column_names<Row>() {
    if not reader.names.has(name) { fail MissingColumn { name } }
  }

  var seen = Spellings.new()
  while reader.next() {
    invariant every row in rows { seen.names.has(row.transect) }

    row = reader.decode<Row>(csv.RecordOptions { trim_cells: true })
    seen.add(row.transect, reader.line)
    rows.push(row)
  }

  rows
}
