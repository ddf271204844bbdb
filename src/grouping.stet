// Groups the rows by transect, and leaves out those from before `--since`.
import ./survey { Row }
import ./vintages { Vintage }

fn entry_of(row: Row) -> Vintage {
  Vintage { year: row.year, position: row.position, uncertainty: row.uncertainty }
}

pub spec fn is_left_out(row: Row, since: Int?) -> Bool { since is some(year) and row.year < year }

pub spec fn kept_entries(rows: [Row], name: Str, since: Int?) -> [Vintage] {
  rows
    .filter(row => row.transect == name and not is_left_out(row, since))
    .map(row => Vintage { year: row.year, position: row.position, uncertainty: row.uncertainty })
}

// Each name in the rows once, in the order of its first row.
pub spec fn names_in(rows: [Row]) -> [Text] {
  last = rows.last() else return []
  earlier = names_in(rows[..rows.size - 1])
  if earlier.has(last.transect) { earlier } else { earlier + [last.transect] }
}

// Leaves out the entries from before `since`. A transect keeps its place even if none is left.
pub fn by_transect(rows: [Row], since: Int?) -> Map<Text, List<Vintage>> {
  claim every row in rows { result.has(row.transect) }
  claim every name, _ in result {
    any row in rows { row.transect == name }
  }

  claim every name, entries in result { identical(entries, kept_entries(rows, name, since)) }
  claim result.keys() == names_in(rows)

  var transects = Map<Text, List<Vintage>>()
  for at, row in rows {
    // Each transect has its kept rows so far. Without this, the proof takes a long search.
    invariant every name: Text {
      identical(transects.get(name) else [], kept_entries(rows[..at], name, since))
    }

    edit entries = transects.get_or_insert(row.transect, [])
    if since is some(year) and row.year < year { continue }
    entries.push(entry_of(row))
  }

  transects
}

// The two tables are the same, but for the positions and uncertainties from before `since`.
pub spec fn differ_only_before(a: [Row], b: [Row], since: Int) -> Bool {
  a.size == b.size and every at, row in a {
    row.transect == b[at].transect
      and row.year == b[at].year
      and (row.year < since or identical(row, b[at]))
  }
}

pub proof fn old_measurements_are_ignored(a: [Row], b: [Row], since: Int) {
  require differ_only_before(a, b, since)
  claim names_in(a) == names_in(b)
  claim every name: Text {
    identical(kept_entries(a, name, since), kept_entries(b, name, since))
  }

  if not a.is_empty() {
    old_measurements_are_ignored(a[..a.size - 1], b[..b.size - 1], since)
  }
}

pub proof fn early_year_changes_nothing(rows: [Row], since: Int) {
  require every row in rows { row.year >= since }
  claim every name: Text {
    identical(kept_entries(rows, name, since), kept_entries(rows, name, none))
  }

  if not rows.is_empty() { early_year_changes_nothing(rows[..rows.size - 1], since) }
}
