import ./survey { header, read_rows }

test "rows are grouped by transect, in order of first appearance" {
  transects = by_transect(read_rows(header + "b,1990,-1.5,2\na,1950,7,0.5\nb,1980,3e2,1\n"), none)
  expect transects.keys() == ["b", "a"]
  expect transects["a"] == [Vintage { year: 1950, position: 7.0, uncertainty: 0.5 }]
  expect transects["b"] == [
    Vintage { year: 1990, position: -1.5, uncertainty: 2.0 },
    Vintage { year: 1980, position: 300.0, uncertainty: 1.0 },
  ]
}
