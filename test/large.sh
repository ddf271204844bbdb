#!/bin/sh
# A whole coast of 20,000 transects, and then one transect with three rows in every year allowed.
set -e

awk 'BEGIN {
  print "transect,year,position,uncertainty"
  for (year = 1930; year <= 2020; year += 10)
    for (t = 0; t < 20000; t++)
      printf "T%d,%d,%.2f,1\n", t, year, 200 - 0.01 * (t % 2) * (year - 1930) ^ 2 + sin(t + year) / 10
}' > coast.csv
"$PROGRAM" coast.csv > coast.out
test "$(grep -c '^T[0-9]*[02468],10,1930,2020,linear,' coast.out)" -eq 10000
test "$(grep -c '^T[0-9]*[13579],10,1930,2020,accelerating,' coast.out)" -eq 10000

# The farthest horizon takes the most work. It leaves the 17 columns before the line as they were.
"$PROGRAM" --horizon 2220 --baseline land coast.csv > lines.out
test "$(grep -c ',accelerating,far horizon: ' lines.out)" -eq 20000
cut -d, -f1-17 coast.out > before
cut -d, -f1-17 lines.out | cmp - before

# Fitting from a year on gives what trimming the file by hand does.
"$PROGRAM" --since 1960 coast.csv > since.out
test "$(grep -c '^T[0-9]*,7,1960,2020,' since.out)" -eq 20000
awk -F, 'NR == 1 || $2 >= 1960' coast.csv | "$PROGRAM" | cmp - since.out

awk 'BEGIN {
  print "transect,year,position,uncertainty"
  for (year = 1000; year <= 9999; year++)
    for (row = 0; row < 3; row++) printf "long,%d,%.4f,1\n", year, 500 * exp((1000 - year) / 1800)
}' > long.csv
"$PROGRAM" < long.csv > long.out
grep -q '^long,9000,1000,9999,saturating,' long.out
"$PROGRAM" --horizon 10199 --baseline land long.csv | grep -q ',saturating,$'
