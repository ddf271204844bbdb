#!/bin/sh
# A reader that stops early, as `head` does, ends the run quietly, but not as a success.
set -e

awk 'BEGIN {
  print "transect,year,position,uncertainty"
  for (t = 0; t < 50000; t++) printf "T%d,1990,1,5\n", t
}' > coast.csv
{
  code=0
  "$PROGRAM" coast.csv 2> message || code=$?
  echo "$code" > code
} | head -n 1 > /dev/null
test "$(cat code)" -eq 141
test ! -s message
