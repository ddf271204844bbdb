#!/bin/sh
# Output that can't be written has its own exit code, so that nobody takes a cut-off table as whole.
set -e

if ! test -c /dev/full; then
  echo "there's no /dev/full" > "$SKIP_FILE"
  exit 0
fi

code=0
printf 'transect,year,position,uncertainty\na,1990,1,5\n' | "$PROGRAM" > /dev/full 2> message || code=$?
test "$code" -eq 3
grep -q '^retreat-fit: the output is incomplete: ' message
