#!/bin/sh
# Runs the built program with an output that fails.
set -e

mkdir -p net/timetables
printf 'priority 0\nruns 2127-03-01\nline S1\n' > net/timetables/regular
printf 'priority 9\nruns 2001-01-01\nline S1\n' > net/timetables/old

# If the sets can't be shown, that's an error, and nothing is changed.
for command in preview apply; do
  code=0
  "$PROGRAM" "$command" net > /dev/full 2> errors || code=$?
  [ "$code" = 2 ]
  grep -q '^dayfolders: ' errors
  [ "$(ls -A net)" = timetables ]
done
