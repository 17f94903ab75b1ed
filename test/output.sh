#!/bin/sh
# Runs the built program with an output that fails, or that nobody reads.
set -e

mkdir -p net/timetables
printf 'priority 0\nruns 2127-03-01\nline S1\n' > net/timetables/regular
printf 'priority 9\nruns 2001-01-01\nline S1\n' > net/timetables/old

# If the sets can't be shown, that's an error, and nothing is changed.
for command in preview changes apply; do
  code=0
  "$PROGRAM" "$command" net > /dev/full 2> errors || code=$?
  [ "$code" = 2 ]
  grep -q '^dayfolders: ' errors
  [ "$(ls -A net)" = timetables ]
done

# A text that's too long for a pipe is left open in a pager, and apply runs meanwhile.
for command in preview changes; do
  rm -f net/days/2127-03-01
  awk 'BEGIN {
    print "priority 0\nruns 2127-03-02"
    for (n = 0; n < 10000; n++) printf "line L%0200d\n", n
  }' > net/timetables/long
  "$PROGRAM" "$command" net --at 2127-03-01T12:00 | {
    read -r first_row
    rm net/timetables/long
    timeout 20 "$PROGRAM" apply net > out
    cat > /dev/null
  }
  [ -L net/days/2127-03-01 ]
done
