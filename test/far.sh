#!/bin/sh
# Publishes a month of 500 lines whose calendars run until further notice. Each command takes well
# under a second, or over a minute if it goes through the later days.
set -e

mkdir -p net/timetables net/shelf
for n in $(seq 500); do
  for days in mon-fri sat sun; do
    printf 'priority 0\nruns 2127-01-01..9999-12-31 %s\nline L%s\ntrain 1 05:16 05:48\n' $days $n \
      > net/timetables/L$n-$days
  done

  # These go as far in other ways, and show nothing in the month.
  endless='runs 2127-01-01..9999-12-31'
  printf 'priority 9\nruns 9999-12-31\nline L%s\n' $n > net/timetables/last$n
  printf 'priority 9\n%s\nexcept 2127-01-01..9999-12-30\nline L%s\n' "$endless" $n \
    > net/timetables/postponed$n
  printf 'priority 9\n%s sun\nexcept 2127-01-01..9999-12-31\nline L%s\n' "$endless" $n \
    > net/timetables/dropped$n
  printf 'priority -1\n%s\nline L%s\n' "$endless" $n > net/shelf/old$n
done

timeout 15 "$PROGRAM" preview net --until 2127-01-31 > out
grep -q ': 3 distinct sets' out
timeout 15 "$PROGRAM" changes net --until 2127-01-31 > report
[ "$(tail -n 1 report)" = 'Days changed: 31' ]
timeout 30 "$PROGRAM" apply net --until 2127-01-31 --approved report > out
grep -qx 'Linked 31 days, and unlinked 0.' out
grep -qx 'Shelved 500 files.' out
