#!/bin/sh
# Builds a year of a national network: 500 lines of 100 trains, with 1,000 construction files and
# their 1,000 bus files, which make every day of the year different. Then it reports an edit to it.
set -e

mkdir -p net/timetables
awk '
function write(name, head,    path, train) {
  path = "net/timetables/" name
  print head > path
  for (train = 0; train < 100; train++) print "train " train " 23:46 00:18 Bern - Thun" > path
  close(path)
}
BEGIN {
  split("31 28 31 30 31 30 31 31 30 31 30 31", lengths)
  for (month = 1; month <= 12; month++)
    for (day = 1; day <= lengths[month]; day++) dates[count++] = sprintf("2127-%02d-%02d", month, day)
  for (n = 0; n < 500; n++) write("base" n, "priority 0\nruns 2127-01-01..2127-12-31\nline L" n)
  for (n = 0; n < 1000; n++) {
    head = "priority 9\nruns " dates[n % 365]
    write("works" n, head "\nrequires bus" n "\nline L" n % 500)
    write("bus" n, head "\nline EV" n % 500)
  }
}'

milliseconds() { echo $(( $(date +%s%N) / 1000000 )); }

"$PROGRAM" changes net > report
[ "$(tail -n 1 report)" = 'Days changed: 365' ]

start=$(milliseconds)
"$PROGRAM" apply net > out
building=$(( $(milliseconds) - start ))
echo "a year of 500 lines took $building ms"
grep -q ': 365 distinct sets' out
[ "$(ls net/days/2127-01-01/ | wc -l)" -eq 503 ]

"$PROGRAM" apply net > out
grep -qx 'Linked 0 days, and unlinked 0.' out

# Reporting one retimed train takes no longer than building the year did.
sed 's/^train 7 23:46/train 7 23:47/' net/timetables/base7 > retimed
mv retimed net/timetables/base7
start=$(milliseconds)
"$PROGRAM" changes net > report
reporting=$(( $(milliseconds) - start ))
echo "reporting one edit took $reporting ms"
[ "$reporting" -le "$building" ]
[ "$(grep -v '^  on ' report)" = 'L7: base7 -> base7
  - train 7 23:46 00:18 Bern - Thun
  + train 7 23:47 00:18 Bern - Thun

Days changed: 363' ]

"$PROGRAM" apply net --approved report > out
grep -qx 'Linked 363 days, and unlinked 0.' out
[ "$("$PROGRAM" changes net)" = 'Days changed: 0' ]

# Another edit is published for March and before, and the rest of the year still waits for it.
sed 's/^train 7 23:47/train 7 23:48/' net/timetables/base7 > retimed
mv retimed net/timetables/base7
"$PROGRAM" changes net --until 2127-03-31 > report
"$PROGRAM" apply --until 2127-03-31 net --approved report > out
grep -qx 'Linked 89 days, and unlinked 0.' out
grep -qx 'Shelved 0 files.' out
[ "$("$PROGRAM" changes net --until 2127-03-31)" = 'Days changed: 0' ]
"$PROGRAM" changes net > report
[ "$(tail -n 1 report)" = 'Days changed: 274' ]
