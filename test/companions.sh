#!/bin/sh
# Previews a year in which 2,000 lines require a bus file of 2,000 lines. That takes about a second,
# or most of a minute if the bus file is checked again for each line.
set -e

mkdir -p net/timetables
head='priority 0\nruns 2027-01-01..2027-12-31\n'
{ printf "$head"; seq -f 'line EV%g' 2000; } > net/timetables/bus
{ printf "${head}requires bus\n"; seq -f 'line L%g' 2000; } > net/timetables/works

timeout 15 "$PROGRAM" preview net --at 2027-01-01T12:00 > out
grep -q '^Set .*, 365 days:' out
