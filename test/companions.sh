#!/bin/sh
# Previews a year in which 2,000 lines require 2,000 bus lines, which are split among few files or
# many. Each takes under a second, or most of a minute if a bus file is checked again for each line.
set -e

for changes in 1 40 2000; do
  for buses in 1 4; do
    net=net-$changes-$buses
    mkdir -p "$net/timetables"
    awk -v folder="$net/timetables/" -v changes=$changes -v buses=$buses '
    function write(name, files, head,    file, line, path) {
      for (file = 0; file < files; file++) {
        path = folder name file
        print "priority 0\nruns 2027-01-01..2027-12-31" head > path
        for (line = file; line < 2000; line += files) print "line " name line > path
        close(path)
      }
    }
    BEGIN {
      for (bus = 0; bus < buses; bus++) requires = requires "\nrequires bus" bus
      write("bus", buses, "")
      write("works", changes, requires)
    }'

    echo "$changes changes, $buses bus files"
    timeout 15 "$PROGRAM" preview "$net" --at 2027-01-01T12:00 > out
    grep -q '^Set .*, 365 days:' out
  done
done
