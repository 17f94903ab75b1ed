#!/bin/sh
# Runs the built program on a real disk. The dates are far ahead, so that today's doesn't matter.
set -e

mkdir -p net/timetables
cd net
printf 'priority 0\nruns 2127-03-01..2127-03-03\nline S1\ntrain 1 23:46 00:18\n' > timetables/regular
printf 'priority 9\nruns 2127-03-02\nrequires bus Zürich\nline S1\n' > timetables/works
printf 'priority 9\nruns 2127-03-02\nline EV1\ntrain 9 24:08 24:35\n' > 'timetables/bus Zürich'
printf 'priority 9\nruns 2001-01-01\nline S1\n' > timetables/old

"$PROGRAM" preview . > ../out
grep -q '2 distinct sets' ../out
[ "$(ls -A)" = timetables ]

"$PROGRAM" apply . > ../out
[ "$(readlink days/2127-03-01)" = "$(readlink days/2127-03-03)" ]
[ "$(ls shelf)" = old ]

# The report finds the sets however the folder is named.
for name in . ../net/ "$PWD"; do
  [ "$("$PROGRAM" changes "$name")" = 'Days changed: 0' ]
done

# The links still work after the whole folder has moved.
cd ..
mv net moved
grep -qx 'train 1 23:46 00:18' moved/days/2127-03-01/S1.txt
grep -qx '# from works' moved/days/2127-03-02/S1.txt
grep -qx 'train 9 24:08 24:35' moved/days/2127-03-02/EV1.txt

# A set that was changed by hand is swapped for a new one.
touch moved/days/2127-03-01/stray
"$PROGRAM" apply moved > out
[ "$(ls -A moved/days/2127-03-01/)" = S1.txt ]

# So is one that was moved away and left a link behind, and the moved folder isn't touched.
set_folder=moved/days/$(readlink moved/days/2127-03-01)
mv "$set_folder" moved/mine
ln -s ../mine "$set_folder"
"$PROGRAM" apply moved > out
[ ! -L "$set_folder" ]
cmp moved/mine/S1.txt moved/days/2127-03-01/S1.txt

# A link that was made by hand counts by where it leads, and a loop or a way out leads to no set.
ln -s "$(cd "$set_folder" && pwd -P)" moved/days/2127-03-04
ln -s 2127-03-05 moved/days/2127-03-05
ln -s / moved/days/2127-03-06
[ "$("$PROGRAM" changes moved)" = 'S1: regular -> (none)
  - train 1 23:46 00:18
  on 2127-03-04

Days changed: 1' ]

# The approved report may come through a pipe, whose writer needs the lock first.
{ sleep 1; "$PROGRAM" changes moved; } | timeout 20 "$PROGRAM" apply moved --approved /dev/stdin > out
[ ! -L moved/days/2127-03-04 ]

rm 'moved/timetables/bus Zürich'

# A past day leads through the link that would now be removed, however the folder is named.
ln -s moved current
for target in "$(pwd -P)/moved/days/2127-03-02" ../../moved/days/2127-03-02; do
  ln -s "$target" moved/days/2001-01-01
  for name in moved current/ "$PWD/moved/../moved"; do
    code=0
    "$PROGRAM" apply "$name" > out 2> errors || code=$?
    [ "$code" = 2 ]
    [ ! -s out ]
    grep -q '2001-01-01 leads through the link of 2127-03-02' errors
  done
  rm moved/days/2001-01-01
done

code=0
"$PROGRAM" apply moved > out || code=$?
[ "$code" = 1 ]
grep -q 'works requires bus Zürich' out
[ ! -L moved/days/2127-03-02 ]
[ "$(ls -A moved/sets | wc -l)" -eq 1 ]
