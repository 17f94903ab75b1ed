# Regular service, for the timetable year 2027
priority 0
runs 2026-12-13..2027-12-11

line S1
train 15101 05:16 05:48 Bern - Thun
train 15199 23:46 00:18 Bern - Thun

line S3
train 15301 05:30 06:08 Bern - Biel/Bienne
