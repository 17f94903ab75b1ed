# Regular service
priority 0
runs 2127-03-01..2127-03-31

line S1
train 15101 05:16 05:48 Bern - Thun
train 15199 23:46 00:18 Bern - Thun

line S3
train 15301 05:30 06:08 Bern - Biel/Bienne
