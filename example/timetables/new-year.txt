# New Year's Eve, with an extra train at 02:16 that night
priority 10
runs 2020-12-31

line S1
train 15101 05:16 05:48 Bern - Thun
train 15901 26:16 26:48 Bern - Thun
