# Track renewal beyond Münsingen, on the weekends
priority 20
runs 2127-03-01..2127-03-31 sat,sun
requires works-bus.txt

line S1
train 15101 05:16 05:33 Bern - Münsingen
train 15199 23:46 00:03 Bern - Münsingen
