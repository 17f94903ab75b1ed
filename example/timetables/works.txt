# Track renewal beyond Münsingen
priority 20
runs 2027-03-06..2027-03-21 sat,sun
except 2027-03-14
requires works-bus.txt

line S1
train 15101 05:16 05:33 Bern - Münsingen
train 15199 23:46 00:03 Bern - Münsingen
