# Replacement buses for the track renewal
priority 20
runs 2027-03-06..2027-03-21 sat,sun
except 2027-03-14

line EV1
train 95101 05:38 06:05 Münsingen - Thun
train 95199 24:08 24:35 Münsingen - Thun
