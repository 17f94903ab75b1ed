# Replacement buses for the track renewal
priority 20
runs 2127-03-01..2127-03-31 sat,sun

line EV1
train 95101 05:38 06:05 Münsingen - Thun
train 95199 24:08 24:35 Münsingen - Thun
