# Good Friday, Easter Monday and Ascension Day
priority 10
runs 2027-03-26
runs 2027-03-29
runs 2027-05-06

line S1
train 15105 07:16 07:48 Bern - Thun

line S3
train 15305 07:30 08:08 Bern - Biel/Bienne
