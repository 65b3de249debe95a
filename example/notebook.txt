Mon 3/4/19
squat 135x5, 225x3, 315 for three sets of five, last one missed
bench 135x5, 225 3x5

3/6 cold garage
dl 225x5, 315x3, 405x5 belt
speed bench 8x3 @ 155 w/ chains

3/8
sq 135x5, 225x3, 315x5x3
bench 135x5, 230x5,5,5, 255x1 spotter helped
dips 2x10
