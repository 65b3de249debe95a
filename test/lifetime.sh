#!/bin/sh
# Converts thirty years of almost daily training with the built program, $PROGRAM.
set -eu

# Three routines take turns. Some days have a miss, chains or an extra exercise.
awk 'BEGIN {
  split("squat bench deadlift", lifts)
  for (n = 0; n < 10080; n++) {
    printf "%d/%d/%d\n", int(n / 28) % 12 + 1, n % 28 + 1, 1990 + int(n / 336)
    remark = n % 7 == 0 ? ", last one missed" : n % 11 == 0 ? " w/ chains" : ""
    printf "%s 135x5, 185x3, %d 3x5%s\n", lifts[n % 3 + 1], 250 + n % 40 * 5, remark
    print "rows 3x8 @ 185"
    if (n % 10 == 0) print "curls 65x10"
  }
}' > log

"$PROGRAM" log --out app.json > report
grep -qF 'Converted 81,648 sets in 10,080 sessions' report
test "$(grep -c '"written"' app.json)" = 81648
test "$(grep -c '"id"' app.json)" = 3
test "$(grep -c '"outcome": "missed"' app.json)" = 1440
test "$(grep -c '"extra_exercise"' app.json)" = 1008
test "$(grep -c 'w/ chains' report)" = "$(grep -c 'w/ chains' log)"
