#!/bin/sh
# Converts thirty years of 5/3/1 with the built program, $PROGRAM, with named routines and without.
set -eu

awk 'BEGIN {
  split("squat bench deadlift press", lifts)
  split("5/5/5 3/3/3 5/3/1", schemes)
  for (n = 0; n < 12; n++) {
    lift = lifts[n % 4 + 1]
    week = int(n / 4) + 1
    printf "routine %s week %d = %s %s+, leg curl 3x10\n", lift, week, lift, schemes[week]
  }

  for (n = 0; n < 10080; n++) {
    printf "%d/%d/%d\n", int(n / 28) % 12 + 1, n % 28 + 1, 1990 + int(n / 336)
    split(schemes[int(n / 4) % 3 + 1], reps, "/")
    top = 250 + int(n / 336) * 5
    printf "%s 135x5, %dx%d, %dx%d, ", lifts[n % 4 + 1], top - 90, reps[1], top - 45, reps[2]
    printf "%dx%d+ got %d\n", top, reps[3], reps[3] - 1 + n % 7  # One in seven falls short.
    print "leg curls 90 3x10"
  }
}' > log
grep -v '^routine' log > plain_log

"$PROGRAM" log --out app.json > report
"$PROGRAM" plain_log --out plain.json > plain_report
test "$(grep -c '"id"' app.json)" = 12
test "$(grep -c 'week . (840 sessions' report)" = 12
test "$(grep -c '"last_set_plus": true' app.json)" = 12
test "$(grep -c '"role": "warmup"' app.json)" = 10080
test "$(grep -c '"kind"' app.json)" = 1440

# Every field of a set but its role.
fields='"(weight|amount|unit|reps|intended_reps|outcome|counts_for_records|is_record)": .*[^[]$'
sets_in() { sed -e '/"deviations": \[$/,/\]/d' "$1" | grep -E "$fields"; }
sets_in app.json > sets
sets_in plain.json > plain_sets
cmp sets plain_sets
