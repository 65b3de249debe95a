#!/bin/sh
# Tests the output and exit codes of the built program, $PROGRAM. It runs in an empty folder.
set -eu

# Runs a command, saves what it prints in the files out and err, and checks its exit code.
expect_exit() {
  expected_code=$1
  shift
  code=0
  "$@" > out 2> err || code=$?
  if [ "$code" != "$expected_code" ]; then
    echo "$*: expected exit code $expected_code, but got $code: $(cat err)"
    exit 1
  fi
}

expect_text() {
  grep -qF -- "$2" "$1" || { echo "expected '$2' in $1, but got: $(cat "$1")"; exit 1; }
}

printf '3/4/19\nsquat 315 for three sets of five, last one missed\nbench 185 8x3 bands\n' > log
expect_exit 0 "$PROGRAM" log -o app.json
expect_text out 'Not recorded: Bands'
expect_text app.json '"weight": 142.88'

ln -s log link
expect_exit 2 "$PROGRAM" log --out link
expect_text log 'last one missed'

echo 'squat 315' >> log
expect_exit 1 "$PROGRAM" log --out other.json
expect_text err 'line 4: squat 315'
test ! -e other.json

expect_exit 2 "$PROGRAM" missing --out app.json
expect_text err 'no such file or folder'

expect_exit 0 "$PROGRAM" --help
expect_text out usage
