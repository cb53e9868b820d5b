#!/bin/sh
# Tests the output and exit codes of the built program, $PROGRAM. It runs in an empty folder.
set -eu

# Runs a command, saves what it prints in the files out and err, and checks its exit code.
expect_exit() {
  expected_code=$1
  shift
  code=0
  "$@" > out 2> err || code=$?
  if [ "$code" != "$expected_code" ]; then
    echo "$*: expected exit code $expected_code, but got $code: $(cat err)"
    exit 1
  fi
}

expect_text() {
  grep -qF -- "$2" "$1" || { echo "expected '$2' in $1, but got: $(cat "$1")"; exit 1; }
}

# These are the textbook ratios and regions of a round drum.
printf 'circle 356\ndrive 0 0\n' > round.drum
expect_exit 0 "$PROGRAM" round.drum
expect_text out ' 1  1.000  231.0        1  moves'
expect_text out ' 2  1.593  368.0        2  still'
expect_text out ' 6  2.295  530.0        2  moves'

expect_exit 2 "$PROGRAM" missing
expect_text err 'no such file or folder'

expect_exit 0 "$PROGRAM" --help
expect_text out usage

for example in "$(dirname "$0")"/../examples/*.drum; do
  expect_exit 0 "$PROGRAM" "$example" -o sand.svg
  expect_text sand.svg 'class="sand"'
done
