#!/bin/sh
# Tests the output and exit codes of the built program, $PROGRAM. It runs in an empty folder.
set -eu

# Runs a command, saves what it prints in the files out and err, and checks its exit code.
expect_exit() {
  expected_code=$1
  shift
  code=0
  "$@" > out 2> err || code=$?
  if [ "$code" != "$expected_code" ]; then
    echo "$*: expected exit code $expected_code, but got $code: $(cat err)"
    exit 1
  fi
}

expect_text() {
  grep -qF -- "$2" "$1" || { echo "expected '$2' in $1, but got: $(cat "$1")"; exit 1; }
}

printf 'Class,Library,Arts\n1975,1400,2450.25\n' > gifts.csv
expect_exit 0 "$PROGRAM" --unit 1000 gifts.csv
expect_text out 'Total    1,000  3,000  4,000'

printf 'Class,Library\n1975,lots\n' > bad.csv
expect_exit 1 "$PROGRAM" --unit 1000 bad.csv
expect_text err 'line 2'

expect_exit 2 "$PROGRAM" --unit 1000 missing.csv
expect_text err 'no such file or folder'

expect_exit 0 "$PROGRAM" --help
expect_text out usage
expect_text out '--group-by HEADING'
expect_text out '--in-thousands'

if [ -w /dev/full ]; then
  expect_exit 3 sh -c '"$PROGRAM" --unit 1000 gifts.csv > /dev/full'
  expect_text err 'the output is incomplete'
fi
