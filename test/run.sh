#!/bin/sh
# Tests the output and exit codes of the built program, $PROGRAM. It runs in an empty folder.
set -eu

# Runs a command, saves what it prints in the files out and err, and checks its exit code.
expect_exit() {
  expected_code=$1
  shift
  code=0
  "$@" > out 2> err || code=$?
  if [ "$code" != "$expected_code" ]; then
    echo "$*: expected exit code $expected_code, but got $code: $(cat err)"
    exit 1
  fi
}

expect_text() {
  grep -qF -- "$2" "$1" || { echo "expected '$2' in $1, but got: $(cat "$1")"; exit 1; }
}

expect_exit 0 "$PROGRAM" "$(dirname "$0")/../examples/helpline.csv"
expect_text out 'The shortest cycle is 6 weeks.'

printf ',Sunday\nneeds,1\nAnn,1/2\n' > short.csv
expect_exit 1 "$PROGRAM" < short.csv
expect_text err 'Sunday needs 1 person'

expect_exit 2 "$PROGRAM" missing
expect_text err 'no such file or folder'

if [ -c /dev/full ]; then
  printf ',Sunday\nneeds,1\nAnn,1\n' > whole.csv
  expect_exit 3 sh -c '"$PROGRAM" whole.csv > /dev/full'
  expect_text err 'the output is incomplete'
fi

expect_exit 0 "$PROGRAM" --help
expect_text out usage
