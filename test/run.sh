#!/bin/sh
# Tests the output and exit codes of the built program, $PROGRAM. It runs in an empty folder.
set -eu

# Runs a command, saves what it prints in the files out and err, and checks its exit code.
expect_exit() {
  expected_code=$1
  shift
  code=0
  "$@" > out 2> err || code=$?
  if [ "$code" != "$expected_code" ]; then
    echo "$*: expected exit code $expected_code, but got $code: $(cat err)"
    exit 1
  fi
}

expect_text() {
  grep -qF -- "$2" "$1" || { echo "expected '$2' in $1, but got: $(cat "$1")"; exit 1; }
}

here=$(dirname "$0")
example=$here/../example

expect_exit 1 "$PROGRAM" schedule "$example" --on 2027-01-06
diff "$here/example.out" out

expect_exit 2 "$PROGRAM" schedule missing --on 2027-01-06
expect_text err 'no such file or folder'

# An approval that couldn't be printed mustn't exit with 0.
if [ -w /dev/full ]; then
  expect_exit 3 sh -c '"$@" > /dev/full' sh \
    "$PROGRAM" approve "$example" --on 2027-01-06 --unit A-101 --auction 2027-01-13
  expect_text err 'the output is incomplete'
fi

expect_exit 0 "$PROGRAM" --help
expect_text out usage
