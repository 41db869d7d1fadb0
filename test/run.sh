#!/bin/sh
# Tests the output and exit codes of the built program, $PROGRAM. It runs in an empty folder.
set -eu

# Runs a command, saves what it prints in the files out and err, and checks its exit code.
expect_exit() {
  expected_code=$1
  shift
  code=0
  "$@" > out 2> err || code=$?
  if [ "$code" != "$expected_code" ]; then
    echo "$*: expected exit code $expected_code, but got $code: $(cat err)"
    exit 1
  fi
}

expect_text() {
  grep -qF -- "$2" "$1" || { echo "expected '$2' in $1, but got: $(cat "$1")"; exit 1; }
}

here=$(dirname "$0")
study="$here/../examples/polar-base.txt"

expect_exit 1 "$PROGRAM" check "$study"
diff "$here/expected/check.txt" out

expect_exit 0 "$PROGRAM" suggest "$study"
diff "$here/expected/suggest.txt" out

expect_exit 0 "$PROGRAM" draw "$study" ice-drill
diff "$here/expected/draw.txt" out
expect_exit 0 "$PROGRAM" draw "$study" ice-drill --svg drill.svg
expect_text drill.svg '<polygon'

# A report that can't be written is never taken for a clear one.
to_full_disk() { "$@" > /dev/full; }
if [ -w /dev/full ]; then
  expect_exit 3 to_full_disk "$PROGRAM" suggest "$study"
  expect_text err 'the output is incomplete'
fi

expect_exit 2 "$PROGRAM" check missing
expect_text err 'no such file or folder'

expect_exit 0 "$PROGRAM" --help
expect_text out usage
