#!/bin/sh
# Tests the output and exit codes of the built program, $PROGRAM. It runs in an empty folder.
set -eu

# Runs a command, saves what it prints in the files out and err, and checks its exit code.
expect_exit() {
  expected_code=$1
  shift
  code=0
  "$@" > out 2> err || code=$?
  if [ "$code" != "$expected_code" ]; then
    echo "$*: expected exit code $expected_code, but got $code: $(cat err)"
    exit 1
  fi
}

expect_text() {
  grep -qF -- "$2" "$1" || { echo "expected '$2' in $1, but got: $(cat "$1")"; exit 1; }
}

printf 'tea,jam\ntea,jam,tea\nmilk\n' > in
expect_exit 0 "$PROGRAM" -m 2 in
expect_text out '1.50         2         2  100.0%         2  jam suggests tea'

expect_exit 1 "$PROGRAM" -m 2 --max-work 0 in
expect_text out INCOMPLETE

expect_exit 2 "$PROGRAM" -m 2 missing
expect_text err 'no such file or folder'

if [ -w /dev/full ]; then
  expect_exit 3 sh -c '"$0" -m 2 in > /dev/full' "$PROGRAM"
  expect_text err 'output was lost'
fi

expect_exit 0 "$PROGRAM" --help
expect_text out usage
