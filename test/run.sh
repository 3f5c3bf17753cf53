#!/bin/sh
# Tests the output and exit codes of the built program, $PROGRAM. It runs in an empty folder.
set -eu

# Runs a command, saves what it prints in the files out and err, and checks its exit code.
expect_exit() {
  expected_code=$1
  shift
  code=0
  "$@" > out 2> err || code=$?
  if [ "$code" != "$expected_code" ]; then
    echo "$*: expected exit code $expected_code, but got $code: $(cat err)"
    exit 1
  fi
}

expect_text() {
  grep -qF -- "$2" "$1" || { echo "expected '$2' in $1, but got: $(cat "$1")"; exit 1; }
}

example=$(dirname "$0")/../example

expect_exit 0 "$PROGRAM" "$example/depot.json" "$example/journal.jsonl" --on 2026-10-01 --history
expect_text out 'line 5: shipment S1 is good: it settles 60, with 1 to spare'
expect_text out 'line 14: the recall reopens 2000 of loan L2'

# With no --on, the report is for today in Panama.
: > empty
before=$(TZ=EST5 date +%F)
expect_exit 0 "$PROGRAM" "$example/depot.json" empty
grep -qE "on ($before|$(TZ=EST5 date +%F))" out

expect_exit 2 "$PROGRAM" "$example/depot.json" missing
expect_text err 'no such file or folder'

if [ -w /dev/full ]; then
  expect_exit 3 sh -c '"$@" > /dev/full' sh "$PROGRAM" "$example/depot.json" empty
  expect_text err 'the output is incomplete'
fi

expect_exit 0 "$PROGRAM" --help
expect_text out usage
