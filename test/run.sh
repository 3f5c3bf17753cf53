#!/bin/sh
# Tests the output and exit codes of the built program, $PROGRAM. It runs in an empty folder.
set -eu

# Runs a command, saves what it prints in the files out and err, and checks its exit code.
expect_exit() {
  expected_code=$1
  shift
  code=0
  "$@" > out 2> err || code=$?
  if [ "$code" != "$expected_code" ]; then
    echo "$*: expected exit code $expected_code, but got $code: $(cat err)"
    exit 1
  fi
}

expect_text() {
  grep -qF -- "$2" "$1" || { echo "expected '$2' in $1, but got: $(cat "$1")"; exit 1; }
}

example=$(dirname "$0")/../example

echo '{"date":"2027-01-01","type":"loan","id":"L1","lender":"Refugio","borrower":"Istmo Aid","item":"dome tent","units":7}' > journal
expect_exit 0 "$PROGRAM" "$example/depot.json" journal --on 2027-01-01
expect_text out 'Istmo Aid  Refugio  dome tent      7'

# With no --on, the report is for today in Panama.
: > empty
before=$(TZ=EST5 date +%F)
expect_exit 0 "$PROGRAM" "$example/depot.json" empty
grep -qE "on ($before|$(TZ=EST5 date +%F))" out

expect_exit 2 "$PROGRAM" "$example/depot.json" missing
expect_text err 'no such file or folder'

expect_exit 0 "$PROGRAM" --help
expect_text out usage
