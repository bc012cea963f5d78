#!/bin/sh
# Tests the output and exit codes of the built program, $PROGRAM. It runs in an empty folder.
set -eu

# Runs a command, saves what it prints in the files out and err, and checks its exit code.
expect_exit() {
  expected_code=$1
  shift
  code=0
  "$@" > out 2> err || code=$?
  if [ "$code" != "$expected_code" ]; then
    echo "$*: expected exit code $expected_code, but got $code: $(cat err)"
    exit 1
  fi
}

expect_text() {
  grep -qF -- "$2" "$1" || { echo "expected '$2' in $1, but got: $(cat "$1")"; exit 1; }
}

printf '2027-01-08T09:00:00 R1 %s\r\n' '1 BEGIN' '2 SCAN A 3.00' '3 PAY card 3.00' '4 END' > r1.log
expect_exit 0 "$PROGRAM" r1.log
expect_text out '1 sale, 3.00 in all'

cat r1.log | expect_exit 0 "$PROGRAM" /dev/stdin
expect_text out '1 sale, 3.00 in all'

tr -d '\n' < r1.log | expect_exit 0 "$PROGRAM" /dev/stdin
expect_text out '1 sale, 3.00 in all'

printf '2027-01-08T09:0' >> r1.log
expect_exit 1 "$PROGRAM" r1.log
expect_text out '1 sale, 3.00 in all'
expect_text out 'problem: r1.log:5:'

expect_exit 2 "$PROGRAM" missing
expect_text err 'no such file or folder'

expect_exit 0 "$PROGRAM" --help
expect_text out usage
