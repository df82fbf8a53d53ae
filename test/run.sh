#!/bin/sh
# Tests the output and exit codes of the built program, $PROGRAM. It runs in an empty folder.
set -e

# Runs a command, saves what it prints in the files out and err, and checks its exit code.
expect_exit() {
  expected_code=$1
  shift
  code=0
  "$@" > out 2> err || code=$?
  if [ "$code" != "$expected_code" ]; then
    echo "$*: expected exit code $expected_code, but got $code: $(cat err)"
    exit 1
  fi
}

expect_text() {
  grep -qF -- "$2" "$1" || { echo "expected '$2' in $1, but got: $(cat "$1")"; exit 1; }
}

examples=$(dirname "$0")/../scenarios

expect_exit 0 "$PROGRAM" run "$examples/planter.txt"
expect_text out 'left, middle, right delivered 3 commands'

expect_exit 1 "$PROGRAM" run "$examples/over-limit.txt"
expect_text out 'BROKEN: working controllers deliver the same commands'

expect_exit 0 "$PROGRAM" run "$examples/restart.txt"
expect_text out 'left died at 2.000 ms, restarted at 10.000 ms, and rejoined at 13.840 ms'

expect_exit 0 "$PROGRAM" run "$examples/expiry.txt"
expect_text out 'No working controller delivered 2 commands, of which 2 expired'

expect_exit 2 "$PROGRAM" run missing
expect_text err 'no such file or folder'

expect_exit 0 "$PROGRAM" --help
expect_text out usage

expect_exit 0 "$PROGRAM" run "$examples/field.txt" --errors 200 --deaths 1 --summary
expect_text out 'Every rule held'

expect_exit 0 "$PROGRAM" search "$examples/crossing.txt" --errors 1 --deaths 3
expect_text out 'Over it: 0 runs'

expect_exit 1 "$PROGRAM" search "$examples/crossing.txt" --errors 2
expect_text out 'die cab after frame 3'
