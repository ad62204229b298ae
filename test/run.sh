#!/bin/sh
# Tests the output and exit codes of the built program, $PROGRAM. It runs in an empty folder.
set -eu

# Runs a command, saves what it prints in the files out and err, and checks its exit code.
expect_exit() {
  expected_code=$1
  shift
  code=0
  "$@" > out 2> err || code=$?
  if [ "$code" != "$expected_code" ]; then
    echo "$*: expected exit code $expected_code, but got $code: $(cat err)"
    exit 1
  fi
}

expect_text() {
  grep -qF -- "$2" "$1" || { echo "expected '$2' in $1, but got: $(cat "$1")"; exit 1; }
}

printf 'wear run cam 31\nhit 0 homer\n' > sheet
expect_exit 0 "$PROGRAM" play sheet
expect_text out 'MISSED: needs 45, wear took 31'

expect_exit 2 "$PROGRAM" play missing
expect_text err 'no such file or folder'

# This would take half an hour to show, so it has to stop as soon as its output is lost.
if [ -c /dev/full ]; then
  expect_exit 3 sh -c 'exec timeout 20 "$PROGRAM" play sheet --slow 1000 > /dev/full'
  expect_text err 'output was lost'
fi

expect_exit 0 "$PROGRAM" --help
expect_text out usage
