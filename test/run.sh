#!/bin/sh
# Tests the output and exit codes of the built program, $PROGRAM. It runs in an empty folder.
set -eu

# Runs a command, saves what it prints in the files out and err, and checks its exit code.
expect_exit() {
  expected_code=$1
  shift
  code=0
  "$@" > out 2> err || code=$?
  if [ "$code" != "$expected_code" ]; then
    echo "$*: expected exit code $expected_code, but got $code: $(cat err)"
    exit 1
  fi
}

expect_text() {
  grep -qF -- "$2" "$1" || { echo "expected '$2' in $1, but got: $(cat "$1")"; exit 1; }
}

examples=$(dirname "$0")/../examples
expect_exit 0 "$PROGRAM" "$examples/mill-road.plan"
diff "$examples/mill-road.out" out

# README.md shows this plan and its output, each as one indented block.
expect_in_readme() {
  case $(cat "$examples/../README.md") in
    *"$(sed 's/^./    &/' "$1")"*) ;;
    *) echo "README.md should show: $(cat "$1")"; exit 1 ;;
  esac
}

expect_exit 0 "$PROGRAM" --height 10 "$examples/gas-main.plan"
expect_in_readme "$examples/gas-main.plan"
expect_in_readme out
expect_text out 'Revised chart:'

sed 's/priority [12]/fixed/' "$examples/mill-road.plan" > fixed.plan
expect_exit 1 "$PROGRAM" fixed.plan
expect_text out 'Clashes that remain, between fixed jobs: 3'

expect_exit 2 "$PROGRAM" missing
expect_text err 'no such file or folder'

if [ -w /dev/full ]; then
  expect_exit 3 sh -c '"$PROGRAM" fixed.plan > /dev/full'
  expect_text err 'the output is incomplete'
fi

expect_exit 0 "$PROGRAM" --help
expect_text out usage
