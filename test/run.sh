#!/bin/sh
# Tests the output and exit codes of the built program, $PROGRAM. It runs in an empty folder.
set -eu

# Runs a command, saves what it prints in the files out and err, and checks its exit code.
expect_exit() {
  expected_code=$1
  shift
  code=0
  "$@" > out 2> err || code=$?
  if [ "$code" != "$expected_code" ]; then
    echo "$*: expected exit code $expected_code, but got $code: $(cat err)"
    exit 1
  fi
}

expect_text() {
  grep -qF -- "$2" "$1" || { echo "expected '$2' in $1, but got: $(cat "$1")"; exit 1; }
}

expect_exit 0 "$PROGRAM" games/final new
expect_exit 0 "$PROGRAM" games/final add home lineup Ann Bea Cy Di Eve
expect_text out 'added 1'

expect_exit 1 "$PROGRAM" games/final add home foul Ann
expect_text err 'away would have no lineup'

expect_exit 2 "$PROGRAM" missing events
expect_text err 'no game there'

# An acknowledgment that can't be printed doesn't undo its change.
expect_exit 5 sh -c '"$PROGRAM" games/final add away lineup 1 2 3 4 5 > /dev/full'
expect_exit 0 "$PROGRAM" games/final events
expect_text out '2 away lineup 1 2 3 4 5'

# Nor does it lose a warning, and a warning that can't be printed changes nothing else.
printf 'add period 5:00\nadd 4:00 home foul Ann\nadd 3:00 home foul Cy\n' | "$PROGRAM" games/final apply > out
expect_exit 5 sh -c '"$PROGRAM" games/final amend 4 home foul Bea > /dev/full'
expect_text err 'event 4 had the time 4:00, and now has none'
expect_exit 0 sh -c '"$PROGRAM" games/final amend 5 home foul Di 2> /dev/full'
expect_text out 'amended 5'

expect_exit 0 "$PROGRAM" --help
expect_text out usage
