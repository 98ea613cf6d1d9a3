#!/bin/sh
# Tests the output and exit codes of the built program, $PROGRAM. It runs in an empty folder.
# Output that can't be written is tested in streams.py.
set -eu

# Runs a command, saves what it prints in the files out and err, and checks its exit code.
expect_exit() {
  expected_code=$1
  shift
  code=0
  "$@" > out 2> err || code=$?
  if [ "$code" != "$expected_code" ]; then
    echo "$*: expected exit code $expected_code, but got $code: $(cat err)"
    exit 1
  fi
}

expect_text() {
  grep -qF -- "$2" "$1" || { echo "expected '$2' in $1, but got: $(cat "$1")"; exit 1; }
}

expect_exit 0 "$PROGRAM" 2d6
expect_text out '7  1/6'

# Line breaks and tabs don't move the mark, and control characters don't reach the terminal.
expect_exit 2 "$PROGRAM" "$(printf '2d6\n+\t\033')"
printf '%s\n' 'dice: expected dice such as 2d6, or a number' '  2d6 + \x1b' '        ^' | diff - err

expect_exit 0 "$PROGRAM" --help
expect_text out usage
