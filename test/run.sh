#!/bin/sh
# Tests the output and exit codes of the built program, $PROGRAM. It runs in an empty folder.
set -eu

# Runs a command, saves what it prints in the files out and err, and checks its exit code.
expect_exit() {
  expected_code=$1
  shift
  code=0
  "$@" > out 2> err || code=$?
  if [ "$code" != "$expected_code" ]; then
    echo "$*: expected exit code $expected_code, but got $code: $(cat err)"
    exit 1
  fi
}

expect_text() {
  grep -qF -- "$2" "$1" || { echo "expected '$2' in $1, but got: $(cat "$1")"; exit 1; }
}

example="$(dirname "$0")/../examples/bonny.txt"

expect_exit 0 "$PROGRAM" "$example"
expect_text out 'WHERE THE OIL IS AT HOUR 72'

expect_exit 2 "$PROGRAM" missing
expect_text err 'no such file or folder'

expect_exit 0 "$PROGRAM" --help
expect_text out usage

# README.md shows this scenario and its whole report, each as an indented block.
expect_in_readme() {
  readme=$(sed 's/^    //' "$(dirname "$0")/../README.md")
  case $readme in
    *"$(cat "$1")"*) ;;
    *) echo "README.md doesn't show this:"; cat "$1"; exit 1 ;;
  esac
}

small="$(dirname "$0")/../examples/small.txt"
expect_in_readme "$small"
expect_exit 0 "$PROGRAM" "$small" --hours 48
expect_in_readme out
