#!/bin/sh
# Runs the built program, $PROGRAM, on a large offshore spill. saved/offshore.out is its report, so
# this checks that a change made for speed hasn't changed an answer.
set -eu

here="$(dirname "$0")"
"$PROGRAM" "$here/../examples/offshore.txt" --hours 168 --histories 250000 | diff - "$here/saved/offshore.out"
