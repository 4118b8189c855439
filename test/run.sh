#!/bin/sh
# Tries the built program, $PROGRAM, on the example. It runs in an empty folder.
set -eu
here=$(dirname "$0")
cp "$here"/../examples/* .

"$PROGRAM" --help | grep -q usage
"$PROGRAM" runs heights.jsonl | diff "$here/expected/runs.txt" -
