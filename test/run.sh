#!/bin/sh
# Tries the built program, $PROGRAM, on the example. It runs in an empty folder.
set -eu
here=$(dirname "$0")
cp "$here"/../examples/* .

"$PROGRAM" --help | grep -q usage
"$PROGRAM" runs heights.jsonl | diff "$here/expected/runs.txt" -

# The duplicate and the impossible height are gone, and so is Eve, who came after the failure.
"$PROGRAM" replay heights.jsonl --file clean.csv > replay.py
python3 replay.py
printf 'Ada,165\r\nBo,211\r\n' | cmp - clean.csv

# With the staged.csv that it left, the last cells make the same file, even with raw.csv gone.
rm raw.csv clean.csv
"$PROGRAM" replay heights.jsonl --file clean.csv --reuse staged.csv > replay.py
python3 replay.py
printf 'Ada,165\r\nBo,211\r\n' | cmp - clean.csv
