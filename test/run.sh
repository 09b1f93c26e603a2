#!/bin/sh
# Runs the built program on the demo.
set -eu

demo=$(dirname "$0")/../demo
quote() { "$PROGRAM" --rates "$demo/rates.json" --distances "$demo/distances.csv" "$@"; }

quote "$demo/job.json" > out
diff "$demo/quote.txt" out

code=0
sed 's/"kg": 45/"kg": 450/' "$demo/job.json" | quote > out 2> err || code=$?
test "$code" = 1
test ! -s out
grep -q 'no bike or trailer carries' err
