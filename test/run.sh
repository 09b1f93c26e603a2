#!/bin/sh
# Runs the built program on the demo.
set -eu

demo=$(dirname "$0")/../demo
quote() { "$PROGRAM" --rates "$demo/rates.json" --distances "$demo/distances.csv" "$@"; }

quote "$demo/job.json" > out
diff "$demo/quote.txt" out

"$PROGRAM" "$demo/timed_job.json" --rates "$demo/timed_rates.json" --distances "$demo/distances.csv" > out
diff "$demo/timed_quote.txt" out

sed '1s/{/{"rider_minimum_per_hour": 30.00,/' "$demo/timed_rates.json" > minimum_rates.json
"$PROGRAM" "$demo/timed_job.json" --rates minimum_rates.json --distances "$demo/distances.csv" > out
tail -n 5 out > ending
diff - ending <<END
Top-up to the hourly minimum                          1.56

Customer's price (EUR)                               23.61
Rider's pay                                          17.00
Left for the cooperative                              6.61
END

code=0
sed 's/"kg": 45/"kg": 450/' "$demo/job.json" | quote > out 2> err || code=$?
test "$code" = 1
test ! -s out
grep -q 'no bike or trailer carries' err

# A full disk. Not every system has this device.
if [ -c /dev/full ]; then
  code=0
  quote "$demo/job.json" > /dev/full 2> err || code=$?
  test "$code" = 3
  grep -q 'the output is incomplete' err
fi
