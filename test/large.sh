#!/bin/sh
# Quotes a job with far more stops and parcels than anyone could ride, to catch quadratic work.
# The first half of the stops each pick up a parcel of one gram, and the second half drop them.
set -eu

parcels=${PARCELS:-100000}
awk -v n="$parcels" 'BEGIN {
  print "from,to,km,ferries"
  for (i = 1; i < 2 * n; i++) printf "s%d,s%d,1,0\n", i - 1, i
}' > distances.csv

awk -v n="$parcels" 'BEGIN {
  print "{\"parcels\": {"
  for (i = 0; i < n; i++) printf "%s\"p%d\": {\"kg\": 0.001, \"litres\": 0.001}\n", i ? "," : "", i
  print "}, \"stops\": ["
  for (i = 0; i < 2 * n; i++) {
    handling = i < n ? "pick_up" : "drop_off"
    printf "%s{\"place\": \"s%d\", \"%s\": [\"p%d\"]}\n", i ? "," : "", i, handling, i % n
  }
  print "]}"
}' > job.json

peak=$((parcels / 1000))
cat > rates.json <<END
{
  "vehicles": [
    {"name": "small", "max_kg": $((peak - 1)).999, "max_litres": $peak, "call_out": 0, "per_km": 0, "per_ferry": 0},
    {"name": "exact", "max_kg": $peak, "max_litres": $peak, "call_out": 1, "per_km": 1, "per_ferry": 0}
  ],
  "doorstep": {"stop_fee": 2, "per_floor": 0, "per_wait_minute": 0, "free_wait_minutes": 0},
  "rider_percent": 50
}
END

timeout 60 "$PROGRAM" job.json --rates rates.json --distances distances.csv > out
grep -q "^exact, for a peak load of $peak kg, $peak L" out
grep -q "^Customer's price (EUR) *$((6 * parcels)).00$" out
grep -q "^Rider's pay *$((3 * parcels)).00$" out

# The same parcels, with all the pickups in a row at one place, and all the drops at the next.
sed -e '/pick_up/s/"s[0-9]*"/"s0"/' -e '/drop_off/s/"s[0-9]*"/"s1"/' job.json > two_stops.json
timeout 60 "$PROGRAM" two_stops.json --rates rates.json --distances distances.csv > out
grep -q "^exact, for a peak load of $peak kg, $peak L" out
grep -q "^Customer's price (EUR) *6.00$" out

# The long job on the clock. With a minute for each leg it runs past midnight, and with none it fits.
sed -e '1s/{/{"start": "09:00", /' -e '/drop_off/s/}/, "not_before": "09:30", "not_after": "09:30"}/' \
  job.json > timed_job.json
sed -e 's/"per_ferry": 0/&, "km_per_hour": 60/' \
  -e '1s/{/{"minutes": {"per_stop": 0, "per_floor": 0, "per_ferry": 0},/' rates.json > timed_rates.json
quote_timed() { timeout 60 "$PROGRAM" timed_job.json --rates timed_rates.json --distances "$1"; }

code=0
quote_timed distances.csv 2> err || code=$?
test "$code" = 1
test "$(cat err)" = "bike-quote: the job runs past midnight"

sed 's/,1,0$/,0,0/' distances.csv > next_door.csv
quote_timed next_door.csv > out
grep -q "^Stop at s$parcels, 09:00 to 09:30 " out
grep -q "^Customer's price (EUR) *$((4 * parcels + 1)).00$" out

# It takes half an hour, and the share is about two thirds of this minimum.
sed "1s/{/{\"rider_minimum_per_hour\": $((6 * parcels)),/" timed_rates.json > minimum_rates.json
timeout 60 "$PROGRAM" timed_job.json --rates minimum_rates.json --distances next_door.csv > out
grep -q "^Top-up to the hourly minimum *$((parcels - 1)).50$" out
grep -q "^Rider's pay *$((3 * parcels)).00$" out

# The same table with each ferry left blank, and a blank row above each line.
sed 's/,0$/,/' next_door.csv | awk '{ print " ,"; print }' > blanks.csv
timeout 60 "$PROGRAM" timed_job.json --rates minimum_rates.json --distances blanks.csv | cmp - out

# All the drops at one stop. The first has a wait, which is over before the others open.
sed -e '1s/{/{"start": "09:00", /' \
  -e '/drop_off": \["p0"/s/}/, "wait_minutes": 20}/' \
  -e '/drop_off": \["p[1-9]/s/}/, "not_before": "09:30"}/' two_stops.json > one_door.json
timeout 60 "$PROGRAM" one_door.json --rates timed_rates.json --distances distances.csv > out
grep -q "^Stop at s1, 09:01 to 09:30 " out
