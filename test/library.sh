#!/bin/sh
# Adds the library to a new project, as a user would, and runs the demo there.
set -eu

project=$(cd "$(dirname "$0")/.." && pwd)
stet new caller tool empty
cd caller
stet add "$project" coop/bike_pricing

cp "$project/demo/rates.json" "$project/demo/timed_rates.json" "$project/demo/distances.csv" src
sed 's|^import bike_pricing|import coop/bike_pricing|' "$project/demo/cake.stet" > src/main.stet
stet build src/main.stet --dev -o cake
test "$(./cake)" = "city bike: price 13.02, pay 9.11
bakfiets: there from 09:11 to 09:17
at 45.00 an hour: top-up 0.95, pay 12.75"
