#!/bin/sh
# Checks that take minutes. Run this in an empty folder, with the built program's path in PROGRAM.
set -e
project=$(dirname "$0")/..

# A survey of the 2 km track with a point every 20 cm, which makes 20,000 segments.
"$project/test/large.py" 0.2

for vehicle in semi drawbar; do
  "$PROGRAM" "$project/examples/$vehicle.vehicle" "$project/examples/hillside.farm" --cross-check > out
done

"$PROGRAM" "$project/examples/semi.vehicle" "$project/examples/dairy-loop.farm" --cross-check > out
"$PROGRAM" "$project/examples/semi.vehicle" "$project/examples/hillside.farm" --effort 10 > out
"$project/slow/round.py" round "$PROGRAM"
echo passed
