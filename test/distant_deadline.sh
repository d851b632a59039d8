#!/bin/sh
# A team with no real deadline gives the latest one, long after its forecast ends. That mustn't cost
# it the minute, even if its car could wait in the dark for ever.
set -eu
here=$(dirname "$0")

# Adds a place to wait after every so many segments.
with_waits() { awk -v every="$1" '{ print } /^road/ && ++roads % every == 0 { print "stop 0" }'; }

# Two days of sun aren't enough for 3,000 km.
{
  sed 's/^electronics 20/electronics 0/' "$here/../example/car.txt"
  awk -v shortest=0.1 -v longest=0.3 -v minutes=15 -v min_speed=30 -v seed=16 -v charge=900 \
    -v days=2 -v deadline=99/17:00 -f "$here/rolling_race.awk" | grep -v '^hours' | with_waits 20
} > race
code=0
timeout 60 "$PROGRAM" plan race > answer 2>&1 || code=$?
[ "$code" != 124 ] || { echo 'two days of sun: no answer in a minute'; exit 1; }
grep -q 'no plan: every way to finish' answer || { echo "two days of sun: $(tail -n 1 answer)"; exit 1; }
