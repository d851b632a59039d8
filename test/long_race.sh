#!/bin/sh
# Plans 3,000 segments on a grid of one second. Only the built program uses real threads and vectors.
set -eu
. "$(dirname "$0")/helpers.sh"

awk -v km=1 -v minutes=30 -f "$top/test/long_race.awk" > race
plan '3,000 segments' 60 "$car" race
expect_card
[ "$(grep -c '^drive' card)" = 3000 ] || fail "the card doesn't have a line for each"
expect_replay "$car" race
for threads in 1 2 3; do expect_same_card --threads $threads "$car" race; done

# The card's own columns keep to the limits, the stops and the reserve of 300 Wh.
awk '$1 == "drive" && $4 > $3 || $1 == "stop" && $5 < 1800 || NR > 1 && $1 != "#" && $8 < 1080000 {
  print "bad line: " $0
  exit 1
}' card

# The plain planner, with no vectors or threads, found this finish on a grid of five seconds.
echo 'tick 5' > coarse
plan 'the same with tick 5' 60 "$car" race coarse
expect_finish 6/08:15:30 682.2
