#!/bin/sh
# Plans 3,000 segments on a grid of one second. Only the built program uses real threads and vectors.
set -eu
here=$(dirname "$0")
car=$here/../example/car.txt
awk -v km=1 -v minutes=30 -f "$here/long_race.awk" > race

timeout 60 "$PROGRAM" plan "$car" race > card
[ "$(grep -c '^drive' card)" = 3000 ]
"$PROGRAM" replay card "$car" race

for threads in 1 2 3; do
  "$PROGRAM" plan --threads $threads "$car" race | cmp - card
done

# The card's own columns keep to the limits, the stops and the reserve of 300 Wh.
awk '$1 == "drive" && $4 > $3 || $1 == "stop" && $5 < 1800 || NR > 1 && $1 != "#" && $8 < 1080000 {
  print "bad line: " $0
  exit 1
}' card

# The plain planner, with no vectors or threads, found this finish on a grid of five seconds.
echo 'tick 5' > coarse
[ "$("$PROGRAM" plan "$car" race coarse | tail -n 1)" = '# Finish at 6/08:15:30 with 682.2 Wh.' ]
