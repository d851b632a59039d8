#!/bin/sh
# Plans 3,000 km from 900 Wh, with a fifth of the usual sun on days 1 and 6. Each race should take a
# few seconds at most, and the time limit leaves room for a slow or busy machine.
# The first checksums are of the cards that the whole table gives.
set -eu
here=$(dirname "$0")

# Takes the shortest and longest segment, the deadline, and the exit code that's expected.
plan() {
  awk -v shortest="$1" -v longest="$2" -v deadline="$3" -v minutes=15 -v min_speed=30 -v seed=16 \
    -v charge=900 -v dull=16 -v percent=20 -f "$here/rolling_race.awk" > race
  code=0
  timeout 20 "$PROGRAM" plan "$here/../example/car.txt" race > card 2> message || code=$?
  [ "$code" != 124 ] || { echo "$*: no answer in 20 s"; exit 1; }
  [ "$code" = "$4" ] || { echo "$*: exit code $code: $(cat message)"; exit 1; }
}

plan 0.3 0.7 8/17:00 0
[ "$(tail -n 1 card)" = '# Finish at 7/12:42:10 with 300.5 Wh.' ]
[ "$(cksum < card)" = '3774050423 415014' ]
for threads in 1 3; do
  "$PROGRAM" plan --threads $threads "$here/../example/car.txt" race | cmp - card
done

plan 0.1 0.3 8/17:00 0
[ "$(tail -n 1 card)" = '# Finish at 7/12:39:49 with 300.1 Wh.' ]
[ "$(cksum < card)" = '2683850072 1036842' ]

plan 0.1 0.3 7/12:39:48 1
[ ! -s card ]
grep -q 'takes the battery below the reserve' message

# These have no racing hours. Some such races take longer, and slow/night_races.sh has those.
while read -r seed checksum; do
  sh "$here/draw_race.sh" "$seed" > race
  code=0
  timeout 20 "$PROGRAM" plan race > answer 2>&1 || code=$?
  [ "$code" != 124 ] || { echo "race $seed has no answer in 20 s"; exit 1; }
  [ "$(cksum < answer)" = "$checksum" ] || { echo "race $seed has a different answer"; exit 1; }
done <<END
36 2498952955 1042055
156 1837354514 37328
162 177630951 100
END
