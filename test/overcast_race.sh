#!/bin/sh
# Plans 3,000 km from 900 Wh, with a fifth of the usual sun on days 1 and 6. Each race should take a
# few seconds at most, and the time limit leaves room for a slow or busy machine.
# The first checksums are of the cards that the whole table gives.
set -eu
. "$(dirname "$0")/helpers.sh"

# Takes the shortest and longest segment, and the deadline.
plan_week() {
  draw_rolling_race -v shortest="$1" -v longest="$2" -v deadline="$3" -v minutes=15 \
    -v min_speed=30 -v seed=16 -v charge=900 -v dull=16 -v percent=20 > race
  plan "segments of $1 to $2 km by $3" 20 "$car" race
}

plan_week 0.3 0.7 8/17:00
expect_finish 7/12:42:10 300.5
expect_answer '3774050423 415014'
for threads in 1 3; do expect_same_card --threads $threads "$car" race; done

plan_week 0.1 0.3 8/17:00
expect_finish 7/12:39:49 300.1
expect_answer '2683850072 1036842'

plan_week 0.1 0.3 7/12:39:48
expect_no_plan

# These have no racing hours. Some such races take longer, and slow/night_races.sh has those.
while read -r seed answer; do
  draw_race "$seed" > race
  plan "race $seed" 20 race
  expect_answer "$answer"
done <<END
36 2498952955 1042055
156 1837354514 37328
162 no plan
END
