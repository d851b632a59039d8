#!/bin/sh
# Plans races that are beyond what the minute covers: 30,000 segments with a place to wait after
# each, and no hours. Their answers may be late, but have to be those that an earlier planner gave.
# Usage: slow/late_races.sh PROGRAM
set -eu
. "$(dirname "$0")/../test/helpers.sh"
set_up_by_hand "$1"

draw() { draw_race "$1" '' 0.1-0.1 | without_hours | with_waits_every 1; }

# Takes the race's name and its answer.
check() {
  plan "$1" $no_time_limit race
  expect_answer "$2"
  if [ "$code" = 0 ]; then expect_replay race; fi
}

while read -r seed answer; do
  draw "$seed" > race
  check "race $seed" "$answer"
done <<END
1 no plan
2 3171402581 4021014
3 no plan
4 no plan
5 2538330085 4140983
6 1194207155 4020880
7 1009276566 4081107
8 no plan
9 2073507169 4080971
10 1157645816 4020880
11 3615895524 4080971
12 2408002838 4020959
13 no plan
14 2161239423 4080891
15 2187946029 4020959
END

# At 1 km/h, each segment has 360 paces.
crawl() { draw 2 | with_setting min_speed 1; }

crawl > race
check 'race 2 at 1 km/h' '2220329717 4021014'

{ echo 'heading 0'; crawl; echo 'wind 0 3000 30 180'; } > race
check 'the same in a tailwind' '1375381202 4441105'
