#!/bin/sh
# Plans races in bad weather in which the car crawls for days, so that most of the table is filled.
# Each has to be answered within a minute, and the week within 10 s. The answers are those that an
# earlier planner gave. Run this alone, on four cores.
# Usage: slow/crawling_races.sh PROGRAM
set -eu
. "$(dirname "$0")/../test/helpers.sh"
set_up_by_hand "$1"

# Takes the arguments for draw_race, and then the electronics' watts and the minimum speed.
draw() { draw_race "$1" "$2" "$3" | with_setting electronics "$4" | with_setting min_speed "$5"; }

draw 1557 8 0.1-0.1 60 1 | with_setting hours '05:00 21:00' > race
plan 'an overcast week' 10 race
expect_answer '152889024 2041210'

draw 3221 21 1-10 115 1 > race
plan 'three weeks of 549 segments' 60 race
expect_answer '559838850 38865'

draw 3221 21 0.1-0.1 115 1 > race
plan 'three weeks of 30,000 segments' 60 race
expect_no_plan

draw 3221 21 0.1-0.1 115 5 > race
plan 'the same at 5 km/h' 60 race
expect_no_plan

draw 3221 14 0.1-0.1 100 1 > race
plan 'two weeks of 30,000 segments' 60 race
expect_answer '4271502896 2071053'

{ echo 'hours 07:00 19:00'; draw 3221 21 0.1-0.1 115 1; } | with_setting mass 650 > race
plan 'three weeks with hours' 60 race
expect_no_plan

draw 3221 21 0.1-0.1 50 5 | with_setting mass 700 | with_waits_every 10 > race
plan 'three weeks with a wait every km' 60 race
expect_answer '492654546 2278053'

while read -r seed answer; do
  sh "$top/test/draw_crawl.sh" "$seed" > race
  plan "race $seed" 60 race
  expect_answer "$answer"
done <<END
1 no plan
2 1553615787 408551
3 2482707063 38915
4 no plan
5 1943386897 2100996
6 2067711992 1021129
7 3887717721 416114
8 488306799 36693
9 3052168066 6263
10 1486593272 2040891
11 3144750735 1020971
12 580235356 409367
13 612326117 39072
14 3052925797 6227
15 828727042 2041169
16 2158257446 1021209
17 4095948649 414225
18 no plan
19 2070524353 6285
20 3815456670 2070983
END
