#!/bin/sh
# Plans races in bad weather in which the car crawls for days, so that most of the table is filled.
# Each has to be answered in the time that's promised for it. Run this alone, on four cores.
# Usage: slow/crawling_races.sh PROGRAM
set -eu
program=$1
top=$(dirname "$0")/..
work=$(mktemp -d)
trap 'rm -r "$work"' EXIT

# Reads a race, and takes its name, its time limit in seconds, and the checksum of the answer that
# an earlier planner gave.
check() {
  cat > "$work/race"
  start=$(date +%s)
  code=0
  timeout "$2" "$program" plan "$work/race" > "$work/answer" 2>&1 || code=$?
  [ "$code" != 124 ] || { echo "$1 has no answer in $2 s"; exit 1; }
  [ "$(cksum < "$work/answer")" = "$3" ] || { echo "$1 has a different answer"; exit 1; }
  echo "$1: $(($(date +%s) - start)) s"
}

# Takes the arguments for draw_race.sh, and then the electronics' watts and the minimum speed.
draw() {
  sh "$top/test/draw_race.sh" "$1" "$2" "$3" |
    sed -e "s/^electronics.*/electronics $4/" -e "s/^min_speed.*/min_speed $5/"
}

no_plan='177630951 100'

draw 1557 8 0.1-0.1 60 1 | sed 's/^hours.*/hours 05:00 21:00/' |
  check 'an overcast week' 10 '152889024 2041210'
draw 3221 21 1-10 115 1 | check 'three weeks of 549 segments' 60 '559838850 38865'
draw 3221 21 0.1-0.1 115 1 | check 'three weeks of 30,000 segments' 60 "$no_plan"
draw 3221 21 0.1-0.1 115 5 | check 'the same at 5 km/h' 60 "$no_plan"
draw 3221 14 0.1-0.1 100 1 | check 'two weeks of 30,000 segments' 60 '4271502896 2071053'
{ echo 'hours 07:00 19:00'; draw 3221 21 0.1-0.1 115 1; } | sed 's/^mass.*/mass 650/' |
  check 'three weeks with hours' 60 "$no_plan"
draw 3221 21 0.1-0.1 50 5 | sed 's/^mass.*/mass 700/' |
  awk '1; /^road/ && ++roads % 10 == 0 { print "stop 0" }' |
  check 'three weeks with a wait every km' 60 '492654546 2278053'

while read -r seed checksum; do
  sh "$top/test/draw_crawl.sh" "$seed" | check "race $seed" 60 "$checksum"
done <<END
1 177630951 100
2 1553615787 408551
3 2482707063 38915
4 177630951 100
5 1943386897 2100996
6 2067711992 1021129
7 3887717721 416114
8 488306799 36693
9 3052168066 6263
10 1486593272 2040891
11 3144750735 1020971
12 580235356 409367
13 612326117 39072
14 3052925797 6227
15 828727042 2041169
16 2158257446 1021209
17 4095948649 414225
18 177630951 100
19 2070524353 6285
20 3815456670 2070983
END
