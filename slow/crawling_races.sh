#!/bin/sh
# Plans races in bad weather in which the car crawls for days, so that most of the table is filled.
# Each has to be answered in the time that's promised for it. Run this alone, on four cores.
# Usage: slow/crawling_races.sh PROGRAM
set -eu
program=$1
top=$(dirname "$0")/..
work=$(mktemp -d)
trap 'rm -r "$work"' EXIT

# Reads a race, and takes its name, its time limit in seconds, and the checksum of the answer that
# an earlier planner gave.
check() {
  cat > "$work/race"
  start=$(date +%s)
  code=0
  timeout "$2" "$program" plan "$work/race" > "$work/answer" 2>&1 || code=$?
  [ "$code" != 124 ] || { echo "$1 has no answer in $2 s"; exit 1; }
  [ "$(cksum < "$work/answer")" = "$3" ] || { echo "$1 has a different answer"; exit 1; }
  echo "$1: $(($(date +%s) - start)) s"
}

# Takes the arguments for draw_race.sh, and then the electronics' watts and the minimum speed.
draw() {
  sh "$top/test/draw_race.sh" "$1" "$2" "$3" |
    sed -e "s/^electronics.*/electronics $4/" -e "s/^min_speed.*/min_speed $5/"
}

no_plan='177630951 100'

draw 1557 8 0.1-0.1 60 1 | sed 's/^hours.*/hours 05:00 21:00/' |
  check 'an overcast week' 10 '152889024 2041210'
draw 3221 21 1-10 115 1 | check 'three weeks of 549 segments' 60 '559838850 38865'
draw 3221 21 0.1-0.1 115 1 | check 'three weeks of 30,000 segments' 60 "$no_plan"
draw 3221 21 0.1-0.1 115 5 | check 'the same at 5 km/h' 60 "$no_plan"
draw 3221 14 0.1-0.1 100 1 | check 'two weeks of 30,000 segments' 60 '4271502896 2071053'
{ echo 'hours 07:00 19:00'; draw 3221 21 0.1-0.1 115 1; } | sed 's/^mass.*/mass 650/' |
  check 'three weeks with hours' 60 "$no_plan"
draw 3221 21 0.1-0.1 50 5 | sed 's/^mass.*/mass 700/' |
  awk '1; /^road/ && ++roads % 10 == 0 { print "stop 0" }' |
  check 'three weeks with a wait every km' 60 '492654546 2278053'
