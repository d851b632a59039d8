#!/bin/sh
# Plans races that are beyond what the minute covers: 30,000 segments with a place to wait after
# each, and no hours. Their answers may be late, but have to be right.
# Usage: slow/late_races.sh PROGRAM
set -eu
program=$1
top=$(dirname "$0")/..
work=$(mktemp -d)
trap 'rm -r "$work"' EXIT

# Reads a race, and takes its name, and the checksum of the answer that an earlier planner gave.
check() {
  cat > "$work/race"
  start=$(date +%s)
  code=0
  "$program" plan "$work/race" > "$work/answer" 2>&1 || code=$?
  [ "$code" -le 1 ] || { echo "$1: $(tail -n 1 "$work/answer")"; exit 1; }
  [ "$(cksum < "$work/answer")" = "$2" ] || { echo "$1 has a different answer"; exit 1; }
  if [ "$code" = 0 ]; then "$program" replay "$work/answer" "$work/race" > /dev/null; fi
  echo "$1: $(($(date +%s) - start)) s"
}

draw() { sh "$top/test/draw_race.sh" "$1" '' 0.1-0.1 | sed -e '/^hours/d' -e '/^road/a stop 0'; }

while read -r seed checksum; do
  draw "$seed" | check "race $seed" "$checksum"
done <<END
1 177630951 100
2 3171402581 4021014
3 177630951 100
4 177630951 100
5 2538330085 4140983
6 1194207155 4020880
7 1009276566 4081107
8 177630951 100
9 2073507169 4080971
10 1157645816 4020880
11 3615895524 4080971
12 2408002838 4020959
13 177630951 100
14 2161239423 4080891
15 2187946029 4020959
END

# At 1 km/h, each segment has 360 paces.
crawl() { draw 2 | sed 's/^min_speed.*/min_speed 1/'; }

crawl | check 'race 2 at 1 km/h' '2220329717 4021014'
{ echo 'heading 0'; crawl; echo 'wind 0 3000 30 180'; } | check 'the same in a tailwind' '1375381202 4441105'
