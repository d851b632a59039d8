#!/bin/sh
# Plans some of the slowest races that have been drawn, with roadworks. All are driven through the
# night, and each has to be answered within the minute. Run this alone, on four cores.
# Usage: slow/roadworks.sh PROGRAM
set -eu
program=$1
top=$(dirname "$0")/..
work=$(mktemp -d)
trap 'rm -r "$work"' EXIT

# Reads a race, and takes its name, and the checksum of the card that an earlier planner printed
# when the limits were edited by hand.
check() {
  sed '/^hours/d' > "$work/race"
  code=0
  timeout 60 "$program" plan "$work/race" > "$work/answer" 2>&1 || code=$?
  [ "$code" != 124 ] || { echo "$1 has no answer in a minute"; exit 1; }
  [ "$(cksum < "$work/answer")" = "$2" ] || { echo "$1 has a different answer"; exit 1; }
  "$program" replay "$work/answer" "$work/race" > /dev/null
}

draw() { sh "$top/test/draw_race.sh" "$@"; }

{
  draw 48 | awk -v seed=48 -f "$top/test/add_wind.awk"
  awk -v seed=48 -f "$top/test/draw_roadworks.awk"
} | check '160,000 roadworks lines in wind' '1917775999 1113412'

{
  draw 5187 | sed '/^road/a stop 0'
  printf 'roadworks 700 701 1\nroadworks 2000 2005 1\n'
} | check '15,000 places to wait, and a crawl' '1955449937 2014364'

{
  draw 187 24 0.1-0.1
  echo 'roadworks 0 3000 30'
} | check '30,000 segments, all in roadworks' '3240089519 2040892'
