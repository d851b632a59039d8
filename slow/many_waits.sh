#!/bin/sh
# Plans races that are driven through the night, with a place to wait after each of about 15,000
# segments. Each has to be answered within the minute. Run this alone, on four cores.
# Usage: slow/many_waits.sh PROGRAM
set -eu
program=$1
top=$(dirname "$0")/..
work=$(mktemp -d)
trap 'rm -r "$work"' EXIT

# Takes the race's name, and the checksum of the card that an earlier, slower planner printed.
check() {
  code=0
  timeout 60 "$program" plan "$work/race" > "$work/answer" 2>&1 || code=$?
  [ "$code" != 124 ] || { echo "$1 has no answer in a minute"; exit 1; }
  [ "$(cksum < "$work/answer")" = "$2" ] || { echo "$1 has a different answer"; exit 1; }
}

while read -r seed checksum; do
  sh "$top/test/draw_race.sh" "$seed" | sed -e '/^hours/d' -e '/^road/a stop 0' > "$work/race"
  check "race $seed" "$checksum"
done <<END
5187 1510647603 2014364
104 694166942 2050275
107 3271634980 2013024
115 1646276025 2016508
119 3988441717 2016374
END
