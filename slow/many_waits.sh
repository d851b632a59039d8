#!/bin/sh
# Plans races that are driven through the night, with a place to wait after each of their 15,000
# segments. Each has to be answered within the minute. Run this alone, on four cores.
# Usage: slow/many_waits.sh PROGRAM
set -eu
program=$1
top=$(dirname "$0")/..
work=$(mktemp -d)
trap 'rm -r "$work"' EXIT

# Each line has a seed, and the checksum of the card that an earlier, slower planner printed.
while read -r seed checksum; do
  sh "$top/test/draw_race.sh" "$seed" | sed -e '/^hours/d' -e '/^road/a stop 0' > "$work/race"
  code=0
  timeout 60 "$program" plan "$work/race" > "$work/answer" 2>&1 || code=$?
  [ "$code" != 124 ] || { echo "race $seed has no answer in a minute"; exit 1; }
  [ "$(cksum < "$work/answer")" = "$checksum" ] || { echo "race $seed has a different answer"; exit 1; }
done <<END
5187 1510647603 2014364
104 694166942 2050275
107 3271634980 2013024
115 1646276025 2016508
119 3988441717 2016374
END
