#!/bin/sh
# A first estimate of a race may have the whole road as one segment. It has two million paces here,
# and the battery fills and empties on every day of it.
set -eu
here=$(dirname "$0")
{
  sh "$here/draw_race.sh" 5187 20 | grep -v '^road\|^stop'
  echo 'road 3000 0 110'
} > race
code=0
timeout 60 "$PROGRAM" plan race > answer 2>&1 || code=$?
[ "$code" != 124 ] || { echo 'no answer in a minute'; exit 1; }
[ "$(tail -n 1 answer)" = '# Finish at 14/22:27:25 with 805.5 Wh.' ] || { tail -n 1 answer; exit 1; }
