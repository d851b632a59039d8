#!/bin/sh
# Plans some of the slowest races that have been drawn, in a steady wind. All are driven through the
# night, and each has to be answered within the minute. Run this alone, on four cores.
# Usage: slow/windy_races.sh PROGRAM
set -eu
program=$1
top=$(dirname "$0")/..
work=$(mktemp -d)
trap 'rm -r "$work"' EXIT

# Reads a race, and takes its name, its wind's speed and direction, and the card's last line.
check() {
  { echo 'heading 0'; sed '/^hours/d'; echo "wind 0 3000 $2"; } > "$work/race"
  start=$(date +%s)
  code=0
  timeout 60 "$program" plan "$work/race" > "$work/answer" 2>&1 || code=$?
  [ "$code" != 124 ] || { echo "$1 has no answer in a minute"; exit 1; }
  [ "$(tail -n 1 "$work/answer")" = "$3" ] || { echo "$1: $(tail -n 1 "$work/answer")"; exit 1; }
  echo "$1: $(($(date +%s) - start)) s"
}

draw() { sh "$top/test/draw_race.sh" "$@"; }

# A headwind makes a race long.
draw 187 99 | check '15,000 segments in a headwind' '40 0' '# Finish at 13/10:30:28 with 300.4 Wh.'
draw 187 24 0.1-0.1 | check '30,000 segments in a headwind' '55 0' '# Finish at 15/16:18:38 with 300.1 Wh.'

# In a tailwind, slowing down saves little, so the car would rather wait.
draw 5187 | sed '/^road/a stop 0' | check '15,000 places to wait in a tailwind' '5 180' '# Finish at 7/07:44:43 with 300.0 Wh.'
{
  draw 14 20 | grep -v '^road\|^stop'
  for _ in $(seq 12); do echo 'road 250 0 110'; done
} | check '12 segments in a tailwind' '90 180' '# Finish at 5/16:10:36 with 1108.5 Wh.'
