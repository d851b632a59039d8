#!/bin/sh
# Draws races in bad weather that are driven through the night, and cuts each road into just a few
# segments. Each has to be answered within the minute. Run this alone, on four cores.
# Usage: slow/long_segments.sh PROGRAM
set -eu
program=$1
top=$(dirname "$0")/..
work=$(mktemp -d)
trap 'rm -r "$work"' EXIT

for seed in $(seq 10); do
  for count in 1 3 12; do
    {
      sh "$top/test/draw_race.sh" "$seed" 20 | grep -v '^road\|^stop\|^hours'
      for _ in $(seq "$count"); do echo "road $((3000 / count)) 0 110"; done
    } > "$work/race"
    code=0
    timeout 60 "$program" plan "$work/race" > "$work/answer" 2>&1 || code=$?
    [ "$code" != 124 ] || { echo "race $seed in $count segments has no answer in a minute"; exit 1; }
    [ "$code" -le 1 ] || { echo "race $seed in $count segments: $(tail -n 1 "$work/answer")"; exit 1; }
  done
done
