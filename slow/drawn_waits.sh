#!/bin/sh
# Draws races in bad weather at the largest size that the minute covers: 30,000 segments of 0.1 km,
# and eight days of forecast. Each is planned with and without its racing hours, and with and without
# a place to wait after every segment. With those places and no hours, the minute only covers 15,000
# segments, and late_races.sh has the larger ones. Run this alone, on four cores.
# Usage: slow/drawn_waits.sh PROGRAM [FIRST_SEED LAST_SEED]
set -eu
program=$1
top=$(dirname "$0")/..
work=$(mktemp -d)
trap 'rm -r "$work"' EXIT

for seed in $(seq "${2:-1}" "${3:-15}"); do
  for waits in '/^road/a stop 0' ''; do
    for hours in '' 'hours 08:00 17:00'; do
      if [ -n "$waits" ] && [ -z "$hours" ]; then lengths=0.2-0.2; else lengths=0.1-0.1; fi
      sh "$top/test/draw_race.sh" "$seed" '' "$lengths" | sed -e '/^hours/d' -e "$waits" > "$work/race"
      echo "$hours" >> "$work/race"
      name="race $seed with $(grep -c '^stop' "$work/race") stops and ${hours:-no hours}"
      start=$(date +%s)
      code=0
      timeout 60 "$program" plan "$work/race" > "$work/answer" 2>&1 || code=$?
      [ "$code" != 124 ] || { echo "$name has no answer in a minute"; exit 1; }
      [ "$code" -le 1 ] || { echo "$name: $(tail -n 1 "$work/answer")"; exit 1; }
      echo "$name: $(($(date +%s) - start)) s"
    done
  done
done
