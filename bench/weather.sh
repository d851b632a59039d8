#!/bin/sh
# Times `plan` on 400 races of 3,000 km that are drawn in bad weather, and lists them slowest last.
# Usage: bench/weather.sh PROGRAM [DAYS], where DAYS is how long the forecast and the deadline are.
set -eu
program=$1
top=$(dirname "$0")/..
race=$(mktemp)
trap 'rm "$race"' EXIT

echo '    ms  seed'
for seed in $(seq 400); do
  sh "$top/test/draw_race.sh" "$seed" "${2:-}" > "$race"
  start=$(date +%s%N)
  "$program" plan "$race" > /dev/null 2>&1 || [ $? = 1 ]
  printf '%6d %5d  %s\n' $((($(date +%s%N) - start) / 1000000)) "$seed" "$(head -n 1 "$race")"
done | sort -n
