#!/bin/sh
# Times `plan` on 27 races of 3,000 km: three kinds each of road, forecast and minimum speed.
# Usage: bench/load.sh PROGRAM [RUNS]
set -eu
program=$1
runs=${2:-100}
top=$(dirname "$0")/..
race=$(mktemp)
trap 'rm "$race"' EXIT

seed=0
echo 'segments (km)  forecast (min)  min_speed  ms a run'
for lengths in 0.1-0.3 1-10 10-70; do
  for minutes in 15 5 1; do
    for min_speed in 30 20 5; do
      seed=$((seed + 1))
      awk -v shortest="${lengths%-*}" -v longest="${lengths#*-}" -v minutes=$minutes \
        -v min_speed=$min_speed -v seed=$seed \
        -f "$top/test/random.awk" -f "$top/test/rolling_race.awk" > "$race"

      start=$(date +%s%N)
      for _ in $(seq "$runs"); do
        "$program" plan "$top/example/car.txt" "$race" > /dev/null
      done

      micros=$((($(date +%s%N) - start) / runs / 1000))
      printf '%13s %15d %10d %5d.%03d\n' $lengths $minutes $min_speed $((micros / 1000)) $((micros % 1000))
    done
  done
done
