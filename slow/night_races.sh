#!/bin/sh
# Plans some of the slowest races that have been drawn, which are all driven through the night. Each
# has to be answered within the minute and a gigabyte. Run this alone, on four cores, with GNU time.
# Usage: slow/night_races.sh PROGRAM
set -eu
program=$1
top=$(dirname "$0")/..
work=$(mktemp -d)
trap 'rm -r "$work"' EXIT

# Each line has a seed, the answer's checksum, and the days of forecast if there are more than usual.
while read -r seed sum size days; do
  sh "$top/test/draw_race.sh" "$seed" "$days" > "$work/race"
  code=0
  /usr/bin/time -f '%e %M' -o "$work/usage" timeout 60 "$program" plan "$work/race" > "$work/answer" 2>&1 ||
    code=$?
  [ "$code" != 124 ] || { echo "race $seed has no answer in a minute"; exit 1; }
  [ "$(cksum < "$work/answer")" = "$sum $size" ] || { echo "race $seed has a different answer"; exit 1; }
  usage=$(tail -n 1 "$work/usage")
  megabytes=$((${usage#* } / 1024))
  echo "race $seed: ${usage% *} s, $megabytes MB"
  [ "$megabytes" -le 1024 ] || { echo 'that is over a gigabyte'; exit 1; }
done <<END
5187 3255403931 1007622
187 177630951 100
187 995159244 1024167 99
235 2471000938 1006952 99
END
