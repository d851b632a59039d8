#!/bin/sh
# Plans two races in bad weather whose forecast and deadline go on for 99 days, the most that the
# input allows. Each has to be answered within the minute that the team has.
set -u
here=$(dirname "$0")
status=0

# Takes the race's file, and the last line that's expected.
check() {
  timeout 60 "$PROGRAM" plan "$1" > answer 2>&1
  code=$?
  if [ "$code" = 124 ]; then
    echo "$1: no answer in a minute"
    status=1
  elif [ "$(tail -n 1 answer)" != "$2" ]; then
    echo "$1: exit code $code: $(tail -n 1 answer)"
    status=1
  fi
}

# With 500 Wh, this takes days longer than the prices promise.
sh "$here/draw_race.sh" 234 99 > late_finish
check late_finish '# Finish at 14/12:50:23 with 300.4 Wh.'

# The last climb takes three times what the battery holds.
{
  sed 's/^battery 3000/battery 1000/' "$here/../example/car.txt"
  awk -v shortest=0.1 -v longest=0.3 -v minutes=15 -v min_speed=30 -v seed=16 -v charge=900 \
    -v dull=16 -v percent=20 -v days=99 -v deadline=99/17:00 -f "$here/rolling_race.awk"
  echo 'road 30 10 80'
} > last_climb
check last_climb \
  "solarplan: there's no plan: every way to finish by the deadline takes the battery below the reserve"

exit $status
