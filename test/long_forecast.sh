#!/bin/sh
# Plans two races in bad weather whose forecast and deadline go on for 99 days, the most that the
# input allows. Each has to be answered within a minute.
set -eu
. "$(dirname "$0")/helpers.sh"

# With 500 Wh, this takes days longer than the prices promise.
draw_race 234 99 > race
plan 'a late finish' 60 race
expect_finish 14/12:50:23 300.4

# The last climb takes three times what the battery holds.
{
  with_setting battery 1000 < "$car"
  draw_rolling_race -v shortest=0.1 -v longest=0.3 -v minutes=15 -v min_speed=30 -v seed=16 \
    -v charge=900 -v dull=16 -v percent=20 -v days=99 -v deadline=99/17:00
  echo 'road 30 10 80'
} > race
plan 'a last climb' 60 race
expect_no_plan
