#!/bin/sh
# Plans some of the slowest races that have been drawn, in a steady wind. All are driven through the
# night, and each has to be answered within the minute. Run this alone, on four cores.
# Usage: slow/windy_races.sh PROGRAM
set -eu
. "$(dirname "$0")/../test/helpers.sh"
set_up_by_hand "$1"

# Copies a race, and has it go north through the night. Takes the wind's speed and direction.
in_wind() {
  echo 'heading 0'
  without_hours
  echo "wind 0 3000 $1 $2"
}

# A headwind makes a race long.
draw_race 187 99 | in_wind 40 0 > race
plan '15,000 segments in a headwind' 60 race
expect_finish 13/10:30:28 300.4

draw_race 187 24 0.1-0.1 | in_wind 55 0 > race
plan '30,000 segments in a headwind' 60 race
expect_finish 15/16:18:38 300.1

# In a tailwind, slowing down saves little, so the car would rather wait.
draw_race 5187 | with_waits_every 1 | in_wind 5 180 > race
plan '15,000 places to wait in a tailwind' 60 race
expect_finish 7/07:44:43 300.0

draw_race 14 20 | with_flat_road 12 | in_wind 90 180 > race
plan '12 segments in a tailwind' 60 race
expect_finish 5/16:10:36 1108.5
