#!/bin/sh
# Draws races in bad weather at the largest size that the minute covers: 30,000 segments of 0.1 km,
# and eight days of forecast. Each is planned with and without its racing hours, and with and without
# a place to wait after every segment. With those places and no hours, the minute only covers 15,000
# segments, and late_races.sh has the larger ones. Run this alone, on four cores.
# Usage: slow/drawn_waits.sh PROGRAM [FIRST_SEED LAST_SEED]
set -eu
. "$(dirname "$0")/../test/helpers.sh"
set_up_by_hand "$1"

# Takes the range of the segments in km.
draw() { draw_race "$seed" '' "$1" | without_hours; }

for seed in $(seq "${2:-1}" "${3:-15}"); do
  draw 0.2-0.2 | with_waits_every 1 > race
  plan "race $seed with waits and no hours" 60 race
  { draw 0.1-0.1 | with_waits_every 1; echo 'hours 08:00 17:00'; } > race
  plan "race $seed with waits and hours" 60 race
  draw 0.1-0.1 > race
  plan "race $seed with no hours" 60 race
  echo 'hours 08:00 17:00' >> race
  plan "race $seed with hours" 60 race
done
