#!/bin/sh
# Draws races in bad weather that are driven through the night, and cuts each road into just a few
# segments. Each has to be answered within the minute. Run this alone, on four cores.
# Usage: slow/long_segments.sh PROGRAM
set -eu
. "$(dirname "$0")/../test/helpers.sh"
set_up_by_hand "$1"

for seed in $(seq 10); do
  for count in 1 3 12; do
    draw_race "$seed" 20 | without_hours | with_flat_road $count > race
    plan "race $seed in $count segments" 60 race
  done
done
