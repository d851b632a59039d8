#!/bin/sh
# Plans races that are driven through the night, with a place to wait after each of about 15,000
# segments. Each has to be answered within the minute, with the card that an earlier, slower planner
# printed. Run this alone, on four cores.
# Usage: slow/many_waits.sh PROGRAM
set -eu
. "$(dirname "$0")/../test/helpers.sh"
set_up_by_hand "$1"

while read -r seed checksum; do
  draw_race "$seed" | without_hours | with_waits_every 1 > race
  plan "race $seed" 60 race
  expect_answer "$checksum"
done <<END
5187 1510647603 2014364
104 694166942 2050275
107 3271634980 2013024
115 1646276025 2016508
119 3988441717 2016374
END
