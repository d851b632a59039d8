#!/bin/sh
# Draws races in bad weather with up to 160,000 roadworks lines, and plans each within the minute.
# The card has to replay, and be the one that's planned when the limits are edited by hand.
set -eu
. "$(dirname "$0")/helpers.sh"

# Each line has a seed, and whether the race has wind.
while read -r seed wind; do
  draw_roadworks "$seed" > works
  draw_race "$seed" | if [ "$wind" = yes ]; then add_wind "$seed"; else cat; fi > race
  awk -f "$top/test/edit_limits.awk" works race > edited
  plan "race $seed" 60 race works
  expect_card
  expect_replay race works
  expect_same_card edited
done <<END
2 no
6 yes
7 no
11 no
13 no
18 yes
19 no
22 no
23 no
47 no
END
