#!/bin/sh
# Draws races in bad weather with up to 160,000 roadworks lines, and plans each within the minute.
# The card has to replay, and be the one that's planned when the limits are edited by hand.
set -eu
here=$(dirname "$0")

# Each line has a seed, and whether the race has wind.
while read -r seed wind; do
  awk -v seed="$seed" -f "$here/draw_roadworks.awk" > works
  sh "$here/draw_race.sh" "$seed" |
    if [ "$wind" = yes ]; then awk -v seed="$seed" -f "$here/add_wind.awk"; else cat; fi > race
  awk -f "$here/edit_limits.awk" works race > edited
  timeout 60 "$PROGRAM" plan race works > card || { echo "race $seed: exit code $?"; exit 1; }
  "$PROGRAM" replay card race works > /dev/null
  "$PROGRAM" plan edited | cmp -s - card || { echo "race $seed has a different card by hand"; exit 1; }
done <<END
2 no
6 yes
7 no
11 no
13 no
18 yes
19 no
22 no
23 no
47 no
END
