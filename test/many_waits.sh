#!/bin/sh
# Plans races with a place to wait after every segment, on 1 and 3 threads. The checksums are of the
# cards that an earlier planner printed, which waited a tick at a time. slow/ has larger ones.
set -eu
. "$(dirname "$0")/helpers.sh"

# Each line has a seed, whether the race keeps its hours, and the checksum.
while read -r seed hours checksum; do
  draw_race "$seed" | with_waits_every 1 |
    if [ "$hours" = yes ]; then cat; else without_hours; fi > race
  for threads in 1 3; do
    plan "race $seed on $threads threads" 60 --threads $threads race
    expect_answer "$checksum"
  done
done <<END
142 yes 921182804 2016920
156 no 1338200478 73776
178 no 4162592519 76133
END
