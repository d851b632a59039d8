#!/bin/sh
# Checks the most memory that a plan takes. Each limit is about twice what it takes today, or 16 MB.
# If every layer were saved, race 142 would take over a gigabyte.
set -eu
. "$(dirname "$0")/helpers.sh"
measure_memory

# Each line has a seed, the exit code, the limit in MB, and the days of forecast if there are more
# than usual.
while read -r seed expected_code megabytes days; do
  draw_race "$seed" "$days" > race
  plan "race $seed" $no_time_limit --threads 4 race
  expect_exit_code "$expected_code"
  expect_megabytes_at_most "$megabytes"
done <<END
141 0 16
142 0 60
148 0 120
156 0 120
160 1 100
231 1 16 99
234 0 400 99
END
