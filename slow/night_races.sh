#!/bin/sh
# Plans some of the slowest races that have been drawn, which are all driven through the night. Each
# has to be answered within the minute and a gigabyte. Run this alone, on four cores, with GNU time.
# Usage: slow/night_races.sh PROGRAM
set -eu
. "$(dirname "$0")/../test/helpers.sh"
set_up_by_hand "$1"
measure_memory

# Takes the answer, and then the arguments for draw_race.
check() {
  draw_race "$2" "${3:-}" > race
  plan "race $2${3:+ over $3 days}" 60 race
  expect_answer "$1"
  expect_megabytes_at_most 1024
}

check '3255403931 1007622' 5187
check 'no plan' 187
check '995159244 1024167' 187 99
check '2471000938 1006952' 235 99
