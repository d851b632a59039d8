#!/bin/sh
# Plans some of the slowest races that have been drawn, with roadworks. All are driven through the
# night, and each has to be answered within the minute. Run this alone, on four cores.
# Usage: slow/roadworks.sh PROGRAM
set -eu
. "$(dirname "$0")/../test/helpers.sh"
set_up_by_hand "$1"

# Takes the race's name, and the checksum of the card that an earlier planner printed when the
# limits were edited by hand.
check() {
  plan "$1" 60 race
  expect_answer "$2"
  expect_replay race
}

{ draw_race 48 | without_hours | add_wind 48; draw_roadworks 48; } > race
check '160,000 roadworks lines in wind' '1917775999 1113412'

{
  draw_race 5187 | without_hours | with_waits_every 1
  printf 'roadworks 700 701 1\nroadworks 2000 2005 1\n'
} > race
check '15,000 places to wait, and a crawl' '1955449937 2014364'

{ draw_race 187 24 0.1-0.1 | without_hours; echo 'roadworks 0 3000 30'; } > race
check '30,000 segments, all in roadworks' '3240089519 2040892'
