#!/bin/sh
# A first estimate of a race may have the whole road as one segment. It has two million paces here,
# and the battery fills and empties on every day of it.
set -eu
. "$(dirname "$0")/helpers.sh"

draw_race 5187 20 | with_flat_road 1 > race
plan 'one segment' 60 race
expect_finish 14/22:27:25 805.5
