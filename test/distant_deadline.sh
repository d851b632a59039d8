#!/bin/sh
# A team with no real deadline gives the latest one, long after its forecast ends. That mustn't cost
# it the minute, even if its car could wait in the dark for ever.
set -eu
. "$(dirname "$0")/helpers.sh"

# Two days of sun aren't enough for 3,000 km.
{
  with_setting electronics 0 < "$car"
  draw_rolling_race -v shortest=0.1 -v longest=0.3 -v minutes=15 -v min_speed=30 -v seed=16 \
    -v charge=900 -v days=2 -v deadline=99/17:00 | without_hours | with_waits_every 20
} > race
plan 'two days of sun' 60 race
expect_no_plan

# The table's size shows in the memory, however fast the machine is.
measure_memory

# Plans the race with a deadline on this day, and keeps the answer in a file for that day.
plan_by() {
  with_setting deadline "$1/17:00" < race > "race$1"
  plan "race $seed with $watts W by day $1" 60 "race$1"
  if [ "$code" = 0 ]; then grep -q '^# Finish' card || fail 'no finish'; else expect_no_plan; fi
  cat card message > "answer$1"
}

# These have a day of sun and at most 400 km, which take nine days at the lowest minimum speed. So a
# deadline on day 99 is no different from one on day 12, and has to cost no more.
for seed in $(seq 24); do
  for watts in 0 1; do
    draw_race "$seed" 1 | with_setting electronics "$watts" |
      awk '/^road/ { km += $2 } km <= 400 || !/^(road|stop)/' |
      with_waits_every $((1 + seed % 5 * 10)) > race
    plan_by 12
    near=$kilobytes
    plan_by 99
    cmp -s answer12 answer99 || fail 'the answer depends on the deadline'
    [ "$kilobytes" -le $((near * 3 / 2 + 4096)) ] || fail "$kilobytes KB, and $near KB by day 12"
  done
done
