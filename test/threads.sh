#!/bin/sh
# Plans races in bad weather on 1, 2 and 3 threads, and checks that the answers are the same.
# The program only starts its threads when some of a layer's work is shared out, so counting them
# shows that each race still has a layer that's large enough.
set -eu
. "$(dirname "$0")/helpers.sh"
if [ ! -d /proc/self/task ] || [ "$(nproc)" -lt 3 ]; then
  skip 'counting threads needs /proc and three cores'
fi

# Like `plan`, but it takes a number of threads, and watches the program to see that it has as many.
plan_on() {
  name="race $seed on $1 threads"
  "$PROGRAM" plan --threads "$1" race > card 2> message &
  pid=$!
  most=0
  while count=$(awk '/^State:.*zombie/ { exit 1 } /^Threads:/ { print $2 }' "/proc/$pid/status" 2> /dev/null); do
    if [ "${count:-0}" -gt "$most" ]; then most=$count; fi
    sleep 0.02
  done

  code=0
  wait "$pid" || code=$?
  expect_exit_code "$expected_code"
  [ "$most" = "$1" ] || fail "it ran on $most"
}

# Each line has a seed, the exit code, and the days of forecast if there are more than usual.
# They have short, middling and long segments, and 156 is driven through the night.
while read -r seed expected_code days; do
  draw_race "$seed" "$days" > race
  for threads in 1 2 3; do
    plan_on $threads
    cat card message > answer$threads
    cmp -s answer1 answer$threads || fail "the answer isn't the same as on one"
  done
done <<END
142 0
148 0
156 0
160 1
231 1 99
232 0 99
END
