#!/bin/sh
# Plans races in bad weather on 1, 2 and 3 threads, and checks that the answers are the same.
# The program only starts its threads when a layer is shared out, so counting them shows that each
# race still reaches that branch of Layer.advance.
set -eu
here=$(dirname "$0")
if [ ! -d /proc/self/task ] || [ "$(nproc)" -lt 3 ]; then
  echo 'counting threads needs /proc and three cores' > "$SKIP_FILE"
  exit 0
fi

# Plans the race on this many threads.
plan_on() {
  "$PROGRAM" plan --threads "$1" race > "answer$1" 2>&1 &
  pid=$!
  most=0
  while count=$(awk '/^State:.*zombie/ { exit 1 } /^Threads:/ { print $2 }' "/proc/$pid/status" 2> /dev/null); do
    if [ "${count:-0}" -gt "$most" ]; then most=$count; fi
    sleep 0.02
  done

  code=0
  wait "$pid" || code=$?
  [ "$code" = "$expected_code" ] || { echo "race $seed: exit code $code: $(tail -n 1 "answer$1")"; exit 1; }
  [ "$most" = "$1" ] || { echo "race $seed ran on $most threads, and not on $1"; exit 1; }
}

# Each line has a seed, the exit code, and the days of forecast if there are more than usual.
# They have short, middling and long segments, and 156 is driven through the night.
while read -r seed expected_code days; do
  sh "$here/draw_race.sh" "$seed" "$days" > race
  for threads in 1 2 3; do
    plan_on $threads
    cmp -s answer1 answer$threads || { echo "race $seed differs on $threads threads"; exit 1; }
  done
done <<END
142 0
148 0
156 0
160 1
231 1 99
232 0 99
END
