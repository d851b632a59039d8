#!/bin/sh
# A team with no real deadline gives the latest one, long after its forecast ends. That mustn't cost
# it the minute, even if its car could wait in the dark for ever.
set -eu
here=$(dirname "$0")

# Adds a place to wait after every so many segments.
with_waits() { awk -v every="$1" '{ print } /^road/ && ++roads % every == 0 { print "stop 0" }'; }

# Two days of sun aren't enough for 3,000 km.
{
  sed 's/^electronics 20/electronics 0/' "$here/../example/car.txt"
  awk -v shortest=0.1 -v longest=0.3 -v minutes=15 -v min_speed=30 -v seed=16 -v charge=900 \
    -v days=2 -v deadline=99/17:00 -f "$here/rolling_race.awk" | grep -v '^hours' | with_waits 20
} > race
code=0
timeout 60 "$PROGRAM" plan race > answer 2>&1 || code=$?
[ "$code" != 124 ] || { echo 'two days of sun: no answer in a minute'; exit 1; }
grep -q 'no plan: every way to finish' answer || { echo "two days of sun: $(tail -n 1 answer)"; exit 1; }

# The table's size shows in the memory, however fast the machine is.
/usr/bin/time -f %M true 2> /dev/null || { echo 'measuring memory needs GNU time' > "$SKIP_FILE"; exit 0; }

# Plans the race with a deadline on this day, and prints how many KB that took.
plan_by() {
  sed "s|^deadline.*|deadline $1/17:00|" race > "race$1"
  /usr/bin/time -f %M -o usage timeout 60 "$PROGRAM" plan "race$1" > "answer$1" 2>&1 || true
  tail -n 1 usage
}

# These have a day of sun and at most 400 km, which take nine days at the lowest minimum speed. So a
# deadline on day 99 is no different from one on day 12, and has to cost no more.
for seed in $(seq 24); do
  for watts in 0 1; do
    sh "$here/draw_race.sh" "$seed" 1 | sed "s/^electronics 20/electronics $watts/" |
      awk '/^road/ { km += $2 } km <= 400 || !/^(road|stop)/' | with_waits $((1 + seed % 5 * 10)) > race
    name="race $seed with $watts W"
    near=$(plan_by 12)
    far=$(plan_by 99)
    grep -q '^# Finish\|no plan: every way' answer99 || { echo "$name: no answer: $(cat answer99)"; exit 1; }
    cmp -s answer12 answer99 || { echo "$name: the answer depends on the deadline"; exit 1; }
    [ "$far" -le $((near * 3 / 2 + 4096)) ] || { echo "$name: $far KB by day 99, $near KB by day 12"; exit 1; }
  done
done
