# What the scripts in test/ and slow/ share. Each reads this file with `.`, and then writes a race,
# calls `plan`, and says what it expects. They keep their files in the current folder.
top=$(cd "$(dirname "$0")/.." && pwd)
car=$top/example/car.txt

# `stet test` gives a script in test/ its $PROGRAM and an empty folder. This does the same for one
# in slow/, and takes the program's path.
set_up_by_hand() {
  PROGRAM=$(realpath "$(command -v "$1")")
  work=$(mktemp -d)
  trap 'rm -r "$work"' EXIT
  cd "$work"
}

# Only `stet test` can skip a script, so one that's run by hand fails instead.
skip() {
  echo "$1" > "${SKIP_FILE:?$1}"
  exit 0
}

# Ends the script with a complaint about the race in $name.
fail() {
  echo "$name: $1"
  exit 1
}

# ---- Drawing races. The file that each of these runs describes its arguments.

draw_race() { sh "$top/test/draw_race.sh" "$@"; }
draw_rolling_race() { awk "$@" -f "$top/test/random.awk" -f "$top/test/rolling_race.awk"; }
draw_roadworks() { awk -v seed="$1" -f "$top/test/random.awk" -f "$top/test/draw_roadworks.awk"; }
add_wind() { awk -v seed="$1" -f "$top/test/random.awk" -f "$top/test/add_wind.awk"; }

# ---- Changing races. Each of these copies one from its standard input.

without_hours() { sed '/^hours/d'; }

# Takes a keyword, and the new value for its line.
with_setting() { sed "s|^$1 .*|$1 $2|"; }

# Adds a place to wait after every so many segments.
with_waits_every() { awk -v every="$1" '1; /^road/ && ++roads % every == 0 { print "stop 0" }'; }

# Replaces the road and its stops with 3,000 flat km, in this many segments.
with_flat_road() {
  grep -v '^road\|^stop'
  for _ in $(seq "$1"); do echo "road $((3000 / $1)) 0 110"; done
}

# ---- Planning.

no_time_limit=0
meter=

# After this, `plan` sets $kilobytes to the most memory that the program took.
measure_memory() {
  /usr/bin/time -f %M true 2> /dev/null || skip 'measuring memory needs GNU time'
  meter='/usr/bin/time -f %M -o usage'
}

# Takes the race's name, its time limit in seconds, and the command's own arguments. It fails unless
# the answer comes in time, and is a card or "no plan". It leaves the exit code in $code, and what
# was printed in the files `card` and `message`.
plan() {
  name=$1 time_limit=$2
  shift 2
  started=$(date +%s) code=0
  $meter timeout "$time_limit" "$PROGRAM" plan "$@" > card 2> message || code=$?
  [ "$code" != 124 ] || fail "no answer in $time_limit s"
  [ "$code" -le 1 ] || fail "exit code $code: $(cat message)"
  if [ -n "$meter" ]; then kilobytes=$(tail -n 1 usage); fi
  echo "$name: $(($(date +%s) - started)) s${meter:+, $((kilobytes / 1024)) MB}"
}

# ---- Checking the last answer.

expect_exit_code() { [ "$code" = "$1" ] || fail "exit code $code: $(cat message)"; }

expect_card() {
  expect_exit_code 0
  [ ! -s message ] || fail "it also said: $(cat message)"
}

# In these races it's always the battery that falls short.
expect_no_plan() {
  expect_exit_code 1
  [ ! -s card ] || fail 'it printed a card too'
  reason='every way to finish by the deadline takes the battery below the reserve'
  echo "solarplan: there's no plan: $reason" | cmp -s - message || fail "it said: $(cat message)"
}

# Takes what `cksum` prints for the card, or the words "no plan".
expect_answer() {
  if [ "$1" = 'no plan' ]; then
    expect_no_plan
  else
    expect_card
    [ "$(cksum < card)" = "$1" ] || fail "the card is different, and ends: $(tail -n 1 card)"
  fi
}

# Takes the time and the charge that the card ends with.
expect_finish() {
  expect_card
  [ "$(tail -n 1 card)" = "# Finish at $1 with $2 Wh." ] || fail "the card ends: $(tail -n 1 card)"
}

# Takes the race's files.
expect_replay() { "$PROGRAM" replay card "$@" > /dev/null || fail "the card doesn't replay"; }

# Plans again, with these arguments.
expect_same_card() { "$PROGRAM" plan "$@" | cmp -s - card || fail "plan $* gives another card"; }

expect_megabytes_at_most() {
  [ $((kilobytes / 1024)) -le "$1" ] || fail "it takes $((kilobytes / 1024)) MB, and may take $1"
}
