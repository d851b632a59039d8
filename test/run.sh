#!/bin/sh
# Tests the output and exit codes of the built program, $PROGRAM. It runs in an empty folder.
set -eu

# Runs a command, saves what it prints in the files out and err, and checks its exit code.
expect_exit() {
  expected_code=$1
  shift
  code=0
  "$@" > out 2> err || code=$?
  if [ "$code" != "$expected_code" ]; then
    echo "$*: expected exit code $expected_code, but got $code: $(cat err)"
    exit 1
  fi
}

expect_text() {
  grep -qF -- "$2" "$1" || { echo "expected '$2' in $1, but got: $(cat "$1")"; exit 1; }
}

# README.md's example.
cp "$(dirname "$0")"/../example/*.txt .
expect_exit 0 "$PROGRAM" plan car.txt road.txt today.txt
diff card.txt out
expect_exit 0 "$PROGRAM" replay card.txt car.txt road.txt today.txt
expect_text out 'The card replays exactly.'

# Its windy example. The calm card doesn't last in that wind.
expect_exit 0 "$PROGRAM" plan car.txt windy_road.txt today.txt wind.txt
diff windy_card.txt out
expect_exit 0 "$PROGRAM" replay windy_card.txt car.txt windy_road.txt today.txt wind.txt
expect_exit 1 "$PROGRAM" replay card.txt car.txt windy_road.txt today.txt wind.txt
expect_text err 'the battery falls below the reserve'
expect_exit 0 "$PROGRAM" plan car.txt windy_road.txt today.txt
diff card.txt out

# Its roadworks. The card that was planned without them is too fast there.
expect_exit 0 "$PROGRAM" plan car.txt road.txt today.txt roadworks.txt
diff roadworks_card.txt out
expect_exit 0 "$PROGRAM" replay roadworks_card.txt car.txt road.txt today.txt roadworks.txt
expect_exit 1 "$PROGRAM" replay card.txt car.txt road.txt today.txt roadworks.txt
expect_text err 'line 5: it breaks the speed limit'

sed 's/ 640$/ 600/' today.txt > cloudier.txt
expect_exit 1 "$PROGRAM" replay card.txt car.txt road.txt cloudier.txt
expect_text err 'line 12: the battery falls below the reserve'

sed 's/ 640$/ 700/' today.txt > sunnier.txt
expect_exit 1 "$PROGRAM" replay card.txt car.txt road.txt sunnier.txt
expect_text err 'line 7: the replay gives'

expect_exit 2 "$PROGRAM" replay card missing
expect_text err 'no such file or folder'

expect_exit 0 "$PROGRAM" --help
expect_text out usage
