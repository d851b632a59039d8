#!/bin/sh
# Plans races with a place to wait after every segment, on 1 and 3 threads. The checksums are of the
# cards that an earlier planner printed, which waited a tick at a time. slow/ has larger ones.
set -eu
here=$(dirname "$0")

# Each line has a seed, whether the race keeps its hours, and the checksum.
while read -r seed hours checksum; do
  sh "$here/draw_race.sh" "$seed" | sed '/^road/a stop 0' > race
  if [ "$hours" = no ]; then sed -i '/^hours/d' race; fi
  for threads in 1 3; do
    timeout 60 "$PROGRAM" plan --threads $threads race > card || { echo "race $seed: exit code $?"; exit 1; }
    [ "$(cksum < card)" = "$checksum" ] || { echo "race $seed has a different card on $threads threads"; exit 1; }
  done
done <<END
142 yes 921182804 2016920
156 no 1338200478 73776
178 no 4162592519 76133
END
