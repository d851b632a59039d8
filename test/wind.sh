#!/bin/sh
# Draws races in bad weather and wind, and plans each on 1 and 3 threads, within the minute. Each card
# has to replay. The checksums are of what a slower planner printed, whose guesses ignored the wind.
set -eu
here=$(dirname "$0")

while read -r seed checksum; do
  sh "$here/draw_race.sh" "$seed" | awk -v seed="$seed" -f "$here/add_wind.awk" > race
  for threads in 1 3; do
    code=0
    timeout 60 "$PROGRAM" plan --threads $threads race > answer 2>&1 || code=$?
    [ "$code" != 124 ] || { echo "race $seed has no answer in a minute"; exit 1; }
    [ "$(cksum < answer)" = "$checksum" ] || { echo "race $seed has a different answer on $threads threads"; exit 1; }
  done

  if [ "$code" = 0 ]; then "$PROGRAM" replay answer race > /dev/null; fi
done <<END
7 670372456 445975
25 3480746918 1146382
29 2557903228 446881
141 884384558 1127177
143 2151554641 6563
144 2116617067 40354
145 1346749746 44119
147 800333745 1115044
151 4251148561 439561
153 177630951 100
155 177630951 100
161 177630951 100
162 177630951 100
163 1210136891 1130705
165 1682306120 1132621
170 2554330956 6416
178 105224099 42262
179 3259346616 1129333
END
