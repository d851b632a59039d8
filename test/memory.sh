#!/bin/sh
# Checks the most memory that a plan takes. Each limit is about twice what it takes today, or 16 MB.
# If every layer were saved, race 142 would take over a gigabyte.
set -eu
here=$(dirname "$0")
/usr/bin/time -f %M true 2> /dev/null || { echo 'measuring memory needs GNU time' > "$SKIP_FILE"; exit 0; }

# Each line has a seed, the exit code, the limit in MB, and the days of forecast if there are more
# than usual.
while read -r seed expected_code limit days; do
  sh "$here/draw_race.sh" "$seed" "$days" > race
  code=0
  /usr/bin/time -f %M -o usage "$PROGRAM" plan --threads 4 race > answer 2>&1 || code=$?
  [ "$code" = "$expected_code" ] || { echo "race $seed: exit code $code: $(tail -n 1 answer)"; exit 1; }
  megabytes=$(($(tail -n 1 usage) / 1024))
  [ "$megabytes" -le "$limit" ] || { echo "race $seed takes $megabytes MB, and may take $limit"; exit 1; }
done <<END
141 0 16
142 0 60
148 0 120
156 0 120
160 1 100
231 1 16 99
234 0 400 99
END
