# Prints a car and a race of 3,000 km in bad weather. Usage: sh draw_race.sh SEED [DAYS [LENGTHS]]
# The seed picks the road, the battery, the starting charge and the days that are overcast.
# With DAYS, both the forecast and the deadline go on for that many days. LENGTHS, such as
# 0.1-0.3, is the range of the segments in km, in place of the one that the seed picks.
set -eu
here=$(dirname "$0")
seed=$1
state=$(((seed + 1) * 7654321 % 2147483647))

# Sets the variable that's named first to one of the other words.
pick() {
  name=$1
  state=$((state * 16807 % 2147483647))
  shift $((1 + state / 1000 % ($# - 1)))
  eval "$name=\$1"
}

pick lengths 0.1-0.3 0.1-0.3 0.3-0.7 1-10 10-70
pick minutes 15 5 1
pick min_speed 30 30 20 5
pick steep 0.5 1 1 2
pick battery 500 1000 1000 2000 3000 3000 20000
pick tenths 1 3 10
pick day_a 1 1 2 3 4
pick day_b 4 5 6 6
pick day_c 0 0 2 5 7
pick percent 0 10 20 20 35
pick deadline 8/17:00 8/17:00 8/17:00 7/12:00 99/12:00
pick nights parked parked parked parked driven
pick finish flat flat flat flat climb

lengths=${3:-$lengths}
days=${2:-}
if [ -n "$days" ]; then deadline=$days/17:00; fi

echo "# $lengths km, min_speed $min_speed, $battery Wh, nights $nights, deadline $deadline"
sed "s/^battery 3000/battery $battery/" "$here/../example/car.txt"
awk -v shortest="${lengths%-*}" -v longest="${lengths#*-}" -v minutes="$minutes" \
  -v min_speed="$min_speed" -v seed="$seed" -v steep="$steep" -v deadline="$deadline" \
  -v charge=$((300 + (battery - 300) * tenths / 10)) -v dull="$day_a$day_b$day_c" \
  -v percent="$percent" -v days="$days" -f "$here/random.awk" -f "$here/rolling_race.awk" |
  if [ "$nights" = driven ]; then grep -v '^hours'; else cat; fi

# It's too much for a small battery, at least under clouds.
if [ "$finish" = climb ]; then echo 'road 15 10 80'; fi
