# Prints a race of 3,000 km in bad weather, for a car that may crawl and whose electronics take much
# of its sun. So the plan can take all of its three weeks. Usage: sh draw_crawl.sh SEED
set -eu
seed=$1

# Prints one of the words after the first, moving on to the next after that many seeds.
pick() {
  shift $((1 + seed / $1 % ($# - 1)))
  echo "$1"
}

pick 3 '' '' 'hours 05:00 21:00'
sh "$(dirname "$0")/draw_race.sh" "$seed" 21 "$(pick 1 0.1-0.1 0.2-0.2 0.3-0.7 1-10 10-70)" | sed \
  -e '/^hours/d' \
  -e "s/^electronics.*/electronics $(pick 1 90 115 60)/" \
  -e "s/^min_speed.*/min_speed $(pick 2 1 1 2 5)/" \
  -e "s/^mass.*/mass $(pick 4 250 450)/" \
  -e "s/^battery.*/battery $(pick 1 20000 5000)/" \
  -e 's/^charge.*/charge 4000/'
