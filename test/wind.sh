#!/bin/sh
# Draws races in bad weather and wind, and plans each on 1 and 3 threads, within the minute. Each card
# has to replay. The answers are those of a slower planner, whose guesses ignored the wind.
set -eu
. "$(dirname "$0")/helpers.sh"

while read -r seed answer; do
  draw_race "$seed" | add_wind "$seed" > race
  for threads in 1 3; do
    plan "race $seed on $threads threads" 60 --threads $threads race
    expect_answer "$answer"
  done

  if [ "$code" = 0 ]; then expect_replay race; fi
done <<END
7 670372456 445975
25 3480746918 1146382
29 2557903228 446881
141 884384558 1127177
143 2151554641 6563
144 2116617067 40354
145 1346749746 44119
147 800333745 1115044
151 4251148561 439561
153 no plan
155 no plan
161 no plan
162 no plan
163 1210136891 1130705
165 1682306120 1132621
170 2554330956 6416
178 105224099 42262
179 3259346616 1129333
END
