#!/bin/sh
# Plans races of 3,000 km, and checks each card against the checksum of the one that the planner
# printed before it was tuned, when it filled the whole table.
# Most layers are too small to share among threads, but race 44 has some that are large enough.
set -eu
. "$(dirname "$0")/helpers.sh"

while read -r seed shortest longest minutes min_speed checksum; do
  draw_rolling_race -v shortest="$shortest" -v longest="$longest" -v minutes="$minutes" \
    -v min_speed="$min_speed" -v seed="$seed" > race
  plan "race $seed" 60 "$car" race
  expect_answer "$checksum"
  expect_replay "$car" race
  for threads in 1 3; do expect_same_card --threads $threads "$car" race; done
done <<END
1 0.1 0.3 15 30 1465036036 1025169
2 0.1 0.3 15 20 2974702479 1033284
3 0.1 0.3 15 5 411823855 1039080
4 0.1 0.3 5 30 3142484151 1025918
5 0.1 0.3 5 20 1443493173 1033352
6 0.1 0.3 5 5 4073387852 1043910
7 0.1 0.3 1 30 2576183682 1021850
8 0.1 0.3 1 20 3582556063 1022110
9 0.1 0.3 1 5 1340624984 1027494
10 1 10 15 30 1169376722 37338
11 1 10 15 20 190948572 39546
12 1 10 15 5 3209558357 38223
13 1 10 5 30 3944208496 38638
14 1 10 5 20 1874722060 38826
15 1 10 5 5 1857703638 39672
16 1 10 1 30 1822736370 38304
17 1 10 1 20 225588917 38649
19 10 70 15 30 4087050670 6326
20 10 70 15 20 3151762720 6426
21 10 70 15 5 3145404927 6814
22 10 70 5 30 2000372731 6190
23 10 70 5 20 3091429141 6598
24 10 70 5 5 3671130341 6054
25 10 70 1 30 3241859853 5930
26 10 70 1 20 191900388 6105
44 10 70 15 30 1398895777 6702
END
