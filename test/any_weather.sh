#!/bin/sh
# Draws 60 races in bad weather, and checks that each is answered within the minute that the team
# has. The answers are those that earlier, slower planners gave.
set -eu
. "$(dirname "$0")/helpers.sh"

# Reads seeds and answers. It may be given how many days the forecast and the deadline go on for.
check_races() {
  while read -r seed answer; do
    draw_race "$seed" "$@" > race
    plan "race $seed" 60 race
    expect_answer "$answer"
  done
}

check_races <<END
141 2250052442 1022042
142 2972931227 1009039
143 1716092788 6065
144 3267746087 37024
145 3513901160 39549
146 no plan
147 363878256 1009643
148 239418283 5965
149 no plan
150 3463689954 410229
151 2699326854 403465
152 2450156969 1021945
153 no plan
154 3380020500 6337
155 2467881781 6241
156 1837354514 37328
157 no plan
158 no plan
159 271580027 6553
160 no plan
161 2030953633 38383
162 no plan
163 919308548 1040261
164 no plan
165 1084237935 1011853
166 no plan
167 no plan
168 no plan
169 no plan
170 3465025822 5890
171 no plan
172 2302382623 39556
173 no plan
174 no plan
175 no plan
176 no plan
177 no plan
178 2962965755 38824
179 505761523 1023969
180 186693144 1053924
END

check_races 99 <<END
221 1769393501 5965
222 no plan
223 no plan
224 no plan
225 no plan
226 3157174729 5833
227 2470629132 38136
228 1172744887 37016
229 2339128838 416777
230 no plan
231 no plan
232 3733113125 38286
233 no plan
234 823250271 409424
235 2471000938 1006952
236 1804488557 1024575
237 1868731081 6412
238 3035952433 6865
239 no plan
240 no plan
END
