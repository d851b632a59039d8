#!/bin/sh
# Draws 60 races in bad weather, and checks that each is answered within the minute that the team
# has. The checksums are of the cards and messages that earlier, slower planners printed.
set -eu
here=$(dirname "$0")

# Reads seeds and checksums. It may be given how many days the forecast and the deadline go on for.
check_races() {
  while read -r seed checksum; do
    sh "$here/draw_race.sh" "$seed" "$@" > race
    code=0
    timeout 60 "$PROGRAM" plan race > answer 2>&1 || code=$?
    [ "$code" != 124 ] || { echo "race $seed has no answer in a minute"; exit 1; }
    [ "$(cksum < answer)" = "$checksum" ] || { echo "race $seed has a different answer"; exit 1; }
  done
}

check_races <<END
141 2250052442 1022042
142 2972931227 1009039
143 1716092788 6065
144 3267746087 37024
145 3513901160 39549
146 177630951 100
147 363878256 1009643
148 239418283 5965
149 177630951 100
150 3463689954 410229
151 2699326854 403465
152 2450156969 1021945
153 177630951 100
154 3380020500 6337
155 2467881781 6241
156 1837354514 37328
157 177630951 100
158 177630951 100
159 271580027 6553
160 177630951 100
161 2030953633 38383
162 177630951 100
163 919308548 1040261
164 177630951 100
165 1084237935 1011853
166 177630951 100
167 177630951 100
168 177630951 100
169 177630951 100
170 3465025822 5890
171 177630951 100
172 2302382623 39556
173 177630951 100
174 177630951 100
175 177630951 100
176 177630951 100
177 177630951 100
178 2962965755 38824
179 505761523 1023969
180 186693144 1053924
END

check_races 99 <<END
221 1769393501 5965
222 177630951 100
223 177630951 100
224 177630951 100
225 177630951 100
226 3157174729 5833
227 2470629132 38136
228 1172744887 37016
229 2339128838 416777
230 177630951 100
231 177630951 100
232 3733113125 38286
233 177630951 100
234 823250271 409424
235 2471000938 1006952
236 1804488557 1024575
237 1868731081 6412
238 3035952433 6865
239 177630951 100
240 177630951 100
END
