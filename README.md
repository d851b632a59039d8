# solarplan
Plans a solar car's speed over a long road. From the car, the road and the morning's forecast, it prints the speed card that finishes earliest without breaking a speed limit or dipping below the battery's reserve.

    stet build -o tmp/solarplan
    tmp/solarplan plan example/car.txt example/road.txt example/today.txt > tmp/card.txt
    tmp/solarplan replay tmp/card.txt example/car.txt example/road.txt example/today.txt

    leg         km  limit  km/h  seconds        time      Wh   joules  note
    start    0.000      -     -        -  1/08:00:00  2000.0  7200000
    drive    6.000     60  60.0      360  1/08:06:00  1987.5  7155000  Harbor Town
    drive   46.000    110  78.3     1839  1/08:36:39  1650.3  5941260
    drive   58.000     90  78.5      550  1/08:45:49  1264.4  4551960  the pass
    drive   73.000     80  80.0      675  1/08:57:04  1415.3  5095335  the descent
    drive  128.000    110  78.6     2516  1/09:39:00  1161.8  4182631
    stop   128.000      -     -     1800  1/10:09:00  1402.7  5049871  Wells control stop
    drive  188.000    130  78.5     2750  1/10:54:50   811.4  2921371
    drive  248.000    130  78.1     2763  1/11:40:53   433.7  1561474
    drive  252.000     50  50.0      288  1/11:45:41   477.1  1717858  Salt Creek
    drive  322.000    130  77.9     3232  1/12:39:33   300.3  1081154
    drive  330.000     60  60.0      480  1/12:47:33   351.5  1265474  the finish
    # Finish at 1/12:47:33 with 351.5 Wh.

**The reserve is kept by following `seconds` and `time`.** `km/h` is only a guide. It's rounded down, so a car that's driven by it falls behind the card and meets other sunshine, and over days that can take the battery below the reserve. Plan again each morning, with the real `charge` and `start_km`.

Each line has the place, time and battery level at the **end** of its leg. `seconds` and `joules` are exact, and `km/h` and `Wh` are rounded down. `replay` follows a card's seconds, and checks that the rest of the card comes out the same.

`plan` uses every core when there's enough work to share, or at most N with `--threads N`. The exit code is 1 if there's no plan or the card doesn't replay, 2 for bad input, and 3 if the output couldn't be written.

"No plan" gives one of three reasons. It blames the speed limits if the fastest lawful drive, with its stops and whatever the battery, misses the deadline even with `tick 1`. It says that the tick is too long if that drive only misses it on your grid. Otherwise it blames the battery.

## Input
The files are read in order as if they were one, so split them as you like. `#` begins a comment. A time is `08:30` or `08:30:15`, or `2/08:30` on day 2, up to day 99.

| Line | Meaning |
|-|-|
| `mass KG` | The car with its driver |
| `drag_area M²`, `rolling_resistance N` | CdA and Crr |
| `motor_efficiency %`, `regen_efficiency %` | From the battery to the wheels, and back when braking |
| `electronics W` | Drawn while driving and at stops |
| `panel_area M²`, `panel_efficiency %` | The solar array |
| `battery WH`, `reserve WH`, `charge WH` | The capacity, the level never to go below, and the level at the start |
| `start TIME`, `deadline TIME` | When the plan begins, and the latest finish to consider |
| `min_speed KM/H` | The slowest that you'll drive. Where the limit or the grid allows nothing that fast, the car takes the fastest lawful speed |
| `road KM GRADE% LIMIT [NAME]` | The next segment. Its grade is negative downhill |
| `stop MINUTES [NAME]` | A required stop here. The plan may stay longer to charge, so `stop 0` marks a place where it may wait |
| `sun FROM TO W/M²` | Sunshine on the panels, in order of time. Any time that no line covers is dark |
| `heading DEGREES` | Optional. The compass direction of travel on the `road` lines after it, until the next `heading` |
| `wind FROM_KM TO_KM KM/H DEGREES` | Optional. The wind on that stretch, and the direction that it blows **from**, in order along the road. Any road that no line covers is calm |
| `crosswind KM/H LIMIT` | Optional. Where the crosswind is above KM/H, drive no faster than LIMIT. There may be several, in any order |
| `roadworks FROM_KM TO_KM LIMIT` | Optional. Drive no faster than LIMIT on any segment that this stretch reaches. There may be several, in order along the road |
| `hours OPEN CLOSE` | Optional. The racing hours of each day. Outside them the car parks wherever it is, switched off and charging, and the card says where |
| `start_km KM` | Optional. Where the car is now, for planning again on a later morning. A stop exactly there is still to be served, apart from `served` |
| `served MINUTES` | Optional. The time already served at the place where the plan starts: `start_km`, or km 0 without it |
| `tick SECONDS` | Optional, and 1 by default. The grid: every leg lasts a whole number of ticks |

**End every file with a line break,** or a line that you append is joined to its last one. To catch that, a segment's or a stop's name is bad input if one of its words is or ends in `road`, `roadworks` or `wind`, in lower case, and its next two words are both numbers, such as 50, 0.2 or -3. So "the finishroadworks 50 55 60" is refused, and "Ring road 2" and "Control stop 2" are good. Other joined lines, such as a `stop`, and any line that joins a comment, can go unnoticed.

**A stop is always in minutes.** It's bad input if the first word of its name is `h`, `hr`, `hrs`, `hour` or `hours`, in any mix of capitals, so write `stop 60` for `stop 1 hour`. `stop 30 min` and `stop 30 Hourglass Inn` are good. Both of these rules apply to `replay` too, and to lines behind `start_km`.

If night fell during a stop, give its place as `start_km` the next morning, and the minutes before the hours closed as `served`, rounded down to a tenth. They're taken off the stops exactly at that place, in their order, and what remains of each is rounded up to whole ticks. Anything left over is ignored. A stop that's fully served keeps its line on the card, and the plan may still wait there. `replay` needs the same `served` line. If it's above zero and there's no stop at that place, that's bad input.

A segment has one speed, so segments of about 1 to 10 km work best. On a much shorter one, a tick is a large step in speed.

## Wind
example/windy_road.txt is the same road with its headings, and the rules `crosswind 20 80` and `crosswind 35 60`. This is example/wind.txt:

    #    from  to   km/h  from
    wind   0   100  10    180
    wind 100   250  24    150
    wind 250   330  18.5   20

The card gets a `wind` column, with each segment's headwind in km/h. A tailwind is negative. From km 188 to 252 the road turns across the wind, so 130 becomes 80.

    tmp/solarplan plan example/car.txt example/windy_road.txt example/today.txt example/wind.txt

    leg         km  limit  km/h  seconds        time      Wh   joules   wind  note
    start    0.000      -     -        -  1/08:00:00  2000.0  7200000      -
    drive    6.000     60  60.0      360  1/08:06:00  1977.1  7117560    9.9  Harbor Town
    drive   46.000    110  72.6     1982  1/08:39:02  1618.1  5825296    9.9
    drive   58.000     90  74.2      582  1/08:48:44  1233.8  4441882    5.0  the pass
    drive   73.000     80  80.0      675  1/08:59:59  1375.2  4950832    5.0  the descent
    drive  128.000    110  69.3     2856  1/09:47:35  1044.3  3759669   20.8
    stop   128.000      -     -     1800  1/10:17:35  1231.7  4434299      -  Wells control stop
    drive  188.000    130  69.4     3111  1/11:09:26   502.3  1808615   20.8
    drive  248.000     80  78.1     2763  1/11:55:29   338.8  1219748   -4.1
    drive  252.000     50  50.0      288  1/12:00:17   384.4  1383908   -4.1  Salt Creek
    drive  322.000    130  84.9     2968  1/12:49:45   300.3  1081172  -18.5
    drive  330.000     60  60.0      480  1/12:57:45   371.7  1338452  -18.5  the finish
    # Finish at 1/12:57:45 with 371.7 Wh.

- Degrees are whole, from 0 to 360, and both ends mean north. Wind speeds are from 0 to 100, in tenths. Kilometers are as for `start_km`, and may lie behind the car or beyond the finish.
- Each `wind` line must end after it begins, and begin no earlier than the last one ends. If there's any, every `road` line needs a `heading` somewhere before it. With none, the card has no `wind` column, and `heading` and `crosswind` change nothing.
- The angle is the wind's direction less the heading. The headwind is the wind's speed × the angle's cosine, rounded up to a tenth, so −10.39 becomes −10.3. The crosswind is the speed × the sine, from either side. Both are exact: 40 km/h at 30° isn't above `crosswind 20`.
- A segment takes the greatest headwind and, separately, the greatest crosswind on any part of it that's still ahead of the car. Calm parts count as 0, and a stretch that only touches its end doesn't count. So cut a long segment where the wind changes.
- Its limit is the lowest of the road's own and those of the `crosswind` lines that apply, and roadworks may lower it further. The card lists that limit, the minimum speed gives way to it, and `replay` enforces it.
- Wind varies only with place, so give the forecast for when you expect to be there. It does nothing at a stop, or while the car is parked.
- `replay` needs the same lines, and checks the `wind` column too.

## Roadworks
Put the briefing's roadworks beside the forecast, and leave the road file as it is. This is example/roadworks.txt:

    #         from  to   limit
    roadworks  50   55   60
    roadworks 245  250   70

The first is on the pass, so all of that segment has a limit of 60. The second reaches two segments: 130 becomes 70, and Salt Creek keeps its 50.

    tmp/solarplan plan example/car.txt example/road.txt example/today.txt example/roadworks.txt

    leg         km  limit  km/h  seconds        time      Wh   joules  note
    start    0.000      -     -        -  1/08:00:00  2000.0  7200000
    drive    6.000     60  60.0      360  1/08:06:00  1987.5  7155000  Harbor Town
    drive   46.000    110  81.3     1771  1/08:35:31  1617.0  5821437
    drive   58.000     60  60.0      720  1/08:47:31  1290.8  4647117  the pass
    drive   73.000     80  80.0      675  1/08:58:46  1441.8  5190492  the descent
    drive  128.000    110  81.9     2416  1/09:39:02  1138.8  4099758
    stop   128.000      -     -     1800  1/10:09:02  1379.5  4966250  Wells control stop
    drive  188.000    130  81.3     2655  1/10:53:17   746.0  2685605
    drive  248.000     70  69.9     3086  1/11:44:43   529.3  1905711
    drive  252.000     50  50.0      288  1/11:49:31   572.8  2062095  Salt Creek
    drive  322.000    130  81.7     3081  1/12:40:52   300.6  1082337
    drive  330.000     60  60.0      480  1/12:48:52   351.8  1266657  the finish
    # Finish at 1/12:48:52 with 351.8 Wh.

- Kilometers are as for `wind`, and may lie behind the car or beyond the finish. LIMIT is whole, from 1 to 300 km/h, like any speed limit.
- Each `roadworks` line must end after it begins, and begin no earlier than the last one ends.
- A segment takes LIMIT over its whole length, if any part of it that's still ahead of the car is in the stretch. So cut a long segment where the roadworks begin and end. A stretch that only touches its end doesn't count, and of several, the lowest LIMIT holds.
- **Roadworks never raise a limit.** Where the road's own limit or a crosswind limit is lower than LIMIT, that one stays.
- The card lists the limit, the minimum speed gives way to it, and `replay`, given the same lines, enforces it.
- Roadworks need no `heading`, add no column or note to the card, and do nothing to a stop.

## How it plans
At speed v the wheels need `(mass × 9.81 × (Crr + grade) + ½ × 1.2 × CdA × a²) × v` watts. The air speed a is v plus the headwind, or 0 if that's negative, so a tailwind never pushes the car. Each second, the battery gains the sun's watts and loses the car's, both rounded to whole watts against the car, and what doesn't fit is lost. Changing speed is free.

For each leg in turn, it finds the most charge obtainable at each tick at which the leg could end, 64 ticks at a time in vector lanes. Where a leg can take many different times, most are ruled out a group at a time (src/arrivals.stet). A wide layer is nearly a line over thousands of ticks, which leaves a shortlist of two or three of those times (src/shortlist.stet), unless the battery meets a limit on the way (src/strip.stet). At a stop, the best way to have waited is a running minimum (src/stays.stet). Threads share out the ticks of a large layer. Only about √n of the n layers are saved, with those where the price below changes, and the walk back from the finish works out what it needs of the others again.

The table ends at the deadline, or sooner if the forecast does. Waiting gains nothing once the sun is gone, so the best plan finishes by then plus the time that the road takes at the minimum speed.

Nearly all of that table can't hold the best plan, and is left out:
1. It guesses a price in joules for a second, all along the road (src/prices.stet). A state's cost is the energy that it has spent, plus the price of its time.
2. It keeps the states whose cost is under a limit, a little above the cheapest. The limit moves so that a state that's over it can't lead to one that's under it (src/bound.stet).
3. If a state that was left out might have finished sooner, it starts again with a higher limit, and in the end with none. But first, if no state reached the finish, it tries the road where they ran out with a full battery at every tick. If that fails too, there's no plan.

So a poor guess costs time, and the card is still the one that the whole table gives.

## How long it takes
All of these times are for 3,000 km on a grid of one second, on four cores. The first are for fair weather and a full battery, over forecasts for every 1 to 15 minutes and minimum speeds of 5 to 30 km/h. `bench/load.sh tmp/solarplan` measures them.

| Segments | Time | Memory |
|-|-|-|
| 0.1 to 0.3 km | 8 to 17 ms | 4 MB |
| 1 to 10 km | 2 to 6 ms | 3 MB |
| 10 to 70 km | 2 to 5 ms | 3 MB |

The guess is poor where the car would rather wait than keep to its minimum speed, as on an overcast day with little charge, or when it has to drive through the night. Then much of the table is filled. A week with two overcast days, from 900 Wh and with 15,000 segments, takes about 1.3 s and 30 MB.

`bench/weather.sh tmp/solarplan` times 400 races that are drawn in bad weather, with batteries of 500 to 20,000 Wh, any starting charge, hills and minimum speeds of 5 to 30 km/h. With `99` after it, their forecasts are of 99 days. Most take under 0.1 s, and the first three rows are the worst of those 800. The others are the worst of about 150 that were drawn or built to be slow, with up to 30,000 segments of 0.1 km.

| Race | Time | Memory |
|-|-|-|
| With `hours`, and 8 days of forecast | 6 s | 0.1 GB |
| With `hours`, and a longer forecast | 6 s | 0.4 GB |
| Driven through the night | 17 s | 0.5 GB |
| The same, with 30,000 segments and three weeks of forecast | 27 s | 0.9 GB |
| With `hours`, and a place to wait after each of 30,000 segments | 9 s | 0.1 GB |
| Driven through the night, with a place to wait after each of 15,000 segments | 30 s | 1.3 GB |
| The same, with 30,000 segments | 35 s | 1.7 GB |
| Any of those with `min_speed 1` | **55 s** | 1.7 GB |

Those are the worst that were found, and not limits. They're from a processor with AVX-512, and vary by about 15% from run to run. They were measured before wide layers had shortlists, and the slow ones that were timed again take half as long or less. One thread takes up to four times as long as four. A longer `tick` is much quicker.

Wind takes about as long. In fair weather, 15,000 segments take 25 to 70 ms. Of 315 races that were drawn in bad weather and wind (test/add_wind.awk), the worst took 6 s with `hours` and a deadline within eight days, and 14 s otherwise. These were built to be slow, and are driven through the night. They were timed on a machine that's about 1.4 times slower than the one above, also before the shortlists. Races like them now take 8 to 20 s.

| Race | Time | Memory |
|-|-|-|
| 30,000 segments, in a headwind of 55 km/h that makes it last 15 days | 40 to 50 s | 0.7 GB |
| A place to wait after each of 30,000 segments, with `min_speed 1`, in calm air or a headwind | **53 to 58 s** | 0.5 GB |
| The same in a tailwind of 15 to 100 km/h | **63 to 69 s** | 0.5 GB |

The slowest races are those in which the electronics take much of the sun, so that the car crawls for weeks. These have electronics of 60 to 115 W, and `slow/crawling_races.sh tmp/solarplan` times them.

| Race | Time | Memory |
|-|-|-|
| An overcast week with `hours`, 30,000 segments and `min_speed 1` | 5 to 6 s | 0.1 GB |
| Two weeks through the night, with 30,000 segments and `min_speed 1` | 11 s | 0.6 GB |
| Three weeks, with 549 segments and `min_speed 1` | 17 s | 0.2 GB |
| Three weeks, with 30,000 segments and no plan, at `min_speed 1` or 5 | 18 to 29 s | 0.8 GB |
| The worst of 20 that are drawn, which has segments of 10 to 70 km | 37 s | 0.2 GB |

**Two kinds of race are known to be late.** An overcast week with `hours` and `min_speed 1` can take 10 to 16 s, and not a few, mostly with a battery of 1,000 Wh or less. And one with segments of 10 to 70 km, `min_speed 2` and a forecast of 99 days took 67 s to say "no plan".

A race with roadworks takes as long as it would with those limits in its road file. Of 320 that were drawn in bad weather, with up to 160,000 lines of them (test/draw_roadworks.awk), the worst took 9 s.

The time grows with the number of segments, and with how many days the plan takes. NOTES.md says which races have the minute. **With no `hours` and a place to wait after every segment, the minute only covers about 15,000 segments, at a minimum speed of 5 km/h or more.** The tables above go beyond that. A race beyond the limits still gets the right answer, but may get it late. One with 15,000 segments, 600 places to wait and 7% of the usual sun on every day finishes after ten weeks, and **took about 70 s** and 1.5 GB before the shortlists.

## What's proved, and what isn't
A plan is *sound* if each leg lasts a whole number of ticks, each segment is within its limit and keeps up the minimum speed where it can, each stop is served in full, the battery is at or above the reserve after every second, the deadline is met, and each level is exactly what the rule for each second gives (`is_sound` in src/replay.stet).

**Proved,** for every race as it was read, of any run that ends and doesn't panic:
- **No sound plan finishes sooner than the planner's,** or as soon with more charge. **It only says that there's no plan if there's no sound one.** That's proved of the code that really runs, with its threads and all of its shortcuts.
- "No plan" only blames the speed limits if every drive that keeps to them and serves the stops misses the deadline, with any tick.
- Following a plan gives its exact battery levels if it's sound, and refuses it if it isn't. It takes each second's sunshine from the forecast, and counts only the seconds within the hours as racing. The watts for driving are the formula above, after the motor's or the brakes' losses, rounded up, plus the electronics.
- If the `replay` command accepts a card, its `seconds` make a sound plan, and its `joules` are that plan's levels.
- The printed card has a line for the start and for each leg, in order, with that leg's numbers in their columns. It has a `wind` column just when the race has wind. If a leg keeps to its limit, so does the speed that's listed for it.
- Each segment gets the greatest headwind of any of its meters, and the lowest of the road's limit and those of the `crosswind` lines that apply on any of its meters. Wind changes nothing else about the road. At the same speed, a lesser headwind never takes more watts.
- Roadworks give each segment the lowest of the limit that it had and those of the stretches that reach into it, and change nothing else about the road. So they never raise a limit, and a car that keeps to each segment's limit is within LIMIT on every meter of a stretch.
- `served` only shortens the stops that come before the first segment ahead, in their order. It takes off all that was served, or all that they require if that's less, and never more.

The proof of the first point shows that the table never has less charge than a real plan does, except where it has left that plan out as too late. A plan that waits after the last sun is first replaced by one that doesn't, and is no worse (src/proofs/haste.stet). To follow it, start with `plan` in src/planner.stet, and then read `Layer.covers` and src/run.stet. The lemmas are in src/proofs/, and `stet doc FILE --code` prints a file without its proofs.

**Checked on every run:** that the planner's own plan is sound. Nothing proves that the table never has more charge than a real plan does, or that the walk back finds its way. So the plan is replayed before it's printed, and the program panics if the replay refuses it or differs by a joule or a second.

**Only tested:**
- Reading the input, which all of the proved points rely on. That includes refusing names that run into another line or begin with hours, turning W/m² into the panels' watts, finding the road that's still ahead from `start_km`, giving each segment its heading, and handing the wind, the roadworks and `served` to the proved code.
- That the `replay` command accepts every card that `plan` prints, splits a card into lines and words properly, and checks the columns other than `seconds` and `joules`.
- The card's heading, its notes and its last line, and passing its text to standard output.
- That the planner never does panic, and always ends. Each cell that's kept in a small race is compared with a model that goes a second at a time, and the cells from a shortlist with those from all of the paces.
- Which card it prints when several have the same finish and charge. Random races of up to 140 legs are compared with a plain version that fills the whole table. The cards of 28 races of 3,000 km are compared with checksums of those that the whole table gave, and the answers to over 60 more, in bad weather, with those of earlier planners.
- That the headwind and crosswind are rounded exactly, which is tried for every speed at every angle. And that a plan keeps above the reserve where the wind varies within a segment: small races are followed a second at a time, in the wind of each meter.
- That roadworks give the card that editing the limits by hand does. Small races are compared meter by meter, with `start_km` and wind, and test/roadworks.sh compares ten of 3,000 km.
- That the card is the same on any number of threads. test/threads.sh compares six races in bad weather, and counts the threads to see that they were used. test/many_waits.sh compares three with a place to wait after every segment, and test/wind.sh 18 in wind.
- Time and memory. The races of 3,000 km in test/ each have a minute, six overcast weeks have 20 s, and test/memory.sh gives seven races 16 MB, or about twice what they take. test/distant_deadline.sh checks that a deadline long after the forecast takes little more memory than a near one. `slow/night_races.sh tmp/solarplan` holds four races that are driven through the night to a minute and a gigabyte. The other scripts in slow/ give a minute each to 30 races with segments of 250 km or more (long_segments.sh), five with a place to wait after each of 15,000 segments (many_waits.sh), four in a steady wind (windy_races.sh), three with roadworks (roadworks.sh), and 60 at the largest sizes that the minute covers, half of them with those places (drawn_waits.sh). slow/crawling_races.sh gives a minute each to 26 races in which the car crawls, and 10 s to an overcast week. slow/late_races.sh checks the answers to 17 races that are beyond the minute's limit, however long they take. The scripts in slow/ aren't part of `stet test`. Those in test/ need the optimized build that `stet test --thorough --scripts` makes, and run out of time without `--thorough`.
- When "no plan" blames the tick or the battery, and that it blames the limits whenever they're too slow. Small races are compared with a model.
