# solarplan
solarplan is a command for a solar car team, which gets a new forecast each morning of a race and needs a plan within a minute. It reads the car, the road and the forecast, and prints a speed card. The card finishes as early as any can without breaking a speed limit, cutting a required stop short or dipping below the battery's reserve.

## Planning a race
Run these commands in this folder. They build the program, plan the race in example/, and print its card.

    stet build -o tmp/solarplan
    tmp/solarplan plan example/car.txt example/road.txt example/today.txt > tmp/card.txt
    cat tmp/card.txt

This is the card:

    leg         km  limit  km/h  seconds        time      Wh   joules  note
    start    0.000      -     -        -  1/08:00:00  2000.0  7200000
    drive    6.000     60  60.0      360  1/08:06:00  1987.5  7155000  Harbor Town
    drive   46.000    110  78.3     1839  1/08:36:39  1650.3  5941260
    drive   58.000     90  78.5      550  1/08:45:49  1264.4  4551960  the pass
    drive   73.000     80  80.0      675  1/08:57:04  1415.3  5095335  the descent
    drive  128.000    110  78.6     2516  1/09:39:00  1161.8  4182631
    stop   128.000      -     -     1800  1/10:09:00  1402.7  5049871  Wells control stop
    drive  188.000    130  78.5     2750  1/10:54:50   811.4  2921371
    drive  248.000    130  78.1     2763  1/11:40:53   433.7  1561474
    drive  252.000     50  50.0      288  1/11:45:41   477.1  1717858  Salt Creek
    drive  322.000    130  77.9     3232  1/12:39:33   300.3  1081154
    drive  330.000     60  60.0      480  1/12:47:33   351.5  1265474  the finish
    # Finish at 1/12:47:33 with 351.5 Wh.

**The reserve is kept by following `seconds` and `time`.** `km/h` is only a guide. It's rounded down, so a car that's driven by it falls behind the card and meets other sunshine, and over days that can take the battery below the reserve. Plan again each morning, with the real `charge` and `start_km`.

Each line has the place, time and battery level at the **end** of its leg, which is a segment of road or a stop. `seconds` and `joules` are exact, and `km/h` and `Wh` are rounded down.

To check a card, give it to `replay` with the same input. That follows the card's seconds, and checks that the rest of the card comes out the same. Here it prints "The card replays exactly. Finish at 1/12:47:33 with 351.5 Wh."

    tmp/solarplan replay tmp/card.txt example/car.txt example/road.txt example/today.txt

`plan` uses every core when there's enough work to share, or at most N with `--threads N`. The exit code is 1 if there's no plan or the card doesn't replay, 2 for bad input, and 3 if the output couldn't be written.

"No plan" gives one of three reasons. It blames the speed limits if the fastest lawful drive, with its stops and whatever the battery, misses the deadline even with `tick 1`. It says that the tick is too long if that drive only misses it on your grid. Otherwise it blames the battery.

## Input
The files are read in order as if they were one, so split them as you like. `#` begins a comment. A time is `08:30` or `08:30:15`, or `2/08:30` on day 2, up to day 99.

| Line | Meaning |
|-|-|
| `mass KG` | The car with its driver |
| `drag_area M²`, `rolling_resistance N` | CdA and Crr |
| `motor_efficiency %`, `regen_efficiency %` | From the battery to the wheels, and back when braking |
| `electronics W` | Drawn while driving and at stops |
| `panel_area M²`, `panel_efficiency %` | The solar array |
| `battery WH`, `reserve WH`, `charge WH` | The capacity, the level never to go below, and the level at the start |
| `start TIME`, `deadline TIME` | When the plan begins, and the latest finish to consider |
| `min_speed KM/H` | The slowest that you'll drive. Where the limit or the grid allows nothing that fast, the car takes the fastest lawful speed |
| `road KM GRADE% LIMIT [NAME]` | The next segment. Its grade is negative downhill |
| `stop MINUTES [NAME]` | A required stop here. The plan may stay longer to charge, so `stop 0` marks a place where it may wait |
| `sun FROM TO W/M²` | Sunshine on the panels, in order of time. Any time that no line covers is dark |
| `heading DEGREES` | Optional. The compass direction of travel on the `road` lines after it, until the next `heading` |
| `wind FROM_KM TO_KM KM/H DEGREES` | Optional. The wind on that stretch, and the direction that it blows **from**, in order along the road. Any road that no line covers is calm |
| `crosswind KM/H LIMIT` | Optional. Where the crosswind is above KM/H, drive no faster than LIMIT. There may be several, in any order |
| `roadworks FROM_KM TO_KM LIMIT` | Optional. Drive no faster than LIMIT on any segment that this stretch reaches. There may be several, in order along the road |
| `hours OPEN CLOSE` | Optional. The racing hours of each day. Outside them the car parks wherever it is, even partway through a segment or a stop. It's switched off and charging, and the card says where |
| `start_km KM` | Optional. Where the car is now, for planning again on a later morning. A stop exactly there is still to be served, apart from `served`, and any that's behind it is dropped |
| `served MINUTES` | Optional. The time already served at the place where the plan starts: `start_km`, or km 0 without it |
| `tick SECONDS` | Optional, and 1 by default. The grid: every leg lasts a whole number of ticks |

A segment has one speed, so segments of about 1 to 10 km work best. On a much shorter one, a tick is a large step in speed. The car waits only at a stop, or when it's parked for the night. Sunshine varies only with time, and wind only with place, so give the forecast for where and when you expect to be.

### Names
**End every file with a line break,** or a line that you append is joined to its last one. To catch that, a segment's or a stop's name is bad input if one of its words is or ends in `road`, `roadworks` or `wind`, in lower case, and its next two words are both numbers, such as 50, 0.2 or -3. So "the finishroadworks 50 55 60" is refused, and "Ring road 2" and "Control stop 2" are good. Other joined lines, such as a `stop`, and any line that joins a comment, can go unnoticed.

**A stop is always in minutes.** It's bad input if the first word of its name is `h`, `hr`, `hrs`, `hour` or `hours`, in any mix of capitals, so write `stop 60` for `stop 1 hour`. `stop 30 min` and `stop 30 Hourglass Inn` are good. Both of these rules apply to `replay` too, and to lines behind `start_km`.

### A stop that the night interrupts
If night fell during a stop, give its place as `start_km` the next morning, and the minutes before the hours closed as `served`, rounded down to a tenth. They're taken off the stops exactly at that place, in their order, and what remains of each is rounded up to whole ticks. Anything left over is ignored. A stop that's fully served keeps its line on the card, and the plan may still wait there. `replay` needs the same `served` line. If it's above zero and there's no stop at that place, that's bad input.

### Wind and roadworks
These commands plan the same road in a wind, and with roadworks. Their cards are example/windy_card.txt and example/roadworks_card.txt.

    tmp/solarplan plan example/car.txt example/windy_road.txt example/today.txt example/wind.txt
    tmp/solarplan plan example/car.txt example/road.txt example/today.txt example/roadworks.txt

These rules hold for both kinds of line:
- Each line must end after it begins, and begin no earlier than the last one of its kind ends. Its kilometers are as for `start_km`, and may lie behind the car or beyond the finish.
- A stretch counts for the whole of a segment if it reaches any part that's still ahead of the car, but not if it only touches its end. So cut a long segment where the wind changes, and where roadworks begin and end. Neither does anything at a stop, or while the car is parked.
- A segment's limit is the lowest of the road's own, those of the `crosswind` lines that apply, and those of the roadworks that reach it. So **roadworks never raise a limit.** The card lists that limit, the minimum speed gives way to it, and `replay` enforces it. Like any speed limit, LIMIT is whole, from 1 to 300 km/h.

These hold for wind alone:
- If there's any `wind` line, every `road` line needs a `heading` somewhere before it. The card then gets a `wind` column, which `replay` checks too. It has each segment's headwind in km/h, and a tailwind is negative. With no `wind` line, `heading` and `crosswind` change nothing.
- Degrees are whole, from 0 to 360, and both ends mean north. Wind speeds are from 0 to 100 km/h, in tenths.
- The angle is the wind's direction less the heading. The headwind is the wind's speed × the angle's cosine, rounded up to a tenth, so −10.39 becomes −10.3. The crosswind is the speed × the sine, from either side. Both are exact: 40 km/h at 30° isn't above `crosswind 20`.
- A segment takes the greatest headwind and, separately, the greatest crosswind on any part of it that's still ahead. Calm parts count as 0.

## How long it takes
**A race has the minute** if it's about 3,000 km in segments of 0.1 km or more, and is finished within a few weeks. That's on four cores, in any weather and wind, with or without `hours`. There are two exceptions:
- "No plan" only has the minute if the forecast is no longer than a few weeks.
- With a place to wait after every segment, the minute only covers a forecast of eight days. If there are no `hours` either, it only covers about 15,000 segments, at a minimum speed of 5 km/h or more.

Any other race still gets the right answer, but may get it late.

**A week's race with overcast days takes a few seconds at most,** whatever the battery and its charge, if it has `hours`, no more than a few dozen stops and a minimum speed of 5 km/h or more. Any other overcast week has the minute.

These races are all of 3,000 km, on a grid of one second. They were timed on four cores with AVX-512, where one run can take twice as long as another. One thread takes up to four times as long, and a longer `tick` is much quicker.

| Race | Time | Memory | Script |
|-|-|-|-|
| Fair weather, 15,000 segments | 0.01 s | 4 MB | bench/load.sh |
| An overcast week, 15,000 segments | 0.3 s | 20 MB | test/overcast_race.sh |
| An overcast week, 30,000 segments, `min_speed 1` | 5 s | 0.1 GB | slow/crawling_races.sh |
| No `hours`, 30,000 segments, a headwind of 55 km/h | 9 s | 0.8 GB | slow/windy_races.sh |
| No `hours`, a place to wait after each of 15,000 segments | 13 s | 0.5 GB | slow/many_waits.sh |
| Three weeks with no plan, 30,000 segments, `min_speed 1` | 20 s | 0.8 GB | slow/crawling_races.sh |
| The slowest in any script: segments of 10 to 70 km, `min_speed 1` | 30 s | 0.2 GB | slow/crawling_races.sh |

## How it plans
At speed v the wheels need `(mass × 9.81 × (Crr + grade) + ½ × 1.2 × CdA × a²) × v` watts. The air speed a is v plus the headwind, or 0 if that's negative, so a tailwind never pushes the car. Each second, the battery gains the sun's watts and loses the car's, both rounded to whole watts against the car, and what doesn't fit is lost. Changing speed is free.

For each leg in turn, the planner finds the most charge obtainable at each tick at which the leg could end. That's one layer of a table (src/layer.stet), and threads share out the ticks of a large one (src/filling.stet). Only a few of the layers are saved, and the walk back from the finish works out what it needs of the others again.

Nearly all of the table can't hold the best plan, and is left out:
1. The planner guesses a price in joules for a second, all along the road (src/prices.stet). A state's cost is the energy that it has spent, plus the price of its time.
2. It keeps the states whose cost is under a limit, a little above the cheapest. The limit moves so that a state that's over it can't lead to one that's under it (src/bound.stet).
3. If a state that was left out might have finished sooner, it starts again with a higher limit, and in the end with none (src/slack.stet).

So a poor guess costs time, and the card is still the one that the whole table gives. The guess is poor where the car would rather wait than keep to its minimum speed, as on an overcast day with little charge.

## What's proved, and what's only tested
A plan is *sound* if each leg lasts a whole number of ticks, each segment is within its limit and keeps up the minimum speed where it can, each stop is served in full, the battery is at or above the reserve after every second, the deadline is met, and each level is exactly what the rule for each second gives (`is_sound` in src/replay.stet).

**Proved,** for every race as it was read, of any run that ends and doesn't panic:
- **No sound plan finishes sooner than the planner's,** or as soon with more charge. **It only says that there's no plan if there's no sound one.** That's proved of the code that really runs, with its threads and all of the ways in which it saves work.
- "No plan" only blames the speed limits if every drive that keeps to them and serves the stops misses the deadline, with any tick.
- Following a plan gives its exact battery levels if it's sound, and refuses it if it isn't. It takes each second's sunshine from the forecast, and counts only the seconds within the hours as racing. The watts for driving are the formula above, after the motor's or the brakes' losses, rounded up, plus the electronics.
- If the `replay` command accepts a card, its `seconds` make a sound plan, and its `joules` are that plan's levels.
- The printed card has a line for the start and for each leg, in order, with that leg's numbers in their columns. It has a `wind` column just when the race has wind. If a leg keeps to its limit, so does the speed that's listed for it.
- Each segment gets the greatest headwind of any of its meters, and the lowest of the road's limit and those of the `crosswind` lines that apply on any of its meters. Wind changes nothing else about the road. At the same speed, a lesser headwind never takes more watts.
- Roadworks give each segment the lowest of the limit that it had and those of the stretches that reach into it, and change nothing else about the road. So they never raise a limit, and a car that keeps to each segment's limit is within LIMIT on every meter of a stretch.
- `served` only shortens the stops that come before the first segment ahead, in their order. It takes off all that was served, or all that they require if that's less, and never more.

To follow the proof of the first point, start with `plan` in src/planner.stet, and then read `Layer.covers` and src/run.stet. The lemmas are in src/proofs/, and `stet doc FILE --code` prints a file without its proofs.

**Checked on every run:** that the planner's own plan is sound. Nothing proves that the table never has more charge than a real plan does, or that the walk back finds its way. So the plan is replayed before it's printed, and the program panics if the replay refuses it or differs by a joule or a second.

**Only tested:**
- Reading the input is only tested, and all of the proved points rely on it. That includes the rules for names, turning W/m² into the panels' watts, finding the road that's still ahead from `start_km`, giving each segment its heading, and handing the wind, the roadworks and `served` to the proved code.
- Tests check that the `replay` command accepts the cards that `plan` prints, splits a card into lines and words properly, and checks the columns other than `seconds` and `joules`.
- Tests check the card's heading, its notes and its last line, and that its text reaches standard output.
- Nothing proves that the planner always ends, and never panics. Each cell that's kept in a small race is compared with a model that goes a second at a time.
- Nothing proves which card is printed when several have the same finish and charge, or that it's the same on any number of threads. Small races are compared with a plain version that fills the whole table, and races of 3,000 km with checksums of their cards.
- The rounding of the headwind and the crosswind is tried for every speed at every angle. To check the reserve where the wind varies within a segment, small races are followed a second at a time, in the wind of each meter.
- Tests check that roadworks give the card that editing the limits by hand does.
- A model checks when "no plan" blames the tick or the battery, and that it blames the limits whenever they're too slow.
- The scripts in test/ and slow/ check time and memory.

`stet prove --thorough` proves the claims, and `stet test --thorough --scripts` runs the tests and the scripts in test/, which run out of time without `--thorough`. Run each script in slow/ by itself, as in `slow/night_races.sh tmp/solarplan`. The scripts in bench/ take the program in the same way, and only time it.
