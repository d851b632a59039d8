# Reviews

## 2027-01-07, of 114fad5
Two bugs, both about time. No wrong card, wrong "no plan" or panic was found.

### Bugs
The times are for `stet build`'s program, alone on four cores with AVX-512. They varied up to twofold, so each is given as a range. On the same machine, the race in a headwind that README.md gives 40 to 50 s took 30 s.

**1. A race that has the minute takes four to five minutes.**

    sh test/draw_race.sh 3221 21 0.1-0.1 | sed -e '/^hours/d' \
      -e 's/^electronics.*/electronics 115/' -e 's/^min_speed.*/min_speed 1/' > tmp/race
    tmp/main plan tmp/race

- Right: a card, or "no plan", within a minute, by rule 7 of NOTES.md. It's 3,000 km in segments of 0.1 km, with a deadline of three weeks. It has only ten stops, so the limit for races with a place to wait after every segment doesn't apply.
- Seen: "no plan" after **250 to 318 s** in two runs. With `min_speed 5`, one run took 93 s.
- A race that has a plan is late too. With `14` days in place of `21`, and `electronics 100`, three runs took **74 to 158 s**. That card finishes at 13/13:14:17, and replays.

**2. An overcast week with `hours` takes more than "a few seconds at most".** This one is minor.

    sh test/draw_race.sh 1557 8 0.1-0.1 | sed -e 's/^hours.*/hours 05:00 21:00/' \
      -e 's/^electronics.*/electronics 60/' -e 's/^min_speed.*/min_speed 1/' > tmp/race
    tmp/main plan tmp/race

- Right: a few seconds, which NOTES.md promises for a week's race with `hours` and no more than a few dozen stops. This one has ten, and finishes on day 7.
- Seen: **16 to 20 s** in three runs.

### For the owner to decide
Each of these was seen, and agrees with README.md, but could hurt a user.
- `stop 1 hour` is a stop of one minute that's named "hour". The card lists 60 seconds, with no warning.
- A forecast that ends before the finish gets no warning, and the rest counts as dark. Without the last two lines of example/today.txt, the example finishes at 14:11:34 in place of 12:47:33.
- A file of only `road` and `stop` lines that's named twice makes the race twice as long. A road file that's cut short is accepted if its last line can still be read: `road 8 0 6` gave the finish a limit of 6 km/h.
- Roadworks never raise a limit, which departs from the ticket's words, and is the open question in NOTES.md. Under `roadworks 248 252 60`, Salt Creek keeps its 50. Here it's the other reading that would do harm.

### What was tried
- 2,145 small random races against a model that was written for this review, and goes a second at a time. They mixed roadworks, wind, crosswind limits, `start_km`, `served`, nights and ticks, with stretches that end on a segment's end or a meter from it. Every finish, limit, headwind, level and reason for "no plan" agreed, and all 1,305 cards replayed.
- About 168,000 races with numbers up to the ends of their ranges. None panicked. Twelve took over 20 s on one thread, and at most 42 s on four.
- About 820 races of 3,000 km in bad weather, with various `hours`, electronics, minimum speeds, wind, roadworks and places to wait. The 801 that were drawn at random all met the minute, and bug 1 came from varying the slowest. Fifteen gave the same card on 1, 3 and 4 threads.
- Odd numbers and names, byte-order marks, text that isn't UTF-8, malformed roadworks, a card that's cut short or replayed with other roadworks, a link, a full disk, and piping `plan` into `replay`.

### What README.md calls proved
Each point was read against its claims. "The replay accepts every sound plan" holds for the function that follows a plan, but a `replay` command that refused every card would meet its claims. README.md now says that it's only tested that the command accepts the cards that `plan` prints, and that it checks the columns other than `seconds` and `joules`. It also says that no claim covers giving each segment its heading, or handing the wind, the roadworks and `served` to the proved code.

## 2027-01-07, a second review, of 72dcfc1
The code is the same as above, so this looked elsewhere: at other cars, coarser roads and ticks, and what a team does with a card. Two bugs: more races that miss the minute, and a false reason for "no plan". No wrong card, wrong "no plan" or panic was found.

### Bugs
The times are for `stet build`'s program, alone on four cores with AVX-512, in two runs each.

**1. A road of only 549 segments takes nearly three minutes.** This widens bug 1 above, which had 30,000.

    sh test/draw_race.sh 3221 21 1-10 |
      sed -e 's/^electronics.*/electronics 115/' -e 's/^min_speed.*/min_speed 1/' > tmp/race
    tmp/main plan tmp/race

- Right: a card within a minute, by rule 7 of NOTES.md. It's 3,000 km in three weeks, with ten stops, in the segments of 1 to 10 km that README.md recommends.
- Seen: **171 and 172 s**. The card finishes at 21/14:13:07, and replays. With `min_speed 5`, one run took 24 s.

Two more kinds of race that have the minute miss it narrowly, so a faster machine may not show them. The first has `hours`, and said "no plan" after **63 and 68 s**. The second has `min_speed 5` and a place to wait after every tenth segment, and gave its card after **66 and 73 s**.

    { echo hours 07:00 19:00; sh test/draw_race.sh 3221 21 0.1-0.1; } | sed -e 's/^mass.*/mass 650/' \
      -e 's/^electronics.*/electronics 115/' -e 's/^min_speed.*/min_speed 1/' > tmp/race

    sh test/draw_race.sh 3221 21 0.1-0.1 | sed -e 's/^mass.*/mass 700/' \
      -e 's/^electronics.*/electronics 50/' | awk '1; /^road/ && ++n%10==0 {print "stop 0"}' > tmp/race

**2. "No plan" blames the speed limits when the `tick` is at fault.** This one is minor.

    { cat example/car.txt; echo tick 20; awk -v shortest=0.1 -v longest=0.3 -v minutes=15 \
      -v min_speed=30 -v seed=1 -f test/rolling_race.awk; } > tmp/race
    tmp/main plan tmp/race

- Right: "no plan", since there's none on this grid, with a reason that's true. At the speed limits, this road and its stops take 34.5 of the 72 racing hours. With `tick 1`, the car finishes two days before the deadline.
- Seen: "even at the speed limits, the finish is after the deadline". Nothing points to the tick, which README.md suggests lengthening for a quicker answer.

### For the owner to decide
Each of these was seen, and could hurt a user.
- **Driving at the card's `km/h`, and not by its `seconds`, can go well below the reserve.** README.md says that `km/h` is rounded down, but not that rule 2 depends on the seconds. The car falls behind the card, and meets other sunshine. In a model, 100 cards for 3,000 km in bad weather all kept the reserve of 300 Wh by their seconds. By their speeds, with each stop as long as listed, 56 went below it, 34 by over 10 Wh, and the worst to 149 Wh. The card for `sh test/draw_race.sh 13 8 1-10` falls to 210 Wh. With its speeds turned into the nearest whole seconds, `replay` finds a dip too, of 10 to 20 Wh.
- If night falls during a stop at the finish line, README.md's way to plan the next morning fails. The example with a last `stop 30`, `start_km 330` and `served 10` gives "start_km leaves no road to drive".
- A `start_km` that's a meter past a required stop drops it with no warning. In the example, `start_km 128.001` loses the Wells control stop.
- A name swallows a line that's joined to it. If example/road.txt lacks its last line break and `roadworks 50 55 60` is appended, the last segment is named "the finishroadworks 50 55 60", and the card takes the pass at 78.5 km/h.

### What was tried
- About 3,800 races of 3,000 km and 45,000 of 5 to 700 km, with cars of 180 to 800 kg, batteries of 100 to 60,000 Wh, steep hills, mixed segment lengths, flickering sun, wind and places to wait. None panicked. About 1,500 more came from searching for slow ones. The most memory that any race took was 2.2 GB.
- About 7,000 races of 20 to 600 km against the planner from before it was made faster (2ec17a9), on one to four threads, with ticks of up to 60 s and odd `hours`. Every card and every reason for "no plan" was the same, as rule 5 asks. Eight slow races of 3,000 km gave the same card on one thread and three.
- All 3,953 cards from that comparison replayed. Each stayed the same with the deadline at its finish, and became "no plan" with it a second sooner. The "parked at" notes of 2,036 legs agreed with a model.
- Control characters and `#` in names, numbers such as `60.` and `-0`, `--threads` from -1 to 2⁶³, four threads on one core, a folder or `-` as a file, and a closed standard output.

What README.md calls proved wasn't checked again, as the issue asked.
