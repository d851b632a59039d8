# Reviews

## 2027-01-07, of 114fad5
Two bugs, both about time. No wrong card, wrong "no plan" or panic was found.

### Bugs
The times are for `stet build`'s program, alone on four cores with AVX-512. They varied up to twofold, so each is given as a range. On the same machine, the race in a headwind that README.md gives 40 to 50 s took 30 s.

**1. A race that has the minute takes four to five minutes.**

    sh test/draw_race.sh 3221 21 0.1-0.1 | sed -e '/^hours/d' \
      -e 's/^electronics.*/electronics 115/' -e 's/^min_speed.*/min_speed 1/' > tmp/race
    tmp/main plan tmp/race

- Right: a card, or "no plan", within a minute, by rule 7 of NOTES.md. It's 3,000 km in segments of 0.1 km, with a deadline of three weeks. It has only ten stops, so the limit for races with a place to wait after every segment doesn't apply.
- Seen: "no plan" after **250 to 318 s** in two runs. With `min_speed 5`, one run took 93 s.
- A race that has a plan is late too. With `14` days in place of `21`, and `electronics 100`, three runs took **74 to 158 s**. That card finishes at 13/13:14:17, and replays.

**2. An overcast week with `hours` takes more than "a few seconds at most".** This one is minor.

    sh test/draw_race.sh 1557 8 0.1-0.1 | sed -e 's/^hours.*/hours 05:00 21:00/' \
      -e 's/^electronics.*/electronics 60/' -e 's/^min_speed.*/min_speed 1/' > tmp/race
    tmp/main plan tmp/race

- Right: a few seconds, which NOTES.md promises for a week's race with `hours` and no more than a few dozen stops. This one has ten, and finishes on day 7.
- Seen: **16 to 20 s** in three runs.

### For the owner to decide
Each of these was seen, and agrees with README.md, but could hurt a user.
- `stop 1 hour` is a stop of one minute that's named "hour". The card lists 60 seconds, with no warning.
- A forecast that ends before the finish gets no warning, and the rest counts as dark. Without the last two lines of example/today.txt, the example finishes at 14:11:34 in place of 12:47:33.
- A file of only `road` and `stop` lines that's named twice makes the race twice as long. A road file that's cut short is accepted if its last line can still be read: `road 8 0 6` gave the finish a limit of 6 km/h.
- Roadworks never raise a limit, which departs from the ticket's words, and is the open question in NOTES.md. Under `roadworks 248 252 60`, Salt Creek keeps its 50. Here it's the other reading that would do harm.

### What was tried
- 2,145 small random races against a model that was written for this review, and goes a second at a time. They mixed roadworks, wind, crosswind limits, `start_km`, `served`, nights and ticks, with stretches that end on a segment's end or a meter from it. Every finish, limit, headwind, level and reason for "no plan" agreed, and all 1,305 cards replayed.
- About 168,000 races with numbers up to the ends of their ranges. None panicked. Twelve took over 20 s on one thread, and at most 42 s on four.
- About 820 races of 3,000 km in bad weather, with various `hours`, electronics, minimum speeds, wind, roadworks and places to wait. The 801 that were drawn at random all met the minute, and bug 1 came from varying the slowest. Fifteen gave the same card on 1, 3 and 4 threads.
- Odd numbers and names, byte-order marks, text that isn't UTF-8, malformed roadworks, a card that's cut short or replayed with other roadworks, a link, a full disk, and piping `plan` into `replay`.

### What README.md calls proved
Each point was read against its claims. "The replay accepts every sound plan" holds for the function that follows a plan, but a `replay` command that refused every card would meet its claims. README.md now says that it's only tested that the command accepts the cards that `plan` prints, and that it checks the columns other than `seconds` and `joules`. It also says that no claim covers giving each segment its heading, or handing the wind, the roadworks and `served` to the proved code.
