# Notes

## Open questions
- **Does the minute have to cover a race with no `hours` that may wait after every segment?** It's taken to, and the planner doesn't meet it. `sh test/draw_race.sh 5187 | sed '/^road/a stop 0'` finishes on day 7, and takes 162 s. It's the next question's race with 15,000 places to wait, each of which is worked out a tick at a time on one thread. With `hours`, the worst of 97 such races took 31 s.
- **Does "a few seconds" for an overcast week cover a race with no `hours`?** It's taken to, and the planner doesn't meet it. About one in seven of the drawn races that are driven through the night take over 5 s, and `sh test/draw_race.sh 5187` takes 16 to 21 s. With only their control stops, they're within rule 7's minute. The guessed prices are poor for them, so billions of cells are filled, and mending that is a job of tuning.
- **How long a race does the minute have to cover?** The input allows 99 days and any number of segments. It's taken to mean 3,000 km in segments of 0.1 km or more, finished within a few weeks, on four cores. A larger race still gets the right answer, but may get it late. README.md has the times.
- **Should planning again remember a stop that's been served?** It doesn't. If the car is parked at a stop overnight, with some or all of it served, `start_km` there serves the whole stop again, so the card finishes later than it has to. The team has to shorten or remove that `stop` line. The alternative is a line that says how much has been served.

## Rules that must always hold
1. The card never tells me to drive faster than a speed limit.
2. If I follow the card, the battery is never below the reserve, not even for a second in the middle of a segment.
3. The card never skips a required stop or cuts one short.
4. No plan on my grid finishes sooner, and I'm only told that there's no plan if there is none.
5. I get the same card on any number of threads, and the same one as before the planner was made faster.
6. Replaying the card gives every listed battery level, to the joule.
7. In any weather, I have my plan, or am told that there is none, within a minute. It fits in a laptop's memory.

## Other rules
- Changing speed is free, and there's no wind. The car holds one speed over a segment.
- The car waits only at a stop, which it may leave later than it has to. Elsewhere it keeps to the team's minimum speed. "Earliest" means among those plans.
- Outside the racing hours the car parks wherever it is, even partway through a segment or a stop, and does the rest in the morning.
- Sunshine varies only with time. The team gives the forecast for where it expects to be.
- A week's race with overcast days takes a few seconds at most, whatever the battery and its starting charge.
- Of the plans that finish earliest, the card is one with the most charge left. The same input always gives the same card.
- A stop's length is rounded up to whole ticks, and the night doesn't count toward it.
- A leg that ends just as the racing hours close is listed at that time, and the night belongs to the next leg.
- A number that's out of range, or has too many decimal places, is refused with its range, and never rounded. The ranges keep the integer arithmetic exact, and are far beyond any solar car's.
- A line of the input or of a card may end with LF, CR LF, CR or any of Unicode's other line breaks.
- Input with no `sun` line is refused, since the forecast was probably left out. So is a starting charge below the reserve.
- `replay` ignores spacing and comments, but every word on a card's other lines has to match, including the notes.
