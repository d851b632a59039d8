# Notes

## Rules that must always hold
1. The card never tells me to drive faster than the road's limit, my crosswind limit or the limit of any roadworks that I drive through.
2. If I follow the card, the battery is never below the reserve, not even for a second in the middle of a segment. Following it means taking each leg's `seconds`, at one speed, and so ending it at its `time`. Driving at the rounded `km/h` doesn't count. The card never counts on kinder wind than my forecast gives, on any part of the road.
3. The card never skips a required stop or cuts one short. The time that I've already served and the time on the card together cover every required stop in full.
4. No plan on my grid finishes sooner, or as soon with more charge, and I'm only told that there's no plan if there is none. That's among the plans that keep to my minimum speed and wait only at stops.
5. The same input always gives me the same card, on any number of threads.
6. Replaying the card gives every listed battery level, to the joule.
7. I have my plan, or am told that there is none, within a minute, for the races that README.md gives the minute. It fits in a laptop's memory.
8. "No plan" only blames the speed limits if they'd be too slow with `tick 1` too.

## Other rules
- The night doesn't count toward a stop.
- A leg that ends just as the racing hours close is listed at that time, and the night belongs to the next leg.
- When "no plan" says that the tick is too long, a shorter one leaves enough time, but the battery may still fall short.
- A `wind` line counts as wind even if its speed is 0 or it's nowhere on the road ahead. A `road` line behind `start_km` then needs a heading too, and a `stop` doesn't.
- Two `crosswind` lines may give the same wind speed, and then the lower limit holds.
- `roadworks` lines may overlap `wind` lines. They need no `heading`, and add no column or note to the card.
- A number that's out of range, or has too many decimal places, is refused with its range, and never rounded. A malformed line is refused even if it would have changed nothing.
- Input with no `sun` line is refused, since the forecast was probably left out. So is a starting charge below the reserve, and a `start_km` that leaves no road to drive, even if there's a stop at the finish.
- A line of the input or of a card may end with LF, CR LF, CR or any of Unicode's other line breaks.
- In the rule for a name that runs into another line, a number is anything that's written as one, in range or not, such as `+1`, `.5` or `1e3`.
- `replay` ignores spacing and comments, but every word on a card's other lines has to match, including the notes.
