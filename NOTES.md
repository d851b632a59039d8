# Notes

## Rules that must always hold
1. The card never tells me to drive faster than the road's limit, my crosswind limit or the limit of any roadworks that I drive through.
2. If I follow the card, the battery is never below the reserve, not even for a second in the middle of a segment. Following it means taking each leg's `seconds`, at one speed, and so ending it at its `time`. Driving at the rounded `km/h` doesn't count. The card never counts on kinder wind than my forecast gives, on any part of the road.
3. The card never skips a required stop or cuts one short. The time that I've already served and the time on the card together cover every required stop in full.
4. In any wind and with any roadworks, no plan on my grid finishes sooner, and I'm only told that there's no plan if there is none.
5. I get the same card on any number of threads. Without `served`, `wind` or `roadworks`, it's the same one as before the planner was made faster.
6. Replaying the card gives every listed battery level, to the joule.
7. In any weather and any wind, I have my plan, or am told that there is none, within a minute, for a race of the size that's given below. It fits in a laptop's memory.
8. "No plan" only blames the speed limits if they'd be too slow with `tick 1` too.

## Other rules
- Changing speed is free. The car holds one speed over a segment.
- The car waits only at a stop, which it may leave later than it has to. Elsewhere it keeps to the team's minimum speed. "Earliest" means among those plans.
- Outside the racing hours the car parks wherever it is, even partway through a segment or a stop, and does the rest in the morning.
- Sunshine varies only with time, and wind only with place. The team gives the forecast for where and when it expects to be.
- A segment takes the greatest headwind and, separately, the greatest crosswind on any part of it that's still ahead. Calm parts count as 0.
- The KM/H of a `crosswind` line is a wind speed, from 0 to 100 in tenths. Two lines may give the same one, and then the lower limit holds.
- Any `wind` line gives the card its `wind` column and makes `heading` required, even if its speed is 0 or it's nowhere on the road ahead. A `road` line behind `start_km` needs a heading too, and a `stop` doesn't.
- With no `wind` line, `heading` and `crosswind` change nothing, but one that's malformed or out of range is still refused.
- A segment's limit is the lowest of its own, its crosswind limit and those of the `roadworks` stretches that reach any part of it that's still ahead. Touching its end doesn't count.
- `roadworks` lines have to be in order across all of the files, even those that lie behind the car or beyond the finish. They may overlap `wind` lines.
- The minute covers about 3,000 km in segments of 0.1 km or more, finished within a few weeks, on four cores, with or without `hours`. With a place to wait after every segment, it need only cover a forecast of eight days, and if there are no `hours` either, about 15,000 segments at a minimum speed of 5 km/h or more. "No plan" has the minute if the forecast is no longer than a few weeks. Any other race still gets the right answer, but may get it late.
- A week's race with overcast days takes a few seconds at most, whatever the battery and its starting charge, if it has `hours`, no more than a few dozen stops and a minimum speed of 5 km/h or more. Any other has the minute.
- Of the plans that finish earliest, the card is one with the most charge left. The same input always gives the same card.
- What remains of a stop after `served` is rounded up to whole ticks, and the night doesn't count toward it.
- `served` gives the card that I'd get by shortening the `stop` lines at the start by hand, in their order. What's left over never counts toward a stop further on.
- A leg that ends just as the racing hours close is listed at that time, and the night belongs to the next leg.
- A number that's out of range, or has too many decimal places, is refused with its range, and never rounded. The ranges keep the integer arithmetic exact, and are far beyond any solar car's.
- A line of the input or of a card may end with LF, CR LF, CR or any of Unicode's other line breaks.
- In the rule for a name that runs into another line, a number is anything that's written as one, in range or not, such as `+1`, `.5` or `1e3`.
- When "no plan" says that the tick is too long, a shorter one leaves enough time, but the battery may still fall short.
- Input with no `sun` line is refused, since the forecast was probably left out. So is a starting charge below the reserve.
- `replay` ignores spacing and comments, but every word on a card's other lines has to match, including the notes.
