# Notes

## Open questions
SPEC.md is a short brief, so these were decided without the owner.

- **Does a change of speed cost energy?** Not here. The table's state is a time and a charge, as the spec has it, so the car holds one speed over a segment and changes it for free. Wind isn't modeled either.
- **May the car wait to charge?** Only at a stop, which it may leave later than it has to. Elsewhere it keeps to a minimum speed that the team chooses. "Earliest" means among those plans.
- **Is the night a required stop?** It's taken to be one. Outside the racing hours the car parks wherever it is, even partway through a segment or a stop, and does the rest in the morning.
- **Does sunshine vary along the road?** Only with time. The team gives the forecast for where it expects to be.

## Rules that must always hold
1. The card never tells me to drive faster than a speed limit.
2. If I follow the card, the battery is never below the reserve, not even for a second in the middle of a segment.
3. The card never skips a required stop or cuts one short.
4. No plan on my grid finishes sooner, and I'm only told that there's no plan if there is none.
5. I get the same card on any number of threads.
6. Replaying the card gives every listed battery level, to the joule.
7. I have my plan within a minute, and it fits in a laptop's memory.

## Other rules
- Of the plans that finish earliest, the card is one with the most charge left. The same input always gives the same card.
- A stop's length is rounded up to whole ticks, and the night doesn't count toward it.
- A leg that ends just as the racing hours close is listed at that time, and the night belongs to the next leg.
- A number that's out of range, or has too many decimal places, is refused with its range, and never rounded. The ranges keep the integer arithmetic exact, and are far beyond any solar car's.
- Input with no `sun` line is refused, since the forecast was probably left out. So is a starting charge below the reserve.
- `replay` ignores spacing and comments, but every word on a card's other lines has to match, including the notes.
