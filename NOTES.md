# Notes

## Open questions
SPEC.md is a short brief, so these were decided without the owner.

- **Does a change of speed cost energy?** Not here. The table's state is a time and a charge, as the spec has it, so the car holds one speed over a segment and changes it for free. Wind isn't modeled either.
- **May the car wait to charge?** Only at a stop, which it may leave later than it has to. Elsewhere it keeps to a minimum speed that the team chooses. "Earliest" means among those plans.
- **Is the night a required stop?** It's taken to be one. Outside the racing hours the car parks wherever it is, even partway through a segment or a stop, and does the rest in the morning.

## Rules that must always hold
1. The card never tells me to drive faster than a speed limit.
2. If I follow the card, the battery is never below the reserve, not even for a second in the middle of a segment.
3. The card never skips a required stop or cuts one short.
4. No plan on my grid finishes sooner, and I'm only told that there's no plan if there is none.
5. I get the same card on any number of threads.
6. Replaying the card gives every listed battery level, to the joule.
7. I have my plan within a minute, and it fits in a laptop's memory.
