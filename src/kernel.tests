import random
import ./calendar { Hours }
import ./car
import ./race { Forecast, Joules, Race, Spell }
import ./samples

const last_tick = 300

// The plain version, which the planner used first.
fn plain_cell(before: Departures, timeline: Timeline, paces: [Pace], tick: Size) -> i32 {
  best = paces
    .filter_map(pace => {
      charge = try Joules.of(try before.cells.get(tick - pace.ticks - before.origin))
      timeline.carry(charge, pace.watts, tick - pace.ticks, tick)
    })
    .max()

  if best is some(charge) { i32(charge) } else { unreachable }
}

// Compares the two on a random layer that has holes, and full and empty batteries.
fn compare(race: Race, seed: u64, max_watts: Int) {
  var rng = random.new(seed)
  timeline = Timeline.new(race, last_tick)
  charges = List.filled_by(rng.between(1, 150), _ => match rng.below(6) {
    0 => unreachable
    1 => i32(race.reserve)
    2 => i32(race.capacity)
    else => i32(rng.between(race.reserve, race.capacity))
  })

  edge = List.filled(margin, unreachable)
  cells = edge + charges + edge
  before = Departures { origin: rng.below(70) - margin, cells }
  fewest = rng.below(40)
  paces = List.filled_by(rng.between(1, 12), i => Pace {
    ticks: fewest + i,
    seconds: (fewest + i) * race.tick,
    watts: rng.between(-max_watts / 4, max_watts),
  })

  first = rng.below(100)
  var out = List.filled(last_tick + 1 - first, i32(0))
  fill(before, timeline, paces, first, edit out)
  expect out == List.filled_by(out.size, i => plain_cell(before, timeline, paces, first + i))
}

test "it matches the plain version in changing weather" (seed: u64) {
  race = samples.random_race(seed, 10, 300)
  compare(Race { ..race, deadline: race.start + calendar.day }, seed, 2500)
}

test "it matches the plain version where 32 bits would overflow" (seed: u64, is_dark: Bool) {
  var rng = random.new(seed)
  spell = Spell {
    from: rng.below(calendar.day),
    to: rng.between(1, 30) * calendar.day,
    watts: 200_000,
  }

  race = Race {
    ..samples.short_race(),
    capacity: max_joules,
    reserve: 0,
    deadline: 40 * calendar.day,
    hours: Hours { open: rng.below(40_000), close: calendar.day },
    tick: each(1, 60, 3600),
    forecast: Forecast { spells: if is_dark { [] } else { [spell] } },
  }

  compare(race, seed, each(1000, 300_000, car.max_watts))
}
