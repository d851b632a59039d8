import random
import ./calendar { Hours }
import ./car
import ./paces { no_limit, pace_of }
import ./race { Forecast, Race, Segment, Spell, max_joules }
import ./samples
import ./sizes { medium_chunk_size, short_chunk_size }
import ./tables { PaddedLayer }

// The plain version.
fn plain_cost(
  spent_at: fn(Int) -> Int?,
  paces: [Pace],
  band: Band,
  tick: Size,
  after: Bound,
  arrival: Size,
) -> Int? {
  var best = after.limit, near: Size = 0
  for pace in paces {
    departure = arrival - pace.ticks
    start = spent_at(departure) else continue
    spent = band.carry(start, pace.watts, departure * tick, arrival * tick, edit near) else continue
    best = min(best, spent + after.price * arrival * tick)
  }

  if best < after.limit { best } else { none }
}

// Compares the two on a random layer that has holes, and full and empty batteries.
fn compare(race: Race, seed: u64, max_watts: Int) {
  var rng = random.new(seed)
  (band, origin, price) = (Band.new(race), rng.below(70), rng.below(2000))
  costs = List.filled_by(rng.between(1, each(3, 150)), i => {
    second = (origin + i) * race.tick
    when_empty = band.most(second) + price * second
    match rng.below(6) {
      0 => impossible
      1 => when_empty
      2 => when_empty - band.room
      else => when_empty - rng.between(0, band.room)
    }
  })

  fewest = rng.below(40)
  paces = List.filled_by(rng.between(1, 12), i => {
    watts = rng.between(-max_watts / 4, max_watts)
    Pace { ticks: fewest + i, watts, cost: (watts + price) * (fewest + i) * race.tick }
  })

  compare_chunk(race, Sample { origin, price, costs, paces, first: rng.below(100) }, edit rng)
}

// The costs of a layer from the tick `origin` on, and a chunk of the next from the tick `first` on.
data Sample { origin: Size, price: Size, costs: List<Int>, paces: List<Pace>, first: Size }

fn compare_chunk(race: Race, sample: Sample, edit rng: random.Rng) {
  Sample { origin, price, costs, paces, first } = sample
  band = Band.new(race)
  kept = costs.filter(cost => cost != impossible)
  limits = Bound { stretch: 0, price, least: kept.min() else 0, limit: (kept.max() else 0) + 1 }
  layer = PaddedLayer.of_costs(origin, costs, Scale { base: limits.least, bound: limits })
  before = layer.departures()
  expect before.costs(band, race.tick, origin - 1, origin + costs.size + 1)
    == [impossible] + costs + [impossible]

  after = Bound {
    ..limits,
    price: rng.below(2000),
    limit: if rng.chance(0.3) { limits.limit } else { no_limit },
  }

  new_scale = Scale { base: -max_joules, bound: after }
  var out = List.filled(each(short_chunk_size, medium_chunk_size, long_chunk_size), i32(0))
  fill(before, paces, band, race.tick, new_scale, first, edit out)

  for i, cell in out.first_items(band.end / race.tick + 1 - first) {
    expected = plain_cost(
      tick => {
        cost = try costs.get(tick - origin)
        if cost == impossible { none } else { some(cost - price * tick * race.tick) }
      },
      paces,
      band,
      race.tick,
      after,
      first + i,
    )

    expect new_scale.cost(band, (first + i) * race.tick, cell) == expected
  }
}

test "the kernel matches the plain version in changing weather" (seed: u64) {
  race = samples.random_race(seed, 10, 300)
  compare(Race { ..race, deadline: race.start + calendar.day }, seed, 2500)
}

// Here most of the paces can be ruled out, and some only just.
test "the kernel matches the plain version on a smooth layer, with a long leg's paces" (seed: u64) {
  var rng = random.new(seed)
  short = samples.random_race(seed, 10, 1000)
  race = Race { ..short, deadline: short.start + calendar.day }
  (band, origin, price) = (Band.new(race), rng.below(70), rng.below(2000))
  (draw, bend, noise) = (rng.between(-500, 1500), rng.between(-1, 1), rng.between(1, 300))
  costs = List.filled_by(rng.between(100, 600), i => {
    second = (origin + i) * race.tick
    spent = draw * (i - 200) + bend * i * i + rng.below(noise) + band.most(200 * race.tick)
    most = band.most(second)
    if spent > most { impossible } else { max(spent, most - band.room) + price * second }
  })

  segment = Segment(meters: rng.between(100, 1500), grade: rng.between(-400, 800), limit: 130)
  fewest = race.fewest_ticks(:drive(segment))
  paces =
    List.filled_by(rng.between(2, 300), i => pace_of(race, :drive(segment), fewest + i, price))
  compare_chunk(race, Sample { origin, price, costs, paces, first: rng.below(500) }, edit rng)
}

test "the kernel matches the plain version where 32 bits would overflow" (
  seed: u64,
  is_dark: Bool,
) {
  var rng = random.new(seed)
  spell =
    Spell(from: rng.below(calendar.day), to: rng.between(1, 30) * calendar.day, watts: 200_000)

  race = Race {
    ..samples.short_race(),
    capacity: max_joules,
    reserve: 0,
    deadline: 40 * calendar.day,
    hours: Hours { open: rng.below(40_000), close: calendar.day },
    tick: each(1, 60, 3600),
    forecast: Forecast { spells: if is_dark { [] } else { [spell] } },
  }

  compare(race, seed, each(1000, 300_000, car.max_watts))
}
