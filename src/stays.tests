import random
import ./bound { Bound }
import ./calendar { Hours }
import ./kernel { Scale }
import ./paces { no_limit }
import ./race { Forecast, Race, Spell }
import ./samples
import ./tables { PaddedLayer }

// The plain version, which goes a tick at a time until no stay is left.
fn plain_costs(stay: Stay, starts: [Int], end: Size) -> List<Int> {
  (first, bound) = (stay.starts.first, stay.starts.scale.bound)
  var costs = List<Int>(), waiting: Int? = none, near: Size = 0
  for tick in first..end {
    second = tick * stay.tick
    start = starts.get(tick - first) else impossible
    cost = min(start, waiting.map(spent => spent + bound.price * second) else impossible)
    if cost >= bound.limit and tick - first >= starts.size { break }
    costs.push(if cost < bound.limit { cost } else { impossible })
    spent = cost - bound.price * second
    waiting = stay.band.carry(spent, stay.watts, second, second + stay.tick, edit near)
  }

  costs
}

// Compares the two on a random layer that has holes, and full and empty batteries.
fn compare(race: Race, watts: Watts, most_starts: Int, edit rng: random.Rng) {
  (band, first) = (Band.new(race), rng.below(20))
  price = rng.choice([0, 3, 700, 50_000_000]) else panic("there are choices")
  rarity = rng.choice([1, 5, most_starts]) else panic("there are choices")
  starts = List.filled_by(rng.between(1, most_starts), i => {
    second = (first + i) * race.tick
    charge = rng.choice([0, band.room, rng.between(0, band.room)]) else panic("there are choices")
    if i == 0 or rng.below(rarity) == 0 {
      band.most(second) + price * second - charge
    } else {
      impossible
    }
  })

  kept = starts.filter(cost => cost != impossible)
  (least, most) = (kept.min() else panic("one is kept"), kept.max() else panic("one is kept"))
  limit = if rng.chance(0.3) { no_limit } else { most + 1 + rng.below(200 * (price + watts) + 1) }
  scale = Scale { base: least, bound: Bound { stretch: 0, price, least, limit } }
  layer = PaddedLayer.of_costs(first, starts, scale)
  stay = Stay { starts: layer.departures(), band, tick: race.tick, watts }

  end = rng.below(band.end / race.tick + 2)
  pieces = stay.pieces(end)
  var out = List.filled(pieces.size(), i32(0))
  stay.fill(pieces, edit out)

  var costs = List<Int>()
  for i, cell in out {
    costs.push(scale.cost(band, (first + i) * race.tick, cell) else impossible)
  }

  expected = plain_costs(stay, starts, end)
  expect costs == expected + List.filled(costs.size - expected.size, impossible)
}

test "stays match the plain version where the sun crosses the draw again and again" (seed: u64) {
  var rng = random.new(seed)
  compare(samples.random_race(seed, 10, 300), rng.below(2500), 150, edit rng)
}

test "stays match the plain version where one joule fills or empties the battery" (seed: u64) {
  var rng = random.new(seed)
  for _ in 0..10 {
    compare(samples.tiny_race(u64(rng.below(1 << 40))), rng.below(5), 30, edit rng)
  }
}

test "stays match the plain version over several whole pieces, and a night" {
  var rng = random.new(u64(each(0..24)))
  spells = List.filled_by(
    10,
    i => Spell(from: i * 15_000 + rng.below(3000), to: (i + 1) * 15_000, watts: rng.below(60)),
  )

  race = Race {
    ..samples.short_race(),
    start: 60_000,
    deadline: 60_000 + 4 * piece_size,
    hours: Hours { open: rng.below(2000), close: calendar.day },
    forecast: Forecast { spells },
  }

  compare(race, rng.below(30), 3 * piece_size, edit rng)
}
