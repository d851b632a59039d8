// The proofs show that no cell is too dear. This shows that none is too cheap.
import random
import ./bound { Bound }
import ./paces { pace_of }
import ./race { Race, Segment }
import ./samples
import ./tables { PaddedLayer }

// From 1 on, and often small.
fn up_to(most: Int, edit rng: random.Rng) -> Int {
  rng.between(1, rng.between(1, rng.between(1, most)))
}

// The layer is a line between the battery's limits, which keeps to one once it meets it.
test "a strip has the cells that the kernel gives" (seed: u64) {
  var rng = random.new(seed)
  short = samples.random_race(seed, 10, up_to(1000, edit rng))
  race = Race {
    ..short,
    capacity: short.capacity * each(1, 30),
    deadline: short.start + calendar.day,
  }

  (band, tick, origin, price) = (Band.new(race), race.tick, rng.below(70), up_to(2000, edit rng))
  (draw, noise, holes) = (rng.between(-500, 1500), up_to(300, edit rng), rng.below(2))
  middle = band.most((origin + 40) * tick)
    - each(up_to(band.room + 1, edit rng), band.room - up_to(band.room + 1, edit rng))
  costs = List.filled_by(rng.between(1, 900), i => {
    second = (origin + i) * tick
    (spent, most) = (middle + draw * (i - 40) + rng.below(noise), band.most(second))
    if spent > most or rng.below(100) < holes {
      impossible
    } else {
      max(spent, most - band.room) + price * second
    }
  })

  segment = Segment(meters: up_to(400, edit rng), grade: rng.between(-400, 800), limit: 130)
  fewest = race.fewest_ticks(:drive(segment))
  paces =
    List.filled_by(up_to(60, edit rng), i => pace_of(race, :drive(segment), fewest + i, price))
  cheapest = paces.map(pace => pace.cost).min() else panic("there's a pace")

  kept = costs.filter(cost => cost != impossible)
  (least, limit) = (kept.min() else 0, (kept.max() else 0) + 1)
  scale = Scale { base: least, bound: Bound { stretch: 0, price, least, limit } }
  after = Scale {
    base: least + cheapest,
    bound: Bound { ..scale.bound, least: least + cheapest, limit: limit + cheapest },
  }

  layer = PaddedLayer.of_costs(origin, costs, scale)
  before = layer.departures()
  first = origin + rng.below(100)
  var out = List.filled(up_to(40, edit rng) * block_size, i32(0)), expected = copy out
  Strip { before, paces, band, tick, after }.fill(first, edit out)
  for at in 0..expected.size by block_size {
    kernel.fill(before, paces, band, tick, after, first + at, edit expected[at..at + block_size])
  }

  expect out == expected
}
