import random
import ./band { Band }
import ./samples

// Every change of sun counts as a hazard.
fn all_hazards(band: Band, tick: Size) -> List<Hazard> {
  List.filled_by(band.periods.size - 2, i => {
    period = band.periods[i + 1]
    Hazard {
      second: period.start,
      next_tick: period.start / tick + 1,
      most: period.most,
      solar_before: band.periods[i].solar,
      solar_after: period.solar,
    }
  })
}

test "a pace's cost is what carrying it gives, and its group hopes for no more" (seed: u64) {
  var rng = random.new(seed)
  race = samples.random_race(seed, 10, 300)
  (band, tick, price) = (Band.new(race), race.tick, rng.below(2000))
  (first, count) = (50, rng.between(1, 12))
  when_empty = List.filled_by(first + count, i => band.most(i * tick) + price * i * tick)
  starts = when_empty.map(cost => cost - rng.between(0, band.room))
  hazards = all_hazards(band, tick)
  room = band.room
  chunk = Arrivals {
    first,
    when_empty: when_empty[first..],
    origin: 0,
    starts,
    hazards,
    tick,
    price,
    room,
  }

  for fewest in 1..45 {
    paces = List.filled_by(rng.between(2, 5), i => {
      watts = rng.between(500, 1500)
      Pace { ticks: fewest + i, watts, cost: (watts + price) * (fewest + i) * tick }
    })

    hopes = chunk.hopes(paces)
    for pace in paces {
      var costs = List.filled(count, 0), near: Size = 0
      chunk.least_costs([pace], edit costs)
      for i, cost in costs {
        (from, to) = ((first + i - pace.ticks) * tick, (first + i) * tick)
        spent = starts[first + i - pace.ticks] - price * from
        if band.carry(spent, pace.watts, from, to, edit near) is some(total) {
          expect max(cost, when_empty[first + i] - room) == total + price * to
          expect hopes[i] <= total + price * to
        } else {
          expect cost > when_empty[first + i]
        }
      }
    }
  }
}

// The costs differ by only a few joules, so a bound that's off by one rules out a winner.
test "no pace is ruled out that would save a joule" (seed: u64) {
  var rng = random.new(seed)
  (first, count, slope) = (400, rng.between(1, 20), rng.between(-50, 50))
  (start_noise, pace_noise) = (each(1, 5), rng.between(1, 100))
  starts = List.filled_by(first + count, i => slope * i + rng.below(start_noise))
  paces = List.filled_by(rng.between(1, first), ticks => {
    Pace { ticks, watts: 0, cost: slope * ticks + rng.below(pace_noise) }
  })

  when_empty = List.filled(count, 1_000_000)
  chunk = Arrivals {
    first,
    when_empty,
    origin: 0,
    starts,
    hazards: [],
    tick: 1,
    price: 0,
    room: 1 << 30,
  }

  var costs = List.filled(count, 0)
  chunk.least_costs(paces, edit costs)
  for i, cost in costs {
    expect paces.map(pace => starts[first + i - pace.ticks] + pace.cost).min() == cost
  }
}

test "each run's least is the least of its costs" (numbers: List<i16>, skip: u8, slope: i8) {
  costs = numbers.map(number => Int(number)) + [0]
  length = 1 + Int(skip) % costs.size
  expected = List.filled_by(costs.size - length + 1, first => {
    run = List.filled_by(length, i => costs[first + i] + Int(slope) * (length - 1 - i))
    run.min() else panic("a run has a cost")
  })

  expect least_of_each_run(costs, length, slope) == expected
}
