import ./race { Forecast, Leg, Segment, Spell }
import ./samples

// Sixty flat kilometers with a small battery, and a sun that changes after half an hour.
fn prices_under(first_watts: Int, second_watts: Int) -> List<Int> {
  segment = Segment(meters: 1000, grade: 0, limit: 130)
  race = Race {
    ..samples.short_race(),
    legs: List.filled(60, Leg.drive(segment)),
    forecast: Forecast {
      spells: [
        Spell(from: 0, to: 1800, watts: first_watts),
        Spell(from: 1800, to: 9000, watts: second_watts),
      ],
    },
  }

  guess(race, Band.new(race)).map(stretch => Int(stretch.price))
}

test "the price is steady under a steady sun, and otherwise follows the sun" {
  expect prices_under(500, 500).size == 1
  expect prices_under(300, 900) is [dull, .., bright] and 2 * dull < bright
  expect prices_under(900, 300) is [early, .., late] and early > 2 * late
}

test "the stretches are in order, and cover the road" (seed: u64) {
  race = samples.random_race(seed, 20, 200)
  stretches = guess(race, Band.new(race))
  var place = 0
  for stretch in stretches {
    expect place < stretch.end and stretch.price <= max_price
    place = stretch.end
  }

  expect place == 20 * whole
}

test "a leg with a million paces keeps a few of its prices, and any other keeps them all" {
  short = samples.short_race()
  long = Race {
    ..short,
    min_speed: 1,
    legs: [:drive(Segment(meters: 300_000, grade: 0, limit: 90))],
  }

  cruise = short.car.rough().cruise(0)
  stretches = List.filled_by(16, i => Stretch { end: (i + 1) * whole / 16, price: i, cruise })
  expect thinned(long, stretches).map(stretch => Int(stretch.price)) == [3, 7, 11, 15]
  expect thinned(short, stretches) == stretches
}
