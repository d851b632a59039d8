// Races for the other modules' tests.
import random
import ./calendar { Hours }
import ./car { Car }
import ./prices { Stretch }
import ./race { Forecast, Leg, Race, Segment, Spell, max_joules }
import ./sketch { whole }

// On the flat, a kilometer takes 1,330 W for 40 s, or 784 W for 50 s.
pub const racer = Car {
  mass: 250,
  drag_area: 100,
  rolling_resistance: 500,
  motor_efficiency: 950,
  regen_efficiency: 600,
  electronics: 20,
  panel_area: 400,
  panel_efficiency: 240,
}

// A flat kilometer at up to 90 km/h, and then a stop of a minute, in the dark.
pub fn short_race() -> Race {
  Race {
    car: racer,
    capacity: 100_000,
    reserve: 10_000,
    charge: 80_000,
    start: 0,
    deadline: calendar.day + 200,
    hours: calendar.all_day,
    tick: 1,
    min_speed: 36,
    legs: [:drive(Segment(meters: 1000, grade: 0, limit: 90)), :stop(60)],
    forecast: Forecast { spells: [] },
  }
}

// The same car as `racer`.
const racer_text = """
  mass 250
  drag_area 0.1
  rolling_resistance 0.005
  motor_efficiency 95
  regen_efficiency 60
  electronics 20
  panel_area 4
  panel_efficiency 24
  """

pub const car_text: Text = "{racer_text}\nbattery 100\nreserve 10"
pub const big_car_text: Text = "{racer_text}\nbattery 3000\nreserve 300"

pub const race_text = """
  start 16:58
  deadline 2/09:00
  hours 08:00 17:00
  charge 40.5
  min_speed 36
  road 1 0 90  # flat
  stop 1 Glen  Control
  road 0.8 -2.5 60 the descent
  sun 16:00 16:59 500
  sun 2/07:59 2/12:00 100
  """

// That race, at the speed limits.
pub const card_text = """
  leg       km  limit  km/h  seconds        time    Wh  joules  note
  start  0.000      -     -        -  1/16:58:00  40.5  145800
  drive  1.000     90  90.0       40  1/16:58:40  31.0  111800
  stop   1.000      -     -       60  1/16:59:40  33.3  120200  Glen Control
  drive  1.800     60  60.0       48  2/08:00:28  39.7  143192  the descent; parked at km 1.334 until 2/08:00:00
  # Finish at 2/08:00:28 with 39.7 Wh.

  """

pub const line_ends: List<Text> = [
  "\n",
  "\r\n",
  "\r",
  "\u{b}",
  "\u{c}",
  "\u{85}",
  "\u{2028}",
  "\u{2029}",
]

// The same lines, with a mix of endings, and a comment on some.
pub fn with_any_line_ends(text: Str, seed: u64) -> Text {
  var rng = random.new(seed), mixed = ""
  for line in text.lines() {
    mixed.add(line)
    if rng.chance(0.3) { mixed.add(" # W/m² — Å") }
    mixed.add(line_ends[rng.below(line_ends.size)])
  }

  mixed
}

// A short race in which every rule gets in the way: the battery holds a few segments' worth, the
// sun changes within a segment, and the nights are a few seconds around midnight.
pub fn random_race(seed: u64, leg_count: Int, max_meters: Int) -> Race {
  var rng = random.new(seed)
  var legs = List<Leg>()
  for _ in 0..leg_count {
    if rng.chance(0.2) {
      legs.push(:stop(u32(rng.between(0, 12))))
    } else {
      segment = Segment(
        meters: rng.between(1, max_meters),
        grade: rng.between(-400, 400),
        limit: rng.between(50, 130),
      )

      legs.push(:drive(segment))
    }
  }

  length = 20 + leg_count * max_meters / 10
  start = calendar.day - rng.between(0, 2 * length)
  longest_spell = rng.choice([3, 20, length, 4 * length]) else panic("there are choices")
  var spells = List<Spell>(), from = start - rng.below(5)
  while from < start + length {
    to = from + rng.between(1, longest_spell)
    if rng.chance(0.8) { spells.push(Spell(from, to, watts: rng.between(0, 2500))) }
    from = to
  }

  reserve = rng.between(0, 10 * max_meters)
  capacity = reserve + rng.between(0, 100 * max_meters)
  Race {
    car: racer,
    capacity,
    reserve,
    charge: rng.between(reserve, capacity),
    start,
    deadline: start + rng.between(length / 2, length),
    hours: Hours { open: rng.below(8), close: calendar.day - rng.below(8) },
    tick: rng.choice([1, 1, 1, 2, 3]) else panic("there are choices"),
    min_speed: rng.between(15, 50),
    legs,
    forecast: Forecast { spells },
  }
}

// The same race, with a wind on each segment. Many of the tailwinds are faster than the car.
pub fn in_wind(race: Race, seed: u64) -> Race {
  var rng = random.new(seed), legs = race.legs
  for edit leg in legs {
    most = rng.choice([100, 400, car.max_wind]) else panic("there are choices")
    if edit leg is :drive(segment) { segment.headwind = i16(rng.between(-most, most)) }
  }

  Race { ..race, legs, has_wind: true }
}

// A race of 100 to 140 legs under passing clouds. Its battery is full or empty again and again.
pub fn long_race(seed: u64) -> Race {
  var rng = random.new(seed)
  race = random_race(seed, rng.between(100, 140), 50)
  var spells = List<Spell>(), from: Int = race.start
  while from < race.start + 900 {
    to = from + rng.between(1, 60)
    spells.push(Spell(from, to, watts: rng.between(50, 700)))
    from = to
  }

  capacity = race.reserve + rng.between(4000, 12_000)
  Race {
    ..race,
    capacity,
    charge: rng.between(race.reserve + 2000, capacity),
    deadline: race.start + 900,
    min_speed: rng.between(8, 15),
    forecast: Forecast { spells },
  }
}

// The car draws a few watts, the sun gives about as many, and the battery holds a few dozen joules.
pub fn tiny_race(seed: u64) -> Race {
  var rng = random.new(seed)
  race = random_race(seed, 8, 40)
  capacity = rng.between(5, 40)
  spells = race.forecast.spells.map(spell => Spell(spell.from, spell.to, rng.below(6)))
  Race {
    ..race,
    car: Car { ..racer, mass: 1, drag_area: 0, electronics: rng.below(2) },
    capacity,
    reserve: 0,
    charge: rng.between(0, capacity),
    forecast: Forecast { spells },
  }
}

// Prices that have nothing to do with the race, and change between legs and within them.
pub fn random_prices(seed: u64, race: Race) -> List<Stretch> {
  var rng = random.new(seed), stretches = List<Stretch>(), end = 0
  while end < race.legs.size * whole {
    end += rng.between(1, 3 * whole)
    end = min(if rng.chance(0.5) { end.round_up(whole) } else { end }, race.legs.size * whole)
    price = match rng.below(10) {
      0 => 0
      1 => prices.max_price
      else => rng.below(3000)
    }

    corner = if end % whole == 0 {
      none
    } else {
      some(rng.below(10 * (price + 1000)) * end / whole)
    }

    stretches.push(Stretch { end, price, cruise: race.car.rough().cruise(price), corner })
  }

  stretches
}

// A race with any car, and a battery, ticks and nights up to the largest that the input allows.
pub fn extreme_race(seed: u64, vehicle: Car) -> Race {
  var rng = random.new(seed)
  tick = rng.choice([60, 3600]) else panic("there are choices")
  legs = List.filled_by(5, _ => {
    segment =
      Segment(meters: rng.between(1, 100 * tick), grade: rng.between(-5000, 100), limit: 300)

    if rng.chance(0.3) { Leg.stop(u32(rng.below(3 * tick))) } else { :drive(segment) }
  })

  spells = List.filled_by(
    10,
    i => Spell(
      from: i * 8 * tick + rng.below(4 * tick),
      to: (i + 1) * 8 * tick,
      watts: rng.between(0, 200_000),
    ),
  )

  Race {
    ..short_race(),
    car: vehicle,
    capacity: max_joules,
    charge: rng.between(10_000, max_joules),
    deadline: 80 * tick,
    hours: Hours { open: rng.below(10 * tick), close: calendar.day },
    tick,
    min_speed: 20,
    legs,
    forecast: Forecast { spells },
  }
}
