import ./calendar { Hours, day }
import ./race { Forecast, Spell }
import ./samples

test "the band rises with the sun, and jumps just after a day's last racing second" {
  band = Band.new(Race {
    ..samples.short_race(),
    start: 190,
    deadline: day + 150,
    hours: Hours { open: 100, close: 200 },
    forecast: Forecast { spells: [Spell(from: 195, to: 300, watts: 7)] },
  })

  expect (band.room, band.end) == (90_000, 60)
  expect [0, 5, 6, 10, 11, 60].map(second => band.most(second) - 70_000) == [0, 0, 7, 35, 735, 735]
  expect band.last_sun() == 10
}

test "the last sun is where the forecast ends, however distant the deadline is" {
  dark = Race { ..samples.short_race(), deadline: calendar.max_time }
  forecast = Forecast { spells: [Spell(10, 20, 7), Spell(50, 60, 1)] }
  expect Band.new(dark).last_sun() == 0
  expect Band.new(Race { ..dark, forecast }).last_sun() == 60
}

test "a period at a time gives the same charge as a second at a time" (
  seed: u64,
  watts: i16,
  skip: u8,
) {
  race = samples.random_race(seed, 4, 200)
  draw = Int(watts) / 10
  band = Band.new(race)
  from = Int(skip) % (band.end + 1)
  spent = band.most(from) + race.reserve - race.charge
  var level: Int = race.charge, has_dipped = false, time = race.hours.after(race.start, from)
  var near: Size = 0
  for to in from..=band.end {
    while time < race.hours.after(race.start, to) {
      sun = race.forecast.spells
        .filter(spell => spell.from <= time < spell.to)
        .sum(spell => spell.watts)
      level = min(level + sun - if race.hours.is_open(time) { draw } else { 0 }, race.capacity)
      has_dipped = has_dipped or level < race.reserve
      time += 1
    }

    expect band.carry(spent, draw, from, to, edit near)
      == if has_dipped { none } else { some(band.most(to) + race.reserve - level) }
  }
}

test "a crossing is the first second that reaches the cost" (seed: u64, skip: u8) {
  band = Band.new(samples.random_race(seed, 4, 200))
  price = each(0, 1, 900)
  costs = List.filled_by(band.end + 1, second => band.most(second) + price * second)
  cost = costs[Int(skip) % costs.size] + each(-100_000, -1, 0, 1, 100_000)
  expect band.crossing(price, cost).next_second() == costs.count(reached => reached < cost)
}

test "walking to a period finds the same one as searching" (seed: u64, second: u8, near: u8) {
  band = Band.new(samples.random_race(seed, 4, 200))
  expect band.find_near(second, Int(near) % band.periods.size) == band.find(second)
}
