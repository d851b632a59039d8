import ./calendar { Hours, day }
import ./race { Forecast, Spell }
import ./samples

test "ticks skip the night, and a period ends wherever the sun or the hours change" {
  race = Race {
    ..samples.short_race(),
    start: 190,
    deadline: day + 150,
    tick: 4,
    hours: Hours { open: 100, close: 200 },
    forecast: Forecast { spells: [Spell { from: 195, to: 300, watts: 7 }] },
  }

  timeline = Timeline.new(race, 4)
  expect timeline.times_from(0)[..5] == [190, 194, 198, day + 102, day + 106]
  expect timeline.periods.map(period => Int(period.end))
    == [195, 200, 300, day, day + 100, day + 150]
  expect timeline.periods.map(period => period.net_watts(10)) == [-10, -3, 7, 0, 0, -10]
}

test "a period at a time gives the same charge as a second at a time" (
  seed: u64,
  watts: i16,
  skip: u8,
) {
  race = samples.random_race(seed, 4, 200)
  draw = Int(watts) / 10
  last_tick = race.hours.racing_seconds(race.start, race.deadline) / race.tick
  timeline = Timeline.new(race, last_tick)
  from = Int(skip) % (last_tick + 1)
  var level: Int = race.charge, has_dipped = false, time = timeline.time(from)
  for to in from..=last_tick {
    while time < timeline.time(to) {
      sun = race.forecast.spells
        .filter(spell => spell.from <= time < spell.to)
        .sum(spell => spell.watts)
      level = min(level + sun - if race.hours.is_open(time) { draw } else { 0 }, race.capacity)
      has_dipped = has_dipped or level < race.reserve
      time += 1
    }

    expect timeline.carry(race.charge, draw, from, to)
      == if has_dipped { none } else { Joules.of(level) }
  }
}
