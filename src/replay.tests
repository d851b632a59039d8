import ./calendar { Hours, day }
import ./race { Forecast, Spell }
import ./samples { short_race }

fn ends(race: Race, plan: [Seconds]) -> List<(Int, Int)> {
  replay(race, plan).map(row => (Int(row.end.time), Int(row.end.charge)))
}

fn sunny(from: Time, to: Time) -> Forecast { Forecast { spells: [Spell(from, to, watts: 2330)] } }

test "driving and stopping drain the battery" {
  expect ends(short_race(), [40, 60]) == [(40, 80_000 - 1330 * 40), (100, 26_800 - 20 * 60)]
  expect ends(short_race(), [50, 70]) == [(50, 80_000 - 784 * 50), (120, 40_800 - 20 * 70)]
}

test "each broken rule is named" {
  race = short_race()
  expect replay(race, [39, 60]) fails Violation { leg: 0, problem: :too_fast }
  expect replay(race, [100, 60]) succeeds
  expect replay(race, [101, 60]) fails Violation { leg: 0, problem: :too_slow }
  expect replay(race, [40, 59]) fails Violation { leg: 1, problem: :stop_too_short }
  expect replay(Race { ..race, tick: 2 }, [40, 61]) fails Violation { leg: 1, problem: :off_grid }
  expect replay(Race { ..race, deadline: 100 }, [40, 60]) succeeds
  expect replay(Race { ..race, deadline: 99 }, [40, 60]) fails Violation { leg: 1, problem: :late }
}

test "the battery may touch the reserve, but not lose a joule more" {
  expect replay(Race { ..short_race(), reserve: 25_600 }, [40, 60]) succeeds
  expect replay(Race { ..short_race(), reserve: 25_601 }, [40, 60]) fails Violation {
    leg: 1,
    problem: :below_reserve,
  }
}

test "a dip in the middle of a segment counts, even if the sun makes up for it" {
  race = Race { ..short_race(), charge: 20_000, forecast: sunny(10, 40) }
  expect replay(race, [40, 60]) fails Violation { leg: 0, problem: :below_reserve }
}

test "sun that a full battery can't hold is lost, even in the middle of a segment" {
  race = Race { ..short_race(), charge: 99_000, forecast: sunny(0, 30) }
  expect ends(race, [40, 60])[0] == (40, 100_000 - 1330 * 10)
}

test "at night the car waits where it is, draws nothing and charges" {
  race = Race {
    ..short_race(),
    start: 170,
    hours: Hours { open: 100, close: 200 },
    forecast: sunny(200, 205),
  }

  expect ends(race, [40, 60])[0] == (day + 110, 80_000 - 1330 * 40 + 2330 * 5)
}

test "a limit below the minimum speed leaves one speed" {
  race = Race { ..short_race(), min_speed: 100 }
  expect replay(race, [40, 60]) succeeds
  expect replay(race, [41, 60]) fails Violation { leg: 0, problem: :too_slow }
}

// The plain version, which takes a second at a time.
fn plain_run(race: Race, watts: Watts, start: State, seconds: Seconds) -> State {
  var time = start.time, charge = start.charge, left = seconds
  while left > 0 {
    if time >= race.deadline { fail Problem.late }
    (solar, _) = race.forecast.at(time)
    var next = charge + solar
    if race.hours.is_open(time) {
      next -= watts
      left -= 1
    }

    if next < race.reserve { fail Problem.below_reserve }
    charge = min(next, race.capacity)
    time += 1
  }

  State { time, charge }
}

test "a run ends as it does a second at a time" (seed: u64, watts: i16, seconds: u8) {
  race = samples.random_race(seed, 8, 300)
  (start, draw) = (state_before(race, [], 0), Int(watts) / 10)
  var spell: Size = 0
  end = plain_run(race, draw, start, seconds) catch expected {
    _ = run(race, draw, start, seconds, edit spell) catch problem {
      expect problem == expected
      return
    }

    panic("the run should have failed")
  }

  expect run(race, draw, start, seconds, edit spell) == end
}
