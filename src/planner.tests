import ./car
import ./model
import ./plain
import ./race { Forecast, Spell }
import ./samples { random_race, short_race }
import ./tables

fn finish(race: Race) -> model.State? {
  rows = plan(race) catch _ { return none }
  end = rows[rows.size - 1].end
  (end.time, end.charge)
}

fn seconds(race: Race) -> List<Int> { plan(race).map(row => Int(row.seconds)) }

test "no plan at all finishes sooner, or as soon with more charge" (seed: u64) {
  race = random_race(seed, 4, 80)
  expect finish(race) == model.best_finish(race, keep_all: true)
}

test "longer races agree with the plain table" (seed: u64) {
  race = random_race(seed, 9, 120)
  expect finish(race) == model.best_finish(race, keep_all: false)
}

test "the last span may be of any length" {
  race = random_race(u64(each(0..4)), each(1..=12), 40)
  expect finish(race) == model.best_finish(race, keep_all: false)
}

fn planned(race: Race) -> List<Int>? {
  some(seconds(race) catch _ { return none })
}

test "the plan is the very one that the whole table gives" (seed: u64) {
  race = random_race(seed, 8, 300)
  expect planned(race) == plain.best_plan(race)
}

test "the plan is the whole table's when a leg has hundreds of paces" (seed: u64) {
  race = Race { ..random_race(seed, 4, 600), min_speed: 1, tick: 1 }
  expect planned(race) == plain.best_plan(race)
}

test "the plan is the whole table's with a place to wait after every leg" (seed: u64) {
  base = each(random_race(seed, 6, 150), samples.tiny_race(seed))
  race = Race {
    ..base,
    car: car.Car { ..base.car, electronics: base.car.electronics * each(0, 1, 20) },
    legs: base.legs.flat_map(leg => [leg, :stop(0)]),
  }

  expected = plain.best_plan(race)
  expect planned(race) == expected and misguided(race, seed) == expected
}

test "in any wind, no plan at all finishes sooner, or as soon with more charge" (seed: u64) {
  race = samples.in_wind(random_race(seed, 4, 80), seed)
  expect finish(race) == model.best_finish(race, keep_all: true)
}

test "the plan is the whole table's in any wind, at any prices" (seed: u64, vehicle: car.Car) {
  many_paces = Race { ..random_race(seed, 4, 400), min_speed: 2, tick: 1 }
  calm = each(random_race(seed, 8, 150), many_paces, samples.extreme_race(seed, vehicle))
  race = samples.in_wind(calm, seed)
  expected = plain.best_plan(race)
  expect planned(race) == expected and misguided(race, seed) == expected
}

// The table is cut into many spans here, and its price changes many times.
test "the plan is the whole table's over a hundred legs" (seed: u64) {
  set_time_limit(120s)
  race = samples.long_race(seed)
  expect planned(race) == plain.best_plan(race)
}

test "most of the long races have a plan, which isn't flat out, and more than one price" {
  var tight = 0
  for seed in 0..30 {
    race = samples.long_race(u64(seed))
    total = seconds(race).sum() catch _ { continue }
    is_flat_out = total == race.ticks_at_limits(race.legs.size) * race.tick
    if not is_flat_out and prices.guess(race, Band.new(race)).size > 1 { tight += 1 }
  }

  expect tight >= 20
}

test "the plan is the whole table's with the smallest numbers" (seed: u64) {
  race = samples.tiny_race(seed)
  expect planned(race) == plain.best_plan(race)
}

test "the plan is the whole table's with the largest numbers" (seed: u64, vehicle: car.Car) {
  race = samples.extreme_race(seed, vehicle)
  expect planned(race) == plain.best_plan(race)
}

// Its prices have nothing to do with the race.
fn misguided_course(race: Race, seed: u64) -> Course? {
  tables.course_to_deadline(race, samples.random_prices(seed, race))
}

fn misguided(race: Race, seed: u64) -> List<Int>? {
  course = try misguided_course(race, seed)
  route = search(course, Slack(each(1, slack.endless))) catch _ { return none }
  route.seconds.map(time => Int(time))
}

test "any prices give the same plan" (seed: u64, vehicle: car.Car) {
  race = each(random_race(seed, 8, 150), samples.extreme_race(seed, vehicle))
  expect misguided(race, seed) == plain.best_plan(race)
}

// Whether one table finds the plan, or shows that there's none.
fn is_settled(course: Course, milliseconds: Size) -> Bool {
  (fill_table(course, Slack(milliseconds)) is :found(_)) catch _ { true }
}

// Otherwise a wider table would be no nearer to the answer, and the search would fill one after
// another.
test "at any prices, an hour of slack settles a race of two minutes" (seed: u64) {
  race = random_race(seed, 8, 125)
  course = misguided_course(race, seed) else return
  expect is_settled(course, 3_600_000)
}

test "endless slack settles any race" (seed: u64, vehicle: car.Car) {
  race = each(random_race(seed, 8, 150), samples.extreme_race(seed, vehicle))
  course = misguided_course(race, seed) else return
  expect is_settled(course, slack.endless)
}

// Whether the model gets through these legs from a full battery, with time left for the others.
// It adds up their ticks itself, since the code that it checks calls `ticks_at_limits`.
fn is_passable(race: Race, from: Size, to: Size) -> Bool {
  (legs, hours) = (race.legs, race.hours)
  first = legs[..from].sum(leg => race.fewest_ticks(leg))
  last = hours.racing_seconds(race.start, race.deadline) / race.tick
    - legs[to..].sum(leg => race.fewest_ticks(leg))
  var states = List<model.State>()
  for tick in first..=last {
    states.push((hours.after(race.start, tick * race.tick), race.capacity))
  }

  for leg in legs[from..to] {
    states = model.states_after(race, leg, states, keep_all: false)
  }

  states.any(state => hours.racing_seconds(race.start, state.0) <= last * race.tick)
}

test "legs are impassable just when the model can't get through them" (seed: u64) {
  race = random_race(seed, 5, 120)
  course = misguided_course(race, seed) else return
  for from in 0..5 {
    for to in from + 1..=5 {
      expect is_impassable(course, from, to) == not is_passable(race, from, to)
    }
  }
}

test "a race that has a plan has no impassable legs" (seed: u64, vehicle: car.Car) {
  race = each(random_race(seed, 5, 600), samples.extreme_race(seed, vehicle))
  course = misguided_course(race, seed) else return
  if plain.best_plan(race) is none { return }
  for from in 0..5 { expect not is_impassable(course, from, 5) }
}

test "a leg that takes the last joule of a full battery is passable" {
  // The kilometer takes 1,330 W for 40 s.
  race = Race { ..short_race(), deadline: 200, min_speed: 90, charge: 10_000, capacity: 63_200 }
  enough = misguided_course(race, 0) else panic("there's time")
  too_small = misguided_course(Race { ..race, capacity: 63_199 }, 0) else panic("there's time")
  expect not is_impassable(enough, 0, 1) and is_impassable(too_small, 0, 1)
}

// The tests above would pass if every race were impossible, or could be driven flat out.
test "the random races are a mix of easy, tight and impossible ones" {
  var easy = 0, tight = 0, impossible = 0
  for seed in 0..100 {
    race = random_race(u64(seed), 4, 80)
    total = seconds(race).sum() catch _ {
      impossible += 1
      continue
    }

    fastest = race.ticks_at_limits(race.legs.size) * race.tick
    if total == fastest { easy += 1 } else { tight += 1 }
  }

  expect easy >= 10 and tight >= 20 and impossible >= 10
}

test "with energy to spare, the car drives at the limit" {
  expect seconds(short_race()) == [40, 60]
}

test "the last joule above the reserve is used" {
  expect seconds(Race { ..short_race(), reserve: 25_600 }) == [40, 60]
  expect seconds(Race { ..short_race(), reserve: 25_601 }) == [41, 60]
}

test "the car stays at a stop until it has the charge to go on" {
  race = short_race()
  dawn = Race {
    ..race,
    car: car.Car { ..race.car, electronics: 0 },
    charge: race.reserve,
    deadline: 2000,
    min_speed: 90,
    legs: race.legs.reversed(),
    forecast: Forecast { spells: [Spell(from: 500, to: 2000, watts: 310)] },
  }

  // The segment takes (1310 - 310) * 40 J, which is 129.03 s of sun.
  expect seconds(dawn) == [500 + 130, 40]
}

// Only a slower car would get through these eight dark seconds.
test "a table with no limit still keeps to the minimum speed" {
  race = short_race()
  dusk = Race {
    ..race,
    deadline: 1000,
    min_speed: 90,
    legs: [race.legs[0], race.legs[0]],
    capacity: 20_000,
    charge: 20_000,
    forecast: Forecast { spells: [Spell(0, 40, 200_000), Spell(48, 1000, 200_000)] },
  }

  course = tables.course(dusk, prices.guess(dusk, Band.new(dusk)), spare_ticks: 920)
  expect search(course, Slack(slack.endless)) fails :too_little_energy
}

test "a distant deadline doesn't change the plan" {
  race = Race { ..short_race(), reserve: 40_000 }
  expect plan(Race { ..race, deadline: calendar.max_time }) == plan(Race { ..race, deadline: 120 })
}

// The table ends before the deadline in most of these, and the plain one doesn't.
test "the plan is the whole table's when the sun is gone long before the deadline" (seed: u64) {
  base = each(random_race(seed, 5, 80), samples.tiny_race(seed))
  race = Race {
    ..base,
    car: car.Car { ..base.car, electronics: each(0, 1) },
    deadline: base.deadline + 200,
    forecast: Forecast { spells: base.forecast.spells.first_items(each(1, 4)) },
  }

  expect planned(race) == plain.best_plan(race)
}

test "the car may wait out the last of the sun, even at night, and then go as slowly as it may" {
  race = short_race()
  night_sun = Race {
    ..race,
    car: car.Car { ..race.car, electronics: 0 },
    charge: race.reserve,
    deadline: calendar.max_time,
    hours: calendar.Hours { open: 0, close: 100 },
    min_speed: 72,
    legs: race.legs.reversed(),
    forecast: Forecast { spells: [Spell(from: 500, to: 550, watts: 764)] },
  }

  // At 72 km/h, the segment takes 764 W for 50 s. The night belongs to it, and not to the stop.
  expect seconds(night_sun) == [100, 50]
}

test "an impossible race says what it lacks" {
  expect seconds(Race { ..short_race(), deadline: 100 }) == [40, 60]
  expect plan(Race { ..short_race(), deadline: 99 }) fails :too_little_time
  expect plan(Race { ..short_race(), charge: 20_000 }) fails :too_little_energy
}

// Whether the model gets to the finish in time on this grid, with a car that needs no energy.
fn has_time(race: Race, tick: Int) -> Bool {
  weightless = car.Car { ..race.car, mass: 1, drag_area: 0, electronics: 0 }
  easy = Race { ..race, car: weightless, tick, reserve: 0, charge: 10_000, capacity: 10_000 }
  model.best_finish(easy, keep_all: false) is not none
}

test "the reason for no plan is the true one, on any grid" (seed: u64) {
  base = random_race(seed, 4, 80)
  race = Race { ..base, tick: each(1, 2, 7, 20), deadline: base.start + each(5, 15, 25, 50) }
  _ = plan(race) catch reason {
    expect (reason is :too_little_time) == not has_time(race, 1)
    expect (reason is :too_little_energy) == has_time(race, race.tick)
    return
  }
}
