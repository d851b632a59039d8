// Finds the earliest finish by dynamic programming. It fills the table a layer at a time, and then
// walks back from the finish to recover the plan.
import ./band { Band, supply }
import ./calendar
import ./layer { Layer }
import ./paces { Course, Scout }
import ./prices { Stretch }
import ./race { Leg, Race, Seconds, is_lawful }
import ./replay { Row, State, is_sound }
import ./run { Run, Waypoint, ends_in_band, is_at, moves_earlier, run_of, splits }
import ./sketch { whole }
import ./slack { Slack }

part proofs/planner, proofs/haste

pub table NoPlan    | message: Str {
  too_little_time   | "even at the speed limits, the finish is after the deadline"
  too_long_a_tick   | "the tick is too long to meet the deadline, so try a shorter one"
  too_little_energy | "every way to finish by the deadline takes the battery below the reserve"
}

// Of the plans that finish earliest, this returns one that has the most charge left.
pub fn plan(race: Race) -> List<Row> {
  // This holds because every plan is replayed before it's returned.
  claim if succeeds { is_sound(race, result) }

  // No sound plan finishes sooner, or as soon with more charge, and a race that has one isn't
  // refused. A call that panics, as it does if the replay differs, isn't covered.
  claim every other: List<Row> {
    if is_sound(race, other) {
      succeeds and not beats(finish_of(race, other), finish_of(race, result))
    }
  }

  // The speed limits are only blamed if they're too slow on any grid.
  claim if fails :too_little_time { is_too_far(race) }

  route = best_route(race)
  rows = replay.replay(race, route.seconds) catch violation {
    panic("the plan is unsound at leg {violation.leg}: {violation.problem.message}")
  }

  for index, row in rows {
    if row.end.charge != route.charges[index] {
      panic("the table and the replay differ at leg {index}")
    }
  }

  if finish_of(race, rows) != route.finish {
    panic("the table and the replay differ at the finish")
  }

  rows
}

pub fn finish_of(race: Race, rows: [Row]) -> State { replay.state_before(race, rows, rows.size) }

pub spec fn beats(one: State, other: State) -> Bool {
  one.time < other.time or (one.time == other.time and one.charge > other.charge)
}

spec fn has_no_plan(race: Race) -> Bool {
  every rows: List<Row> { not is_sound(race, rows) }
}

// Whether every way to keep to the limits and serve the stops misses the deadline, whatever the
// tick and the battery.
pub spec fn is_too_far(race: Race) -> Bool {
  every seconds: List<Int> {
    if are_lawful(race.legs, seconds) { seconds.sum() > race.second_at(race.deadline) }
  }
}

spec fn are_lawful(legs: [Leg], seconds: [Int]) -> Bool {
  seconds.size == legs.size and every i in 0..legs.size { is_lawful(legs[i], seconds[i]) }
}

// Each leg's time, and the charge that the table has at its end.
data Route { seconds: List<Seconds>, charges: List<u32>, finish: State }

fn best_route(race: Race) -> Route {
  claim if succeeds { is_unbeaten(race, result.finish) } else { has_no_plan(race) }
  claim if fails :too_little_time { is_too_far(race) }

  band = Band.new(race)
  fastest = race.ticks_at_limits(race.legs.size)
  spare_ticks = latest_finish(race, band) - fastest
  if spare_ticks < 0 {
    proof {
      slower_legs(race, race.legs.size)
      too_little_time(race, band)
    }

    fail if has_time_on_finest_grid(race) { NoPlan.too_long_a_tick } else { NoPlan.too_little_time }
  }

  slack = Slack.first(seconds: fastest * race.tick, legs: race.legs.size)
  stretches = prices.guess(race, band)
  search(Course { race, band, car: race.car.rough(), stretches, spare_ticks }, slack)
}

fn has_time_on_finest_grid(race: Race) -> Bool {
  claim result or is_too_far(race)

  fine = Race { ..race, tick: 1 }
  fine.ticks_at_limits(fine.legs.size) <= race.hours.racing_seconds(race.start, race.deadline)
}

// The last tick at which the best plan could finish. Waiting gains nothing once the sun is gone, so
// it may be long before the deadline.
fn latest_finish(race: Race, band: Band) -> Size {
  claim result == last_hastened_tick(race, band)

  slowest = race.legs.sum(leg => race.most_ticks_without_waiting(leg))
  min(band.end / race.tick, dark_tick(race, band) + slowest)
}

// A tick by which the car has had all of the sun, even any that comes while it's parked.
fn dark_tick(race: Race, band: Band) -> Size {
  claim band.is_dark_from(result * race.tick)

  band.last_sun() / race.tick + 1
}

// Fills a table of the states that are within the slack of the best, and widens it until nothing
// that it leaves out could finish sooner. A cell that's kept has the same charge as in the whole
// table, and so does every cell that it could come from, so the plan is the same too.
fn search(course: Course, first_slack: Slack) -> Route {
  proved require is_laid_out(course)
  claim if succeeds { is_unbeaten(course.race, result.finish) } else { has_no_plan(course.race) }
  claim succeeds or fails :too_little_energy

  var slack = first_slack
  loop {
    match fill_table(course, slack) {
      :found(route) => return route
      :ran_out(legs_passed) => slack.widen(course, legs_passed)
    }
  }
}

// With too little slack, a table runs out after a number of legs, or ends without being sure.
type Outcome = found(Route) | ran_out(Size)

// The table is cut into spans of about √n legs, and only the layer that begins each span is saved.
// A leg in which the price changes is a span of its own.
fn fill_table(course: Course, slack: Slack) -> Outcome {
  proved require is_laid_out(course)
  claim if fails { has_no_plan(course.race) and fails :too_little_energy }
  claim if succeeds and result is :found(route) { is_unbeaten(course.race, route.finish) }

  legs = course.race.legs.size
  var saved = List<Layer>(), next_save = 0, scout = Scout.new()
  var current = Layer.at_start(course, slack.milliseconds), next = Layer.at_start(course, 1)
  var legs_passed: Size = 0, cells_filled = 0
  for leg in 0..legs {
    next.advance(current, course, edit scout)
    proof one_more_leg(course, current, next)
    has_new_price = not next.has_price_of(current)
    if leg == next_save or has_new_price {
      saved.push(current.compact())
      next_save = leg + if has_new_price { 1 } else { legs.isqrt() }
    }

    if has_new_price { next.keep_within(course, slack.after_new_price()) }
    swap(edit current, edit next)
    if current.is_empty() and not slack.is_wide() { return :ran_out(legs_passed) }
    if not current.is_empty() { legs_passed += 1 }
    cells_filled += current.end - current.first
  }

  if not current.is_empty() {
    finish = best_finish(course, current) else return :ran_out(legs)
    return :found(walk_back(course, saved, current, finish))
  }

  if is_too_late(course, current) { fail NoPlan.too_little_energy }

  // The road where the table ran out may be too much for any plan. Trying this many legs on each
  // side takes an eighth as many cells as the table did, and may save filling the whole one.
  reach = cells_filled / (course.spare_ticks + 1) / 16
  if reach > 0
      and is_impassable(course, max(legs_passed - reach, 0), min(legs_passed + reach, legs)) {
    fail NoPlan.too_little_energy
  }

  :ran_out(legs_passed)
}

// The state in the last layer's first cell, unless one that was left out might be earlier.
fn best_finish(course: Course, last: Layer) -> State? {
  proved require is_laid_out(course)
    and covers_plans(last, course)
    and last.legs_done == course.race.legs.size
  claim if result is some(finish) { is_unbeaten(course.race, finish) }

  if last.earliest_tick(course) < last.first { return none }
  race = course.race
  finish = State {
    time: race.hours.after(race.start, last.first * race.tick),
    charge: last.charge(course, last.first),
  }

  prove every rows: List<Row> {
    if is_sound(race, rows) { not beats(finish_of(race, rows), finish) }
  } by {
    at_the_finish(course, last, rows, finish)
  }

  finish
}

// Whether even the states that were left out would be too late.
fn is_too_late(course: Course, layer: Layer) -> Bool {
  proved require is_laid_out(course) and covers_plans(layer, course)
  claim if result { has_no_plan(course.race) }

  proof all_in_good_time(course, layer.legs_done)
  layer.earliest_tick(course) > layer.last_tick
}

// Whether the legs from `from` up to `to` can't be done in time even with a full battery, whenever
// the car sets out on them. More charge is never worse, so then there's no plan.
fn is_impassable(course: Course, from: Size, to: Size) -> Bool {
  proved require is_laid_out(course)
  claim if result { has_no_plan(course.race) }

  // Nothing is left out, so any one price will do, and with none the layers are narrowest.
  unpriced = Stretch { end: course.race.legs.size * whole, price: 0, cruise: course.car.cruise(0) }
  steady = Course { ..course, stretches: [unpriced] }
  var current = Layer.fully_charged(steady, from), next = Layer.at_start(steady, 1)
  var scout = Scout.new()
  proof all_in_good_time(steady, from)
  for _ in from..to {
    next.advance(current, steady, edit scout)
    proof one_more_leg(steady, current, next)
    if next.is_empty() { return is_too_late(steady, next) }
    swap(edit current, edit next)
  }

  false
}

// Works out one span at a time again, last first. Only the cells that could lead to the route's
// cell at the span's end are needed.
fn walk_back(course: Course, take saved: List<Layer>, take last: Layer, finish: State) -> Route {
  claim result.finish == finish

  race = course.race
  var route = Route {
    seconds: List.filled(race.legs.size, 0),
    charges: List.filled(race.legs.size, 0),
    finish,
  }

  var tick = last.first, scout = Scout.new()
  var layers: List<Layer> = [last]
  while saved.pop() is some(start) {
    legs = race.legs[start.legs_done..layers[0].legs_done]
    while layers.size <= legs.size { layers.push(Layer.at_start(course, 1)) }
    layers.swap(0, legs.size)
    layers[0] = start.toward(course, layers[legs.size], tick)

    var earliest = tick - legs.sum(leg => race.most_ticks(leg))
    for index, leg in legs[..legs.size - 1] {
      earliest += race.most_ticks(leg)
      layers.edit_two(
        index,
        index + 1,
        (before, next) => next.advance(before, course, edit scout, earliest),
      )
    }

    for index in reverse 0..legs.size {
      (before, after) = (layers[index], layers[index + 1])
      departure = after.departure(before, course, tick)
      route.seconds[before.legs_done] = (tick - departure) * race.tick
      route.charges[before.legs_done] = u32(after.charge(course, tick))
      tick = departure
    }

    // The span before this one needs the limit and the last tick as the table had them.
    layers[0] = start
  }

  route
}
