// Why every sound plan passes through the table, once it's hastened.
part of planner

spec fn is_laid_out(course: Course) -> Bool {
  course.band.describes(course.race)
    and course.spare_ticks
      == last_hastened_tick(course.race, course.band) - course.race.fastest(course.race.legs.size)
}

spec fn last_tick(race: Race, band: Band) -> Int { band.end / race.tick }

// Where a plan is after this many legs.
spec fn waypoint(race: Race, rows: [Row], legs: Int) -> Waypoint {
  opaque

  state = replay.state_before(race, rows, max(min(legs, rows.size), 0))
  Waypoint {
    tick: race.second_at(state.time) / race.tick,
    spent: supply(race, state.time) + race.reserve - state.charge,
  }
}

spec fn run_in(race: Race, rows: [Row], leg: Int) -> Run {
  require is_sound(race, rows), 0 <= leg < rows.size

  start = waypoint(race, rows, leg)
  Run {
    tick: race.tick,
    departure: max(start.tick, 0),
    ticks: rows[leg].seconds / race.tick,
    watts: race.watts(race.legs[leg], rows[leg].seconds),
    spent: start.spent,
  }
}

proof fn at_waypoint(race: Race, band: Band, rows: [Row], legs: Int) {
  require band.describes(race), is_sound(race, rows), 0 <= legs <= rows.size

  spec point = waypoint(race, rows, legs)
  claim is_at(
    race,
    band,
    replay.state_before(race, rows, legs),
    point.tick * race.tick,
    point.spent,
  )
  claim race.fastest(legs) <= point.tick and 0 <= point.tick <= last_tick(race, band)
  claim if legs == 0 {
    point == Waypoint { tick: 0, spent: 0 }
  } else {
    run_in(race, rows, legs - 1).is_safe(band)
      and run_in(race, rows, legs - 1).start() == waypoint(race, rows, legs - 1)
      and run_in(race, rows, legs - 1).end(band) == point
  }

  decreases legs

  if legs > 0 {
    at_waypoint(race, band, rows, legs - 1)
    takes_its_time(race, rows, legs - 1)
    run = run_in(race, rows, legs - 1)
    run_of(race, band, replay.state_before(race, rows, legs - 1), rows[legs - 1].end, run)
    division_is_unique(run.to(), race.tick, run.arrival(), 0)
  }
}

proof fn takes_its_time(race: Race, rows: [Row], index: Int) {
  require is_sound(race, rows), 0 <= index < rows.size

  spec (leg, ticks) = (race.legs[index], rows[index].seconds / race.tick)
  claim replay.is_sound_row(race, leg, replay.state_before(race, rows, index), rows[index])
  claim ticks * race.tick == rows[index].seconds
  claim ticks >= race.fewest_ticks(leg) and (leg is :stop(_) or ticks <= race.most_ticks(leg))
  claim race.fastest(index + 1) == race.fastest(index) + race.fewest_ticks(leg)
}

// A plan that's further behind the speed limits than the spare ticks would finish too late.
proof fn in_good_time(course: Course, rows: [Row], legs: Int) {
  require is_laid_out(course), is_sound(course.race, rows), 0 <= legs <= rows.size

  spec (race, point) = (course.race, hastened(course, rows, legs))
  claim race.fastest(legs) <= point.tick <= race.fastest(legs) + course.spare_ticks
  claim course.has_waypoint(point)

  decreases rows.size - legs

  at_waypoint(race, course.band, rows, legs)
  no_worse_for_haste(course, rows, legs)
  if legs < rows.size {
    in_good_time(course, rows, legs + 1)
    no_worse_for_haste(course, rows, legs + 1)
    takes_its_time(race, rows, legs)
  }
}

// Whether it covers every sound plan, at its own place on the road.
spec fn covers_plans(layer: Layer, course: Course) -> Bool {
  layer.legs_done <= course.race.legs.size
    and layer.scale.bound.is_for(course)
    and layer.last_tick == course.race.fastest(layer.legs_done) + course.spare_ticks
    and every rows: List<Row> {
      if is_sound(course.race, rows) {
        layer.covers(course, hastened(course, rows, layer.legs_done))
      }
    }
}

// Each plan is at a waypoint that's in the band, and in the range of a layer here.
proof fn all_in_good_time(course: Course, legs: Int) {
  require is_laid_out(course), 0 <= legs <= course.race.legs.size

  spec (race, fastest) = (course.race, course.race.fastest(legs))
  claim every rows: List<Row> {
    if is_sound(race, rows) {
      course.has_waypoint(hastened(course, rows, legs))
        and fastest <= hastened(course, rows, legs).tick <= fastest + course.spare_ticks
        and (legs > 0 or hastened(course, rows, legs) == Waypoint { tick: 0, spent: 0 })
    }
  } by {
    in_good_time(course, rows, legs)
  }
}

proof fn one_more_leg(course: Course, before: Layer, after: Layer) {
  require is_laid_out(course), covers_plans(before, course), after.covers_moves(course, before)
  require after.legs_done == before.legs_done + 1, after.legs_done <= course.race.legs.size
  require after.last_tick == before.last_tick + course.race.fewest_ticks(before.next_leg(course))
  require after.scale.bound.is_for(course)
  claim covers_plans(after, course)

  (race, index) = (course.race, before.legs_done)
  prove every rows: List<Row> {
    if is_sound(race, rows) { after.covers(course, hastened(course, rows, index + 1)) }
  } by {
    in_good_time(course, rows, index)
    in_good_time(course, rows, index + 1)
    no_worse_for_haste(course, rows, index + 1)
    takes_its_time(race, rows, index)
    prove course.has_move(
      race.legs[index],
      hastened_run(course, rows, index, hastened(course, rows, index)),
    )
  }
}

proof fn too_little_time(race: Race, band: Band) {
  require band.describes(race), race.fastest(race.legs.size) > last_tick(race, band)
  claim has_no_plan(race)

  prove every rows: List<Row> { not is_sound(race, rows) } by {
    at_waypoint(race, band, rows, rows.size)
  }
}

// Whether no plan finishes before this state, or along with it and with more charge.
spec fn is_unbeaten(race: Race, finish: State) -> Bool {
  every rows: List<Row> {
    if is_sound(race, rows) { not beats(finish_of(race, rows), finish) }
  }
}

// A plan that finishes no later than the layer's first tick is at its first cell.
proof fn at_the_finish(course: Course, layer: Layer, rows: [Row], finish: State) {
  spec (race, point) = (course.race, hastened(course, rows, rows.size))

  require is_laid_out(course), is_sound(race, rows), point.tick >= layer.first
  require race.hours.is_first_after(race.start, layer.first * race.tick, finish.time)
  require point.tick > layer.first
    or finish.charge >= race.reserve + course.band.ceiling(point.tick * race.tick) - point.spent

  claim not beats(finish_of(race, rows), finish)

  at_waypoint(race, course.band, rows, rows.size)
  no_worse_for_haste(course, rows, rows.size)
  calendar.racing_seconds_grow(race.hours, finish_of(race, rows).time, finish.time)
}
