// Why the table can end at `latest_finish`. A plan is hastened by cutting out the time that it
// waits after the sun has gone. Then it finishes by that tick, no later than it did, and with no
// less charge.
part of planner

// Every hastened plan finishes by this tick.
spec fn last_hastened_tick(race: Race, band: Band) -> Int {
  min(last_tick(race, band), dark_tick(race, band) + race.slowest(race.legs.size))
}

// Where a plan is after this many legs, once it's hastened.
spec fn hastened(course: Course, rows: [Row], legs: Int) -> Waypoint {
  opaque

  decreases legs

  if not (0 < legs <= rows.size and is_sound(course.race, rows)) {
    return Waypoint { tick: 0, spent: 0 }
  }

  hastened_run(course, rows, legs - 1, hastened(course, rows, legs - 1)).end(course.band)
}

spec fn hastened_run(course: Course, rows: [Row], leg: Int, start: Waypoint) -> Run {
  require is_sound(course.race, rows), 0 <= leg < rows.size

  cut_short(course, course.race.legs[leg], run_in(course.race, rows, leg), start).moved_to(start)
}

spec fn cut_short(course: Course, leg: Leg, run: Run, start: Waypoint) -> Run {
  if leg is :drive(_) { return run }
  until_dark = dark_tick(course.race, course.band) - start.tick
  run.until(min(run.ticks, max(course.race.fewest_ticks(leg), until_dark)))
}

// The two only differ in the dark, where the first is no later and has spent no more.
spec fn is_ahead(course: Course, first: Waypoint, second: Waypoint) -> Bool {
  course.has_waypoint(first)
    and (first == second
      or (dark_tick(course.race, course.band) <= first.tick <= second.tick
        and first.spent <= second.spent))
}

proof fn stays_ahead(course: Course, leg: Leg, run: Run, start: Waypoint) {
  require run.is_safe(course.band),
    run.tick == course.race.tick,
    is_ahead(course, start, run.start())
  require leg is :drive(_) or run.watts >= 0

  spec hasty = cut_short(course, leg, run, start).moved_to(start)
  claim hasty.is_safe(course.band) and hasty.start() == start
  claim is_ahead(course, hasty.end(course.band), run.end(course.band))

  short = cut_short(course, leg, run, start)
  splits(course.band, run, short.ticks)
  ends_in_band(course.band, run.after(course.band, short.ticks))
  if start != run.start() { moves_earlier(course.band, short, start) }
  ends_in_band(course.band, hasty)
}

proof fn no_worse_for_haste(course: Course, rows: [Row], legs: Int) {
  require course.band.describes(course.race), is_sound(course.race, rows), 0 <= legs <= rows.size

  spec (race, point) = (course.race, hastened(course, rows, legs))
  claim is_ahead(course, point, waypoint(race, rows, legs))
  claim race.fastest(legs) <= point.tick <= dark_tick(race, course.band) + race.slowest(legs)
  claim if legs == 0 {
    point == Waypoint { tick: 0, spent: 0 }
  } else {
    before = hastened(course, rows, legs - 1)
    run = hastened_run(course, rows, legs - 1, before)
    run.is_safe(course.band) and run.start() == before and run.end(course.band) == point
  }

  decreases legs

  unfold hastened(course, rows, legs)
  at_waypoint(race, course.band, rows, legs)
  if legs > 0 {
    no_worse_for_haste(course, rows, legs - 1)
    takes_its_time(race, rows, legs - 1)
    slower_legs(race, legs - 1)
    prove race.slowest(legs)
      == race.slowest(legs - 1) + race.most_ticks_without_waiting(race.legs[legs - 1])
    stays_ahead(
      course,
      race.legs[legs - 1],
      run_in(race, rows, legs - 1),
      hastened(course, rows, legs - 1),
    )
  }
}

proof fn slower_legs(race: Race, legs: Int) {
  require 0 <= legs <= race.legs.size
  claim 0 <= race.fastest(legs) <= race.slowest(legs)
  decreases legs

  if legs > 0 { slower_legs(race, legs - 1) }
}
