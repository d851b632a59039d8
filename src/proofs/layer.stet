// Why a layer covers the end of every run whose start the one before it covers.
part of layer

spec fn Layer.cell_at(self, tick: Int) -> i32 {
  if @first <= tick < @end { @cells.get(tick - @origin) else unreachable } else { unreachable }
}

spec fn Layer.meaning(self, course: Course, tick: Int) -> Int {
  @scale.meaning(course.band, tick * course.race.tick, @cell_at(tick))
}

// Whether only the range and the cells differ.
spec fn Layer.is_like(self, other: Layer) -> Bool {
  @legs_done == other.legs_done and @last_tick == other.last_tick and @scale == other.scale
}

// Whether the two are after the same legs, and at the same price.
spec fn Layer.is_at_place_of(self, other: Layer) -> Bool {
  @legs_done == other.legs_done
    and @last_tick == other.last_tick
    and @scale.bound.stretch == other.scale.bound.stretch
    and @scale.bound.price == other.scale.bound.price
}

spec fn Layer.has_cells_of(self, other: Layer) -> Bool {
  every tick in min(@first, other.first)..max(@end, other.end) {
    @cell_at(tick) == other.cell_at(tick)
  }
}

spec fn Layer.covers_all_of(self, course: Course, other: Layer) -> Bool {
  every point: Waypoint {
    if other.covers(course, point) { @covers(course, point) }
  }
}

spec fn is_stay(course: Course, run: Run) -> Bool {
  run.tick == course.race.tick
    and run.watts == course.race.car.electronics
    and run.is_safe(course.band)
}

// Whether it covers the end of each stay that begins in `start`, and is over before this tick.
spec fn Layer.covers_stays(self, course: Course, start: Layer, end: Int) -> Bool {
  every run: Run {
    if is_stay(course, run) and start.covers(course, run.start()) and run.arrival() < end {
      @covers(course, run.end(course.band))
    }
  }
}

// A stay only adds to the cost.
proof fn stay_until(course: Course, run: Run, ticks: Int, price: Price) {
  require is_stay(course, run), 0 <= ticks <= run.ticks

  spec shorter = run.until(ticks)
  claim is_stay(course, shorter) and is_stay(course, run.after(course.band, ticks))
  claim run.after(course.band, ticks).end(course.band) == run.end(course.band)
  claim run.first_cost(price)
    <= shorter.last_cost(course.band, price)
    <= run.last_cost(course.band, price)
  claim course.has_waypoint(run.end(course.band)) and course.has_waypoint(shorter.end(course.band))
  claim ticks > 0 or shorter.end(course.band) == run.start()

  splits(course.band, run, ticks)
  ends_in_band(course.band, shorter)
  ends_in_band(course.band, run.after(course.band, ticks))
}

// No stay that's kept is at a tick before the first.
proof fn no_early_stays(course: Course, layer: Layer) {
  claim layer.covers_stays(course, layer, layer.first + 1)

  prove every run: Run {
    if is_stay(course, run) and layer.covers(course, run.start()) and run.arrival() <= layer.first {
      layer.covers(course, run.end(course.band))
    }
  } by {
    stay_until(course, run, 0, layer.scale.bound.price)
  }
}

// Once a stay is left out, so is any longer one.
proof fn no_late_stays(course: Course, start: Layer, layer: Layer, end: Int) {
  require layer.covers_all_of(course, start), layer.covers_stays(course, start, layer.end + 1)
  claim layer.covers_stays(course, start, end)

  prove every run: Run {
    if is_stay(course, run) and start.covers(course, run.start()) and run.arrival() > layer.end {
      layer.covers(course, run.end(course.band))
    }
  } by {
    ticks = max(layer.end - run.departure, 0)
    stay_until(course, run, ticks, layer.scale.bound.price)
    prove layer.covers(course, run.until(ticks).end(course.band))
  }
}

// Whether it covers the end of each run at one of the leg's paces, that begins in `before`.
spec fn Layer.covers_runs(self, course: Course, before: Layer) -> Bool {
  every run: Run {
    if before.leads_on(course, run) and course.has_run(before.next_leg(course), run) {
      @covers(course, run.end(course.band))
    }
  }
}

proof fn covers_end(course: Course, layer: Layer, run: Run) {
  require run.tick == course.race.tick, layer.admits(course, run.end(course.band))
  require layer.scale.has_end_of(course.band, run, layer.cell_at(run.arrival()))
  claim layer.covers(course, run.end(course.band))
}

// A stop is its shortest stay, and then a longer one.
proof fn longer_stops(course: Course, before: Layer, shortest: Layer, layer: Layer) {
  spec leg = before.next_leg(course)

  require leg is :stop(_), shortest.covers_runs(course, before)
  require layer.covers_stays(course, shortest, before.last_tick + course.race.fewest_ticks(leg) + 1)

  claim layer.covers_moves(course, before)

  prove every run: Run {
    if before.leads_on(course, run) and course.has_move(leg, run) {
      layer.covers(course, run.end(course.band))
    }
  } by {
    fewest = course.race.fewest_ticks(leg)
    stay_until(course, run, fewest, 0)
    prove shortest.covers(course, run.until(fewest).end(course.band))
  }
}

proof fn priced_paces(course: Course, leg: Leg, price: Price, paces: [Pace]) {
  require course.has_paces(leg, price, paces)
  claim kernel.are_priced(paces, price, course.race.tick)
  claim every pace in paces {
    pace.watts == course.race.watts(leg, pace.ticks * course.race.tick)
  } by {
    unfold course.has_pace(leg, price, pace)
  }
}

// Whether the run is one that the kernel tries.
spec fn Layer.starts(self, course: Course, paces: [Pace], run: Run) -> Bool {
  @cost_of(course, run.start()) < @scale.bound.limit
    and @cell_at(run.departure) != unreachable
    and @meaning(course, run.departure) <= @cost_of(course, run.start())
    and any pace in paces { pace.is_of(run) }
}

// Whether the run is one that the kernel tries, or else ends over the limit.
spec fn Layer.tries_or_leaves_out(self, course: Course, before: Layer, run: Run) -> Bool {
  end = run.end(course.band)
  @admits(course, end)
    and (@cost_of(course, end) >= @scale.bound.limit or before.starts(course, @paces, run))
}

// Whether all but the cells are as they should be, one leg after `before`.
spec fn Layer.is_leg_after(self, course: Course, before: Layer) -> Bool {
  leg = before.next_leg(course)
  @legs_done == before.legs_done + 1
    and @legs_done <= course.race.legs.size
    and @last_tick == before.last_tick + course.race.fewest_ticks(leg)
    and @scale.bound.is_for(course)
    and kernel.are_priced(@paces, before.scale.bound.price, course.race.tick)
    and (@scale.bound.stretch != before.scale.bound.stretch
      or is_steady(before.scale, @scale, @paces))
    and every run: Run {
      if before.leads_on(course, run) and course.has_run(leg, run) {
        @tries_or_leaves_out(course, before, run)
      }
    }
}

// Whether it has a cell for each tick at which a pace could arrive in time.
spec fn Layer.has_room_for_arrivals(self, before: Layer) -> Bool {
  @origin == @first - block_size
    and @paces.size > 0
    and @first <= before.first + @paces[0].ticks
    and @end >= min(before.end + @paces[@paces.size - 1].ticks, @last_tick + 1)
}

spec fn Layer.keeps(self, course: Course, point: Waypoint, limit: Int) -> Bool {
  @covers(course, point) and @cost_of(course, point) < limit <= @scale.bound.limit
}

spec fn Layer.holds_as(self, course: Course, scale: Scale, point: Waypoint) -> Bool {
  scale.holds(
    course.band,
    point.tick * course.race.tick,
    @cell_at(point.tick),
    @cost_of(course, point),
  )
}

// Whether a cost is no higher than the limit, or than any cell from one tick up to another.
spec fn Layer.has_none_under(self, course: Course, cost: Int, from: Int, to: Int) -> Bool {
  cost <= @scale.bound.limit and every tick in from..to {
    if is_in_time(course, tick) { cost <= @meaning(course, tick) }
  }
}

spec fn is_in_time(course: Course, tick: Int) -> Bool {
  tick * course.race.tick <= calendar.max_time
}
