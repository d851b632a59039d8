// Decides which states and paces the table can leave out.
//
// A state's cost is the energy that it has spent, plus the price of its seconds. No leg adds less
// than its cheapest pace does, so a state that's over a limit stays over it, if the limit grows by
// that much with each leg. The table keeps the states that are under the limit. At the finish, the
// limit says how soon any of the others could have arrived.
import ./band { Band, Crossing, Period, band_rises, in_period, periods_are_ordered }
import ./paces { Course, Pace, Scout, lists, no_limit, pace_of }
import ./prices { Price, Stretch }
import ./race { Leg, TickLength }
import ./run { Run, ends_in_band, is_in_band, keeps_drawing }
import ./sketch { whole }

part proofs/bound

// A real state's cost is within 2^51 of zero, and the highest limit is as near to `no_limit`.
pub type Cost = Int where -(1 << 58) <= it <= no_limit + (1 << 58)

// The costs of the states that are kept are from `least` up to, but not including, `limit`.
pub data Bound { stretch: Size, price: Price, least: Cost, limit: Cost }

pub fn Bound.is_for(self, course: Course) -> Bool {
  @stretch < course.stretches.size and @price == course.stretches[@stretch].price
}

pub fn Bound.at_start(course: Course, slack: Size) -> Bound {
  Bound { stretch: 0, price: course.stretches[0].price, least: 0, limit: no_limit }.within(slack)
}

// Lowers the limit to about this many milliseconds' worth above the least cost.
pub fn Bound.within(self, slack: Size) -> Bound {
  gap = slack.checked_mul(@price + prices.usual_sun) else return self
  Bound { ..self, limit: min(@limit, @least + gap / 1000 + 1) }
}

// The first tick at which a state that's left out could be above the reserve.
pub fn Bound.first_tick_left_out(self, course: Course) -> Size {
  claim every tick: Size, spent: Int {
    if is_in_band(course.band, tick * course.race.tick, spent)
        and spent + @price * tick * course.race.tick >= @limit {
      tick >= result
    }
  }

  crossing = course.band.crossing(@price, @limit)
  second = crossing.next_second()
  prove every later in 0..=course.band.end {
    if course.band.ceiling(later) + @price * later >= @limit { later >= second }
  } by {
    from_next_second(course.band, @price, @limit, crossing, later)
  }

  second.ceil_div(course.race.tick)
}

// A run that begins at or above `least` ends at or above the next. If it ends under the next limit,
// it began under this one, at a pace that's listed.
pub spec fn Bound.holds_for(self, next: Bound, band: Band, paces: [Pace], run: Run) -> Bool {
  (first, last) = (run.first_cost(@price), run.last_cost(band, next.price))
  first < @least
    or (last >= next.least and (last >= next.limit or (first < @limit and lists(paces, run.ticks))))
}

pub spec fn Bound.leads_to(self, next: Bound, course: Course, leg: Leg, paces: [Pace]) -> Bool {
  next.is_for(course) and course.has_paces(leg, @price, paces) and every run: Run {
    if course.has_run(leg, run) { @holds_for(next, course.band, paces, run) }
  }
}

// Returns the bound after a leg, and lists the paces that could stay within it, fastest first.
pub fn Bound.after(
  self,
  course: Course,
  index: Size,
  edit scout: Scout,
  edit paces: List<Pace>,
) -> Bound {
  proved require scout.is_for(course) and @is_for(course)
  claim scout.is_for(course) and @leads_to(result, course, course.race.legs[index], paces)

  // At a steady price, both costs rise by what the cheapest pace adds.
  spec rise = result.limit - @limit
  claim if result.stretch == @stretch {
    result.least == @least + rise
      and (every pace in paces { pace.cost >= rise })
      and every run: Run {
        if course.has_run(course.race.legs[index], run) {
          run.last_cost(course.band, @price) >= run.first_cost(@price) + rise
        }
      }
  }

  stretch = course.stretches[@stretch]
  cheapest = scout.cheap_paces(course, index, @stretch, @gap(), edit paces)
  has_ended = match stretch.corner {
    some(cost) => @limit + cheapest >= cost
    none => stretch.end <= (index + 1) * whole
  }

  if has_ended and @stretch + 1 < course.stretches.size {
    return @after_new_prices(course, index, edit scout, edit paces)
  }

  spec leg = course.race.legs[index]
  prove every pace in paces { pace.cost >= cheapest } by {
    unfold course.has_pace(leg, @price, pace)
  }

  prove every run: Run {
    if course.has_run(leg, run) {
      run.last_cost(course.band, @price)
        >= run.first_cost(@price) + cheapest + if lists(paces, run.ticks) { 0 } else { @gap() }
    }
  } by {
    ends_in_band(course.band, run)
  }

  Bound { ..self, least: @least + cheapest, limit: @limit + cheapest }
}

fn Bound.gap(self) -> Int { max(@limit - @least, 1) }

// The same as `after`, for a leg in which the price changes.
fn Bound.after_new_prices(
  self,
  course: Course,
  index: Size,
  edit scout: Scout,
  edit paces: List<Pace>,
) -> Bound {
  proved require @stretch + 1 < course.stretches.size
  claim result.stretch > @stretch
  proved require scout.is_for(course) and @is_for(course)
  claim scout.is_for(course) and @leads_to(result, course, course.race.legs[index], paces)

  last = course.stretches
    .partition_point(stretch => stretch.end <= (index + 1) * whole)
    .clamp(@stretch + 1, course.stretches.size - 1)
  (leg, stretches) = (course.race.legs[index], course.stretches[@stretch..=last])
  highest = stretches.find_max_by(stretch => stretch.price) else panic("there are two stretches")
  lowest = stretches.find_min_by(stretch => stretch.price) else panic("there are two stretches")

  fast = scout.cheap_paces(course, index, @stretch + highest, @gap(), edit paces)
  fewest = paces[0].ticks
  proof unlisted_paces(course, leg, stretches[highest].price, fast, @gap(), paces)

  slow = scout.cheap_paces(course, index, @stretch + lowest, @gap(), edit paces)
  most = paces[paces.size - 1].ticks
  proof unlisted_paces(course, leg, stretches[lowest].price, slow, @gap(), paces)

  // Any slower pace costs at least the gap more than `slow` at the lowest price, and a higher price
  // only adds to that. The same goes for a faster pace and a lower price. They count only if the
  // leg has such a pace, since they hold the limit down however far the price rises.
  (race, tick) = (course.race, course.race.tick)
  var limit = no_limit
  if leg is :drive(_) and most < course.most_ticks(leg) {
    too_slow = Outlay.costing(slow + @gap(), stretches[lowest].price, (most + 1) * tick)
    limit = least_after(course, index, stretches, @least, too_slow)
    prove every run: Run {
      if course.has_run(leg, run) and run.ticks > most { too_slow.is_under(stretches, run) }
    } by {
      costs_more(course, leg, stretches, run, stretches[lowest].price, too_slow)
    }
  }

  if fewest > race.fewest_ticks(leg) {
    too_fast = Outlay.costing(fast + @gap(), stretches[highest].price, (fewest - 1) * tick)
    limit = min(limit, least_after(course, index, stretches, @least, too_fast))
    prove every run: Run {
      if course.has_run(leg, run) and run.ticks < fewest { too_fast.is_under(stretches, run) }
    } by {
      costs_more(course, leg, stretches, run, stretches[highest].price, too_fast)
    }
  }

  spec new_price = course.stretches[last].price
  paces.clear()
  for ticks in fewest..most + 1 {
    invariant course.has_paces(leg, @price, paces)
    invariant paces.size == ticks - fewest
      and every at in 0..paces.size { paces[at].ticks == fewest + at }
    invariant every run: Run {
      if course.has_run(leg, run) and run.first_cost(@price) >= @least {
        run.last_cost(course.band, new_price) >= limit
          or (fewest <= run.ticks <= most
            and (run.ticks >= ticks or run.first_cost(@price) < @limit))
      }
    }

    pace = pace_of(race, leg, ticks, @price)
    outlay = Outlay.costing(pace.cost, @price, ticks * tick)
    limit = min(limit, least_after(course, index, stretches, @limit, outlay))
    proof {
      unfold course.cost(leg, ticks, @price)
      own_outlay(course, leg, stretches, @price, pace)
    }

    paces.push(pace)
  }

  var least = limit
  tried = paces.take()
  for at, pace in tried {
    invariant least <= limit and course.has_paces(leg, @price, paces)
    invariant every kept in paces { kept.ticks < fewest + at }
    invariant every run: Run {
      if course.has_run(leg, run)
          and run.first_cost(@price) >= @least
          and fewest <= run.ticks < fewest + at {
        run.last_cost(course.band, new_price) >= if lists(paces, run.ticks) { least } else { limit }
      }
    }

    outlay = Outlay.costing(pace.cost, @price, pace.ticks * tick)
    cost = least_after(course, index, stretches, @least, outlay)
    proof own_outlay(course, leg, stretches, @price, pace)
    least = min(least, cost)
    if cost < limit { paces.push(pace) }
  }

  Bound { stretch: last, price: course.stretches[last].price, least, limit }
}

// What a whole leg takes.
data Outlay { seconds: Int, joules: Int }

fn Outlay.costing(cost: Int, price: Size, seconds: Int) -> Outlay {
  Outlay { seconds, joules: cost - price * seconds }
}

// Whether the run costs at least as much at each of these prices.
spec fn Outlay.is_under(self, stretches: [Stretch], run: Run) -> Bool {
  opaque

  every stretch in stretches {
    @joules + stretch.price * @seconds <= (run.watts + stretch.price) * run.ticks * run.tick
  }
}

const parts = 1 << 24

// The least that a state can cost after a leg, if it cost at least `before`. Each stretch has some
// of the leg's `parts`, and the answer holds however they're divided.
fn least_after(
  course: Course,
  index: Size,
  stretches: [Stretch],
  before: Int,
  outlay: Outlay,
) -> Int {
  require stretches.size > 0
  claim every run: Run {
    if is_bounded(course, stretches, before, outlay, run) {
      run.last_cost(course.band, stretches[stretches.size - 1].price) >= result
    }
  }

  var cost = before, done = 0

  for at, stretch in stretches {
    invariant every run: Run {
      if is_bounded(course, stretches, before, outlay, run) {
        partway(course.band, run, done).cost(stretches[at].price) >= cost * parts
      }
    }

    leg_cost = outlay.joules + stretch.price * outlay.seconds
    next = stretches.get(at + 1) else {
      rest = part_of(leg_cost, parts - done, parts)
      prove every run: Run {
        if is_bounded(course, stretches, before, outlay, run) {
          run.last_cost(course.band, stretch.price) >= cost + rest
        }
      } by {
        share_of_run(course.band, run, stretch.price, leg_cost, done, parts - done)
      }

      return cost + rest
    }

    share = match stretch.corner {
      some(corner) =>
        (F64(corner - cost) / F64(leg_cost) * F64(parts)).to_int_clamped(0, parts - done)
      none => if stretch.end <= index * whole { 0 } else { parts - done }
    }

    done += share
    tick = if done % parts == 0 { some(course.race.tick) } else { none }
    cost += part_of(leg_cost, share, parts)
    prove every run: Run {
      if is_bounded(course, stretches, before, outlay, run) {
        partway(course.band, run, done).costs_at_least(course.band, cost, stretch.price, tick)
      }
    } by {
      unfold outlay.is_under(stretches, run)
      share_of_run(course.band, run, stretch.price, leg_cost, done - share, share)
    }

    cost = reprice(course.band, cost, stretch.price, next.price, tick)
  }

  cost
}

// `number * share / total`, rounded down, where the product might not fit.
inline fn part_of(number: Int, share: Int, total: Int) -> Int {
  claim if total > 0 { result * total <= number * share }

  number.floor_div(total) * share + (number.floor_mod(total) * share).floor_div(total)
}

// The least that a state in the band can cost at the price `to`, if it costs at least `cost` at the
// price `from`. It's at a multiple of `tick`, or if there's none, at any fraction of a second.
//
// If the price rises, the earliest such state is the cheapest, and its battery is empty. If the
// price falls, later ones are cheaper until the battery is full.
fn reprice(band: Band, cost: Int, from: Price, to: Price, tick: TickLength?) -> Int {
  claim every point: Point {
    if point.costs_at_least(band, cost, from, tick) { point.cost(to) >= result * parts }
  }

  if cost > band.periods[band.periods.size - 1].most + from * band.end {
    prove every point: Point { not point.costs_at_least(band, cost, from, tick) } by {
      under_the_top(band, from, point)
    }

    return no_limit
  }

  crossing = band.crossing(from, if to >= from { cost } else { cost + band.room })
  step = tick else {
    added = part_of(crossing.rise, to - from, crossing.rate)
    least = cost + (to - from) * crossing.start + added
    prove every point: Point {
      if point.costs_at_least(band, cost, from, tick) { point.cost(to) >= least * parts }
    } by {
      around_crossing(
        band,
        from,
        if to >= from { cost } else { cost + band.room },
        crossing,
        point.moment,
      )
      repriced_anywhere(band, cost, from, to, crossing, point, added)
    }

    return least
  }

  second = crossing.next_second().round_up(step)
  least = if to >= from {
    cost + (to - from) * second
  } else {
    min(cost + (to - from) * (second - step), band.most(second) - band.room + to * second)
  }

  prove every point: Point {
    if point.costs_at_least(band, cost, from, tick) { point.cost(to) >= least * parts }
  } by {
    repriced_on_grid(band, cost, from, to, crossing, point, step, second)
  }

  least
}
