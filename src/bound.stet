// Decides which states and paces the table can leave out.
//
// A state's cost is the energy that it has spent, plus the price of its seconds. No leg adds less
// than its cheapest pace does, so a state that's over a limit stays over it, if the limit grows by
// that much with each leg. The table keeps the states that are under the limit. At the finish, the
// limit says how soon any of the others could have arrived.
import ./band { Band }
import ./paces { Course, Pace, Scout, no_limit, pace_of }
import ./prices { Stretch }
import ./sketch { whole }

// The costs of the states that are kept are from `least` up to, but not including, `limit`.
pub data Bound { stretch: Size, price: Size, least: Int, limit: Int }

pub fn Bound.at_start(course: Course, slack: Size) -> Bound {
  Bound { stretch: 0, price: course.stretches[0].price, least: 0, limit: no_limit }.within(slack)
}

// Lowers the limit to about this many milliseconds' worth above the least cost.
pub fn Bound.within(self, slack: Size) -> Bound {
  gap = slack.checked_mul(@price + prices.usual_sun) else return self
  Bound { ..self, limit: min(@limit, @least + gap / 1000 + 1) }
}

// The first tick at which a state that's left out could be above the reserve.
pub fn Bound.first_tick_left_out(self, course: Course) -> Size {
  course.band.crossing(@price, @limit).next_second().ceil_div(course.race.tick)
}

// Returns the bound after a leg, and lists the paces that could stay within it, fastest first.
pub fn Bound.after(
  self,
  course: Course,
  index: Size,
  edit scout: Scout,
  edit paces: List<Pace>,
) -> Bound {
  stretch = course.stretches[@stretch]
  cheapest = scout.cheap_paces(course, index, @stretch, @gap(), edit paces)
  has_ended = match stretch.corner {
    some(cost) => @limit + cheapest >= cost
    none => stretch.end <= (index + 1) * whole
  }

  if has_ended and @stretch + 1 < course.stretches.size {
    return @after_new_prices(course, index, edit scout, edit paces)
  }

  Bound { ..self, least: @least + cheapest, limit: @limit + cheapest }
}

fn Bound.gap(self) -> Int { max(@limit - @least, 1) }

// The same as `after`, for a leg in which the price changes.
fn Bound.after_new_prices(
  self,
  course: Course,
  index: Size,
  edit scout: Scout,
  edit paces: List<Pace>,
) -> Bound {
  last = course.stretches
    .partition_point(stretch => stretch.end <= (index + 1) * whole)
    .clamp(@stretch + 1, course.stretches.size - 1)
  (leg, stretches) = (course.race.legs[index], course.stretches[@stretch..=last])
  highest = stretches.find_max_by(stretch => stretch.price) else panic("there are two stretches")
  lowest = stretches.find_min_by(stretch => stretch.price) else panic("there are two stretches")

  fast = scout.cheap_paces(course, index, @stretch + highest, @gap(), edit paces)
  fewest = paces[0].ticks
  slow = scout.cheap_paces(course, index, @stretch + lowest, @gap(), edit paces)
  most = paces[paces.size - 1].ticks

  // Any slower pace costs at least the gap more than `slow` at the lowest price, and a higher price
  // only adds to that. The same goes for a faster pace and a lower price. They count only if the
  // leg has such a pace, since they hold the limit down however far the price rises.
  (race, tick) = (course.race, course.race.tick)
  var limit = no_limit
  if leg is :drive(_) and most < course.most_ticks(leg) {
    too_slow = Outlay.costing(slow + @gap(), stretches[lowest].price, (most + 1) * tick)
    limit = least_after(course, index, stretches, @least, too_slow)
  }

  if fewest > race.fewest_ticks(leg) {
    too_fast = Outlay.costing(fast + @gap(), stretches[highest].price, (fewest - 1) * tick)
    limit = min(limit, least_after(course, index, stretches, @least, too_fast))
  }

  paces.clear()
  for ticks in fewest..=most {
    pace = pace_of(race, leg, ticks, @price)
    outlay = Outlay.costing(pace.cost, @price, ticks * tick)
    limit = min(limit, least_after(course, index, stretches, @limit, outlay))
    paces.push(pace)
  }

  var least = limit
  paces.retain(pace => {
    outlay = Outlay.costing(pace.cost, @price, pace.ticks * tick)
    cost = least_after(course, index, stretches, @least, outlay)
    least = min(least, cost)
    cost < limit
  })

  Bound { stretch: last, price: course.stretches[last].price, least, limit }
}

// What a whole leg takes.
data Outlay { seconds: Int, joules: Int }

fn Outlay.costing(cost: Int, price: Size, seconds: Int) -> Outlay {
  Outlay { seconds, joules: cost - price * seconds }
}

const parts = 1 << 24

// The least that a state can cost after a leg, if it cost at least `before`. Each stretch has some
// of the leg's `parts`, and the answer holds however they're divided.
fn least_after(
  course: Course,
  index: Size,
  stretches: [Stretch],
  before: Int,
  outlay: Outlay,
) -> Int {
  var cost = before, done = 0
  for at, stretch in stretches {
    leg_cost = outlay.joules + stretch.price * outlay.seconds
    next = stretches.get(at + 1) else return cost + part_of(leg_cost, parts - done, parts)
    share = match stretch.corner {
      some(corner) =>
        (F64(corner - cost) / F64(leg_cost) * F64(parts)).to_int_clamped(0, parts - done)
      none => if stretch.end <= index * whole { 0 } else { parts - done }
    }

    done += share
    tick = if done % parts == 0 { some(course.race.tick) } else { none }
    cost =
      reprice(course.band, cost + part_of(leg_cost, share, parts), stretch.price, next.price, tick)
  }

  cost
}

// `number * share / total`, rounded down, where the product might not fit.
inline fn part_of(number: Int, share: Int, total: Int) -> Int {
  number.floor_div(total) * share + (number.floor_mod(total) * share).floor_div(total)
}

// The least that a state in the band can cost at the price `to`, if it costs at least `cost` at the
// price `from`. It's at a multiple of `tick`, or if there's none, at any fraction of a second.
//
// If the price rises, the earliest such state is the cheapest, and its battery is empty. If the
// price falls, later ones are cheaper until the battery is full.
fn reprice(band: Band, cost: Int, from: Size, to: Size, tick: Int?) -> Int {
  if cost > band.periods[band.periods.size - 1].most + from * band.end { return no_limit }

  crossing = band.crossing(from, if to >= from { cost } else { cost + band.room })
  step = tick else return cost
    + (to - from) * crossing.start
    + part_of(crossing.rise, to - from, crossing.rate)

  second = crossing.next_second().round_up(step)
  if to >= from { return cost + (to - from) * second }
  min(cost + (to - from) * (second - step), band.most(second) - band.room + to * second)
}
