// Decides which states and paces the table can leave out.
//
// A state's cost is the energy that it has spent, plus the price of its seconds. No leg adds less
// than its cheapest pace does, so a state that's over a limit stays over it, if the limit grows by
// that much with each leg. The table keeps the states that are under the limit. At the finish, the
// limit says how soon any of the others could have arrived.
import ./band { Band }
import ./car { RoughCar, Watts }
import ./prices { Stretch }
import ./race { Action, Race }
import ./sketch { whole }

// It's above every cost.
pub const no_limit = 1 << 60

// What every layer of the table is worked out from.
pub data Course {
  race: read Race,
  band: Band,
  car: RoughCar,
  stretches: List<Stretch>,
  spare_ticks: Size,  // what the deadline leaves at the speed limits
}

// One way to do a leg. Its cost is at the price where the leg begins.
pub data Pace { ticks: Size, watts: Watts, cost: Int }

// The costs of the states that are kept are from `least` up to, but not including, `limit`.
pub data Bound { stretch: Size, price: Size, least: Int, limit: Int }

pub fn Bound.at_start(course: Course, gap: Size) -> Bound {
  Bound { stretch: 0, price: course.stretches[0].price, least: 0, limit: gap }
}

// The first tick at which a state that's left out could be above the reserve.
pub fn Bound.first_tick_left_out(self, course: Course) -> Size {
  course.band.crossing(@price, @limit).ceil_div(course.race.tick)
}

// Returns the bound after a leg, and lists the paces that could stay within it, fastest first.
pub fn Bound.after(self, course: Course, leg: Size, edit paces: List<Pace>) -> Bound {
  var last = @stretch
  while last + 1 < course.stretches.size and course.stretches[last].end <= (leg + 1) * whole {
    last += 1
  }

  if last > @stretch { return @after_new_prices(course, leg, last, edit paces) }
  action = course.race.legs[leg].action
  cheapest = cheap_paces(course, action, course.stretches[@stretch], @gap(), edit paces)
  Bound { ..self, least: @least + cheapest.cost, limit: @limit + cheapest.cost }
}

fn Bound.gap(self) -> Int { max(@limit - @least, 1) }

pub inline fn pace_of(race: Race, action: Action, ticks: Size, price: Size) -> Pace {
  seconds = ticks * race.tick
  watts = race.watts(action, seconds)
  Pace { ticks, watts, cost: (watts + price) * seconds }
}

// Returns the cheapest pace, and lists those that cost less than `gap` more. A stop has only its
// shortest, since staying longer is handled a tick at a time.
//
// Before its watts are rounded up, a segment's cost is convex in its time, and the rounding adds
// less than a joule a second. So once a pace is too dear by that much, so are all beyond it.
fn cheap_paces(
  course: Course,
  action: Action,
  stretch: Stretch,
  gap: Int,
  edit paces: List<Pace>,
) -> Pace {
  race = course.race
  fewest = race.fewest_ticks(action)
  paces.clear()
  :drive(segment) = action else {
    paces.push(pace_of(race, action, fewest, stretch.price))
    return paces[0]
  }

  most = min(race.most_ticks(action), fewest + course.spare_ticks)
  coasting = course.car.coasting(course.car.road_force(segment.grade))
  ideal = F32(segment.meters) * stretch.cruise.seconds_per_meter(coasting) / F32(race.tick)
  middle = (ideal + 0.5).to_int_clamped(fewest, most)
  var cheapest = pace_of(race, action, middle, stretch.price)
  paces.push(cheapest)
  for direction in [-1, 1] {
    paces.reverse()
    var ticks = middle + direction
    while fewest <= ticks <= most {
      pace = pace_of(race, action, ticks, stretch.price)
      if pace.cost - ticks * race.tick >= cheapest.cost + gap { break }
      if pace.cost < cheapest.cost { cheapest = pace }
      paces.push(pace)
      ticks += direction
    }
  }

  paces.retain(pace => pace.cost < cheapest.cost + gap)
  cheapest
}

// The same as `after`, for a leg in which the price changes on the way to the stretch `last`.
fn Bound.after_new_prices(
  self,
  course: Course,
  leg: Size,
  last: Size,
  edit paces: List<Pace>,
) -> Bound {
  (action, stretches) = (course.race.legs[leg].action, course.stretches[@stretch..=last])
  highest = stretches.max_by(stretch => stretch.price) else panic("there are two stretches")
  lowest = stretches.min_by(stretch => stretch.price) else panic("there are two stretches")

  // At each of the prices, a pace outside this range costs at least the gap more than `fast` or
  // `slow` does.
  fast = cheap_paces(course, action, highest, @gap(), edit paces)
  fewest = paces[0].ticks
  slow = cheap_paces(course, action, lowest, @gap(), edit paces)
  most = paces[paces.size - 1].ticks
  var limit = min(
    least_after(course, leg, stretches, @least, fast, @gap()),
    least_after(course, leg, stretches, @least, slow, @gap()),
  )

  paces.clear()
  for ticks in fewest..=most {
    pace = pace_of(course.race, action, ticks, @price)
    limit = min(limit, least_after(course, leg, stretches, @limit, pace))
    paces.push(pace)
  }

  var least = limit
  paces.retain(pace => {
    cost = least_after(course, leg, stretches, @least, pace)
    least = min(least, cost)
    cost < limit
  })

  Bound { stretch: last, price: course.stretches[last].price, least, limit }
}

// The least that a state can cost after a leg, if it cost at least `before`, and the leg costs at
// least `extra` more than this pace does. Each stretch has its share of the leg.
fn least_after(
  course: Course,
  leg: Size,
  stretches: [Stretch],
  before: Int,
  pace: Pace,
  extra: Int = 0,
) -> Int {
  var cost = before, place = leg * whole
  for index, stretch in stretches {
    end = min(stretch.end, (leg + 1) * whole)
    leg_cost = (pace.watts + stretch.price) * pace.ticks * course.race.tick + extra
    cost += leg_cost.floor_div(whole) * (end - place)
      + leg_cost.floor_mod(whole) * (end - place) / whole
    place = end
    if stretches.get(index + 1) is some(next) {
      tick = if place % whole == 0 { some(course.race.tick) } else { none }
      cost = reprice(course.band, cost, stretch.price, next.price, tick)
    }
  }

  cost
}

// The least that a state in the band can cost at the price `to`, if it costs at least `cost` at the
// price `from`. It's at a multiple of `tick`, or if there's none, at any fraction of a second.
fn reprice(band: Band, cost: Int, from: Size, to: Size, tick: Int?) -> Int {
  if cost > band.periods[band.periods.size - 1].most + from * band.end { return no_limit }

  // Any earlier, it would have spent more than it can.
  if to >= from {
    second = band.crossing(from, cost)
    return cost + (to - from) * if tick is some(step) { second.round_up(step) } else { second - 1 }
  }

  // From this second on, even a full battery costs that much.
  second = band.crossing(from, cost + band.room)
  (before, full) = match tick {
    some(step) => (second.round_up(step) - step, second.round_up(step))
    none => (second - 1, max(second - 1, 0))
  }

  least = min(cost - (from - to) * before, band.most(full) - band.room + to * full)
  max(least, cost - (from - to) * second)
}
