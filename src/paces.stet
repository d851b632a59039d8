// Finds the ways to do a leg that cost little more than the cheapest.
import ./band { Band }
import ./car { Car, RoughCar, Watts }
import ./prices { Price, Stretch }
import ./race { Leg, Race, Segment }
import ./run { Run, Waypoint, is_in_band }

part proofs/paces

// It's above every cost.
pub const no_limit = 1 << 60

// The cost of what can't be done. It's over every limit, even with a leg's gain taken off.
pub const impossible = 2 * no_limit

// What every layer of the table is worked out from.
pub data Course {
  race: read Race,
  band: Band,
  car: RoughCar,
  stretches: List<Stretch>,
  spare_ticks: Size,  // the most that the best plan can be behind the speed limits
}

// Any slower is below the minimum speed, or too late.
pub inline fn Course.most_ticks(self, leg: Leg) -> Size {
  min(@race.most_ticks(leg), @race.fewest_ticks(leg) + @spare_ticks)
}

// Whether a leg has a pace of this many ticks. A stop has only its shortest.
pub spec fn Course.allows(self, leg: Leg, ticks: Int) -> Bool {
  fewest = @race.fewest_ticks(leg)
  ticks == fewest
    or (leg is :drive(_) and fewest <= ticks <= min(@race.most_ticks(leg), fewest + @spare_ticks))
}

pub spec fn Course.cost(self, leg: Leg, ticks: Int, price: Price) -> Int {
  opaque

  require @allows(leg, ticks)
  claim -max_pace_cost <= result <= max_pace_cost

  (@race.watts(leg, ticks * @race.tick) + price) * ticks * @race.tick
}

pub const max_pace_cost = 1 << 53

// One way to do a leg. Its cost is at the price where the leg begins.
pub data Pace { ticks: Size, watts: Watts, cost: Int }

// How much a line of costs rises for each tick.
pub const max_slope = 1 << 33
pub type Slope = Int where -max_slope <= it <= max_slope

// Its cost, less what a line with this slope rises by in its time. Hot loops call it, so its claims
// stand in for guards.
pub inline fn Pace.tilted(self, slope: Slope) -> Int {
  claim if @is_in_range() { result == @cost - slope * @ticks }
  claim if @is_in_range() and @ticks <= 1 << 24 { -(1 << 59) <= result <= 1 << 59 }

  @cost -% slope *% @ticks
}

pub spec fn Pace.is_in_range(self) -> Bool {
  @ticks <= 1 << 26 and -max_pace_cost <= @cost <= max_pace_cost
}

pub spec fn Course.has_pace(self, leg: Leg, price: Price, pace: Pace) -> Bool {
  opaque

  @allows(leg, pace.ticks)
    and pace.watts == @race.watts(leg, pace.ticks * @race.tick)
    and pace.cost == @cost(leg, pace.ticks, price)
}

// Whether these are some of a leg's paces, fastest first.
pub spec fn Course.has_paces(self, leg: Leg, price: Price, paces: [Pace]) -> Bool {
  is_fastest_first(paces) and every pace in paces { @has_pace(leg, price, pace) }
}

// Whether this is a safe way to do the leg, at one of its paces.
pub spec fn Course.has_run(self, leg: Leg, run: Run) -> Bool {
  run.tick == @race.tick
    and @allows(leg, run.ticks)
    and run.watts == @race.watts(leg, run.ticks * run.tick)
    and run.is_safe(@band)
}

// The same, but a stop may last longer than it has to.
pub spec fn Course.has_move(self, leg: Leg, run: Run) -> Bool {
  if leg is :drive(_) { return @has_run(leg, run) }
  run.tick == @race.tick
    and run.ticks >= @race.fewest_ticks(leg)
    and run.watts == @race.car.electronics
    and run.is_safe(@band)
}

pub spec fn Course.has_waypoint(self, point: Waypoint) -> Bool {
  is_in_band(@band, point.tick * @race.tick, point.spent)
}

pub spec fn is_fastest_first(paces: [Pace]) -> Bool {
  every slow in 0..paces.size {
    every fast in 0..slow { paces[fast].ticks < paces[slow].ticks }
  }
}

pub spec fn Pace.is_of(self, run: Run) -> Bool { @ticks == run.ticks and @watts == run.watts }

pub spec fn lists(paces: [Pace], ticks: Int) -> Bool {
  any pace in paces { pace.ticks == ticks }
}

pub inline fn pace_of(race: Race, leg: Leg, ticks: Size, price: Size) -> Pace {
  seconds = ticks * race.tick
  watts = race.watts(leg, seconds)
  Pace { ticks, watts, cost: (watts + price) * seconds }
}

const lanes = 8

// The paces from a number of ticks on, one in each vector lane.
data Batch { ticks: Size, watts: [Int; lanes], costs: [Int; lanes] }

spec fn Batch.is_for(self, course: Course, leg: Leg, price: Price) -> Bool {
  course.allows(leg, @ticks) and every k in 0..lanes {
    if course.allows(leg, @ticks + k) {
      @watts[k] == course.race.watts(leg, (@ticks + k) * course.race.tick)
        and @costs[k] == course.cost(leg, @ticks + k, price)
    } else {
      @costs[k] == impossible
    }
  }
}

// Any pace beyond `most` ticks costs `impossible`.
inline fn Batch.new(
  course: Course,
  segment: Segment,
  price: Price,
  ticks: Size,
  most: Size,
) -> Batch {
  spec leg = Leg.drive(segment)
  proved require course.allows(leg, ticks) and most == course.most_ticks(leg)
  claim result.ticks == ticks and result.is_for(course, leg, price)

  race = course.race
  var watts = [0; lanes], costs = [0; lanes], doubts = 0
  for k in 0..lanes {
    invariant every done in 0..k {
      if doubts == 0 and course.allows(leg, ticks + done) {
        watts[done] == race.watts(leg, (ticks + done) * race.tick)
      }
    }

    proof if course.allows(leg, ticks + k) { allowed_time(course, leg, ticks + k) }
    seconds = i32.wrap((ticks + k) *% race.tick)
    (rounded, is_sure) =
      race.car.quick_watts(segment.meters, segment.grade, segment.headwind, seconds)
    watts[k] = rounded
    doubts |= if is_sure { 0 } else { 1 }
  }

  if doubts != 0 {
    for k in 0..lanes {
      watts[k] = race.watts(:drive(segment), (ticks + k) * race.tick)
    }
  }

  prove every k in 0..lanes {
    if ticks + k <= most {
      watts[k] == race.watts(leg, (ticks + k) * race.tick)
        and (watts[k] +% price) *% ((ticks + k) *% race.tick) == course.cost(leg, ticks + k, price)
    }
  } by {
    allowed_time(course, leg, ticks + k)
  }

  for k in 0..lanes {
    costs[k] = if ticks + k <= most {
      (watts[k] +% price) *% ((ticks + k) *% race.tick)
    } else {
      impossible
    }
  }

  Batch { ticks, watts, costs }
}

inline fn Batch.least(self) -> Int {
  claim every k in 0..lanes { result <= @costs[k] }
  claim result == no_limit or any k in 0..lanes { result == @costs[k] }

  var least = no_limit
  for k in 0..lanes { least = min(least, @costs[k]) }
  least
}

// Before its watts are rounded up, a segment's cost is convex in its time, and the rounding adds
// less than a joule a second. So once a pace is too dear by that much, so are all beyond it.
inline fn Batch.is_beyond(self, k: Size, limit: Int, tick: Size) -> Bool {
  @costs[k] - (@ticks + k) * tick >= limit
}

inline fn Batch.list_under(self, limit: Int, edit paces: List<Pace>) {
  claim @adds_under(limit, old paces, paces)

  var cheap: u32 = 0
  for k in 0..lanes {
    cheap |= if @costs[k] < limit { u32(1) << k } else { 0 }
  }

  spec var passed = 0
  while cheap != 0 {
    invariant every k in 0..lanes {
      ((cheap >> k) & 1 == 1) == (k >= passed and @costs[k] < limit)
    }

    invariant every k in 0..passed {
      if @costs[k] < limit { lists(paces, @ticks + k) }
    }

    invariant every at in (old paces).size..paces.size {
      @has_under(limit, paces[at]) and paces[at].ticks < @ticks + passed
    }

    k = cheap.trailing_zeros()
    paces.push(Pace { ticks: @ticks + k, watts: @watts[k], cost: @costs[k] })
    spec passed = k + 1
    cheap &= cheap - 1
  }
}

spec fn Batch.has_under(self, limit: Int, pace: Pace) -> Bool {
  k = pace.ticks - @ticks
  0 <= k < lanes and pace.watts == @watts[k] and pace.cost == @costs[k] and pace.cost < limit
}

// The batch around a segment's ideal time, and the range of ticks that the segment may take.
data Opening { batch: Batch, least: Int, fewest: Size, most: Size }

const look_ahead = 16

// Works out the openings of several legs at a time. Each is a long chain of steps, and this lets
// the processor overlap them.
pub type Scout {
  stretch: Size = 0,
  first: Size = 0,  // the leg of `openings[0]`
  openings: List<Opening> = [],
}

// Whether what it has worked out is for this course.
pub spec fn Scout.is_for(self, course: Course) -> Bool {
  every index in 0..@openings.size {
    @stretch < course.stretches.size
      and @first + index < course.race.legs.size
      and @openings[index].is_for(
        course,
        course.race.legs[@first + index],
        course.stretches[@stretch].price,
      )
  }
}

spec fn Opening.is_for(self, course: Course, leg: Leg, price: Price) -> Bool {
  opaque

  leg is :stop(_)
    or (@has_range(course, leg) and @batch.is_for(course, leg, price) and @least == @batch.least())
}

spec fn Opening.has_range(self, course: Course, leg: Leg) -> Bool {
  @fewest == course.race.fewest_ticks(leg)
    and @most == course.most_ticks(leg)
    and course.allows(leg, @batch.ticks)
}

pub fn Scout.new() -> Scout {
  claim every course: Course { result.is_for(course) }

  Scout {}
}

simd fn Scout.look_from(edit self, course: Course, first: Size, stretch: Size) {
  claim @stretch == stretch and @first == first
  claim @is_for(course)

  race = course.race
  legs = race.legs[first..].first_items(look_ahead)
  Stretch { price, cruise, .. } = course.stretches[stretch]
  (@stretch, @first) = (stretch, first)
  @openings.truncate(legs.size)
  blank = Batch { ticks: 0, watts: [0; lanes], costs: [0; lanes] }
  @openings.grow_to(legs.size, Opening { batch: blank, least: 0, fewest: 0, most: 0 })
  for index, leg in legs {
    invariant every done in 0..index {
      legs[done] is :stop(_) or @openings[done].has_range(course, legs[done])
    }

    :drive(segment) = leg else continue
    edit opening = @openings[index]
    opening.fewest = race.fewest_ticks(leg)
    opening.most = course.most_ticks(leg)
    headwind = car.meters_per_second(segment.headwind)
    coasting = course.car.coasting(course.car.road_force(segment.grade), headwind)
    here = if race.has_wind { cruise.in_wind(headwind) } else { cruise }
    ideal = F32(segment.meters) / F32(race.tick) * here.seconds_per_meter(coasting)
    opening.batch.ticks =
      max(ideal.to_int_clamped(0, opening.most) - (lanes / 2 - 1), opening.fewest)
  }

  for index, leg in legs {
    invariant every done in 0..index { @openings[done].is_for(course, legs[done], price) }

    :drive(segment) = leg else continue
    edit opening = @openings[index]
    batch = Batch.new(course, segment, price, opening.batch.ticks, opening.most)
    (opening.batch, opening.least) = (batch, batch.least())
  }
}

// With a wider gap, an `impossible` pace might count as cheap.
const max_gap = impossible - max_pace_cost

// Whether no pace costs less than `least`, and these are all that cost less than `gap` more.
pub spec fn Course.lists_cheap(
  self,
  leg: Leg,
  price: Price,
  least: Int,
  gap: Int,
  paces: [Pace],
) -> Bool {
  -max_pace_cost <= least <= max_pace_cost
    and @has_paces(leg, price, paces)
    and every ticks: Size { @is_dealt_with(leg, price, least, gap, paces, ticks) }
}

pub spec fn Course.is_dealt_with(
  self,
  leg: Leg,
  price: Price,
  least: Int,
  gap: Int,
  paces: [Pace],
  ticks: Int,
) -> Bool {
  not @allows(leg, ticks)
    or @cost(leg, ticks, price) >= least + if lists(paces, ticks) { 0 } else { gap }
}

// Returns the cost of a leg's cheapest pace at a stretch's price, and lists those that cost less
// than `gap` more. A stop has only its shortest, since staying longer is handled a tick at a time.
pub simd fn Scout.cheap_paces(
  edit self,
  course: Course,
  index: Size,
  stretch: Size,
  gap: Int,
  edit paces: List<Pace>,
) -> Int {
  require 1 <= gap <= max_gap
  proved require @is_for(course)
  claim @is_for(course)
  claim course.lists_cheap(
    course.race.legs[index],
    course.stretches[stretch].price,
    result,
    gap,
    paces,
  )

  race = course.race
  (leg, price) = (race.legs[index], course.stretches[stretch].price)
  paces.clear()
  :drive(segment) = leg else {
    paces.push(pace_of(race, leg, race.fewest_ticks(leg), price))

    return paces[0].cost
  }

  if stretch != @stretch or not @first <= index < @first + @openings.size {
    @look_from(course, index, stretch)
  }

  opening = @openings[index - @first]
  opening.cheap_paces(course, segment, price, gap, edit paces)
}

// It goes back in growing steps until the paces are too fast, and then forward until they're too
// slow.
inline fn Opening.cheap_paces(
  self,
  course: Course,
  segment: Segment,
  price: Price,
  gap: Int,
  edit paces: List<Pace>,
) -> Int {
  proved require 1 <= gap <= max_gap and paces.is_empty()
  spec leg = Leg.drive(segment)
  proved require @is_for(course, leg, price)
  claim course.lists_cheap(leg, price, result, gap, paces)

  (start, tick) = (@batch.ticks, course.race.tick)
  var batch = @batch, least = @least
  while batch.ticks > @fewest and not batch.is_beyond(0, least + gap, tick) {
    invariant batch.ticks <= start and batch.is_for(course, leg, price) and least <= batch.least()

    batch = Batch.new(course, segment, price, max(2 * batch.ticks - start - lanes, @fewest), @most)
    least = min(least, batch.least())
  }

  proof if batch.ticks > @fewest {
    all_faster_are_dear(course, leg, price, least, gap, batch.ticks)
  }

  var has_stale = false
  loop {
    invariant batch.is_for(course, leg, price) and -max_pace_cost <= least <= batch.least()

    invariant if not paces.is_empty() {
      course.has_cost_under(leg, price, least + gap, batch.ticks + lanes)
    }

    spec listed = paces
    batch.list_under(least + gap, edit paces)
    proof lists_batch(course, leg, price, least, gap, listed, batch, paces)

    if batch.ticks + lanes > @most { break }
    if not paces.is_empty() and batch.is_beyond(lanes - 1, least + gap, tick) {
      proof all_slower_are_dear(course, leg, price, least + gap, batch.ticks + lanes - 1)

      break
    }

    batch = Batch.new(course, segment, price, batch.ticks + lanes, @most)
    if batch.least() < least { (least, has_stale) = (batch.least(), true) }
  }

  prove course.lists_cheap(leg, price, least, gap, paces)
  spec listed = paces
  if has_stale { paces.retain(pace => pace.cost < least + gap) }
  proof if has_stale { drops_dear(course, leg, price, least, gap, listed, paces) }
  least
}
