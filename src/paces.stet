// Finds the ways to do a leg that cost little more than the cheapest.
import ./band { Band }
import ./car { RoughCar, Watts }
import ./prices { Stretch }
import ./race { Leg, Race, Segment }

// It's above every cost.
pub const no_limit = 1 << 60

// The cost of what can't be done. It's over every limit, even with a leg's gain taken off.
pub const impossible = 2 * no_limit

// What every layer of the table is worked out from.
pub data Course {
  race: read Race,
  band: Band,
  car: RoughCar,
  stretches: List<Stretch>,
  spare_ticks: Size,  // what the deadline leaves at the speed limits
}

// Any slower is below the minimum speed, or misses the deadline.
pub inline fn Course.most_ticks(self, leg: Leg) -> Size {
  min(@race.most_ticks(leg), @race.fewest_ticks(leg) + @spare_ticks)
}

// One way to do a leg. Its cost is at the price where the leg begins.
pub data Pace { ticks: Size, watts: Watts, cost: Int }

pub inline fn pace_of(race: Race, leg: Leg, ticks: Size, price: Size) -> Pace {
  seconds = ticks * race.tick
  watts = race.watts(leg, seconds)
  Pace { ticks, watts, cost: (watts + price) * seconds }
}

const lanes = 8

// The paces from a number of ticks on, one in each vector lane.
data Batch { ticks: Size, watts: [Int; lanes], costs: [Int; lanes] }

const lane_numbers: List<F64> = List.filled_by(lanes, k => F64(k))

// Any pace beyond `most` ticks costs `impossible`.
inline fn Batch.new(race: Race, segment: Segment, price: Size, ticks: Size, most: Size) -> Batch {
  draw = race.car.draw(segment.meters, segment.grade)
  var watts = [0; lanes], costs = [0; lanes], doubts = 0
  for k in 0..lanes {
    (rounded, is_sure) = draw.watts((F64(ticks) + lane_numbers[k]) * F64(race.tick))
    watts[k] = rounded
    doubts |= if is_sure { 0 } else { 1 }
  }

  if doubts != 0 {
    for k in 0..lanes {
      watts[k] = race.watts(:drive(segment), (ticks + k) * race.tick)
    }
  }

  for k in 0..lanes {
    costs[k] = if ticks + k <= most {
      (watts[k] +% price) *% ((ticks + k) *% race.tick)
    } else {
      impossible
    }
  }

  Batch { ticks, watts, costs }
}

inline fn Batch.least(self) -> Int {
  var least = no_limit
  for k in 0..lanes { least = min(least, @costs[k]) }
  least
}

// Before its watts are rounded up, a segment's cost is convex in its time, and the rounding adds
// less than a joule a second. So once a pace is too dear by that much, so are all beyond it.
inline fn Batch.is_beyond(self, k: Size, limit: Int, tick: Size) -> Bool {
  @costs[k] - (@ticks + k) * tick >= limit
}

// The batch around a segment's ideal time, and the range of ticks that the segment may take.
data Opening { batch: Batch, least: Int, fewest: Size, most: Size }

const look_ahead = 16

// Works out the openings of several legs at a time. Each is a long chain of steps, and this lets
// the processor overlap them.
pub type Scout {
  stretch: Size = 0,
  first: Size = 0,  // the leg of `openings[0]`
  openings: List<Opening> = [],
}

pub fn Scout.new() -> Scout { Scout {} }

simd fn Scout.look_from(edit self, course: Course, first: Size, stretch: Size) {
  race = course.race
  legs = race.legs[first..].first_items(look_ahead)
  Stretch { price, cruise, .. } = course.stretches[stretch]
  (@stretch, @first) = (stretch, first)
  @openings.truncate(legs.size)
  blank = Batch { ticks: 0, watts: [0; lanes], costs: [0; lanes] }
  @openings.grow_to(legs.size, Opening { batch: blank, least: 0, fewest: 0, most: 0 })
  for index, leg in legs {
    :drive(segment) = leg else continue
    edit opening = @openings[index]
    opening.fewest = race.fewest_ticks(leg)
    opening.most = course.most_ticks(leg)
    coasting = course.car.coasting(course.car.road_force(segment.grade))
    ideal = F32(segment.meters) / F32(race.tick) * cruise.seconds_per_meter(coasting)
    opening.batch.ticks =
      max(ideal.to_int_clamped(0, opening.most) - (lanes / 2 - 1), opening.fewest)
  }

  for index, leg in legs {
    :drive(segment) = leg else continue
    edit opening = @openings[index]
    batch = Batch.new(race, segment, price, opening.batch.ticks, opening.most)
    (opening.batch, opening.least) = (batch, batch.least())
  }
}

// Returns the cost of a leg's cheapest pace at a stretch's price, and lists those that cost less
// than `gap` more. A stop has only its shortest, since staying longer is handled a tick at a time.
pub simd fn Scout.cheap_paces(
  edit self,
  course: Course,
  index: Size,
  stretch: Size,
  gap: Int,
  edit paces: List<Pace>,
) -> Int {
  race = course.race
  (leg, price) = (race.legs[index], course.stretches[stretch].price)
  paces.clear()
  :drive(segment) = leg else {
    paces.push(pace_of(race, leg, race.fewest_ticks(leg), price))
    return paces[0].cost
  }

  if stretch != @stretch or not @first <= index < @first + @openings.size {
    @look_from(course, index, stretch)
  }

  opening = @openings[index - @first]
  (start, fewest, most) = (opening.batch.ticks, opening.fewest, opening.most)

  // It goes back in growing steps until the paces are too fast, and then forward until they're too
  // slow.
  var batch = opening.batch, least = opening.least
  while batch.ticks > fewest and not batch.is_beyond(0, least + gap, race.tick) {
    batch = Batch.new(race, segment, price, max(2 * batch.ticks - start - lanes, fewest), most)
    least = min(least, batch.least())
  }

  var has_stale = false
  loop {
    var cheap: u32 = 0
    for k in 0..lanes {
      cheap |= if batch.costs[k] < least + gap { u32(1) << k } else { 0 }
    }

    while cheap != 0 {
      k = cheap.trailing_zeros()
      paces.push(Pace { ticks: batch.ticks + k, watts: batch.watts[k], cost: batch.costs[k] })
      cheap &= cheap - 1
    }

    if batch.ticks + lanes > most { break }
    if not paces.is_empty() and batch.is_beyond(lanes - 1, least + gap, race.tick) { break }
    batch = Batch.new(race, segment, price, batch.ticks + lanes, most)
    if batch.least() < least { (least, has_stale) = (batch.least(), true) }
  }

  if has_stale { paces.retain(pace => pace.cost < least + gap) }
  least
}
