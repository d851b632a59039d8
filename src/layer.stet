// One row of the table: for each tick at which the car could end a leg, the most charge that it
// could have then. More charge is never worse, so that's all that the later legs need to know.
// A cell holds it as a cost, which at any one tick is lower by a joule for each joule of charge.
import ./bound { Bound }
import ./kernel { Departures, Scale, block_size, chunk_size, unreachable }
import ./paces { Course, Pace, Scout, no_limit, pace_of }
import ./race { Leg, Joules }

// With fewer cells times paces than this, waking the threads takes longer than the work.
const work_to_share = 1_000_000

// Minding the battery's limits takes about as long for each cell as this many more paces would.
const limits_work = 256

// It covers just the ticks from the first that's kept to the last. They're somewhere in `cells`,
// whose first item is for the tick `origin`, with a block of unreachable ones on each side.
pub type Layer {
  pub readonly legs_done: Size = 0,
  pub readonly first: Size = 0,
  pub readonly end: Size = 0,
  pub readonly last_tick: Size,  // Any later is too late, even at the speed limits.
  pub readonly scale: Scale,
  origin: Int = 0,
  cells: List<i32> = [],
  paces: List<Pace> = [],  // of the leg that led here
  is_clear: Bool = false,  // whether that leg stayed clear of the battery's limits
  first_period: Size = 0,  // one of the band's that's near that leg's start
  last_period: Size = 0,   // and one that's near its end
}

pub fn Layer.at_start(course: Course, slack: Size) -> Layer {
  scale = Scale { base: 0, bound: Bound.at_start(course, slack) }
  var layer = Layer { last_tick: course.spare_ticks, scale }
  layer.cover(0, 1)
  layer.cells[block_size] = 0
  layer.trim()
  layer
}

// A full battery at every tick that the speed limits and the deadline allow after this many legs.
// It has the first stretch's price, and no limit.
pub fn Layer.fully_charged(course: Course, legs_done: Size) -> Layer {
  (race, band, price) = (course.race, course.band, course.stretches[0].price)
  first = race.legs[..legs_done].sum(leg => race.fewest_ticks(leg))
  least = band.most(first * race.tick) - band.room + price * first * race.tick
  scale = Scale { base: least, bound: Bound { stretch: 0, price, least, limit: no_limit } }
  var layer = Layer { legs_done, last_tick: first + course.spare_ticks, scale }, near: Size = 0
  layer.cover(first, layer.last_tick + 1)
  for tick in first..=layer.last_tick {
    second = tick * race.tick
    near = band.find_near(second, near)
    spent = band.periods[near].most_at(second) - band.room
    layer.cells[tick - layer.origin] = scale.cell(spent + price * second)
  }

  layer
}

pub fn Layer.keep_within(edit self, course: Course, slack: Size) {
  @lower_limit(course, @scale.bound.within(slack).limit)
}

simd fn Layer.lower_limit(edit self, course: Course, limit: Int) {
  if @scale.is_narrow() {
    width = i32(limit - @scale.base)
    for edit cell in @cells[@first - @origin..@end - @origin] {
      cell = if cell < width { cell } else { unreachable }
    }
  } else {
    for first in @first..@end by ticks_to_read {
      costs = @costs_from(course, first)
      for index, cost in costs {
        if cost >= limit { @cells[first + index - @origin] = unreachable }
      }
    }
  }

  @scale.bound.limit = limit
  @trim()
}

pub fn Layer.is_empty(self) -> Bool { @first == @end }

inline fn Layer.cost(self, course: Course, tick: Int) -> Int? {
  if not @first <= tick < @end { return none }
  @scale.cost(course.band, tick * course.race.tick, @cells[tick - @origin])
}

// This many costs fit in the processor's nearest cache.
const ticks_to_read = 2048

fn Layer.costs_from(self, course: Course, first: Size) -> List<Int> {
  @departures().costs(course.band, course.race.tick, first, min(first + ticks_to_read, @end))
}

simd fn Layer.least_cost(self, course: Course) -> Int {
  var least = @scale.bound.limit
  if @scale.is_narrow() {
    var lowest = unreachable
    for cell in @cells[@first - @origin..@end - @origin] { lowest = min(lowest, cell) }
    return min(least, @scale.base + lowest)
  }

  for first in @first..@end by ticks_to_read {
    for cost in @costs_from(course, first) { least = min(least, cost) }
  }

  least
}

inline fn Layer.spent(self, course: Course, tick: Int) -> Int? {
  (try @cost(course, tick)) - @scale.bound.price * tick * course.race.tick
}

pub fn Layer.charge(self, course: Course, tick: Size) -> Joules {
  spent = @spent(course, tick) else panic("the route only visits cells that are kept")
  second = tick * course.race.tick
  period = course.band.periods[course.band.find_near(second, @last_period)]
  course.race.reserve + period.most_at(second) - spent
}

fn Layer.departures(self) -> Departures {
  cells = @cells[@first - block_size - @origin..@end + block_size - @origin]
  Departures { first: @first, cells, scale: @scale }
}

// A copy with no spare cells.
pub fn Layer.compact(self) -> Layer {
  Layer { ..self, origin: @first - block_size, cells: @departures().cells }
}

// Reuses the memory, and leaves the cells for the caller to fill and trim.
fn Layer.cover(edit self, first: Size, end: Size) {
  (@first, @end, @origin) = (first, end, first - block_size)
  @cells.grow_to((end - first).round_up(block_size) + 2 * block_size, unreachable)
}

fn Layer.trim(edit self) {
  @cells[@end - @origin..][..block_size].fill(unreachable)
  while @first < @end and @cells[@first - @origin] == unreachable { @first += 1 }
  while @first < @end and @cells[@end - 1 - @origin] == unreachable { @end -= 1 }
}

// Becomes the layer that follows `before`, from the tick `earliest` on.
pub fn Layer.advance(
  edit self,
  before: Layer,
  course: Course,
  edit scout: Scout,
  earliest: Int = 0,
) {
  @legs_done = before.legs_done + 1
  (leg, tick) = (course.race.legs[before.legs_done], course.race.tick)
  @scale.bound = before.scale.bound.after(course, before.legs_done, edit scout, edit @paces)
  @scale.base = if @scale.bound.stretch == before.scale.bound.stretch {
    before.scale.base + (@scale.bound.limit - before.scale.bound.limit)
  } else {
    @scale.bound.least
  }

  @last_tick = before.last_tick + course.race.fewest_ticks(leg)
  if before.is_empty() or @paces.is_empty() {
    (@end, @scale.bound.least) = (@first, @scale.bound.limit)
    return
  }

  // A long stay grows out of a shorter one, so a stop can't skip its early ticks.
  first = max(before.first + @paces[0].ticks, if leg is :stop(_) { 0 } else { earliest })
  end = max(min(before.end + @paces[@paces.size - 1].ticks, @last_tick + 1), first)
  @cover(first, end)
  @first_period = course.band.find_near(before.first * tick, before.first_period)
  @last_period = course.band.find_near(end * tick, before.last_period)
  @is_clear = leg is :drive(_) and @stays_clear(before, course)

  departures = before.departures()
  edit out = @cells[block_size..][..(end - first).round_up(block_size)]
  work_per_cell = @paces.size + if @is_clear { 0 } else { limits_work }
  if out.size * work_per_cell >= work_to_share {
    // A cell depends only on the layer before, so it's the same however they're shared out.
    out.parallel_chunks(chunk_size, (at, edit chunk) => {
      kernel.fill(departures, @paces, course.band, tick, @scale, first + at, edit chunk)
    })
  } else if @is_clear and @scale.is_narrow() {
    kernel.fill_freely(departures, @paces, @scale.base, i32(@scale.width()), first, edit out)
  } else {
    for at in 0..out.size by chunk_size {
      edit chunk = out[at..min(at + chunk_size, out.size)]
      kernel.fill(departures, @paces, course.band, tick, @scale, first + at, edit chunk)
    }
  }

  @trim()
  if leg is :stop(_) { @linger(course, leg) }
  if not @is_clear { @scale.bound.least = @least_cost(course) }
}

// Whether the price is steady on the way here, and it's plain that the battery is never empty or
// full.
inline fn Layer.stays_clear(self, before: Layer, course: Course) -> Bool {
  (from, to) = (before.first * course.race.tick, @end * course.race.tick)
  periods = course.band.periods
  @scale.bound.stretch == before.scale.bound.stretch
    and max(before.scale.bound.limit, @scale.bound.limit) - @scale.bound.price * from
      <= periods[@first_period].most_at(from)
    and min(before.scale.bound.least, @scale.bound.least) - @scale.bound.price * to
      >= periods[@last_period].most_at(to) - course.band.room
}

// Lets the car stay at a stop for as long as it likes.
fn Layer.linger(edit self, course: Course, leg: Leg) {
  one_tick = pace_of(course.race, leg, 1, @scale.bound.price)
  var tick = @first + 1, near = @first_period
  while tick <= min(@end, @last_tick) {
    if @arrive(course, one_tick, tick, edit near) is some(spent) {
      cost = spent + @scale.bound.price * tick * course.race.tick
      if cost < (@cost(course, tick) else @scale.bound.limit) {
        @cells[tick - @origin] = @scale.cell(cost)
        @end = max(@end, tick + 1)
        @cells.grow_to(@end + block_size - @origin, unreachable)
        @cells[@end + block_size - 1 - @origin] = unreachable
      }
    }

    tick += 1
  }
}

// What's spent on ending the next leg at this tick and this pace.
inline fn Layer.arrive(self, course: Course, pace: Pace, tick: Size, edit near: Size) -> Int? {
  departure = tick - pace.ticks
  spent = try @spent(course, departure)
  course.band.carry(
    spent,
    pace.watts,
    departure * course.race.tick,
    tick * course.race.tick,
    edit near,
  )
}

// Lowers the limit and the last tick, to leave out what can't lead to this cell of a later layer.
pub fn Layer.toward(take self, course: Course, later: Layer, tick: Size) -> Layer {
  var layer = self
  layer.last_tick -= later.last_tick - tick
  if later.scale.bound.stretch == layer.scale.bound.stretch {
    cost = later.cost(course, tick) else panic("the route only visits cells that are kept")
    layer.lower_limit(course, layer.scale.bound.limit - (later.scale.bound.limit - (cost + 1)))
  }

  layer
}

// Undoes `advance` for one of its cells, and returns the tick of `before` that it came from. If
// several would do, it's the latest.
pub fn Layer.departure(self, before: Layer, course: Course, arrival: Size) -> Size {
  leg = course.race.legs[before.legs_done]
  var near = @first_period
  if leg is :stop(_) {
    for ticks in @paces[0].ticks..=arrival - before.first {
      pace = pace_of(course.race, leg, ticks, before.scale.bound.price)
      if @comes_from(before, course, pace, arrival, edit near) { return arrival - ticks }
    }
  } else {
    for pace in @paces {
      if @comes_from(before, course, pace, arrival, edit near) { return arrival - pace.ticks }
    }
  }

  panic("every cell comes from one in the layer before")
}

inline fn Layer.comes_from(
  self,
  before: Layer,
  course: Course,
  pace: Pace,
  arrival: Size,
  edit near: Size,
) -> Bool {
  spent = @spent(course, arrival) else return false
  start = before.spent(course, arrival - pace.ticks) else return false

  // A full battery only adds to what's spent.
  start + pace.watts * pace.ticks * course.race.tick <= spent
    and (@is_clear or before.arrive(course, pace, arrival, edit near) == spent)
}
