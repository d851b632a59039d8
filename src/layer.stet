// One row of the table: for each tick at which the car could end a leg, the most charge that it
// could have then. More charge is never worse, so that's all that the later legs need to know.
// A cell holds it as a cost, which at any one tick is lower by a joule for each joule of charge.
import parallel
import ./band { band_rises, in_period }
import ./bound { Bound, Cost }
import ./calendar
import ./filling { Filling }
import ./kernel { Departures, Scale, cell_range, is_steady, unreachable }
import ./paces { Course, Pace, Scout, no_limit, pace_of }
import ./prices { Price }
import ./race { Leg, Joules }
import ./run { Run, Waypoint, ends_in_band, splits }
import ./sizes { block_size, piece_size, ticks_to_read }
import ./stays { Stay }

part proofs/layer

// It covers just the ticks from the first that's kept to the last. They're somewhere in `cells`,
// whose first item is for the tick `origin`, with a block of unreachable ones on each side.
pub type Layer {
  pub readonly legs_done: Size = 0,
  pub readonly first: Size = 0,
  pub readonly end: Size = 0,
  pub readonly last_tick: Size,  // Any later is too late, even at the speed limits.
  pub readonly scale: Scale,
  origin: Int = 0,
  cells: List<i32> = [],
  paces: List<Pace> = [],       // of the leg that led here
  avoids_limits: Bool = false,  // whether the battery was plainly never empty or full in that leg
  first_period: Size = 0,       // one of the band's that's near that leg's start
  last_period: Size = 0,        // and one that's near its end
}

// What every layer is proved to do: a state that a plan could be in is either over the limit, or
// has a cell at its tick that costs no more.
pub spec fn Layer.covers(self, course: Course, point: Waypoint) -> Bool {
  cost = @cost_of(course, point)
  @admits(course, point)
    and (cost >= @scale.bound.limit
      or (@cell_at(point.tick) != unreachable and @meaning(course, point.tick) <= cost))
}

pub spec fn Layer.cost_of(self, course: Course, point: Waypoint) -> Int {
  point.spent + @scale.bound.price * point.tick * course.race.tick
}

spec fn Layer.admits(self, course: Course, point: Waypoint) -> Bool {
  course.has_waypoint(point) and @cost_of(course, point) >= max(@scale.base, @scale.bound.least)
}

pub spec fn Layer.next_leg(self, course: Course) -> Leg {
  course.race.legs.get(@legs_done) else :stop(0)
}

// Whether the run begins at a state that's covered, and leaves time for the rest of the road.
pub spec fn Layer.leads_on(self, course: Course, run: Run) -> Bool {
  @covers(course, run.start())
    and run.arrival() <= @last_tick + course.race.fewest_ticks(@next_leg(course))
}

pub spec fn Layer.covers_moves(self, course: Course, before: Layer) -> Bool {
  every run: Run {
    if before.leads_on(course, run) and course.has_move(before.next_leg(course), run) {
      @covers(course, run.end(course.band))
    }
  }
}

pub fn Layer.at_start(course: Course, slack: Size) -> Layer {
  claim result.legs_done == 0
    and result.last_tick == course.spare_ticks
    and result.scale.bound.is_for(course)
  spec start = Waypoint { tick: 0, spent: 0 }
  claim if course.has_waypoint(start) { result.covers(course, start) }

  scale = Scale { base: 0, bound: Bound.at_start(course, slack) }
  var layer = Layer { last_tick: course.spare_ticks, scale }
  layer.cover(0, 1)
  layer.cells[block_size] = 0
  layer.trim()
  layer
}

// A full battery at every tick that the speed limits and the spare ticks allow after this many
// legs. It has the first stretch's price, and a limit that's well above every cost.
pub fn Layer.fully_charged(course: Course, legs_done: Size) -> Layer {
  spec fastest = course.race.fastest(legs_done)
  claim result.legs_done == legs_done and result.last_tick == fastest + course.spare_ticks
  claim result.scale.bound.is_for(course)
  claim every point: Waypoint {
    if course.has_waypoint(point) and fastest <= point.tick <= result.last_tick {
      result.covers(course, point)
    }
  }

  (race, band, price) = (course.race, course.band, course.stretches[0].price)
  first = race.ticks_at_limits(legs_done)
  least = band.most(first * race.tick) - band.room + price * first * race.tick

  // A narrow layer is many times quicker. Its margin is for a downhill, which lowers the limit.
  highest = band.most(band.end) + price * band.end
  limit = if highest - least < cell_range - cell_range / 4 { least + cell_range } else { no_limit }
  scale = Scale { base: least, bound: Bound { stretch: 0, price, least, limit } }
  var layer = Layer { legs_done, last_tick: first + course.spare_ticks, scale }, near: Size = 0
  layer.cover(first, layer.last_tick + 1)
  prove every point: Waypoint {
    if course.has_waypoint(point) and point.tick >= first { layer.admits(course, point) }
  } by {
    band_rises(band, first * race.tick, point.tick * race.tick)
  }

  for tick in first..layer.last_tick + 1 {
    second = tick * race.tick
    near = band.find_near(second, near)
    spent = band.periods[near].most_at(second) - band.room
    layer.cells[tick - layer.origin] = scale.cell(spent + price * second)
    prove every point: Waypoint {
      if course.has_waypoint(point) and point.tick == tick { layer.covers(course, point) }
    } by {
      in_period(band, near, second)
    }
  }

  layer
}

pub fn Layer.keep_within(edit self, course: Course, slack: Size) {
  claim @follows_from(course, old self)

  @lower_limit(course, @scale.bound.within(slack).limit)
}

// Whether it's at the same place and price as the other, and covers all that that does.
pub spec fn Layer.follows_from(self, course: Course, other: Layer) -> Bool {
  @is_at_place_of(other) and @covers_all_of(course, other)
}

simd fn Layer.lower_limit(edit self, course: Course, limit: Cost) {
  spec before = old self
  claim if limit <= before.scale.bound.limit { @follows_from(course, before) }

  lower = Scale { ..@scale, bound: Bound { ..@scale.bound, limit } }
  if @scale.is_narrow() {
    width = i32(limit - @scale.base)
    for edit cell in @cells[@first - @origin..@end - @origin] {
      cell = if cell < width { cell } else { unreachable }
    }
  } else {
    var first = @first
    while first < @end {
      invariant first >= @first
        and every tick in first..@end { @cell_at(tick) == before.cell_at(tick) }
      invariant every point: Waypoint {
        if point.tick < first and before.keeps(course, point, limit) {
          @holds_as(course, lower, point)
        }
      }

      costs = @costs_from(course, first)
      for index, cost in costs { @cells[first + index - @origin] = lower.cell(cost) }

      first += ticks_to_read
    }
  }

  @scale = lower
  @trim()
}

pub fn Layer.is_empty(self) -> Bool { @first == @end }

inline fn Layer.cost(self, course: Course, tick: Int) -> Int? {
  claim (result is none) == (@cell_at(tick) == unreachable)
  claim if result is some(cost) and is_in_time(course, tick) { cost == @meaning(course, tick) }

  if not @first <= tick < @end { return none }
  @scale.cost(course.band, tick * course.race.tick, @cells[tick - @origin])
}

fn Layer.costs_from(self, course: Course, first: Size) -> List<Int> {
  claim result.size == min(ticks_to_read, @end - first)
  claim every tick in first..first + result.size {
    if is_in_time(course, tick) { result[tick - first] == @meaning(course, tick) }
  }

  @departures().costs(course.band, course.race.tick, first, min(first + ticks_to_read, @end))
}

fn Layer.least_cost(self, course: Course) -> Int {
  claim @has_none_under(course, result, @first, @end)

  leasts = parallel.filled_by((@end - @first).ceil_div(piece_size), piece => {
    from = @first + piece * piece_size
    @least_cost_in(course, from, min(from + piece_size, @end))
  })

  var least: Int = @scale.bound.limit
  for piece, cost in leasts {
    invariant @has_none_under(course, least, @first, min(@first + piece * piece_size, @end))

    least = min(least, cost)
  }

  least
}

simd fn Layer.least_cost_in(self, course: Course, from: Size, to: Size) -> Int {
  require @first <= from, to <= @end
  claim @has_none_under(course, result, from, to)

  var least: Int = @scale.bound.limit
  if @scale.is_narrow() {
    var lowest = unreachable
    cells = @cells[from - @origin..to - @origin]
    for cell in cells { lowest = min(lowest, cell) }

    return min(least, @scale.base + lowest)
  }

  var first = from
  while first < to {
    for cost in @costs_from(course, first) { least = min(least, cost) }
    first += ticks_to_read
  }

  least
}

inline fn Layer.spent(self, course: Course, tick: Int) -> Int? {
  (try @cost(course, tick)) - @scale.bound.price * tick * course.race.tick
}

pub fn Layer.charge(self, course: Course, tick: Size) -> Joules {
  // No state at this tick has more.
  claim every point: Waypoint {
    if @covers(course, point) and point.tick == tick {
      result >= course.race.reserve + course.band.ceiling(tick * course.race.tick) - point.spent
    }
  }

  second = tick * course.race.tick
  near = course.band.find_near(second, @last_period)
  proof in_period(course.band, near, second)
  spent = @kept_cost(course, tick) - @scale.bound.price * second
  course.race.reserve + course.band.periods[near].most_at(second) - spent
}

inline fn Layer.kept_cost(self, course: Course, tick: Size) -> Int {
  if @cost(course, tick) is some(cost) and cost < @scale.bound.limit { return cost }
  panic("the route only visits cells that are kept")
}

// No state that's covered is at an earlier tick, whether it's kept or left out.
pub fn Layer.earliest_tick(self, course: Course) -> Size {
  claim every point: Waypoint {
    if @covers(course, point) { point.tick >= result }
  }

  left_out = @scale.bound.first_tick_left_out(course)

  if @is_empty() { left_out } else { min(left_out, @first) }
}

fn Layer.departures(self) -> Departures {
  claim result.first == @first
    and result.cells.size == @end - @first + 2 * block_size
    and result.scale == @scale
  claim every tick in @first..@end { result.cell_at(tick) == @cell_at(tick) }

  cells = @cells[@first - block_size - @origin..@end + block_size - @origin]
  Departures { first: @first, cells, scale: @scale }
}

// A copy with no spare cells.
pub fn Layer.compact(self) -> Layer {
  Layer { ..self, origin: @first - block_size, cells: @departures().cells }
}

// Reuses the memory, and leaves the cells for the caller to fill and trim.
fn Layer.cover(edit self, first: Size, end: Size) {
  (@first, @end, @origin) = (first, end, first - block_size)
  @cells.grow_to((end - first).round_up(block_size) + 2 * block_size, unreachable)
}

fn Layer.trim(edit self) {
  claim @is_like(old self) and @has_cells_of(old self)

  @cells[@end - @origin..][..block_size].fill(unreachable)
  while @first < @end and @cells[@first - @origin] == unreachable { @first += 1 }
  while @first < @end and @cells[@end - 1 - @origin] == unreachable { @end -= 1 }
}

// Becomes the layer that follows `before`, from the tick `earliest` on.
pub fn Layer.advance(
  edit self,
  before: Layer,
  course: Course,
  edit scout: Scout,
  earliest: Int = 0,
) {
  require before.scale.bound.is_for(course)
  proved require scout.is_for(course)
  claim @legs_done == before.legs_done + 1 and @legs_done <= course.race.legs.size
  claim @last_tick == before.last_tick + course.race.fewest_ticks(before.next_leg(course))
  claim scout.is_for(course) and @scale.bound.is_for(course)
  claim if earliest == 0 { @covers_moves(course, before) }

  @move_bound(before, course, edit scout)
  if before.is_empty() or @paces.is_empty() {
    @leave_all_out(before, course)
    return
  }

  match course.race.legs[before.legs_done] {
    :drive(_) => @drive(before, course, earliest)
    :stop(seconds) => @stop(before, course, seconds)
  }
}

// Moves the bound, the scale and the last tick on by a leg, and lists its paces. The cells are left
// as they were.
inline fn Layer.move_bound(edit self, before: Layer, course: Course, edit scout: Scout) {
  proved require scout.is_for(course) and before.scale.bound.is_for(course)
  claim scout.is_for(course) and @is_leg_after(course, before)

  leg = course.race.legs[before.legs_done]
  @legs_done = before.legs_done + 1
  @last_tick = before.last_tick + course.race.fewest_ticks(leg)
  @scale.bound = before.scale.bound.after(course, before.legs_done, edit scout, edit @paces)
  @scale.base = if @has_price_of(before) {
    before.scale.base + (@scale.bound.limit - before.scale.bound.limit)
  } else {
    @scale.bound.least
  }

  proof priced_paces(course, leg, before.scale.bound.price, @paces)
  prove every run: Run {
    if before.leads_on(course, run) and course.has_run(leg, run) {
      @tries_or_leaves_out(course, before, run)
    }
  } by {
    ends_in_band(course.band, run)
    prove before.scale.bound.holds_for(@scale.bound, course.band, @paces, run)
  }
}

// Whether the two are in one stretch of the road, over which the price is steady.
pub inline fn Layer.has_price_of(self, other: Layer) -> Bool {
  @scale.bound.stretch == other.scale.bound.stretch
}

inline fn Layer.leave_all_out(edit self, before: Layer, course: Course) {
  proved require @is_leg_after(course, before) and (before.is_empty() or @paces.is_empty())
  claim @is_at_place_of(old self) and @covers_moves(course, before)

  (@end, @scale.bound.least) = (@first, @scale.bound.limit)
  proof if before.next_leg(course) is :stop(_) {
    no_early_stays(course, self)
    no_late_stays(course, self, self, @last_tick + 1)
    longer_stops(course, before, self, self)
  }
}

inline fn Layer.drive(edit self, before: Layer, course: Course, earliest: Int) {
  proved require @is_leg_after(course, before) and before.next_leg(course) is :drive(_)
  claim @is_at_place_of(old self)
  claim if earliest == 0 { @covers_moves(course, before) }

  @cover_arrivals(before, course, earliest)
  @avoids_limits = @plainly_avoids_limits(before, course)
  @fill_arrivals(before, course)
  if not @avoids_limits { @refresh_least_cost(before, course) }
}

// A stop is its shortest stay, which is filled in like a drive, and then any longer one.
inline fn Layer.stop(edit self, before: Layer, course: Course, seconds: u32) {
  proved require @is_leg_after(course, before) and before.next_leg(course) == :stop(seconds)
  claim @is_at_place_of(old self) and @covers_moves(course, before)

  // A long stay grows out of a shorter one, so a stop can't skip its early ticks.
  @cover_arrivals(before, course, earliest: 0)
  @avoids_limits = false

  // The shortest stay at a mere place to wait changes no cell.
  if seconds == 0 and @scale == before.scale {
    @linger(course, before)
    return
  }

  @fill_arrivals(before, course)
  shortest = @compact()
  @linger(course, shortest)
  proof longer_stops(course, before, shortest, self)
  @refresh_least_cost(before, course)
}

// Makes room for the ticks at which the paces arrive from `before`, from `earliest` on.
inline fn Layer.cover_arrivals(edit self, before: Layer, course: Course, earliest: Int) {
  first = max(before.first + @paces[0].ticks, earliest)
  end = max(min(before.end + @paces[@paces.size - 1].ticks, @last_tick + 1), first)
  @cover(first, end)
  @first_period = course.band.find_near(before.first * course.race.tick, before.first_period)
  @last_period = course.band.find_near(end * course.race.tick, before.last_period)
}

// Works out the cells that it has room for, and trims them.
inline fn Layer.fill_arrivals(edit self, before: Layer, course: Course) {
  proved require @is_leg_after(course, before) and (not @avoids_limits or @has_price_of(before))
  spec is_whole = (old self).has_room_for_arrivals(before)
  claim @is_like(old self)
  claim if is_whole { @covers_runs(course, before) }

  filling = Filling {
    before: before.departures(),
    paces: @paces,
    band: course.band,
    tick: course.race.tick,
    after: @scale,
    avoids_limits: @avoids_limits,
  }

  edit out = @cells[block_size..][..(@end - @first).round_up(block_size)]
  filling.fill(@first, edit out)
  spec filled = out

  // Each run that's tried has its cell among those.
  spec leg = before.next_leg(course)
  prove every run: Run {
    if is_whole
        and before.leads_on(course, run)
        and course.has_run(leg, run)
        and before.starts(course, @paces, run) {
      @first <= run.arrival() < @end
        and filling.before.leads_to(@paces, course.band, course.race.tick, run)
        and @cell_at(run.arrival()) == filled[run.arrival() - @first]
    }
  }

  prove every run: Run {
    if is_whole and before.leads_on(course, run) and course.has_run(leg, run) {
      @covers(course, run.end(course.band))
    }
  } by {
    if before.starts(course, @paces, run) { covers_end(course, self, run) }
  }

  @trim()
}

// The battery's limits may have raised the least cost. One that's a little too low only leaves out
// less, and isn't worth reading a long layer again for each leg.
inline fn Layer.refresh_least_cost(edit self, before: Layer, course: Course) {
  claim @follows_from(course, old self)

  is_due = @end - @first < sizes.long_layer
    or @legs_done % sizes.legs_between_readings == 0
    or not @has_price_of(before)
  if is_due { @scale.bound.least = @least_cost(course) }
}

// Whether the price is steady on the way here, and it's plain that the battery is never empty or
// full.
inline fn Layer.plainly_avoids_limits(self, before: Layer, course: Course) -> Bool {
  (from, to) = (before.first * course.race.tick, @end * course.race.tick)
  periods = course.band.periods
  @has_price_of(before)
    and max(before.scale.bound.limit, @scale.bound.limit) - @scale.bound.price * from
      <= periods[@first_period].most_at(from)
    and min(before.scale.bound.least, @scale.bound.least) - @scale.bound.price * to
      >= periods[@last_period].most_at(to) - course.band.room
}

// Lets the car stay at a stop for as long as it likes, from any state in `start`.
fn Layer.linger(edit self, course: Course, start: Layer) {
  proved require start.scale == @scale
  claim @is_like(old self) and @covers_stays(course, start, @last_tick + 1)

  (race, band) = (course.race, course.band)
  stay = Stay { starts: start.departures(), band, tick: race.tick, watts: race.car.electronics }
  pieces = stay.pieces(@last_tick + 1)
  @cover(start.first, start.first + pieces.size())
  edit out = @cells[block_size..]
  stay.fill(pieces, edit out)
  prove every run: Run {
    if is_stay(course, run) and start.covers(course, run.start()) and run.arrival() <= @last_tick {
      @covers(course, run.end(band))
    }
  } by {
    stay_until(course, run, 0, @scale.bound.price)
    if @cost_of(course, run.end(band)) < @scale.bound.limit {
      prove stay.has_run(run)
      prove @first <= run.arrival() < @end
      covers_end(course, self, run)
    }
  }

  @trim()
}

// What's spent on ending the next leg at this tick and this pace.
inline fn Layer.arrive(self, course: Course, pace: Pace, tick: Size, edit near: Size) -> Int? {
  departure = tick - pace.ticks
  spent = try @spent(course, departure)
  course.band.carry(
    spent,
    pace.watts,
    departure * course.race.tick,
    tick * course.race.tick,
    edit near,
  )
}

// Lowers the limit and the last tick, to leave out what can't lead to this cell of a later layer.
// Both have to be as the table had them, or less is left out.
pub fn Layer.toward(take self, course: Course, later: Layer, tick: Size) -> Layer {
  var layer = self
  layer.last_tick -= later.last_tick - tick
  if later.has_price_of(layer) {
    cost = later.kept_cost(course, tick)
    layer.lower_limit(course, layer.scale.bound.limit - (later.scale.bound.limit - (cost + 1)))
  }

  layer
}

// Undoes `advance` for one of its cells, and returns the tick of `before` that it came from. If
// several would do, it's the latest.
pub fn Layer.departure(self, before: Layer, course: Course, arrival: Size) -> Size {
  leg = course.race.legs[before.legs_done]
  var near = @first_period
  if leg is :stop(_) {
    for ticks in @paces[0].ticks..=arrival - before.first {
      pace = pace_of(course.race, leg, ticks, before.scale.bound.price)
      if @comes_from(before, course, pace, arrival, edit near) { return arrival - ticks }
    }
  } else {
    for pace in @paces {
      if @comes_from(before, course, pace, arrival, edit near) { return arrival - pace.ticks }
    }
  }

  panic("every cell comes from one in the layer before")
}

inline fn Layer.comes_from(
  self,
  before: Layer,
  course: Course,
  pace: Pace,
  arrival: Size,
  edit near: Size,
) -> Bool {
  spent = @spent(course, arrival) else return false
  start = before.spent(course, arrival - pace.ticks) else return false

  // A full battery only adds to what's spent.
  start + pace.watts * pace.ticks * course.race.tick <= spent
    and (@avoids_limits or before.arrive(course, pace, arrival, edit near) == spent)
}
