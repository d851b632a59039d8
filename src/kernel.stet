// The hot loops. They work out neighboring cells at once, one in each vector lane.
import cpu/simd512
import ./arrivals { Arrivals, is_in_race }
import ./band { Band, at_corner, in_period }
import ./bound { Bound, Cost }
import ./calendar
import ./paces { Pace, impossible, is_fastest_first, max_pace_cost }
import ./prices { Price }
import ./race { TickLength }
import ./run { Run, ends_in_band, keeps_drawing }
import ./sizes { block_size, lanes, long_chunk_size, rows }

part proofs/kernel

// A cell holds its cost, less its layer's base, modulo `cell_range`. That loses nothing, because
// the costs at one tick differ by no more than the battery holds. In a narrow layer, which nearly
// all are, the limit is so near the base that nothing wraps.
pub const cell_range = 1 << 30
pub const unreachable: i32 = cell_range

// What a layer's cells mean.
pub data Scale { base: Cost, bound: Bound }

pub fn Scale.width(self) -> Int { @bound.limit - @base }

pub fn Scale.is_narrow(self) -> Bool { @width() <= cell_range }

// No real cost is below the base, but nothing proves that the table's costs are real ones. The
// `max` keeps a cell from ever standing for more than its cost.
pub inline fn Scale.cell(self, cost: Int) -> i32 {
  if cost < @bound.limit { i32(max(cost -% @base, 0) & (cell_range - 1)) } else { unreachable }
}

pub spec fn Scale.meaning(self, band: Band, second: Int, cell: i32) -> Int {
  if cell == unreachable { return impossible }
  if @is_narrow() { return @base + cell }
  when_empty = band.ceiling(second) + @bound.price * second
  when_empty - (when_empty - @base - cell).floor_mod(cell_range)
}

// Whether a cell stands for a state that has this cost, or for a cheaper one.
pub spec fn Scale.holds(self, band: Band, second: Int, cell: i32, cost: Int) -> Bool {
  cell != unreachable and @meaning(band, second, cell) <= cost
}

pub inline fn Scale.cost(self, band: Band, second: Int, cell: i32) -> Int? {
  claim (result is none) == (cell == unreachable)
  claim if result is some(cost) and second <= last_second { cost == @meaning(band, second, cell) }

  if cell == unreachable { return none }
  if @is_narrow() { return @base + cell }
  when_empty = band.most(second) + @bound.price * second
  when_empty - (when_empty - @base - cell).floor_mod(cell_range)
}

// What it costs to be at the reserve, at each tick from `first` on.
pub inline fn costs_when_empty(
  band: Band,
  price: Price,
  tick: TickLength,
  first: Size,
  edit costs: [Int],
) {
  proved require (first + costs.size) * tick <= last_second
  claim every i in 0..costs.size { costs[i] == cost_when_empty(band, price, (first + i) * tick) }

  var at: Size = 0, near = band.find(first * tick)
  while at < costs.size {
    second = (first + at) * tick
    near = band.find_near(second, near)
    period = band.periods[near]
    end = min(Int(band.periods[near + 1].start) / tick + 1 - first, costs.size)
    slope = (price + period.solar) * tick
    var line = period.most_at(second) + price * second
    spec first_line = line
    prove every i in at..end {
      cost_when_empty(band, price, (first + i) * tick) == first_line + slope * (i - at)
    } by {
      in_period(band, near, (first + i) * tick)
    }

    for i, edit cost in costs[at..end] {
      invariant line == first_line + slope * i
      invariant every done in 0..at + i {
        costs[done] == cost_when_empty(band, price, (first + done) * tick)
      }

      proof when_empty_is_small(band, price, (first + at + i) * tick)
      cost = line
      line = line +% slope
    }

    at = end
  }
}

spec fn cost_when_empty(band: Band, price: Price, second: Int) -> Int {
  band.ceiling(second) + price * second
}

// Applies the battery's limits to a cost of arriving. An arrival that's below the reserve is
// impossible, and one with more than the battery has `room` for loses the rest.
pub inline fn within_battery(cost: Int, when_empty: Int, room: Int) -> Int {
  if cost > when_empty { impossible } else { max(cost, when_empty -% room) }
}

// The layer that a leg starts from. `cells[block_size]` is for the tick `first`, and there's a
// block of unreachable cells on each side.
pub data Departures { first: Size, cells: [i32], scale: read Scale }

pub fn Departures.end(self) -> Int { @first + @cells.size - 2 * block_size }

pub spec fn Departures.cell_at(self, tick: Int) -> i32 {
  if @first <= tick < @end() { @cells[tick - @first + block_size] } else { unreachable }
}

// Whether the run sets out from a state that's kept here.
pub spec fn Departures.has_start_of(self, band: Band, run: Run) -> Bool {
  cost = run.first_cost(@scale.bound.price)
  cost < @scale.bound.limit and @scale.holds(band, run.from(), @cell_at(run.departure), cost)
}

// `Scale.cost` for each tick from `from` up to `to`, but with `impossible` in place of none.
pub simd fn Departures.costs(self, band: Band, tick: TickLength, from: Int, to: Int) -> List<Int> {
  require to * tick <= last_second
  claim result.size == to - from
  claim every i in 0..result.size {
    result[i] == @scale.meaning(band, (from + i) * tick, @cell_at(from + i))
  }

  simd512.enable()
  var all = List.filled(to - from, impossible)
  (first, end, base) = (max(from, @first), min(to, @end()), @scale.base)
  if first >= end { return all }

  edit costs = all[first - from..end - from]
  cells = @cells[first - @first + block_size..][..costs.size]
  if @scale.is_narrow() {
    for i in 0..cells.size {
      costs[i] = if cells[i] == unreachable { impossible } else { base +% Int(cells[i]) }
    }
  } else {
    costs_when_empty(band, @scale.bound.price, tick, first, edit costs)
    prove every i in 0..costs.size { 0 <= costs[i] <= 1 << 51 } by {
      when_empty_is_small(band, @scale.bound.price, (first + i) * tick)
    }

    for i in 0..cells.size {
      charge = (costs[i] -% base -% Int(cells[i])) & (cell_range - 1)
      costs[i] = if cells[i] == unreachable { impossible } else { costs[i] -% charge }
    }
  }

  all
}

// Fills whole blocks of `out` with the least cost of arriving at each tick from `first` on, as if
// the battery had no limits. Both layers have to be narrow, and `base` and `width` are the new
// one's.
pub simd fn fill_freely(
  before: Departures,
  paces: [Pace],
  base: Int,
  width: i32,
  first: Size,
  edit out: [i32],
) {
  claim every pace in paces {
    every i in 0..out.size {
      if is_fastest_first(paces) { before.is_no_lower(pace, base, width, first + i, out[i]) }
    }
  }

  // The paces from `low` up to `high` are those whose block of departures lies within the cells.
  var low: Size = 0, high: Size = 0
  for block_number in 0..out.size.ceil_div(block_size) {
    spec done = min(block_number * block_size, out.size)

    invariant low <= high <= paces.size and done % block_size == 0
    invariant every fast in 0..low { first + done - paces[fast].ticks >= before.end() }
    invariant every pace in paces {
      every i in 0..done {
        if is_fastest_first(paces) { before.is_no_lower(pace, base, width, first + i, out[i]) }
      }
    }

    at = block_number * block_size
    offset = first + at - before.first + block_size
    while high < paces.size and paces[high].ticks <= offset { high += 1 }
    while low < high and offset - paces[low].ticks + block_size > before.cells.size { low += 1 }

    fill_block(before, paces[low..high], base, width, offset, edit out[at..at + block_size])
  }
}

inline fn fill_block(
  before: Departures,
  paces: [Pace],
  base: Int,
  width: i32,
  offset: Int,
  edit block: [i32],
) {
  require block.size == block_size
  claim every pace in paces {
    every i in 0..block_size {
      is_lane_filled(before, pace, base, width, offset, i, block[i])
    }
  }

  var best = [[unreachable; lanes]; rows]
  shift = before.scale.base - base
  for at, pace in paces {
    invariant every done in 0..at {
      every row in 0..rows {
        every k in 0..lanes {
          is_lane_filled(before, paces[done], base, width, offset, row * lanes + k, best[row][k])
        }
      }
    }

    (cells, cost) = (before.cells[offset - pace.ticks..][..block_size], i32(shift + pace.cost))
    spec earlier = best
    for row in 0..rows {
      for k in 0..lanes {
        best[row][k] = min(best[row][k], cells[row * lanes + k] +% cost)
      }
    }

    prove every row in 0..rows {
      every k in 0..lanes {
        best[row][k] == min(earlier[row][k], cells[row * lanes + k] +% cost)
      }
    }
  }

  for row in 0..rows {
    for k in 0..lanes {
      block[row * lanes + k] = if best[row][k] < width { best[row][k] } else { unreachable }
    }
  }
}

// Like `fill_freely`, for up to a chunk of any layer, within the battery's limits.
pub simd fn fill(
  before: Departures,
  paces: [Pace],
  band: Band,
  tick: TickLength,
  after: Scale,
  first: Size,
  edit out: [i32],
) {
  require out.size <= long_chunk_size, first * tick <= calendar.max_time
  proved require are_priced(paces, before.scale.bound.price, tick)
  claim every run: Run {
    if before.leads_to(paces, band, tick, run) and 0 <= run.arrival() - first < out.size {
      after.has_end_of(band, run, out[run.arrival() - first])
    }
  }

  simd512.enable()

  // These are the paces that have somewhere to depart from.
  end = first + out.size
  too_fast = paces.partition_point(pace => first - pace.ticks >= before.end())
  too_slow = paces.partition_point(pace => end - pace.ticks > before.first)
  usable = paces[too_fast..too_slow]
  proof usable_paces(paces, too_fast, too_slow, first - before.end(), end - before.first)

  // So the rest of the proof need only look at those.
  prove every run: Run {
    if before.leads_to(paces, band, tick, run) and first <= run.arrival() < end {
      before.leads_to(usable, band, tick, run)
    }
  }

  prove end * tick <= last_second and are_priced(usable, before.scale.bound.price, tick)

  if usable.is_empty() {
    out.fill(unreachable)
    return
  }

  price = before.scale.bound.price
  var costs = List.filled(out.size, 0), when_empty = List.filled(out.size, 0)
  costs_when_empty(band, price, tick, first, edit when_empty)
  prove every i in 0..out.size {
    when_empty[i] == cost_when_empty(band, price, (first + i) * tick)
      and 0 <= when_empty[i] <= 1 << 51
  } by {
    when_empty_is_small(band, price, (first + i) * tick)
  }

  extremes = Extremes.of(usable)
  hazards = hazards_of(before, usable, extremes, band, tick, first, end)
  if hazards.is_empty()
      and usable.size <= sizes.most_free_paces(out.size)
      and before.scale.width() + extremes.high_cost - extremes.low_cost <= cell_range {
    base = before.scale.base + extremes.low_cost
    fill_freely(before, usable, base, unreachable, first, edit out)
    for i in 0..out.size {
      costs[i] = if out[i] == unreachable { impossible } else { base +% Int(out[i]) }
    }

    prove every run: Run {
      if before.leads_to(usable, band, tick, run) and first <= run.arrival() < end {
        costs[run.arrival() - first] <= run.last_cost(band, price)
      }
    } by {
      if usable.first_where(pace => pace.is_of(run)) is some(pace) {
        freely_under_run(before, band, run, pace, base, unreachable, out[run.arrival() - first])
      }
    }
  } else {
    origin = first - usable[usable.size - 1].ticks
    starts = before.costs(band, tick, origin, end - usable[0].ticks)
    chunk = Arrivals { first, when_empty, origin, starts, hazards, tick, price, room: band.room }

    prove every i in 0..starts.size { arrivals.lowest_start <= starts[i] <= impossible } by {
      if origin + i >= 0 { when_empty_is_small(band, price, (origin + i) * tick) }
    }

    prove chunk.takes(usable)
    chunk.least_costs(usable, edit costs)
    prove every run: Run {
      if before.leads_to(usable, band, tick, run) and first <= run.arrival() < end {
        costs[run.arrival() - first] <= run.last_cost(band, price)
      }
    } by {
      if usable.first_where(pace => pace.is_of(run)) is some(pace) {
        plain_cost_is_lower(chunk, band, run, pace, run.arrival() - first)
      }
    }
  }

  // The battery's limits apply on arrival too.
  slope = (after.bound.price - price) * tick
  var repricing = slope * first
  for i in 0..out.size {
    invariant repricing == slope * (first + i)

    cost = within_battery(costs[i], when_empty[i], band.room)
    proof {
      when_empty_is_small(band, price, (first + i) * tick)
      when_empty_is_small(band, after.bound.price, (first + i) * tick)
    }

    prove every run: Run {
      if before.leads_to(usable, band, tick, run) and run.arrival() == first + i {
        after.has_end_of(band, run, after.cell(cost +% repricing))
      }
    } by {
      ends_in_band(band, run)
      cell_holds(after, band, run.to(), cost + repricing, run.last_cost(band, after.bound.price))
    }

    out[i] = after.cell(cost +% repricing)
    repricing = repricing +% slope
  }
}

pub data Extremes { low_watts: Int, high_watts: Int, low_cost: Int, high_cost: Int }

pub fn Extremes.of(paces: [Pace]) -> Extremes {
  claim every pace in paces { result.low_cost <= pace.cost <= result.high_cost }

  Pace { watts, cost, .. } = paces[0]
  var found = Extremes { low_watts: watts, high_watts: watts, low_cost: cost, high_cost: cost }
  for pace in paces {
    found = Extremes {
      low_watts: min(found.low_watts, pace.watts),
      high_watts: max(found.high_watts, pace.watts),
      low_cost: min(found.low_cost, pace.cost),
      high_cost: max(found.high_cost, pace.cost),
    }
  }

  found
}

// A change of sun at which the battery might be at one of its limits.
pub data Hazard { second: Int, next_tick: Int, most: Int, solar_before: Int, solar_after: Int }

// Bounds on `spent - watts * second`, which stays the same during a leg while the battery isn't
// full.
data Envelope { low: Int, high: Int }

// It's for departures from the second `from` to the second `to`.
inline fn Envelope.new(bound: Bound, watts: Int, from: Int, to: Int) -> Envelope {
  (early, late) = ((bound.price + watts) * from, (bound.price + watts) * to)
  Envelope { low: bound.least - max(early, late), high: bound.limit - min(early, late) }
}

// The hazards on the way to the ticks from `first` up to `end`. The battery is only at its lowest
// where it turns from falling to rising, and at its highest where it turns the other way.
pub fn hazards_of(
  before: Departures,
  paces: [Pace],
  extremes: Extremes,
  band: Band,
  tick: TickLength,
  first: Size,
  end: Size,
) -> List<Hazard> {
  // Leaving one out could only make a cost too low, and the replay would refuse that plan.
  proved require max(before.first, first) <= end and end * tick <= last_second
  claim are_corners(result, band, tick)

  from = max(first - paces[paces.size - 1].ticks, before.first) * tick
  to = min(end - paces[0].ticks, before.end()) * tick
  Extremes { low_watts, high_watts, .. } = extremes
  low = Envelope.new(before.scale.bound, low_watts, from, to).low
  var high = Envelope.new(before.scale.bound, high_watts, from, to).high
  var hazards = List<Hazard>(), at = band.find(from) + 1
  while band.periods[at].start < (end - 1) * tick {
    invariant 1 <= at
      and at < band.periods.size
      and are_corners(hazards, band, tick)
      and every hazard in hazards {
        hazard.second <= band.periods[at].start and hazard.most <= band.periods[at].most
      }

    proof { at_corner(band, at) }

    (solar_before, period) = (band.periods[at - 1].solar, band.periods[at])
    second = Int(period.start)
    high = max(high, period.most - band.room - high_watts * second)
    may_empty = high + high_watts * second > period.most
      and solar_before < high_watts
      and period.solar >= low_watts
    may_fill = low + low_watts * second < period.most - band.room
      and solar_before >= low_watts
      and period.solar < high_watts
    if may_empty or may_fill {
      hazards.push(Hazard {
        second,
        next_tick: second / tick + 1,
        most: period.most,
        solar_before,
        solar_after: period.solar,
      })
    }

    at += 1
  }

  hazards
}
