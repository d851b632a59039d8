// The hot loops. They work out neighboring cells at once, one in each vector lane.
import cpu/simd512
import ./arrivals { Arrivals }
import ./band { Band }
import ./bound { Bound }
import ./paces { Pace, impossible }

const lanes = 16
const rows = 4
pub const block_size = rows * lanes
pub const chunk_size = 4 * block_size

// A cell holds its cost, less its layer's base, modulo `cell_range`. That loses nothing, because
// the costs at one tick differ by no more than the battery holds. In a narrow layer, which nearly
// all are, the limit is so near the base that nothing wraps.
const cell_range = 1 << 30
pub const unreachable: i32 = cell_range

// What a layer's cells mean.
pub data Scale { base: Int, bound: Bound }

pub fn Scale.width(self) -> Int { @bound.limit - @base }

pub fn Scale.is_narrow(self) -> Bool { @width() <= cell_range }

pub inline fn Scale.cell(self, cost: Int) -> i32 {
  if cost < @bound.limit { i32((cost -% @base) & (cell_range - 1)) } else { unreachable }
}

pub inline fn Scale.cost(self, band: Band, second: Int, cell: i32) -> Int? {
  if cell == unreachable { return none }
  if @is_narrow() { return @base + cell }
  when_empty = band.most(second) + @bound.price * second
  when_empty - (when_empty - @base - cell).floor_mod(cell_range)
}

// What it costs to be at the reserve, at each tick from `first` on.
inline fn costs_when_empty(band: Band, price: Size, tick: Size, first: Size, edit costs: [Int]) {
  var at: Size = 0, near = band.find(first * tick)
  while at < costs.size {
    second = (first + at) * tick
    near = band.find_near(second, near)
    period = band.periods[near]
    end = min(Int(band.periods[near + 1].start) / tick + 1 - first, costs.size)
    slope = (price + period.solar) * tick
    var line = period.most_at(second) + price * second
    for edit cost in costs[at..end] {
      cost = line
      line = line +% slope
    }

    at = end
  }
}

// The layer that a leg starts from. `cells[block_size]` is for the tick `first`, and there's a
// block of unreachable cells on each side.
pub data Departures { first: Size, cells: [i32], scale: read Scale }

fn Departures.end(self) -> Int { @first + @cells.size - 2 * block_size }

// `Scale.cost` for each tick from `from` up to `to`, but with `impossible` in place of none.
pub simd fn Departures.costs(self, band: Band, tick: Size, from: Int, to: Int) -> List<Int> {
  simd512.enable()
  var all = List.filled(to - from, impossible)
  (first, end, base) = (max(from, @first), min(to, @end()), @scale.base)
  if first >= end { return all }

  edit costs = all[first - from..end - from]
  cells = @cells[first - @first + block_size..][..costs.size]
  if @scale.is_narrow() {
    for i in 0..cells.size {
      costs[i] = if cells[i] == unreachable { impossible } else { base +% Int(cells[i]) }
    }
  } else {
    costs_when_empty(band, @scale.bound.price, tick, first, edit costs)
    for i in 0..cells.size {
      charge = (costs[i] -% base -% Int(cells[i])) & (cell_range - 1)
      costs[i] = if cells[i] == unreachable { impossible } else { costs[i] -% charge }
    }
  }

  all
}

// Fills whole blocks of `out` with the least cost of arriving at each tick from `first` on, as if
// the battery had no limits. Both layers have to be narrow, and `base` and `width` are the new
// one's.
pub simd fn fill_freely(
  before: Departures,
  paces: [Pace],
  base: Int,
  width: i32,
  first: Size,
  edit out: [i32],
) {
  // The paces from `low` up to `high` are those whose block of departures lies within the cells.
  var low: Size = 0, high: Size = 0
  for at in 0..out.size by block_size {
    offset = first + at - before.first + block_size
    while high < paces.size and paces[high].ticks <= offset { high += 1 }
    while low < high and offset - paces[low].ticks + block_size > before.cells.size { low += 1 }

    var best = [[unreachable; lanes]; rows]
    shift = before.scale.base - base
    for pace in paces[low..high] {
      (cells, cost) = (before.cells[offset - pace.ticks..][..block_size], i32(shift + pace.cost))
      for row in 0..rows {
        for k in 0..lanes {
          best[row][k] = min(best[row][k], cells[row * lanes + k] +% cost)
        }
      }
    }

    edit block = out[at..at + block_size]
    for row in 0..rows {
      for k in 0..lanes {
        block[row * lanes + k] = if best[row][k] < width { best[row][k] } else { unreachable }
      }
    }
  }
}

// `fill_freely` is so quick that trying this many paces costs less than ruling them out.
const most_free_paces = 512

// Like `fill_freely`, for up to a chunk of any layer, within the battery's limits.
pub simd fn fill(
  before: Departures,
  paces: [Pace],
  band: Band,
  tick: Size,
  after: Scale,
  first: Size,
  edit out: [i32],
) {
  require out.size <= chunk_size

  // These are the paces that have somewhere to depart from.
  end = first + out.size
  too_fast = paces.partition_point(pace => first - pace.ticks >= before.end())
  usable = paces[too_fast..paces.partition_point(pace => end - pace.ticks > before.first)]
  if usable.is_empty() {
    out.fill(unreachable)
    return
  }

  price = before.scale.bound.price
  var costs = [0; chunk_size], when_empty = [0; chunk_size]
  costs_when_empty(band, price, tick, first, edit when_empty[..out.size])
  extremes = Extremes.of(usable)
  hazards = hazards_of(before, usable, extremes, band, tick, first, end)
  if hazards.is_empty()
      and usable.size <= most_free_paces
      and before.scale.width() + extremes.high_cost - extremes.low_cost <= cell_range {
    base = before.scale.base + extremes.low_cost
    fill_freely(before, usable, base, unreachable, first, edit out)
    for i in 0..out.size {
      costs[i] = if out[i] == unreachable { impossible } else { base +% Int(out[i]) }
    }
  } else {
    origin = first - usable[usable.size - 1].ticks
    starts = before.costs(band, tick, origin, end - usable[0].ticks)
    chunk = Arrivals {
      first,
      when_empty: when_empty[..out.size],
      origin,
      starts,
      hazards,
      tick,
      price,
      room: band.room,
    }

    chunk.least_costs(usable, edit costs[..out.size])
  }

  // The battery's limits apply on arrival too.
  slope = (after.bound.price - price) * tick
  var repricing = slope * first
  for i in 0..out.size {
    when_full = when_empty[i] -% band.room
    cost = if costs[i] > when_empty[i] { impossible } else { max(costs[i], when_full) }
    out[i] = after.cell(cost +% repricing)
    repricing = repricing +% slope
  }
}

data Extremes { low_watts: Int, high_watts: Int, low_cost: Int, high_cost: Int }

fn Extremes.of(paces: [Pace]) -> Extremes {
  Pace { watts, cost, .. } = paces[0]
  var found = Extremes { low_watts: watts, high_watts: watts, low_cost: cost, high_cost: cost }
  for pace in paces {
    found = Extremes {
      low_watts: min(found.low_watts, pace.watts),
      high_watts: max(found.high_watts, pace.watts),
      low_cost: min(found.low_cost, pace.cost),
      high_cost: max(found.high_cost, pace.cost),
    }
  }

  found
}

// A change of sun at which the battery might be at one of its limits.
pub data Hazard { second: Int, next_tick: Int, most: Int, solar_before: Int, solar_after: Int }

// Bounds on `spent - watts * second`, which stays the same during a leg while the battery isn't
// full.
data Envelope { low: Int, high: Int }

// It's for departures from the second `from` to the second `to`.
inline fn Envelope.new(bound: Bound, watts: Int, from: Int, to: Int) -> Envelope {
  (early, late) = ((bound.price + watts) * from, (bound.price + watts) * to)
  Envelope { low: bound.least - max(early, late), high: bound.limit - min(early, late) }
}

// The hazards on the way to the ticks from `first` up to `end`. The battery is only at its lowest
// where it turns from falling to rising, and at its highest where it turns the other way.
fn hazards_of(
  before: Departures,
  paces: [Pace],
  extremes: Extremes,
  band: Band,
  tick: Size,
  first: Size,
  end: Size,
) -> List<Hazard> {
  from = max(first - paces[paces.size - 1].ticks, before.first) * tick
  to = min(end - paces[0].ticks, before.end()) * tick
  Extremes { low_watts, high_watts, .. } = extremes
  low = Envelope.new(before.scale.bound, low_watts, from, to).low
  var high = Envelope.new(before.scale.bound, high_watts, from, to).high
  var hazards = List<Hazard>(), at = band.find(from) + 1
  while band.periods[at].start < (end - 1) * tick {
    (solar_before, period) = (band.periods[at - 1].solar, band.periods[at])
    second = Int(period.start)
    high = max(high, period.most - band.room - high_watts * second)
    may_empty = high + high_watts * second > period.most
      and solar_before < high_watts
      and period.solar >= low_watts
    may_fill = low + low_watts * second < period.most - band.room
      and solar_before >= low_watts
      and period.solar < high_watts
    if may_empty or may_fill {
      hazards.push(Hazard {
        second,
        next_tick: second / tick + 1,
        most: period.most,
        solar_before,
        solar_after: period.solar,
      })
    }

    at += 1
  }

  hazards
}
