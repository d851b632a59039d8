// The hot loops. They work out neighboring cells at once, one in each vector lane.
import ./band { Band, Period }
import ./bound { Bound, Pace, no_limit }

const lanes = 8
const rows = 4
pub const block_size = rows * lanes

// Even after a leg that gains energy, it's over every limit.
pub const unreachable = 2 * no_limit

// The layer that a leg starts from. The cost at the tick `first + i` is
// `base + cells[block_size + i]`, and there's a block of unreachable cells on each side.
pub data Departures { first: Size, base: Int, cells: [Int], bound: Bound, period: Size }

fn Departures.end(self) -> Int { @first + @cells.size - 2 * block_size }

// Fills whole blocks of `out` with the least cost of arriving at each tick from `first` on, as if
// the battery had no limits. A cost of `limit` or more becomes unreachable.
pub simd fn fill_freely(
  before: Departures,
  paces: [Pace],
  limit: Int,
  first: Size,
  edit out: [Int],
) {
  // The paces from `low` up to `high` are those whose block of departures lies within the cells.
  var low: Size = 0, high: Size = 0
  for at in 0..out.size by block_size {
    offset = first + at - before.first + block_size
    while high < paces.size and paces[high].ticks <= offset { high += 1 }
    while low < high and offset - paces[low].ticks + block_size > before.cells.size { low += 1 }

    var best = [[unreachable; lanes]; rows]
    for pace in paces[low..high] {
      (cells, cost) = (before.cells[offset - pace.ticks..][..block_size], before.base + pace.cost)
      for row in 0..rows {
        for k in 0..lanes {
          best[row][k] = min(best[row][k], cells[row * lanes + k] +% cost)
        }
      }
    }

    edit block = out[at..at + block_size]
    for row in 0..rows {
      for k in 0..lanes {
        block[row * lanes + k] = if best[row][k] < limit { best[row][k] } else { unreachable }
      }
    }
  }
}

// The same within the battery's limits, and at the price of the bound `after`.
pub fn fill(
  before: Departures,
  paces: [Pace],
  band: Band,
  tick: Size,
  after: Bound,
  first: Size,
  edit out: [Int],
) {
  hazards = hazards_of(before, paces, band, tick, first, first + out.size)
  if hazards.is_empty() {
    fill_freely(before, paces, no_limit, first, edit out)
  } else {
    fill_through(hazards, before, paces, band.room, tick, first, edit out)
  }

  settle(before, band, tick, after, first, edit out)
}

// A change of sun at which the battery might be at one of its limits.
data Hazard { second: Int, most: Int, solar_before: Int, solar_after: Int }

// Bounds on `spent - watts * second`, which stays the same during a leg while the battery isn't
// full.
data Envelope { low: Int, high: Int }

// It's for departures from the second `from` to the second `to`.
inline fn Envelope.new(bound: Bound, watts: Int, from: Int, to: Int) -> Envelope {
  (early, late) = ((bound.price + watts) * from, (bound.price + watts) * to)
  Envelope { low: bound.least - max(early, late), high: bound.limit - min(early, late) }
}

// The hazards on the way to the ticks from `first` up to `end`. The battery is only at its lowest
// where it turns from falling to rising, and at its highest where it turns the other way.
fn hazards_of(
  before: Departures,
  paces: [Pace],
  band: Band,
  tick: Size,
  first: Size,
  end: Size,
) -> List<Hazard> {
  from = max(first - paces[paces.size - 1].ticks, before.first) * tick
  to = min(end - paces[0].ticks, before.end()) * tick
  var low_watts = paces[0].watts, high_watts = paces[0].watts
  for pace in paces {
    (low_watts, high_watts) = (min(low_watts, pace.watts), max(high_watts, pace.watts))
  }

  low = Envelope.new(before.bound, low_watts, from, to).low
  var high = Envelope.new(before.bound, high_watts, from, to).high
  var hazards = List<Hazard>(), at = band.find_near(from, before.period) + 1
  while band.periods[at].start < (end - 1) * tick {
    (solar_before, period) = (band.periods[at - 1].solar, band.periods[at])
    second = Int(period.start)
    high = max(high, period.most - band.room - high_watts * second)
    may_empty = high + high_watts * second > period.most
      and solar_before < high_watts
      and period.solar >= low_watts
    may_fill = low + low_watts * second < period.most - band.room
      and solar_before >= low_watts
      and period.solar < high_watts
    if may_empty or may_fill {
      hazards.push(Hazard { second, most: period.most, solar_before, solar_after: period.solar })
    }

    at += 1
  }

  hazards
}

// Like `fill_freely`, but takes each pace's departures through the hazards.
simd fn fill_through(
  hazards: [Hazard],
  before: Departures,
  paces: [Pace],
  room: Int,
  tick: Size,
  first: Size,
  edit out: [Int],
) {
  out.fill(unreachable)
  var costs = List.filled(out.size, unreachable)
  for pace in paces {
    (from, to) =
      (max(first - pace.ticks, before.first), min(first + out.size - pace.ticks, before.end()))
    if from >= to { continue }

    costs[..to - from].copy_from(before.cells[from - before.first + block_size..][..to - from])
    var envelope = Envelope.new(before.bound, pace.watts, from * tick, to * tick)
    slope = (before.bound.price + pace.watts) * tick
    for hazard in hazards {
      most = hazard.most - pace.watts * hazard.second
      if envelope.high <= most and envelope.low >= most - room { continue }
      if (hazard.solar_before < pace.watts) == (hazard.solar_after < pace.watts) { continue }

      // These are the departures that are under way at the hazard.
      next_tick = hazard.second / tick + 1
      (low, high) = (max(next_tick - pace.ticks, from), min(next_tick, to))
      if low >= high { continue }
      confine(edit costs[low - from..high - from], most + slope * low - before.base, slope, room)

      envelope.high = max(envelope.high, most - room)
      if high - low == to - from {
        envelope = Envelope { low: max(envelope.low, most - room), high: min(envelope.high, most) }
      }
    }

    keep_least(
      edit out[from + pace.ticks - first..][..to - from],
      costs[..to - from],
      before.base + pace.cost,
    )
  }
}

// Keeps each cost within `room` below a line, or makes it unreachable if it's above the line.
inline fn confine(edit costs: [Int], first_most: Int, slope: Int, room: Int) {
  var most = first_most
  for edit cost in costs {
    cost = if cost > most { unreachable } else { max(cost, most -% room) }
    most = most +% slope
  }
}

inline fn keep_least(edit out: [Int], costs: [Int], added: Int) {
  require costs.size == out.size

  for i in 0..out.size { out[i] = min(out[i], costs[i] +% added) }
}

// Applies the battery's limits on arrival, and then the new price and its limit.
simd fn settle(
  before: Departures,
  band: Band,
  tick: Size,
  after: Bound,
  first: Size,
  edit out: [Int],
) {
  price = before.bound.price
  var at: Size = 0, near = before.period
  while at < out.size {
    second = (first + at) * tick
    near = band.find_near(second, near)
    period = band.periods[near]
    end = min(Int(band.periods[near + 1].start) / tick + 1 - first, out.size)
    confine(
      edit out[at..end],
      period.most_at(second) + price * second,
      (price + period.solar) * tick,
      band.room,
    )
    at = end
  }

  slope = (after.price - price) * tick
  var added = slope * first
  for edit cost in out {
    cost = if cost +% added < after.limit { cost +% added } else { unreachable }
    added = added +% slope
  }
}
