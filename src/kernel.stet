// The hot loop. It works out a block of neighboring cells at once, one in each vector lane.
import ./car { Watts }
import ./race { max_joules }
import ./timeline { Period, Timeline, margin }

const block_size = margin
const lanes = 16
const rows = block_size / lanes

type Block = [[i32; lanes]; rows]

// A change this large fills or empties any battery, so a larger one can be cut down to about this.
// Then no sum in a lane overflows, and `unreachable` plus any gain is still below every reserve.
const full_swing = max_joules + 1
pub const unreachable: i32 = -1_000_000_000

// One way to do a leg.
pub data Pace { ticks: Size, seconds: Size, watts: Watts }

// The layer that a leg starts from, with a block of unreachable cells on each side. `origin` is the
// tick of `cells[0]`.
pub data Departures { origin: Int, cells: [i32] }

// Fills `out` with the most charge on arriving at each tick from `first` on. The paces are fastest
// first.
pub simd fn fill(
  before: Departures,
  timeline: Timeline,
  paces: [Pace],
  first: Size,
  edit out: [i32],
) {
  for at in 0..out.size by block_size {
    best = best_arrivals(before, timeline, paces, first + at)
    var cells = [unreachable; block_size]
    for row in 0..rows {
      for k in 0..lanes { cells[row * lanes + k] = best[row][k] }
    }

    count = min(block_size, out.size - at)
    out[at..at + count].copy_from(cells[..count])
  }
}

inline fn best_arrivals(
  before: Departures,
  timeline: Timeline,
  paces: [Pace],
  first: Size,
) -> Block {
  // These are the paces whose block of departures lies within the cells.
  offset = first - before.origin
  slow_enough =
    paces[paces.partition_point(pace => offset - pace.ticks + block_size > before.cells.size)..]
  usable = slow_enough[..slow_enough.partition_point(pace => pace.ticks <= offset)]

  var best = [[unreachable; lanes]; rows]
  slowest = usable.last() else return best
  arrivals = timeline.times_from(first)[..block_size]
  periods = timeline.periods_between(timeline.time(first - slowest.ticks), arrivals[block_size - 1])

  // Most paces lie within one period, where they change every lane by the same amount. The
  // battery's limits keep charges in order, so they only have to be applied to the best.
  var steady = 0
  if periods.last() is some(period) {
    steady = usable.partition_point(pace => timeline.time(first - pace.ticks) >= period.start)
    for pace in usable[..steady] {
      gain = i32((period.net_watts(pace.watts) * pace.seconds).clamp(-full_swing, full_swing))
      cells = before.cells[offset - pace.ticks..][..block_size]
      for row in 0..rows {
        for k in 0..lanes {
          best[row][k] = max(best[row][k], cells[row * lanes + k] +% gain)
        }
      }
    }
  }

  reserve = i32(timeline.reserve)
  capacity = i32(timeline.capacity)
  for row in 0..rows {
    for k in 0..lanes { best[row][k] = settle(best[row][k], reserve, capacity) }
  }

  // The rest follow the battery through each period that they touch.
  var first_period = periods.size
  for pace in usable[steady..] {
    departures = timeline.times_from(first - pace.ticks)[..block_size]
    while first_period > 0 and periods[first_period - 1].end > departures[0] { first_period -= 1 }

    cells = before.cells[offset - pace.ticks..][..block_size]
    var level = [[unreachable; lanes]; rows]
    for row in 0..rows {
      for k in 0..lanes { level[row][k] = cells[row * lanes + k] }
    }

    for period in periods[first_period..] {
      (start, end, net) = (i32(period.start), i32(period.end), i32(period.net_watts(pace.watts)))
      longest = seconds_that_matter(period, net)
      for row in 0..rows {
        for k in 0..lanes {
          overlap = min(arrivals[row * lanes + k], end) -% max(departures[row * lanes + k], start)
          seconds = min(max(overlap, 0), longest)
          level[row][k] = settle(level[row][k] +% seconds *% net, reserve, capacity)
        }
      }
    }

    for row in 0..rows {
      for k in 0..lanes { best[row][k] = max(best[row][k], level[row][k]) }
    }
  }

  best
}

inline fn settle(level: i32, reserve: i32, capacity: i32) -> i32 {
  if level < reserve { unreachable } else { min(level, capacity) }
}

// The period's length, or less if that's enough for a full swing.
inline fn seconds_that_matter(period: Period, net_watts: Int) -> i32 {
  length = period.end - period.start
  i32(
    if length * net_watts.abs() <= full_swing {
      length
    } else {
      full_swing.ceil_div(net_watts.abs())
    }
  )
}
