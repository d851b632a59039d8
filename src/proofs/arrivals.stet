// Why a pace may be ruled out, and why nothing wraps.
part of arrivals

// Whether the numbers are in range, and there's a start for each of these paces at each tick.
pub spec fn Arrivals.takes(self, paces: [Pace]) -> Bool {
  @is_in_range() and is_fastest_first(paces) and every pace in paces { @has_pace(pace) }
}

pub spec fn Arrivals.is_in_range(self) -> Bool {
  @first * @tick <= calendar.max_time
    and 0 <= @room <= 1 << 30
    and @when_empty.size <= long_chunk_size
    and (every cost in @when_empty { 0 <= cost <= 1 << 52 })
    and @starts.size <= 1 << 25
    and (every cost in @starts { lowest_start <= cost <= impossible })
    and are_in_order(@hazards, @tick)
}

pub const lowest_start = -(1 << 59)

pub spec fn are_in_order(hazards: [Hazard], tick: TickLength) -> Bool {
  opaque

  every late in 0..hazards.size {
    is_in_race(hazards[late], tick)
      and every early in 0..late { hazards[early].second <= hazards[late].second }
  }
}

pub spec fn is_in_race(hazard: Hazard, tick: TickLength) -> Bool {
  0 <= hazard.second <= calendar.max_time
    and 0 <= hazard.most <= band.max_supply
    and (hazard.next_tick - 1) * tick <= hazard.second < hazard.next_tick * tick
}

pub spec fn Arrivals.has_pace(self, pace: Pace) -> Bool {
  pace.ticks <= 1 << 24
    and pace.ticks * @tick <= 1 << 26
    and pace.cost == (pace.watts + @price) * pace.ticks * @tick
    and -max_pace_cost <= pace.cost <= max_pace_cost
    and 0 <= @first - pace.ticks - @origin <= @starts.size - @when_empty.size
    and @first - @origin <= 1 << 24
}

// Whether these are costs that the search could have so far.
spec fn Arrivals.is_partial(self, best: [Int]) -> Bool {
  best.size == @when_empty.size
    and every i in 0..best.size { unbeatable <= best[i] <= @when_empty[i] + 1 }
}

spec fn Arrivals.improves(self, before: [Int], after: [Int]) -> Bool {
  @is_partial(after)
    and before.size == after.size
    and every i in 0..after.size { after[i] <= before[i] }
}

spec fn confined(cost: Int, low: Int, high: Int) -> Int {
  if cost > high { impossible } else { max(cost, low) }
}

// What a departure's cost is at most, if it's not to be below the reserve at a hazard.
pub spec fn Arrivals.most_for(self, hazard: Hazard, departure: Int, watts: Int) -> Int {
  hazard.most - watts * hazard.second + (@price + watts) * @tick * departure
}

proof fn most_is_in_range(chunk: Arrivals, at: Int, departure: Int, watts: Watts) {
  require are_in_order(chunk.hazards, chunk.tick), 0 <= at < chunk.hazards.size
  require -(1 << 26) <= departure * chunk.tick <= 1 << 26
  claim -(1 << 55) <= chunk.most_for(chunk.hazards[at], departure, watts) <= 1 << 55
}

proof fn is_small_product(rate: Int, seconds: Int) {
  require -(1 << 27) <= rate <= 1 << 27, -(1 << 26) <= seconds <= 1 << 26
  claim -(1 << 53) <= rate * seconds <= 1 << 53
}

// A hazard never lowers a cost.
proof fn only_rises(chunk: Arrivals, count: Int, ticks: Size, watts: Watts, i: Int, start: Int) {
  require chunk.is_in_range(), ticks * chunk.tick <= 1 << 26, 0 <= i <= long_chunk_size
  require 0 <= count <= chunk.hazards.size, start <= impossible
  claim start <= chunk.passed(count, ticks, watts, i, start) <= impossible
  decreases count

  if count > 0 {
    only_rises(chunk, count - 1, ticks, watts, i, start)
    most_is_in_range(chunk, count - 1, chunk.first - ticks + i, watts)
  }
}

proof fn costs_at_least(chunk: Arrivals, pace: Pace, i: Int) {
  require chunk.is_in_range(), chunk.has_pace(pace), 0 <= i < chunk.when_empty.size

  spec start = chunk.starts[chunk.first - pace.ticks - chunk.origin + i]
  claim chunk.plain_cost(pace, i) >= max(start + pace.cost, chunk.when_empty[i] - chunk.room)

  only_rises(chunk, chunk.hazards.size, pace.ticks, pace.watts, i, start)
}

// The cost at a second of a departure that's still under way.
pub spec fn Arrivals.under_way(
  self,
  cost: Int,
  ticks: Int,
  watts: Int,
  i: Int,
  second: Int,
) -> Int {
  cost + (@price + watts) * (second - (@first - ticks + i) * @tick)
}

// A later departure that's no dearer by then, and draws no more, stays no dearer.
proof fn stays_ahead(
  chunk: Arrivals,
  count: Int,
  pace: Pace,
  ticks: Size,
  watts: Watts,
  i: Int,
  start: Int,
  head_start: Int,
  second: Int,
) {
  require chunk.is_in_range(), chunk.has_pace(pace), 0 <= i <= long_chunk_size
  require 0 <= count <= chunk.hazards.size,
    ticks <= pace.ticks,
    watts <= pace.watts,
    start <= impossible

  spec departure = chunk.first - ticks + i

  require head_start <= chunk.under_way(start, pace.ticks, pace.watts, i, departure * chunk.tick)
  require departure * chunk.tick <= second
  require every at in 0..count {
    chunk.hazards[at].next_tick > chunk.first + i or chunk.hazards[at].second <= second
  }

  spec slow = chunk.passed(count, pace.ticks, pace.watts, i, start)
  spec fast = chunk.passed(count, ticks, watts, i, head_start)
  claim slow == impossible
    or chunk.under_way(fast, ticks, watts, i, second)
      <= chunk.under_way(slow, pace.ticks, pace.watts, i, second)

  decreases count

  if count > 0 {
    hazard = chunk.hazards[count - 1]
    stays_ahead(chunk, count - 1, pace, ticks, watts, i, start, head_start, second)
    most_is_in_range(chunk, count - 1, chunk.first - pace.ticks + i, pace.watts)
    if departure < hazard.next_tick <= chunk.first + i {
      stays_ahead(chunk, count - 1, pace, ticks, watts, i, start, head_start, hazard.second)
      mul_monotonic(watts, pace.watts, second - hazard.second)
    }
  }
}

// The hope for a pace, from a faster one and a range of draws that has its own.
proof fn hope_is_lower(
  chunk: Arrivals,
  pace: Pace,
  i: Int,
  ticks: Size,
  low: Watts,
  high: Watts,
  least: Int,
) {
  require chunk.is_in_range(), chunk.has_pace(pace), 0 <= i < chunk.when_empty.size
  require ticks <= pace.ticks, low <= pace.watts <= high

  spec start = chunk.starts[chunk.first - pace.ticks - chunk.origin + i]

  require least <= start + pace.cost, chunk.plain_cost(pace, i) <= chunk.when_empty[i]

  spec seconds = ticks * chunk.tick
  spec passed =
    chunk.passed(chunk.hazards.size, ticks, low, i, least - (high + chunk.price) * seconds)
  claim passed + (low + chunk.price) * seconds <= chunk.plain_cost(pace, i)

  stays_ahead(
    chunk,
    chunk.hazards.size,
    pace,
    ticks,
    low,
    i,
    start,
    least - (high + chunk.price) * seconds,
    (chunk.first + i) * chunk.tick,
  )
}

// A cost, with the limits that `pass_hazards` has yet to apply.
spec fn pending(cost: Int, low: Int, high: Int, rise: Int) -> Int {
  if high < no_limit { confined(cost, low + rise, high + rise) } else { cost }
}

proof fn is_small_tilt(slope: Slope, ticks: Int) {
  require 0 <= ticks <= 1 << 25
  claim -(1 << 58) <= slope * ticks <= 1 << 58
}

spec fn are_starts(costs: [Int]) -> Bool {
  costs.size <= 1 << 25 and every cost in costs { lowest_start <= cost <= impossible }
}

spec fn is_under_run(least: Int, costs: [Int], run: Int, length: Int, slope: Int) -> Bool {
  least >= -no_limit
    and 0 <= run <= costs.size - length
    and every at in run..run + length { least <= costs[at] + slope * (run + length - 1 - at) }
}

spec fn is_under_early(least: Int, early: [Int], end: Int, from: Int, slope: Int) -> Bool {
  lowest_start - (1 << 58) <= least <= impossible
    and 0 <= from
    and end <= early.size
    and every at in from..end { least <= early[at] + slope * (early.size - 1 - at) }
}

spec fn is_under_parts(least: Int, early: [Int], late: [Int], run: Int, slope: Int) -> Bool {
  least >= -no_limit
    and 0 <= run < late.size
    and (every at in run..early.size {
      least <= early[at] + slope * (early.size - 1 - at) + slope * run
    })
    and every at in 0..=run { least <= late[at] - slope * at + slope * run }
}

spec fn Arrivals.rises_within(self, slope: Int) -> Bool {
  every at in 1..@starts.size { @starts[at] <= @starts[at - 1] + slope }
}

proof fn rises_slowly(chunk: Arrivals, slope: Int, early: Int, late: Int) {
  require chunk.rises_within(slope), 0 <= early <= late < chunk.starts.size
  claim chunk.starts[late] <= chunk.starts[early] + slope * (late - early)
  decreases late

  if early < late { rises_slowly(chunk, slope, early, late - 1) }
}

proof fn outdone_are_beaten(
  chunk: Arrivals,
  paces: [Pace],
  tried: [Pace],
  slope: Int,
  best: [Int],
) {
  require chunk.hazards.is_empty(), chunk.rises_within(slope)
  require chunk.takes(paces), chunk.takes(tried), chunk.are_beaten(tried, best)
  require every pace in paces { is_outdone(pace, tried, slope) }
  claim chunk.are_beaten(paces, best)

  prove every pace in paces {
    every i in 0..best.size { chunk.is_beaten(pace, i, best[i]) }
  } by {
    if tried.first_where(each => outdoes(each, pace, slope)) is some(other) {
      offset = chunk.first - chunk.origin + i
      rises_slowly(chunk, slope, offset - pace.ticks, offset - other.ticks)
      prove chunk.plain_cost(other, i) <= chunk.plain_cost(pace, i)
    }
  }
}
