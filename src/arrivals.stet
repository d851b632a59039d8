// Finds the least cost of arriving at each tick of a chunk, without trying every pace. A long leg
// has thousands, and most of them can be ruled out a group at a time.
import cpu/simd512
import ./band
import ./calendar
import ./car { Watts }
import ./kernel { Hazard }
import ./paces { Pace, Slope, impossible, is_fastest_first, max_pace_cost, max_slope, no_limit }
import ./prices { Price }
import ./race { TickLength }
import ./shortlist { is_outdone, outdoes, worth_their_time }
import ./sizes { long_chunk_size }

part proofs/arrivals

// Trying this many paces takes about as long as ruling them out.
const few_paces = 64

// The cost of arriving with a full battery, for as long as the search lasts. No pace can lower it.
const unbeatable = -no_limit

// Any line gives a true bound, so one that's steep enough to overflow is flattened.
inline fn slope_of(rise: Int, ticks: Size) -> Slope { (rise / ticks).clamp(-max_slope, max_slope) }

// The ticks from `first` on. Every list of paces that it's given is fastest first.
pub data Arrivals {
  first: Size,
  when_empty: [Int],  // what it costs to be at the reserve, for each of them
  origin: Int,
  starts: [Int],  // the cost of departing at each tick from `origin` on, as far as any pace needs
  hazards: [Hazard],
  tick: TickLength,
  price: Price,
  room: Int,
}

// The plain version: what it costs to arrive at the tick `first + i` at this pace.
pub spec fn Arrivals.plain_cost(self, pace: Pace, i: Int) -> Int {
  opaque

  start = @starts.get(@first - pace.ticks - @origin + i) else impossible
  when_full = (@when_empty.get(i) else 0) - @room
  max(@passed(@hazards.size, pace.ticks, pace.watts, i, start) + pace.cost, when_full)
}

// A departure's cost, with the sun that it loses at the first `count` hazards.
pub spec fn Arrivals.passed(self, count: Int, ticks: Int, watts: Int, i: Int, start: Int) -> Int {
  decreases count

  if not 0 < count <= @hazards.size { return start }
  (cost, hazard) = (@passed(count - 1, ticks, watts, i, start), @hazards[count - 1])
  if not @first - ticks + i < hazard.next_tick <= @first + i { return cost }
  most = @most_for(hazard, @first - ticks + i, watts)
  confined(cost, most - @room, most)
}

// Whether this pace doesn't arrive above the reserve at less than this cost.
pub spec fn Arrivals.is_beaten(self, pace: Pace, i: Int, cost: Int) -> Bool {
  require 0 <= i < @when_empty.size

  @plain_cost(pace, i) >= min(cost, @when_empty[i] + 1)
}

pub spec fn Arrivals.are_beaten(self, paces: [Pace], costs: [Int]) -> Bool {
  costs.size == @when_empty.size and every pace in paces {
    every i in 0..costs.size { @is_beaten(pace, i, costs[i]) }
  }
}

// Sets each cost to the least that any pace gives, before the battery's limits apply on arrival.
// A cost that's beyond one of them may be anywhere beyond it.
pub simd fn Arrivals.least_costs(self, paces: [Pace], edit best: [Int]) {
  require best.size == @when_empty.size
  proved require @takes(paces)
  claim @are_beaten(paces, best)

  simd512.enable()
  for i in 0..best.size { best[i] = @when_empty[i] +% 1 }
  (from, to) = @sift(paces, edit best)
  if to - from > few_paces and @hazards.is_empty() and @steepest_rise() is some(slope) {
    worthwhile = worth_their_time(paces[from..to], slope)
    @try_halves(worthwhile, edit best)
    proof outdone_are_beaten(self, paces[from..to], worthwhile, slope, best)
  } else {
    @try_halves(paces[from..to], edit best)
  }
}

// The most that setting out a tick later can add to a start's cost, if there's a limit to that.
inline fn Arrivals.steepest_rise(self) -> Slope? {
  proved require @is_in_range()
  claim if result is some(slope) { @rises_within(slope) }

  var most = 0
  (earlier, later) = (@starts[..@starts.size - 1], @starts[1..])
  for i in 0..later.size { most = max(most, later[i] -% earlier[i]) }
  Slope.of(most)
}

// The starts are often close to a line. This tries the pace that would be best if they were on it,
// and returns the range of those that could still do better, which is usually tiny.
inline fn Arrivals.sift(self, paces: [Pace], edit best: [Int]) -> (Size, Size) {
  proved require @takes(paces) and @is_partial(best)
  claim @is_partial(best)
  claim every at in 0..paces.size {
    every i in 0..best.size {
      if not result.0 <= at < result.1 { @is_beaten(paces[at], i, best[i]) }
    }
  }

  (earliest, latest) = (@starts[0], @starts[@starts.size - 1])
  if @starts.size == 1 or earliest == impossible or latest == impossible { return (0, paces.size) }

  slope = slope_of(latest - earliest, @starts.size - 1)
  likeliest = paces.find_min_by(pace => pace.tilted(slope)) else panic("there's a pace")
  @try_each(paces[likeliest..=likeliest], edit best)

  // With the line taken off, no start is below `low`, and no arrival so far is above `high`.
  var low = no_limit, high = -no_limit, line = 0
  for at, start in @starts {
    invariant line == slope * at and -no_limit <= low <= no_limit
    invariant every done in 0..at { low <= @starts[done] - slope * done }

    low = min(low, start -% line)
    line = line +% slope
  }

  line = slope * (@first - @origin)
  spec offset = @first - @origin
  for i, cost in best {
    invariant line == slope * (offset + i) and -no_limit <= high <= no_limit

    invariant every done in 0..i { high >= best[done] - slope * (offset + done) }

    proof { is_small_tilt(slope, offset + i) }

    high = max(high, cost -% line)
    line = line +% slope
  }

  too_dear = high - low
  prove every pace in paces {
    every i in 0..best.size {
      if pace.tilted(slope) >= too_dear { @is_beaten(pace, i, best[i]) }
    }
  } by {
    costs_at_least(self, pace, i)
  }

  from = paces.find_where(pace => pace.tilted(slope) < too_dear) else return (0, 0)
  last = paces.find_last_where(pace => pace.tilted(slope) < too_dear) else panic("one was found")
  (from, last + 1)
}

// The more hopeful half goes first, and then the other often has no hope left.
simd fn Arrivals.try_halves(self, paces: [Pace], edit best: [Int]) {
  proved require @takes(paces) and @is_partial(best)
  claim @improves(old best, best) and @are_beaten(paces, best)

  simd512.enable()
  if paces.size <= few_paces {
    @try_each(paces, edit best)
    return
  }

  (fast, slow) = (paces[..paces.size / 2], paces[paces.size / 2..])
  (fast_hopes, slow_hopes) = (@hopes(fast), @hopes(slow))
  slow_saving = saving(best, slow_hopes)
  if saving(best, fast_hopes) > slow_saving {
    @try_halves(fast, edit best)
    if saving(best, slow_hopes) > 0 { @try_halves(slow, edit best) }
  } else if slow_saving > 0 {
    @try_halves(slow, edit best)
    if saving(best, fast_hopes) > 0 { @try_halves(fast, edit best) }
  }
}

simd fn Arrivals.try_each(self, paces: [Pace], edit best: [Int]) {
  require best.size == @when_empty.size
  proved require @takes(paces) and @is_partial(best)
  claim @improves(old best, best) and @are_beaten(paces, best)

  simd512.enable()
  var costs = List.filled(best.size, 0)
  for pace in reverse paces {
    invariant costs.size == best.size and @improves(old best, best)

    starts = @starts[@first - pace.ticks - @origin..][..best.size]
    prove every i in 0..best.size { @plain_cost(pace, i) >= starts[i] + pace.cost } by {
      costs_at_least(self, pace, i)
    }

    if saving(best, starts, pace.cost) == 0 { continue }
    costs.copy_from(starts)
    @pass_hazards(pace.ticks, pace.watts, edit costs)
    prove every i in 0..best.size {
      lowest_start <= costs[i] <= impossible and @plain_cost(pace, i) >= costs[i] + pace.cost
    }

    for i in 0..best.size {
      cost = costs[i] +% pace.cost
      best[i] = if cost <= @when_empty[i] -% @room { unbeatable } else { min(best[i], cost) }
    }
  }
}

// The most by which any of these costs, with something added, is below the best.
inline fn saving(best: [Int], costs: [Int], added: Int = 0) -> Int {
  require costs.size == best.size
  claim result >= 0 and every i in 0..best.size { result >= best[i] -% costs[i] -% added }

  var most = 0
  for i in 0..best.size { most = max(most, best[i] -% costs[i] -% added) }
  most
}

// For each tick, a cost that none of these two or more paces can beat.
simd fn Arrivals.hopes(self, paces: [Pace]) -> List<Int> {
  proved require @takes(paces)
  claim @are_beaten(paces, result)
  claim every i in 0..@when_empty.size { result[i] >= @when_empty[i] - @room }

  simd512.enable()

  // The paces' costs are on or above a line, which is at `base` for the fastest.
  (fastest, slowest) = (paces[0], paces[paces.size - 1])
  span = slowest.ticks - fastest.ticks
  slope = slope_of(slowest.cost - fastest.cost, span)
  var least = no_limit, low_watts: Watts = fastest.watts, high_watts: Watts = fastest.watts
  for at, pace in paces {
    invariant least >= -(1 << 59)
    invariant every done in 0..at {
      least <= paces[done].tilted(slope) and low_watts <= paces[done].watts <= high_watts
    }

    least = min(least, pace.tilted(slope))
    (low_watts, high_watts) = (min(low_watts, pace.watts), max(high_watts, pace.watts))
  }

  base = least + slope * fastest.ticks
  starts = @starts[@first - slowest.ticks - @origin..][..@when_empty.size + span]
  var hopes = least_of_each_run(starts, span + 1, slope)

  prove every i in 0..hopes.size { -impossible <= hopes[i] + base <= 2 * impossible }

  // All of them are under way by the time that the fastest departs. None has a lower cost by then
  // than the highest draw would leave, and none gets through the rest better than the lowest does.
  seconds = fastest.ticks * @tick
  (at_high, at_low) = ((high_watts + @price) * seconds, (low_watts + @price) * seconds)
  var under_way = List.filled(hopes.size, 0)
  for i in 0..hopes.size { under_way[i] = hopes[i] +% base -% at_high }
  proof {
    is_small_product(high_watts + @price, seconds)
    is_small_product(low_watts + @price, seconds)
  }

  @pass_hazards(fastest.ticks, low_watts, edit under_way)
  prove every pace in paces {
    every i in 0..hopes.size {
      if @plain_cost(pace, i) <= @when_empty[i] {
        max(max(hopes[i] +% base, under_way[i] +% at_low), @when_empty[i] - @room)
          <= @plain_cost(pace, i)
      }
    }
  } by {
    costs_at_least(self, pace, i)
    hope_is_lower(self, pace, i, fastest.ticks, low_watts, high_watts, hopes[i] + base)
  }

  when_empty = @when_empty[..hopes.size]
  spec first_hopes = hopes
  for i in 0..hopes.size {
    invariant every done in 0..i {
      hopes[done]
        == max(max(first_hopes[done] +% base, under_way[done] +% at_low), when_empty[done] -% @room)
    }

    hopes[i] = max(max(hopes[i] +% base, under_way[i] +% at_low), when_empty[i] -% @room)
  }

  hopes
}

// The least of each `length` neighboring costs, with `slope` added for each place that a cost is
// before the last of them.
inline fn least_of_each_run(costs: [Int], length: Size, slope: Slope) -> List<Int> {
  proved require are_starts(costs)
  claim result.size == costs.size - length + 1
  claim every run in 0..result.size { is_under_run(result[run], costs, run, length, slope) }

  var out = List.filled(costs.size - length + 1, 0)

  // Up to `length` neighboring runs share a cost. Each is a part up to that one and a part after.
  var at: Size = 0
  while at < out.size {
    invariant every run in 0..min(at, out.size) {
      is_under_run(out[run], costs, run, length, slope)
    }

    end = min(at + length, out.size)
    (early, late) = (costs[at..][..length], costs[at + length - 1..][..end - at])
    least_of_runs(early, late, slope, edit out[at..end])

    at += length
  }

  out
}

// The last of `early` is the first of `late`.
inline fn least_of_runs(early: [Int], late: [Int], slope: Slope, edit runs: [Int]) {
  require runs.size == late.size <= early.size
  proved require are_starts(early) and are_starts(late)
  claim every run in 0..runs.size { is_under_parts(runs[run], early, late, run, slope) }

  length = early.size
  var least = impossible
  for i in runs.size..length { least = min(least, early[i] +% slope *% (length - 1 - i)) }

  var added = slope * (length - runs.size)
  for i in reverse 0..runs.size {
    invariant added == slope * (length - i) and is_under_early(least, early, length, i, slope)

    invariant every run in i..runs.size { is_under_early(runs[run], early, length, run, slope) }

    least = min(least, early[i] +% added)
    runs[i] = least
    added = added +% slope
  }

  (least, added) = (impossible, 0)
  for i in 0..runs.size {
    invariant added == slope * i and lowest_start - (1 << 58) <= least <= impossible

    invariant every at in 0..i { least <= late[at] - slope * at }

    least = min(least, late[i] -% added)
    runs[i] = min(runs[i], least) +% added
    added = added +% slope
  }
}

// Takes the costs of departing this many ticks before each arrival, and adds the sun that they'd
// lose at this draw. Those that would dip below the reserve become impossible.
inline fn Arrivals.pass_hazards(self, ticks: Size, watts: Watts, edit costs: [Int]) {
  spec starts = old costs
  proved require @is_in_range() and ticks * @tick <= 1 << 26 and costs.size <= long_chunk_size
  claim every i in 0..costs.size {
    if starts[i] <= impossible {
      starts[i] <= costs[i] <= min(@passed(@hazards.size, ticks, watts, i, starts[i]), impossible)
    }
  }

  (first, end) = (@first - ticks, @first - ticks + costs.size)
  slope = (@price + watts) * @tick

  // Hazards in a row that every departure meets come to one pair of limits, which are applied once.
  var low = -no_limit, high = no_limit

  for at, hazard in @hazards {
    invariant (low == -no_limit and high == no_limit)
      or (-(1 << 56) <= low <= 1 << 56 and -no_limit <= high <= 1 << 56)

    invariant costs.size == starts.size and every i in 0..costs.size {
      if starts[i] <= impossible {
        starts[i] <= costs[i] <= impossible
          and pending(costs[i], low, high, slope * i) <= @passed(at, ticks, watts, i, starts[i])
      }
    }

    if (hazard.solar_before < watts) == (hazard.solar_after < watts) { continue }

    // These are the departures that are under way at the hazard.
    (from, to) = (max(hazard.next_tick - ticks, first), min(hazard.next_tick, end))
    if from >= to { continue }
    most = hazard.most - watts * hazard.second + slope * from
    proof { most_is_in_range(self, at, from, watts) }

    if to - from == costs.size {
      high = if low > most { -no_limit } else { min(high, most) }
      low = max(low, most - @room)
    } else {
      if high < no_limit { limit_departures(edit costs, low, high, slope) }
      (low, high) = (-no_limit, no_limit)
      limit_departures(edit costs[from - first..to - first], most - @room, most, slope)
    }
  }

  if high < no_limit { limit_departures(edit costs, low, high, slope) }
}

// Applies the limits that hazards on the way put on the costs of departing. A cost that's above
// `high` becomes impossible, and any other is raised to at least `low`. Those are the first cost's
// limits, and both rise by `slope` for each of the others.
inline fn limit_departures(edit costs: [Int], low: Int, high: Int, slope: Int) {
  proved require costs.size <= long_chunk_size
    and -(1 << 40) <= slope <= 1 << 40
    and -no_limit <= low <= no_limit
    and -no_limit <= high <= no_limit
  claim every i in 0..costs.size {
    costs[i] == confined((old costs)[i], low + slope * i, high + slope * i)
  }

  var most = high
  depth = high - low
  for i, edit cost in costs {
    invariant most == high + slope * i

    cost = if cost > most { impossible } else { max(cost, most -% depth) }
    most = most +% slope
  }
}
