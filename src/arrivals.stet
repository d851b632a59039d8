// Finds the least cost of arriving at each tick of a chunk, without trying every pace. A long leg
// has thousands, and most of them can be ruled out a group at a time.
import cpu/simd512
import ./kernel { Hazard, chunk_size }
import ./paces { Pace, impossible, no_limit }

// Trying this many paces takes about as long as ruling them out.
const few_paces = 64

// The cost of arriving with a full battery, for as long as the search lasts. No pace can lower it.
const unbeatable = -no_limit

// The ticks from `first` on. Every list of paces that it's given is fastest first.
pub data Arrivals {
  first: Size,
  when_empty: [Int],  // what it costs to be at the reserve, for each of them
  origin: Int,
  starts: [Int],  // the cost of departing at each tick from `origin` on, as far as any pace needs
  hazards: [Hazard],
  tick: Size,
  price: Size,
  room: Int,
}

// Sets each cost to the least that any pace gives, before the battery's limits apply on arrival.
// A cost that's beyond one of them may be anywhere beyond it.
pub simd fn Arrivals.least_costs(self, paces: [Pace], edit best: [Int]) {
  require best.size == @when_empty.size

  simd512.enable()
  for i in 0..best.size { best[i] = @when_empty[i] +% 1 }
  (from, to) = @sift(paces, edit best)
  @try_halves(paces[from..to], edit best)
}

// The starts are often close to a line. This tries the pace that would be best if they were on it,
// and returns the range of those that could still do better, which is usually tiny.
inline fn Arrivals.sift(self, paces: [Pace], edit best: [Int]) -> (Size, Size) {
  (earliest, latest) = (@starts[0], @starts[@starts.size - 1])
  if @starts.size == 1 or earliest == impossible or latest == impossible { return (0, paces.size) }

  slope = (latest - earliest) / (@starts.size - 1)
  likeliest = paces.find_min_by(pace => tilted(pace, slope)) else panic("there's a pace")
  @try_each(paces[likeliest..=likeliest], edit best)

  // With the line taken off, no start is below `low`, and no arrival so far is above `high`.
  var low = no_limit, high = -no_limit, line = 0
  for start in @starts {
    low = min(low, start -% line)
    line = line +% slope
  }

  line = slope * (@first - @origin)
  for cost in best {
    high = max(high, cost -% line)
    line = line +% slope
  }

  too_dear = high - low
  from = paces.find_where(pace => tilted(pace, slope) < too_dear) else return (0, 0)
  last = paces.find_last_where(pace => tilted(pace, slope) < too_dear) else panic("one was found")
  (from, last + 1)
}

// A pace's cost, less what a line with this slope rises by in its time.
inline fn tilted(pace: Pace, slope: Int) -> Int { pace.cost -% slope *% pace.ticks }

// The more hopeful half goes first, and then the other often has no hope left.
simd fn Arrivals.try_halves(self, paces: [Pace], edit best: [Int]) {
  simd512.enable()
  if paces.size <= few_paces {
    @try_each(paces, edit best)
    return
  }

  (fast, slow) = (paces[..paces.size / 2], paces[paces.size / 2..])
  (fast_hopes, slow_hopes) = (@hopes(fast), @hopes(slow))
  slow_saving = saving(best, slow_hopes)
  if saving(best, fast_hopes) > slow_saving {
    @try_halves(fast, edit best)
    if saving(best, slow_hopes) > 0 { @try_halves(slow, edit best) }
  } else if slow_saving > 0 {
    @try_halves(slow, edit best)
    if saving(best, fast_hopes) > 0 { @try_halves(fast, edit best) }
  }
}

simd fn Arrivals.try_each(self, paces: [Pace], edit best: [Int]) {
  require best.size == @when_empty.size

  simd512.enable()
  var scratch = [0; chunk_size]
  edit costs = scratch[..best.size]
  for pace in reverse paces {
    starts = @starts[@first - pace.ticks - @origin..][..best.size]
    if saving(best, starts, pace.cost) == 0 { continue }
    costs.copy_from(starts)
    @pass_hazards(pace.ticks, pace.watts, edit costs)
    for i in 0..best.size {
      cost = costs[i] +% pace.cost
      best[i] = if cost <= @when_empty[i] -% @room { unbeatable } else { min(best[i], cost) }
    }
  }
}

// The most by which any of these costs, with something added, is below the best.
inline fn saving(best: [Int], costs: [Int], added: Int = 0) -> Int {
  require costs.size == best.size

  var most = 0
  for i in 0..best.size { most = max(most, best[i] -% costs[i] -% added) }
  most
}

// For each tick, a cost that none of these two or more paces can beat.
simd fn Arrivals.hopes(self, paces: [Pace]) -> List<Int> {
  simd512.enable()

  // The paces' costs are on or above a line, which is at `base` for the fastest.
  (fastest, slowest) = (paces[0], paces[paces.size - 1])
  span = slowest.ticks - fastest.ticks
  slope = (slowest.cost - fastest.cost) / span
  var least = no_limit, low_watts: Int = fastest.watts, high_watts: Int = fastest.watts
  for pace in paces {
    least = min(least, tilted(pace, slope))
    (low_watts, high_watts) = (min(low_watts, pace.watts), max(high_watts, pace.watts))
  }

  base = least + slope * fastest.ticks
  starts = @starts[@first - slowest.ticks - @origin..][..@when_empty.size + span]
  var hopes = least_of_each_run(starts, span + 1, slope)

  // All of them are under way by the time that the fastest departs. None has a lower cost by then
  // than the highest draw would leave, and none gets through the rest better than the lowest does.
  seconds = fastest.ticks * @tick
  (at_high, at_low) = ((high_watts + @price) * seconds, (low_watts + @price) * seconds)
  var under_way = List.filled(hopes.size, 0)
  for i in 0..hopes.size { under_way[i] = hopes[i] +% base -% at_high }
  @pass_hazards(fastest.ticks, low_watts, edit under_way)

  when_empty = @when_empty[..hopes.size]
  for i in 0..hopes.size {
    hopes[i] = max(max(hopes[i] +% base, under_way[i] +% at_low), when_empty[i] -% @room)
  }

  hopes
}

// The least of each `length` neighboring costs, with `slope` added for each place that a cost is
// before the last of them.
inline fn least_of_each_run(costs: [Int], length: Size, slope: Int) -> List<Int> {
  var out = List.filled(costs.size - length + 1, 0)

  // Up to `length` neighboring runs share a cost. Each is a part up to that one and a part after.
  for at in 0..out.size by length {
    edit runs = out[at..min(at + length, out.size)]
    (early, late) = (costs[at..][..length], costs[at + length - 1..][..runs.size])
    var least = impossible
    for i in runs.size..length { least = min(least, early[i] +% slope *% (length - 1 - i)) }

    var added = slope * (length - runs.size)
    for i in reverse 0..runs.size {
      least = min(least, early[i] +% added)
      runs[i] = least
      added = added +% slope
    }

    (least, added) = (impossible, 0)
    for i in 0..runs.size {
      least = min(least, late[i] -% added)
      runs[i] = min(runs[i], least) +% added
      added = added +% slope
    }
  }

  out
}

// Takes the costs of departing this many ticks before each arrival, and adds the sun that they'd
// lose at this draw. Those that would dip below the reserve become impossible.
inline fn Arrivals.pass_hazards(self, ticks: Size, watts: Int, edit costs: [Int]) {
  (first, end) = (@first - ticks, @first - ticks + costs.size)
  slope = (@price + watts) * @tick

  // Hazards in a row that every departure meets come to one pair of limits, which are applied once.
  var low = -no_limit, high = no_limit
  for hazard in @hazards {
    if (hazard.solar_before < watts) == (hazard.solar_after < watts) { continue }

    // These are the departures that are under way at the hazard.
    (from, to) = (max(hazard.next_tick - ticks, first), min(hazard.next_tick, end))
    if from >= to { continue }
    most = hazard.most - watts * hazard.second + slope * from
    if to - from == costs.size {
      high = if low > most { -no_limit } else { min(high, most) }
      low = max(low, most - @room)
    } else {
      if high < no_limit { confine(edit costs, low, high, slope) }
      (low, high) = (-no_limit, no_limit)
      confine(edit costs[from - first..to - first], most - @room, most, slope)
    }
  }

  if high < no_limit { confine(edit costs, low, high, slope) }
}

// A cost that's above `high` becomes impossible, and any other is raised to at least `low`. Those
// are the first cost's limits, and both rise by `slope` for each of the others.
inline fn confine(edit costs: [Int], low: Int, high: Int, slope: Int) {
  var most = high
  depth = high - low
  for edit cost in costs {
    cost = if cost > most { impossible } else { max(cost, most -% depth) }
    most = most +% slope
  }
}
