// Why a cell costs no more than any run that ends at its tick.
part of kernel

// Every second that a chunk looks at is before this one.
pub const last_second = 1 << 24

// Whether a cell for this cost stands for any state at this second that costs at least as much.
pub proof fn cell_holds(scale: Scale, band: Band, second: Int, low: Int, cost: Int) {
  spec when_empty = band.ceiling(second) + scale.bound.price * second

  require 0 <= when_empty, when_empty - cell_range < low <= cost <= when_empty
  require scale.base <= cost < scale.bound.limit

  claim scale.holds(band, second, scale.cell(low), cost)
}

proof fn when_empty_is_small(band: Band, price: Price, second: Int) {
  require 0 <= second <= last_second
  claim 0 <= band.ceiling(second) and 0 <= price * second
  claim band.ceiling(second) + price * second <= 1 << 51
}

// Whether these are corners of the band, in order.
spec fn are_corners(hazards: [Hazard], band: Band, tick: TickLength) -> Bool {
  every late in 0..hazards.size {
    is_corner(hazards[late], band, tick) and every early in 0..late {
      hazards[early].second <= hazards[late].second and hazards[early].most <= hazards[late].most
    }
  }
}

spec fn is_corner(hazard: Hazard, band: Band, tick: TickLength) -> Bool {
  is_in_race(hazard, tick)
    and band.ceiling(hazard.second) <= hazard.most <= band.dawn(hazard.second)
}

spec fn is_lane_of(chunk: Arrivals, band: Band, run: Run, i: Int) -> Bool {
  are_corners(chunk.hazards, band, chunk.tick)
    and chunk.room == band.room
    and run.is_safe(band)
    and run.tick == chunk.tick
    and run.arrival() == chunk.first + i
}

// The hazards take no more from a start than the real band takes from the run, by this second and
// this height of the band.
proof fn passes_under_run(
  chunk: Arrivals,
  band: Band,
  run: Run,
  i: Int,
  start: Int,
  count: Int,
  second: Int,
  most: Int,
) {
  require is_lane_of(chunk, band, run, i), start <= run.first_cost(chunk.price)
  require 0 <= count <= chunk.hazards.size, run.from() <= second
  require every at in 0..count {
    chunk.hazards[at].second >= run.to()
      or chunk.hazards[at].second < second
      or (chunk.hazards[at].second == second and chunk.hazards[at].most <= most)
  }

  spec cost = chunk.passed(count, run.ticks, run.watts, i, start)
  claim chunk.under_way(cost, run.ticks, run.watts, i, second)
    <= max(run.spent_by(band, second), most - band.room) + chunk.price * second

  decreases count

  if count == 0 {
    keeps_drawing(band, run, run.from(), second)
  } else if run.departure < chunk.hazards[count - 1].next_tick <= run.arrival() {
    hazard = chunk.hazards[count - 1]
    passes_under_run(chunk, band, run, i, start, count - 1, hazard.second, hazard.most)
    keeps_drawing(band, run, hazard.second, second)
  } else {
    passes_under_run(chunk, band, run, i, start, count - 1, second, most)
  }
}

proof fn plain_cost_is_lower(chunk: Arrivals, band: Band, run: Run, pace: Pace, i: Int) {
  require is_lane_of(chunk, band, run, i), pace.is_of(run), chunk.has_pace(pace)
  require 0 <= i < chunk.when_empty.size
  require chunk.when_empty[i] == band.ceiling(run.to()) + chunk.price * run.to()

  spec start = chunk.starts[chunk.first - pace.ticks - chunk.origin + i]

  require start <= run.first_cost(chunk.price)

  claim chunk.plain_cost(pace, i) <= run.last_cost(band, chunk.price) <= chunk.when_empty[i]

  ends_in_band(band, run)
  passes_under_run(chunk, band, run, i, start, chunk.hazards.size, run.to(), band.ceiling(run.to()))
}

// The paces that are left out have nowhere to depart from.
proof fn usable_paces(paces: [Pace], from: Int, to: Int, too_fast: Int, too_slow: Int) {
  require is_fastest_first(paces), 0 <= from <= to <= paces.size
  require from == 0 or paces[from - 1].ticks <= too_fast
  require to == 0 or paces[to - 1].ticks < too_slow
  require to == paces.size or paces[to].ticks >= too_slow

  spec usable = paces[from..to]
  claim is_fastest_first(usable)
    and every pace in usable { pace.ticks < too_slow and paces.has(pace) }
  claim every pace in paces {
    if too_fast < pace.ticks < too_slow { usable.has(pace) }
  }
}

// What a pace costs in `fill_freely`, for the cell `at` of the next layer.
spec fn Departures.free_cost(self, pace: Pace, base: Int, tick: Int) -> Int? {
  (departure, added) = (tick - pace.ticks, @scale.base - base + pace.cost)
  if not @first <= departure < @end() or added < 0 { return none }
  @cells[departure - @first + block_size] + added
}

// Whether a cell is no higher than this pace would make it.
pub spec fn Departures.is_no_lower(
  self,
  pace: Pace,
  base: Int,
  width: Int,
  tick: Int,
  cell: i32,
) -> Bool {
  @free_cost(pace, base, tick) is not some(cost) or cost >= width or cell <= cost
}

spec fn is_lane_filled(
  before: Departures,
  pace: Pace,
  base: Int,
  width: Int,
  offset: Int,
  i: Int,
  cell: i32,
) -> Bool {
  before.is_no_lower(pace, base, width, before.first + offset - block_size + i, cell)
}

// Whether this is a safe run from a state that's kept, at one of these paces.
pub spec fn Departures.leads_to(
  self,
  paces: [Pace],
  band: Band,
  tick: TickLength,
  run: Run,
) -> Bool {
  run.tick == tick
    and run.is_safe(band)
    and @has_start_of(band, run)
    and any pace in paces { pace.is_of(run) }
}

pub spec fn are_priced(paces: [Pace], price: Price, tick: TickLength) -> Bool {
  is_fastest_first(paces) and every pace in paces {
    pace.ticks * tick <= 1 << 26
      and pace.cost == (pace.watts + price) * pace.ticks * tick
      and -max_pace_cost <= pace.cost <= max_pace_cost
  }
}

// Whether the cell for the run's arrival stands for it, if its cost is one that the scale keeps.
pub spec fn Scale.has_end_of(self, band: Band, run: Run, cell: i32) -> Bool {
  cost = run.last_cost(band, @bound.price)
  not @base <= cost < @bound.limit or @holds(band, run.to(), cell, cost)
}

pub proof fn freely_under_run(
  before: Departures,
  band: Band,
  run: Run,
  pace: Pace,
  base: Int,
  width: Int,
  cell: i32,
) {
  spec price = before.scale.bound.price

  require before.scale.is_narrow(),
    run.is_safe(band),
    before.has_start_of(band, run),
    pace.is_of(run)
  require pace.cost == (pace.watts + price) * pace.ticks * run.tick,
    before.scale.base + pace.cost >= base
  require before.is_no_lower(pace, base, width, run.arrival(), cell)

  claim run.first_cost(price) + pace.cost <= run.last_cost(band, price)
  claim if run.first_cost(price) + pace.cost - base < width {
    base + cell <= run.first_cost(price) + pace.cost
  }

  ends_in_band(band, run)
}

// Whether the next layer's scale is this one's, moved up by no more than any pace costs.
pub spec fn is_steady(before: Scale, after: Scale, paces: [Pace]) -> Bool {
  before.bound.price == after.bound.price
    and before.width() == after.width()
    and every pace in paces { before.base + pace.cost >= after.base }
}
