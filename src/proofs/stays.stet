// Why a cell costs no more than any stay that ends at its tick.
part of stays

// Whether this is a safe stay, of any length, from a start that's kept.
pub spec fn Stay.has_run(self, run: Run) -> Bool {
  run.tick == @tick
    and run.watts == @watts
    and run.is_safe(@band)
    and @starts.has_start_of(@band, run)
}

spec fn is_level(level: Int) -> Bool { -(1 << 60) <= level <= impossible }

spec fn Stay.level_at(self, tick: Int) -> Int {
  @starts.scale.meaning(@band, tick * @tick, @starts.cell_at(tick)) - @rate() * tick
}

spec fn Stay.level_of(self, run: Run) -> Int { run.last_spent(@band) - @watts * run.to() }

// Whether no stay that begins before one tick, and lasts until another, ends below this level.
spec fn Stay.is_floor(self, level: Int, before: Int, until: Int) -> Bool {
  every run: Run {
    if @has_run(run) and run.departure < before and run.arrival() >= until {
      @level_of(run) >= level
    }
  }
}

spec fn Stay.begins_with(self, level: Int, offset: Int) -> Bool {
  is_level(level) and @is_floor(level, @starts.first + offset, @starts.first + offset)
}

pub spec fn Stay.has_pieces(self, pieces: Pieces) -> Bool {
  Pieces { bounds, levels } = pieces
  bounds.size == levels.size + 1
    and bounds[0] == 0
    and every k in 0..levels.size { @begins_with(levels[k], bounds[k]) }
}

// Whether these are the levels of the first pieces, and of the next.
spec fn Stay.has_levels(self, bounds: [Int], levels: [Int], next: Int) -> Bool {
  levels.size < bounds.size
    and @begins_with(next, bounds[levels.size])
    and every k in 0..levels.size { @begins_with(levels[k], bounds[k]) }
}

// Whether each of these cells, from the tick `first` on, holds the stays that end there.
pub spec fn Stay.has_ends(self, first: Int, cells: [i32], count: Int) -> Bool {
  count <= cells.size and every run: Run {
    if @has_run(run) and 0 <= run.arrival() - first < count {
      @starts.scale.has_end_of(@band, run, cells[run.arrival() - first])
    }
  }
}

const max_line = 1 << 52

proof fn level_is_small(stay: Stay, tick: Int) {
  require 0 <= tick and tick * stay.tick <= last_second
  claim is_level(stay.level_at(tick)) and 0 <= stay.rate() * tick <= max_line
}

// A stay never ends at a lower level than its start's.
proof fn keeps_level(stay: Stay, run: Run) {
  require stay.has_run(run)
  claim stay.starts.first <= run.departure < stay.starts.end()
  claim stay.level_at(run.departure) <= stay.level_of(run)
  claim run.last_cost(stay.band, stay.starts.scale.bound.price)
    == stay.level_of(run) + stay.rate() * run.arrival()

  ends_in_band(stay.band, run)
}

proof fn one_more_piece(stay: Stay, level: Int, own: Int, first: Int, end: Int) {
  require first < end, stay.is_floor(level, first, first)
  require every tick in first..end { own <= stay.level_at(tick) }
  claim stay.is_floor(min(level, own), end, end - 1)

  prove every run: Run {
    if stay.has_run(run) and first <= run.departure < end { stay.level_of(run) >= own }
  } by {
    keeps_level(stay, run)
  }
}

proof fn too_dear(stay: Stay, level: Int, tick: Int) {
  spec bound = stay.starts.scale.bound

  require stay.starts.end() <= tick, stay.is_floor(level, tick, tick)
  require level + stay.rate() * tick >= bound.limit

  claim every run: Run {
    if stay.has_run(run) and run.arrival() >= tick {
      run.last_cost(stay.band, bound.price) >= bound.limit
    }
  }
}

// A stay is the part before the tick that ends here, that tick, and the rest.
proof fn through_tick(stay: Stay, run: Run, level: Int, tick: Int) {
  require stay.has_run(run), run.departure < tick <= run.arrival()
  require stay.is_floor(level, tick, tick - 1)

  spec (from, to) = ((tick - 1) * stay.tick, tick * stay.tick)
  spec late = run.after(stay.band, tick - 1 - run.departure)
  spec middle = late.until(1)
  claim middle.is_safe(stay.band)
    and middle.is_behind(level + stay.watts * from, stay.watts, from, to)
  claim stay.level_of(run) >= middle.last_spent(stay.band) - stay.watts * to

  splits(stay.band, run, tick - 1 - run.departure)
  prove stay.has_run(run.until(tick - 1 - run.departure))
  splits(stay.band, late, 1)
  ends_in_band(stay.band, late.after(stay.band, 1))
}

// The battery's limits take no more from a lower cost than they took from the stay.
proof fn holds_stay(stay: Stay, run: Run, waited: Int, cost: Int) {
  spec scale = stay.starts.scale
  spec when_empty = stay.band.ceiling(run.to()) + scale.bound.price * run.to()

  require stay.has_run(run), waited - stay.rate() * run.arrival() <= stay.level_of(run)
  require waited > when_empty or cost == max(waited, when_empty - stay.band.room)

  claim scale.has_end_of(stay.band, run, scale.cell(cost))
}

// Whether these costs are levels, plus a line that's too low to overflow.
spec fn are_on_line(costs: [Int], start: Int, rate: Int) -> Bool {
  0 <= rate <= max_line and 0 <= start <= max_line and every i in 0..costs.size {
    is_level(costs[i] - (start + rate * i)) and 0 <= start + rate * i <= max_line
  }
}

// Whether a level is no higher than the first one, or than that of any of the first `count` costs.
spec fn is_lowest(level: Int, first: Int, costs: [Int], count: Int, start: Int, rate: Int) -> Bool {
  is_level(level)
    and level <= first
    and count <= costs.size
    and every i in 0..count { level <= costs[i] - (start + rate * i) }
}
