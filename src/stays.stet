// Lets the car stay at a stop for as long as it likes.
//
// A waiting car spends only what its electronics draw. So a state's *level*, which is what it has
// spent less that draw since the start of the race, holds steady unless the battery is full. The
// best way to be here at a tick has the lowest level so far. Threads can share a running minimum
// like that: they find each piece's own minimum, and then fill each piece from those before it.
import parallel
import cpu/simd512
import ./band { Band }
import ./car { Watts }
import ./kernel { Departures, last_second }
import ./paces { impossible }
import ./race { TickLength }
import ./run { Run, ends_in_band, splits }
import ./sizes { block_size, piece_size, ticks_to_read }

part proofs/stays

// `starts` has the states in which the car could leave without waiting.
pub data Stay { starts: Departures, band: Band, tick: TickLength, watts: Watts } where watts >= 0

// Piece k has the ticks from `bounds[k]` after the first start, up to `bounds[k + 1]` after it.
// `levels[k]` is the lowest of any car that's already waiting as it begins.
pub data Pieces { bounds: List<Int>, levels: List<Int> }

// How many ticks they have in all.
pub fn Pieces.size(self) -> Int { @bounds[@levels.size] }

// A state's cost is its level, plus this much for each tick since the start of the race.
inline fn Stay.rate(self) -> Int { (@watts + @starts.scale.bound.price) * @tick }

// Cuts up the ticks from the first start on, until `end` or until no stay is worth keeping.
pub fn Stay.pieces(self, end: Size) -> Pieces {
  claim @has_pieces(result)
  claim every run: Run {
    if @has_run(run) and @starts.first + result.size() <= run.arrival() < end {
      run.last_cost(@band, @starts.scale.bound.price) >= @starts.scale.bound.limit
    }
  }

  first = @starts.first
  var bounds: List<Int> = [0], at = first
  while at < min(@starts.end(), end) {
    invariant bounds.size > 0 and bounds[0] == 0 and at == first + bounds[bounds.size - 1]
    invariant every k in 1..bounds.size { bounds[k - 1] < bounds[k] }

    at = @piece_end(at, end)
    bounds.push(at - first)
  }

  own_levels =
    parallel.filled_by(bounds.size - 1, k => @lowest(first + bounds[k], first + bounds[k + 1]))
  var levels = List<Int>(), level = impossible
  for k, own in own_levels {
    invariant levels.size == k and @has_levels(bounds, levels, level)

    proof one_more_piece(self, level, own, first + bounds[k], first + bounds[k + 1])
    levels.push(level)
    level = @carried_to(first + bounds[k + 1], min(level, own))
  }

  while at < end and level + @rate() * at < @starts.scale.bound.limit {
    invariant bounds.size == levels.size + 1
      and bounds[0] == 0
      and at == first + bounds[levels.size]

    levels.push(level)
    at = @piece_end(at, end)
    bounds.push(at - first)
    level = @carried_to(at, level)
  }

  proof if at < end { too_dear(self, level, at) }
  Pieces { bounds, levels }
}

// Within a piece, a waiting car's battery only fills or only empties. So it's enough to apply the
// battery's limits where each stay ends.
fn Stay.piece_end(self, first: Size, last_end: Size) -> Size {
  require first < last_end, last_end * @tick <= last_second
  claim first < result

  // Most stays end soon after the last start, so the pieces beyond it begin small and double.
  size = min((@starts.end() - first).abs() + block_size, piece_size)
  (end, periods) = (min(first + size, last_end), @band.periods)
  var at = @band.find(first * @tick) + 1
  while periods[at].start < (end - 1) * @tick {
    if (periods[at - 1].solar < @watts) != (periods[at].solar < @watts) {
      return periods[at].start / @tick + 1
    }

    at += 1
  }

  end
}

// The lowest level of the starts from the tick `first` up to `end`.
simd fn Stay.lowest(self, first: Size, end: Size) -> Int {
  claim is_level(result) and every tick in first..end { result <= @level_at(tick) }

  simd512.enable()
  var level = impossible, at = first
  rate = @rate()
  while at < end {
    var line = rate * at
    for i, cost in @costs(at, min(at + ticks_to_read, end)) {
      invariant line == rate * (at + i) and is_level(level)
      invariant every tick in first..at + i { level <= @level_at(tick) }

      level = min(level, cost -% line)
      line = line +% rate
    }

    at += ticks_to_read
  }

  level
}

inline fn Stay.costs(self, from: Size, to: Size) -> List<Int> {
  claim result.size == to - from and to * @tick <= last_second
  claim every i in 0..result.size {
    result[i] == @level_at(from + i) + @rate() * (from + i)
      and is_level(@level_at(from + i))
      and 0 <= @rate() * (from + i) <= max_line
  } by {
    level_is_small(self, from + i)
  }

  @starts.costs(@band, @tick, from, to)
}

// Takes a level at the tick before this one through the battery's limits, which may matter more
// than once in the tick between two pieces.
fn Stay.carried_to(self, tick: Size, level: Int) -> Int {
  proved require is_level(level)
  claim is_level(result)
  claim if @is_floor(level, tick, tick - 1) { @is_floor(result, tick, tick) }

  (from, to) = ((tick - 1) * @tick, tick * @tick)
  var near = @band.find(from)
  spent = @band.carry(level + @watts * from, @watts, from, to, edit near)
  next = if spent is some(total) { total - @watts * to } else { impossible }
  prove every run: Run {
    if @is_floor(level, tick, tick - 1)
        and @has_run(run)
        and run.departure < tick <= run.arrival() {
      @level_of(run) >= next
    }
  } by {
    through_tick(self, run, level, tick)
  }

  next
}

// Works out the cells of all the pieces, on the same scale as the starts.
pub fn Stay.fill(self, pieces: Pieces, edit out: [i32]) {
  proved require @has_pieces(pieces)
  claim @has_ends(@starts.first, out, pieces.size())

  parallel.parts(edit out, pieces.bounds, (k, edit piece) => {
    @fill_piece(@starts.first + pieces.bounds[k], pieces.levels[k], edit piece)
  })
}

fn Stay.fill_piece(self, first: Size, first_level: Int, edit out: [i32]) {
  proved require is_level(first_level) and @is_floor(first_level, first, first)
  claim @has_ends(first, out, out.size)

  var level = first_level, at: Size = 0
  while at < out.size {
    // `level` stands for every car that began to wait before these cells.
    invariant is_level(level) and @is_floor(level, first + at, first + at)

    end = min(at + ticks_to_read, out.size)
    level = @fill_some(first + at, level, edit out[at..end])
    at = end
  }
}

// Returns the lowest level by the last of these cells.
simd fn Stay.fill_some(self, first: Size, first_level: Int, edit out: [i32]) -> Int {
  require (first + out.size) * @tick <= last_second
  proved require is_level(first_level) and @is_floor(first_level, first, first)
  claim @has_ends(first, out, out.size)
  claim is_level(result) and @is_floor(result, first + out.size, first + out.size)

  simd512.enable()
  (scale, rate, room) = (@starts.scale, @rate(), @band.room)
  var costs = @costs(first, first + out.size.round_up(lanes))
  wait(edit costs, first_level, rate * first, rate)
  prove every run: Run {
    if @has_run(run) and run.arrival() >= first {
      every i in 0..out.size {
        if run.departure <= first + i { costs[i] - rate * (first + i) <= @level_of(run) }
      }
    }
  } by {
    keeps_level(self, run)
  }

  var when_empty = List.filled(out.size, 0)
  kernel.costs_when_empty(@band, scale.bound.price, @tick, first, edit when_empty)
  waited = costs[..out.size]
  for i in 0..out.size {
    cost = kernel.within_battery(waited[i], when_empty[i], room)
    prove every run: Run {
      if @has_run(run) and run.arrival() == first + i {
        scale.has_end_of(@band, run, scale.cell(cost))
      }
    } by {
      holds_stay(self, run, waited[i], cost)
    }

    out[i] = scale.cell(cost)
  }

  waited[out.size - 1] - rate * (first + out.size - 1)
}

const lanes = 8
type Row = [Int; lanes]

// Lowers each cost to the lowest level so far. A level is a cost less a line, which is at `start`
// for the first cost and rises by `rate` for each of the others.
inline fn wait(edit costs: [Int], first_level: Int, start: Int, rate: Int) {
  spec before = old costs
  proved require is_level(first_level) and are_on_line(costs, start, rate)
  claim costs.size % lanes != 0 or every i in 0..costs.size {
    is_lowest(costs[i] - (start + rate * i), first_level, before, i + 1, start, rate)
  }

  var line = [0; lanes], level = first_level
  for k in 0..lanes { line[k] = start +% rate *% k }
  for row in 0..costs.size / lanes {
    spec done = row * lanes

    invariant every k in 0..lanes { line[k] == start + rate * (done + k) }
    invariant is_lowest(level, first_level, before, done, start, rate)

    edit out = costs[row * lanes..][..lanes]
    var own = [0; lanes]
    for k in 0..lanes { own[k] = out[k] -% line[k] }
    prove every k in 0..lanes {
      own[k] == before[done + k] - (start + rate * (done + k)) and is_level(own[k])
    }

    lowest = running_least(own)
    for k in 0..lanes { out[k] = min(lowest[k], level) +% line[k] }
    for k in 0..lanes { line[k] = line[k] +% rate *% lanes }
    level = min(level, lowest[lanes - 1])
  }
}

// Each lane looks back over twice as many as it did in the step before.
inline fn running_least(row: Row) -> Row {
  claim every k in 0..lanes {
    (every earlier in 0..=k { result[k] <= row[earlier] })
      and any earlier in 0..=k { result[k] == row[earlier] }
  }

  var of_two = [0; lanes], of_four = [0; lanes], of_all = [0; lanes]
  for k in 0..lanes { of_two[k] = min(row[k], row[max(k - 1, 0)]) }
  for k in 0..lanes { of_four[k] = min(of_two[k], of_two[max(k - 2, 0)]) }
  for k in 0..lanes { of_all[k] = min(of_four[k], of_four[max(k - 4, 0)]) }
  of_all
}
