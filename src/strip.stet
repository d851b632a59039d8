// Fills a long strip of a wide layer, from a shortlist of its paces.
//
// The cells are worked out as if the battery had no limits on the way, which can only make them too
// cheap. They're right unless a winning pace meets a limit where the sun changes, and the few
// chunks in which one might are left to the kernel.
import cpu/simd512
import ./band { Band }
import ./calendar
import ./kernel { Departures, Extremes, Hazard, Scale, are_priced, is_steady, unreachable }
import ./paces { Pace, impossible }
import ./race { TickLength }
import ./run { Run }
import ./shortlist { is_as_cheap, shortlist, stand_in }
import ./sizes { block_size, long_chunk_size }

part proofs/strip

// A leg, between two narrow layers at one price.
pub data Strip {
  before: Departures,
  paces: [Pace],
  band: read Band,
  tick: TickLength,
  after: Scale,
}

// Does what `kernel.fill` does, for any number of blocks.
pub fn Strip.fill(self, first: Size, edit out: [i32]) {
  require @before.first <= first
  proved require @is_steady()
  claim @has_ends(first, out, out.size)

  @fill_with(shortlist(@before, @paces, first, first + out.size), first, edit out)
}

simd fn Strip.fill_with(self, few: [Pace], first: Size, edit out: [i32]) {
  require @before.first <= first
  proved require @is_steady() and stand_in(few, @paces, @before, first, first + out.size)
  claim @has_ends(first, out, out.size)

  simd512.enable()
  chunk_size = sizes.strip_chunk_size(@paces)
  is_cut = out.size > chunk_size and sizes.is_worth_shortening(few, out.size)
  size = if is_cut { (out.size / 4).round_up(chunk_size) } else { chunk_size }
  var scratch = List.filled(chunk_size, 0), at: Size = 0
  while at < out.size {
    invariant @has_ends(first, out, min(at, out.size))

    edit part = out[at..min(at + size, out.size)]
    (from, to) = (first + at, first + at + part.size)
    if is_cut {
      fewer = shortlist(@before, few, from, to)
      @fill_with(fewer, from, edit part)
    } else {
      @fill_chunk(few, from, edit scratch[..part.size], edit part)
    }

    at += size
  }
}

inline fn Strip.fill_chunk(self, few: [Pace], first: Size, edit scratch: [Int], edit out: [i32]) {
  require scratch.size == out.size <= long_chunk_size, first * @tick <= calendar.max_time
  require @before.first <= first
  proved require @is_steady() and stand_in(few, @paces, @before, first, first + out.size)
  claim @has_ends(first, out, out.size)

  if few.size <= sizes.longest_shortlist(@paces) {
    kernel.fill_freely(@before, few, @after.base, i32(@after.width()), first, edit out)
    proof stand_ins_suffice(self, few, first, out)
    @limit_arrivals(first, edit scratch, edit out)
    if @clears_hazards(few, first, out) or @clears_hazards(@winners(few, first, out), first, out) {
      return
    }
  }

  kernel.fill(@before, @paces, @band, @tick, @after, first, edit out)
}

// Applies the battery's limits on arrival.
inline fn Strip.limit_arrivals(self, first: Size, edit when_empty: [Int], edit cells: [i32]) {
  require when_empty.size == cells.size <= long_chunk_size, first * @tick <= calendar.max_time
  proved require @after.is_narrow() and @has_ends(first, cells, cells.size)
  claim @has_ends(first, cells, cells.size)

  (after, room) = (@after, @band.room)
  var low = unreachable, high: i32 = 0
  for cell in cells { (low, high) = (min(low, cell), max(high, cell)) }
  if low == unreachable
      or (after.base + high <= @when_empty(first)
        and after.base + low >= @when_empty(first + cells.size) - room) {
    return
  }

  kernel.costs_when_empty(@band, after.bound.price, @tick, first, edit when_empty)
  spec free = cells
  for i in 0..cells.size {
    cost = after.base +% Int(cells[i])
    cell = after.cell(kernel.within_battery(cost, when_empty[i], room))
    proof stays_held(self, first + i, free[i], cell)
    cells[i] = cell
  }
}

// What it costs to be at the reserve at this tick.
inline fn Strip.when_empty(self, tick: Size) -> Int {
  @band.most(tick * @tick) + @after.bound.price * tick * @tick
}

// Whether each of these paces would have been within the battery's limits all the way to each cell.
// A wrong yes could only make a cost too low, and the replay would refuse that plan.
inline fn Strip.clears_hazards(self, paces: [Pace], first: Size, cells: [i32]) -> Bool {
  require @before.first <= first, cells.size <= long_chunk_size, first * @tick <= calendar.max_time

  if paces.is_empty() { return true }
  (extremes, end) = (Extremes.of(paces), first + cells.size)
  for hazard in kernel.hazards_of(@before, paces, extremes, @band, @tick, first, end) {
    // These are the arrivals that may be under way at the hazard.
    from = max(hazard.next_tick, first)
    to = min(hazard.next_tick + paces[paces.size - 1].ticks, end)
    if from < to and not @clears(hazard, extremes, from, cells[from - first..to - first]) {
      return false
    }
  }

  true
}

// Follows each cell back to the hazard, at the worst draw for which the battery turns there.
inline fn Strip.clears(
  self,
  hazard: Hazard,
  extremes: Extremes,
  first: Size,
  cells: [i32],
) -> Bool {
  brightens = hazard.solar_before < hazard.solar_after
  (watts, edge) = if brightens {
    (max(extremes.low_watts, hazard.solar_before + 1), hazard.most)
  } else {
    (min(extremes.high_watts, hazard.solar_before), hazard.most - @band.room)
  }

  // `line` is the cell of a car that was just at that edge of the band.
  slope = (watts + @after.bound.price) * @tick
  var line = edge - watts * hazard.second + slope * first - @after.base, highest = 0, lowest = 0
  for cell in cells {
    above = if cell == unreachable { 0 } else { Int(cell) -% line }
    (highest, lowest) = (max(highest, above), min(lowest, above))
    line = line +% slope
  }

  if brightens { highest == 0 } else { lowest == 0 }
}

// The paces that some cell could have come from.
simd fn Strip.winners(self, paces: [Pace], first: Size, cells: [i32]) -> List<Pace> {
  simd512.enable()
  var winners = List<Pace>()
  for pace in paces {
    from = max(first, @before.first + pace.ticks)
    to = min(first + cells.size, @before.end() + pace.ticks)
    if from >= to { continue }
    starts = @before.cells[from - pace.ticks - @before.first + block_size..][..to - from]
    ends = cells[from - first..][..starts.size]
    added = i32(@before.scale.base - @after.base + pace.cost)
    var wins: i32 = 0
    for i in 0..starts.size {
      wins |= if (ends[i] != unreachable) & (starts[i] +% added <= ends[i]) { 1 } else { 0 }
    }

    if wins != 0 { winners.push(pace) }
  }

  winners
}
