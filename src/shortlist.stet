// Finds the few paces that could be the cheapest way to arrive, as if the battery had no limits.
//
// A faster pace sets out later. Across thousands of ticks, a wide layer's cost often rises by the
// same amount for each, give or take a joule. That says what setting out later can cost, and of
// hundreds of paces it leaves two or three.
import cpu/simd512
import ./kernel { Departures }
import ./paces { Pace, Slope, is_fastest_first }
import ./sizes { block_size }

part proofs/shortlist

// Some of the paces, which are enough for the ticks from `first` up to `end`.
pub fn shortlist(before: Departures, paces: [Pace], first: Size, end: Size) -> List<Pace> {
  require first <= end
  proved require can_be_sifted(paces)
  claim stand_in(result, paces, before, first, end)

  // A long leg's paces set out over a day or more, and one gap in the layer would keep them all. So
  // they first go in groups, of which only those that are near the gap are left.
  size = (end - first) / 2 + 1
  if paces.size <= 2 * size { return sifted(before, paces, first, end) }
  var joined = List<Pace>(), at: Size = 0
  while at < paces.size {
    invariant at <= paces.size and stand_in(joined, paces[..at], before, first, end)

    next = min(at + size, paces.size)
    joined.append(sifted(before, paces[at..next], first, end))
    at = next
  }

  sifted(before, joined, first, end)
}

fn sifted(before: Departures, paces: [Pace], first: Size, end: Size) -> List<Pace> {
  proved require can_be_sifted(paces)
  claim stand_in(result, paces, before, first, end)

  if paces.is_empty() { return [] }
  (earliest, latest) = (first - paces[paces.size - 1].ticks, end - paces[0].ticks)
  (from, to) = (max(earliest, before.first), min(latest, before.end()))
  if from >= to { return [] }
  (low, high) = rises(before.cells[from - before.first + block_size..][..to - from])

  // Near an end of the layer, the pace that would stand in may have nowhere to depart from.
  fast = if to == latest { worth_their_time(paces, high) } else { copy paces }
  proof if to == latest {
    faster_stand_in(fast, paces, before, first, end, from, low, high)
  }

  prove stand_in(fast, paces, before, first, end)
  if from != earliest { return fast }

  few = worth_their_haste(fast, low)
  proof slower_stand_in(few, fast, before, first, end, from, to, low, high)
  few
}

// The least and the most by which a cell is above the one before it.
simd fn rises(cells: [i32]) -> (i32, i32) {
  claim every at in 1..cells.size { result.0 <= cells[at] - cells[at - 1] <= result.1 }

  simd512.enable()
  (earlier, later) = (cells[..cells.size - 1], cells[1..])
  var low = i32.max_value(), high = i32.min_value(), least = cells[0]
  for i in 0..later.size {
    invariant every at in 0..=i { least <= cells[at] }

    rise = later[i] -% earlier[i]
    (low, high, least) = (min(low, rise), max(high, rise), min(least, later[i]))
  }

  if least < 0 { panic("no cell is negative, so no rise wraps") }
  (low, high)
}

// Leaves out each pace that's no cheaper than setting out later at a faster one, if each tick later
// adds `slope`. Where the car may wait, that's most of the slow ones, since they lose more to
// rounding than they save in drag.
pub inline fn worth_their_time(paces: [Pace], slope: Slope) -> List<Pace> {
  proved require can_be_sifted(paces)
  claim are_some_of(result, paces) and every pace in paces { is_outdone(pace, result, slope) }

  var kept = List<Pace>(), least = 0
  for pace in paces {
    invariant if kept.last() is some(last) { least == last.tilted(slope) }

    if kept.is_empty() or pace.tilted(slope) < least {
      least = pace.tilted(slope)
      kept.push(pace)
    }
  }

  kept
}

// Leaves out each pace that's no cheaper than setting out earlier at a slower one, if each tick
// earlier saves `slope`.
inline fn worth_their_haste(paces: [Pace], slope: Slope) -> List<Pace> {
  proved require can_be_sifted(paces)
  claim are_some_of(result, paces) and every pace in paces { is_outlasted(pace, result, slope) }

  var kept = List<Pace>()
  for pace in paces {
    while kept.last() is some(last) and last.tilted(slope) >= pace.tilted(slope) { kept.pop() }
    kept.push(pace)
  }

  kept
}
