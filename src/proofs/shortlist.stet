// Why a pace that's left out is never the only cheapest.
part of shortlist

pub spec fn can_be_sifted(paces: [Pace]) -> Bool {
  is_fastest_first(paces) and every pace in paces { pace.is_in_range() }
}

pub spec fn are_some_of(few: [Pace], paces: [Pace]) -> Bool {
  is_fastest_first(few) and every kept in few { paces.has(kept) }
}

// Whether, for each of these ticks, one of the few gets there as cheaply as any of the paces.
pub spec fn stand_in(few: [Pace], paces: [Pace], before: Departures, first: Int, end: Int) -> Bool {
  are_some_of(few, paces) and every pace in paces {
    every tick in first..end {
      if can_depart(before, pace, tick) {
        any kept in few { is_as_cheap(before, kept, pace, tick) }
      }
    }
  }
}

spec fn can_depart(before: Departures, pace: Pace, tick: Int) -> Bool {
  before.first <= tick - pace.ticks < before.end()
}

pub spec fn is_as_cheap(before: Departures, other: Pace, pace: Pace, tick: Int) -> Bool {
  can_depart(before, other, tick)
    and before.cell_at(tick - other.ticks) + other.cost
      <= before.cell_at(tick - pace.ticks) + pace.cost
}

// Whether it's as fast as the pace, and as cheap even with `slope` added for each tick saved.
pub spec fn outdoes(other: Pace, pace: Pace, slope: Int) -> Bool {
  other.ticks <= pace.ticks and other.cost - slope * other.ticks <= pace.cost - slope * pace.ticks
}

pub spec fn is_outdone(pace: Pace, others: [Pace], slope: Int) -> Bool {
  any other in others { outdoes(other, pace, slope) }
}

// Whether it's as slow as the pace, and as cheap with `slope` taken off for each tick more.
spec fn outlasts(other: Pace, pace: Pace, slope: Int) -> Bool {
  other.ticks >= pace.ticks and other.cost - slope * other.ticks <= pace.cost - slope * pace.ticks
}

spec fn is_outlasted(pace: Pace, others: [Pace], slope: Int) -> Bool {
  any other in others { outlasts(other, pace, slope) }
}

spec fn rises_between(before: Departures, from: Int, to: Int, low: Int, high: Int) -> Bool {
  every tick in from + 1..to {
    low <= before.cell_at(tick) - before.cell_at(tick - 1) <= high
  }
}

proof fn rises_add_up(before: Departures, early: Int, late: Int, low: Int, high: Int) {
  require early <= late, rises_between(before, early, late + 1, low, high)
  claim low * (late - early)
    <= before.cell_at(late) - before.cell_at(early)
    <= high * (late - early)
  decreases late - early

  if early < late { rises_add_up(before, early, late - 1, low, high) }
}

proof fn faster_stand_in(
  few: [Pace],
  paces: [Pace],
  before: Departures,
  first: Int,
  end: Int,
  from: Int,
  low: Int,
  high: Int,
) {
  require paces.size > 0, is_fastest_first(paces), are_some_of(few, paces)
  require every pace in paces { is_outdone(pace, few, high) }
  require from == max(first - paces[paces.size - 1].ticks, before.first)
  require end - paces[0].ticks <= before.end()
  require rises_between(before, from, end - paces[0].ticks, low, high)
  claim stand_in(few, paces, before, first, end)

  prove every pace in paces {
    every tick in first..end {
      if can_depart(before, pace, tick) {
        any kept in few { is_as_cheap(before, kept, pace, tick) }
      }
    }
  } by {
    if few.first_where(each => outdoes(each, pace, high)) is some(other) {
      rises_add_up(before, tick - pace.ticks, tick - other.ticks, low, high)
      prove is_as_cheap(before, other, pace, tick)
    }
  }
}

proof fn slower_stand_in(
  few: [Pace],
  paces: [Pace],
  before: Departures,
  first: Int,
  end: Int,
  from: Int,
  to: Int,
  low: Int,
  high: Int,
) {
  require are_some_of(few, paces), every pace in paces { is_outlasted(pace, few, low) }
  require every pace in paces {
    before.first <= from <= first - pace.ticks and min(end - pace.ticks, before.end()) <= to
  }

  require rises_between(before, from, to, low, high)
  claim stand_in(few, paces, before, first, end)

  prove every pace in paces {
    every tick in first..end {
      if can_depart(before, pace, tick) {
        any kept in few { is_as_cheap(before, kept, pace, tick) }
      }
    }
  } by {
    if few.first_where(each => outlasts(each, pace, low)) is some(other) {
      rises_add_up(before, tick - other.ticks, tick - pace.ticks, low, high)
    }
  }
}
