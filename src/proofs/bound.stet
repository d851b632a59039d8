// Why a change of price keeps the bound. It may come partway through a second, so a moment and the
// joules that are spent by then are both counted in `parts`.
part of bound

spec data Point { moment: Int, spent: Int }

spec fn Point.cost(self, price: Int) -> Int { @spent + price * @moment }

// The second that a moment is in, or that it ends.
spec fn second_of(moment: Int) -> Int {
  claim (result - 1) * parts < moment <= result * parts

  (moment + parts - 1).floor_div(parts)
}

// The band's ceiling.
spec fn edge(band: Band, moment: Int) -> Int {
  opaque

  period = band.periods[band.period_of(second_of(moment))]
  period.most * parts + period.solar * (moment - period.start * parts)
}

spec fn Point.is_in(self, band: Band) -> Bool {
  0 <= @moment <= band.end * parts
    and edge(band, @moment) - band.room * parts <= @spent <= edge(band, @moment)
}

// If there's a `tick`, it also has to be at a multiple of that.
spec fn Point.costs_at_least(self, band: Band, cost: Int, price: Price, tick: TickLength?) -> Bool {
  @is_in(band)
    and @cost(price) >= cost * parts
    and (tick is not some(step) or @moment % (step * parts) == 0)
}

// Within a second, a run goes in a straight line.
spec fn point_of(band: Band, run: Run, moment: Int) -> Point {
  opaque

  claim result.moment == moment

  if moment <= run.from() * parts { return Point { moment, spent: run.spent * parts } }
  second = second_of(moment)
  at_dawn = max(run.spent_by(band, second - 1), band.dawn(second - 1) - band.room)
  left = second * parts - moment
  Point { moment, spent: at_dawn * left + run.spent_by(band, second) * (parts - left) }
}

// Where it is after this many of its `parts`.
spec fn partway(band: Band, run: Run, done: Int) -> Point {
  point_of(band, run, run.from() * parts + done * run.ticks * run.tick)
}

proof fn edge_in_second(band: Band, moment: Int) {
  require 0 <= moment <= band.end * parts

  spec second = second_of(moment)
  spec left = second * parts - moment
  claim edge(band, moment) == band.dawn(second - 1) * left + band.ceiling(second) * (parts - left)
}

proof fn point_in_band(band: Band, run: Run, moment: Int) {
  require run.is_safe(band), run.from() * parts <= moment <= run.to() * parts
  claim point_of(band, run, moment).is_in(band)

  second = second_of(moment)
  if moment > run.from() * parts {
    band_rises(band, second - 1, second)
    at_dawn = max(run.spent_by(band, second - 1), band.dawn(second - 1) - band.room)
    left = second * parts - moment
    mul_monotonic(at_dawn, band.dawn(second - 1), left)
    mul_monotonic(band.dawn(second - 1) - band.room, at_dawn, left)
    mul_monotonic(run.spent_by(band, second), band.ceiling(second), parts - left)
    mul_monotonic(band.ceiling(second) - band.room, run.spent_by(band, second), parts - left)
  }
}

proof fn point_in_second(band: Band, run: Run, moment: Int) {
  require run.from() * parts <= moment

  spec second = second_of(moment)
  spec left = second * parts - moment
  spec spent = point_of(band, run, moment).spent
  claim spent + run.watts * left <= run.spent_by(band, second) * parts
  claim left > 0 or spent == run.spent_by(band, second) * parts
  claim if moment > run.from() * parts {
    spent >= run.spent_by(band, second - 1) * parts + run.watts * (parts - left)
  }

  if moment > run.from() * parts {
    at_dawn = max(run.spent_by(band, second - 1), band.dawn(second - 1) - band.room)
    mul_monotonic(at_dawn + run.watts, run.spent_by(band, second), left)
  }
}

proof fn point_keeps_drawing(band: Band, run: Run, early: Int, late: Int) {
  require run.from() * parts <= early <= late
  claim point_of(band, run, late).spent
    >= point_of(band, run, early).spent + run.watts * (late - early)

  second = second_of(early)
  if second < second_of(late) {
    point_in_second(band, run, late)
    keeps_drawing(band, run, second, second_of(late) - 1)
  } else if early < late {
    at_dawn = max(run.spent_by(band, second - 1), band.dawn(second - 1) - band.room)
    mul_monotonic(at_dawn + run.watts, run.spent_by(band, second), late - early)
  }
}

// A share of a run costs at least that share of any lower cost.
proof fn share_of_run(band: Band, run: Run, price: Int, leg_cost: Int, done: Int, share: Int) {
  require run.is_safe(band), 0 <= done, 0 <= share, done + share <= parts
  require leg_cost <= (run.watts + price) * run.ticks * run.tick

  spec point = partway(band, run, done + share)
  claim point.cost(price) >= partway(band, run, done).cost(price) + leg_cost * share
  claim point.is_in(band)
  claim (done + share) % parts != 0 or point.moment % (run.tick * parts) == 0
  claim done + share < parts or point.cost(price) == run.last_cost(band, price) * parts

  seconds = run.ticks * run.tick
  mul_monotonic(leg_cost, (run.watts + price) * seconds, share)
  point_keeps_drawing(band, run, partway(band, run, done).moment, point.moment)
  point_in_band(band, run, point.moment)
}

// Before a crossing, the band's ceiling costs less. After it, the ceiling is no lower than there.
proof fn around_crossing(band: Band, price: Price, cost: Int, crossing: Crossing, moment: Int) {
  require band.has_crossing(price, cost, crossing), 0 <= moment <= band.end * parts

  spec when = crossing.start * crossing.rate + crossing.rise
  claim crossing.rate >= 1 and crossing.rise >= 0
  claim if edge(band, moment) + price * moment >= cost * parts {
    moment > crossing.start * parts and moment * crossing.rate >= when * parts
  }

  claim if moment * crossing.rate > when * parts {
    edge(band, moment) * crossing.rate >= (cost * crossing.rate - price * when) * parts
  }

  found = range_list(0, band.periods.size + 1)
    .first_where(below => band.crosses_at(below, price, cost, crossing))
  if found is some(below) {
    if below >= band.periods.size - 1 {
      beside_corner(band, band.periods.size - 2, moment)
    } else if below > 0 {
      period = band.periods[below - 1]
      beside_corner(band, below - 1, moment)
      beside_corner(band, below, moment)
      prove period.leads_to(band.periods[below].start, band.periods[below].most)
      if period.start < band.periods[below].start {
        within_period(period, band.periods[below].start, price, cost, moment, edge(band, moment))
      }
    }
  }
}

proof fn beside_corner(band: Band, corner: Int, moment: Int) {
  require 0 <= corner < band.periods.size - 1, 0 <= moment <= band.end * parts

  spec period = band.periods[corner]
  claim if moment <= period.start * parts { edge(band, moment) <= period.most * parts }
  claim if moment > period.start * parts { edge(band, moment) >= period.most * parts }
  claim if period.start * parts < moment <= band.periods[corner + 1].start * parts {
    edge(band, moment) == period.most * parts + period.solar * (moment - period.start * parts)
  }

  second = second_of(moment)
  own = band.period_of(second)
  in_period(band, own, second)
  if own < corner { periods_are_ordered(band, own + 1, corner) }
}

proof fn within_period(period: Period, end: Int, price: Int, cost: Int, moment: Int, height: Int) {
  spec start = period.start * parts
  spec rate = price + period.solar
  spec when = period.start * rate + cost - period.most - price * period.start

  require price >= 0, period.solar >= 0, period.start < end
  require period.most + price * period.start < cost <= period.height(end) + price * end
  require if moment <= start { height <= period.most * parts }
  require if start < moment <= end * parts {
    height == period.most * parts + period.solar * (moment - start)
  }

  require if moment > end * parts { height >= period.height(end) * parts }

  claim rate >= 1
  claim if height + price * moment >= cost * parts {
    moment > start and moment * rate >= when * parts
  }

  claim if moment * rate > when * parts { height * rate >= (cost * rate - price * when) * parts }
}

// No whole second before the crossing's next has reached the cost.
proof fn from_next_second(band: Band, price: Price, cost: Int, crossing: Crossing, second: Int) {
  require band.has_crossing(price, cost, crossing), 0 <= second <= band.end
  require band.ceiling(second) + price * second >= cost
  claim second >= crossing.next_second()

  around_crossing(band, price, cost, crossing, second * parts)
}

proof fn under_the_top(band: Band, price: Price, point: Point) {
  require point.is_in(band)
  claim point.cost(price) <= (band.periods[band.periods.size - 1].most + price * band.end) * parts

  beside_corner(band, band.periods.size - 2, point.moment)
}

spec fn is_repriced(
  band: Band,
  cost: Int,
  from: Price,
  to: Price,
  crossing: Crossing,
  point: Point,
) -> Bool {
  point.is_in(band)
    and point.cost(from) >= cost * parts
    and band.has_crossing(from, if to >= from { cost } else { cost + band.room }, crossing)
}

proof fn repriced_anywhere(
  band: Band,
  cost: Int,
  from: Price,
  to: Price,
  crossing: Crossing,
  point: Point,
  added: Int,
) {
  require is_repriced(band, cost, from, to, crossing, point)
  require added * crossing.rate <= crossing.rise * (to - from)
  claim point.cost(to) >= (cost + (to - from) * crossing.start + added) * parts

  (moment, rate) = (point.moment, crossing.rate)
  when = crossing.start * rate + crossing.rise
  around_crossing(band, from, if to >= from { cost } else { cost + band.room }, crossing, moment)
  prove point.cost(to) * rate >= (cost * rate + (to - from) * when) * parts by {
    if to >= from { mul_monotonic(when * parts, moment * rate, to - from) }
  }
}

proof fn repriced_on_grid(
  band: Band,
  cost: Int,
  from: Price,
  to: Price,
  crossing: Crossing,
  point: Point,
  step: Int,
  second: Int,
) {
  require is_repriced(band, cost, from, to, crossing, point)
  require step >= 1, point.moment % (step * parts) == 0
  require 0 <= second, second % step == 0, second - step < crossing.next_second()
  claim if to >= from {
    point.cost(to) >= (cost + (to - from) * second) * parts
  } else {
    point.cost(to) >= (cost + (to - from) * (second - step)) * parts
      or (second <= band.end
        and point.cost(to) >= (band.ceiling(second) - band.room + to * second) * parts)
  }

  own = point.moment / (step * parts) * step
  prove point.moment == own * parts
  prove own >= second or own <= second - step by {
    cases point.moment / (step * parts) >= second / step
  }

  edge_in_second(band, point.moment)
  if to >= from {
    from_next_second(band, from, cost, crossing, own)
  } else if own >= second {
    band_rises(band, second, own)
  }
}

spec fn is_bounded(
  course: Course,
  stretches: [Stretch],
  before: Int,
  outlay: Outlay,
  run: Run,
) -> Bool {
  stretches.size > 0
    and run.tick == course.race.tick
    and run.is_safe(course.band)
    and run.first_cost(stretches[0].price) >= before
    and outlay.is_under(stretches, run)
}

proof fn unlisted_paces(
  course: Course,
  leg: Leg,
  price: Price,
  least: Int,
  gap: Int,
  paces: [Pace],
) {
  require course.lists_cheap(leg, price, least, gap, paces), paces.size > 0

  spec fewest = paces[0].ticks
  spec most = paces[paces.size - 1].ticks
  claim course.allows(leg, fewest) and course.allows(leg, most)
  claim every ticks: Size {
    if course.allows(leg, ticks) and not fewest <= ticks <= most {
      course.cost(leg, ticks, price) >= least + gap
    }
  }
}

// A run that's dearer at one price is dearer at those that favor it less.
proof fn costs_more(
  course: Course,
  leg: Leg,
  stretches: [Stretch],
  run: Run,
  price: Price,
  outlay: Outlay,
) {
  spec seconds = run.ticks * run.tick

  require course.has_run(leg, run),
    course.cost(leg, run.ticks, price) >= outlay.joules + price * outlay.seconds
  require (seconds >= outlay.seconds and every stretch in stretches { stretch.price >= price })
    or (seconds <= outlay.seconds and every stretch in stretches { stretch.price <= price })

  claim outlay.is_under(stretches, run)
}

proof fn own_outlay(course: Course, leg: Leg, stretches: [Stretch], price: Price, pace: Pace) {
  require course.has_pace(leg, price, pace)

  spec outlay = Outlay.costing(pace.cost, price, pace.ticks * course.race.tick)
  claim every run: Run {
    if course.has_run(leg, run) and run.ticks == pace.ticks { outlay.is_under(stretches, run) }
  } by {
    unfold course.has_pace(leg, price, pace)
  }
}
