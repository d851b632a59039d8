// Why the search for cheap paces may stop where it does.
part of paces

// A cost that's under `limit` at `cheap` ticks, and over it by a joule a second at `dear` ticks,
// is over it at any `beyond`.
proof fn stays_dear(
  course: Course,
  leg: Leg,
  price: Price,
  limit: Int,
  cheap: Int,
  dear: Int,
  beyond: Int,
) {
  require leg is :drive(_), cheap < dear < beyond or beyond < dear < cheap
  require course.allows(leg, cheap), course.allows(leg, dear), course.allows(leg, beyond)
  require course.cost(leg, cheap, price) < limit
  require course.cost(leg, dear, price) - dear * course.race.tick >= limit
  claim course.cost(leg, beyond, price) >= limit

  unfold course.cost(leg, cheap, price)
  unfold course.cost(leg, dear, price)
  unfold course.cost(leg, beyond, price)
  (vehicle, tick) = (course.race.car, course.race.tick)
  (a, b, c) = (cheap * tick, dear * tick, beyond * tick)
  allowed_time(course, leg, cheap)
  allowed_time(course, leg, dear)
  allowed_time(course, leg, beyond)
  if leg is :drive(segment) {
    // The curve of the motor, or of the brakes, whichever is in use at `b`.
    is_motoring =
      car.exact_power(vehicle, segment.meters, segment.grade, segment.headwind, b).is_motoring
    curve = curve_of(vehicle, segment, price, limit, is_motoring)
    cost_on_curve(vehicle, segment, price, limit, is_motoring, a)
    cost_on_curve(vehicle, segment, price, limit, is_motoring, b)
    cost_on_curve(vehicle, segment, price, limit, is_motoring, c)
    if a < b { is_convex(curve, a, b, c) } else { is_convex(curve, c, b, a) }
  }
}

pub proof fn allowed_time(course: Course, leg: Leg, ticks: Int) {
  require course.allows(leg, ticks)
  claim 0 <= ticks <= ticks * course.race.tick <= 1 << 26
  claim leg.meters() * 3600 <= car.max_speed * 1000 * ticks * course.race.tick
}

// At `s` seconds, its sign is that of `slope * s + level + drag * (flow / s)²`.
spec data Curve { slope: Int, level: Int, drag: Int, meters: Int, headwind: Int }

spec fn Curve.flow(self, s: Int) -> Int { car.air_flow(@meters, @headwind, s) }

spec fn Curve.at(self, s: Int) -> Int {
  @slope * s * s * s + @level * s * s + @drag * @flow(s) * @flow(s)
}

// It has the sign of the curve's slope.
spec fn Curve.rise(self, s: Int) -> Int { @slope * s * s * s - 72 * @drag * @meters * @flow(s) }

proof fn is_convex(curve: Curve, a: Int, b: Int, c: Int) {
  require 1 <= a < b < c, curve.drag >= 0, curve.meters >= 0, curve.at(b) > 0
  claim curve.at(a) > 0 or curve.at(c) > 0

  uphill = if curve.rise(b) >= 0 { c } else { a }
  above_tangent(curve, b, uphill)
  stays_positive(curve.at(uphill), curve.at(b), curve.rise(b), b, uphill)
}

proof fn stays_positive(there: Int, here: Int, rise: Int, b: Int, s: Int) {
  require 1 <= b, 1 <= s, here > 0, if rise >= 0 { s >= b } else { s <= b }
  require there * b * b * b >= s * s * (here * b + rise * (s - b))
  claim there > 0
}

// At `s`, the curve is on or above its tangent at `b`.
proof fn above_tangent(curve: Curve, b: Int, s: Int) {
  require 1 <= b, 1 <= s, curve.drag >= 0, curve.meters >= 0
  claim curve.at(s) * b * b * b >= s * s * (curve.at(b) * b + curve.rise(b) * (s - b))

  (here, there, m) = (curve.flow(b), curve.flow(s), 36 * curve.meters)
  if here > 0 { mul_monotonic(m + curve.headwind * s, there, b) }
  flow_above_tangent(here, there, m, b, s)
}

// The same for the square of the air speed, which is `here / b` and `there / s`.
proof fn flow_above_tangent(here: Int, there: Int, m: Int, b: Int, s: Int) {
  require 1 <= b, 1 <= s, m >= 0, here >= 0
  require here == 0 or there * b >= here * s - m * (s - b)
  claim there * there * b * b * b >= s * s * here * (here * b - 2 * m * (s - b))

  mul_nonnegative((there * b - here * s) * (there * b - here * s), b)
  mul_nonnegative((s - b) * (s - b), here * m * s)
}

// How far the cost is above `limit` before it's rounded, if the motor or the brakes were always in
// use.
spec fn curve_of(
  vehicle: Car,
  segment: Segment,
  price: Int,
  limit: Int,
  is_motoring: Bool,
) -> Curve {
  claim result.drag >= 0 and result.meters >= 0

  (gain, loss) = if is_motoring {
    (1000, vehicle.motor_efficiency)
  } else {
    (vehicle.regen_efficiency, 1000)
  }

  road =
    27 * vehicle.mass * 981 * (vehicle.rolling_resistance + 10 * segment.grade) * segment.meters
  Curve {
    slope: 270_000_000 * loss * (vehicle.electronics + price),
    level: gain * road - 270_000_000 * loss * limit,
    drag: gain * 125 * vehicle.drag_area * segment.meters,
    meters: segment.meters,
    headwind: segment.headwind,
  }
}

proof fn cost_on_curve(
  vehicle: Car,
  segment: Segment,
  price: Int,
  limit: Int,
  is_motoring: Bool,
  s: Int,
) {
  require 1 <= s <= 1 << 26, segment.meters * 3600 <= car.max_speed * 1000 * s

  spec cost =
    (vehicle.driving_watts(segment.meters, segment.grade, segment.headwind, s) + price) * s
  spec power = car.exact_power(vehicle, segment.meters, segment.grade, segment.headwind, s)
  spec height = curve_of(vehicle, segment, price, limit, is_motoring).at(s)
  claim if height > 0 { cost > limit }
  claim if power.is_motoring == is_motoring and cost - s >= limit { height > 0 }

  watts =
    vehicle.driving_watts(segment.meters, segment.grade, segment.headwind, s) - vehicle.electronics
  road = 27 * vehicle.mass * 981 * (vehicle.rolling_resistance + 10 * segment.grade) * s * s
  flow = car.air_flow(segment.meters, segment.headwind, s)
  wheels = (road + 125 * vehicle.drag_area * flow * flow) * segment.meters
  (gain, loss) = if is_motoring {
    (1000, vehicle.motor_efficiency)
  } else {
    (vehicle.regen_efficiency, 1000)
  }

  unit = 270_000_000 * s * s
  prove height == wheels * gain - watts * unit * s * loss + unit * loss * (cost - limit)
  prove unit * loss > 0
  rounds_up(wheels, unit * s, watts, vehicle.motor_efficiency, vehicle.regen_efficiency)
  prove wheels * gain <= watts * unit * s * loss
  prove if cost <= limit { unit * loss * (cost - limit) <= 0 }
  prove if cost - s >= limit { unit * loss * (cost - limit) >= unit * loss * s }
}

// The motor's curve is the higher one while it's in use, and so is the brakes'.
proof fn rounds_up(wheels: Int, divisor: Int, watts: Int, motor: Int, regen: Int) {
  require divisor > 0, 1 <= motor <= 1000, 0 <= regen <= 1000
  require if wheels >= 0 {
    wheels * 1000 <= watts * divisor * motor
  } else {
    wheels * regen <= watts * divisor * 1000
  }

  claim wheels * 1000 <= watts * divisor * motor and wheels * regen <= watts * divisor * 1000
}

spec fn Batch.adds_under(self, limit: Int, before: [Pace], after: [Pace]) -> Bool {
  before.is_prefix_of(after)
    and (every k in 0..lanes {
      if @costs[k] < limit { lists(after, @ticks + k) }
    })
    and is_fastest_first(after[before.size..])
    and every at in before.size..after.size { @has_under(limit, after[at]) }
}

spec fn Course.has_cost(self, leg: Leg, price: Price, cost: Int, from: Int, to: Int) -> Bool {
  any ticks in from..=to { @allows(leg, ticks) and @cost(leg, ticks, price) == cost }
}

spec fn Course.has_cost_under(self, leg: Leg, price: Price, limit: Int, end: Int) -> Bool {
  any ticks in 0..end { @allows(leg, ticks) and @cost(leg, ticks, price) < limit }
}

spec fn Course.lists_until(
  self,
  leg: Leg,
  price: Price,
  least: Int,
  gap: Int,
  paces: [Pace],
  end: Int,
) -> Bool {
  @has_paces(leg, price, paces)
    and (every pace in paces { pace.ticks < end })
    and every ticks in 0..end { @is_dealt_with(leg, price, least, gap, paces, ticks) }
}

proof fn all_faster_are_dear(
  course: Course,
  leg: Leg,
  price: Price,
  least: Int,
  gap: Int,
  dear: Int,
) {
  require leg is :drive(_), gap >= 1, course.allows(leg, dear)
  require course.has_cost(leg, price, least, dear, course.most_ticks(leg))
  require course.cost(leg, dear, price) - dear * course.race.tick >= least + gap
  claim every ticks in 0..dear {
    if course.allows(leg, ticks) { course.cost(leg, ticks, price) >= least + gap }
  }

  prove every ticks in 0..dear, cheap in dear + 1..=course.most_ticks(leg) {
    if course.allows(leg, ticks) and course.cost(leg, cheap, price) == least {
      course.cost(leg, ticks, price) >= least + gap
    }
  } by {
    stays_dear(course, leg, price, least + gap, cheap, dear, ticks)
  }
}

proof fn all_slower_are_dear(course: Course, leg: Leg, price: Price, limit: Int, dear: Int) {
  require leg is :drive(_), course.allows(leg, dear)
  require course.has_cost_under(leg, price, limit, dear + 1)
  require course.cost(leg, dear, price) - dear * course.race.tick >= limit
  claim every ticks in dear..=course.most_ticks(leg) { course.cost(leg, ticks, price) >= limit }

  prove every ticks in dear + 1..=course.most_ticks(leg), cheap in 0..dear {
    if course.allows(leg, cheap) and course.cost(leg, cheap, price) < limit {
      course.cost(leg, ticks, price) >= limit
    }
  } by {
    stays_dear(course, leg, price, limit, cheap, dear, ticks)
  }
}

proof fn lists_batch(
  course: Course,
  leg: Leg,
  price: Price,
  least: Int,
  gap: Int,
  before: [Pace],
  batch: Batch,
  after: [Pace],
) {
  require 1 <= gap <= max_gap, batch.is_for(course, leg, price), least <= batch.least()
  require course.lists_until(leg, price, least, gap, before, batch.ticks)
  require batch.adds_under(least + gap, before, after)
  claim course.lists_until(leg, price, least, gap, after, batch.ticks + lanes)
  claim if before.size < after.size {
    course.has_cost_under(leg, price, least + gap, batch.ticks + lanes)
  }

  prove every at in before.size..after.size {
    course.has_pace(leg, price, after[at])
      and course.allows(leg, after[at].ticks)
      and course.cost(leg, after[at].ticks, price) < least + gap
  }
}

proof fn drops_dear(
  course: Course,
  leg: Leg,
  price: Price,
  least: Int,
  gap: Int,
  before: [Pace],
  after: [Pace],
) {
  require course.lists_cheap(leg, price, least, gap, before)
  require after == before.filter(pace => pace.cost < least + gap)
  claim course.lists_cheap(leg, price, least, gap, after)
}
