// Turns the wind's forecast into what each segment has to reckon with.
import math { pi }
import ./car { Headwind, Speed, max_wind }
import ./race { Leg, place_of }

pub type WindSpeed = Int where 0 <= it <= max_wind  // tenths of a km/h
pub type Degrees = Int where 0 <= it <= 360         // clockwise from north

// A steady wind between two meters of the road. Its direction is the one that it blows from.
pub data Zone { from: Size, to: Size, speed: WindSpeed, direction: Degrees } where from < to

// The zones are in order and don't overlap. It's calm between them.
pub data Winds { zones: List<Zone> }
  where every i in 1..zones.size { zones[i - 1].to <= zones[i].from }

// The team's safety rule: where the crosswind is above this, drive no faster than the limit.
pub data Caution { above: WindSpeed, limit: Speed }

// Both parts are rounded up, against the car. A caution is in whole tenths too, so the rounding
// never changes whether it applies.
data Exposure { headwind: Headwind, crosswind: WindSpeed }

const calm = Exposure { headwind: 0, crosswind: 0 }

// The cosine of each whole degree, in units of `1 / one`. Those that are rational (0, ½ and 1) come
// out exact. No other gives a wind so near a whole tenth that this rounding could matter, which
// wind.tests checks for every speed.
const one = 1 << 40
type Cosine = Int where -one <= it <= one
const cosines: List<Cosine> = List.filled_by(360, cosine_of)

fn cosine_of(degrees: Int) -> Cosine {
  ((F64(degrees) * pi / 180.0).cos() * F64(one)).round().to_int() else panic("it's at most one")
}

fn Zone.exposure(self, heading: Degrees) -> Exposure {
  angle = @direction - heading
  (cosine, sine) = (cosines[angle.floor_mod(360)], cosines[(angle - 90).floor_mod(360)])
  Exposure {
    headwind: (@speed * cosine).ceil_div(one),
    crosswind: (@speed * sine.abs()).ceil_div(one),
  }
}

// The wind on the meter of road that begins here.
spec fn Winds.at(self, meter: Int, heading: Degrees) -> Exposure {
  zone = @zones.first_where(each => each.from <= meter < each.to) else return calm
  zone.exposure(heading)
}

// Whether no meter has more of either wind than this, and each is met somewhere.
spec fn Winds.has_worst(self, from: Int, to: Int, heading: Degrees, worst: Exposure) -> Bool {
  (every meter in from..to {
    @at(meter, heading).headwind <= worst.headwind
      and @at(meter, heading).crosswind <= worst.crosswind
  })
    and (any meter in from..to { @at(meter, heading).headwind == worst.headwind })
    and (any meter in from..to { @at(meter, heading).crosswind == worst.crosswind })
}

// The greatest headwind and, separately, the greatest crosswind between two meters of the road.
fn Winds.worst(self, from: Size, to: Size, heading: Degrees) -> Exposure {
  require from < to
  claim @has_worst(from, to, heading, result)

  var worst = Exposure { headwind: -max_wind, crosswind: 0 }
  var at = from, next = @zones.partition_point(zone => zone.to <= from)
  while at < to {
    invariant at >= to
      or ((every done in 0..next { @zones[done].to <= at })
        and (next == @zones.size or at < @zones[next].to))
    invariant if at == from {
      worst == Exposure { headwind: -max_wind, crosswind: 0 }
    } else {
      @has_worst(from, min(at, to), heading, worst)
    }

    spec first = at
    var here = calm
    if @zones.get(next) is some(zone) and zone.from <= at {
      here = zone.exposure(heading)
      (at, next) = (zone.to, next + 1)
    } else {
      at = @zones.get(next)?.from else to
    }

    prove first < at and @at(first, heading) == here
    prove every meter in first..at { @at(meter, heading) == here }
    worst = Exposure {
      headwind: max(worst.headwind, here.headwind),
      crosswind: max(worst.crosswind, here.crosswind),
    }
  }

  worst
}

// Whether it's the lowest of the road's own limit and those of the cautions that apply.
spec fn is_lowest(limit: Int, crosswind: Int, road_limit: Int, cautions: [Caution]) -> Bool {
  limit <= road_limit
    and (every caution in cautions { crosswind <= caution.above or limit <= caution.limit })
    and (limit == road_limit
      or any caution in cautions { crosswind > caution.above and limit == caution.limit })
}

fn limit_in(crosswind: WindSpeed, road_limit: Speed, cautions: [Caution]) -> Speed {
  claim is_lowest(result, crosswind, road_limit, cautions)

  var limit = road_limit
  for caution in cautions {
    if crosswind > caution.above { limit = min(limit, caution.limit) }
  }

  limit
}

// Whether a leg that begins at this meter is as it was, but for its worst headwind, and the limit
// for its worst crosswind.
spec fn Winds.turns_into(
  self,
  before: Leg,
  after: Leg,
  from: Int,
  heading: Degrees,
  cautions: [Caution],
) -> Bool {
  :drive(road) = before else return after == before
  :drive(segment) = after else return false
  segment.meters == road.meters and segment.grade == road.grade and any worst: Exposure {
    @has_worst(from, from + road.meters, heading, worst)
      and segment.headwind == worst.headwind
      and is_lowest(segment.limit, worst.crosswind, road.limit, cautions)
  }
}

// Gives each segment its headwind, and lowers its limit as the cautions ask. The legs begin at the
// meter `start`, and each has a heading.
pub fn Winds.apply(self, edit legs: [Leg], start: Size, headings: [Degrees], cautions: [Caution]) {
  require headings.size == legs.size
  spec road = old legs
  claim every index in 0..legs.size {
    @turns_into(road[index], legs[index], place_of(road, start, index), headings[index], cautions)
  }

  var at = start
  for index, edit leg in legs {
    invariant at == place_of(road, start, index)

    // Each leg so far has had the wind of its own place on the road.
    invariant every done in 0..index {
      @turns_into(road[done], legs[done], place_of(road, start, done), headings[done], cautions)
    }

    :drive(segment) = edit leg else continue
    worst = @worst(at, at + segment.meters, headings[index])
    segment.headwind = i16(worst.headwind)
    segment.limit = u16(limit_in(worst.crosswind, segment.limit, cautions))
    at += segment.meters
  }
}
