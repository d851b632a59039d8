import random
import ./planner
import ./race { Race, Segment }
import ./samples

fn felt(speed: WindSpeed, direction: Degrees, heading: Degrees) -> (Int, Int) {
  exposure = Zone { from: 0, to: 1, speed, direction }.exposure(heading)
  (exposure.headwind, exposure.crosswind)
}

test felt {
  200, 60, 0    => (100, 174)
  200, 0, 60    => (100, 174)
  400, 270, 300 => (347, 200)
  400, 270, 301 => (343, 207)
  120, 150, 360 => (-103, 60)
  200, 10, 130  => (-100, 174)
  200, 360, 0   => (200, 0)
  200, 0, 180   => (-200, 0)
  200, 180, 90  => (0, 200)
  1, 91, 0      => (0, 1)
  0, 45, 0      => (0, 0)
}

// By Niven's theorem, a cosine or sine of whole degrees is either a multiple of ½ or irrational.
// Floats are good to 1e-12 here, so they settle each product that isn't near a whole number.
fn exactly_rounded_up(speed: Int, ratio: F64) -> Int {
  halves = (2.0 * ratio).round()
  if (2.0 * ratio - halves).abs() < 1e-9 { return (speed * halves.to_int_clamped()).ceil_div(2) }
  product = F64(speed) * ratio
  expect speed == 0 or (product - product.round()).abs() > 1e-7
  product.ceil().to_int_clamped()
}

test "every speed at every angle is rounded up exactly" {
  for angle in -360..=360 {
    radians = F64(angle).to_radians()
    (cosine, sine) = (radians.cos(), radians.sin().abs())
    for speed in 0..=max_wind {
      expect felt(speed, max(angle, 0), max(-angle, 0))
        == (exactly_rounded_up(speed, cosine), exactly_rounded_up(speed, sine))
    }
  }
}

// Zones of a few meters, which often touch one another and the ends of segments.
fn random_winds(edit rng: random.Rng) -> Winds {
  var zones = List<Zone>(), at = 0
  for _ in 0..rng.below(12) {
    from = at + rng.below(2) * rng.below(4)
    at = from + rng.between(1, 9)
    zones.push(Zone { from, to: at, speed: rng.between(0, max_wind), direction: rng.below(361) })
  }

  Winds { zones }
}

// The plain version.
fn each_meter(winds: Winds, from: Int, meters: Int, heading: Degrees) -> List<Exposure> {
  List.filled_by(meters, i => {
    zone = winds.zones.first_where(each => each.from <= from + i < each.to) else return calm
    zone.exposure(heading)
  })
}

test "each segment takes the worst of its meters" (seed: u64) {
  var rng = random.new(seed)
  winds = random_winds(edit rng)
  road = List.filled_by(10, _ => {
    segment = Segment(meters: rng.between(1, 8), grade: 0, limit: rng.between(60, 130))
    if rng.chance(0.2) { Leg.stop(60) } else { :drive(segment) }
  })

  (start, headings) = (rng.below(10), List.filled_by(road.size, _ => Degrees(rng.below(361))))
  cautions = List.filled_by(rng.below(5), _ => Caution {
    above: rng.below(1001),
    limit: rng.between(1, 150),
  })

  var legs = copy road, expected = copy road, at = start
  winds.apply(edit legs, start, headings, cautions)
  for index, edit leg in expected {
    if edit leg is :drive(segment) {
      meters = each_meter(winds, at, segment.meters, headings[index])
      segment.headwind = i16(meters.map(each => each.headwind).max() else panic("it has a meter"))
      for caution in cautions {
        if meters.any(each => each.crosswind > caution.above) and caution.limit < segment.limit {
          segment.limit = u16(caution.limit)
        }
      }

      at += segment.meters
    }
  }

  expect legs == expected
}

// The plan only knows each segment's worst wind. This drives it through the forecast itself, with
// the wind of the meter that the car is on in each second.
test "following a plan in the forecast's wind keeps to the reserve and to every limit" (seed: u64) {
  var rng = random.new(seed)
  (road, winds, heading) =
    (samples.random_race(seed, 4, 30), random_winds(edit rng), rng.below(361))
  caution = Caution { above: rng.below(600), limit: rng.between(15, 60) }
  var legs = copy road.legs
  winds.apply(edit legs, 0, List.filled(legs.size, Degrees(heading)), [caution])
  rows = planner.plan(Race { ..road, legs, has_wind: true }) catch _ { return }

  var time: Int = road.start, charge: Int = road.charge, place = 0
  for index, leg in road.legs {
    seconds = rows[index].seconds
    meters = each_meter(winds, place, leg.meters(), heading)
    var done = 0
    while done < seconds {
      charge += road.forecast.at(time).0
      if road.hours.is_open(time) {
        charge -= match leg {
          :stop(_) => road.car.electronics
          :drive(segment) => {
            headwind = meters[meters.size * done / seconds].headwind
            road.car.driving_watts(segment.meters, segment.grade, headwind, seconds)
          }
        }

        done += 1
      }

      (time, charge) = (time + 1, min(charge, road.capacity))
      expect charge >= road.reserve
    }

    expect charge >= rows[index].end.charge
    if leg is :drive(segment) {
      for here in meters {
        expect meters.size * 36 <= segment.limit * 10 * seconds
        expect here.crosswind <= caution.above or meters.size * 36 <= caution.limit * 10 * seconds
      }
    }

    place += meters.size
  }
}
