// A rough copy of the road, which quickly says how the car would drive it if each second had a
// price in joules. It works on 16 legs at a time, one in each vector lane.
import ./car { Cruise, RoughCar, larger, smaller }
import ./race { Race }

// A place on the road counts legs, in parts of this many to a leg.
pub const whole = 4096

const lanes = 16
type Row = [F32; lanes]

// A stop has no meters, and the lanes after the last leg take no time either.
data Block { meters: Row, force: Row, headwind: Row, coasting: Row, fewest_ticks: Row }

// The time and energy that part of the road takes.
pub data Effort { seconds: F64, joules: F64 }

pub fn Effort.plus(self, other: Effort) -> Effort {
  Effort { seconds: @seconds + other.seconds, joules: @joules + other.joules }
}

pub fn Effort.toward(self, other: Effort, share: F64) -> Effort {
  Effort {
    seconds: @seconds + share * (other.seconds - @seconds),
    joules: @joules + share * (other.joules - @joules),
  }
}

data Efforts { seconds: Row, joules: Row }

pub type Sketch {
  pub readonly car: RoughCar,
  tick: F32,
  most_ticks_per_meter: F32,
  has_wind: Bool,
  blocks: List<Block>,
}

pub fn Sketch.new(race: Race) -> Sketch {
  (rough, zero) = (race.car.rough(), [F32(0); lanes])
  empty = Block { meters: zero, force: zero, headwind: zero, coasting: zero, fewest_ticks: zero }
  var blocks = List.filled(race.legs.size.ceil_div(lanes), empty)
  for index, leg in race.legs {
    edit block = blocks[index / lanes]
    k = index % lanes
    block.fewest_ticks[k] = F32(race.fewest_ticks(leg))
    if leg is :drive(segment) {
      block.meters[k] = F32(segment.meters)
      block.force[k] = rough.road_force(segment.grade)
      block.headwind[k] = car.meters_per_second(segment.headwind)
      block.coasting[k] = rough.coasting(block.force[k], block.headwind[k])
    }
  }

  most_ticks_per_meter = 3.600001 / F32(race.min_speed * race.tick)
  Sketch { car: rough, tick: F32(race.tick), most_ticks_per_meter, has_wind: race.has_wind, blocks }
}

// The effort between two places.
pub simd fn Sketch.total(self, from: Size, to: Size, cruise: Cruise) -> Effort {
  var seconds = [F32(0); lanes], joules = [F32(0); lanes]
  for index in from / (lanes * whole)..to.ceil_div(lanes * whole) {
    efforts = @efforts(index, from, to, cruise)
    for k in 0..lanes {
      seconds[k] += efforts.seconds[k]
      joules[k] += efforts.joules[k]
    }
  }

  Effort { seconds: sum_of(seconds), joules: sum_of(joules) }
}

inline fn sum_of(row: Row) -> F64 {
  var quarters = [F32(0); 4]
  for k in 0..4 {
    quarters[k] = (row[k] + row[k + 4]) + (row[k + 8] + row[k + 12])
  }

  F64((quarters[0] + quarters[1]) + (quarters[2] + quarters[3]))
}

// A mix of two ways to drive, with this share of the faster.
pub data Blend { slower: Cruise, faster: Cruise, share: F32 }

// The road between two places. Its `swing` adds up the joules that go into the battery and out.
pub data Piece { from: Size, to: Size, effort: Effort, swing: F64 }

// Visits the road between two places, 16 legs at a time.
pub simd fn Sketch.each_block(self, from: Size, to: Size, blend: Blend, visit: fn(Piece)) {
  for index in from / (lanes * whole)..to.ceil_div(lanes * whole) {
    mix = @blended(index, from, to, blend)
    var swings = [F32(0); lanes]
    for k in 0..lanes { swings[k] = mix.joules[k].abs() }
    visit(Piece {
      from: max(index * lanes * whole, from),
      to: min((index + 1) * lanes * whole, to),
      effort: Effort { seconds: sum_of(mix.seconds), joules: sum_of(mix.joules) },
      swing: sum_of(swings),
    })
  }
}

// Visits one of those blocks a leg at a time.
pub simd fn Sketch.each_leg(self, from: Size, to: Size, blend: Blend, visit: fn(Piece)) {
  mix = @blended(from / (lanes * whole), from, to, blend)
  for leg in from / whole..to.ceil_div(whole) {
    effort = Effort { seconds: F64(mix.seconds[leg % lanes]), joules: F64(mix.joules[leg % lanes]) }
    visit(Piece {
      from: max(leg * whole, from),
      to: min((leg + 1) * whole, to),
      effort,
      swing: effort.joules.abs(),
    })
  }
}

inline fn Sketch.blended(self, index: Size, from: Size, to: Size, blend: Blend) -> Efforts {
  var mix = @efforts(index, from, to, blend.slower)
  faster = @efforts(index, from, to, blend.faster)
  for k in 0..lanes {
    mix.seconds[k] += blend.share * (faster.seconds[k] - mix.seconds[k])
    mix.joules[k] += blend.share * (faster.joules[k] - mix.joules[k])
  }

  mix
}

// Each leg takes the cheaper of the two numbers of ticks around its ideal time.
inline fn Sketch.efforts(self, index: Size, from: Size, to: Size, cruise: Cruise) -> Efforts {
  block = @blocks[index]
  var seconds = [F32(0); lanes], joules = [F32(0); lanes]
  (per_tick, seconds_per_meter) = (1.0 / @tick, @ideal_paces(block, cruise))
  for k in 0..lanes {
    (meters, force, fewest) = (block.meters[k], block.force[k], block.fewest_ticks[k])
    most = (meters * @most_ticks_per_meter).floor()
    ideal = (meters * seconds_per_meter[k] * per_tick).floor()
    short = larger(smaller(ideal, most), fewest) * @tick
    long = larger(smaller(ideal + 1.0, most), fewest) * @tick
    hurried = @joules(meters, force, block.headwind[k], short)
    relaxed = @joules(meters, force, block.headwind[k], long)
    is_worth_it = hurried - relaxed <= cruise.price * @tick
    seconds[k] = if is_worth_it { short } else { long }
    joules[k] = if is_worth_it { hurried } else { relaxed }
  }

  start = index * lanes * whole
  if start < from or start + lanes * whole > to {
    (low, high) = (F32(from - start) / F32(whole), F32(to - start) / F32(whole))
    for k in 0..lanes {
      share = larger(smaller(high, lane_numbers[k] + 1.0) - larger(low, lane_numbers[k]), 0.0)
      seconds[k] *= share
      joules[k] *= share
    }
  }

  Efforts { seconds, joules }
}

// In seconds per meter. Allowing for the wind takes longer than all the rest of a leg's effort.
inline fn Sketch.ideal_paces(self, block: Block, cruise: Cruise) -> Row {
  var paces = [F32(0); lanes]
  if @has_wind {
    for k in 0..lanes {
      paces[k] = cruise.in_wind(block.headwind[k]).seconds_per_meter(block.coasting[k])
    }
  } else {
    for k in 0..lanes { paces[k] = cruise.seconds_per_meter(block.coasting[k]) }
  }

  paces
}

const lane_numbers: List<F32> = List.filled_by(lanes, k => F32(k))

// Watts are rounded up, but a long leg has so many times to choose from that one of them loses
// little by it.
inline fn Sketch.joules(self, meters: F32, road_force: F32, headwind: F32, seconds: F32) -> F32 {
  per_second = 1.0 / larger(seconds, 1.0)
  speed = meters * per_second
  air_speed = larger(speed + headwind, 0.0)
  wheels = (road_force + @car.drag * air_speed * air_speed) * speed
  watts = larger(wheels * @car.motor_loss, wheels * @car.regen)
  (smaller(watts.ceil(), watts + 0.03 + 80.0 * per_second) + @car.electronics) * seconds
}
