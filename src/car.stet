// The power that a car draws and collects. It's worked out in integers, so that every machine gets
// the same watts, and it's rounded against the car.
part proofs/car

pub const max_watts = 60_000_000
pub const max_solar_watts = 200_000
pub const max_meters = 10_000_000
pub const max_speed = 300
pub const max_wind = 1000

// Power that's drawn from the battery. It's negative while the brakes are charging it.
pub type Watts = Int where -max_watts <= it <= max_watts
pub type SolarWatts = Int where 0 <= it <= max_solar_watts
pub type Irradiance = Int where 0 <= it <= 2000  // W/m²
pub type Meters = Int where 1 <= it <= max_meters
pub type Speed = Int where 1 <= it <= max_speed  // km/h
pub type Grade = Int where -5000 <= it <= 5000   // the rise per 10,000 of road

// In tenths of a km/h, which are 36ths of a meter a second. A tailwind is negative.
pub type Headwind = Int where -max_wind <= it <= max_wind
pub type PerMille = Int where 0 <= it <= 1000

pub data Car {
  mass: Int where 1 <= it <= 5000,                  // kg
  drag_area: Int where 0 <= it <= 5000,             // thousandths of a m²
  rolling_resistance: Int where 0 <= it <= 10_000,  // in units of 0.00001
  motor_efficiency: Int where 100 <= it <= 1000,    // per mille
  regen_efficiency: PerMille,
  electronics: Int where 0 <= it <= 10_000,  // W
  panel_area: Int where 0 <= it <= 10_000,   // hundredths of a m²
  panel_efficiency: PerMille,
}

const gravity = 981            // cm/s²
const half_air_density = 6000  // in units of 0.0001 kg/m³

// The power that it takes to cover a distance in a given time, at a steady speed.
pub fn Car.driving_watts(
  self,
  meters: Meters,
  grade: Grade,
  headwind: Headwind,
  seconds: Int,
) -> Watts {
  require 1 <= seconds <= 1 << 26, meters * 3600 <= max_speed * 1000 * seconds

  claim never panics

  // It's README.md's formula, rounded up to a whole watt.
  spec power = exact_power(self, meters, grade, headwind, seconds)
  claim (result - @electronics - 1) * power.divisor
    < power.watts
    <= (result - @electronics) * power.divisor

  // The forces are in 27ths of 0.0000001 N, and are multiplied by the time squared. That keeps
  // the drag whole, with the air's flow in 36ths of a meter.
  (distance, time) = (i128(meters), i128(seconds))
  flow = i128(max(36 * meters + headwind * seconds, 0))
  road_force = i128(27 * @mass * gravity * (@rolling_resistance + 10 * grade)) * time * time
  air_force = i128(27 * half_air_density / (36 * 36) * @drag_area) * flow * flow

  // The power at the wheels is exactly `work / divisor` kilowatts.
  work = (road_force + air_force) * distance
  divisor = 270_000_000_000 * time * time * time
  prove 3 * meters <= 250 * seconds and 0 <= flow <= 4000 * time
  prove flow * flow <= 16_000_000 * time * time
  prove -2100 * divisor <= work <= 5600 * divisor
  if work >= 0 {
    with_losses = 270_000 * time * time * time * i128(@motor_efficiency)
    proof quotient_bound(work + with_losses - 1, with_losses, 56_000_001)
    @electronics + Int((work + with_losses - 1) / with_losses)
  } else {
    // All of the work times the efficiency might not fit, so the whole kilowatts go first.
    (kilowatts, rest) = (Int(-work / divisor), -work % divisor)
    prove 0 <= rest < divisor <= 270_000_000_000 * i128(1 << 39) * (1 << 39)
    prove 0 <= kilowatts <= 2100 and rest * @regen_efficiency < 1000 * divisor
    proof quotient_bound(rest * @regen_efficiency, divisor, 1000)
    @electronics - kilowatts * @regen_efficiency - Int(rest * i128(@regen_efficiency) / divisor)
  }
}

pub spec data Power { watts: Int, divisor: Int, is_motoring: Bool }

// What the battery gives the motor, or if it's negative, gets from the brakes.
pub spec fn exact_power(car: Car, meters: Int, grade: Int, headwind: Int, seconds: Int) -> Power {
  // These are mass × 9.81 × (Crr + grade) and ½ × 1.2 × CdA × the air speed², times
  // 270,000,000 × seconds².
  road = 27 * car.mass * 981 * (car.rolling_resistance + 10 * grade) * seconds * seconds
  flow = air_flow(meters, headwind, seconds)
  air = 125 * car.drag_area * flow * flow
  (wheels, divisor) = ((road + air) * meters, 270_000_000 * seconds * seconds * seconds)
  if wheels >= 0 {
    Power { watts: wheels * 1000, divisor: divisor * car.motor_efficiency, is_motoring: true }
  } else {
    Power { watts: wheels * car.regen_efficiency, divisor: divisor * 1000, is_motoring: false }
  }
}

// How much air passes the car, in 36ths of a meter. A tailwind that's faster never pushes it.
pub spec fn air_flow(meters: Int, headwind: Int, seconds: Int) -> Int {
  max(36 * meters + headwind * seconds, 0)
}

// This is why it's safe to plan for a segment's greatest headwind.
pub proof fn kinder_wind_never_hurts(
  car: Car,
  meters: Meters,
  grade: Grade,
  kind: Headwind,
  harsh: Headwind,
  seconds: Int,
) {
  require 1 <= seconds <= 1 << 26, meters * 3600 <= max_speed * 1000 * seconds, kind <= harsh
  claim car.driving_watts(meters, grade, kind, seconds)
    <= car.driving_watts(meters, grade, harsh, seconds)

  (low, high) = (air_flow(meters, kind, seconds), air_flow(meters, harsh, seconds))
  prove low * low <= high * high
}

// `driving_watts` in floats, and whether they're sure. They're many times faster, and are off by
// less than a millionth of a watt, so they round the same way unless they're very near a whole
// number.
pub inline fn Car.quick_watts(
  self,
  meters: Meters,
  grade: Grade,
  headwind: Headwind,
  seconds: i32,
) -> (Int, Bool) {
  spec is_lawful = 1 <= seconds <= 1 << 26 and meters * 3600 <= max_speed * 1000 * seconds
  claim if is_lawful and result.1 { result.0 == @driving_watts(meters, grade, headwind, seconds) }

  road = @mass * gravity * (@rolling_resistance + 10 * grade)
  drag = half_air_density * @drag_area
  speed = F64(meters) / F64(seconds)
  through_air = speed + F64(headwind) / 36.0
  air_speed = if through_air > 0.0 { through_air } else { 0.0 }
  force = F64(road) + F64(drag) * (air_speed * air_speed)
  wheels = force * speed
  (motor, brakes) = (1e-4 / F64(@motor_efficiency), F64(@regen_efficiency) * 1e-10)
  power = wheels * if wheels >= 0.0 { motor } else { brakes }
  watts = whole_number(power.ceil())
  is_sure = is_surely_rounded(watts, power)
  proof if is_lawful and is_sure {
    drive = Drive { meters, headwind, seconds, road, drag }
    air_shadow(speed, drive.speed(), headwind, drive.air_speed())
    square_shadow(air_speed, drive.air_speed(), drive.square())
    force_shadow(air_speed * air_speed, drive.square(), road, drag, drive.force())
    wheels_shadow(force, drive.force(), speed, drive.speed(), drive.wheels())
    if wheels >= 0.0 {
      motor_rounds(wheels, drive.wheels(), @motor_efficiency, watts)
    } else {
      brakes_round(wheels, drive.wheels(), @regen_efficiency, watts)
    }

    rounds_exactly(self, grade, drive, watts)
  }

  (Int(watts) + @electronics, is_sure)
}

inline fn is_surely_rounded(watts: i32, power: F64) -> Bool {
  (F64(watts) - power - 0.5).abs() < 0.49999
}

// `to_int` has no vector version. After this sum, the number is in the float's low bits.
inline fn whole_number(number: F64) -> i32 { i32.wrap((number + F64(3 << 51)).bits()) }

pub fn Car.solar_watts(self, sunshine: Irradiance) -> SolarWatts {
  sunshine * @panel_area * @panel_efficiency / 100_000
}

// The same car in floats, for guesses that never decide an answer.
pub data RoughCar {
  weight: F32,      // N
  rolling: F32,     // N
  drag: F32,        // N at 1 m/s
  motor_loss: F32,  // joules drawn for each that reaches the wheels
  regen: F32,       // joules stored for each that the brakes take
  electronics: F32,
}

pub fn Car.rough(self) -> RoughCar {
  weight = F32(@mass * gravity) / 100.0
  RoughCar {
    weight,
    rolling: weight * F32(@rolling_resistance) / 1e5,
    drag: F32(max(half_air_density * @drag_area, 1)) / 1e7,  // It's divided by, so it's never 0.
    motor_loss: 1000.0 / F32(@motor_efficiency),
    regen: F32(@regen_efficiency) / 1000.0,
    electronics: F32(@electronics),
  }
}

// The newtons that the tires and the hill take.
pub fn RoughCar.road_force(self, grade: Grade) -> F32 { @rolling + @weight * F32(grade) * 1e-4 }

// The seconds per meter at which one more second saves as many joules as it's priced at.
pub data Cruise { price: F32, motoring: F32, braking: F32 }

pub fn RoughCar.cruise(self, price: Size) -> Cruise {
  worth = max(F32(price) + @electronics, 0.001)
  Cruise {
    price: F32(price),
    motoring: (2.0 * @drag * @motor_loss / worth).cbrt(),
    braking: (2.0 * @drag * @regen / worth).cbrt(),
  }
}

// The same in a headwind of this many meters a second.
pub inline fn Cruise.in_wind(self, headwind: F32) -> Cruise {
  Cruise {
    price: @price,
    motoring: @motoring * slowdown(headwind * @motoring),
    braking: @braking * slowdown(headwind * @braking),
  }
}

// How many times as long the car should take, if the headwind is this share of its speed in calm
// air. A second saves joules in proportion to v² × the air speed, so that's where x³ = 1 + share ×
// x. Three steps of Newton's method from above are good to five digits.
inline fn slowdown(share: F32) -> F32 {
  var x = (1.0 + larger(share, 0.0)).sqrt() / larger(-share, 1.0)
  for _ in 0..3 { x = (2.0 * x * x * x + 1.0) / (3.0 * x * x - share) }
  x
}

pub inline fn meters_per_second(headwind: Headwind) -> F32 { F32(headwind) / 36.0 }

// The seconds per meter at which the car rolls freely. Unless it's going downhill, that's huge, or
// as fast as a tailwind.
pub inline fn RoughCar.coasting(self, road_force: F32, headwind: F32) -> F32 {
  calm = (@drag / larger(-road_force, 1e-9)).sqrt()
  calm / larger(1.0 - headwind * calm, 1e-9)
}

pub inline fn Cruise.seconds_per_meter(self, coasting: F32) -> F32 {
  smaller(larger(coasting, @braking), @motoring)
}

// These take one instruction, where `min` and `max` also have to look for a NaN.
pub inline fn smaller(a: F32, b: F32) -> F32 {
  if a < b { a } else { b }
}

pub inline fn larger(a: F32, b: F32) -> F32 {
  if a > b { a } else { b }
}
