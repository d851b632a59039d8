// Why the floats give the exact watts. Each float is shadowed by a fixed-point number, which is
// near both to it and to the exact fraction.
part of car

// The forces are in units of 0.0000001 N.
spec data Drive { meters: Int, headwind: Int, seconds: Int, road: Int, drag: Int }
  where 1 <= meters <= max_meters
    and -max_wind <= headwind <= max_wind
    and 1 <= seconds <= 1 << 26
    and 3 * meters <= 250 * seconds
    and -250_000_000_000 <= road <= 300_000_000_000
    and 0 <= drag <= 30_000_000

spec fn Drive.flow(self) -> Int { air_flow(@meters, @headwind, @seconds) }

// These have 46, 46, 39, 13 and 7 bits after the point.
spec fn Drive.speed(self) -> Int {
  claim 0 <= result <= 84 << 46

  (@meters << 46) / @seconds
}

spec fn Drive.air_speed(self) -> Int {
  claim 0 <= result <= 112 << 46

  max(@speed() + (@headwind << 46).floor_div(36), 0)
}

spec fn Drive.square(self) -> Int {
  claim 0 <= result <= 12_544 << 39

  (@air_speed() * @air_speed()).floor_div(1 << 53)
}

spec fn Drive.force(self) -> Int {
  claim result.abs() <= 680_000_000_000 << 13

  (@road << 13) + (@drag * @square()).floor_div(1 << 26)
}

spec fn Drive.wheels(self) -> Int {
  claim result.abs() <= 58_000_000_000_000 << 7

  (@force() * @speed()).floor_div(1 << 52)
}

// Whether `number` is within `error` of a fraction.
spec fn is_near(number: Int, top: Int, bottom: Int, error: Int) -> Bool {
  bottom > 0 and -error * bottom <= number * bottom - top <= error * bottom
}

proof fn small_product(a: Int, b: Int, most_a: Int, most_b: Int) {
  require -most_a <= a <= most_a, -most_b <= b <= most_b
  claim -most_a * most_b <= a * b <= most_a * most_b
}

proof fn square_is_near(a: Int, top: Int, bottom: Int, square: Int) {
  require is_near(a, top << 46, bottom, 2), 0 <= a <= 112 << 46
  require square == (a * a).floor_div(1 << 53)
  claim is_near(square, (top * top) << 39, bottom * bottom, 5)

  off = a * bottom - (top << 46)
  small_product(a * bottom + (top << 46), off, (225 << 46) * bottom, 2 * bottom)
  small_product((square << 53) - a * a, bottom * bottom, 1 << 53, bottom * bottom)
}

// The second factor is a speed.
proof fn near_product(drive: Drive, a: Int, top: Int, bottom: Int, product: Int) {
  require is_near(a, top, bottom, 4), a.abs() <= 680_000_000_000 << 13
  require product == (a * drive.speed()).floor_div(1 << 52)
  claim is_near(product << 52, top * (drive.meters << 46), bottom * drive.seconds, 8 << 52)

  (b, s) = (drive.speed(), drive.seconds)
  (a_off, b_off) = (a * bottom - top, b * s - (drive.meters << 46))
  small_product(a * bottom, b_off, (680_000_000_000 << 13) * bottom, s)
  small_product((product << 52) - a * b, bottom * s, 1 << 52, bottom * s)
}

// The force, times the square of 36 × the seconds.
spec fn Drive.exact_force(self) -> Int {
  1296 * @road * @seconds * @seconds + @drag * @flow() * @flow()
}

proof fn wheels_are_near(drive: Drive) {
  spec s = drive.seconds
  claim is_near(drive.wheels(), drive.exact_force() * drive.meters * 128, 1296 * s * s * s, 8)

  (flow, bottom) = (drive.flow(), 1296 * s * s)
  square_is_near(drive.air_speed(), flow, 36 * s, drive.square())
  small_product(drive.drag, drive.square() * bottom - ((flow * flow) << 39), 30_000_000, 5 * bottom)
  rounding = ((drive.force() - (drive.road << 13)) << 26) - drive.drag * drive.square()
  small_product(rounding, bottom, 1 << 26, bottom)
  near_product(drive, drive.force(), drive.exact_force() << 13, bottom, drive.wheels())
}

// Whether a float is within `error` of a fixed-point number, which is in units of `1 / one`.
spec fn is_shadow(number: Int, one: Int, float: F64, error: F64) -> Bool {
  number.abs() < 1 << 53 and 1 <= one <= 1 << 46 and (float - F64(number) / F64(one)).abs() <= error
}

proof fn air_shadow(float: F64, speed: Int, headwind: Int, air_speed: Int) {
  require 0 <= speed <= 84 << 46, is_shadow(speed, 1 << 46, float, 1e-13)
  require -max_wind <= headwind <= max_wind
  require air_speed == max(speed + (headwind << 46).floor_div(36), 0)

  spec sum = float + F64(headwind) / 36.0
  claim is_shadow(air_speed, 1 << 46, if sum > 0.0 { sum } else { 0.0 }, 2e-13)
}

proof fn square_shadow(float: F64, speed: Int, square: Int) {
  require 0 <= speed <= 112 << 46,
    is_shadow(speed, 1 << 46, float, 2e-13),
    0 <= square <= 12_544 << 39
  require square << 53 <= speed * speed < (square + 1) << 53
  claim is_shadow(square, 1 << 39, float * float, 7e-11)
}

proof fn force_shadow(float: F64, square: Int, road: Int, drag: Int, force: Int) {
  require 0 <= square <= 12_544 << 39, is_shadow(square, 1 << 39, float, 7e-11)
  require road.abs() <= 300_000_000_000,
    0 <= drag <= 30_000_000,
    force.abs() <= 680_000_000_000 << 13
  require (force - (road << 13)) << 26 <= drag * square < (force - (road << 13) + 1) << 26
  claim is_shadow(force, 1 << 13, F64(road) + F64(drag) * float, 0.004)
}

proof fn wheels_shadow(force_float: F64, force: Int, speed_float: F64, speed: Int, wheels: Int) {
  require force.abs() <= 680_000_000_000 << 13, is_shadow(force, 1 << 13, force_float, 0.004)
  require 0 <= speed <= 84 << 46, is_shadow(speed, 1 << 46, speed_float, 1e-13)
  require wheels.abs() <= 58_000_000_000_000 << 7,
    wheels << 52 <= force * speed < (wheels + 1) << 52
  claim is_shadow(wheels, 1 << 7, force_float * speed_float, 1.0)
}

proof fn motor_rounds(float: F64, wheels: Int, efficiency: Int, watts: i32) {
  require wheels.abs() <= 58_000_000_000_000 << 7, is_shadow(wheels, 1 << 7, float, 1.0)
  require 100 <= efficiency <= 1000, float >= 0.0
  require is_surely_rounded(watts, float * (1e-4 / F64(efficiency)))

  spec watt = 1_280_000 * efficiency
  claim watts >= 1 and (watts - 1) * watt + 8 < wheels < watts * watt - 8
}

proof fn brakes_round(float: F64, wheels: Int, efficiency: Int, watts: i32) {
  require wheels.abs() <= 58_000_000_000_000 << 7, is_shadow(wheels, 1 << 7, float, 1.0)
  require 0 <= efficiency <= 1000, not (float >= 0.0)
  require is_surely_rounded(watts, float * (F64(efficiency) * 1e-10))

  spec watt = 1_280_000_000_000
  claim watts <= 0 and (watts - 1) * watt + 8000 < wheels * efficiency < watts * watt - 8000
}

// A whole number of watts that's clear of the shadow's error is the one that the integers give.
proof fn rounds_exactly(car: Car, grade: Grade, drive: Drive, watts: Int) {
  require drive.road == car.mass * gravity * (car.rolling_resistance + 10 * grade)
  require drive.drag == half_air_density * car.drag_area

  spec gain = if watts >= 1 { 1000 } else { car.regen_efficiency }
  spec watt = 1_280_000_000 * if watts >= 1 { car.motor_efficiency } else { 1000 }

  require (watts - 1) * watt + 8000 < drive.wheels() * gain < watts * watt - 8000

  claim car.driving_watts(drive.meters, grade, drive.headwind, drive.seconds)
    == watts + car.electronics

  (s, work) = (drive.seconds, drive.exact_force() * drive.meters)
  wheels_are_near(drive)
  clear_of_error(
    drive.wheels(),
    work * 128,
    1296 * s * s * s,
    gain,
    (watts - 1) * watt,
    watts * watt,
  )
  prove (work >= 0) == (watts >= 1) by { prove watt * s * s * s > 0 }

  power = exact_power(car, drive.meters, grade, drive.headwind, s)
  prove 48 * power.watts == work * gain and 128 * 48 * power.divisor == watt * 1296 * s * s * s
}

proof fn clear_of_error(number: Int, top: Int, bottom: Int, gain: Int, low: Int, high: Int) {
  require is_near(number, top, bottom, 8),
    0 <= gain <= 1000,
    low + 8000 < number * gain < high - 8000
  claim low * bottom < top * gain < high * bottom

  small_product(number * bottom - top, gain, 8 * bottom, 1000)
}
