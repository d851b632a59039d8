import ./samples { racer }

// At 25 m/s the tires take 12.2625 N and the air 37.5 N, and a grade of 1% is 24.525 N.
test "power on the flat, uphill and downhill, worked out by hand" {
  expect racer.driving_watts(1000, 0, 0, 40) == 20 + 1310     // 1244.06 W / 0.95
  expect racer.driving_watts(1000, 200, 0, 40) == 20 + 2601   // 2470.31 W / 0.95
  expect racer.driving_watts(1000, -500, 0, 40) == 20 - 1092  // 1821.56 W * 0.6
}

// 18 km/h is 5 m/s, so the air takes 54 N against it, and 24 N with it.
test "power in a headwind and in a tailwind, worked out by hand" {
  expect racer.driving_watts(1000, 0, 180, 40) == 20 + 1744  // 1656.56 W / 0.95
  expect racer.driving_watts(1000, 0, -180, 40) == 20 + 955  // 906.56 W / 0.95
}

test "a tailwind that's faster than the car never pushes it" {
  expect racer.driving_watts(1000, 0, each(-900, -901, -1000), 40) == 20 + 323  // 306.56 W / 0.95
}

test "solar power is rounded down" {
  expect racer.solar_watts(1000) == 960
  expect racer.solar_watts(1) == 0
}

test "the power is within a watt of the textbook formula, and never in the car's favor" (
  car: Car,
  meters: Meters,
  grade: Grade,
  wind: Headwind,
  extra_seconds: u16,
) {
  headwind = each(0, wind)
  seconds = (meters * 36).ceil_div(max_speed * 10) + extra_seconds
  speed = F64(meters) / F64(seconds)
  slope = F64(car.rolling_resistance) / 1e5 + F64(grade) / 1e4
  air_speed = max(speed + F64(headwind) / 10.0 / 3.6, 0.0)
  force = F64(car.mass) * 9.81 * slope + 0.5 * 1.2 * F64(car.drag_area) / 1e3 * air_speed.powi(2)
  losses = if force >= 0.0 {
    1e3 / F64(car.motor_efficiency)
  } else {
    F64(car.regen_efficiency) / 1e3
  }

  excess = F64(car.driving_watts(meters, grade, headwind, seconds) - car.electronics)
    - force * speed * losses
  expect -1e-6 < excess < 1.0 + 1e-6
}

test "the most extreme car and road stay in range" {
  truck = Car {
    mass: 5000,
    drag_area: 5000,
    rolling_resistance: 10_000,
    motor_efficiency: 100,
    regen_efficiency: 1000,
    electronics: 10_000,
    panel_area: 10_000,
    panel_efficiency: 1000,
  }

  expect truck.driving_watts(max_meters, 5000, 0, 120_000) == 41_896_112
  expect truck.driving_watts(max_meters, -5000, 0, 1 << 26) == 7077
  expect truck.driving_watts(max_meters, 5000, max_wind, 120_000) == 55_399_198
  expect truck.driving_watts(max_meters, 5000, max_wind, 1 << 26) == 57_341
  expect Car { ..truck, rolling_resistance: 0 }.driving_watts(max_meters, -5000, -max_wind, 1 << 26)
    == 6346
  expect truck.solar_watts(2000) == 200_000
}

test "where the floats are sure, they give the exact watts" (
  car: Car,
  meters: Meters,
  grade: Grade,
  wind: Headwind,
  extra_seconds: u16,
) {
  headwind = each(0, wind)
  seconds = (meters * 36).ceil_div(max_speed * 10) + extra_seconds
  (watts, is_sure) = car.quick_watts(meters, grade, headwind, i32(seconds))
  expect not is_sure or watts == car.driving_watts(meters, grade, headwind, seconds)
}

test "the floats are sure, except at a whole number of watts" {
  expect racer.quick_watts(1000, 0, 0, 40) == (1330, true)
  expect not Car { ..racer, rolling_resistance: 0, motor_efficiency: 1000 }.quick_watts(
    1000,
    0,
    0,
    100,
  ).1
}

test "the slowdown solves its equation, and is exactly 1 in calm air" {
  expect slowdown(0.0) == 1.0
  share = each(-1000.0, -3.0, -1.0, -0.5, -0.01, 0.01, 0.5, 1.0, 3.0, 1000.0)
  x = F64(slowdown(F32(share)))
  (below, above) = (x * (1.0 - 1e-4), x * (1.0 + 1e-4))
  expect below.powi(3) < 1.0 + share * below and above.powi(3) > 1.0 + share * above
}
