// The power that a car draws and collects. It's worked out in integers, so that every machine gets
// the same watts, and it's rounded against the car.

pub const max_watts = 50_000_000
pub const max_meters = 10_000_000
pub const max_speed = 300

// Power that's drawn from the battery. It's negative while the brakes are charging it.
pub type Watts = Int where -max_watts <= it <= max_watts
pub type SolarWatts = Int where 0 <= it <= 200_000
pub type Irradiance = Int where 0 <= it <= 2000  // W/m²
pub type Meters = Int where 1 <= it <= max_meters
pub type Speed = Int where 1 <= it <= max_speed  // km/h
pub type Grade = Int where -5000 <= it <= 5000   // the rise per 10,000 of road
pub type PerMille = Int where 0 <= it <= 1000

pub data Car {
  mass: Int where 1 <= it <= 5000,                  // kg
  drag_area: Int where 0 <= it <= 5000,             // thousandths of a m²
  rolling_resistance: Int where 0 <= it <= 10_000,  // in units of 0.00001
  motor_efficiency: Int where 100 <= it <= 1000,    // per mille
  regen_efficiency: PerMille,
  electronics: Int where 0 <= it <= 10_000,  // W
  panel_area: Int where 0 <= it <= 10_000,   // hundredths of a m²
  panel_efficiency: PerMille,
}

const gravity = 981            // cm/s²
const half_air_density = 6000  // in units of 0.0001 kg/m³

// The power that it takes to cover a distance in a given time, at a steady speed.
pub fn Car.driving_watts(self, meters: Meters, grade: Grade, seconds: Int) -> Watts {
  require 1 <= seconds <= 1 << 26, meters * 3600 <= max_speed * 1000 * seconds

  // The forces are in units of 0.0000001 N, and are multiplied by the time squared.
  (distance, time) = (i128(meters), i128(seconds))
  road_force = i128(@mass * gravity * (@rolling_resistance + 10 * grade)) * time * time
  air_force = i128(half_air_density * @drag_area) * distance * distance

  // The power at the wheels is exactly `work / divisor` watts.
  work = (road_force + air_force) * distance
  divisor = 10_000_000 * time * time * time
  if work >= 0 {
    with_losses = divisor * i128(@motor_efficiency)
    @electronics + Int((work * 1000 + with_losses - 1) / with_losses)
  } else {
    @electronics - Int(-work * i128(@regen_efficiency) / (divisor * 1000))
  }
}

pub fn Car.solar_watts(self, sunshine: Irradiance) -> SolarWatts {
  sunshine * @panel_area * @panel_efficiency / 100_000
}
