// Races for the other modules' tests.
import ./calendar
import ./car { Car }
import ./race { Forecast, Leg, Race, Segment }

// On the flat, a kilometer takes 1,330 W for 40 s, or 784 W for 50 s.
pub const racer = Car {
  mass: 250,
  drag_area: 100,
  rolling_resistance: 500,
  motor_efficiency: 950,
  regen_efficiency: 600,
  electronics: 20,
  panel_area: 400,
  panel_efficiency: 240,
}

// A flat kilometer at up to 90 km/h, and then a stop of a minute, in the dark.
pub fn short_race() -> Race {
  Race {
    car: racer,
    capacity: 100_000,
    reserve: 10_000,
    charge: 80_000,
    start: 0,
    deadline: 2 * calendar.day,
    hours: calendar.all_day,
    tick: 1,
    min_speed: 36,
    legs: [
      Leg { action: :drive(Segment { meters: 1000, grade: 0, limit: 90 }), end: 1000 },
      Leg { action: :stop(60), end: 1000 },
    ],
    forecast: Forecast { spells: [] },
  }
}

// The same car as `racer`.
pub const car_text = """
  mass 250
  drag_area 0.1
  rolling_resistance 0.005
  motor_efficiency 95
  regen_efficiency 60
  electronics 20
  panel_area 4
  panel_efficiency 24
  battery 100
  reserve 10
  """

pub const race_text = """
  start 16:58
  deadline 2/09:00
  hours 08:00 17:00
  charge 40.5
  min_speed 36
  road 1 0 90  # flat
  stop 1 Glen  Control
  road 0.8 -2.5 60 the descent
  sun 16:00 16:59 500
  sun 2/07:59 2/12:00 100
  """
