// Races for the other modules' tests.
import ./calendar
import ./car { Car }
import ./race { Forecast, Leg, Race, Segment }

// On the flat, a kilometer takes 1,330 W for 40 s, or 784 W for 50 s.
pub const racer = Car {
  mass: 250,
  drag_area: 100,
  rolling_resistance: 500,
  motor_efficiency: 950,
  regen_efficiency: 600,
  electronics: 20,
  panel_area: 400,
  panel_efficiency: 240,
}

// A flat kilometer at up to 90 km/h, and then a stop of a minute, in the dark.
pub fn short_race() -> Race {
  Race {
    car: racer,
    capacity: 100_000,
    reserve: 10_000,
    charge: 80_000,
    start: 0,
    deadline: 2 * calendar.day,
    hours: calendar.all_day,
    tick: 1,
    min_speed: 36,
    legs: [
      Leg { action: :drive(Segment { meters: 1000, grade: 0, limit: 90 }), end: 1000 },
      Leg { action: :stop(60), end: 1000 },
    ],
    forecast: Forecast { spells: [] },
  }
}
