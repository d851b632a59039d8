// Races for the other modules' tests.
import ./calendar
import ./car { Car }
import ./race { Forecast, Leg, Race, Segment }

// On the flat, a kilometer takes 1,330 W for 40 s, or 784 W for 50 s.
pub const racer = Car {
  mass: 250,
  drag_area: 100,
  rolling_resistance: 500,
  motor_efficiency: 950,
  regen_efficiency: 600,
  electronics: 20,
  panel_area: 400,
  panel_efficiency: 240,
}

// A flat kilometer at up to 90 km/h, and then a stop of a minute, in the dark.
pub fn short_race() -> Race {
  Race {
    car: racer,
    capacity: 100_000,
    reserve: 10_000,
    charge: 80_000,
    start: 0,
    deadline: 2 * calendar.day,
    hours: calendar.all_day,
    tick: 1,
    min_speed: 36,
    legs: [
      Leg { action: :drive(Segment { meters: 1000, grade: 0, limit: 90 }), end: 1000 },
      Leg { action: :stop(60), end: 1000 },
    ],
    forecast: Forecast { spells: [] },
  }
}

// The same car as `racer`.
pub const car_text = """
  mass 250
  drag_area 0.1
  rolling_resistance 0.005
  motor_efficiency 95
  regen_efficiency 60
  electronics 20
  panel_area 4
  panel_efficiency 24
  battery 100
  reserve 10
  """

pub const race_text = """
  start 16:58
  deadline 2/09:00
  hours 08:00 17:00
  charge 40.5
  min_speed 36
  road 1 0 90  # flat
  stop 1 Glen  Control
  road 0.8 -2.5 60 the descent
  sun 16:00 16:59 500
  sun 2/07:59 2/12:00 100
  """

// That race, at the speed limits.
pub const card_text = """
  leg       km  limit  km/h  seconds        time    Wh  joules  note
  start  0.000      -     -        -  1/16:58:00  40.5  145800
  drive  1.000     90  90.0       40  1/16:58:40  31.0  111800
  stop   1.000      -     -       60  1/16:59:40  33.3  120200  Glen Control
  drive  1.800     60  60.0       48  2/08:00:28  39.7  143192  the descent; parked at km 1.334 until 2/08:00:00
  # Finish at 2/08:00:28 with 39.7 Wh.

  """
