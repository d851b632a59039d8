import ./car
import ./model
import ./race { Segment }
import ./samples

fn cost_of(course: Course, price: Size, state: model.State) -> Int {
  second = course.race.hours.racing_seconds(course.race.start, state.0)
  course.band.most(second) + course.race.reserve - state.1 + price * second
}

test "at any prices, a state that's left out leads to none that's kept" (seed: u64) {
  race = samples.random_race(seed, 4, 80)
  stretches = samples.random_prices(seed, race)
  course = Course { race, band: Band.new(race), car: race.car.rough(), stretches, spare_ticks: 100 }
  var bound = Bound.at_start(course, each(1, 300, 10_000)), paces = List<Pace>()
  var states: List<model.State> = [(race.start, race.charge)]
  for index, leg in race.legs {
    next = bound.after(course, index, edit paces)
    for state in states {
      is_kept = cost_of(course, bound.price, state) < bound.limit
      for end in model.states_after(race, leg, [state], keep_all: true) {
        ticks = race.hours.racing_seconds(state.0, end.0) / race.tick
        is_tried = paces.any(pace => pace.ticks == ticks or leg is :stop(_))
        expect cost_of(course, next.price, end)
          >= if is_kept and is_tried { next.least } else { next.limit }
      }
    }

    (bound, states) = (next, model.states_after(race, leg, states, keep_all: false))
  }
}

test "the paces of a long segment are all those within the gap" (
  vehicle: car.Car,
  grade: car.Grade,
  price: u16,
  gap: u16,
) {
  leg = Leg.drive(Segment(meters: 5000, grade: grade / 10, limit: 130))
  long = Race { ..samples.short_race(), car: each(vehicle, samples.racer), min_speed: 20 }
  course = Course {
    race: long,
    band: Band.new(long),
    car: long.car.rough(),
    stretches: [],
    spare_ticks: 1000,
  }

  // The guess at the cheapest pace is for another price, since it only says where to start looking.
  stretch = Stretch { end: whole, price, cruise: course.car.cruise(500) }
  var paces = List<Pace>()
  cheapest = cheap_paces(course, leg, stretch, Int(gap) + 1, edit paces)
  all = List.filled_by(900 - 139 + 1, i => pace_of(long, leg, 139 + i, price))
  expect all.map(pace => pace.cost).min() == cheapest
  expect paces == all.filter(pace => pace.cost <= cheapest + gap)
}
