import ./model
import ./samples
import ./tables

fn cost_of(course: Course, price: Size, state: model.State) -> Int {
  second = course.race.hours.racing_seconds(course.race.start, state.0)
  course.band.most(second) + course.race.reserve - state.1 + price * second
}

test "at any prices, a state that's left out leads to none that's kept" (seed: u64) {
  race = samples.random_race(seed, 4, 80)
  course = tables.course(race, samples.random_prices(seed, race), spare_ticks: 100)
  var bound = Bound.at_start(course, each(1, 300, 10_000))
  var paces = List<Pace>()
  var scout = Scout.new()
  var states: List<model.State> = [(race.start, race.charge)]
  for index, leg in race.legs {
    next = bound.after(course, index, edit scout, edit paces)
    for state in states {
      is_kept = cost_of(course, bound.price, state) < bound.limit
      for end in model.states_after(race, leg, [state], keep_all: true) {
        ticks = race.hours.racing_seconds(state.0, end.0) / race.tick
        is_tried = paces.any(pace => pace.ticks == ticks or leg is :stop(_))
        expect cost_of(course, next.price, end)
          >= if is_kept and is_tried { next.least } else { next.limit }
      }
    }

    (bound, states) = (next, model.states_after(race, leg, states, keep_all: false))
  }
}
