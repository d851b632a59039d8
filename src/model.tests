// A slow planner that follows README.md's words, a second at a time. All that it takes from the
// real code is the car's power, which car.tests checks.
import ./race { Leg, Race }

// A time and a charge.
pub type State = (Int, Int)

// With `keep_all` it follows every plan. Otherwise it keeps only the most charge for each time.
pub fn states_after(race: Race, leg: Leg, states: [State], keep_all: Bool) -> List<State> {
  var ends = Set<State>()
  for state in states { ends.extend(ways(race, leg, state)) }
  var sorted = ends.keys().sorted_by(((time, charge)) => (time, -charge))
  if not keep_all { sorted.dedup_by(state => state.0) }
  sorted
}

// The earliest finish, with the most charge for that time.
pub fn best_finish(race: Race, keep_all: Bool) -> State? {
  var states: List<State> = [(race.start, race.charge)]
  for leg in race.legs { states = states_after(race, leg, states, keep_all) }
  states.first()
}

fn ways(race: Race, leg: Leg, start: State) -> List<State> {
  var ends = List<State>(), seconds = 0
  match leg {
    :stop(required) => {
      var state = start
      loop {
        if seconds >= required { ends.push(state) }
        state = after(race, race.car.electronics, state, race.tick) else break
        seconds += race.tick
      }
    }
    :drive(segment) => {
      while segment.meters * 36 > segment.limit * 10 * seconds { seconds += race.tick }
      loop {
        watts = race.car.driving_watts(segment.meters, segment.grade, segment.headwind, seconds)
        if after(race, watts, start, seconds) is some(state) { ends.push(state) }
        seconds += race.tick
        if segment.meters * 36 < race.min_speed * 10 * seconds { break }
      }
    }
  }

  ends
}

fn after(race: Race, watts: Int, start: State, seconds: Int) -> State? {
  var time = start.0, charge = start.1, done = 0
  while done < seconds {
    for spell in race.forecast.spells {
      if spell.from <= time < spell.to { charge += spell.watts }
    }

    if race.hours.open <= time % 86_400 < race.hours.close {
      charge -= watts
      done += 1
    }

    charge = min(charge, race.capacity)
    time += 1
    if charge < race.reserve or time > race.deadline { return none }
  }

  (time, charge)
}
