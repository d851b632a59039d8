// The proofs show that no cell is too low. These show that none is too high, which would make the
// program panic when it replays its plan.
import random
import ./model
import ./prices { Stretch }
import ./race { Race }
import ./samples
import ./sketch { whole }
import ./slack { endless }
import ./tables

// Fills a table, and compares each cell that it keeps with the most charge that the model has.
fn compare(race: Race, stretches: List<Stretch>, slack: Size) {
  course = tables.course_to_deadline(race, stretches) else return
  var current = Layer.at_start(course, slack), next = Layer.at_start(course, slack)
  var scout = Scout.new(), states: List<model.State> = [(race.start, race.charge)]
  for leg in race.legs {
    next.advance(current, course, edit scout)
    swap(edit current, edit next)
    states = model.states_after(race, leg, states, keep_all: false)
    for tick in current.first..current.end {
      if current.cost(course, tick) is none { continue }
      time = race.hours.after(race.start, tick * race.tick)
      expect states.has((time, current.charge(course, tick)))
    }
  }
}

test "at any prices, each cell that's kept has the model's charge" (seed: u64) {
  race = samples.random_race(seed, 6, 80)
  compare(race, samples.random_prices(seed, race), each(1, 300, 10_000, endless))
}

test "a kept cell has the model's charge where one joule fills or empties the battery" (seed: u64) {
  var rng = random.new(seed)
  for _ in 0..10 {
    race = samples.tiny_race(u64(rng.below(1 << 40)))
    price = rng.below(4)
    steady = Stretch { end: race.legs.size * whole, price, cruise: race.car.rough().cruise(price) }
    compare(race, [steady], rng.between(1, 40))
  }
}
