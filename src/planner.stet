// Finds the earliest finish by dynamic programming. It fills the table a layer at a time, and then
// walks back from the finish to recover the plan.
import ./layer { Layer, Window }
import ./race { Joules, Leg, Race, Seconds }
import ./replay { Row }
import ./timeline { Timeline }

pub table NoPlan    | message: Str {
  too_little_time   | "even at the speed limits, the finish is after the deadline"
  too_little_energy | "every way to finish by the deadline takes the battery below the reserve"
}

// Of the plans that finish earliest, this returns one that has the most charge left.
pub fn plan(race: Race) -> List<Row> {
  // This holds because every plan is replayed before it's returned.
  claim if succeeds { replay.is_sound(race, result) }

  route = best_route(race)
  rows = replay.replay(race, route.map(step => step.seconds)) catch violation {
    panic("the plan is unsound at leg {violation.leg}: {violation.problem.message}")
  }

  for index, row in rows {
    if row.end.charge != route[index].charge {
      panic("the table and the replay differ at leg {index}")
    }
  }

  rows
}

// A leg's time, and the charge that the table has at its end.
data Step { seconds: Seconds, charge: Joules }

// A cell doesn't depend on later ticks, so a short table that reaches the finish has the same
// answer as a long one. Starting short means that a generous deadline costs nothing.
fn best_route(race: Race) -> List<Step> {
  available = race.hours.racing_seconds(race.start, race.deadline) / race.tick
  fastest = race.legs.sum(leg => race.fewest_ticks(leg.action))
  if fastest > available { fail NoPlan.too_little_time }

  var slack = fastest + 1
  loop {
    last_tick = min(fastest + slack, available)
    if search(race, last_tick) is some(route) { return route }
    if last_tick == available { fail NoPlan.too_little_energy }
    slack *= 2
  }
}

// The table would take gigabytes, so it's cut into spans of about √n legs, and only the layer that
// begins each span is saved. The walk back then works out one span at a time again.
fn search(race: Race, last_tick: Size) -> List<Step>? {
  timeline = Timeline.new(race, last_tick)
  windows = windows_toward(race, race.legs, Window { first: 0, end: last_tick + 1 })
  span = max(race.legs.size.isqrt(), 1)

  var saved = List<Layer>(), current = Layer.at_start(race.charge), next = Layer.empty()
  for index, leg in race.legs {
    if index % span == 0 { saved.push(current) }
    next.advance(current, race, timeline, leg.action, windows[index])
    if next.is_empty() { return none }
    swap(edit current, edit next)
  }

  var steps = List<Step>(), tick = current.first
  while saved.pop() is some(start) {
    first_leg = saved.size * span
    legs = race.legs[first_leg..].first_items(span)
    tick = walk_back(race, timeline, start, legs, tick, edit steps)
  }

  steps.reversed()
}

// Adds the steps of a span that ends at the tick `goal`, last first, and returns the tick at which
// it begins. Only the cells that could lead to `goal` are worked out, which is usually few of them.
fn walk_back(
  race: Race,
  timeline: Timeline,
  take start: Layer,
  legs: [Leg],
  goal: Size,
  edit steps: List<Step>,
) -> Size {
  windows = windows_toward(race, legs, Window { first: goal, end: goal + 1 })
  var layers: List<Layer> = [start]
  for index, leg in legs {
    var next = Layer.empty()
    next.advance(layers[index], race, timeline, leg.action, windows[index])
    layers.push(next)
  }

  var tick = goal
  for index, leg in reverse legs {
    charge =
      layers[index + 1].get(tick) else panic("the route only visits ticks that can be reached")
    departure = layers[index].departure(race, timeline, leg.action, tick, charge)
    steps.push(Step { seconds: (tick - departure) * race.tick, charge })
    tick = departure
  }

  tick
}

// For each leg, the ticks at its end from which the last leg could end within `goal`.
fn windows_toward(race: Race, legs: [Leg], goal: Window) -> List<Window> {
  var windows = List<Window>(), window = goal
  for leg in reverse legs {
    windows.push(window)
    window = Window {
      first: window.first - race.most_ticks(leg.action),
      end: window.end - race.fewest_ticks(leg.action),
    }
  }

  windows.reversed()
}
