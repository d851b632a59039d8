// The planner as it was before it was tuned, but with no vectors, threads or saved layers. It fills
// the whole table, with a charge in each cell.
import ./race { Leg, Race }

// The seconds of each leg. Of the ways to reach a cell, it takes the one that sets out latest.
pub fn best_plan(race: Race) -> List<Int>? {
  size = race.hours.racing_seconds(race.start, race.deadline) / race.tick + 1
  var layers: List<List<Int?>> = [
    List.filled_by(size, tick => if tick == 0 { some(Int(race.charge)) } else { none }),
  ]
  for index, leg in race.legs { layers.push(layer_after(race, leg, layers[index])) }

  var tick = try layers[race.legs.size].find_where(cell => cell is not none), plan = List<Int>()
  for index, leg in reverse race.legs {
    var ticks: Int = race.fewest_ticks(leg)
    while arrive(race, leg, layers[index], ticks, tick) != layers[index + 1][tick] { ticks += 1 }

    plan.push(ticks * race.tick)
    tick -= ticks
  }

  plan.reversed()
}

fn layer_after(race: Race, leg: Leg, before: [Int?]) -> List<Int?> {
  fewest = race.fewest_ticks(leg)
  most = if leg is :stop(_) { fewest } else { race.most_ticks(leg) }
  var layer = List<Int?>()
  for tick in 0..before.size {
    var best = if leg is :stop(_) and tick > 0 { arrive(race, leg, layer, 1, tick) } else { none }

    for ticks in fewest..=min(most, tick) {
      if arrive(race, leg, before, ticks, tick) is some(charge) { best = max(best else 0, charge) }
    }

    layer.push(best)
  }

  layer
}

fn arrive(race: Race, leg: Leg, before: [Int?], ticks: Int, tick: Int) -> Int? {
  var level = try before[tick - ticks]
  watts = race.watts(leg, ticks * race.tick)
  var time = race.hours.after(race.start, (tick - ticks) * race.tick)
  end = race.hours.after(race.start, tick * race.tick)
  while time < end {
    (solar, sun_change) = race.forecast.at(time)
    until = min(min(sun_change, race.hours.next_change(time)), end)
    level += (solar - if race.hours.is_open(time) { watts } else { 0 }) * (until - time)
    if level < race.reserve { return none }
    (level, time) = (min(level, race.capacity), until)
  }

  level
}
