// Follows a plan through every second. This defines what a plan does to the battery, and shares no
// battery arithmetic with the planner's table.
import ./calendar { Time }
import ./car { Watts }
import ./race { Leg, Joules, Race, Seconds, is_brisk, is_lawful }

pub data State { time: Time, charge: Joules }

// A leg that took this many racing seconds, and the state at its end.
pub data Row { seconds: Seconds, end: State }

pub table Problem | message: Str {
  too_fast        | "it breaks the speed limit"
  too_slow        | "it's below the minimum speed"
  stop_too_short  | "the stop is too short"
  off_grid        | "it doesn't last a whole number of ticks"
  below_reserve   | "the battery falls below the reserve"
  late            | "the deadline passes"
}

// The leg is counted from 0.
pub data Violation { leg: Size, problem: Problem }

// Takes the number of racing seconds for each leg.
pub fn replay(race: Race, plan: [Seconds]) -> List<Row> {
  require plan.size == race.legs.size
  claim if succeeds { follows(race, plan, result) }

  // Only a plan that breaks a rule is refused, and a plan has only one set of levels.
  claim every sound: List<Row> {
    if follows(race, plan, sound) { succeeds and result == sound }
  }

  var rows = List<Row>(), spell: Size = 0
  rows.reserve_exact(plan.size)
  for index, leg in race.legs {
    invariant rows.size == index

    // The rows so far follow the plan, and each carries on soundly from the one before it.
    invariant every i in 0..index {
      rows[i].seconds == plan[i]
        and is_sound_row(race, race.legs[i], state_before(race, rows, i), rows[i])
    }

    invariant every sound: List<Row> {
      if follows(race, plan, sound) {
        every i in 0..index { rows[i] == sound[i] }
      }
    }

    row = follow(
      race,
      leg,
      state_before(race, rows, index),
      plan[index],
      edit spell,
    ) catch problem {
      fail Violation { leg: index, problem }
    }

    rows.push(row)
  }

  rows
}

pub fn state_before(race: Race, rows: [Row], leg: Size) -> State {
  require leg <= rows.size

  if leg == 0 { State { time: race.start, charge: race.charge } } else { rows[leg - 1].end }
}

fn follow(race: Race, leg: Leg, start: State, seconds: Seconds, edit spell: Size) -> Row {
  require race.reserve <= start.charge <= race.capacity, race.forecast.have_ended(spell, start.time)
  claim if succeeds {
    result.seconds == seconds and is_sound_row(race, leg, start, result)
  }

  claim every row: Row {
    if row.seconds == seconds and is_sound_row(race, leg, start, row) { succeeds and result == row }
  }

  if seconds % race.tick != 0 { fail Problem.off_grid }
  if seconds < race.fewest_ticks(leg) * race.tick {
    fail if leg is :drive(_) { Problem.too_fast } else { Problem.stop_too_short }
  }

  if seconds > race.most_ticks(leg) * race.tick { fail Problem.too_slow }
  Row { seconds, end: run(race, race.watts(leg, seconds), start, seconds, edit spell) }
}

// While the sun and the racing hours stay the same, the battery only rises or only falls, so it's
// enough to look at the last second before each change.
fn run(race: Race, watts: Watts, start: State, seconds: Seconds, edit spell: Size) -> State {
  require race.reserve <= start.charge <= race.capacity, race.forecast.have_ended(spell, start.time)
  claim if succeeds { is_safe_run(race, watts, start, seconds, result) }
  claim every end: State {
    if is_safe_run(race, watts, start, seconds, end) { succeeds and result == end }
  }

  var time = start.time, charge = start.charge, left = seconds
  while left > 0 {
    invariant start.time <= time and race.hours.racing_seconds(start.time, time) == seconds - left
    invariant charge == level(race, watts, start, time) and is_safe_until(race, watts, start, time)
    invariant left > 0 or time == start.time or race.hours.is_open(time - 1)
    invariant race.reserve <= charge <= race.capacity

    prove every end: State {
      if is_safe_run(race, watts, start, seconds, end) { time < end.time }
    }

    if time >= race.deadline { fail Problem.late }
    (solar, sun_change) = race.forecast.next_at(time, edit spell)
    var steady = min(min(sun_change, race.hours.next_change(time)), race.deadline) - time
    var net: Int = solar
    if race.hours.is_open(time) {
      steady = min(steady, left)
      net -= watts
      left -= steady
    }

    next = charge + net * steady

    // While the net power is steady, the level follows a line until the battery is full.
    prove every later in time..=time + steady {
      level(race, watts, start, later) == min(charge + net * (later - time), race.capacity)
    }

    prove race.hours.racing_seconds(start.time, time + steady) == seconds - left
    prove every end: State {
      if is_safe_run(race, watts, start, seconds, end) { time + steady <= end.time }
    }

    if next < race.reserve { fail Problem.below_reserve }
    charge = min(next, race.capacity)
    time += steady
  }

  prove every end: State {
    if is_safe_run(race, watts, start, seconds, end) { end.time == time }
  } by {
    calendar.racing_seconds_grow(race.hours, end.time, time)
    calendar.racing_seconds_grow(race.hours, time, end.time)
  }

  State { time, charge }
}

pub spec fn follows(race: Race, plan: [Seconds], rows: [Row]) -> Bool {
  is_sound(race, rows)
    and plan.size == rows.size
    and every i in 0..plan.size { rows[i].seconds == plan[i] }
}

// There's a row for each leg, and each carries on from the one before it.
pub spec fn is_sound(race: Race, rows: [Row]) -> Bool {
  rows.size == race.legs.size and every i in 0..rows.size {
    is_sound_row(race, race.legs[i], state_before(race, rows, i), rows[i])
  }
}

pub spec fn is_sound_row(race: Race, leg: Leg, start: State, row: Row) -> Bool {
  is_lawful(leg, row.seconds)
    and is_brisk(race, leg, row.seconds)
    and row.seconds % race.tick == 0
    and is_safe_run(race, race.watts(leg, row.seconds), start, row.seconds, row.end)
}

// The run has the right length and the exact final charge, and no second of it is below the reserve
// or past the deadline. It ends with its last racing second, and not later in the night.
pub spec fn is_safe_run(race: Race, watts: Int, start: State, seconds: Int, end: State) -> Bool {
  start.time <= end.time
    and race.hours.racing_seconds(start.time, end.time) == seconds
    and (end.time == start.time or race.hours.is_open(end.time - 1))
    and end.charge == level(race, watts, start, end.time)
    and is_safe_until(race, watts, start, end.time)
}

pub spec fn is_safe_until(race: Race, watts: Int, start: State, end: Int) -> Bool {
  every time in start.time + 1..=end {
    level(race, watts, start, time) >= race.reserve and time <= race.deadline
  }
}

// The battery's level at a time. Each second adds the sun's power and, except at night, takes the
// car's. What doesn't fit in the battery is lost.
pub spec fn level(race: Race, watts: Int, start: State, time: Int) -> Int {
  decreases time

  if time <= start.time or time > calendar.max_time { return start.charge }
  drawn = if race.hours.is_open(time - 1) { watts } else { 0 }
  min(level(race, watts, start, time - 1) + race.forecast.at(time - 1).0 - drawn, race.capacity)
}

// This is why the table only needs the most charge for each time.
pub proof fn more_charge_never_hurts(
  race: Race,
  watts: Int,
  poorer: State,
  richer: State,
  time: Int,
) {
  require poorer.time == richer.time, poorer.charge <= richer.charge
  claim level(race, watts, poorer, time) <= level(race, watts, richer, time)
}
