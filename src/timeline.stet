// The time grid, and what happens to the battery between two of its ticks.
import ./calendar { Time }
import ./car { SolarWatts, Watts }
import ./race { Joules, Race }

// A stretch of time in which neither the sun nor the racing hours change. With a steady draw, the
// battery only rises or only falls in it, so it's enough to look at the level at its end.
pub data Period { start: Time, end: Time, solar: SolarWatts, is_open: Bool }

pub fn Period.net_watts(self, watts: Watts) -> Int {
  @solar - if @is_open { watts } else { 0 }
}

// Vector code reads a little way past both ends of the grid.
pub const margin = 64

// Ticks count racing seconds from the start, so the table has no cells for the nights.
pub type Timeline {
  pub readonly capacity: Joules,
  pub readonly reserve: Joules,
  times: List<i32>,  // the time of each tick, with the first and last repeated in the margins
  pub readonly periods: List<Period>,
}

pub fn Timeline.new(race: Race, last_tick: Size) -> Timeline {
  var periods = List<Period>(), start = race.start
  while start < race.deadline {
    (solar, sun_change) = race.forecast.at(start)
    end = min(min(sun_change, race.hours.next_change(start)), race.deadline)
    periods.push(Period { start, end, solar, is_open: race.hours.is_open(start) })
    start = end
  }

  times = List.filled_by(last_tick + 1 + 2 * margin, index => {
    tick = (index - margin).clamp(0, last_tick)
    i32(race.hours.after(race.start, tick * race.tick))
  })

  Timeline { capacity: race.capacity, reserve: race.reserve, times, periods }
}

pub fn Timeline.time(self, tick: Int) -> Int { @times[tick + margin] }

pub fn Timeline.times_from(self, tick: Int) -> [i32] { @times[tick + margin..] }

// The periods that end after `start` and begin before `end`.
pub fn Timeline.periods_between(self, start: Int, end: Int) -> [Period] {
  later = @periods[@periods.partition_point(period => period.end <= start)..]
  later[..later.partition_point(period => period.start < end)]
}

// The charge at tick `to`, after a steady draw since tick `from`. Returns none if it dips below the
// reserve on the way.
pub fn Timeline.carry(self, charge: Joules, watts: Watts, from: Size, to: Size) -> Joules? {
  (start, end) = (@time(from), @time(to))
  var level = charge
  for period in @periods_between(start, end) {
    seconds = min(end, period.end) - max(start, period.start)
    level = try settle(level + period.net_watts(watts) * seconds, @reserve, @capacity)
  }

  level
}

fn settle(level: Int, reserve: Joules, capacity: Joules) -> Joules? {
  if level < reserve { none } else { min(level, capacity) }
}
