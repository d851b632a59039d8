// A race: the car, the road ahead, the forecast, and the rules that a plan has to keep.
import ./calendar { Hours, Time }
import ./car { Car, Grade, Headwind, Meters, SolarWatts, Speed, Watts }

pub const max_joules = 200_000 * 3600  // Twice this has to fit in the table's 32-bit cells.

pub type Joules = Int where 0 <= it <= max_joules
pub type TickLength = Int where 1 <= it <= 3600  // seconds
pub type Seconds = Int where 0 <= it <= 1 << 26

// A race has thousands of segments and spells, so their fields are narrow.
pub data Segment {
  meters: u32 where 1 <= it <= car.max_meters,
  grade: i16 where -5000 <= it <= 5000,
  limit: u16 where 1 <= it <= car.max_speed,
  headwind: i16 where -car.max_wind <= it <= car.max_wind,
}

pub inline fn Segment.new(
  meters: Meters,
  grade: Grade,
  limit: Speed,
  headwind: Headwind = 0,
) -> Segment {
  Segment { meters: u32(meters), grade: i16(grade), limit: u16(limit), headwind: i16(headwind) }
}

type ShortTime = u32 where it <= calendar.max_time

// A stop lasts for at least its number of seconds.
pub type Leg = drive(Segment) | stop(ShortTime)

pub fn Leg.meters(self) -> Size {
  if self is :drive(segment) { segment.meters } else { 0 }
}

// The meter at which a leg begins, if the first begins at `start`.
pub spec fn place_of(legs: [Leg], start: Int, index: Int) -> Int {
  require 0 <= index <= legs.size

  start + legs[..index].sum(leg => leg.meters())
}

// The leg is counted from 0.
pub data Name { leg: Size, text: Text }

// A stretch of time in which the panels give a steady power.
pub data Spell { from: ShortTime, to: ShortTime, watts: u32 where it <= car.max_solar_watts }
  where from < to

pub inline fn Spell.new(from: Time, to: Time, watts: SolarWatts) -> Spell {
  require from < to

  Spell { from: u32(from), to: u32(to), watts: u32(watts) }
}

// The spells are in order and don't overlap. It's dark between them.
pub data Forecast { spells: List<Spell> }
  where every i in 1..spells.size { spells[i - 1].to <= spells[i].from }

pub data Race {
  car: Car,
  capacity: Joules,
  reserve: Joules,
  charge: Joules,  // at the start
  start: Time,
  deadline: Time,
  hours: Hours,
  tick: TickLength,  // Every leg lasts a whole number of ticks.
  min_speed: Speed,
  position: Size = 0,  // where the first leg begins, in meters along the road
  legs: List<Leg>,
  names: List<Name> = [],  // in order
  forecast: Forecast,
  has_wind: Bool = false,  // whether any was forecast, even if every segment is calm
} where reserve <= charge <= capacity, start <= deadline

// Returns the solar power at this time, and the next time at which it may change.
pub fn Forecast.at(self, time: Time) -> (SolarWatts, Time) {
  claim every spell in @spells {
    if spell.from <= time < spell.to { result.0 == spell.watts }
  }

  claim result.0 == 0 or any spell in @spells { spell.from <= time < spell.to }

  next = @spells.partition_point(spell => spell.to <= time)
  spell = @spells.get(next) else return (0, calendar.max_time)
  if spell.from <= time { (spell.watts, spell.to) } else { (0, spell.from) }
}

// Whether this many spells are over by this time.
pub fn Forecast.have_ended(self, count: Size, time: Time) -> Bool {
  count == 0 or (count <= @spells.size and @spells[count - 1].to <= time)
}

// Like `at`, for a caller that goes forward in time. `next` counts spells that have ended.
pub inline fn Forecast.next_at(self, time: Time, edit next: Size) -> (SolarWatts, Time) {
  require @have_ended(next, time)
  claim @have_ended(next, time) and (result.1 > time or time == calendar.max_time)
  claim every later in time..result.1 { @at(later).0 == result.0 }

  while next < @spells.size and @spells[next].to <= time { next += 1 }

  spell = @spells.get(next) else return (0, calendar.max_time)
  if spell.from <= time { (spell.watts, spell.to) } else { (0, spell.from) }
}

// The racing seconds since the start.
pub spec fn Race.second_at(self, time: Time) -> Int { @hours.racing_seconds(@start, time) }

// Whether a leg that takes this long keeps to its speed limit, or serves its whole stop.
pub spec fn is_lawful(leg: Leg, seconds: Int) -> Bool {
  match leg {
    :drive(segment) => segment.meters * 3600 <= segment.limit * 1000 * seconds
    :stop(required) => seconds >= required
  }
}

// Whether a leg that takes this long keeps up the minimum speed. That gives way where a tick less
// would break the limit.
pub spec fn is_brisk(race: Race, leg: Leg, seconds: Int) -> Bool {
  match leg {
    :drive(segment) => segment.meters * 3600 >= race.min_speed * 1000 * seconds
      or not is_lawful(leg, seconds - race.tick)
    :stop(_) => true
  }
}

// A km/h is 5/18 of a meter a second.
pub inline fn Race.fewest_ticks(self, leg: Leg) -> Seconds {
  // It's lawful, and nothing faster on the grid is.
  claim is_lawful(leg, result * @tick) and not is_lawful(leg, (result - 1) * @tick)

  match leg {
    :drive(segment) => (Int(segment.meters) * 18).ceil_div(Int(segment.limit) * 5 * @tick)
    :stop(required) => Int(required).ceil_div(@tick)
  }
}

// The minimum speed gives way where the limit or the grid leaves no lawful speed above it.
pub inline fn Race.most_ticks(self, leg: Leg) -> Seconds {
  claim is_brisk(self, leg, result * @tick)
  claim leg is :stop(_) or not is_brisk(self, leg, (result + 1) * @tick)

  match leg {
    :drive(segment) => max(Int(segment.meters) * 18 / (@min_speed * 5 * @tick), @fewest_ticks(leg))
    :stop(_) => calendar.max_time
  }
}

// The ticks that this many legs take at the speed limits.
pub spec fn Race.fastest(self, legs: Int) -> Int {
  @legs[..max(min(legs, @legs.size), 0)].sum(leg => @fewest_ticks(leg))
}

// The same, for the code to call.
pub inline fn Race.ticks_at_limits(self, legs: Size) -> Int {
  claim result == @fastest(legs)

  @legs[..legs].sum(leg => @fewest_ticks(leg))
}

// The longest that a leg can take without staying on at a stop.
pub inline fn Race.most_ticks_without_waiting(self, leg: Leg) -> Seconds {
  if leg is :stop(_) { @fewest_ticks(leg) } else { @most_ticks(leg) }
}

// The ticks that this many legs take at the minimum speed, without waiting.
pub spec fn Race.slowest(self, legs: Int) -> Int {
  @legs[..max(min(legs, @legs.size), 0)].sum(leg => @most_ticks_without_waiting(leg))
}

// The power that a leg draws in each of its racing seconds.
pub fn Race.watts(self, leg: Leg, seconds: Seconds) -> Watts {
  require leg.meters() * 3600 <= car.max_speed * 1000 * seconds
  claim never panics

  match leg {
    :drive(segment) => @car.driving_watts(segment.meters, segment.grade, segment.headwind, seconds)
    :stop(_) => @car.electronics
  }
}
