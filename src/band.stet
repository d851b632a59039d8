// How much energy the car can have spent by each racing second.
//
// `spent` counts all that the car has drawn since the start, and any sun that a full battery lost.
// If it has spent the `most` that it can, the battery is at the reserve, and if it has spent `room`
// less, the battery is full. So a plan is a path that stays inside a band, which rises with the
// sun. Away from the band's edges, what a leg spends doesn't depend on when it's driven.
import ./calendar { Time }
import ./car { Watts }
import ./race { Joules, Race }
import ./run { Run }

part proofs/band

// A stretch of racing seconds with a steady sun, which lasts until the next period starts. A night
// is a period of no length, in which the band jumps. It belongs to whatever comes after it.
pub data Period { start: i32, solar: i32, most: Int }

// The `solar` of a night, which outshines any draw.
const night = i32.max_value()

pub fn Period.most_at(self, second: Int) -> Int { @most + Int(@solar) * (second - @start) }

pub type Band {
  pub readonly room: Joules,  // between the reserve and a full battery
  pub readonly end: Size,     // the deadline, in racing seconds
  // The first period is before the start. The last two are the dark after the deadline, and its
  // end.
  pub readonly periods: List<Period>,
}
  claim is_well_formed(@periods, @end)

// The most that can have been spent by this second.
pub spec fn Band.ceiling(self, second: Int) -> Int {
  opaque

  @periods[@period_of(second)].height(second)
}

// The same, once any night that follows it is over.
pub spec fn Band.dawn(self, second: Int) -> Int {
  opaque

  @periods[@period_of(second + 1)].height(second)
}

// Whether there's no more sun from this second on, by day or by night.
pub spec fn Band.is_dark_from(self, first: Int) -> Bool {
  top = @periods[@periods.size - 1].most
  every second in first..=@end { @ceiling(second) == top and @dawn(second) == top }
}

pub spec fn Band.describes(self, race: Race) -> Bool {
  opaque

  @room == race.capacity - race.reserve
    and @end == race.second_at(race.deadline)
    and @ceiling(0) == supply(race, race.start)
    and every time in race.start..race.deadline { @has_second(race, time) }
}

// If a racing second begins at this time, the band has the race's supply at both of its ends.
pub spec fn Band.has_second(self, race: Race, time: Time) -> Bool {
  second = race.second_at(time)
  not race.hours.is_open(time)
    or (@dawn(second) == supply(race, time) and @ceiling(second + 1) == supply(race, time + 1))
}

pub fn Band.new(race: Race) -> Band {
  claim result.describes(race)

  var most: Int = race.charge - race.reserve, second = 0, time = race.start, spell: Size = 0
  var periods: List<Period> = [Period { start: -1, solar: 0, most }]
  periods.reserve(race.forecast.spells.size)
  while time < race.deadline {
    invariant race.start <= time <= race.deadline and second == race.second_at(time)
    invariant 0 <= second <= time and most == supply(race, time)
    invariant most <= race.charge + car.max_solar_watts * time
    invariant is_chain(periods) and periods[periods.size - 1].leads_to(second, most)

    (watts, sun_change) = race.forecast.next_at(time, edit spell)
    until = min(min(sun_change, race.hours.next_change(time)), race.deadline)
    is_open = race.hours.is_open(time)
    solar = if is_open { i32(watts) } else { night }
    if solar != periods[periods.size - 1].solar {
      periods.push(Period { start: i32(second), solar, most })
    }

    proof {
      agrees_for_longer(race, periods, time, until)
      steady_supply(race, time, until, watts)
    }

    most += watts * (until - time)
    if is_open { second += until - time }
    time = until
  }

  proof agrees_after_push(race, periods, time, Period { start: i32(second), solar: 0, most })
  periods.push(Period { start: i32(second), solar: 0, most })
  periods.push(Period { start: i32.max_value(), solar: 0, most })
  band = Band { room: race.capacity - race.reserve, end: second, periods }
  proof agreeing_band(race, band)
  band
}

// The period that leads up to this second.
pub fn Band.find(self, second: Int) -> Size {
  claim if second <= i32.max_value() { @is_in(result, second) }

  @periods.partition_point(period => period.start < second) - 1
}

// The same, by walking from a period that's close to it.
pub inline fn Band.find_near(self, second: Int, near: Size) -> Size {
  claim @is_in(result, second)

  var at = near
  while @periods[at].start >= second { at -= 1 }
  while @periods[at + 1].start < second { at += 1 }
  at
}

pub fn Band.most(self, second: Int) -> Int {
  claim if second <= i32.max_value() { result == @ceiling(second) }

  period = @find(second)
  proof if second <= i32.max_value() { in_period(self, period, second) }
  @periods[period].most_at(second)
}

// The racing second at which the band stops rising, or 0 if it never rises.
pub fn Band.last_sun(self) -> Size {
  claim @is_dark_from(result + 1)

  top = @periods[@periods.size - 1].most
  period = @periods.partition_point(each => each.most < top)
  proof stays_at_top(self, period)
  max(Int(@periods[period].start), 0)
}

// The moment that's `rise / rate` seconds after `start`.
pub data Crossing { start: Int, rise: Int = 0, rate: Int = 1 }

// The first whole second that has reached the cost. A crossing with no rise is in a night, so it's
// just after its start.
pub fn Crossing.next_second(self) -> Size { @start + max(@rise.ceil_div(@rate), 1) }

// When `most + price * second` reaches `cost`, or just after the deadline if it doesn't.
pub fn Band.crossing(self, price: Size, cost: Int) -> Crossing {
  claim @has_crossing(price, cost, result)

  below = @periods.partition_point(period => period.most + price * period.start < cost)
  crossing = @crossing_after(below, price, cost)
  crossing
}

// `below` counts the periods that start at a lower cost.
inline fn Band.crossing_after(self, below: Size, price: Size, cost: Int) -> Crossing {
  if below == 0 { return Crossing { start: -1 } }
  if below >= @periods.size - 1 { return Crossing { start: @end } }

  Period { start, solar, most } = @periods[below - 1]
  if solar == night { return Crossing { start } }
  Crossing { start, rise: cost - most - price * start, rate: price + solar }
}

// What's spent by the second `to`, after a steady draw since `from`. Returns none if the battery
// dips below the reserve. It only rises or only falls within a period, so their ends are enough.
// `near` is a period to start looking from, and is left at the last one.
pub inline fn Band.carry(
  self,
  spent: Int,
  watts: Watts,
  from: Size,
  to: Size,
  edit near: Size,
) -> Int? {
  require from <= to <= i32.max_value()

  // No run that has spent as much by `from` does better.
  claim every rival: Run {
    if rival.is_safe(self) and rival.is_behind(spent, watts, from, to) {
      result is some(total) and total <= rival.last_spent(self)
    }
  }

  claim if result is some(total) {
    @is_in(near, to) and total >= @periods[near].height(to) - @room
  }

  var total = spent, second: Int = from
  near = @find_near(from, near)
  while @periods[near + 1].start < to {
    invariant second == max(from, @periods[near].start) and second <= @periods[near + 1].start
    invariant every rival: Run {
      if rival.is_safe(self) and rival.is_behind(spent, watts, from, to) {
        total <= rival.spent_in(self, near)
      }
    }

    prove every rival: Run {
      if rival.is_safe(self) and rival.is_behind(spent, watts, from, to) {
        max(total + watts * (@periods[near + 1].start - second), @periods[near + 1].most - @room)
          <= rival.spent_in(self, near + 1)
          <= @periods[near + 1].most
      }
    } by {
      run.passes_corner(self, rival, near, near + 1)
    }

    near += 1
    period = @periods[near]
    total = try @settle(total + watts * (period.start - second), period.most)
    second = period.start
  }

  prove every rival: Run {
    if rival.is_safe(self) and rival.is_behind(spent, watts, from, to) {
      total + watts * (to - second) <= rival.last_spent(self)
        and run.is_in_band(self, to, rival.last_spent(self))
    }
  } by {
    run.after_corner(self, rival, near)
  }

  proof in_period(self, near, to)
  @settle(total + watts * (to - second), @periods[near].most_at(to))
}

inline fn Band.settle(self, spent: Int, most: Int) -> Int? {
  if spent > most { none } else { max(spent, most - @room) }
}
