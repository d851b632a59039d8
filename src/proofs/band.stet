// The band's shape, and why it's the race's.
part of band

// No race has this many joules of charge and sun.
pub const max_supply = 1 << 41

pub spec fn is_well_formed(periods: [Period], end: Int) -> Bool {
  periods.size >= 3
    and 0 <= end <= calendar.max_time
    and periods[periods.size - 2].start == end
    and periods[periods.size - 2].solar == 0
    and periods[periods.size - 1].start == i32.max_value()
    and is_chain(periods)
}

spec fn is_chain(periods: [Period]) -> Bool {
  periods.size >= 1
    and periods[0].start == -1
    and periods[0].solar == 0
    and every k in 1..periods.size { periods[k - 1].leads_to(periods[k].start, periods[k].most) }
}

// Whether the next period may start at this second and this height.
pub spec fn Period.leads_to(self, second: Int, most: Int) -> Bool {
  0 <= @most <= most <= max_supply
    and if @solar == night {
      second == @start
    } else {
      0 <= @solar <= car.max_solar_watts and @start < second and most == @height(second)
    }
}

pub spec fn Period.height(self, second: Int) -> Int { @most + @solar * (second - @start) }

// Whether this is the period that leads up to this second.
pub spec fn Band.is_in(self, period: Int, second: Int) -> Bool {
  0 <= period < @periods.size - 1 and @periods[period].start < second <= @periods[period + 1].start
}

pub spec fn Band.period_of(self, second: Int) -> Int {
  opaque

  claim 0 <= result < @periods.size - 1
  claim if 0 <= second <= i32.max_value() { @is_in(result, second) }

  max((@periods.find_where(period => period.start >= second) else 0) - 1, 0)
}

pub proof fn periods_are_ordered(band: Band, early: Int, late: Int) {
  require 0 <= early <= late < band.periods.size
  claim band.periods[early].start <= band.periods[late].start
  claim 0 <= band.periods[early].most <= band.periods[late].most <= max_supply
  decreases late

  if early < late { periods_are_ordered(band, early, late - 1) }
}

pub proof fn in_period(band: Band, period: Int, second: Int) {
  require band.is_in(period, second)

  spec found = band.periods[period]
  claim band.period_of(second) == period and 0 <= found.solar <= car.max_solar_watts
  claim band.ceiling(second) == found.height(second)
  claim band.dawn(second - 1) == found.height(second - 1)
  claim 0 <= found.most <= band.dawn(second - 1) <= band.ceiling(second)
  claim band.ceiling(second) <= band.periods[period + 1].most <= max_supply

  other = band.period_of(second)
  if other < period { periods_are_ordered(band, other + 1, period) }
}

pub proof fn band_rises(band: Band, early: Int, late: Int) {
  require 0 <= early <= late < i32.max_value()
  claim 0 <= band.ceiling(early) <= band.dawn(early) <= band.dawn(late) <= max_supply
  claim band.ceiling(early) <= band.ceiling(late)
  claim if early < late { band.dawn(early) <= band.ceiling(late) }
  decreases late

  (before, after) = (band.period_of(late), band.period_of(late + 1))
  if before < after { periods_are_ordered(band, before + 1, after) }
  if early < late { band_rises(band, early, late - 1) }
}

// Where a period starts before and after any night that's there.
pub proof fn at_corner(band: Band, period: Int) {
  require 1 <= period < band.periods.size - 1

  spec corner = band.periods[period]
  claim 0 <= corner.start <= band.end
  claim band.ceiling(corner.start) <= corner.most <= band.dawn(corner.start)

  second = band.periods[period].start
  periods_are_ordered(band, 1, period)
  periods_are_ordered(band, period, band.periods.size - 2)
  (before, after) = (band.period_of(second), band.period_of(second + 1))
  in_period(band, before, second)

  if after < period { periods_are_ordered(band, after + 1, period) }
}

proof fn stays_at_top(band: Band, period: Int) {
  spec top = band.periods[band.periods.size - 1].most

  require 0 <= period < band.periods.size, band.periods[period].most >= top

  claim band.is_dark_from(max(band.periods[period].start, 0) + 1)

  prove every second in max(band.periods[period].start, 0) + 1..=band.end + 1 {
    band.dawn(second - 1) == top and band.ceiling(second) == top
  } by {
    found = band.period_of(second)
    in_period(band, found, second)
    if found < period { periods_are_ordered(band, found + 1, period) }
    periods_are_ordered(band, period, found)
  }
}

// The charge above the reserve at the start, and all the sun since then.
pub spec fn supply(race: Race, time: Int) -> Int {
  decreases time

  if time <= race.start or time > calendar.max_time { return race.charge - race.reserve }
  supply(race, time - 1) + race.forecast.at(time - 1).0
}

proof fn steady_supply(race: Race, from: Time, to: Time, watts: Int) {
  require race.start <= from <= to, every time in from..to { race.forecast.at(time).0 == watts }
  claim supply(race, to) == supply(race, from) + watts * (to - from)
  decreases to

  if from < to { steady_supply(race, from, to - 1, watts) }
}

// If this time begins a racing second of this period, the period has its supply and its sun.
spec fn agrees(race: Race, periods: [Period], period: Int, time: Time) -> Bool {
  require 0 <= period < periods.size

  second = race.second_at(time)
  is_inside = periods[period].start <= second
    and (period == periods.size - 1 or second < periods[period + 1].start)
  if race.hours.is_open(time) and is_inside {
    periods[period].height(second) == supply(race, time)
      and periods[period].solar == race.forecast.at(time).0
  } else {
    true
  }
}

spec fn agrees_until(race: Race, periods: [Period], until: Time) -> Bool {
  opaque

  every time in race.start..until {
    every period in 0..periods.size { agrees(race, periods, period, time) }
  }
}

proof fn agrees_after_push(race: Race, periods: [Period], time: Time, next: Period) {
  require agrees_until(race, periods, time), next.start >= race.second_at(time)
  claim agrees_until(race, periods + [next], time)
}

proof fn agrees_for_longer(race: Race, periods: [Period], time: Time, until: Time) {
  require race.start <= time < until <= race.hours.next_change(time), periods.size >= 1
  require agrees_until(race, periods, time)
  require every period in periods { period.start <= race.second_at(time) }

  spec last = periods[periods.size - 1]

  require if race.hours.is_open(time) {
    last.height(race.second_at(time)) == supply(race, time)
      and every later in time..until { race.forecast.at(later).0 == last.solar }
  }

  claim agrees_until(race, periods, until)
}

proof fn agreeing_band(race: Race, band: Band) {
  require agrees_until(race, band.periods, race.deadline), band.room == race.capacity - race.reserve
  require band.end == race.second_at(race.deadline)
  require band.periods[0].most == race.charge - race.reserve
  claim band.describes(race)

  prove every time in race.start..race.deadline { band.has_second(race, time) }
}

pub spec fn Band.has_crossing(self, price: Size, cost: Int, crossing: Crossing) -> Bool {
  opaque

  any below in 0..=@periods.size { @crosses_at(below, price, cost, crossing) }
}

pub spec fn Band.crosses_at(self, below: Int, price: Size, cost: Int, crossing: Crossing) -> Bool {
  require 0 <= below <= @periods.size

  if below < @periods.size and @periods[below].most + price * @periods[below].start < cost {
    return false
  }

  if below == 0 { return crossing == Crossing { start: -1 } }
  Period { start, solar, most } = @periods[below - 1]
  if most + price * start >= cost { return false }
  if below >= @periods.size - 1 { return crossing == Crossing { start: @end } }
  if solar == night { return crossing == Crossing { start } }
  crossing.start == start
    and crossing.rise == cost - most - price * start
    and crossing.rate == price + solar
}
