// One leg of any plan, in the table's terms. It's only for proofs: the claims on the table say what
// it does with every run, and `run_of` shows that each leg of a sound plan is one.
import ./band { Band, at_corner, band_rises, periods_are_ordered, supply }
import ./calendar { Time }
import ./car { Watts }
import ./race { Race, TickLength }
import ./replay { State, is_safe_run, is_safe_until, level }

// A steady draw for a number of ticks. `spent` is what has been spent when it sets out.
pub spec data Run { tick: TickLength, departure: Int, ticks: Size, watts: Watts, spent: Int }
  where departure >= 0

// Where a plan is between two legs.
pub spec data Waypoint { tick: Int, spent: Int }

pub spec fn Run.start(self) -> Waypoint { Waypoint { tick: @departure, spent: @spent } }

pub spec fn Run.end(self, band: Band) -> Waypoint {
  Waypoint { tick: @arrival(), spent: @last_spent(band) }
}

pub spec fn Run.arrival(self) -> Int { @departure + @ticks }
pub spec fn Run.from(self) -> Int { @departure * @tick }
pub spec fn Run.to(self) -> Int { (@departure + @ticks) * @tick }

// Each second adds the draw, and any sun that a full battery loses in it or in the night before it.
pub spec fn Run.spent_by(self, band: Band, second: Int) -> Int {
  decreases second

  if second <= @from() { return @spent }
  at_dawn = max(@spent_by(band, second - 1), band.dawn(second - 1) - band.room)
  max(at_dawn + @watts, band.ceiling(second) - band.room)
}

// It's never below the reserve, and it ends by the deadline.
pub spec fn Run.is_safe(self, band: Band) -> Bool {
  opaque

  @to() <= band.end
    and band.ceiling(@from()) - band.room <= @spent
    and every second in @from()..=@to() { @spent_by(band, second) <= band.ceiling(second) }
}

pub spec fn Run.first_cost(self, price: Int) -> Int { @spent + price * @from() }

pub spec fn Run.last_spent(self, band: Band) -> Int {
  opaque

  @spent_by(band, @to())
}

pub spec fn Run.last_cost(self, band: Band, price: Int) -> Int { @last_spent(band) + price * @to() }

// Whether it has this draw and these times, and sets out having spent at least this much.
pub spec fn Run.is_behind(self, spent: Int, watts: Int, from: Int, to: Int) -> Bool {
  @spent >= spent and @watts == watts and @from() == from and @to() == to
}

// Whether the battery is between the reserve and full.
pub spec fn is_in_band(band: Band, second: Int, spent: Int) -> Bool {
  0 <= second <= band.end and band.ceiling(second) - band.room <= spent <= band.ceiling(second)
}

pub proof fn keeps_drawing(band: Band, run: Run, early: Int, late: Int) {
  require run.from() <= early <= late

  spec drawn = run.watts * (late - early)
  claim run.spent_by(band, late) >= run.spent_by(band, early) + drawn
  claim if early < late {
    run.spent_by(band, late) >= band.dawn(early) - band.room + drawn
  }

  decreases late

  if early < late { keeps_drawing(band, run, early, late - 1) }
}

pub proof fn ends_in_band(band: Band, run: Run) {
  require run.is_safe(band)
  claim is_in_band(band, run.from(), run.spent) and is_in_band(band, run.to(), run.last_spent(band))
  claim run.last_spent(band) >= run.spent + run.watts * run.ticks * run.tick
  claim 0 <= band.ceiling(run.from()) <= band.ceiling(run.to()) <= 1 << 41

  keeps_drawing(band, run, run.from(), run.to())
  band_rises(band, run.from(), run.to())
}

// What it has spent when it's first in this period of the band.
pub spec fn Run.spent_in(self, band: Band, period: Int) -> Int {
  require 0 <= period < band.periods.size

  corner = band.periods[period]
  if corner.start < @from() { return @spent }
  max(@spent_by(band, corner.start), corner.most - band.room)
}

pub proof fn passes_corner(band: Band, run: Run, early: Int, late: Int) {
  require run.is_safe(band), 0 <= early <= late < band.periods.size
  require run.from() <= band.periods[late].start < run.to()

  spec seconds = band.periods[late].start - max(band.periods[early].start, run.from())
  claim run.spent_in(band, early) + run.watts * seconds <= run.spent_in(band, late)
  claim band.periods[late].most - band.room <= run.spent_in(band, late) <= band.periods[late].most

  periods_are_ordered(band, early, late)
  at_corner(band, late)
  if early > 0 { at_corner(band, early) }
  keeps_drawing(band, run, max(band.periods[early].start, run.from()), band.periods[late].start)
}

pub proof fn after_corner(band: Band, run: Run, period: Int) {
  require run.is_safe(band), 0 <= period < band.periods.size, band.periods[period].start < run.to()

  spec second = max(band.periods[period].start, run.from())
  claim run.spent_in(band, period) + run.watts * (run.to() - second) <= run.last_spent(band)

  if period > 0 { at_corner(band, period) }
  keeps_drawing(band, run, max(band.periods[period].start, run.from()), run.to())
}

// A run is its first ticks, and then the rest.
pub spec fn Run.until(self, ticks: Size) -> Run { Run { ..self, ticks } }

pub spec fn Run.after(self, band: Band, ticks: Size) -> Run {
  require ticks <= @ticks

  Run {
    ..self,
    departure: @departure + ticks,
    ticks: @ticks - ticks,
    spent: @until(ticks).last_spent(band),
  }
}

pub proof fn splits(band: Band, run: Run, ticks: Size) {
  require run.is_safe(band), ticks <= run.ticks

  spec (early, late) = (run.until(ticks), run.after(band, ticks))
  claim early.is_safe(band) and late.is_safe(band) and late.last_spent(band) == run.last_spent(band)

  prove every second in late.from()..=run.to() {
    late.spent_by(band, second) == run.spent_by(band, second)
  }
}

// The same draw for as long, but from another waypoint.
pub spec fn Run.moved_to(self, start: Waypoint) -> Run {
  Run { ..self, departure: max(start.tick, 0), spent: start.spent }
}

// Once the sun is gone, it's no worse to set out earlier, or with more charge.
pub proof fn moves_earlier(band: Band, run: Run, start: Waypoint) {
  require run.is_safe(band), start.tick <= run.departure, start.spent <= run.spent
  require band.is_dark_from(start.tick * run.tick),
    is_in_band(band, start.tick * run.tick, start.spent)

  spec moved = run.moved_to(start)
  claim moved.is_safe(band) and moved.last_spent(band) <= run.last_spent(band)

  prove every second in moved.from()..=moved.to() {
    moved.spent_by(band, second) <= band.ceiling(second)
  } by {
    keeps_ahead(band, run, moved, second - moved.from())
  }

  keeps_ahead(band, run, moved, run.ticks * run.tick)
}

proof fn keeps_ahead(band: Band, late: Run, early: Run, seconds: Int) {
  require band.is_dark_from(early.from()), early.from() <= late.from()
  require early.watts == late.watts,
    early.spent <= late.spent,
    0 <= seconds <= band.end - late.from()
  claim early.spent_by(band, early.from() + seconds) <= late.spent_by(band, late.from() + seconds)
  decreases seconds

  if seconds > 0 { keeps_ahead(band, late, early, seconds - 1) }
}

// Whether a state between two legs is at this second of the band, having spent this much.
pub spec fn is_at(race: Race, band: Band, state: State, second: Int, spent: Int) -> Bool {
  race.start <= state.time
    and race.second_at(state.time) == second
    and band.ceiling(second) == supply(race, state.time)
    and spent == supply(race, state.time) + race.reserve - state.charge
    and is_in_band(band, second, spent)
}

pub proof fn run_of(race: Race, band: Band, start: State, end: State, run: Run) {
  require band.describes(race), is_at(race, band, start, run.from(), run.spent)
  require is_safe_run(race, run.watts, start, run.ticks * run.tick, end)
  claim run.is_safe(band) and is_at(race, band, end, run.to(), run.last_spent(band))

  follows_level(race, band, start, run, end.time)
  unfold band.describes(race)
  if start.time < end.time {
    calendar.racing_seconds_grow(race.hours, end.time, race.deadline)
    calendar.one_more_second(race.hours, race.start, end.time - 1)
  }
}

proof fn follows_level(race: Race, band: Band, start: State, run: Run, time: Time) {
  require band.describes(race), is_at(race, band, start, run.from(), run.spent)
  require start.time <= time, is_safe_until(race, run.watts, start, time)

  spec second = race.second_at(time)
  claim run.from() <= second
  claim supply(race, time) + race.reserve - level(race, run.watts, start, time)
    == max(run.spent_by(band, second), supply(race, time) - band.room)
  claim every each in run.from()..=second { run.spent_by(band, each) <= band.ceiling(each) }

  decreases time

  if start.time < time {
    follows_level(race, band, start, run, time - 1)
    calendar.one_more_second(race.hours, race.start, time - 1)
  }
}
