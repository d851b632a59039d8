// One row of the table: for each tick at which the car could end a leg, the most charge that it
// could have then. More charge is never worse, so that's all that the later legs need to know.
import ./car { Watts }
import ./race { Action, Joules, Race }
import ./timeline { Timeline }

// The ticks from `first` up to, but not including, `end`.
pub data Window { first: Int, end: Int }

const unreachable: i32 = -1_000_000_000

// It covers just the ticks from the first that can be reached to the last.
pub type Layer { pub readonly first: Size = 0, cells: List<i32> = [] }

pub fn Layer.empty() -> Layer { Layer {} }

pub fn Layer.at_start(charge: Joules) -> Layer { Layer { cells: [i32(charge)] } }

pub fn Layer.end(self) -> Size { @first + @cells.size }

pub fn Layer.is_empty(self) -> Bool { @cells.is_empty() }

pub fn Layer.get(self, tick: Int) -> Joules? { Joules.of(try @cells.get(tick - @first)) }

// One way to do a leg.
data Pace { ticks: Size, watts: Watts }

// The paces that take up to `most` ticks, fastest first. A stop has only its shortest, since
// staying longer is handled a tick at a time.
fn paces(race: Race, action: Action, most: Int) -> List<Pace> {
  fewest = race.fewest_ticks(action)
  slowest = if action is :stop(_) { fewest } else { race.most_ticks(action) }
  count = max(min(slowest, most) - fewest + 1, 0)
  List.filled_by(count, i => Pace {
    ticks: fewest + i,
    watts: race.watts(action, (fewest + i) * race.tick),
  })
}

// The charge on ending the next leg at this tick and this pace.
fn Layer.arrive(self, timeline: Timeline, pace: Pace, tick: Size) -> Joules? {
  departure = tick - pace.ticks
  timeline.carry(try @get(departure), pace.watts, departure, tick)
}

// Becomes the layer that follows `before`. Its cells are exact within `wanted`, as long as `before`
// has every tick that leads there.
pub fn Layer.advance(
  edit self,
  before: Layer,
  race: Race,
  timeline: Timeline,
  action: Action,
  wanted: Window,
) {
  // A long stay grows out of a shorter one, so a stop can't skip its early ticks.
  earliest = before.first + race.fewest_ticks(action)
  @first = if action is :stop(_) { earliest } else { max(earliest, wanted.first) }
  end = min(before.end() + race.most_ticks(action), wanted.end)
  choices = paces(race, action, end - 1 - before.first)

  @cells.clear()
  for tick in @first..end {
    best = choices.filter_map(pace => before.arrive(timeline, pace, tick)).max()
    @cells.push(if best is some(charge) { i32(charge) } else { unreachable })
  }

  if action is :stop(_) { @linger(timeline, race.car.electronics) }
  @trim()
}

// Lets the car stay at a stop for as long as it likes.
fn Layer.linger(edit self, timeline: Timeline, watts: Watts) {
  for tick in @first + 1..@end() {
    if @arrive(timeline, Pace { ticks: 1, watts }, tick) is some(charge) {
      @cells[tick - @first] = max(@cells[tick - @first], i32(charge))
    }
  }
}

fn Layer.trim(edit self) {
  last = @cells.find_last_where(cell => cell != unreachable) else -1
  @cells.truncate(last + 1)
  skipped = @cells.find_where(cell => cell != unreachable) else 0
  @cells.remove_range(0, skipped)
  @first += skipped
}

// Undoes `advance` for one of its cells, and returns the tick in this layer that it came from. If
// several would do, it's the latest.
pub fn Layer.departure(
  self,
  race: Race,
  timeline: Timeline,
  action: Action,
  arrival: Size,
  charge: Joules,
) -> Size {
  choices = paces(race, action, arrival - @first)
  if action is :drive(_) {
    pace = choices.first_where(pace => @arrive(timeline, pace, arrival) == charge)
      else panic("every cell comes from one in the layer before")
    return arrival - pace.ticks
  }

  for tick in reverse @first..=arrival - choices[0].ticks {
    if @arrive(timeline, Pace { ticks: arrival - tick, watts: choices[0].watts }, arrival)
        == charge {
      return tick
    }
  }

  panic("every cell comes from one in the layer before")
}
