// One row of the table: for each tick at which the car could end a leg, the most charge that it
// could have then. More charge is never worse, so that's all that the later legs need to know.
import ./kernel { Departures, Pace, unreachable }
import ./race { Action, Joules, Race }
import ./timeline { Timeline, margin }

// The ticks that a thread takes at a time. A cell depends only on the layer before, so the answer
// is the same however they're shared out.
const chunk_size = 1024

// The ticks from `first` up to, but not including, `end`.
pub data Window { first: Int, end: Int }

// It covers just the ticks from the first that can be reached to the last. They're somewhere in
// `cells`, whose first item is for the tick `origin`, with unreachable margins around them.
pub type Layer {
  pub readonly first: Size = 0,
  pub readonly end: Size = 0,
  origin: Int = 0,
  cells: List<i32> = [],
}

pub fn Layer.empty() -> Layer { Layer {} }

pub fn Layer.at_start(charge: Joules) -> Layer {
  var layer = Layer {}
  layer.cover(0, 1)
  layer.cells[margin] = i32(charge)
  layer
}

pub fn Layer.is_empty(self) -> Bool { @first == @end }

pub fn Layer.get(self, tick: Int) -> Joules? { Joules.of(try @cells.get(tick - @origin)) }

fn Layer.with_margins(self) -> Departures {
  origin = @first - margin
  Departures { origin, cells: @cells[origin - @origin..@end + margin - @origin] }
}

// Reuses the memory, and leaves the cells between the margins for the caller to fill.
fn Layer.cover(edit self, first: Size, end: Size) {
  (@first, @end, @origin) = (first, end, first - margin)
  size = end - first + 2 * margin
  @cells.truncate(size)
  @cells.grow_to(size, unreachable)
  @cells[..margin].fill(unreachable)
  @cells[size - margin..].fill(unreachable)
}

fn pace_of(race: Race, action: Action, ticks: Size) -> Pace {
  Pace { ticks, seconds: ticks * race.tick, watts: race.watts(action, ticks * race.tick) }
}

// The paces that take up to `most` ticks, fastest first. A stop has only its shortest, since
// staying longer is handled a tick at a time.
fn paces(race: Race, action: Action, most: Int) -> List<Pace> {
  fewest = race.fewest_ticks(action)
  slowest = if action is :stop(_) { fewest } else { race.most_ticks(action) }
  count = max(min(slowest, most) - fewest + 1, 0)
  List.filled_by(count, i => pace_of(race, action, fewest + i))
}

// The charge on ending the next leg at this tick and this pace.
fn Layer.arrive(self, timeline: Timeline, pace: Pace, tick: Size) -> Joules? {
  departure = tick - pace.ticks
  timeline.carry(try @get(departure), pace.watts, departure, tick)
}

// Becomes the layer that follows `before`. Its cells are exact within `wanted`, as long as `before`
// has every tick that leads there.
pub fn Layer.advance(
  edit self,
  before: Layer,
  race: Race,
  timeline: Timeline,
  action: Action,
  wanted: Window,
) {
  // A long stay grows out of a shorter one, so a stop can't skip its early ticks.
  earliest = before.first + race.fewest_ticks(action)
  first = if action is :stop(_) { earliest } else { max(earliest, wanted.first) }
  end = max(min(before.end + race.most_ticks(action), wanted.end), first)
  @cover(first, end)

  choices = paces(race, action, end - 1 - before.first)
  departures = before.with_margins()
  @cells[margin..margin + end - first].parallel_chunks(chunk_size, (at, edit chunk) => {
    kernel.fill(departures, timeline, choices, first + at, edit chunk)
  })

  if action is :stop(_) { @linger(timeline, pace_of(race, action, 1)) }
  @trim()
}

// Lets the car stay at a stop for as long as it likes.
fn Layer.linger(edit self, timeline: Timeline, one_tick: Pace) {
  for tick in @first + 1..@end {
    if @arrive(timeline, one_tick, tick) is some(charge) {
      @cells[tick - @origin] = max(@cells[tick - @origin], i32(charge))
    }
  }
}

fn Layer.trim(edit self) {
  while @first < @end and @get(@first) is none { @first += 1 }
  while @first < @end and @get(@end - 1) is none { @end -= 1 }
}

// Undoes `advance` for one of its cells, and returns the tick in this layer that it came from. If
// several would do, it's the latest.
pub fn Layer.departure(
  self,
  race: Race,
  timeline: Timeline,
  action: Action,
  arrival: Size,
  charge: Joules,
) -> Size {
  for ticks in race.fewest_ticks(action)..=min(race.most_ticks(action), arrival - @first) {
    if @arrive(timeline, pace_of(race, action, ticks), arrival) == charge { return arrival - ticks }
  }

  panic("every cell comes from one in the layer before")
}
