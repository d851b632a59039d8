// The speed card: writing one, and checking one by replaying it.
import unicode
import ./calendar { Time, format_time }
import ./input
import ./race { Leg, Race, Seconds }
import ./replay { Row, State }

pub data Mismatch { message: Text }

type Tenths = Decimal(1)
type Kilometers = Decimal(3)

const heading: List<Text> = [
  "leg", "km", "limit", "km/h", "seconds", "time", "Wh", "joules", "note",
]

const seconds_column = 4
const lines_before_legs = 2  // the heading and the start

pub fn render(race: Race, rows: [Row]) -> Text {
  require rows.size == race.legs.size

  start = replay.state_before(race, rows, 0)
  var lines: List<List<Text>> = [
    heading,
    line_of(["start", km(race.position), "-", "-", "-"], start, ""),
  ]
  for index, leg in race.legs {
    row = rows[index]
    var notes = night_notes(race, leg, replay.state_before(race, rows, index).time, row)
    if not leg.name.is_empty() { notes.insert(0, leg.name) }
    lines.push(line_of(leg_cells(leg, row.seconds), row.end, notes.join("; ")))
  }

  alignments = heading.map(name => if name is "leg" | "note" { unicode.Align.left } else { :right })
  unicode.format_table(lines, alignments) + "# {summary(race, rows)}\n"
}

pub fn summary(race: Race, rows: [Row]) -> Text {
  end = replay.state_before(race, rows, rows.size)
  "Finish at {format_time(end.time)} with {watt_hours(end.charge)} Wh."
}

fn leg_cells(leg: Leg, seconds: Seconds) -> List<Text> {
  match leg.action {
    :drive(segment) => {
      // It's rounded down, so that the speed on the card is within the limit too.
      speed = Tenths.units(segment.meters * 36 / seconds)
      ["drive", km(leg.end), "{segment.limit}", "{speed}", "{seconds}"]
    }
    :stop(_) => ["stop", km(leg.end), "-", "-", "{seconds}"]
  }
}

fn line_of(take cells: List<Text>, state: State, note: Str) -> List<Text> {
  cells.append([format_time(state.time), watt_hours(state.charge), "{state.charge}"])
  if not note.is_empty() { cells.push(note) }
  cells
}

// Says where the car spends each night that falls within a leg.
fn night_notes(race: Race, leg: Leg, start: Time, row: Row) -> List<Text> {
  var notes = List<Text>()
  for day_index in start / calendar.day..=row.end.time / calendar.day {
    morning = day_index * calendar.day + race.hours.open
    if not start < morning < row.end.time or race.hours.is_open(morning - 1) { continue }
    length = if leg.action is :drive(segment) { segment.meters } else { 0 }
    meters_left = length * race.hours.racing_seconds(morning, row.end.time) / row.seconds
    notes.push("parked at km {km(leg.end - meters_left)} until {format_time(morning)}")
  }

  notes
}

fn km(meters: Int) -> Text { "{Kilometers.units(meters)}" }

fn watt_hours(joules: Int) -> Text { "{Tenths.units(joules / 360)}" }

data Line { number: Size, words: List<Str> }

fn lines_of(card: Str) -> List<Line> {
  var lines = List<Line>()
  for index, text in card.lines() {
    words = input.words_of(text)
    if not words.is_empty() { lines.push(Line { number: index + 1, words }) }
  }

  lines
}

// Replays the card's seconds, and fails unless everything else on it comes out the same. Spacing
// and comments don't count.
pub fn check(race: Race, card: Str) -> List<Row> {
  claim if succeeds { replay.is_sound(race, result) }

  listed = lines_of(card)
  line_count = lines_before_legs + race.legs.size
  if listed.size != line_count {
    fail Mismatch { message: "this race needs {line_count} lines, and the card has {listed.size}" }
  }

  plan = listed[lines_before_legs..].map(line => seconds_of(line))
  rows = replay.replay(race, plan) catch violation {
    fail mismatch(listed[lines_before_legs + violation.leg], violation.problem.message)
  }

  replayed = render(race, rows)
  for index, line in lines_of(replayed) {
    if line.words != listed[index].words {
      fail mismatch(listed[index], "the replay gives: {line.words.join(" ")}")
    }
  }

  rows
}

fn seconds_of(line: Line) -> Seconds {
  number = line.words.get(seconds_column)?.parse_digits(10)
  if number is some(n) and Seconds.of(n) is some(seconds) { return seconds }
  fail mismatch(line, "expected a number of seconds in column {seconds_column + 1}")
}

fn mismatch(line: Line, why: Str) -> Mismatch { Mismatch { message: "line {line.number}: {why}" } }
