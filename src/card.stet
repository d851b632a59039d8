// The speed card: writing one, and checking one by replaying it.
import unicode
import ./calendar { Time, format_time }
import ./digits
import ./input
import ./race { Leg, Race, Seconds, Segment }
import ./replay { Row, State }

pub data Mismatch { message: Text }

type Tenths = Decimal(1)
type Kilometers = Decimal(3)

// The columns between the kind of leg and the note.
table Column | title: Str {
  km         | "km"
  limit      | "limit"
  speed      | "km/h"
  seconds    | "seconds"
  time       | "time"
  watt_hours | "Wh"
  joules     | "joules"
}

const column_count = 7
type Ends = [Int; column_count]

// These count a line's words from 0.
const seconds_column = 4
const joules_column = 7
const lines_before_legs = 2  // the heading and the start

// The card is handed over in pieces of about this many bytes.
const piece_size = 32 * 1024

// Puts each number straight into its column. card.tests has a plain version.
pub fn write<E>(race: Race, rows: [Row], add: fn([u8]) fails E) {
  require rows.size == race.legs.size

  ends = column_ends(race, rows)
  var text = List<u8>(), before = replay.state_before(race, rows, 0)
  text.extend("leg")
  for column in Column.all {
    text.extend(column.title.pad_start(ends[Int(column)] - text.size))
  }

  text.extend("  note\n")
  add_numbers(edit text, ends, none, race.position, Row { seconds: 0, end: before })
  text.push('\n')

  var position = race.position, names = race.names[..]
  for index, leg in race.legs {
    if text.size >= piece_size {
      add(text)
      text.clear()
    }

    row = rows[index]
    position += leg.meters()
    add_numbers(edit text, ends, leg, position, row)
    if names.first() is some(name) and name.leg == index {
      text.extend(last_cell([name.text] + night_notes(race, leg, position, before.time, row)))
      names = names[1..]
    } else if row.end.time - before.time > row.seconds {
      text.extend(last_cell(night_notes(race, leg, position, before.time, row)))
    } else {
      text.push('\n')
    }

    before = row.end
  }

  text.extend("# {summary(race, rows)}\n")
  add(text)
}

pub fn render(race: Race, rows: [Row]) -> Text {
  var text = List<u8>()
  write(race, rows, piece => text.extend(piece))
  text.into_text() else panic("a card is made of whole characters")
}

// Where each column ends in a line. Its widest cell is its title or its largest number.
fn column_ends(race: Race, rows: [Row]) -> Ends {
  var position = race.position, limit = 0, speed = 0, seconds = 0, charge = race.charge
  for index, leg in race.legs {
    row = rows[index]
    (position, seconds) = (position + leg.meters(), max(seconds, row.seconds))
    charge = max(charge, row.end.charge)
    if leg is :drive(segment) {
      (limit, speed) = (max(limit, segment.limit), max(speed, speed_of(segment, row.seconds)))
    }
  }

  finish = replay.state_before(race, rows, rows.size).time
  var ends = [0; column_count], end = "start".size
  for column in Column.all {
    widest = match column {
      :km => km(position)
      :limit => "{limit}"
      :speed => "{Tenths.units(speed)}"
      :seconds => "{seconds}"
      :time => format_time(finish)
      :watt_hours => watt_hours(charge)
      :joules => "{charge}"
    }

    end += 2 + max(widest.size, column.title.size)
    ends[Int(column)] = end
  }

  ends
}

// In tenths of a km/h. It's rounded down, so that the speed on the card is within the limit too.
inline fn speed_of(segment: Segment, seconds: Seconds) -> Size {
  Int(segment.meters) * 36 / seconds
}

// Adds a line as far as its note. The start's line has no leg.
fn add_numbers(edit text: List<u8>, ends: Ends, leg: Leg?, position: Size, row: Row) {
  start = text.size
  text.grow_by(ends[Int(Column.joules)], ' ')
  edit line = text[start..]

  // A number blanks a few bytes to its left, so they go in from right to left.
  digits.put(edit line, ends[Int(Column.joules)], row.end.charge)
  digits.put_tenths(edit line, ends[Int(Column.watt_hours)], row.end.charge / 360)
  digits.put_time(edit line, ends[Int(Column.time)], row.end.time)
  if leg is none {
    line[ends[Int(Column.seconds)] - 1] = '-'
  } else {
    digits.put(edit line, ends[Int(Column.seconds)], row.seconds)
  }

  if leg is some(:drive(segment)) {
    digits.put_tenths(edit line, ends[Int(Column.speed)], speed_of(segment, row.seconds))
    digits.put(edit line, ends[Int(Column.limit)], segment.limit)
  } else {
    line[ends[Int(Column.speed)] - 1] = '-'
    line[ends[Int(Column.limit)] - 1] = '-'
  }

  digits.put_thousandths(edit line, ends[Int(Column.km)], position)
  match leg {
    none => line[..5].copy_from("start")
    some(:drive(_)) => line[..5].copy_from("drive")
    some(:stop(_)) => line[..4].copy_from("stop")
  }
}

// The rest of a line that may have a note. `format_table` makes a name safe to print.
fn last_cell(notes: [Text]) -> Text {
  if notes.is_empty() { "\n" } else { unicode.format_table([["-", notes.join("; ")]], [])[1..] }
}

pub fn summary(race: Race, rows: [Row]) -> Text {
  end = replay.state_before(race, rows, rows.size)
  "Finish at {format_time(end.time)} with {watt_hours(end.charge)} Wh."
}

// Says where the car spends each night that falls within a leg, which ends at the meter `end`.
fn night_notes(race: Race, leg: Leg, end: Size, start: Time, row: Row) -> List<Text> {
  var notes = List<Text>()
  for day_index in start / calendar.day..=row.end.time / calendar.day {
    morning = day_index * calendar.day + race.hours.open
    if not start < morning < row.end.time or race.hours.is_open(morning - 1) { continue }
    meters_left = leg.meters() * race.hours.racing_seconds(morning, row.end.time) / row.seconds
    notes.push("parked at km {km(end - meters_left)} until {format_time(morning)}")
  }

  notes
}

fn km(meters: Int) -> Text { "{Kilometers.units(meters)}" }

fn watt_hours(joules: Int) -> Text { "{Tenths.units(joules / 360)}" }

data Line { number: Size, words: List<Str> }

fn lines_of(card: Str) -> List<Line> {
  var lines = List<Line>()
  for index, text in card.lines() {
    words = input.words_of(text)
    if not words.is_empty() { lines.push(Line { number: index + 1, words }) }
  }

  lines
}

// Replays the card's seconds, and fails unless everything else on it comes out the same. Spacing
// and comments don't count.
pub fn check(race: Race, card: Str) -> List<Row> {
  claim if succeeds { replay.is_sound(race, result) }

  // The replay took the seconds that are listed, and gave each level that's listed, to the joule.
  claim if succeeds { lists(lines_of(card), race, result) }

  listed = lines_of(card)
  line_count = lines_before_legs + race.legs.size
  if listed.size != line_count {
    fail Mismatch { message: "this race needs {line_count} lines, and the card has {listed.size}" }
  }

  var plan = List<Seconds>()
  for index, line in listed[lines_before_legs..] {
    invariant plan.size == index and every done in 0..index {
      listed[lines_before_legs + done].number_in(seconds_column) == plan[done]
    }

    plan.push(seconds_of(line))
  }

  rows = replay.replay(race, plan) catch violation {
    fail mismatch(listed[lines_before_legs + violation.leg], violation.problem.message)
  }

  replayed = render(race, rows)
  for index, line in lines_of(replayed) {
    if line.words != listed[index].words {
      fail mismatch(listed[index], "the replay gives: {line.words.join(" ")}")
    }
  }

  // The card was printed by the same code as `replayed`, so a slip there would be in both.
  for legs in 0..=rows.size {
    line = listed[lines_before_legs - 1 + legs]
    charge = replay.state_before(race, rows, legs).charge
    if line.number_in(joules_column) != charge {
      fail mismatch(line, "the replay gives {charge} joules")
    }
  }

  rows
}

spec fn lists(lines: [Line], race: Race, rows: [Row]) -> Bool {
  lines.size == lines_before_legs + rows.size
    and lines[lines_before_legs - 1].number_in(joules_column) == race.charge
    and every index, row in rows {
      lines[lines_before_legs + index].number_in(seconds_column) == row.seconds
        and lines[lines_before_legs + index].number_in(joules_column) == row.end.charge
    }
}

fn Line.number_in(self, column: Size) -> Int? { @words.get(column)?.parse_digits(10) }

fn seconds_of(line: Line) -> Seconds {
  if line.number_in(seconds_column) is some(n) and Seconds.of(n) is some(seconds) { return seconds }
  fail mismatch(line, "expected a number of seconds in column {seconds_column + 1}")
}

fn mismatch(line: Line, why: Str) -> Mismatch { Mismatch { message: "line {line.number}: {why}" } }
