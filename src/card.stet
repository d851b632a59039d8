// The speed card: writing one, and checking one by replaying it.
import unicode
import ./calendar { Time, format_time }
import ./digits
import ./input
import ./race { Leg, Race, Seconds, Segment, is_lawful }
import ./replay { Row, State }

part proofs/card

pub data Mismatch { message: Text }

type Tenths = Decimal(1)
type Kilometers = Decimal(3)

// The columns between the kind of leg and the note.
table Column | title: Str {
  km         | "km"
  limit      | "limit"
  speed      | "km/h"
  seconds    | "seconds"
  time       | "time"
  watt_hours | "Wh"
  joules     | "joules"
  wind       | "wind"
}

const column_count = 8
type Ends = [Int; column_count]

// A race with no wind has no such column, so it ends where the one before it does.
inline fn is_left_out(ends: Ends, column: Column) -> Bool {
  column is :wind and ends[Int(Column.wind)] == ends[Int(Column.joules)]
}

// These count a line's words from 0.
const seconds_column = 4
const joules_column = 7
const lines_before_legs = 2  // the heading and the start

// The card is handed over in pieces of about this many bytes.
const piece_size = 32 * 1024

const kind_width = "start".size

// What a column says of a leg that ends at this meter. The start's line has no leg.
spec fn cell(column: Column, leg: Leg?, position: Size, row: Row) -> [u8] {
  opaque

  match column {
    :km => digits.thousandths_text(position)
    :limit => if leg is some(:drive(segment)) { decimal(segment.limit) } else { ['-'] }
    :speed => if leg is some(:drive(segment)) {
      digits.tenths_text(listed_speed(segment, row))
    } else {
      ['-']
    }
    :seconds => if leg is none { ['-'] } else { decimal(row.seconds) }
    :time => digits.time_text(row.end.time)
    :watt_hours => digits.tenths_text(row.end.charge / 360)
    :joules => decimal(row.end.charge)
    :wind => if leg is some(:drive(segment)) {
      digits.signed_tenths_text(segment.headwind)
    } else {
      ['-']
    }
  }
}

// In tenths of a km/h.
spec fn listed_speed(segment: Segment, row: Row) -> Size {
  claim if is_lawful(:drive(segment), row.seconds) { result <= 10 * segment.limit }

  segment.meters * 36 / max(row.seconds, 1)
}

spec fn width(ends: Ends, column: Column) -> Int {
  ends[Int(column)] - if column is :km { kind_width } else { ends[Int(column) - 1] }
}

// A line as far as its note: its kind, and then each cell at the right of its column.
spec fn line_text(ends: Ends, leg: Leg?, position: Size, row: Row) -> [u8] {
  kind_of(leg).bytes + cells_from(0, ends, leg, position, row)
}

// The line that the card has after this many legs.
spec fn line_after(race: Race, rows: [Row], ends: Ends, legs: Int) -> [u8] {
  position = Size.of(position_after(race, legs)) else return []
  if not 0 < legs <= min(rows.size, race.legs.size) {
    return line_text(ends, none, position, start_row(race))
  }

  line_text(ends, race.legs[legs - 1], position, rows[legs - 1])
}

spec fn position_after(race: Race, legs: Int) -> Int {
  race.position + race.legs[..max(min(legs, race.legs.size), 0)].sum(leg => leg.meters())
}

// Whether the text has this many of the card's lines, in order, beginning with the start's.
spec fn has_lines(text: [u8], race: Race, rows: [Row], ends: Ends, count: Int) -> Bool {
  decreases count

  count <= 0 or any at in 1..=text.size {
    text[at - 1] == '\n'
      and line_after(race, rows, ends, count - 1).is_prefix_of(text[at..])
      and has_lines(text[..at], race, rows, ends, count - 1)
  }
}

// Puts each number straight into its column, and returns all that it handed over, for the claim.
// card.tests has a plain version.
pub fn write<E>(race: Race, rows: [Row], add: fn([u8]) fails E) -> ProofOnly<List<u8>> {
  require rows.size == race.legs.size

  // Each row is listed, in order. The heading, the notes and the summary are only tested.
  claim if succeeds {
    has_lines(result, race, rows, column_ends(race, rows), rows.size + 1)
  }

  claim if succeeds {
    is_left_out(column_ends(race, rows), :wind) == not race.has_wind
  }

  ends = column_ends(race, rows)
  var text = List<u8>(), sent: ProofOnly<List<u8>> = proof_only([])
  text.extend("leg")
  for column in Column.all {
    if is_left_out(ends, column) { continue }
    text.extend(column.title.pad_start(ends[Int(column)] - text.size))
  }

  text.extend("  note\n")
  spec heading = text
  add_numbers(edit text, ends, none, race.position, start_row(race))
  text.push('\n')
  proof one_more_line(heading, text[heading.size..], race, rows, ends, 0)

  var position = race.position, names = race.names[..], before = start_row(race).end
  for index, leg in race.legs {
    invariant text.size > 0 and text[text.size - 1] == '\n'
    invariant has_lines(sent + text, race, rows, ends, index + 1)

    spec earlier = sent + text
    if text.size >= piece_size { hand_over(edit text, edit sent, add) }

    row = rows[index]
    position += leg.meters()
    prove position == position_after(race, index + 1)
    spec start = text.size
    add_numbers(edit text, ends, leg, position, row)
    if names.first() is some(name) and name.leg == index {
      text.extend(last_cell([name.text] + night_notes(race, leg, position, before.time, row)))
      names = names[1..]
    } else if row.end.time - before.time > row.seconds {
      text.extend(last_cell(night_notes(race, leg, position, before.time, row)))
    }

    text.push('\n')
    prove sent + text == earlier + text[start..]
    before = row.end
  }

  spec lines = sent + text
  spec start = text.size
  text.extend("# {summary(race, rows)}\n")
  proof keeps_lines(lines, text[start..], race, rows, ends, rows.size + 1)
  hand_over(edit text, edit sent, add)
  sent
}

inline fn hand_over<E>(edit text: List<u8>, edit sent: ProofOnly<List<u8>>, add: fn([u8]) fails E) {
  add(text)
  sent = proof_only(sent + text)
  text.clear()
}

pub fn render(race: Race, rows: [Row]) -> Text {
  var text = List<u8>()
  _ = write(race, rows, piece => text.extend(piece))
  text.into_text() else panic("a card is made of whole characters")
}

fn start_row(race: Race) -> Row {
  Row { seconds: 0, end: State { time: race.start, charge: race.charge } }
}

// Where each column ends in a line. Its widest cell is its title or its largest number.
fn column_ends(race: Race, rows: [Row]) -> Ends {
  require rows.size == race.legs.size
  claim is_left_out(result, :wind) == not race.has_wind
  claim fits(result, none, race.position, start_row(race))
  claim every index in 0..rows.size {
    Size.of(position_after(race, index + 1)) is not some(position)
      or fits(result, race.legs[index], position, rows[index])
  }

  var largest = Largest {
    position: race.position,
    limit: 0,
    speed: 0,
    seconds: 0,
    time: race.start,
    charge: race.charge,
    headwind: 0,
    tailwind: 0,
  }

  for index, leg in race.legs {
    invariant largest.position == position_after(race, index)
      and largest.has(none, race.position, start_row(race))
    invariant every done in 0..index {
      largest.has(race.legs[done], position_after(race, done + 1), rows[done])
    }

    Row { seconds, end } = rows[index]
    largest.position += leg.meters()
    largest.seconds = max(largest.seconds, seconds)
    (largest.time, largest.charge) = (max(largest.time, end.time), max(largest.charge, end.charge))
    if leg is :drive(segment) {
      largest.limit = max(largest.limit, segment.limit)
      largest.speed = max(largest.speed, speed_of(segment, seconds))
      largest.headwind = max(largest.headwind, Int(segment.headwind))
      largest.tailwind = max(largest.tailwind, -Int(segment.headwind))
    }
  }

  var ends = [0; column_count], end = kind_width
  for at, column in Column.all {
    invariant end == if at == 0 { kind_width } else { ends[at - 1] }
    invariant every done in Column.all {
      Int(done) >= at
        or if done is :wind and not race.has_wind {
          width(ends, done) == 0
        } else {
          width(ends, done) >= 2 + largest.width(done)
        }
    }

    if column is not :wind or race.has_wind {
      end += 2 + max(largest.width(column), column.title.size)
    }

    ends[at] = end
  }

  proof smaller_ones_fit(largest, ends, none, race.position, start_row(race))

  ends
}

// The largest number of each kind.
data Largest {
  position: Size,
  limit: Size,
  speed: Size,
  seconds: Size,
  time: Time,
  charge: Size,
  headwind: Size,
  tailwind: Size,
}

fn Largest.width(self, column: Column) -> Size {
  match column {
    :km => "{@position / 1000}.000".size
    :limit => "{@limit}".size
    :speed => "{@speed / 10}.0".size
    :seconds => "{@seconds}".size
    :time => "{@time / calendar.day + 1}/00:00:00".size
    :watt_hours => "{@charge / 360 / 10}.0".size
    :joules => "{@charge}".size
    :wind => max("{@headwind / 10}.0".size, "-{@tailwind / 10}.0".size)
  }
}

// In tenths of a km/h. It's rounded down, so that the speed on the card is within the limit too.
inline fn speed_of(segment: Segment, seconds: Seconds) -> Size {
  Int(segment.meters) * 36 / seconds
}

inline fn kind_of(leg: Leg?) -> Str {
  match leg {
    none => "start"
    some(:drive(_)) => "drive"
    some(:stop(_)) => "stop "
  }
}

// Adds a line as far as its note. The start's line has no leg.
fn add_numbers(edit text: List<u8>, ends: Ends, leg: Leg?, position: Size, row: Row) {
  proved require fits(ends, leg, position, row)
  claim text == old text + line_text(ends, leg, position, row)

  start = text.size
  text.grow_by(ends[column_count - 1], ' ')
  edit line = text[start..]

  // A number blanks a few bytes to its left, so they go in from right to left.
  put_cell(edit line, :wind, ends, leg, position, row)
  put_cell(edit line, :joules, ends, leg, position, row)
  put_cell(edit line, :watt_hours, ends, leg, position, row)
  put_cell(edit line, :time, ends, leg, position, row)
  put_cell(edit line, :seconds, ends, leg, position, row)
  put_cell(edit line, :speed, ends, leg, position, row)
  put_cell(edit line, :limit, ends, leg, position, row)
  put_cell(edit line, :km, ends, leg, position, row)
  line[..kind_width].copy_from(kind_of(leg))
}

inline fn put_cell(
  edit line: [u8],
  column: Column,
  ends: Ends,
  leg: Leg?,
  position: Size,
  row: Row,
) {
  proved require fits(ends, leg, position, row)
    and is_written(line, Int(column) + 1, ends, leg, position, row)
  claim is_written(line, Int(column), ends, leg, position, row)

  if is_left_out(ends, column) { return }
  end = ends[Int(column)]
  match (column, leg) {
    (:km, _) => digits.put_thousandths(edit line, end, position)
    (:limit, some(:drive(segment))) => digits.put(edit line, end, segment.limit)
    (:speed, some(:drive(segment))) =>
      digits.put_tenths(edit line, end, speed_of(segment, row.seconds))
    (:seconds, some(_)) => digits.put(edit line, end, row.seconds)
    (:wind, some(:drive(segment))) => digits.put_signed_tenths(edit line, end, segment.headwind)
    (:limit | :speed | :seconds | :wind, _) => line[end - 1] = '-'
    (:time, _) => digits.put_time(edit line, end, row.end.time)
    (:watt_hours, _) => digits.put_tenths(edit line, end, row.end.charge / 360)
    (:joules, _) => digits.put(edit line, end, row.end.charge)
  }

  proof { unfold cell(column, leg, position, row) }
}

// The rest of a line that may have a note. `format_table` makes a name safe to print.
fn last_cell(notes: [Text]) -> Text {
  if notes.is_empty() { return "" }
  unicode.format_table([["-", notes.join("; ")]], [])[1..].trim_suffix("\n")
}

pub fn summary(race: Race, rows: [Row]) -> Text {
  end = replay.state_before(race, rows, rows.size)
  "Finish at {format_time(end.time)} with {watt_hours(end.charge)} Wh."
}

// Says where the car spends each night that falls within a leg, which ends at the meter `end`.
fn night_notes(race: Race, leg: Leg, end: Size, start: Time, row: Row) -> List<Text> {
  var notes = List<Text>()
  for day_index in start / calendar.day..=row.end.time / calendar.day {
    morning = day_index * calendar.day + race.hours.open
    if not start < morning < row.end.time or race.hours.is_open(morning - 1) { continue }
    meters_left = leg.meters() * race.hours.racing_seconds(morning, row.end.time) / row.seconds
    notes.push("parked at km {km(end - meters_left)} until {format_time(morning)}")
  }

  notes
}

fn km(meters: Int) -> Text { "{Kilometers.units(meters)}" }

fn watt_hours(joules: Int) -> Text { "{Tenths.units(joules / 360)}" }

data Line { number: Size, words: List<Str> }

fn lines_of(card: Str) -> List<Line> {
  var lines = List<Line>(), rest = card, number: Size = 1
  while not rest.is_empty() {
    (text, after) = input.cut_line(rest)
    words = input.words_of(text)
    if not words.is_empty() { lines.push(Line { number, words }) }
    (rest, number) = (after, number + 1)
  }

  lines
}

// Replays the card's seconds, and fails unless everything else on it comes out the same. Spacing
// and comments don't count.
pub fn check(race: Race, card: Str) -> List<Row> {
  claim if succeeds { replay.is_sound(race, result) }

  // The replay took the seconds that are listed, and gave each level that's listed, to the joule.
  claim if succeeds { lists(lines_of(card), race, result) }

  listed = lines_of(card)
  line_count = lines_before_legs + race.legs.size
  if listed.size != line_count {
    fail Mismatch { message: "this race needs {line_count} lines, and the card has {listed.size}" }
  }

  var plan = List<Seconds>()
  for index, line in listed[lines_before_legs..] {
    invariant plan.size == index and every done in 0..index {
      listed[lines_before_legs + done].number_in(seconds_column) == plan[done]
    }

    plan.push(seconds_of(line))
  }

  rows = replay.replay(race, plan) catch violation {
    fail mismatch(listed[lines_before_legs + violation.leg], violation.problem.message)
  }

  replayed = render(race, rows)
  for index, line in lines_of(replayed) {
    if line.words != listed[index].words {
      fail mismatch(listed[index], "the replay gives: {line.words.join(" ")}")
    }
  }

  // The card was printed by the same code as `replayed`, so a slip there would be in both.
  for legs in 0..=rows.size {
    line = listed[lines_before_legs - 1 + legs]
    charge = replay.state_before(race, rows, legs).charge
    if line.number_in(joules_column) != charge {
      fail mismatch(line, "the replay gives {charge} joules")
    }
  }

  rows
}

spec fn lists(lines: [Line], race: Race, rows: [Row]) -> Bool {
  lines.size == lines_before_legs + rows.size
    and lines[lines_before_legs - 1].number_in(joules_column) == race.charge
    and every index, row in rows {
      lines[lines_before_legs + index].number_in(seconds_column) == row.seconds
        and lines[lines_before_legs + index].number_in(joules_column) == row.end.charge
    }
}

fn Line.number_in(self, column: Size) -> Int? { @words.get(column)?.parse_digits(10) }

fn seconds_of(line: Line) -> Seconds {
  if line.number_in(seconds_column) is some(n) and Seconds.of(n) is some(seconds) { return seconds }
  fail mismatch(line, "expected a number of seconds in column {seconds_column + 1}")
}

fn mismatch(line: Line, why: Str) -> Mismatch { Mismatch { message: "line {line.number}: {why}" } }
