// Reads a race from text files, which README.md describes. Each number's range is checked here.
import ./calendar { Hours, Time }
import ./car { Car }
import ./race { Forecast, Joules, Leg, Name, Race, Segment, Spell }
import ./roadworks { Roadworks, Site }
import ./quick_lines { Cursor, Sunshine }
import ./wind { Caution, Degrees, Winds, Zone }

part input/names, input/finish

pub data Source { name: Text, text: Text }
pub data Error { message: Text }

type Number = Decimal(5)

// A number is stored as a count of its last decimal place, and `low` and `high` are such counts.
table Quantity       | places: Int | low: Int | high: Int                            | unit: Str {
  mass               | 0           | 1        | 5000                                 | " kg"
  drag_area          | 3           | 0        | 5000                                 | " m²"
  rolling_resistance | 5           | 0        | 10_000                               | ""
  motor_efficiency   | 1           | 100      | 1000                                 | "%"
  regen_efficiency   | 1           | 0        | 1000                                 | "%"
  electronics        | 0           | 0        | 10_000                               | " W"
  panel_area         | 2           | 0        | 10_000                               | " m²"
  panel_efficiency   | 1           | 0        | 1000                                 | "%"
  battery            | 1           | 0        | race.max_joules / joules_per_unit    | " Wh"
  reserve            | 1           | 0        | race.max_joules / joules_per_unit    | " Wh"
  charge             | 1           | 0        | race.max_joules / joules_per_unit    | " Wh"
  min_speed          | 0           | 1        | car.max_speed                        | " km/h"
  start_km           | 3           | 0        | max_position                         | " km"
  served             | 1           | 0        | calendar.max_time / seconds_per_unit | " minutes"
  tick               | 0           | 1        | 3600                                 | " s"
  length             | 3           | 1        | car.max_meters                       | " km"
  grade              | 2           | -5000    | 5000                                 | "%"
  limit              | 0           | 1        | car.max_speed                        | " km/h"
  stop               | 1           | 0        | calendar.max_time / seconds_per_unit | " minutes"
  sunshine           | 0           | 0        | 2000                                 | " W/m²"
  heading            | 0           | 0        | 360                                  | "°"
  wind_km            | 3           | 0        | max_position                         | " km"
  wind_speed         | 1           | 0        | car.max_wind                         | " km/h"
  wind_direction     | 0           | 0        | 360                                  | "°"
  crosswind          | 1           | 0        | car.max_wind                         | " km/h"
  roadworks_km       | 3           | 0        | max_position                         | " km"
}

const joules_per_unit = 360         // a tenth of a Wh
const seconds_per_unit = 6          // a tenth of a minute
const max_position = 1_000_000_000  // meters

// The quantities from `length` on are only parts of a line.
fn Quantity.is_setting(self) -> Bool { Int(self) < Int(Quantity.length) }

fn Quantity.read(self, word: Str) -> Int {
  scale = 10.pow(Number.places - @places)
  if Number.read(word) is some(number)
      and number.units % scale == 0
      and @low <= number.units / scale <= @high {
    return number.units / scale
  }

  (low, high, step) = (@text(@low), @text(@high), @text(1))
  fail Error {
    message: "{@name} must be from {low} to {high}{@unit}, in steps of {step}, not {word}",
  }
}

fn Quantity.text(self, count: Int) -> Text {
  Number.units(count * 10.pow(Number.places - @places)).text().without_trailing_zeros()
}

// The heading from this leg on.
data Turn { leg: Size, heading: Degrees }

// What the lines so far have said.
type Draft {
  settings: Map<Quantity, Int> = Map(),
  start: Time? = none,
  deadline: Time? = none,
  hours: Hours? = none,
  legs: List<Leg> = [],
  names: List<Name> = [],
  sunshine: List<Sunshine> = [],
  turns: List<Turn> = [],
  zones: List<Zone> = [],
  cautions: List<Caution> = [],
  sites: List<Site> = [],
}

// The files are read in order, as if they were one.
pub fn read_race(sources: [Source]) -> Race {
  var draft = Draft {}

  // Room that's never used costs nothing, and growing a list would copy it.
  most_lines = sources.sum(source => source.text.size) / "road 1 0 1".size
  draft.legs.reserve_exact(most_lines)
  draft.sunshine.reserve_exact(most_lines)
  for source in sources {
    text = source.text.trim_prefix("\u{feff}")
    var at: Size = 0, line_number = 0
    while at < text.size {
      line_number += 1
      at = draft.add_line(text, at) catch error {
        fail Error { message: "{source.name}:{line_number}: {error.message}" }
      }
    }
  }

  draft.finish()
}

// Returns the first line, and the text after its end. Whatever an editor shows as a new line has to
// be one here, or it would pass for part of a name or a comment.
pub fn cut_line(text: Str) -> (Str, Str) {
  var size: Size = 0
  for char in text.chars {
    if char is '\n' | '\r' | '\u{b}' | '\u{c}' | '\u{85}' | '\u{2028}' | '\u{2029}' {
      end_size = if text[size..].starts_with("\r\n") { 2 } else { char.utf8_size() }
      return (text[..size], text[size + end_size..])
    }

    size += char.utf8_size()
  }

  (text, "")
}

// Leaves out a comment, and the byte-order mark that some editors begin a file with.
pub fn words_of(line: Str) -> List<Str> { line.trim_prefix("\u{feff}").cut('#').0.words().list() }

// Reads the line that begins at `at`, and returns where the next one begins.
inline fn Draft.add_line(edit self, text: Str, at: Size) -> Size {
  var road = Cursor { text, at }, sun = Cursor { text, at }, heading = Cursor { text, at }
  if road.road_line() is some(segment) {
    @legs.push(:drive(segment))
    return road.at
  }

  if sun.sun_line() is some(line) {
    @add_sunshine(line)
    return sun.at
  }

  if heading.heading_line() is some(degrees) {
    @add_heading(degrees)
    return heading.at
  }

  (line, rest) = cut_line(text[at..])
  @add(words_of(line))
  text.size - rest.size
}

fn Draft.add(edit self, words: [Str]) {
  match words {
    [] => {}
    ["road", length, grade, limit, ..] => @add_road(length, grade, limit, words[4..])
    ["stop", minutes, ..] => @add_stop(minutes, words[2..])
    ["sun", from, to, irradiance] =>
      @add_sunshine(Sunshine(read_time(from), read_time(to), Quantity.sunshine.read(irradiance)))
    ["heading", degrees] => @add_heading(Quantity.heading.read(degrees))
    ["wind", from, to, speed, direction] => @add_wind(from, to, speed, direction)
    ["crosswind", above, limit] => @cautions.push(Caution {
      above: Quantity.crosswind.read(above),
      limit: Quantity.limit.read(limit),
    })
    ["roadworks", from, to, limit] => @add_roadworks(from, to, limit)
    ["start", time] => set_once("start", edit @start, read_time(time))
    ["deadline", time] => set_once("deadline", edit @deadline, read_time(time))
    ["hours", open, close] => set_once("hours", edit @hours, read_hours(open, close))
    ["road", ..] => fail Error { message: "expected: road KM GRADE LIMIT [NAME]" }
    ["stop", ..] => fail Error { message: "expected: stop MINUTES [NAME]" }
    ["sun", ..] => fail Error { message: "expected: sun FROM TO SUNSHINE" }
    ["heading", ..] => fail Error { message: "expected: heading DEGREES" }
    ["wind", ..] => fail Error { message: "expected: wind FROM_KM TO_KM KM/H DEGREES" }
    ["crosswind", ..] => fail Error { message: "expected: crosswind KM/H LIMIT" }
    ["roadworks", ..] => fail Error { message: "expected: roadworks FROM_KM TO_KM LIMIT" }
    ["start" | "deadline", ..] => fail Error { message: "expected: {words[0]} TIME" }
    ["hours", ..] => fail Error { message: "expected: hours OPEN CLOSE" }
    [name, ..] => @add_setting(name, words[1..])
  }
}

fn Draft.add_road(edit self, length: Str, grade: Str, limit: Str, name: [Str]) {
  segment = Segment(
    meters: Quantity.length.read(length),
    grade: Quantity.grade.read(grade),
    limit: Quantity.limit.read(limit),
  )

  refuse_joined_line(name)
  @add_leg(:drive(segment), name)
}

fn Draft.add_stop(edit self, minutes: Str, name: [Str]) {
  // A wrong unit is reported ahead of a wrong number, which it may explain.
  refuse_hours(name)
  seconds = Quantity.stop.read(minutes) * seconds_per_unit
  refuse_joined_line(name)
  @add_leg(:stop(u32(seconds)), name)
}

fn Draft.add_leg(edit self, leg: Leg, name: [Str]) {
  if not name.is_empty() { @names.push(Name { leg: @legs.size, text: name.join(" ") }) }
  @legs.push(leg)
}

fn Draft.add_setting(edit self, name: Str, values: [Str]) {
  quantity = Quantity.all.first_where(each => each.name == name and each.is_setting())
    else fail Error { message: "unknown keyword {name}" }
  [value] = values else fail Error { message: "expected: {name} NUMBER" }
  if @settings.has(quantity) { fail Error { message: "{name} is given twice" } }
  @settings[quantity] = quantity.read(value)
}

// The kinds of line that each cover a stretch of time or road, and what's said if one is amiss.
table Span  | backward: Str                             | overlapping: Str {
  sun       | "the sunshine must end after it begins"   | "the sunshine begins before the last sun line ends"
  wind      | "the wind must end after it begins"       | "the wind begins before the last wind line ends"
  roadworks | "the roadworks must end after they begin" | "the roadworks begin before the last roadworks line ends"
}

// The lines of one kind have to be in order, and mustn't overlap.
inline fn Span.check(self, from: Int, to: Int, last_end: Int?) {
  if to <= from { fail Error { message: @backward } }
  if last_end is some(end) and from < end { fail Error { message: @overlapping } }
}

fn Draft.add_sunshine(edit self, sun: Sunshine) {
  Span.sun.check(sun.from, sun.to, @sunshine.last()?.to)
  @sunshine.push(sun)
}

fn Draft.add_wind(edit self, from_km: Str, to_km: Str, speed: Str, direction: Str) {
  (from, to) = (Quantity.wind_km.read(from_km), Quantity.wind_km.read(to_km))
  Span.wind.check(from, to, @zones.last()?.to)
  @zones.push(Zone {
    from,
    to,
    speed: Quantity.wind_speed.read(speed),
    direction: Quantity.wind_direction.read(direction),
  })
}

fn Draft.add_roadworks(edit self, from_km: Str, to_km: Str, limit: Str) {
  (from, to) = (Quantity.roadworks_km.read(from_km), Quantity.roadworks_km.read(to_km))
  Span.roadworks.check(from, to, @sites.last()?.to)
  @sites.push(Site { from, to, limit: Quantity.limit.read(limit) })
}

fn Draft.add_heading(edit self, heading: Degrees) { @turns.push(Turn { leg: @legs.size, heading }) }

fn set_once<T>(name: Str, edit slot: T?, take value: T) {
  if slot is not none { fail Error { message: "{name} is given twice" } }
  slot = some(value)
}

fn read_time(word: Str) -> Time {
  calendar.parse_time(word)
    else fail Error { message: "expected a time such as 08:30 or 2/08:30, not {word}" }
}

fn read_hours(open_word: Str, close_word: Str) -> Hours {
  (open, close) = (read_time(open_word), read_time(close_word))
  if not open < close <= calendar.day {
    fail Error { message: "the hours must open and then close within one day" }
  }

  Hours { open, close }
}
