import ./car
import ./planner
import ./race { Name }
import ./samples { car_text, card_text, race_text }

fn sample_race() -> Race {
  input.read_race([input.Source { name: "in", text: "{car_text}\n{race_text}" }])
}

// What's said about the sample card, once a piece of it is replaced.
fn verdict_with(piece: Str, replacement: Str) -> Text {
  race = sample_race()
  _ = check(race, card_text.replace(piece, replacement)) catch e { return e.message }
  "accepted"
}

test "a card has a line for each leg, and says where the night is spent" {
  race = sample_race()
  expect render(race, replay.replay(race, [40, 60, 48])) == card_text
}

test "midnight isn't a night if the race runs all day" {
  race = Race { ..samples.short_race(), start: calendar.day - 10 }
  expect not render(race, replay.replay(race, [40, 60])).contains("parked")
}

test "every planned card replays, with the same levels" (seed: u64) {
  calm = samples.random_race(seed, 6, 100)
  race = each(calm, samples.in_wind(calm, seed))
  rows = planner.plan(race) catch _ { return }
  expect check(race, render(race, rows)) == rows
}

test "a card replays however its lines end" (seed: u64) {
  race = sample_race()
  expect check(race, samples.with_any_line_ends(card_text, seed)) == check(race, card_text)
}

test verdict_with {
  "  ", " "               => "accepted"
  "Finish", "\n\n# Done"  => "accepted"
  "111800", "111801"      => "line 3: the replay gives: drive 1.000 90 90.0 40 1/16:58:40 31.0 111800"
  "90.0", "95.0"          => "line 3: the replay gives: drive 1.000 90 90.0 40 1/16:58:40 31.0 111800"
  "143192", "143191"      => "line 5: the replay gives: drive 1.800 60 60.0 48 2/08:00:28 39.7 143192 the descent; parked at km 1.334 until 2/08:00:00"
  "145800", "145799"      => "line 2: the replay gives: start 0.000 - - - 1/16:58:00 40.5 145800"
  " 48 ", " 47 "          => "line 5: it breaks the speed limit"
  " 48 ", " 0 "           => "line 5: it breaks the speed limit"
  " 48 ", " x "           => "line 5: expected a number of seconds in column 5"
  " 48 ", " 99999999999 " => "line 5: expected a number of seconds in column 5"
  "stop", "#"             => "this race needs 5 lines, and the card has 4"
}

const heading: List<Text> = [
  "leg", "km", "limit", "km/h", "seconds", "time", "Wh", "joules", "note",
]

// The plain version.
fn plain_render(race: Race, rows: [Row]) -> Text {
  require rows.size == race.legs.size

  start = replay.state_before(race, rows, 0)
  var lines: List<List<Text>> = [
    heading,
    line_of(["start", km(race.position), "-", "-", "-"], start, ""),
  ]
  for index, leg in race.legs {
    row = rows[index]
    end = race.position + race.legs[..=index].sum(each => each.meters())
    var notes = night_notes(race, leg, end, replay.state_before(race, rows, index).time, row)
    if race.names.first_where(each => each.leg == index) is some(name) {
      notes.insert(0, name.text)
    }

    lines.push(line_of(leg_cells(leg, end, row.seconds), row.end, notes.join("; ")))
  }

  if race.has_wind {
    winds: List<Text> = ["wind", "-"]
    for index, text in winds + race.legs.map(wind_cell) {
      lines[index].insert(heading.size - 1, text)
    }
  }

  alignments =
    lines[0].map(name => if name is "leg" | "note" { unicode.Align.left } else { :right })
  unicode.format_table(lines, alignments) + "# {summary(race, rows)}\n"
}

fn leg_cells(leg: Leg, end: Size, seconds: Seconds) -> List<Text> {
  match leg {
    :drive(segment) => {
      // It's rounded down, so that the speed on the card is within the limit too.
      speed = Tenths.units(segment.meters * 36 / seconds)
      ["drive", km(end), "{segment.limit}", "{speed}", "{seconds}"]
    }
    :stop(_) => ["stop", km(end), "-", "-", "{seconds}"]
  }
}

fn wind_cell(leg: Leg) -> Text {
  if leg is :drive(segment) { "{Tenths.units(segment.headwind)}" } else { "-" }
}

fn line_of(take cells: List<Text>, state: State, note: Str) -> List<Text> {
  cells.append([format_time(state.time), watt_hours(state.charge), "{state.charge}"])
  if not note.is_empty() { cells.push(note) }
  cells
}

test "a card is printed as the plain version prints it" (
  seed: u64,
  name: Text,
  position: u32,
  vehicle: car.Car,
) {
  calm = each(samples.random_race(seed, 6, 100), samples.extreme_race(seed, vehicle))
  base = each(calm, samples.in_wind(calm, seed))
  text = each(name, "\u{200e}", "a\u{1}b")
  race = Race { ..base, position, names: [Name { leg: 1, text }] }
  rows = planner.plan(race) catch _ { return }
  expect render(race, rows) == plain_render(race, rows)
}

test "the wind column is as wide as its widest cell" {
  (first, second) = (each(0, 1, -1, 99, -99, 100, -100, 1000, -1000), each(0, 1000, -999))
  legs = [first, second].map(headwind => Leg.drive(Segment(100, 0, 90, headwind)))
  race = Race { ..samples.short_race(), legs, has_wind: true }
  rows = replay.replay(race, [10, 10])
  expect render(race, rows) == plain_render(race, rows)
}

test "a long card is handed over in pieces, and its columns widen as its numbers do" {
  short = samples.short_race()
  legs = List.filled_by(1200, i => short.legs[i % 2])
  race = Race {
    ..short,
    legs,
    capacity: 100_000_000,
    charge: 100_000_000,
    start: 9 * calendar.day - 1000,
    deadline: calendar.max_time,
    position: 999_000,
  }

  rows = replay.replay(race, List.filled_by(legs.size, i => if i % 2 == 0 { 40 } else { 60 + i }))
  var pieces = List<Text>()
  _ = write(race, rows, piece => pieces.push(piece.utf8_lossy()))
  expect pieces.size >= 3 and pieces.join("") == plain_render(race, rows)
}
