import random
import ./calendar { day }
import ./samples { car_text, race_text }

fn read(text: Str) -> Race { read_race([Source { name: "in", text }]) }

fn complaint(text: Str) -> Text {
  _ = read(text) catch error { return error.message }
  "accepted"
}

// What's said about the sample race, once a piece of it is replaced.
fn complaint_with(piece: Str, replacement: Str) -> Text {
  complaint("{car_text}\n{race_text}".replace(piece, replacement))
}

test "a race is read from several files" {
  sources = [
    Source { name: "car", text: "\u{feff}{car_text}" },
    Source { name: "race", text: race_text.replace("\n", "\r\n") },
  ]
  expect read_race(sources) == Race {
    car: samples.racer,
    capacity: 360_000,
    reserve: 36_000,
    charge: 145_800,
    start: 61_080,
    deadline: day + 9 * 3600,
    hours: Hours { open: 8 * 3600, close: 17 * 3600 },
    tick: 1,
    min_speed: 36,
    legs: [
      :drive(Segment(meters: 1000, grade: 0, limit: 90)),
      :stop(60),
      :drive(Segment(meters: 800, grade: -250, limit: 60)),
    ],
    names: [Name { leg: 1, text: "Glen Control" }, Name { leg: 2, text: "the descent" }],
    forecast: Forecast {
      spells: [
        Spell(from: 57_600, to: 61_140, watts: 480),
        Spell(from: day + 28_740, to: day + 43_200, watts: 96),
      ],
    },
  }
}

// The text may come from any editor, so its lines may be broken in any way that Unicode has.
test "a line that a person sees is never taken for the name or the comment before it" (seed: u64) {
  text = "{car_text}\n{race_text}\nroad 2 0 80\nstop 5"
  expect read(samples.with_any_line_ends(text, seed)) == read(text)
}

// A number that's in range for any of these lines, in one of the ways that it may be written.
fn spelled(count: Int, edit rng: random.Rng) -> Text {
  ["{count}", "+{count}", "0{count}", "{count}.", "{count}.0000000", ".{count}e2"][rng.below(6)]
}

// Any of these lines might lower a limit, or make the road harder.
test "a lost line break never hides a line of road, roadworks or wind in a name" (seed: u64) {
  var rng = random.new(seed)
  (from, to) = (spelled(rng.between(10, 19), edit rng), spelled(rng.between(20, 49), edit rng))
  first = each("road 1 0 90", "stop 30")
  name = each("", " the finish", " Gate 12", " Ring road", " Ring road 2", " Å")
  second = each(
    "road {from} -3 70",
    "road 0.2 {to} 70 the ford",
    "roadworks {from} {to} 60",
    "wind {from} {to} 24 150",
    "crosswind {from} {to}",
  )

  before = "{car_text}\nheading 0\n{race_text}\n{first}{name}"
  expect complaint("{before}\n{second}") == "accepted"
  expect complaint("{before}{each("", " ", "\t")}{second}").starts_with("in:22: ")
}

test "any other name is kept as it's written" {
  name = each(
    "Ring road 2",
    "Control stop 2",
    "Gate 12 14",
    "past the roadworks",
    "Ring Road 2 3",
    "roads 2 3",
    "road 2 km 3",
    "road A1 3",
    "road 2 3rd",
    "road - 3",
    "road 2 .",
    "road 1.2.3 4",
    "wind inf nan",
  )

  race = read("{car_text}\n{race_text}\n{each("road 1 0 90", "stop 30")} {name} # road 1 0 90")
  expect race.names.last() == Name { leg: 3, text: name }
}

test "hours are never taken for a stop's minutes, however they're written" (seed: u64) {
  var rng = random.new(seed), unit = ""
  for letter in each("h", "hr", "hrs", "hour", "hours").chars {
    unit.add(if rng.chance(0.5) { "{letter}" } else { "{letter}".upper_ascii() })
  }

  rest = each("", " at Wells", "# at Wells", " at Wellsroad 1 0 90")
  line = "stop {spelled(rng.between(10, 99), edit rng)}{each(" ", "\t ")}{unit}{rest}"
  expect complaint(line) == "in:1: a stop is given in minutes, so its name can't begin with {unit}"
}

test "only the first word of a stop's name can be taken for hours" {
  line = each("stop 30 min", "stop 30 Hourglass Inn", "stop 30 Happy hour", "road 1 0 90 hour 2")
  expect complaint("{car_text}\n{race_text}\n{line}") == "accepted"
}

test "a line has the same number however the lines end" {
  end = each(samples.line_ends)
  expect complaint("road 1 0 90{end}{end}# note{end}rain 5{end}") == "in:4: unknown keyword rain"
}

test "start_km drops the road behind the car" {
  whole = read("{car_text}\n{race_text}").legs
  expect read("{car_text}\n{race_text}\nstart_km 1").legs == whole[1..]
  rest = read("{car_text}\n{race_text}\nstart_km 1.3")
  expect rest.legs == [:drive(Segment(meters: 500, grade: -250, limit: 60))]
  expect rest.position == 1300 and rest.names == [Name { leg: 0, text: "the descent" }]
}

fn tenths(count: Int) -> Text { "{count / 10}.{count % 10}" }

// The road has stops at km 0, 1 and 2, and the plan starts at one of the first two.
test "served is the same as shortening the stops at the start by hand" (seed: u64) {
  var rng = random.new(seed)
  (start_km, served) = (each(0, 1), rng.below(60))
  var road = "", by_hand = "", left = served
  for km in 0..3 {
    for index in 0..rng.between(1, 3) {
      length = rng.below(3) * rng.below(15)
      var rest = length
      while km == start_km and left > 0 and rest > 0 { (left, rest) = (left - 1, rest - 1) }
      road.add("stop {tenths(length)} Stop {index}\n")
      by_hand.add("stop {tenths(rest)} Stop {index}\n")
    }

    if km < 2 {
      road.add("road 1 0 90\n")
      by_hand.add("road 1 0 90\n")
    }
  }

  today = """
    {car_text}
    start 8:00
    deadline 9:00
    charge 50
    min_speed 30
    sun 8:00 9:00 500
    tick {rng.between(1, 20)}
    start_km {start_km}
    """
  expect read("{today}\nserved {tenths(served)}\n{road}") == read("{today}\n{by_hand}")
}

test "served needs a stop exactly where the plan starts, unless it's 0" {
  text = "{car_text}\n{race_text}\n{each("", "start_km 0.999", "start_km 1.001")}"
  expect complaint("{text}\nserved 0.1")
    == "served is above zero, but there's no stop where the plan starts"
  expect read("{text}\nserved 0") == read(text)
}

// The road's lines are joined by semicolons.
fn segments(road: Str) -> List<Segment> {
  today = "start 8:00\ndeadline 9:00\ncharge 50\nmin_speed 30\nsun 8:00 9:00 500"
  read("{car_text}\n{today}\n{road.replace("; ", "\n")}").legs.filter_map(leg => {
    if leg is :drive(segment) { some(segment) } else { none }
  })
}

fn headwinds(road: Str) -> List<Int> { segments(road).map(segment => Int(segment.headwind)) }
fn limits(road: Str) -> List<Int> { segments(road).map(segment => Int(segment.limit)) }

const bends = "stop 1; heading 9; heading 0; road 1 0 90; road 1 0 90; heading 120; stop 1; road 1 0 90; heading 5"

test headwinds {
  "{bends}; wind 0 9 20 0"                     => [200, 200, -100]
  "{bends}; wind 0 9 20 0; start_km 1.5"       => [200, -100]
  "{bends}; wind 0 9 20 0; start_km 2"         => [-100]
  "wind 1 2 20 0; {bends}"                     => [0, 200, 0]
  "{bends}; wind 0.999 2.001 20 0"             => [200, 200, 0]
  "{bends}; wind 0 1.5 20 0; start_km 1.499"   => [200, 0]
  "{bends}; wind 0 1.5 20 0; start_km 1.5"     => [0, 0]
  "{bends}; wind 1.5 2 20 180; start_km 1.499" => [0, 0]
  "{bends}; wind 1.5 2 20 180; start_km 1.5"   => [-200, 0]
}

test limits {
  "{bends}; wind 0 9 40 30; crosswind 20 70"                  => [90, 90, 70]
  "{bends}; wind 0 9 40 30; crosswind 19.9 70"                => [70, 70, 70]
  "{bends}; wind 0 9 40 30; crosswind 0 120"                  => [90, 90, 90]
  "{bends}; wind 0 9 40 30; crosswind 30 80; crosswind 5 60"  => [60, 60, 60]
  "{bends}; wind 0 9 40 30; crosswind 5 80; crosswind 5 70"   => [70, 70, 70]
  "{bends}; wind 0 9 40 180; crosswind 0 70"                  => [90, 90, 70]
  "{bends}; wind 0 1.5 40 90; crosswind 0 70; start_km 1.499" => [70, 90]
  "{bends}; wind 0 1.5 40 90; crosswind 0 70; start_km 1.5"   => [90, 90]
}

test "with any wind line, even the road behind the car needs a heading" {
  road =
    each(race_text, race_text.replace("road 0.8", "heading 0\nroad 0.8"), "{race_text}\nheading 0")
  expect complaint("{car_text}\n{road}\nwind 500 501 0 0\n{each("", "start_km 1.2")}")
    == "there's wind, so the first road line needs a heading line before it"
}

test "with no wind line, heading and crosswind change nothing" {
  text = "{car_text}\n{race_text}"
  expect read(text.replace("road 0.8", "crosswind 0 1\nheading 90\nroad 0.8")) == read(text)
}

const town = "road 1 0 90; stop 1; road 1 0 50; road 1 0 110"

fn town_limits(lines: Str) -> List<Int> { limits("{town}; {lines}") }

test town_limits {
  "roadworks 1 2 30"                   => [90, 30, 110]
  "roadworks 0.999 2.001 30"           => [30, 30, 30]
  "roadworks 2.5 2.501 30"             => [90, 50, 30]
  "roadworks 3 1000000 30"             => [90, 50, 110]
  "roadworks 0 0.2 70; roadworks 0.2 0.4 40; roadworks 0.9 3 45" => [40, 45, 45]
  "roadworks 0 0.5 30; start_km 0.499" => [30, 50, 110]
  "roadworks 0 0.5 30; start_km 0.5"   => [90, 50, 110]
  "roadworks 2 2.001 30; start_km 1.7" => [50, 30]
}

test "roadworks never raise the road's own limit, or a crosswind limit" {
  expect town_limits("roadworks 0 3 60") == [60, 50, 60]
  expect town_limits("roadworks 0 3 300") == [90, 50, 110]
  expect limits("{bends}; wind 0 9 40 30; crosswind 20 70; roadworks 0 9 80") == [80, 80, 70]
}

test "roadworks give the same race as editing the limits by hand" (seed: u64) {
  var rng = random.new(seed)

  // Everything is a few meters long, so that the ends often meet.
  var works = "", signs = List<Int>()  // the limit on each meter
  for _ in 0..rng.below(12) {
    signs.grow_by(rng.below(2) * rng.below(12), car.max_speed)
    (from, limit) = (signs.size, rng.between(1, 150))
    signs.grow_by(rng.between(1, 9), limit)
    works.add("roadworks {kilometers(from)} {kilometers(signs.size)} {limit}\n")
  }

  start = rng.below(10)
  var road = "", by_hand = "", at = 0
  for _ in 0..10 {
    (meters, limit) = (rng.between(1, 8), rng.between(60, 130))
    var lowest = limit
    for meter, sign in signs {
      if meter >= start and at <= meter < at + meters { lowest = min(lowest, sign) }
    }

    stop = if rng.chance(0.2) { "stop 1 Control\n" } else { "" }
    road.add("road {kilometers(meters)} 1.5 {limit} a name\n{stop}")
    by_hand.add("road {kilometers(meters)} 1.5 {lowest} a name\n{stop}")
    at += meters
  }

  today = """
    {car_text}
    start 8:00
    deadline 9:00
    charge 50
    min_speed 30
    sun 8:00 9:00 500
    start_km {kilometers(start)}
    {each("", "heading 0\nwind 0.01 0.03 30 60\ncrosswind 20 70")}
    """
  expect read("{today}\n{works}{road}") == read("{today}\n{by_hand}")
}

fn kilometers(meters: Int) -> Text { "{meters / 1000}.{(meters % 1000).zero_pad(3)}" }

test complaint {
  "\nrain 5"                          => "in:2: unknown keyword rain"
  "grade 5"                           => "in:1: unknown keyword grade"
  "mass"                              => "in:1: expected: mass NUMBER"
  "mass 1\nmass 1"                    => "in:2: mass is given twice"
  "mass 250.5"                        => "in:1: mass must be from 1 to 5000 kg, in steps of 1, not 250.5"
  "road 0 0 90"                       => "in:1: length must be from 0.001 to 10000 km, in steps of 0.001, not 0"
  "road 1 x 90"                       => "in:1: grade must be from -50 to 50%, in steps of 0.01, not x"
  "road 1 0"                          => "in:1: expected: road KM GRADE LIMIT [NAME]"
  "stop"                              => "in:1: expected: stop MINUTES [NAME]"
  "served 0\nserved 0"                => "in:2: served is given twice"
  "served 0.05"                       => "in:1: served must be from 0 to 142559.9 minutes, in steps of 0.1, not 0.05"
  "sun 8:00 500"                      => "in:1: expected: sun FROM TO SUNSHINE"
  "sun 8:00 8:00 500"                 => "in:1: the sunshine must end after it begins"
  "sun 8:00 9:00 5\nsun 8:59 10:00 5" => "in:2: the sunshine begins before the last sun line ends"
  "heading"                           => "in:1: expected: heading DEGREES"
  "heading 361"                       => "in:1: heading must be from 0 to 360°, in steps of 1, not 361"
  "wind 5"                            => "in:1: expected: wind FROM_KM TO_KM KM/H DEGREES"
  "wind_speed 5"                      => "in:1: unknown keyword wind_speed"
  "wind -1 2 5 0"                     => "in:1: wind_km must be from 0 to 1000000 km, in steps of 0.001, not -1"
  "wind 1 2 5.25 0"                   => "in:1: wind_speed must be from 0 to 100 km/h, in steps of 0.1, not 5.25"
  "wind 1 2 5 22.5"                   => "in:1: wind_direction must be from 0 to 360°, in steps of 1, not 22.5"
  "wind 2 2 5 0"                      => "in:1: the wind must end after it begins"
  "wind 0 2 5 0\nwind 1.999 3 5 0"    => "in:2: the wind begins before the last wind line ends"
  "crosswind 20"                      => "in:1: expected: crosswind KM/H LIMIT"
  "crosswind 100.1 80"                => "in:1: crosswind must be from 0 to 100 km/h, in steps of 0.1, not 100.1"
  "crosswind 20 0"                    => "in:1: limit must be from 1 to 300 km/h, in steps of 1, not 0"
  "roadworks 1 2"                     => "in:1: expected: roadworks FROM_KM TO_KM LIMIT"
  "roadworks 1 2 60 bridge"           => "in:1: expected: roadworks FROM_KM TO_KM LIMIT"
  "roadworks_km 5"                    => "in:1: unknown keyword roadworks_km"
  "roadworks -1 2 60"                 => "in:1: roadworks_km must be from 0 to 1000000 km, in steps of 0.001, not -1"
  "roadworks 1 2 0"                   => "in:1: limit must be from 1 to 300 km/h, in steps of 1, not 0"
  "roadworks 1 2 301"                 => "in:1: limit must be from 1 to 300 km/h, in steps of 1, not 301"
  "roadworks 2 2 60"                  => "in:1: the roadworks must end after they begin"
  "roadworks 2 1 60"                  => "in:1: the roadworks must end after they begin"
  "roadworks 5 6 9\nroadworks 1 2 9"  => "in:2: the roadworks begin before the last roadworks line ends"
  "start"                             => "in:1: expected: start TIME"
  "start 8"                           => "in:1: expected a time such as 08:30 or 2/08:30, not 8"
  "start 8:00\nstart 9:00"            => "in:2: start is given twice"
  "hours 8:00"                        => "in:1: expected: hours OPEN CLOSE"
  "hours 8:00 2/07:00"                => "in:1: the hours must open and then close within one day"
  ""                                  => "there's no mass line"
}

test complaint_with {
  "charge 40.5", "charge 100.1" => "the charge is more than the battery holds"
  "charge 40.5", "charge 9.9"   => "the charge is already below the reserve"
  "charge 40.5", "charge 10"    => "accepted"
  "# flat", "\nstart_km 1.8"    => "start_km leaves no road to drive"
  "2/09:00", "09:00"            => "the deadline is before the start"
  "deadline", "#"               => "there's no deadline line"
  "road", "#"                   => "there's no road line"
  "sun", "#"                    => "there's no sun line"
}

// Each line mends the mistake that was reported, which brings out the next.
test "what a race lacks is reported in a fixed order" {
  steps = [
    ("there's no mass line", "mass 250\ndrag_area 0.1\nrolling_resistance 0.005"),
    ("there's no motor_efficiency line", "motor_efficiency 95\nregen_efficiency 60"),
    ("there's no electronics line", "electronics 20\npanel_area 4\npanel_efficiency 24"),
    ("there's no battery line", "battery 100"),
    ("there's no reserve line", "reserve 10"),
    ("there's no charge line", "charge 50"),
    ("there's no start line", "start 8:00"),
    ("there's no deadline line", "deadline 9:00"),
    ("there's no road line", "road 1 0 90"),
    ("start_km leaves no road to drive", "road 1 0 90"),
    ("there's no sun line", "sun 8:00 9:00 500"),
    ("there's no min_speed line", "min_speed 30"),
  ]

  var text: Text = "start_km 1"
  for (message, lines) in steps {
    expect complaint(text) == message
    text.add("\n{lines}")
  }

  expect complaint(text) == "accepted"
}

// The race also has `served` but no stop, and lacks its sun and min_speed lines.
fn first_complaint(lines: Str) -> Text {
  complaint("{car_text}\nstart 8:00\nroad 1 0 90\nserved 1\n{lines.replace("; ", "\n")}")
}

test first_complaint {
  "charge 101; deadline 7:00; start_km 1; wind 0 1 5 0" => "the charge is more than the battery holds"
  "charge 9; deadline 7:00; start_km 1; wind 0 1 5 0"   => "the charge is already below the reserve"
  "charge 50; deadline 7:00; start_km 1; wind 0 1 5 0"  => "the deadline is before the start"
  "charge 50; deadline 9:00; start_km 1; wind 0 1 5 0"  => "start_km leaves no road to drive"
  "charge 50; deadline 9:00; wind 0 1 5 0"              => "there's wind, so the first road line needs a heading line before it"
  "charge 50; deadline 9:00"                            => "served is above zero, but there's no stop where the plan starts"
}

test "the mistakes in one line are reported in a fixed order" {
  expect complaint("stop x hours road 1 2").contains("is given in minutes")
  expect complaint("stop x Ring road 1 2").contains("stop must be from")
  expect complaint("road 1 0 x Ring road 1 2").contains("limit must be from")
  expect complaint("wind 0 5 5 0\nwind 2 1 x x").contains("must end after")
  expect complaint("wind 0 5 5 0\nwind 1 2 x x").contains("begins before")
  expect complaint("roadworks 0 5 60\nroadworks 2 1 x").contains("must end after")
  expect complaint("roadworks 0 5 60\nroadworks 1 2 x").contains("begin before")
  expect complaint("sun 8:00 9:00 5\nsun 8:30 8:00 x").contains("sunshine must be from")
  expect complaint("sun 8:00 9:00 5\nsun 8:30 8:00 5").contains("must end after")
}

// The table's ranges have to fit the types that the numbers are stored in.
test "both ends of every range are accepted, and nothing beyond them" {
  is_high = each(false, true)
  words =
    Quantity.all.map(quantity => quantity.text(if is_high { quantity.high } else { quantity.low }))
  var text = "start 0:00\ndeadline 1:00\nstop {words[Int(Quantity.stop)]}\n"
  text.add("sun 0:00 1:00 {words[Int(Quantity.sunshine)]}\n")
  wind_words = words[Int(Quantity.wind_speed)..=Int(Quantity.wind_direction)].join(" ")
  text.add("heading {words[Int(Quantity.heading)]}\nwind 0 1000000 {wind_words}\n")
  text.add("crosswind {words[Int(Quantity.crosswind)]} {words[Int(Quantity.limit)]}\n")
  text.add("roadworks 0 1000000 {words[Int(Quantity.limit)]}\n")
  text.add("road {words[Int(Quantity.length)..=Int(Quantity.limit)].join(" ")}\n")

  // start_km has to be on the road, and served needs a stop there.
  text.add("road 10000 0 100\nstop 0\n".repeat(100))
  for quantity in Quantity.all {
    if quantity.is_setting() { text.add("{quantity.name} {words[Int(quantity)]}\n") }
    beyond = if is_high { quantity.high + 1 } else { quantity.low - 1 }
    expect quantity.read(quantity.text(beyond)) fails Error { .. }
  }

  expect complaint(text) == "accepted"
}

const numbers: List<Text> = [
  "0", "1", "7", "90", "300", "2000", "0.125", "-1.25", "12.5", "007", "1.",
]

const times: List<Text> = ["0:00", "8:05", "08:05:09", "24:00", "2/08:30", "99/23:59:59"]

const odd_words: List<Text> = [
  "", "-", "-0", "+1", ".5", "1e1", "301", "2001", "50.01", "-50", "10000", "10000.001", "1.0001",
  "1.2500", "0000000001", "99999999999999999999", "1-1", "1#", "1 x", "8:5", "8:60", "8:00:60",
  "8:000", "8:00:", "24:00:01", "0/8:00", "99/24:00", "100/0:00", "1/2/3:00", "é",
]

fn read_by(read_line: fn(edit Draft) fails Error) -> (Draft, Text) {
  var draft = Draft {}
  read_line(edit draft) catch error { return (draft, error.message) }
  (draft, "accepted")
}

test "a road or sun line means the same when it's read quickly" (seed: u64) {
  var rng = random.new(seed)
  for _ in 0..50 {
    is_road = rng.chance(0.5)
    var line: Text = if is_road { "road" } else { "sun" }
    for index in 0..3 {
      words = if rng.chance(0.2) {
        odd_words
      } else if is_road or index == 2 {
        numbers
      } else {
        times
      }

      line.add([" ", " ", " ", " ", "   ", "\t", ""][rng.below(7)])
      line.add(words[rng.below(words.size)])
    }

    line.add(["\n", "\n", "\r\n", " \n", "\r1\n"][rng.below(5)])
    expect read_by((edit draft) => { _ = draft.add_line(line, 0) })
      == read_by((edit draft) => draft.add(words_of(cut_line(line).0)))
  }
}

test "a heading line means the same when it's read quickly" {
  word = each(numbers + odd_words + ["360", "361", "-1"])
  line = "heading{each(" ", "  ", "\t", "")}{word}{each("\n", "\r\n", " \n", "\r1\n")}"
  expect read_by((edit draft) => { _ = draft.add_line(line, 0) })
    == read_by((edit draft) => draft.add(words_of(cut_line(line).0)))
}
