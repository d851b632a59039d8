// Quickly reads the three kinds of line that a long race has thousands of, when they hold nothing
// but plainly written numbers. It returns none for any other line, which the input module then
// reads or refuses. So it has to accept nothing that the input module wouldn't.
import ./calendar { Time }
import ./car { Grade, Irradiance, Meters, Speed }
import ./race { Segment }
import ./wind { Degrees }

pub data Sunshine { from: u32, to: u32, irradiance: u16 }

pub inline fn Sunshine.new(from: Time, to: Time, irradiance: Irradiance) -> Sunshine {
  Sunshine { from: u32(from), to: u32(to), irradiance: u16(irradiance) }
}

// After a line has been read, `at` is where the next one begins.
pub data Cursor { text: [u8], at: Size }

pub inline fn Cursor.road_line(edit self) -> Segment? {
  if not @text[@at..].starts_with("road") { return none }
  @at += 4
  meters = try Meters.of(try @number(3))
  grade = try Grade.of(try @number(2))
  limit = try Speed.of(try @number(0))
  if @skip_line_end() { Segment(meters, grade, limit) } else { none }
}

pub inline fn Cursor.sun_line(edit self) -> Sunshine? {
  if not @text[@at..].starts_with("sun") { return none }
  @at += 3
  from = try @time()
  to = try @time()
  irradiance = try Irradiance.of(try @number(0))
  if @skip_line_end() { Sunshine(from, to, irradiance) } else { none }
}

pub inline fn Cursor.heading_line(edit self) -> Degrees? {
  if not @text[@at..].starts_with("heading") { return none }
  @at += 7
  degrees = try Degrees.of(try @number(0))
  if @skip_line_end() { degrees } else { none }
}

inline fn Cursor.skip(edit self, byte: u8) -> Bool {
  if @text.get(@at) != byte { return false }
  @at += 1
  true
}

inline fn Cursor.skip_spaces(edit self) -> Bool {
  if not @skip(' ') { return false }
  while @skip(' ') {}
  true
}

inline fn Cursor.skip_line_end(edit self) -> Bool { @skip('\n') or (@skip('\r') and @skip('\n')) }

inline fn Cursor.digit(edit self) -> Int? {
  byte = try @text.get(@at)
  if not byte.is_digit() { return none }
  @at += 1
  Int(byte - '0')
}

// It stops partway through a number that's beyond every range, and then the line doesn't go on as
// it should.
inline fn Cursor.digits(edit self) -> Int? {
  var number = try @digit()
  while number < 100_000 and @digit() is some(digit) { number = number * 10 + digit }
  number
}

// Returns a count of the last of these decimal places.
inline fn Cursor.number(edit self, places: Size) -> Int? {
  if not @skip_spaces() { return none }

  // A grade's sign is too hard to predict for a branch.
  minus_signs = Int(@text.get(@at) == '-')
  @at += minus_signs
  var count = try @digits()
  has_point = @skip('.')
  for _ in 0..places {
    count *= 10
    if has_point and @digit() is some(digit) { count += digit }
  }

  count * (1 - 2 * minus_signs)
}

inline fn Cursor.time(edit self) -> Time? {
  if not @skip_spaces() { return none }
  var day_number = 1, hours = try @digits()
  if @skip('/') { (day_number, hours) = (hours, try @digits()) }
  if not @skip(':') { return none }
  minutes = try @two_digits()
  seconds = if @skip(':') { try @two_digits() } else { 0 }
  calendar.time_of(day_number, hours, minutes, seconds)
}

inline fn Cursor.two_digits(edit self) -> Int? {
  tens = try @digit()
  tens * 10 + (try @digit())
}
