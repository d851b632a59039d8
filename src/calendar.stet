// Times, and the hours of the day in which a car may race.

pub const day = 86_400
const max_days = 99
pub const max_time = max_days * day - 1

// Seconds since the midnight that begins day 1.
pub type Time = Int where 0 <= it <= max_time

// Reads HH:MM or HH:MM:SS, with a prefix such as 2/ for any day but the first. 24:00 ends a day.
pub fn parse_time(text: Str) -> Time? {
  (before, after) = text.cut('/')
  day_number = if after is none { 1 } else { try before.parse_digits(10) }
  parts = (after else before).split(':').list()
  if not 2 <= parts.size <= 3 { return none }

  hours = try parts[0].parse_digits(10)
  minutes = try two_digits(parts[1])
  seconds = if parts.size == 3 { try two_digits(parts[2]) } else { 0 }
  time_of(day_number, hours, minutes, seconds)
}

// Returns none if a part is out of range.
pub inline fn time_of(day_number: Int, hours: Int, minutes: Int, seconds: Int) -> Time? {
  if not 1 <= day_number <= max_days or hours > 24 or minutes >= 60 or seconds >= 60 { return none }
  time_of_day = hours * 3600 + minutes * 60 + seconds
  if time_of_day > day { return none }
  Time.of((day_number - 1) * day + time_of_day)
}

fn two_digits(text: Str) -> Int? {
  number = try text.parse_digits(10)
  if text.size == 2 { number } else { none }
}

pub fn format_time(time: Time) -> Text {
  (hours, minutes, seconds) = (time % day / 3600, time % 3600 / 60, time % 60)
  "{time / day + 1}/{hours.zero_pad(2)}:{minutes.zero_pad(2)}:{seconds.zero_pad(2)}"
}

// The part of each day in which the race runs. The rest is night, when the car is parked. Only
// racing seconds count toward a segment or a stop.
pub data Hours { open: Int, close: Int } where 0 <= open < close <= day

pub const all_day = Hours { open: 0, close: day }

// Whether the second that begins at this time is a racing second.
pub fn Hours.is_open(self, time: Time) -> Bool { @open <= time % day < @close }

pub fn Hours.racing_seconds(self, from: Time, to: Time) -> Int {
  @racing_seconds_before(to) - @racing_seconds_before(from)
}

fn Hours.racing_seconds_before(self, time: Time) -> Int {
  time / day * (@close - @open) + (time % day).clamp(@open, @close) - @open
}

// `racing_seconds` counts just the seconds that are open.
pub proof fn racing_seconds_count(hours: Hours, from: Time, to: Time) {
  require from <= to
  claim hours.racing_seconds(from, to) == range_list(from, to).count(time => hours.is_open(time))
  decreases to

  if from < to {
    racing_seconds_count(hours, from, to - 1)
    one_more_second(hours, from, to - 1)
  }
}

pub proof fn one_more_second(hours: Hours, from: Time, time: Time) {
  require time < max_time
  claim hours.racing_seconds(from, time + 1)
    == hours.racing_seconds(from, time) + if hours.is_open(time) { 1 } else { 0 }
}

pub proof fn racing_seconds_grow(hours: Hours, from: Time, to: Time) {
  claim if from < to {
    hours.racing_seconds(from, to) >= if hours.is_open(to - 1) { 1 } else { 0 }
  }
}

// This is why time can be taken a whole stretch at once, up to the next change.
pub proof fn steady_hours(hours: Hours, from: Time, time: Time, later: Time) {
  require time <= later <= hours.next_change(time)
  claim later == hours.next_change(time) or hours.is_open(later) == hours.is_open(time)
  claim hours.racing_seconds(from, later)
    == hours.racing_seconds(from, time) + if hours.is_open(time) { later - time } else { 0 }
}

// The first time at which this many racing seconds have passed. So a night belongs to whatever
// comes after it.
pub fn Hours.after(self, from: Time, seconds: Int) -> Time {
  require 0 <= seconds <= @racing_seconds(from, max_time)
  claim @is_first_after(from, seconds, result)

  if seconds == 0 { return from }
  last_second = @racing_seconds_before(from) + seconds - 1
  (days, into_day) = (last_second / (@close - @open), last_second % (@close - @open))
  time = days * day + @open + into_day

  time + 1
}

pub spec fn Hours.is_first_after(self, from: Time, seconds: Int, time: Time) -> Bool {
  @racing_seconds(from, time) == seconds and (time == from or (time > from and @is_open(time - 1)))
}

// The next time that the race opens or closes, or that a day begins.
pub fn Hours.next_change(self, time: Time) -> Int {
  time_of_day = time % day
  next = if time_of_day < @open { @open } else if time_of_day < @close { @close } else { day }
  time - time_of_day + next
}
