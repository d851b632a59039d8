test parse_time {
  "8:05"                   => 29_100
  "08:05:09"               => 29_109
  "2/00:00"                => day
  "24:00"                  => day
  "99/23:59:59"            => max_time
  "99/24:00"               => none
  "24:00:01"               => none
  "0/08:00"                => none
  "100/00:00"              => none
  "08:60"                  => none
  "08:5"                   => none
  "-8:00"                  => none
  "8"                      => none
  "8:00:00:00"             => none
  "9223372036854775807:00" => none
}

expect format_time(day + 29_109) == "2/08:05:09"

test "a printed time reads back" (time: Time) { expect parse_time(format_time(time)) == time }

test "racing seconds agree with counting them one by one" (hours: Hours, start: u32, length: u16) {
  from = Int(start) % (3 * day)
  var count = 0
  for time in from..from + length {
    if not hours.is_open(time) { continue }
    count += 1
    if count % 97 == 1 { expect hours.after(from, count) == time + 1 }
  }

  expect hours.racing_seconds(from, from + length) == count
}

test "a night comes after the second that ends a day's racing" {
  hours = Hours { open: 100, close: 200 }
  expect hours.after(50, 0) == 50
  expect hours.after(50, 100) == 200
  expect hours.after(50, 101) == day + 101
  expect [0, 100, 199, 200].map(time => hours.next_change(time)) == [100, 200, 200, day]
}
