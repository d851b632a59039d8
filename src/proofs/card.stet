// Why every number fits its column.
part of card

spec fn Largest.has(self, leg: Leg?, position: Int, row: Row) -> Bool {
  0 <= position <= @position
    and row.seconds <= @seconds
    and row.end.time <= @time
    and row.end.charge <= @charge
    and (leg is not some(:drive(segment))
      or (segment.limit <= @limit
        and listed_speed(segment, row) <= @speed
        and -@tailwind <= segment.headwind <= @headwind))
}

spec fn Largest.fits(self, ends: Ends) -> Bool {
  every column in Column.all {
    is_left_out(ends, column) or width(ends, column) >= 2 + @width(column)
  }
}

spec fn fits(ends: Ends, leg: Leg?, position: Size, row: Row) -> Bool {
  opaque

  every column in Column.all {
    is_left_out(ends, column) or width(ends, column) >= 2 + cell(column, leg, position, row).size
  }
}

proof fn smaller_ones_fit(largest: Largest, ends: Ends, leg: Leg?, position: Size, row: Row) {
  require largest.fits(ends), largest.has(leg, position, row)
  claim fits(ends, leg, position, row)

  digits.no_wider(position / 1000, largest.position / 1000)
  digits.no_wider(row.seconds, largest.seconds)
  digits.no_wider(row.end.time / calendar.day + 1, largest.time / calendar.day + 1)
  digits.no_wider(row.end.charge / 360 / 10, largest.charge / 360 / 10)
  digits.no_wider(row.end.charge, largest.charge)
  if leg is some(:drive(segment)) {
    digits.no_wider(segment.limit, largest.limit)
    digits.no_wider(listed_speed(segment, row) / 10, largest.speed / 10)
    digits.no_wider(
      Int(segment.headwind).abs() / 10,
      if segment.headwind < 0 { largest.tailwind / 10 } else { largest.headwind / 10 },
    )
  }

  prove every column in Column.all {
    cell(column, leg, position, row).size <= largest.width(column)
  }
}

// The cells from this column on.
spec fn cells_from(first: Int, ends: Ends, leg: Leg?, position: Size, row: Row) -> [u8] {
  decreases column_count - first

  if not 0 <= first < column_count { return [] }
  column = Column.all[first]
  if is_left_out(ends, column) { return cells_from(first + 1, ends, leg, position, row) }
  text = cell(column, leg, position, row)
  repeated_byte(' ', max(width(ends, column) - text.size, 0))
    + text
    + cells_from(first + 1, ends, leg, position, row)
}

// Whether a line is blank up to this column, and has its cells from there on.
spec fn is_written(
  line: [u8],
  first: Int,
  ends: Ends,
  leg: Leg?,
  position: Size,
  row: Row,
) -> Bool {
  require 0 <= first <= column_count

  start = if first == 0 { kind_width } else { ends[first - 1] }
  start >= 0
    and digits.is_blank(line, start)
    and line[start..] == cells_from(first, ends, leg, position, row)
}

proof fn one_more_line(before: [u8], rest: [u8], race: Race, rows: [Row], ends: Ends, legs: Size) {
  require rows.size == race.legs.size, legs <= rows.size, has_lines(before, race, rows, ends, legs)
  require before.size > 0,
    before[before.size - 1] == '\n',
    line_after(race, rows, ends, legs).is_prefix_of(rest)
  claim has_lines(before + rest, race, rows, ends, legs + 1)
}

proof fn keeps_lines(before: [u8], rest: [u8], race: Race, rows: [Row], ends: Ends, count: Int) {
  require has_lines(before, race, rows, ends, count)
  claim has_lines(before + rest, race, rows, ends, count)
}
