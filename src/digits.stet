// Writes numbers into a line so that they end at a given place. Each may also blank up to three
// bytes to its left.
import ./calendar { Time, day }

part proofs/digits

// The four bytes for each number below a thousand, as in " 007" and "   7".
const zero_padded: List<u32> = List.filled_by(1000, n => " {n.zero_pad(3)}".bytes.load_le32(0))
const blank_padded: List<u32> = List.filled_by(1000, n => "{n}".pad_start(4).bytes.load_le32(0))

// Whether a line has only blanks up to this text, which ends at `end`, and is as it was after that.
pub spec fn is_put(before: [u8], after: [u8], end: Int, text: [u8]) -> Bool {
  text.size <= end <= before.size
    and after.size == before.size
    and is_blank(after, end - text.size)
    and after[end - text.size..] == text + before[end..]
}

pub spec fn is_blank(line: [u8], end: Int) -> Bool {
  end <= line.size and every at in 0..end { line[at] == ' ' }
}

// The last one, two or three digits of a number, even if they're zeros.
spec fn last_digits(number: Int, count: Int) -> [u8] {
  require number >= 0, 1 <= count <= 3

  [u8(48 + number / 100 % 10), u8(48 + number / 10 % 10), u8(48 + number % 10)][3 - count..]
}

pub spec fn tenths_text(tenths: Size) -> [u8] {
  decimal(tenths / 10) + ['.'] + last_digits(tenths, 1)
}

pub spec fn signed_tenths_text(tenths: Int) -> [u8] {
  require tenths.abs() <= 1 << 56

  if tenths < 0 { ['-'] + tenths_text(-tenths) } else { tenths_text(tenths) }
}

pub spec fn thousandths_text(count: Size) -> [u8] {
  decimal(count / 1000) + ['.'] + last_digits(count, 3)
}

pub spec fn time_text(time: Time) -> [u8] {
  decimal(time / day + 1)
    + ['/']
    + last_digits(time % day / 3600, 2)
    + [':']
    + last_digits(time % 3600 / 60, 2)
    + [':']
    + last_digits(time % 60, 2)
}

pub inline fn put(edit line: [u8], end: Size, number: Size) {
  proved require is_blank(line, end - 3)
  claim is_put(old line, line, end, decimal(number))

  var rest = number, at = end - 4
  spec var written: [u8] = []
  while rest >= 1000 {
    invariant (written.size == 0 or end <= line.size)
      and at + 4 + written.size == end
      and is_blank(line, at + 1)
    invariant decimal(number) == decimal(rest) + written
    invariant end > line.size or at < 0 or line[at + 4..] == written + (old line)[end..]

    proof {
      in_tables(rest % 1000)
      last_three(rest)
    }

    spec before = line
    line.store_le32(at, zero_padded[rest % 1000])
    prove line[at + 1..] == last_digits(rest, 3) + before[at + 4..]
    spec written = last_digits(rest, 3) + written
    (rest, at) = (rest / 1000, at - 3)
  }

  proof {
    in_tables(rest)
    short_number(rest)
  }

  spec before = line
  line.store_le32(at, blank_padded[rest])
  prove is_put(before, line, at + 4, decimal(rest))
}

pub inline fn put_tenths(edit line: [u8], end: Size, tenths: Size) {
  proved require is_blank(line, end)
  claim is_put(old line, line, end, tenths_text(tenths))

  put_after(edit line, end, '.', 1, tenths % 10)
  put(edit line, end - 2, tenths / 10)
}

pub fn put_signed_tenths(edit line: [u8], end: Size, tenths: Int) {
  proved require is_blank(line, end) and tenths.abs() <= 1 << 56
  claim is_put(old line, line, end, signed_tenths_text(tenths))

  put_tenths(edit line, end, tenths.abs())
  if tenths < 0 { line[end - "-{-tenths / 10}.0".size] = '-' }
}

pub inline fn put_thousandths(edit line: [u8], end: Size, thousandths: Size) {
  proved require is_blank(line, end)
  claim is_put(old line, line, end, thousandths_text(thousandths))

  put_after(edit line, end, '.', 3, thousandths % 1000)
  put(edit line, end - 4, thousandths / 1000)
}

pub inline fn put_time(edit line: [u8], end: Size, time: Time) {
  proved require is_blank(line, end)
  claim is_put(old line, line, end, time_text(time))

  put_after(edit line, end, ':', 2, time % 60)
  put_after(edit line, end - 3, ':', 2, time % 3600 / 60)
  put_after(edit line, end - 6, '/', 2, time % day / 3600)
  put(edit line, end - 9, time / day + 1)
}

// Puts a mark, and then this many digits.
inline fn put_after(edit line: [u8], end: Size, mark: u8, count: Size, number: Size) {
  proved require 1 <= count <= 3 and is_blank(line, end - 3)
  claim is_blank(line, end - 3 - if count == 3 { 1 } else { 0 })
  claim line[end - count - 1..] == [mark] + last_digits(number, count) + (old line)[end..]

  proof if number < 1000 { in_tables(number) }
  line.store_le32(end - 4, zero_padded[number])
  line[end - count - 1] = mark
}
