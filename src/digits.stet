// Writes numbers into a line so that they end at a given place. Each may also blank up to three
// bytes to its left.
import ./calendar { Time, day }

// The four bytes for each number below a thousand, as in " 007" and "   7".
const zero_padded: List<u32> = List.filled_by(1000, n => " {n.zero_pad(3)}".bytes.load_le32(0))
const blank_padded: List<u32> = List.filled_by(1000, n => "{n}".pad_start(4).bytes.load_le32(0))

pub inline fn put(edit line: [u8], end: Size, number: Size) {
  var rest = number, at = end - 4
  while rest >= 1000 {
    line.store_le32(at, zero_padded[rest % 1000])
    (rest, at) = (rest / 1000, at - 3)
  }

  line.store_le32(at, blank_padded[rest])
}

pub inline fn put_tenths(edit line: [u8], end: Size, tenths: Size) {
  put_after(edit line, end, '.', 1, tenths % 10)
  put(edit line, end - 2, tenths / 10)
}

pub inline fn put_thousandths(edit line: [u8], end: Size, thousandths: Size) {
  put_after(edit line, end, '.', 3, thousandths % 1000)
  put(edit line, end - 4, thousandths / 1000)
}

pub inline fn put_time(edit line: [u8], end: Size, time: Time) {
  put_after(edit line, end, ':', 2, time % 60)
  put_after(edit line, end - 3, ':', 2, time % 3600 / 60)
  put_after(edit line, end - 6, '/', 2, time % day / 3600)
  put(edit line, end - 9, time / day + 1)
}

// Puts a mark, and then this many digits.
inline fn put_after(edit line: [u8], end: Size, mark: u8, count: Size, number: Size) {
  line.store_le32(end - 4, zero_padded[number])
  line[end - count - 1] = mark
}
