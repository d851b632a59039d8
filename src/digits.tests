import ./calendar

fn written(write: fn(edit [u8])) -> Text {
  var line = List.filled(24, u8(' '))
  write(edit line)
  line.utf8_lossy().trim_start()
}

type Tenths = Decimal(1)
type Thousandths = Decimal(3)

test "numbers come out as they're usually printed" (number: Size, time: Time) {
  expect written((edit line) => put(edit line, 24, number)) == "{number}"
  expect written((edit line) => put_tenths(edit line, 24, number)) == "{Tenths.units(number)}"
  signed = each(1, -1) * number
  expect written((edit line) => put_signed_tenths(edit line, 24, signed))
    == "{Tenths.units(signed)}"
  expect written((edit line) => put_thousandths(edit line, 24, number))
    == "{Thousandths.units(number)}"
  expect written((edit line) => put_time(edit line, 24, time)) == calendar.format_time(time)
}
