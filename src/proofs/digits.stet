// What the tables hold, and how a number is made of them.
part of digits

fn has_digits_of(n: Size) -> Bool {
  (hundreds, tens, ones) = ('0' + n / 100, '0' + n / 10 % 10, '0' + n % 10)
  zero_padded[n] == ' ' + 256 * (hundreds + 256 * (tens + 256 * ones))
    and blank_padded[n]
      == ' ' + 256 * (
        (if n < 100 { 32 } else { hundreds })
          + 256 * ((if n < 10 { 32 } else { tens }) + 256 * ones)
      )
}

fn has_every_number() -> Bool {
  for n in 0..1000 {
    if not has_digits_of(n) { return false }
  }

  true
}

const are_tables_right: Bool = has_every_number()

proof fn in_tables(n: Int) {
  require 0 <= n < 1000
  claim has_digits_of(n)

  prove are_tables_right
}

proof fn last_three(n: Int) {
  require n >= 1000
  claim decimal(n) == decimal(n / 1000) + last_digits(n, 3)
}

proof fn short_number(n: Int) {
  require 0 <= n < 1000
  claim decimal(n) == last_digits(n, if n < 10 { 1 } else if n < 100 { 2 } else { 3 })
}

pub proof fn no_wider(small: Int, large: Int) {
  require 0 <= small <= large
  claim 1 <= decimal(small).size <= decimal(large).size
  decreases large

  if small >= 10 { no_wider(small / 10, large / 10) }
}
