// Series, as a program that imports the package sees them.
import refcode { OutOfRange, Series }

const orders = Series(kind: 1, groups: 2, lowest: 1_000, highest: 2_000_000)
const invoices = Series(kind: 2, groups: 2)
const all_orders = Series(kind: 1, groups: 2)

fn printed(kind: Int, groups: Int, number: u64) -> Text { Series(kind, groups).encode(number) }

// These were worked out by another program, from the definition in README.md. If one changes, codes
// that have been printed no longer read.
test printed {
  1, 1, 0                           => "0128"
  7, 1, 7                           => "78FE"
  16, 1, 31                         => "ZV2C"
  1, 2, 1_234_567                   => "15NM-7335"
  2, 2, 1_234_567                   => "15NM-709X"
  2, 2, 5                           => "0000-562W"
  2, 2, 4_096                       => "0040-0C0C"
  2, 2, 33_554_431                  => "ZZZZ-Z8ZQ"
  21, 3, 0                          => "0000-0000-0FGN"
  10, 3, 35_184_372_088_831         => "ZZZZ-ZZZZ-ZNSV"
  31, 4, 0                          => "0000-0000-0000-0PNE"
  31, 4, 18_446_744_073_709_551_615 => "FZZZ-ZZZZ-ZZZZ-ZJXN"
}

test "every kind has its own symbol in each of the three check places" {
  var codes = [refcode.encode(1_234_567)] + List<Text>()
  for kind in 1..=31 { codes.push(printed(kind, 2, 1_234_567)) }
  expect codes.all(code => code.starts_with("15NM-7"))
  for at in 6..9 { expect Set.of(codes.map(code => code[at])).size == 32 }
}

test "a series writes the numbers in its range, just as a wider one does" {
  series = each(orders, all_orders)
  expect series.encode(1_000) == "000Z-8DMX"
  expect series.encode(2_000_000) == "1X14-0AV4"
}

test "a series refuses to write a number outside its range" {
  expect orders.encode(999) fails OutOfRange { number: 999 }
  expect orders.encode(2_000_001) fails OutOfRange { number: 2_000_001 }
  expect invoices.encode(33_554_432) fails OutOfRange { number: 33_554_432 }
  expect all_orders.encode(2_000_001) == "1X14-146E"
  expect "{OutOfRange { number: 999 }}" == "999 is outside the series' range"
}

fn defined(kind: Int, groups: Int, lowest: u64, highest: u64?) -> Text {
  series = Series(kind, groups, lowest, highest) catch reason { return "{reason}" }
  "{series.lowest} to {series.highest}"
}

test defined {
  1, 1, 0, none       => "0 to 31"
  1, 2, 0, none       => "0 to 33554431"
  1, 3, 0, none       => "0 to 35184372088831"
  31, 4, 0, none      => "0 to 18446744073709551615"
  1, 1, 7, 7          => "7 to 7"
  1, 1, 31, none      => "31 to 31"
  1, 2, 0, 33_554_431 => "0 to 33554431"
  0, 2, 0, none       => "a series' kind must be from 1 to 31"
  32, 2, 0, none      => "a series' kind must be from 1 to 31"
  1, 0, 0, none       => "a series' length must be from 1 to 4 groups"
  1, 5, 0, none       => "a series' length must be from 1 to 4 groups"
  1, 2, 10, 9         => "the lowest number is above the highest"
  1, 1, 32, none      => "the lowest number is above the highest"
  1, 1, 0, 32         => "the highest number doesn't fit in the series' length"
  1, 2, 0, 33_554_432 => "the highest number doesn't fit in the series' length"
  1, 3, 0, 1 << 45    => "the highest number doesn't fit in the series' length"
}

test "a series with several faults is refused for the first, however far out it is" {
  far = each(-1, 257, Int.min_value(), Int.max_value())
  expect Series(far, far, 40, 32) fails :invalid_kind
  expect Series(1, far, 40, 32) fails :invalid_length
  expect Series(1, 1, 40, 32) fails :highest_too_large
}
