// The codes that are written, which can never change.
import refcode { OutOfRange, Series, encode }
import ./helpers { all_orders, invoices, orders, purchases, unlabeled_invoices, unlabeled_orders }

// These were worked out by another program, which searched for the check symbols that give the row
// its three roots. If one changes, codes that have been printed no longer read.
test encode {
  0                          => "0040"
  31                         => "ZBDR"
  32                         => "0001-0MN8"
  1_234_567                  => "15NM-725D"
  20_270_106                 => "KAK0-TX6H"
  33_554_431                 => "ZZZZ-ZAK7"
  33_554_432                 => "0001-0000-0376"
  9_876_543_210_123          => "8ZE7-XK0M-BXHD"
  35_184_372_088_831         => "ZZZZ-ZZZZ-ZZ01"
  35_184_372_088_832         => "0001-0000-0000-00NJ"
  18_446_744_073_709_551_615 => "FZZZ-ZZZZ-ZZZZ-ZDNP"
}

fn printed(kind: Int, groups: Int, number: u64) -> Text { Series(kind, groups).encode(number) }

// These were worked out by another program, from the definition in README.md. If one changes, codes
// that have been printed no longer read.
test printed {
  1, 1, 0                           => "0128"
  7, 1, 7                           => "78FE"
  16, 1, 31                         => "ZV2C"
  1, 2, 1_234_567                   => "15NM-7335"
  2, 2, 1_234_567                   => "15NM-709X"
  2, 2, 5                           => "0000-562W"
  2, 2, 4_096                       => "0040-0C0C"
  2, 2, 33_554_431                  => "ZZZZ-Z8ZQ"
  21, 3, 0                          => "0000-0000-0FGN"
  10, 3, 35_184_372_088_831         => "ZZZZ-ZZZZ-ZNSV"
  31, 4, 0                          => "0000-0000-0000-0PNE"
  31, 4, 18_446_744_073_709_551_615 => "FZZZ-ZZZZ-ZZZZ-ZJXN"
}

test "every kind has its own symbol in each of the three check places" {
  var codes = [encode(1_234_567)] + List<Text>()
  for kind in 1..=31 { codes.push(printed(kind, 2, 1_234_567)) }
  expect codes.all(code => code.starts_with("15NM-7"))
  for at in 6..9 { expect Set.of(codes.map(code => code[at])).size == 32 }
}

test "a series writes the numbers in its range, just as a wider one does" {
  series = each(unlabeled_orders, all_orders)
  expect series.encode(1_000) == "000Z-8DMX"
  expect series.encode(2_000_000) == "1X14-0AV4"
}

test "a series refuses to write a number outside its range" {
  expect unlabeled_orders.encode(999) fails OutOfRange { number: 999 }
  expect unlabeled_orders.encode(2_000_001) fails OutOfRange { number: 2_000_001 }
  expect unlabeled_invoices.encode(33_554_432) fails OutOfRange { number: 33_554_432 }
  expect all_orders.encode(2_000_001) == "1X14-146E"
  expect "{OutOfRange { number: 999 }}" == "999 is outside the series' range"
}

test "a series writes its codes without its label" {
  expect orders.encode(1_234_567) == "15NM-7335"
  expect invoices.encode(1_234_567) == "15NM-709X"
  expect purchases.encode(1_234_567) == "15NM-76X8"
}
