// Series, as a program that imports the package sees them.
import refcode { OutOfRange, Problem, Series }
import ./helpers {
  alphabet, guesses, just, only_guess, scrambled, swapped, symbols_of, unlabeled_invoices,
  unlabeled_orders,
}

// The orders' kind and length, with no limits on the range.
const all_orders = Series(kind: 1, groups: 2)

fn printed(kind: Int, groups: Int, number: u64) -> Text { Series(kind, groups).encode(number) }

// These were worked out by another program, from the definition in README.md. If one changes, codes
// that have been printed no longer read.
test printed {
  1, 1, 0                           => "0128"
  7, 1, 7                           => "78FE"
  16, 1, 31                         => "ZV2C"
  1, 2, 1_234_567                   => "15NM-7335"
  2, 2, 1_234_567                   => "15NM-709X"
  2, 2, 5                           => "0000-562W"
  2, 2, 4_096                       => "0040-0C0C"
  2, 2, 33_554_431                  => "ZZZZ-Z8ZQ"
  21, 3, 0                          => "0000-0000-0FGN"
  10, 3, 35_184_372_088_831         => "ZZZZ-ZZZZ-ZNSV"
  31, 4, 0                          => "0000-0000-0000-0PNE"
  31, 4, 18_446_744_073_709_551_615 => "FZZZ-ZZZZ-ZZZZ-ZJXN"
}

test "every kind has its own symbol in each of the three check places" {
  var codes = [refcode.encode(1_234_567)] + List<Text>()
  for kind in 1..=31 { codes.push(printed(kind, 2, 1_234_567)) }
  expect codes.all(code => code.starts_with("15NM-7"))
  for at in 6..9 { expect Set.of(codes.map(code => code[at])).size == 32 }
}

test "a series writes the numbers in its range, just as a wider one does" {
  series = each(unlabeled_orders, all_orders)
  expect series.encode(1_000) == "000Z-8DMX"
  expect series.encode(2_000_000) == "1X14-0AV4"
}

test "a series refuses to write a number outside its range" {
  expect unlabeled_orders.encode(999) fails OutOfRange { number: 999 }
  expect unlabeled_orders.encode(2_000_001) fails OutOfRange { number: 2_000_001 }
  expect unlabeled_invoices.encode(33_554_432) fails OutOfRange { number: 33_554_432 }
  expect all_orders.encode(2_000_001) == "1X14-146E"
  expect "{OutOfRange { number: 999 }}" == "999 is outside the series' range"
}

fn defined(kind: Int, groups: Int, lowest: u64, highest: u64?) -> Text {
  series = Series(kind, groups, lowest, highest) catch reason { return "{reason}" }
  "{series.lowest} to {series.highest}"
}

test defined {
  1, 1, 0, none       => "0 to 31"
  1, 2, 0, none       => "0 to 33554431"
  1, 3, 0, none       => "0 to 35184372088831"
  31, 4, 0, none      => "0 to 18446744073709551615"
  1, 1, 7, 7          => "7 to 7"
  1, 1, 31, none      => "31 to 31"
  1, 2, 0, 33_554_431 => "0 to 33554431"
  0, 2, 0, none       => "a series' kind must be from 1 to 31"
  32, 2, 0, none      => "a series' kind must be from 1 to 31"
  1, 0, 0, none       => "a series' length must be from 1 to 4 groups"
  1, 5, 0, none       => "a series' length must be from 1 to 4 groups"
  1, 2, 10, 9         => "the lowest number is above the highest"
  1, 1, 32, none      => "the lowest number is above the highest"
  1, 1, 0, 32         => "the highest number doesn't fit in the series' length"
  1, 2, 0, 33_554_432 => "the highest number doesn't fit in the series' length"
  1, 3, 0, 1 << 45    => "the highest number doesn't fit in the series' length"
}

test "a series with several faults is refused for the first, however far out it is" {
  far = each(-1, 257, Int.min_value(), Int.max_value())
  expect Series(far, far, 40, 32) fails :invalid_kind
  expect Series(1, far, 40, 32) fails :invalid_length
  expect Series(1, 1, 40, 32) fails :highest_too_large
}

test "a series reads its own codes, however they're typed" {
  series = each(unlabeled_orders, unlabeled_invoices)
  code = series.encode(1_234_567)
  for typed in [code, code.lower_ascii().replace("1", "l").replace("-", " ")] {
    expect series.read(typed) == :valid(1_234_567)
  }
}

test "a series reads padded codes, and those at the ends of its range" {
  expect unlabeled_invoices.read("0000-562W") == :valid(5)
  expect unlabeled_invoices.read("0040-0C0C") == :valid(4_096)
  expect unlabeled_orders.read("000Z-8DMX") == :valid(1_000)
  expect unlabeled_orders.read("1X14-0AV4") == :valid(2_000_000)
  expect Series(7, 1, 7, 7).read("78FE") == :valid(7)
  expect Series(31, 4).read("0000-0000-0000-0PNE") == :valid(0)
  expect Series(31, 4).read("FZZZ-ZZZZ-ZZZZ-ZJXN") == :valid(u64.max_value())
}

test "a code that lost or gained a group is the wrong length" {
  expect unlabeled_invoices.read(each("0040", "0040X", "0C0C", "0000-0040-0C0C", "0040-0C0C-0000"))
    == just(:wrong_length)
  expect refcode.read("0040") == :valid(0)
}

test "a placeholder made of one symbol isn't a code of any kind" {
  for kind in 1..=31 {
    for groups in 1..=4 {
      for symbol in alphabet.chars {
        expect Series(kind, groups).read("{symbol}".repeat(4 * groups)) is :rejected(_)
      }
    }
  }
}

test "a series recovers a symbol, and points to each kind of mistake" {
  expect unlabeled_orders.read("15?M-7335") == :recovered(1_234_567)
  expect only_guess(unlabeled_orders, "15[M]M-7335")
    == (:failed_check, "15NM-7335 (if character 3 is wrong)")
  expect only_guess(unlabeled_orders, "1[N5]M-7335")
    == (:failed_check, "15NM-7335 (if characters 2 and 3 are swapped)")
  expect only_guess(unlabeled_orders, "15N[]-7335")
    == (:wrong_length, "15NM-7335 (if character 4 is missing)")
  expect only_guess(unlabeled_orders, "15NM-7[#]335")
    == (:stray_character, "15NM-7335 (if character 6 is extra)")
}

test "a slip in the padding is shown in the group that's too short or too long" {
  series = Series(31, 4)
  expect only_guess(series, "0000-000[]-0000-0PNE")
    == (:wrong_length, "0000-0000-0000-0PNE (if character 8 is missing)")
  expect only_guess(series, "0000[0]-0000-0000-0PNE")
    == (:wrong_length, "0000-0000-0000-0PNE (if character 5 is extra)")
  expect only_guess(series, "000000000000[]PNE")
    == (:wrong_length, "0000-0000-0000-0PNE (if character 13 is missing)")
}

test "a number outside the range is never suggested" {
  expect unlabeled_orders.read("1Y14-146E") == just(:failed_check)
  expect unlabeled_orders.read(each("114-146E", "1XX14-146E")) == just(:wrong_length)
  expect only_guess(all_orders, "1[Y]14-146E")
    == (:failed_check, "1X14-146E (if character 2 is wrong)")
}

test "plain reading takes a series' code for a mistake" {
  expect refcode.read(each("15NM-7335", "15NM-709X", "15?M-709X")) == just(:failed_check)
}

test "a code of another kind is for something else, and the caller is told which" {
  expect unlabeled_orders.read(each("15NM-709X", "15?M-709X")) == just(:other_kind(2))
  expect unlabeled_orders.read(each("15NM-725D", "15?M-725D")) == just(:other_kind(0))
  expect "{Problem.other_kind(2)}" == "the code is for something else"

  // That comes first, even if the number is outside the range too.
  expect unlabeled_orders.read(each("0000-562W", "0000-562?")) == just(:other_kind(2))
}

test "a code outside the range isn't in use" {
  expect unlabeled_orders.read(each("1X14-146E", "1?14-146E", "000Z-7XYM", "000Z-?XYM"))
    == just(:not_in_use)
  expect "{Problem.not_in_use}" == "no such code is in use"
}

test "the older problems come before another kind or range" {
  expect unlabeled_orders.read("") == just(:empty)
  expect unlabeled_orders.read(each("15#M-709X", "1#14-146E")) == just(:stray_character)
  expect unlabeled_orders.read(each("0128", "0040", "0000-0000-0FGN")) == just(:wrong_length)
  expect unlabeled_orders.read(each("15??-709X", "1??4-146E")) == just(:too_many_unreadable)
}

test "a text that no kind would write just has a mistake in it" {
  // This is 5, padded, with plain check symbols.
  expect unlabeled_invoices.read(each("0000-54EC", "0000-54E?")) == just(:failed_check)

  // This has kind 31's check symbols, but is 2^64.
  expect Series(each(1, 31), 4).read(each("G000-0000-0000-0QDS", "?000-0000-0000-0QDS"))
    == just(:failed_check)
  expect Series(31, 4).read("0000-0000-0000-0000") == just(:failed_check)
}

test "a swap gets one suggestion in a series too" (bits: u64, place: u8) {
  series = Series(Int(bits % 31) + 1, each(1..=4))
  number = scrambled(bits) & series.highest
  symbols = symbols_of(series, number)
  at = Int(place) % (symbols.size - 1)
  typed = swapped(symbols, at)
  if typed != symbols { expect guesses(series, typed) == [(number, :swapped, at)] }
}

// The rest check what README.md says can still get through.
test "a code that lost a group can be valid in a shorter series, or as a plain code" {
  expect printed(3, 3, 1_294_537_428_128) == "15NM-7335-0RQ3"
  expect refcode.encode(1_294_537_428_128).starts_with("15NM-7335-")
  expect unlabeled_orders.read("15NM-7335") == :valid(1_234_567)
  expect refcode.read(unlabeled_invoices.encode(4_096)[..4]) == :valid(0)
}

test "another kind's code takes three wrong places to be accepted, but fewer to get a suggestion" {
  expect unlabeled_invoices.encode(1_234_567) == "15NM-709X"
  expect only_guess(unlabeled_orders, "15NM-733[X]")
    == (:failed_check, "15NM-7335 (if character 8 is wrong)")
  expect unlabeled_orders.read("15NM-733?") == :recovered(1_234_567)

  expect unlabeled_invoices.encode(1_234_705) == "15NR-HE61"
  expect unlabeled_orders.encode(1_234_702) == "15NR-E651"
  expect only_guess(unlabeled_orders, "15NR-E6[]1")
    == (:wrong_length, "15NR-E651 (if character 7 is missing)")
}
