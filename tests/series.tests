// Series, as a program that imports the package sees them.
import refcode { Mistake, OutOfRange, Problem, Reading, Rejection, Series }

const orders = Series(kind: 1, groups: 2, lowest: 1_000, highest: 2_000_000)
const invoices = Series(kind: 2, groups: 2)
const all_orders = Series(kind: 1, groups: 2)

fn printed(kind: Int, groups: Int, number: u64) -> Text { Series(kind, groups).encode(number) }

// These were worked out by another program, from the definition in README.md. If one changes, codes
// that have been printed no longer read.
test printed {
  1, 1, 0                           => "0128"
  7, 1, 7                           => "78FE"
  16, 1, 31                         => "ZV2C"
  1, 2, 1_234_567                   => "15NM-7335"
  2, 2, 1_234_567                   => "15NM-709X"
  2, 2, 5                           => "0000-562W"
  2, 2, 4_096                       => "0040-0C0C"
  2, 2, 33_554_431                  => "ZZZZ-Z8ZQ"
  21, 3, 0                          => "0000-0000-0FGN"
  10, 3, 35_184_372_088_831         => "ZZZZ-ZZZZ-ZNSV"
  31, 4, 0                          => "0000-0000-0000-0PNE"
  31, 4, 18_446_744_073_709_551_615 => "FZZZ-ZZZZ-ZZZZ-ZJXN"
}

test "every kind has its own symbol in each of the three check places" {
  var codes = [refcode.encode(1_234_567)] + List<Text>()
  for kind in 1..=31 { codes.push(printed(kind, 2, 1_234_567)) }
  expect codes.all(code => code.starts_with("15NM-7"))
  for at in 6..9 { expect Set.of(codes.map(code => code[at])).size == 32 }
}

test "a series writes the numbers in its range, just as a wider one does" {
  series = each(orders, all_orders)
  expect series.encode(1_000) == "000Z-8DMX"
  expect series.encode(2_000_000) == "1X14-0AV4"
}

test "a series refuses to write a number outside its range" {
  expect orders.encode(999) fails OutOfRange { number: 999 }
  expect orders.encode(2_000_001) fails OutOfRange { number: 2_000_001 }
  expect invoices.encode(33_554_432) fails OutOfRange { number: 33_554_432 }
  expect all_orders.encode(2_000_001) == "1X14-146E"
  expect "{OutOfRange { number: 999 }}" == "999 is outside the series' range"
}

fn defined(kind: Int, groups: Int, lowest: u64, highest: u64?) -> Text {
  series = Series(kind, groups, lowest, highest) catch reason { return "{reason}" }
  "{series.lowest} to {series.highest}"
}

test defined {
  1, 1, 0, none       => "0 to 31"
  1, 2, 0, none       => "0 to 33554431"
  1, 3, 0, none       => "0 to 35184372088831"
  31, 4, 0, none      => "0 to 18446744073709551615"
  1, 1, 7, 7          => "7 to 7"
  1, 1, 31, none      => "31 to 31"
  1, 2, 0, 33_554_431 => "0 to 33554431"
  0, 2, 0, none       => "a series' kind must be from 1 to 31"
  32, 2, 0, none      => "a series' kind must be from 1 to 31"
  1, 0, 0, none       => "a series' length must be from 1 to 4 groups"
  1, 5, 0, none       => "a series' length must be from 1 to 4 groups"
  1, 2, 10, 9         => "the lowest number is above the highest"
  1, 1, 32, none      => "the lowest number is above the highest"
  1, 1, 0, 32         => "the highest number doesn't fit in the series' length"
  1, 2, 0, 33_554_432 => "the highest number doesn't fit in the series' length"
  1, 3, 0, 1 << 45    => "the highest number doesn't fit in the series' length"
}

test "a series with several faults is refused for the first, however far out it is" {
  far = each(-1, 257, Int.min_value(), Int.max_value())
  expect Series(far, far, 40, 32) fails :invalid_kind
  expect Series(1, far, 40, 32) fails :invalid_length
  expect Series(1, 1, 40, 32) fails :highest_too_large
}

test "a series reads its own codes, however they're typed" {
  series = each(orders, invoices)
  code = series.encode(1_234_567)
  for typed in [code, code.lower_ascii().replace("1", "l").replace("-", " ")] {
    expect series.read(typed) == :valid(1_234_567)
  }
}

test "a series reads padded codes, and those at the ends of its range" {
  expect invoices.read("0000-562W") == :valid(5)
  expect invoices.read("0040-0C0C") == :valid(4_096)
  expect orders.read("000Z-8DMX") == :valid(1_000)
  expect orders.read("1X14-0AV4") == :valid(2_000_000)
  expect Series(7, 1, 7, 7).read("78FE") == :valid(7)
  expect Series(31, 4).read("0000-0000-0000-0PNE") == :valid(0)
  expect Series(31, 4).read("FZZZ-ZZZZ-ZZZZ-ZJXN") == :valid(u64.max_value())
}

// A rejection with no suggestions.
fn just(problem: Problem) -> Reading { :rejected(Rejection { problem, suggestions: [] }) }

test "a code that lost or gained a group is the wrong length" {
  expect invoices.read(each("0040", "0040X", "0C0C", "0000-0040-0C0C", "0040-0C0C-0000"))
    == just(:wrong_length)
  expect refcode.read("0040") == :valid(0)
}

test "a placeholder made of one symbol isn't a code of any kind" {
  for kind in 1..=31 {
    for groups in 1..=4 {
      for symbol in "0123456789ABCDEFGHJKMNPQRSTVWXYZ".chars {
        expect Series(kind, groups).read("{symbol}".repeat(4 * groups)) is :rejected(_)
      }
    }
  }
}

// Each suggestion's number, mistake and position, and what it underlines.
fn guesses(series: Series, typed: Str) -> List<(u64, Mistake, Int, Text)> {
  :rejected(rejection) = series.read(typed) else panic("{typed} wasn't rejected")
  for guess in rejection.suggestions { expect guess.code == series.encode(guess.number) }
  rejection.suggestions.map(guess => {
    underlined = "{typed[..guess.start]}[{typed[guess.start..guess.end]}]{typed[guess.end..]}"
    (guess.number, guess.mistake, guess.position, underlined)
  })
}

test "a series recovers a symbol, and points to each kind of mistake" {
  expect orders.read("15?M-7335") == :recovered(1_234_567)
  expect guesses(orders, "15MM-7335") == [(1_234_567, :wrong, 2, "15[M]M-7335")]
  expect guesses(orders, "1N5M-7335") == [(1_234_567, :swapped, 1, "1[N5]M-7335")]
  expect guesses(orders, "15N-7335") == [(1_234_567, :missing, 3, "15N[]-7335")]
  expect guesses(orders, "15NM-7#335") == [(1_234_567, :extra, 5, "15NM-7[#]335")]
}

test "a slip in the padding is shown in the group that's too short or too long" {
  series = Series(31, 4)
  expect guesses(series, "0000-000-0000-0PNE") == [(0, :missing, 7, "0000-000[]-0000-0PNE")]
  expect guesses(series, "00000-0000-0000-0PNE") == [(0, :extra, 4, "0000[0]-0000-0000-0PNE")]
  expect guesses(series, "000000000000PNE") == [(0, :missing, 12, "000000000000[]PNE")]
}

test "a number outside the range is never suggested" {
  expect orders.read("1Y14-146E") == just(:failed_check)
  expect orders.read(each("114-146E", "1XX14-146E")) == just(:wrong_length)
  expect guesses(all_orders, "1Y14-146E") == [(2_000_001, :wrong, 1, "1[Y]14-146E")]
}

test "plain reading takes a series' code for a mistake" {
  expect refcode.read(each("15NM-7335", "15NM-709X", "15?M-709X")) == just(:failed_check)
}

test "a code of another kind is for something else, and the caller is told which" {
  expect orders.read(each("15NM-709X", "15?M-709X")) == just(:other_kind(2))
  expect orders.read(each("15NM-725D", "15?M-725D")) == just(:other_kind(0))
  expect "{Problem.other_kind(2)}" == "the code is for something else"

  // That comes first, even if the number is outside the range too.
  expect orders.read(each("0000-562W", "0000-562?")) == just(:other_kind(2))
}

test "a code outside the range isn't in use" {
  expect orders.read(each("1X14-146E", "1?14-146E", "000Z-7XYM", "000Z-?XYM")) == just(:not_in_use)
  expect "{Problem.not_in_use}" == "no such code is in use"
}

test "the older problems come before another kind or range" {
  expect orders.read("") == just(:empty)
  expect orders.read(each("15#M-709X", "1#14-146E")) == just(:stray_character)
  expect orders.read(each("0128", "0040", "0000-0000-0FGN")) == just(:wrong_length)
  expect orders.read(each("15??-709X", "1??4-146E")) == just(:too_many_unreadable)
}

test "a text that no kind would write just has a mistake in it" {
  // This is 5, padded, with plain check symbols.
  expect invoices.read(each("0000-54EC", "0000-54E?")) == just(:failed_check)

  // This has kind 31's check symbols, but is 2^64.
  expect Series(each(1, 31), 4).read(each("G000-0000-0000-0QDS", "?000-0000-0000-0QDS"))
    == just(:failed_check)
  expect Series(31, 4).read("0000-0000-0000-0000") == just(:failed_check)
}

test "a swap gets one suggestion in a series too" (bits: u64, place: u8) {
  series = Series(Int(bits % 31) + 1, each(1..=4))
  number = (bits *% 0x9e37_79b9_7f4a_7c15) & series.highest
  symbols = series.encode(number).replace("-", "")
  at = Int(place) % (symbols.size - 1)
  typed = "{symbols[..at]}{symbols[at + 1..at + 2]}{symbols[at..at + 1]}{symbols[at + 2..]}"
  if typed != symbols {
    expect guesses(series, typed) is [(found, :swapped, position, _)]
      and found == number
      and position == at
  }
}

// The rest check what README.md says can still get through.
test "a code that lost a group can be valid in a shorter series, or as a plain code" {
  expect printed(3, 3, 1_294_537_428_128) == "15NM-7335-0RQ3"
  expect refcode.encode(1_294_537_428_128).starts_with("15NM-7335-")
  expect orders.read("15NM-7335") == :valid(1_234_567)
  expect refcode.read(invoices.encode(4_096)[..4]) == :valid(0)
}

test "another kind's code takes three wrong places to be accepted, but fewer to get a suggestion" {
  expect invoices.encode(1_234_567) == "15NM-709X"
  expect guesses(orders, "15NM-733X") == [(1_234_567, :wrong, 7, "15NM-733[X]")]
  expect orders.read("15NM-733?") == :recovered(1_234_567)

  expect invoices.encode(1_234_705) == "15NR-HE61"
  expect orders.encode(1_234_702) == "15NR-E651"
  expect guesses(orders, "15NR-E61") == [(1_234_702, :missing, 6, "15NR-E6[]1")]
}
