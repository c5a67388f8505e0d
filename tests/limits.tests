// What README.md says can get through, or can mislead. These record limits of the format, and most
// can't be mended without changing what printed codes mean.
import refcode { Series, encode, read }
import ./helpers { character, invoices, just, only_guess, unlabeled_invoices, unlabeled_orders }

fn is_accepted(typed: Str) -> Bool { read(typed) is not :rejected(_) }

fn count_accepted(count: Int, text_for: fn(Int) -> Text) -> Int {
  var accepted = 0
  for n in 0..count {
    if is_accepted(text_for(n)) { accepted += 1 }
  }

  accepted
}

fn digit(n: Int, place: Int) -> Text { character(u8((n >> (5 * place)) & 31)) }

test "one in 32,768 ways to fill three places gets through, or one in 1,024 beside a ?" {
  expect count_accepted(32_768, n => "X{digit(n, 2)}NM-{digit(n, 1)}2{digit(n, 0)}D") == 1
  expect count_accepted(1_024, n => "X?NM-{digit(n, 1)}2{digit(n, 0)}D") == 1
}

test "a symbol left out, and a symbol or a ? added elsewhere, can give another number" {
  expect read("15N2-TAMY") == :valid(1_234_010)
  expect read("5N2T-7AMY") == :valid(5_933_895)
  expect read("5N2T-?AMY") == :recovered(5_933_895)
}

test "each of 4096 to 4127 reads as 0 once its last group is lost" {
  for number in 4096..=4127 { expect read(encode(u64(number))[..4]) == :valid(0) }
}

test "up to 10,000, a lost last group gets through 32 times, or 1,024 times after a ?" {
  // The numbers below 32 have only one group.
  expect count_accepted(10_001 - 32, n => encode(u64(n + 32))[..4]) == 32
  expect count_accepted(10_001 - 32, n => "{encode(u64(n + 32))[..3]}?") == 1_024
}

test "a lost first group, or several lost groups, get through for whole runs of numbers" {
  for number in 356_224..=356_255 {
    expect read(encode(u64(number))[5..]) == :valid(u64(number % 32))
  }

  // These are the ends of a run, since a code begins with its number's highest digits.
  for number in [1 << 32, (1 << 32) + 33_554_431] {
    expect read(encode(u64(number))[..4]) == :valid(0)
  }
}

test "a code that lost a group can be valid in a shorter series, or as a plain code" {
  expect Series(3, 3).encode(1_294_537_428_128) == "15NM-7335-0RQ3"
  expect refcode.encode(1_294_537_428_128).starts_with("15NM-7335-")
  expect unlabeled_orders.read("15NM-7335") == :valid(1_234_567)
  expect refcode.read(unlabeled_invoices.encode(4_096)[..4]) == :valid(0)
}

test "another kind's code takes three wrong places to be accepted, but fewer to get a suggestion" {
  expect unlabeled_invoices.encode(1_234_567) == "15NM-709X"
  expect only_guess(unlabeled_orders, "15NM-733[X]")
    == (:failed_check, "15NM-7335 (if character 8 is wrong)")
  expect unlabeled_orders.read("15NM-733?") == :recovered(1_234_567)

  expect unlabeled_invoices.encode(1_234_705) == "15NR-HE61"
  expect unlabeled_orders.encode(1_234_702) == "15NR-E651"
  expect only_guess(unlabeled_orders, "15NR-E6[]1")
    == (:wrong_length, "15NR-E651 (if character 7 is missing)")
}

test "a label can make up for as many lost symbols as it has letters" {
  expect invoices.encode(1_271_564) == "16SR-C15A"
  expect invoices.read("INV-16SR-C") == :valid(1_764_390)
}

test "a code that begins like the label can be another number if more is typed after it" {
  expect invoices.read("1NVA-B8WC") == :valid(1_764_683)
  expect invoices.read("1NVA-B8WC 15A") == :valid(10_855_308)
  expect invoices.encode(10_855_308) == "AB8W-C15A"
  expect unlabeled_invoices.read("1NVA-B8WC 15A") == just(:wrong_length)
}

test "a label and a ? for a whole group are recovered as another number once in 1,024 times" {
  expect invoices.encode(3_985_871) == "3SME-FPK6"
  expect invoices.read("INV-3SME-?") == :recovered(1_764_473)
  expect invoices.encode(1_764_473) == "1NV3-SMEJ"

  // These are all the first groups that begin with 3S.
  var recovered = 0
  for number in 3_964_928..3_997_696 by 32 {
    if invoices.read("INV-{invoices.encode(u64(number))[..4]}-?") is :recovered(_) {
      recovered += 1
    }
  }

  expect recovered == 1
}

test "a label and a code that lost its last group can get an unrelated suggestion" {
  expect invoices.encode(31_070_736) == "XM6G-GJ56"
  expect only_guess(invoices, "INV-X[]M6G")
    == (:wrong_length, "1NVX-BM6G (if character 5 is missing)")
}

test "the mistake is a guess if a text is one slip from a code both with and without a label" {
  expect only_guess(Series(4, 2, label: "OO"), "00000[]-50P9")
    == (:wrong_length, "0000-50P9 (if character 4 is missing)")

  // So is the group, with spacing inside one. This was the label, and a last group that's short.
  expect only_guess(Series(4, 3, label: "OO"), "OO00 00-000[0]-YS9")
    == (:wrong_length, "0000-0000-0YS9 (if character 10 is extra)")
}
