// Labels, as a program that imports the package sees them.
import refcode { Mistake, Problem, Series, SeriesError }
import ./helpers {
  bracketed, inserted, invoices, just, only_guess, orders, own_suggestion, purchases, rejection_of,
  replaced,
}

test "a label is two or three letters, and is kept as it was given" {
  label = each("AZ", "az", "INV", "iOu")
  expect Series(2, 2, label: label).label == label
  expect Series(2, 2).label is none
}

test "any other label is refused" {
  // The last row has the neighbors of A to Z, and what reading would take for letters.
  label = each(
    "A",
    "BILL",
    "P1",
    "P-O",
    "ÉT",
    "",
    "É",
    "PO ",
    "P?",
    "@A",
    "Z[",
    "`a",
    "z\{",
    "P0",
    "P|",
    "РО",
    "ＰＯ",
  )
  expect Series(2, 2, label: label) fails :invalid_label
  expect "{SeriesError.invalid_label}" == "a series' label must be two or three letters from A to Z"
}

test "the label is the last reason to refuse a series" {
  expect Series(0, 2, label: "A") fails :invalid_kind
  expect Series(1, 5, label: "A") fails :invalid_length
  expect Series(1, 1, 0, 32, "A") fails :highest_too_large
  expect Series(1, 1, 9, 8, "A") fails :lowest_above_highest
}

test "a series writes its codes without its label" {
  expect orders.encode(1_234_567) == "15NM-7335"
  expect invoices.encode(1_234_567) == "15NM-709X"
  expect purchases.encode(1_234_567) == "15NM-76X8"
}

test "a code reads as its number, with or without its label" {
  expect invoices.read(each("INV-15NM-709X", "inv 15nm 709x", "1NU15NM709X", "15NM-709X"))
    == :valid(1_234_567)
  expect purchases.read(each("PO 15NM-76X8", "p0-15NM-76X8")) == :valid(1_234_567)
}

test "a label is forgiven what a code is" {
  label = each(" - I N-V ", "|nu", "ＩＮＶ\u{2013}", "\u{feff}ΙΝV\u{a0}")
  expect invoices.read("{label}15NM-709X") == :valid(1_234_567)
  expect purchases.read("РО 15NM-76X8") == :valid(1_234_567)
}

test "a code after the label is recovered, or has the problem that it would have alone" {
  expect invoices.read("INV-15?M-709X") == :recovered(1_234_567)
  expect invoices.read("INV-15??-709X") == just(:too_many_unreadable)
  expect invoices.read("INV-15XX-709X") == just(:failed_check)
  expect invoices.read(each("INV-15NM", "INV-15NM-7", "INV-15NM-709X-0000")) == just(:wrong_length)
  expect invoices.read(each("INV", "inv - ")) == just(:empty)
  expect invoices.read("INV-INV") == just(:wrong_length)
  expect orders.read("ORD-15NM-709X") == just(:other_kind(2))
  expect orders.read("ORD-1X14-146E") == just(:not_in_use)
}

test "a slip is counted from the start of the code, and underlined in the whole text" {
  (marked, problem, reason) = each(
    ("INV-15[M]M-709X", Problem.failed_check, "character 3 is wrong"),
    ("INV-15N[]-709X", Problem.wrong_length, "character 4 is missing"),
    ("INV[:] 15NM-709X", Problem.stray_character, "character 1 is extra"),
    ("INV-[]5NM-709X", Problem.wrong_length, "character 1 is missing"),
    ("INV15NM-[]09X", Problem.wrong_length, "character 5 is missing"),
    (" ＩＮＶ\u{2013}15N[7-M]09X", Problem.failed_check, "characters 4 and 5 are swapped"),
  )
  expect only_guess(invoices, marked) == (problem, "15NM-709X (if {reason})")
}

test "a label that's misspelled, another series', repeated or after the code gets no help" {
  typed = each("INW-15NM-709X", "ORD-15NM-7335", "INV-INV-15NM-709X", "15NM-709X-INV")
  expect invoices.read(typed) == just(:wrong_length)
  expect invoices.read(each("IN-15NM-709X", "IN?-15NM-709X")) == just(:wrong_length)
  expect only_guess(purchases, "[P] 15NM-76X8")
    == (:wrong_length, "15NM-76X8 (if character 1 is extra)")
}

test "a series with no label, and plain reading, take a label for part of the code" {
  expect Series(2, 2).read("INV-15NM-709X") == just(:wrong_length)
  expect refcode.read("INV-15NM-725D") == just(:wrong_length)
}

// The number of the invoice whose code begins with 1NVA-B, which is also how INV is read.
const like_its_label = 1_764_683

test "a code that begins like its label reads with the label or without it" {
  code = invoices.encode(like_its_label)
  expect code.starts_with("1NVA-B")

  label = each("", "INV-")
  expect invoices.read("{label}{code}") == :valid(like_its_label)
  expect invoices.read("{label}INV-{code[3..]}") == :valid(like_its_label)
  expect invoices.read("{label}{code.replace("A", "?")}") == :recovered(like_its_label)
}

test "a code that begins like the label can still be mistyped, another kind's or out of range" {
  code = invoices.encode(like_its_label)
  expect only_guess(invoices, "1NV[X]{code[4..]}")
    == (:failed_check, "{code} (if character 4 is wrong)")
  expect only_guess(invoices, "1NV[]{code[4..]}")
    == (:wrong_length, "{code} (if character 4 is missing)")
  expect invoices.read(orders.encode(like_its_label)) == just(:other_kind(1))
  expect Series(2, 2, highest: 999, label: "INV").read(code) == just(:not_in_use)
}

// A text's problem, and each suggestion's code, mistake and position, and what it underlines.
fn rejected(series: Series, typed: Str) -> (Problem, List<(Text, Mistake, Int, Text)>) {
  rejection = rejection_of(series, typed)
  details = rejection.suggestions.map(
    guess => (guess.code, guess.mistake, Int(guess.position), bracketed(typed, guess))
  )
  (rejection.problem, details)
}

test "a text that's one slip from a code with the label, and from one without, gets both" {
  expect rejected(purchases, "PO 1RY-2ATK")
    == (
      :wrong_length,
      [("15RY-2ATK", :missing, 1, "PO 1[]RY-2ATK"), ("P01R-Y2TK", :extra, 6, "PO 1RY-2[A]TK")],
    )
  expect rejected(purchases, "P059-PJXK8")
    == (
      :wrong_length,
      [("P059-PJK8", :extra, 6, "P059-PJ[X]K8"), ("59PJ-XK8T", :missing, 7, "P059-PJXK8[]")],
    )
  expect rejected(purchases, "P053-NYXX8")
    == (
      :wrong_length,
      [("Z53N-YXX8", :missing, 0, "P0[]53-NYXX8"), ("P053-NYX8", :extra, 7, "P053-NYX[X]8")],
    )
}

test "a code that both readings suggest comes once, and the spacing says where its slip is" {
  expect only_guess(purchases, "PO []000-05ZJ")
    == (:wrong_length, "P000-05ZJ (if character 1 is missing)")
  expect only_guess(purchases, "PO[]00005ZJ")
    == (:wrong_length, "P000-05ZJ (if character 1 is missing)")
  expect only_guess(purchases, " P000-0[0]5ZJ")
    == (:wrong_length, "P000-05ZJ (if character 6 is extra)")
}

// The 32 patterns make the first five digits P or 0 in every way, and any others are 0.
fn code_of_pattern(series: Series, pattern: Int) -> Text {
  var number: u64 = 0
  for bit in 0..4 * series.groups - 3 { number = number * 32 + u64(22 * ((pattern >> bit) & 1)) }
  series.encode(number)
}

test "a slip is shown in its own group, even in a code that's made of the label's symbols" {
  label = each("PO", "OO", "POO")
  series = Series(4, each(2, 3), label: label)
  for pattern in 0..32 {
    code = code_of_pattern(series, pattern)
    for at in 0..=code.size {
      var slips: List<Text> = [inserted(code, at, "P"), inserted(code, at, "0")]
      if at % 5 != 4 { slips.push(replaced(code, at, "")) }
      for slip in slips {
        for front in ["", label, "{label} "] {
          typed = "{front}{slip}"
          expect typed[..own_suggestion(series, typed, code).start].count("-") == at / 5
        }
      }
    }
  }
}

test "so is a dash in place of a symbol, whichever mistake it's taken for" {
  label = each("PO", "OO")
  series = Series(4, 3, label: label)
  for pattern in 0..32 {
    code = code_of_pattern(series, pattern)
    for at in 0..code.size {
      if at % 5 == 4 { continue }
      typed = label + replaced(code, at, "-")
      expect (own_suggestion(series, typed, code).start - label.size) / 5 == at / 5
    }
  }
}

test "spacing tells a damaged code that begins like the label from a label and a short code" {
  expect invoices.read(each("1NV?-?000", " 1NV? ?000", "1NV??000")) == just(:too_many_unreadable)
  expect invoices.read(each("1NV1-5NM7", "1NV15NM7")) == just(:failed_check)
  expect invoices.read(each("INV-15NM-7", "INV15NM-7", "INV-15??-7")) == just(:wrong_length)

  // A text that's too long for a code has the problem of what follows the label, however it's
  // spaced.
  expect invoices.read("INV1-5??7-09X") == just(:too_many_unreadable)
}

test "a cut-off code after a label that's set off is the wrong length, whatever the whole text is" {
  expect invoices.read(each("INV-4G97-?", "inv 4g97 ?", "INV-RJC9-D")) == just(:wrong_length)
  expect Series(2, 2, highest: 1_000_000, label: "INV").read("INV-0393-8") == just(:wrong_length)
}

test "it keeps the suggestion of a code that the whole text is one slip from" {
  expect only_guess(invoices, "[I]NV-0QEC-F")
    == (:wrong_length, "0NV0-QECF (if character 1 is wrong)")
}

test "a label is set off by any spacing, in any spelling, whatever spacing comes before it" {
  label = each(" - INV ", "1nu\u{2013}", "ＩＮＶ\u{a0}", "\u{feff}INV\u{200b}")
  expect invoices.read("{label}0-SK07") == just(:wrong_length)
}

test "another kind's code is named if its start isn't set off as a label is" {
  expect invoices.read(each("1NV0-SK07", "1 N V 0 - S K 0 7", "I\u{200b}NV-0-SK07"))
    == just(:other_kind(0))
}

test "a label alone is no code, even if it's one slip from one" {
  expect only_guess(Series(4, 1, label: "TKT"), each("T[]KT-", "t[]kt", "T[] K T"))
    == (:empty, "TWKT (if character 2 is missing)")
}

// The next four check the limits that README.md gives.
test "a label can make up for as many lost symbols" {
  expect invoices.encode(1_271_564) == "16SR-C15A"
  expect invoices.read("INV-16SR-C") == :valid(1_764_390)
}

test "a label and a ? for a whole group are recovered as another number once in 1,024 times" {
  expect invoices.encode(3_985_871) == "3SME-FPK6"
  expect invoices.read("INV-3SME-?") == :recovered(1_764_473)
  expect invoices.encode(1_764_473) == "1NV3-SMEJ"

  // These are all the first groups that begin with 3S.
  var recovered = 0
  for number in 3_964_928..3_997_696 by 32 {
    if invoices.read("INV-{invoices.encode(u64(number))[..4]}-?") is :recovered(_) {
      recovered += 1
    }
  }

  expect recovered == 1
}

test "a label and a code that lost its last group can get an unrelated suggestion" {
  expect invoices.encode(31_070_736) == "XM6G-GJ56"
  expect only_guess(invoices, "INV-X[]M6G")
    == (:wrong_length, "1NVX-BM6G (if character 5 is missing)")
}

test "the mistake is a guess if a text is one slip from a code both with and without a label" {
  expect only_guess(Series(4, 2, label: "OO"), "00000[]-50P9")
    == (:wrong_length, "0000-50P9 (if character 4 is missing)")

  // So is the group, with spacing inside one. This was the label, and a last group that's short.
  expect only_guess(Series(4, 3, label: "OO"), "OO00 00-000[0]-YS9")
    == (:wrong_length, "0000-0000-0YS9 (if character 10 is extra)")
}

test "a very long text after the label is rejected, but any amount of spacing is forgiven" {
  expect invoices.read("INV{"15NM709X".repeat(2_000)}") == just(:wrong_length)
  expect invoices.read("IN{" ".repeat(20_000)}V{"-".repeat(20_000)}15NM709X") == :valid(1_234_567)
}
