// How a text that begins like its series' label is read. blame.tests has the place that's blamed.
import refcode { Mistake, Problem, Series }
import ./helpers { bracketed, invoices, just, only_guess, orders, purchases, rejection_of }

test "a code reads as its number, with or without its label" {
  expect invoices.read(each("INV-15NM-709X", "inv 15nm 709x", "1NU15NM709X", "15NM-709X"))
    == :valid(1_234_567)
  expect purchases.read(each("PO 15NM-76X8", "p0-15NM-76X8")) == :valid(1_234_567)
}

test "a label is forgiven what a code is" {
  label = each(" - I N-V ", "|nu", "ＩＮＶ\u{2013}", "\u{feff}ΙΝV\u{a0}")
  expect invoices.read("{label}15NM-709X") == :valid(1_234_567)
  expect purchases.read("РО 15NM-76X8") == :valid(1_234_567)
}

test "a code after the label is recovered, or has the problem that it would have alone" {
  expect invoices.read("INV-15?M-709X") == :recovered(1_234_567)
  expect invoices.read("INV-15??-709X") == just(:too_many_unreadable)
  expect invoices.read("INV-15XX-709X") == just(:failed_check)
  expect invoices.read(each("INV-15NM", "INV-15NM-7", "INV-15NM-709X-0000")) == just(:wrong_length)
  expect invoices.read(each("INV", "inv - ")) == just(:empty)
  expect invoices.read("INV-INV") == just(:wrong_length)
  expect orders.read("ORD-15NM-709X") == just(:other_kind(2))
  expect orders.read("ORD-1X14-146E") == just(:not_in_use)
}

test "a slip is counted from the start of the code, and underlined in the whole text" {
  (marked, problem, reason) = each(
    ("INV-15[M]M-709X", Problem.failed_check, "character 3 is wrong"),
    ("INV-15N[]-709X", Problem.wrong_length, "character 4 is missing"),
    ("INV[:] 15NM-709X", Problem.stray_character, "character 1 is extra"),
    ("INV-[]5NM-709X", Problem.wrong_length, "character 1 is missing"),
    ("INV15NM-[]09X", Problem.wrong_length, "character 5 is missing"),
    (" ＩＮＶ\u{2013}15N[7-M]09X", Problem.failed_check, "characters 4 and 5 are swapped"),
  )
  expect only_guess(invoices, marked) == (problem, "15NM-709X (if {reason})")
}

test "one lost zero of the padding after a label is suggested back, but no more" {
  expect only_guess(invoices, "INV-000[]-562W")
    == (:wrong_length, "0000-562W (if character 4 is missing)")
  expect invoices.read(each("INV-00-562W", "INV-562W")) == just(:wrong_length)
}

test "a label works in a series of four groups" {
  accounts = Series(kind: 31, groups: 4, label: "ACC")
  expect accounts.read("acc fzzz zzzz zzzz zjxn") == :valid(18_446_744_073_709_551_615)
  expect accounts.read("ACC-FZZZ-ZZZZ-ZZZZ-ZJX?") == :recovered(18_446_744_073_709_551_615)
  expect only_guess(accounts, "ACC-FZZZ-ZZZZ-ZZZZ[Z]-ZJXN")
    == (:wrong_length, "FZZZ-ZZZZ-ZZZZ-ZJXN (if character 13 is extra)")
}

test "a label works in a series of one group" {
  quotes = Series(kind: 7, groups: 1, label: "QU")
  expect quotes.read("QU-78FE") == :valid(7)
  expect quotes.read("qv78f?") == :recovered(7)
  expect only_guess(quotes, "QU-[87]FE")
    == (:failed_check, "78FE (if characters 1 and 2 are swapped)")
}

test "a label that's misspelled, another series', repeated or after the code gets no help" {
  typed = each("INW-15NM-709X", "ORD-15NM-7335", "INV-INV-15NM-709X", "15NM-709X-INV")
  expect invoices.read(typed) == just(:wrong_length)
  expect invoices.read(each("IN-15NM-709X", "IN?-15NM-709X")) == just(:wrong_length)
  expect only_guess(purchases, "[P] 15NM-76X8")
    == (:wrong_length, "15NM-76X8 (if character 1 is extra)")
}

test "a swap of the label's last letter and the code's first symbol gets no suggestions" {
  expect invoices.read("IN1-V5NM-709X") == just(:wrong_length)
}

test "a series with no label, and plain reading, take a label for part of the code" {
  expect Series(2, 2).read("INV-15NM-709X") == just(:wrong_length)
  expect refcode.read("INV-15NM-725D") == just(:wrong_length)
}

// The number of the invoice whose code begins with 1NVA-B, which is also how INV is read.
const like_its_label = 1_764_683

test "a code that begins like its label reads with the label or without it" {
  code = invoices.encode(like_its_label)
  expect code.starts_with("1NVA-B")

  label = each("", "INV-")
  expect invoices.read("{label}{code}") == :valid(like_its_label)
  expect invoices.read("{label}INV-{code[3..]}") == :valid(like_its_label)
  expect invoices.read("{label}{code.replace("A", "?")}") == :recovered(like_its_label)
}

test "a code that begins like the label can still be mistyped, another kind's or out of range" {
  code = invoices.encode(like_its_label)
  expect only_guess(invoices, "1NV[X]{code[4..]}")
    == (:failed_check, "{code} (if character 4 is wrong)")
  expect only_guess(invoices, "1NV[]{code[4..]}")
    == (:wrong_length, "{code} (if character 4 is missing)")
  expect invoices.read(orders.encode(like_its_label)) == just(:other_kind(1))
  expect Series(2, 2, highest: 999, label: "INV").read(code) == just(:not_in_use)
}

// A text's problem, and each suggestion's code, mistake and position, and what it underlines.
fn rejected(series: Series, typed: Str) -> (Problem, List<(Text, Mistake, Int, Text)>) {
  rejection = rejection_of(series, typed)
  details = rejection.suggestions.map(
    guess => (guess.code, guess.mistake, Int(guess.position), bracketed(typed, guess))
  )
  (rejection.problem, details)
}

test "a text that's one slip from a code with the label, and from one without, gets both" {
  expect rejected(purchases, "PO 1RY-2ATK")
    == (
      :wrong_length,
      [("15RY-2ATK", :missing, 1, "PO 1[]RY-2ATK"), ("P01R-Y2TK", :extra, 6, "PO 1RY-2[A]TK")],
    )
  expect rejected(purchases, "P059-PJXK8")
    == (
      :wrong_length,
      [("P059-PJK8", :extra, 6, "P059-PJ[X]K8"), ("59PJ-XK8T", :missing, 7, "P059-PJXK8[]")],
    )
  expect rejected(purchases, "P053-NYXX8")
    == (
      :wrong_length,
      [("Z53N-YXX8", :missing, 0, "P0[]53-NYXX8"), ("P053-NYX8", :extra, 7, "P053-NYX[X]8")],
    )
}

test "spacing tells a damaged code that begins like the label from a label and a short code" {
  expect invoices.read(each("1NV?-?000", " 1NV? ?000", "1NV??000")) == just(:too_many_unreadable)
  expect invoices.read(each("1NV1-5NM7", "1NV15NM7")) == just(:failed_check)
  expect invoices.read(each("INV-15NM-7", "INV15NM-7", "INV-15??-7")) == just(:wrong_length)

  // A text that's too long for a code has the problem of what follows the label, however it's
  // spaced.
  expect invoices.read("INV1-5??7-09X") == just(:too_many_unreadable)
}

test "a cut-off code after a label that's set off is the wrong length, whatever the whole text is" {
  expect invoices.read(each("INV-4G97-?", "inv 4g97 ?", "INV-RJC9-D")) == just(:wrong_length)
  expect Series(2, 2, highest: 1_000_000, label: "INV").read("INV-0393-8") == just(:wrong_length)
}

test "a text that sets off the label still gets the suggestion for the whole text" {
  expect only_guess(invoices, "[I]NV-0QEC-F")
    == (:wrong_length, "0NV0-QECF (if character 1 is wrong)")
}

test "a label is set off by any spacing, in any spelling, whatever spacing comes before it" {
  label = each(" - INV ", "1nu\u{2013}", "ＩＮＶ\u{a0}", "\u{feff}INV\u{200b}")
  expect invoices.read("{label}0-SK07") == just(:wrong_length)
}

test "another kind's code is named if its start isn't set off as a label is" {
  expect invoices.read(each("1NV0-SK07", "1 N V 0 - S K 0 7", "I\u{200b}NV-0-SK07"))
    == just(:other_kind(0))
}

test "a label alone is no code, even if it's one slip from one" {
  expect only_guess(Series(4, 1, label: "TKT"), each("T[]KT-", "t[]kt", "T[] K T"))
    == (:empty, "TWKT (if character 2 is missing)")
}

test "a label with only a colon after it has a stray character" {
  expect invoices.read("INV:") == just(:stray_character)
}

test "a very long text after the label is rejected, but any amount of spacing is forgiven" {
  expect invoices.read("INV{"15NM709X".repeat(2_000)}") == just(:wrong_length)
  expect invoices.read("IN{" ".repeat(20_000)}V{"-".repeat(20_000)}15NM709X") == :valid(1_234_567)
}
