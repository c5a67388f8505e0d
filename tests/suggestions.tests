// Which codes are suggested, what each says, and what it underlines. blame.tests has the slips that
// could be in several places.
import refcode { Series, read }
import ./helpers {
  Sample, all_orders, character, guesses, inserted, just, last_of_run, only_guess, only_suggestion,
  plain, rejection_of, replaced, scrambled, swapped, symbols_of, underlined, unlabeled_orders,
}

test "a wrong character gets one suggestion, which points to it" (
  sample: Sample,
  place: u8,
  pick: u8,
) {
  symbols = symbols_of(plain, sample.number())
  at = Int(place) % symbols.size
  typed = replaced(symbols, at, character(pick))
  if typed != symbols {
    expect guesses(plain, typed) == [(sample.number(), :wrong, at)]
  }
}

test "a swap gets one suggestion, which points to it" (sample: Sample, place: u8) {
  symbols = symbols_of(plain, sample.number())
  at = Int(place) % (symbols.size - 1)
  typed = swapped(symbols, at)
  if typed != symbols {
    expect guesses(plain, typed) == [(sample.number(), :swapped, at)]
  }
}

test "in a series, a swap gets one suggestion, which points to it" (bits: u64, place: u8) {
  series = Series(Int(bits % 31) + 1, each(1..=4))
  number = scrambled(bits) & series.highest
  symbols = symbols_of(series, number)
  at = Int(place) % (symbols.size - 1)
  typed = swapped(symbols, at)
  if typed != symbols { expect guesses(series, typed) == [(number, :swapped, at)] }
}

test "a missing symbol is suggested back" (sample: Sample, place: u8) {
  symbols = symbols_of(plain, sample.number())
  at = Int(place) % symbols.size
  expect guesses(plain, replaced(symbols, at, ""))
    .has((sample.number(), :missing, last_of_run(symbols, at)))
}

test "an extra character is suggested away" (sample: Sample, place: u8, pick: u8) {
  symbols = symbols_of(plain, sample.number())
  at = Int(place) % (symbols.size + 1)
  typed = inserted(symbols, at, character(pick))
  expect guesses(plain, typed).has((sample.number(), :extra, last_of_run(typed, at)))
}

test "a mistake is found at either end, across a dash and in a run" {
  expect guesses(plain, "X5NM-725D") == [(1_234_567, :wrong, 0)]
  expect guesses(plain, "15N7-M25D") == [(1_234_567, :swapped, 3)]
  expect guesses(plain, "15NM-72D5") == [(1_234_567, :swapped, 6)]
  expect guesses(plain, "15NM-725") == [(1_234_567, :missing, 7)]
  expect guesses(plain, "15NM-725D?") == [(1_234_567, :extra, 8)]
  expect guesses(plain, "001-0MN8") == [(32, :missing, 2)]
  expect guesses(plain, "FZZZ-ZZZZZ-ZZZZ-ZDNP") == [(0xffff_ffff_ffff_ffff, :extra, 8)]
  expect guesses(plain, "FZZZZZZZZZZZZZDNP") == [(0xffff_ffff_ffff_ffff, :extra, 13)]
}

test "a series recovers a symbol, and points to each kind of mistake" {
  expect unlabeled_orders.read("15?M-7335") == :recovered(1_234_567)
  expect only_guess(unlabeled_orders, "15[M]M-7335")
    == (:failed_check, "15NM-7335 (if character 3 is wrong)")
  expect only_guess(unlabeled_orders, "1[N5]M-7335")
    == (:failed_check, "15NM-7335 (if characters 2 and 3 are swapped)")
  expect only_guess(unlabeled_orders, "15N[]-7335")
    == (:wrong_length, "15NM-7335 (if character 4 is missing)")
  expect only_guess(unlabeled_orders, "15NM-7[#]335")
    == (:stray_character, "15NM-7335 (if character 6 is extra)")
}

test "when two codes are one mistake away, both are suggested, from left to right" {
  expect guesses(plain, "5N2-TAMY") == [(1_234_010, :missing, 0), (5_933_895, :missing, 4)]
}

test "a text that's far from any code gets no suggestions" {
  expect guesses(plain, each("", "15NM-72", "15NM-725DXX", "XXNM-725D", "1?NM-7?5D")).is_empty()
}

test "a dot in place of a dash is an extra character, so two of them get no suggestions" {
  expect only_guess(plain, "15NM[.]725D")
    == (:stray_character, "15NM-725D (if character 5 is extra)")
  expect read("8ZE7.XK0M.BXHD") == just(:stray_character)
}

test "a number outside the range is never suggested" {
  expect unlabeled_orders.read("1Y14-146E") == just(:failed_check)
  expect unlabeled_orders.read(each("114-146E", "1XX14-146E")) == just(:wrong_length)
  expect only_guess(all_orders, "1[Y]14-146E")
    == (:failed_check, "1X14-146E (if character 2 is wrong)")
}

fn described(typed: Str) -> Text { "{only_suggestion(plain, typed)}" }

test described {
  "X5NM-725D"  => "15NM-725D (if character 1 is wrong)"
  "15N7-M25D"  => "15NM-725D (if characters 4 and 5 are swapped)"
  "15NM-752D"  => "15NM-725D (if characters 6 and 7 are swapped)"
  "15NM-725"   => "15NM-725D (if character 8 is missing)"
  "155NM-725D" => "15NM-725D (if character 3 is extra)"
}

test underlined {
  "１５ＮＭ–７Ｘ５Ｄ" => "１５ＮＭ–７[Ｘ]５Ｄ"
  " 15nm - 7x5d"      => " 15nm - 7[x]5d"
  "15NM-7é5D"         => "15NM-7[é]5D"
  "15N7 - M25D"       => "15N[7 - M]25D"
  "  5NM-725D"        => "  []5NM-725D"
  "15N-725D"          => "15N[]-725D"
  "15NM-725 "         => "15NM-725[] "
  "15NM-725D😀\n"     => "15NM-725D[😀]\n"
}

test "a group's missing first symbol is shown after the dash" {
  expect underlined("15NM-25D") == "15NM-[]25D"
}

test "spacing moves no blame within a group, and is never at either end of an underline" {
  unspaced = each("15NM7X5D", "15NM752D", "5N2TAMY", "15NM7225D")
  spacing = each("-", "\u{2013}")
  for at in 0..=unspaced.size {
    typed = inserted(unspaced, at, spacing)
    expect guesses(plain, typed) == guesses(plain, unspaced)
    for suggestion in rejection_of(plain, typed).suggestions {
      blamed = typed[suggestion.start..suggestion.end]
      expect not blamed.starts_with(spacing) and not blamed.ends_with(spacing)
    }
  }
}
