// Which texts are valid or recovered, however they're typed.
import refcode { Problem, encode, read }
import ./helpers {
  Sample, bracketed, character, guesses, inserted, last_of_run, only_suggestion, own_suggestion,
  plain, rejection_of, replaced, swapped, symbols_of,
}

// These were worked out by another program, which searched for the check symbols that give the row
// its three roots. If one changes, codes that have been printed no longer read.
test encode {
  0                          => "0040"
  31                         => "ZBDR"
  32                         => "0001-0MN8"
  1_234_567                  => "15NM-725D"
  20_270_106                 => "KAK0-TX6H"
  33_554_431                 => "ZZZZ-ZAK7"
  33_554_432                 => "0001-0000-0376"
  9_876_543_210_123          => "8ZE7-XK0M-BXHD"
  35_184_372_088_831         => "ZZZZ-ZZZZ-ZZ01"
  35_184_372_088_832         => "0001-0000-0000-00NJ"
  18_446_744_073_709_551_615 => "FZZZ-ZZZZ-ZZZZ-ZDNP"
}

test "a code reads back as its number" (number: u64) {
  expect read(encode(number)) == :valid(number)
}

test "case, spacing and look-alikes make no difference" (number: u64) {
  code = encode(number)
  for typed in [
    code.lower_ascii(),
    code.replace("-", ""),
    "  {code.replace("-", " - ")}\r\n",
    code.replace("0", "o").replace("1", "l").replace("V", "U"),
    code.replace("0", "O-").replace("1", " I"),
  ] {
    expect read(typed) == :valid(number)
  }
}

fn problem(typed: Str) -> Problem { rejection_of(plain, typed).problem }

test problem {
  "15N?-72?D"                => :too_many_unreadable
  "15N?-72D"                 => :wrong_length
  ""                         => :empty
  " - "                      => :empty
  "15NM-7#00"                => :stray_character
  "15NM-7"                   => :wrong_length
  "0000-0000-0000-0000-0000" => :wrong_length
  "0000-0000"                => :failed_check
  "ZZZZ-ZZZZ-ZZZZ-ZZZZ"      => :failed_check
}

test "when several problems apply, the first is given" {
  expect problem(each("15#", "1??#", "??#", "15NM-725D#", "0000-0000-0000-0000-0000#"))
    == :stray_character
  expect problem(each("?", "1??", "15NM-725D??", "????-????-????-????-????")) == :wrong_length
  expect problem(each("1???-725D", "????", "????-????-????-????")) == :too_many_unreadable
}

fn message(typed: Str) -> Text { "{problem(typed)}" }

test message {
  ""          => "no code was entered"
  "15NM-7#5D" => "the code has a character that codes don't use"
  "15NM-72"   => "the code has too few or too many characters"
  "15N?-72?D" => "only one unreadable character can be recovered"
  "15NM-752D" => "the code has a mistake in it"
}

test "one unreadable symbol is recovered, wherever it is" (sample: Sample) {
  symbols = symbols_of(plain, sample.number())
  for at in 0..symbols.size {
    expect read(replaced(symbols, at, "?")) == :recovered(sample.number())
  }
}

test "a wrong symbol beside an unreadable one isn't recovered as some other number" {
  symbols = "15NM725D"
  for unreadable in 0..8 {
    for wrong in 0..8 {
      if wrong == unreadable { continue }
      expect problem(replaced(replaced(symbols, unreadable, "?"), wrong, "X")) == :failed_check
    }
  }
}

test "a wrong character gets one suggestion, which points to it" (
  sample: Sample,
  place: u8,
  pick: u8,
) {
  symbols = symbols_of(plain, sample.number())
  at = Int(place) % symbols.size
  typed = replaced(symbols, at, character(pick))
  if typed != symbols {
    expect guesses(plain, typed) == [(sample.number(), :wrong, at)]
  }
}

test "a swap gets one suggestion, which points to it" (sample: Sample, place: u8) {
  symbols = symbols_of(plain, sample.number())
  at = Int(place) % (symbols.size - 1)
  typed = swapped(symbols, at)
  if typed != symbols {
    expect guesses(plain, typed) == [(sample.number(), :swapped, at)]
  }
}

test "a missing symbol is suggested back" (sample: Sample, place: u8) {
  symbols = symbols_of(plain, sample.number())
  at = Int(place) % symbols.size
  expect guesses(plain, replaced(symbols, at, ""))
    .has((sample.number(), :missing, last_of_run(symbols, at)))
}

test "an extra character is suggested away" (sample: Sample, place: u8, pick: u8) {
  symbols = symbols_of(plain, sample.number())
  at = Int(place) % (symbols.size + 1)
  typed = inserted(symbols, at, character(pick))
  expect guesses(plain, typed).has((sample.number(), :extra, last_of_run(typed, at)))
}

test "mistakes at the ends, across a dash and in a run" {
  expect guesses(plain, "X5NM-725D") == [(1_234_567, :wrong, 0)]
  expect guesses(plain, "15N7-M25D") == [(1_234_567, :swapped, 3)]
  expect guesses(plain, "15NM-72D5") == [(1_234_567, :swapped, 6)]
  expect guesses(plain, "15NM-725") == [(1_234_567, :missing, 7)]
  expect guesses(plain, "15NM-725D?") == [(1_234_567, :extra, 8)]
  expect guesses(plain, "001-0MN8") == [(32, :missing, 2)]
  expect guesses(plain, "FZZZ-ZZZZZ-ZZZZ-ZDNP") == [(0xffff_ffff_ffff_ffff, :extra, 8)]
  expect guesses(plain, "FZZZZZZZZZZZZZDNP") == [(0xffff_ffff_ffff_ffff, :extra, 13)]
}

test "a text that's far from any code gets no suggestions" {
  expect guesses(plain, each("", "15NM-72", "15NM-725DXX", "XXNM-725D", "1?NM-7?5D")).is_empty()
}

fn underlined(typed: Str) -> Text { bracketed(typed, only_suggestion(plain, typed)) }

test underlined {
  "１５ＮＭ–７Ｘ５Ｄ" => "１５ＮＭ–７[Ｘ]５Ｄ"
  " 15nm - 7x5d"      => " 15nm - 7[x]5d"
  "15NM-7é5D"         => "15NM-7[é]5D"
  "15N7 - M25D"       => "15N[7 - M]25D"
  "  5NM-725D"        => "  []5NM-725D"
  "15N-725D"          => "15N[]-725D"
  "15NM-725 "         => "15NM-725[] "
  "15NM-725D😀\n"     => "15NM-725D[😀]\n"
}

test "a group's missing first symbol is shown after the dash" {
  expect underlined("15NM-25D") == "15NM-[]25D"
}

test "in a run that crosses a dash, the group that's too short or too long is blamed" {
  expect underlined("FZZ-ZZZZ-ZZZZ-ZDNP") == "FZZ[]-ZZZZ-ZZZZ-ZDNP"
  expect underlined("0001-00000-0376") == "0001-0000[0]-0376"
  expect underlined("15NM7-725D") == "15NM[7]-725D"
  expect guesses(plain, each("0001-000-0376", "00 01 00 0 03 76")) == [(33_554_432, :missing, 7)]
}

test "a run's last place is blamed when the spacing shows nothing" {
  expect guesses(plain, each("00010000376", "0001-0000-376", "00 01 00 00 37 6"))
    == [(33_554_432, :missing, 8)]
  expect guesses(plain, each("0001000000376", "0001-0000-0037-6")) == [(33_554_432, :extra, 9)]
}

test "without its dashes, a text is blamed on the first group that spacing ends early or late" {
  expect guesses(plain, "0001-0 00 0376") == [(33_554_432, :missing, 7)]
  expect guesses(plain, "0 001 00000 0376") == [(33_554_432, :extra, 8)]
  expect underlined("5 7 M 3 F Y K") == "5 7 M[] 3 F Y K"
  expect underlined("5 7 M 3 3 3 F Y K") == "5 7 M 3 [3] 3 F Y K"
  expect underlined("57M3-3-3FYK") == "57M3-[3]-3FYK"

  // That's the first group here, but the run doesn't include its last place.
  expect guesses(plain, "0 0 0 1 0 0 0 0 3 7 6") == [(33_554_432, :missing, 8)]
}

// Makes each of a number's digits 0 or 1, so that its code has runs that cross its dashes.
fn with_runs(number: u64) -> u64 { number & 0x1084_2108_4210_8421 }

// What a person gets by adding or removing a character just where a number's suggestion shows.
fn corrected(typed: Str, number: u64) -> Text {
  guess = own_suggestion(plain, typed, encode(number))
  symbols = guess.code.replace("-", "")
  added = if guess.mistake == :missing { symbols[guess.position..guess.position + 1] } else { "" }
  "{typed[..guess.start]}{added}{typed[guess.end..]}"
}

test "correcting a missing or extra character where it's shown makes every group whole" (
  sample: Sample,
  place: u8,
  pick: u8,
) {
  spacing = ["-", " ", " \u{2013} "][Int(pick) % 3]
  for number in [sample.number(), with_runs(sample.number())] {
    printed = encode(number).replace("-", spacing)
    group = Int(place) % encode(number).split('-').count()
    start = group * (4 + spacing.size)
    for at in start..start + 4 {
      expect corrected(replaced(printed, at, ""), number) == printed
    }

    for at in start..=start + 4 {
      for extra in ["0", "1", character(pick)] {
        expect corrected(inserted(printed, at, extra), number) == printed
      }
    }
  }
}

test "spacing moves no blame within a group, and is never at either end of an underline" {
  unspaced = each("15NM7X5D", "15NM752D", "5N2TAMY", "15NM7225D")
  spacing = each("-", "\u{2013}")
  for at in 0..=unspaced.size {
    typed = inserted(unspaced, at, spacing)
    expect guesses(plain, typed) == guesses(plain, unspaced)
    for suggestion in rejection_of(plain, typed).suggestions {
      blamed = typed[suggestion.start..suggestion.end]
      expect not blamed.starts_with(spacing) and not blamed.ends_with(spacing)
    }
  }
}

fn described(typed: Str) -> Text { "{only_suggestion(plain, typed)}" }

test described {
  "X5NM-725D"  => "15NM-725D (if character 1 is wrong)"
  "15N7-M25D"  => "15NM-725D (if characters 4 and 5 are swapped)"
  "15NM-725"   => "15NM-725D (if character 8 is missing)"
  "155NM-725D" => "15NM-725D (if character 3 is extra)"
}

test "when two codes are one mistake away, both are suggested, from left to right" {
  expect guesses(plain, "5N2-TAMY") == [(1_234_010, :missing, 0), (5_933_895, :missing, 4)]
}

test "a very long text is rejected, but any amount of spacing is forgiven" {
  expect problem("15NM-725D".repeat(2_000)) == :wrong_length
  expect read("15NM{" ".repeat(20_000)}725D") == :valid(1_234_567)
}

// The rest check what README.md says of worse damage. They record limits of the format, which can't
// be mended without changing what printed codes mean.
fn is_accepted(typed: Str) -> Bool { read(typed) is not :rejected(_) }

fn count_accepted(count: Int, text_for: fn(Int) -> Text) -> Int {
  var accepted = 0
  for n in 0..count {
    if is_accepted(text_for(n)) { accepted += 1 }
  }

  accepted
}

fn digit(n: Int, place: Int) -> Text { character(u8((n >> (5 * place)) & 31)) }

test "one in 32,768 ways to fill three places gets through, or one in 1,024 beside a ?" {
  expect count_accepted(32_768, n => "X{digit(n, 2)}NM-{digit(n, 1)}2{digit(n, 0)}D") == 1
  expect count_accepted(1_024, n => "X?NM-{digit(n, 1)}2{digit(n, 0)}D") == 1
}

test "a symbol left out, and a symbol or a ? added elsewhere, can give another number" {
  expect read("15N2-TAMY") == :valid(1_234_010)
  expect read("5N2T-7AMY") == :valid(5_933_895)
  expect read("5N2T-?AMY") == :recovered(5_933_895)
}

test "each of 4096 to 4127 reads as 0 once its last group is lost" {
  for number in 4096..=4127 { expect read(encode(u64(number))[..4]) == :valid(0) }
}

test "up to 10,000, a lost last group gets through 32 times, or 1,024 times after a ?" {
  // The numbers below 32 have only one group.
  expect count_accepted(10_001 - 32, n => encode(u64(n + 32))[..4]) == 32
  expect count_accepted(10_001 - 32, n => "{encode(u64(n + 32))[..3]}?") == 1_024
}

test "other damage to whole groups gets through in runs too" {
  for number in 356_224..=356_255 {
    expect read(encode(u64(number))[5..]) == :valid(u64(number % 32))
  }

  // These are the ends of a run, since a code begins with its number's highest digits.
  for number in [1 << 32, (1 << 32) + 33_554_431] {
    expect read(encode(u64(number))[..4]) == :valid(0)
  }
}
