// Which place is blamed for a slip that could be in several, and so which group it's shown in.
import random
import refcode { Mistake, Series, encode }
import ./helpers {
  Sample, alphabet, character, encode_by, guesses, inserted, last_of_run, only_guess, orders,
  own_suggestion, plain, purchases, replaced, swapped, underlined,
}

test "in a run that crosses a dash, the group that's too short or too long is blamed" {
  expect underlined("FZZ-ZZZZ-ZZZZ-ZDNP") == "FZZ[]-ZZZZ-ZZZZ-ZDNP"
  expect underlined("0001-00000-0376") == "0001-0000[0]-0376"
  expect underlined("15NM7-725D") == "15NM[7]-725D"
  expect guesses(plain, each("0001-000-0376", "00 01 00 0 03 76")) == [(33_554_432, :missing, 7)]
}

test "a slip in the padding is shown in the group that's too short or too long" {
  series = Series(31, 4)
  expect only_guess(series, "0000-000[]-0000-0PNE")
    == (:wrong_length, "0000-0000-0000-0PNE (if character 8 is missing)")
  expect only_guess(series, "0000[0]-0000-0000-0PNE")
    == (:wrong_length, "0000-0000-0000-0PNE (if character 5 is extra)")
  expect only_guess(series, "000000000000[]PNE")
    == (:wrong_length, "0000-0000-0000-0PNE (if character 13 is missing)")
}

test "a space between groups shows the group as a dash does" {
  expect only_guess(plain, "57M[] 3FYK") == (:wrong_length, "57M3-3FYK (if character 4 is missing)")
}

test "spaces inside a group don't move the blame to another" {
  expect only_guess(plain, "5 7 M[] - 3 F Y K")
    == (:wrong_length, "57M3-3FYK (if character 4 is missing)")
  expect only_guess(plain, "5 7 M 3 [3] - 3 F Y K")
    == (:wrong_length, "57M3-3FYK (if character 5 is extra)")
  expect only_guess(plain, "57M 3-[]FYK")
    == (:wrong_length, "57M3-3FYK (if character 5 is missing)")
  expect only_guess(orders, "1 00[]-0Q SR")
    == (:wrong_length, "1000-0QSR (if character 4 is missing)")
}

test "spaces inside a series' padding don't move the blame, with either dash" {
  marked = "0 0 0 0 - 0 0[] Z - 8 2 H A".replace("-", each("-", "\u{2013}"))
  expect only_guess(Series(3, 3), marked)
    == (:wrong_length, "0000-000Z-82HA (if character 7 is missing)")
}

test "a soft hyphen doesn't end a group as a dash does" {
  expect only_guess(plain, "57M[] 3\u{ad}FYK")
    == (:wrong_length, "57M3-3FYK (if character 4 is missing)")
  expect only_guess(plain, "57M 3-[]FYK")
    == (:wrong_length, "57M3-3FYK (if character 5 is missing)")
}

test "a dash in place of a symbol is blamed on its own group" {
  expect only_guess(orders, "ORD-1-00[]-0QSR")
    == (:wrong_length, "1000-0QSR (if character 4 is missing)")
  expect only_guess(orders, "ORD-1000--[]QSR")
    == (:wrong_length, "1000-0QSR (if character 5 is missing)")
}

test "a run's last place is blamed when the spacing shows nothing" {
  expect guesses(plain, each("00010000376", "0001-0000-376", "00 01 00 00 37 6"))
    == [(33_554_432, :missing, 8)]
  expect guesses(plain, each("0001000000376", "0001-0000-0037-6")) == [(33_554_432, :extra, 9)]
}

test "without its dashes, a text is blamed on the first group that spacing ends early or late" {
  expect guesses(plain, "0001-0 00 0376") == [(33_554_432, :missing, 7)]
  expect guesses(plain, "0 001 00000 0376") == [(33_554_432, :extra, 8)]
  expect underlined("5 7 M 3 F Y K") == "5 7 M[] 3 F Y K"
  expect underlined("5 7 M 3 3 3 F Y K") == "5 7 M 3 [3] 3 F Y K"
  expect underlined("57M3-3-3FYK") == "57M3-[3]-3FYK"

  // That's the first group here, but the run doesn't include its last place.
  expect guesses(plain, "0 0 0 1 0 0 0 0 3 7 6") == [(33_554_432, :missing, 8)]
}

// Makes each of a number's digits 0 or 1, so that its code has runs that cross its dashes.
fn with_runs(number: u64) -> u64 { number & 0x1084_2108_4210_8421 }

// What a person gets by adding or removing a character just where a number's suggestion shows.
fn corrected(typed: Str, number: u64) -> Text {
  guess = own_suggestion(plain, typed, encode(number))
  symbols = guess.code.replace("-", "")
  added = if guess.mistake == :missing { symbols[guess.position..guess.position + 1] } else { "" }
  "{typed[..guess.start]}{added}{typed[guess.end..]}"
}

test "correcting a missing or extra character where it's shown makes every group whole" (
  sample: Sample,
  place: u8,
  pick: u8,
) {
  spacing = ["-", " ", " \u{2013} "][Int(pick) % 3]
  for number in [sample.number(), with_runs(sample.number())] {
    printed = encode(number).replace("-", spacing)
    group = Int(place) % encode(number).split('-').count()
    start = group * (4 + spacing.size)
    for at in start..start + 4 {
      expect corrected(replaced(printed, at, ""), number) == printed
    }

    for at in start..=start + 4 {
      for extra in ["0", "1", character(pick)] {
        expect corrected(inserted(printed, at, extra), number) == printed
      }
    }
  }
}

test "a code that both readings suggest comes once, and the spacing says where its slip is" {
  expect only_guess(purchases, "PO []000-05ZJ")
    == (:wrong_length, "P000-05ZJ (if character 1 is missing)")
  expect only_guess(purchases, "PO[]00005ZJ")
    == (:wrong_length, "P000-05ZJ (if character 1 is missing)")
  expect only_guess(purchases, " P000-0[0]5ZJ")
    == (:wrong_length, "P000-05ZJ (if character 6 is extra)")
}

// The 32 patterns make the first five digits P or 0 in every way, and any others are 0.
fn code_of_pattern(series: Series, pattern: Int) -> Text {
  var number: u64 = 0
  for bit in 0..4 * series.groups - 3 { number = number * 32 + u64(22 * ((pattern >> bit) & 1)) }
  series.encode(number)
}

test "a slip is shown in its own group, even in a code that's made of the label's symbols" {
  label = each("PO", "OO", "POO")
  series = Series(4, each(2, 3), label: label)
  for pattern in 0..32 {
    code = code_of_pattern(series, pattern)
    for at in 0..=code.size {
      var slips: List<Text> = [inserted(code, at, "P"), inserted(code, at, "0")]
      if at % 5 != 4 { slips.push(replaced(code, at, "")) }
      for slip in slips {
        for front in ["", label, "{label} "] {
          typed = "{front}{slip}"
          expect typed[..own_suggestion(series, typed, code).start].count("-") == at / 5
        }
      }
    }
  }
}

test "a dash for a symbol is shown in its own group, in a code that's made of the label's symbols" {
  label = each("PO", "OO")
  series = Series(4, 3, label: label)
  for pattern in 0..32 {
    code = code_of_pattern(series, pattern)
    for at in 0..code.size {
      if at % 5 == 4 { continue }

      // Only the group is checked, since the mistake may be a guess.
      typed = label + replaced(code, at, "-")
      expect (own_suggestion(series, typed, code).start - label.size) / 5 == at / 5
    }
  }
}

const dashes: List<Text> = ["-", "\u{2011}", "\u{2013}", "\u{2014}", "\u{2212}", "\u{30fc}", "－"]
const spaces: List<Text> = [" ", "  ", "\t", "\u{a0}", "\u{3000}", "\u{ad}", "\u{200b}", "\u{feff}"]

fn one_of(edit rng: random.Rng, choices: [Text]) -> Text { choices[rng.below(choices.size)] }

fn maybe_space(edit rng: random.Rng) -> Text {
  if rng.chance(0.5) { one_of(edit rng, spaces) } else { "" }
}

fn padded_dash(edit rng: random.Rng) -> Text {
  "{maybe_space(edit rng)}{one_of(edit rng, dashes)}{maybe_space(edit rng)}"
}

// A code that's mostly zeros, so that it has runs that cross its dashes. It may begin like a label.
fn code_with_runs(edit rng: random.Rng, series: Series?) -> Text {
  groups = series?.groups else (1 + rng.below(4))
  var number: u64 = 0
  for _ in 0..min(4 * groups - 3, 12) {
    number = number * 32 + u64(if rng.chance(0.75) { 0 } else { rng.below(32) })
  }

  encode_by(series, number)
}

// What a slip makes of some symbols, and which of their places should be blamed.
data SlippedText { typed: Text, mistake: Mistake, place: Int }

// Every missing symbol, and a wrong, swapped or extra one in every place.
fn slips_in(edit rng: random.Rng, symbols: Str) -> List<SlippedText> {
  var slips = List<SlippedText>()
  for at in 0..=symbols.size {
    other = "{Char(alphabet[rng.below(32)])}"
    for extra in ["0", other, "#"] {
      typed = inserted(symbols, at, extra)
      slips.push(SlippedText { typed, mistake: :extra, place: last_of_run(typed, at) })
    }

    if at == symbols.size { break }

    place = last_of_run(symbols, at)
    slips.push(SlippedText { typed: replaced(symbols, at, ""), mistake: :missing, place })
    slips.push(SlippedText { typed: replaced(symbols, at, other), mistake: :wrong, place: at })
    if at + 1 < symbols.size {
      slips.push(SlippedText { typed: swapped(symbols, at), mistake: :swapped, place: at })
    }
  }

  slips.filter(slip => slip.typed != symbols)
}

// Expects the code's suggestion to name a slip that follows some symbols, and to underline nothing
// outside the part of the text that has it.
fn expect_blame(
  series: Series?,
  code: Str,
  texts: [Text],
  part: Int,
  skipped: Int,
  slip: SlippedText,
) {
  typed = texts.join("")
  start = texts[..part].sum(text => text.size)
  own = own_suggestion(series, typed, code)
  expect (typed, own.mistake, Int(own.position)) == (typed, slip.mistake, skipped + slip.place)
  expect start <= own.start and own.end <= start + texts[part].size
}

fn is_one_shorter(short: Str, long: Str) -> Bool {
  for at in 0..long.size {
    if replaced(long, at, "") == short { return true }
  }

  false
}

// Whether some symbols are one slip from a code both with and without a label in front. README.md
// gives that as a limit.
fn is_near_both_ways(series: Series?, symbols: Str, code: Str) -> Bool {
  label = series?.label else return false
  rest = symbols.strip_prefix(label.replace("O", "0")) else return false
  is_one_shorter(code.replace("-", ""), symbols) and is_one_shorter(rest, code.replace("-", ""))
}

fn spaced_out(edit rng: random.Rng, characters: Str) -> Text {
  var text = maybe_space(edit rng)
  for character in characters.chars {
    text.add(if character == '-' { one_of(edit rng, dashes) } else { "{character}" })
    text.add(maybe_space(edit rng))
  }

  text
}

test "with dashes between groups, a slip is shown in its own, however they're spaced inside" (
  seed: u64,
) {
  var rng = random.new(seed)
  label = one_of(edit rng, ["ORD", "OOO", "PO", "OO"])
  labeled = Series(1 + rng.below(31), 1 + rng.below(4), label: label)
  readers: List<(Series?, Text)> = [
    (plain, ""),
    (labeled, ""),
    (labeled, label),
    (labeled, "{label}-"),
  ]

  for (series, front) in readers {
    code = code_with_runs(edit rng, series)
    groups = code.split('-').map(group => "{group}")
    for at, group in groups {
      var slips = slips_in(edit rng, group)
      for place in 0..4 {
        typed = replaced(group, place, "-")
        slips.push(SlippedText { typed, mistake: :missing, place: last_of_run(group, place) })
      }

      for slip in slips {
        var parts = copy groups
        parts[at] = slip.typed
        symbols = "{front}{parts.join("")}".replace("-", "").replace("O", "0")
        if is_near_both_ways(series, symbols, code) { continue }

        var texts: List<Text> = [spaced_out(edit rng, front)]
        for index, part in parts {
          texts.push(if index == 0 { "" } else { one_of(edit rng, dashes) })
          texts.push(spaced_out(edit rng, part))
        }

        expect_blame(series, code, texts, 2 * at + 2, 4 * at, slip)
      }
    }
  }
}

test "with spacing only between groups, a slip is shown in the piece that has it" (seed: u64) {
  var rng = random.new(seed)
  series = Series(1 + rng.below(31), 1 + rng.below(4), label: "ORD")
  readers: List<(Series?, Text)> = [(plain, ""), (series, ""), (series, "ORD"), (series, "ORD-")]

  for (reader, front) in readers {
    // Each dash is kept, or typed as a space, or left out, which makes one piece of two groups.
    code = code_with_runs(edit rng, reader)
    var texts: List<Text> = [front, code[..4]]
    for group in code.split('-').list()[1..] {
      match rng.below(3) {
        0 => texts += [padded_dash(edit rng), "{group}"]
        1 => texts += [one_of(edit rng, spaces), "{group}"]
        else => texts[texts.size - 1].add(group)
      }
    }

    texts.push(one_of(edit rng, ["", " ", "-"]))
    var skipped = 0
    for at in 1..texts.size by 2 {
      for slip in slips_in(edit rng, texts[at]) {
        var slipped = copy texts
        slipped[at] = slip.typed
        expect_blame(reader, code, slipped, at, skipped, slip)
      }

      skipped += texts[at].size
    }
  }
}
