// Which group a slip is shown in, however the code was spaced.
import random
import refcode { Mistake, Series }
import ./helpers {
  alphabet, encode_by, inserted, last_of_run, only_guess, orders, own_suggestion, plain, replaced,
  swapped,
}

test "spaces inside a group don't move the blame to another" {
  expect only_guess(plain, "5 7 M[] - 3 F Y K")
    == (:wrong_length, "57M3-3FYK (if character 4 is missing)")
  expect only_guess(plain, "5 7 M 3 [3] - 3 F Y K")
    == (:wrong_length, "57M3-3FYK (if character 5 is extra)")
  expect only_guess(plain, "57M 3-[]FYK")
    == (:wrong_length, "57M3-3FYK (if character 5 is missing)")
  expect only_guess(orders, "1 00[]-0Q SR")
    == (:wrong_length, "1000-0QSR (if character 4 is missing)")
}

test "nor do they in a series' padding, with either dash" {
  marked = "0 0 0 0 - 0 0[] Z - 8 2 H A".replace("-", each("-", "\u{2013}"))
  expect only_guess(Series(3, 3), marked)
    == (:wrong_length, "0000-000Z-82HA (if character 7 is missing)")
}

test "a dash in place of a symbol is blamed on its own group" {
  expect only_guess(orders, "ORD-1-00[]-0QSR")
    == (:wrong_length, "1000-0QSR (if character 4 is missing)")
  expect only_guess(orders, "ORD-1000--[]QSR")
    == (:wrong_length, "1000-0QSR (if character 5 is missing)")
}

test "a space between groups shows the group as a dash does" {
  expect only_guess(plain, "57M[] 3FYK") == (:wrong_length, "57M3-3FYK (if character 4 is missing)")
}

const dashes: List<Text> = ["-", "\u{2011}", "\u{2013}", "\u{2014}", "\u{2212}", "\u{30fc}", "－"]
const spaces: List<Text> = [" ", "  ", "\t", "\u{a0}", "\u{3000}", "\u{ad}", "\u{200b}", "\u{feff}"]

fn one_of(edit rng: random.Rng, choices: [Text]) -> Text { choices[rng.below(choices.size)] }

fn maybe_space(edit rng: random.Rng) -> Text {
  if rng.chance(0.5) { one_of(edit rng, spaces) } else { "" }
}

fn padded_dash(edit rng: random.Rng) -> Text {
  "{maybe_space(edit rng)}{one_of(edit rng, dashes)}{maybe_space(edit rng)}"
}

// A code that's mostly zeros, so that it has runs that cross its dashes. It may begin like a label.
fn code_with_runs(edit rng: random.Rng, series: Series?) -> Text {
  groups = series?.groups else (1 + rng.below(4))
  var number: u64 = 0
  for _ in 0..min(4 * groups - 3, 12) {
    number = number * 32 + u64(if rng.chance(0.75) { 0 } else { rng.below(32) })
  }

  encode_by(series, number)
}

// What a slip makes of some symbols, and which of their places should be blamed.
data SlippedText { typed: Text, mistake: Mistake, place: Int }

// Every missing symbol, and a wrong, swapped or extra one in every place.
fn slips_in(edit rng: random.Rng, symbols: Str) -> List<SlippedText> {
  var slips = List<SlippedText>()
  for at in 0..=symbols.size {
    other = "{Char(alphabet[rng.below(32)])}"
    for extra in ["0", other, "#"] {
      typed = inserted(symbols, at, extra)
      slips.push(SlippedText { typed, mistake: :extra, place: last_of_run(typed, at) })
    }

    if at == symbols.size { break }

    place = last_of_run(symbols, at)
    slips.push(SlippedText { typed: replaced(symbols, at, ""), mistake: :missing, place })
    slips.push(SlippedText { typed: replaced(symbols, at, other), mistake: :wrong, place: at })
    if at + 1 < symbols.size {
      slips.push(SlippedText { typed: swapped(symbols, at), mistake: :swapped, place: at })
    }
  }

  slips.filter(slip => slip.typed != symbols)
}

// Expects the code's suggestion to name a slip that follows some symbols, and to underline nothing
// outside the part of the text that has it.
fn expect_blame(
  series: Series?,
  code: Str,
  texts: [Text],
  part: Int,
  skipped: Int,
  slip: SlippedText,
) {
  typed = texts.join("")
  start = texts[..part].sum(text => text.size)
  own = own_suggestion(series, typed, code)
  expect (typed, own.mistake, Int(own.position)) == (typed, slip.mistake, skipped + slip.place)
  expect start <= own.start and own.end <= start + texts[part].size
}

fn is_one_shorter(short: Str, long: Str) -> Bool {
  for at in 0..long.size {
    if replaced(long, at, "") == short { return true }
  }

  false
}

// Whether some symbols are one slip from a code both with and without a label in front. README.md
// gives that as a limit.
fn is_near_both_ways(series: Series?, symbols: Str, code: Str) -> Bool {
  label = series?.label else return false
  rest = symbols.strip_prefix(label.replace("O", "0")) else return false
  is_one_shorter(code.replace("-", ""), symbols) and is_one_shorter(rest, code.replace("-", ""))
}

fn spaced_out(edit rng: random.Rng, characters: Str) -> Text {
  var text = maybe_space(edit rng)
  for character in characters.chars {
    text.add(if character == '-' { one_of(edit rng, dashes) } else { "{character}" })
    text.add(maybe_space(edit rng))
  }

  text
}

test "with dashes between groups, a slip is shown in its own, however they're spaced inside" (
  seed: u64,
) {
  var rng = random.new(seed)
  label = one_of(edit rng, ["ORD", "OOO", "PO", "OO"])
  labeled = Series(1 + rng.below(31), 1 + rng.below(4), label: label)
  readers: List<(Series?, Text)> = [
    (plain, ""),
    (labeled, ""),
    (labeled, label),
    (labeled, "{label}-"),
  ]

  for (series, front) in readers {
    code = code_with_runs(edit rng, series)
    groups = code.split('-').map(group => "{group}")
    for at, group in groups {
      var slips = slips_in(edit rng, group)
      for place in 0..4 {
        typed = replaced(group, place, "-")
        slips.push(SlippedText { typed, mistake: :missing, place: last_of_run(group, place) })
      }

      for slip in slips {
        var parts = copy groups
        parts[at] = slip.typed
        symbols = "{front}{parts.join("")}".replace("-", "").replace("O", "0")
        if is_near_both_ways(series, symbols, code) { continue }

        var texts: List<Text> = [spaced_out(edit rng, front)]
        for index, part in parts {
          texts.push(if index == 0 { "" } else { one_of(edit rng, dashes) })
          texts.push(spaced_out(edit rng, part))
        }

        expect_blame(series, code, texts, 2 * at + 2, 4 * at, slip)
      }
    }
  }
}

test "with spacing only between groups, a slip is shown in the piece that has it" (seed: u64) {
  var rng = random.new(seed)
  series = Series(1 + rng.below(31), 1 + rng.below(4), label: "ORD")
  readers: List<(Series?, Text)> = [(plain, ""), (series, ""), (series, "ORD"), (series, "ORD-")]

  for (reader, front) in readers {
    // Each dash is kept, or typed as a space, or left out, which makes one piece of two groups.
    code = code_with_runs(edit rng, reader)
    var texts: List<Text> = [front, code[..4]]
    for group in code.split('-').list()[1..] {
      match rng.below(3) {
        0 => texts += [padded_dash(edit rng), "{group}"]
        1 => texts += [one_of(edit rng, spaces), "{group}"]
        else => texts[texts.size - 1].add(group)
      }
    }

    texts.push(one_of(edit rng, ["", " ", "-"]))
    var skipped = 0
    for at in 1..texts.size by 2 {
      for slip in slips_in(edit rng, texts[at]) {
        var slipped = copy texts
        slipped[at] = slip.typed
        expect_blame(reader, code, slipped, at, skipped, slip)
      }

      skipped += texts[at].size
    }
  }
}
