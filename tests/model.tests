// Compares a series' reading with a slow model of the rules, which knows only how codes are
// written.
import refcode { Groups, Kind, Problem, Series }
import ./helpers { Sample, alphabet }

fn symbols_for(kind: Kind, groups: Groups, number: u64) -> Text {
  code = if kind == 0 { refcode.encode(number) } else { Series(kind, groups).encode(number) }
  code.replace("-", "")
}

// The number that some symbols are exactly the code for, in any range.
fn exact_number(kind: Kind, groups: Groups, symbols: Str) -> u64? {
  if symbols.size != 4 * groups { return none }

  var value: i128 = 0
  for digit in symbols[..symbols.size - 3].bytes { value = value * 32 + (try alphabet.find(digit)) }

  number = try u64.of(value)
  if symbols_for(kind, groups, number) == symbols { number } else { none }
}

fn with_each_symbol(before: Str, after: Str) -> List<Text> {
  alphabet.chars.map(symbol => "{before}{symbol}{after}")
}

// Every text that one mistake would turn into this one.
fn neighbors(typed: Str) -> List<Text> {
  var found = with_each_symbol(typed, "")
  for at in 0..typed.size {
    (before, here, after) = (typed[..at], typed[at..at + 1], typed[at + 1..])
    found += with_each_symbol(before, after) + with_each_symbol(before, typed[at..])
    found.push("{before}{after}")
    if not after.is_empty() { found.push("{before}{after[..1]}{here}{after[1..]}") }
  }

  found
}

// A reading, with just the numbers of its suggestions, from the lowest up.
type Answer = valid(u64) | recovered(u64) | rejected(Problem, List<u64>)

fn modeled(series: Series, typed: Str) -> Answer {
  unreadable = typed.count("?")
  fillings: List<Text> = if typed.cut('?') is (before, some(after)) {
    with_each_symbol(before, after)
  } else {
    [typed]
  }

  for kind in 0..32 {
    for symbols in fillings {
      number = exact_number(Kind(kind), series.groups, symbols) else continue
      if kind != series.kind { return :rejected(:other_kind(Kind(kind)), []) }
      if number < series.lowest or number > series.highest { return :rejected(:not_in_use, []) }
      return if unreadable == 0 { :valid(number) } else { :recovered(number) }
    }
  }

  problem: Problem = if typed.is_empty() {
    :empty
  } else if typed.has('#') {
    :stray_character
  } else if typed.size != 4 * series.groups {
    :wrong_length
  } else if unreadable > 1 {
    :too_many_unreadable
  } else {
    :failed_check
  }

  near = neighbors(typed).filter_map(symbols => exact_number(series.kind, series.groups, symbols))
  in_range = near.filter(number => series.lowest <= number <= series.highest)
  :rejected(problem, Set.of(in_range).keys().sorted())
}

// The symbols that a label's letters are read as.
fn folded(label: Str) -> Text {
  label.upper_ascii().replace("O", "0").replace("I", "1").replace("L", "1").replace("U", "V")
}

// The text has at most one dash, which comes after its first character.
fn modeled_with_label(series: Series, label: Str, typed: Str) -> Answer {
  symbols = typed.replace("-", "")
  code = symbols.strip_prefix(folded(label)) else return modeled(series, symbols)
  (first_piece, _) = typed.cut('-')
  match (modeled(series, symbols), modeled(series, code)) {
    (:rejected(bare_problem, bare), :rejected(problem, labeled)) => {
      is_set_off = first_piece == folded(label)
      passes_for_a_code = not bare.is_empty()
        or bare_problem is :other_kind(_) | :not_in_use
        or (symbols.size == 4 * series.groups and first_piece.size % 4 == 0)
      :rejected(
        if passes_for_a_code and not is_set_off and not code.is_empty() {
          bare_problem
        } else {
          problem
        },
        Set.of(bare + labeled).keys().sorted(),
      )
    }
    (:rejected(_, _), accepted) => accepted
    (accepted, _) => accepted
  }
}

fn answered(series: Series, typed: Str) -> Answer {
  match series.read(typed) {
    :valid(number) => :valid(number)
    :recovered(number) => :recovered(number)
    :rejected(rejection) =>
      :rejected(rejection.problem, rejection.suggestions.map(guess => guess.number).sorted())
  }
}

type Slip = wrong(u8) | unreadable | stray | swapped | missing | extra(u8)
type Slips = List<(Slip, u8)> where it.size <= 3
type SeriesKind = Kind where it != 0

fn slipped(text: Str, slip: Slip, place: u8) -> Text {
  at = Int(place) % text.size
  (before, here, after) = (text[..at], text[at..at + 1], text[at + 1..])
  match slip {
    :wrong(pick) => with_each_symbol(before, after)[pick % 32]
    :unreadable => "{before}?{after}"
    :stray => "{before}#{after}"
    :swapped => "{before}{after.first_bytes(1)}{here}{after[min(1, after.size)..]}"
    :missing => "{before}{after}"
    :extra(pick) => with_each_symbol(before, text[at..])[pick % 32]
  }
}

test "a series reads any kind's code as the model does, after each of a few slips" (
  kind: SeriesKind,
  other: Kind,
  groups: Groups,
  sample: Sample,
  slips: Slips,
) {
  whole = Series(kind, groups)
  number = sample.number() & whole.highest

  // The last two ranges end just short of the number.
  var readers: List<Series> = [whole, Series(kind, groups, number, number)]
  if number > 0 { readers.push(Series(kind, groups, highest: number - 1)) }
  if number < whole.highest { readers.push(Series(kind, groups, lowest: number + 1)) }

  for writer in [kind, other, 0] {
    var texts: List<Text> = [symbols_for(writer, groups, number)]
    for (slip, place) in slips { texts.push(slipped(texts[texts.size - 1], slip, place)) }
    for typed in texts {
      for series in readers { expect answered(series, typed) == modeled(series, typed) }
    }
  }
}

// A label that's read as the start of a code, or nearly, since no letter is read as 2 to 9.
fn label_like(symbols: Str, size: Int) -> Text {
  symbols[..size].chars
    .map(symbol => match symbol {
      '0' => "o"
      '1' => "L"
      '2'..='9' => "I"
      'V' => "u"
      else => "{symbol}"
    })
    .join("")
}

fn dashed(symbols: Str, at: Int) -> Text {
  if at <= symbols.size { "{symbols[..at]}-{symbols[at..]}" } else { symbols }
}

test "a series with a label reads as the model does, even a code that begins like the label" (
  kind: SeriesKind,
  other: Kind,
  groups: Groups,
  sample: Sample,
  is_label_long: Bool,
  dash_place: u8,
  slips: Slips,
) {
  number = sample.number() & Series(kind, groups).highest
  label = label_like(symbols_for(kind, groups, number), if is_label_long { 3 } else { 2 })

  var readers: List<Series> = [Series(kind, groups, label: label)]
  if number > 0 {
    readers.push(Series(kind, groups, highest: number - 1, label: label))
  }

  for writer in [kind, other] {
    for front in ["", folded(label)] {
      // The slips may fall in the label too.
      var texts: List<Text> = ["{front}{symbols_for(writer, groups, number)}"]
      for (slip, place) in slips { texts.push(slipped(texts[texts.size - 1], slip, place)) }
      for symbols in texts {
        for typed in [symbols, dashed(symbols, label.size), dashed(symbols, 1 + dash_place % 5)] {
          for series in readers {
            expect answered(series, typed) == modeled_with_label(series, label, typed)
          }
        }
      }
    }
  }
}
