// Turns numbers into short codes that people can read aloud and type, and reads them back.

pub module

must not panic

import ./alphabet { marks_of }
import ./blame { blames }
import ./check
import ./code { spells }
import ./label as labels
import ./reading { is_in_order, read_in, suggests }
import ./repair { is_slip }
import ./scheme { Scheme, is_code_size, largest_in, plain_codes }
import ./underline { underlined_in_whole_text, underlines_its_mistake }
import ./writing { encode_in }

// What a typed text turned out to be. It's recovered if it has a question mark in place of one
// symbol, and the rest agree with one number's code.
pub type Reading = valid(u64) | recovered(u64) | rejected(Rejection)

// There's a suggestion for each code that's one mistake away. There may be none, and is seldom more
// than one.
pub data Rejection { problem: Problem, suggestions: List<Suggestion> }

// A code that may have been meant. It's a guess, so have a person confirm it.
pub data Suggestion {
  code: Text,
  number: u64,
  mistake: Mistake,
  // Where the mistake is. This counts typed characters from 0, leaving out spacing, dashes and a
  // label in front.
  position: Size,
  // The same place in bytes of the typed text: `typed[start..end]` is the part to underline. For a
  // missing symbol that part is empty, and is where the symbol belongs.
  start: Int,
  end: Int,
}

// Says what's amiss, to a person, who counts from 1.
Suggestion is Shown {
  fn text(self) -> Text {
    place = @position + 1
    reason = match @mistake {
      :wrong => "character {place} is wrong"
      :swapped => "characters {place} and {place + 1} are swapped"
      :missing => "character {place} is missing"
      :extra => "character {place} is extra"
    }

    "{@code} (if {reason})"
  }
}

// One of wrong, swapped, missing and extra.
pub type Mistake = repair.Mistake

// Why a text isn't a code. If several of these apply, it's the first. Only a series gives
// `other_kind` or `not_in_use`, for a code of its own length that has at most one question mark.
pub type Problem =
  | empty
  | stray_character
  | wrong_length
  | too_many_unreadable
  | other_kind(Kind)
  | not_in_use
  | failed_check

Problem is Shown {
  fn text(self) -> Text {
    match self {
      :empty => "no code was entered"
      :stray_character => "the code has a character that codes don't use"
      :wrong_length => "the code has too few or too many characters"
      :too_many_unreadable => "only one unreadable character can be recovered"
      :other_kind(_) => "the code is for something else"
      :not_in_use => "no such code is in use"
      :failed_check => "the code has a mistake in it"
    }
  }
}

// Returns a number's code: one to four groups of four symbols, with dashes between them.
pub fn encode(number: u64) -> Text {
  claim result == encode_in(plain_codes, number)
  claim spells(plain_codes, marks_of(result), number)
  claim terminates

  encode_in(plain_codes, number)
}

// Reads what a person typed, whatever its case, spacing and dashes.
pub fn read(typed: Str) -> Reading {
  claim result == read_in(plain_codes, typed)
  claim terminates

  read_in(plain_codes, typed)
}

// Codes of one kind and one length, for the numbers from the lowest to the highest.
pub type Series {
  pub readonly kind: Kind,
  pub readonly groups: Groups,
  pub readonly lowest: u64,
  pub readonly highest: u64,
  // What people may type in front of a code. It's no part of the code.
  pub readonly label: Label?,
} where kind != 0 and lowest <= highest <= largest_in(groups)

// From 1 to 31 for a series, and 0 for plain codes.
pub type Kind = check.Kind

// From 1 to 4.
pub type Groups = scheme.Groups

// Two or three letters from A to Z, in either case.
pub type Label = labels.Label

// Why a series can't be defined. If several of these apply, it's the first.
pub type SeriesError =
  | invalid_kind
  | invalid_length
  | highest_too_large
  | lowest_above_highest
  | invalid_label

SeriesError is Shown {
  fn text(self) -> Text {
    match self {
      :invalid_kind => "a series' kind must be from 1 to 31"
      :invalid_length => "a series' length must be from 1 to 4 groups"
      :highest_too_large => "the highest number doesn't fit in the series' length"
      :lowest_above_highest => "the lowest number is above the highest"
      :invalid_label => "a series' label must be two or three letters from A to Z"
    }
  }
}

// A series was asked to write a number that it doesn't hold.
pub data OutOfRange { number: u64 }

OutOfRange is Shown {
  fn text(self) -> Text { "{@number} is outside the series' range" }
}

// Defines a series. With no highest number, its range goes as far as its length has room for.
pub fn Series.new(
  kind: Int,
  groups: Int,
  lowest: u64 = 0,
  highest: u64? = none,
  label: Str? = none,
) -> Series fails SeriesError {
  spec top = if highest is some(given) { Int(given) } else { room_in(groups) - 1 }
  spec is_label_allowed = if label is some(given) {
    given.size is 2 | 3 and every byte in given.bytes { byte is 'A'..='Z' | 'a'..='z' }
  } else {
    true
  }

  claim succeeds
    == (1 <= kind <= 31
      and 1 <= groups <= 4
      and lowest <= top < room_in(groups)
      and is_label_allowed)
  claim if succeeds {
    result.kind == kind
      and result.groups == groups
      and result.lowest == lowest
      and result.highest == top
      and result.label == label
  }

  claim terminates

  if kind is not 1..=31 { fail :invalid_kind }
  length = Groups.of(groups) else fail :invalid_length
  last = highest else largest_in(length)
  if last > largest_in(length) { fail :highest_too_large }
  if lowest > last { fail :lowest_above_highest }
  letters: Label? = if label is some(given) {
    Label.of(given) else fail :invalid_label
  } else {
    none
  }

  Series { kind: Kind(kind), groups: length, lowest, highest: last, label: letters }
}

// Returns a number's code, which depends only on the series' kind and length.
pub fn Series.encode(self, number: u64) -> Text fails OutOfRange {
  claim succeeds == (@lowest <= number <= @highest)
  claim if succeeds { result == encode_in(@scheme(), number) }
  claim terminates

  if not @scheme().holds(number) { fail OutOfRange { number } }
  encode_in(@scheme(), number)
}

// Reads what a person typed, as `read` does, but only ever as one of the series' own codes. The
// series' label may come first.
pub fn Series.read(self, typed: Str) -> Reading {
  claim if not (@label is some(label) and labels.begins_with(marks_of(typed), label)) {
    result == read_in(@scheme(), typed)
  }

  claim terminates

  if @label is some(label) and labels.end_in(label, typed) is some(cut) {
    read_both_ways(@scheme(), typed, cut)
  } else {
    read_in(@scheme(), typed)
  }
}

internal fn Series.scheme(self) -> Scheme {
  Scheme { kind: @kind, groups: @groups, lowest: @lowest, highest: @highest }
}

// Reads a text whose part before the cut looks like a label. That part may also be the start of a
// code, so the text is read both without it and with it. At most one of those is a code's length.
fn read_both_ways(scheme: Scheme, typed: Str, cut: Int) -> Reading {
  proved require typed.is_boundary(cut)

  spec skipped = marks_of(typed[..cut]).size
  spec with_start = read_in(scheme, typed)
  spec without_start = read_in(scheme, typed[cut..])

  // It's accepted just if one of the readings is.
  claim if without_start is not :rejected(_) {
    result == without_start
  } else if with_start is not :rejected(_) {
    result == with_start
  } else {
    result is :rejected(_)
  }

  // Each suggestion is right about one of the readings, and no code that either suggests is lost.
  claim if result is :rejected(rejection) {
    every guess in rejection.suggestions {
      guess.code == encode_in(scheme, guess.number)
        and (explains(scheme, typed, 0, guess) or explains(scheme, typed, skipped, guess))
    }
  }

  claim every number: u64 {
    if result is :rejected(_)
        and (suggests(with_start, number) or suggests(without_start, number)) {
      suggests(result, number)
    }
  }

  // A code that only one reading suggests keeps its mistake and position.
  claim if with_start is :rejected(first) and without_start is :rejected(second) {
    every guess in first.suggestions + second.suggestions {
      (suggests(with_start, guess.number) and suggests(without_start, guess.number))
        or blames(result, guess.number, guess.mistake, guess.position, guess.position)
    }
  }

  claim if result is :rejected(rejection) { is_in_order(rejection.suggestions) }

  // The problem is that of what follows the label. That's always so if the label is set off or
  // alone, and otherwise unless the whole text could pass for a code.
  claim if result is :rejected(rejection)
      and with_start is :rejected(first)
      and without_start is :rejected(second) {
    if labels.first_piece_size(typed) == skipped or second.problem == :empty {
      rejection.problem == second.problem
    } else if is_near_a_code(first) {
      rejection.problem == first.problem
    } else {
      rejection.problem == second.problem
        or (rejection.problem == first.problem and first.problem != :wrong_length)
    }
  }

  proof alphabet.a_cut_splits_the_marks(typed, cut)
  rest = read_in(scheme, typed[cut..])
  :rejected(labeled) = rest else return rest
  whole = read_in(scheme, typed)
  :rejected(bare) = whole else return whole

  // A code's first spacing comes after whole groups. With a label in front, it comes after the
  // label, or else two or three characters late.
  first_piece = labels.first_piece_size(typed)
  is_surely_label = first_piece == marks_of(typed[..cut]).size or labeled.problem == :empty
  looks_bare = is_code_size(first_piece)
  could_be_bare = is_near_a_code(bare) or (looks_bare and bare.problem != :wrong_length)
  problem = if could_be_bare and not is_surely_label { bare.problem } else { labeled.problem }

  // Both readings can have suggestions: two letters and a code that's one symbol short are as long
  // as a code with an extra one.
  after_label = labeled.suggestions.map(guess => underlined_in_whole_text(guess, typed, cut))
  prove is_in_order(after_label)
  suggestions = if looks_bare {
    merged(bare.suggestions, after_label)
  } else {
    merged(after_label, bare.suggestions)
  }

  :rejected(Rejection { problem, suggestions })
}

fn is_near_a_code(rejection: Rejection) -> Bool {
  not rejection.suggestions.is_empty() or rejection.problem is :other_kind(_) | :not_in_use
}

// Puts two readings' suggestions in order. A code that's in both keeps its preferred mistake.
fn merged(preferred: [Suggestion], others: [Suggestion]) -> List<Suggestion> {
  claim every guess in result { preferred.has(guess) or others.has(guess) }
  claim every guess in preferred { result.has(guess) }
  claim every other in others {
    result.has(other) or preferred.any(guess => guess.number == other.number)
  }

  claim if is_in_order(preferred) and is_in_order(others) { is_in_order(result) }

  added = others.filter(other => not preferred.any(guess => guess.number == other.number))
  (preferred + added).sorted_by(guess => (guess.position, guess.start))
}

// How many numbers README.md says that a length holds.
spec fn room_in(groups: Int) -> Int {
  match groups {
    1 => 32
    2 => 1 << 25
    3 => 1 << 45
    else => 1 << 64
  }
}

// Whether a suggestion is a code, and is right about the mistake in what follows some marks.
internal spec fn explains(scheme: Scheme, typed: Str, skipped: Int, guess: Suggestion) -> Bool {
  0 <= skipped <= marks_of(typed).size
    and is_slip(scheme, marks_of(typed)[skipped..], guess.number, guess.mistake, guess.position)
    and underlines_its_mistake(typed, skipped, guess)
}
