// Turns numbers into short codes that people can read aloud and type, and reads them back.

pub module

must not panic

import ./alphabet { marks_of }
import ./check
import ./code { spells }
import ./label as labels
import ./reading { read_in }
import ./repair
import ./scheme { Scheme, largest_in, plain_codes }
import ./writing { encode_in }

// What a typed text turned out to be. It's recovered if it has a question mark in place of one
// symbol, and the rest agree with one number's code.
pub type Reading = valid(u64) | recovered(u64) | rejected(Rejection)

// There's a suggestion for each code that's one mistake away. There may be none, and is seldom more
// than one.
pub data Rejection { problem: Problem, suggestions: List<Suggestion> }

// A code that may have been meant. It's a guess, so have a person confirm it.
pub data Suggestion {
  code: Text,
  number: u64,
  mistake: Mistake,
  // Where the mistake is. This counts typed characters from 0, leaving out spacing, dashes and a
  // label in front.
  position: Size,
  // The same place in bytes of the typed text: `typed[start..end]` is the part to underline. For a
  // missing symbol that part is empty, and is where the symbol belongs.
  start: Int,
  end: Int,
}

// Says what's amiss, to a person, who counts from 1.
Suggestion is Shown {
  fn text(self) -> Text {
    place = @position + 1
    reason = match @mistake {
      :wrong => "character {place} is wrong"
      :swapped => "characters {place} and {place + 1} are swapped"
      :missing => "character {place} is missing"
      :extra => "character {place} is extra"
    }

    "{@code} (if {reason})"
  }
}

// One of wrong, swapped, missing and extra.
pub type Mistake = repair.Mistake

// Why a text isn't a code. If several of these apply, it's the first. Only a series gives
// `other_kind` or `not_in_use`, for a code of its own length that has at most one question mark.
pub type Problem =
  | empty
  | stray_character
  | wrong_length
  | too_many_unreadable
  | other_kind(Kind)
  | not_in_use
  | failed_check

Problem is Shown {
  fn text(self) -> Text {
    match self {
      :empty => "no code was entered"
      :stray_character => "the code has a character that codes don't use"
      :wrong_length => "the code has too few or too many characters"
      :too_many_unreadable => "only one unreadable character can be recovered"
      :other_kind(_) => "the code is for something else"
      :not_in_use => "no such code is in use"
      :failed_check => "the code has a mistake in it"
    }
  }
}

// Returns a number's code: one to four groups of four symbols, with dashes between them.
pub fn encode(number: u64) -> Text {
  claim result == encode_in(plain_codes, number)
  claim spells(plain_codes, marks_of(result), number)
  claim terminates

  encode_in(plain_codes, number)
}

// Reads what a person typed, whatever its case, spacing and dashes.
pub fn read(typed: Str) -> Reading {
  claim result == read_in(plain_codes, typed)
  claim terminates

  read_in(plain_codes, typed)
}

// Codes of one kind and one length, for the numbers from the lowest to the highest.
pub type Series {
  pub readonly kind: Kind,
  pub readonly groups: Groups,
  pub readonly lowest: u64,
  pub readonly highest: u64,
  // What people may type in front of a code. It's no part of the code.
  pub readonly label: Label?,
} where kind != 0 and lowest <= highest <= largest_in(groups)

// From 1 to 31 for a series, and 0 for plain codes.
pub type Kind = check.Kind

// From 1 to 4.
pub type Groups = scheme.Groups

// Two or three letters from A to Z, in either case.
pub type Label = labels.Label

// Why a series can't be defined. If several of these apply, it's the first.
pub type SeriesError =
  | invalid_kind
  | invalid_length
  | highest_too_large
  | lowest_above_highest
  | invalid_label

SeriesError is Shown {
  fn text(self) -> Text {
    match self {
      :invalid_kind => "a series' kind must be from 1 to 31"
      :invalid_length => "a series' length must be from 1 to 4 groups"
      :highest_too_large => "the highest number doesn't fit in the series' length"
      :lowest_above_highest => "the lowest number is above the highest"
      :invalid_label => "a series' label must be two or three letters from A to Z"
    }
  }
}

// A series was asked to write a number that it doesn't hold.
pub data OutOfRange { number: u64 }

OutOfRange is Shown {
  fn text(self) -> Text { "{@number} is outside the series' range" }
}

// Defines a series. With no highest number, its range goes as far as its length has room for.
pub fn Series.new(
  kind: Int,
  groups: Int,
  lowest: u64 = 0,
  highest: u64? = none,
  label: Str? = none,
) -> Series fails SeriesError {
  spec top = if highest is some(given) { Int(given) } else { room_in(groups) - 1 }
  spec is_label_allowed = if label is some(given) {
    given.size is 2 | 3 and every byte in given.bytes { byte is 'A'..='Z' | 'a'..='z' }
  } else {
    true
  }

  claim succeeds
    == (1 <= kind <= 31
      and 1 <= groups <= 4
      and lowest <= top < room_in(groups)
      and is_label_allowed)
  claim if succeeds {
    result.kind == kind
      and result.groups == groups
      and result.lowest == lowest
      and result.highest == top
      and result.label == label
  }

  claim terminates

  if kind is not 1..=31 { fail :invalid_kind }
  length = Groups.of(groups) else fail :invalid_length
  last = highest else largest_in(length)
  if last > largest_in(length) { fail :highest_too_large }
  if lowest > last { fail :lowest_above_highest }
  letters: Label? = if label is some(given) {
    Label.of(given) else fail :invalid_label
  } else {
    none
  }

  Series { kind: Kind(kind), groups: length, lowest, highest: last, label: letters }
}

// Returns a number's code, which depends only on the series' kind and length.
pub fn Series.encode(self, number: u64) -> Text fails OutOfRange {
  claim succeeds == (@lowest <= number <= @highest)
  claim if succeeds { result == encode_in(@scheme(), number) }
  claim terminates

  if not @scheme().holds(number) { fail OutOfRange { number } }
  encode_in(@scheme(), number)
}

// Reads what a person typed, as `read` does, but only ever as one of the series' own codes. The
// series' label may come first.
pub fn Series.read(self, typed: Str) -> Reading {
  claim if not (@label is some(label) and labels.begins_with(marks_of(typed), label)) {
    result == read_in(@scheme(), typed)
  }

  claim terminates

  label = @label else return read_in(@scheme(), typed)
  labels.read_with_label(@scheme(), label, typed)
}

internal fn Series.scheme(self) -> Scheme {
  Scheme { kind: @kind, groups: @groups, lowest: @lowest, highest: @highest }
}

// How many numbers README.md says that a length holds.
spec fn room_in(groups: Int) -> Int {
  match groups {
    1 => 32
    2 => 1 << 25
    3 => 1 << 45
    else => 1 << 64
  }
}
