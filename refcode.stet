// Turns numbers into short codes that people can read aloud and type, and reads them back.

pub module

must not panic

import ./alphabet { Mark, gaps_of, mark_of, marks_of, spans_of }
import ./check
import ./code { number_of, spells }
import ./label as labels
import ./repair { is_as_likely, is_of_kind, is_slip, is_smudged, stands_for }
import ./scheme { Scheme, group_size, is_code_size, largest_in, plain_codes, widest }
import ./underline { bytes_to_underline, underlined_in_whole_text, underlines_its_mistake }
import ./writing { encode_in }

// What a typed text turned out to be. It's recovered if it has a question mark in place of one
// symbol, and the rest agree with one number's code.
pub type Reading = valid(u64) | recovered(u64) | rejected(Rejection)

// There's a suggestion for each code that's one mistake away. There may be none, and is seldom more
// than one.
pub data Rejection { problem: Problem, suggestions: List<Suggestion> }

// A code that may have been meant. It's a guess, so have a person confirm it.
pub data Suggestion {
  code: Text,
  number: u64,
  mistake: Mistake,
  // Where the mistake is. This counts typed characters from 0, leaving out spacing, dashes and a
  // label in front.
  position: Size,
  // The same place in bytes of the typed text: `typed[start..end]` is the part to underline. For a
  // missing symbol that part is empty, and is where the symbol belongs.
  start: Int,
  end: Int,
}

// Says what's amiss, to a person, who counts from 1.
Suggestion is Shown {
  fn text(self) -> Text {
    place = @position + 1
    reason = match @mistake {
      :wrong => "character {place} is wrong"
      :swapped => "characters {place} and {place + 1} are swapped"
      :missing => "character {place} is missing"
      :extra => "character {place} is extra"
    }

    "{@code} (if {reason})"
  }
}

// One of wrong, swapped, missing and extra.
pub type Mistake = repair.Mistake

// Why a text isn't a code. If several of these apply, it's the first. Only a series gives
// `other_kind` or `not_in_use`, for a code of its own length that has at most one question mark.
pub type Problem =
  | empty
  | stray_character
  | wrong_length
  | too_many_unreadable
  | other_kind(Kind)
  | not_in_use
  | failed_check

Problem is Shown {
  fn text(self) -> Text {
    match self {
      :empty => "no code was entered"
      :stray_character => "the code has a character that codes don't use"
      :wrong_length => "the code has too few or too many characters"
      :too_many_unreadable => "only one unreadable character can be recovered"
      :other_kind(_) => "the code is for something else"
      :not_in_use => "no such code is in use"
      :failed_check => "the code has a mistake in it"
    }
  }
}

// Returns a number's code: one to four groups of four symbols, with dashes between them.
pub fn encode(number: u64) -> Text {
  claim result == encode_in(plain_codes, number)
  claim spells(plain_codes, marks_of(result), number)
  claim terminates

  encode_in(plain_codes, number)
}

// Reads what a person typed, whatever its case, spacing and dashes.
pub fn read(typed: Str) -> Reading {
  claim result == read_in(plain_codes, typed)
  claim terminates

  read_in(plain_codes, typed)
}

// Codes of one kind and one length, for the numbers from the lowest to the highest.
pub type Series {
  pub readonly kind: Kind,
  pub readonly groups: Groups,
  pub readonly lowest: u64,
  pub readonly highest: u64,
  // What people may type in front of a code. It's no part of the code.
  pub readonly label: Label?,
} where kind != 0 and lowest <= highest <= largest_in(groups)

// From 1 to 31 for a series, and 0 for plain codes.
pub type Kind = check.Kind

// From 1 to 4.
pub type Groups = scheme.Groups

// Two or three letters from A to Z, in either case.
pub type Label = labels.Label

// Why a series can't be defined. If several of these apply, it's the first.
pub type SeriesError =
  | invalid_kind
  | invalid_length
  | highest_too_large
  | lowest_above_highest
  | invalid_label

SeriesError is Shown {
  fn text(self) -> Text {
    match self {
      :invalid_kind => "a series' kind must be from 1 to 31"
      :invalid_length => "a series' length must be from 1 to 4 groups"
      :highest_too_large => "the highest number doesn't fit in the series' length"
      :lowest_above_highest => "the lowest number is above the highest"
      :invalid_label => "a series' label must be two or three letters from A to Z"
    }
  }
}

// A series was asked to write a number that it doesn't hold.
pub data OutOfRange { number: u64 }

OutOfRange is Shown {
  fn text(self) -> Text { "{@number} is outside the series' range" }
}

// Defines a series. With no highest number, its range goes as far as its length has room for.
pub fn Series.new(
  kind: Int,
  groups: Int,
  lowest: u64 = 0,
  highest: u64? = none,
  label: Str? = none,
) -> Series fails SeriesError {
  spec top = if highest is some(given) { Int(given) } else { room_in(groups) - 1 }
  spec is_label_allowed = if label is some(given) {
    given.size is 2 | 3 and every byte in given.bytes { byte is 'A'..='Z' | 'a'..='z' }
  } else {
    true
  }

  claim succeeds
    == (1 <= kind <= 31
      and 1 <= groups <= 4
      and lowest <= top < room_in(groups)
      and is_label_allowed)
  claim if succeeds {
    result.kind == kind
      and result.groups == groups
      and result.lowest == lowest
      and result.highest == top
      and result.label == label
  }

  claim terminates

  if kind is not 1..=31 { fail :invalid_kind }
  length = Groups.of(groups) else fail :invalid_length
  last = highest else largest_in(length)
  if last > largest_in(length) { fail :highest_too_large }
  if lowest > last { fail :lowest_above_highest }
  letters: Label? = if label is some(given) {
    Label.of(given) else fail :invalid_label
  } else {
    none
  }

  Series { kind: Kind(kind), groups: length, lowest, highest: last, label: letters }
}

// Returns a number's code, which depends only on the series' kind and length.
pub fn Series.encode(self, number: u64) -> Text fails OutOfRange {
  claim succeeds == (@lowest <= number <= @highest)
  claim if succeeds { result == encode_in(@scheme(), number) }
  claim terminates

  if not @scheme().holds(number) { fail OutOfRange { number } }
  encode_in(@scheme(), number)
}

// Reads what a person typed, as `read` does, but only ever as one of the series' own codes. The
// series' label may come first.
pub fn Series.read(self, typed: Str) -> Reading {
  claim if not (@label is some(label) and labels.begins_with(marks_of(typed), label)) {
    result == read_in(@scheme(), typed)
  }

  claim terminates

  if @label is some(label) and labels.end_in(label, typed) is some(cut) {
    read_both_ways(@scheme(), typed, cut)
  } else {
    read_in(@scheme(), typed)
  }
}

internal fn Series.scheme(self) -> Scheme {
  Scheme { kind: @kind, groups: @groups, lowest: @lowest, highest: @highest }
}

internal fn read_in(scheme: Scheme, typed: Str) -> Reading {
  spec seen = marks_of(typed)

  // Nothing is valid but a number's own code, and every code is.
  claim if result is :valid(found) { spells(scheme, seen, found) }
  claim every meant: u64 {
    if spells(scheme, seen, meant) { result == :valid(meant) }
  }

  // The same goes for recovery, and a code with one unreadable symbol.
  claim if result is :recovered(found) {
    any at in 0..seen.size { is_smudged(scheme, seen, found, at) }
  }

  claim every meant: u64 {
    every at in 0..seen.size {
      if is_smudged(scheme, seen, meant, at) { result == :recovered(meant) }
    }
  }

  // Each suggestion is a code, and is right about its mistake. None is left out, and a mistake that
  // could be in several places is blamed on the one that the spacing points to, or else the last.
  claim if result is :rejected(rejection) {
    every guess in rejection.suggestions {
      guess.code == encode_in(scheme, guess.number)
        and spells(scheme, marks_of(guess.code), guess.number)
        and is_slip(scheme, seen, guess.number, guess.mistake, guess.position)
    }
  }

  claim if result is :rejected(rejection) {
    every meant: u64 {
      every mistake: Mistake {
        every at in 0..seen.size + 1 {
          if is_slip(scheme, seen, meant, mistake, at) {
            rejection.suggestions.any(
              guess => guess.number == meant
                and is_as_likely(guess.position, at, suspect_position(typed, seen.size))
            )
          }
        }
      }
    }
  }

  claim if result is :rejected(rejection) {
    every guess in rejection.suggestions { underlines_its_mistake(typed, 0, guess) }
  }

  claim if result is :rejected(rejection) { is_in_order(rejection.suggestions) }
  claim if result is :rejected(rejection) { is_first_problem(scheme, seen, rejection.problem) }

  marks = marks_of(typed)
  if number_of(scheme, marks) is some(number) { return :valid(number) }
  if repair.recover(scheme, marks) is some(number) { return :recovered(number) }

  repairs = repair.repairs(scheme, marks, suspect_position(typed, marks.size))
  suggestions = repairs.map(found => suggestion_for(scheme, typed, found))
  :rejected(Rejection { problem: problem_with(scheme, marks), suggestions })
}

// Reads a text whose part before the cut looks like a label. That part may also be the start of a
// code, so the text is read both without it and with it. At most one of those is a code's length.
fn read_both_ways(scheme: Scheme, typed: Str, cut: Int) -> Reading {
  proved require typed.is_boundary(cut)

  spec skipped = marks_of(typed[..cut]).size
  spec with_start = read_in(scheme, typed)
  spec without_start = read_in(scheme, typed[cut..])

  // It's accepted just if one of the readings is.
  claim if without_start is not :rejected(_) {
    result == without_start
  } else if with_start is not :rejected(_) {
    result == with_start
  } else {
    result is :rejected(_)
  }

  // Each suggestion is right about one of the readings, and no code that either suggests is lost.
  claim if result is :rejected(rejection) {
    every guess in rejection.suggestions {
      guess.code == encode_in(scheme, guess.number)
        and (explains(scheme, typed, 0, guess) or explains(scheme, typed, skipped, guess))
    }
  }

  claim every number: u64 {
    if result is :rejected(_)
        and (suggests(with_start, number) or suggests(without_start, number)) {
      suggests(result, number)
    }
  }

  // A code that only one reading suggests keeps its mistake and position.
  claim if with_start is :rejected(first) and without_start is :rejected(second) {
    every guess in first.suggestions + second.suggestions {
      (suggests(with_start, guess.number) and suggests(without_start, guess.number))
        or blames(result, guess.number, guess.mistake, guess.position, guess.position)
    }
  }

  claim if result is :rejected(rejection) { is_in_order(rejection.suggestions) }

  // The problem is that of what follows the label. That's always so if the label is set off or
  // alone, and otherwise unless the whole text could pass for a code.
  claim if result is :rejected(rejection)
      and with_start is :rejected(first)
      and without_start is :rejected(second) {
    if labels.first_piece_size(typed) == skipped or second.problem == :empty {
      rejection.problem == second.problem
    } else if is_near_a_code(first) {
      rejection.problem == first.problem
    } else {
      rejection.problem == second.problem
        or (rejection.problem == first.problem and first.problem != :wrong_length)
    }
  }

  proof alphabet.a_cut_splits_the_marks(typed, cut)
  rest = read_in(scheme, typed[cut..])
  :rejected(labeled) = rest else return rest
  whole = read_in(scheme, typed)
  :rejected(bare) = whole else return whole

  // A code's first spacing comes after whole groups. With a label in front, it comes after the
  // label, or else two or three characters late.
  first_piece = labels.first_piece_size(typed)
  is_surely_label = first_piece == marks_of(typed[..cut]).size or labeled.problem == :empty
  looks_bare = is_code_size(first_piece)
  could_be_bare = is_near_a_code(bare) or (looks_bare and bare.problem != :wrong_length)
  problem = if could_be_bare and not is_surely_label { bare.problem } else { labeled.problem }

  // Both readings can have suggestions: two letters and a code that's one symbol short are as long
  // as a code with an extra one.
  after_label = labeled.suggestions.map(guess => underlined_in_whole_text(guess, typed, cut))
  prove is_in_order(after_label)
  suggestions = if looks_bare {
    merged(bare.suggestions, after_label)
  } else {
    merged(after_label, bare.suggestions)
  }

  :rejected(Rejection { problem, suggestions })
}

fn is_near_a_code(rejection: Rejection) -> Bool {
  not rejection.suggestions.is_empty() or rejection.problem is :other_kind(_) | :not_in_use
}

// Puts two readings' suggestions in order. A code that's in both keeps its preferred mistake.
fn merged(preferred: [Suggestion], others: [Suggestion]) -> List<Suggestion> {
  claim every guess in result { preferred.has(guess) or others.has(guess) }
  claim every guess in preferred { result.has(guess) }
  claim every other in others {
    result.has(other) or preferred.any(guess => guess.number == other.number)
  }

  claim if is_in_order(preferred) and is_in_order(others) { is_in_order(result) }

  added = others.filter(other => not preferred.any(guess => guess.number == other.number))
  (preferred + added).sorted_by(guess => (guess.position, guess.start))
}

// Returns the last place in the first group that the spacing shows to be short or long. Only
// spacing that fits the text's length counts: one character early if it's a symbol short, and one
// late if it has one too many. So a dash in place of a symbol never makes its group look long.
internal fn suspect_position(typed: Str, size: Int) -> Int? {
  proved require size == marks_of(typed).size

  claim if typed.chars.remaining().all(character => mark_of(character) is not none) {
    result is none
  }

  // The last group needs no suspect, since a run can't go past it.
  claim every start: Int {
    if has_its_dashes(typed, start) {
      if is_code_size(size + 1) {
        result == (if start + 3 == size { none } else { start + 3 })
      } else if is_code_size(size - 1) {
        result == (if start + 5 == size { none } else { start + 4 })
      }
    }
  }

  is_short = is_code_size(size + 1)
  if not is_short and not is_code_size(size - 1) { return none }

  gaps = gaps_of(typed)
  for end in group_size..size - 1 by group_size {
    invariant every start: Int {
      if has_its_dashes(typed, start) { end <= start + 4 }
    }

    shifted_end = if is_short { end - 1 } else { end + 1 }
    prove every start: Int {
      if has_its_dashes(typed, start) {
        if end <= start {
          gaps[end] == :dash and gaps[shifted_end] != :dash
        } else {
          gaps[shifted_end] == :dash
        }
      }
    }

    // A space doesn't end a group whose dash is in the right place.
    if gaps[shifted_end] == :dash or (gaps[shifted_end] == :space and gaps[end] != :dash) {
      return min(shifted_end, end)
    }
  }

  none
}

fn suggestion_for(scheme: Scheme, typed: Str, found: repair.Repair) -> Suggestion {
  proved require is_slip(scheme, marks_of(typed), found.number, found.mistake, found.position)

  claim underlines_its_mistake(typed, 0, result)

  repair.Repair { number, mistake, position } = found
  (start, end) = bytes_to_underline(spans_of(typed), mistake, position)
  Suggestion { code: encode_in(scheme, number), number, mistake, position, start, end }
}

fn problem_with(scheme: Scheme, marks: [Mark]) -> Problem {
  proved require every number: u64 { not stands_for(scheme, marks, number) }

  claim is_first_problem(scheme, marks, result)

  if marks.is_empty() { return :empty }
  if marks.has(:stray) { return :stray_character }
  if not scheme.allows_size(marks.size) { return :wrong_length }
  if marks.count(mark => mark == :unreadable) > 1 { return :too_many_unreadable }

  // Plain reading doesn't look for other kinds.
  groups = scheme.groups else return :failed_check
  kind = repair.kind_of(marks, groups) else return :failed_check
  if kind == scheme.kind { :not_in_use } else { :other_kind(kind) }
}

internal spec fn suggests(reading: Reading, number: u64) -> Bool {
  reading is :rejected(rejection) and rejection.suggestions.any(guess => guess.number == number)
}

// Whether a number is suggested, with a mistake that's blamed on one of some places.
internal spec fn blames(
  reading: Reading,
  number: u64,
  mistake: Mistake,
  first: Int,
  last: Int,
) -> Bool {
  reading is :rejected(rejection) and any guess in rejection.suggestions {
    guess.number == number and guess.mistake == mistake and first <= guess.position <= last
  }
}

// How many numbers README.md says that a length holds.
spec fn room_in(groups: Int) -> Int {
  match groups {
    1 => 32
    2 => 1 << 25
    3 => 1 << 45
    else => 1 << 64
  }
}

// Whether a problem is true of some marks that were rejected. Several may be.
spec fn has_problem(scheme: Scheme, marks: [Mark], problem: Problem) -> Bool {
  match problem {
    :empty => marks.size == 0
    :stray_character => any mark in marks { mark == :stray }
    :wrong_length => if scheme.groups is some(groups) {
      marks.size != 4 * groups
    } else {
      marks.size is not 4 | 8 | 12 | 16
    }
    :too_many_unreadable => marks.count_of(:unreadable) >= 2
    :other_kind(kind) =>
      scheme.groups is some(groups) and kind != scheme.kind and is_of_kind(marks, kind, groups)
    :not_in_use => scheme.groups is some(groups) and any number: u64 {
      stands_for(widest(scheme.kind, groups), marks, number) and not scheme.holds(number)
    }
    :failed_check => true
  }
}

// Whether a problem is true of some marks, and none that Problem lists before it is.
spec fn is_first_problem(scheme: Scheme, marks: [Mark], problem: Problem) -> Bool {
  has_problem(scheme, marks, problem) and every other: Problem {
    if has_problem(scheme, marks, other) { rank(problem) <= rank(other) }
  }
}

spec fn rank(problem: Problem) -> Int {
  match problem {
    :empty => 0
    :stray_character => 1
    :wrong_length => 2
    :too_many_unreadable => 3
    :other_kind(_) => 4
    :not_in_use => 5
    :failed_check => 6
  }
}

// Whether a text that's a character short or long has a dash between each group and the next, where
// the uneven group starts after some marks. If that group is short, it may have a dash inside it
// too. This says nothing of other spacing, which may be anywhere.
internal spec fn has_its_dashes(typed: Str, start: Int) -> Bool {
  size = marks_of(typed).size
  end = if size % 4 == 3 { start + 3 } else { start + 5 }
  0 <= start and start % 4 == 0 and end <= size and every count in 1..size {
    is_between = (count <= start and count % 4 == 0) or (count >= end and count % 4 == end % 4)
    alphabet.has_dash_after(typed.chars.remaining(), count) == is_between
      or (size % 4 == 3 and start < count < end)
  }
}

// Whether some suggestions go from left to right, and no number comes twice.
internal spec fn is_in_order(guesses: [Suggestion]) -> Bool {
  every j in 0..guesses.size {
    every i in 0..j {
      guesses[i].position <= guesses[j].position and guesses[i].number != guesses[j].number
    }
  }
}

// Whether a suggestion is a code, and is right about the mistake in what follows some marks.
internal spec fn explains(scheme: Scheme, typed: Str, skipped: Int, guess: Suggestion) -> Bool {
  0 <= skipped <= marks_of(typed).size
    and is_slip(scheme, marks_of(typed)[skipped..], guess.number, guess.mistake, guess.position)
    and underlines_its_mistake(typed, skipped, guess)
}
