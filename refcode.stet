// Turns numbers into short codes that people can read aloud and type, and reads them back.

pub module

import unicode
import ./alphabet { Mark, Symbol, character_of, mark_of, marks_of }
import ./code { code_of, group_size, is_code_size, number_of }
import ./repair

// What a typed text turned out to be. It's recovered if it has a question mark in place of one
// symbol, and the rest agree with one number's code.
pub type Reading = valid(u64) | recovered(u64) | rejected(Rejection)

// There's a suggestion for each code that's one mistake away. There may be none, and is seldom more
// than one.
pub data Rejection { problem: Problem, suggestions: List<Suggestion> }

// A code that may have been meant. It's a guess, so have a person confirm it.
pub data Suggestion {
  code: Text,
  number: u64,
  mistake: Mistake,
  // Where the mistake is. This counts typed characters from 0, leaving out spacing and dashes.
  position: Int,
  // The same place in bytes of the typed text: `typed[start..end]` is the part to underline. For a
  // missing symbol that part is empty, and is where the symbol belongs.
  start: Int,
  end: Int,
}

// Says what's amiss, to a person, who counts from 1.
Suggestion is Shown {
  fn text(self) -> Text {
    place = @position + 1
    reason = match @mistake {
      :wrong => "character {place} is wrong"
      :swapped => "characters {place} and {place + 1} are swapped"
      :missing => "character {place} is missing"
      :extra => "character {place} is extra"
    }

    "{@code} (if {reason})"
  }
}

// One of wrong, swapped, missing and extra.
pub type Mistake = repair.Mistake

// Why a text isn't a code. If several of these apply, it's the first.
pub type Problem = empty | stray_character | wrong_length | too_many_unreadable | failed_check

Problem is Shown {
  fn text(self) -> Text {
    match self {
      :empty => "no code was entered"
      :stray_character => "the code has a character that codes don't use"
      :wrong_length => "the code has too few or too many characters"
      :too_many_unreadable => "only one unreadable character can be recovered"
      :failed_check => "the code has a mistake in it"
    }
  }
}

// Returns a number's code: one to four groups of four symbols, with dashes between them.
pub fn encode(number: u64) -> Text { written(code_of(number)) }

// Reads what a person typed, whatever its case, spacing and dashes.
pub fn read(typed: Str) -> Reading {
  marks = marks_of(typed)
  if number_of(marks) is some(number) { return :valid(number) }
  if repair.recover(marks) is some(number) { return :recovered(number) }

  suggestions = repair.repairs(marks).map(found => suggestion_for(typed, found))
  :rejected(Rejection { problem: problem_with(marks), suggestions })
}

fn suggestion_for(typed: Str, found: repair.Repair) -> Suggestion {
  repair.Repair { number, mistake, position } = found
  (start, end) = bytes_to_blame(typed, mistake, position)
  Suggestion { code: encode(number), number, mistake, position, start, end }
}

fn bytes_to_blame(typed: Str, mistake: Mistake, position: Int) -> (Int, Int) {
  var starts = List<Int>(), ends = List<Int>()
  for (offset, character) in unicode.char_indices(typed) {
    if mark_of(character) is none { continue }
    starts.push(offset)
    ends.push(offset + character.utf8_size())
  }

  match mistake {
    :wrong | :extra => (starts[position], ends[position])
    :swapped => (starts[position], ends[position + 1])
    :missing => {
      gap = if position == 0 { starts[0] } else { ends[position - 1] }
      (gap, gap)
    }
  }
}

fn written(symbols: [Symbol]) -> Text {
  var text = ""
  for at, symbol in symbols {
    if at > 0 and at % group_size == 0 { text.push('-') }
    text.push_char(character_of(symbol))
  }

  text
}

fn problem_with(marks: [Mark]) -> Problem {
  if marks.is_empty() { return :empty }
  if marks.has(:stray) { return :stray_character }
  if not is_code_size(marks.size) { return :wrong_length }
  if marks.count(mark => mark == :unreadable) > 1 { :too_many_unreadable } else { :failed_check }
}
