// The series and helpers that several files of tests use.
import refcode { Mistake, Problem, Reading, Rejection, Series, Suggestion }

// A helper that takes an optional series uses plain codes if it's given this.
pub const plain: Series? = none

// The first two are the series in README.md.
pub const orders = Series(kind: 1, groups: 2, lowest: 1_000, highest: 2_000_000, label: "ORD")
pub const invoices = Series(kind: 2, groups: 2, label: "INV")
pub const purchases = Series(kind: 4, groups: 2, label: "po")

pub const unlabeled_orders = Series(kind: 1, groups: 2, lowest: 1_000, highest: 2_000_000)
pub const unlabeled_invoices = Series(kind: 2, groups: 2)

// The orders' kind and length, with no label and the widest range.
pub const all_orders = Series(kind: 1, groups: 2)

pub const alphabet = "0123456789ABCDEFGHJKMNPQRSTVWXYZ"

pub fn encode_by(series: Series?, number: u64) -> Text {
  if series is some(writer) { writer.encode(number) } else { refcode.encode(number) }
}

pub fn read_by(series: Series?, typed: Str) -> Reading {
  if series is some(reader) { reader.read(typed) } else { refcode.read(typed) }
}

// A rejection with no suggestions.
pub fn just(problem: Problem) -> Reading { :rejected(Rejection { problem, suggestions: [] }) }

// Expects a rejection whose suggestions are all different, and are each their own number's code.
pub fn rejection_of(series: Series?, typed: Str) -> Rejection {
  :rejected(rejection) = read_by(series, typed) else panic("{typed} wasn't rejected")
  for guess in rejection.suggestions {
    expect guess.code == encode_by(series, guess.number)
    expect read_by(series, guess.code) == :valid(guess.number)
    expect rejection.suggestions.count(other => other.code == guess.code) == 1
  }

  rejection
}

pub fn only_suggestion(series: Series?, typed: Str) -> Suggestion {
  [only] = rejection_of(series, typed).suggestions else panic("{typed} should have one suggestion")
  only
}

// The suggestion of the code that was meant.
pub fn own_suggestion(series: Series?, typed: Str, code: Str) -> Suggestion {
  [own] = rejection_of(series, typed).suggestions.filter(guess => guess.code == code)
    else panic("{typed} should suggest {code} once")
  own
}

// The text, with brackets around what a suggestion underlines.
pub fn bracketed(typed: Str, guess: Suggestion) -> Text {
  "{typed[..guess.start]}[{typed[guess.start..guess.end]}]{typed[guess.end..]}"
}

// A text that's one slip from a plain code, with brackets around what's underlined.
pub fn underlined(typed: Str) -> Text { bracketed(typed, only_suggestion(plain, typed)) }

// Each suggestion's number, mistake and position.
pub fn guesses(series: Series?, typed: Str) -> List<(u64, Mistake, Int)> {
  rejection_of(series, typed).suggestions
    .map(guess => (guess.number, guess.mistake, guess.position))
}

// Reads a text without its brackets, and expects one suggestion, which underlines what they hold.
// Returns the problem, and what the suggestion says to a person.
pub fn only_guess(series: Series?, marked: Str) -> (Problem, Text) {
  typed = marked.replace("[", "").replace("]", "")
  only = only_suggestion(series, typed)
  expect bracketed(typed, only) == marked
  (rejection_of(series, typed).problem, "{only}")
}

// A generated u64 is seldom of a middling size, so this spreads numbers over every size of code.
pub data Sample { bits: u64, shift: u8 }

pub fn Sample.number(self) -> u64 { scrambled(@bits) >> (@shift % 64) }

// Generated numbers are often small. Multiplying by 2^64 over the golden ratio, which is a common
// way to hash, turns those into numbers with all sorts of digits.
pub fn scrambled(bits: u64) -> u64 { bits *% 0x9e37_79b9_7f4a_7c15 }

// A number's code, without its dashes.
pub fn symbols_of(series: Series?, number: u64) -> Text {
  encode_by(series, number).replace("-", "")
}

// One of the 32 symbols, or the stray character #.
pub fn character(pick: u8) -> Text { "{Char("{alphabet}#"[Int(pick % 33)])}" }

pub fn replaced(text: Str, at: Int, by: Str) -> Text { "{text[..at]}{by}{text[at + 1..]}" }

pub fn inserted(text: Str, at: Int, extra: Str) -> Text { "{text[..at]}{extra}{text[at..]}" }

// Swaps the character at a place with the next.
pub fn swapped(text: Str, at: Int) -> Text {
  "{text[..at]}{text[at + 1..at + 2]}{text[at..at + 1]}{text[at + 2..]}"
}

// Where the run of equal characters that includes a place ends.
pub fn last_of_run(text: Str, start: Int) -> Int {
  var at = start
  while text.get(at + 1) == text[at] { at += 1 }
  at
}
