// The 32 symbols, how they're written, and what each typed character is taken for.
part proofs/alphabet

import unicode

pub type Symbol = u8 where it < 32

// A typed character that takes up a place in a code. An unreadable one is a question mark, and a
// stray one is anything else that doesn't look like a symbol.
pub type Mark = symbol(Symbol) | unreadable | stray

// Crockford's alphabet, which leaves out I, L, O and U.
const characters: [u8] = "0123456789ABCDEFGHJKMNPQRSTVWXYZ"

pub fn character_of(symbol: Symbol) -> Char {
  claim Int(result) < 128

  Char(characters[symbol])
}

// Returns none for spacing, which takes up no place.
pub fn mark_of(typed: Char) -> Mark? {
  claim if Int(typed) < 128 {
    (result is none) == is_ascii_spacing(typed)
      and (result == :unreadable) == (typed == '?')
      and every symbol: Symbol {
        (result == :symbol(symbol)) == is_ascii_spelling(typed, symbol)
      }
  }

  ascii = as_ascii(typed)
  if ascii == '-' or ascii.is_space() { return none }
  if ascii == '?' { return :unreadable }
  if symbol_of(fold(ascii)) is some(symbol) { :symbol(symbol) } else { :stray }
}

// Returns the marks in a text, without its spacing.
pub fn marks_of(text: Str) -> List<Mark> {
  claim result == marks_in(text.chars.remaining())

  text.chars.filter_map(mark_of)
}

// Some bytes of a text.
pub data Span { start: Int, end: Int }

// Returns where each of a text's marks is.
pub fn spans_of(text: Str) -> List<Span> {
  claim result.size == marks_of(text).size
  claim every at, span in result {
    is_cut_after(text, span.start, at) and is_cut_after(text, span.end, at + 1)
  }

  claim every at, span in result {
    span.start < span.end and (at == 0 or result[at - 1].end <= span.start)
  }

  var spans = List<Span>(), start = 0
  for typed in text.chars {
    invariant spans.size + marks_in(_rest.chars.remaining()).size == marks_of(text).size
    invariant is_cut_after(text, start, spans.size) and _rest == text[start..]

    invariant every at, span in spans {
      span.start < span.end <= start and (at == 0 or spans[at - 1].end <= span.start)
    }

    end = start + typed.utf8_size()
    if mark_of(typed) is not none { spans.push(Span { start, end }) }
    proof a_cut_splits_the_marks(text, end)
    start = end
  }

  spans
}

// The spacing at one place in a text. It's a dash if it has one anywhere in it, and otherwise a
// space if it has any spaces or invisible characters.
pub type Gap = nothing | space | dash

// Returns the gap before each of a text's marks, and then the one after the last.
pub fn gaps_of(text: Str) -> List<Gap> {
  spec is_unspaced = text.chars.remaining().all(typed => mark_of(typed) is not none)

  claim result.size == marks_of(text).size + 1
  claim every count, each_gap in result {
    (each_gap == :dash) == has_dash_after(text.chars.remaining(), count)
  }

  claim if is_unspaced {
    every each_gap in result { each_gap == :nothing }
  }

  var gaps = List<Gap>(), gap = Gap.nothing
  spec var done = text.chars.remaining()[..0]
  for typed in text.chars {
    invariant done + _rest.chars.remaining() == text.chars.remaining()
    invariant gaps.size == marks_in(done).size

    spec done = done + [typed]
    if mark_of(typed) is not none {
      gaps.push(gap)
      gap = :nothing
    } else if gap != :dash {
      gap = if is_dash(typed) { :dash } else { :space }
    }
  }

  gaps.push(gap)
  gaps
}

fn is_dash(typed: Char) -> Bool {
  claim if Int(typed) < 128 { result == (typed == '-') }
  claim if result { mark_of(typed) is none }

  as_ascii(typed) == '-'
}

// Replaces a character with the ASCII one that it looks like, if there is one. These come from
// pasting out of documents, and from keyboards that are set for another script.
fn as_ascii(typed: Char) -> Char {
  if typed is '\u{0}'..='\u{7f}' { return typed }

  // Full-width forms
  if typed is '！'..='～' { return Char(u8(Int(typed) - Int('！') + Int('!'))) }
  if unicode.category(typed) == :dash_punctuation or typed is '−' | 'ー' { return '-' }
  if unicode.is_default_ignorable(typed) { return ' ' }

  latin_twin(unicode.upper_char(typed)) else typed
}

// The left column has the Cyrillic and Greek capitals that are drawn like Latin ones.
fn latin_twin(capital: Char) -> Char? {
  match capital {
    'А' | 'Α' => 'A'
    'В' | 'Β' => 'B'
    'С' => 'C'
    'Е' | 'Ε' => 'E'
    'Н' | 'Η' => 'H'
    'І' | 'Ι' => 'I'
    'Ј' => 'J'
    'К' | 'Κ' => 'K'
    'М' | 'Μ' => 'M'
    'Ν' => 'N'
    'О' | 'Ο' => 'O'
    'Р' | 'Ρ' => 'P'
    'Ѕ' => 'S'
    'Т' | 'Τ' => 'T'
    'Х' | 'Χ' => 'X'
    'У' | 'Υ' => 'Y'
    'Ζ' => 'Z'
    else => none
  }
}

// Replaces a character with the one in the alphabet that it looks like, if there is one.
fn fold(typed: Char) -> Char {
  match typed.upper_ascii() {
    'O' => '0'
    'I' | 'L' | '|' => '1'
    'U' => 'V'
    other => other
  }
}

fn symbol_of(character: Char) -> Symbol? {
  for symbol in 0..32 {
    if character_of(Symbol(symbol)) == character { return Symbol(symbol) }
  }

  none
}

pub spec fn is_ascii_spacing(typed: Char) -> Bool { typed is '-' | ' ' | '\t'..='\r' }

// Whether a character is a symbol in either case, or one of its ASCII look-alikes.
pub spec fn is_ascii_spelling(typed: Char, symbol: Symbol) -> Bool {
  match character_of(symbol) {
    '0' => typed is '0' | 'O' | 'o'
    '1' => typed is '1' | 'I' | 'i' | 'L' | 'l' | '|'
    'V' => typed is 'V' | 'v' | 'U' | 'u'
    printed => typed == printed or typed == printed.lower_ascii()
  }
}

// Whether a text can be cut at some byte, and has this many marks before it.
pub spec fn is_cut_after(text: Str, cut: Int, mark_count: Int) -> Bool {
  0 <= cut <= text.size
    and text.is_boundary(cut)
    and marks_in(text[..cut].chars.remaining()).size == mark_count
}

// Whether some characters have a dash with just this many marks before it.
pub spec fn has_dash_after(typed: [Char], mark_count: Int) -> Bool {
  claim if result { 0 <= mark_count <= marks_in(typed).size }

  last = typed.last() else return false
  before = typed[..typed.size - 1]
  has_dash_after(before, mark_count) or (is_dash(last) and marks_in(before).size == mark_count)
}
