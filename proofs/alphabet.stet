// Why written symbols read back.
part of alphabet

pub spec fn marks_in(typed: [Char]) -> List<Mark> {
  typed.filter_map(character => mark_of(character))
}

pub proof fn written_characters_read_back(symbol: Symbol) {
  claim mark_of('-') is none
  claim mark_of(character_of(symbol)) == :symbol(symbol)
}

pub spec fn without_ascii_spacing(typed: [Char]) -> List<Char> {
  typed.filter(character => not is_ascii_spacing(character))
}

pub proof fn spellings_read_back(typed: [Char], symbols: [Symbol]) {
  spec kept = without_ascii_spacing(typed)

  require kept.size == symbols.size
  require every at, character in kept { is_ascii_spelling(character, symbols[at]) }

  claim marks_in(typed).size == symbols.size
  claim every at, mark in marks_in(typed) { mark == :symbol(symbols[at]) }

  if typed.last() is some(last) {
    earlier = if is_ascii_spacing(last) { symbols } else { symbols[..symbols.size - 1] }
    spellings_read_back(typed[..typed.size - 1], earlier)
  }
}

proof fn characters_are_code_points(text: Str) {
  decreases text.size

  claim text.chars.remaining().size == utf8_chars(text).size
  claim every at, character in text.chars.remaining() { Int(character) == utf8_chars(text)[at] }

  if text.size > 0 { characters_are_code_points(text[utf8_width(text[0])..]) }
}

pub proof fn a_cut_splits_the_marks(text: Str, cut: Int) {
  require text.is_boundary(cut)

  spec before = text[..cut].chars.remaining()
  spec after = text[cut..].chars.remaining()

  claim marks_in(text.chars.remaining()) == marks_in(before) + marks_in(after)

  // std has this fact for code points, so carry it over to characters.
  utf8_chars_cut(text, cut)
  characters_are_code_points(text)
  characters_are_code_points(text[cut..])
  prove text.chars.remaining() == before + after
}

// A cut in what follows another cut is a cut in the whole text too.
pub proof fn cuts_add_up(text: Str, first: Int, skipped: Int, second: Int, count: Int) {
  require is_cut_after(text, first, skipped), is_cut_after(text[first..], second, count)

  claim is_cut_after(text, first + second, skipped + count)

  a_cut_splits_the_marks(text[..first + second], first)
}
