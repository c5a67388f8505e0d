// Why written symbols read back.
part of alphabet

pub spec fn marks_in(typed: [Char]) -> List<Mark> {
  typed.filter_map(character => mark_of(character))
}

pub proof fn written_characters_read_back(symbol: Symbol) {
  claim mark_of('-') is none
  claim mark_of(character_of(symbol)) == :symbol(symbol)
}

pub spec fn without_ascii_spacing(typed: [Char]) -> List<Char> {
  typed.filter(character => not is_ascii_spacing(character))
}

pub proof fn spellings_read_back(typed: [Char], symbols: [Symbol]) {
  spec kept = without_ascii_spacing(typed)

  require kept.size == symbols.size
  require every at, character in kept { is_ascii_spelling(character, symbols[at]) }

  claim marks_in(typed).size == symbols.size
  claim every at, mark in marks_in(typed) { mark == :symbol(symbols[at]) }

  if typed.last() is some(last) {
    earlier = if is_ascii_spacing(last) { symbols } else { symbols[..symbols.size - 1] }
    spellings_read_back(typed[..typed.size - 1], earlier)
  }
}
