// Why written symbols read back.
part of alphabet

pub spec fn marks_in(typed: [Char]) -> List<Mark> {
  typed.filter_map(character => mark_of(character))
}

pub proof fn written_characters_read_back(symbol: Symbol) {
  claim mark_of('-') is none
  claim mark_of(character_of(symbol)) == :symbol(symbol)
}
