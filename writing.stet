// Writes a code as text, with a dash between each group and the next.
import ./alphabet { Symbol, character_of, marks_of }
import ./code { code_of, spells }
import ./scheme { Scheme, group_size }

pub fn encode_in(scheme: Scheme, number: u64) -> Text {
  claim if scheme.holds(number) { spells(scheme, marks_of(result), number) }
  claim is_grouped(result, code_of(scheme, number))

  written(code_of(scheme, number))
}

fn written(symbols: [Symbol]) -> Text {
  claim marks_of(result) == code.as_marks(symbols)
  claim is_grouped(result, symbols)

  var text = ""
  for at, symbol in symbols {
    invariant alphabet.marks_in(text.chars.remaining()) == code.as_marks(symbols[..at])
    invariant is_grouped(text, symbols[..at])

    if at > 0 and at % group_size == 0 { text.push_char('-') }
    text.push_char(character_of(symbol))
    proof alphabet.written_characters_read_back(symbol)
  }

  text
}

// Whether a text is some symbols in fours, with a dash between each group and the next.
spec fn is_grouped(text: [u8], symbols: [Symbol]) -> Bool {
  text.size == symbols.size + (symbols.size - 1) / 4 and every at, byte in text {
    if at % 5 == 4 { byte == '-' } else { byte == Int(character_of(symbols[at - at / 5])) }
  }
}
