// The 32 symbols, how they're written, and what each typed character is taken for.

pub type Symbol = u8 where it < 32

// A typed character that takes up a place in a code. An unreadable one is a question mark, and a
// stray one is anything else that doesn't look like a symbol.
pub type Mark = symbol(Symbol) | unreadable | stray

// Crockford's alphabet, which leaves out I, L, O and U.
const characters: [u8] = "0123456789ABCDEFGHJKMNPQRSTVWXYZ"

pub fn character_of(symbol: Symbol) -> Char { Char(characters[symbol]) }

// Returns none for spacing, which takes up no place.
pub fn mark_of(typed: Char) -> Mark? {
  if typed == '-' or typed.is_space() { return none }
  if typed == '?' { return :unreadable }
  if symbol_of(fold(typed)) is some(symbol) { :symbol(symbol) } else { :stray }
}

// Returns the marks in a text, without its spacing.
pub fn marks_of(text: Str) -> List<Mark> { text.char_list().filter_map(mark_of) }

// Replaces a character with the one in the alphabet that it looks like, if there is one.
fn fold(typed: Char) -> Char {
  match typed.upper_ascii() {
    'O' => '0'
    'I' | 'L' | '|' => '1'
    'U' => 'V'
    other => other
  }
}

fn symbol_of(character: Char) -> Symbol? {
  for symbol in 0..32 {
    if character_of(Symbol(symbol)) == character { return Symbol(symbol) }
  }

  none
}
