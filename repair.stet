// Finds the codes that a row of marks was meant to be. A code is short, so this simply tries each
// possible change, and keeps those that pass the same check as a typed code.
import ./alphabet { Mark, Symbol }
import ./code { is_code_size, number_of }

// Returns the number whose code this is, apart from one unreadable mark.
pub fn recover(marks: [Mark]) -> u64? {
  if not is_code_size(marks.size) { return none }

  number_with_any_symbol(marks, try marks.find(:unreadable))
}

// Returns the number whose code this is, apart from the mark at one place. No two codes differ in
// just one place, so the first that's found is the only one.
fn number_with_any_symbol(marks: [Mark], at: Int) -> u64? {
  require 0 <= at < marks.size

  var trial = copy marks
  for symbol in 0..32 {
    trial[at] = :symbol(Symbol(symbol))
    if number_of(trial) is some(number) { return number }
  }

  none
}
