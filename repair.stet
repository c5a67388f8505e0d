// Finds the codes that a row of marks was meant to be. A code is short, so this simply tries each
// possible change, and keeps those that pass the same check as a typed code.
import ./alphabet { Mark, Symbol }
import ./code { is_code_size, max_size, number_of }

// A swap is of the mark at a position and the next one. A missing symbol belongs before the mark at
// its position.
pub type Mistake = wrong | swapped | missing | extra

// The marks would be this number's code, but for one mistake.
pub data Repair { number: u64, mistake: Mistake, position: Int }

// Returns each code that's one mistake away from some marks that aren't a code, from left to right.
pub fn repairs(marks: [Mark]) -> List<Repair> {
  var found = List<Repair>()
  if marks.size > max_size + 1 { return found }

  for position in 0..marks.size + 1 {
    for mistake in Mistake.all {
      number = undo(marks, mistake, position) else continue

      // In a run of equal symbols, one that's missing or extra could be anywhere. Blame the last.
      found.retain(earlier => earlier.number != number)
      found.push(Repair { number, mistake, position })
    }
  }

  found
}

// Returns the number whose code this is, apart from one unreadable mark.
pub fn recover(marks: [Mark]) -> u64? {
  if not is_code_size(marks.size) { return none }

  number_with_any_symbol(marks, try marks.find(:unreadable))
}

// Returns the number whose code becomes these marks by a given mistake, if there is one.
fn undo(marks: [Mark], mistake: Mistake, at: Int) -> u64? {
  require 0 <= at <= marks.size

  var trial = copy marks
  match mistake {
    :wrong => if at < marks.size { number_with_any_symbol(marks, at) } else { none }
    :swapped => {
      if at + 1 >= marks.size { return none }
      trial.swap(at, at + 1)
      number_of(trial)
    }
    :missing => {
      trial.insert(at, :unreadable)
      number_with_any_symbol(trial, at)
    }
    :extra => {
      if at == marks.size { return none }
      _ = trial.remove(at)
      number_of(trial)
    }
  }
}

// Returns the number whose code this is, apart from the mark at one place. No two codes differ in
// just one place, so the first that's found is the only one.
fn number_with_any_symbol(marks: [Mark], at: Int) -> u64? {
  require 0 <= at < marks.size

  var trial = copy marks
  for symbol in 0..32 {
    trial[at] = :symbol(Symbol(symbol))
    if number_of(trial) is some(number) { return number }
  }

  none
}
