// Finds the codes that a row of marks was meant to be. A code is short, so this simply tries each
// possible change, and keeps those that pass the same check as a typed code.
import ./alphabet { Mark, Symbol }
import ./check { Kind }
import ./code { code_of, codes_are_far_apart, number_of, spells }
import ./scheme { Groups, Scheme, max_size, widest }

// A swap is of the mark at a position and the next one. A missing symbol belongs before the mark at
// its position.
pub type Mistake = wrong | swapped | missing | extra

// The marks would be this number's code, but for one mistake.
pub data Repair { number: u64, mistake: Mistake, position: Size }

// Returns each way that one mistake could make some marks out of a code, from left to right. A code
// comes more than once if its mistake could be in several places.
pub fn repairs(scheme: Scheme, marks: [Mark]) -> List<Repair> {
  claim every repair in result {
    is_slip(scheme, marks, repair.number, repair.mistake, repair.position)
  }

  claim every at in 0..marks.size + 1 {
    every slip: Mistake { covers(scheme, result, marks, slip, at) }
  }

  claim is_left_to_right(result)

  var found = List<Repair>()
  if marks.size > max_size + 1 { return found }

  for position in 0..marks.size + 1 {
    for tried, mistake in Mistake.all {
      invariant every at in 0..position {
        every slip: Mistake { covers(scheme, found, marks, slip, at) }
      }

      invariant every slip in Mistake.all[..tried] { covers(scheme, found, marks, slip, position) }

      number = undo(scheme, marks, mistake, position) else continue
      found.push(Repair { number, mistake, position })
    }
  }

  found
}

// Returns the number whose code this is, apart from one unreadable mark.
pub fn recover(scheme: Scheme, marks: [Mark]) -> u64? {
  claim if result is some(number) {
    any at in 0..marks.size { is_smudged(scheme, marks, number, at) }
  }

  claim every meant: u64 {
    every at in 0..marks.size {
      if is_smudged(scheme, marks, meant, at) { result == meant }
    }
  }

  if not scheme.allows_size(marks.size) { return none }

  number_with_any_symbol(scheme, marks, try marks.find(:unreadable))
}

// Returns the kind whose code this is, with at most one unreadable mark, whatever that kind's
// range.
pub fn kind_of(marks: [Mark], groups: Groups) -> Kind? {
  claim if result is some(kind) { is_of_kind(marks, kind, groups) }
  claim every kind: Kind {
    if is_of_kind(marks, kind, groups) { result == kind }
  }

  for kind in 0..32 {
    scheme = widest(Kind(kind), groups)
    number = number_of(scheme, marks) else recover(scheme, marks) else continue
    prove every other: Kind {
      every meant: u64 {
        if stands_for(widest(other, groups), marks, meant) { other == scheme.kind }
      }
    } by {
      marks_have_one_kind(marks, scheme, number, widest(other, groups), meant)
    }

    return scheme.kind
  }

  none
}

// Returns the number whose code becomes these marks by a given mistake, if there is one.
fn undo(scheme: Scheme, marks: [Mark], mistake: Mistake, at: Int) -> u64? {
  require 0 <= at <= marks.size

  claim if result is some(number) { is_slip(scheme, marks, number, mistake, at) }
  claim every meant: u64 {
    if is_slip(scheme, marks, meant, mistake, at) { result == meant }
  }

  match mistake {
    :wrong => if at < marks.size { number_with_any_symbol(scheme, marks, at) } else { none }
    :swapped => {
      if at + 1 >= marks.size { return none }
      var trial = copy marks
      trial.swap(at, at + 1)
      number_of(scheme, trial)
    }
    :missing => {
      var trial = copy marks
      trial.insert(at, :unreadable)
      number_with_any_symbol(scheme, trial, at)
    }
    :extra => {
      if at == marks.size { return none }
      var trial = copy marks
      _ = trial.remove(at)
      number_of(scheme, trial)
    }
  }
}

// Returns the number whose code this is, apart from the mark at one place. No two codes differ in
// just one place, so the first that's found is the only one.
fn number_with_any_symbol(scheme: Scheme, marks: [Mark], at: Int) -> u64? {
  require 0 <= at < marks.size

  claim if result is some(found) { spells_except(scheme, marks, found, at) }
  claim every meant: u64 {
    if spells_except(scheme, marks, meant, at) { result == meant }
  }

  var trial = copy marks
  for symbol in 0..32 {
    invariant every meant: u64 {
      if spells_except(scheme, marks, meant, at) { code_of(scheme, meant)[at] >= symbol }
    }

    trial[at] = :symbol(Symbol(symbol))
    if number_of(scheme, trial) is some(number) {
      prove every meant: u64 {
        if spells_except(scheme, marks, meant, at) { meant == number }
      } by {
        codes_are_far_apart(scheme, meant, number, at, at, at)
      }

      return number
    }
  }

  none
}

// The claims are written in terms of these definitions, which are never compiled.

// Whether some marks are a number's code, with anything at all in one place.
spec fn spells_except(scheme: Scheme, marks: [Mark], number: u64, at: Int) -> Bool {
  scheme.holds(number)
    and marks.size == code_of(scheme, number).size
    and 0 <= at < marks.size
    and every i, mark in marks { i == at or mark == :symbol(code_of(scheme, number)[i]) }
}

// Whether some marks are a number's code, with one symbol marked as unreadable.
pub spec fn is_smudged(scheme: Scheme, marks: [Mark], number: u64, at: Int) -> Bool {
  spells_except(scheme, marks, number, at) and marks[at] == :unreadable
}

// Whether some marks are a number's code, either exactly or with one symbol marked as unreadable.
pub spec fn stands_for(scheme: Scheme, marks: [Mark], number: u64) -> Bool {
  spells(scheme, marks, number) or any at in 0..marks.size { is_smudged(scheme, marks, number, at) }
}

proof fn marks_have_one_kind(marks: [Mark], one: Scheme, a: u64, other: Scheme, b: u64) {
  require stands_for(one, marks, a), stands_for(other, marks, b)

  claim one.kind == other.kind

  at = marks.find(:unreadable) else 0
  code.kinds_are_far_apart(one, a, other, b, at, at)
}

// Whether some marks stand for any number at all, as a code of some kind.
pub spec fn is_of_kind(marks: [Mark], kind: Kind, groups: Groups) -> Bool {
  any number: u64 { stands_for(widest(kind, groups), marks, number) }
}

// Whether some marks are what a mistake at one place makes of a number's code.
pub spec fn is_slip(scheme: Scheme, marks: [Mark], number: u64, mistake: Mistake, at: Int) -> Bool {
  symbols = code_of(scheme, number)
  scheme.holds(number) and match mistake {
    :wrong => spells_except(scheme, marks, number, at)
    :swapped => marks.size == symbols.size and 0 <= at < marks.size - 1 and every i, mark in marks {
      mark == :symbol(symbols[if i == at { at + 1 } else if i == at + 1 { at } else { i }])
    }
    :missing => marks.size == symbols.size - 1
      and 0 <= at < symbols.size
      and every i, mark in marks {
        mark == :symbol(symbols[if i < at { i } else { i + 1 }])
      }
    :extra => 0 <= at < marks.size and spells(scheme, marks.without(at), number)
  }
}

// Whether some repairs include every code that a mistake at one place would make these marks of.
spec fn covers(scheme: Scheme, found: [Repair], marks: [Mark], mistake: Mistake, at: Int) -> Bool {
  every meant: u64 {
    if is_slip(scheme, marks, meant, mistake, at) {
      found.any(repair => repair.number == meant and repair.position == at)
    }
  }
}

pub spec fn is_left_to_right(found: [Repair]) -> Bool {
  every j in 0..found.size {
    every i in 0..j { found[i].position <= found[j].position }
  }
}
