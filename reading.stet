// Reads a text that has no label: accepts it, or else finds its problem and its suggestions.
import ./alphabet { Mark, marks_of, spans_of }
import ./blame { is_as_likely, likeliest_repairs }
import ./code { number_of, spells }
import ./refcode { Mistake, Problem, Reading, Rejection, Suggestion }
import ./repair { is_of_kind, is_slip, is_smudged, stands_for }
import ./scheme { Scheme, widest }
import ./underline { bytes_to_underline, underlines_its_mistake }
import ./writing { encode_in }

pub fn read_in(scheme: Scheme, typed: Str) -> Reading {
  spec seen = marks_of(typed)

  // Nothing is valid but a number's own code, and every code is.
  claim if result is :valid(found) { spells(scheme, seen, found) }
  claim every meant: u64 {
    if spells(scheme, seen, meant) { result == :valid(meant) }
  }

  // The same goes for recovery, and a code with one unreadable symbol.
  claim if result is :recovered(found) {
    any at in 0..seen.size { is_smudged(scheme, seen, found, at) }
  }

  claim every meant: u64 {
    every at in 0..seen.size {
      if is_smudged(scheme, seen, meant, at) { result == :recovered(meant) }
    }
  }

  // Each suggestion is a code, and is right about its mistake. None is left out, and a mistake that
  // could be in several places is blamed on the one that the spacing points to, or else the last.
  claim if result is :rejected(rejection) {
    every guess in rejection.suggestions {
      guess.code == encode_in(scheme, guess.number)
        and spells(scheme, marks_of(guess.code), guess.number)
        and is_slip(scheme, seen, guess.number, guess.mistake, guess.position)
    }
  }

  claim if result is :rejected(rejection) {
    every meant: u64 {
      every mistake: Mistake {
        every at in 0..seen.size + 1 {
          if is_slip(scheme, seen, meant, mistake, at) {
            rejection.suggestions.any(
              guess => guess.number == meant and is_as_likely(typed, guess.position, at)
            )
          }
        }
      }
    }
  }

  claim if result is :rejected(rejection) {
    every guess in rejection.suggestions { underlines_its_mistake(typed, 0, guess) }
  }

  claim if result is :rejected(rejection) { is_in_order(rejection.suggestions) }
  claim if result is :rejected(rejection) { is_first_problem(scheme, seen, rejection.problem) }

  marks = marks_of(typed)
  if number_of(scheme, marks) is some(number) { return :valid(number) }
  if repair.recover(scheme, marks) is some(number) { return :recovered(number) }

  repairs = likeliest_repairs(repair.repairs(scheme, marks), typed)
  suggestions = repairs.map(found => suggestion_for(scheme, typed, found))
  :rejected(Rejection { problem: problem_with(scheme, marks), suggestions })
}

fn suggestion_for(scheme: Scheme, typed: Str, found: repair.Repair) -> Suggestion {
  proved require is_slip(scheme, marks_of(typed), found.number, found.mistake, found.position)

  claim underlines_its_mistake(typed, 0, result)

  repair.Repair { number, mistake, position } = found
  (start, end) = bytes_to_underline(spans_of(typed), mistake, position)
  Suggestion { code: encode_in(scheme, number), number, mistake, position, start, end }
}

fn problem_with(scheme: Scheme, marks: [Mark]) -> Problem {
  proved require every number: u64 { not stands_for(scheme, marks, number) }

  claim is_first_problem(scheme, marks, result)

  if marks.is_empty() { return :empty }
  if marks.has(:stray) { return :stray_character }
  if not scheme.allows_size(marks.size) { return :wrong_length }
  if marks.count(mark => mark == :unreadable) > 1 { return :too_many_unreadable }

  // Plain reading doesn't look for other kinds.
  groups = scheme.groups else return :failed_check
  kind = repair.kind_of(marks, groups) else return :failed_check
  if kind == scheme.kind { :not_in_use } else { :other_kind(kind) }
}

pub spec fn suggests(reading: Reading, number: u64) -> Bool {
  reading is :rejected(rejection) and rejection.suggestions.any(guess => guess.number == number)
}

// Whether a problem is true of some marks that were rejected. Several may be.
spec fn has_problem(scheme: Scheme, marks: [Mark], problem: Problem) -> Bool {
  match problem {
    :empty => marks.size == 0
    :stray_character => any mark in marks { mark == :stray }
    :wrong_length => if scheme.groups is some(groups) {
      marks.size != 4 * groups
    } else {
      marks.size is not 4 | 8 | 12 | 16
    }
    :too_many_unreadable => marks.count_of(:unreadable) >= 2
    :other_kind(kind) =>
      scheme.groups is some(groups) and kind != scheme.kind and is_of_kind(marks, kind, groups)
    :not_in_use => scheme.groups is some(groups) and any number: u64 {
      stands_for(widest(scheme.kind, groups), marks, number) and not scheme.holds(number)
    }
    :failed_check => true
  }
}

// Whether a problem is true of some marks, and none that Problem lists before it is.
spec fn is_first_problem(scheme: Scheme, marks: [Mark], problem: Problem) -> Bool {
  has_problem(scheme, marks, problem) and every other: Problem {
    if has_problem(scheme, marks, other) { rank(problem) <= rank(other) }
  }
}

spec fn rank(problem: Problem) -> Int {
  match problem {
    :empty => 0
    :stray_character => 1
    :wrong_length => 2
    :too_many_unreadable => 3
    :other_kind(_) => 4
    :not_in_use => 5
    :failed_check => 6
  }
}

// Whether some suggestions go from left to right, and no number comes twice.
pub spec fn is_in_order(guesses: [Suggestion]) -> Bool {
  every j in 0..guesses.size {
    every i in 0..j {
      guesses[i].position <= guesses[j].position and guesses[i].number != guesses[j].number
    }
  }
}
