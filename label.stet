// The letters that a form prints in front of a series' codes, such as the INV in INV-15NM-709X, and
// how a text that may have them is read.
import ./alphabet { Mark, is_ascii_spelling, is_cut_after, mark_of, marks_in, marks_of }
import ./blame { blames }
import ./reading { is_in_order, read_in, suggests }
import ./refcode { Reading, Rejection, Suggestion }
import ./repair { is_slip }
import ./scheme { Scheme, is_code_size }
import ./underline { underlined_in_whole_text, underlines_its_mistake }
import ./writing { encode_in }

pub type Label = Text where 2 <= it.size <= 3 and it.bytes.all(byte => byte.is_letter())

// Reads a text that may have a label in front of its code.
pub fn read_with_label(scheme: Scheme, label: Label, typed: Str) -> Reading {
  cut = end_in(label, typed) else return read_in(scheme, typed)
  read_both_ways(scheme, typed, cut)
}

// Returns the byte where a label ends, if a text begins with it. They're compared as marks, so a
// label is forgiven just what a code is.
pub fn end_in(label: Label, typed: Str) -> Int? {
  claim (result is not none) == begins_with(marks_of(typed), label)
  claim if result is some(cut) {
    is_cut_after(typed, cut, label.size)
      and marks_of(typed) == marks_of(label) + marks_of(typed[cut..])
  }

  proof a_label_is_symbols(label)
  wanted = marks_of(label)
  var count = 0, end = 0
  for character in typed.chars {
    invariant is_cut_after(typed, end, count) and _rest == typed[end..] and count < wanted.size
    invariant marks_of(typed) == wanted[..count] + marks_in(_rest.chars.remaining())

    end += character.utf8_size()
    proof alphabet.a_cut_splits_the_marks(typed, end)
    mark = mark_of(character) else continue
    if mark != wanted[count] { return none }

    count += 1
    if count == wanted.size { return end }
  }

  none
}

// Reads a text whose part before the cut looks like a label. That part may also be the start of a
// code, so the text is read both without it and with it. At most one of those is a code's length.
fn read_both_ways(scheme: Scheme, typed: Str, cut: Int) -> Reading {
  proved require typed.is_boundary(cut)

  spec skipped = marks_of(typed[..cut]).size
  spec with_start = read_in(scheme, typed)
  spec without_start = read_in(scheme, typed[cut..])

  // It's accepted just if one of the readings is.
  claim if without_start is not :rejected(_) {
    result == without_start
  } else if with_start is not :rejected(_) {
    result == with_start
  } else {
    result is :rejected(_)
  }

  // Each suggestion is right about one of the readings, and no code that either suggests is lost.
  claim if result is :rejected(rejection) {
    every guess in rejection.suggestions {
      guess.code == encode_in(scheme, guess.number)
        and (explains(scheme, typed, 0, guess) or explains(scheme, typed, skipped, guess))
    }
  }

  claim every number: u64 {
    if result is :rejected(_)
        and (suggests(with_start, number) or suggests(without_start, number)) {
      suggests(result, number)
    }
  }

  // A code that only one reading suggests keeps its mistake and position.
  claim if with_start is :rejected(first) and without_start is :rejected(second) {
    every guess in first.suggestions + second.suggestions {
      (suggests(with_start, guess.number) and suggests(without_start, guess.number))
        or blames(result, guess.number, guess.mistake, guess.position, guess.position)
    }
  }

  claim if result is :rejected(rejection) { is_in_order(rejection.suggestions) }

  // The problem is that of what follows the label. That's always so if the label is set off or
  // alone, and otherwise unless the whole text could pass for a code.
  claim if result is :rejected(rejection)
      and with_start is :rejected(first)
      and without_start is :rejected(second) {
    if first_piece_size(typed) == skipped or second.problem == :empty {
      rejection.problem == second.problem
    } else if is_near_a_code(first) {
      rejection.problem == first.problem
    } else {
      rejection.problem == second.problem
        or (rejection.problem == first.problem and first.problem != :wrong_length)
    }
  }

  proof alphabet.a_cut_splits_the_marks(typed, cut)
  rest = read_in(scheme, typed[cut..])
  :rejected(labeled) = rest else return rest
  whole = read_in(scheme, typed)
  :rejected(bare) = whole else return whole

  // A code's first spacing comes after whole groups. With a label in front, it comes after the
  // label, or else two or three characters late.
  first_piece = first_piece_size(typed)
  is_surely_label = first_piece == marks_of(typed[..cut]).size or labeled.problem == :empty
  looks_bare = is_code_size(first_piece)
  could_be_bare = is_near_a_code(bare) or (looks_bare and bare.problem != :wrong_length)
  problem = if could_be_bare and not is_surely_label { bare.problem } else { labeled.problem }

  // Both readings can have suggestions: two letters and a code that's one symbol short are as long
  // as a code with an extra one.
  after_label = labeled.suggestions.map(guess => underlined_in_whole_text(guess, typed, cut))
  prove is_in_order(after_label)
  suggestions = if looks_bare {
    merged(bare.suggestions, after_label)
  } else {
    merged(after_label, bare.suggestions)
  }

  :rejected(Rejection { problem, suggestions })
}

fn is_near_a_code(rejection: Rejection) -> Bool {
  not rejection.suggestions.is_empty() or rejection.problem is :other_kind(_) | :not_in_use
}

// Puts two readings' suggestions in order. A code that's in both keeps its preferred mistake.
fn merged(preferred: [Suggestion], others: [Suggestion]) -> List<Suggestion> {
  claim every guess in result { preferred.has(guess) or others.has(guess) }
  claim every guess in preferred { result.has(guess) }
  claim every other in others {
    result.has(other) or preferred.any(guess => guess.number == other.number)
  }

  claim if is_in_order(preferred) and is_in_order(others) { is_in_order(result) }

  added = others.filter(other => not preferred.any(guess => guess.number == other.number))
  (preferred + added).sorted_by(guess => (guess.position, guess.start))
}

// Returns how many marks come before the first spacing that follows one, or before the text's end.
pub fn first_piece_size(typed: Str) -> Int {
  spec all = typed.chars.remaining()
  spec start = first_mark(all)

  claim every size: Int {
    if sets_off(all, size) { result == size }
  }

  claim if 0 < result < marks_of(typed).size { sets_off(all, result) }

  var count = 0
  for character in typed.chars {
    invariant _rest.chars.remaining().size <= all.size
      and _rest.chars.remaining() == all[all.size - _rest.chars.remaining().size..]
    invariant count == max(0, all.size - _rest.chars.remaining().size - start)
    invariant every at in start..start + count { mark_of(all[at]) is not none }
    invariant marks_of(typed).size == count + marks_in(_rest.chars.remaining()).size

    if mark_of(character) is not none { count += 1 } else if count > 0 { break }
  }

  count
}

pub spec fn begins_with(marks: [Mark], label: Label) -> Bool {
  marks.size >= label.size and marks[..label.size] == marks_of(label)
}

// Whether some characters begin, after any spacing, with this many marks in one piece, and have
// spacing straight after those.
pub spec fn sets_off(typed: [Char], size: Int) -> Bool {
  end = first_mark(typed) + size
  size > 0
    and end < typed.size
    and mark_of(typed[end]) is none
    and every at in first_mark(typed)..end { mark_of(typed[at]) is not none }
}

spec fn first_mark(typed: [Char]) -> Int {
  typed.find_where(character => mark_of(character) is not none) else typed.size
}

// Whether a suggestion is a code, and is right about the mistake in what follows some marks.
pub spec fn explains(scheme: Scheme, typed: Str, skipped: Int, guess: Suggestion) -> Bool {
  0 <= skipped <= marks_of(typed).size
    and is_slip(scheme, marks_of(typed)[skipped..], guess.number, guess.mistake, guess.position)
    and underlines_its_mistake(typed, skipped, guess)
}

// Every letter is a symbol or looks like one, so a label has no spacing, strays or question marks.
pub proof fn a_label_is_symbols(label: Label) {
  claim marks_of(label).size == label.size
  claim every at, mark in marks_of(label) {
    mark is :symbol(symbol) and is_ascii_spelling(Char(label[at]), symbol)
  }
}
