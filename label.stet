// The letters that a form prints in front of a series' codes, such as the INV in INV-15NM-709X, and
// how a text that may have them is read.
import ./alphabet { Mark, is_ascii_spelling, is_cut_after, mark_of, marks_in, marks_of }
import ./blame { blames }
import ./reading { is_in_order, read_in, suggests }
import ./refcode { Reading, Rejection, Suggestion }
import ./repair { is_slip }
import ./scheme { Scheme, is_code_size }
import ./underline { underlined_in_whole_text, underlines_its_mistake }
import ./writing { encode_in }

pub type Label = Text where 2 <= it.size <= 3 and it.bytes.all(byte => byte.is_letter())

// Reads a text that may have a label in front of its code.
pub fn read_with_label(scheme: Scheme, label: Label, typed: Str) -> Reading {
  cut = end_in(label, typed) else return read_in(scheme, typed)
  read_both_ways(scheme, typed, cut)
}

// Returns the byte where a label ends, if a text begins with it. They're compared as marks, so a
// label is forgiven just what a code is.
pub fn end_in(label: Label, typed: Str) -> Int? {
  claim (result is not none) == begins_with(marks_of(typed), label)
  claim if result is some(cut) {
    is_cut_after(typed, cut, label.size)
      and marks_of(typed) == marks_of(label) + marks_of(typed[cut..])
      and marks_of(typed[cut..]) == marks_of(typed)[label.size..]
  }

  proof a_label_is_symbols(label)
  wanted = marks_of(label)
  var count = 0, end = 0
  for character in typed.chars {
    invariant is_cut_after(typed, end, count) and _rest == typed[end..] and count < wanted.size
    invariant marks_of(typed) == wanted[..count] + marks_in(_rest.chars.remaining())

    end += character.utf8_size()
    proof alphabet.a_cut_splits_the_marks(typed, end)
    mark = mark_of(character) else continue
    if mark != wanted[count] { return none }

    count += 1
    if count == wanted.size { return end }
  }

  none
}

// Reads a text whose part before the cut looks like a label. That part may also be the start of a
// code, so the text is read both after the label and whole. At most one of those is a code's
// length.
fn read_both_ways(scheme: Scheme, typed: Str, cut: Int) -> Reading {
  proved require typed.is_boundary(cut)

  spec label_size = marks_of(typed[..cut]).size
  spec whole_reading = read_in(scheme, typed)
  spec after_label_reading = read_in(scheme, typed[cut..])

  // It's accepted just if one of the readings is.
  claim if after_label_reading is not :rejected(_) {
    result == after_label_reading
  } else if whole_reading is not :rejected(_) {
    result == whole_reading
  } else {
    result is :rejected(_)
  }

  // Each suggestion is right about one of the readings, and no code that either suggests is lost.
  claim if result is :rejected(rejection) {
    every guess in rejection.suggestions {
      guess.code == encode_in(scheme, guess.number)
        and (explains(scheme, typed, 0, guess) or explains(scheme, typed, label_size, guess))
    }
  }

  claim every number: u64 {
    if result is :rejected(_)
        and (suggests(whole_reading, number) or suggests(after_label_reading, number)) {
      suggests(result, number)
    }
  }

  // A code that only one reading suggests keeps its mistake and position.
  claim if whole_reading is :rejected(whole) and after_label_reading is :rejected(after_label) {
    every guess in whole.suggestions + after_label.suggestions {
      (suggests(whole_reading, guess.number) and suggests(after_label_reading, guess.number))
        or blames(result, guess.number, guess.mistake, guess.position, guess.position)
    }
  }

  claim if result is :rejected(rejection) { is_in_order(rejection.suggestions) }

  // The problem is that of what follows the label. That's always so if the label is set off or
  // alone, and otherwise unless the whole text could pass for a code.
  claim if result is :rejected(rejection)
      and whole_reading is :rejected(whole)
      and after_label_reading is :rejected(after_label) {
    is_label_set_off = first_piece_size(typed) == label_size
    is_label_alone = after_label.problem == :empty
    if is_label_set_off or is_label_alone {
      rejection.problem == after_label.problem
    } else if is_near_a_code(whole) {
      rejection.problem == whole.problem
    } else {
      rejection.problem == after_label.problem
        or (rejection.problem == whole.problem and whole.problem != :wrong_length)
    }
  }

  proof alphabet.a_cut_splits_the_marks(typed, cut)
  after_label = match read_in(scheme, typed[cut..]) {
    :rejected(rejection) => rejection
    accepted => return accepted
  }

  whole = match read_in(scheme, typed) {
    :rejected(rejection) => rejection
    accepted => return accepted
  }

  beginning = beginning_of(typed, cut, after_label)
  problem = if passes_for_a_code(whole, beginning) { whole.problem } else { after_label.problem }

  // Both readings can have suggestions: two letters and a code that's one symbol short are as long
  // as a code with an extra one. A code that both suggest has the mistake that follows the label,
  // unless the text begins with whole groups, as a code with no label does.
  after_label_suggestions =
    after_label.suggestions.map(guess => underlined_in_whole_text(guess, typed, cut))
  prove is_in_order(after_label_suggestions)
  suggestions = if beginning == :whole_groups {
    merged_suggestions(preferred: whole.suggestions, others: after_label_suggestions)
  } else {
    merged_suggestions(preferred: after_label_suggestions, others: whole.suggestions)
  }

  :rejected(Rejection { problem, suggestions })
}

// What a text's spacing shows of its first letters, which could be a label or the start of a code.
type Beginning = label_alone | label_set_off | whole_groups | unclear

fn beginning_of(typed: Str, cut: Int, after_label: Rejection) -> Beginning {
  proved require typed.is_boundary(cut)

  // What follows the label is empty if it's nothing but spacing.
  if after_label.problem == :empty { return :label_alone }

  // A label is set off if it's the text's first piece, with no spacing inside it and some straight
  // after it. A code's own first piece is whole groups.
  piece_size = first_piece_size(typed)
  label_size = marks_of(typed[..cut]).size
  if piece_size == label_size { return :label_set_off }
  if is_code_size(piece_size) { :whole_groups } else { :unclear }
}

// Whether the whole text should be taken for a damaged code with no label, and given its problem.
fn passes_for_a_code(whole: Rejection, beginning: Beginning) -> Bool {
  match beginning {
    :label_alone | :label_set_off => false
    // A stray character hides a wrong length, but then both readings have the same problem.
    :whole_groups => is_near_a_code(whole) or whole.problem != :wrong_length
    :unclear => is_near_a_code(whole)
  }
}

// Whether a text is one slip from a code, or is another kind's code or one that isn't in use.
fn is_near_a_code(rejection: Rejection) -> Bool {
  not rejection.suggestions.is_empty() or rejection.problem is :other_kind(_) | :not_in_use
}

// Puts two readings' suggestions in order. A code that's in both keeps its preferred mistake.
fn merged_suggestions(preferred: [Suggestion], others: [Suggestion]) -> List<Suggestion> {
  claim every guess in result { preferred.has(guess) or others.has(guess) }
  claim every guess in preferred { result.has(guess) }
  claim every other in others {
    result.has(other) or preferred.any(guess => guess.number == other.number)
  }

  claim if is_in_order(preferred) and is_in_order(others) { is_in_order(result) }

  added = others.filter(other => not preferred.any(guess => guess.number == other.number))
  (preferred + added).sorted_by(guess => (guess.position, guess.start))
}

// Returns how many marks are in a text's first piece, which runs from its first mark to the next
// spacing, or to its end.
fn first_piece_size(typed: Str) -> Int {
  spec all = typed.chars.remaining()
  spec start = first_mark(all)

  claim every size: Int {
    if sets_off(all, size) { result == size }
  }

  claim if 0 < result < marks_of(typed).size { sets_off(all, result) }

  var count = 0
  for character in typed.chars {
    invariant _rest.chars.remaining().size <= all.size
      and _rest.chars.remaining() == all[all.size - _rest.chars.remaining().size..]
    invariant count == max(0, all.size - _rest.chars.remaining().size - start)
    invariant every at in start..start + count { mark_of(all[at]) is not none }
    invariant marks_of(typed).size == count + marks_in(_rest.chars.remaining()).size

    if mark_of(character) is not none { count += 1 } else if count > 0 { break }
  }

  count
}

// The claims are written in terms of these definitions, which are never compiled.

pub spec fn begins_with(marks: [Mark], label: Label) -> Bool {
  marks.size >= label.size and marks[..label.size] == marks_of(label)
}

// Whether some characters begin, after any spacing, with this many marks in one piece, and have
// spacing straight after those.
pub spec fn sets_off(typed: [Char], size: Int) -> Bool {
  end = first_mark(typed) + size
  size > 0
    and end < typed.size
    and mark_of(typed[end]) is none
    and every at in first_mark(typed)..end { mark_of(typed[at]) is not none }
}

spec fn first_mark(typed: [Char]) -> Int {
  typed.find_where(character => mark_of(character) is not none) else typed.size
}

// Whether a suggestion is a code, and is right about the mistake in what follows some marks.
pub spec fn explains(scheme: Scheme, typed: Str, skipped: Int, guess: Suggestion) -> Bool {
  0 <= skipped <= marks_of(typed).size
    and is_slip(scheme, marks_of(typed)[skipped..], guess.number, guess.mistake, guess.position)
    and underlines_its_mistake(typed, skipped, guess)
}

// Every letter is a symbol or looks like one, so a label has no spacing, strays or question marks.
pub proof fn a_label_is_symbols(label: Label) {
  claim marks_of(label).size == label.size
  claim every at, mark in marks_of(label) {
    mark is :symbol(symbol) and is_ascii_spelling(Char(label[at]), symbol)
  }
}
