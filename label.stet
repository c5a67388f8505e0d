// The letters that a form prints in front of a series' codes, such as the INV in INV-15NM-709X.
import ./alphabet { Mark, is_ascii_spelling, is_cut_after, mark_of, marks_in, marks_of }

pub type Label = Text where 2 <= it.size <= 3 and it.bytes.all(byte => byte.is_letter())

// Returns the byte where a label ends, if a text begins with it. They're compared as marks, so a
// label is forgiven just what a code is.
pub fn end_in(label: Label, typed: Str) -> Int? {
  claim (result is not none) == begins_with(marks_of(typed), label)
  claim if result is some(cut) {
    is_cut_after(typed, cut, label.size)
      and marks_of(typed) == marks_of(label) + marks_of(typed[cut..])
  }

  proof a_label_is_symbols(label)
  wanted = marks_of(label)
  var count = 0, end = 0
  for character in typed.chars {
    invariant is_cut_after(typed, end, count) and _rest == typed[end..] and count < wanted.size
    invariant marks_of(typed) == wanted[..count] + marks_in(_rest.chars.remaining())

    end += character.utf8_size()
    proof alphabet.a_cut_splits_the_marks(typed, end)
    mark = mark_of(character) else continue
    if mark != wanted[count] { return none }

    count += 1
    if count == wanted.size { return end }
  }

  none
}

// Returns how many marks come before the first spacing that follows one, or before the text's end.
pub fn first_piece_size(typed: Str) -> Int {
  spec all = typed.chars.remaining()
  spec start = first_mark(all)

  claim every size: Int {
    if sets_off(all, size) { result == size }
  }

  claim if 0 < result < marks_of(typed).size { sets_off(all, result) }

  var count = 0
  for character in typed.chars {
    invariant _rest.chars.remaining().size <= all.size
      and _rest.chars.remaining() == all[all.size - _rest.chars.remaining().size..]
    invariant count == max(0, all.size - _rest.chars.remaining().size - start)
    invariant every at in start..start + count { mark_of(all[at]) is not none }
    invariant marks_of(typed).size == count + marks_in(_rest.chars.remaining()).size

    if mark_of(character) is not none { count += 1 } else if count > 0 { break }
  }

  count
}

pub spec fn begins_with(marks: [Mark], label: Label) -> Bool {
  marks.size >= label.size and marks[..label.size] == marks_of(label)
}

// Whether some characters begin, after any spacing, with this many marks in one piece, and have
// spacing straight after those.
pub spec fn sets_off(typed: [Char], size: Int) -> Bool {
  end = first_mark(typed) + size
  size > 0
    and end < typed.size
    and mark_of(typed[end]) is none
    and every at in first_mark(typed)..end { mark_of(typed[at]) is not none }
}

spec fn first_mark(typed: [Char]) -> Int {
  typed.find_where(character => mark_of(character) is not none) else typed.size
}

// Every letter is a symbol or looks like one, so a label has no spacing, strays or question marks.
pub proof fn a_label_is_symbols(label: Label) {
  claim marks_of(label).size == label.size
  claim every at, mark in marks_of(label) {
    mark is :symbol(symbol) and is_ascii_spelling(Char(label[at]), symbol)
  }
}
