// The letters that a form prints in front of a series' codes, such as the INV in INV-15NM-709X.
import ./alphabet { mark_of, marks_of }

pub type Label = Text where 2 <= it.size <= 3 and it.bytes.all(byte => byte.is_letter())

// Returns the byte where a label ends, if a text begins with it. They're compared as marks, so a
// label is forgiven just what a code is.
pub fn end_in(label: Label, typed: Str) -> Int? {
  wanted = marks_of(label)
  var count = 0, end = 0
  for character in typed.chars {
    end += character.utf8_size()
    mark = mark_of(character) else continue
    if mark != wanted[count] { return none }

    count += 1
    if count == wanted.size { return end }
  }

  none
}
