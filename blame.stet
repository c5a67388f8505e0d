// Which place is blamed for a mistake that could be in several.
import ./alphabet { gaps_of, mark_of, marks_of }
import ./refcode { Mistake, Reading }
import ./scheme { group_size, is_code_size }

// Returns the last place in the first group that the spacing shows to be short or long. Only
// spacing that fits the text's length counts: one character early if it's a symbol short, and one
// late if it has one too many. So a dash in place of a symbol never makes its group look long.
pub fn suspect_position(typed: Str, size: Int) -> Int? {
  proved require size == marks_of(typed).size

  claim if typed.chars.remaining().all(character => mark_of(character) is not none) {
    result is none
  }

  // The last group needs no suspect, since a run can't go past it.
  claim every start: Int {
    if has_its_dashes(typed, start) {
      if is_code_size(size + 1) {
        result == (if start + 3 == size { none } else { start + 3 })
      } else if is_code_size(size - 1) {
        result == (if start + 5 == size { none } else { start + 4 })
      }
    }
  }

  is_short = is_code_size(size + 1)
  if not is_short and not is_code_size(size - 1) { return none }

  gaps = gaps_of(typed)
  for end in group_size..size - 1 by group_size {
    invariant every start: Int {
      if has_its_dashes(typed, start) { end <= start + 4 }
    }

    shifted_end = if is_short { end - 1 } else { end + 1 }
    prove every start: Int {
      if has_its_dashes(typed, start) {
        if end <= start {
          gaps[end] == :dash and gaps[shifted_end] != :dash
        } else {
          gaps[shifted_end] == :dash
        }
      }
    }

    // A space doesn't end a group whose dash is in the right place.
    if gaps[shifted_end] == :dash or (gaps[shifted_end] == :space and gaps[end] != :dash) {
      return min(shifted_end, end)
    }
  }

  none
}

// Whether a number is suggested, with a mistake that's blamed on one of some places.
pub spec fn blames(reading: Reading, number: u64, mistake: Mistake, first: Int, last: Int) -> Bool {
  reading is :rejected(rejection) and any guess in rejection.suggestions {
    guess.number == number and guess.mistake == mistake and first <= guess.position <= last
  }
}

// Whether a text that's a character short or long has a dash between each group and the next, where
// the uneven group starts after some marks. If that group is short, it may have a dash inside it
// too. This says nothing of other spacing, which may be anywhere.
pub spec fn has_its_dashes(typed: Str, start: Int) -> Bool {
  size = marks_of(typed).size
  end = if size % 4 == 3 { start + 3 } else { start + 5 }
  0 <= start and start % 4 == 0 and end <= size and every count in 1..size {
    is_between = (count <= start and count % 4 == 0) or (count >= end and count % 4 == end % 4)
    alphabet.has_dash_after(typed.chars.remaining(), count) == is_between
      or (size % 4 == 3 and start < count < end)
  }
}
