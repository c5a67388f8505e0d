// Which place is blamed for a mistake that could be in several. In a run of equal symbols, one
// that's missing or extra could be anywhere, but the spacing often shows its group.
import ./alphabet { gaps_of, mark_of, marks_of }
import ./refcode { Reading }
import ./repair { Mistake, Repair, is_left_to_right }
import ./scheme { group_size, is_code_size }

// Keeps one repair for each code: the one at the suspect position if it has one there, and
// otherwise its last.
pub fn likeliest_repairs(take repairs: List<Repair>, typed: Str) -> List<Repair> {
  proved require is_left_to_right(repairs)

  claim every kept in result { (old repairs).has(kept) }
  claim every repair in old repairs { has_as_likely(result, repair, suspect_position(typed)) }
  claim is_in_order(result)

  // With nothing to choose between, the text needn't be read again, and it may be very long.
  if repairs.size <= 1 { return repairs }

  suspect = suspect_position(typed)
  var likeliest = List<Repair>()
  for at, repair in repairs {
    invariant every kept in likeliest { repairs[..at].has(kept) }
    invariant every earlier in repairs[..at] { has_as_likely(likeliest, earlier, suspect) }
    invariant is_in_order(likeliest)

    if likeliest.any(kept => kept.number == repair.number and kept.position == suspect) { continue }

    likeliest.retain(kept => kept.number != repair.number)
    likeliest.push(repair)
  }

  likeliest
}

// Returns the last place in the first group that the spacing shows to be short or long. Only
// spacing that fits the text's length counts: one character early if it's a symbol short, and one
// late if it has one too many. So a dash in place of a symbol never makes its group look long.
pub fn suspect_position(typed: Str) -> Int? {
  spec size = marks_of(typed).size

  claim if typed.chars.remaining().all(character => mark_of(character) is not none) {
    result is none
  }

  // The last group needs no suspect, since a run can't go past it.
  claim every start: Int {
    if has_its_dashes(typed, start) {
      if is_code_size(size + 1) {
        result == (if start + 3 == size { none } else { start + 3 })
      } else if is_code_size(size - 1) {
        result == (if start + 5 == size { none } else { start + 4 })
      }
    }
  }

  gaps = gaps_of(typed)
  mark_count = gaps.size - 1
  is_short = is_code_size(mark_count + 1)
  if not is_short and not is_code_size(mark_count - 1) { return none }

  for end in group_size..mark_count - 1 by group_size {
    invariant every start: Int {
      if has_its_dashes(typed, start) { end <= start + 4 }
    }

    shifted_end = if is_short { end - 1 } else { end + 1 }
    prove every start: Int {
      if has_its_dashes(typed, start) {
        if end <= start {
          gaps[end] == :dash and gaps[shifted_end] != :dash
        } else {
          gaps[shifted_end] == :dash
        }
      }
    }

    // A space doesn't end a group whose dash is in the right place.
    if gaps[shifted_end] == :dash or (gaps[shifted_end] == :space and gaps[end] != :dash) {
      return min(shifted_end, end)
    }
  }

  none
}

// Whether a position has at least as good a case to be blamed as another. The suspect has the best,
// and then the later of the two.
pub spec fn is_as_likely(position: Int, other: Int, suspect: Int?) -> Bool {
  position == suspect or (other != suspect and position >= other)
}

// Whether some repairs have one for the same code as another, whose place is at least as likely.
spec fn has_as_likely(found: [Repair], other: Repair, suspect: Int?) -> Bool {
  found.any(
    repair => repair.number == other.number
      and is_as_likely(repair.position, other.position, suspect)
  )
}

// Whether some repairs go from left to right, and no number comes twice.
spec fn is_in_order(found: [Repair]) -> Bool {
  every j in 0..found.size {
    every i in 0..j {
      found[i].position <= found[j].position and found[i].number != found[j].number
    }
  }
}

// Whether a number is suggested, with a mistake that's blamed on one of some places.
pub spec fn blames(reading: Reading, number: u64, mistake: Mistake, first: Int, last: Int) -> Bool {
  reading is :rejected(rejection) and any guess in rejection.suggestions {
    guess.number == number and guess.mistake == mistake and first <= guess.position <= last
  }
}

// Whether a text that's a character short or long has a dash between each group and the next, where
// the uneven group starts after some marks. If that group is short, it may have a dash inside it
// too. This says nothing of other spacing, which may be anywhere.
pub spec fn has_its_dashes(typed: Str, start: Int) -> Bool {
  size = marks_of(typed).size
  end = if size % 4 == 3 { start + 3 } else { start + 5 }
  0 <= start and start % 4 == 0 and end <= size and every count in 1..size {
    is_between = (count <= start and count % 4 == 0) or (count >= end and count % 4 == end % 4)
    alphabet.has_dash_after(typed.chars.remaining(), count) == is_between
      or (size % 4 == 3 and start < count < end)
  }
}
