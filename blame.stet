// Which place is blamed for a mistake that could be in several. In a run of equal symbols, one
// that's missing or extra could be anywhere, but the spacing often shows its group.
import ./alphabet { gaps_of, mark_of, marks_of }
import ./refcode { Reading }
import ./repair { Mistake, Repair, is_left_to_right }
import ./scheme { group_size, is_code_size }

// Keeps one repair for each code: the one at the suspect position if it has one there, and
// otherwise its last.
pub fn likeliest_repairs(take repairs: List<Repair>, typed: Str) -> List<Repair> {
  proved require is_left_to_right(repairs)

  claim every kept in result { (old repairs).has(kept) }
  claim every repair in old repairs { has_as_likely(typed, result, repair) }
  claim is_in_order(result)

  // With nothing to choose between, the text needn't be read again, and it may be very long.
  if repairs.size <= 1 { return repairs }

  suspect = suspect_position(typed)
  var likeliest = List<Repair>()
  for at, repair in repairs {
    invariant every kept in likeliest { repairs[..at].has(kept) }

    if likeliest.any(kept => kept.number == repair.number and kept.position == suspect) { continue }

    likeliest.retain(kept => kept.number != repair.number)
    likeliest.push(repair)
  }

  likeliest
}

// Returns the last place in the first group that the spacing shows to be short or long. Only
// spacing that fits the text's length counts: one character early if it's a symbol short, and one
// late if it has one too many. So a dash in place of a symbol never makes its group look long.
pub fn suspect_position(typed: Str) -> Int? {
  spec size = marks_of(typed).size

  claim if typed.chars.remaining().all(character => mark_of(character) is not none) {
    result is none
  }

  // With its dashes, a text's suspect is in the uneven group, unless that's the last.
  claim every start: Int {
    if has_its_dashes(typed, start) and (is_code_size(size + 1) or is_code_size(size - 1)) {
      is_last_group = uneven_end(size, start) == size
      result == (if is_last_group { none } else { last_place(size, start) })
    }
  }

  // There's a gap before each mark, and one more after the last.
  gaps = gaps_of(typed)
  mark_count = gaps.size - 1
  unevenness = try unevenness_of(mark_count)

  // The last group needs no suspect. A run can't go past it, so the run's last is in it already.
  last_group_start = mark_count - unevenness.typed_size
  for group_start in 0..last_group_start by group_size {
    invariant every start: Int {
      if has_its_dashes(typed, start) { group_start <= start }
    }

    usual_gap = gaps[group_start + group_size]
    shifted_gap = gaps[group_start + unevenness.typed_size]

    // With its dashes, each group before the uneven one ends as usual, and that one doesn't.
    prove group_start % group_size == 0
    prove uneven_end(size, group_start) == group_start + unevenness.typed_size < size
    prove every start: Int {
      if has_its_dashes(typed, start) {
        if group_start < start {
          usual_gap == :dash and shifted_gap != :dash
        } else {
          shifted_gap == :dash
        }
      }
    }

    // A space doesn't end a group whose dash is in the right place.
    if shifted_gap == :dash or (shifted_gap == :space and usual_gap != :dash) {
      return group_start + unevenness.places - 1
    }
  }

  none
}

// What a missing or an extra character does to its group: how many characters are typed in it, and
// how many places could be blamed. A short group still has all its places, since a missing symbol
// is counted where it belongs.
table Unevenness | typed_size: Int | places: Int {
  short          | group_size - 1  | group_size
  long           | group_size + 1  | group_size + 1
}

fn unevenness_of(mark_count: Size) -> Unevenness? {
  if is_code_size(mark_count + 1) { return :short }
  if is_code_size(mark_count - 1) { return :long }
  none
}

// The claims are written in terms of these definitions, which are never compiled.

// Whether a position has at least as good a case to be blamed as another. The suspect has the best,
// and then the later of the two. A proof only knows the suspect if the code has looked for it,
// which it doesn't when there's just one position.
pub spec fn is_as_likely(typed: Str, position: Int, other: Int) -> Bool {
  position == other
    or (suspect_position(typed) returns _
      and (suspect_position(typed) == position
        or (suspect_position(typed) != other and position > other)))
}

// Whether some repairs have one for the same code as another, whose place is at least as likely.
spec fn has_as_likely(typed: Str, found: [Repair], other: Repair) -> Bool {
  found.any(
    repair => repair.number == other.number and is_as_likely(typed, repair.position, other.position)
  )
}

// Whether some repairs go from left to right, and no number comes twice.
spec fn is_in_order(found: [Repair]) -> Bool {
  every j in 0..found.size {
    every i in 0..j {
      found[i].position <= found[j].position and found[i].number != found[j].number
    }
  }
}

// Whether a number is suggested, with a mistake that's blamed on one of some places.
pub spec fn blames(reading: Reading, number: u64, mistake: Mistake, first: Int, last: Int) -> Bool {
  reading is :rejected(rejection) and any guess in rejection.suggestions {
    guess.number == number and guess.mistake == mistake and first <= guess.position <= last
  }
}

// Whether a text that's a character short or long has a dash between each group and the next, where
// the uneven group starts after some marks. If that group is short, it may have a dash inside it
// too. This says nothing of other spacing, which may be anywhere.
pub spec fn has_its_dashes(typed: Str, start: Int) -> Bool {
  size = marks_of(typed).size
  end = uneven_end(size, start)
  0 <= start and start % group_size == 0 and end <= size and every count in 1..size {
    is_between_groups = (count <= start and count % group_size == 0)
      or (count >= end and count % group_size == end % group_size)
    alphabet.has_dash_after(typed.chars.remaining(), count) == is_between_groups
      or (is_short(size) and start < count < end)
  }
}

// Whether this many marks are one short of whole groups.
spec fn is_short(size: Int) -> Bool { size % group_size == group_size - 1 }

// How many of a text's marks there are up to the end of its uneven group.
spec fn uneven_end(size: Int, start: Int) -> Int {
  if is_short(size) { start + group_size - 1 } else { start + group_size + 1 }
}

// The uneven group's last place. It's just past the marks of a short group, where a missing last
// symbol belongs, and is the last mark of a long one.
spec fn last_place(size: Int, start: Int) -> Int {
  if is_short(size) { uneven_end(size, start) } else { uneven_end(size, start) - 1 }
}
