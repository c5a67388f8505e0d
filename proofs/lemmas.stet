// Steps in the proofs of the laws in proved.stet. None of them is a rule in its own right.
part of proved

// A slip that could be at two places could be anywhere between them.
proof fn a_run_is_unbroken(
  scheme: Scheme,
  seen: [Mark],
  number: u64,
  mistake: Mistake,
  first: Int,
  at: Int,
  last: Int,
) {
  require mistake is :missing | :extra, first <= at <= last
  require repair.is_slip(scheme, seen, number, mistake, first),
    repair.is_slip(scheme, seen, number, mistake, last)

  claim repair.is_slip(scheme, seen, number, mistake, at)
}

proof fn blame_stops_at_the_suspect(
  scheme: Scheme,
  typed: Str,
  number: u64,
  mistake: Mistake,
  at: Int,
  last: Int,
) {
  spec seen = marks_of(typed)

  require mistake is :missing | :extra,
    repair.is_slip(scheme, seen, number, mistake, at),
    at <= last
  require if suspect_position(typed) returns suspect {
    suspect == last
      or (suspect is none and last + 1 == max(seen.size, code_of(scheme, number).size))
  }

  claim blames(read_in(scheme, typed), number, mistake, at, last)

  if read_in(scheme, typed) is :rejected(rejection)
      and rejection.suggestions.first_where(guess => guess.number == number) is some(own) {
    prove is_as_likely(typed, own.position, at)
    if own.position > last {
      a_run_is_unbroken(scheme, seen, number, mistake, at, last, own.position)
      prove is_as_likely(typed, own.position, last)
    }
  }
}

// A copy of a code isn't one slip from any other code of its size, whatever that one's kind.
proof fn a_copy_is_near_no_other_code(
  writer: Scheme,
  reader: Scheme,
  number: u64,
  seen: [Mark],
  at: Int,
  guess: Suggestion,
) {
  require writer.holds(number), is_copy(seen, code.as_marks(code_of(writer, number)), at)
  require reader.groups is some(groups) and seen.size == 4 * groups
  require repair.is_slip(reader, seen, guess.number, guess.mistake, guess.position)

  claim writer.kind == reader.kind and number == guess.number

  kinds_are_far_apart(writer, number, reader, guess.number, guess.position, guess.position + 1)
  whole = widest(reader.kind, reader.groups else 4)
  codes_are_far_apart(whole, number, guess.number, guess.position, guess.position + 1, at)
}

// Another kind's code, or one that isn't in use, is named even if it begins like the label, unless
// it's spaced as a label and a shorter code would be.
proof fn a_label_hides_no_refusal(series: Series, typed: Str, problem: Problem) {
  require marks_of(typed).size == 4 * series.groups, problem is :other_kind(_) | :not_in_use
  require says_only(read_in(series.scheme(), typed), problem), not sets_off_label(series, typed)

  claim says_only(series.read(typed), problem)

  if series.read(typed) is :rejected(rejection) and rejection.suggestions.first() is some(guess) {
    prove explains(series.scheme(), typed, 0, guess)
  }
}

// Spacing can move the blame for a mistake, but changes nothing else.
proof fn only_the_marks_matter(scheme: Scheme, a: Str, b: Str) {
  require marks_of(a) == marks_of(b)

  claim keeps(read_in(scheme, a), read_in(scheme, b))
  claim problem_in(read_in(scheme, a)) == problem_in(read_in(scheme, b))
}

proof fn a_text_of_the_wrong_length_is_told_so(scheme: Scheme, typed: Str) {
  spec seen = marks_of(typed)

  require seen.size > 0, not seen.has(:stray), not scheme.allows_size(seen.size)

  claim problem_in(read_in(scheme, typed)) == :wrong_length
}

proof fn a_long_text_gets_no_guess(series: Series, typed: Str) {
  require marks_of(typed).size > 4 * series.groups + 1

  claim read_in(series.scheme(), typed) is :rejected(rejection) and rejection.suggestions.is_empty()

  if read_in(series.scheme(), typed) is :rejected(rejection)
      and rejection.suggestions.first() is some(guess) {
    prove not repair.is_slip(
      series.scheme(),
      marks_of(typed),
      guess.number,
      guess.mistake,
      guess.position,
    )
  }
}
