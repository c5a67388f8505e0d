// The terms that the laws in proved.stet are written in.
part of proved

// Whether a reading is valid or recovered as a number.
spec fn accepts(reading: Reading, number: u64) -> Bool {
  reading == :valid(number) or reading == :recovered(number)
}

// Whether a reading is a rejection with a problem, and no suggestions.
spec fn says_only(reading: Reading, problem: Problem) -> Bool {
  reading is :rejected(rejection)
    and rejection.problem == problem
    and rejection.suggestions.is_empty()
}

spec fn problem_in(reading: Reading) -> Problem? {
  if reading is :rejected(rejection) { rejection.problem } else { none }
}

// Whether a reading has another's answer: it accepts the same number in the same way, or else
// rejects the text too, and suggests at least the same numbers.
spec fn keeps(reading: Reading, other: Reading) -> Bool {
  if other is :rejected(rejection) {
    reading is :rejected(_)
      and every guess in rejection.suggestions { suggests(reading, guess.number) }
  } else {
    reading == other
  }
}

// How many groups README.md says that a number's code has.
spec fn groups_for(scheme: Scheme, number: u64) -> Int {
  scheme.groups else match number {
    0..=31 => 1
    32..=33_554_431 => 2
    33_554_432..=35_184_372_088_831 => 3
    else => 4
  }
}

// Whether some marks are a printed code, either exactly or with `?` at one place.
spec fn is_copy(seen: [Mark], printed: [Mark], at: Int) -> Bool {
  0 <= at < printed.size and (seen == printed or seen == printed.with_item_at(at, :unreadable))
}

// Whether a text is a series' label and then another text, apart from spacing, case and
// look-alikes.
spec fn has_label(series: Series, typed: Str, alone: Str) -> Bool {
  series.label is some(label) and marks_of(typed) == marks_of(label) + marks_of(alone)
}

// Whether a text begins with its series' label in one piece, with spacing straight after it.
spec fn sets_off_label(series: Series, typed: Str) -> Bool {
  series.label is some(label)
    and labels.begins_with(marks_of(typed), label)
    and labels.sets_off(typed.chars.remaining(), label.size)
}
