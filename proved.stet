// The rules in NOTES.md, as laws about writing and reading. Each law is under the number of the
// rule that it keeps. This file is only here for its proofs.
//
// A law about a scheme covers plain codes and every series, since each public call claims to give
// just what `encode_in` or `read_in` does for its scheme. The one exception is a text that begins
// like its series' label, which has laws of its own.
//
// Each law is about any text at all that has certain marks, so it covers every way to type them.
part proofs/definitions, proofs/lemmas

import ./alphabet { Mark, Symbol, is_ascii_spelling, marks_of }
import ./blame { blames, has_its_dashes, is_as_likely, suspect_position }
import ./code { code_of, codes_are_far_apart, kinds_are_far_apart }
import ./label as labels { explains }
import ./reading { is_in_order, read_in, suggests }
import ./refcode { Label, Mistake, Problem, Reading, Series, Suggestion, encode, read }
import ./repair
import ./scheme { Scheme, plain_codes, widest }
import ./writing { encode_in }

// Rule 1: a code reads back as its number.

pub proof fn a_code_reads_back(scheme: Scheme, number: u64) {
  require scheme.holds(number)

  claim read_in(scheme, encode_in(scheme, number)) == :valid(number)
}

// Plain codes hold every number, so no law leaves one out.
pub proof fn every_number_has_a_plain_code(number: u64) {
  claim plain_codes.holds(number) and plain_codes.groups is none
  claim read(encode(number)) == :valid(number)
}

pub proof fn a_code_reads_back_however_it_is_typed(scheme: Scheme, number: u64, typed: Str) {
  spec kept = alphabet.without_ascii_spacing(typed.chars.remaining())

  require scheme.holds(number)
  require kept.size == code_of(scheme, number).size
  require every at, character in kept { is_ascii_spelling(character, code_of(scheme, number)[at]) }

  claim read_in(scheme, typed) == :valid(number)

  alphabet.spellings_read_back(typed.chars.remaining(), code_of(scheme, number))
}

pub proof fn a_code_reads_back_after_its_label(series: Series, number: u64, typed: Str) {
  require series.lowest <= number <= series.highest, has_label(series, typed, series.encode(number))

  claim series.read(typed) == :valid(number)

  a_code_after_the_label_reads_as_it_would_alone(series, typed, series.encode(number))
}

// The letters are the symbols that the label's own characters are read as.
pub proof fn a_label_reads_back_however_it_is_typed(
  series: Series,
  label: Label,
  letters: [Symbol],
  number: u64,
  typed: Str,
) {
  spec kept = alphabet.without_ascii_spacing(typed.chars.remaining())
  spec symbols = letters + code_of(series.scheme(), number)

  require series.label == label, series.lowest <= number <= series.highest
  require letters.size == label.size, kept.size == symbols.size
  require every at, letter in letters { is_ascii_spelling(Char(label[at]), letter) }
  require every at, character in kept { is_ascii_spelling(character, symbols[at]) }

  claim series.read(typed) == :valid(number)

  labels.a_label_is_symbols(label)
  alphabet.spellings_read_back(typed.chars.remaining(), symbols)
  prove marks_of(label) == code.as_marks(letters)
  prove labels.begins_with(marks_of(typed), label)
  if labels.end_in(label, typed) is some(cut) {
    prove code.spells(series.scheme(), marks_of(typed[cut..]), number)
  }
}

// Rule 2: one slip is caught. These also keep the part of rule 4 that says that the right code is
// suggested.

pub proof fn a_wrong_character_is_caught(
  scheme: Scheme,
  number: u64,
  typed: Str,
  at: Int,
  wrong: Mark,
) {
  spec printed = marks_of(encode_in(scheme, number))

  require scheme.holds(number)
  require 0 <= at < printed.size, wrong != printed[at], wrong != :unreadable
  require marks_of(typed) == printed.with_item_at(at, wrong)

  claim suggests(read_in(scheme, typed), number)

  // There's no other suggestion, and it points to the wrong character.
  claim read_in(scheme, typed) is :rejected(rejection)
    and rejection.suggestions is [only]
    and only.mistake == :wrong
    and only.position == at

  three_slips_never_give_another_number(scheme, number, typed, at, at, at)
  prove repair.is_slip(scheme, marks_of(typed), number, :wrong, at)
  if read_in(scheme, typed) is :rejected(rejection) {
    prove every guess in rejection.suggestions { guess.number == number } by {
      codes_are_far_apart(scheme, number, guess.number, at, guess.position, guess.position + 1)
    }

    prove if rejection.suggestions.size > 1 {
      rejection.suggestions[0].number != rejection.suggestions[1].number
    }
  }
}

pub proof fn a_swap_is_caught(scheme: Scheme, number: u64, typed: Str, at: Int) {
  spec printed = marks_of(encode_in(scheme, number))

  require scheme.holds(number)
  require 0 <= at < printed.size - 1, printed[at] != printed[at + 1]
  require marks_of(typed)
    == printed.with_item_at(at, printed[at + 1]).with_item_at(at + 1, printed[at])

  claim suggests(read_in(scheme, typed), number)

  three_slips_never_give_another_number(scheme, number, typed, at, at + 1, at + 1)
  prove repair.is_slip(scheme, marks_of(typed), number, :swapped, at)
}

pub proof fn a_missing_symbol_is_caught(scheme: Scheme, number: u64, typed: Str, at: Int) {
  spec printed = marks_of(encode_in(scheme, number))

  require scheme.holds(number)
  require 0 <= at < printed.size, marks_of(typed) == printed.without(at)

  claim suggests(read_in(scheme, typed), number)

  prove repair.is_slip(scheme, marks_of(typed), number, :missing, at)
}

pub proof fn an_extra_character_is_caught(scheme: Scheme, number: u64, typed: Str, at: Int) {
  require scheme.holds(number)
  require 0 <= at < marks_of(typed).size,
    marks_of(typed).without(at) == marks_of(encode_in(scheme, number))

  claim suggests(read_in(scheme, typed), number)
}

// Rule 3: nothing is valid but a number's own code, and no correction is made.

pub proof fn only_a_code_is_valid(scheme: Scheme, typed: Str) {
  claim if read_in(scheme, typed) is :valid(number) {
    marks_of(typed) == marks_of(encode_in(scheme, number))
  }
}

// A label lets nothing new through but a code that follows it.
pub proof fn only_a_code_is_accepted_after_the_label(series: Series, typed: Str, alone: Str) {
  require has_label(series, typed, alone), series.read(typed) is not :rejected(_)

  claim series.read(typed) == read_in(series.scheme(), alone)
    or series.read(typed) == read_in(series.scheme(), typed)
}

pub proof fn a_stray_character_is_never_accepted(scheme: Scheme, typed: Str) {
  require marks_of(typed).has(:stray)

  claim read_in(scheme, typed) is :rejected(rejection) and rejection.problem == :stray_character
}

// So a plain code that has lost or gained a group can only be taken for a number of another length.
pub proof fn an_accepted_text_is_as_long_as_its_code(scheme: Scheme, number: u64, typed: Str) {
  require accepts(read_in(scheme, typed), number)

  claim marks_of(typed).size == 4 * groups_for(scheme, number)
}

// Whatever is typed in up to three places of a code, it's never taken for another number.
pub proof fn three_slips_never_give_another_number(
  scheme: Scheme,
  number: u64,
  typed: Str,
  i: Int,
  j: Int,
  k: Int,
) {
  spec printed = marks_of(encode_in(scheme, number))
  spec seen = marks_of(typed)

  require scheme.holds(number)
  require seen.size == printed.size
  require every at, mark in seen { at == i or at == j or at == k or mark == printed[at] }

  claim if read_in(scheme, typed) is :valid(other) { other == number and seen == printed }
  claim if read_in(scheme, typed) is :recovered(other) { other == number }

  if read_in(scheme, typed) is :valid(other) { codes_are_far_apart(scheme, number, other, i, j, k) }
  if read_in(scheme, typed) is :recovered(other) {
    codes_are_far_apart(scheme, number, other, i, j, k)
  }
}

// This is where README.md's odds come from. Of the 32,768 ways to fill three places of any text
// with symbols, at most one is accepted. If one of the three has a question mark, that's one of
// 1,024.
pub proof fn three_places_can_be_filled_in_one_way(
  scheme: Scheme,
  a: Str,
  b: Str,
  m: u64,
  n: u64,
  i: Int,
  j: Int,
  k: Int,
) {
  require accepts(read_in(scheme, a), m),
    accepts(read_in(scheme, b), n),
    marks_of(a).size == marks_of(b).size
  require every at, mark in marks_of(a) {
    mark == marks_of(b)[at]
      or ((at == i or at == j or at == k) and mark is :symbol(_) and marks_of(b)[at] is :symbol(_))
  }

  require every at, mark in marks_of(a) { at == i or at == j or at == k or mark != :unreadable }

  claim m == n and marks_of(a) == marks_of(b)

  codes_are_far_apart(scheme, m, n, i, j, k)
}

// Rule 4: every suggestion is a real code.

pub proof fn every_suggestion_passes(scheme: Scheme, typed: Str, guess: Suggestion) {
  require read_in(scheme, typed) is :rejected(rejection) and rejection.suggestions.has(guess)

  claim read_in(scheme, guess.code) == :valid(guess.number)
}

// A suggestion is a code with no label. It's right about a mistake in the whole text or in what
// follows the label, and underlines that mistake in the whole text.
pub proof fn a_series_explains_its_suggestions(series: Series, typed: Str, guess: Suggestion) {
  require series.read(typed) is :rejected(rejection) and rejection.suggestions.has(guess)

  claim series.read(typed) is :rejected(rejection) and is_in_order(rejection.suggestions)
  claim guess.code == encode_in(series.scheme(), guess.number)
    and series.read(guess.code) == :valid(guess.number)
  claim explains(series.scheme(), typed, 0, guess)
    or (series.label is some(label)
      and labels.begins_with(marks_of(typed), label)
      and explains(series.scheme(), typed, label.size, guess))

  prove series.scheme().holds(guess.number)
    and guess.code == encode_in(series.scheme(), guess.number)
}

pub proof fn two_unreadable_symbols_get_no_guess(scheme: Scheme, typed: Str, i: Int, j: Int) {
  spec seen = marks_of(typed)

  require 0 <= i < j < seen.size, seen[i] == :unreadable, seen[j] == :unreadable

  claim read_in(scheme, typed) is :rejected(rejection) and rejection.suggestions.is_empty()

  // Any suggestion would be one slip from a code, and one slip can't account for both marks.
  if read_in(scheme, typed) is :rejected(rejection)
      and rejection.suggestions.first() is some(guess) {
    prove not repair.is_slip(scheme, seen, guess.number, guess.mistake, guess.position)
  }
}

// Rule 5: one unreadable symbol is recovered exactly.

pub proof fn an_unreadable_symbol_is_recovered(scheme: Scheme, number: u64, typed: Str, at: Int) {
  spec printed = marks_of(encode_in(scheme, number))

  require scheme.holds(number)
  require 0 <= at < printed.size, marks_of(typed) == printed.with_item_at(at, :unreadable)

  claim read_in(scheme, typed) == :recovered(number)
}

// Rule 6: a printed code keeps its meaning. No law fixes the alphabet's order or the check's
// constants, so tests/writing.tests does.

pub proof fn a_code_is_groups_of_four(scheme: Scheme, number: u64) {
  claim encode_in(scheme, number).size == 5 * groups_for(scheme, number) - 1
  claim every at, byte in encode_in(scheme, number).bytes {
    if at % 5 == 4 { byte == '-' } else { "0123456789ABCDEFGHJKMNPQRSTVWXYZ".bytes.has(byte) }
  }
}

pub proof fn a_printed_code_outlasts_its_range(first: Series, later: Series, number: u64) {
  require first.kind == later.kind, first.groups == later.groups
  require first.lowest <= number <= first.highest, later.lowest <= number <= later.highest

  claim later.encode(number) == first.encode(number)
  claim later.read(first.encode(number)) == :valid(number)
}

pub proof fn a_label_never_changes_a_code(series: Series, other: Series, number: u64) {
  require series.kind == other.kind, series.groups == other.groups
  require series.lowest == other.lowest, series.highest == other.highest

  claim (series.encode(number) returns _) == (other.encode(number) returns _)
  claim if series.lowest <= number <= series.highest {
    series.encode(number) == other.encode(number)
  }
}

// Rule 7: with the dashes typed, a slip is blamed on its own group. Only a missing or extra
// character could be in several places. Its group begins at `start`, and has four places, or five
// with an extra one.

// The blame is in the group, and no earlier than any place in it that the symbol could be missing
// from. So it's on the last of a run.
pub proof fn a_missing_symbol_is_blamed_on_its_group(
  scheme: Scheme,
  number: u64,
  typed: Str,
  start: Int,
  at: Int,
) {
  spec printed = marks_of(encode_in(scheme, number))

  require scheme.holds(number), start <= at < start + 4
  require 0 <= at < printed.size,
    marks_of(typed) == printed.without(at),
    has_its_dashes(typed, start)

  claim blames(read_in(scheme, typed), number, :missing, at, start + 3)

  blame_stops_at_the_suspect(scheme, typed, number, :missing, at, start + 3)
}

pub proof fn an_extra_character_is_blamed_on_its_group(
  scheme: Scheme,
  number: u64,
  typed: Str,
  start: Int,
  at: Int,
) {
  spec printed = marks_of(encode_in(scheme, number))

  require scheme.holds(number), start <= at <= start + 4
  require 0 <= at < marks_of(typed).size, marks_of(typed).without(at) == printed
  require has_its_dashes(typed, start)

  claim blames(read_in(scheme, typed), number, :extra, at, start + 4)

  blame_stops_at_the_suspect(scheme, typed, number, :extra, at, start + 4)
}

// The two laws above hold for a text that begins like the label too, unless
// it's one slip from the same code both with and without a label.
pub proof fn a_label_moves_no_blame(
  series: Series,
  typed: Str,
  cut: Int,
  number: u64,
  mistake: Mistake,
  first: Int,
  last: Int,
) {
  require series.label is some(label) and labels.end_in(label, typed) == cut

  spec whole = read_in(series.scheme(), typed)
  spec rest = read_in(series.scheme(), typed[cut..])

  require not (suggests(whole, number) and suggests(rest, number))
  require blames(whole, number, mistake, first, last) or blames(rest, number, mistake, first, last)

  claim blames(series.read(typed), number, mistake, first, last)

  if series.label is some(label) { labels.a_label_is_symbols(label) }
  prove whole is :rejected(_) and rest is :rejected(_)
}

// Rules 1 to 7 hold whether or not the label is typed. These two carry the laws about a scheme over
// to a text that begins like its series' label.

// This covers any text that's at most one character short of a code, or longer. With two or three
// lost, the label's own letters could complete some other code.
pub proof fn a_code_after_the_label_reads_as_it_would_alone(
  series: Series,
  typed: Str,
  alone: Str,
) {
  require has_label(series, typed, alone), marks_of(alone).size >= 4 * series.groups - 1

  claim keeps(series.read(typed), read_in(series.scheme(), alone))
  claim problem_in(series.read(typed)) == problem_in(read_in(series.scheme(), alone))

  if series.label is some(label) {
    labels.a_label_is_symbols(label)

    if marks_of(typed).size > 4 * series.groups + 1 { a_long_text_gets_no_guess(series, typed) }

    // The whole text is too long for a code, and has a stray only if the code has.
    prove marks_of(typed).has(:stray) == marks_of(alone).has(:stray)
    if marks_of(alone).has(:stray) {
      a_stray_character_is_never_accepted(series.scheme(), typed)
    } else {
      a_text_of_the_wrong_length_is_told_so(series.scheme(), typed)
    }

    if labels.end_in(label, typed) is some(cut) {
      only_the_marks_matter(series.scheme(), typed[cut..], alone)
    }
  }
}

// A code needs no label, even if it begins like one, and nor does a code with a slip in it.
pub proof fn the_label_is_optional(series: Series, typed: Str) {
  require marks_of(typed).size <= 4 * series.groups + 1

  claim keeps(series.read(typed), read_in(series.scheme(), typed))
}

// Rule 8: a code is never accepted as another kind.

// Whatever is typed in up to two places of a code, it's never taken for another kind's, of any
// length. Either kind may be plain.
pub proof fn two_slips_never_give_another_kind(
  writer: Scheme,
  reader: Scheme,
  number: u64,
  typed: Str,
  i: Int,
  j: Int,
) {
  spec printed = marks_of(encode_in(writer, number))
  spec seen = marks_of(typed)

  require writer.kind != reader.kind, writer.holds(number), seen.size == printed.size
  require every at, mark in seen { at == i or at == j or mark == printed[at] }

  claim read_in(reader, typed) is :rejected(_)

  if read_in(reader, typed) is :valid(other) {
    kinds_are_far_apart(writer, number, reader, other, i, j)
  }

  if read_in(reader, typed) is :recovered(other) {
    kinds_are_far_apart(writer, number, reader, other, i, j)
  }
}

// Rule 9: a series keeps to its range and its length.

pub proof fn a_series_keeps_to_its_range(series: Series, typed: Str, number: u64) {
  require accepts(series.read(typed), number) or suggests(series.read(typed), number)

  claim series.lowest <= number <= series.highest
}

// So a series never accepts one of its codes that lost or gained a group, since a label is shorter
// than a group.
pub proof fn a_series_keeps_to_its_length(series: Series, typed: Str, number: u64) {
  claim if accepts(series.read(typed), number) {
    marks_of(typed).size == 4 * series.groups
      or (series.label is some(label)
        and labels.begins_with(marks_of(typed), label)
        and marks_of(typed).size == label.size + 4 * series.groups)
  }

  claim if series.encode(number) returns printed { marks_of(printed).size == 4 * series.groups }
}

// Rule 10: a label that's set off, or alone, changes no problem.

// This holds however short the code is, and whatever the whole text could be.
pub proof fn a_label_that_is_set_off_changes_no_problem(series: Series, typed: Str, alone: Str) {
  require has_label(series, typed, alone), sets_off_label(series, typed)
  require series.read(typed) is :rejected(_)

  claim problem_in(series.read(typed)) == problem_in(read_in(series.scheme(), alone))
}

pub proof fn a_label_alone_is_no_code(series: Series, typed: Str) {
  require series.label is some(label) and marks_of(typed) == marks_of(label)

  claim problem_in(series.read(typed)) == :empty

  if series.label is some(label) { labels.a_label_is_symbols(label) }
}

// README.md's two problems that only a series gives. NOTES.md has no rule for these.

// The writer may be plain, or a series with any range.
pub proof fn another_kind_is_named(
  writer: Scheme,
  reader: Series,
  number: u64,
  typed: Str,
  at: Int,
) {
  spec printed = marks_of(encode_in(writer, number))

  require writer.kind != reader.kind, writer.holds(number), printed.size == 4 * reader.groups
  require is_copy(marks_of(typed), printed, at), not sets_off_label(reader, typed)

  claim says_only(reader.read(typed), :other_kind(writer.kind))

  spec reading = read_in(reader.scheme(), typed)
  two_slips_never_give_another_kind(writer, reader.scheme(), number, typed, at, at)
  prove repair.stands_for(widest(writer.kind, reader.groups), marks_of(typed), number)
  if reading is :rejected(rejection) and rejection.suggestions.first() is some(guess) {
    a_copy_is_near_no_other_code(writer, reader.scheme(), number, marks_of(typed), at, guess)
  }

  prove says_only(reading, :other_kind(writer.kind))
  a_label_hides_no_refusal(reader, typed, :other_kind(writer.kind))
}

pub proof fn a_code_outside_the_range_is_not_in_use(
  writer: Series,
  reader: Series,
  number: u64,
  typed: Str,
  at: Int,
) {
  require writer.kind == reader.kind, writer.groups == reader.groups
  require writer.lowest <= number <= writer.highest,
    number < reader.lowest or number > reader.highest
  require is_copy(marks_of(typed), marks_of(writer.encode(number)), at),
    not sets_off_label(reader, typed)

  claim says_only(reader.read(typed), :not_in_use)

  spec reading = read_in(reader.scheme(), typed)
  whole = widest(reader.kind, reader.groups)
  prove repair.stands_for(whole, marks_of(typed), number)
  prove repair.kind_of(marks_of(typed), reader.groups) == reader.kind
  if reading is :valid(other) | :recovered(other) {
    codes_are_far_apart(whole, number, other, at, at, at)
  }

  if reading is :rejected(rejection) and rejection.suggestions.first() is some(guess) {
    a_copy_is_near_no_other_code(
      writer.scheme(),
      reader.scheme(),
      number,
      marks_of(typed),
      at,
      guess,
    )
  }

  prove says_only(reading, :not_in_use)
  a_label_hides_no_refusal(reader, typed, :not_in_use)
}

pub proof fn plain_reading_never_names_a_kind_or_a_range(typed: Str) {
  claim if read(typed) is :rejected(rejection) {
    rejection.problem is not :other_kind(_) | :not_in_use
  }
}
