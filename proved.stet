// The rules in NOTES.md, as laws about writing and reading. This file is only here for its proofs.
//
// A law about a scheme covers plain codes and every series, since each public call claims to give
// just what `encode_in` or `read_in` does for its scheme.
//
// Each law is about any text at all that has certain marks, so it covers every way to type them.
import ./alphabet { Mark, is_ascii_spelling, marks_of }
import ./code { code_of, codes_are_far_apart }
import ./refcode { Reading, Suggestion, encode_in, read_in }
import ./repair
import ./scheme { Scheme }

spec fn suggests(reading: Reading, number: u64) -> Bool {
  reading is :rejected(rejection) and rejection.suggestions.any(guess => guess.number == number)
}

spec fn accepts(reading: Reading, number: u64) -> Bool {
  reading == :valid(number) or reading == :recovered(number)
}

pub proof fn a_code_reads_back(scheme: Scheme, number: u64) {
  require scheme.holds(number)

  claim read_in(scheme, encode_in(scheme, number)) == :valid(number)
}

pub proof fn a_code_reads_back_however_it_is_typed(scheme: Scheme, number: u64, typed: Str) {
  spec kept = alphabet.without_ascii_spacing(typed.chars.remaining())

  require scheme.holds(number)
  require kept.size == code_of(scheme, number).size
  require every at, character in kept { is_ascii_spelling(character, code_of(scheme, number)[at]) }

  claim read_in(scheme, typed) == :valid(number)

  alphabet.spellings_read_back(typed.chars.remaining(), code_of(scheme, number))
}

// How many groups README.md says that a number's code has.
spec fn groups_for(scheme: Scheme, number: u64) -> Int {
  scheme.groups else match number {
    0..=31 => 1
    32..=33_554_431 => 2
    33_554_432..=35_184_372_088_831 => 3
    else => 4
  }
}

pub proof fn a_code_is_groups_of_four(scheme: Scheme, number: u64) {
  claim encode_in(scheme, number).size == 5 * groups_for(scheme, number) - 1
  claim every at, byte in encode_in(scheme, number).bytes {
    if at % 5 == 4 { byte == '-' } else { "0123456789ABCDEFGHJKMNPQRSTVWXYZ".bytes.has(byte) }
  }
}

pub proof fn only_a_code_is_valid(scheme: Scheme, typed: Str) {
  claim if read_in(scheme, typed) is :valid(number) {
    marks_of(typed) == marks_of(encode_in(scheme, number))
  }
}

pub proof fn every_suggestion_passes(scheme: Scheme, typed: Str, guess: Suggestion) {
  require read_in(scheme, typed) is :rejected(rejection) and rejection.suggestions.has(guess)

  claim read_in(scheme, guess.code) == :valid(guess.number)
}

// Whatever is typed in up to three places of a code, it's never taken for another number.
pub proof fn three_slips_never_give_another_number(
  scheme: Scheme,
  number: u64,
  typed: Str,
  i: Int,
  j: Int,
  k: Int,
) {
  spec printed = marks_of(encode_in(scheme, number))
  spec seen = marks_of(typed)

  require scheme.holds(number)
  require seen.size == printed.size
  require every at, mark in seen { at == i or at == j or at == k or mark == printed[at] }

  claim if read_in(scheme, typed) is :valid(other) { other == number and seen == printed }
  claim if read_in(scheme, typed) is :recovered(other) { other == number }

  if read_in(scheme, typed) is :valid(other) { codes_are_far_apart(scheme, number, other, i, j, k) }
  if read_in(scheme, typed) is :recovered(other) {
    codes_are_far_apart(scheme, number, other, i, j, k)
  }
}

pub proof fn a_wrong_character_is_caught(
  scheme: Scheme,
  number: u64,
  typed: Str,
  at: Int,
  wrong: Mark,
) {
  spec printed = marks_of(encode_in(scheme, number))

  require scheme.holds(number)
  require 0 <= at < printed.size, wrong != printed[at], wrong != :unreadable
  require marks_of(typed) == printed.with_item_at(at, wrong)

  claim suggests(read_in(scheme, typed), number)

  // There's no other suggestion, and it points to the wrong character.
  claim read_in(scheme, typed) is :rejected(rejection)
    and rejection.suggestions is [only]
    and only.mistake == :wrong
    and only.position == at

  three_slips_never_give_another_number(scheme, number, typed, at, at, at)
  prove repair.is_slip(scheme, marks_of(typed), number, :wrong, at)
  if read_in(scheme, typed) is :rejected(rejection) {
    prove every guess in rejection.suggestions { guess.number == number } by {
      codes_are_far_apart(scheme, number, guess.number, at, guess.position, guess.position + 1)
    }

    prove if rejection.suggestions.size > 1 {
      rejection.suggestions[0].number != rejection.suggestions[1].number
    }
  }
}

pub proof fn a_swap_is_caught(scheme: Scheme, number: u64, typed: Str, at: Int) {
  spec printed = marks_of(encode_in(scheme, number))

  require scheme.holds(number)
  require 0 <= at < printed.size - 1, printed[at] != printed[at + 1]
  require marks_of(typed)
    == printed.with_item_at(at, printed[at + 1]).with_item_at(at + 1, printed[at])

  claim suggests(read_in(scheme, typed), number)

  three_slips_never_give_another_number(scheme, number, typed, at, at + 1, at + 1)
  prove repair.is_slip(scheme, marks_of(typed), number, :swapped, at)
}

pub proof fn a_missing_symbol_is_caught(scheme: Scheme, number: u64, typed: Str, at: Int) {
  spec printed = marks_of(encode_in(scheme, number))

  require scheme.holds(number)
  require 0 <= at < printed.size, marks_of(typed) == printed.without(at)

  claim suggests(read_in(scheme, typed), number)

  prove repair.is_slip(scheme, marks_of(typed), number, :missing, at)
}

pub proof fn an_extra_character_is_caught(scheme: Scheme, number: u64, typed: Str, at: Int) {
  require scheme.holds(number)
  require 0 <= at < marks_of(typed).size,
    marks_of(typed).without(at) == marks_of(encode_in(scheme, number))

  claim suggests(read_in(scheme, typed), number)
}

pub proof fn an_unreadable_symbol_is_recovered(scheme: Scheme, number: u64, typed: Str, at: Int) {
  spec printed = marks_of(encode_in(scheme, number))

  require scheme.holds(number)
  require 0 <= at < printed.size, marks_of(typed) == printed.with_item_at(at, :unreadable)

  claim read_in(scheme, typed) == :recovered(number)
}

pub proof fn a_stray_character_is_never_accepted(scheme: Scheme, typed: Str) {
  require marks_of(typed).has(:stray)

  claim read_in(scheme, typed) is :rejected(rejection) and rejection.problem == :stray_character
}

pub proof fn two_unreadable_symbols_get_no_guess(scheme: Scheme, typed: Str, i: Int, j: Int) {
  spec seen = marks_of(typed)

  require 0 <= i < j < seen.size, seen[i] == :unreadable, seen[j] == :unreadable

  claim read_in(scheme, typed) is :rejected(rejection) and rejection.suggestions.is_empty()

  // Any suggestion would be one slip from a code, and one slip can't account for both marks.
  if read_in(scheme, typed) is :rejected(rejection)
      and rejection.suggestions.first() is some(guess) {
    prove not repair.is_slip(scheme, seen, guess.number, guess.mistake, guess.position)
  }
}

// So a plain code that has lost or gained a group can only be taken for a number of another length.
pub proof fn an_accepted_text_is_as_long_as_its_code(scheme: Scheme, number: u64, typed: Str) {
  require accepts(read_in(scheme, typed), number)

  claim marks_of(typed).size == 4 * groups_for(scheme, number)
}

// This is where README.md's odds come from. Of the 32,768 ways to fill three places of any text
// with symbols, at most one is accepted. If one of the three has a question mark, that's one of
// 1,024.
pub proof fn three_places_can_be_filled_in_one_way(
  scheme: Scheme,
  a: Str,
  b: Str,
  m: u64,
  n: u64,
  i: Int,
  j: Int,
  k: Int,
) {
  require accepts(read_in(scheme, a), m),
    accepts(read_in(scheme, b), n),
    marks_of(a).size == marks_of(b).size
  require every at, mark in marks_of(a) {
    mark == marks_of(b)[at]
      or ((at == i or at == j or at == k) and mark is :symbol(_) and marks_of(b)[at] is :symbol(_))
  }

  require every at, mark in marks_of(a) { at == i or at == j or at == k or mark != :unreadable }

  claim m == n and marks_of(a) == marks_of(b)

  codes_are_far_apart(scheme, m, n, i, j, k)
}
