// A number's code, as a row of marks: its digits in base 32, and then their check symbols.
part proofs/code

import ./alphabet { Mark, Symbol }
import ./check { check_size, check_symbols, passes }
import ./scheme { Scheme, is_code_size }

pub fn code_of(scheme: Scheme, number: u64) -> List<Symbol> {
  claim is_code_size(result.size) and passes(result, scheme.kind)
  claim result.size == scheme.size_for(number)
  claim if scheme.holds(number) { base_32(result[..result.size - check_size]) == number }

  digits = digits_of(number, scheme.size_for(number) - check_size)
  digits + check_symbols(digits, scheme.kind)
}

// Returns the number whose code this is. The row has to be that code exactly, so one that's padded
// to another size is refused whatever its check symbols are, and a number has only one code.
pub fn number_of(scheme: Scheme, marks: [Mark]) -> u64? {
  claim if result is some(found) { spells(scheme, marks, found) }
  claim every meant: u64 {
    if spells(scheme, marks, meant) { result == meant }
  }

  if not scheme.allows_size(marks.size) { return none }

  number = try value_of(marks[..marks.size - check_size])
  if scheme.holds(number) and as_marks(code_of(scheme, number)) == marks { number } else { none }
}

pub fn as_marks(symbols: [Symbol]) -> List<Mark> { symbols.map(symbol => Mark.symbol(symbol)) }

// Whether some marks are exactly a number's code, in a scheme that holds the number.
pub spec fn spells(scheme: Scheme, marks: [Mark], number: u64) -> Bool {
  scheme.holds(number)
    and marks.size == code_of(scheme, number).size
    and every at, mark in marks { mark == :symbol(code_of(scheme, number)[at]) }
}

// The number's lowest digits, with the highest of them first.
fn digits_of(number: u64, count: Int) -> List<Symbol> {
  require 0 <= count <= 13

  claim result.size == count
  claim if number < 1 << (5 * count) { base_32(result) == number } by {
    digits_add_up(number, result, count)
  }

  List.filled_by(count, at => Symbol((number >> (5 * (count - 1 - at))) & 31))
}

// Returns none if a mark isn't a symbol, or the number is too large.
fn value_of(digits: [Mark]) -> u64? {
  claim if are_symbols(digits) and base_32(symbols_in(digits)) < 1 << 64 {
    result is some(value) and value == base_32(symbols_in(digits))
  }

  var number: u64 = 0
  for at, mark in digits {
    invariant number == base_32(symbols_in(digits)[..at])

    :symbol(digit) = mark else return none
    if number >= 1 << 59 { return none }
    number = number * 32 + digit
  }

  number
}
