// The three check symbols: a Reed-Solomon code over GF(32), the field of 32 elements.
//
// A row of symbols is a polynomial, highest power first. Its check symbols are what's left when
// it's multiplied by x^3 and divided by (x + 2)(x + 4)(x + 8) = x^3 + 14x^2 + 29x + 10. That
// divisor's roots are three powers of 2 in a row, which is why two rows of the same size, with
// their checks, differ in at least four places. That holds for up to 31 symbols in all.
//
// A code's kind then adds its tag, which is the kind times (x + 2)(x + 4) = x^2 + 6x + 8. Every tag
// has two of the divisor's three roots, which is why rows of different kinds still differ in at
// least three places. Kind 0 adds nothing.
//
// Codes get printed and kept, so nothing here may ever change.
part proofs/check

import ./alphabet { Symbol }

pub const check_size = 3

// What a code is for. Plain codes are kind 0.
pub type Kind = u8 where it < 32

// The coefficients of a remainder, from x^2 down.
data Remainder { high: Symbol, middle: Symbol, low: Symbol }

// Returns the check symbols for some digits.
pub fn check_symbols(digits: [Symbol], kind: Kind) -> List<Symbol> {
  require digits.size + check_size < 32

  claim result.size == check_size
  claim passes(digits + result, kind) by { checks_leave_the_tag(digits, result, kind) }

  var remainder = seed(digits.size + check_size)
  for at, digit in digits {
    invariant remainder == divided(seed(digits.size + check_size), digits[..at])

    remainder = remainder.after(digit)
  }

  tag = tag_of(kind)
  [add(remainder.high, tag.high), add(remainder.middle, tag.middle), add(remainder.low, tag.low)]
}

// Whether a row ends with the right check symbols for a kind.
pub spec fn passes(row: [Symbol], kind: Kind) -> Bool {
  row.size < 32 and divided(seed(row.size), row) == residue(kind)
}

fn tag_of(kind: Kind) -> Remainder {
  Remainder { high: kind, middle: multiply(kind, 6), low: multiply(kind, 8) }
}

// The division starts from the code's size. From zero, a row of zeros would pass the check, and
// from any one value, so would a code with zeros added at its end.
fn seed(size: Int) -> Remainder {
  require 0 <= size < 32

  Remainder { high: 0, middle: 0, low: Symbol(size) }
}

// One step of the long division.
fn Remainder.after(self, symbol: Symbol) -> Remainder {
  quotient = add(@high, symbol)
  Remainder {
    high: add(@middle, multiply(quotient, 14)),
    middle: add(@low, multiply(quotient, 29)),
    low: multiply(quotient, 10),
  }
}

// An element of the field is a polynomial whose coefficients are its five bits, modulo
// z^5 + z^2 + 1. Adding and subtracting are the same thing.
fn add(a: Symbol, b: Symbol) -> Symbol { a ^ b }

fn double(a: Symbol) -> Symbol {
  if a < 16 { a << 1 } else { (a << 1) ^ 0b100101 }
}

// Adds up the multiples of a that b's bits select.
fn multiply(a: Symbol, b: Symbol) -> Symbol {
  a2 = double(a)
  a4 = double(a2)
  a8 = double(a4)
  a16 = double(a8)
  (a * bit(b, 0)) ^ (a2 * bit(b, 1)) ^ (a4 * bit(b, 2)) ^ (a8 * bit(b, 3)) ^ (a16 * bit(b, 4))
}

inline fn bit(symbol: Symbol, at: u8) -> u8 { (symbol >> at) & 1 }
