// The three check symbols: a Reed-Solomon code over GF(32), the field of 32 elements.
//
// A row of symbols is a polynomial, highest power first. Its check symbols are what's left when
// it's multiplied by x^3 and divided by (x + 2)(x + 4)(x + 8) = x^3 + 14x^2 + 29x + 10. That
// divisor's roots are three powers of 2 in a row, which is why two rows of the same size, with
// their checks, differ in at least four places. That holds for up to 31 symbols in all.
//
// Codes get printed and kept, so nothing here may ever change.
import ./alphabet { Symbol }

pub const check_size = 3

// The coefficients of a remainder, from x^2 down.
data Remainder { high: Symbol, middle: Symbol, low: Symbol }

// Returns the check symbols for some digits.
pub fn check_symbols(digits: [Symbol]) -> List<Symbol> {
  require digits.size + check_size < 32

  var remainder = seed(digits.size + check_size)
  for digit in digits { remainder = remainder.after(digit) }

  [remainder.high, remainder.middle, remainder.low]
}

// The division starts from the code's size. From zero, a row of zeros would pass the check, and
// from any one value, so would a code with zeros added at its end.
fn seed(size: Int) -> Remainder { Remainder { high: 0, middle: 0, low: Symbol(size) } }

// One step of the long division.
fn Remainder.after(self, symbol: Symbol) -> Remainder {
  quotient = add(@high, symbol)
  Remainder {
    high: add(@middle, multiply(quotient, 14)),
    middle: add(@low, multiply(quotient, 29)),
    low: multiply(quotient, 10),
  }
}

// An element of the field is a polynomial whose coefficients are its five bits, modulo
// z^5 + z^2 + 1. Adding and subtracting are the same thing.
fn add(a: Symbol, b: Symbol) -> Symbol { a ^ b }

fn double(a: Symbol) -> Symbol {
  if a < 16 { a << 1 } else { (a << 1) ^ 0b100101 }
}

fn multiply(a: Symbol, b: Symbol) -> Symbol {
  var product: Symbol = 0
  for bit in reverse 0..5 {
    product = double(product)
    if (b >> bit) & 1 == 1 { product = add(product, a) }
  }

  product
}
