// The powers of 2 in GF(32), as tables of the field list them.
const powers: List<Symbol> = [
  1, 2, 4, 8, 16, 5, 10, 20, 13, 26, 17, 7, 14, 28, 29, 31,
  27, 19, 3, 6, 12, 24, 21, 15, 30, 25, 23, 11, 22, 9, 18,
]

test "multiplying adds logarithms" {
  for i, a in powers {
    expect multiply(a, 0) == 0 and multiply(0, a) == 0
    for j, b in powers { expect multiply(a, b) == powers[(i + j) % 31] }
  }
}

type Digits = List<Symbol> where 1 <= it.size <= 28

// This is the textbook's definition of a Reed-Solomon code, and involves no division. Starting the
// division from the size is the same as adding the size to the third symbol.
test "a checked row, less its size, is a polynomial with the roots 2, 4 and 8" (digits: Digits) {
  var row = digits + check_symbols(digits, 0)
  row[2] ^= u8(row.size)
  for root in powers[1..4] {
    var value: Symbol = 0
    for symbol in row { value = multiply(value, root) ^ symbol }
    expect value == 0
  }
}

test "a kind adds itself, 6 times itself and 8 times itself to the check symbols" (digits: Digits) {
  plain = check_symbols(digits, 0)
  for logarithm, kind in powers {
    // 6 is 2^19, and 8 is 2^3.
    expect check_symbols(digits, kind) == [
      plain[0] ^ kind,
      plain[1] ^ powers[(logarithm + 19) % 31],
      plain[2] ^ powers[(logarithm + 3) % 31],
    ]
  }
}
