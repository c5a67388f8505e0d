import ./scheme { plain_codes }

test "a code takes as few groups as it can" {
  for (number, size) in [
    (u64(0), 4),
    (31, 4),
    (32, 8),
    (33_554_431, 8),
    (33_554_432, 12),
    (35_184_372_088_831, 12),
    (35_184_372_088_832, 16),
    (0xffff_ffff_ffff_ffff, 16),
  ] {
    expect code_of(plain_codes, number).size == size
    expect number_of(plain_codes, as_marks(code_of(plain_codes, number))) == number
  }
}

test "a code begins with the number in base 32" {
  expect code_of(plain_codes, 7 * 1024 + 31 * 32 + 2)[..5] == [0, 0, 7, 31, 2]
}

fn with_checks(digits: [Symbol]) -> List<Mark> { as_marks(digits + check_symbols(digits, 0)) }

test "the right check symbols don't make a code of a padded or oversized number" {
  expect number_of(plain_codes, with_checks([0, 0, 0, 1, 0])) == 32
  expect number_of(plain_codes, with_checks([0, 0, 0, 0, 1])) is none
  expect number_of(plain_codes, with_checks([1, 0])) is none
  expect number_of(plain_codes, with_checks([15, 0, 0, 0, 0, 0, 0, 0, 0, 0, 0, 0, 0])) == 15 << 60
  expect number_of(plain_codes, with_checks([16, 0, 0, 0, 0, 0, 0, 0, 0, 0, 0, 0, 0])) is none
}

test "a placeholder made of one symbol isn't a code" {
  for size in 0..=20 {
    for symbol in 0..32 {
      expect number_of(plain_codes, List.filled(size, Mark.symbol(Symbol(symbol)))) is none
    }
  }
}

test "a code followed by a group of zeros isn't a code" (number: u64) {
  expect number_of(plain_codes, as_marks(code_of(plain_codes, number) + [0, 0, 0, 0])) is none
}

test "a scheme pads its codes to its size, and takes no other size, kind or number" {
  padded = Scheme { kind: 1, groups: 2, lowest: 5, highest: 6 }
  expect code_of(padded, 5)[..5] == [0, 0, 0, 0, 5]
  for number in u64(4)..=7 {
    expected: u64? = if number is 5 | 6 { number } else { none }
    expect number_of(padded, as_marks(code_of(padded, number))) == expected
  }

  for other in [Scheme { ..padded, kind: 2 }, Scheme { ..padded, groups: 1 }, plain_codes] {
    expect number_of(padded, as_marks(code_of(other, 5))) is none
  }
}
