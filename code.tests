test "a code takes as few groups as it can" {
  for (number, size) in [
    (u64(0), 4),
    (31, 4),
    (32, 8),
    (33_554_431, 8),
    (33_554_432, 12),
    (35_184_372_088_831, 12),
    (35_184_372_088_832, 16),
    (0xffff_ffff_ffff_ffff, 16),
  ] {
    expect code_of(number).size == size
    expect number_of(as_marks(code_of(number))) == number
  }
}

test "a code begins with the number in base 32" {
  expect code_of(7 * 1024 + 31 * 32 + 2)[..5] == [0, 0, 7, 31, 2]
}

fn with_checks(digits: [Symbol]) -> List<Mark> { as_marks(digits + check_symbols(digits, 0)) }

test "the right check symbols don't make a code of a padded or oversized number" {
  expect number_of(with_checks([0, 0, 0, 1, 0])) == 32
  expect number_of(with_checks([0, 0, 0, 0, 1])) is none
  expect number_of(with_checks([1, 0])) is none
  expect number_of(with_checks([15, 0, 0, 0, 0, 0, 0, 0, 0, 0, 0, 0, 0])) == 15 << 60
  expect number_of(with_checks([16, 0, 0, 0, 0, 0, 0, 0, 0, 0, 0, 0, 0])) is none
}

test "a placeholder made of one symbol isn't a code" {
  for size in 0..=20 {
    for symbol in 0..32 {
      expect number_of(List.filled(size, Mark.symbol(Symbol(symbol)))) is none
    }
  }
}

test "a code followed by a group of zeros isn't a code" (number: u64) {
  expect number_of(as_marks(code_of(number) + [0, 0, 0, 0])) is none
}
