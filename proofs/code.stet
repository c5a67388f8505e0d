// Why a code gives its number back, and why no two codes are alike.
part of code

spec fn base_32(digits: [Symbol]) -> Int {
  claim result >= 0

  last = digits.last() else return 0
  base_32(digits[..digits.size - 1]) * 32 + last
}

spec fn are_symbols(marks: [Mark]) -> Bool {
  every mark in marks { mark is :symbol(_) }
}

spec fn symbols_in(marks: [Mark]) -> List<Symbol> {
  marks.map(mark => if mark is :symbol(symbol) { symbol } else { Symbol(0) })
}

proof fn digits_add_up(number: u64, digits: [Symbol], done: Int) {
  require 0 <= done <= digits.size <= 13
  require every at, digit in digits { digit == (number >> (5 * (digits.size - 1 - at))) & 31 }

  claim if number < 1 << (5 * digits.size) {
    base_32(digits[..done]) == Int(number) >> (5 * (digits.size - done))
  }

  if done > 0 { digits_add_up(number, digits, done - 1) }
}

// Two codes of one size that agree everywhere but at three places are the same number's. The places
// needn't be different, or in order.
pub proof fn codes_are_far_apart(scheme: Scheme, a: u64, b: u64, i: Int, j: Int, k: Int) {
  require scheme.holds(a), scheme.holds(b), code_of(scheme, a).size == code_of(scheme, b).size
  require every at in 0..code_of(scheme, a).size {
    at == i or at == j or at == k or code_of(scheme, a)[at] == code_of(scheme, b)[at]
  }

  claim a == b

  // Spread the places out, into three different ones that are in order and inside the code.
  size = code_of(scheme, a).size
  low = min(i, min(j, k)).clamp(0, size - 1)
  high = max(i, max(j, k)).clamp(0, size - 1)
  middle = max(min(i, j), min(max(i, j), k)).clamp(0, size - 1)
  if low < middle < high {
    check.three_places_follow_from_the_rest(
      code_of(scheme, a),
      code_of(scheme, b),
      scheme.kind,
      low,
      middle,
      high,
    )
  } else if high - low >= 2 {
    check.three_places_follow_from_the_rest(
      code_of(scheme, a),
      code_of(scheme, b),
      scheme.kind,
      low,
      low + 1,
      high,
    )
  } else {
    first = min(low, size - 3)
    check.three_places_follow_from_the_rest(
      code_of(scheme, a),
      code_of(scheme, b),
      scheme.kind,
      first,
      first + 1,
      first + 2,
    )
  }
}

// Two codes of one size that agree everywhere but at two places are of one kind. The places needn't
// be different, or in order.
pub proof fn kinds_are_far_apart(one: Scheme, a: u64, other: Scheme, b: u64, i: Int, j: Int) {
  require code_of(one, a).size == code_of(other, b).size
  require every at in 0..code_of(one, a).size {
    at == i or at == j or code_of(one, a)[at] == code_of(other, b)[at]
  }

  claim one.kind == other.kind

  // Spread the places out, into two different ones that are in order and inside the code.
  size = code_of(one, a).size
  low = min(i, j).clamp(0, size - 2)
  high = max(i, j).clamp(low + 1, size - 1)
  check.two_places_never_change_the_kind(
    code_of(one, a),
    code_of(other, b),
    one.kind,
    other.kind,
    low,
    high,
  )
}
