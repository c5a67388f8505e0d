// Why two rows that pass the check for one kind differ in at least four places.
//
// The division is linear, so the difference between two rows' remainders is the remainder of the
// differences between their symbols. That difference starts at zero and has to end at zero, and no
// three changes that are within one code's length of each other can cancel out.
part of check

const zero = Remainder { high: 0, middle: 0, low: 0 }

// The remainder after a row of symbols.
spec fn divided(start: Remainder, row: [Symbol]) -> Remainder {
  last = row.last() else return start
  divided(start, row[..row.size - 1]).after(last)
}

// What's left after a row that passes. Its check symbols cancel all but the kind's tag.
spec fn residue(kind: Kind) -> Remainder {
  opaque
  tag_of(kind).after(0).after(0).after(0)
}

proof fn own_coefficients_cancel(left: Remainder, tag: Remainder) {
  spec checks = difference(left, tag)

  claim left.after(checks.high).after(checks.middle).after(checks.low)
    == tag.after(0).after(0).after(0) by bits
}

proof fn checks_leave_the_tag(digits: [Symbol], checks: [Symbol], kind: Kind) {
  require digits.size + 3 < 32

  spec start = seed(digits.size + 3)
  spec left = divided(start, digits)
  spec sum = difference(left, tag_of(kind))

  require checks == [sum.high, sum.middle, sum.low]

  claim passes(digits + checks, kind)

  own_coefficients_cancel(left, tag_of(kind))

  // Each check symbol cancels the top coefficient, and moves the others up.
  prove divided(start, digits + [sum.high]) == left.after(sum.high)
  prove divided(start, digits + [sum.high, sum.middle]) == left.after(sum.high).after(sum.middle)
}

spec fn difference(a: Remainder, b: Remainder) -> Remainder {
  Remainder { high: add(a.high, b.high), middle: add(a.middle, b.middle), low: add(a.low, b.low) }
}

proof fn step_is_linear(a: Remainder, b: Remainder, x: Symbol, y: Symbol) {
  claim difference(a.after(x), b.after(y)) == difference(a, b).after(add(x, y)) by bits
}

// The remainder after some zeros, which is how a difference moves on while two rows agree.
spec fn idled(start: Remainder, count: Int) -> Remainder {
  if count <= 0 { start } else { idled(start, count - 1).after(0) }
}

proof fn a_zero_keeps_a_difference(start: Remainder) {
  claim (start.after(0) == zero) == (start == zero) by bits
}

proof fn idling_keeps_a_difference(start: Remainder, count: Int) {
  claim (idled(start, count) == zero) == (start == zero)

  if count > 0 {
    idling_keeps_a_difference(start, count - 1)
    a_zero_keeps_a_difference(idled(start, count - 1))
  }
}

// What's left of x^(3 + age), for an age up to 14. A proof by bits can read a table, but not a
// recursion.
spec fn power(age: Int) -> Remainder {
  match age {
    0 => Remainder { high: 14, middle: 29, low: 10 }
    1 => Remainder { high: 3, middle: 29, low: 3 }
    2 => Remainder { high: 15, middle: 1, low: 30 }
    3 => Remainder { high: 17, middle: 20, low: 9 }
    4 => Remainder { high: 1, middle: 23, low: 27 }
    5 => Remainder { high: 25, middle: 6, low: 10 }
    6 => Remainder { high: 12, middle: 7, low: 1 }
    7 => Remainder { high: 5, middle: 9, low: 23 }
    8 => Remainder { high: 26, middle: 17, low: 7 }
    9 => Remainder { high: 9, middle: 8, low: 31 }
    10 => Remainder { high: 25, middle: 17, low: 16 }
    11 => Remainder { high: 27, middle: 29, low: 1 }
    12 => Remainder { high: 11, middle: 19, low: 21 }
    13 => Remainder { high: 30, middle: 4, low: 4 }
    else => Remainder { high: 1, middle: 16, low: 18 }
  }
}

// The difference that one change has left, some symbols later.
spec fn trail(change: Symbol, age: Int) -> Remainder {
  opaque
  unit = power(age)
  Remainder {
    high: multiply(change, unit.high),
    middle: multiply(change, unit.middle),
    low: multiply(change, unit.low),
  }
}

proof fn trail_starts(change: Symbol) { claim zero.after(change) == trail(change, 0) by bits }

proof fn trail_ages(change: Symbol, age: Int) {
  require 0 <= age < 14

  claim trail(change, age).after(0) == trail(change, age + 1) by bits
}

proof fn one_change(x: Symbol, wait: Int) {
  require 0 <= wait <= 14

  claim idled(zero.after(x), wait) == trail(x, wait)

  // The change starts a trail, and each zero ages it.
  trail_starts(x)
  if wait > 0 {
    one_change(x, wait - 1)
    trail_ages(x, wait - 1)
  }
}

proof fn change_adds(start: Remainder, y: Symbol) {
  claim start.after(y) == difference(start.after(0), zero.after(y)) by bits
}

proof fn two_changes(x: Symbol, y: Symbol, age: Int, wait: Int) {
  require 0 <= age, 0 <= wait, age + wait <= 13

  claim idled(trail(x, age).after(y), wait) == difference(trail(x, age + 1 + wait), trail(y, wait))

  trail_ages(x, age + wait)
  if wait == 0 {
    change_adds(trail(x, age), y)
    trail_starts(y)
  } else {
    two_changes(x, y, age, wait - 1)

    // Both trails age side by side.
    trail_ages(y, wait - 1)
    step_is_linear(trail(x, age + wait), trail(y, wait - 1), 0, 0)
  }
}

// The ratio of a trail's two lower coefficients, which is different at each age.
const slopes: [Symbol; 15] = [13, 11, 20, 26, 17, 28, 7, 8, 18, 6, 10, 29, 23, 1, 5]

proof fn trail_shows_its_age(change: Symbol, age: Int) {
  require 0 <= age <= 14

  claim trail(change, age).middle == multiply(trail(change, age).low, slopes[age]) by bits
  claim (trail(change, age).low == 0) == (change == 0) by bits
  claim if change == 0 { trail(change, age) == zero } by bits
}

proof fn factors_cancel(factor: Symbol, a: Symbol, b: Symbol) {
  claim if multiply(factor, a) == multiply(factor, b) { factor == 0 or a == b } by bits
}

proof fn last_change_mends_only_the_top(a: Remainder, b: Remainder, z: Symbol) {
  claim if difference(a, b).after(z) == zero {
    a.middle == b.middle and a.low == b.low and z == add(a.high, b.high)
  } by bits
}

proof fn two_trails_outlast_a_change(x: Symbol, y: Symbol, z: Symbol, older: Int, newer: Int) {
  require 0 <= newer < older <= 14
  require difference(trail(x, older), trail(y, newer)).after(z) == zero

  claim x == 0 and y == 0 and z == 0

  last_change_mends_only_the_top(trail(x, older), trail(y, newer), z)
  trail_shows_its_age(x, older)
  trail_shows_its_age(y, newer)

  // Trails of different ages can only agree in both lower coefficients by being zero.
  prove slopes[older] != slopes[newer]
  factors_cancel(trail(x, older).low, slopes[older], slopes[newer])
}

proof fn three_changes_never_cancel(x: Symbol, y: Symbol, z: Symbol, first: Int, second: Int) {
  require 0 <= first, 0 <= second, first + second <= 13
  require idled(idled(zero.after(x), first).after(y), second).after(z) == zero

  claim x == 0 and y == 0 and z == 0

  one_change(x, first)
  two_changes(x, y, first, second)
  two_trails_outlast_a_change(x, y, z, first + 1 + second, second)
}

spec fn difference_at(a: [Symbol], b: [Symbol], at: Int) -> Remainder {
  require a.size == b.size, a.size < 32, 0 <= at <= a.size

  difference(divided(seed(a.size), a[..at]), divided(seed(a.size), b[..at]))
}

proof fn difference_steps(a: [Symbol], b: [Symbol], at: Int) {
  require a.size == b.size, a.size < 32, 0 <= at < a.size

  claim difference_at(a, b, at + 1) == difference_at(a, b, at).after(add(a[at], b[at]))

  step_is_linear(divided(seed(a.size), a[..at]), divided(seed(a.size), b[..at]), a[at], b[at])
}

proof fn difference_idles(a: [Symbol], b: [Symbol], from: Int, to: Int) {
  require a.size == b.size, a.size < 32, 0 <= from <= to <= a.size
  require every at in from..to { a[at] == b[at] }

  claim difference_at(a, b, to) == idled(difference_at(a, b, from), to - from)

  if from < to {
    difference_idles(a, b, from, to - 1)
    difference_steps(a, b, to - 1)
  }
}

// Two rows that pass, and agree everywhere but at three places, agree there too.
pub proof fn three_places_follow_from_the_rest(
  a: [Symbol],
  b: [Symbol],
  kind: Kind,
  i: Int,
  j: Int,
  k: Int,
) {
  require a.size == b.size, 0 <= i < j < k < a.size <= 16, passes(a, kind), passes(b, kind)
  require every at in 0..a.size { at == i or at == j or at == k or a[at] == b[at] }

  claim a == b

  // Follow the difference along the rows. It steps at each of the three places, and idles between
  // them.
  prove difference_at(a, b, 0) == zero

  difference_idles(a, b, 0, i)
  idling_keeps_a_difference(zero, i)
  difference_steps(a, b, i)  // The first change
  difference_idles(a, b, i + 1, j)
  difference_steps(a, b, j)  // The second
  difference_idles(a, b, j + 1, k)
  difference_steps(a, b, k)
  difference_idles(a, b, k + 1, a.size)

  // Both rows leave the same residue, so the difference ends at zero, and was already zero after
  // the third place.
  prove difference_at(a, b, a.size) == zero
  idling_keeps_a_difference(difference_at(a, b, k + 1), a.size - (k + 1))
  three_changes_never_cancel(
    add(a[i], b[i]),
    add(a[j], b[j]),
    add(a[k], b[k]),
    j - (i + 1),
    k - (j + 1),
  )
}

// Why rows of different kinds differ in at least three places.
//
// The difference between two such rows has to end as a tag. Zeros never turn another difference
// into a tag, and nor do two changes that are within one code's length of each other.

spec fn is_tag(left: Remainder) -> Bool { left == tag_of(left.high) }

proof fn tags_are_linear(a: Kind, b: Kind) {
  claim difference(tag_of(a), tag_of(b)) == tag_of(add(a, b)) by bits
}

proof fn residues_are_a_tag_apart(a: Kind, b: Kind) {
  claim is_tag(difference(residue(a), residue(b)))
  claim if residue(a) == residue(b) { a == b }

  tags_are_linear(a, b)
  step_is_linear(tag_of(a), tag_of(b), 0, 0)
  step_is_linear(tag_of(a).after(0), tag_of(b).after(0), 0, 0)
  step_is_linear(tag_of(a).after(0).after(0), tag_of(b).after(0).after(0), 0, 0)
  prove difference(residue(a), residue(b)) == idled(tag_of(add(a, b)), 3)
  idling_keeps_a_tag(tag_of(add(a, b)), 3)
  idling_keeps_a_difference(tag_of(add(a, b)), 3)
}

proof fn a_zero_keeps_a_tag(start: Remainder) {
  claim is_tag(start.after(0)) == is_tag(start) by bits
}

proof fn idling_keeps_a_tag(start: Remainder, count: Int) {
  claim is_tag(idled(start, count)) == is_tag(start)

  if count > 0 {
    idling_keeps_a_tag(start, count - 1)
    a_zero_keeps_a_tag(idled(start, count - 1))
  }
}

// The slope that a difference needs for a change to make it a tag. No trail has it.
const slope_before_a_tag: Symbol = 27

proof fn a_tag_needs_one_slope(left: Remainder, y: Symbol) {
  claim if is_tag(left.after(y)) { left.middle == multiply(left.low, slope_before_a_tag) } by bits
  claim if is_tag(zero.after(y)) { y == 0 } by bits
}

proof fn two_changes_never_make_a_tag(x: Symbol, y: Symbol, wait: Int) {
  require 0 <= wait <= 14, is_tag(idled(zero.after(x), wait).after(y))

  claim x == 0 and y == 0

  one_change(x, wait)
  trail_shows_its_age(x, wait)
  a_tag_needs_one_slope(trail(x, wait), y)

  // The first change's trail can only have two slopes by being zero.
  prove slopes[wait] != slope_before_a_tag
  factors_cancel(trail(x, wait).low, slopes[wait], slope_before_a_tag)
}

// Two rows that pass, and agree everywhere but at two places, are of one kind.
pub proof fn two_places_never_change_the_kind(
  a: [Symbol],
  b: [Symbol],
  a_kind: Kind,
  b_kind: Kind,
  i: Int,
  j: Int,
) {
  require a.size == b.size, 0 <= i < j < a.size <= 16, passes(a, a_kind), passes(b, b_kind)
  require every at in 0..a.size { at == i or at == j or a[at] == b[at] }

  claim a_kind == b_kind

  // Follow the difference along the rows. It steps at both places, and idles between them.
  prove difference_at(a, b, 0) == zero

  difference_idles(a, b, 0, i)
  idling_keeps_a_difference(zero, i)
  difference_steps(a, b, i)
  difference_idles(a, b, i + 1, j)
  difference_steps(a, b, j)
  difference_idles(a, b, j + 1, a.size)

  // The difference ends as a tag, so it was one after the second place, and neither place has
  // changed.
  prove difference_at(a, b, a.size) == difference(residue(a_kind), residue(b_kind))
  residues_are_a_tag_apart(a_kind, b_kind)
  idling_keeps_a_tag(difference_at(a, b, j + 1), a.size - (j + 1))
  two_changes_never_make_a_tag(add(a[i], b[i]), add(a[j], b[j]), j - (i + 1))

  // So the rows are the same, and leave a residue that only one kind has.
  prove a[i] == b[i] and a[j] == b[j]
}
