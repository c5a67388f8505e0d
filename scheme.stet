// Which numbers have codes, and those codes' kind and size. Plain codes are one scheme, and each
// series is another, so they're all written, read and repaired in the same way.
import ./check { Kind }

// A code is always whole groups, so its size alone shows that a symbol is missing or extra.
pub const group_size = 4
pub const max_size = 4 * group_size

pub type Groups = Int where 1 <= it <= 4

// Only plain codes have no count of groups. Each of them takes as few as it can.
pub data Scheme { kind: Kind, groups: Groups?, lowest: u64, highest: u64 }
  where (kind == 0) == (groups is none) and highest <= largest_in(groups else 4)

pub const plain_codes = Scheme { kind: 0, groups: none, lowest: 0, highest: largest_in(4) }

// The scheme that has all of a kind's codes of some length. For kind 0 that's the plain codes,
// which are never padded.
pub fn widest(kind: Kind, groups: Groups) -> Scheme {
  if kind == 0 {
    plain_codes
  } else {
    Scheme { kind, groups, lowest: 0, highest: largest_in(groups) }
  }
}

// The largest number that has room in some groups, beside its check symbols.
pub fn largest_in(groups: Groups) -> u64 {
  match groups {
    1 => (1 << 5) - 1
    2 => (1 << 25) - 1
    3 => (1 << 45) - 1
    else => u64.max_value()
  }
}

pub fn Scheme.holds(self, number: u64) -> Bool { @lowest <= number <= @highest }

// How many symbols a number's code has.
pub fn Scheme.size_for(self, number: u64) -> Int {
  (@groups else fewest_groups(number)) * group_size
}

pub fn Scheme.allows_size(self, size: Int) -> Bool {
  if @groups is some(groups) { size == groups * group_size } else { is_code_size(size) }
}

pub fn is_code_size(size: Int) -> Bool { 0 < size <= max_size and size % group_size == 0 }

fn fewest_groups(number: u64) -> Groups {
  if number <= largest_in(1) {
    1
  } else if number <= largest_in(2) {
    2
  } else if number <= largest_in(3) {
    3
  } else {
    4
  }
}
