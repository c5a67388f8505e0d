// Which series can be defined, and why the others are refused.
import refcode { Series, SeriesError }

fn defined(kind: Int, groups: Int, lowest: u64, highest: u64?) -> Text {
  series = Series(kind, groups, lowest, highest) catch reason { return "{reason}" }
  "{series.lowest} to {series.highest}"
}

test defined {
  1, 1, 0, none       => "0 to 31"
  1, 2, 0, none       => "0 to 33554431"
  1, 3, 0, none       => "0 to 35184372088831"
  31, 4, 0, none      => "0 to 18446744073709551615"
  1, 1, 7, 7          => "7 to 7"
  1, 1, 31, none      => "31 to 31"
  1, 2, 0, 33_554_431 => "0 to 33554431"
  0, 2, 0, none       => "a series' kind must be from 1 to 31"
  32, 2, 0, none      => "a series' kind must be from 1 to 31"
  1, 0, 0, none       => "a series' length must be from 1 to 4 groups"
  1, 5, 0, none       => "a series' length must be from 1 to 4 groups"
  1, 2, 10, 9         => "the lowest number is above the highest"
  1, 1, 32, none      => "the lowest number is above the highest"
  1, 1, 0, 32         => "the highest number doesn't fit in the series' length"
  1, 2, 0, 33_554_432 => "the highest number doesn't fit in the series' length"
  1, 3, 0, 1 << 45    => "the highest number doesn't fit in the series' length"
}

test "a series with several faults is refused for the first, however far out it is" {
  far = each(-1, 257, Int.min_value(), Int.max_value())
  expect Series(far, far, 40, 32) fails :invalid_kind
  expect Series(1, far, 40, 32) fails :invalid_length
  expect Series(1, 1, 40, 32) fails :highest_too_large
}

test "a label is two or three letters, and is kept as it was given" {
  label = each("AZ", "az", "INV", "iOu")
  expect Series(2, 2, label: label).label == label
  expect Series(2, 2).label is none
}

test "a label that isn't two or three letters from A to Z is refused" {
  expect Series(2, 2, label: each("", "A", "BILL")) fails :invalid_label
  expect Series(2, 2, label: each("P-O", "PO ", "P?", "ÉT", "É")) fails :invalid_label

  // These have the characters on either side of A to Z, and of a to z.
  expect Series(2, 2, label: each("@A", "Z[", "`a", "z\{")) fails :invalid_label

  // Reading would take these for letters.
  expect Series(2, 2, label: each("P0", "P1", "P|", "РО", "ＰＯ")) fails :invalid_label
  expect "{SeriesError.invalid_label}" == "a series' label must be two or three letters from A to Z"
}

test "the label is the last reason to refuse a series" {
  expect Series(0, 2, label: "A") fails :invalid_kind
  expect Series(1, 5, label: "A") fails :invalid_length
  expect Series(1, 1, 0, 32, "A") fails :highest_too_large
  expect Series(1, 1, 9, 8, "A") fails :lowest_above_highest
}
