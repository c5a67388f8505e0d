// Which group a slip is shown in, however the code was spaced.
import refcode { Reading, Series }

const orders = Series(kind: 1, groups: 2, lowest: 1_000, highest: 2_000_000, label: "ORD")

// Expects the wrong length and one suggestion, which underlines what the text has in brackets.
fn guess_for(series: Series?, marked: Str) -> Text {
  typed = marked.replace("[", "").replace("]", "")
  :rejected(rejection) = read_by(series, typed) else panic("{typed} wasn't rejected")
  [only] = rejection.suggestions else panic("{typed} should have one suggestion")
  expect rejection.problem == :wrong_length
  expect "{typed[..only.start]}[{typed[only.start..only.end]}]{typed[only.end..]}" == marked
  "{only}"
}

// With no series, the text is read as a plain code.
fn read_by(series: Series?, typed: Str) -> Reading {
  if series is some(reader) { reader.read(typed) } else { refcode.read(typed) }
}

test "spaces inside a group don't move the blame to another" {
  expect guess_for(none, "5 7 M[] - 3 F Y K") == "57M3-3FYK (if character 4 is missing)"
  expect guess_for(none, "5 7 M 3 [3] - 3 F Y K") == "57M3-3FYK (if character 5 is extra)"
  expect guess_for(none, "57M 3-[]FYK") == "57M3-3FYK (if character 5 is missing)"
  expect guess_for(orders, "1 00[]-0Q SR") == "1000-0QSR (if character 4 is missing)"
}

test "nor do they in a series' padding, with either dash" {
  marked = "0 0 0 0 - 0 0[] Z - 8 2 H A".replace("-", each("-", "\u{2013}"))
  expect guess_for(Series(3, 3), marked) == "0000-000Z-82HA (if character 7 is missing)"
}

test "a dash in place of a symbol is blamed on its own group" {
  expect guess_for(orders, "ORD-1-00[]-0QSR") == "1000-0QSR (if character 4 is missing)"
  expect guess_for(orders, "ORD-1000--[]QSR") == "1000-0QSR (if character 5 is missing)"
}

test "a space between groups shows the group as a dash does" {
  expect guess_for(none, "57M[] 3FYK") == "57M3-3FYK (if character 4 is missing)"
}
