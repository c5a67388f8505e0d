// Labels, as a program that imports the package sees them.
import refcode { Series, SeriesError }

const orders = Series(kind: 1, groups: 2, lowest: 1_000, highest: 2_000_000, label: "ORD")
const invoices = Series(kind: 2, groups: 2, label: "INV")
const purchases = Series(kind: 4, groups: 2, label: "po")

test "a label is two or three letters, and is kept as it was given" {
  label = each("AZ", "az", "INV", "iOu")
  expect Series(2, 2, label: label).label == label
  expect Series(2, 2).label is none
}

test "any other label is refused" {
  // The last row has the neighbors of A to Z, and what reading would take for letters.
  label = each(
    "A",
    "BILL",
    "P1",
    "P-O",
    "ÉT",
    "",
    "É",
    "PO ",
    "P?",
    "@A",
    "Z[",
    "`a",
    "z\{",
    "P0",
    "P|",
    "РО",
    "ＰＯ",
  )
  expect Series(2, 2, label: label) fails :invalid_label
  expect "{SeriesError.invalid_label}" == "a series' label must be two or three letters from A to Z"
}

test "the label is the last reason to refuse a series" {
  expect Series(0, 2, label: "A") fails :invalid_kind
  expect Series(1, 5, label: "A") fails :invalid_length
  expect Series(1, 1, 0, 32, "A") fails :highest_too_large
  expect Series(1, 1, 9, 8, "A") fails :lowest_above_highest
}

test "a series writes its codes without its label" {
  expect orders.encode(1_234_567) == "15NM-7335"
  expect invoices.encode(1_234_567) == "15NM-709X"
  expect purchases.encode(1_234_567) == "15NM-76X8"
}
