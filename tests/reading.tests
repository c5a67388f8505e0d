// Which texts are valid or recovered, however they're typed.
import refcode { Series, encode, read }
import ./helpers {
  Sample, alphabet, just, plain, replaced, symbols_of, unlabeled_invoices, unlabeled_orders,
}

test "a code reads back as its number" (number: u64) {
  expect read(encode(number)) == :valid(number)
}

test "case, spacing and look-alikes make no difference" (number: u64) {
  code = encode(number)
  for typed in [
    code.lower_ascii(),
    code.replace("-", ""),
    "  {code.replace("-", " - ")}\r\n",
    code.replace("0", "o").replace("1", "l").replace("V", "U"),
    code.replace("0", "O-").replace("1", " I"),
  ] {
    expect read(typed) == :valid(number)
  }
}

test "one unreadable symbol is recovered, wherever it is" (sample: Sample) {
  symbols = symbols_of(plain, sample.number())
  for at in 0..symbols.size {
    expect read(replaced(symbols, at, "?")) == :recovered(sample.number())
  }
}

test "a very long text is rejected, but any amount of spacing is forgiven" {
  expect read("15NM-725D".repeat(2_000)) == just(:wrong_length)
  expect read("15NM{" ".repeat(20_000)}725D") == :valid(1_234_567)
}

test "a series reads its own codes, however they're typed" {
  series = each(unlabeled_orders, unlabeled_invoices)
  code = series.encode(1_234_567)
  for typed in [code, code.lower_ascii().replace("1", "l").replace("-", " ")] {
    expect series.read(typed) == :valid(1_234_567)
  }
}

test "a series reads padded codes, and those at the ends of its range" {
  expect unlabeled_invoices.read("0000-562W") == :valid(5)
  expect unlabeled_invoices.read("0040-0C0C") == :valid(4_096)
  expect unlabeled_orders.read("000Z-8DMX") == :valid(1_000)
  expect unlabeled_orders.read("1X14-0AV4") == :valid(2_000_000)
  expect Series(7, 1, 7, 7).read("78FE") == :valid(7)
  expect Series(31, 4).read("0000-0000-0000-0PNE") == :valid(0)
  expect Series(31, 4).read("FZZZ-ZZZZ-ZZZZ-ZJXN") == :valid(u64.max_value())
}

test "a placeholder made of one symbol isn't a code of any kind" {
  for kind in 1..=31 {
    for groups in 1..=4 {
      for symbol in alphabet.chars {
        expect Series(kind, groups).read("{symbol}".repeat(4 * groups)) is :rejected(_)
      }
    }
  }
}
