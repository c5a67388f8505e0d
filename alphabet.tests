test "each symbol reads back, in either case" (symbol: Symbol) {
  expect mark_of(character_of(symbol)) == :symbol(symbol)
  expect mark_of(character_of(symbol).lower_ascii()) == :symbol(symbol)
}

test "look-alikes are folded together" {
  expect marks_of("Oo") == marks_of("00")
  expect marks_of("IiLl|") == marks_of("11111")
  expect marks_of("Uu") == marks_of("VV")
}

test "spacing takes up no place" {
  expect marks_of(" 1-\tZ\r\n") == [:symbol(1), :symbol(31)]
  expect marks_of("").is_empty()
}

test "any other character is stray" {
  expect marks_of(each("#", ".", "_", "*", "é", "\u{0}", "😀")) == [:stray]
}
