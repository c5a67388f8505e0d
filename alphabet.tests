test "each symbol reads back, in either case" (symbol: Symbol) {
  expect mark_of(character_of(symbol)) == :symbol(symbol)
  expect mark_of(character_of(symbol).lower_ascii()) == :symbol(symbol)
}

test "look-alikes are folded together" {
  expect marks_of("Oo") == marks_of("00")
  expect marks_of("IiLl|") == marks_of("11111")
  expect marks_of("Uu") == marks_of("VV")
}

test "spacing takes up no place" {
  expect marks_of(" 1-\tZ\r\n") == [:symbol(1), :symbol(31)]
  expect marks_of("").is_empty()
}

test "any other character is stray" {
  expect marks_of(each("#", ".", "_", "*", "é", "\u{0}", "😀")) == [:stray]
}

test "a document's spaces, dashes and invisible characters are spacing" {
  expect marks_of("\u{a0}\u{2009}\u{3000}").is_empty()
  expect marks_of("\u{2010}\u{2011}\u{2013}\u{2014}\u{2212}\u{30fc}\u{ff0d}").is_empty()
  expect marks_of("\u{ad}\u{200b}\u{200e}\u{feff}").is_empty()
}

test "full-width characters are read as ordinary ones" {
  expect marks_of("０９ＡＺａｚｏ？！～") == marks_of("09AZazo?!~")
}

test "Cyrillic and Greek twins are read as Latin letters, in either case" {
  cyrillic = "\u{410}\u{412}\u{421}\u{415}\u{41d}\u{406}\u{408}\u{41a}"
    + "\u{41c}\u{41e}\u{420}\u{405}\u{422}\u{425}\u{423}"
  greek = "\u{391}\u{392}\u{395}\u{397}\u{399}\u{39a}\u{39c}\u{39d}"
    + "\u{39f}\u{3a1}\u{3a4}\u{3a7}\u{3a5}\u{396}"
  expect marks_of(each(cyrillic, unicode.lower(cyrillic))) == marks_of("ABCEHIJKMOPSTXY")
  expect marks_of(each(greek, unicode.lower(greek))) == marks_of("ABEHIKMNOPTXYZ")
  expect marks_of("ЖΩ") == [:stray, :stray]
}

// The laws in proved.stet are about marks, so they take this table on trust.
test "every ASCII character is taken for the right thing" {
  spellings = "0Oo 1IiLl| 2 3 4 5 6 7 8 9 Aa Bb Cc Dd Ee Ff Gg Hh Jj Kk Mm Nn Pp Qq Rr Ss Tt UuVv Ww Xx Yy Zz".split(
    ' '
  ).list()
  for point in 0..128 {
    byte = u8(point)
    expected: Mark? = if spellings.find_where(spelling => spelling.bytes.has(byte))
        is some(symbol) {
      :symbol(Symbol(symbol))
    } else if " \t\n\u{b}\u{c}\r-".bytes.has(byte) {
      none
    } else if byte == '?' {
      :unreadable
    } else {
      :stray
    }

    expect mark_of(Char(byte)) == expected
  }
}
