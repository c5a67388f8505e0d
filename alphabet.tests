test "each symbol reads back, in either case" (symbol: Symbol) {
  expect mark_of(character_of(symbol)) == :symbol(symbol)
  expect mark_of(character_of(symbol).lower_ascii()) == :symbol(symbol)
}

test "look-alikes are folded together" {
  expect marks_of("Oo") == marks_of("00")
  expect marks_of("IiLl|") == marks_of("11111")
  expect marks_of("Uu") == marks_of("VV")
}

test "spacing takes up no place" {
  expect marks_of(" 1-\tZ\r\n") == [:symbol(1), :symbol(31)]
  expect marks_of("").is_empty()
}

test "a gap is a dash if it has one anywhere in it" {
  expect gaps_of("") == [:nothing]
  expect gaps_of(" 1? - #\u{200b}Z\u{2013}") == [:space, :nothing, :dash, :space, :dash]
}

test "any other character is stray" {
  expect marks_of(each("#", ".", "_", "*", "é", "\u{0}", "😀")) == [:stray]
}

test "a document's spaces, dashes and invisible characters are spacing" {
  expect marks_of("\u{a0}\u{2009}\u{3000}").is_empty()
  expect marks_of("\u{2010}\u{2011}\u{2013}\u{2014}\u{2212}\u{30fc}\u{ff0d}").is_empty()
  expect marks_of("\u{ad}\u{200b}\u{200e}\u{feff}").is_empty()
}

test "full-width characters are read as ordinary ones" {
  expect marks_of("０９ＡＺａｚｏ？！～") == marks_of("09AZazo?!~")
}

test "Cyrillic and Greek twins are read as Latin letters, in either case" {
  cyrillic = "\u{410}\u{412}\u{421}\u{415}\u{41d}\u{406}\u{408}\u{41a}"
    + "\u{41c}\u{41e}\u{420}\u{405}\u{422}\u{425}\u{423}"
  greek = "\u{391}\u{392}\u{395}\u{397}\u{399}\u{39a}\u{39c}\u{39d}"
    + "\u{39f}\u{3a1}\u{3a4}\u{3a7}\u{3a5}\u{396}"
  expect marks_of(each(cyrillic, unicode.lower(cyrillic))) == marks_of("ABCEHIJKMOPSTXY")
  expect marks_of(each(greek, unicode.lower(greek))) == marks_of("ABEHIKMNOPTXYZ")
  expect marks_of("ЖΩ") == [:stray, :stray]
}

// The claims hold for the alphabet in any order, so this is what fixes each symbol's value.
test "every ASCII character is taken for the right thing" {
  spellings = "0Oo 1IiLl| 2 3 4 5 6 7 8 9 Aa Bb Cc Dd Ee Ff Gg Hh Jj Kk Mm Nn Pp Qq Rr Ss Tt UuVv Ww Xx Yy Zz".split(
    ' '
  ).list()
  for point in 0..128 {
    byte = u8(point)
    expected: Mark? = if spellings.find_where(spelling => spelling.bytes.has(byte))
        is some(symbol) {
      :symbol(Symbol(symbol))
    } else if " \t\n\u{b}\u{c}\r-".bytes.has(byte) {
      none
    } else if byte == '?' {
      :unreadable
    } else {
      :stray
    }

    expect mark_of(Char(byte)) == expected
  }
}

// Unicode 17's dashes beyond ASCII, and then its spaces and invisible characters. They're written
// out so that they don't come from the tables that the code reads.
fn is_listed_dash(point: Int) -> Bool {
  match point {
    // Dash_Punctuation
    0x58a | 0x5be | 0x1400 | 0x1806 | 0x2010..=0x2015 | 0x2e17 | 0x2e1a | 0x2e3a | 0x2e3b => true
    0x2e40 | 0x2e5d | 0x301c | 0x3030 | 0x30a0 | 0xfe31 | 0xfe32 | 0xfe58 | 0xfe63 | 0xff0d => true
    0x10d6e | 0x10ead => true

    // The minus sign, and the long vowel mark on a Japanese keyboard's dash key
    0x2212 | 0x30fc => true
    else => false
  }
}

fn is_listed_space(point: Int) -> Bool {
  match point {
    // White_Space
    0x85 | 0xa0 | 0x1680 | 0x2000..=0x200a | 0x2028 | 0x2029 | 0x202f | 0x205f | 0x3000 => true

    // Default_Ignorable_Code_Point
    0xad | 0x34f | 0x61c | 0x115f | 0x1160 | 0x17b4 | 0x17b5 | 0x180b..=0x180f => true
    0x200b..=0x200f | 0x202a..=0x202e | 0x2060..=0x206f | 0x3164 | 0xfe00..=0xfe0f | 0xfeff => true
    0xffa0 | 0xfff0..=0xfff8 | 0x1bca0..=0x1bca3 | 0x1d173..=0x1d17a | 0xe0000..=0xe0fff => true
    else => false
  }
}

// Each row has the Cyrillic capital and small letter, then the Greek ones, and then any rarer forms
// that have one of those capitals, such as the micro sign.
fn listed_twin(point: Int) -> Char? {
  match point {
    0x410 | 0x430 | 0x391 | 0x3b1 => 'A'
    0x412 | 0x432 | 0x392 | 0x3b2 | 0x3d0 | 0x1c80 => 'B'
    0x421 | 0x441 | 0x1c83 => 'C'
    0x415 | 0x435 | 0x395 | 0x3b5 | 0x3f5 => 'E'
    0x41d | 0x43d | 0x397 | 0x3b7 => 'H'
    0x406 | 0x456 | 0x399 | 0x3b9 | 0x345 | 0x1fbe => 'I'
    0x408 | 0x458 => 'J'
    0x41a | 0x43a | 0x39a | 0x3ba | 0x3f0 => 'K'
    0x41c | 0x43c | 0x39c | 0x3bc | 0xb5 => 'M'
    0x39d | 0x3bd => 'N'
    0x41e | 0x43e | 0x39f | 0x3bf | 0x1c82 => 'O'
    0x420 | 0x440 | 0x3a1 | 0x3c1 | 0x3f1 => 'P'
    0x405 | 0x455 => 'S'
    0x422 | 0x442 | 0x3a4 | 0x3c4 | 0x1c84 | 0x1c85 => 'T'
    0x425 | 0x445 | 0x3a7 | 0x3c7 => 'X'
    0x423 | 0x443 | 0x3a5 | 0x3c5 => 'Y'
    0x396 | 0x3b6 => 'Z'
    else => none
  }
}

test "every character beyond ASCII is stray, unless it's listed here" {
  var mistaken = List<Text>()
  for point in 0x80..=0x10ffff {
    typed = Char.of(u32(point)) else continue
    expected: Mark? = if is_listed_dash(point) or is_listed_space(point) {
      none
    } else if point is 0xff01..=0xff5e {
      mark_of(Char(u8(point - 0xfee0)))
    } else if listed_twin(point) is some(latin) {
      mark_of(latin)
    } else {
      :stray
    }

    if mark_of(typed) != expected
        or (expected is none and is_dash(typed) != is_listed_dash(point)) {
      mistaken.push("U+{point.hex(4)}")
    }
  }

  expect mistaken == []
}
