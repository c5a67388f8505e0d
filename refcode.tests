// These were worked out by another program, which searched for the check symbols that give the row
// its three roots. If one changes, codes that have been printed no longer read.
test encode {
  0                          => "0040"
  31                         => "ZBDR"
  32                         => "0001-0MN8"
  1_234_567                  => "15NM-725D"
  20_270_106                 => "KAK0-TX6H"
  33_554_431                 => "ZZZZ-ZAK7"
  33_554_432                 => "0001-0000-0376"
  9_876_543_210_123          => "8ZE7-XK0M-BXHD"
  35_184_372_088_831         => "ZZZZ-ZZZZ-ZZ01"
  35_184_372_088_832         => "0001-0000-0000-00NJ"
  18_446_744_073_709_551_615 => "FZZZ-ZZZZ-ZZZZ-ZDNP"
}

test "a code reads back as its number" (number: u64) {
  expect read(encode(number)) == :valid(number)
}

test "case, spacing and look-alikes make no difference" (number: u64) {
  code = encode(number)
  for typed in [
    code.lower_ascii(),
    code.replace("-", ""),
    "  {code.replace("-", " - ")}\r\n",
    code.replace("0", "o").replace("1", "l").replace("V", "U"),
    code.replace("0", "O-").replace("1", " I"),
  ] {
    expect read(typed) == :valid(number)
  }
}

fn problem(typed: Str) -> Problem? {
  :rejected(rejection) = read(typed) else return none
  rejection.problem
}

test problem {
  "15N?-72?D"                => :too_many_unreadable
  "15N?-72D"                 => :wrong_length
  ""                         => :empty
  " - "                      => :empty
  "15NM-7#00"                => :stray_character
  "15NM-7"                   => :wrong_length
  "0000-0000-0000-0000-0000" => :wrong_length
  "0000-0000"                => :failed_check
  "ZZZZ-ZZZZ-ZZZZ-ZZZZ"      => :failed_check
}

// A generated u64 is seldom of a middling size, so this spreads numbers over every size of code.
data Sample { bits: u64, shift: u8 }

fn Sample.number(self) -> u64 { (@bits *% 0x9e37_79b9_7f4a_7c15) >> (@shift % 64) }

fn Sample.symbols(self) -> Text { encode(@number()).replace("-", "") }

fn replaced(text: Str, at: Int, by: Str) -> Text { "{text[..at]}{by}{text[at + 1..]}" }

test "one unreadable symbol is recovered, wherever it is" (sample: Sample) {
  symbols = sample.symbols()
  for at in 0..symbols.size {
    expect read(replaced(symbols, at, "?")) == :recovered(sample.number())
  }
}

test "a wrong symbol beside an unreadable one isn't recovered as some other number" {
  symbols = "15NM725D"
  for unreadable in 0..8 {
    for wrong in 0..8 {
      if wrong == unreadable { continue }
      expect problem(replaced(replaced(symbols, unreadable, "?"), wrong, "X")) == :failed_check
    }
  }
}
