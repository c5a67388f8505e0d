// Which problem a rejected text is given. label.tests has the texts that begin like a label.
import refcode { Problem, Series }
import ./helpers {
  invoices, just, orders, plain, rejection_of, replaced, unlabeled_invoices, unlabeled_orders,
}

fn problem(typed: Str) -> Problem { rejection_of(plain, typed).problem }

test problem {
  "15N?-72?D"                => :too_many_unreadable
  "15N?-72D"                 => :wrong_length
  ""                         => :empty
  " - "                      => :empty
  "15NM-7#00"                => :stray_character
  "15NM-7"                   => :wrong_length
  "0000-0000-0000-0000-0000" => :wrong_length
  "0000-0000"                => :failed_check
  "ZZZZ-ZZZZ-ZZZZ-ZZZZ"      => :failed_check
}

test "when several problems apply, the first is given" {
  expect problem(each("15#", "1??#", "??#", "15NM-725D#", "0000-0000-0000-0000-0000#"))
    == :stray_character
  expect problem(each("?", "1??", "15NM-725D??", "????-????-????-????-????")) == :wrong_length
  expect problem(each("1???-725D", "????", "????-????-????-????")) == :too_many_unreadable
}

fn message(typed: Str) -> Text { "{problem(typed)}" }

test message {
  ""          => "no code was entered"
  "15NM-7#5D" => "the code has a character that codes don't use"
  "15NM-72"   => "the code has too few or too many characters"
  "15N?-72?D" => "only one unreadable character can be recovered"
  "15NM-752D" => "the code has a mistake in it"
}

test "a wrong symbol beside an unreadable one isn't recovered as some other number" {
  symbols = "15NM725D"
  for unreadable in 0..8 {
    for wrong in 0..8 {
      if wrong == unreadable { continue }
      expect problem(replaced(replaced(symbols, unreadable, "?"), wrong, "X")) == :failed_check
    }
  }
}

test "a code that lost or gained a group is the wrong length" {
  expect unlabeled_invoices.read(each("0040", "0040X", "0C0C", "0000-0040-0C0C", "0040-0C0C-0000"))
    == just(:wrong_length)
  expect refcode.read("0040") == :valid(0)
}

test "plain reading takes a series' code for a mistake" {
  expect refcode.read(each("15NM-7335", "15NM-709X", "15?M-709X")) == just(:failed_check)
}

test "a code of another kind is for something else, and the caller is told which" {
  expect unlabeled_orders.read(each("15NM-709X", "15?M-709X")) == just(:other_kind(2))
  expect unlabeled_orders.read(each("15NM-725D", "15?M-725D")) == just(:other_kind(0))
  expect "{Problem.other_kind(2)}" == "the code is for something else"

  // That comes first, even if the number is outside the range too.
  expect unlabeled_orders.read(each("0000-562W", "0000-562?")) == just(:other_kind(2))
}

test "a code outside the range isn't in use" {
  expect unlabeled_orders.read(each("1X14-146E", "1?14-146E", "000Z-7XYM", "000Z-?XYM"))
    == just(:not_in_use)
  expect "{Problem.not_in_use}" == "no such code is in use"
}

test "a series that has a label gives the same problems when the label isn't typed" {
  expect orders.read("15NM-709X") == just(:other_kind(invoices.kind))
  expect orders.read("1X14-146E") == just(:not_in_use)
  expect orders.read("15NM") == just(:wrong_length)
}

test "a series names an empty text, a stray, a wrong length or two ? before a kind or a range" {
  expect unlabeled_orders.read("") == just(:empty)
  expect unlabeled_orders.read(each("15#M-709X", "1#14-146E")) == just(:stray_character)
  expect unlabeled_orders.read(each("0128", "0040", "0000-0000-0FGN")) == just(:wrong_length)
  expect unlabeled_orders.read(each("15??-709X", "1??4-146E")) == just(:too_many_unreadable)
}

test "a text that no kind would write just has a mistake in it" {
  // This is 5, padded, with plain check symbols.
  expect unlabeled_invoices.read(each("0000-54EC", "0000-54E?")) == just(:failed_check)

  // This has kind 31's check symbols, but is 2^64.
  expect Series(each(1, 31), 4).read(each("G000-0000-0000-0QDS", "?000-0000-0000-0QDS"))
    == just(:failed_check)
  expect Series(31, 4).read("0000-0000-0000-0000") == just(:failed_check)
}
