# refcode
A Stet package that turns a number into a short code for people to read aloud and type, such as `15NM-725D`. Reading forgives case, spacing and look-alike characters, catches typing mistakes, and says where they probably are.

Add it to a program with `stet add PATH/TO/refcode me/refcode`.

```stet
import me/refcode

fn main() {
  Console.print(refcode.encode(1_234_567))

  for typed in ["l5nm 725d", "15NM-7?5D", "15NM-752D"] {
    match refcode.read(typed) {
      :valid(number) => Console.print("order {number}")
      // A `?` in the wrong place can give another number, so have a person confirm this one.
      :recovered(number) => Console.print("Is your code {refcode.encode(number)}?")
      :rejected(rejection) => {
        Console.print("Sorry, {rejection.problem}.")

        // A suggestion is a guess. Have a person confirm it before you use its number.
        for suggestion in rejection.suggestions { Console.print("Did you mean {suggestion}?") }
      }
    }
  }
}
```
```
15NM-725D
order 1234567
Is your code 15NM-725D?
Sorry, the code has a mistake in it.
Did you mean 15NM-725D (if characters 6 and 7 are swapped)?
```
demo/main.stet is a longer example, which answers any codes that you give it as arguments.

Those are *plain* codes. If you have more than one sort of number, or a lost group has to be caught, use a [series](#series).

## Plain writing and reading
`encode(number)` returns the code for any u64. `read(typed)` returns one of these:

| Answer | Meaning |
|-|-|
| `:valid(number)` | The text is that number's code. |
| `:recovered(number)` | The text is that number's code, with `?` in place of one symbol. It's your choice whether to have it confirmed. |
| `:rejected(rejection)` | It's neither. `rejection.problem` says why, and `rejection.suggestions` lists every code that's one mistake away, if there are any. |

A suggestion has a `code`, its `number`, and the `mistake`, which is `:wrong`, `:swapped`, `:missing` or `:extra`. Its `position` counts typed characters from 0, leaving out spacing, and `typed[start..end]` is the part to underline. A missing symbol leads to more than one suggestion about once in 250 times with two groups, and once in 100 with four. The other suggestions may point to any group, and the first isn't always the likeliest.

In a run of equal symbols, a missing or extra one could be anywhere. If there's a dash between each group and the next, it's shown in the group that's too short or too long, on the last of the run there. That holds however the groups are spaced inside, and if a dash was typed in place of a symbol. Any dash that reading skips will do. There's one exception, for [labels](#labels).

Spaces show the group too, if they're only between groups. One rule covers all this, and makes a guess where the spacing can't show the group: blame the last place of the first group that spacing ends one character early, for a missing symbol, or one late, for an extra one. A space doesn't end a group whose dash is in the right place. If there's no such group, or the run doesn't include that place, blame the last of the run.

## Series
A series has its own codes. They're all one length, and another kind's code, or a number outside its range, is refused.

```stet
import me/refcode { Series }

const orders = Series(kind: 1, groups: 2, lowest: 1_000, highest: 2_000_000, label: "ORD")
const invoices = Series(kind: 2, groups: 2, label: "INV")

fn main() {
  // A code is written without its label, so print that yourself.
  Console.print("order ORD-{orders.encode(1_234_567)}, invoice INV-{invoices.encode(1_234_567)}")

  for typed in ["ord l5nm 7335", "15?M-7335", "15NM-709X", "1X14-146E", "15NM", "ORD-15MM-7335"] {
    match orders.read(typed) {
      :valid(number) => Console.print("order {number}")
      :recovered(number) => Console.print("Is your code {orders.encode(number)}?")
      :rejected(rejection) if rejection.problem == :other_kind(invoices.kind) =>
        Console.print("That's an invoice.")
      :rejected(rejection) => {
        Console.print("Sorry, {rejection.problem}.")
        for suggestion in rejection.suggestions { Console.print("Did you mean {suggestion}?") }
      }
    }
  }
}
```
```
order ORD-15NM-7335, invoice INV-15NM-709X
order 1234567
Is your code 15NM-7335?
That's an invoice.
Sorry, no such code is in use.
Sorry, the code has too few or too many characters.
Sorry, the code has a mistake in it.
Did you mean 15NM-7335 (if character 3 is wrong)?
```
`Series(kind, groups, lowest, highest, label)` takes a kind from 1 to 31, a length of one to four groups, a range that includes both its ends, and a [label](#labels) if you want one. The range starts at 0, and goes as far as the length holds, unless you say otherwise. Anything else fails with a `SeriesError` that says why. Plain codes count as kind 0.

`series.encode(number)` fails with `OutOfRange` if the number is outside the range. A code depends only on the kind, the length and the number, so you can widen the range later. You can't change the kind or the length, so leave room to grow.

`series.read(typed)` gives the same three answers as `read`, by the same rules, but only the series' own codes are ever valid, recovered or suggested. It has two more problems, for a text that's exactly such a code, or has one `?` in place of a symbol. Neither has suggestions, and plain reading never gives them.

| Problem | Message | The text is |
|-|-|-|
| `:other_kind(kind)` | the code is for something else | a code of this length and that kind, whatever its range |
| `:not_in_use` | no such code is in use | a code of this kind and length, outside the range |

### Labels
A label is two or three letters from A to Z, in either case, which people may type once in front of a code. `series.label` gives it back. It's no part of the code, so written and suggested codes don't have it, and you can add one without changing any code.

Reading forgives a label what it forgives a code: case, look-alikes, and any spacing or none. What follows is read as it would be alone, unless it's [two or more characters short](#what-can-still-get-through-a-series). So the `:` in `INV: 15NM-709X` is an extra character. A suggestion's `position` counts from the start of the code, and `typed[start..end]` is still a part of the whole text. A misspelled label, another series' label, or a label after the code is just more characters.

A code can itself begin like the label, as `1NVA-…` does with `INV`, and it still reads without one. If a text could be a slip in either, it gets the suggestions for both: `PO 1RY-2ATK` is `15RY-2ATK` with a symbol missing, or `P01R-Y2TK` with an extra one.

If a text is one slip from the same code both with and without a label, the mistake that's named is a guess. With the label `OO`, `00000-50P9` is said to have a zero missing, though it may have an extra one. If such a text has spacing inside a group, its group is a guess too.

A label is *set off* if it's typed in one piece, with spacing straight after it. A rejected text then has the problem of what follows the label, even if the whole text could be another kind's code, one that isn't in use, or one slip from a code. So `INV-4G97-?` has too few or too many characters. A label with nothing after it is always `:empty`, however it's spaced. Either may still have suggestions for the whole text. NOTES.md says which problem the other texts are given.

## The codes
A code is the number in base 32, then three check symbols, in groups of four. A plain code takes as few groups as will hold it, and a series pads the number with zeros to its own length. The alphabet is Crockford's, `0123456789ABCDEFGHJKMNPQRSTVWXYZ`, and the check is a Reed-Solomon code over GF(32).

| Groups | Hold numbers below | A plain code |
|-|-|-|
| 1 | 32 | `ZBDR` |
| 2 | 33,554,432 | `15NM-725D` |
| 3 | 35,184,372,088,832 | `8ZE7-XK0M-BXHD` |
| 4 | 2^64 | `FZZZ-ZZZZ-ZZZZ-ZDNP` |

Reading takes `O` for `0`, `I`, `L` and `|` for `1`, and `U` for `V`. It also reads full-width characters, and these twins of Latin letters, in either case: Cyrillic `АВСЕНІЈКМОРЅТХУ` and Greek `ΑΒΕΗΙΚΜΝΟΡΤΧΥΖ`. It skips Unicode's spaces, dash punctuation and invisible characters, and `−` and `ー`.

A code guards against accidents only. It doesn't hide its number, and anyone can make a valid one, so don't use it as a password or a voucher.

### The check symbols, exactly
This can never change. A symbol's value is its place in the alphabet, from 0 to 31, and all the arithmetic is in GF(32): adding is exclusive or, and multiplying treats a value's five bits as a polynomial, modulo z^5 + z^2 + 1.

1. List the number's digits, with any padding, and then three zeros.
2. Add the count of that list (4, 8, 12 or 16) to its third item.
3. Take the list as a polynomial, highest power first, and divide it by x^3 + 14x^2 + 29x + 10. The remainder is ax^2 + bx + c.
4. For kind k, the check symbols are **a + k, b + 6k and c + 8k**.

For 1,234,567 in two groups, a, b and c are 2, 5 and 13, so the plain code ends in `25D`. Kind 1 adds 1, 6 and 8, which gives `335`, and kind 2 adds 2, 12 and 16, which gives `09X`. Two codes of one length differ in at least four places if they're of one kind, and in at least three if they aren't.

## Worse damage
A code with more than three wrong places, or a plain code with a group lost or added, can read as another number.

- **Random symbols seldom get through.** If three or more places are filled at random, the text is valid at most once in 32,768 times. If it has a `?` and two or more random places, it's recovered at most once in 1,024 times.
- **Two slips can be enough.** Leaving out a symbol and adding one elsewhere moves all those between them. So does a `?` in the wrong place. `15N2-TAMY` is valid as another number if it's typed as `5N2T-7AMY`, and is recovered as that number from `5N2T-?AMY`. Where a wrong number is costly, have a recovered one confirmed.
- **The odds for random symbols don't apply to a lost, repeated or misplaced group.** Whether that gets through plain reading depends on the number, and the unlucky numbers come in runs. Each of 4096 to 4127 (`0040-0ECW` to `0040-Z554`) reads as a valid 0 once its last group is lost. That's 32 of the first 10,000 numbers, and 1,024 of them get through if the fourth symbol is also a `?`. Longer codes have longer runs: the 33,554,432 numbers that start at 2^32 all read as 0 if only the first group is typed.

If a lost or added group has to be caught, use a series, which never accepts one of its own codes with a group lost or added.

### What can still get through a series
The odds for random symbols are no worse in a series, and two slips or a misplaced group can still give another of its numbers. The rest of what can get through is shown here with the example's orders and invoices.

- **A longer code of another series that lost a group,** or a shorter one that gained a group. Kind 3 with three groups writes 1,294,537,428,128 as `15NM-7335-0RQ3`, and its first two groups are a valid order. Longer plain codes can do the same. To rule that out, give all your series one length and issue no plain codes.
- **A series' code that lost a group, if it's read as a plain code.** Invoice 4,096 is `0040-0C0C`, and `0040` is a plain 0.
- **Another kind's code with three wrong places,** counting a `?` as one. Invoice `15NM-709X` is a valid order if it's typed as `15NM-7335`. In the same way, three wrong places can make an order look like an invoice, so `:other_kind` is a hint.
- **A suggestion for another kind's mistyped code.** Invoice `15NR-HE61` without its `H` gets the suggestion of order `15NR-E651`.
- **A label in front of a code that lost as many symbols as the label has letters.** That's a code's length, so it may be one. Invoice `16SR-C15A`, cut short as `INV-16SR-C`, is the valid invoice `1NV1-6SRC`. The reverse can happen too, if a code begins like the label and that many characters are typed after it.
- **A three-letter label and a code with one `?` for a whole group** can be recovered as another number, about once in 1,000 times. Invoice `3SME-FPK6`, typed as `INV-3SME-?`, is recovered as `1NV3-SMEJ`.
- **A three-letter label and a code that lost its last group** can get an unrelated suggestion. Invoice `XM6G-GJ56`, typed as `INV-XM6G`, gets the suggestion `1NVX-BM6G`.
- **A code of another series with the same kind and length,** where their ranges overlap, and a number that's in the range but that you haven't issued.

## What's proved
Every call finishes, and never panics. That and the rules below are proved in proved.stet and refcode.stet. A text is *accepted* if it's valid or recovered. The proofs cover what each ASCII character is read as, but for other characters that step is only tested.

**Plain codes and series.** These hold for every number, and for every text that doesn't begin like its series' label.
- A code is groups of four of the alphabet's characters, with dashes between them. It has its series' length, or the table's if it's plain.
- A code reads back as its number, in either case, with any spacing and dashes, and with look-alikes. Nothing else is valid.
- A code with a `?` in place of one symbol is recovered exactly. Nothing else is recovered.
- A code with one wrong, missing or extra character, or two different neighbors swapped, is rejected, and the right code is among the suggestions. For a wrong character it's the only one, and points to that character.
- A code with up to three characters wrong or marked `?` is never accepted as another number of its series, or as another plain number if it's plain.
- Of all the ways to fill three places with symbols, at most one is valid. If one of the three is a `?`, at most one is recovered. That gives the odds for random symbols.
- A text is only accepted as a number whose code has as many symbols as the text.
- A text with a stray character is rejected. One with two `?` is rejected with no suggestions.
- The `problem` is the first that applies of `:empty`, `:stray_character`, `:wrong_length`, `:too_many_unreadable`, `:other_kind`, `:not_in_use` and `:failed_check`.
- Every suggestion reads as valid, and making its mistake at its position gives what was typed. Suggestions go from left to right, and no code comes twice.
- In a text with no spacing, a mistake that could be in several places is blamed on the last.
- With a dash between each group and the next, the right code's suggestion blames a missing or extra character on its own group, and on the last of a run there. That holds with any spaces or invisible characters, and with a dash in place of the missing symbol. Other spacing is only tested.
- `typed[start..end]` can always be sliced. Apart from spacing, it holds just the blamed characters, or is empty where a missing one belongs.

**Series.** These hold with or without a label.
- A series can be defined only if its kind, length, range and label are allowed, and always if they are. It writes every number in its range, and no other.
- All the series of one kind and length that hold a number write the same code for it, and read that code as that number.
- A series never accepts or suggests a number outside its range.
- A series never accepts one of its codes with a group lost or added. It only accepts a text that's a code's length, or that's its label and then a code's length.
- A code with up to two characters wrong or marked `?` is never accepted as another kind, plain included.
- A code of the series' length, with at most one `?`, gets `:other_kind` and its own kind if it's of another kind. If it's of this kind but outside the range, it gets `:not_in_use`. Neither has suggestions, and plain reading never gives them. That leaves out a code that begins like the label and is spaced so as to set it off.

**Labels.** A text *begins like the label* if its first characters read as the label's letters, as both `INV-15NM-709X` and `1NV1-6SRC` do with `INV`.
- With its label in front, a code reads as its number, in either case, with any spacing and dashes, and with look-alikes.
- A label changes no code that a series writes.
- What follows the label is valid, recovered or rejected as it would be alone, with the same problem, and loses none of its suggested codes. That can fail if it's two or more characters shorter than a code.
- If the label is set off, a rejection has the problem that what follows has in a series with no label, however short that is.
- A label with nothing but spacing after it is rejected as `:empty`, however it's spaced.
- A text with no label in front is valid, recovered or rejected as it would be in a series with no label, and loses none of its suggested codes. That can fail if it begins like the label and is two or more characters longer than a code.
- In those two cases a text [can be accepted as another number](#what-can-still-get-through-a-series), but only if all of it, or all that follows the label, is a code with at most one `?`.
- A suggestion has the mistake and position that it has in what follows the label, or in a series with no label, so the dashes still show its group. That leaves out a code that's one slip away both with and without the label.
- Every suggestion is a code with no label, and reads as valid. Making its mistake at its position gives the whole text, or what follows the label, and `typed[start..end]` is that place in the whole text. Suggestions are in the order of their positions, and no code comes twice.

## What's only tested
- What each character beyond ASCII is taken for, and which of them are dashes. Every one is compared with a list in alphabet.tests.
- That the alphabet's order and the check's constants, including what each kind adds, are the ones that codes have been printed with. The laws above would hold for others too.
- The messages for problems, suggestions and refusals, and which reason a refused series is given.
- Which place is blamed in a text that has spacing, but not a dash between each group and the next, and which side of a dash a missing symbol is shown on.
- For a text that begins like the label, that a wrong character gets only one suggestion, and which place is blamed if it's one slip from the same code both with and without the label.
- Which problem is given for a damaged code that itself begins like the label, or for a label and a code that lost two or more characters, if the label isn't set off.
- That an underline has no spacing at its ends.
- That a swap gets only one suggestion, and that a row of one symbol, or a code with a group of zeros added, isn't a code.
- The examples of worse damage and of what gets through a series, and the figures for lost groups.
- That the two programs above print what's shown.

How often a missing symbol gets several suggestions was measured once, for plain codes, and has no test.
