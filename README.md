# refcode
This Stet package turns a number into a short code for people to read aloud and type, such as `15NM-7335`. Reading a code back forgives case, spacing and look-alike characters, catches typing mistakes, and says where they probably are. Add it to a program with `stet add PATH/TO/refcode me/refcode`.

**Most programs should use a series,** with one for each sort of number, such as orders and invoices. A series' codes are all one length, and it refuses another kind's code, a number outside its range, and one of its codes that lost a group. [Plain codes](#plain-codes) need no setup and are as short as they can be, but one that loses a group can read as another number. Choose before you print any, since neither reads the other's codes.

A code guards against accidents only. It doesn't hide its number, and anyone can make a valid one, so don't use it as a password or a voucher.

## Writing and reading a code
```stet
import me/refcode { Series }

const orders = Series(kind: 1, groups: 2, lowest: 1_000, highest: 2_000_000, label: "ORD")
const invoices = Series(kind: 2, groups: 2, label: "INV")

fn main() {
  // A code is written without its label, so print that yourself.
  Console.print("order ORD-{orders.encode(1_234_567)}, invoice INV-{invoices.encode(1_234_567)}")

  for typed in ["ord l5nm 7335", "15?M-7335", "ORD-15MM-7335", "15NM-709X"] {
    match orders.read(typed) {
      :valid(number) => Console.print("That's order {number}.")
      // A `?` in the wrong place can give another number, so have a person confirm this one.
      :recovered(number) => Console.print("Is your code {orders.encode(number)}?")
      :rejected(rejection) => {
        Console.print("Sorry, {rejection.problem}.")

        // A suggestion is a guess. Have a person confirm it before you use its number.
        for suggestion in rejection.suggestions { Console.print("Did you mean {suggestion}?") }
      }
    }
  }
}
```
```
order ORD-15NM-7335, invoice INV-15NM-709X
That's order 1234567.
Is your code 15NM-7335?
Sorry, the code has a mistake in it.
Did you mean 15NM-7335 (if character 3 is wrong)?
Sorry, the code is for something else.
```
A series has a kind from 1 to 31 and a length of one to four groups. Its range includes both ends, and runs from 0 to [the most that the length holds](#the-codes) unless you say otherwise. It can also have a [label](#labels) of two or three letters from A to Z, in either case, which people may type in front of a code. Anything else fails with a `SeriesError` that says why.

`series.encode(number)` returns the code, or fails with `OutOfRange`. A code depends only on the kind, the length and the number, so you can widen the range or add a label later. You can't change the kind or the length, so leave room to grow.

`series.read(typed)` gives one of three answers. The text is `:valid` if it's a number's code, and `:recovered` if it's that code with `?` in place of one unreadable symbol. Otherwise it's `:rejected`, with the first of these problems that applies.

| Problem | Message |
|-|-|
| `:empty` | no code was entered |
| `:stray_character` | the code has a character that codes don't use |
| `:wrong_length` | the code has too few or too many characters |
| `:too_many_unreadable` | only one unreadable character can be recovered |
| `:other_kind(kind)` | the code is for something else |
| `:not_in_use` | no such code is in use |
| `:failed_check` | the code has a mistake in it |

Only a series gives `:other_kind`, for another kind's code of its length, or `:not_in_use`, for a code of its own kind that's outside its range. Either code may have one `?`, and neither gets suggestions.

A rejection also suggests every code that's one mistake away, from left to right. A suggestion has a `code`, its `number`, and the `mistake`, which is `:wrong`, `:swapped`, `:missing` or `:extra`. Its `position` counts from 0, leaving out spacing and any label, and `typed[start..end]` is the part to underline.

### Plain codes
`refcode.encode` writes any u64, and `refcode.read` gives the same three answers. Plain codes count as kind 0.

```stet
import me/refcode

fn main() {
  Console.print(refcode.encode(1_234_567))
  if refcode.read("l5nm 725d") is :valid(number) { Console.print("That's number {number}.") }
}
```
```
15NM-725D
That's number 1234567.
```
demo/main.stet is a longer example, which answers any plain codes that you give it as arguments.

## The codes
A code is the number in base 32, then three check symbols, in groups of four. A series pads the number with zeros to its own length, and a plain code takes as few groups as will hold it. The alphabet is Crockford's, `0123456789ABCDEFGHJKMNPQRSTVWXYZ`, and the check is a Reed-Solomon code over GF(32).

| Groups | Hold numbers below | A plain code |
|-|-|-|
| 1 | 32 | `ZBDR` |
| 2 | 33,554,432 | `15NM-725D` |
| 3 | 35,184,372,088,832 | `8ZE7-XK0M-BXHD` |
| 4 | 2^64 | `FZZZ-ZZZZ-ZZZZ-ZDNP` |

Reading takes `O` for `0`, `I`, `L` and `|` for `1`, and `U` for `V`. It also reads full-width characters, and these twins of Latin letters, in either case: Cyrillic `АВСЕНІЈКМОРЅТХУ` and Greek `ΑΒΕΗΙΚΜΝΟΡΤΧΥΖ`. It skips Unicode's spaces, dash punctuation and invisible characters, and `−` and `ー`.

### The check symbols, exactly
This can never change. A symbol's value is its place in the alphabet, from 0 to 31, and all the arithmetic is in GF(32): adding is exclusive or, and multiplying treats a value's five bits as a polynomial, modulo z^5 + z^2 + 1.

1. List the number's digits, with any padding, and then three zeros.
2. Add the count of that list (4, 8, 12 or 16) to its third item.
3. Take the list as a polynomial, highest power first, and divide it by x^3 + 14x^2 + 29x + 10. The remainder is ax^2 + bx + c.
4. For kind k, the check symbols are **a + k, b + 6k and c + 8k**.

For 1,234,567 in two groups, a, b and c are 2, 5 and 13, so the plain code ends in `25D`. Kind 1 adds 1, 6 and 8, which gives `335`, and kind 2 adds 2, 12 and 16, which gives `09X`. Two codes of one length differ in at least four places if they're of one kind, and in at least three if they aren't.

## Which place is blamed
In a run of equal symbols, a missing or extra one could be anywhere. If there's a dash between each group and the next, it's blamed on the group that's too short or too long, at the last of the run there. That holds for any kind of dash, however the groups are spaced inside, and if a dash was typed in place of a symbol, apart from the last of the [limits](#limits). Spaces show the group too, if they're only between groups.

With other spacing, the place is a guess. It's the last place of the first group that spacing ends one character early, for a missing symbol, or one late, for an extra one. A space doesn't end a group whose dash is in the right place. If there's no such group, or the run doesn't include that place, it's the last of the run.

A missing symbol gets more than one suggestion about once in 250 times with two groups, and once in 100 with four. The others may point to any group, and the first isn't always the likeliest.

## Labels
A label is no part of the code, so written and suggested codes don't have it. `series.label` gives it back as you wrote it. Reading forgives a label its case, look-alikes and spacing, and takes it once. A misspelled label, another series' label, a label after the code, or the `:` in `INV: 15NM-709X` is just more characters.

A code can itself *begin like the label*, as `1NVA-B8WC` does with `INV`. So such a text is read both whole and after the label. It's accepted if either reading is, and otherwise gets the suggestions of both. With the label `PO`, `PO 1RY-2ATK` is `15RY-2ATK` with a symbol missing, or `P01R-Y2TK` with an extra one.

A label is *set off* if it's typed in one piece, with spacing straight after it. A rejected text then has the problem of what follows the label, whatever the whole text could be, and a label alone is always `:empty`. Either may still get suggestions for the whole text. NOTES.md says which problem the other texts are given.

## Limits
**Worse damage can give another number,** in a series or not.
- If three or more places are filled at random, the text is valid at most once in 32,768 times. With a `?` and two or more random places, it's recovered at most once in 1,024 times. It takes more than three wrong places to reach another number of the same kind.
- Leaving out a symbol and adding one elsewhere moves all those between them, and so does a `?` in the wrong place. Plain `15N2-TAMY` is valid as another number if it's typed as `5N2T-7AMY`, and is recovered as that number from `5N2T-?AMY`.
- The odds for random symbols don't apply to a misplaced group, or to a lost or repeated one in a plain code, where the unlucky numbers come in runs. Each of 4096 to 4127 reads as a valid 0 once its last group is lost. That's 32 of the first 10,000 numbers, or 1,024 if the fourth symbol is also a `?`. The 33,554,432 numbers that start at 2^32 all read as 0 if only the first group is typed.

**A series can be fooled by other codes.** These examples use the orders and invoices above.
- Another series' code, or a plain one, can be valid once it has lost or gained a group. Kind 3's `15NM-7335-0RQ3` begins with a valid order. The reverse happens too: invoice `0040-0C0C` begins with a plain 0. To rule both out, give all your series one length and use no plain codes.
- Three wrong places, counting a `?` as one, can turn one kind into another, as with invoice `15NM-709X` and order `15NM-7335`. So `:other_kind` is a hint.
- Another kind's mistyped code can get a suggestion. Invoice `15NR-HE61` without its `H` gets order `15NR-E651`.
- A series accepts the codes of another with the same kind and length, where their ranges overlap, and any number in its range that you haven't issued.

**A label can be taken for part of a code.**
- A label can make up for as many lost symbols as it has letters. Invoice `16SR-C15A`, cut short as `INV-16SR-C`, is the valid invoice `1NV1-6SRC`. The reverse can happen if that many characters are typed after a code that begins like the label: `1NVA-B8WC 15A` is the valid invoice `AB8W-C15A`.
- A three-letter label and a code with one `?` for a whole group are recovered as another number about once in 1,000 times. Invoice `3SME-FPK6`, typed as `INV-3SME-?`, is recovered as `1NV3-SMEJ`.
- A three-letter label and a code that lost its last group can get an unrelated suggestion. Invoice `XM6G-GJ56`, typed as `INV-XM6G`, gets `1NVX-BM6G`.
- If a text is one slip from the same code both with and without a label, the mistake that's named is a guess, and so is the group if there's spacing inside one. With the label `OO`, `00000-50P9` is said to have a zero missing, though it may have an extra one.

## What's proved
Every call finishes, and never panics. The rules below are proved too, by the laws in proved.stet and the claims beside the code. *Accepted* means valid or recovered. The first six are for texts that don't begin like their series' label, and the last two say how far they carry over to those that do.

- A code has the length and the alphabet given above, and reads back as its number in any case or spacing, and with look-alikes. Nothing else is valid.
- A code with `?` in place of one symbol is recovered exactly, and nothing else is recovered. A text with two `?` is rejected with no suggestions.
- A code with one wrong, missing or extra character, or two different neighbors swapped, is rejected, and the right code is among the suggestions. For a wrong character it's the only one.
- Three wrong places never give another number of the same series, or another plain number from a plain code. Random symbols get through no more often than the odds above.
- A rejection has the first problem that applies. Its suggestions are valid codes, in order and with no repeats, and each names and underlines a mistake that would give what was typed.
- With a dash between each group and the next, the right code's suggestion blames a missing or extra character on its own group. With no spacing, it blames the last of the run.
- A series can be defined just when its kind, length, range and label are allowed. It writes every number in its range, and never writes, accepts or suggests another. It never accepts one of its codes that lost or gained a group.
- Every series of one kind and length that holds a number writes and reads the same code for it. A code with up to two wrong places is never accepted as another kind, plain included.
- What follows a label is accepted or rejected as it would be in a series with no label, with the same problem and at least the same suggested codes, unless it's two or more characters short. If the label is set off or alone, a rejection has that problem however short the rest is.
- A text that begins like the label is accepted or rejected as it would be in a series with no label, with at least the same suggested codes, unless it's two or more characters too long. Its suggestions are still valid and rightly underlined, and keep their blame unless both readings suggest the same code.

## What's only tested
- The proofs cover what each ASCII character is read as. Every other character is compared with a list in alphabet.tests.
- The proofs would hold for another order of the alphabet, or for other constants in the check, so tests pin down the ones that codes are printed with.
- Tests check which place is blamed with other spacing, which side of a dash a missing symbol is shown on, and that an underline has no spacing at its ends.
- For a text that begins like the label, tests check the rest of which problem it's given, which place is blamed if both readings suggest the same code, and that a wrong character gets only one suggestion.
- Tests check that a swap gets only one suggestion, and that neither a row of one symbol, such as `0000-0000`, nor a code with a group of zeros added is a code.
- Tests check the wording of the messages, which reason a refused series is given, the examples and other figures under Limits, and that the two programs above print what's shown.

How often a missing symbol gets several suggestions was measured once, for plain codes, and has no test.
