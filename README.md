# refcode
A Stet package that turns a number into a short code for people to read aloud and type, such as `15NM-725D`. Reading forgives case, spacing and look-alike characters, catches typing mistakes, and says where they probably are.

Add it to a program with `stet add PATH/TO/refcode me/refcode`.

```stet
import me/refcode

fn main() {
  Console.print(refcode.encode(1_234_567))

  for typed in ["l5nm 725d", "15NM-7?5D", "15NM-752D"] {
    match refcode.read(typed) {
      :valid(number) => Console.print("order {number}")
      // A `?` in the wrong place can give another number, so have a person confirm this one.
      :recovered(number) => Console.print("Is your code {refcode.encode(number)}?")
      :rejected(rejection) => {
        Console.print("Sorry, {rejection.problem}.")

        // A suggestion is a guess. Have a person confirm it before you use its number.
        for suggestion in rejection.suggestions { Console.print("Did you mean {suggestion}?") }
      }
    }
  }
}
```
```
15NM-725D
order 1234567
Is your code 15NM-725D?
Sorry, the code has a mistake in it.
Did you mean 15NM-725D (if characters 6 and 7 are swapped)?
```
demo/main.stet is a longer example, which answers any codes that you give it as arguments.

## The two calls
`encode(number)` returns the code for any u64. `read(typed)` returns one of these:

| Answer | Meaning |
|-|-|
| `:valid(number)` | The text is that number's code. |
| `:recovered(number)` | The text is that number's code, with `?` in place of one symbol. It's your choice whether to have it confirmed. |
| `:rejected(rejection)` | It's neither. `rejection.problem` says why, and `rejection.suggestions` lists every code that's one mistake away, if there are any. |

A suggestion has a `code`, its `number`, and the `mistake`, which is `:wrong`, `:swapped`, `:missing` or `:extra`. Its `position` counts typed characters from 0, leaving out spacing, and `typed[start..end]` is the part to underline. If the dashes were typed, a missing or extra character is shown in the group that's too short or too long. A missing symbol leads to more than one suggestion about once in 250 times with two groups, and once in 100 with four. The other suggestions may point to any group, and the first isn't always the likeliest.

## The codes
A code is the number in base 32, then three check symbols, in as few groups of four as will hold them. The alphabet is Crockford's, `0123456789ABCDEFGHJKMNPQRSTVWXYZ`, and the check is a Reed-Solomon code over GF(32), which check.stet defines.

| Numbers below | Example |
|-|-|
| 32 | `ZBDR` |
| 33,554,432 | `15NM-725D` |
| 35,184,372,088,832 | `8ZE7-XK0M-BXHD` |
| 2^64 | `FZZZ-ZZZZ-ZZZZ-ZDNP` |

Reading takes `O` for `0`, `I`, `L` and `|` for `1`, and `U` for `V`. It also reads full-width characters, and these twins of Latin letters, in either case: Cyrillic `АВСЕНІЈКМОРЅТХУ` and Greek `ΑΒΕΗΙΚΜΝΟΡΤΧΥΖ`. It skips Unicode's spaces, dash punctuation and invisible characters, and `−` and `ー`.

A code guards against accidents only. It doesn't hide its number, and anyone can make a valid one, so don't use it as a password or a voucher.

## Worse damage
A code with more than three wrong places, or with a group lost or added, can read as another number.

- **Random symbols seldom get through.** If three or more places are filled at random, the text is valid at most once in 32,768 times. If it has a `?` and two or more random places, it's recovered at most once in 1,024 times.
- **Two slips can be enough.** Leaving out a symbol and adding one elsewhere moves all those between them. So does a `?` in the wrong place. `15N2-TAMY` is valid as another number if it's typed as `5N2T-7AMY`, and is recovered as that number from `5N2T-?AMY`. Where a wrong number is costly, have a recovered one confirmed.
- **The odds for random symbols don't apply to a lost, repeated or misplaced group.** Whether that gets through depends on the number, and the unlucky numbers come in runs. Each of 4096 to 4127 (`0040-0ECW` to `0040-Z554`) reads as a valid 0 once its last group is lost. That's 32 of the first 10,000 numbers, and 1,024 of them get through if the fourth symbol is also a `?`. Longer codes have longer runs: the 33,554,432 numbers that start at 2^32 all read as 0 if only the first group is typed.

A code that has lost or gained a group can only read as a number from another row of the table above. So if you issue numbers from just one row, such as 32 to 33,554,431, and refuse any number outside it, that mistake never gets through.

## What's proved
These hold for every number and every text (proved.stet, and the claims on `encode` and `read`).
- A code is groups of four of the alphabet's characters, with dashes between them, and is as long as the table says.
- A code reads back as its number, in either case, with any ASCII spacing and dashes, and with ASCII look-alikes. A text is valid only if its symbols are exactly a code's.
- One wrong, missing or extra character, or a swap of two different neighbors, is rejected, and the right code is among the suggestions. For a wrong character it's the only one, and points to that character. (A `?` in place of a symbol is recovered instead.)
- A code with anything at all in up to three of its places is never valid, or recovered, as another number.
- Every suggestion reads as valid, and its mistake at its position turns its code into what was typed.
- Suggestions go from left to right, no code comes twice, and a mistake that could be in several places is blamed on the one that the spacing points to, or else the last. With no spacing, it's always the last.
- `typed[start..end]` can always be sliced. Apart from spacing, it holds just the blamed characters, or is empty where a missing one belongs.
- A code with one symbol marked as unreadable is recovered exactly, and nothing else is recovered. A text with a stray character is rejected, and one with two `?` is rejected with no suggestions.
- The `problem` is the first that applies of `:empty`, `:stray_character`, `:wrong_length`, `:too_many_unreadable` and `:failed_check`.
- At most one way to fill any three places with symbols is valid, and at most one way to fill two beside a `?` is recovered, which gives the odds for random symbols. A text is only taken for a number whose code has as many symbols.
- Both calls always finish, and never panic.

The proofs cover what each ASCII character is taken for. For any other, they begin once it has been taken for a symbol, a `?`, spacing or a stray.

## What's only tested
- What each character beyond ASCII is taken for. Every one is compared with a list in alphabet.tests.
- That the alphabet's order and the check's constants are the ones that codes have been printed with. The laws above would hold for others too.
- The messages for problems and suggestions.
- That a missing or extra character is shown in the right group. That covers which place the spacing points to, and which side of a dash a missing symbol is shown on.
- That an underline has no spacing at its ends.
- That a swap gets only one suggestion, and that a row of one symbol, or a code with a group of zeros added, isn't a code.
- The examples of worse damage, and the figures for lost groups.

How often a missing symbol gets several suggestions was measured once, and has no test.
