# Notes

## Open questions about the spec
None.

## Rules that must always hold
Rules 1 to 8 hold for plain codes, and within each series, whether or not I type its label.

1. The code that I was given reads back as my number, in any case or spacing, and with look-alikes.
2. If I get one symbol wrong, or swap two different neighbors, I'm told.
3. If I leave out a symbol or add one, I'm told.
4. Nothing is accepted as valid unless I typed that number's code. No correction is made for me.
5. Every suggestion is a real code, and after one slip my own code is among them.
6. If I mark one symbol as unreadable, I get exactly my code back.
7. A code that's been printed keeps its meaning: the alphabet, the check and how it depends on the kind never change.
8. If I type the dashes and slip in one group, the suggestion of my own code points to that group, however I space the groups inside, and even if my slip was a dash in place of a symbol. The only exception is a text with spacing inside a group that's one slip from my code both with and without a label.
9. A code of one kind is never valid or recovered as another kind, plain included, even with anything at all in up to two of its places.
10. A series never accepts or suggests a number outside its range, or accepts one of its codes that lost or gained a group.
11. A series' code, once printed, reads as the same number in every series of that kind and length whose range holds it.
12. With its series' label in front, my code reads as my number.
13. Giving a series a label never changes the codes that it writes.
14. If I type the label in one piece and set it off, a rejection gives the problem that my code has alone.
15. A label with nothing after it is "no code was entered", however it's spaced.

## Other rules
- A stray character, such as `#` or `.`, counts as a wrong or extra one. It gets a suggestion, and is never recovered or skipped.
- A character whose Unicode capital is a Cyrillic or Greek twin is read as that twin, however it's drawn itself. So the micro sign `µ` is `M`.
- Two or more `?` are rejected, with no suggestions.
- A soft hyphen is an invisible character, so it doesn't count as a dash between groups.
- A missing symbol is shown beside the rest of its own group, as in `15N[]-725D` and `15NM-[]25D`.
- Suggestions come in the order of their positions. Where the dashes were typed doesn't affect which codes are suggested.
- A number has one plain code, and one in each series that holds it, so one with a group of zeros added in front is rejected.
- No row of one repeated symbol, such as `0000-0000`, is a code of any kind.
- A series says "for something else" or "no such code is in use" only of a code that could have been written. A padded number with plain check symbols, or four groups that spell 2^64 or more, just "has a mistake in it".
- Either end of a series' range can be left out. The lowest is then 0, and the highest is the most that the length holds.
- If a series has several faults, the reason is the first of these: its kind, its length, a highest that doesn't fit, a lowest above the highest, its label.
- An empty label is refused. A label that's allowed is kept as it was given, in its own case.
- A label is *set off* if it has no spacing inside it, and some straight after it. Spacing before it makes no difference, and invisible characters count as spacing.
- A label is taken once. What follows it is read as in a series with no label, so `INV-INV` has "too few or too many characters".
- A code can begin with its label's symbols, as `1NV0-…` does with `INV`. So a text that begins with them is read both with and without a label, and is accepted if either reading is. Rules 1 and 6 need that, even though the text could also be a label and a code that lost two or three symbols.
- If both readings reject it, it gets the suggestions of both, for rule 5. A code that both suggest comes once, with the mistake that follows the label, unless the text *begins with whole groups*: its first spacing, or its end, comes after 4, 8, 12 or 16 characters. Rule 8 needs that exception.
- Its problem is that of the code after the label. But if the label is neither set off nor alone, it's that of the whole text if that's one slip from a code, is another kind's code or one that isn't in use, or is the series' length and begins with whole groups.
