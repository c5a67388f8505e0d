# Notes

## Rules that must always hold
Rules 1 to 7 hold for plain codes, and within each series, whether or not I type its label.

1. The code that I was given reads back as my number, in any case or spacing, with look-alikes, and with its series' label in front.
2. If I get one symbol wrong, swap two different neighbors, leave out a symbol or add one, I'm told.
3. Nothing is accepted as valid unless I typed that number's code. No correction is made for me.
4. Every suggestion is a real code, and after one slip my own code is among them.
5. If I mark one symbol as unreadable, I get exactly my code back.
6. A code that's been printed keeps its meaning. The alphabet, the check and how it depends on the kind never change, and every series of that kind and length whose range holds the number writes and reads the same code for it, whatever its label.
7. If I type the dashes and slip in one group, the suggestion of my own code points to that group, however I space the groups inside, and even if my slip was a dash in place of a symbol. The only exception is a text with spacing inside a group that's one slip from my code both with and without a label.
8. A code of one kind is never valid or recovered as another kind, plain included, even with anything at all in up to two of its places.
9. A series never accepts or suggests a number outside its range, or accepts one of its codes that lost or gained a group.
10. If I type the label in one piece and set it off, or type nothing after it, a rejection gives the problem that the rest has alone. So a label alone is "no code was entered", however it's spaced.

## Other rules
- A stray character, such as `#` or `.`, counts as a wrong or extra one, so it can get a suggestion.
- A character whose Unicode capital is a Cyrillic or Greek twin is read as that twin, however it's drawn itself. So the micro sign `µ` is `M`.
- A soft hyphen is an invisible character, so it doesn't count as a dash between groups.
- A missing symbol is shown beside the rest of its own group, as in `15N[]-725D` and `15NM-[]25D`.
- Where the dashes were typed doesn't affect which codes are suggested.
- A series says "for something else" or "no such code is in use" only of a code that could have been written. A padded number with plain check symbols, or four groups that spell 2^64 or more, just "has a mistake in it".
- If a series has several faults, the reason is the first of these: its kind, its length, a highest that doesn't fit, a lowest above the highest, its label.
- Spacing before a label doesn't stop it being set off. An invisible character counts as spacing, inside the label or after it.
- If a text is rejected both whole and after its label, a code that both readings suggest comes once. It has the mistake that follows the label, unless the text *begins with whole groups*: its first spacing, or its end, comes after 4, 8, 12 or 16 characters. Rule 7 needs that exception.
- If that text's label is neither set off nor alone, the problem is still that of what follows the label, unless the whole text *passes for a code*: it's one slip from a code, is another kind's code or one that isn't in use, or is the series' length and begins with whole groups.
