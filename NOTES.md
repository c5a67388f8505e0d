# Notes

## Open questions about the spec
- **Does a recovered symbol need confirming?** The spec says that it's recovered exactly, and also that a failing code is never accepted automatically. So a recovered code is its own kind of answer, neither valid nor rejected, and the caller chooses. A `?` in the wrong place can be recovered as another number.
- **Which values?** The spec says "numbers". They're the whole numbers from 0 to 2^64 - 1.
- **Should a lost group always be caught?** The spec doesn't ask for that, and it isn't: `0040-0ECW` (4096) without its last group is the code for 0. Catching it would change printed codes, against rule 7, so README.md gives the limit and how a caller can avoid it.
- **Should the dashes rank or rule out suggestions?** When there are several, they go from left to right, so the right one comes first only about half the time, even if the dashes show which group is short. Putting that group's first would change the order that README.md promises.
- **Should a small Greek or Cyrillic letter be read by its capital, or by its own shape?** The spec asks both to ignore case and to fold look-alikes. It's read by its capital, so Greek `ν` is `N` and not `V`, and even the combining iota U+0345 is `1`. Going by shape would refuse some texts that are accepted today.

## Rules that must always hold
1. The code that I was given reads back as my number, in any case or spacing, and with look-alikes.
2. If I get one symbol wrong, or swap two different neighbors, I'm told.
3. If I leave out a symbol or add one, I'm told.
4. Nothing is accepted as valid unless I typed that number's code. No correction is made for me.
5. Every suggestion is a real code, and after one slip my own code is among them.
6. If I mark one symbol as unreadable, I get exactly my code back.
7. A code that's been printed keeps its meaning: the alphabet and the check never change.
8. If I type the dashes and slip in one group, the suggestion of my own code points to that group.

## Other rules
- A stray character, such as `#` or `.`, counts as a wrong or extra one. It gets a suggestion, and is never recovered or skipped.
- A character whose Unicode capital is a Cyrillic or Greek twin is read as that twin, however it's drawn itself. So the micro sign `µ` is `M`.
- Two or more `?` are rejected, with no suggestions.
- A missing or extra symbol in a run of equal ones is blamed on the last of the run. But if the run crosses a dash or a space that came one character early or late, it's blamed on the end of that short or long group.
- A missing symbol is shown beside the rest of its own group, as in `15N[]-725D` and `15NM-[]25D`.
- Suggestions come in the order of their positions. Where the dashes were typed doesn't affect which codes are suggested.
- A number has one code, so one with a group of zeros added in front is rejected.
- No row of one repeated symbol, such as `0000-0000`, is a code.
