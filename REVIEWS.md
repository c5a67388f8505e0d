# Reviews

## 2027-01-07, after labels (35bb39e)
**No bug found.** Invoices below is the ticket's series: kind 2, two groups, label `INV`.

### What I tried
- A separate model, written from README.md and NOTES.md. It agreed on 60,000 written codes, and on 60,000 texts with up to three slips, over every kind and length, ranges that end at or beside the number, and codes that begin like their label.
- 267,860 single slips in codes made of runs and of their label's symbols, with and without the label. The right code was always suggested once, and underlined in the right group.
- The ticket's cases of reading through a series, a label or a code typed twice, and pasted text: full-width forms, twins, invisible and combining characters, NUL and invalid UTF-8.
- Texts of 50 MB, which took at most 2.1 s, and both README examples in a new program that adds the package.

### For the owner to decide
These are all known or deliberate, but could hurt a user. The first four come from a code being able to begin like its label.

1. **A label and a cut-off code can be accepted as another number.** Invoice 1,271,564 (`16SR-C15A`), typed as `INV-16SR-C`, is valid as 1,764,390. That's the open question in NOTES.md, and happens about once in 32,768 times. It's about once in 1,000 if one `?` stands for a whole unreadable group: invoice 3,985,871 (`3SME-FPK6`), typed as `INV-3SME-?`, is recovered as 1,764,473. Without the label, both have "too few or too many characters".
2. **A label and a cut-off code can get a misleading answer, and the range that NOTES.md advises doesn't stop that.** It only stops them being accepted. With `highest: 1_000_000`, no invoice begins like `INV`. Yet `INV-0SK0-7` is "for something else", `INV-0393-8` is "no such code is in use", and `INV-0QEC-F` gets the suggestion `0NV0-QECF`, with the label's `I` underlined as wrong. The ticket asks for the problem that each has alone, which is "too few or too many characters". In Invoices, about 1 in 120 codes that lost three symbols gets another problem. With one `?` for the last group, 3% are "for something else", whatever the range.
3. **A whole code that begins like the label can be accepted as another number if more is typed after it.** Invoice 1,764,683 is `1NVA-B8WC`, and `1NVA-B8WC 15A` is valid as 10,855,308. A series with no label rejects it. It's very rare, but the open question doesn't mention it.
4. **Two lines of NOTES.md disagree about a label with nothing after it.** One says that it's "no code was entered", and the last gives it the whole text's problem if that's one slip from a code. The program follows the last. `Series(4, 1, label: "TKT")` reads `TKT-` as "too few or too many characters", and suggests `TWKT`. That affects only series of one group, and about 1 in 260 of those with three-letter labels.
5. **The limits that README.md lists under "Worse damage" are real.** Plain `0040-0ECW` without its last group is a valid 0, `15N2-TAMY` typed as `5N2T-7AMY` is valid as another number, and the first two groups of kind 3's `15NM-7335-0RQ3` are a valid order. Mending them would change printed codes.

## 2027-01-07, a second look (50b6161)
**One small bug found.** Orders and Invoices are the ticket's series.

### Bug: with spacing inside a group, a slip can be blamed on a group that was typed correctly
The dashes were typed in each of these, and just one group is short or long. Rule 8 in NOTES.md says that the suggestion points to that group. So does README.md: "If the dashes were typed, a missing or extra character is shown in the group that's too short or too long." The program points to another, so the person is sent to mend a group that's right. The suggested code is right, and nothing wrong is accepted. The brackets show what's underlined, and aren't typed.

| Read by | The code | Typed, and what the program underlined | It said | The right group |
|-|-|-|-|-|
| `Series(3, 3)` | `0000-000Z-82HA` | `[]0 0 0 0 - 0 0 Z - 8 2 H A` | character 1 is missing | second |
| plain | `57M3-3FYK` | `5 7 M - 3 []F Y K` | character 5 is missing | first |
| plain | `57M3-3FYK` | `5 7 M 3 3 - [3] F Y K` | character 6 is extra | first |
| plain | `57M3-3FYK` | `57M[] 3-FYK` | character 4 is missing | second |
| Orders | `1000-0QSR` | `1 00-0[]Q SR` | character 5 is missing | first |
| Orders | `1000-0QSR` | `ORD-1-00-0[]QSR` | character 5 is missing | first |

The last is one slip in a code that's typed as printed: `-` was hit for the `0` beside it. Without the spacing inside a group, `0000-00Z-82HA`, `57M-3FYK`, `57M3-FYK` and `100-0QSR` are each blamed on the right group.

I saw it only where equal symbols meet across a dash, which a series' padding makes common. With a space between characters, as in dictation or a form with boxes, it affected 11% of missing symbols for numbers up to 100,000 in three groups, and 0.4% of missing or doubled ones in plain codes of two groups.

### What I tried
- Each missing or doubled symbol in 6,000 codes, with five ways of spacing a group, and a dash in place of each symbol in codes made of runs. None failed when the code was spaced as printed and had no dash in place of a symbol.
- Every Unicode character in the middle of a code, every text of three or four symbols or `?` in two series of one group, and every row of one symbol in every kind and length.
- Punctuation around a label, and a label in front of a code that lost its last group.
- The package from another program: extreme kinds and lengths, a refused `const`, building or editing a `Series` directly, which doesn't compile, and reading from many tasks. `stet release` passes.
- The demo, with empty, multi-line and invalid UTF-8 arguments.
- README.md's untested figures for several suggestions. I measured 1 in 290 with two groups, and 1 in 100 with four.

### For the owner to decide
Both follow NOTES.md, and come from a code being able to begin like its label.

1. **A three-letter label and a code that lost its last group can get a stranger's code as a suggestion.** Invoice 31,070,736 (`XM6G-GJ56`), typed as `INV-XM6G`, is asked "1NVX-BM6G (if character 5 is missing)", which is invoice 1,765,291. `XM6G` alone gets no suggestion. That's about 1 in 130 invoices.
2. **With the label `OO`, an extra zero can be called a missing one.** `Series(4, 2, label: "OO")` reads `00000-50P9` as `0000-50P9` with "character 4 is missing". With no label, it says that character 5 is extra. The reverse can break rule 8: in three groups, `OO00-0-0000-0YS9` has a dash for its third zero, and is told that character 5 is extra.
