# Reviews

## 2027-01-07, after labels (35bb39e)
**No bug found.** Invoices below is the ticket's series: kind 2, two groups, label `INV`.

### What I tried
- A separate model, written from README.md and NOTES.md. It agreed on 60,000 written codes, and on 60,000 texts with up to three slips, over every kind and length, ranges that end at or beside the number, and codes that begin like their label.
- 267,860 single slips in codes made of runs and of their label's symbols, with and without the label. The right code was always suggested once, and underlined in the right group.
- The ticket's cases of reading through a series, a label or a code typed twice, and pasted text: full-width forms, twins, invisible and combining characters, NUL and invalid UTF-8.
- Texts of 50 MB, which took at most 2.1 s, and both README examples in a new program that adds the package.

### For the owner to decide
These are all known or deliberate, but could hurt a user. The first four come from a code being able to begin like its label.

1. **A label and a cut-off code can be accepted as another number.** Invoice 1,271,564 (`16SR-C15A`), typed as `INV-16SR-C`, is valid as 1,764,390. That's the open question in NOTES.md, and happens about once in 32,768 times. It's about once in 1,000 if one `?` stands for a whole unreadable group: invoice 3,985,871 (`3SME-FPK6`), typed as `INV-3SME-?`, is recovered as 1,764,473. Without the label, both have "too few or too many characters".
2. **A label and a cut-off code can get a misleading answer, and the range that NOTES.md advises doesn't stop that.** It only stops them being accepted. With `highest: 1_000_000`, no invoice begins like `INV`. Yet `INV-0SK0-7` is "for something else", `INV-0393-8` is "no such code is in use", and `INV-0QEC-F` gets the suggestion `0NV0-QECF`, with the label's `I` underlined as wrong. The ticket asks for the problem that each has alone, which is "too few or too many characters". In Invoices, about 1 in 120 codes that lost three symbols gets another problem. With one `?` for the last group, 3% are "for something else", whatever the range.
3. **A whole code that begins like the label can be accepted as another number if more is typed after it.** Invoice 1,764,683 is `1NVA-B8WC`, and `1NVA-B8WC 15A` is valid as 10,855,308. A series with no label rejects it. It's very rare, but the open question doesn't mention it.
4. **Two lines of NOTES.md disagree about a label with nothing after it.** One says that it's "no code was entered", and the last gives it the whole text's problem if that's one slip from a code. The program follows the last. `Series(4, 1, label: "TKT")` reads `TKT-` as "too few or too many characters", and suggests `TWKT`. That affects only series of one group, and about 1 in 260 of those with three-letter labels.
5. **The limits that README.md lists under "Worse damage" are real.** Plain `0040-0ECW` without its last group is a valid 0, `15N2-TAMY` typed as `5N2T-7AMY` is valid as another number, and the first two groups of kind 3's `15NM-7335-0RQ3` are a valid order. Mending them would change printed codes.
