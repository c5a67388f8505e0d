# refcode
A Stet package that turns numbers into short codes that people can read aloud and type. SPEC.md describes it, and NOTES.md has its rules.
