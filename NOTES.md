# Notes

## Open questions
SPEC.md leaves these open. Each has the answer that the program gives today.

- **What do the files look like?** No notation is given, so README.md defines one.
- **Does "all are shown" cover a single line's meters too?** Yes. A line is divided in every meter that it fits, even one that the poem doesn't share.
- **What if a line can be divided in several ways in one meter?** One division is shown.
- **Which meter does a line fail in, when the table has many?** The meters that fit the most lines of the poem. If no line fits any meter, the ones that this line follows furthest.
- **Must all lines use the same substitutions?** No. Each line chooses its own, as in a ghazal.
- **Does the last syllable of a line count as long, however it's marked?** No. The editor marks it flexible, or the table permits both endings.

## Rules that must always hold
1. Only a syllable that I marked flexible may change its length.
2. A match accounts for every syllable of my line, once and in order, using only the feet, substitutions and extra syllables that my table permits.
3. If there's any way to read my line in a meter, I'm never told that it doesn't fit.
4. When a line doesn't fit, I'm sent to the first syllable that no reading of the meter can get past.
5. A meter is named for my poem only if every line fits it.
6. When several meters fit, I see them all.
7. A typing mistake that breaks the notation is refused with its line number, and never skipped.
