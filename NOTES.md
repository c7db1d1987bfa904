# Notes

## Open questions
SPEC.md leaves these open. Each has the answer that the program gives today.

- **What do the files look like?** No notation is given, so README.md defines one.
- **Does "all are shown" cover a single line's meters too?** Yes. A line is divided in every meter that it fits, even one that the poem doesn't share.
- **What if a line can be divided in several ways in one meter?** One division is shown.
- **Which meter does a line fail in, when the table has many?** The meters that fit the most lines of the poem. If no line fits any meter, the ones that this line follows furthest.
- **Must all lines use the same substitutions?** No. Each line chooses its own, as in a ghazal.
- **Does the last syllable of a line count as long, however it's marked?** No. The editor marks it flexible, or the table permits both endings.
- **Is a word processor's dash a short mark?** No, it's refused. A long dash may stand for `--`, or for a handbook's long syllable.
- **Is the `u` in `u=` a handbook's short mark?** No. It's a real syllable too, so `u=` is one long syllable, as is any other letter but `x` with a mark. An editor who means `-=` loses a syllable with no warning: `=-== -=-= u= =` fits Khafīf, though `=-== -=-= -= =` fails.
- **Is the `x` in `x-` the letter خ?** No, it's refused as a handbook's flexible mark, even in `sha= x- s-`. Write `kh-` or `;x-`.
- **Is `_`, a tatweel or Urdu's full stop beside a letter a short mark?** No, it's text, though each looks like a dash. So `di_le~` is one syllable.
- **Should a line in Urdu script be laid out from right to left?** No. All its rows run from left to right, as for Roman text.
- **Are Arabic's ي and Urdu's ی one letter in a name?** No, though they can look the same, so a table can have a name spelled each way.

## Rules that must always hold
1. Only a syllable that I marked flexible may change its length.
2. A match accounts for every syllable of my line, once and in order, using only the feet, substitutions and extra syllables that my table permits.
3. If there's any way to read my line in a meter, I'm never told that it doesn't fit.
4. When a line doesn't fit, I'm sent to the first syllable that no reading of the meter can get past.
5. A meter is named for my poem only if every line fits it.
6. When several meters fit, I see them all.
7. A typing mistake that breaks the notation is refused with its line number, and never skipped.
8. If my poem has no meter, I'm shown a line that fails, and a line that alone is the cause is always shown failing.

## Other rules
- Meters are shown in the table's order, and a line's fits come before its failures.
- Among several divisions in one meter, the choice is made from the end of the line backward: an extra is left out if it can be, and otherwise the first foot listed wins.
- A line that ends too soon fails at the syllable after its last.
- A poem with no lines, a table with no meters, and a meter with only optional parts are refused.
- The first mistake in a file is reported, and no results are printed. Within its line, a byte that isn't UTF-8 or a control character counts as coming first.
- Two feet or two meters can't have the same name. Case, spacing between words, invisible characters and how an accent was typed don't make names differ. A name is printed with single spaces.
- A name ends at its line's first colon. A foot's name can't be just marks, or have `/`, `|` or parentheses in it.
- A table's feet can't have flexible syllables. Write both feet, as in `=-== | --==`.
- Spaces between a foot's marks are ignored, so `=- ==` in a table is one foot.
- A syllable's text can't have a mark in it, so an izafat is written `di- le~` and not `dil-e~`.
- A word of a poem can't have a dash or a sign from outside ASCII, such as `–`, `−`, `˜`, `⏑`, `‾` or `×`, since it could be meant as a mark. Quotation marks, the usual punctuation of Urdu and Hindi, and signs of transliteration such as `ʿ` are allowed.
- A syllable's text needs a letter, a digit, a vowel sign or an apostrophe, so `_=` and `.=` are refused. A tatweel or an accent by itself doesn't count.
- A word of a poem that shows only marks and `x`, with at least one `x`, is refused. Handbooks use `x` for a flexible syllable, and it would otherwise be taken as text.
- Invisible direction marks are ignored. Control characters other than tabs and LF or CR LF line endings are refused.
