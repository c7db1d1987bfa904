# Notes

## Open questions
None.

## Rules that must always hold
1. Only a syllable that I marked flexible may change its length.
2. A match accounts for every syllable of my line, once and in order, using only the feet, substitutions and extra syllables that my table permits.
3. If there's any way to read my line in a meter, I'm never told that it doesn't fit.
4. When a line doesn't fit, I'm sent to the first syllable that no reading of the meter can get past.
5. A meter is named for my poem only if every line fits it.
6. When several meters fit, I see them all.
7. A typing mistake that breaks the notation is refused with its line number, and never skipped.
8. If my poem has no meter, I'm shown a line that fails, and a line that alone is the cause is always shown failing.
9. If I make the changes in any mend that I'm shown, my line fits that meter, and no fewer changes would have done it.
10. No nearest meter is left out, and no mend is left out unless I'm told `and more` or the line needs over three changes.
11. No option changes the heading or the exit code. `--mend` only adds to the report, so a suggestion never counts as a fit.
12. Every line of my poem is either shown in the report or counted as left out, and never both. What `--mend` adds isn't part of the report.
13. A non-joiner, a zero-width space or the like never changes whether my files are accepted, or how a line scans.

## Other rules
These are the ones that neither SPEC.md nor README.md gives.

### Fitting and printing
- Each line chooses its own substitutions, as in a ghazal.
- A line's last syllable has the length that it's marked with, like any other. To allow both, mark it flexible, or permit both endings in the table.
- Among several divisions in one meter, one is shown. The choice is made from the end of the line backward: an extra is left out if it can be, and otherwise the first foot listed wins.
- A line that ends too soon fails at the syllable after its last.
- Changes at different places make different mends, even if the marks come out the same. A mend that several readings of the meter allow is listed once.
- A count of 1,000 or more has commas, as in `10,000 changes` and `1,200 lines scan`. A line's or a syllable's number has none.

### Both files
- A poem with no lines, a table with no meters, and a meter with only optional parts are refused.
- Of the mistakes in one line, a byte that isn't UTF-8 or a control character is reported first, and a word that's only dashes last.
- Invisible direction marks are ignored. Control characters other than tabs and LF or CR LF line endings are refused.
- The invisible characters of rule 13 are Unicode's default ignorable ones, apart from the soft hyphen and direction marks. They don't part two words or two marks, or a CR from its LF.
- An invisible character belongs to a syllable's text if it comes before the mark, in a word with some text that can be seen. It belongs to a name if it's inside the name or touches it. A refusal quotes those, and leaves out the others.

### A table
- Two feet or two meters can't have the same name. Case, spacing between words, invisible characters and how an accent was typed don't make names differ. But Arabic's ي and Urdu's ی do, though they can look the same.
- A name ends at its line's first colon, and is printed with single spaces. A foot's name can't be just marks, or have `/`, `|` or parentheses in it.
- A table's feet can't have flexible syllables. Write both feet, as in `=-== | --==`.

### A poem
- A syllable's text can't have a mark in it, so an izafat is written `di- le~` and not `dil-e~`.
- The only signs from outside ASCII that a word can have are quotation marks, the usual punctuation of Urdu and Hindi, and signs of transliteration such as `ʿ`. Any other, such as `−`, `˜`, `⏑`, `‾` or `×`, could be meant as a mark.
- A syllable's text needs a letter, a vowel sign or an apostrophe, so `_=` and `.=` are refused, and so is a tatweel or an accent by itself. Beside a letter, `_`, `/`, a tatweel or Urdu's full stop is text, so `di_le~` and `di/le~` are each one syllable.
- A word that shows only marks and `x`, with at least one `x`, is refused. Handbooks use `x` for a flexible syllable, and it would otherwise be taken as text. That holds even where `x-` means خ, so write `kh-` or `;x-`.
