# Notes

## Open questions
None.

## Rules that must always hold
1. Only a syllable that I marked flexible may change its length.
2. A match accounts for every syllable of my line, once and in order, using only the feet, substitutions and extra syllables that my table permits.
3. If there's any way to read my line in a meter, I'm never told that it doesn't fit.
4. When a line doesn't fit, I'm sent to the first syllable that no reading of the meter can get past.
5. A meter is named for my poem only if every line fits it.
6. When several meters fit, I see them all.
7. A typing mistake that breaks the notation is refused with its line number, and never skipped.
8. If my poem has no meter, I'm shown a line that fails, and a line that alone is the cause is always shown failing.
9. If I make the changes in any mend that I'm shown, my line fits that meter, and no fewer changes would have done it.
10. No nearest meter is left out, and no mend is left out unless I'm told `and more` or the line needs over three changes.
11. A suggestion never counts as a fit. The usual report and the exit code are the same with `--mend` as without.
12. The heading and the exit code are the same with `--brief` as without.
13. Every line of my poem is either shown in the report or counted as left out, and never both.
14. A non-joiner, a zero-width space or the like never changes whether my files are accepted, or how a line scans.

## Other rules
- Meters are shown in the table's order, and a line's fits come before its failures.
- Each line chooses its own substitutions, as in a ghazal.
- A line's last syllable has the length that it's marked with, like any other. To allow both, mark it flexible, or permit both endings in the table.
- Among several divisions in one meter, one is shown. The choice is made from the end of the line backward: an extra is left out if it can be, and otherwise the first foot listed wins.
- A line that ends too soon fails at the syllable after its last.
- A poem with no lines, a table with no meters, and a meter with only optional parts are refused.
- The first mistake in a file is reported, and no results are printed. Within its line, a byte that isn't UTF-8 or a control character counts as coming first, and a word that's only dashes as coming last.
- Two feet or two meters can't have the same name. Case, spacing between words, invisible characters and how an accent was typed don't make names differ. A name is printed with single spaces.
- Arabic's ي and Urdu's ی are different letters in a name, though they can look the same.
- A name ends at its line's first colon. A foot's name can't be just marks, or have `/`, `|` or parentheses in it.
- A table's feet can't have flexible syllables. Write both feet, as in `=-== | --==`.
- A syllable's text can't have a mark in it, so an izafat is written `di- le~` and not `dil-e~`.
- A word of a poem can't have a dash or a sign from outside ASCII, such as `–`, `−`, `˜`, `⏑`, `‾` or `×`, since it could be meant as a mark. Quotation marks, the usual punctuation of Urdu and Hindi, and signs of transliteration such as `ʿ` are allowed.
- `_`, `/`, a tatweel or Urdu's full stop beside a letter is text, so `di_le~` and `di/le~` are each one syllable.
- A syllable's text needs a letter, a vowel sign or an apostrophe, so `_=` and `.=` are refused. A tatweel or an accent by itself doesn't count.
- A word of a poem that shows only marks and `x`, with at least one `x`, is refused. Handbooks use `x` for a flexible syllable, and it would otherwise be taken as text. That holds even where `x-` means خ, so write `kh-` or `;x-`.
- Invisible direction marks are ignored. Control characters other than tabs and LF or CR LF line endings are refused.
- The invisible characters of rule 14 are Unicode's default ignorable ones, apart from the soft hyphen and direction marks. They don't part two words or two marks, or a CR from its LF.
- An invisible character belongs to a syllable's text if it comes before the mark, in a word with some text that can be seen. It belongs to a name if it's inside the name or touches it. A refusal quotes those, and leaves out the others.
- With `--mend`, a poem that has no meter is followed by its nearest meters, which need the fewest changes over all the lines. Then come the mends of each line that doesn't fit them, meter by meter.
- A change turns a long syllable short or a short one long, drops any syllable, or adds a long or a short one. Flexible readings, substitutions and extras are free.
- A line's first ten mends are listed, and then `and more` if it has others. A line that needs four changes or more gets only their number.
- Changes at different places make different mends, even if the marks come out the same. A mend that several readings of the meter allow is listed once.
- Two mends are ordered by where they first differ: a turn, a drop, an added long, an added short, and last a syllable left as it is.
- With `--brief`, a line that has no failure in the full report is left out. Any other line keeps all its paragraphs, fits included, and its number.
- A line that fits only some other meter is shown by `--brief`. A line that's left out is counted, and still gets its mends for a nearest meter, so rule 13 is about the report, and not what `--mend` adds.
- A brief report ends by counting the lines that were left out, unless there are none. Blank lines and comments aren't counted. What `--mend` adds comes after that.
- A count of 1,000 or more has commas, as in `10,000 changes` and `1,200 lines scan`. A line's or a syllable's number has none.
