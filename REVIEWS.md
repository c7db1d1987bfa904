# Reviews

## 2027-01-07, at 6b83964

**No bug found.**

### What I tried
- 6,000 drawn tables and poems, with each combination of `--brief` and `--mend`, against a separate brute-force model. All output and exit codes matched exactly. They had ties, substitutions, extras in mid-line, named feet, Urdu text, comments, CR LF and byte-order marks. README.md's four examples match too.
- About 70 odd poems and tables: other line breaks, UTF-16, invisible characters, look-alikes of marks, trailing comments, stray parentheses and repeated names. Each was read as the notes say, or refused.
- Links, pipes, a slow pipe, a file cut short, the two files swapped, the report fed back in as a poem, and a full or closed output.
- A report with Urdu syllables and names, laid out by FriBidi. Each syllable stayed above its own length. I used no real terminal.
- Size, with `--mend`. 100,000 lines take 2.6 s with a slip in every tenth, and 7.3 s with one in each. A million syllables on one line take 2.8 s, and 100 faulty lines of 200 feet 2.5 s. The slowest was 100,000 random lines in a meter with many substitutions, at 36 s.

### For the owner to decide
These follow the notes, so they aren't counted as bugs, but each could mislead an editor. All use examples/meters.txt.

1. **`--brief` can say that a faulty line scans.** This is the second open question in NOTES.md, and it happens with real meters. Take a Khafīf poem with a slip in each line, the first of which happens to fit Ramal:

       =-== =-== =-=
       =-== -=-= =
       =-== -=-= =

   `--brief` shows lines 2 and 3 failing Ramal, and says `1 line scans, and isn't shown.` With `--mend` too, it goes on to name Khafīf as the one nearest meter, and says `Line 1 needs 2 changes`. The ticket wants a line "either shown or counted as left out, and never both", and says that those left out "need no work". Should a line that gets mends count as left out?
2. **A verse number such as `1-` is read as a short syllable,** since a digit can be a syllable's text. Putting `1- ` before line 3 of examples/ghalib.txt, and giving that line alone, makes it fail Mujtas at syllable 5. And `1- le~ nā= dāñ= tu- jhe~ hu- ā~ kyā= hai~`, which has lost its first syllable, fits Khafīf with exit code 0. Should a word that's only digits and a mark be refused?
3. **A `/` inside a word is text, so a syllable can be lost with no warning.** `=-== -=-= x/= =` and `=-== -=-= di/le= =` both fit Khafīf as ten syllables, though a handbook's `x=` is refused. `u=` and `di_le=` do the same, but the owner has settled those two. Should a `/` in a word be refused?
4. **An invisible character can cause a refusal that the editor can't see the reason for.** A non-joiner (U+200C) after the mark in `dil=` gives `"dil=" has to end with a mark`, which it seems to do. A line with only that or a zero-width space (U+200B) looks blank, but gives `"" has to end with a mark`. The line's number is right. Should these be ignored, or named in the message?
