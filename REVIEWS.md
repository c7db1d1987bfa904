# Reviews

The owner has settled questions 1 to 8 below. README.md and NOTES.md give the rules that hold now.

## 2027-01-07, at 6b83964

**No bug found.**

### What I tried
- 6,000 drawn tables and poems, with each combination of `--brief` and `--mend`, against a separate brute-force model. All output and exit codes matched exactly. They had ties, substitutions, extras in mid-line, named feet, Urdu text, comments, CR LF and byte-order marks. README.md's four examples match too.
- About 70 odd poems and tables: other line breaks, UTF-16, invisible characters, look-alikes of marks, trailing comments, stray parentheses and repeated names. Each was read as the notes say, or refused.
- Links, pipes, a slow pipe, a file cut short, the two files swapped, the report fed back in as a poem, and a full or closed output.
- A report with Urdu syllables and names, laid out by FriBidi. Each syllable stayed above its own length. I used no real terminal.
- Size, with `--mend`. 100,000 lines take 2.6 s with a slip in every tenth, and 7.3 s with one in each. A million syllables on one line take 2.8 s, and 100 faulty lines of 200 feet 2.5 s. The slowest was 100,000 random lines in a meter with many substitutions, at 36 s.

### For the owner to decide
These follow the notes, so they aren't counted as bugs, but each could mislead an editor. All use examples/meters.txt.

1. **`--brief` can say that a faulty line scans.** This is the second open question in NOTES.md, and it happens with real meters. Take a Khafīf poem with a slip in each line, the first of which happens to fit Ramal:

       =-== =-== =-=
       =-== -=-= =
       =-== -=-= =

   `--brief` shows lines 2 and 3 failing Ramal, and says `1 line scans, and isn't shown.` With `--mend` too, it goes on to name Khafīf as the one nearest meter, and says `Line 1 needs 2 changes`. The ticket wants a line "either shown or counted as left out, and never both", and says that those left out "need no work". Should a line that gets mends count as left out?
2. **A verse number such as `1-` is read as a short syllable,** since a digit can be a syllable's text. Putting `1- ` before line 3 of examples/ghalib.txt, and giving that line alone, makes it fail Mujtas at syllable 5. And `1- le~ nā= dāñ= tu- jhe~ hu- ā~ kyā= hai~`, which has lost its first syllable, fits Khafīf with exit code 0. Should a word that's only digits and a mark be refused?
3. **A `/` inside a word is text, so a syllable can be lost with no warning.** `=-== -=-= x/= =` and `=-== -=-= di/le= =` both fit Khafīf as ten syllables, though a handbook's `x=` is refused. `u=` and `di_le=` do the same, but the owner has settled those two. Should a `/` in a word be refused?
4. **An invisible character can cause a refusal that the editor can't see the reason for.** A non-joiner (U+200C) after the mark in `dil=` gives `"dil=" has to end with a mark`, which it seems to do. A line with only that or a zero-width space (U+200B) looks blank, but gives `"" has to end with a mark`. The line's number is right. Should these be ignored, or named in the message?

## 2027-01-07, at 044205f

**No bug found.** This looked where the review above didn't. Its four questions are still open.

### What I tried
- About 50 command lines: options repeated, misspelled or after the files, a third file, empty and odd file names, folders, `-` and `--`. Each worked or was refused. `--help` to a full disk exits with 101 rather than 3, but says that it couldn't write.
- A well-known line of verse in each of the 14 example meters, marked by hand. Each fits its own meter and no other.
- About 10,000 slips of one character, at every place in examples/ghalib.txt and in the feet and two of the meters of examples/meters.txt. None crashed, and each refusal had a line number. Each poem that was accepted had all its lines and syllables in the report.
- Tables in the notation of handbooks (`//`, `=*`, `((` and `:t`), wrapped lines and two tables joined, which are all refused. Urdu and Hindi names that differ only in a vowel sign, or in how one was typed.
- Columns in Urdu, Devanagari, Gurmukhi, Bengali and Roman with combining accents, against the C library's widths, and Urdu in tmux. They line up. tmux doesn't turn Urdu around, so a terminal that does is still untried.
- A poem typed at a terminal, non-blocking pipes, a poem replaced during a run, and output cut off at its start, in its mends and at its last byte, which exits with 3.
- Large tables, with `--mend`. Against 150 meters, 100,000 lines with a slip in every tenth take 7.5 s, and 10,000 lines in mixed meters 4.2 s. A faulty line of 2,000 feet takes 3.1 s. With `--brief`, a million lines take 7.2 s and 750 MB.

### For the owner to decide
These follow README.md and NOTES.md too. The first three use examples/meters.txt.

5. **A line with a word too many fits, if a flexible syllable can fill an extra.** `ā= khi- ris= dar= d- kī~ da- vā= kyā= hai~ jī~` fits Khafīf with exit code 0, since `jī~` is read as the extra `(-)`. In Urdu verse that extra is normally a leftover consonant, as in `zā= r-`, and not a whole word. Every example meter ends with one, and a table has no way to keep a flexible syllable out of it. Should a short extra take only a syllable that's marked short?
6. **A dash that's typed as punctuation is a short syllable.** `ā= khi- ris= dar= - kī~ da- vā= kyā= hai~` has lost its `d-`, and fits Khafīf. With such a dash after `dāñ=`, the sound first line of examples/ghalib.txt fails. A bullet before a line, or `---` between couplets, is read as syllables too. Should a bare mark be refused in a line whose other syllables have text?
7. **A line that's numbered with `#` is skipped as a comment.** Add the faulty line `#3 =-== -=-= =` to examples/ghalib.txt, and the report still says `Every line fits 1 meter`. Should a comment need a space after its `#`?
8. **A `|` that's left out joins two feet, and the poem is blamed.** `meter Khafīf: =-== --== / -=-= / == | --= / (-)` is accepted with a first foot of eight syllables, so examples/ghalib.txt has no meter. With named feet, such a slip is refused. Should `=-== --==` be refused, while `= - = =` stays allowed?
