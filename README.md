# taqti

taqti is a command that helps an editor check the meter of an Urdu poem. You mark each syllable as long, short or flexible, and give it a table of meters. It names every meter that all the lines share. It prints each line divided into feet, which are small groups of syllables, or else points at the first syllable where the fit fails.

Once it has read the files, it's proved to find every meter that fits a line, and no other. Reading the files and wording the report are mostly only tested. The last two sections say just [what's proved](#whats-proved) and [what's only tested](#whats-only-tested).

## A first run

Build it in this folder, with Stet:

    stet release -o out/taqti

It needs a poem and a table. In the poem, each syllable is followed by its mark, which is `=` for long, `-` for short, or `~` for flexible if it can be read either way.

    $ cat examples/couplet.txt
    di- le~ nā= dāñ= tu- jhe~ hu- ā~ kyā= hai~
    ā= khi- ris= dar= d- kī~ da- vā= kyā= hai~

The table writes each meter as its feet, with `/` between them. A foot that may stand in for another follows a `|`, and an optional extra is in parentheses.

    $ cat examples/two-meters.txt
    foot fāʿilātun: =-==
    foot mafāʿilun: -=-=
    meter Khafīf: fāʿilātun | --== / mafāʿilun / == | --= / (-)
    meter Ramal: fāʿilātun / fāʿilātun / =-= / (-)

Give the command the table, and then the poem:

    $ out/taqti examples/two-meters.txt examples/couplet.txt
    Every line fits 1 meter:
      Khafīf

    Line 1 fits Khafīf:
      di- le~ nā= dāñ=  /  tu- jhe~ hu- ā~  /  kyā= hai~
      - - = =           /  - = - =          /  = =
      - - = =           /  mafāʿilun        /  = =

    Line 2 fits Khafīf:
      ā= khi- ris= dar=  /  d- kī~ da- vā=  /  kyā= hai~
      = - = =            /  - = - =         /  = =
      fāʿilātun          /  mafāʿilun       /  = =

The rows are the line as you marked it, the lengths as the meter reads them, and the feet, by name if they have one. A line's number is its line in the file.

If you name no poem, it's read from standard input. This line has only its marks, and doesn't fit, so the syllable that fails is shown in brackets:

    $ echo '=-== -=-= ===' | out/taqti examples/two-meters.txt
    No meter fits every line.

    Line 1 fails Khafīf at syllable 11: it's long, and only a short one can come here.
      = - = = - = - = = = [=]

The whole command is `taqti [--brief] [--mend] TABLE [POEM]`. It exits with 0 if the poem has a meter, 1 if it has none, 2 for a mistake in the input, and 3 if output was lost.

## Writing the files

Both files are UTF-8. Blank lines are skipped, and so are comments, which are lines that begin with `#`. If a file has mistakes, the first is reported with its line number, and no results are printed.

**A poem** has one line of verse on each line. Write each syllable, in any script, followed by its mark, with spaces between syllables. Marks with no text can run together, as in `-~== -~-~ =~`. Only `=`, `-` and `~` are marks. A sign that looks like one, such as a word processor's dash, is refused, but a letter is text, so `u=` is one long syllable.

**A table** defines feet and meters, one on each line, as the one above does. examples/meters.txt has 14 common meters to start from.

- A foot in a meter is either a name that's defined above it, or its syllables written out.
- `/` separates the feet.
- `|` separates a foot from its permitted substitutions.
- Parentheses make an optional extra, at the end of the line or between any two feet.

A flexible syllable may fill a short extra, as a closing `hā= e~` has to. So beware that a line with a syllable too many can fit: `ā= khi- ris= dar= d- kī~ da- vā= kyā= hai~ jī~` fits Khafīf, with `jī~` as its `(-)`. Marking the last syllable long, as in `jī=`, prevents that at the line's end.

## Seeing only the faults

With `--brief`, the report leaves out the lines that scan, and ends by counting them, if there are any. Blank lines and comments aren't counted. The heading and the exit code stay the same, so a poem that has a meter gets just its heading and the count. examples/ghalib.txt has a comment, the couplet above and one more. Here a syllable is taken out of its second line of verse:

    $ sed 's/dar= d-/dar=/' examples/ghalib.txt | out/taqti --brief examples/meters.txt
    No meter fits every line.

    Line 3 fails Khafīf musaddas makhbūn at syllable 6: it's short, and only a long one can come here.
      ā= khi- ris= dar= kī~ [da-] vā= kyā= hai~

    3 lines scan, and aren't shown.

A line scans if the full report has no failure for it, which means that it fits each of the meters that fit the most lines. So a line that fits only some other meter is still shown. A line that's shown has all of its paragraphs, and keeps its number in the file.

You can give `--mend` too, in either order. Its mends follow the count, and are the same as without `--brief`. If a nearest meter isn't one that fits the most lines, they may include mends for a line that was left out.

## Mending a poem

The syllable that fails often isn't where you slipped. With `--mend`, a poem that has no meter gets the usual report, and then the smallest ways to give it one. They're only suggestions, so the report and the exit code stay the same.

    $ echo 'ā= khi- ris= dar= kī~ da- vā= kyā= hai~' | out/taqti --mend examples/meters.txt | tail -6
    The poem is 1 change away from 1 meter:
      Khafīf musaddas makhbūn

    Line 1 needs 1 change to fit Khafīf musaddas makhbūn:
      ā= khi- ris= dar= [add -] kī~ da- vā= kyā= hai~
      ā= khi- ris= dar= kī~ [add =] da- vā= kyā= hai~

Each of these is one change. Reading a flexible syllable either way is free, as are the table's substitutions and extras.

| Change | Meaning |
|-|-|
| `[dar= to -]`, `[da- to =]` | Turn a long syllable short, or a short one long. |
| `[drop dar=]` | Drop a syllable. |
| `[add =]`, `[add -]` | Add a long or a short syllable here. |

The nearest meters are those that need the fewest changes over the whole poem, and they may differ from the meters in the usual report. For each of them, every line that doesn't fit gets a paragraph. Each row is a mend, which is one way to make the line fit with the fewest changes, so choose one row and make all of its changes.

Where two mends first differ, a turn comes first, then a drop, an added long, an added short, and last a syllable left as it is. The first ten are listed, and then `and more` if there are others. A line that needs four changes or more gets only their number.

For a line that doesn't fit, the time grows with its length times the meter's. That's a few hundredths of a second for a meter of 200 feet.

## Rarer cases

### Typing that could be misread

- In a line where any syllable has text, a word that's only dashes, such as `-` or `--`, is refused, since it may be punctuation or a bullet. Other bare marks can be mixed with text, as in `=-== -=-= kyā= hai~`. But a dash among bare marks is a syllable, so a bullet before a line with no text isn't caught.
- Digits, in any script, aren't enough for a syllable's text, so a verse number such as `1-`, `۱-` or `(1)-` is refused. But `3ish=` is a syllable, and so is a number with a letter, such as `1a-`.
- A line of a poem that begins with `#` and then directly a digit, in any script, is refused, since `#3` may number a verse. But `# 3` begins a comment, so a line that's numbered that way is skipped.
- Wherever a table writes out a foot, its marks are all together, as in `=-==`, or all apart, as in `= - = =`. So `=-== --==`, which has lost its `|`, is refused, and so is `=- ==`. But two feet whose marks are all apart, or all together, are one foot.

### Urdu script on a screen

Syllables and feet run from left to right even in Urdu script, which is printed between invisible direction marks to keep it above its own lengths. A terminal that turns Urdu around but ignores those marks still shows such a row backward.

### Invisible characters

An invisible character, such as a non-joiner (U+200C) or a zero-width space (U+200B), never changes whether a file is accepted, or how a line scans. A syllable's text and a name are printed with those that they have, and the others aren't printed. A soft hyphen isn't one of these, since it can be seen, and is refused except in a name or a comment.

## What's proved

The proofs cover the answers that the command works out, for any table and poem that it has read, and which paragraphs it prints. What's written in a paragraph, including its numbers, is only tested. So are the exit code and most of reading the files, as the next section lists.

For a line:

- Each `=`, `-` or `~` in a word that's accepted becomes one syllable with that mark, in order.
- A line fits a meter exactly when it can be divided into feet that the meter permits.
- Its division has every syllable, once and in order. Only flexible syllables change length.
- A line that doesn't fit fails at the first syllable that no reading of the meter gets past.

For the report:

- None of it is printed until both files have been accepted.
- The poem's meters are exactly those that every line fits. The heading lists them in the table's order.
- The full report is the heading, and then each line's paragraphs. A line has one for each meter that it fits, and then one for each failure. Both kinds are in the table's order.
- A line's failures are shown in just the meters that fit the most lines. If no line fits any meter, they're shown in the meters that the line follows furthest.
- Some line is shown failing exactly when the poem has no meter. A line that fits no meter is always shown failing.
- In a poem of two lines or more, a line that alone keeps it from having a meter is shown failing in each meter that the others share.

With `--brief`:

- The heading is the same.
- A line is left out exactly when the full report has no failure for it. Every other line keeps all its paragraphs, in order.
- The count is of just the lines that were left out. Its sentence is printed exactly when there are some.

With `--mend`:

- The report, full or brief, is the same, and a suggestion never counts as a fit. Mends follow it exactly when the poem has no meter.
- The number of changes that a line needs is exact, however large. That many can make it fit, and fewer can't. This takes changes to be made from the start of the line to its end, with no syllable changed twice.
- The nearest meters are exactly those that need the fewest changes over the whole poem. They're listed in the table's order, and each has a paragraph for just the lines that don't fit it.
- Each mend makes its line fit with the fewest changes, and turns no flexible syllable.
- For a line that needs up to three changes, its first ten mends are found, or all if it has fewer, in order and with no repeats. Whether it has more is found correctly too. A line that needs four or more gets none.

The proofs don't say that a run will finish. src/reading.stet and the tops of src/survey.stet, src/nearest.stet and src/mending.stet define their terms.

## What's only tested

These are checked by tests, and have no proof:

- Reading the command line, and the rest of reading the two files: splitting them into lines and words, each line's number, a syllable's text, all of the table's notation, what's refused, and that the first mistake is the one reported.
- That invisible characters never change an answer. Files with them are compared with the same files without.
- The heading's first line, and all that's written in a paragraph. On drawn tables and poems, and for a slip at each syllable of each example meter, the output is read back and compared with a model that lists every form of a meter. That covers each syllable's text and mark, the feet, and a failure's number and brackets.
- How the count of lines left out is written. On the same tables and poems, a brief report is compared with the full one, with the lines that have no failure struck out.
- How the mends that were found are written: the numbers of changes, each row and `and more`. On the same tables and poems, all that `--mend` adds is compared with a model that tries every way to make up to three changes.
- That making changes in some other order never takes fewer. Short lines are compared with a search that does so.
- That Urdu text stays above its own lengths. The test uses a model of a screen, and no real terminal.
- Which division is shown when there are several, and the reason that's given for a failure. Both are compared with that model.
- The exit codes.
- That the program finishes without a crash, on damaged and very large input. Indexes and sums that aren't proved safe are checked as it runs.
