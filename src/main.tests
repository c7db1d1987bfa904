// These tests run the real main on a simulated machine.
import tasks
import unicode
import server/scenarios { CommandResult, run_command, start_command }
import ./drawn
import ./printout

const example_table: [u8] = embed "../examples/meters.txt"
const example_poem: [u8] = embed "../examples/ghalib.txt"
const small_table = "meter A: == / - / (-)\nmeter B: =- | -- / -\n"
const khafif_table = "meter Khafīf: =-== | --== / -=-= / == | --= / (-)\n"
const khafif_and_ramal = khafif_table + "meter Ramal: =-== / =-== / =-== / =-= / (-)"

// Ghalib's first couplet, which is in Khafif, and its second line with the `d-` lost.
const first_line = "di- le~ nā= dāñ= tu- jhe~ hu- ā~ kyā= hai~"
const second_line = "ā= khi- ris= dar= d- kī~ da- vā= kyā= hai~"
const slipped_line = "ā= khi- ris= dar= kī~ da- vā= kyā= hai~"

// Plays a scene on a simulated machine that has the command and these files.
fn with_files(files: [(Str, [u8])], scene: fn()) {
  scenarios.run(main, autostart: false, files: files, scene)
}

// Runs `taqti OPTIONS table poem`.
fn run_on_files(table_file: [u8], poem_file: [u8], options: Str = "") -> CommandResult {
  run_once("{options} table poem", [("table", table_file), ("poem", poem_file)])
}

// Runs `taqti OPTIONS table`, with the poem as its standard input.
fn run_on_input(table_file: [u8], input: [u8], options: Str = "") -> CommandResult {
  run_once("{options} table", [("table", table_file)], input)
}

fn run_once(arguments: Str, files: [(Str, [u8])], input: [u8] = []) -> CommandResult {
  var result: CommandResult? = none
  with_files(files, () => { result = run_command(arguments, input: input) })
  result else panic("the scene is played")
}

test "Ghalib's ghazal is in Khafif" with scenarios {
  result = run_on_files(example_table, example_poem)
  expect result.exit_code == 0
  expect result.stdout.starts_with("Every line fits 1 meter:\n  Khafīf musaddas makhbūn\n\n")
  expect result.stdout.count("fits Khafīf") == 4
}

test "when several meters fit, all are shown" with scenarios {
  stdout = """
    Every line fits 2 meters:
      A
      B

    Line 1 fits A:
      a= b~  /  c-
      = =    /  -

    Line 1 fits B:
      a= b~  /  c-
      = -    /  -

    """

  expect run_on_input(small_table, "a= b~ c-") == CommandResult { stdout }
}

test "a poem with a line that fails has no meter, and exits with 1" with scenarios {
  stdout = """
    No meter fits every line.

    Line 1 fits A:
      = =  /  -
      = =  /  -

    Line 3 fails A at syllable 3: it's long, and only a short one can come here.
      = = [=]

    """

  expect run_on_input(small_table, "==-\n\n===\n") == CommandResult { exit_code: 1, stdout }
}

fn check_printout(table_file: [u8], all: [Meter], lines: [drawn.Line]) {
  result = run_on_input(table_file, drawn.poem_file(lines))
  expect result.stderr == ""
  expect printout.read_back(result.stdout) == printout.expected(all, lines)
  expect result.exit_code == if printout.shared_meters(all, lines).is_empty() { 1 } else { 0 }
}

test "what's printed reads back as the model says" (input: drawn.Input) with scenarios {
  check_printout(input.table_file(), input.meters(), input.lines())
}

test "a slip at any syllable of a real meter reads back as the model says" with scenarios {
  all = meters.parse(example_table)
  check_printout(example_table, all, drawn.every_slip(all[each(0..all.size)]))
}

// Checks what --mend prints after the usual report.
fn check_mends(table_text: Str, poem_text: Str, mends: Str) {
  stdout = run_on_files(table_text, poem_text).stdout + "\n{mends}"
  expect run_on_files(table_text, poem_text, "--mend") == CommandResult { exit_code: 1, stdout }
}

test "--mend goes on to the nearest meters, and the changes that each line needs" with scenarios {
  mends = """
    The poem is 8 changes away from 2 meters:
      B
      A

    Line 4 needs 8 changes to fit B.

    Line 2 needs 8 changes to fit A.

    """

  table_text = "meter B: ==== / ====\nmeter C: =\nmeter A: ---- / ----"
  check_mends(table_text, "# a couplet\n==== ====\n\n---- ----", mends)
}

test "each way to mend a slip is shown in its place" with scenarios {
  mends = """
    The poem is 1 change away from 1 meter:
      Khafīf

    Line 2 needs 1 change to fit Khafīf:
      ā= khi- ris= dar= [add -] kī~ da- vā= kyā= hai~
      ā= khi- ris= dar= kī~ [add =] da- vā= kyā= hai~

    """

  check_mends(khafif_and_ramal, "{first_line}\n{slipped_line}", mends)
}

test "the nearest meter may not be the one that the line is shown failing" with scenarios {
  mends = """
    The poem is 1 change away from 1 meter:
      Khafīf

    Line 1 needs 1 change to fit Khafīf:
      ā= khi- ris= dar= [add -] kī~ da- vā= kyā= hai~
      ā= khi- ris= dar= kī~ [add =] da- vā= kyā= hai~

    """

  check_mends(khafif_and_ramal, slipped_line, mends)
}

test "the mends are given meter by meter, in the table's order" with scenarios {
  mends = """
    The poem is 1 change away from 2 meters:
      B
      A

    Line 4 needs 1 change to fit B:
      - = = [= to -] =

    Line 2 needs 1 change to fit A:
      - = = [- to =] =

    """

  check_mends(
    "meter B: -== / -=\nmeter A: -== / ==\nmeter C: =-=- / =-=-",
    "# a couplet\n-== -=\n\n-== ==",
    mends,
  )
}

test "a line that needs four changes gets no rows, but counts in the total" with scenarios {
  mends = """
    The poem is 11 changes away from 1 meter:
      M

    Line 2 needs 2 changes to fit M:
      [add =] [add -] = - =
      = [add -] [add =] - =
      = - [add =] [add -] =
      = - = [add -] [add =]

    Line 3 needs 2 changes to fit M:
      [drop -] = - = - = [drop -] -
      [drop -] = - = - = - [drop -]

    Line 4 needs 3 changes to fit M:
      [add =] - [add =] - [add =]

    Line 5 needs 4 changes to fit M.

    """

  check_mends("meter M: =-= / -= / (-)", "=-=-=-\n=-=\n-=-=-=--\n--\n~", mends)
}

test "ten mends are listed, and then \"and more\"" with scenarios {
  mends = """
    The poem is 3 changes away from 1 meter:
      Nine

    Line 1 needs 1 change to fit Nine:
      [drop ~] ~ ~ ~ ~ ~ ~ ~ ~ ~
      ~ [drop ~] ~ ~ ~ ~ ~ ~ ~ ~
      ~ ~ [drop ~] ~ ~ ~ ~ ~ ~ ~
      ~ ~ ~ [drop ~] ~ ~ ~ ~ ~ ~
      ~ ~ ~ ~ [drop ~] ~ ~ ~ ~ ~
      ~ ~ ~ ~ ~ [drop ~] ~ ~ ~ ~
      ~ ~ ~ ~ ~ ~ [drop ~] ~ ~ ~
      ~ ~ ~ ~ ~ ~ ~ [drop ~] ~ ~
      ~ ~ ~ ~ ~ ~ ~ ~ [drop ~] ~
      ~ ~ ~ ~ ~ ~ ~ ~ ~ [drop ~]

    Line 2 needs 2 changes to fit Nine:
      [drop =] [drop =] = = = = = = = = =
      [drop =] = [drop =] = = = = = = = =
      [drop =] = = [drop =] = = = = = = =
      [drop =] = = = [drop =] = = = = = =
      [drop =] = = = = [drop =] = = = = =
      [drop =] = = = = = [drop =] = = = =
      [drop =] = = = = = = [drop =] = = =
      [drop =] = = = = = = = [drop =] = =
      [drop =] = = = = = = = = [drop =] =
      [drop =] = = = = = = = = = [drop =]
      and more

    """

  check_mends("meter Nine: === / === / ===", "~~~~~~~~~~\n===========", mends)
}

test "Urdu syllables in a mend stay in their places" with scenarios {
  mends = """
    The poem is 1 change away from 1 meter:
      M

    Line 1 needs 1 change to fit M:
      \u{200e}ہو\u{200e}- [add =] \u{200e}ا\u{200e}= \u{200e}کہ\u{200e}- \u{200e}ہے\u{200e}=
      \u{200e}ہو\u{200e}- \u{200e}ا\u{200e}= [\u{200e}کہ\u{200e}- to =] \u{200e}ہے\u{200e}=
      \u{200e}ہو\u{200e}- \u{200e}ا\u{200e}= [drop \u{200e}کہ\u{200e}-] \u{200e}ہے\u{200e}=
      \u{200e}ہو\u{200e}- \u{200e}ا\u{200e}= [add =] \u{200e}کہ\u{200e}- \u{200e}ہے\u{200e}=
      \u{200e}ہو\u{200e}- \u{200e}ا\u{200e}= [add -] \u{200e}کہ\u{200e}- \u{200e}ہے\u{200e}=
      \u{200e}ہو\u{200e}- \u{200e}ا\u{200e}= \u{200e}کہ\u{200e}- [add -] \u{200e}ہے\u{200e}=

    """

  check_mends("meter M: -= / = | == | =-= | --= / (=)", "ہو- ا= کہ- ہے=", mends)
}

test "--mend changes nothing for a poem that has a meter, or is refused" with scenarios {
  (input, exit_code) = each((second_line, 0), ("=-== -=-= =\ndil nā=", 2), ("", 2))
  result = run_on_input(khafif_and_ramal, input, "--mend")
  expect result == run_on_input(khafif_and_ramal, input) and result.exit_code == exit_code
}

fn check_mends_printout(table_file: [u8], all: [Meter], lines: [drawn.Line]) {
  poem_file = drawn.poem_file(lines)
  usual = run_on_files(table_file, poem_file)
  result = run_on_files(table_file, poem_file, "--mend")
  expect result.exit_code == usual.exit_code and result.stderr == ""
  added = result.stdout.strip_prefix(usual.stdout) else panic("the usual report comes first")
  expect printout.as_displayed(added.lines()) == printout.expected_mends(all, lines)
}

test "--mend adds just what the model says" (input: drawn.Input) with scenarios {
  check_mends_printout(input.table_file(), input.meters(), input.lines())
}

test "a slip at any syllable of a real meter is mended as the model says" with scenarios {
  all = meters.parse(example_table)
  check_mends_printout(example_table, all, drawn.every_slip(all[each(0..all.size)]))
}

const three_meters = "meter A: =- / ==\nmeter B: == / -=\nmeter C: =- / -="

fn check_brief(options: Str, table_text: Str, poem_text: Str, expected: CommandResult) {
  expect run_on_files(table_text, poem_text, options) == expected
  expect run_on_input(table_text, poem_text, options) == expected
}

test "--brief gives a poem that has a meter only its heading and a count" with scenarios {
  poem_text = example_poem.utf8() else panic("the example is text")
  check_brief("--brief", khafif_and_ramal, poem_text, CommandResult {
    stdout: "Every line fits 1 meter:\n  Khafīf\n\n4 lines scan, and aren't shown.\n",
  })

  check_brief("--brief", three_meters, "=~~=\n", CommandResult {
    stdout: "Every line fits 3 meters:\n  A\n  B\n  C\n\n1 line scans, and isn't shown.\n",
  })
}

test "--brief shows the faulty line by its number in the file, and counts the rest" with scenarios {
  poem_text = """
    # Ghalib
    {first_line}
    {second_line}

    ham= haiñ~ mush= tāq= aur= vo~ be= zār=
    yā= i- lā= hī~ ye~ mā= j- rā= kyā= hai~
    """

  stdout = """
    No meter fits every line.

    Line 5 fails Khafīf at syllable 5: it's long, and only a short one can come here.
      ham= haiñ~ mush= tāq= [aur=] vo~ be= zār=

    3 lines scan, and aren't shown.

    """

  check_brief("--brief", khafif_and_ramal, poem_text, CommandResult { exit_code: 1, stdout })
}

test "--brief has no count if no line scans" with scenarios {
  stdout = """
    No meter fits every line.

    Line 1 fails A at syllable 4: the line ends, but the meter goes on.
      = - = [ ]

    Line 2 fails A at syllable 1: it's short, and only a long one can come here.
      [-] = = =

    Line 2 fails B at syllable 1: it's short, and only a long one can come here.
      [-] = = =

    Line 2 fails C at syllable 1: it's short, and only a long one can come here.
      [-] = = =

    """

  check_brief("--brief", three_meters, "=-=\n-===\n", CommandResult { exit_code: 1, stdout })
}

test "--brief shows a line that fits only another meter, with its fit" with scenarios {
  stdout = """
    No meter fits every line.

    Line 2 fits C:
      = -  /  - =
      = -  /  - =

    Line 2 fails A at syllable 3: it's short, and only a long one can come here.
      = - [-] =

    2 lines scan, and aren't shown.

    """

  check_brief("--brief", three_meters, "=-==\n=--=\n=-==", CommandResult { exit_code: 1, stdout })
}

test "when two meters tie, --brief leaves out only a line that fits both" with scenarios {
  stdout = """
    No meter fits every line.

    Line 1 fits A:
      =
      =

    Line 1 fails B at syllable 1: it's long, and only a short one can come here.
      [=]

    Line 3 fits B:
      -
      -

    Line 3 fails A at syllable 1: it's short, and only a long one can come here.
      [-]

    1 line scans, and isn't shown.

    """

  check_brief("--brief", "meter A: =\nmeter B: -", "=\n~\n-", CommandResult {
    exit_code: 1,
    stdout,
  })
}

test "mends follow the count, with the options in either order" with scenarios {
  stdout = """
    No meter fits every line.

    Line 2 fails Khafīf at syllable 6: it's short, and only a long one can come here.
      ā= khi- ris= dar= kī~ [da-] vā= kyā= hai~

    1 line scans, and isn't shown.

    The poem is 1 change away from 1 meter:
      Khafīf

    Line 2 needs 1 change to fit Khafīf:
      ā= khi- ris= dar= [add -] kī~ da- vā= kyā= hai~
      ā= khi- ris= dar= kī~ [add =] da- vā= kyā= hai~

    """

  check_brief(
    each("--brief --mend", "--mend --brief"),
    khafif_and_ramal,
    "{first_line}\n{slipped_line}",
    CommandResult { exit_code: 1, stdout },
  )
}

test "a line that's left out still gets its mends for a nearest meter" with scenarios {
  result = run_on_input("meter A: ===\nmeter B: ====", "===\n=====\n=====", "--brief --mend")
  expect result.stdout.contains("""
    1 line scans, and isn't shown.

    The poem is 3 changes away from 1 meter:
      B

    Line 1 needs 1 change to fit B:
    """)
}

test "a large count of lines that scan has commas" with scenarios {
  stdout = """
    No meter fits every line.

    Line 601 fails A at syllable 2: it's long, and only a short one can come here.
      = [=] = =

    1,200 lines scan, and aren't shown.

    The poem is 1 change away from 1 meter:
      A

    Line 601 needs 1 change to fit A:
      = [= to -] = =

    """

  poem_text = "=-==\n".repeat(600) + "====\n" + "=~==\n".repeat(600)
  check_brief("--mend --brief", "meter A: =- / ==", poem_text, CommandResult {
    exit_code: 1,
    stdout,
  })
}

test "--brief changes nothing for a poem that's refused" with scenarios {
  poem_text = "{first_line}\nā= khi- ris dar= d- kī~ da- vā= kyā= hai~"
  expect run_on_files(khafif_and_ramal, poem_text, "--brief")
    == refusal(`poem:2: "ris" has to end with a mark: =, - or ~`)
  expect run_on_input(khafif_and_ramal, "# no lines", "--brief")
    == refusal("standard input: the poem has no lines")
}

fn check_brief_printout(table_file: [u8], lines: [drawn.Line]) {
  poem_file = drawn.poem_file(lines)
  full = run_on_files(table_file, poem_file)
  brief = printout.expected_brief(full.stdout, lines)
  expect run_on_files(table_file, poem_file, "--brief") == CommandResult { ..full, stdout: brief }

  mends = run_on_files(table_file, poem_file, "--mend").stdout[full.stdout.size..]
  expect run_on_files(table_file, poem_file, "--brief --mend")
    == CommandResult { ..full, stdout: brief + mends }
}

test "--brief strikes out just the lines with no failure" (input: drawn.Input) with scenarios {
  check_brief_printout(input.table_file(), input.lines())
}

test "--brief keeps just the slips that fail in a real meter" with scenarios {
  all = meters.parse(example_table)
  check_brief_printout(example_table, drawn.every_slip(all[each(0..all.size)]))
}

fn refusal(message: Str) -> CommandResult {
  CommandResult { exit_code: 2, stderr: "taqti: {message}\n" }
}

test "bad input exits with 2, names its place, and prints no results" with scenarios {
  utf16 = [u8(0xff), 0xfe, '=', 0]
  typo = "meter A: =\nmeter B: falun"
  with_files([("table", small_table), ("typo", typo), ("utf16", utf16)], () => {
    expect run_command("typo", input: "=")
      == refusal(`typo:2: no foot named "falun" is defined above`)
    expect run_command("table", input: "==-\ndil")
      == refusal(`standard input:2: "dil" has to end with a mark: =, - or ~`)
    expect run_command("table", input: "") == refusal("standard input: the poem has no lines")
    expect run_command("table utf16") == refusal("utf16:1: the text isn't UTF-8")
    expect run_command("table absent") == refusal("absent: no such file or folder")
    expect run_command("").exit_code == 2
  })
}

test "an en dash can't make a line fit with a syllable lost" with scenarios {
  expect run_on_input(example_table, "=-== -=-= –= =")
    == refusal(`standard input:1: "–=" has U+2013, which isn't a mark or a letter: write =, - or ~`)
  expect run_on_input(example_table, "=-== -=-= -= =").stdout
    .contains("Line 1 fails Khafīf musaddas makhbūn at syllable 10:")
}

fn check_refusal(table_text: Str, poem_text: Str, message: Str) {
  for options in ["", "--brief", "--mend"] {
    expect run_on_files(table_text, poem_text, options) == refusal(message)
  }
}

test "a dash that's typed as punctuation or as a bullet is refused" with scenarios {
  (line, dash) = each(
    ("ā= khi- ris= dar= - kī~ da- vā= kyā= hai~", "-"),
    ("di- le~ nā= dāñ= -- tu- jhe~ hu- ā~ kyā= hai~", "--"),
    ("- {first_line}", "-"),
  )

  check_refusal(
    khafif_table,
    "{first_line}\n{line}",
    "poem:2: \"{dash}\" is only dashes, in a line that has text: "
      + "leave out punctuation, and give a short syllable its text, as in d-",
  )
}

test "a verse number isn't taken for a syllable" with scenarios {
  number = each("1-", "۲-", "(1)-", "2=")
  check_refusal(
    khafif_table,
    "{second_line}\n\n{number} le~ nā= dāñ= tu- jhe~ hu- ā~ kyā= hai~\n",
    "poem:3: \"{number}\" has a number and no letter: "
      + "leave out a verse number, and spell a syllable with a letter",
  )
}

test "a line that's numbered with # isn't skipped" with scenarios {
  check_refusal(
    khafif_table,
    "# Ghalib\n{first_line}\n{second_line}\n#3 =-== -=-= =\n",
    "poem:4: the line begins with # and a number: "
      + "leave out a verse number, or put a space after the # of a comment",
  )
}

test "a | that's left out is the table's mistake, and not the poem's" with scenarios {
  check_refusal(
    "foot mafāʿilun: -=-=\nmeter Khafīf: =-== --== / mafāʿilun / == | --= / (-)\n",
    "{first_line}\n{second_line}\n",
    "table:2: \"=-== --==\" has marks both together and apart: "
      + "put | or / between two feet, and write a foot's marks all together or all apart",
  )
}

test "comments, bare marks, spaced feet and digits beside letters are still read" with scenarios {
  poem_text = """
    # 3 =-== -=-= =
    #dil= -
    =-== -=-= kyā= hai~
    = - = = - = - = = =
    3ish= q- kī~ bā= t- hai~ na- ī~ yā= ro~
    """

  check_brief(
    "--brief",
    "#1 in the handbook\nmeter Khafīf: = - = = | - - = = / -=-= / == | --= / (-)\n",
    poem_text,
    CommandResult {
      stdout: "Every line fits 1 meter:\n  Khafīf\n\n3 lines scan, and aren't shown.\n",
    },
  )
}

test "a syllable too many can fill a short extra, unless it's marked long" with scenarios {
  stdout = """
    No meter fits every line.

    Line 1 fits Khafīf:
      ā= khi- ris= dar=  /  d- kī~ da- vā=  /  kyā= hai~  /  jī~
      = - = =            /  - = - =         /  = =        /  (-)

    Line 2 fails Khafīf at syllable 11: it's long, and only a short one can come here.
      ā= khi- ris= dar= d- kī~ da- vā= kyā= hai~ [jī=]

    """

  input = "{second_line} jī~\n{second_line} jī=\n"
  expect run_on_input(khafif_table, input) == CommandResult { exit_code: 1, stdout }
}

test "invisible characters aren't refused, and only a syllable's own are printed" with scenarios {
  stdout = """
    Every line fits 1 meter:
      Khafīf

    Line 2 fits Khafīf:
      di- le\u{200c}~ nā= dāñ=  /  tu- jhe~ hu- ā~  /  kyā= hai~
      - - = =           /  - = - =          /  = =

    Line 4 fits Khafīf:
      = - = =  /  - = - =  /  = =
      = - = =  /  - = - =  /  = =

    """

  poem_text = """
    \u{200b}# Ghalib
    di- le\u{200c}~ nā=\u{200c} dāñ= \u{200b} tu- jhe~ hu- ā~ kyā= hai~
    \u{200b}
    \u{200c}=-== -=\u{200c}-= ==
    """

  table_text = """
    \u{200b}
    \u{200b}meter Khafīf: =-\u{200c}== | --== / -=-= / == | --= / (-)\u{200b}
    """

  expect run_on_input(table_text, poem_text) == CommandResult { stdout }
}

test "an invisible character doesn't hide a stray dash or a number" with scenarios {
  (typed, seen) = each(
    ("di- le~ nā= dāñ= --\u{200c} tu- jhe~ hu- ā~ kyā= hai~", "di- le~ nā= dāñ= -- tu- jhe~"),
    ("\u{200b}#\u{200c}3 =-== -=-= =", "#3 =-== -=-= ="),
  )

  result = run_on_input(khafif_table, "{second_line}\n{typed}", "--mend")
  expect result.exit_code == 2 and result.stderr.starts_with("taqti: standard input:2: ")
  expect result == run_on_input(khafif_table, "{second_line}\n{seen}", "--mend")
}

const zero_width = "\u{200b}\u{200c}\u{200d}\u{2060}"

fn inserted(text: Str, at: Int, char: Char) -> Text {
  var chars = text.char_list()
  chars.insert(at % (chars.size + 1), char)
  chars.map(each => "{each}").join("")
}

fn without_zero_width(text: Str) -> Text {
  unicode.split_where(text, char => zero_width.chars.has(char)).join("")
}

// Returns all that an editor can see of a run.
fn seen_result(table_text: Str, poem_text: Str) -> CommandResult {
  result = run_on_input(table_text, poem_text, "--mend")
  CommandResult {
    ..result,
    stdout: without_zero_width(result.stdout),
    stderr: without_zero_width(result.stderr),
  }
}

test "an invisible character at any place changes nothing that can be seen" with scenarios {
  (sound_table, sound_poem) =
    ("foot a b: = -\r\n#1\n\nmeter M: a b | == / (-)", "# 3\r\n\n=~ d-\n= -")
  (table_text, poem_text) = each(
    (sound_table, sound_poem),
    (each("foot =: =", "meter M: =- =", "meter M: = /", "meter M: =~", "meterM: ="), "="),
    (
      "meter M: =",
      each("a= --", "(1)-", " #3", "x=", "_=", "a=-", "=a", "\u{ad}", "=\r\r\n", "=\r"),
    ),
  )

  expected = seen_result(table_text, poem_text)
  for at in 0..=table_text.char_count() {
    expect seen_result(inserted(table_text, at, '\u{200b}'), poem_text) == expected
  }

  for at in 0..=poem_text.char_count() {
    expect seen_result(table_text, inserted(poem_text, at, '\u{200c}')) == expected
  }
}

data Keystroke { is_in_table: Bool, at: u16, key: u8 }

fn with_keystrokes(files: (Text, Text), strokes: [Keystroke], keys: Str) -> (Text, Text) {
  var typed = copy files
  for stroke in strokes {
    edit text = if stroke.is_in_table { typed.0 } else { typed.1 }
    text = inserted(text, stroke.at, keys.char_list()[Int(stroke.key) % keys.char_count()])
  }

  typed
}

test "invisible characters never change an answer, even for files with a slip" (
  input: drawn.Input,
  slip: Keystroke?,
  invisibles: List<Keystroke>,
) with scenarios {
  var plain =
    (without_zero_width(input.table_file()), without_zero_width(drawn.poem_file(input.lines())))
  if slip is some(stroke) {
    plain = with_keystrokes(plain, [stroke], " -=#3(|\r\n\u{ad}\u{200f}")
  }

  typed = with_keystrokes(plain, invisibles, zero_width)
  (result, expected) = (seen_result(typed.0, typed.1), seen_result(plain.0, plain.1))
  expect result.exit_code == expected.exit_code

  // A name keeps an invisible character that's between two of its spaces, and so both spaces.
  expect result.stdout.words().list() == expected.stdout.words().list()
  expect result.stderr.words().list() == expected.stderr.words().list()
}

test "in all of Unicode, an invisible character is kept only in a syllable's text or a name" {
  for code in 0..0x110000 {
    char = Char.of(u32(code)) else continue
    is_as_before = char.is_unsafe_to_print() or char is '\u{ad}' | '\u{feff}'
    if is_as_before or not unicode.is_default_ignorable(char) { continue }

    // Each * stands for the character.
    table_text = "*\n* *foot* *a*: *=*-*\n*meter* * *M* * N* *: * *(* a *)* */* =* * *-*"
    meter = meters.parse(table_text.replace("*", "{char}"))[0]
    expect meter.name == "*M* * N*".replace("*", "{char}")
    expect meter.slots[0].feet[1].name == "{char}a{char}"
    expect meter.slots.map(slot => slot.feet.map(foot => foot.lengths.size)) == [[0, 2], [2]]

    verses = poem.parse("* *\n* *#*\n*d*i*-* * *=*~*".replace("*", "{char}"))
    expect verses.map(verse => verse.marks()) == [[:short, :long, :flexible]]
    expect verses[0].syllables.map(syllable => copy syllable.text)
      == ["{char}d{char}i{char}", "", ""]
  }
}

test "soft hyphens, direction marks and control characters aren't among the invisible ones"
    with scenarios {
  for line in ["\u{ad}", "\u{ad}# note", "==-\u{ad}", "=\u{ad}=-", "==-\r\u{200f}", "\u{7}"] {
    expect run_on_input(small_table, "{line}\n==-").stderr.starts_with("taqti: standard input:1:")
  }

  for line in ["\u{ad}", "\u{ad}meter B: =", "meter B: =\u{ad}-", "foot b: =\u{ad}"] {
    expect seen_result("{line}\nmeter A: =", "=").stderr.starts_with("taqti: table:1:")
  }

  expect seen_result("foot a\u{ad}b: =\nmeter A: ab", "#\u{ad}3\nd\u{200f}il=").stdout
    .ends_with("Line 2 fits A:\n  dil=\n  =\n  a\u{ad}b\n")
}

test "a later control character doesn't hide an earlier mistake" with scenarios {
  with_files([("typos", "meter A: =\nmeter B: falun\nmeter C: \u{7}=")], () => {
    expect run_command("typos", input: "=")
      == refusal(`typos:2: no foot named "falun" is defined above`)
  })
}

type LineKind = valid | blank | comment | bad_notation | control_character | not_utf8

fn line_of(kind: LineKind, valid: Str) -> List<u8> {
  match kind {
    :valid => concat([valid, "\n"])
    :blank => concat([" \r\n"])
    :comment => concat(["# note\n"])
    :bad_notation => concat([valid, " falun\n"])
    :control_character => concat([valid, "\u{7}\n"])
    :not_utf8 => concat([valid, [u8(0x96)], "\n"])
  }
}

test "the first mistake in a file is refused with its line number" (
  is_table: Bool,
  kinds: List<LineKind>,
) with scenarios {
  var contents = List<u8>()
  for index, kind in kinds + [LineKind.bad_notation] {
    contents.append(line_of(kind, if is_table { "meter M{index}: ==-" } else { "==-" }))
  }

  good_lines =
    kinds.find_where(kind => kind is :bad_notation | :control_character | :not_utf8) else kinds.size
  name = if is_table { "table" } else { "poem" }
  result = if is_table {
    run_on_files(contents, "==-")
  } else {
    run_on_files(small_table, contents)
  }

  expect result.exit_code == 2 and result.stdout == ""
  expect result.stderr.starts_with("taqti: {name}:{good_lines + 1}: ")
}

test "a reader that goes away ends the tool with 141" with scenarios {
  with_files([("table", small_table), ("poem", "==-")], () => {
    process = start_command("table poem")
    process.close_output()
    expect process.wait_for_exit(1m) == 141
  })
}

// Changes one byte of a valid input, or truncates the input there.
fn damaged(input: [u8], position: u16, new_byte: u8?) -> List<u8> {
  var bytes = copy input
  index = Int(position) % bytes.size
  if new_byte is some(byte) { bytes[index] = byte } else { bytes.truncate(index) }
  bytes
}

test "damaged input is either scanned or refused" (is_table: Bool, position: u16, new_byte: u8?)
    with scenarios {
  name = if is_table { "table" } else { "poem" }
  result = if is_table {
    run_on_files(damaged(example_table, position, new_byte), example_poem)
  } else {
    run_on_files(example_table, damaged(example_poem, position, new_byte))
  }

  match result.exit_code {
    0 => expect result.stdout.starts_with("Every line fits")
    1 => expect result.stdout.starts_with("No meter fits") and result.stdout.contains(" fails ")
    else => expect result.exit_code == 2
      and result.stdout == ""
      and result.stderr.starts_with("taqti: {name}:")
  }
}
