// What --brief leaves out of the report, with and without --mend.
import server/scenarios { CommandResult }
import ../drawn
import ../main { refusal, run_on_files, run_on_input }
import ../meters
import ../printout
import ./samples {
  example_poem, example_table, first_line, khafif_and_ramal, second_line, slipped_line,
}

const three_meters = "meter A: =- / ==\nmeter B: == / -=\nmeter C: =- / -="

fn check_brief(options: Str, table_text: Str, poem_text: Str, expected: CommandResult) {
  expect run_on_files(table_text, poem_text, options) == expected
  expect run_on_input(table_text, poem_text, options) == expected
}

test "--brief gives a poem that has a meter only its heading and a count" with scenarios {
  poem_text = example_poem.utf8() else panic("the example is text")
  check_brief("--brief", khafif_and_ramal, poem_text, CommandResult {
    stdout: "Every line fits 1 meter:\n  Khafīf\n\n4 lines scan, and aren't shown.\n",
  })

  check_brief("--brief", three_meters, "=~~=\n", CommandResult {
    stdout: "Every line fits 3 meters:\n  A\n  B\n  C\n\n1 line scans, and isn't shown.\n",
  })
}

test "--brief shows the faulty line by its number in the file, and counts the rest" with scenarios {
  poem_text = """
    # Ghalib
    {first_line}
    {second_line}

    ham= haiñ~ mush= tāq= aur= vo~ be= zār=
    yā= i- lā= hī~ ye~ mā= j- rā= kyā= hai~
    """

  stdout = """
    No meter fits every line.

    Line 5 fails Khafīf at syllable 5: it's long, and only a short one can come here.
      ham= haiñ~ mush= tāq= [aur=] vo~ be= zār=

    3 lines scan, and aren't shown.

    """

  check_brief("--brief", khafif_and_ramal, poem_text, CommandResult { exit_code: 1, stdout })
}

test "--brief has no count if no line scans" with scenarios {
  stdout = """
    No meter fits every line.

    Line 1 fails A at syllable 4: the line ends, but the meter goes on.
      = - = [ ]

    Line 2 fails A at syllable 1: it's short, and only a long one can come here.
      [-] = = =

    Line 2 fails B at syllable 1: it's short, and only a long one can come here.
      [-] = = =

    Line 2 fails C at syllable 1: it's short, and only a long one can come here.
      [-] = = =

    """

  check_brief("--brief", three_meters, "=-=\n-===\n", CommandResult { exit_code: 1, stdout })
}

test "--brief shows a line that fits only another meter, with its fit" with scenarios {
  stdout = """
    No meter fits every line.

    Line 2 fits C:
      = -  /  - =
      = -  /  - =

    Line 2 fails A at syllable 3: it's short, and only a long one can come here.
      = - [-] =

    2 lines scan, and aren't shown.

    """

  check_brief("--brief", three_meters, "=-==\n=--=\n=-==", CommandResult { exit_code: 1, stdout })
}

test "when two meters tie, --brief leaves out only a line that fits both" with scenarios {
  stdout = """
    No meter fits every line.

    Line 1 fits A:
      =
      =

    Line 1 fails B at syllable 1: it's long, and only a short one can come here.
      [=]

    Line 3 fits B:
      -
      -

    Line 3 fails A at syllable 1: it's short, and only a long one can come here.
      [-]

    1 line scans, and isn't shown.

    """

  check_brief("--brief", "meter A: =\nmeter B: -", "=\n~\n-", CommandResult {
    exit_code: 1,
    stdout,
  })
}

test "mends follow the count, with the options in either order" with scenarios {
  stdout = """
    No meter fits every line.

    Line 2 fails Khafīf at syllable 6: it's short, and only a long one can come here.
      ā= khi- ris= dar= kī~ [da-] vā= kyā= hai~

    1 line scans, and isn't shown.

    The poem is 1 change away from 1 meter:
      Khafīf

    Line 2 needs 1 change to fit Khafīf:
      ā= khi- ris= dar= [add -] kī~ da- vā= kyā= hai~
      ā= khi- ris= dar= kī~ [add =] da- vā= kyā= hai~

    """

  check_brief(
    each("--brief --mend", "--mend --brief"),
    khafif_and_ramal,
    "{first_line}\n{slipped_line}",
    CommandResult { exit_code: 1, stdout },
  )
}

test "a line that's left out still gets its mends for a nearest meter" with scenarios {
  result = run_on_input("meter A: ===\nmeter B: ====", "===\n=====\n=====", "--brief --mend")
  expect result.stdout.contains("""
    1 line scans, and isn't shown.

    The poem is 3 changes away from 1 meter:
      B

    Line 1 needs 1 change to fit B:
    """)
}

test "a line that's left out gets its mends in order with those that are shown" with scenarios {
  stdout = """
    No meter fits every line.

    Line 2 fails A at syllable 2: it's short, and only a long one can come here.
      = [-] = = =

    Line 3 fails A at syllable 3: it's short, and only a long one can come here.
      = = [-] = =

    1 line scans, and isn't shown.

    The poem is 3 changes away from 1 meter:
      B

    Line 1 needs 1 change to fit B:
      [add =] = = =
      = [add =] = =
      = = [add =] =
      = = = [add =]

    Line 2 needs 1 change to fit B:
      = [drop -] = = =

    Line 3 needs 1 change to fit B:
      = = [drop -] = =

    """

  table_text = "meter A: ===\nmeter B: ====\n"
  check_brief("--brief --mend", table_text, "===\n=-===\n==-==\n", CommandResult {
    exit_code: 1,
    stdout,
  })
}

test "a large count of lines that scan has commas" with scenarios {
  stdout = """
    No meter fits every line.

    Line 601 fails A at syllable 2: it's long, and only a short one can come here.
      = [=] = =

    1,200 lines scan, and aren't shown.

    The poem is 1 change away from 1 meter:
      A

    Line 601 needs 1 change to fit A:
      = [= to -] = =

    """

  poem_text = "=-==\n".repeat(600) + "====\n" + "=~==\n".repeat(600)
  check_brief("--mend --brief", "meter A: =- / ==", poem_text, CommandResult {
    exit_code: 1,
    stdout,
  })
}

test "--brief changes nothing for a poem that's refused" with scenarios {
  poem_text = "{first_line}\nā= khi- ris dar= d- kī~ da- vā= kyā= hai~"
  expect run_on_files(khafif_and_ramal, poem_text, "--brief")
    == refusal(`poem:2: "ris" has to end with a mark: =, - or ~`)
  expect run_on_input(khafif_and_ramal, "# no lines", "--brief")
    == refusal("standard input: the poem has no lines")
}

fn check_brief_printout(table_file: [u8], lines: [drawn.Line]) {
  poem_file = drawn.poem_file(lines)
  full = run_on_files(table_file, poem_file)
  brief = printout.expected_brief(full.stdout, lines)
  expect run_on_files(table_file, poem_file, "--brief") == CommandResult { ..full, stdout: brief }

  mends = run_on_files(table_file, poem_file, "--mend").stdout[full.stdout.size..]
  expect run_on_files(table_file, poem_file, "--brief --mend")
    == CommandResult { ..full, stdout: brief + mends }
}

test "--brief strikes out just the lines with no failure" (input: drawn.Input) with scenarios {
  check_brief_printout(input.table_file(), input.lines())
}

test "--brief keeps just the slips that fail in a real meter" with scenarios {
  all = meters.parse(example_table)
  check_brief_printout(example_table, drawn.every_slip(all[each(0..all.size)]))
}
