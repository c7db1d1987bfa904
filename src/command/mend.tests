// What --mend adds to the report.
import server/scenarios { CommandResult }
import ../drawn
import ../main { run_on_files, run_on_input }
import ../meters
import ../printout
import ../prosody { Meter }
import ./samples { example_table, first_line, khafif_and_ramal, second_line, slipped_line }

// Checks what --mend prints after the usual report.
fn check_mends(table_text: Str, poem_text: Str, mends: Str) {
  stdout = run_on_files(table_text, poem_text).stdout + "\n{mends}"
  expect run_on_files(table_text, poem_text, "--mend") == CommandResult { exit_code: 1, stdout }
}

test "--mend goes on to the nearest meters, and the changes that each line needs" with scenarios {
  mends = """
    The poem is 8 changes away from 2 meters:
      B
      A

    Line 4 needs 8 changes to fit B.

    Line 2 needs 8 changes to fit A.

    """

  table_text = "meter B: ==== / ====\nmeter C: =\nmeter A: ---- / ----"
  check_mends(table_text, "# a couplet\n==== ====\n\n---- ----", mends)
}

test "each way to mend a slip is shown in its place" with scenarios {
  mends = """
    The poem is 1 change away from 1 meter:
      Khafīf

    Line 2 needs 1 change to fit Khafīf:
      ā= khi- ris= dar= [add -] kī~ da- vā= kyā= hai~
      ā= khi- ris= dar= kī~ [add =] da- vā= kyā= hai~

    """

  check_mends(khafif_and_ramal, "{first_line}\n{slipped_line}", mends)
}

test "the nearest meter may not be the one that the line is shown failing" with scenarios {
  mends = """
    The poem is 1 change away from 1 meter:
      Khafīf

    Line 1 needs 1 change to fit Khafīf:
      ā= khi- ris= dar= [add -] kī~ da- vā= kyā= hai~
      ā= khi- ris= dar= kī~ [add =] da- vā= kyā= hai~

    """

  check_mends(khafif_and_ramal, slipped_line, mends)
}

test "the mends are given meter by meter, in the table's order" with scenarios {
  mends = """
    The poem is 1 change away from 2 meters:
      B
      A

    Line 4 needs 1 change to fit B:
      - = = [= to -] =

    Line 2 needs 1 change to fit A:
      - = = [- to =] =

    """

  check_mends(
    "meter B: -== / -=\nmeter A: -== / ==\nmeter C: =-=- / =-=-",
    "# a couplet\n-== -=\n\n-== ==",
    mends,
  )
}

test "a line that needs four changes gets no rows, but counts in the total" with scenarios {
  mends = """
    The poem is 11 changes away from 1 meter:
      M

    Line 2 needs 2 changes to fit M:
      [add =] [add -] = - =
      = [add -] [add =] - =
      = - [add =] [add -] =
      = - = [add -] [add =]

    Line 3 needs 2 changes to fit M:
      [drop -] = - = - = [drop -] -
      [drop -] = - = - = - [drop -]

    Line 4 needs 3 changes to fit M:
      [add =] - [add =] - [add =]

    Line 5 needs 4 changes to fit M.

    """

  check_mends("meter M: =-= / -= / (-)", "=-=-=-\n=-=\n-=-=-=--\n--\n~", mends)
}

test "ten mends are listed, and then \"and more\"" with scenarios {
  mends = """
    The poem is 3 changes away from 1 meter:
      Nine

    Line 1 needs 1 change to fit Nine:
      [drop ~] ~ ~ ~ ~ ~ ~ ~ ~ ~
      ~ [drop ~] ~ ~ ~ ~ ~ ~ ~ ~
      ~ ~ [drop ~] ~ ~ ~ ~ ~ ~ ~
      ~ ~ ~ [drop ~] ~ ~ ~ ~ ~ ~
      ~ ~ ~ ~ [drop ~] ~ ~ ~ ~ ~
      ~ ~ ~ ~ ~ [drop ~] ~ ~ ~ ~
      ~ ~ ~ ~ ~ ~ [drop ~] ~ ~ ~
      ~ ~ ~ ~ ~ ~ ~ [drop ~] ~ ~
      ~ ~ ~ ~ ~ ~ ~ ~ [drop ~] ~
      ~ ~ ~ ~ ~ ~ ~ ~ ~ [drop ~]

    Line 2 needs 2 changes to fit Nine:
      [drop =] [drop =] = = = = = = = = =
      [drop =] = [drop =] = = = = = = = =
      [drop =] = = [drop =] = = = = = = =
      [drop =] = = = [drop =] = = = = = =
      [drop =] = = = = [drop =] = = = = =
      [drop =] = = = = = [drop =] = = = =
      [drop =] = = = = = = [drop =] = = =
      [drop =] = = = = = = = [drop =] = =
      [drop =] = = = = = = = = [drop =] =
      [drop =] = = = = = = = = = [drop =]
      and more

    """

  check_mends("meter Nine: === / === / ===", "~~~~~~~~~~\n===========", mends)
}

test "Urdu syllables in a mend stay in their places" with scenarios {
  mends = """
    The poem is 1 change away from 1 meter:
      M

    Line 1 needs 1 change to fit M:
      \u{200e}ہو\u{200e}- [add =] \u{200e}ا\u{200e}= \u{200e}کہ\u{200e}- \u{200e}ہے\u{200e}=
      \u{200e}ہو\u{200e}- \u{200e}ا\u{200e}= [\u{200e}کہ\u{200e}- to =] \u{200e}ہے\u{200e}=
      \u{200e}ہو\u{200e}- \u{200e}ا\u{200e}= [drop \u{200e}کہ\u{200e}-] \u{200e}ہے\u{200e}=
      \u{200e}ہو\u{200e}- \u{200e}ا\u{200e}= [add =] \u{200e}کہ\u{200e}- \u{200e}ہے\u{200e}=
      \u{200e}ہو\u{200e}- \u{200e}ا\u{200e}= [add -] \u{200e}کہ\u{200e}- \u{200e}ہے\u{200e}=
      \u{200e}ہو\u{200e}- \u{200e}ا\u{200e}= \u{200e}کہ\u{200e}- [add -] \u{200e}ہے\u{200e}=

    """

  check_mends("meter M: -= / = | == | =-= | --= / (=)", "ہو- ا= کہ- ہے=", mends)
}

test "--mend changes nothing for a poem that has a meter, or is refused" with scenarios {
  (input, exit_code) = each((second_line, 0), ("=-== -=-= =\ndil nā=", 2), ("", 2))
  result = run_on_input(khafif_and_ramal, input, "--mend")
  expect result == run_on_input(khafif_and_ramal, input) and result.exit_code == exit_code
}

fn check_mends_printout(table_file: [u8], all: [Meter], lines: [drawn.Line]) {
  poem_file = drawn.poem_file(lines)
  usual = run_on_files(table_file, poem_file)
  result = run_on_files(table_file, poem_file, "--mend")
  expect result.exit_code == usual.exit_code and result.stderr == ""
  added = result.stdout.strip_prefix(usual.stdout) else panic("the usual report comes first")
  expect printout.as_displayed(added.lines()) == printout.expected_mends(all, lines)
}

test "--mend adds just what the model says" (input: drawn.Input) with scenarios {
  check_mends_printout(input.table_file(), input.meters(), input.lines())
}

test "a slip at any syllable of a real meter is mended as the model says" with scenarios {
  all = meters.parse(example_table)
  check_mends_printout(example_table, all, drawn.every_slip(all[each(0..all.size)]))
}
