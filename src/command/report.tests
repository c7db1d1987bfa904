// The report that the command prints with no options, and its exit code.
import server/scenarios { CommandResult, start_command }
import ../drawn
import ../main { run_on_files, run_on_input, with_files }
import ../meters
import ../printout
import ../prosody { Meter }
import ./samples { example_poem, example_table, khafif_table, second_line, small_table }

const readme_table: [u8] = embed "../../examples/two-meters.txt"
const readme_poem: [u8] = embed "../../examples/couplet.txt"

test "the first example in README.md runs as it's shown" with scenarios {
  stdout = """
    Every line fits 1 meter:
      Khafīf

    Line 1 fits Khafīf:
      di- le~ nā= dāñ=  /  tu- jhe~ hu- ā~  /  kyā= hai~
      - - = =           /  - = - =          /  = =
      - - = =           /  mafāʿilun        /  = =

    Line 2 fits Khafīf:
      ā= khi- ris= dar=  /  d- kī~ da- vā=  /  kyā= hai~
      = - = =            /  - = - =         /  = =
      fāʿilātun          /  mafāʿilun       /  = =

    """

  expect run_on_files(readme_table, readme_poem) == CommandResult { stdout }
}

test "Ghalib's ghazal is in Khafif" with scenarios {
  result = run_on_files(example_table, example_poem)
  expect result.exit_code == 0
  expect result.stdout.starts_with("Every line fits 1 meter:\n  Khafīf musaddas makhbūn\n\n")
  expect result.stdout.count("fits Khafīf") == 4
}

test "when several meters fit, all are shown" with scenarios {
  stdout = """
    Every line fits 2 meters:
      A
      B

    Line 1 fits A:
      a= b~  /  c-
      = =    /  -

    Line 1 fits B:
      a= b~  /  c-
      = -    /  -

    """

  expect run_on_input(small_table, "a= b~ c-") == CommandResult { stdout }
}

test "each meter that fits divides the line in its own way, in the table's order" with scenarios {
  stdout = """
    Every line fits 2 meters:
      B
      A

    Line 1 fits B:
      ~ ~  /  ~
      - -  /  =

    Line 1 fits A:
      ~ ~  /  ~
      - =  /  -

    """

  table_text = "meter B: = | -- / = | -- / (-)\nmeter Far: ====\nmeter A: -= | =- / -\n"
  expect run_on_files(table_text, "~~~\n") == CommandResult { stdout }
}

test "a poem with a line that fails has no meter, and exits with 1" with scenarios {
  stdout = """
    No meter fits every line.

    Line 1 fits A:
      = =  /  -
      = =  /  -

    Line 3 fails A at syllable 3: it's long, and only a short one can come here.
      = = [=]

    """

  expect run_on_input(small_table, "==-\n\n===\n") == CommandResult { exit_code: 1, stdout }
}

test "if no line fits any meter, each fails in those that it follows furthest" with scenarios {
  stdout = """
    No meter fits every line.

    Line 1 fails A at syllable 4: the meter has already ended.
      = = - [=]

    Line 2 fails A at syllable 2: the line ends, but the meter goes on.
      = [ ]

    Line 2 fails B at syllable 2: the line ends, but the meter goes on.
      = [ ]

    Line 2 fails C at syllable 2: the line ends, but the meter goes on.
      = [ ]

    """

  table_text = "meter A: == / -\nmeter B: =- / =\nmeter C: == / =-\n"
  expect run_on_files(table_text, "==-=\n=\n") == CommandResult { exit_code: 1, stdout }
}

test "a line may use an extra between two feet, or leave it out" with scenarios {
  stdout = """
    Every line fits 1 meter:
      Muzāriʿ

    Line 1 fits Muzāriʿ:
      sā= re~ ja-  /  hāñ= se~ ach= chhā~  /  hin= do= s-  /  tāñ= ha- mā= rā~
      = = -        /  = - = =              /  = = -        /  = - = =
      mafʿūl       /  fāʿilātun            /  = = -        /  fāʿilātun

    Line 2 fits Muzāriʿ:
      = = -   /  = - = =    /  -      /  = = -  /  = - = =
      = = -   /  = - = =    /  (-)    /  = = -  /  = - = =
      mafʿūl  /  fāʿilātun  /  extra  /  = = -  /  fāʿilātun

    """

  table_text = """
    foot mafʿūl: ==-
    foot fāʿilātun: =-==
    meter Muzāriʿ: mafʿūl / fāʿilātun / (-) / ==- / FĀʿILĀTUN / (-)

    """

  poem_text = """
    sā= re~ ja- hāñ= se~ ach= chhā~ hin= do= s- tāñ= ha- mā= rā~
    ==- =-== - ==- =-==

    """

  expect run_on_files(table_text, poem_text) == CommandResult { stdout }
}

test "a syllable too many can fill a short extra, unless it's marked long" with scenarios {
  stdout = """
    No meter fits every line.

    Line 1 fits Khafīf:
      ā= khi- ris= dar=  /  d- kī~ da- vā=  /  kyā= hai~  /  jī~
      = - = =            /  - = - =         /  = =        /  (-)

    Line 2 fails Khafīf at syllable 11: it's long, and only a short one can come here.
      ā= khi- ris= dar= d- kī~ da- vā= kyā= hai~ [jī=]

    """

  input = "{second_line} jī~\n{second_line} jī=\n"
  expect run_on_input(khafif_table, input) == CommandResult { exit_code: 1, stdout }
}

test "a reader that goes away ends the tool with 141" with scenarios {
  with_files([("table", small_table), ("poem", "==-")], () => {
    process = start_command("table poem")
    process.close_output()
    expect process.wait_for_exit(1m) == 141
  })
}

fn check_printout(table_file: [u8], all: [Meter], lines: [drawn.Line]) {
  result = run_on_input(table_file, drawn.poem_file(lines))
  expect result.stderr == ""
  expect printout.read_back(result.stdout) == printout.expected(all, lines)
  expect result.exit_code == if printout.shared_meters(all, lines).is_empty() { 1 } else { 0 }
}

test "what's printed reads back as the model says" (input: drawn.Input) with scenarios {
  check_printout(input.table_file(), input.meters(), input.lines())
}

test "a slip at any syllable of a real meter reads back as the model says" with scenarios {
  all = meters.parse(example_table)
  check_printout(example_table, all, drawn.every_slip(all[each(0..all.size)]))
}
