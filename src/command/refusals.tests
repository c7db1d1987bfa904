// The input that the command refuses, and the input like it that it still reads.
import server/scenarios { CommandResult, run_command }
import ../main { refusal, run_on_files, run_on_input, with_files }
import ./samples { example_poem, example_table, first_line, khafif_table, second_line, small_table }

fn check_refusal(table_text: Str, poem_text: Str, message: Str) {
  for options in ["", "--brief", "--mend"] {
    expect run_on_files(table_text, poem_text, options) == refusal(message)
  }
}

test "bad input exits with 2, names its place, and prints no results" with scenarios {
  utf16 = [u8(0xff), 0xfe, '=', 0]
  typo = "meter A: =\nmeter B: falun"
  with_files([("table", small_table), ("typo", typo), ("utf16", utf16)], () => {
    expect run_command("typo", input: "=")
      == refusal(`typo:2: no foot named "falun" is defined above`)
    expect run_command("table", input: "==-\ndil")
      == refusal(`standard input:2: "dil" has to end with a mark: =, - or ~`)
    expect run_command("table", input: "") == refusal("standard input: the poem has no lines")
    expect run_command("table utf16") == refusal("utf16:1: the text isn't UTF-8")
    expect run_command("table absent") == refusal("absent: no such file or folder")
    expect run_command("").exit_code == 2
  })
}

test "a poem of only comments, blank lines and invisible characters has no lines" with scenarios {
  check_refusal(khafif_table, "# Ghalib\n\n\u{200b}\n", "poem: the poem has no lines")
}

test "a meter can have a foot's name, but another foot can't, even with a capital" with scenarios {
  check_refusal(
    "foot faʿūl: -=-\nmeter faʿūl: faʿūl\nfoot Faʿūl: -==\n",
    "-=-\n",
    `table:3: there's already a foot named "Faʿūl"`,
  )
}

test "an en dash can't make a line fit with a syllable lost" with scenarios {
  expect run_on_input(example_table, "=-== -=-= –= =")
    == refusal(`standard input:1: "–=" has U+2013, which isn't a mark or a letter: write =, - or ~`)
  expect run_on_input(example_table, "=-== -=-= -= =").stdout
    .contains("Line 1 fails Khafīf musaddas makhbūn at syllable 10:")
}

test "a dash that's typed as punctuation or as a bullet is refused" with scenarios {
  (line, dash) = each(
    ("ā= khi- ris= dar= - kī~ da- vā= kyā= hai~", "-"),
    ("di- le~ nā= dāñ= -- tu- jhe~ hu- ā~ kyā= hai~", "--"),
    ("- {first_line}", "-"),
  )

  check_refusal(
    khafif_table,
    "{first_line}\n{line}",
    "poem:2: \"{dash}\" is only dashes, in a line that has text: "
      + "leave out punctuation, and give a short syllable its text, as in d-",
  )
}

test "a verse number isn't taken for a syllable" with scenarios {
  number = each("1-", "۲-", "(1)-", "2=")
  check_refusal(
    khafif_table,
    "{second_line}\n\n{number} le~ nā= dāñ= tu- jhe~ hu- ā~ kyā= hai~\n",
    "poem:3: \"{number}\" has a number and no letter: "
      + "leave out a verse number, and spell a syllable with a letter",
  )
}

test "a line that's numbered with # isn't skipped" with scenarios {
  check_refusal(
    khafif_table,
    "# Ghalib\n{first_line}\n{second_line}\n#3 =-== -=-= =\n",
    "poem:4: the line begins with # and a number: "
      + "leave out a verse number, or put a space after the # of a comment",
  )
}

test "a | that's left out is the table's mistake, and not the poem's" with scenarios {
  check_refusal(
    "foot mafāʿilun: -=-=\nmeter Khafīf: =-== --== / mafāʿilun / == | --= / (-)\n",
    "{first_line}\n{second_line}\n",
    "table:2: \"=-== --==\" has marks both together and apart: "
      + "put | or / between two feet, and write a foot's marks all together or all apart",
  )
}

test "comments, bare marks, spaced feet and digits beside letters are still read" with scenarios {
  poem_text = """
    # 3 =-== -=-= =
    #dil= -
    =-== -=-= kyā= hai~
    = - = = - = - = = =
    3ish= q- kī~ bā= t- hai~ na- ī~ yā= ro~
    """

  table_text = "#1 in the handbook\nmeter Khafīf: = - = = | - - = = / -=-= / == | --= / (-)\n"
  stdout = "Every line fits 1 meter:\n  Khafīf\n\n3 lines scan, and aren't shown.\n"
  expect run_on_files(table_text, poem_text, "--brief") == CommandResult { stdout }
  expect run_on_input(table_text, poem_text, "--brief") == CommandResult { stdout }
}

test "of two lines with mistakes in their words, the first is reported" with scenarios {
  check_refusal(
    khafif_table,
    "=-== -=-= ==\n=-== -=-= –= =\nx= dil\n",
    `poem:2: "–=" has U+2013, which isn't a mark or a letter: write =, - or ~`,
  )
}

test "a later control character doesn't hide an earlier mistake" with scenarios {
  with_files([("typos", "meter A: =\nmeter B: falun\nmeter C: \u{7}=")], () => {
    expect run_command("typos", input: "=")
      == refusal(`typos:2: no foot named "falun" is defined above`)
  })
}

type LineKind = valid | blank | comment | bad_notation | control_character | not_utf8

fn line_of(kind: LineKind, valid: Str) -> List<u8> {
  match kind {
    :valid => concat([valid, "\n"])
    :blank => concat([" \r\n"])
    :comment => concat(["# note\n"])
    :bad_notation => concat([valid, " falun\n"])
    :control_character => concat([valid, "\u{7}\n"])
    :not_utf8 => concat([valid, [u8(0x96)], "\n"])
  }
}

test "the first mistake in a file is refused with its line number" (
  is_table: Bool,
  kinds: List<LineKind>,
) with scenarios {
  var contents = List<u8>()
  for index, kind in kinds + [LineKind.bad_notation] {
    contents.append(line_of(kind, if is_table { "meter M{index}: ==-" } else { "==-" }))
  }

  good_lines =
    kinds.find_where(kind => kind is :bad_notation | :control_character | :not_utf8) else kinds.size
  name = if is_table { "table" } else { "poem" }
  result = if is_table {
    run_on_files(contents, "==-")
  } else {
    run_on_files(small_table, contents)
  }

  expect result.exit_code == 2 and result.stdout == ""
  expect result.stderr.starts_with("taqti: {name}:{good_lines + 1}: ")
}

// Changes one byte of a valid input, or truncates the input there.
fn damaged(input: [u8], position: u16, new_byte: u8?) -> List<u8> {
  var bytes = copy input
  index = Int(position) % bytes.size
  if new_byte is some(byte) { bytes[index] = byte } else { bytes.truncate(index) }
  bytes
}

test "damaged input is either scanned or refused" (is_table: Bool, position: u16, new_byte: u8?)
    with scenarios {
  name = if is_table { "table" } else { "poem" }
  result = if is_table {
    run_on_files(damaged(example_table, position, new_byte), example_poem)
  } else {
    run_on_files(example_table, damaged(example_poem, position, new_byte))
  }

  match result.exit_code {
    0 => expect result.stdout.starts_with("Every line fits")
    1 => expect result.stdout.starts_with("No meter fits") and result.stdout.contains(" fails ")
    else => expect result.exit_code == 2
      and result.stdout == ""
      and result.stderr.starts_with("taqti: {name}:")
  }
}
