// These tests run the real main on a simulated machine.
import tasks
import server/scenarios { CommandResult, run_command, start_command, write_file }
import ./drawn
import ./printout

const example_table: [u8] = embed "../examples/meters.txt"
const example_poem: [u8] = embed "../examples/ghalib.txt"
const small_table = "meter A: == / - / (-)\nmeter B: =- | -- / -\n"

fn with_tool(scene: fn()) {
  scenarios.run(main, autostart: false, files: [("table", small_table)], scene)
}

test "Ghalib's ghazal is in Khafif" with scenarios {
  with_tool(() => {
    write_file("table", example_table)
    write_file("poem", example_poem)
    result = run_command("table poem")
    expect result.exit_code == 0
    expect result.stdout.starts_with("Every line fits 1 meter:\n  Khafīf musaddas makhbūn\n\n")
    expect result.stdout.count("fits Khafīf") == 4
  })
}

test "when several meters fit, all are shown" with scenarios {
  stdout = """
    Every line fits 2 meters:
      A
      B

    Line 1 fits A:
      a= b~  /  c-
      = =    /  -

    Line 1 fits B:
      a= b~  /  c-
      = -    /  -

    """

  with_tool(() => {
    expect run_command("table", input: "a= b~ c-") == CommandResult { stdout }
  })
}

test "a poem with a line that fails has no meter, and exits with 1" with scenarios {
  stdout = """
    No meter fits every line.

    Line 1 fits A:
      = =  /  -
      = =  /  -

    Line 3 fails A at syllable 3: it's long, and only a short one can come here.
      = = [=]

    """

  with_tool(() => {
    expect run_command("table", input: "==-\n\n===\n") == CommandResult { exit_code: 1, stdout }
  })
}

fn check_printout(table_file: [u8], all: [Meter], lines: [drawn.Line]) {
  with_tool(() => {
    write_file("table", table_file)
    result = run_command("table", input: drawn.poem_file(lines))
    expect result.stderr == ""
    expect printout.read_back(result.stdout) == printout.expected(all, lines)
    expect result.exit_code == if printout.shared_meters(all, lines).is_empty() { 1 } else { 0 }
  })
}

test "what's printed reads back as the model says" (input: drawn.Input) with scenarios {
  check_printout(input.table_file(), input.meters(), input.lines())
}

test "a slip at any syllable of a real meter reads back as the model says" with scenarios {
  all = meters.parse(example_table)
  check_printout(example_table, all, drawn.every_slip(all[each(0..all.size)]))
}

test "--mend goes on to the nearest meters, and the changes that each line needs" with scenarios {
  mends = """

    The poem is 8 changes away from 2 meters:
      B
      A

    Line 4 needs 8 changes to fit B.

    Line 2 needs 8 changes to fit A.

    """

  with_tool(() => {
    write_file("table", "meter B: ==== / ====\nmeter C: =\nmeter A: ---- / ----")
    write_file("poem", "# a couplet\n==== ====\n\n---- ----")
    stdout = run_command("table poem").stdout + mends
    expect run_command("--mend table poem") == CommandResult { exit_code: 1, stdout }
  })
}

test "--mend changes nothing for a poem that has a meter, or is refused" with scenarios {
  input = each("==-\n=~-", "==-\ndil", "")
  with_tool(() => {
    expect run_command("--mend table", input: input) == run_command("table", input: input)
  })
}

fn refusal(message: Str) -> CommandResult {
  CommandResult { exit_code: 2, stderr: "taqti: {message}\n" }
}

test "bad input exits with 2, names its place, and prints no results" with scenarios {
  with_tool(() => {
    write_file("typo", "meter A: =\nmeter B: falun")
    write_file("utf16", [u8(0xff), 0xfe, '=', 0])
    expect run_command("typo", input: "=")
      == refusal(`typo:2: no foot named "falun" is defined above`)
    expect run_command("table", input: "==-\ndil")
      == refusal(`standard input:2: "dil" has to end with a mark: =, - or ~`)
    expect run_command("table", input: "") == refusal("standard input: the poem has no lines")
    expect run_command("table utf16") == refusal("utf16:1: the text isn't UTF-8")
    expect run_command("table absent") == refusal("absent: no such file or folder")
    expect run_command("").exit_code == 2
  })
}

test "an en dash can't make a line fit with a syllable lost" with scenarios {
  with_tool(() => {
    write_file("table", example_table)
    expect run_command("table", input: "=-== -=-= –= =") == refusal(
      `standard input:1: "–=" has U+2013, which isn't a mark or a letter: write =, - or ~`
    )

    expect run_command("table", input: "=-== -=-= -= =").stdout
      .contains("Line 1 fails Khafīf musaddas makhbūn at syllable 10:")
  })
}

test "a later control character doesn't hide an earlier mistake" with scenarios {
  with_tool(() => {
    write_file("typos", "meter A: =\nmeter B: falun\nmeter C: \u{7}=")
    expect run_command("typos", input: "=")
      == refusal(`typos:2: no foot named "falun" is defined above`)
  })
}

type LineKind = valid | blank | comment | bad_notation | control_character | not_utf8

fn line_of(kind: LineKind, valid: Str) -> List<u8> {
  match kind {
    :valid => concat([valid, "\n"])
    :blank => concat([" \r\n"])
    :comment => concat(["# note\n"])
    :bad_notation => concat([valid, " falun\n"])
    :control_character => concat([valid, "\u{7}\n"])
    :not_utf8 => concat([valid, [u8(0x96)], "\n"])
  }
}

test "the first mistake in a file is refused with its line number" (
  is_table: Bool,
  kinds: List<LineKind>,
) with scenarios {
  var contents = List<u8>()
  for index, kind in kinds + [LineKind.bad_notation] {
    contents.append(line_of(kind, if is_table { "meter M{index}: ==-" } else { "==-" }))
  }

  good_lines =
    kinds.find_where(kind => kind is :bad_notation | :control_character | :not_utf8) else kinds.size
  name = if is_table { "table" } else { "poem" }
  with_tool(() => {
    write_file("poem", "==-")
    write_file(name, contents)
    result = run_command("table poem")
    expect result.exit_code == 2 and result.stdout == ""
    expect result.stderr.starts_with("taqti: {name}:{good_lines + 1}: ")
  })
}

test "a reader that goes away ends the tool with 141" with scenarios {
  with_tool(() => {
    write_file("poem", "==-")
    process = start_command("table poem")
    process.close_output()
    expect process.wait_for_exit(1m) == 141
  })
}

// Changes one byte of a valid input, or truncates the input there.
fn damaged(input: [u8], position: u16, new_byte: u8?) -> List<u8> {
  var bytes = copy input
  index = Int(position) % bytes.size
  if new_byte is some(byte) { bytes[index] = byte } else { bytes.truncate(index) }
  bytes
}

test "damaged input is either scanned or refused" (is_table: Bool, position: u16, new_byte: u8?)
    with scenarios {
  with_tool(() => {
    write_file("table", example_table)
    write_file("poem", example_poem)
    (name, input) = if is_table { ("table", example_table) } else { ("poem", example_poem) }
    write_file(name, damaged(input, position, new_byte))
    result = run_command("table poem")
    match result.exit_code {
      0 => expect result.stdout.starts_with("Every line fits")
      1 => expect result.stdout.starts_with("No meter fits") and result.stdout.contains(" fails ")
      else => expect result.exit_code == 2
        and result.stdout == ""
        and result.stderr.starts_with("taqti: {name}:")
    }
  })
}
