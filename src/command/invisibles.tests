// An invisible character changes none of the command's answers.
import unicode
import server/scenarios { CommandResult }
import ../drawn
import ../main { run_on_files, run_on_input }
import ./samples { khafif_table, second_line, small_table }

test "invisible characters aren't refused, and only a syllable's own are printed" with scenarios {
  stdout = """
    Every line fits 1 meter:
      Khafīf

    Line 2 fits Khafīf:
      di- le\u{200c}~ nā= dāñ=  /  tu- jhe~ hu- ā~  /  kyā= hai~
      - - = =           /  - = - =          /  = =

    Line 4 fits Khafīf:
      = - = =  /  - = - =  /  = =
      = - = =  /  - = - =  /  = =

    """

  poem_text = """
    \u{200b}# Ghalib
    di- le\u{200c}~ nā=\u{200c} dāñ= \u{200b} tu- jhe~ hu- ā~ kyā= hai~
    \u{200b}
    \u{200c}=-== -=\u{200c}-= ==
    """

  table_text = """
    \u{200b}
    \u{200b}meter Khafīf: =-\u{200c}== | --== / -=-= / == | --= / (-)\u{200b}
    """

  expect run_on_input(table_text, poem_text) == CommandResult { stdout }
}

test "byte-order marks, direction marks and CR LF can come with invisible characters"
    with scenarios {
  stdout = """
    Every line fits 1 meter:
      M one

    Line 2 fits M one:
      hu- ā~  /  kyā= hai~
      - =     /  = =
      fa\u{200c}ʿal   /  = =

    """

  table_text = "\u{feff}foot fa\u{200c}ʿal: -=\r\n\r\nmeter M \t one: faʿal / = =\r\u{200b}\n"
  poem_text = "\u{feff}# a note\r\n\u{200f}hu- ā~\u{200f} kyā= hai~\r\u{200b}\n"
  expect run_on_files(table_text, poem_text) == CommandResult { stdout }
}

test "an invisible character doesn't hide a stray dash or a number" with scenarios {
  (typed, seen) = each(
    ("di- le~ nā= dāñ= --\u{200c} tu- jhe~ hu- ā~ kyā= hai~", "di- le~ nā= dāñ= -- tu- jhe~"),
    ("\u{200b}#\u{200c}3 =-== -=-= =", "#3 =-== -=-= ="),
  )

  result = run_on_input(khafif_table, "{second_line}\n{typed}", "--mend")
  expect result.exit_code == 2 and result.stderr.starts_with("taqti: standard input:2: ")
  expect result == run_on_input(khafif_table, "{second_line}\n{seen}", "--mend")
}

const zero_width = "\u{200b}\u{200c}\u{200d}\u{2060}"

fn inserted(text: Str, at: Int, char: Char) -> Text {
  var chars = text.char_list()
  chars.insert(at % (chars.size + 1), char)
  chars.map(each => "{each}").join("")
}

fn without_zero_width(text: Str) -> Text {
  unicode.split_where(text, char => zero_width.chars.has(char)).join("")
}

// Returns all that an editor can see of a run.
fn seen_result(table_text: Str, poem_text: Str) -> CommandResult {
  result = run_on_input(table_text, poem_text, "--mend")
  CommandResult {
    ..result,
    stdout: without_zero_width(result.stdout),
    stderr: without_zero_width(result.stderr),
  }
}

test "an invisible character at any place changes nothing that can be seen" with scenarios {
  (sound_table, sound_poem) =
    ("foot a b: = -\r\n#1\n\nmeter M: a b | == / (-)", "# 3\r\n\n=~ d-\n= -")
  (table_text, poem_text) = each(
    (sound_table, sound_poem),
    (each("foot =: =", "meter M: =- =", "meter M: = /", "meter M: =~", "meterM: ="), "="),
    (
      "meter M: =",
      each("a= --", "(1)-", " #3", "x=", "_=", "a=-", "=a", "\u{ad}", "=\r\r\n", "=\r"),
    ),
  )

  expected = seen_result(table_text, poem_text)
  for at in 0..=table_text.char_count() {
    expect seen_result(inserted(table_text, at, '\u{200b}'), poem_text) == expected
  }

  for at in 0..=poem_text.char_count() {
    expect seen_result(table_text, inserted(poem_text, at, '\u{200c}')) == expected
  }
}

data Keystroke { is_in_table: Bool, at: u16, key: u8 }

fn with_keystrokes(files: (Text, Text), strokes: [Keystroke], keys: Str) -> (Text, Text) {
  var typed = copy files
  for stroke in strokes {
    edit text = if stroke.is_in_table { typed.0 } else { typed.1 }
    text = inserted(text, stroke.at, keys.char_list()[Int(stroke.key) % keys.char_count()])
  }

  typed
}

test "invisible characters never change an answer, even for files with a slip" (
  input: drawn.Input,
  slip: Keystroke?,
  invisibles: List<Keystroke>,
) with scenarios {
  var plain =
    (without_zero_width(input.table_file()), without_zero_width(drawn.poem_file(input.lines())))
  if slip is some(stroke) {
    plain = with_keystrokes(plain, [stroke], " -=#3(|\r\n\u{ad}\u{200f}")
  }

  typed = with_keystrokes(plain, invisibles, zero_width)
  (result, expected) = (seen_result(typed.0, typed.1), seen_result(plain.0, plain.1))
  expect result.exit_code == expected.exit_code

  // A name keeps an invisible character that's between two of its spaces, and so both spaces.
  expect result.stdout.words().list() == expected.stdout.words().list()
  expect result.stderr.words().list() == expected.stderr.words().list()
}

test "soft hyphens, direction marks and control characters aren't among the invisible ones"
    with scenarios {
  for line in ["\u{ad}", "\u{ad}# note", "==-\u{ad}", "=\u{ad}=-", "==-\r\u{200f}", "\u{7}"] {
    expect run_on_input(small_table, "{line}\n==-").stderr.starts_with("taqti: standard input:1:")
  }

  for line in ["\u{ad}", "\u{ad}meter B: =", "meter B: =\u{ad}-", "foot b: =\u{ad}"] {
    expect seen_result("{line}\nmeter A: =", "=").stderr.starts_with("taqti: table:1:")
  }

  expect seen_result("foot a\u{ad}b: =\nmeter A: ab", "#\u{ad}3\nd\u{200f}il=").stdout
    .ends_with("Line 2 fits A:\n  dil=\n  =\n  a\u{ad}b\n")
}
