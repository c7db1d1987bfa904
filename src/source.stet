// What the two kinds of input file have in common: comments, blank lines and mistakes.
import unicode

pub data Line { number: Int, text: Text }

// A mistake in a file. It has no line number if it's about the whole file.
pub data Mistake { line_number: Int?, message: Text }

pub fn Line.mistake(self, message: Str) -> Mistake { Mistake { line_number: @number, message } }

// Returns the lines that aren't blank or comments, trimmed and without direction marks.
pub fn content_lines(text: Str) -> List<Line> {
  var lines = List<Line>()
  for index, raw in text.lines() {
    line = Line { number: index + 1, text: unicode.trim(visible_text(raw, index + 1)) }
    if not (line.text.is_empty() or line.text.starts_with("#")) { lines.push(line) }
  }

  lines
}

// Control characters are refused even in a comment, since a lone CR would hide the lines after it.
fn visible_text(raw: Str, line_number: Int) -> Text {
  var text = ""
  for char in raw.chars {
    if is_direction_mark(char) { continue }
    if char != '\t' and char.is_unsafe_to_print() {
      code = Int(char).hex(4).upper_ascii()
      fail Mistake { line_number, message: "there's a control character, U+{code}" }
    }

    text.push_char(char)
  }

  text
}

// Text editors put these invisible characters around punctuation in Urdu text. U+FEFF is left
// where two files were joined.
fn is_direction_mark(char: Char) -> Bool {
  Int(char) is 0x061c | 0x200e | 0x200f | 0x202a..=0x202e | 0x2066..=0x2069 | 0xfeff
}

test "comments and blank lines are skipped, but counted" {
  expect content_lines("\u{feff}# title\r\n\r\n  a\tb \r\n \u{200f}# note\nc")
    == [Line { number: 3, text: "a\tb" }, Line { number: 5, text: "c" }]
}

test "direction marks are dropped, and the non-joiner that Urdu spelling uses is kept" {
  expect content_lines("\u{202b}a\u{200c}b=\u{200f}\u{202c}")
    == [Line { number: 1, text: "a\u{200c}b=" }]
}

test "a line break of another kind can't join two lines" {
  expect content_lines("a\n# note\rb") fails Mistake {
    line_number: 2,
    message: "there's a control character, U+000D",
  }

  expect content_lines("a\u{2028}b") fails Mistake {
    line_number: 1,
    message: "there's a control character, U+2028",
  }
}
