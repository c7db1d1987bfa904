// What the two kinds of input file have in common: comments, blank lines and mistakes.
import unicode
import ./invisibles

// `typed` still has its invisible characters.
pub data Line { number: Int, typed: Str }

// A numbered line begins with # and then directly a digit, as `#3` does.
pub type LineKind = blank | comment | numbered | content

// A mistake in a file. It has no line number if it's about the whole file.
pub data Mistake { line_number: Int?, message: Text }

pub fn Line.mistake(self, message: Str) -> Mistake { Mistake { line_number: @number, message } }

pub fn Line.kind(self) -> LineKind {
  match invisibles.judged_start(@typed, 2) {
    [] => :blank
    ['#', next] if unicode.is_digit(next) => :numbered
    ['#', ..] => :comment
    else => :content
  }
}

// Names a character that a message can't show, or that looks like another.
pub fn code_point(char: Char) -> Text { "U+{Int(char).hex(4).upper_ascii()}" }

// Passes on the lines, trimmed and without direction marks. Each is handled before the next is
// looked at, so that the first mistake in the file is the one reported.
pub fn each_line(contents: [u8], handle: fn(Line) fails Mistake) {
  rows = contents.split('\n').list()
  for index, bytes in rows {
    line_number = index + 1
    raw = bytes.utf8() else fail Mistake { line_number, message: "the text isn't UTF-8" }

    // CR LF is a line ending even with invisible characters between the two.
    is_ended = line_number < rows.size
    row = if is_ended { invisibles.strip_suffix(raw, "\r") else raw } else { raw }
    printable = printable_text(row, line_number)
    handle(Line { number: line_number, typed: invisibles.trim(printable) })
  }
}

// Control characters are refused even in a comment, since a lone CR would hide the lines after it.
fn printable_text(row: Str, line_number: Int) -> Text {
  var text = ""
  for char in row.chars {
    if invisibles.is_direction_mark(char) { continue }
    if char != '\t' and char.is_unsafe_to_print() {
      fail Mistake { line_number, message: "there's a control character, {code_point(char)}" }
    }

    text.push_char(char)
  }

  text
}
