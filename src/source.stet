// What the two kinds of input file have in common: comments, blank lines and mistakes.
import unicode

pub data Line { number: Int, text: Text }

// A mistake in a file. It has no line number if it's about the whole file.
pub data Mistake { line_number: Int?, message: Text }

pub fn Line.mistake(self, message: Str) -> Mistake { Mistake { line_number: @number, message } }

pub fn Line.is_blank_or_comment(self) -> Bool { @text.is_empty() or @text.starts_with("#") }

// Names a character that a message can't show, or that looks like another.
pub fn code_point(char: Char) -> Text { "U+{Int(char).hex(4).upper_ascii()}" }

// Returns text as a reader sees it, with no invisible characters and single spaces between its
// words. That's for judging it only, since Urdu spelling needs the invisible non-joiner.
pub fn as_seen(text: Str) -> Text {
  var visible = ""
  for char in text.chars {
    if not unicode.is_default_ignorable(char) { visible.push_char(char) }
  }

  unicode.words(visible).join(" ")
}

// Passes on the lines, trimmed and without direction marks. Each is handled before the next is
// looked at, so that the first mistake in the file is the one reported.
pub fn each_line(contents: [u8], handle: fn(Line) fails Mistake) {
  for index, bytes in contents.lines() {
    handle(Line { number: index + 1, text: unicode.trim(visible_text(bytes, index + 1)) })
  }
}

// Control characters are refused even in a comment, since a lone CR would hide the lines after it.
fn visible_text(bytes: [u8], line_number: Int) -> Text {
  raw = bytes.utf8() else fail Mistake { line_number, message: "the text isn't UTF-8" }
  var text = ""
  for char in raw.chars {
    if is_direction_mark(char) { continue }
    if char != '\t' and char.is_unsafe_to_print() {
      fail Mistake { line_number, message: "there's a control character, {code_point(char)}" }
    }

    text.push_char(char)
  }

  text
}

// Text editors put these invisible characters around punctuation in Urdu text. U+FEFF begins some
// files, and is left where two were joined.
fn is_direction_mark(char: Char) -> Bool {
  Int(char) is 0x061c | 0x200e | 0x200f | 0x202a..=0x202e | 0x2066..=0x2069 | 0xfeff
}
