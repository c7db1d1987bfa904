// What the two kinds of input file have in common: comments, blank lines and mistakes.
import unicode

pub data Line { number: Int, text: Text }

// A mistake in a file. It has no line number if it's about the whole file.
pub data Mistake { line_number: Int?, message: Text }

pub fn Line.mistake(self, message: Str) -> Mistake { Mistake { line_number: @number, message } }

pub fn Line.is_blank_or_comment(self) -> Bool {
  first = @text.chars.first_where(char => not is_invisible(char))
  first is none or first == '#'
}

// Names a character that a message can't show, or that looks like another.
pub fn code_point(char: Char) -> Text { "U+{Int(char).hex(4).upper_ascii()}" }

// A non-joiner, a zero-width space or the like, which never changes how a file is read. A soft
// hyphen can be seen at the end of a line, and direction marks have their own rule.
pub fn is_invisible(char: Char) -> Bool {
  unicode.is_default_ignorable(char) and char != '\u{ad}' and not is_direction_mark(char)
}

pub fn is_blank(char: Char) -> Bool { char.is_space() or is_invisible(char) }

pub fn without_invisibles(text: Str) -> Text {
  unicode.split_where(text, char => is_invisible(char)).join("")
}

// Trims spaces and invisible characters, but for those that touch the text and so may spell it.
pub fn trim(text: Str) -> Str {
  (before, rest) = unicode.split_prefix_where(text, char => is_blank(char))
  if rest.is_empty() { return "" }
  (_, after) = unicode.split_suffix_where(rest, char => is_blank(char))
  (left, _) = unicode.split_suffix_where(before, char => is_invisible(char))
  (_, right) = unicode.split_prefix_where(after, char => is_invisible(char))
  text[left.size..text.size - right.size]
}

// Returns text as a reader sees it, with no invisible characters or soft hyphens, and single spaces
// between its words. That's for judging it only, since Urdu spelling needs the non-joiner.
pub fn as_seen(text: Str) -> Text {
  var visible = ""
  for char in text.chars {
    if not unicode.is_default_ignorable(char) { visible.push_char(char) }
  }

  unicode.words(visible).join(" ")
}

// Passes on the lines, trimmed and without direction marks. Each is handled before the next is
// looked at, so that the first mistake in the file is the one reported.
pub fn each_line(contents: [u8], handle: fn(Line) fails Mistake) {
  rows = contents.split('\n').list()
  for index, bytes in rows {
    line_number = index + 1
    raw = bytes.utf8() else fail Mistake { line_number, message: "the text isn't UTF-8" }
    row = if line_number < rows.size { without_carriage_return(raw) } else { raw }
    handle(Line { number: line_number, text: trim(printable_text(row, line_number)) })
  }
}

// CR LF is a line ending even with invisible characters between the two.
fn without_carriage_return(row: Str) -> Str {
  (rest, _) = unicode.split_suffix_where(row, char => is_invisible(char))
  rest.strip_suffix("\r") else row
}

// Control characters are refused even in a comment, since a lone CR would hide the lines after it.
fn printable_text(row: Str, line_number: Int) -> Text {
  var text = ""
  for char in row.chars {
    if is_direction_mark(char) { continue }
    if char != '\t' and char.is_unsafe_to_print() {
      fail Mistake { line_number, message: "there's a control character, {code_point(char)}" }
    }

    text.push_char(char)
  }

  text
}

// Text editors put these invisible characters around punctuation in Urdu text. U+FEFF begins some
// files, and is left where two were joined.
fn is_direction_mark(char: Char) -> Bool {
  Int(char) is 0x061c | 0x200e | 0x200f | 0x202a..=0x202e | 0x2066..=0x2069 | 0xfeff
}
