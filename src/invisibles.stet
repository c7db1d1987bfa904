// The rule on invisible characters. A non-joiner, a zero-width space or the like never changes how
// a file is read, but Urdu spelling needs some to be printed. So the code names two kinds of text:
//
// - Typed text still has them. It's cut into pieces, and names and syllables are printed from it.
// - Judged text has none. It alone decides what a piece means, and whether it's refused.
import unicode

pub fn as_judged(typed: Str) -> Text {
  claim result.char_list() == typed.char_list().filter(char => not is_invisible(char))

  // Most text has none, and copying it whole is much quicker.
  if typed.is_ascii() or not typed.chars.any(char => is_invisible(char)) { return typed }

  var judged = ""
  for char in typed.chars {
    if not is_invisible(char) { judged.push_char(char) }
  }

  judged
}

// Returns the first characters of the judged text, without going through the rest.
pub fn judged_start(typed: Str, count: Size) -> List<Char> {
  var chars = List<Char>()
  for char in typed.chars {
    if chars.size == count { break }
    if not is_invisible(char) { chars.push(char) }
  }

  chars
}

// Trims spaces and invisible characters, but for those that touch the text and so may spell it.
// What's left has no space at either end once it's judged.
pub fn trim(typed: Str) -> Str {
  (before, rest) = unicode.split_prefix_where(typed, char => is_blank(char))
  if rest.is_empty() { return "" }
  (_, after) = unicode.split_suffix_where(rest, char => is_blank(char))
  (left, _) = unicode.split_suffix_where(before, char => is_invisible(char))
  (_, right) = unicode.split_prefix_where(after, char => is_invisible(char))
  typed[left.size..typed.size - right.size]
}

// Returns what comes before the run of characters that ends the text, with the invisible characters
// that touch it. That's empty if it would have nothing else.
pub fn before_ending(typed: Str, is_in_ending: fn(Char) -> Bool) -> Str {
  (start, ending) =
    unicode.split_suffix_where(typed, char => is_in_ending(char) or is_invisible(char))
  if start.is_empty() { return "" }
  (touching, _) = unicode.split_prefix_where(ending, char => is_invisible(char))
  typed[..start.size + touching.size]
}

// Strips a suffix, and any invisible characters that come after it.
pub fn strip_suffix(typed: Str, suffix: Str) -> Str? {
  (rest, _) = unicode.split_suffix_where(typed, char => is_invisible(char))
  rest.strip_suffix(suffix)
}

// Text editors put these around punctuation in Urdu text. U+FEFF begins some files, and is left
// where two were joined. They're dropped as a file is read, so even typed text has none.
pub fn is_direction_mark(char: Char) -> Bool {
  Int(char) is 0x061c | 0x200e | 0x200f | 0x202a..=0x202e | 0x2066..=0x2069 | 0xfeff
}

// This can be seen at the end of a line, so judged text still has it.
pub const soft_hyphen = '\u{ad}'

// Outside this module, only proofs ask this. Code tests judged text instead.
pub fn is_invisible(char: Char) -> Bool {
  unicode.is_default_ignorable(char) and char != soft_hyphen and not is_direction_mark(char)
}

fn is_blank(char: Char) -> Bool { char.is_space() or is_invisible(char) }
