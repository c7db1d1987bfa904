// A model of a screen that orders text by Unicode's bidirectional algorithm, as far as the output
// needs one. It calls none of the program's functions.
import unicode

// Returns the stretches of a row that are shown from right to left. Each runs from one Urdu letter
// to the last that no left-to-right letter or U+200E parts from it, and takes along the marks and
// slashes between them. If a row's first letter is Urdu, a screen may turn the whole row around.
pub fn reversed_stretches(row: Str) -> List<Text> {
  first = row.chars.first_where(char => is_urdu(char) or is_left_to_right(char))
  if first is some(letter) and is_urdu(letter) { return [row] }

  unicode
    .split_where(row, char => is_left_to_right(char))
    .map(part => copy unicode.trim_where(part, char => not is_urdu(char)))
    .filter(stretch => not stretch.is_empty())
}

fn is_urdu(char: Char) -> Bool { unicode.script(char) == :arabic }

fn is_left_to_right(char: Char) -> Bool {
  char == '\u{200e}' or (unicode.is_letter(char) and not is_urdu(char))
}
