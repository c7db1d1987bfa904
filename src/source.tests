// Writes the mistake that a parser finds as "LINE: MESSAGE", where line 0 is the whole file.
pub fn mistake_in<T: Owned>(parse: fn([u8]) -> T fails Mistake, text: Str) -> Text {
  _ = parse(text) catch mistake { return "{mistake.line_number else 0}: {mistake.message}" }
  "none"
}

// Returns each line's number and its typed text.
fn content_lines(contents: [u8]) -> List<(Int, Text)> {
  var lines = List<(Int, Text)>()
  each_line(contents, line => if line.kind() == :content { lines.push((line.number, line.typed)) })
  lines
}

test "comments and blank lines are skipped, but counted" {
  expect content_lines("\u{feff}# title\r\n\r\n  a\tb \r\n \u{200f}# note\nc")
    == [(3, "a\tb"), (5, "c")]
}

test "direction marks are dropped, and the non-joiner that Urdu spelling uses is kept" {
  expect content_lines("\u{202b}a\u{200c}b=\u{200f}\u{202c}") == [(1, "a\u{200c}b=")]
}

test "a line break of another kind can't join two lines" {
  expect content_lines("a\n# note\rb") fails Mistake {
    line_number: 2,
    message: "there's a control character, U+000D",
  }

  expect content_lines("a\u{2028}b") fails Mistake {
    line_number: 1,
    message: "there's a control character, U+2028",
  }
}

test "a byte that isn't UTF-8 is refused with its line number, even in a comment" {
  expect content_lines(concat(["a\r\n\n", each("", "# "), [u8(0xe2), 0x80], "\nb"])) fails Mistake {
    line_number: 3,
    message: "the text isn't UTF-8",
  }
}
