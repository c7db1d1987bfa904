import ./meters
import ./poem

// Writes the mistake that a parser finds as "LINE: MESSAGE", where line 0 is the whole file.
pub fn mistake_in<T: Owned>(parse: fn([u8]) -> T fails Mistake, text: Str) -> Text {
  _ = parse(text) catch mistake { return "{mistake.line_number else 0}: {mistake.message}" }
  "none"
}

fn content_lines(contents: [u8]) -> List<Line> {
  var lines = List<Line>()
  each_line(contents, line => if not line.is_blank_or_comment() { lines.push(line) })
  lines
}

test "comments and blank lines are skipped, but counted" {
  expect content_lines("\u{feff}# title\r\n\r\n  a\tb \r\n \u{200f}# note\nc")
    == [Line { number: 3, text: "a\tb" }, Line { number: 5, text: "c" }]
}

test "direction marks are dropped, and the non-joiner that Urdu spelling uses is kept" {
  expect content_lines("\u{202b}a\u{200c}b=\u{200f}\u{202c}")
    == [Line { number: 1, text: "a\u{200c}b=" }]
}

test "a line break of another kind can't join two lines" {
  expect content_lines("a\n# note\rb") fails Mistake {
    line_number: 2,
    message: "there's a control character, U+000D",
  }

  expect content_lines("a\u{2028}b") fails Mistake {
    line_number: 1,
    message: "there's a control character, U+2028",
  }
}

test "a byte that isn't UTF-8 is refused with its line number, even in a comment" {
  expect content_lines(concat(["a\r\n\n", each("", "# "), [u8(0xe2), 0x80], "\nb"])) fails Mistake {
    line_number: 3,
    message: "the text isn't UTF-8",
  }
}

test "in all of Unicode, an invisible character is kept only in a syllable's text or a name" {
  for code in 0..0x110000 {
    char = Char.of(u32(code)) else continue
    is_as_before = char.is_unsafe_to_print() or char is '\u{ad}' | '\u{feff}'
    if is_as_before or not unicode.is_default_ignorable(char) { continue }

    // Each * stands for the character.
    table_text = "*\n* *foot* *a*: *=*-*\n*meter* * *M* * N* *: * *(* a *)* */* =* * *-*"
    meter = meters.parse(table_text.replace("*", "{char}"))[0]
    expect meter.name == "*M* * N*".replace("*", "{char}")
    expect meter.slots[0].feet[1].name == "{char}a{char}"
    expect meter.slots.map(slot => slot.feet.map(foot => foot.lengths.size)) == [[0, 2], [2]]

    verses = poem.parse("* *\n* *#*\n*d*i*-* * *=*~*".replace("*", "{char}"))
    expect verses.map(verse => verse.marks()) == [[:short, :long, :flexible]]
    expect verses[0].syllables.map(syllable => copy syllable.text)
      == ["{char}d{char}i{char}", "", ""]
  }
}
