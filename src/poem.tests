fn mistake_in(text: Str) -> Text {
  _ = parse(text) catch mistake { return "{mistake.line_number else 0}: {mistake.message}" }
  "none"
}

test "a line has syllables with their marks, bare marks, or both" {
  syllables: List<Syllable> = [
    Syllable { text: "دا", mark: :flexible },
    Syllable { text: "", mark: :long },
    Syllable { text: "", mark: :short },
    Syllable { text: "xaa", mark: :long },
  ]

  expect parse("# title\nدا~ =-\u{a0}xaa=\n") == [Verse { line_number: 2, syllables }]
}

test "a syllable needs exactly one mark, at its end" {
  expect mistake_in("=\ndil naa=") == `2: "dil" has to end with a mark: =, - or ~`
  expect mistake_in("=dil") == `1: "=dil" has to end with a mark: =, - or ~`
  expect mistake_in("di-le=") == `1: "di-le=" has more than one mark: put a space between syllables`
  expect mistake_in("dil=-") == `1: "dil=-" has more than one mark: put a space between syllables`
}

test "a handbook's x isn't taken for a syllable's text" {
  word = each("x=", "X-", "=-x=", "x")
  expect mistake_in(word) == "1: \"{word}\" has an x for a mark: write ~ for a flexible syllable"
}

test "an empty poem is refused, since every meter would fit it" {
  expect mistake_in(each("", "# title\n\n")) == "0: the poem has no lines"
}

type Spelling = bare | spaced | roman | urdu
type WrittenLine = List<(Spelling, Mark)> where it.size > 0
type WrittenPoem = List<WrittenLine> where it.size > 0

test "every mark that's written is read back, in order" (lines: WrittenPoem) {
  text = lines
    .map(
      line => line
        .map(((spelling, mark)) => match spelling {
          :bare => "{mark.symbol}"
          :spaced => " {mark.symbol} "
          :roman => " daa;N{mark.symbol} "
          :urdu => " \u{200f}داں{mark.symbol}\u{200f} "
        })
        .join("")
    )
    .join("\n")

  expect parse(text).map(verse => verse.marks()) == lines.map(line => line.map(((_, mark)) => mark))
}
