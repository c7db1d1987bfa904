import ./source { mistake_in }

test "a line has syllables with their marks, bare marks, or both" {
  syllables: List<Syllable> = [
    Syllable { text: "دا", mark: :flexible },
    Syllable { text: "", mark: :long },
    Syllable { text: "", mark: :short },
    Syllable { text: "xaa", mark: :long },
  ]

  expect parse("# title\nدا~ =-\u{a0}xaa=\n") == [Verse { line_number: 2, syllables }]
}

test "a syllable needs exactly one mark, at its end" {
  expect mistake_in(parse, "=\ndil naa=") == `2: "dil" has to end with a mark: =, - or ~`
  expect mistake_in(parse, "=dil") == `1: "=dil" has to end with a mark: =, - or ~`
  expect mistake_in(parse, "di-le=")
    == `1: "di-le=" has more than one mark: put a space between syllables`
  expect mistake_in(parse, "dil=-")
    == `1: "dil=-" has more than one mark: put a space between syllables`
}

test "of two mistakes in a line, the same one is always reported" {
  (line, message) = each(
    ("x\u{ad}=", "\"x\u{ad}=\" has an x for a mark"),
    ("a–", `"a–" has U+2013`),
    ("a-–=", `"a-–=" has U+2013`),
    ("a-b", `"a-b" has to end with a mark`),
    ("1", `"1" has to end with a mark`),
    ("1=-", `"1=-" has more than one mark`),
    ("_-_=", `"_-_=" has more than one mark`),
    ("_1=", `"_1=" has a number and no letter`),
    ("_= x=", `"_=" has no letter before its mark`),
    ("a= - _=", `"_=" has no letter before its mark`),
    ("#3 x=", "the line begins with # and a number"),
  )

  expect mistake_in(parse, line).starts_with("1: {message}")
}

test "a refusal quotes only the invisible characters that come before a word's last marks" {
  // Each * stands for a non-joiner.
  (line, quoted) = each(("*a*-*b*=*", "*a*-*b*="), ("*a*", "*a*"), ("a= *-*-*", "--"))
  expect mistake_in(parse, line.replace("*", "\u{200c}"))
    .starts_with("1: \"{quoted.replace("*", "\u{200c}")}\" ")
}

test "a handbook's x isn't taken for a syllable's text" {
  word = each("x=", "X-", "=-x=", "x")
  expect mistake_in(parse, word)
    == "1: \"{word}\" has an x for a mark: write ~ for a flexible syllable"
}

test "a non-joiner doesn't hide a handbook's x" {
  expect mistake_in(parse, "=-== -=-= x\u{200c}= =")
    == "1: \"x\u{200c}=\" has an x for a mark: write ~ for a flexible syllable"
}

test "a dash or a sign that could pass for a mark is refused, wherever it is in a word" {
  // These are dashes, then other forms of = and ~, and then the signs that handbooks use.
  signs = "‐‑‒–—―−⁃﹣－─˗\u{ad}" + "＝═꞊～∼˜⁓≈" + "⏑⏒⏓˘¯ˉ×"
  for sign in signs.chars {
    for word in ["{sign}", "{sign}=", "={sign}=", "dil{sign}=", "di{sign}le~", "دل{sign}-"] {
      expect mistake_in(parse, "=\n= {word} =")
        == "2: \"{word}\" has {source.code_point(sign)}, which isn't a mark or a letter: "
          + "write =, - or ~"
    }
  }
}

test "a breve, macron or tilde with no letter under it isn't a syllable's text" {
  // Text that's copied from a PDF often has a space and a combining accent for ˘, ¯ or ˜.
  word = "{each("\u{306}", "\u{304}", "\u{303}", "_\u{306}")}="
  expect mistake_in(parse, "=-== -=-= {word} =")
    == "1: \"{word}\" has no letter before its mark: a mark is =, - or ~"
}

test "a line or a tie between two syllables doesn't make them one" {
  for sign in "‾‿ˍー＿︶".chars {
    expect mistake_in(parse, "di{sign}le~")
      == "1: \"di{sign}le~\" has {source.code_point(sign)}, which isn't a mark or a letter: "
        + "write =, - or ~"
  }
}

test "punctuation isn't taken for a syllable's text" {
  // After the ASCII ones come the tatweel and Urdu's full stop, which both look like dashes.
  text = each("_", ".", "+", "^", "/", "|", "__", "\u{640}", "\u{6d4}", "_\u{200b}", "_\u{fe0f}")
  expect mistake_in(parse, "= {text}= =")
    == "1: \"{text}=\" has no letter before its mark: a mark is =, - or ~"
}

test "an invisible character isn't taken for a syllable's text" {
  expect parse("= {each("\u{200b}", "\u{fe0f}")}= -") == parse("= = -")
}

test "a syllable's text can be in any script, with punctuation beside it" {
  text = each(
    "ʿish",
    "ʿ",
    "'",
    "’",
    "\u{650}",
    "کـ",
    "ہے۔",
    "दिल",
    "“kyā?”",
    "[a]",
    ";xaa",
    "3ish",
    "di/le",
  )
  expect parse("{text}~")[0].syllables == [Syllable { text, mark: :flexible }]
}

test "an empty poem is refused, since every meter would fit it" {
  expect mistake_in(parse, each("", "# title\n\n")) == "0: the poem has no lines"
}

// How a syllable is typed: as a mark that touches its neighbors or stands apart, or with text.
type Writing = bare | spaced | roman | urdu
type WrittenLine = List<(Writing, Mark)> where it.size > 0
type WrittenPoem = List<WrittenLine> where it.size > 0

test "every mark is read back in order, unless dashes stand alone among text" (lines: WrittenPoem) {
  text = lines
    .map(
      line => line
        .map(((writing, mark)) => match writing {
          :bare => "{mark.symbol}"
          :spaced => " {mark.symbol} "
          :roman => " daa;N{mark.symbol} "
          :urdu => " \u{200f}داں{mark.symbol}\u{200f} "
        })
        .join("")
    )
    .join("\n")

  for index, row in text.lines() {
    has_text = lines[index].any(((writing, _)) => writing is :roman | :urdu)
    if has_text and row.words().any(word => word.count("-") == word.size) {
      expect parse(text) fails Mistake { line_number: index + 1, .. }
      return
    }
  }

  expect parse(text).map(verse => verse.marks()) == lines.map(line => line.map(((_, mark)) => mark))
}

type Key = mark(Mark) | space | letter | other(Char)

test "whatever is typed, a line that's accepted has lost nothing" (words: List<List<Key>>) {
  for keys in words {
    typed = keys
      .map(key => match key {
        :mark(mark) => "{mark.symbol}"
        :space => " "
        :letter => "a"
        :other(char) => if char.is_unsafe_to_print() or char == '\u{feff}' { "" } else { "{char}" }
      })
      .join("")

    line = "= {typed}="
    verses = parse(line) catch mistake {
      expect mistake.line_number == 1
      continue
    }

    syllables = verses[0].syllables
    expect syllables.size == line.count("=") + line.count("-") + line.count("~")
    expect syllables.map(syllable => "{syllable.text}{syllable.mark.symbol}").join("")
      == unicode.words(line).map(word => as_printed(word)).join("")
  }
}

// Only a syllable's text keeps its invisible characters.
fn as_printed(word: Str) -> Text {
  (text, rest) = unicode.split_prefix_where(word, char => char is not '=' | '-' | '~')
  marks = unicode.split_where(rest, char => unicode.is_default_ignorable(char)).join("")
  if text.chars.all(char => unicode.is_default_ignorable(char)) { marks } else { "{text}{marks}" }
}

fn marks_in(line: Str) -> List<Mark>? {
  verses = parse(line) catch _ { return none }
  verses[0].marks()
}

test "punctuation that's typed between a line's words never becomes a syllable" {
  words =
    each("dil= e~ nā=", "دل= کی~ د-", "=-== -=-= kyā=", "d- ~ =").words().map(word => copy word)
  marks = marks_in(words.join(" ")) else panic("the line is sound")
  for sign in `!"$%&'()*+,-./:;<>?@[\]^_{|}•–—،۔`.chars {
    for length in 1..=4 {
      for at in 0..=words.size {
        var typed = copy words
        typed.insert(at, "{sign}".repeat(length))
        read = marks_in(typed.join(" "))
        expect read is none or read == marks
      }
    }
  }
}

test "a word with an invisible character is read as it looks" {
  keys = ["", "x", "a", ";", "=", "-"]
  before = keys[each(0..keys.size)] + keys[each(0..keys.size)]
  after = keys[each(0..keys.size)] + "="
  for unseen in "\u{200b}\u{200c}\u{200d}\u{2060}\u{fe0f}\u{34f}\u{3164}".chars {
    expect marks_in("{before}{unseen}{after}") == marks_in("{before}{after}")
  }
}

// Ordinary letters and digits are left out, and one unassigned and one private character stand for
// the rest of their kind.
fn every_sign() -> List<Char> {
  var signs: List<Char> = ['\u{378}', '\u{f02d}']
  for code in 0x80..0x110000 {
    char = Char.of(u32(code)) else continue
    if unicode.category(char).label is "Lu" | "Ll" | "Lt" | "Lo" | "Nd" | "Cn" | "Co" { continue }
    if not (char.is_space() or char.is_unsafe_to_print()) { signs.push(char) }
  }

  signs
}

// Accents, vowel signs, invisible characters and a script's own small letters belong to spelling.
fn is_spelling(char: Char) -> Bool {
  unicode.category(char) is :nonspacing_mark | :spacing_mark
    or (unicode.is_default_ignorable(char) and char != '\u{ad}')
    or (unicode.category(char) == :modifier_letter and unicode.script(char) != :common)
}

test "in all of Unicode, these are the only signs that a word can have beside its letters" {
  var accepted = ""
  for sign in every_sign() {
    is_accepted = marks_in("di{sign}le~") is not none
    if is_spelling(sign) { expect is_accepted } else if is_accepted { accepted.push_char(sign) }
  }

  expect accepted == "«·»ʹʻʼʽʾʿˀˁˈˌː\u{60c}\u{61b}\u{61f}\u{640}\u{6d4}।॥‘’‚“”„…′‹›\u{fd3e}\u{fd3f}"
}

test "in all of Unicode, no accent that scripts share is a syllable's text, unless it's Urdu's" {
  coptic_thousands = '\u{102e0}'  // Unicode files it with Arabic's vowel signs.
  arabic = unicode.property_ranges("scx=Arabic") else panic("Arabic is a script")
  for sign in every_sign().filter(sign => unicode.script(sign) == :inherited) {
    if unicode.is_default_ignorable(sign) {
      expect parse("{sign}=") == parse("=")
      continue
    }

    is_arabic = arabic.chunks(2).any(range => range[0] <= Int(sign) <= range[1])
    expect (marks_in("{sign}=") is not none) == (is_arabic and sign != coptic_thousands)
  }
}

test "in all of Unicode, no number is a syllable, though a digit may be part of one" {
  ranges = unicode.category_ranges("N") else panic("N is the category of numbers")
  for range in ranges.chunks(2) {
    for code in range[0]..=range[1] {
      number = Char.of(u32(code)) else panic("a number is a character")
      for text in ["{number}", "1{number}", "({number})", "{number}.", "{number}\u{6d4}"] {
        for mark in Mark.all { expect marks_in("{text}{mark.symbol} dil=") is none }
      }

      if unicode.category(number) == :decimal_number {
        expect marks_in("{number}ish= q{number}-") == marks_in("ish= q-")
      }
    }
  }
}

test "in all of Unicode, only a digit after # keeps a line from being a comment" {
  for code in 0x20..0x110000 {
    char = Char.of(u32(code)) else continue
    if char.is_unsafe_to_print() or unicode.category(char).label is "Cn" | "Co" { continue }
    poem = "=\n #{char} -"
    if unicode.category(char) == :decimal_number {
      expect parse(poem) fails Mistake { line_number: 2, .. }
    } else {
      expect parse(poem).size == 1
    }
  }
}

test "a comment can have a number, if it doesn't come directly after the #" {
  expect parse("{each("#", "# 3", "#\t۳ =", "##3", "#dil= 3", "#(3)")}\n=")
    == [Verse { line_number: 2, syllables: [Syllable { text: "", mark: :long }] }]
}
