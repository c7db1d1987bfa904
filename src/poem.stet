// Reads a marked poem. Each word of a line is either one syllable and its mark, as in `naa=`, or a
// run of bare marks, as in `=-~=`.
import unicode
import ./invisibles
import ./prosody { Mark }
import ./source { Line, Mistake }

part proofs/poem

// A bare mark is a syllable with no text.
pub data Syllable { text: Text, mark: Mark }

// One line of the poem. `line_number` is its line in the file.
pub data Verse { line_number: Int, syllables: List<Syllable> }

pub fn Verse.marks(self) -> List<Mark> { @syllables.map(syllable => syllable.mark) }

// A word, cut before the marks that end it. `typed_text` is empty if `judged_text` is.
data Word { typed_text: Str, judged_text: Text, marks: List<Mark> }

pub fn parse(contents: [u8]) -> List<Verse> {
  var verses = List<Verse>()
  source.each_line(contents, line => {
    match line.kind() {
      :blank | :comment => {}
      :content => verses.push(parse_verse(line))

      // This may be a verse, so it mustn't be skipped as a comment.
      :numbered => fail line.mistake(
        "the line begins with # and a number: "
          + "leave out a verse number, or put a space after the # of a comment"
      )
    }
  })

  if verses.is_empty() {
    fail Mistake { line_number: none, message: "the poem has no lines" }
  }

  verses
}

fn parse_verse(line: Line) -> Verse {
  syllables = unicode.words(line.typed).flat_map(typed => parse_word(typed, line))
  has_text = syllables.any(syllable => not syllable.text.is_empty())
  has_bare_mark = syllables.any(syllable => syllable.text.is_empty())
  if has_text and has_bare_mark and find_dashes(invisibles.as_judged(line.typed)) is some(dashes) {
    fail line.mistake(
      "\"{dashes}\" is only dashes, in a line that has text: "
        + "leave out punctuation, and give a short syllable its text, as in d-"
    )
  }

  Verse { line_number: line.number, syllables }
}

// Among words that have text, one that's only dashes may be punctuation or a bullet, and not short
// syllables.
fn find_dashes(judged: Str) -> Text? {
  copy try unicode.words(judged).first_where(word => word.chars.all(char => char == '-'))
}

// A word that's only invisible characters has no syllables.
fn parse_word(typed: Str, line: Line) -> List<Syllable> {
  // Each mark that's typed in the word is one syllable, in order.
  claim if succeeds {
    result.map(syllable => syllable.mark)
      == typed.char_list().filter_map(char => Mark.of_symbol(char))
  }

  word = split_word(typed)
  if word.refusal() is some(reason) { fail line.mistake("{word.quoted()} {reason}") }
  word.marks.map(mark => Syllable { text: word.typed_text, mark })
}

fn split_word(typed: Str) -> Word {
  // Each mark that's typed is either left in the text or among the marks that end it.
  claim marks_among(typed.char_list()) == marks_among(result.judged_text.char_list()) + result.marks

  judged = invisibles.as_judged(typed)
  (text, symbols) = unicode.split_suffix_where(judged, char => is_mark(char))

  // Neither leaving out the invisible characters nor making the cut loses a mark.
  proof visible_keeps_marks(typed.char_list())
  proof cut_keeps_marks(judged, text, symbols)

  Word {
    typed_text: invisibles.before_ending(typed, char => is_mark(char)),
    judged_text: text,
    marks: symbols.char_list().filter_map(symbol => Mark.of_symbol(symbol)),
  }
}

spec fn marks_among(chars: [Char]) -> [Mark] { chars.filter_map(char => Mark.of_symbol(char)) }

// Says why a word is refused, if it is. If it has several mistakes, the first one here wins.
fn Word.refusal(self) -> Text? {
  // No mark is lost by being taken for text.
  claim if result is none { marks_among(@judged_text.char_list()).is_empty() }

  text = @judged_text
  if text.is_empty() { return none }
  if has_x_for_mark(text) {
    return "has an x for a mark: write ~ for a flexible syllable"
  }

  if text.chars.first_where(char => not can_be_in_word(char)) is some(char) {
    return "has {source.code_point(char)}, which isn't a mark or a letter: write =, - or ~"
  }

  if @marks.is_empty() { return "has to end with a mark: =, - or ~" }
  if @marks.size > 1 or text.chars.any(char => is_mark(char)) {
    return "has more than one mark: put a space between syllables"
  }

  if text.chars.any(char => can_spell(char)) { return none }
  if text.chars.any(char => unicode.is_digit(char)) {
    return "has a number and no letter: "
      + "leave out a verse number, and spell a syllable with a letter"
  }

  "has no letter before its mark: a mark is =, - or ~"
}

fn Word.quoted(self) -> Text {
  "\"{@typed_text}{@marks.map(mark => "{mark.symbol}").join("")}\""
}

fn is_mark(char: Char) -> Bool { Mark.of_symbol(char) is not none }

// Handbooks write x for a flexible syllable, so `x=` mustn't pass for one long syllable.
fn has_x_for_mark(judged: Str) -> Bool {
  judged.chars.any(char => char is 'x' | 'X')
    and judged.chars.all(
      char => char is 'x' | 'X' or char == invisibles.soft_hyphen or is_mark(char)
    )
}

// The signs from outside ASCII that belong to spelling or punctuation. The escapes are Urdu's
// comma, semicolon, question mark, full stop, tatweel and ornate parentheses.
const spelling_signs =
  "ʹʻʼʽʾʿˀˁˈˌː‘’‚“”„«»‹›…·′।॥\u{60c}\u{61b}\u{61f}\u{6d4}\u{640}\u{fd3e}\u{fd3f}"

// Word processors and handbooks have too many dashes and signs for the marks to list, so this lists
// what's allowed. If one were taken for text, the line would lose a syllable. It isn't taken for a
// mark either, since a long dash may stand for one long syllable or for two short ones.
fn can_be_in_word(char: Char) -> Bool {
  if Int(char) < 0x80 { return true }
  match unicode.category(char) {
    :uppercase_letter | :lowercase_letter | :titlecase_letter | :other_letter => true
    :decimal_number | :nonspacing_mark | :spacing_mark => true
    :modifier_letter if unicode.script(char) != :common => true
    else => spelling_signs.chars.has(char)
  }
}

// Whether a character can be a syllable's text by itself. An izafat may be just a vowel sign, and
// an ain just an apostrophe. Modifier letters are left out, since the tatweel looks like a dash,
// and so are digits, since they may be a verse number.
fn can_spell(char: Char) -> Bool {
  if char is '\'' | '`' | '‘' | '’' | 'ʻ' | 'ʼ' | 'ʾ' | 'ʿ' { return true }
  match unicode.category(char) {
    :uppercase_letter | :lowercase_letter | :titlecase_letter | :other_letter => true
    :nonspacing_mark | :spacing_mark => not is_accent(char)
    else => false
  }
}

// An accent belongs to no one script, and by itself it may be a breve, a macron or a tilde. Urdu's
// vowel signs belong to none either, since Syriac has them too.
fn is_accent(sign: Char) -> Bool {
  unicode.script(sign) == :inherited and sign is not '\u{64b}'..='\u{670}'
}
