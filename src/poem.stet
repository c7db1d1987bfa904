// Reads a marked poem. Each word of a line is either one syllable and its mark, as in `naa=`, or a
// run of bare marks, as in `=-~=`.
import unicode
import ./invisibles
import ./prosody { Mark }
import ./source { Line, Mistake }

// A bare mark is a syllable with no text.
pub data Syllable { text: Text, mark: Mark }

// One line of the poem. `line_number` is its line in the file.
pub data Verse { line_number: Int, syllables: List<Syllable> }

pub fn Verse.marks(self) -> List<Mark> { @syllables.map(syllable => syllable.mark) }

pub fn parse(contents: [u8]) -> List<Verse> {
  var verses = List<Verse>()
  source.each_line(contents, line => {
    match line.kind() {
      :blank | :comment => {}
      :content => verses.push(parse_verse(line))

      // This may be a verse, so it mustn't be skipped as a comment.
      :numbered => fail line.mistake(
        "the line begins with # and a number: "
          + "leave out a verse number, or put a space after the # of a comment"
      )
    }
  })

  if verses.is_empty() {
    fail Mistake { line_number: none, message: "the poem has no lines" }
  }

  verses
}

fn parse_verse(line: Line) -> Verse {
  words = unicode.words(line.typed)
  syllables = words.flat_map(word => parse_word(word, line))
  has_text = syllables.any(syllable => not syllable.text.is_empty())
  if has_text and words.first_where(word => is_only_dashes(word)) is some(dashes) {
    fail line.mistake(
      "{quoted(dashes)} is only dashes, in a line that has text: "
        + "leave out punctuation, and give a short syllable its text, as in d-"
    )
  }

  Verse { line_number: line.number, syllables }
}

// Among words that have text, this may be punctuation or a bullet, and not short syllables.
fn is_only_dashes(word: Str) -> Bool {
  word.has('-') and word.chars.all(char => char == '-' or invisibles.is_invisible(char))
}

// A word that's only invisible characters has no syllables.
fn parse_word(word: Str, line: Line) -> List<Syllable> {
  // Each mark that's typed in the word is one syllable, in order.
  claim if succeeds {
    result.map(syllable => syllable.mark)
      == word.char_list().filter_map(char => Mark.of_symbol(char))
  }

  if has_x_for_mark(word) {
    fail line.mistake("{quoted(word)} has an x for a mark: write ~ for a flexible syllable")
  }

  if word.chars.first_where(char => not can_be_in_word(char)) is some(char) {
    fail line.mistake(
      "{quoted(word)} has {source.code_point(char)}, which isn't a mark or a letter: write =, - or ~"
    )
  }

  (text, symbols) = split_text_from_marks(word)
  marks = symbols.char_list().filter_map(symbol => Mark.of_symbol(symbol))
  if marks.is_empty() and not text.is_empty() {
    fail line.mistake("{quoted(word)} has to end with a mark: =, - or ~")
  }

  if text.chars.any(char => is_mark(char)) or (not text.is_empty() and marks.size > 1) {
    fail line.mistake("{quoted(word)} has more than one mark: put a space between syllables")
  }

  if not text.is_empty() and not text.chars.any(char => can_spell(char)) {
    if text.chars.any(char => unicode.is_digit(char)) {
      fail line.mistake(
        "{quoted(word)} has a number and no letter: "
          + "leave out a verse number, and spell a syllable with a letter"
      )
    }

    fail line.mistake("{quoted(word)} has no letter before its mark: a mark is =, - or ~")
  }

  prove text == word[..text.size] and symbols == word[text.size..]
  prove word.char_list() == text.char_list() + symbols.char_list() by {
    utf8_chars_cut(word, text.size)
  }

  prove text.char_list().filter_map(char => Mark.of_symbol(char)).is_empty()
  marks.map(mark => Syllable { text, mark })
}

// Cuts a word before the marks that end it. Invisible characters are part of its text only if they
// come before those marks, and the text has something that can be seen.
fn split_text_from_marks(word: Str) -> (Str, Str) {
  (seen, ending) =
    unicode.split_suffix_where(word, char => is_mark(char) or invisibles.is_invisible(char))
  (unseen, _) = unicode.split_prefix_where(ending, char => invisibles.is_invisible(char))
  size = if seen.is_empty() { 0 } else { seen.size + unseen.size }
  (word[..size], word[size..])
}

fn quoted(word: Str) -> Text {
  (text, symbols) = split_text_from_marks(word)
  "\"{text}{invisibles.as_judged(symbols)}\""
}

fn is_mark(char: Char) -> Bool { Mark.of_symbol(char) is not none }

// Handbooks write x for a flexible syllable, so `x=` mustn't pass for one long syllable.
fn has_x_for_mark(word: Str) -> Bool {
  judged = invisibles.as_judged(word)
  (judged.has('x') or judged.has('X'))
    and judged.chars.all(
      char => is_mark(char) or char is 'x' | 'X' or char == invisibles.soft_hyphen
    )
}

// The signs from outside ASCII that belong to spelling or punctuation. The escapes are Urdu's
// comma, semicolon, question mark, full stop, tatweel and ornate parentheses.
const spelling_signs =
  "ʹʻʼʽʾʿˀˁˈˌː‘’‚“”„«»‹›…·′।॥\u{60c}\u{61b}\u{61f}\u{6d4}\u{640}\u{fd3e}\u{fd3f}"

// Word processors and handbooks have too many dashes and signs for the marks to list, so this lists
// what's allowed. If one were taken for text, the line would lose a syllable. It isn't taken for a
// mark either, since a long dash may stand for one long syllable or for two short ones.
fn can_be_in_word(char: Char) -> Bool {
  if Int(char) < 0x80 or spelling_signs.chars.has(char) { return true }
  match unicode.category(char) {
    :uppercase_letter | :lowercase_letter | :titlecase_letter | :other_letter => true
    :decimal_number | :nonspacing_mark | :spacing_mark => true
    :modifier_letter => unicode.script(char) != :common
    else => invisibles.is_invisible(char)
  }
}

// Whether a character can be a syllable's text by itself. An izafat may be just a vowel sign, and
// an ain just an apostrophe. Modifier letters are left out, since the tatweel looks like a dash,
// and so are digits, since they may be a verse number.
fn can_spell(char: Char) -> Bool {
  if char is '\'' | '`' | '‘' | '’' | 'ʻ' | 'ʼ' | 'ʾ' | 'ʿ' { return true }
  if invisibles.is_invisible(char) { return false }
  match unicode.category(char) {
    :uppercase_letter | :lowercase_letter | :titlecase_letter | :other_letter => true
    :nonspacing_mark | :spacing_mark => not is_accent(char)
    else => false
  }
}

// An accent belongs to no one script, and by itself it may be a breve, a macron or a tilde. Urdu's
// vowel signs belong to none either, since Syriac has them too.
fn is_accent(sign: Char) -> Bool {
  unicode.script(sign) == :inherited and sign is not '\u{64b}'..='\u{670}'
}
