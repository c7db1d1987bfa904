// Reads a table of meters, whose lines look like these:
//
//     foot mafaailun: -=-=
//     meter Khafif: =-== | --== / mafaailun / == | --= / (-)
//
// `/` separates slots, `|` separates a foot from its substitutions, and parentheses make a slot an
// optional extra.
import unicode
import ./invisibles
import ./prosody { Foot, Length, Mark, Meter, Slot }
import ./source { Line, Mistake }

type Keyword = foot | meter
type Definition { keyword: Keyword, typed_name: Text, key: Text, typed_body: Str }

// The keys are from `name_key`.
type NamedFeet = Map<Text, Foot>

// A name is judged by its key, which also ignores soft hyphens, spacing, case, and how an accent
// was typed.
fn name_key(judged: Str) -> Text {
  unhyphenated = judged.replace("{invisibles.soft_hyphen}", "")
  unicode.name_key(unicode.words(unhyphenated).join(" "))
}

pub fn parse(contents: [u8]) -> List<Meter> {
  var feet = Map<Text, Foot>(), meters = List<Meter>(), defined = Set<(Keyword, Text)>()
  source.each_line(contents, line => {
    if line.kind() != :content { return }
    definition = parse_definition(line)
    if not defined.add((definition.keyword, definition.key)) {
      fail line.mistake(
        "there's already a {definition.keyword.name} named \"{definition.typed_name}\""
      )
    }

    match definition.keyword {
      :foot => feet[definition.key] = parse_named_foot(definition, line)
      :meter => meters.push(parse_meter(definition, feet, line))
    }
  })

  if meters.is_empty() {
    fail Mistake { line_number: none, message: "the table has no meters" }
  }

  meters
}

fn parse_definition(line: Line) -> Definition {
  (typed_head, typed_rest) = line.typed.cut(':')
  (typed_keyword, spaced_name) = unicode.split_prefix_where(typed_head, char => not char.is_space())
  (some(keyword), some(typed_body)) = (
    Keyword.from_name(invisibles.as_judged(typed_keyword)),
    typed_rest,
  ) else fail line.mistake(`expected "foot NAME: SYLLABLES" or "meter NAME: FEET"`)

  typed_name = unicode.words(invisibles.trim(spaced_name)).join(" ")
  key = name_key(invisibles.as_judged(typed_name))
  if key.is_empty() { fail line.mistake("the {keyword.name} has no name") }
  Definition { keyword, typed_name, key, typed_body: invisibles.trim(typed_body) }
}

fn parse_named_foot(definition: Definition, line: Line) -> Foot {
  key = definition.key
  if is_all_marks(key) or key.chars.any(char => char is '/' | '|' | '(' | ')') {
    fail line.mistake("a foot's name can't be just marks, or have /, | or parentheses in it")
  }

  lengths = parse_lengths(invisibles.as_judged(definition.typed_body), line)
  Foot { name: definition.typed_name, lengths }
}

fn parse_meter(definition: Definition, feet: NamedFeet, line: Line) -> Meter {
  slots = pieces(definition.typed_body, '/').map(typed => parse_slot(typed, feet, line))
  if slots.all(slot => slot.is_optional()) {
    fail line.mistake("a meter needs a foot that isn't optional")
  }

  Meter { name: definition.typed_name, slots }
}

// Each piece is trimmed as it's cut out, so the functions that parse one don't trim it again.
fn pieces(typed: Str, separator: u8) -> List<Str> {
  typed.split(separator).map(piece => invisibles.trim(piece))
}

fn parse_slot(typed: Str, feet: NamedFeet, line: Line) -> Slot {
  judged = invisibles.as_judged(typed)
  if judged.starts_with("(") and judged.ends_with(")") {
    choices = parse_choices(between_parentheses(typed), feet, line)
    extras = choices.map(foot => Foot { ..foot, is_extra: true })

    // The empty foot comes first, so that an extra is used only when it's needed.
    Slot { feet: [Foot { lengths: [] }] + extras }
  } else {
    Slot { feet: parse_choices(typed, feet, line) }
  }
}

fn between_parentheses(typed: Str) -> Str {
  (some(open), some(close)) = (typed.find('('), typed.find_last(')'))
    else panic("typed text has all that's in the judged text")
  typed[open + 1..close]
}

fn parse_choices(typed: Str, feet: NamedFeet, line: Line) -> List<Foot> {
  pieces(typed, '|').map(choice => parse_foot(choice, feet, line))
}

fn parse_foot(typed: Str, feet: NamedFeet, line: Line) -> Foot {
  judged = invisibles.as_judged(typed)
  if judged.has('(') or judged.has(')') {
    fail line.mistake("parentheses go around all that's between two slashes, as in \"== / (-)\"")
  }

  if is_all_marks(judged) { return Foot { lengths: parse_lengths(judged, line) } }
  feet.get(name_key(judged)) else fail line.mistake("no foot named \"{typed}\" is defined above")
}

fn parse_lengths(judged: Str, line: Line) -> List<Length> {
  var lengths = List<Length>()
  for char in judged.chars {
    if char.is_space() { continue }
    lengths.push(
      Length.of_symbol(char)
        else fail line.mistake("a foot's syllables are = or -, but \"{judged}\" has \"{char}\"")
    )
  }

  if lengths.is_empty() { fail line.mistake("a foot has no syllables") }

  // Any other spacing may be two feet with nothing between them.
  groups = unicode.words(judged).size
  if groups != 1 and groups != lengths.size {
    fail line.mistake(
      "\"{judged}\" has marks both together and apart: "
        + "put | or / between two feet, and write a foot's marks all together or all apart"
    )
  }

  lengths
}

fn is_all_marks(judged: Str) -> Bool {
  judged.chars.all(char => char.is_space() or Mark.of_symbol(char) is not none)
}
