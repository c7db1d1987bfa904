// Reads a table of meters, whose lines look like these:
//
//     foot mafaailun: -=-=
//     meter Khafif: =-== | --== / mafaailun / == | --= / (-)
//
// `/` separates slots, `|` separates a foot from its substitutions, and parentheses make a slot an
// optional extra.
import unicode
import ./prosody { Foot, Length, Mark, Meter, Slot }
import ./source { Line, Mistake }

type Keyword = foot | meter
type Definition { keyword: Keyword, name: Text, body: Str }

// The keys are from `name_key`.
type NamedFeet = Map<Text, Foot>

fn name_key(name: Str) -> Text { unicode.name_key(source.as_seen(name)) }

pub fn parse(contents: [u8]) -> List<Meter> {
  var feet = Map<Text, Foot>(), meters = List<Meter>(), defined = Set<(Keyword, Text)>()
  source.each_line(contents, line => {
    if line.is_blank_or_comment() { return }
    definition = parse_definition(line)
    key = name_key(definition.name)
    if not defined.add((definition.keyword, key)) {
      fail line.mistake("there's already a {definition.keyword.name} named \"{definition.name}\"")
    }

    match definition.keyword {
      :foot => feet[key] = parse_named_foot(definition, line)
      :meter => meters.push(parse_meter(definition, feet, line))
    }
  })

  if meters.is_empty() {
    fail Mistake { line_number: none, message: "the table has no meters" }
  }

  meters
}

fn parse_definition(line: Line) -> Definition {
  (head, rest) = line.text.cut(':')
  (word, spaced_name) = unicode.split_prefix_where(head, char => not char.is_space())
  (some(keyword), some(body)) = (Keyword.from_name(source.without_invisibles(word)), rest)
    else fail line.mistake(`expected "foot NAME: SYLLABLES" or "meter NAME: FEET"`)

  name = unicode.words(source.trim(spaced_name)).join(" ")
  if source.as_seen(name).is_empty() { fail line.mistake("the {keyword.name} has no name") }
  Definition { keyword, name, body }
}

fn parse_named_foot(definition: Definition, line: Line) -> Foot {
  name = definition.name
  if is_all_marks(source.as_seen(name)) or name.chars.any(char => char is '/' | '|' | '(' | ')') {
    fail line.mistake("a foot's name can't be just marks, or have /, | or parentheses in it")
  }

  Foot { name, lengths: parse_lengths(definition.body, line) }
}

fn parse_meter(definition: Definition, feet: NamedFeet, line: Line) -> Meter {
  slots = definition.body.split('/').map(part => parse_slot(part, feet, line))
  if slots.all(slot => slot.is_optional()) {
    fail line.mistake("a meter needs a foot that isn't optional")
  }

  Meter { name: definition.name, slots }
}

fn parse_slot(text: Str, feet: NamedFeet, line: Line) -> Slot {
  seen = unicode.trim_where(text, char => source.is_blank(char))
  if seen.starts_with("(") and seen.ends_with(")") {
    choices = parse_choices(seen[1..seen.size - 1], feet, line)
    extras = choices.map(foot => Foot { ..foot, is_extra: true })

    // The empty foot comes first, so that an extra is used only when it's needed.
    Slot { feet: [Foot { lengths: [] }] + extras }
  } else {
    Slot { feet: parse_choices(text, feet, line) }
  }
}

fn parse_choices(text: Str, feet: NamedFeet, line: Line) -> List<Foot> {
  text.split('|').map(choice => parse_foot(source.trim(choice), feet, line))
}

fn parse_foot(text: Str, feet: NamedFeet, line: Line) -> Foot {
  if text.has('(') or text.has(')') {
    fail line.mistake("parentheses go around all that's between two slashes, as in \"== / (-)\"")
  }

  if is_all_marks(text) { return Foot { lengths: parse_lengths(text, line) } }
  feet.get(name_key(text)) else fail line.mistake("no foot named \"{text}\" is defined above")
}

fn parse_lengths(typed: Str, line: Line) -> List<Length> {
  text = source.without_invisibles(source.trim(typed))
  var lengths = List<Length>()
  for char in text.chars {
    if char.is_space() { continue }
    lengths.push(
      Length.of_symbol(char)
        else fail line.mistake("a foot's syllables are = or -, but \"{text}\" has \"{char}\"")
    )
  }

  if lengths.is_empty() { fail line.mistake("a foot has no syllables") }

  // Any other spacing may be two feet with nothing between them.
  groups = unicode.words(text).size
  if groups != 1 and groups != lengths.size {
    fail line.mistake(
      "\"{text}\" has marks both together and apart: "
        + "put | or / between two feet, and write a foot's marks all together or all apart"
    )
  }

  lengths
}

fn is_all_marks(text: Str) -> Bool {
  text.chars.all(char => source.is_blank(char) or Mark.of_symbol(char) is not none)
}
