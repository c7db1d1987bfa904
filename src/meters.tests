import ./model { slots_of }
import ./source { mistake_in }

test "a meter has feet, substitutions and extras" {
  expect parse("meter Khafif musaddas : =-== | --== / - = - = / ==|--= / ( - )\nmeter خفیف:(-|=)/=")
    == [
      Meter { name: "Khafif musaddas", slots: slots_of("=-==|--== -=-= ==|--= |-") },
      Meter { name: "خفیف", slots: slots_of("|-|= =") },
    ]
}

test "a foot's name is found whatever its case, and however its accents were typed" {
  foot = Foot { name: "faʿūl", lengths: [:short, :long, :short] }
  expect parse("foot faʿūl: -=-\nmeter faʿūl: Faʿu\u{304}l")
    == [Meter { name: "faʿūl", slots: [Slot { feet: [foot] }] }]
}

test "a line has to define a named foot or meter" {
  expect mistake_in(parse, each("meter A", "metre A: =", "A: =", ":"))
    == `1: expected "foot NAME: SYLLABLES" or "meter NAME: FEET"`
  expect mistake_in(parse, "meter : =") == "1: the meter has no name"
  expect mistake_in(parse, "# nothing\nfoot a: =") == "0: the table has no meters"
}

test "a table's comment can begin with a number" {
  expect parse("#1 in the handbook\n#۲\nmeter A: =") == parse("meter A: =")
}

test "a name means one thing" {
  expect mistake_in(parse, "meter A: =\nmeter a: -") == `2: there's already a meter named "a"`
  expect mistake_in(parse, "foot a: =\nfoot a: -") == `2: there's already a foot named "a"`
  expect mistake_in(parse, "meter A: a\nfoot a: =") == `1: no foot named "a" is defined above`
  expect mistake_in(parse, "foot {each("=-", "a/b", "a|b", "(a)")}: =")
    == "1: a foot's name can't be just marks, or have /, | or parentheses in it"
}

test "a foot can't be defined again under a name that looks the same" {
  name = each("fa ilun\u{200c}", "fa  ilun", "fa\u{a0}ilun")
  expect mistake_in(parse, "foot fa ilun: =-=\nfoot {name}: --=\nmeter A: {name}")
    .starts_with("2: there's already a foot named")
}

test "a name that can't be seen, or looks like marks, is refused" {
  expect mistake_in(parse, "meter \u{200b}: =") == "1: the meter has no name"
  expect mistake_in(parse, "foot =\u{200c}-: --")
    == "1: a foot's name can't be just marks, or have /, | or parentheses in it"
}

test "a soft hyphen counts for nothing in a name" {
  expect mistake_in(parse, "meter \u{ad}: =") == "1: the meter has no name"
  expect mistake_in(parse, "foot =\u{ad}-: =").starts_with("1: a foot's name can't be just marks")
  expect mistake_in(parse, "foot a b: =\nfoot a \u{ad} b: -").starts_with("2: there's already")
}

test "a refusal quotes the invisible characters of a name, but not those among marks" {
  // Each * stands for a non-joiner.
  (feet, quoted) = each(("* *a  b* *", "*a  b*"), ("= / *(* *a*)*", "*a*"), ("* *=*~* *", "=~"))
  expect mistake_in(parse, "meter A:{feet.replace("*", "\u{200c}")}")
    .contains(" \"{quoted.replace("*", "\u{200c}")}\" ")
}

table Unseen | text: Str {
  nothing    | ""
  non_joiner | "\u{200c}"
  joiner     | "\u{200d}"
  zero_width | "\u{200b}"
  no_break   | "\u{2060}"
  selector   | "\u{fe0f}"
}

table Gap  | text: Str {
  single   | " "
  double   | "  "
  tab      | "\t"
  no_break | "\u{a0}"
  split    | " \u{200c} "
}

type Typing { unseen: [Unseen; 7], gap: Gap }

// Types a name with something unseen around each character, and any kind of gap for a space.
fn Typing.apply(self, name: Str) -> Text {
  var typed = copy @unseen[0].text
  for index, char in name.char_list() {
    if char == ' ' { typed.add(@gap.text) } else { typed.push_char(char) }
    typed.add(@unseen[index + 1].text)
  }

  typed
}

test "names that look the same are the same name" (first: Typing, second: Typing) {
  name = each("fa lun", "فع لن")
  (one, other) = (first.apply(name), second.apply(name))
  keyword = each("foot", "meter")
  expect mistake_in(parse, "{keyword} {one}: =\n{keyword} {other}: -")
    .starts_with("2: there's already a {keyword} named")
  expect parse("foot {one}: =-\nmeter A: {other}")[0].slots[0].feet[0].lengths == [:long, :short]
}

test "a name that's refused is refused however it's typed" (typing: Typing) {
  name = each(" ", "= -", "a/b")
  expect mistake_in(parse, "foot {typing.apply(name)}: =") == mistake_in(parse, "foot {name}: =")
}

test "a foot has one or more syllables, and none is flexible" {
  table_text = each("foot a:", "meter A:", "meter A: =/", "meter A: =|", "meter A: =/()")
  expect mistake_in(parse, table_text) == "1: a foot has no syllables"
  expect mistake_in(parse, "meter A: =~") == `1: a foot's syllables are = or -, but "=~" has "~"`
  expect mistake_in(parse, "foot a: x=") == `1: a foot's syllables are = or -, but "x=" has "x"`
}

test "an extra stands by itself, beside a foot that's required" {
  table_text = "meter A: {each("== (-)", "= / (-", "= / (-) | (=)", "(= / -)", "= / (")}"
  expect mistake_in(parse, table_text)
    == `1: parentheses go around all that's between two slashes, as in "== / (-)"`
  expect mistake_in(parse, "meter A: (-) / (=)") == "1: a meter needs a foot that isn't optional"
}

type WrittenFoot = List<Length> where it.size > 0
type WrittenSlot = List<WrittenFoot> where it.size > 0

test "a meter that's written is read back" (first: WrittenSlot, rest: List<(WrittenSlot, Bool)>) {
  var parts = List<Text>(), slots = List<Slot>()
  for (choices, is_extra) in [(first, false)] + rest {
    var feet = choices.map(lengths => Foot { lengths, is_extra })
    written = feet.map(foot => model.foot_text(foot)).join(" | ")
    parts.push(if is_extra { "({written})" } else { written })
    if is_extra { feet.insert(0, Foot { lengths: [] }) }
    slots.push(Slot { feet })
  }

  expect parse("meter A: {parts.join(" / ")}") == [Meter { name: "A", slots }]
}

test "wherever a foot is written, it's read only if its marks are all together or all apart" (
  lengths: WrittenFoot,
) {
  gap = each(" ", "  ", "\t", "\u{a0}")
  (before, after) = each(
    ("foot a: ", "\nmeter A: a"),
    ("meter A: ", " / =="),
    ("meter A: == | ", ""),
    ("meter A: == / ( ", " )"),
  )

  // Each bit of `spacing` says whether there's a gap after one of the marks.
  symbols = lengths.first_items(5).map(length => "{length.symbol}")
  all_apart = 2.pow(symbols.size - 1) - 1
  for spacing in 0..=all_apart {
    var written = ""
    for at, symbol in symbols {
      written.add(symbol)
      if (spacing >> at) & 1 == 1 { written.add(gap) }
    }

    text = "{before}{written}{after}"
    if spacing == 0 or spacing == all_apart {
      expect parse(text) == parse("{before}{symbols.join("")}{after}")
    } else {
      expect parse(text) fails Mistake { line_number: 1, .. }
    }
  }
}
