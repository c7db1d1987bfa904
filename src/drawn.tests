// Draws a table and a poem as an editor would type them, along with what they mean. The lines are
// made from the table's own meters, since random ones would seldom fit.
import ./model
import ./prosody { Foot, Length, Mark, Meter, Slot }

type Lengths = List<Length> where 1 <= it.size <= 3
type Naming = unnamed | roman | urdu
data DrawnFoot { lengths: Lengths, naming: Naming }
type Choices = List<DrawnFoot> where 1 <= it.size <= 2
data DrawnSlot { choices: Choices, is_extra: Bool }
type Slots = List<DrawnSlot> where 1 <= it.size <= 4
type Meters = List<Slots> where 1 <= it.size <= 4

table Spelling | text: Str {
  bare         | ""
  roman        | "dil"
  accented     | "na\u{304}"
  urdu         | "دا\u{200c}ں"
  wide         | "心"
  bracketed    | "[kyā]"
  slashed      | "/se"
  punctuated   | "kyā؟"
}

data Style { spelling: Spelling, is_flexible: Bool }
type Styles = List<Style> where 1 <= it.size <= 8
type Slip = correct | flip(u8) | drop(u8) | insert(u8, Mark)
data DrawnLine { meter: u8, form: u8, slip: Slip, styles: Styles, follows_comment: Bool }
type Lines = List<DrawnLine> where 1 <= it.size <= 4

pub type Input { table_rows: Meters, poem_lines: Lines }

// There's a word for each syllable, and `marks` has the last character of each.
pub data Line { number: Int, typed: Text, words: List<Text>, marks: Text }

pub fn Input.meters(self) -> List<Meter> {
  var meters = List<Meter>()
  for index, row in @table_rows {
    is_all_extras = row.all(slot => slot.is_extra)
    slots = row.map(slot => slot_of(slot.choices, slot.is_extra and not is_all_extras))
    meters.push(Meter { name: "Bahr {index}", slots })
  }

  meters
}

fn slot_of(choices: [DrawnFoot], is_extra: Bool) -> Slot {
  feet = choices.map(foot => Foot { name: name_of(foot), lengths: foot.lengths, is_extra })
  Slot { feet: if is_extra { [Foot { lengths: [] }] + feet } else { feet } }
}

fn name_of(foot: DrawnFoot) -> Text {
  match foot.naming {
    :unnamed => ""
    :roman => foot.lengths.map(length => length.name).join(" ")
    :urdu => foot.lengths.map(length => if length == :long { "فا" } else { "ع" }).join(" ")
  }
}

// Each named foot is defined just above the first meter that uses it.
pub fn Input.table_file(self) -> Text {
  var file = "", defined = Set<Text>()
  for meter in @meters() {
    for foot in meter.slots.flat_map(slot => slot.feet) {
      if not foot.name.is_empty() and defined.add(foot.name) {
        file.add("foot {foot.name}: {model.foot_text(foot)}\n")
      }
    }

    file.add("meter {meter.name}: {meter.slots.map(slot => slot_text(slot)).join(" / ")}\n")
  }

  file
}

fn slot_text(slot: Slot) -> Text {
  feet = slot.feet.filter(foot => not foot.lengths.is_empty())
  text = feet
    .map(foot => if foot.name.is_empty() { model.foot_text(foot) } else { foot.name })
    .join(" | ")
  if feet[0].is_extra { "({text})" } else { text }
}

pub fn Input.lines(self) -> List<Line> { lines_in(@meters(), @poem_lines) }

// Drawn lines are mostly short, so this makes each kind of slip at each syllable of a real meter.
pub fn every_slip(meter: Meter) -> List<Line> {
  longest = meter.slots.sum(slot => slot.feet.map(foot => foot.lengths.size).max() else 0)
  var slips: List<Slip> = [:correct]
  for at in 0..=u8(longest) { slips += [:flip(at), :drop(at), :insert(at, :flexible)] }

  styles = Spelling.all.map(spelling => Style { spelling, is_flexible: spelling == :urdu })
  lines_in([meter], List.filled_by(slips.size, index => DrawnLine {
    meter: 0,
    form: u8(index),
    slip: slips[index],
    styles,
    follows_comment: false,
  }))
}

fn lines_in(meters: [Meter], drawn: [DrawnLine]) -> List<Line> {
  var lines = List<Line>(), number = 0
  for line in drawn {
    forms = model.forms(meters[Int(line.meter) % meters.size].slots)
    syllables = slipped(forms[Int(line.form) % forms.size].join(""), line.slip)
    has_text = line.styles.first_items(syllables.size).any(style => style.spelling != :bare)
    var typed = "", words = List<Text>(), marks = "", follows_bare = false
    for index, mark in syllables {
      style = line.styles[index % line.styles.size]
      symbol = if style.is_flexible { '~' } else { mark.symbol }

      // A dash can't stand alone among text, so it joins the bare mark before it, or is spelled.
      is_dash = has_text and style.spelling == :bare and symbol == '-'
      spelling: Spelling = if is_dash and not follows_bare { :roman } else { style.spelling }
      gap = if index == 0 or (is_dash and follows_bare) { "" } else { " " }
      follows_bare = spelling == :bare

      // The number tells apart two syllables that are spelled alike.
      text: Text = if spelling == :bare { "" } else { "{spelling.text}{index}" }
      typed.add("{gap}{text}{symbol}")
      words.push("{text}{symbol}")
      marks.push_char(symbol)
    }

    number += if line.follows_comment { 2 } else { 1 }
    lines.push(Line { number, typed, words, marks })
  }

  lines
}

fn slipped(form: Str, slip: Slip) -> List<Mark> {
  var marks = model.marks_of(form)
  match slip {
    :correct => {}
    :flip(place) => {
      at = Int(place) % marks.size
      marks[at] = if marks[at] == :long { :short } else { :long }
    }
    :drop(place) => if marks.size > 1 { _ = marks.remove(Int(place) % marks.size) }
    :insert(place, mark) => marks.insert(Int(place) % (marks.size + 1), mark)
  }

  marks
}

pub fn poem_file(lines: [Line]) -> Text {
  var file = ""
  for line in lines {
    file.add("# note\n".repeat(line.number - 1 - file.count("\n")))
    file.add("{line.typed}\n")
  }

  file
}
