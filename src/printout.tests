// Reads the printed text back as an editor would, and works out from the model what it should say.
// Neither calls any of the program's functions.
import unicode
import ./drawn { Line }
import ./model { Step }
import ./prosody { Meter }
import ./screen

pub data Printout { heading: List<Text>, paragraphs: List<Paragraph> }
pub data Paragraph { title: Text, body: Body }

pub type Body =
  | divided(List<Column>)
  | pointed(before: List<Text>, bracketed: Text, after: List<Text>)

pub data Column { words: List<Text>, lengths: Text, name: Text? }

pub fn read_back(stdout: Str) -> Printout {
  blocks = stdout.split_text("\n\n").map(block => block.lines())
  Printout {
    heading: blocks[0].map(line => copy line),
    paragraphs: blocks[1..].map(lines => Paragraph {
      title: lines[0],
      body: read_body(lines[1..]),
    }),
  }
}

// A screen may turn around a syllable's text or a foot's name, but never a mark or a column.
pub fn as_displayed(lines: [Str]) -> List<Text> {
  for line in lines {
    for stretch in screen.reversed_stretches(line) {
      expect not stretch.chars.any(char => char is '=' | '-' | '~' | '/')
    }
  }

  lines.map(line => line.replace("\u{200e}", ""))
}

fn read_body(lines: [Str]) -> Body {
  rows = as_displayed(lines)
  if rows.size == 1 { read_pointed(rows[0]) } else { read_divided(rows) }
}

// A syllable ends with its mark, so only the one that's pointed at ends with a bracket.
fn read_pointed(row: Str) -> Body {
  words = row.replace("[ ]", "[]").words().map(word => copy word)
  at = words.find_where(word => word.ends_with("]")) else panic("a syllable is pointed at")
  expect words[at].starts_with("[")
  :pointed(words[..at], words[at][1..words[at].size - 1], words[at + 1..])
}

fn read_divided(lines: [Text]) -> Body {
  rows = lines.map(line => line.split_text("  /  ").list())

  // A foot's lengths and name are directly below its syllables.
  widths = rows.map(row => row[..row.size - 1].map(cell => unicode.display_width(cell)))
  expect rows.size <= 3 and widths.all(row => row == widths[0])

  :divided(List.filled_by(rows[0].size, at => Column {
    words: rows[0][at].words().map(word => copy word),
    lengths: rows[1][at].trim(),
    name: if rows.size == 3 { rows[2][at].trim() } else { none },
  }))
}

fn fits(meter: Meter, line: Line) -> Bool { model.division(meter.slots, line.marks) is not none }

pub fn shared_meters(meters: [Meter], lines: [Line]) -> List<Meter> {
  meters.filter(meter => lines.all(line => fits(meter, line)))
}

pub fn expected(meters: [Meter], lines: [Line]) -> Printout {
  names = shared_meters(meters, lines).map(meter => "  {meter.name}")
  title: Text = match names.size {
    0 => "No meter fits every line."
    1 => "Every line fits 1 meter:"
    else => "Every line fits {names.size} meters:"
  }

  counts = meters.map(meter => lines.count(line => fits(meter, line)))
  var paragraphs = List<Paragraph>()
  for line in lines {
    for meter in meters {
      if model.division(meter.slots, line.marks) is some(form) {
        paragraphs.push(expected_fit(meter, line, form))
      }
    }

    // Meters rank by the lines that they fit, and if that's none, by how far this line gets.
    ranks = List.filled_by(
      meters.size,
      at => (
        counts[at],
        if counts[at] == 0 { model.furthest(meters[at].slots, line.marks).0 } else { 0 },
      ),
    )
    for at, meter in meters {
      if ranks[at] == ranks.max() and not fits(meter, line) {
        paragraphs.push(expected_miss(meter, line))
      }
    }
  }

  Printout { heading: [title] + names, paragraphs }
}

fn expected_fit(meter: Meter, line: Line, form: [Text]) -> Paragraph {
  feet = List.filled_by(
    form.size,
    index => meter.slots[index].feet.first_where(foot => model.foot_text(foot) == form[index])
      else panic("a form is made of the meter's feet"),
  )
  has_names = feet.any(foot => not foot.name.is_empty())

  var columns = List<Column>(), rest = copy line.words
  for foot in feet.filter(foot => not foot.lengths.is_empty()) {
    lengths = model.foot_text(foot).chars.map(symbol => "{symbol}").join(" ")
    name: Text = if foot.name != "" { foot.name } else if foot.is_extra { "extra" } else { lengths }
    columns.push(Column {
      words: rest[..foot.lengths.size],
      lengths: if foot.is_extra { "({lengths})" } else { lengths },
      name: if has_names { name } else { none },
    })

    rest.remove_range(0, foot.lengths.size)
  }

  expect rest.is_empty()
  Paragraph { title: "Line {line.number} fits {meter.name}:", body: :divided(columns) }
}

fn expected_miss(meter: Meter, line: Line) -> Paragraph {
  (at, can_go_on) = model.furthest(meter.slots, line.marks)
  title = "Line {line.number} fails {meter.name} at syllable {at + 1}"
  if at == line.words.size {
    return Paragraph {
      title: "{title}: the line ends, but the meter goes on.",
      body: :pointed(line.words, "", []),
    }
  }

  reason = match (can_go_on, line.marks[at]) {
    (false, _) => "the meter has already ended."
    (true, '=') => "it's long, and only a short one can come here."
    (true, '-') => "it's short, and only a long one can come here."
    else => panic("a flexible syllable fails only after the meter's end")
  }

  Paragraph {
    title: "{title}: {reason}",
    body: :pointed(line.words[..at], line.words[at], line.words[at + 1..]),
  }
}

// Strikes the lines that have no failure out of a full report, as an editor would by hand.
pub fn expected_brief(full_report: Str, lines: [Line]) -> Text {
  blocks = full_report.trim_suffix("\n").split_text("\n\n").list()
  shown = lines.filter(line => full_report.contains("\n\nLine {line.number} fails "))
  var text = "{blocks[0]}\n"
  for block in blocks[1..] {
    if shown.any(line => block.starts_with("Line {line.number} ")) { text.add("\n{block}\n") }
  }

  match lines.size - shown.size {
    0 => text
    1 => "{text}\n1 line scans, and isn't shown.\n"
    else => "{text}\n{lines.size - shown.size} lines scan, and aren't shown.\n"
  }
}

fn counted(count: Int, noun: Str) -> Text { "{count} {noun}{if count == 1 { "" } else { "s" }}" }

// Returns the rows that --mend should add to the report.
pub fn expected_mends(meters: [Meter], lines: [Line]) -> List<Text> {
  if not shared_meters(meters, lines).is_empty() { return [] }
  fewest = meters.map(meter => total_changes(meter, lines)).min() else panic("a table has a meter")
  nearest = meters.filter(meter => total_changes(meter, lines) == fewest)

  title = "The poem is {counted(fewest, "change")} away from {counted(nearest.size, "meter")}:"
  var rows: List<Text> = ["", title]
  for meter in nearest { rows.push("  {meter.name}") }
  for meter in nearest {
    for line in lines {
      if not fits(meter, line) { rows += expected_mend_paragraph(meter, line) }
    }
  }

  rows
}

fn total_changes(meter: Meter, lines: [Line]) -> Int {
  lines.sum(line => model.distance_to_forms(meter.slots, line.marks))
}

fn expected_mend_paragraph(meter: Meter, line: Line) -> List<Text> {
  count = model.distance_to_forms(meter.slots, line.marks)
  sentence = "Line {line.number} needs {counted(count, "change")} to fit {meter.name}"
  if count >= 4 { return ["", "{sentence}."] }

  mends = model.mends(meter.slots, line.marks)
  var rows: List<Text> = ["", "{sentence}:"]
  for steps in mends.first_items(10) { rows.push(expected_mend_row(steps, line.words)) }
  if mends.size > 10 { rows.push("  and more") }
  rows
}

fn expected_mend_row(steps: [Step], words: [Text]) -> Text {
  var row = " ", rest = copy words
  for step in steps {
    row.add(match step {
      :turn if rest[0].ends_with("=") => " [{rest.remove(0)} to -]"
      :turn => " [{rest.remove(0)} to =]"
      :drop => " [drop {rest.remove(0)}]"
      :add_long => " [add =]"
      :add_short => " [add -]"
      :keep => " {rest.remove(0)}"
    })
  }

  expect rest.is_empty()
  row
}
