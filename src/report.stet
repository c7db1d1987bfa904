// Writes the results as text.
import unicode
import ./mending
import ./nearest { Nearest }
import ./poem { Syllable, Verse }
import ./prosody { Foot, Length, Mend, Meter }
import ./reading
import ./scansion { Miss }
import ./survey { Finding }

pub fn heading(shared: [Meter]) -> Text {
  // It ends by naming each of the meters, in order.
  claim result.bytes.ends_with(shared.flat_map(meter => "  {meter.name}\n".bytes))

  if shared.is_empty() { return "No meter fits every line.\n" }
  "Every line fits {meter_list(shared)}"
}

// Ends a heading's sentence by counting the meters, and then gives each a row.
fn meter_list(meters: [Meter]) -> Text {
  claim result.bytes.ends_with(meters.flat_map(meter => "  {meter.name}\n".bytes))

  var text = "{meters.size.with_noun("meter")}:\n"
  for meter in meters { text.add("  {meter.name}\n") }
  text
}

// Writes a paragraph for each of a line's findings.
pub fn section(meters: [Meter], likeliest: [Meter], verse: Verse) -> Text {
  claim result.bytes == survey.findings(meters, likeliest, verse)
    .flat_map(finding => "\n{paragraph(verse, finding)}".bytes)

  var text = ""
  for finding in survey.findings(meters, likeliest, verse) {
    text.add("\n{paragraph(verse, finding)}")
  }

  text
}

// Ends a brief report, or writes nothing if no line was left out.
pub fn left_out_sentence(count: Int) -> Text {
  claim result.is_empty() == (count == 0)

  if count == 0 { return "" }
  "\n{count.with_noun("line scans, and isn't", "lines scan, and aren't")} shown.\n"
}

fn paragraph(verse: Verse, finding: Finding) -> Text {
  line = "Line {verse.line_number}"
  match finding.scansion {
    :fits(feet) => "{line} fits {finding.meter_name}:\n{division(verse.syllables, feet)}"
    :misses(miss) => {
      "{line} fails {finding.meter_name} at syllable {miss.at + 1}: "
        + "{explanation(verse.syllables, miss)}\n  {pointed_line(verse.syllables, miss.at)}\n"
    }
  }
}

// Lays out a column for each foot, with rows for the line as it's marked, the lengths as they're
// read, and the feet's names if the table gives any.
fn division(syllables: [Syllable], feet: [Foot]) -> Text {
  var marked = List<Text>(), lengths = List<Text>(), names = List<Text>(), start = 0
  for foot in feet {
    if foot.lengths.is_empty() { continue }  // The line doesn't use this extra.
    end = start + foot.lengths.size
    symbols = foot.lengths.map(length => "{length.symbol}").join(" ")
    marked.push(syllables[start..end].map(syllable => written(syllable)).join(" "))
    lengths.push(if foot.is_extra { "({symbols})" } else { symbols })
    unnamed: Str = if foot.is_extra { "extra" } else { symbols }
    names.push(kept_in_place(if foot.name.is_empty() { unnamed } else { foot.name }))
    start = end
  }

  var rows: List<List<Text>> = [marked, lengths]
  if feet.any(foot => not foot.name.is_empty()) { rows.push(names) }
  in_columns(rows)
}

// `unicode.format_table` won't do, since it drops the direction marks from `kept_in_place`.
fn in_columns(rows: [List<Text>]) -> Text {
  var widths = List.filled(rows[0].size, 0), text = ""
  for row in rows {
    for at, cell in row { widths[at] = max(widths[at], unicode.display_width(cell)) }
  }

  for row in rows {
    cells = List.filled_by(row.size, at => unicode.pad_end(row[at], widths[at]))
    text.add("  {cells.join("  /  ").trim_end()}\n")
  }

  text
}

fn explanation(syllables: [Syllable], miss: Miss) -> Str {
  match miss.reason {
    :wrong_length if syllables[miss.at].mark == :long =>
      "it's long, and only a short one can come here."
    :wrong_length => "it's short, and only a long one can come here."
    :left_over => "the meter has already ended."
    :ends_early => "the line ends, but the meter goes on."
  }
}

// Puts brackets around one syllable, or after the last one if it's missing.
fn pointed_line(syllables: [Syllable], at: Size) -> Text {
  var words = syllables.map(syllable => written(syllable))
  if at == words.size { words.push("[ ]") } else { words[at] = "[{words[at]}]" }
  words.join(" ")
}

pub fn nearest_heading(found: Nearest) -> Text {
  // It ends by naming each of the meters, in order.
  claim result.bytes.ends_with(found.meters.flat_map(meter => "  {meter.name}\n".bytes))

  "\nThe poem is {found.changes.with_noun("change")} away from {meter_list(found.meters)}"
}

// Writes a paragraph for a line that doesn't fit the meter, and nothing for one that does.
pub fn mend_section(meter: Meter, verse: Verse) -> Text {
  claim result.is_empty() == reading.fits(meter.slots, survey.marks_of(verse))

  suggestion = mending.suggest(meter.slots, verse.marks()) else return ""
  changes = suggestion.changes.with_noun("change")
  sentence = "Line {verse.line_number} needs {changes} to fit {meter.name}"
  if suggestion.mends.is_empty() { return "\n{sentence}.\n" }

  var text = "\n{sentence}:\n"
  for mend in suggestion.mends { text.add("  {mended_line(verse.syllables, mend)}\n") }
  if suggestion.has_more { text.add("  and more\n") }
  text
}

// Puts each change in its place, in brackets.
fn mended_line(syllables: [Syllable], mend: Mend) -> Text {
  var words = syllables.map(syllable => written(syllable))

  // Going backward, an added syllable doesn't move the places that are still to be changed.
  for change in reverse mend {
    at = change.at
    match change.action {
      :turn => {
        turned: Length = if syllables[at].mark == :long { :short } else { :long }
        words[at] = "[{words[at]} to {turned.symbol}]"
      }
      :drop => words[at] = "[drop {words[at]}]"
      :add(length) => words.insert(at, "[add {length.symbol}]")
    }
  }

  words.join(" ")
}

fn written(syllable: Syllable) -> Text { "{kept_in_place(syllable.text)}{syllable.mark.symbol}" }

// A screen turns around a run of Urdu words along with the marks and slashes between them, which
// would put them over the wrong lengths. An invisible left-to-right mark on each side ends the run.
fn kept_in_place(text: Str) -> Text {
  if text.chars.any(char => is_right_to_left(char)) { "\u{200e}{text}\u{200e}" } else { text }
}

// Unicode keeps these blocks for Arabic, Hebrew and the other scripts that run right to left.
fn is_right_to_left(char: Char) -> Bool {
  Int(char) is 0x0590..=0x08ff | 0xfb1d..=0xfdff | 0xfe70..=0xfeff
    or Int(char) is 0x10800..=0x10fff | 0x1e800..=0x1efff
}
