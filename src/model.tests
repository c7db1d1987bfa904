// A slow and obvious model, which writes out every form of a meter as text. It calls none of the
// program's functions.
import ./prosody { Foot, Length, Mark, Slot }

// These are small, so that a meter has few enough forms to list, and lines often fit.
pub type SmallFoot = List<Length> where it.size <= 3
pub type SmallSlot = List<SmallFoot> where 1 <= it.size <= 3
pub type SmallMeter = List<SmallSlot> where it.size <= 4
pub type SmallLine = List<Mark> where it.size <= 7

pub fn slots_from(meter: SmallMeter) -> List<Slot> {
  meter.map(slot => Slot { feet: slot.map(lengths => Foot { lengths }) })
}

// Reads slots such as "=-==|--== |-", where a slot that begins with an empty foot is an extra.
pub fn slots_of(text: Str) -> List<Slot> {
  text.words()
    .map(slot => Slot { feet: slot.split('|').map(foot => foot_of(foot, slot.starts_with("|"))) })
}

// A real meter, as `slots_of` reads it.
pub const khafif = "=-==|--== -=-= ==|--= |-"

fn foot_of(text: Str, is_optional: Bool) -> Foot {
  lengths = text.bytes.map(symbol => if symbol == '=' { Length.long } else { Length.short })
  Foot { lengths, is_extra: is_optional and not text.is_empty() }
}

pub fn marks_of(text: Str) -> List<Mark> {
  text.bytes.map(symbol => match symbol {
    '=' => Mark.long
    '-' => Mark.short
    else => Mark.flexible
  })
}

pub fn line_text(marks: [Mark]) -> Text { marks.map(mark => "{mark.symbol}").join("") }

pub fn foot_text(foot: Foot) -> Text {
  foot.lengths.map(length => if length == :long { "=" } else { "-" }).join("")
}

// Lists every way to fill the slots, such as ["=-==", "-=-=", "==", ""].
pub fn forms(slots: [Slot]) -> List<List<Text>> {
  last = slots.last() else return [[]]
  var longer = List<List<Text>>()
  for foot in last.feet {
    for form in forms(slots[..slots.size - 1]) { longer.push(form + [foot_text(foot)]) }
  }

  longer
}

// Counts the syllables at the start of a line that agree with a pattern.
pub fn agreement(pattern: Str, line: Str) -> Int {
  shared = min(pattern.size, line.size)
  for at in 0..shared {
    if line[at] != '~' and line[at] != pattern[at] { return at }
  }

  shared
}

fn matches(pattern: Str, line: Str) -> Bool {
  pattern.size == line.size and agreement(pattern, line) == line.size
}

// Returns the form that the line should be divided into, if it has one.
pub fn division(slots: [Slot], line: Str) -> List<Text>? {
  forms(slots).first_where(form => matches(form.join(""), line))
}

// Returns how many syllables the best form agrees with, and whether such a form has any more.
pub fn furthest(slots: [Slot], line: Str) -> (Int, Bool) {
  patterns = forms(slots).map(form => form.join(""))
  best = patterns.map(pattern => agreement(pattern, line)).max() else panic("a meter has a form")
  (best, patterns.any(pattern => agreement(pattern, line) == best and pattern.size > best))
}

// Lists every line of up to `max_size` syllables.
pub fn all_lines(max_size: Int) -> List<Text> {
  if max_size == 0 { return [""] }
  var lines: List<Text> = [""]
  for rest in all_lines(max_size - 1) {
    for symbol in ["=", "-", "~"] { lines.push("{symbol}{rest}") }
  }

  lines
}

// Lists all that one change can make of a line.
fn one_change_from(line: Str) -> List<Text> {
  var lines = List<Text>()
  for at in 0..=line.size {
    (before, rest) = (line[..at], line[at..])
    lines += ["{before}={rest}", "{before}-{rest}"]
    if rest.starts_with("=") { lines.push("{before}-{rest[1..]}") }
    if rest.starts_with("-") { lines.push("{before}={rest[1..]}") }
    if not rest.is_empty() { lines.push("{before}{rest[1..]}") }
  }

  lines
}

// Makes one change after another, in any order, until the line fits.
pub fn fewest_changes(slots: [Slot], line: Str) -> Int {
  patterns = forms(slots).map(form => form.join(""))
  var lines = Set.of([copy line]), count = 0
  while not lines.any(tried => patterns.any(pattern => matches(pattern, tried))) {
    lines = Set.of(lines.keys().flat_map(tried => one_change_from(tried)))
    count += 1
  }

  count
}

// The search is too slow for a line that's far from its meter, so this takes the textbook's edit
// distance to each form.
pub fn distance_to_forms(slots: [Slot], line: Str) -> Int {
  forms(slots).map(form => edit_distance(form.join(""), line)).min()
    else panic("a meter has a form")
}

fn edit_distance(pattern: Str, line: Str) -> Int {
  var grid = List.filled_by(pattern.size + 1, i => List.filled_by(line.size + 1, j => i + j))
  for i in 0..pattern.size {
    for j in 0..line.size {
      turns = if line[j] == '~' or line[j] == pattern[i] { 0 } else { 1 }
      grid[i + 1][j + 1] = min(grid[i][j] + turns, min(grid[i][j + 1], grid[i + 1][j]) + 1)
    }
  }

  grid[pattern.size][line.size]
}

// What a mend does next, as it's read from the start of the line. Mends are listed in this order.
pub type Step = turn | drop | add_long | add_short | keep

// Lists every way to make just `count` changes to a line, in order, each with the line it makes.
fn rewritings(line: Str, count: Int) -> List<(List<Step>, Text)> {
  if count == 0 { return [(List.filled(line.size, Step.keep), copy line)] }
  var found = List<(List<Step>, Text)>()
  for step in Step.all {
    (used, made) = match (step, line.get(0)) {
      (:turn, some('=')) => (1, "-")
      (:turn, some('-')) => (1, "=")
      (:drop, some(_)) => (1, "")
      (:add_long, _) => (0, "=")
      (:add_short, _) => (0, "-")
      (:keep, some(_)) => (1, line[..1])
      else => continue
    }

    for (steps, rest) in rewritings(line[used..], if step == :keep { count } else { count - 1 }) {
      found.push(([step] + steps, "{made}{rest}"))
    }
  }

  found
}

// Lists all of a line's mends in order, or none if it needs over three changes.
pub fn mends(slots: [Slot], line: Str) -> List<List<Step>> {
  patterns = Set.of(forms(slots).map(form => form.join("")))
  for count in 0..=3 {
    found =
      rewritings(line, count).filter(((_, made)) => patterns.any(pattern => matches(pattern, made)))
    if not found.is_empty() { return found.map(((steps, _)) => copy steps) }
  }

  []
}
