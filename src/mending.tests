import ./model { SmallLine, SmallMeter, Step, marks_of, slots_of }

fn mends_of(meter: Str, line: Str) -> List<Text> {
  suggestion = suggest(slots_of(meter), marks_of(line)) else panic("the line doesn't fit")
  texts = suggestion.mends.map(mend => mend.map(change => "{change.action} {change.at}").join(", "))
  if suggestion.has_more { texts + ["more"] } else { texts }
}

test "a line that fits needs no suggestion" {
  expect suggest(slots_of("=- |-"), marks_of("~--")) is none
}

test "at one place, a turn comes first, then a drop, an added long and an added short" {
  expect mends_of("-=|=|===|-==", "==") == [
    "turn 0",
    "drop 0",
    "add(long) 0",
    "add(short) 0",
    "drop 1",
    "add(long) 1",
    "add(long) 2",
  ]
}

test "a mend that several readings allow is listed once" {
  expect mends_of("=|- =|- |= |=", "~")
    == ["add(long) 0", "add(short) 0", "add(long) 1", "add(short) 1"]
}

test "ten mends are all listed, and an eleventh is only mentioned" {
  expect mends_of("=".repeat(9), "=".repeat(10)) == List.filled_by(10, at => "drop {at}")
  expect mends_of("=".repeat(10), "=".repeat(11))
    == List.filled_by(10, at => "drop {at}") + ["more"]
}

test "three changes are listed, and four are only counted" {
  expect mends_of("===", "---") == ["turn 0, turn 1, turn 2"]
  expect suggest(slots_of("===="), marks_of("----")) == Suggestion { changes: 4 }
}

test "a line with millions of mends is quick" {
  expect mends_of("=|-- ".repeat(200), "~".repeat(403))
    == List.filled_by(10, at => "drop 0, drop 1, drop {at + 2}") + ["more"]
}

fn steps_of(mend: Mend, line_size: Int) -> List<Step> {
  var steps = List<Step>(), passed = 0
  for change in mend {
    steps.grow_by(change.at - passed, :keep)
    steps.push(match change.action {
      :turn => :turn
      :drop => :drop
      :add(:long) => :add_long
      :add(:short) => :add_short
    })

    passed = if change.action is :add(_) { change.at } else { change.at + 1 }
  }

  steps + List.filled(line_size - passed, Step.keep)
}

fn check_suggestion(slots: [Slot], line: Str) {
  expected = model.mends(slots, line)
  suggestion = suggest(slots, marks_of(line)) else {
    expect model.division(slots, line) is not none
    return
  }

  expect suggestion.mends.map(mend => steps_of(mend, line.size)) == expected.first_items(10)
  expect suggestion.has_more == (expected.size > 10)
  expect suggestion.mends.is_empty() == (suggestion.changes > 3)
  expect suggestion.mends.all(mend => mend.size == suggestion.changes and mend.size > 0)
}

test "a line's mends are the model's first ten" (meter: SmallMeter, marks: SmallLine) {
  check_suggestion(model.slots_from(meter), model.line_text(marks))
}

test "every short line is mended as the model says" {
  slots = slots_of(each("=-|-- |- =|-=", "|= - |-|==", "===|= ==", "-=|=-|-=- =|-"))
  for line in model.all_lines(5) { check_suggestion(slots, line) }
}
