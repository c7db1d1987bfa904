import ./model { SmallLine, SmallMeter, marks_of, slots_of }

const khafif = "=-==|--== -=-= ==|--= |-"

fn changes_needed(meter: Str, line: Str) -> Int { fewest_changes(slots_of(meter), marks_of(line)) }

test "turning, dropping or adding a syllable is one change" {
  expect changes_needed("=- =-", "=---") == 1
  expect changes_needed("=- =-", "=-~=-") == 1
  expect changes_needed("=- =-", "==-") == 1
}

test "flexible readings, substitutions and extras are free" {
  expect changes_needed(khafif, "~~~~~~~~~~") == 0
  expect changes_needed(khafif, "--==-=-=--=-") == 0
  expect changes_needed(khafif, "--~=~==--~-") == 1
}

test "a line that's far from its meter has an exact count" {
  expect changes_needed(khafif, "~") == 9
  expect changes_needed(khafif, "~".repeat(100)) == 88
  expect changes_needed("=== === ===", "-----") == 9
  expect changes_needed("=|-- ".repeat(200), "-".repeat(450)) == 50
}

test "a line needs as many changes as a search finds" (meter: SmallMeter, marks: SmallLine) {
  slots = model.slots_from(meter)
  expect fewest_changes(slots, marks) == model.fewest_changes(slots, model.line_text(marks))
}
