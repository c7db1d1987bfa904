import ./model { SmallLine, SmallMeter, khafif, marks_of, slots_of }

fn count_changes(meter: Str, line: Str) -> Int { fewest_changes(slots_of(meter), marks_of(line)) }

test "turning, dropping or adding a syllable is one change" {
  expect count_changes("=- =-", "=---") == 1
  expect count_changes("=- =-", "=-~=-") == 1
  expect count_changes("=- =-", "==-") == 1
}

test "flexible readings, substitutions and extras are free" {
  expect count_changes(khafif, "~~~~~~~~~~") == 0
  expect count_changes(khafif, "--==-=-=--=-") == 0
  expect count_changes(khafif, "--~=~==--~-") == 1
}

test "a line that's far from its meter has an exact count" {
  expect count_changes(khafif, "~") == 9
  expect count_changes(khafif, "~".repeat(100)) == 88
  expect count_changes("=== === ===", "-----") == 9
  expect count_changes("=|-- ".repeat(200), "-".repeat(450)) == 50
}

test "a line needs as many changes as a search finds" (meter: SmallMeter, marks: SmallLine) {
  slots = model.slots_from(meter)
  expect fewest_changes(slots, marks) == model.fewest_changes(slots, model.line_text(marks))
}
