import ./model { SmallMeter, khafif, marks_of, slots_of }

fn divided(meter: Str, line: Str) -> Text {
  :fits(feet) = scan(slots_of(meter), marks_of(line)) else return "no fit"
  feet.map(foot => model.foot_text(foot)).join("/")
}

test "a line is divided into feet, substitutions and extras" {
  expect divided(khafif, "=-==-=-===") == "=-==/-=-=/==/"
  expect divided(khafif, "--==-=-=--=") == "--==/-=-=/--=/"
  expect divided(khafif, "=-==-=-===-") == "=-==/-=-=/==/-"
}

test "only a flexible syllable changes its length" {
  expect divided("=-", "~~") == "=-"
  expect divided("=-", "==") == "no fit"
  expect divided("=-", "--") == "no fit"
}

test "no syllable is left over or made up" {
  expect divided("=-", "=-~") == "no fit"
  expect divided("=-", "=") == "no fit"
  expect divided("=-", "") == "no fit"
}

test "a foot that fits is given up if the rest of the line then doesn't" {
  expect divided("=|=- =", "=~=") == "=-/="
  expect divided("= |- -=", "=-=") == "=//-="
}

test "ties go to the first foot listed, working back from the end" {
  expect divided(khafif, "~~~~~~~~~~") == "=-==/-=-=/==/"
  expect divided(khafif, "~~~~~~~~~~~") == "=-==/-=-=/--=/"
}

test "a meter with very many forms is quick" {
  expect divided("=|-- ".repeat(200), "~".repeat(401)) == "no fit"
  expect divided("=|-- ".repeat(200), "~".repeat(300)).count("--") == 100
}

fn miss_of(meter: Str, line: Str) -> Miss? {
  if scan(slots_of(meter), marks_of(line)) is :misses(miss) { miss } else { none }
}

test "a miss is at the first syllable that no reading gets past" {
  expect miss_of(khafif, "==") == Miss { at: 1, reason: :wrong_length }
  expect miss_of(khafif, "--==-===") == Miss { at: 6, reason: :wrong_length }
  expect miss_of(khafif, "=-==-=-=~--") == Miss { at: 10, reason: :wrong_length }
}

test "a line can be too short or too long" {
  expect miss_of(khafif, "") == Miss { at: 0, reason: :ends_early }
  expect miss_of(khafif, "=-==-=-=--") == Miss { at: 10, reason: :ends_early }
  expect miss_of(khafif, "=-==-=-===-~") == Miss { at: 11, reason: :left_over }
}

test "a long syllable where a short extra could come has the wrong length" {
  expect miss_of(khafif, "=-==-=-====") == Miss { at: 10, reason: :wrong_length }
}

test "every short line is scanned as the model says" (meter: SmallMeter) {
  slots = model.slots_from(meter)
  for line in model.all_lines(5) {
    match scan(slots, marks_of(line)) {
      :fits(feet) => expect model.division(slots, line) == feet.map(foot => model.foot_text(foot))
      :misses(miss) => {
        expect model.division(slots, line) is none
        (at, can_go_on) = model.furthest(slots, line)
        expect miss.at == at
        expect (miss.reason == :ends_early) == (at == line.size)
        expect (miss.reason == :wrong_length) == (at < line.size and can_go_on)
      }
    }
  }
}
