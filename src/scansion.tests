import ./model { SmallMeter, marks_of, slots_of }

const khafif = "=-==|--== -=-= ==|--= |-"

fn divided(meter: Str, line: Str) -> Text {
  feet = divide(slots_of(meter), marks_of(line)) else return "no fit"
  feet.map(foot => model.foot_text(foot)).join("/")
}

test "a line is divided into feet, substitutions and extras" {
  expect divided(khafif, "=-==-=-===") == "=-==/-=-=/==/"
  expect divided(khafif, "--==-=-=--=") == "--==/-=-=/--=/"
  expect divided(khafif, "=-==-=-===-") == "=-==/-=-=/==/-"
}

test "only a flexible syllable changes its length" {
  expect divided("=-", "~~") == "=-"
  expect divided("=-", "==") == "no fit"
  expect divided("=-", "--") == "no fit"
}

test "no syllable is left over or made up" {
  expect divided("=-", "=-~") == "no fit"
  expect divided("=-", "=") == "no fit"
  expect divided("=-", "") == "no fit"
}

test "a foot that fits is given up if the rest of the line then doesn't" {
  expect divided("=|=- =", "=~=") == "=-/="
  expect divided("= |- -=", "=-=") == "=//-="
}

test "ties go to the first foot listed, working back from the end" {
  expect divided(khafif, "~~~~~~~~~~") == "=-==/-=-=/==/"
  expect divided(khafif, "~~~~~~~~~~~") == "=-==/-=-=/--=/"
}

test "a meter with very many forms is quick" {
  expect divided("=|-- ".repeat(200), "~".repeat(401)) == "no fit"
  expect divided("=|-- ".repeat(200), "~".repeat(300)).count("--") == 100
}

test "every short line is divided as the model says" (meter: SmallMeter) {
  slots = model.slots_from(meter)
  for line in model.all_lines(5) {
    feet = divide(slots, marks_of(line))
    expect feet.map(found => found.map(foot => model.foot_text(foot)))
      == model.division(slots, line)
  }
}
