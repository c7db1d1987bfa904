import ./meters as table_file
import ./model { SmallMeter }
import ./prosody { Mark }

const four_meters = "meter A: == / -\nmeter B: =- / -\nmeter C: -- / =\nmeter D: =|- / = / -"

fn names(meters: [Meter]) -> Text { meters.map(meter => meter.name).join(" ") }

fn shared_by(text: Str) -> Text {
  names(shared_meters(table_file.parse(four_meters), poem.parse(text)))
}

// Writes a fit as the meter's name, and a miss as the name and the index where it fails.
fn findings_for(text: Str) -> List<Text> {
  meters = table_file.parse(four_meters)
  verses = poem.parse(text)
  verses.map(verse => {
    found = findings(meters, likeliest_meters(meters, verses), verse)
    found
      .map(finding => match finding.scansion {
        :fits(_) => finding.meter_name
        :misses(miss) => "{finding.meter_name}@{miss.at}"
      })
      .join(" ")
  })
}

test "each line can narrow the shared meters" {
  expect shared_by("~~~") == "A B C D"
  expect shared_by("~~~\n=~-") == "A B D"
  expect shared_by("~~~\n=~-\n==-") == "A D"
  expect shared_by("~~~\n=~-\n==-\n-=-") == "D"
}

test "one line that doesn't fit leaves the poem with no meter" {
  expect shared_by("==-\n".repeat(99) + "===") == ""
}

test "a line shows all its fits, and no misses if the poem has a meter" {
  expect findings_for("=~-\n-=-") == ["A B D", "D"]
}

test "a line's misses are in the meters that fit the most lines" {
  expect findings_for("=--\n=--\n--=\n===") == ["B", "B", "C B@0", "B@1"]
  expect findings_for("=--\n--=") == ["B C@0", "C B@0"]
}

test "if nothing fits, a line's misses are those that get furthest" {
  expect findings_for("===\n--=-") == ["A@2 D@2", "C@3"]
}

// Unlike `model.SmallLine`, this is never empty, since a poem's blank lines are skipped.
type SmallVerse = List<Mark> where 1 <= it.size <= 4
type SmallPoem = List<SmallVerse> where 1 <= it.size <= 3
type SmallTable = List<SmallMeter> where 1 <= it.size <= 6

test "shared meters and fits are those of the model" (rows: SmallTable, marked: SmallPoem) {
  var meters = List<Meter>()
  for index, row in rows {
    meters.push(Meter { name: "{index}", slots: model.slots_from(row) })
  }

  lines = marked.map(marks => model.line_text(marks))
  verses = poem.parse(lines.join("\n"))

  expect shared_meters(meters, verses)
    == meters.filter(meter => lines.all(line => model.division(meter.slots, line) is not none))
  for index, line in lines {
    found = findings(meters, likeliest_meters(meters, verses), verses[index])
    fits = found.filter(finding => finding.scansion is :fits(_))
    expect not found.is_empty()
    expect fits.map(finding => finding.meter_name).join(" ")
      == names(meters.filter(meter => model.division(meter.slots, line) is not none))
  }
}
