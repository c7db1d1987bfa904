import ./meters
import ./screen

fn paragraph_for(table_text: Str, line: Str) -> Text {
  all = meters.parse(table_text)
  verse = poem.parse(line)[0]
  paragraph(verse, survey.findings(all, all, verse)[0])
}

test "the heading lists every shared meter, or says that there's none" {
  both = meters.parse("meter A: =\nmeter B: -")
  expect heading([]) == "No meter fits every line.\n"
  expect heading(both[..1]) == "Every line fits 1 meter:\n  A\n"
  expect heading(both) == "Every line fits 2 meters:\n  A\n  B\n"
}

test "a division shows how each flexible syllable is read, and only the extras that are used" {
  expect paragraph_for("meter A: =- / (-) / == / (-)", "~~=~~") == """
    Line 1 fits A:
      ~ ~  /  = ~  /  ~
      = -  /  = =  /  (-)

    """
}

test "a division has the syllables' text and the feet's names" {
  expect paragraph_for("foot faʿūlun: -==\nmeter A: faʿūlun / -= / (-)", "si- tā= ro~ se~ yār= r-")
    == """
      Line 1 fits A:
        si- tā= ro~  /  se~ yār=  /  r-
        - = =        /  - =       /  (-)
        faʿūlun      /  - =       /  extra

      """
}

test "a tab in a name is printed as a space" {
  expect paragraph_for("foot fa\tl: =\nmeter A\tB: fa\tl", "=")
    == "Line 1 fits A B:\n  =\n  =\n  fa l\n"
}

test "a miss points at its syllable, and says what's wrong" {
  expect paragraph_for("meter A: =-=", "a= b= c=")
    == "Line 1 fails A at syllable 2: it's long, and only a short one can come here.\n  a= [b=] c=\n"
  expect paragraph_for("meter A: =-=", "--=")
    == "Line 1 fails A at syllable 1: it's short, and only a long one can come here.\n  [-] - =\n"
  expect paragraph_for("meter A: =-=", "=-=~=")
    == "Line 1 fails A at syllable 4: the meter has already ended.\n  = - = [~] =\n"
  expect paragraph_for("meter A: =-=", "=-")
    == "Line 1 fails A at syllable 3: the line ends, but the meter goes on.\n  = - [ ]\n"
}

test "on a screen, Urdu syllables and names stay above and below their own lengths" {
  table_text = "foot فعل: -=\nfoot فع لن: ==\nmeter A: فعل / فع لن"
  rows = paragraph_for(table_text, "ہو- ا~ کیا= ہے~").lines().map(row => copy row)
  expect screen.reversed_stretches(rows[1]) == ["ہو", "ا", "کیا", "ہے"]
  expect screen.reversed_stretches(rows[3]) == ["فعل", "فع لن"]
}

test "on a screen, each Urdu syllable of a line that fails keeps its own mark" {
  rows = paragraph_for("meter A: -==", "ہو- ا~ کیا= ہے~").lines().map(row => copy row)
  expect screen.reversed_stretches(rows[1]) == ["ہو", "ا", "کیا", "ہے"]
}

test "a row of Urdu syllables can be pasted back into a poem" {
  line = "ہو- ا~ کیا= ہے~"
  expect poem.parse(paragraph_for("meter A: -===", line).lines()[1]) == poem.parse(line)
}
