// These call the two parsers. command/invisibles.tests has the tests that run the command.
import ./meters
import ./poem

test "in all of Unicode, an invisible character is kept only in a syllable's text or a name" {
  for code in 0..0x110000 {
    char = Char.of(u32(code)) else continue
    is_as_before = char.is_unsafe_to_print() or char is '\u{ad}' | '\u{feff}'
    if is_as_before or not unicode.is_default_ignorable(char) { continue }

    // Each * stands for the character.
    table_text = "*\n* *foot* *a*: *=*-*\n*meter* * *M* * N* *: * *(* a *)* */* =* * *-*"
    meter = meters.parse(table_text.replace("*", "{char}"))[0]
    expect meter.name == "*M* * N*".replace("*", "{char}")
    expect meter.slots[0].feet[1].name == "{char}a{char}"
    expect meter.slots.map(slot => slot.feet.map(foot => foot.lengths.size)) == [[0, 2], [2]]

    verses = poem.parse("* *\n* *#*\n*d*i*-* * *=*~*".replace("*", "{char}"))
    expect verses.map(verse => verse.marks()) == [[:short, :long, :flexible]]
    expect verses[0].syllables.map(syllable => copy syllable.text)
      == ["{char}d{char}i{char}", "", ""]
  }
}
