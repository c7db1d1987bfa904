// What it means to read a line in a meter. The claims are stated in these terms, which call none
// of the matcher's code.
import ./prosody { Foot, Length, Mark, Slot }

// The lengths of some feet, one after another.
pub spec fn pattern(feet: [Foot]) -> [Length] { feet.flat_map(foot => foot.lengths) }

// The table permits these feet, in this order, at the start of the meter.
pub spec fn is_permitted(slots: [Slot], feet: [Foot]) -> Bool {
  feet.size <= slots.size and every index, foot in feet { slots[index].feet.has(foot) }
}

// A syllable keeps the length that it's marked with, unless it's flexible.
pub spec fn respects(mark: Mark, length: Length) -> Bool {
  mark == :flexible or (mark == :long) == (length == :long)
}

// The line's first `count` syllables can be read as the first `count` of these lengths.
pub spec fn follows(marks: [Mark], lengths: [Length], count: Int) -> Bool {
  0 <= count <= marks.size
    and count <= lengths.size
    and every at in 0..count { respects(marks[at], lengths[at]) }
}

// These feet fill the whole meter, and account for the whole line.
pub spec fn is_division(slots: [Slot], marks: [Mark], feet: [Foot]) -> Bool {
  feet.size == slots.size
    and is_permitted(slots, feet)
    and pattern(feet).size == marks.size
    and follows(marks, pattern(feet), marks.size)
}

pub spec fn fits(slots: [Slot], marks: [Mark]) -> Bool {
  any feet: List<Foot> { is_division(slots, marks, feet) }
}

// Some reading of the meter gets past the line's first `count` syllables, perhaps partway through
// its last foot.
pub spec fn gets_past(slots: [Slot], marks: [Mark], count: Int) -> Bool {
  any feet: List<Foot> {
    is_permitted(slots, feet) and follows(marks, pattern(feet), count)
  }
}
