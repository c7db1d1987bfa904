// Fits one marked line to one meter.
//
// A meter has exponentially many forms, so they aren't tried one by one. A pass over the slots
// keeps just the positions in the line where each slot can begin.
import ./prosody { Foot, Length, Mark, Slot }

// Divides a line into one foot for each slot. Returns none if the line doesn't fit.
pub fn divide(slots: [Slot], marks: [Mark]) -> List<Foot>? {
  boundaries = find_boundaries(slots, marks)
  if not boundaries[slots.size].has(marks.size) { return none }

  var feet = List<Foot>(), end = marks.size
  for index in reverse 0..slots.size {
    foot = slots[index].feet.first_where(foot => {
      start = end - foot.lengths.size
      boundaries[index].has(start) and foot_fits(foot, marks, start)
    }) else panic("every boundary is the end of a foot that fits")

    end -= foot.lengths.size
    feet.insert(0, foot)
  }

  feet
}

// For each number of slots, from none to all, finds how many syllables those slots can take up.
fn find_boundaries(slots: [Slot], marks: [Mark]) -> List<Set<Int>> {
  var boundaries: List<Set<Int>> = [Set.of([0])]
  for index, slot in slots {
    boundaries.push(ends_of_slot(slot, marks, boundaries[index]))
  }

  boundaries
}

fn ends_of_slot(slot: Slot, marks: [Mark], starts: Set<Int>) -> Set<Int> {
  var ends = Set<Int>()
  for start in starts {
    for foot in slot.feet {
      if foot_fits(foot, marks, start) { ends.add(start + foot.lengths.size) }
    }
  }

  ends
}

fn foot_fits(foot: Foot, marks: [Mark], start: Int) -> Bool {
  count_matching(foot.lengths, marks, start) == foot.lengths.size
}

// Counts the lengths that the line follows from `start`, until it differs or ends.
fn count_matching(lengths: [Length], marks: [Mark], start: Int) -> Size {
  require 0 <= start <= marks.size

  for offset, length in lengths {
    if start + offset == marks.size or not marks[start + offset].can_be(length) { return offset }
  }

  lengths.size
}
