// Counts the fewest changes that make one line fit one meter.
//
// It works back from the end of the meter, a syllable at a time. For each position in the line, it
// keeps the fewest changes that make the rest of the line fit the rest of the meter.
import ./prosody { Foot, Length, Mark, Slot }
import ./scansion

pub fn fewest_changes(slots: [Slot], marks: [Mark]) -> Int {
  // Most lines fit, and a scan finds that out much sooner.
  if scansion.scan(slots, marks) is :fits(_) { return 0 }

  // Once the meter has ended, whatever is left of the line has to be dropped.
  var counts = List.filled_by(marks.size + 1, at => marks.size - at)
  for slot in reverse slots { counts = before_slot(slot, marks, counts) }
  counts[0]
}

fn before_slot(slot: Slot, marks: [Mark], after: [Int]) -> List<Int> {
  var counts = before_foot(slot.feet[0], marks, after)
  for foot in slot.feet[1..] {
    for at, count in before_foot(foot, marks, after) { counts[at] = min(counts[at], count) }
  }

  counts
}

fn before_foot(foot: Foot, marks: [Mark], after: [Int]) -> List<Int> {
  var counts = copy after
  for length in reverse foot.lengths { counts = before_length(length, marks, counts) }
  counts
}

fn before_length(length: Length, marks: [Mark], after: [Int]) -> List<Int> {
  var counts = after.map(count => count + 1)  // The length can be added anywhere.
  for at, mark in reverse marks {
    kept_or_turned = after[at + 1] + if mark.can_be(length) { 0 } else { 1 }
    dropped = counts[at + 1] + 1
    counts[at] = min(counts[at], min(kept_or_turned, dropped))
  }

  counts
}
