// Fits one marked line to one meter.
//
// A meter has exponentially many forms, so they aren't tried one by one. A pass over the slots
// keeps just the positions in the line where each slot can begin.
import ./prosody { Foot, Length, Mark, Slot }
import ./reading { follows, gets_past, is_division, is_permitted, pattern, respects }

part proofs/scansion

pub type Scansion = fits(List<Foot>) | misses(Miss)

// `at` is how many syllables the best reading gets past, and so the index of the one that fails.
pub data Miss { at: Size, reason: Reason }

pub type Reason =
  | wrong_length  // The meter can go on, but only with the other length.
  | left_over     // The meter can't go on.
  | ends_early    // The line has no more syllables.

// Divides a line into one foot for each slot, or finds where that fails.
pub fn scan(slots: [Slot], marks: [Mark]) -> Scansion {
  claim if result is :fits(feet) { is_division(slots, marks, feet) }
  claim (result is :fits(_)) == reading.fits(slots, marks)
  claim if result is :misses(miss) {
    gets_past(slots, marks, miss.at) and not gets_past(slots, marks, miss.at + 1)
  }

  boundaries = find_boundaries(slots, marks)
  prove every feet: List<Foot> {
    if is_division(slots, marks, feet) { boundaries[slots.size].has(marks.size) }
  } by {
    ends_at_boundary(slots, marks, boundaries, feet)
  }

  if boundaries[slots.size].has(marks.size) {
    :fits(trace_feet(slots, marks, boundaries))
  } else {
    :misses(find_miss(slots, marks, boundaries))
  }
}

// Works back from the end of a line that fits, and takes each slot's first foot that leads there.
fn trace_feet(slots: [Slot], marks: [Mark], boundaries: [Set<Int>]) -> List<Foot> {
  proved require are_boundaries(slots, marks, boundaries), boundaries[slots.size].has(marks.size)
  claim is_division(slots, marks, result)

  var feet = List<Foot>(), end = marks.size
  for index in reverse 0..slots.size {
    invariant boundaries[index].has(end) and feet.size == slots.size - index
    invariant end + pattern(feet.reversed()).size == marks.size
    invariant follows_from(marks, end, pattern(feet.reversed()), marks.size - end)

    foot = slots[index].feet.first_where(foot => {
      start = end - foot.lengths.size
      boundaries[index].has(start) and foot_fits(foot, marks, start)
    }) else panic("every boundary is the end of a foot that fits")

    end -= foot.lengths.size
    prove (feet + [foot]).reversed() == [foot] + feet.reversed()
    feet.push(foot)
  }

  feet.reverse()
  feet
}

// Finds how far any reading gets, which may be into the middle of a foot.
fn find_miss(slots: [Slot], marks: [Mark], boundaries: [Set<Int>]) -> Miss {
  proved require are_boundaries(slots, marks, boundaries)
  claim gets_past(slots, marks, result.at) and not gets_past(slots, marks, result.at + 1)

  var furthest = 0, furthest_inside_foot = -1
  for index, slot in slots {
    invariant every done in 0..index {
      slot_stops_by(slots[done], marks, boundaries[done], furthest)
    }

    spec before_slot = furthest
    starts = boundaries[index]
    for start in starts {
      invariant gets_past(slots, marks, furthest) and furthest >= before_slot
      invariant every done in starts {
        _rest.has(done) or every foot in slot.feet { foot_stops_by(foot, marks, done, furthest) }
      }

      spec before_start = furthest
      for choice, foot in slot.feet {
        invariant gets_past(slots, marks, furthest) and furthest >= before_start
        invariant every done in slot.feet[..choice] { foot_stops_by(done, marks, start, furthest) }

        matching = count_matching(foot.lengths, marks, start)
        proof gets_into_foot(slots, marks, boundaries, index, start, foot, matching)
        furthest = max(furthest, start + matching)
        if matching < foot.lengths.size {
          furthest_inside_foot = max(furthest_inside_foot, start + matching)
        }
      }
    }
  }

  prove every feet: List<Foot> {
    if is_permitted(slots, feet) { not follows(marks, pattern(feet), furthest + 1) }
  } by {
    reading_stops_by(slots, marks, boundaries, feet, furthest)
  }

  if furthest == marks.size { return Miss { at: furthest, reason: :ends_early } }
  can_go_on = furthest_inside_foot == furthest
  Miss { at: furthest, reason: if can_go_on { :wrong_length } else { :left_over } }
}

// For each number of slots, from none to all, finds how many syllables those slots can take up.
fn find_boundaries(slots: [Slot], marks: [Mark]) -> List<Set<Int>> {
  claim are_boundaries(slots, marks, result)

  var boundaries: List<Set<Int>> = [Set.of([0])]
  for index, slot in slots {
    boundaries.push(ends_of_slot(slot, marks, boundaries[index]))
  }

  boundaries
}

fn ends_of_slot(slot: Slot, marks: [Mark], starts: Set<Int>) -> Set<Int> {
  proved require are_in_line(starts, marks)
  claim are_in_line(result, marks)
  claim has_every_end(slot, marks, starts, result) and has_only_ends(slot, marks, starts, result)

  var ends = Set<Int>()
  for start in starts {
    for foot in slot.feet {
      if foot_fits(foot, marks, start) { ends.add(start + foot.lengths.size) }
    }
  }

  ends
}

fn foot_fits(foot: Foot, marks: [Mark], start: Int) -> Bool {
  require 0 <= start <= marks.size
  claim result == fits_at(foot, marks, start)

  count_matching(foot.lengths, marks, start) == foot.lengths.size
}

// Counts the lengths that the line follows from `start`, until it differs or ends.
fn count_matching(lengths: [Length], marks: [Mark], start: Int) -> Size {
  require 0 <= start <= marks.size
  claim follows_from(marks, start, lengths, result)
  claim not follows_from(marks, start, lengths, result + 1)

  for offset, length in lengths {
    if start + offset == marks.size or not marks[start + offset].can_be(length) { return offset }
  }

  lengths.size
}
