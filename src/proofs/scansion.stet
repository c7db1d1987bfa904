// Why the positions that the matcher keeps stand for every form of a meter.
part of scansion

// The line follows the first `count` of these lengths from `start`.
spec fn follows_from(marks: [Mark], start: Int, lengths: [Length], count: Int) -> Bool {
  0 <= start
    and 0 <= count <= lengths.size
    and start + count <= marks.size
    and every offset in 0..count { respects(marks[start + offset], lengths[offset]) }
}

spec fn fits_at(foot: Foot, marks: [Mark], start: Int) -> Bool {
  follows_from(marks, start, foot.lengths, foot.lengths.size)
}

spec fn leads_to(foot: Foot, marks: [Mark], starts: Set<Int>, end: Int) -> Bool {
  starts.has(end - foot.lengths.size) and fits_at(foot, marks, end - foot.lengths.size)
}

spec fn are_in_line(positions: Set<Int>, marks: [Mark]) -> Bool {
  every position in positions { 0 <= position <= marks.size }
}

spec fn has_every_end(slot: Slot, marks: [Mark], starts: Set<Int>, ends: Set<Int>) -> Bool {
  every start in starts {
    every foot in slot.feet {
      if fits_at(foot, marks, start) { ends.has(start + foot.lengths.size) }
    }
  }
}

spec fn has_only_ends(slot: Slot, marks: [Mark], starts: Set<Int>, ends: Set<Int>) -> Bool {
  every end in ends {
    any foot in slot.feet { leads_to(foot, marks, starts, end) }
  }
}

spec fn are_boundaries(slots: [Slot], marks: [Mark], boundaries: [Set<Int>]) -> Bool {
  boundaries.size == slots.size + 1
    and boundaries[0].has(0)
    and (every start in boundaries[0] { start == 0 })
    and (every positions in boundaries { are_in_line(positions, marks) })
    and every index, slot in slots {
      has_every_end(slot, marks, boundaries[index], boundaries[index + 1])
        and has_only_ends(slot, marks, boundaries[index], boundaries[index + 1])
    }
}

// Any permitted feet that the line follows end at a boundary.
proof fn ends_at_boundary(slots: [Slot], marks: [Mark], boundaries: [Set<Int>], feet: [Foot]) {
  require are_boundaries(slots, marks, boundaries), is_permitted(slots, feet)
  require follows(marks, pattern(feet), pattern(feet).size)
  claim boundaries[feet.size].has(pattern(feet).size)

  if feet.last() is some(last) {
    earlier = feet[..feet.size - 1]
    ends_at_boundary(slots, marks, boundaries, earlier)
    prove fits_at(last, marks, pattern(earlier).size)
  }
}

// Every boundary is the end of some permitted feet that the line follows.
spec fn feet_before(
  slots: [Slot],
  marks: [Mark],
  boundaries: [Set<Int>],
  index: Int,
  end: Int,
) -> [Foot] {
  require are_boundaries(slots, marks, boundaries),
    0 <= index <= slots.size,
    boundaries[index].has(end)
  claim result.size == index and is_permitted(slots, result)
  claim pattern(result).size == end and follows(marks, pattern(result), end)
  decreases index

  if index == 0 { return [] }
  last = slots[index - 1].feet.first_where(
    foot => leads_to(foot, marks, boundaries[index - 1], end)
  ) else return []
  earlier = feet_before(slots, marks, boundaries, index - 1, end - last.lengths.size)
  prove pattern(earlier + [last]) == pattern(earlier) + last.lengths
  earlier + [last]
}

// A foot that the line follows from a boundary, even partway, is the end of a real reading.
proof fn gets_into_foot(
  slots: [Slot],
  marks: [Mark],
  boundaries: [Set<Int>],
  index: Int,
  start: Int,
  foot: Foot,
  count: Int,
) {
  require are_boundaries(slots, marks, boundaries), 0 <= index < slots.size
  require boundaries[index].has(start), slots[index].feet.has(foot)
  require follows_from(marks, start, foot.lengths, count)
  claim gets_past(slots, marks, start + count)

  earlier = feet_before(slots, marks, boundaries, index, start)

  // Saying that the reading is permitted shortens the search for it.
  prove is_permitted(slots, earlier + [foot])

  // So does saying that the line follows it.
  prove follows(marks, pattern(earlier + [foot]), start + count)
}

// A foot that begins at `start`, within the limit, can't be followed beyond it.
spec fn foot_stops_by(foot: Foot, marks: [Mark], start: Int, limit: Int) -> Bool {
  start <= limit and not follows_from(marks, start, foot.lengths, limit + 1 - start)
}

spec fn slot_stops_by(slot: Slot, marks: [Mark], starts: Set<Int>, limit: Int) -> Bool {
  every start in starts {
    every foot in slot.feet { foot_stops_by(foot, marks, start, limit) }
  }
}

// If no foot gets beyond a limit from any boundary, then no reading of the meter does.
proof fn reading_stops_by(
  slots: [Slot],
  marks: [Mark],
  boundaries: [Set<Int>],
  feet: [Foot],
  limit: Int,
) {
  require are_boundaries(slots, marks, boundaries), is_permitted(slots, feet), limit >= 0
  require every index, slot in slots { slot_stops_by(slot, marks, boundaries[index], limit) }
  claim not follows(marks, pattern(feet), limit + 1)

  if feet.last() is some(last) and follows(marks, pattern(feet), limit + 1) {
    earlier = feet[..feet.size - 1]
    prove pattern(feet) == pattern(earlier) + last.lengths
    reading_stops_by(slots, marks, boundaries, earlier, limit)
    ends_at_boundary(slots, marks, boundaries, earlier)
  }
}
