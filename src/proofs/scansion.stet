// Why the positions that the matcher keeps stand for every form of a meter.
part of scansion

// The line follows the first `count` of these lengths from `start`.
spec fn follows_from(marks: [Mark], start: Int, lengths: [Length], count: Int) -> Bool {
  0 <= start
    and 0 <= count <= lengths.size
    and start + count <= marks.size
    and every offset in 0..count { respects(marks[start + offset], lengths[offset]) }
}

spec fn fits_at(foot: Foot, marks: [Mark], start: Int) -> Bool {
  follows_from(marks, start, foot.lengths, foot.lengths.size)
}

spec fn leads_to(foot: Foot, marks: [Mark], starts: Set<Int>, end: Int) -> Bool {
  starts.has(end - foot.lengths.size) and fits_at(foot, marks, end - foot.lengths.size)
}

spec fn are_in_line(positions: Set<Int>, marks: [Mark]) -> Bool {
  every position in positions { 0 <= position <= marks.size }
}

spec fn has_every_end(slot: Slot, marks: [Mark], starts: Set<Int>, ends: Set<Int>) -> Bool {
  every start in starts {
    every foot in slot.feet {
      if fits_at(foot, marks, start) { ends.has(start + foot.lengths.size) }
    }
  }
}

spec fn has_only_ends(slot: Slot, marks: [Mark], starts: Set<Int>, ends: Set<Int>) -> Bool {
  every end in ends {
    any foot in slot.feet { leads_to(foot, marks, starts, end) }
  }
}

spec fn are_boundaries(slots: [Slot], marks: [Mark], boundaries: [Set<Int>]) -> Bool {
  boundaries.size == slots.size + 1
    and boundaries[0].has(0)
    and (every start in boundaries[0] { start == 0 })
    and (every positions in boundaries { are_in_line(positions, marks) })
    and every index, slot in slots {
      has_every_end(slot, marks, boundaries[index], boundaries[index + 1])
        and has_only_ends(slot, marks, boundaries[index], boundaries[index + 1])
    }
}

// Any permitted feet that the line follows end at a boundary.
proof fn ends_at_boundary(slots: [Slot], marks: [Mark], boundaries: [Set<Int>], feet: [Foot]) {
  require are_boundaries(slots, marks, boundaries), is_permitted(slots, feet)
  require follows(marks, pattern(feet), pattern(feet).size)
  claim boundaries[feet.size].has(pattern(feet).size)

  if feet.last() is some(last) {
    earlier = feet[..feet.size - 1]
    prove pattern(feet) == pattern(earlier) + last.lengths
    ends_at_boundary(slots, marks, boundaries, earlier)
    prove fits_at(last, marks, pattern(earlier).size)
  }
}
