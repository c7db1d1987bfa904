// Why the counts that are kept for each position are the fewest possible.
part of distance

spec fn can_do_with(count: Int, lengths: [Length], slots: [Slot], marks: [Mark], at: Int) -> Bool {
  any changes: Changes {
    aligns(changes.list, lengths, slots, marks, at) and changes.list.size == count
  }
}

spec fn takes_at_least(
  count: Int,
  lengths: [Length],
  slots: [Slot],
  marks: [Mark],
  at: Int,
) -> Bool {
  every changes: Changes {
    if aligns(changes.list, lengths, slots, marks, at) { changes.list.size >= count }
  }
}

spec fn is_least(count: Int, lengths: [Length], slots: [Slot], marks: [Mark], at: Int) -> Bool {
  can_do_with(count, lengths, slots, marks, at) and takes_at_least(count, lengths, slots, marks, at)
}

spec fn are_least(counts: [Int], lengths: [Length], slots: [Slot], marks: [Mark]) -> Bool {
  counts.size == marks.size + 1
    and every at, count in counts { is_least(count, lengths, slots, marks, at) }
}

spec fn is_least_among(count: Int, feet: [Foot], slots: [Slot], marks: [Mark], at: Int) -> Bool {
  (any foot in feet { can_do_with(count, foot.lengths, slots, marks, at) })
    and every foot in feet { takes_at_least(count, foot.lengths, slots, marks, at) }
}

// From `start` on, each count is the least of adding the length, using the syllable and dropping
// it.
spec fn is_step(counts: [Int], after: [Int], length: Length, marks: [Mark], start: Int) -> Bool {
  start >= 0
    and counts.size == after.size == marks.size + 1
    and counts[marks.size] == after[marks.size] + 1
    and every at in start..marks.size {
      counts[at] == min(
        min(after[at], counts[at + 1]) + 1,
        after[at + 1] + if respects(marks[at], length) { 0 } else { 1 },
      )
    }
}

proof fn is_example(changes: Changes, lengths: [Length], slots: [Slot], marks: [Mark], at: Int) {
  claim if aligns(changes.list, lengths, slots, marks, at) {
    can_do_with(changes.list.size, lengths, slots, marks, at)
  }
}

proof fn is_no_shorter(
  changes: Changes,
  count: Int,
  lengths: [Length],
  slots: [Slot],
  marks: [Mark],
  at: Int,
) {
  claim if takes_at_least(count, lengths, slots, marks, at)
      and aligns(changes.list, lengths, slots, marks, at) {
    changes.list.size >= count
  }
}

// One more change in front of the changes for the rest of the line gives changes for this position.
proof fn can_open_with(
  action: Action,
  count: Int,
  lengths: [Length],
  slots: [Slot],
  marks: [Mark],
  at: Int,
) {
  require 0 <= at <= marks.size <= max_list_size
  claim if match action {
    :drop => (slots.is_empty() or not lengths.is_empty())
      and can_do_with(count, lengths, slots, marks, at + 1)
    :turn => lengths.size > 0
      and at < marks.size
      and not respects(marks[at], lengths[0])
      and can_do_with(count, lengths[1..], slots, marks, at + 1)
    :add(length) => lengths.first() == length and can_do_with(count, lengths[1..], slots, marks, at)
  } {
    can_do_with(count + 1, lengths, slots, marks, at)
  }

  prove every rest: Changes {
    if aligns([Change { at, action }] + rest.list, lengths, slots, marks, at) {
      can_do_with(rest.list.size + 1, lengths, slots, marks, at)
    }
  }
}

proof fn least_at_end(marks: [Mark], at: Int) {
  require 0 <= at <= marks.size <= max_list_size
  claim is_least(marks.size - at, [], [], marks, at)
  decreases marks.size - at

  if at == marks.size {
    is_example(Changes { list: [] }, [], [], marks, at)
  } else {
    least_at_end(marks, at + 1)
    can_open_with(:drop, marks.size - at - 1, [], [], marks, at)
    prove every changes: Changes {
      if aligns(changes.list, [], [], marks, at) { changes.list.size >= marks.size - at }
    } by {
      is_no_shorter(Changes { list: changes.list[1..] }, marks.size - at - 1, [], [], marks, at + 1)
    }
  }
}

proof fn least_before_length(
  counts: [Int],
  after: [Int],
  lengths: [Length],
  slots: [Slot],
  marks: [Mark],
  at: Int,
) {
  require 0 <= at <= marks.size <= max_list_size, lengths.size > 0
  require is_step(counts, after, lengths[0], marks, 0), are_least(after, lengths[1..], slots, marks)
  claim every done in at..=marks.size { is_least(counts[done], lengths, slots, marks, done) }
  decreases marks.size - at

  can_open_with(:add(lengths[0]), after[at], lengths, slots, marks, at)
  if at < marks.size {
    least_before_length(counts, after, lengths, slots, marks, at + 1)
    can_open_with(:drop, counts[at + 1], lengths, slots, marks, at)
    can_open_with(:turn, after[at + 1], lengths, slots, marks, at)
  }
}

proof fn least_is_needed(count: Int, slots: [Slot], marks: [Mark]) {
  require is_least(count, [], slots, marks, 0), slots.size <= max_list_size
  claim needs(slots, marks, count)

  prove every changes: Changes {
    aligns(changes.list, [], slots, marks, 0) == makes_fit(changes.list, slots, marks)
  } by {
    alignment.aligns_if_makes_fit(changes.list, slots, marks)
  }
}

proof fn needs_none_if_fits(slots: [Slot], marks: [Mark]) {
  claim needs(slots, marks, 0) == reading.fits(slots, marks)

  prove makes_fit(Changes { list: [] }.list, slots, marks) == reading.fits(slots, marks)
}

proof fn is_changes_needed(slots: [Slot], marks: [Mark], count: Int) {
  require count <= max_count
  claim if needs(slots, marks, count) { count == reading.changes_needed(slots, marks) }

  if needs(slots, marks, count) { prove range_list(0, max_count + 1)[count] == count }
}
