// Why keeping a few mends for each position loses none of the first few for the whole line.
part of mending

proof fn one_comes_before(mend: [Change], other: [Change]) {
  claim if mend.size == other.size {
    mend == other or comes_before(mend, other) or comes_before(other, mend)
  }

  claim not (comes_before(mend, other) and comes_before(other, mend))

  if mend.size > 0 and other.size > 0 { one_comes_before(mend[1..], other[1..]) }
}

proof fn order_is_transitive(first: [Change], second: [Change], third: [Change]) {
  claim if comes_before(first, second) and comes_before(second, third) {
    comes_before(first, third)
  }

  if first.size > 0 and second.size > 0 and third.size > 0 {
    order_is_transitive(first[1..], second[1..], third[1..])
  }
}

// The list is short and in order, and its mends all have the same small number of changes.
spec fn is_tidy(mends: [Mend]) -> Bool {
  mends.size <= max_kept
    and are_in_order(mends)
    and every mend in mends { mend.size == mends[0].size and mend.size <= max_changes }
}

spec fn are_comparable(these: [Mend], those: [Mend]) -> Bool {
  every one in these {
    every other in those { one.size == other.size }
  }
}

// The mend is in the list, or else the list has filled its room with earlier ones.
spec fn reaches(mends: [Mend], mend: Mend, room: Int) -> Bool {
  mends.has(mend) or (mends.size >= room and every earlier in mends { comes_before(earlier, mend) })
}

// The mend is kept, or there's a good reason why it isn't.
spec fn covers(mends: [Mend], mend: Mend) -> Bool {
  mend.size > max_changes
    or (mends.size > 0
      and (mends[0].size < mend.size
        or (mends[0].size == mend.size and reaches(mends, mend, max_kept))))
}

// These are the first of the smallest mends that make the line, from `at`, fit the rest of a meter.
spec fn is_kept(mends: [Mend], lengths: [Length], slots: [Slot], marks: [Mark], at: Int) -> Bool {
  is_tidy(mends)
    and (every mend in mends { aligns(mend, lengths, slots, marks, at) })
    and every mend: Mend {
      if aligns(mend, lengths, slots, marks, at) { covers(mends, mend) }
    }
}

spec fn are_kept(
  row: [List<Mend>],
  lengths: [Length],
  slots: [Slot],
  marks: [Mark],
  start: Int,
) -> Bool {
  start >= 0
    and row.size == marks.size + 1
    and every at in start..row.size { is_kept(row[at], lengths, slots, marks, at) }
}

spec fn is_kept_among(mends: [Mend], feet: [Foot], slots: [Slot], marks: [Mark], at: Int) -> Bool {
  is_tidy(mends)
    and (every mend in mends {
      any foot in feet { aligns(mend, foot.lengths, slots, marks, at) }
    })
    and every mend: Mend {
      every foot in feet {
        if aligns(mend, foot.lengths, slots, marks, at) { covers(mends, mend) }
      }
    }
}

spec fn extends(longer: [Mend], at: Int, action: Action, mends: [Mend]) -> Bool {
  is_tidy(longer)
    and (every mend in longer { opens_with(mend, at, action) and mends.has(mend[1..]) })
    and every mend: Mend {
      if opens_with(mend, at, action) and covers(mends, mend[1..]) { covers(longer, mend) }
    }
}

spec fn combines(best: [Mend], these: [Mend], those: [Mend]) -> Bool {
  is_tidy(best)
    and (every mend in best { these.has(mend) or those.has(mend) })
    and every mend: Mend {
      if covers(these, mend) or covers(those, mend) { covers(best, mend) }
    }
}

spec fn is_merge(both: [Mend], these: [Mend], those: [Mend], room: Int) -> Bool {
  both.size <= room
    and are_in_order(both)
    and (every mend in both { these.has(mend) or those.has(mend) })
    and every mend: Mend {
      if reaches(these, mend, room) or reaches(those, mend, room) { reaches(both, mend, room) }
    }
}

// A mend that's before all the others in both lists goes in front of the merge of those others.
proof fn merges_first(first: Mend, rest: [Mend], these: [Mend], those: [Mend], room: Int) {
  require are_in_order(these), are_in_order(those), these.size > 0, those.size > 0, room > 0
  require first == these[0] or first == those[0]
  require first == these[0] or comes_before(first, these[0]),
    first == those[0] or comes_before(first, those[0])
  require is_merge(rest, after_first(first, these), after_first(first, those), room - 1)
  claim is_merge([first] + rest, these, those, room)

  leads(first, these, room)
  leads(first, those, room)
}

spec fn after_first(first: Mend, mends: [Mend]) -> [Mend] {
  if mends.size > 0 and mends[0] == first { mends[1..] } else { mends }
}

proof fn leads(first: Mend, mends: [Mend], room: Int) {
  require are_in_order(mends), mends.size > 0, first == mends[0] or comes_before(first, mends[0])
  claim every mend in after_first(first, mends) { comes_before(first, mend) and mends.has(mend) }
  claim every mend: Mend {
    if reaches(mends, mend, room) and mend != first {
      comes_before(first, mend) and reaches(after_first(first, mends), mend, room - 1)
    }
  }

  prove every mend: Mend {
    if comes_before(mends[0], mend) { comes_before(first, mend) }
  } by {
    order_is_transitive(first, mends[0], mend)
  }
}

// The mends from a syllable and a length drop the syllable, add the length, or pair the two.
spec fn is_step_at(
  mends: [Mend],
  at: Int,
  mark: Mark,
  length: Length,
  after_mark: [Mend],
  after_length: [Mend],
  after_both: [Mend],
) -> Bool {
  is_tidy(mends)
    and (every mend in mends {
      (opens_with(mend, at, :drop) and after_mark.has(mend[1..]))
        or (opens_with(mend, at, :add(length)) and after_length.has(mend[1..]))
        or (respects(mark, length) and after_both.has(mend))
        or (not respects(mark, length)
          and opens_with(mend, at, :turn)
          and after_both.has(mend[1..]))
    })
    and every mend: Mend {
      if (opens_with(mend, at, :drop) and covers(after_mark, mend[1..]))
          or (opens_with(mend, at, :add(length)) and covers(after_length, mend[1..]))
          or (respects(mark, length) and covers(after_both, mend))
          or (not respects(mark, length)
            and opens_with(mend, at, :turn)
            and covers(after_both, mend[1..])) {
        covers(mends, mend)
      }
    }
}

spec fn is_step(
  row: [List<Mend>],
  after: [List<Mend>],
  length: Length,
  marks: [Mark],
  start: Int,
) -> Bool {
  start >= 0
    and row.size == after.size == marks.size + 1
    and extends(row[marks.size], marks.size, :add(length), after[marks.size])
    and every at in start..marks.size {
      is_step_at(row[at], at, marks[at], length, row[at + 1], after[at], after[at + 1])
    }
}

proof fn kept_before_length(
  row: [List<Mend>],
  after: [List<Mend>],
  lengths: [Length],
  slots: [Slot],
  marks: [Mark],
  at: Int,
) {
  require 0 <= at <= marks.size, lengths.size > 0
  require is_step(row, after, lengths[0], marks, 0), are_kept(after, lengths[1..], slots, marks, 0)
  claim are_kept(row, lengths, slots, marks, at)
  decreases marks.size - at

  if at < marks.size {
    kept_before_length(row, after, lengths, slots, marks, at + 1)
  }
}

proof fn kept_are_first(mends: [Mend], count: Int, slots: [Slot], marks: [Mark]) {
  require is_kept(mends, [], slots, marks, 0),
    needs(slots, marks, count),
    count <= max_changes,
    slots.size <= max_list_size
  claim mends.size > 0
    and every mend in mends { makes_fit(mend, slots, marks) and mend.size == count }
  claim every mend: Mend {
    if makes_fit(mend, slots, marks) and mend.size == count { reaches(mends, mend, max_kept) }
  }

  prove every mend: Mend {
    aligns(mend, [], slots, marks, 0) == makes_fit(mend, slots, marks)
  } by {
    alignment.aligns_if_makes_fit(mend, slots, marks)
  }
}

proof fn last_is_new(mends: [Mend]) {
  require are_in_order(mends), mends.size > max_listed
  claim not mends[..max_listed].has(mends[max_listed])
}
