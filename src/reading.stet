// What it means to read a line in a meter, to change a line so that it fits, and for one mend to
// come before another. The claims are stated in these terms, which call none of the code that
// scans or mends a line.
import ./prosody { Action, Change, Foot, Length, Mark, Slot }

// The most items that a list can have as the program runs. It's Stet's limit, and not one of ours.
// A lemma's lists have no limit, so a lemma that relies on this one has to require it.
pub const max_list_size = 1 << 48

// `changes_needed` has to search some range, so it takes every count that the code could return.
pub const max_count = Int.max_value()

// The lengths of some feet, one after another.
pub spec fn pattern(feet: [Foot]) -> [Length] { feet.flat_map(foot => foot.lengths) }

// The table permits these feet, in this order, at the start of the meter.
pub spec fn is_permitted(slots: [Slot], feet: [Foot]) -> Bool {
  feet.size <= slots.size and every index, foot in feet { slots[index].feet.has(foot) }
}

// A syllable keeps the length that it's marked with, unless it's flexible.
pub spec fn respects(mark: Mark, length: Length) -> Bool {
  mark == :flexible or (mark == :long) == (length == :long)
}

// The line's first `count` syllables can be read as the first `count` of these lengths.
pub spec fn follows(marks: [Mark], lengths: [Length], count: Int) -> Bool {
  0 <= count <= marks.size
    and count <= lengths.size
    and every at in 0..count { respects(marks[at], lengths[at]) }
}

// These feet fill the whole meter, and account for the whole line.
pub spec fn is_division(slots: [Slot], marks: [Mark], feet: [Foot]) -> Bool {
  feet.size == slots.size
    and is_permitted(slots, feet)
    and pattern(feet).size == marks.size
    and follows(marks, pattern(feet), marks.size)
}

pub spec fn fits(slots: [Slot], marks: [Mark]) -> Bool {
  any feet: List<Foot> { is_division(slots, marks, feet) }
}

// Some reading of the meter gets past the line's first `count` syllables, perhaps partway through
// its last foot.
pub spec fn gets_past(slots: [Slot], marks: [Mark], count: Int) -> Bool {
  any feet: List<Foot> {
    is_permitted(slots, feet) and follows(marks, pattern(feet), count)
  }
}

// The changes are in order, from position `at` to the end of the line. None turns a flexible
// syllable, or one that isn't there.
pub spec fn can_make(changes: [Change], marks: [Mark], at: Int) -> Bool {
  claim if result {
    0 <= at <= marks.size and (changes.is_empty() or changes[0].at >= at)
  }

  decreases (changes.size, marks.size - at)

  if not 0 <= at <= marks.size { return false }
  change = changes.first() else return true
  if change.at != at { return can_make(changes, marks, at + 1) }
  match change.action {
    :turn => can_make(changes[1..], marks, at + 1) and marks[at] != :flexible
    :drop => can_make(changes[1..], marks, at + 1)
    :add(_) => can_make(changes[1..], marks, at)
  }
}

// What the changes make of the line, from position `at` to its end.
pub spec fn changed(changes: [Change], marks: [Mark], at: Int) -> [Mark] {
  decreases (changes.size, marks.size - at)

  if not 0 <= at <= marks.size { return [] }
  change = changes.first() else return marks[at..]
  if change.at == at and change.action is :add(length) {
    return [if length == :long { Mark.long } else { Mark.short }] + changed(changes[1..], marks, at)
  }

  if at == marks.size { return [] }
  if change.at != at { return [marks[at]] + changed(changes, marks, at + 1) }
  if change.action == :drop { return changed(changes[1..], marks, at + 1) }
  [if marks[at] == :long { Mark.short } else { Mark.long }] + changed(changes[1..], marks, at + 1)
}

pub spec fn makes_fit(changes: [Change], slots: [Slot], marks: [Mark]) -> Bool {
  can_make(changes, marks, 0) and fits(slots, changed(changes, marks, 0))
}

// A list of changes that can be of any length.
pub spec data Changes { list: List<Change> }

// The line can be made to fit with this many changes, and can't with fewer.
pub spec fn needs(slots: [Slot], marks: [Mark], count: Int) -> Bool {
  (any changes: Changes {
    makes_fit(changes.list, slots, marks) and changes.list.size == count
  })
    and every changes: Changes {
      if makes_fit(changes.list, slots, marks) { changes.list.size >= count }
    }
}

// The same as a number. Only a meter with no form at all has none, and no table has such a meter.
pub spec fn changes_needed(slots: [Slot], marks: [Mark]) -> Int {
  claim result >= 0

  range_list(0, max_count + 1).first_where(count => needs(slots, marks, count)) else 0
}

// Where two mends first differ, the one with a change there comes first. If both have one, they go
// by `action_comes_before`.
pub spec fn comes_before(mend: [Change], other: [Change]) -> Bool {
  if mend.is_empty() or other.is_empty() { return false }
  if mend[0].at != other[0].at { return mend[0].at < other[0].at }
  if mend[0].action != other[0].action {
    return action_comes_before(mend[0].action, other[0].action)
  }

  comes_before(mend[1..], other[1..])
}

spec fn action_comes_before(action: Action, other: Action) -> Bool {
  match action {
    :turn => other is not :turn
    :drop => other is :add(_)
    :add(length) => length == :long and other is :add(:short)
  }
}
