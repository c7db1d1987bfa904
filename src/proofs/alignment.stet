// Why changes can be matched with a meter a syllable at a time, as `distance` and `mending` do.
import ../prosody { Action, Change, Foot, Length, Mark, Slot }
import ../reading {
  can_make, changed, fits, follows, is_division, makes_fit, max_list_size, pattern, respects,
}

pub spec fn opens_with(changes: [Change], at: Int, action: Action) -> Bool {
  changes.size > 0 and changes[0].at == at and changes[0].action == action
}

// The changes make the line, from position `at`, fit these lengths and then these slots.
pub spec fn aligns(
  changes: [Change],
  lengths: [Length],
  slots: [Slot],
  marks: [Mark],
  at: Int,
) -> Bool {
  claim if result {
    0 <= at <= marks.size and (changes.is_empty() or changes[0].at >= at)
  }

  decreases (slots.size, lengths.size, marks.size - at)

  if not 0 <= at <= marks.size { return false }
  if lengths.is_empty() and not slots.is_empty() {
    return any foot in slots[0].feet { aligns(changes, foot.lengths, slots[1..], marks, at) }
  }

  if opens_with(changes, at, :drop) { return aligns(changes[1..], lengths, slots, marks, at + 1) }
  length = lengths.first() else return changes.is_empty() and at == marks.size
  if opens_with(changes, at, :add(length)) {
    return aligns(changes[1..], lengths[1..], slots, marks, at)
  }

  if at == marks.size { return false }
  if respects(marks[at], length) { return aligns(changes, lengths[1..], slots, marks, at + 1) }
  opens_with(changes, at, :turn) and aligns(changes[1..], lengths[1..], slots, marks, at + 1)
}

pub proof fn aligns_if_makes_fit(changes: [Change], slots: [Slot], marks: [Mark]) {
  require slots.size <= max_list_size
  claim aligns(changes, [], slots, marks, 0) == makes_fit(changes, slots, marks)

  aligns_if_rest_fits(changes, [], slots, marks, 0)
}

// The line fits these lengths and then these slots.
spec fn fits_after(lengths: [Length], slots: [Slot], line: [Mark]) -> Bool {
  opaque
  follows(line, lengths, lengths.size) and fits(slots, line[lengths.size..])
}

proof fn divides_first_slot(slots: [Slot], line: [Mark], foot: Foot, feet: [Foot]) {
  require not slots.is_empty()
  claim is_division(slots, line, [foot] + feet)
    == (slots[0].feet.has(foot)
      and follows(line, foot.lengths, foot.lengths.size)
      and is_division(slots[1..], line[foot.lengths.size..], feet))
}

proof fn fits_first_slot(slots: [Slot], line: [Mark]) {
  require 0 < slots.size <= max_list_size
  claim fits(slots, line)
    == any foot in slots[0].feet { fits_after(foot.lengths, slots[1..], line) }

  prove every feet: List<Foot> {
    if is_division(slots, line, feet) {
      slots[0].feet.has(feet[0]) and fits_after(feet[0].lengths, slots[1..], line)
    }
  } by {
    prove feet == [feet[0]] + feet[1..]
  }

  prove every foot in slots[0].feet {
    if fits_after(foot.lengths, slots[1..], line) { fits(slots, line) }
  } by {
    prove every feet: List<Foot> {
      if is_division(slots[1..], line[foot.lengths.size..], feet) { fits(slots, line) }
    } by {
      divides_first_slot(slots, line, foot, feet)
    }
  }
}

proof fn aligns_if_rest_fits(
  changes: [Change],
  lengths: [Length],
  slots: [Slot],
  marks: [Mark],
  at: Int,
) {
  require slots.size <= max_list_size
  claim aligns(changes, lengths, slots, marks, at)
    == (can_make(changes, marks, at) and fits_after(lengths, slots, changed(changes, marks, at)))
  decreases (slots.size, lengths.size, marks.size - at)

  if not 0 <= at <= marks.size { return }
  line = changed(changes, marks, at)
  if lengths.is_empty() and not slots.is_empty() {
    fits_first_slot(slots, line)
    prove every foot in slots[0].feet {
      aligns(changes, foot.lengths, slots[1..], marks, at)
        == (can_make(changes, marks, at) and fits_after(foot.lengths, slots[1..], line))
    } by {
      aligns_if_rest_fits(changes, foot.lengths, slots[1..], marks, at)
    }
  } else if opens_with(changes, at, :drop) {
    aligns_if_rest_fits(changes[1..], lengths, slots, marks, at + 1)
  } else if not lengths.is_empty() {
    if changes.size > 0 and changes[0].at == at {
      next = if changes[0].action == :turn { at + 1 } else { at }
      aligns_if_rest_fits(changes[1..], lengths[1..], slots, marks, next)
    }

    aligns_if_rest_fits(changes, lengths[1..], slots, marks, at + 1)
  }
}
