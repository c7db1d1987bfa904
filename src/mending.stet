// Lists the mends of one line in one meter.
//
// A line can have millions, so they aren't all made. This works back from the end of the meter, as
// `distance` does. For each position in the line, it keeps just the first few mends of the rest of
// the line, since the first few of the whole line can only end with those.
import ./distance
import ./proofs/alignment { aligns, opens_with }
import ./prosody { Action, Change, Foot, Length, Mark, Mend, Slot }
import ./reading { Changes, comes_before, makes_fit, max_list_size, needs, respects }

part proofs/mending

const max_changes = 3
const max_listed = 10
const max_kept = max_listed + 1  // One more shows whether there are others.

// `mends` is empty if the line needs too many changes for them to be listed.
pub data Suggestion { changes: Int, mends: List<Mend> = [], has_more: Bool = false }

// The mends that are kept for each position, from the start of the line to its end.
type Row = List<List<Mend>>

spec fn is_left_out(mend: Mend, found: Suggestion, slots: [Slot], marks: [Mark]) -> Bool {
  makes_fit(mend, slots, marks) and mend.size == found.changes and not found.mends.has(mend)
}

spec fn are_in_order(mends: [Mend]) -> Bool {
  every later in 0..mends.size {
    every earlier in 0..later { comes_before(mends[earlier], mends[later]) }
  }
}

// Returns none if the line already fits.
pub fn suggest(slots: [Slot], marks: [Mark]) -> Suggestion? {
  claim (result is none) == reading.fits(slots, marks)
  claim if result is some(found) { needs(slots, marks, found.changes) }

  // Each mend that's listed works, and has the fewest changes.
  claim if result is some(found) {
    every mend in found.mends { makes_fit(mend, slots, marks) and mend.size == found.changes }
  }

  // They're in order, so none is listed twice.
  claim if result is some(found) { are_in_order(found.mends) }

  // The claims below say 3 and 10 on purpose. They're what README.md promises, so a slip in
  // `max_changes` or `max_listed` fails the proof, and doesn't change the claims with it.
  //
  // A mend is left out only if it would come after the tenth, and `has_more` says just when one is.
  claim if result is some(found) and found.changes <= 3 {
    found.mends.size <= 10 and every mend: Mend {
      if is_left_out(mend, found, slots, marks) {
        found.has_more and found.mends.size == 10 and comes_before(found.mends[9], mend)
      }
    }
  }

  claim if result is some(found) and found.has_more {
    any mend: Mend { is_left_out(mend, found, slots, marks) }
  }

  claim if result is some(found) { found.mends.is_empty() == (found.changes > 3) }

  changes = distance.fewest_changes(slots, marks)
  if changes == 0 { return none }
  if changes > max_changes { return Suggestion { changes } }

  mends = first_mends(slots, marks)
  proof kept_are_first(mends, changes, slots, marks)
  proof if mends.size > max_listed { last_is_new(mends) }
  Suggestion { changes, mends: mends.first_items(max_listed), has_more: mends.size > max_listed }
}

fn first_mends(slots: [Slot], marks: [Mark]) -> List<Mend> {
  claim is_kept(result, [], slots, marks, 0)

  var row = after_meter(marks)
  for index, slot in reverse slots {
    // Each position has the first mends that fit the rest of the line to the slots done so far.
    invariant are_kept(row, [], slots[index..], marks, 0)

    row = before_slot(slot, marks, row, proof_only(slots[index + 1..]))
  }

  row[0]
}

// Once the meter has ended, whatever is left of the line has to be dropped.
fn after_meter(marks: [Mark]) -> Row {
  claim are_kept(result, [], [], marks, 0)

  var row = List.filled(marks.size + 1, List<Mend>())
  row[marks.size] = [[]]
  for at in reverse 0..marks.size {
    invariant are_kept(row, [], [], marks, at)

    row[at] = starting_with(at, :drop, row[at + 1])
  }

  row
}

// `after` has the mends for the `later` slots.
fn before_slot(slot: Slot, marks: [Mark], after: Row, later: ProofOnly<List<Slot>>) -> Row {
  proved require are_kept(after, [], later, marks, 0)
  claim are_kept(result, [], [slot] + later, marks, 0)

  var row = List.filled(marks.size + 1, List<Mend>())
  for choice, foot in slot.feet {
    invariant every at, mends in row { is_kept_among(mends, slot.feet[..choice], later, marks, at) }

    row = best_of_rows(row, before_foot(foot, marks, after, later))
  }

  row
}

fn before_foot(foot: Foot, marks: [Mark], after: Row, later: ProofOnly<List<Slot>>) -> Row {
  proved require are_kept(after, [], later, marks, 0)
  claim are_kept(result, foot.lengths, later, marks, 0)

  var row = copy after
  for index, length in reverse foot.lengths {
    spec before = row
    row = before_length(length, marks, row)
    proof kept_before_length(row, before, foot.lengths[index..], later, marks, 0)
  }

  row
}

fn before_length(length: Length, marks: [Mark], after: Row) -> Row {
  proved require after.size == marks.size + 1, every mends in after { is_tidy(mends) }
  claim is_step(result, after, length, marks, 0)

  var row = List.filled(marks.size + 1, List<Mend>())
  row[marks.size] = starting_with(marks.size, :add(length), after[marks.size])
  for at, mark in reverse marks {
    row[at] = at_syllable(at, mark, length, row[at + 1], after[at], after[at + 1])
  }

  row
}

// Finds the mends from a syllable and a length, given those from after either one or both.
inline fn at_syllable(
  at: Size,
  mark: Mark,
  length: Length,
  after_mark: [Mend],
  after_length: [Mend],
  after_both: [Mend],
) -> List<Mend> {
  proved require is_tidy(after_mark), is_tidy(after_length), is_tidy(after_both)
  claim is_step_at(result, at, mark, length, after_mark, after_length, after_both)

  // In a long line, nearly every position is too far off to have a mend.
  if after_mark.is_empty() and after_length.is_empty() and after_both.is_empty() { return [] }

  kept_or_turned = if mark.can_be(length) {
    copy after_both
  } else {
    starting_with(at, :turn, after_both)
  }

  dropped = starting_with(at, :drop, after_mark)
  added = starting_with(at, :add(length), after_length)
  best_of(kept_or_turned, best_of(dropped, added))
}

// The mends that are kept for a position all have the same number of changes.
fn starting_with(at: Size, action: Action, mends: [Mend]) -> List<Mend> {
  proved require is_tidy(mends)
  claim extends(result, at, action, mends)

  if mends.is_empty() or mends[0].size == max_changes { return [] }
  mends.map(mend => [Change { at, action }] + mend)
}

fn best_of_rows(take these: Row, take those: Row) -> Row {
  proved require these.size == those.size,
    every at in 0..these.size { is_tidy(these[at]) and is_tidy(those[at]) }
  claim result.size == old these.size
  claim every at, mends in result { combines(mends, (old these)[at], (old those)[at]) }

  for at, mends in take those { these[at] = best_of(replace(edit these[at], []), mends) }
  these
}

fn best_of(take these: List<Mend>, take those: List<Mend>) -> List<Mend> {
  proved require is_tidy(these), is_tidy(those)
  claim combines(result, old these, old those)

  if these.is_empty() { return those }
  if those.is_empty() or these[0].size < those[0].size { return these }
  if those[0].size < these[0].size { return those }
  merged(these, those, max_kept)
}

// Returns the first `room` mends of two lists that are in order. One that's in both comes once.
fn merged(these: [Mend], those: [Mend], room: Size) -> List<Mend> {
  proved require are_in_order(these), are_in_order(those), are_comparable(these, those)
  claim is_merge(result, these, those, room)

  if room == 0 or those.is_empty() { return these.first_items(room) }
  if these.is_empty() { return those.first_items(room) }

  proof one_comes_before(these[0], those[0])
  first = if is_before(those[0], these[0]) { those[0] } else { these[0] }
  rest = merged(without(first, these), without(first, those), room - 1)
  proof merges_first(first, rest, these, those, room)
  [first] + rest
}

fn without(first: Mend, mends: [Mend]) -> [Mend] {
  if mends[0] == first { mends[1..] } else { mends }
}

// Where one mend has a change and the other leaves the syllable as it is, the change comes first.
fn is_before(mend: [Change], other: [Change]) -> Bool {
  claim result == comes_before(mend, other)

  (some(first), some(other_first)) = (mend.first(), other.first()) else return false
  if first == other_first { return is_before(mend[1..], other[1..]) }
  (first.at, rank(first.action)) < (other_first.at, rank(other_first.action))
}

table rank(action: Action) -> Int {
  :turn        => 0
  :drop        => 1
  :add(:long)  => 2
  :add(:short) => 3
}
