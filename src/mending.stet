// Lists the mends of one line in one meter.
//
// A line can have millions, so they aren't all made. This works back from the end of the meter, as
// `distance` does. For each position in the line, it keeps just the first few mends of the rest of
// the line, since the first few of the whole line can only end with those.
import ./distance
import ./prosody { Action, Change, Foot, Length, Mark, Mend, Slot }

const max_changes = 3
const max_listed = 10
const max_kept = max_listed + 1  // One more shows whether there are others.

// `mends` is empty if the line needs too many changes for them to be listed.
pub data Suggestion { changes: Int, mends: List<Mend> = [], has_more: Bool = false }

// The mends that are kept for each position, from the start of the line to its end.
type Row = List<List<Mend>>

// Returns none if the line already fits.
pub fn suggest(slots: [Slot], marks: [Mark]) -> Suggestion? {
  changes = distance.fewest_changes(slots, marks)
  if changes == 0 { return none }
  if changes > max_changes { return Suggestion { changes } }

  mends = first_mends(slots, marks)
  Suggestion { changes, mends: mends.first_items(max_listed), has_more: mends.size > max_listed }
}

fn first_mends(slots: [Slot], marks: [Mark]) -> List<Mend> {
  var row = after_meter(marks)
  for slot in reverse slots { row = before_slot(slot, marks, row) }
  row[0]
}

// Once the meter has ended, whatever is left of the line has to be dropped.
fn after_meter(marks: [Mark]) -> Row {
  var row = List.filled(marks.size + 1, List<Mend>())
  row[marks.size] = [[]]
  for at in reverse 0..marks.size { row[at] = starting_with(at, :drop, row[at + 1]) }
  row
}

fn before_slot(slot: Slot, marks: [Mark], after: Row) -> Row {
  var row = List.filled(marks.size + 1, List<Mend>())
  for foot in slot.feet {
    for at, mends in take before_foot(foot, marks, after) {
      row[at] = best_of(replace(edit row[at], []), mends)
    }
  }

  row
}

fn before_foot(foot: Foot, marks: [Mark], after: Row) -> Row {
  var row = copy after
  for length in reverse foot.lengths { row = before_length(length, marks, row) }
  row
}

fn before_length(length: Length, marks: [Mark], after: Row) -> Row {
  var row = List.filled(marks.size + 1, List<Mend>())
  row[marks.size] = starting_with(marks.size, :add(length), after[marks.size])
  for at, mark in reverse marks {
    rest = after[at + 1]

    // In a long line, nearly every position is too far off to have a mend.
    if rest.is_empty() and row[at + 1].is_empty() and after[at].is_empty() { continue }
    kept_or_turned = if mark.can_be(length) { rest } else { starting_with(at, :turn, rest) }
    dropped = starting_with(at, :drop, row[at + 1])
    added = starting_with(at, :add(length), after[at])
    row[at] = best_of(kept_or_turned, best_of(dropped, added))
  }

  row
}

// The mends that are kept for a position all have the same number of changes.
fn starting_with(at: Size, action: Action, mends: [Mend]) -> List<Mend> {
  if mends.is_empty() or mends[0].size == max_changes { return [] }
  mends.map(mend => [Change { at, action }] + mend)
}

fn best_of(take these: List<Mend>, take those: List<Mend>) -> List<Mend> {
  if these.is_empty() { return those }
  if those.is_empty() or these[0].size < those[0].size { return these }
  if those[0].size < these[0].size { return those }
  merged(these, those, max_kept)
}

// Returns the first `room` mends of two lists that are in order. One that's in both comes once.
fn merged(these: [Mend], those: [Mend], room: Size) -> List<Mend> {
  if room == 0 or those.is_empty() { return these.first_items(room) }
  if these.is_empty() { return those.first_items(room) }
  if these[0] == those[0] { return [these[0]] + merged(these[1..], those[1..], room - 1) }
  if is_before(these[0], those[0]) { return [these[0]] + merged(these[1..], those, room - 1) }
  [those[0]] + merged(these, those[1..], room - 1)
}

// Where one mend has a change and the other leaves the syllable as it is, the change comes first.
fn is_before(mend: [Change], other: [Change]) -> Bool {
  (some(first), some(other_first)) = (mend.first(), other.first()) else return false
  if first == other_first { return is_before(mend[1..], other[1..]) }
  (first.at, rank(first.action)) < (other_first.at, rank(other_first.action))
}

table rank(action: Action) -> Int {
  :turn        => 0
  :drop        => 1
  :add(:long)  => 2
  :add(:short) => 3
}
