// Counts the fewest changes that make one line fit one meter.
//
// It works back from the end of the meter, a syllable at a time. For each position in the line, it
// keeps the fewest changes that make the rest of the line fit the rest of the meter.
import ./proofs/alignment { aligns }
import ./prosody { Action, Change, Foot, Length, Mark, Slot }
import ./reading { Changes, makes_fit, max_count, max_list_size, needs, respects }
import ./scansion

part proofs/distance

pub fn fewest_changes(slots: [Slot], marks: [Mark]) -> Int {
  claim needs(slots, marks, result) and result == reading.changes_needed(slots, marks)
  claim result >= 0 and (result == 0) == reading.fits(slots, marks)

  proof needs_none_if_fits(slots, marks)
  proof is_changes_needed(slots, marks, 0)

  // Most lines fit, and a scan finds that out much sooner.
  if scansion.scan(slots, marks) is :fits(_) { return 0 }

  // Once the meter has ended, whatever is left of the line has to be dropped.
  var counts = List.filled_by(marks.size + 1, at => marks.size - at)
  prove every at, count in counts { is_least(count, [], [], marks, at) } by {
    least_at_end(marks, at)
  }

  for index, slot in reverse slots {
    // Each count is the fewest changes that fit the rest of the line to the slots done so far.
    invariant are_least(counts, [], slots[index..], marks)

    counts = before_slot(slot, marks, counts, proof_only(slots[index + 1..]))
  }

  proof least_is_needed(counts[0], slots, marks)
  counts[0]
}

// `after` has the counts for the `later` slots.
fn before_slot(slot: Slot, marks: [Mark], after: [Int], later: ProofOnly<List<Slot>>) -> List<Int> {
  proved require are_least(after, [], later, marks)
  claim are_least(result, [], [slot] + later, marks)

  var counts = before_foot(slot.feet[0], marks, after, later)
  for choice in 1..slot.feet.size {
    invariant counts.size == marks.size + 1
    invariant every at, count in counts {
      is_least_among(count, slot.feet[..choice], later, marks, at)
    }

    with_foot = before_foot(slot.feet[choice], marks, after, later)
    counts = List.filled_by(counts.size, at => min(counts[at], with_foot[at]))
  }

  counts
}

fn before_foot(foot: Foot, marks: [Mark], after: [Int], later: ProofOnly<List<Slot>>) -> List<Int> {
  proved require are_least(after, [], later, marks)
  claim are_least(result, foot.lengths, later, marks)

  var counts = copy after
  for index, length in reverse foot.lengths {
    spec before = counts
    counts = before_length(length, marks, counts)
    proof least_before_length(counts, before, foot.lengths[index..], later, marks, 0)
  }

  counts
}

fn before_length(length: Length, marks: [Mark], after: [Int]) -> List<Int> {
  proved require after.size == marks.size + 1
  claim is_step(result, after, length, marks, 0)

  var counts = after.map(count => count + 1)  // The length can be added anywhere.
  for at, mark in reverse marks {
    kept_or_turned = after[at + 1] + if mark.can_be(length) { 0 } else { 1 }
    dropped = counts[at + 1] + 1
    counts[at] = min(counts[at], min(kept_or_turned, dropped))
  }

  counts
}
