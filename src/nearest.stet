// Finds the meters that a whole poem needs the fewest changes to fit.
import ./distance
import ./poem { Verse }
import ./prosody { Meter }
import ./reading
import ./survey

// `meters` is in the table's order, and the poem is `changes` away from each.
pub data Nearest { meters: List<Meter>, changes: Int }

spec fn total_needed(meter: Meter, verses: [Verse]) -> Int {
  verses.sum(verse => reading.changes_needed(meter.slots, survey.marks_of(verse)))
}

pub spec fn is_nearest(found: Nearest, meters: [Meter], verses: [Verse]) -> Bool {
  not found.meters.is_empty()
    and found.meters == meters.filter(meter => total_needed(meter, verses) == found.changes)
    and every meter in meters { total_needed(meter, verses) >= found.changes }
}

// Any of the meters will do for `guess`. The nearer it is, the sooner the others are given up.
pub fn find(meters: [Meter], verses: [Verse], guess: Meter) -> Nearest {
  proved require meters.has(guess)
  claim is_nearest(result, meters, verses)

  var nearest = Nearest { meters: [], changes: total_changes(guess, verses) }
  for index, meter in meters {
    invariant every done in meters[..index] { total_needed(done, verses) >= nearest.changes }
    invariant nearest.meters
      == meters[..index].filter(done => total_needed(done, verses) == nearest.changes)
    invariant not nearest.meters.is_empty() or nearest.changes == total_needed(guess, verses)

    changes = total_within(meter, verses, nearest.changes) else continue
    if changes < nearest.changes { nearest = Nearest { meters: [], changes } }
    nearest.meters.push(meter)
  }

  nearest
}

fn total_changes(meter: Meter, verses: [Verse]) -> Int {
  claim result == total_needed(meter, verses)

  verses.sum(verse => distance.fewest_changes(meter.slots, verse.marks()))
}

// Returns none as soon as the total is over the limit.
fn total_within(meter: Meter, verses: [Verse], limit: Int) -> Int? {
  claim if result is some(total) {
    total == total_needed(meter, verses) and total <= max(limit, 0)
  } else {
    total_needed(meter, verses) > limit
  }

  var total = 0
  for index, verse in verses {
    invariant total == total_needed(meter, verses[..index])

    total += distance.fewest_changes(meter.slots, verse.marks())
    if total > limit { return none }
  }

  total
}
