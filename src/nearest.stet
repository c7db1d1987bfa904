// Finds the meters that a whole poem needs the fewest changes to fit.
import ./distance
import ./poem { Verse }
import ./prosody { Meter }

// `meters` is in the table's order, and the poem is `changes` away from each.
pub data Nearest { meters: List<Meter>, changes: Int }

// Any of the meters will do for `guess`. The nearer it is, the sooner the others are given up.
pub fn find(meters: [Meter], verses: [Verse], guess: Meter) -> Nearest {
  var nearest = Nearest { meters: [], changes: total_changes(guess, verses) }
  for meter in meters {
    changes = total_within(meter, verses, nearest.changes) else continue
    if changes < nearest.changes { nearest = Nearest { meters: [], changes } }
    nearest.meters.push(meter)
  }

  nearest
}

fn total_changes(meter: Meter, verses: [Verse]) -> Int {
  verses.sum(verse => distance.fewest_changes(meter.slots, verse.marks()))
}

// Returns none as soon as the total is over the limit.
fn total_within(meter: Meter, verses: [Verse], limit: Int) -> Int? {
  var total = 0
  for verse in verses {
    total += distance.fewest_changes(meter.slots, verse.marks())
    if total > limit { return none }
  }

  total
}
