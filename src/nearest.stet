// Finds the meters that a whole poem needs the fewest changes to fit.
import ./distance
import ./poem { Verse }
import ./prosody { Meter }

// `meters` is in the table's order, and the poem is `changes` away from each.
pub data Nearest { meters: List<Meter>, changes: Int }

pub fn find(meters: [Meter], verses: [Verse]) -> Nearest {
  require not meters.is_empty()

  var nearest = Nearest { meters: [meters[0]], changes: total_changes(meters[0], verses) }
  for meter in meters[1..] {
    changes = total_changes(meter, verses)
    if changes < nearest.changes { nearest = Nearest { meters: [], changes } }
    if changes == nearest.changes { nearest.meters.push(meter) }
  }

  nearest
}

fn total_changes(meter: Meter, verses: [Verse]) -> Int {
  verses.sum(verse => distance.fewest_changes(meter.slots, verse.marks()))
}
