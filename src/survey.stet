// Fits a whole poem to a whole table.
import ./poem { Verse }
import ./prosody { Meter }
import ./reading
import ./scansion { Scansion }

// How one line fares in one meter.
pub data Finding { meter_name: Text, scansion: Scansion }

spec fn verse_fits(meter: Meter, verse: Verse) -> Bool {
  reading.fits(meter.slots, verse.syllables.map(syllable => syllable.mark))
}

spec fn poem_fits(meter: Meter, verses: [Verse]) -> Bool {
  every verse in verses { verse_fits(meter, verse) }
}

spec fn lines_fitting(meter: Meter, verses: [Verse]) -> Int {
  verses.count(verse => verse_fits(meter, verse))
}

// The meter fits some line, and no other in the table fits more.
spec fn is_likeliest(meter: Meter, meters: [Meter], verses: [Verse]) -> Bool {
  lines_fitting(meter, verses) > 0
    and every other in meters { lines_fitting(other, verses) <= lines_fitting(meter, verses) }
}

// Returns the meters that every line fits, in the table's order.
pub fn shared_meters(meters: [Meter], verses: [Verse]) -> List<Meter> {
  claim result == meters.filter(meter => poem_fits(meter, verses))
  claim every meter in result {
    meters.has(meter) and every verse in verses { verse_fits(meter, verse) }
  }

  claim every meter in meters {
    if (every verse in verses { verse_fits(meter, verse) }) { result.has(meter) }
  }

  meters.filter(meter => verses.all(verse => is_fit(meter, verse)))
}

// Returns the meters that fit the most lines, or none if nothing fits. The poem was probably meant
// to be in one of these.
pub fn likeliest_meters(meters: [Meter], verses: [Verse]) -> List<Meter> {
  claim result == meters.filter(meter => is_likeliest(meter, meters, verses))
  claim result.is_empty() == every meter in meters { lines_fitting(meter, verses) == 0 }

  var likeliest = List<Meter>(), most = 1
  for index, meter in meters {
    invariant most >= 1 and every done in meters[..index] { lines_fitting(done, verses) <= most }
    invariant likeliest == meters[..index].filter(done => lines_fitting(done, verses) == most)
    invariant most == 1 or not likeliest.is_empty()

    count = verses.count(verse => is_fit(meter, verse))
    prove count == lines_fitting(meter, verses)
    if count > most { likeliest.clear() }
    if count >= most { likeliest.push(meter) }
    most = max(most, count)
  }

  likeliest
}

// Returns every fit of a line, and then its misses in the likeliest meters. If there are no such
// meters, the misses are those that get furthest.
pub fn findings(meters: [Meter], likeliest: [Meter], verse: Verse) -> List<Finding> {
  everywhere = scan_all(meters, verse)
  fits = everywhere.filter(finding => finding.scansion is :fits(_))
  misses = if likeliest.is_empty() {
    furthest = everywhere.filter_map(finding => finding.fails_at()).max()
    everywhere.filter(finding => finding.fails_at() is some(at) and at == furthest)
  } else {
    scan_all(likeliest, verse).filter(finding => finding.scansion is :misses(_))
  }

  fits + misses
}

fn scan_all(meters: [Meter], verse: Verse) -> List<Finding> {
  marks = verse.marks()
  meters.map(meter => Finding {
    meter_name: meter.name,
    scansion: scansion.scan(meter.slots, marks),
  })
}

fn is_fit(meter: Meter, verse: Verse) -> Bool {
  claim result == verse_fits(meter, verse)

  scansion.scan(meter.slots, verse.marks()) is :fits(_)
}

fn Finding.fails_at(self) -> Size? {
  if @scansion is :misses(miss) { miss.at } else { none }
}
