// Fits a whole poem to a whole table.
import ./poem { Verse }
import ./prosody { Mark, Meter }
import ./reading { gets_past, is_division }
import ./scansion { Scansion }

part proofs/promises, proofs/survey

// How one line fares in one meter.
pub data Finding { meter_name: Text, scansion: Scansion }

pub spec fn marks_of(verse: Verse) -> [Mark] { verse.syllables.map(syllable => syllable.mark) }

spec fn verse_fits(meter: Meter, verse: Verse) -> Bool {
  reading.fits(meter.slots, marks_of(verse))
}

pub spec fn poem_fits(meter: Meter, verses: [Verse]) -> Bool {
  every verse in verses { verse_fits(meter, verse) }
}

spec fn lines_fitting(meter: Meter, verses: [Verse]) -> Int {
  verses.count(verse => verse_fits(meter, verse))
}

// The meter fits some line, and no other in the table fits more.
spec fn is_likeliest(meter: Meter, meters: [Meter], verses: [Verse]) -> Bool {
  lines_fitting(meter, verses) > 0
    and every other in meters { lines_fitting(other, verses) <= lines_fitting(meter, verses) }
}

// The line fails in this meter, and gets no further in any other that it fails.
spec fn is_furthest_miss(meter: Meter, meters: [Meter], verse: Verse) -> Bool {
  not verse_fits(meter, verse)
    and every other in meters { verse_fits(other, verse) or gets_as_far(meter, other, verse) }
}

spec fn gets_as_far(meter: Meter, other: Meter, verse: Verse) -> Bool {
  every count in 0..=verse.syllables.size {
    if gets_past(other.slots, marks_of(verse), count) {
      gets_past(meter.slots, marks_of(verse), count)
    }
  }
}

// The finding has this meter's name, and a true division or place of failure for this line.
spec fn describes(finding: Finding, meter: Meter, verse: Verse) -> Bool {
  finding.meter_name == meter.name and match finding.scansion {
    :fits(feet) => verse_fits(meter, verse) and is_division(meter.slots, marks_of(verse), feet)
    :misses(miss) => not verse_fits(meter, verse)
      and gets_past(meter.slots, marks_of(verse), miss.at)
      and not gets_past(meter.slots, marks_of(verse), miss.at + 1)
  }
}

// There's one finding for each of these meters, in their order.
spec fn describe_each(found: [Finding], meters: [Meter], verse: Verse) -> Bool {
  found.size == meters.size
    and every index, finding in found { describes(finding, meters[index], verse) }
}

spec fn fits_to_show(meters: [Meter], verse: Verse) -> [Meter] {
  meters.filter(meter => verse_fits(meter, verse))
}

spec fn misses_to_show(meters: [Meter], likeliest: [Meter], verse: Verse) -> [Meter] {
  if likeliest.is_empty() {
    meters.filter(meter => is_furthest_miss(meter, meters, verse))
  } else {
    likeliest.filter(meter => not verse_fits(meter, verse))
  }
}

// Returns the meters that every line fits, in the table's order.
pub fn shared_meters(meters: [Meter], verses: [Verse]) -> List<Meter> {
  claim result == meters.filter(meter => poem_fits(meter, verses))

  meters.filter(meter => verses.all(verse => is_fit(meter, verse)))
}

// Returns the meters that fit the most lines, or none if nothing fits. The poem was probably meant
// to be in one of these.
pub fn likeliest_meters(meters: [Meter], verses: [Verse]) -> List<Meter> {
  claim result == meters.filter(meter => is_likeliest(meter, meters, verses))
  claim result.is_empty() == every meter in meters { lines_fitting(meter, verses) == 0 }

  var likeliest = List<Meter>(), most = 1
  for index, meter in meters {
    invariant most >= 1 and every done in meters[..index] { lines_fitting(done, verses) <= most }
    invariant likeliest == meters[..index].filter(done => lines_fitting(done, verses) == most)
    invariant most == 1 or not likeliest.is_empty()

    count = verses.count(verse => is_fit(meter, verse))
    if count > most { likeliest.clear() }
    if count >= most { likeliest.push(meter) }
    most = max(most, count)
  }

  likeliest
}

// Returns every fit of a line, and then its misses in the likeliest meters. If there are no such
// meters, the misses are those that get furthest.
pub fn findings(meters: [Meter], likeliest: [Meter], verse: Verse) -> List<Finding> {
  claim describe_each(
    result,
    fits_to_show(meters, verse) + misses_to_show(meters, likeliest, verse),
    verse,
  )

  everywhere = scan_all(meters, verse)
  proof splits_fits_from_misses(everywhere, meters, verse)
  fits = everywhere.filter(finding => finding.scansion is :fits(_))
  misses = if likeliest.is_empty() {
    furthest = everywhere.filter_map(finding => finding.fails_at()).max()
    proof keeps_furthest_misses(everywhere, meters, verse, furthest)
    everywhere.filter(finding => finding.fails_at() is some(at) and at == furthest)
  } else {
    in_likeliest = scan_all(likeliest, verse)
    proof splits_fits_from_misses(in_likeliest, likeliest, verse)
    in_likeliest.filter(finding => finding.scansion is :misses(_))
  }

  fits + misses
}

// A line scans if it has no miss among its findings. It isn't enough to fit some meter, since that
// may not be the one that the rest of the poem is in.
pub fn scans(likeliest: [Meter], verse: Verse) -> Bool {
  claim result
    == (not likeliest.is_empty() and every meter in likeliest { verse_fits(meter, verse) })

  not likeliest.is_empty() and likeliest.all(meter => is_fit(meter, verse))
}

fn scan_all(meters: [Meter], verse: Verse) -> List<Finding> {
  claim describe_each(result, meters, verse)

  marks = verse.marks()
  meters.map(meter => Finding {
    meter_name: meter.name,
    scansion: scansion.scan(meter.slots, marks),
  })
}

fn is_fit(meter: Meter, verse: Verse) -> Bool {
  claim result == verse_fits(meter, verse)

  scansion.scan(meter.slots, verse.marks()) is :fits(_)
}

fn Finding.fails_at(self) -> Size? {
  if @scansion is :misses(miss) { miss.at } else { none }
}
