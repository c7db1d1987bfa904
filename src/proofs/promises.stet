// What an editor can count on, stated without the rule that chooses among a line's misses. A change
// to that rule has to keep these true.
part of survey

spec fn has_miss(found: [Finding]) -> Bool {
  any finding in found { finding.scansion is :misses(_) }
}

// An editor never misses a meter that a line could be in, whatever the other lines are.
pub proof fn every_fit_is_found(meters: [Meter], verses: [Verse], verse: Verse, meter: Meter) {
  require meters.has(meter), verse_fits(meter, verse)
  claim any finding in findings(meters, likeliest_meters(meters, verses), verse) {
    finding.scansion is :fits(_) and describes(finding, meter, verse)
  }

  is_found(meters, likeliest_meters(meters, verses), verse, meter)
}

// A line that's in no meter never passes unremarked.
pub proof fn line_with_no_meter_fails(meters: [Meter], verses: [Verse], verse: Verse) {
  require not meters.is_empty(), every meter in meters { not verse_fits(meter, verse) }
  claim has_miss(findings(meters, likeliest_meters(meters, verses), verse))

  likeliest = likeliest_meters(meters, verses)
  if likeliest.is_empty() {
    is_found(meters, likeliest, verse, furthest_miss(meters, verse))
  } else {
    is_found(meters, likeliest, verse, likeliest[0])
  }
}

// If one line alone keeps the poem from having a meter, it's found to fail in each meter that all
// the others fit.
pub proof fn odd_line_fails(meters: [Meter], verses: [Verse], odd: Int, meter: Meter) {
  require shared_meters(meters, verses).is_empty(), verses.size > 1, 0 <= odd < verses.size
  require meters.has(meter),
    every index, verse in verses { index == odd or verse_fits(meter, verse) }
  claim any finding in findings(meters, likeliest_meters(meters, verses), verses[odd]) {
    finding.scansion is :misses(_) and describes(finding, meter, verses[odd])
  }

  // No meter fits every line, and this one fits all but one, so it's among the likeliest.
  prove every other in meters { lines_fitting(other, verses) < verses.size }

  fits_every_line(meter, verses[..odd])      // These are the lines before the odd one,
  fits_every_line(meter, verses[odd + 1..])  // and those after it.
  is_found(meters, likeliest_meters(meters, verses), verses[odd], meter)
}

// An editor is never told that there's no meter without a line to mend.
pub proof fn poem_with_no_meter_fails(meters: [Meter], verses: [Verse]) {
  require not meters.is_empty(), shared_meters(meters, verses).is_empty()
  claim if likeliest_meters(meters, verses) returns likeliest {
    any verse in verses {
      if findings(meters, likeliest, verse) returns found { has_miss(found) }
    }
  }

  if likeliest_meters(meters, verses) returns likeliest {
    if likeliest.is_empty() {
      line_with_no_meter_fails(meters, verses, verses[0])
    } else if verses.first_where(verse => not verse_fits(likeliest[0], verse)) is some(verse) {
      is_found(meters, likeliest, verse, likeliest[0])
    }
  }
}

// Nor are they sent to mend a line of a poem that has a meter.
pub proof fn poem_with_meter_never_fails(meters: [Meter], verses: [Verse], verse: Verse) {
  require not shared_meters(meters, verses).is_empty(), verses.has(verse)
  claim not has_miss(findings(meters, likeliest_meters(meters, verses), verse))

  shared = shared_meters(meters, verses)[0]
  likeliest = likeliest_meters(meters, verses)
  fits_every_line(shared, verses)
  prove not likeliest.is_empty()
  prove every meter in likeliest { verse_fits(meter, verse) } by { fits_every_line(meter, verses) }
}

// A brief report never hides a failure, and never shows a line that has none.
pub proof fn line_scans_unless_it_fails(meters: [Meter], verses: [Verse], verse: Verse) {
  require not meters.is_empty(), verses.has(verse)
  claim scans(likeliest_meters(meters, verses), verse)
    == not has_miss(findings(meters, likeliest_meters(meters, verses), verse))

  likeliest = likeliest_meters(meters, verses)
  if likeliest.is_empty() {
    line_with_no_meter_fails(meters, verses, verse)
  } else if likeliest.first_where(meter => not verse_fits(meter, verse)) is some(meter) {
    is_found(meters, likeliest, verse, meter)
  }
}
