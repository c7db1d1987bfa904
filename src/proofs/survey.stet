// Why choosing among a line's findings chooses the right meters.
part of survey

// Findings stay paired with their meters through two filters that agree on each pair.
proof fn filter_in_step(
  found: [Finding],
  meters: [Meter],
  verse: Verse,
  keeps_finding: fn(Finding) -> Bool,
  keeps_meter: fn(Meter) -> Bool,
) {
  require describe_each(found, meters, verse)
  require every index, finding in found { keeps_finding(finding) == keeps_meter(meters[index]) }
  claim describe_each(found.filter(keeps_finding), meters.filter(keeps_meter), verse)

  if found.size > 0 {
    last = found.size - 1
    filter_in_step(found[..last], meters[..last], verse, keeps_finding, keeps_meter)
  }
}

proof fn splits_fits_from_misses(found: [Finding], meters: [Meter], verse: Verse) {
  require describe_each(found, meters, verse)
  claim describe_each(
    found.filter(finding => finding.scansion is :fits(_)),
    fits_to_show(meters, verse),
    verse,
  )
  claim describe_each(
    found.filter(finding => finding.scansion is :misses(_)),
    meters.filter(meter => not verse_fits(meter, verse)),
    verse,
  )

  filter_in_step(
    found,
    meters,
    verse,
    finding => finding.scansion is :fits(_),
    meter => verse_fits(meter, verse),
  )
  filter_in_step(
    found,
    meters,
    verse,
    finding => finding.scansion is :misses(_),
    meter => not verse_fits(meter, verse),
  )
}

proof fn keeps_furthest_misses(found: [Finding], meters: [Meter], verse: Verse, latest: Size?) {
  require describe_each(found, meters, verse)
  require latest == found.filter_map(finding => finding.fails_at()).max()
  claim describe_each(
    found.filter(finding => finding.fails_at() is some(at) and at == latest),
    meters.filter(meter => is_furthest_miss(meter, meters, verse)),
    verse,
  )

  prove every index, finding in found {
    (finding.fails_at() is some(at) and at == latest)
      == is_furthest_miss(meters[index], meters, verse)
  } by {
    latest_miss_is_furthest(found, meters, verse, latest, index)
  }

  filter_in_step(
    found,
    meters,
    verse,
    finding => finding.fails_at() is some(at) and at == latest,
    meter => is_furthest_miss(meter, meters, verse),
  )
}

// A line gets past every syllable before its miss, and none from there on.
proof fn gets_up_to_miss(finding: Finding, meter: Meter, verse: Verse, at: Int) {
  require describes(finding, meter, verse), finding.fails_at() == at
  claim at <= verse.syllables.size
  claim every count in 0..=verse.syllables.size {
    gets_past(meter.slots, marks_of(verse), count) == (count <= at)
  }
}

proof fn latest_miss_is_furthest(
  found: [Finding],
  meters: [Meter],
  verse: Verse,
  latest: Size?,
  index: Int,
) {
  require describe_each(found, meters, verse), 0 <= index < found.size
  require latest == found.filter_map(finding => finding.fails_at()).max()
  claim (found[index].fails_at() is some(at) and at == latest)
    == is_furthest_miss(meters[index], meters, verse)

  if found[index].fails_at() is some(at) {
    prove every other, finding in found {
      if finding.fails_at() is some(other_at) {
        gets_as_far(meters[index], meters[other], verse) == (other_at <= at)
      }
    } by {
      // Each miss says just how far the line gets in its meter.
      if finding.fails_at() is some(other_at) {
        gets_up_to_miss(found[index], meters[index], verse, at)
        gets_up_to_miss(finding, meters[other], verse, other_at)
      }
    }
  }
}

proof fn fits_every_line(meter: Meter, verses: [Verse]) {
  claim lines_fitting(meter, verses) <= verses.size
  claim (lines_fitting(meter, verses) == verses.size) == poem_fits(meter, verses)
}

proof fn is_found(meters: [Meter], likeliest: [Meter], verse: Verse, meter: Meter) {
  require fits_to_show(meters, verse).has(meter)
    or misses_to_show(meters, likeliest, verse).has(meter)
  claim any finding in findings(meters, likeliest, verse) { describes(finding, meter, verse) }
}

// Among meters that a line fails, there's always one that it follows furthest.
spec fn furthest_miss(meters: [Meter], verse: Verse) -> Meter {
  require not meters.is_empty(), every meter in meters { not verse_fits(meter, verse) }
  claim meters.has(result) and every other in meters { gets_as_far(result, other, verse) }

  last = meters[meters.size - 1]
  if meters.size == 1 { return last }
  earlier = furthest_miss(meters[..meters.size - 1], verse)
  proof one_gets_as_far(earlier, last, verse)
  if gets_as_far(earlier, last, verse) { earlier } else { last }
}

proof fn one_gets_as_far(meter: Meter, other: Meter, verse: Verse) {
  claim gets_as_far(meter, other, verse) or gets_as_far(other, meter, verse)
}
