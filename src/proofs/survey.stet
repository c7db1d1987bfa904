// Why choosing among a line's findings chooses the right meters.
part of survey

// Findings stay paired with their meters through two filters that agree on each pair.
proof fn filter_in_step(
  found: [Finding],
  meters: [Meter],
  verse: Verse,
  keeps_finding: fn(Finding) -> Bool,
  keeps_meter: fn(Meter) -> Bool,
) {
  require describe_each(found, meters, verse)
  require every index, finding in found { keeps_finding(finding) == keeps_meter(meters[index]) }
  claim describe_each(found.filter(keeps_finding), meters.filter(keeps_meter), verse)

  if found.size > 0 {
    last = found.size - 1
    filter_in_step(found[..last], meters[..last], verse, keeps_finding, keeps_meter)
  }
}

// A line gets past every syllable before its miss, and none from there on.
proof fn gets_up_to_miss(finding: Finding, meter: Meter, verse: Verse, at: Int) {
  require describes(finding, meter, verse), finding.fails_at() == at
  claim at <= verse.syllables.size
  claim every count in 0..=verse.syllables.size {
    gets_past(meter.slots, marks_of(verse), count) == (count <= at)
  }
}

proof fn latest_miss_is_furthest(
  found: [Finding],
  meters: [Meter],
  verse: Verse,
  latest: Size?,
  index: Int,
) {
  require describe_each(found, meters, verse), 0 <= index < found.size
  require latest == found.filter_map(finding => finding.fails_at()).max()
  claim (found[index].fails_at() is some(at) and at == latest)
    == is_furthest_miss(meters[index], meters, verse)

  if found[index].fails_at() is some(at) {
    prove every other, finding in found {
      if finding.fails_at() is some(other_at) {
        gets_as_far(meters[index], meters[other], verse) == (other_at <= at)
      }
    } by {
      if finding.fails_at() is some(other_at) {
        gets_up_to_miss(found[index], meters[index], verse, at)
        gets_up_to_miss(finding, meters[other], verse, other_at)
      }
    }
  }
}
