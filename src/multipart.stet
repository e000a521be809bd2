// Which sentences are parts of a longer report.
import ./sentence { Sentence }

// A sentence says that it's part `number` of `total`. The parts of one report have the same
// `series`, which tells them from those of another that's being sent at the same time.
pub data Place { series: List<u8>, number: Int, total: Int }

// A multipart type has its total in field 1 and its number in field 2, written in this radix. The
// fields at `id_fields` say which report a part belongs to.
data Numbering { id_fields: List<Int>, radix: Int = 10 } where radix is 10 | 16

fn numbering_of(kind: [u8]) -> Numbering? {
  match kind {
    "GSV" | "ALM" | "MLA" | "SFI" => Numbering { id_fields: [] }
    "TXT" | "ABM" | "BBM" | "ALF" | "ALC" | "NRX" | "SMB" => Numbering { id_fields: [3] }
    "RTE" | "DSE" => Numbering { id_fields: [4] }
    "VDM" | "VDO" => Numbering { id_fields: [3, 4] }
    "VER" => Numbering { id_fields: [10] }
    "TTD" => Numbering { id_fields: [3], radix: 16 }
    else => none
  }
}

// Returns none unless the sentence gives a total of 2 or more.
pub fn place_of(sentence: Sentence) -> Place? {
  spec radix = if sentence.kind() == "TTD" { 16 } else { 10 }
  claim (result is not none)
    == (is_multipart(sentence.kind()) and (sentence.field(1).parse_digits(radix) else 0) >= 2)

  claim if result is some(place) {
    place.total == sentence.field(1).parse_digits(radix)
      and place.number == (sentence.field(2).parse_digits(radix) else 0)
      and place.series.parts(',') == [sentence.address()] + id_of(sentence)
  }

  numbering = try numbering_of(sentence.kind())
  total = try sentence.field(1).parse_digits(numbering.radix)
  if total < 2 { return none }

  var series = copy sentence.address()
  proof parts_one(series, ',')
  for done, index in numbering.id_fields {
    invariant series.parts(',')
      == [sentence.address()] + numbering.id_fields[..done].map(i => sentence.field(i))

    proof parts_join(series, ',', sentence.field(index))
    series.push(',')
    series.extend(sentence.field(index))
  }

  // No report has a part 0, so a part whose number can't be read completes none.
  Place { series, number: sentence.field(2).parse_digits(numbering.radix) else 0, total }
}

// A sentence that gives no total of 2 or more is still only a part if its number shows it.
pub fn is_complete(sentence: Sentence) -> Bool {
  claim result == may_be_whole(sentence)

  numbering = numbering_of(sentence.kind()) else return true
  total = sentence.field(1).parse_digits(numbering.radix)
  number = sentence.field(2).parse_size_clamped(numbering.radix) else 0
  if total is some(count) { count < 2 and number < 2 } else { number == 0 }
}

// A satellite list has no id, but each part counts the satellites in view, or leaves that empty.
pub fn count_agrees(part: Sentence, earlier: [Sentence]) -> Bool {
  claim result == every other in earlier { not are_of_different_lists(part, other) }

  count = count_in(part) else return true
  earlier.all(other => (count_in(other) else count) == count)
}

fn count_in(part: Sentence) -> [u8]? {
  if part.kind() == "GSV" and not part.field(3).is_empty() { part.field(3) } else { none }
}

pub spec fn are_of_different_lists(a: Sentence, b: Sentence) -> Bool {
  a.kind() == "GSV"
    and b.kind() == "GSV"
    and a.field(3) != b.field(3)
    and not a.field(3).is_empty()
    and not b.field(3).is_empty()
}

// Returns whether a sentence's numbers allow that it's all of its report. They must give no part or
// total beyond the first, and a part 1 must say that there are no more.
pub spec fn may_be_whole(sentence: Sentence) -> Bool {
  if not is_multipart(sentence.kind()) { return true }
  radix = if sentence.kind() == "TTD" { 16 } else { 10 }
  total = sentence.field(1).parse_digits(radix)
  (total else 0) < 2 and match sentence.field(2).parse_size_clamped(radix) {
    none | some(0) => true
    some(1) => total is not none
    else => false
  }
}

// The claims have their own list of the types and their ids, so that a slip in either list shows.
spec fn is_multipart(kind: [u8]) -> Bool {
  kind is "ABM" | "ALC" | "ALF" | "ALM" | "BBM" | "DSE" | "GSV" | "MLA"
    or kind is "NRX" | "RTE" | "SFI" | "SMB" | "TTD" | "TXT" | "VDM" | "VDO" | "VER"
}

spec fn id_of(sentence: Sentence) -> [[u8]] {
  match sentence.kind() {
    "ALM" | "GSV" | "MLA" | "SFI" => []
    "DSE" | "RTE" => [sentence.field(4)]                     // the MMSI, or the route's name
    "VDM" | "VDO" => [sentence.field(3), sentence.field(4)]  // the message and the radio channel
    "VER" => [sentence.field(10)]
    else => [sentence.field(3)]
  }
}

// Parts are of one series just when they have the same talker, type and id.
pub proof fn series_tells_reports_apart(a: Sentence, b: Sentence) {
  claim if place_of(a) is some(one) and place_of(b) is some(other) {
    (one.series == other.series) == (a.address() == b.address() and id_of(a) == id_of(b))
  }

  // Each series is its address and its id, joined by commas.
  if place_of(a) is some(one) and place_of(b) is some(other) {
    parts_rejoin(one.series, one.series.parts(','), ",")
    parts_rejoin(other.series, other.series.parts(','), ",")
  }
}
