// Which sentences are parts of a longer report.
import ./sentence { Sentence }

// A sentence says that it's part `number` of `total`. The parts of one report have the same
// `series`, which tells them from those of another that's being sent at the same time.
pub data Place { series: List<u8>, number: Int, total: Int }

// A multipart type has its total in field 1 and its number in field 2, written in this radix. The
// fields at `id_fields` say which report a part belongs to.
data Numbering { id_fields: List<Int>, radix: Int = 10 } where radix is 10 | 16

fn numbering_of(kind: [u8]) -> Numbering? {
  match kind {
    "GSV" | "ALM" | "MLA" | "SFI" => Numbering { id_fields: [] }
    "TXT" | "ABM" | "BBM" | "ALF" | "ALC" | "NRX" | "SMB" => Numbering { id_fields: [3] }
    "RTE" | "DSE" => Numbering { id_fields: [4] }
    "VDM" | "VDO" => Numbering { id_fields: [3, 4] }
    "TTD" => Numbering { id_fields: [3], radix: 16 }
    else => none
  }
}

// Returns none if the sentence is complete by itself.
pub fn place_of(sentence: Sentence) -> Place? {
  numbering = try numbering_of(sentence.kind())
  total = try sentence.field(1).parse_digits(numbering.radix)
  if total < 2 { return none }

  var series = copy sentence.address()
  for index in numbering.id_fields {
    series.push(',')
    series.extend(sentence.field(index))
  }

  // No report has a part 0, so a part whose number can't be read completes none.
  Place { series, number: sentence.field(2).parse_digits(numbering.radix) else 0, total }
}
