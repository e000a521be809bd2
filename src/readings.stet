// Which sentences are readings, and what each is a reading of. A newer reading of the same subject
// makes an older one stale. A type that isn't listed here may be a distress call, an alarm or a
// waypoint, so it's never taken for a reading.
import ./sentence { Sentence }

// Returns none unless the sentence, or the report that it begins, is a reading.
pub fn subject_of(sentence: Sentence) -> List<u8>? {
  concat([sentence.address(), ",", try detail_of(sentence)])
}

// Returns what tells apart the readings of one type from one talker.
fn detail_of(sentence: Sentence) -> List<u8>? {
  match sentence.kind() {
    "RMC" | "GGA" | "GLL" | "GNS" | "GST" | "VTG" | "ZDA" => []                  // the fix
    "HDG" | "HDM" | "HDT" | "THS" | "ROT" | "RSA" => []                          // steering
    "DBK" | "DBS" | "DBT" | "DPT" | "MTW" | "VBW" | "VDR" | "VHW" | "VLW" => []  // the water
    "MDA" | "MMB" | "MTA" | "MWD" | "VWR" | "VWT" => []                          // the weather
    "APB" | "BOD" | "BWC" | "BWR" | "RMB" | "XTE" => []                          // the active leg
    "MWV" => copy sentence.field(2)                                              // true or apparent
    "TTM" => copy sentence.field(1)                                              // the radar target
    "RPM" => concat([sentence.field(1), ",", sentence.field(2)])                 // the engine
    "XDR" => transducers(sentence)
    "GSA" => constellation(sentence)
    "GSV" => signal(sentence)
    "VDM" | "VDO" => "{try positioned_vessel(sentence.field(5))}".into_bytes()
    else => none
  }
}

// An XDR has a type, a value, a unit and a name for each transducer.
fn transducers(sentence: Sentence) -> List<u8> {
  var detail = List<u8>()
  for index, field in sentence.fields() {
    if index % 4 is 0 | 1 {
      detail.extend(field)
      detail.push(',')
    }
  }

  detail
}

// A receiver sends a GSA for each constellation. Before NMEA 4.10 named it in field 18, only the
// satellites' numbers showed it, which come in blocks of 32.
fn constellation(sentence: Sentence) -> List<u8> {
  if not sentence.field(18).is_empty() { return copy sentence.field(18) }
  first_satellite = sentence.field(3).parse_digits(10) else return []
  "block {(first_satellite - 1) / 32}".into_bytes()
}

// A GSV has four fields, four more for each satellite, and since NMEA 4.10 a signal's id.
fn signal(sentence: Sentence) -> List<u8> {
  count = sentence.fields().size
  if count % 4 == 1 { copy sentence.field(count - 1) } else { [] }
}

// Returns the MMSI in an AIS position report, which is a message of type 1, 2, 3 or 18. Returns
// none for any other message, and for a distress beacon's, whose MMSI begins with 97.
fn positioned_vessel(payload: [u8]) -> Int? {
  if payload.size < 7 or payload[0] is not '1' | '2' | '3' | 'B' { return none }

  // These 36 bits are a repeat count of 2, the MMSI's 30, and 4 more.
  var bits: u64 = 0
  for character in payload[1..7] { bits = (bits <<% 6) | u64(try six_bits(character)) }
  mmsi = Int((bits >> 4) & 0x3fff_ffff)
  if mmsi / 10_000_000 == 97 { none } else { mmsi }
}

fn six_bits(character: u8) -> u8? {
  match character {
    '0'..='W' => character - '0'
    '`'..='w' => character - '`' + 40
    else => none
  }
}
