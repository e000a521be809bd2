// Which sentences are readings, and what each is a reading of. A newer reading of the same subject
// makes an older one stale. A type that isn't listed here may be a distress call, an alarm or a
// waypoint, so it's never taken for a reading.
import ./ais { mmsi_in, value_of }
import ./sentence { Sentence }

// Returns none unless the sentence, or the report that it begins, is a reading.
pub fn subject_of(sentence: Sentence) -> List<u8>? {
  claim (result is not none) == is_reading(sentence)

  // A distress call, an alarm, a safety message or a route is never a reading.
  claim if sentence.kind() is "DSC" | "DSE" | "MOB" | "ALR" | "ALF" | "NRX" | "TXT" | "RTE"
      | "WPL" {
    result is none
  }

  concat([sentence.address(), ",", try detail_of(sentence)])
}

// Returns whether every sentence of this type is a reading. Only some VDMs and VDOs are.
pub fn is_always_reading(kind: [u8]) -> Bool {
  claim result == is_reading_type(kind)

  match kind {
    "RMC" | "GGA" | "GLL" | "GNS" | "GST" | "VTG" | "ZDA" | "GSA" | "GSV" => true  // the fix
    "HDG" | "HDM" | "HDT" | "THS" | "ROT" | "RSA" => true                          // steering
    "DBK" | "DBS" | "DBT" | "DPT" | "MTW" | "VBW" | "VDR" | "VHW" | "VLW" => true  // the water
    "MDA" | "MMB" | "MTA" | "MWD" | "MWV" | "VWR" | "VWT" => true                  // the weather
    "APB" | "BOD" | "BWC" | "BWR" | "RMB" | "XTE" => true                          // the active leg
    "RPM" | "TTM" | "XDR" => true                                                  // other sensors
    else => false
  }
}

// Returns what tells apart the readings of one type from one talker.
fn detail_of(sentence: Sentence) -> List<u8>? {
  kind = sentence.kind()
  match kind {
    "MWV" => copy sentence.field(2)                               // true or apparent
    "TTM" => copy sentence.field(1)                               // the radar target
    "RPM" => concat([sentence.field(1), ",", sentence.field(2)])  // the engine
    "XDR" => transducers(sentence)
    "GSA" => constellation(sentence)
    "GSV" => signal(sentence)
    "VDM" | "VDO" => "{try positioned_vessel(sentence.field(5))}".into_bytes()
    else => if is_always_reading(kind) { [] } else { none }
  }
}

// An XDR has a type, a value, a unit and a name for each transducer.
fn transducers(sentence: Sentence) -> List<u8> {
  var detail = List<u8>()
  for index, field in sentence.fields() {
    if index % 4 is 0 | 1 {
      detail.extend(field)
      detail.push(',')
    }
  }

  detail
}

// A receiver sends a GSA for each constellation. Before NMEA 4.10 named it in field 18, only the
// satellites' numbers showed it, which come in blocks of 32.
fn constellation(sentence: Sentence) -> List<u8> {
  if not sentence.field(18).is_empty() { return copy sentence.field(18) }
  first_satellite = sentence.field(3).parse_digits(10) else return []
  "block {(first_satellite - 1) / 32}".into_bytes()
}

// A GSV has four fields, four more for each satellite, and since NMEA 4.10 a signal's id.
fn signal(sentence: Sentence) -> List<u8> {
  count = sentence.fields().size
  if count % 4 == 1 { copy sentence.field(count - 1) } else { [] }
}

// Returns the MMSI in an AIS position report, which is a message of type 1, 2, 3 or 18. Returns
// none for any other message, and for a distress beacon's, whose MMSI begins with 97.
fn positioned_vessel(payload: [u8]) -> Int? {
  claim (result is not none) == is_ordinary_position(payload)
  claim if result is some(mmsi) { mmsi == mmsi_in(payload) }

  if payload.first() is not some('1' | '2' | '3' | 'B') { return none }
  mmsi = try ais.sender(payload)
  if ais.is_beacon(mmsi) { none } else { mmsi }
}

spec fn is_reading(sentence: Sentence) -> Bool {
  if sentence.kind() is "VDM" | "VDO" { return is_ordinary_position(sentence.field(5)) }
  is_reading_type(sentence.kind())
}

// The claims have their own list of the types, so that a slip in either list shows.
spec fn is_reading_type(kind: [u8]) -> Bool {
  match kind {
    "APB" | "BOD" | "BWC" | "BWR" | "DBK" | "DBS" | "DBT" | "DPT" | "GGA" | "GLL" => true
    "GNS" | "GSA" | "GST" | "GSV" | "HDG" | "HDM" | "HDT" | "MDA" | "MMB" | "MTA" => true
    "MTW" | "MWD" | "MWV" | "RMB" | "RMC" | "ROT" | "RPM" | "RSA" | "THS" | "TTM" => true
    "VBW" | "VDR" | "VHW" | "VLW" | "VTG" | "VWR" | "VWT" | "XDR" | "XTE" | "ZDA" => true
    else => false
  }
}

spec fn is_ordinary_position(payload: [u8]) -> Bool {
  payload.size >= 7
    and (every i in 0..7 { payload[i] is '0'..='W' | '`'..='w' })
    and value_of(payload[0]) is 1 | 2 | 3 | 18
    and not (970_000_000 <= mmsi_in(payload) <= 979_999_999)
}

// Readings have one subject only if they have the same talker and type, and are of the same wind,
// radar target, engine or vessel. For all but three types, that's also enough.
pub proof fn subject_tells_readings_apart(a: Sentence, b: Sentence) {
  claim if subject_of(a) is some(one) and subject_of(b) is some(other) and one == other {
    are_alike(a, b)
  }

  claim if are_alike(a, b) and is_reading(a) and is_reading(b) {
    subject_of(a) == subject_of(b) or a.kind() is "XDR" | "GSA" | "GSV"
  }

  if detail_of(a) is some(one) and detail_of(b) is some(other) {
    first_comma_divides(a.address(), one, b.address(), other)
    first_comma_divides(a.field(1), a.field(2), b.field(1), b.field(2))
    prove if subject_of(a) == subject_of(b) { a.address() == b.address() and one == other }

    // A vessel's detail reads back as its MMSI, so different vessels have different details.
    prove if a.kind() is "VDM" | "VDO" { parsed_int(one) == mmsi_in(a.field(5)) }
    prove if b.kind() is "VDM" | "VDO" { parsed_int(other) == mmsi_in(b.field(5)) }
  }
}

spec fn are_alike(a: Sentence, b: Sentence) -> Bool {
  a.address() == b.address() and match a.kind() {
    "MWV" => a.field(2) == b.field(2)
    "TTM" => a.field(1) == b.field(1)
    "RPM" => a.field(1) == b.field(1) and a.field(2) == b.field(2)
    "VDM" | "VDO" => mmsi_in(a.field(5)) == mmsi_in(b.field(5))
    else => true
  }
}

proof fn first_comma_divides(a: [u8], after_a: [u8], b: [u8], after_b: [u8]) {
  require not a.has(','), not b.has(',')
  claim if a + [','] + after_a == b + [','] + after_b { a == b and after_a == after_b }
}
