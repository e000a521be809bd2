// Who sent an AIS message, which is the payload in field 5 of a VDM or a VDO.

// Returns the sender's MMSI, or none if the payload is too short or garbled to have one.
pub fn sender(payload: [u8]) -> Int? {
  claim (result is not none) == has_mmsi(payload)
  claim if result is some(mmsi) { mmsi == mmsi_in(payload) }

  if payload.size < 7 { return none }

  // These 36 bits are a repeat count of 2, the MMSI's 30, and 4 more.
  var bits: u64 = 0
  for character in payload[1..7] { bits = (bits <<% 6) | u64(try six_bits(character)) }
  Int((bits >> 4) & 0x3fff_ffff)
}

// A distress beacon's MMSI begins with 97, when it's written with nine digits.
pub fn is_beacon(mmsi: Int) -> Bool { mmsi / 10_000_000 == 97 }

fn six_bits(character: u8) -> u8? {
  match character {
    '0'..='W' => character - '0'
    '`'..='w' => character - '`' + 40
    else => none
  }
}

pub spec fn has_mmsi(payload: [u8]) -> Bool {
  payload.size >= 7 and every i in 1..7 { payload[i] is '0'..='W' | '`'..='w' }
}

// An AIS message's MMSI is its bits 8 to 37, and each character has six bits.
pub spec fn mmsi_in(payload: [u8]) -> Int {
  if payload.size < 7 { return 0 }
  value_of(payload[1]) % 16 * (1 << 26)
    + value_of(payload[2]) * (1 << 20)
    + value_of(payload[3]) * (1 << 14)
    + value_of(payload[4]) * (1 << 8)
    + value_of(payload[5]) * (1 << 2)
    + value_of(payload[6]) / 16
}

pub spec fn value_of(character: u8) -> Int {
  if character > 88 { character - 56 } else { character - 48 }
}
