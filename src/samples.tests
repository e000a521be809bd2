// Sentences for the tests. These helpers share no code with the parser.

// Frames a body as a sentence with a good checksum.
pub fn nmea(body: Str, start: Str = "$") -> Text {
  var sum = 0
  for byte in body.bytes { sum ^= Int(byte) }
  "{start}{body}*{sum.hex(2).upper_ascii()}\r\n"
}
