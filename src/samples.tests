// Sentences for the tests.
import ./device { DeviceId, PortId }
import ./report { Assembler, Report }
import ./sentence { Sentence }

// Frames a body as a sentence with a good checksum. It shares no code with the parser.
pub fn nmea(body: Str, start: Str = "$") -> Text {
  var sum = 0
  for byte in body.bytes { sum ^= Int(byte) }
  "{start}{body}*{sum.hex(2).upper_ascii()}\r\n"
}

// Returns the parts of a list of satellites. `mark` tells one list from another.
pub fn satellites(total: Size, mark: Str) -> List<Text> {
  List.filled_by(total, i => nmea("GPGSV,{total},{i + 1},08,{mark},40,083,46"))
}

// Returns the first seven characters of an AIS message, which have its type and its MMSI.
pub fn ais_start(message_type: Int, mmsi: Int) -> Text {
  alphabet = "0123456789:;<=>?@ABCDEFGHIJKLMNOPQRSTUVW`abcdefghijklmnopqrstuvw"
  bits = (message_type << 36) + (mmsi << 4)
  var start = ""
  for place in reverse 0..7 { start.push(alphabet[(bits >> (6 * place)) % 64]) }
  start
}

pub fn device_id(number: Int) -> DeviceId { DeviceId { port: PortId(0), number } }

pub fn parsed(line: Str) -> Sentence { sentence.parse(line) else panic("a bad sample") }

pub fn report_of(lines: [Text]) -> Frozen<Report> {
  var assembler = Assembler.new()
  for line in lines {
    if assembler.add(parsed(line), at(0s)) is some(whole) { return Frozen.of(whole) }
  }

  panic("an unfinished sample")
}

pub fn text_of(whole: Report) -> Text { whole.bytes().utf8_lossy() }

// Returns the time that's `elapsed` after a test began.
pub fn at(elapsed: Duration) -> MonotonicTime { MonotonicTime.distant_past() + 24h + elapsed }
