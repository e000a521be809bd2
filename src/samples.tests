// Sentences for the tests.
import ./report { Assembler, Report }
import ./sender { ConnectionId, PortId, Sender }
import ./sentence { Sentence }

// Frames a body as a sentence with a good checksum. It shares no code with the parser.
pub fn nmea(body: Str, start: Str = "$") -> Text {
  var sum = 0
  for byte in body.bytes { sum ^= Int(byte) }
  "{start}{body}*{sum.hex(2).upper_ascii()}\r\n"
}

// Returns a sentence of exactly `size` bytes, by adding one more field to the body.
pub fn padded(body: Str, size: Int) -> Text { nmea("{body},".pad_end(size - 6, 'x')) }

pub const depth = nmea("SDDPT,4.2,0.5")
pub const heading = nmea("HCHDT,271.0,T")
pub const fix = rmc("123519")
pub const call = nmea("CDDSC,12,3380400790,12,06,00,1423108312,2019,,,S,E")
pub const damaged = "$SDDPT,1,0*00\r\n"

// This takes a line of 480 bytes a second just one second.
pub const long_waypoint = padded("GPWPL", 480)

// In these three, `mark` tells one reading from another.
pub fn rmc(mark: Str, status: Str = "A") -> Text {
  nmea("GPRMC,{mark},{status},4807.038,N,01131.000,E,022.4,084.4,230394,003.1,W")
}

pub fn gga(mark: Str) -> Text {
  nmea("GPGGA,{mark},4807.038,N,01131.000,E,1,08,0.9,545.4,M,46.9,M,,")
}

pub fn dpt(mark: Str) -> Text { nmea("SDDPT,{mark},0") }

// These are the hub's notices that a port has taken over.
pub const to_plotter = "$MXTXT,01,01,01,RMC from plotter*62\r\n"
pub const to_gps = "$MXTXT,01,01,01,RMC from gps*62\r\n"
pub const depth_to_plotter = "$MXTXT,01,01,01,DPT from plotter*7E\r\n"

// Returns distinct sentences of 48 bytes, which each take a tenth of a second at 4800 baud.
pub fn waypoints(count: Size) -> List<Text> {
  List.filled_by(count, i => nmea("GPWPL,4917.1600,N,12310.6400,W,POINT{i.zero_pad(6)}"))
}

// Returns the parts of a list of satellites. `mark` tells one list from another.
pub fn satellites(total: Size, mark: Str) -> List<Text> {
  List.filled_by(total, i => nmea("GPGSV,{total},{i + 1},08,{mark},40,083,46"))
}

// Returns the first seven characters of an AIS message, which have its type and its MMSI.
pub fn ais_start(message_type: Int, mmsi: Int) -> Text {
  alphabet = "0123456789:;<=>?@ABCDEFGHIJKLMNOPQRSTUVW`abcdefghijklmnopqrstuvw"
  bits = (message_type << 36) + (mmsi << 4)
  var start = ""
  for place in reverse 0..7 { start.push(alphabet[(bits >> (6 * place)) % 64]) }
  start
}

pub fn open_sender(number: Int) -> Sender { :open(ConnectionId { port: PortId(0), number }) }

pub fn parsed(line: Str) -> Sentence { sentence.parse(line) else panic("a bad sample") }

pub fn report_of(lines: [Text]) -> Frozen<Report> {
  var assembler = Assembler.new()
  for line in lines {
    if assembler.add(parsed(line), at(0s)) is some(whole) { return Frozen.of(whole) }
  }

  panic("an unfinished sample")
}

pub fn text_of(whole: Report) -> Text { whole.bytes().utf8_lossy() }

// Returns the time that's `elapsed` after a test began.
pub fn at(elapsed: Duration) -> MonotonicTime { MonotonicTime.distant_past() + 24h + elapsed }
