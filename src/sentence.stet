// One NMEA 0183 sentence, such as "$SDDPT,4.2,0.5*54\r\n", and how to find one in a stream.

// The standard allows 82 bytes, but real instruments send more.
pub const max_sentence_size = 512

// The bytes are as they arrived, from the `$` or `!` to the line's end. The body lies between the
// first byte and the `*`, which is at `star`.
pub type Sentence { pub readonly bytes: List<u8>, star: Size }
  where 1 <= star < bytes.size <= max_sentence_size
  // There's no such thing as a Sentence with a bad checksum.
  claim is_good(@bytes)
  claim @bytes[@star] == '*'

// A good sentence is a `$` or a `!`, a body, a `*`, two hexadecimal digits that equal the exclusive
// or of the body's bytes, and LF or CR LF.
pub spec fn is_good(line: [u8]) -> Bool {
  star = line.size - (if line.size >= 2 and line[line.size - 2] == '\r' { 5 } else { 4 })
  if star < 1 or line.size > 512 { return false }
  body = line[1..star]
  is_framed = line[0] is '$' | '!' and line[star] == '*' and line[line.size - 1] == '\n'
  is_plain = every byte in body { byte >= ' ' and byte is not '$' | '!' | '*' }
  high = digit_of(line[star + 1])
  low = digit_of(line[star + 2])
  is_framed and is_plain and high < 16 and low < 16 and 16 * high + low == exclusive_or(body)
}

spec fn exclusive_or(bytes: [u8]) -> u8 {
  last = bytes.last() else return 0
  exclusive_or(bytes[..bytes.size - 1]) ^ last
}

// Returns none unless `line` is exactly one sentence, with a good checksum and its line ending.
pub fn parse(line: [u8]) -> Sentence? {
  claim (result is not none) == is_good(line)
  claim if result is some(sentence) { sentence.bytes == line }

  if line.size > max_sentence_size { return none }
  star = line.size - (if line.ends_with("\r\n") { 5 } else { 4 })
  if star < 1 or not is_start(line[0]) or line[star] != '*' or line[line.size - 1] != '\n' {
    return none
  }

  body = line[1..star]
  high = try line[star + 1].to_digit(16)
  low = try line[star + 2].to_digit(16)
  if Int(checksum(body)) != 16 * Int(high) + Int(low) or body.any(is_reserved) { return none }
  Sentence { bytes: line, star }
}

// Makes a sentence of the hub's own. Returns none if `body` can't be the body of one.
pub fn compose(body: Str) -> Sentence? {
  parse("${body}*{checksum(body).hex(2).upper_ascii()}\r\n")
}

fn checksum(body: [u8]) -> u8 {
  claim result == exclusive_or(body)

  var sum: u8 = 0
  for byte in body { sum ^= byte }

  sum
}

fn is_start(byte: u8) -> Bool { byte is '$' | '!' }

fn is_reserved(byte: u8) -> Bool { byte < ' ' or byte is '$' | '!' | '*' }

fn Sentence.body(self) -> [u8] {
  claim result == @bytes[1..@bytes.find_or_end('*')]

  @bytes[1..@star]
}

pub fn Sentence.fields(self) -> List<[u8]> {
  claim result == @body().parts(',')

  @body().split(',').list()
}

// Returns a field, counting the address as field 0. One that's missing is empty, as NMEA lets a
// talker leave off its last fields.
pub fn Sentence.field(self, index: Int) -> [u8] {
  claim result == (@body().parts(',').get(index) else [])
  claim not result.has(',')

  @body().split(',').get(index) else []
}

// Returns the first field, which is usually a talker and a type, as in "GPRMC".
pub fn Sentence.address(self) -> [u8] {
  claim result == @body()[..@body().find_or_end(',')]

  @field(0)
}

// Returns the sentence's type, such as "RMC". A maker's own sentence, such as "PGRME", has no
// talker, so its type is its whole address.
pub fn Sentence.kind(self) -> [u8] {
  claim result == kind_in(@address())

  @without_talker().cut(',').0
}

pub spec fn kind_in(address: [u8]) -> [u8] {
  if address.size == 5 and address[0] != 'P' { address[2..] } else { address }
}

// Returns the type and the fields after it.
pub fn Sentence.without_talker(self) -> [u8] {
  claim result == @kind() + @body()[@address().size..]
  claim not result.has('\n')

  body = @body()
  has_talker = body.find_or_end(',') == 5 and body[0] != 'P'
  if has_talker { body[2..] } else { body }
}

// What a stream begins with.
pub type Piece =
  | sentence(Sentence)
  | damaged  // A sentence has lost its start or its end, is too long or fails its checksum.
  | noise    // These bytes lie between sentences.

// Returns the first piece of `input` and its size, or none if it takes more input to tell. A `$` or
// a `!` always begins a new piece, so a sentence that was cut short doesn't spoil the next one.
pub fn first_piece(input: [u8]) -> (Piece, Size)? {
  claim if result is some((_, size)) { 1 <= size <= input.size } else { input.size < 512 }
  claim if result is some((:sentence(found), size)) { found.bytes == input[..size] }

  // A good sentence is never missed.
  claim every size in 0..=input.size {
    if is_good(input[..size]) { result is some((:sentence(_), taken)) and taken == size }
  }

  // No piece runs into the next sentence, and noise hides neither a sentence's start nor its end.
  claim if result is some((_, size)) {
    every byte in input[1..size] { byte is not '$' | '!' }
  }

  claim if result is some((:noise, size)) {
    input[0] is not '$' | '!' and every at in 0..size { not begins_with_ending(input[at..]) }
  }

  first = try input.first()
  if first == '*' { return stray_ending(input) }
  if not is_start(first) {
    return (:noise, input.find_where(byte => is_start(byte) or byte == '*') else input.size)
  }

  for at in 1..min(input.size, max_sentence_size) {
    if is_start(input[at]) { return (:damaged, at) }
    if input[at] == '\n' {
      sentence = parse(input[..at + 1]) else return (:damaged, at + 1)
      return (:sentence(sentence), at + 1)
    }
  }

  if input.size >= max_sentence_size { (:damaged, max_sentence_size) } else { none }
}

// A checksum at the end of a line is what's left of a sentence that has lost its start. A TAG block
// has a checksum too, but a backslash follows it.
fn stray_ending(input: [u8]) -> (Piece, Size)? {
  size = if input.get(3) == '\r' { 5 } else { 4 }
  ending = try input.slice(0, size)
  is_checksum = ending[1].to_digit(16) is not none and ending[2].to_digit(16) is not none
  if is_checksum and ending[size - 1] == '\n' { (:damaged, size) } else { (:noise, 1) }
}

spec fn begins_with_ending(input: [u8]) -> Bool {
  input.size >= 4
    and input[0] == '*'
    and digit_of(input[1]) < 16
    and digit_of(input[2]) < 16
    and (input[3] == '\n' or (input[3] == '\r' and input.get(4) == '\n'))
}
