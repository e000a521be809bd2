import ./samples { nmea, padded }

// These two were published with their checksums, so they check `nmea` too.
const fix = "$GPRMC,123519,A,4807.038,N,01131.000,E,022.4,084.4,230394,003.1,W*6A\r\n"
const ship = "!AIVDM,1,1,,B,177KQJ5000G?tO`K>RA1wUbN0TKH,0*5C\r\n"

expect nmea("GPRMC,123519,A,4807.038,N,01131.000,E,022.4,084.4,230394,003.1,W") == fix

// Returns the good sentences in a stream that arrives `step` bytes at a time.
fn sentences_in(stream: [u8], step: Int) -> List<List<u8>> {
  var buffer = List<u8>(), found = List<List<u8>>()
  for chunk in stream.chunks(step) {
    buffer.extend(chunk)
    while first_piece(buffer) is some((piece, size)) {
      if piece is :sentence(sentence) { found.push(sentence.bytes) }
      buffer.remove_range(0, size)
    }

    expect buffer.size < max_sentence_size
  }

  found
}

test "a good sentence keeps its bytes, whatever its line ending or its checksum's case" {
  line = each(fix, ship, fix.replace("\r", ""), fix.replace("6A", "6a"), nmea("GPWPL,Åland"))
  expect parse(line)?.bytes == line.bytes
}

test "a type leaves out the talker, unless the sentence is a maker's own" {
  expect parse(fix)?.kind() == "RMC".bytes
  expect parse(nmea("PGRME,15.0,M"))?.kind() == "PGRME".bytes
  expect parse(nmea("PUBX"))?.kind() == "PUBX".bytes
}

test "a sentence needs its start, its checksum and its line ending" {
  expect parse(each("", "\n", "*00\n", fix[1..], fix.trim(), fix.replace("*6A", ""))) is none
  expect parse(fix.replace("6A", each("6", "6A ", "6A\r", "+A", "6B"))) is none
}

test "a reserved character is refused even under a good checksum" {
  expect parse(nmea("GPTXT,a{each("$", "!", "*", "\r", "\n", "\0")}b")) is none
}

test "changing any one byte of the body spoils a sentence" {
  for at in 1..fix.size - 5 {
    for change in 1..256 {
      var line = copy fix.bytes
      line[at] ^= u8(change)
      expect parse(line) is none
    }
  }
}

test "the longest sentence is found, and a longer one is skipped" {
  longest = padded("PLONG", 512)
  too_long = padded("PLONG", 513)
  expect longest.size == max_sentence_size
  expect sentences_in(too_long + longest, each(1, 100, 2000)) == [copy longest.bytes]
}

test "a sentence that was cut short doesn't spoil the next" {
  expect sentences_in(fix[..each(1..fix.size)] + ship, 7) == [copy ship.bytes]
}

test "sentences are found among noise, however it's split" (noise: List<u8>, step: u8) {
  found = sentences_in(concat([noise, fix, noise, ship]), Int(step) + 1)
  expect found.has(fix.bytes) and found.last() == ship.bytes
}

test "a sentence that has lost its start counts as damaged, however it's split" {
  line = each(fix, fix.replace("\r", ""))
  var buffer = List<u8>(), damaged = 0
  for chunk in line.bytes[each(1, 30)..].chunks(each(1, 2, 3, 100)) {
    buffer.extend(chunk)
    while first_piece(buffer) is some((piece, size)) {
      if piece is :damaged { damaged += 1 }
      buffer.remove_range(0, size)
    }
  }

  expect damaged == 1 and buffer.is_empty()
}
