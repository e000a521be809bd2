import ./choice { Priority }
import ./samples { nmea, report_of, satellites, text_of }

const distress = nmea("CDDSC,12,3380400790,12,06,00,1423108312,2019,,,S,E")

fn new_backlog() -> Backlog {
  Backlog.new(Map.of_pairs<Text, Priority>([
    ("DSC", 1),
    ("WPL", 5),
    ("DPT", 5),
    ("GSV", 5),
    ("TXT", 9),
  ]))
}

fn Backlog.hear(edit self, line: Str) { _ = @offer(DeviceId(0), report_of([line])) }

fn Backlog.drain(edit self) -> List<Text> {
  var sent = List<Text>()
  while @next() is some(report) { sent.push(text_of(report)) }
  expect @is_empty()
  sent
}

test "higher priorities go first, and each keeps its order" {
  text = nmea("GPTXT,01,01,02,hello")
  var backlog = new_backlog()
  for line in [text, nmea("GPWPL,1"), nmea("HCHDT,4"), nmea("GPWPL,2"), distress] {
    backlog.hear(line)
  }

  expect backlog.drain() == [distress, nmea("GPWPL,1"), nmea("GPWPL,2"), text]
}

test "a flood drops its own oldest reports, and none of a higher priority" {
  flood = List.filled_by(200, i => nmea("GPWPL,{i.zero_pad(500)}"))  // 128 of these fit.
  var backlog = new_backlog()
  backlog.hear(distress)
  for line in flood { backlog.hear(line) }
  expect backlog.drain() == [distress] + flood[72..]
}

test "a newer reading takes a stale one's place in the line" {
  var backlog = new_backlog()
  for body in ["SDDPT,4.2", "GPWPL,1", "SDDPT,4.1", "SDDPT,3.95"] { backlog.hear(nmea(body)) }
  expect backlog.drain() == [nmea("SDDPT,3.95"), nmea("GPWPL,1")]
}

test "one instrument's reading doesn't replace another's" {
  var backlog = new_backlog()
  for talker in 0..2 {
    _ = backlog.offer(DeviceId(talker), report_of([nmea("SDDPT,{talker}")]))
  }

  expect backlog.drain() == [nmea("SDDPT,0"), nmea("SDDPT,1")]
}

test "a multipart reading is replaced whole" {
  var backlog = new_backlog()
  _ = backlog.offer(DeviceId(0), report_of(satellites(3, "old")))
  _ = backlog.offer(DeviceId(0), report_of(satellites(2, "new")))
  expect backlog.drain() == [satellites(2, "new").join("")]
}

test "a distress call isn't replaced, even by the same call" {
  var backlog = new_backlog()
  for _ in 0..2 { backlog.hear(distress) }
  expect backlog.drain() == [distress, distress]
}
