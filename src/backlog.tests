import ./choice { Priority }
import ./samples { nmea, report_of, text_of }

const distress = nmea("CDDSC,12,3380400790,12,06,00,1423108312,2019,,,S,E")

fn new_backlog() -> Backlog {
  Backlog.new(Map.of_pairs<Text, Priority>([("DSC", 1), ("WPL", 5), ("TXT", 9)]))
}

fn Backlog.hear(edit self, line: Str) { _ = @offer(DeviceId(0), report_of([line])) }

fn Backlog.drain(edit self) -> List<Text> {
  var sent = List<Text>()
  while @next() is some(report) { sent.push(text_of(report)) }
  expect @is_empty()
  sent
}

test "higher priorities go first, and each keeps its order" {
  text = nmea("GPTXT,01,01,02,hello")
  var backlog = new_backlog()
  for line in [text, nmea("GPWPL,1"), nmea("SDDPT,4"), nmea("GPWPL,2"), distress] {
    backlog.hear(line)
  }

  expect backlog.drain() == [distress, nmea("GPWPL,1"), nmea("GPWPL,2"), text]
}

test "a flood drops its own oldest reports, and none of a higher priority" {
  flood = List.filled_by(200, i => nmea("GPWPL,{i.zero_pad(500)}"))  // 128 of these fit.
  var backlog = new_backlog()
  backlog.hear(distress)
  for line in flood { backlog.hear(line) }
  expect backlog.drain() == [distress] + flood[72..]
}
