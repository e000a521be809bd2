import random
import ./choice { Priority }
import ./samples { ais_start, at, call, nmea, open_sender, padded, report_of, satellites, text_of }

fn new_backlog(max_wait: MaxWait = none) -> Backlog {
  priorities: List<(Text, Priority)> = [
    ("DSC", 1),
    ("WPL", 5),
    ("DPT", 5),
    ("GSV", 5),
    ("TTM", 5),
    ("ALR", 5),
    ("TXT", 9),
  ]
  Backlog.new(Choice { rate: 480, wants: Map.of_pairs(priorities) }, max_wait)
}

fn Backlog.hear(edit self, lines: [Text], sender: Int = 0, time: Duration = 0s) {
  _ = @offer(open_sender(sender), report_of(lines), at(time))
}

// Sends everything as fast as the line allows, beginning at `start`.
fn Backlog.drain(edit self, start: Duration = 0s) -> List<Text> {
  var sent = List<Text>()
  while @next(max(at(start), @free_at())) is some(report) { sent.push(text_of(report)) }
  expect @is_empty()
  sent
}

test "higher priorities go first, and each keeps its order" {
  text = nmea("GPTXT,01,01,02,hello")
  var backlog = new_backlog()
  for line in [text, nmea("GPWPL,1"), nmea("HCHDT,4"), nmea("GPWPL,2"), call] {
    backlog.hear([line])
  }

  expect backlog.drain() == [call, nmea("GPWPL,1"), nmea("GPWPL,2"), text]
}

test "a flood drops its own oldest reports, and none of a higher priority" {
  flood = List.filled_by(200, i => padded("GPWPL,{i}", 512))  // 128 of these fit.
  var backlog = new_backlog()
  backlog.hear([call])
  for line in flood { backlog.hear([line]) }
  expect backlog.drain() == [call] + flood[72..]
}

test "a newer reading takes a stale one's place in the line" {
  var backlog = new_backlog()
  for body in ["SDDPT,4.2", "GPWPL,1", "SDDPT,4.1", "SDDPT,3.95"] { backlog.hear([nmea(body)]) }
  expect backlog.drain() == [nmea("SDDPT,3.95"), nmea("GPWPL,1")]
}

test "one connection's reading doesn't replace another's" {
  var backlog = new_backlog()
  for sender in 0..2 { backlog.hear([nmea("SDDPT,{sender}")], sender) }

  expect backlog.drain() == [nmea("SDDPT,0"), nmea("SDDPT,1")]
}

test "a multipart reading is replaced whole" {
  var backlog = new_backlog()
  backlog.hear(satellites(3, "old"))
  backlog.hear(satellites(2, "new"))
  expect backlog.drain() == [satellites(2, "new").join("")]
}

test "a distress call isn't replaced, even by the same call" {
  var backlog = new_backlog()
  for _ in 0..2 { backlog.hear([call]) }
  expect backlog.drain() == [call, call]
}

fn choice_of(priorities: List<(Text, Priority)>) -> Choice {
  Choice { rate: 480, wants: Map.of_pairs(priorities) }
}

type MessageType = Int where 1 <= it <= 27
type MmsiEnding = Int where 0 <= it <= 9_999_999

test "an AIS message overtakes just if its MMSI begins with 97" (
  message_type: MessageType,
  ending: MmsiEnding,
) {
  mmsi = each(9, 96, 97, 98) * 10_000_000 + ending
  payload = ais_start(message_type, mmsi)
  address = each("AIVDM", "AIVDO")
  lines: List<Text> = match each(0, 3, 7) {
    0 => [nmea("{address},1,1,,A,{payload},0")]
    cut => [
      nmea("{address},2,1,1,A,{payload[..cut]},0"),
      nmea("{address},2,2,1,A,{payload[cut..]}0,0"),
    ]
  }

  var backlog = Backlog.new(choice_of([("other", 5)]))
  backlog.hear([nmea("GPWPL,1")])
  backlog.hear(lines)
  expect backlog.drain().find(lines.join(""))
    == if mmsi.zero_pad(9).starts_with("97") { 0 } else { 1 }
}

// Each type waits at a drawn priority, and fits there. All together, they often don't.
test "when a choice merges priorities, distress reports go first and are lost last" (seed: u64) {
  kinds = ["DSC", "MOB", "WPL", "ALR"]
  var rng = random.new(seed), priorities: List<Priority> = [1, 2, 3, 4]
  rng.shuffle(edit priorities)
  var backlog = Backlog.new(choice_of(List.filled_by(4, i => (Text(kinds[i]), priorities[i]))))
  var calls = List<Text>()
  for i in 0..rng.below(600) {
    kind = kinds[rng.below(4)]
    line = padded("II{kind},{i}", 20 + rng.below(490))
    backlog.hear([line])
    if kind is "DSC" | "MOB" { calls.push(line) }
  }

  _ = backlog.choose(choice_of([("other", 5)]), at(0s))
  sent = backlog.drain()
  if calls.sum(line => line.size) <= 65_536 {
    expect sent.first_items(calls.size) == calls
  } else {
    while calls.sum(line => line.size) > 65_536 { _ = calls.remove(0) }
    expect sent == calls
  }
}

type PartCount = Int where 2 <= it <= 9

test "a report that's too long makes no difference to what's sent" (seed: u64, total: PartCount) {
  var without = new_backlog()
  without.hear(satellites(2, "short"))
  for sender in 0..2 { without.hear_drawn(seed +% u64(sender), ["WPL", "ALR"], 0s) }
  var cluttered = copy without
  cluttered.hear(satellites(total, "x".repeat(460)))
  expect cluttered.drain() == without.drain()
}

test "nothing more goes out until the line is free" {
  var backlog = new_backlog()
  for _ in 0..2 { backlog.hear([call]) }
  expect backlog.next(at(0s)) is not none
  expect backlog.next(backlog.free_at() - 1us) is none
  expect backlog.next(backlog.free_at()) is not none
}

test "a reading expires after thirty seconds, and nothing else does" {
  depth = nmea("SDDPT,4.2")
  var backlog = new_backlog()
  for line in [depth, nmea("GPWPL,1")] { backlog.hear([line]) }
  var later = copy backlog
  expect backlog.drain(start: 30s) == [depth, nmea("GPWPL,1")]
  expect later.drain(start: 30001ms) == [nmea("GPWPL,1")]
}

test "a sender doesn't lose its turns to its expired readings" {
  alarm = padded("RAALR", 40)
  var backlog = new_backlog()
  for target in 0..100 { backlog.hear([padded("RATTM,{target}", 50)]) }
  backlog.hear([alarm])
  for i in 0..100 { backlog.hear([padded("GPWPL,{i}", 50)], sender: 1) }
  expect backlog.drain(start: 31s).find(alarm) == 0
}

test "expired readings don't take an alarm's room" {
  alarm = padded("RAALR", 40)
  var backlog = new_backlog()
  backlog.hear([alarm])
  for target in 0..120 { backlog.hear([padded("RATTM,{target}", 512)]) }
  for i in 0..10 {
    backlog.hear([padded("GPWPL,{i}", 512)], sender: 1, time: 31s)
  }

  expect backlog.drain(start: 31s).has(alarm)
}

// Hears up to 120 sentences of these types from three senders. They fit in one priority.
fn Backlog.hear_drawn(edit self, seed: u64, kinds: [Str], time: Duration) {
  var rng = random.new(seed)
  for i in 0..rng.below(121) {
    line = padded("II{kinds[rng.below(kinds.size)]},{i}", 20 + rng.below(490))
    @hear([line], sender: rng.below(3), time: time)
  }
}

test "readings that have expired make no difference to what's sent" (early: u64, late: u64) {
  var without = new_backlog()
  for sender in 0..3 { without.hear([padded("IIALR", 40)], sender) }
  var cluttered = copy without
  cluttered.hear_drawn(early, ["TTM", "DPT"], 0s)

  without.hear_drawn(late, ["TTM", "DPT", "WPL", "DSC"], 31s)
  cluttered.hear_drawn(late, ["TTM", "DPT", "WPL", "DSC"], 31s)
  expect cluttered.drain(start: 31s) == without.drain(start: 31s)
}

test "a long sentence of low priority can't make readings expire" {
  var backlog = Backlog.new(Choice { ..new_backlog().chosen, rate: 5 })
  backlog.hear([padded("GPTXT,1,1,01", 512)])
  expect backlog.next(at(0s)) is not none and backlog.free_at() > at(80s)
  for sender in 1..3 { backlog.hear([nmea("SDDPT,{sender}")], sender) }
  expect backlog.drain() == [nmea("SDDPT,1"), nmea("SDDPT,2")]
}

test "a report may wait just as long as its port's limit" {
  limit = each(1s, 2s, 30s)
  lines: List<Text> = each(
    [nmea("SDDPT,4.2")],
    [nmea("GPWPL,1")],
    [nmea("RAALR,1")],
    [nmea("GPTXT,2,1,01,a"), nmea("GPTXT,2,2,01,b")],
  )
  var backlog = new_backlog(limit)
  backlog.hear(lines)
  var later = copy backlog
  expect backlog.drain(start: limit) == [lines.join("")]
  expect later.drain(start: limit + 1us).is_empty()
}

test "distress reports and the hub's reply outlast a limit" {
  reply = nmea("PMUXR,OK")
  lines: List<Text> = [
    call,
    nmea("CDDSE,1,1,A,3380400790,00,45894494"),
    nmea("INMOB,000FF,A"),
    nmea("AIVDM,1,1,,A,{ais_start(1, 972_000_001)},0"),
  ]
  var backlog = Backlog.new(choice_of([("other", 5)]), 1s)
  backlog.answer(report_of([reply]))
  backlog.hear([nmea("GPWPL,1")])
  for line in lines { backlog.hear([line]) }
  expect backlog.drain(start: 24h) == [reply] + lines
}

test "a new choice keeps the limit, and starts no wait again" {
  var backlog = new_backlog(2s)
  backlog.hear([nmea("GPWPL,1")])
  _ = backlog.choose(choice_of([("other", 3)]), at(1s))
  var later = copy backlog
  expect backlog.drain(start: 2s) == [nmea("GPWPL,1")]
  expect later.drain(start: 2s + 1us).is_empty()
}

test "a reading takes its stale one's place only if that's within the limit" {
  (time, is_in_time) = each((2s, true), (2s + 1us, false))
  var backlog = new_backlog(2s)
  backlog.hear([nmea("SDDPT,4.2")])
  backlog.hear([nmea("GPWPL,1")], time: 1s)
  backlog.hear([nmea("SDDPT,4.1")], time: time)
  in_place: List<Text> = [nmea("SDDPT,4.1"), nmea("GPWPL,1")]
  expect backlog.drain(start: 2500ms) == if is_in_time { in_place } else { in_place.reversed() }
}

// The line is fast enough for all the late reports, which often wouldn't fit beside the early ones.
test "reports that are past the limit make no difference to what's sent" (early: u64, late: u64) {
  var without = Backlog.new(Choice { ..choice_of([("other", 5)]), rate: 100_000 }, 2s)
  for sender in 0..3 { without.hear([call], sender) }
  var cluttered = copy without
  cluttered.hear_drawn(early, ["TTM", "DPT", "WPL", "ALR"], 0s)

  without.hear_drawn(late, ["TTM", "DPT", "WPL", "DSC"], 3s)
  cluttered.hear_drawn(late, ["TTM", "DPT", "WPL", "DSC"], 3s)
  expect cluttered.drain(start: 3s) == without.drain(start: 3s)
}

test "a new choice keeps what's still wanted, at its new priority" {
  var backlog = new_backlog()
  for line in [call, nmea("SDDPT,4.2"), nmea("GPWPL,1")] { backlog.hear([line]) }
  wants = Map.of_pairs<Text, Priority>([("WPL", 1), ("DSC", 2)])
  _ = backlog.choose(Choice { rate: 480, wants }, at(0s))
  expect backlog.drain() == [nmea("GPWPL,1"), call]
}

test "a listener that keeps repeating its choice still gets a long report" {
  long = satellites(20, "a")
  var backlog = new_backlog(), sent = List<Text>()
  backlog.hear(long)
  for i in 0..100 { backlog.hear([padded("GPWPL,{i}", 50)], sender: 1) }
  for _ in 0..20 {
    _ = backlog.choose(new_backlog().chosen, at(0s))
    sent.push(text_of(backlog.next(max(at(0s), backlog.free_at())) else break))
  }

  expect sent.has(long.join(""))
}

test "a choice doesn't change which of two senders' calls is next" {
  var backlog = new_backlog()
  for i, sender in [0, 1, 1, 1, 0, 0] { backlog.hear([padded("CDDSC,{i}", 50)], sender) }
  for _ in 0..2 {
    expect backlog.next(max(at(0s), backlog.free_at())) is not none
  }

  var steady = copy backlog
  _ = backlog.choose(new_backlog().chosen, at(0s))
  expect backlog.drain() == steady.drain()
}

test "choices about other types make no difference to whose turn it is" (
  seed: u64,
  choices: List<Priority?>,
) {
  var steady = new_backlog()
  steady.hear_drawn(seed, ["WPL", "ALR", "DSC"], 0s)
  var restless = copy steady
  for heading_priority in choices {
    if heading_priority is some(priority) {
      var wants: Map<Text, Priority> = copy steady.chosen.wants
      wants["HDT"] = priority
      _ = restless.choose(Choice { rate: 480, wants }, at(0s))
    }

    now = max(at(0s), steady.free_at())
    expect restless.next(now) == steady.next(now)
  }
}

test "reports stay in the hub while a listener is over a second behind" {
  var backlog = new_backlog()
  backlog.hear([nmea("SDDPT,4.2")])
  expect backlog.next(at(0s), unacknowledged: 481) is none
  expect backlog.free_at() == at(50ms)
  backlog.hear([nmea("SDDPT,3.9")])
  expect backlog.next(at(50ms), unacknowledged: 480)?.bytes() == nmea("SDDPT,3.9").bytes
}
