import ./samples { at, open_sender, padded, report_of, text_of }

// Adds a report of exactly `size` bytes, whose text begins with "$P" and its sender's number.
fn Level.hear(edit self, sender: Int, size: Int) {
  report = report_of([padded("P{sender}", size)])
  @add(Waiting { sender: open_sender(sender), report, since: at(0s), arrival: 0 })
}

// Sends up to `count` reports, and returns the bytes that each of three senders got through.
fn Level.send(edit self, count: Int) -> [Int; 3] {
  var sent = [0; 3]
  for _ in 0..count {
    text = text_of(@next()?.report else break)
    sent[Int(text[2] - '0')] += text.size
  }

  sent
}

test "a quiet sender doesn't wait behind a chatty one" {
  var level = Level.new()
  for _ in 0..100 { level.hear(0, 50) }
  level.hear(1, 50)
  expect level.send(2) == [50, 50, 0]
}

test "the line is shared by bytes and not by sentences" {
  var level = Level.new()
  for _ in 0..100 {
    level.hear(0, 400)
    level.hear(1, 40)
  }

  expect level.send(55) == [2000, 2000, 0]
}

test "a sender gains nothing by keeping just one report waiting" {
  var level = Level.new(), sent = [0; 3]
  for _ in 0..100 { level.hear(1, 40) }
  for _ in 0..55 {
    if not level.lanes.any(lane => lane.id == open_sender(0).lane_id()) { level.hear(0, 400) }
    for sender, size in level.send(1) { sent[sender] += size }
  }

  expect sent == [2000, 2000, 0]
}

test "when room runs out, the sender with the most waiting loses" {
  var level = Level.new()
  level.hear(1, 512)
  for _ in 0..300 { level.hear(0, 512) }
  level.hear(2, 512)
  expect level.send(1000) == [capacity - 1024, 512, 512]
}

type SentenceSize = Int where 10 <= it <= 512

test "while two senders both have more to say, neither gets a sentence ahead" (
  pairs: List<(SentenceSize, SentenceSize)>,
) {
  var level = Level.new(), lead = 0
  for (first, second) in pairs {
    level.hear(0, first)
    level.hear(1, second)
  }

  while level.lanes.size == 2 {
    sent = level.send(1)
    lead += sent[0] - sent[1]
    expect lead.abs() <= 512
  }
}
