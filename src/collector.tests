import random
import ./hub { Hub }
import ./model { Setting }
import ./samples { at, parsed, report_of, satellites, text_of }
import ./talk { plug_in }

// The device was just sent one list. Its own has the same series, and differs in every part.
const just_sent = satellites(2, "theirs")
const its_own = satellites(2, "ours")

// Returns the reports that aren't echoes. An empty line stands for a damaged sentence.
fn own_reports(lines: [Text]) -> List<Text> {
  var echoes = Echoes.new(), collector = Collector.new(), reports = List<Text>()
  echoes.remember(report_of(just_sent), at(0s), at(0s))
  for line in lines {
    if line.is_empty() {
      collector.note_damage()
    } else if collector.add(parsed(line), echoes, at(0s)) is some(whole) {
      if not echoes.is_echo(whole, at(0s)) { reports.push(text_of(whole)) }
    }
  }

  reports
}

test "a new part is the device's own, even in the middle of an echo" {
  expect own_reports([just_sent[0], its_own[0], just_sent[1], its_own[1]]) == [its_own.join("")]
}

test "a shared part is the device's own if nothing overlaps its report" {
  lines: List<Text> = each([its_own[0], just_sent[1]], [just_sent[0], its_own[1]])
  expect own_reports(lines) == [lines.join("")]
}

test "a shared part isn't the device's own if an echo overlaps its report" {
  expect own_reports([its_own[0], just_sent[0], just_sent[1], just_sent[1]]).is_empty()
  expect own_reports([just_sent[0], just_sent[0], just_sent[1], its_own[1]]).is_empty()
}

test "damage drops the parts on both sides, but an echo that it cuts short is still under way" {
  expect own_reports([each(its_own[0], just_sent[0]), "", its_own[1]]).is_empty()
  expect own_reports([just_sent[0], "", its_own[0], just_sent[1]]).is_empty()
  expect own_reports([its_own[0], "", its_own[0], just_sent[1]]) == [its_own[0] + just_sent[1]]
}

// The rest go through real sessions, and so through the hub.

// A repeater either mixes an echo in with its own list, or skips any of the echo's sentences.
test "only a repeater's own reports get out, whatever it does with its echoes" (seed: u64)
    with Hub = hub.new() {
  setting = Setting { rate: 100_000, wants: [("other", 5)] }
  var gps = plug_in(0, setting), plotter = plug_in(1, setting), rng = random.new(seed)
  total = 2 + rng.below(3)
  for second in 0..20 {
    now = at(1s * second)
    var echo = satellites(total, "theirs {second}"), own = satellites(total, "ours {second}")
    gps.say(echo.join(""), now)
    expect plotter.drain(now) == [echo.join("")]

    expected = own.join("")
    if rng.below(2) == 0 {
      plotter.say(echo.filter(_ => rng.below(2) == 0).join(""), now)
      echo.clear()
    }

    while not own.is_empty() or not echo.is_empty() {
      edit lines = if rng.below(own.size + echo.size) < own.size { own } else { echo }
      plotter.say(lines.remove(0), now)
    }

    expect gps.drain(now) == [expected]
  }
}

// Mixes two devices' sentences, keeping the order of each. The Bool is true of the first's.
fn mixed(first: [Text], second: [Text], edit rng: random.Rng) -> List<(Bool, Text)> {
  var sides = List.filled_by(first.size + second.size, i => i < first.size)
  rng.shuffle(edit sides)
  List.filled_by(sides.size, i => {
    index = sides[..i].count(side => side == sides[i])
    (sides[i], if sides[i] { first[index] } else { second[index] })
  })
}

// In each round the plotter is sent three lists, and echoes up to two of them as it says its own.
// Any part of its own may equal a part of any of those.
test "a repeater's own report goes out whole or not at all, whatever parts it shares" (seed: u64)
    with Hub = hub.new() {
  setting = Setting { rate: 100_000, wants: [("other", 5)] }
  var gps = plug_in(0, setting), plotter = plug_in(1, setting), rng = random.new(seed)
  total = 2 + rng.below(3)
  for second in 0..40 {
    now = at(1s * second)
    theirs = List.filled_by(3, i => satellites(total, "theirs {second} {i}"))
    for list in theirs {
      gps.say(list.join(""), now)
      expect plotter.drain(now) == [list.join("")]
    }

    var own = satellites(total, "ours {second}")
    shared_parts = range_of(total).filter(_ => rng.below(3) == 0)
    for i in shared_parts { own[i] = theirs[rng.below(3)][i] }
    said = mixed(own, theirs[..rng.below(3)].flat_map(list => list), edit rng)
    plotter.say(said.map(each => each.1).join(""), now)

    // Only its place shows that a shared part is the plotter's. So there may be no echo between it
    // and the part before, or before the first part that's new.
    own_at = range_of(said.size).filter(i => said[i].0)
    first_new = range_of(total).first_where(i => not shared_parts.has(i)) else total
    can_tell = first_new < total and range_of(total)[1..].all(i => {
      is_between_echoes = said[..own_at[i]].count(each => not each.0) % total == 0
      is_undisturbed = own_at[i] == own_at[i - 1] + 1 and is_between_echoes
      is_undisturbed or (i > first_new and not shared_parts.has(i))
    })

    sent = gps.drain(now)
    if can_tell or not sent.is_empty() { expect sent == [own.join("")] }
  }
}

fn range_of(size: Size) -> List<Int> { List.filled_by(size, i => i) }
