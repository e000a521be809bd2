// These tests drive Sessions and the real hub without sockets, so that they can pick exact times.
import random
import ./choice { Choice, Priority }
import ./group { Group, Rule, Source }
import ./hub { Membership }
import ./model { GroupSetting, Limits, Model, Setting }
import ./samples { at, nmea, padded, text_of }
import ./sender { PortId }
import ./traffic { Step, Traffic, device_count, port_setting }

const rates = [24, 480, 60]

// A device, with the session that the hub has for it.
pub type Plugged { member: Membership, session: Session }

pub fn plug_in(port: Int, setting: Setting, limit: Duration? = none) -> Plugged {
  wants = Map.of(setting.wants, ((kind, priority)) => (kind, Priority(priority)))
  member = Hub.join(Hub.new_id(PortId(port)), "a port", Choice { rate: setting.rate, wants }, limit)
  session = Session { id: member.id, name: "a port" }
  Plugged { member, session }
}

// Dropping a Membership goes by the clock, and these tests have times of their own.
fn Plugged.hang_up(self, now: MonotonicTime) { Hub.leave(@member.id, now) }

pub fn Plugged.say(edit self, input: [u8], now: MonotonicTime) {
  var read_to = 0
  while sentence.first_piece(input[read_to..]) is some((piece, size)) {
    @session.receive(piece, now)
    read_to += size
  }
}

// Returns all that the device is sent, if nothing more is said.
pub fn Plugged.drain(edit self, start: MonotonicTime) -> List<Text> {
  var sent = List<Text>()
  while @session.take_output(max(start, Hub.free_at(@member.id)), 0) is some(whole) {
    sent.push(text_of(whole))
  }

  sent
}

// Checks all that the device is sent between two times, and that none of it could go sooner.
fn Session.check_output(
  edit self,
  device: Int,
  edit model: Model,
  from: MonotonicTime,
  to: MonotonicTime,
) {
  while not model.is_undecided {
    now = max(from, model.free_at(device))
    if now > from { expect @take_output(min(now - 1us, to), 0) is none }
    if now > to { return }
    received = @take_output(now, 0).map(whole => text_of(whole)) else ""
    size = model.check_sent(device, received, now) else return
    expect size == received.size
  }
}

// Returns the model, which says whether it could follow the run to its end.
fn check_run(steps: [Step], groups: [GroupSetting] = [], limits: Limits = Map()) -> Model {
  settings = List.filled_by(device_count, device => port_setting(device, rates))
  var model = Model.new(settings, groups, limits), chatter = Traffic.new(rates), now = at(0s)
  var devices =
    List.filled_by(device_count, port => plug_in(port, settings[port], limits.get(port)))
  for step in steps {
    if step.action is :reconnect(port) {
      devices[step.device].hang_up(now)
      devices[step.device] = plug_in(port, settings[port], limits.get(port))
    }

    devices[step.device].say(chatter.play(step, edit model, now), now)
    for i, edit device in devices {
      device.session.check_output(i, edit model, now, now + step.pause)
    }

    now += step.pause
  }

  for i, edit device in devices { device.session.check_output(i, edit model, now, now + 24h) }
  model
}

test "mixed traffic reaches slow listeners just as the rules say" (seed: u64) with Hub = hub.new() {
  _ = check_run(traffic.draw(seed, 80, rates))
}

test "readings are dropped just as the rules say while devices come and go" (seed: u64)
    with Hub = hub.new() {
  expect not check_run(traffic.draw_reconnections(seed, 80)).is_undecided
}

test "what a port's ended connections left goes out just as the rules say" (seed: u64)
    with Hub = hub.new() {
  for limits in [Map(), traffic.draw_limits(seed)] {
    expect not check_run(traffic.draw_scripts(seed, 80), limits: limits).is_undecided
  }
}

test "the model follows most runs of mixed traffic to their end" with Hub = hub.new() {
  var followed = 0
  for seed in 0..200 {
    if not check_run(traffic.draw(u64(seed), 80, rates)).is_undecided { followed += 1 }
  }

  expect followed >= 180
}

fn group_from(setting: GroupSetting) -> Group {
  rule = Rule {
    types: setting.types.map(kind => group.GroupType(kind)),
    prefer: setting.prefer.map(port => Source { port: PortId(port), name: "{port}" }),
    timeout: 1s * setting.timeout,
    recovery: 1s * setting.recovery,
  }

  Group.new(rule, at(0s))
}

fn check_switches(seed: u64, limits: Limits = Map()) -> Model {
  with Hub = hub.new(traffic.groups.map(group_from)) {
    check_run(traffic.draw_switches(seed, 120, rates), traffic.groups, limits)
  }
}

test "groups switch and forward just as the rules say" (seed: u64) { _ = check_switches(seed) }

test "the model follows most runs with groups to their end, through many switches" {
  runs = List.filled_by(100, seed => check_switches(u64(seed)))
  expect runs.count(run => not run.is_undecided and run.switches >= 5) >= 90
}

test "each listener loses just what has waited past its own port's limit" (seed: u64)
    with Hub = hub.new() {
  limits = traffic.draw_limits(seed)
  _ = check_run(traffic.draw(seed, 80, rates), limits: limits)
  _ = check_run(traffic.draw_reconnections(seed, 80), limits: limits)
  _ = check_switches(seed, limits)
}

test "the model follows most runs with limits to their end" with Hub = hub.new() {
  var followed = 0
  for seed in 0..100 {
    run = check_run(traffic.draw(u64(seed), 80, rates), limits: traffic.draw_limits(u64(seed)))
    if not run.is_undecided { followed += 1 }
  }

  expect followed >= 90
}

fn deaf() -> Setting { Setting { rate: 480, wants: [] } }

// Says something by a new connection to port 0, and hangs up.
fn say_and_go(words: Str, now: MonotonicTime) {
  var script = plug_in(0, deaf())
  script.say(words, now)
  script.hang_up(now)
}

// The script says more after each report that goes out, so both senders always have some
// waiting.
test "connecting again and again earns one share of a line, and no more or less" (seed: u64)
    with Hub = hub.new() {
  var rng = random.new(seed), lead = 0
  var display = plug_in(2, Setting { rate: 4800, wants: [("other", 5)] })
  var steady = plug_in(1, deaf())
  steady.say(padded("PSTEADY", 20 + rng.below(80)).repeat(400), at(0s))
  kinds = ["GGA", "DPT", "WPL", "DSC"].filter(kind => kind == "GGA" or rng.below(3) == 0)
  size = 20 + rng.below(200)
  for _ in 0..100 {
    now = max(at(0s), Hub.free_at(display.session.id))
    lines = kinds.map(kind => padded("II{kind}", size))
    for chunk in lines.chunks(1 + rng.below(2)) { say_and_go(chunk.join(""), now) }
    sent = text_of(display.session.take_output(now, 0) else panic("both have more to say"))
    lead += if sent.contains("PSTEADY") { -sent.size } else { sent.size }
    expect lead.abs() <= 220
  }
}

test "connecting again and again takes no room from a sender with less than half" (seed: u64)
    with Hub = hub.new() {
  var rng = random.new(seed)
  var display = plug_in(2, Setting { rate: 480, wants: [("other", 5)] })
  var steady = plug_in(1, deaf())
  line = padded("PSTEADY", 500)
  count = 1 + rng.below(60)
  steady.say(line.repeat(count), at(0s))
  for _ in 0..200 {
    say_and_go(padded(["GPWPL", "CDDSC"][rng.below(2)], 300 + rng.below(200)), at(0s))
  }

  expect display.drain(at(0s)).count(sent => sent == line) == count
}

// Each connection says its number as a depth and then ends, but the hub may hear of those events in
// any order.
test "however connections overlap, the last one's reading is the one that's left" (seed: u64)
    with Hub = hub.new() {
  var rng = random.new(seed)
  var display = plug_in(2, Setting { rate: 480, wants: [("other", 5)] })
  var scripts = List.filled_by(2 + rng.below(8), _ => plug_in(0, deaf()))
  var events = List.filled_by(scripts.size * 2, i => i / 2), have_spoken = Set<Int>()
  rng.shuffle(edit events)
  for i in events {
    if have_spoken.add(i) {
      scripts[i].say(nmea("SDDPT,{i},0"), at(0s))
    } else {
      scripts[i].hang_up(at(0s))
    }
  }

  expect display.drain(at(0s)) == [nmea("SDDPT,{scripts.size - 1},0")]
}
