// A slow, plain model of the rules in README.md and NOTES.md, which says what each listener may be
// sent next. It shares no code with the hub and parses nothing: each Line comes with what it means.
import ./samples { at, nmea }

// A part's series is its address and its `id`. `count` is the satellites in view, if it gives them.
pub data Part { id: Text, number: Int, total: Int, count: Text? = none }

// `subject` is what the line is a reading of, among those with its address. If it `is_void`, its
// instrument isn't working. A `wording` is another way to write the same `fields`.
pub data Line {
  talker: Text,
  kind: Text,
  fields: Text,
  part: Part? = none,
  subject: Text? = none,
  is_distress: Bool = false,
  is_void: Bool = false,
  wording: Text? = none,
}

pub fn Line.text(self) -> Text { nmea("{@talker}{@kind},{@wording else @fields}") }

fn Line.series(self) -> Text? { "{@talker}{@kind} {(try @part).id}" }

pub data Setting { rate: Int, wants: List<(Text, Int)> }

fn Setting.priority(self, kind: Str) -> Int? {
  (_, priority) = try (@wants.first_where(want => want.0 == kind)
    else @wants.first_where(want => want.0 == "other"))
  priority
}

fn Setting.is_too_long(self, lines: [Line]) -> Bool {
  priority = @priority(lines[0].kind) else return false
  is_long = lines.size > 1 and lines.sum(line => line.text().size) > 2 * @rate
  is_long and @wants.any(want => want.1 < priority)
}

// Returns the priority at which a report waits, or none if it's unwanted or too long.
fn Setting.admit(self, lines: [Line]) -> Int? {
  if @is_too_long(lines) { none } else { @priority(lines[0].kind) }
}

data Entry {
  sender: Int,
  port: Int,
  serial: Int,  // This counts the reports that the hub has heard. A reading has its stale one's.
  lines: List<Line>,
  text: Text,
  subject: Text?,
  since: MonotonicTime,
  priority: Int = 0,
  has_ended: Bool = false,
}

fn Entry.is_distress(self) -> Bool { @lines[0].is_distress }

// An open connection has a share of the line and the room, and so do all of a port's ended ones.
type Share = open(Int) | ended_on(Int)

fn Entry.share(self) -> Share {
  if @has_ended { :ended_on(@port) } else { :open(@sender) }
}

fn Entry.is_rival_of(self, other: Entry) -> Bool {
  @subject is not none and @subject == other.subject and @share() == other.share()
}

type Device {
  connection: Int,  // A connection that was opened later has a higher number.
  port: Int,
  setting: Setting,
  limit: Duration?,
  parts: List<(Line, MonotonicTime)> = [],  // All the parts that it has said since any damage.
  waiting: List<Entry> = [],
  is_owed_reply: Bool = false,
  sent: List<(List<Line>, MonotonicTime)> = [],  // Each report, and until when it can be echoed.
  free_at: MonotonicTime = MonotonicTime.distant_past(),
}

fn Device.drop_expired(edit self, now: MonotonicTime) {
  if @limit is some(limit) {
    @waiting.retain(entry => entry.is_distress() or now - entry.since <= limit)
  } else {
    @waiting.retain(entry => entry.subject is none or now - entry.since <= 30s)
  }
}

// How long a report may wait, on the ports that have a limit.
pub type Limits = Map<Int, Duration>

// A port's name is its number, and the times are in seconds.
pub data GroupSetting { types: List<Text>, prefer: List<Int>, timeout: Int, recovery: Int }

data KeyReport { port: Int, time: MonotonicTime, is_good: Bool }

type Group { setting: GroupSetting, active: Int, history: List<KeyReport> }

// Returns how long the port has been healthy without a break, or none if it isn't healthy.
fn Group.time_healthy(self, port: Int, now: MonotonicTime) -> Duration? {
  var since: MonotonicTime? = none
  for _, key in reverse @history {
    if key.port != port { continue }
    if not key.is_good or (since else now) - key.time > 1s * @setting.timeout { break }
    since = key.time
  }

  now - (try since)
}

fn Group.count(edit self, key: KeyReport) {
  @history.push(key)
  healthy = @setting.prefer.filter(port => @time_healthy(port, key.time) is not none)
  if not healthy.has(@active) {
    @active = healthy.first() else @active
  } else if healthy.first_where(port => port == key.port or port == @active) == key.port {
    if @time_healthy(key.port, key.time) is some(time) and time >= 1s * @setting.recovery {
      @active = key.port
    }
  }
}

// The rules don't say who loses when two senders have the most waiting. Where that matters, or it
// can't tell whose report was sent, the model `is_undecided`, and can say no more about the run.
pub type Model {
  devices: List<Device>,
  groups: List<Group>,
  limits: Limits,
  connections: Int,
  pub readonly switches: Int = 0,
  heard: Int = 0,
  pub readonly is_undecided: Bool = false,
}

pub fn Model.new(
  settings: [Setting],
  group_settings: [GroupSetting],
  limits: Limits = Map(),
) -> Model {
  devices = List.filled_by(settings.size, i => Device {
    connection: i,
    port: i,
    setting: settings[i],
    limit: limits.get(i),
  })

  groups = group_settings.map(setting => {
    start_up = KeyReport { port: setting.prefer[0], time: at(0s), is_good: true }
    Group { setting, active: start_up.port, history: [start_up] }
  })

  Model { devices, groups, limits, connections: settings.size }
}

pub fn Model.reconnect(edit self, device: Int, port: Int, setting: Setting, now: MonotonicTime) {
  ended = @devices[device].connection
  for edit listener in @devices {
    listener.drop_expired(now)
    for edit entry in listener.waiting {
      if entry.sender == ended { entry.has_ended = true }
    }

    readings = listener.waiting.filter(entry => entry.subject is not none)
    listener.waiting = listener.waiting.filter_map(entry => {
      rivals = readings.filter(other => other.is_rival_of(entry))
      if rivals.any(other => other.sender > entry.sender) { return none }
      Entry { ..entry, serial: rivals.map(other => other.serial).min() else entry.serial }
    })
  }

  @devices[device] = Device { connection: @connections, port, setting, limit: @limits.get(port) }
  @connections += 1
}

pub fn Model.free_at(self, device: Int) -> MonotonicTime { @devices[device].free_at }

pub fn Model.last_sent(self, device: Int) -> List<Line> { @devices[device].sent.last()?.0 else [] }

pub fn Model.hear_damage(edit self, device: Int) { @devices[device].parts.clear() }

pub fn Model.hear(edit self, device: Int, line: Line, now: MonotonicTime) {
  // No two drawn reports share a part, so any line that was just sent is an echo.
  if @devices[device].was_just_sent(line, now) { return }
  lines = @devices[device].assemble(line, now) else return
  port = @devices[device].port
  for index in 0..@groups.size {
    setting = copy @groups[index].setting
    previous = @groups[index].active
    if line.kind == setting.types[0] and setting.prefer.has(port) {
      @groups[index].count(KeyReport { port, time: now, is_good: not line.is_void })
    }

    active = @groups[index].active
    if active != previous { @switch(setting.types, active, now) }
    if setting.types.has(line.kind) and port != active { return }
  }

  @pass_on(@devices[device].connection, port, lines, now)
}

fn Model.switch(edit self, types: [Text], port: Int, now: MonotonicTime) {
  @switches += 1
  for edit listener in @devices {
    listener.waiting.retain(each => not types.has(each.lines[0].kind))
  }

  notice = Line { talker: "MX", kind: "TXT", fields: "01,01,01,{types[0]} from {port}" }
  @pass_on(sender: -1, port: -1, lines: [notice], now: now)
}

fn Model.pass_on(edit self, sender: Int, port: Int, lines: [Line], now: MonotonicTime) {
  line = lines[0]
  text = lines.map(each => each.text()).join("")
  subject = line.subject.map(detail => "{line.talker}{line.kind} {detail}")
  @heard += 1
  for edit listener in @devices {
    listener.drop_expired(now)
    var serial = @heard
    if subject is not none and not listener.setting.is_too_long(lines) {
      for index, each in reverse copy listener.waiting {
        if each.subject != subject or each.port != port or each.sender > sender { continue }
        if each.has_ended or each.sender == sender { serial = min(serial, each.serial) }
        if each.has_ended { _ = listener.waiting.remove(index) }
      }
    }

    if listener.connection == sender { continue }
    priority = listener.setting.admit(lines) else continue
    since = max(now, listener.free_at)
    entry = Entry { sender, port, serial, lines, text, subject, since, priority }
    stale = listener.waiting.find_where(each => each.sender == sender and each.subject == subject)
    if subject is not none and stale is some(index) {
      listener.waiting[index] = entry
    } else {
      listener.waiting.push(entry)
    }

    if not listener.make_room(priority, margin: 0) { @is_undecided = true }
  }
}

fn Device.was_just_sent(self, line: Line, now: MonotonicTime) -> Bool {
  @sent.any(((lines, until)) => {
    now <= until and lines.any(each => each.kind == line.kind and each.fields == line.fields)
  })
}

// A report is whole if the latest parts of its series are 1 to n, at most five seconds apart, and
// give no more than one count.
fn Device.assemble(edit self, line: Line, now: MonotonicTime) -> List<Line>? {
  part = line.part else return [line]
  @parts.push((line, now))
  series = @parts.filter(((each, _)) => each.series() == line.series())
  latest = series.last_items(part.total)
  for i, (each, time) in latest {
    if each.part?.number != i + 1 or (i > 0 and time - latest[i - 1].1 > 5s) { return none }
  }

  if Set.of(latest.filter_map(((each, _)) => each.part?.count)).size > 1 { return none }
  if latest.size == part.total { latest.map(((each, _)) => each) } else { none }
}

// Returns false if it's unclear who has to lose, as when two senders are within `margin` bytes.
fn Device.make_room(edit self, priority: Int, margin: Int) -> Bool {
  loop {
    var sizes = Map<Share, Int>()
    for entry in @waiting {
      if entry.priority == priority { sizes.get_or_insert(entry.share(), 0) += entry.text.size }
    }

    if sizes.values().sum() <= 65_536 { return true }
    most = sizes.values().max() else 0
    [loser] = sizes.keys().filter(share => sizes[share] >= most - margin) else return false
    queue = @queue_of(loser, priority)
    _ = @waiting.remove(queue.first_where(i => not @waiting[i].is_distress()) else queue[0])
  }
}

pub fn Model.choose(edit self, device: Int, setting: Setting, now: MonotonicTime) {
  edit listener = @devices[device]
  listener.setting = setting
  listener.is_owed_reply = true
  listener.drop_expired(now)
  listener.waiting = listener.waiting
    .sorted_by(entry => entry.priority)
    .filter_map(entry => { Entry { ..entry, priority: try setting.admit(entry.lines) } })

  // The hub moves reports one at a time, so which sender has the most can change as it goes.
  for priority in 1..=9 {
    if not listener.make_room(priority, margin: 16_384) { @is_undecided = true }
  }
}

// Checks what the device was sent when its line was free. That's the start of `received`, whose
// size is returned. Returns none if nothing was due.
pub fn Model.check_sent(edit self, device: Int, received: Str, now: MonotonicTime) -> Size? {
  edit listener = @devices[device]
  var text = nmea("PMUXR,OK"), lines = List<Line>()
  if not replace(edit listener.is_owed_reply, false) {
    listener.drop_expired(now)
    due = listener.due()
    if due.is_empty() {
      expect received == ""
      return none
    }

    // Any of these may go, since level.tests checks how senders take turns.
    matching = due.filter(i => received.starts_with(listener.waiting[i].text))
    if matching.size > 1 { @is_undecided = true }  // Two senders said the same thing.
    index = matching.first() else due[0]
    Entry { text: chosen, lines: its_lines, .. } = listener.waiting.remove(index)
    text = chosen
    lines = its_lines
  }

  expect received.first_bytes(text.size) == text
  time_on_line = (text.size * 1_000_000).ceil_div(listener.setting.rate) * 1us
  listener.free_at = max(listener.free_at, now - 20ms) + time_on_line
  if not lines.is_empty() {
    listener.sent.push((lines, now + max(listener.free_at - now, 0s) * 2 + 5s))
  }

  text.size
}

// Returns where a sender's reports at one priority are, in the order in which they're due.
fn Device.queue_of(self, share: Share, priority: Int) -> List<Int> {
  var distress = List<Int>(), others = List<Int>()
  for index, entry in @waiting {
    if entry.share() != share or entry.priority != priority { continue }
    if entry.is_distress() { distress.push(index) } else { others.push(index) }
  }

  if share is :ended_on(_) { others.sort_by(i => @waiting[i].serial) }
  distress.sorted_by(i => @waiting[i].serial) + others
}

// Returns where each sender's first report is, at the highest priority that has any.
fn Device.due(self) -> List<Int> {
  highest = @waiting.map(entry => entry.priority).min() else return []
  shares = Set.of(@waiting.filter(entry => entry.priority == highest).map(entry => entry.share()))
  shares.keys().map(share => @queue_of(share, highest)[0])
}
