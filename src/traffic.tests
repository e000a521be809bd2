// Mixed traffic among three devices, for the tests that hold the hub to model.tests.
import random
import ./model { GroupSetting, Limits, Line, Model, Part, Setting }
import ./samples { ais_start, nmea }

pub const device_count = 3

pub type Topic =
  | depth
  | true_wind
  | apparent_wind
  | waypoint
  | call
  | overboard
  | beacon
  | makers_own

pub type Series = satellites | ship | other_ship | beacon_text | route
pub type Taste = everything | ranked | reversed | narrow

pub type Action =
  | say(Topic)
  | say_again(Topic)  // This has the same fields every time, whoever says it.
  | say_void(Topic)   // This is a depth or a wind that the instrument couldn't measure.
  | say_part(Series)
  | finish(Series)
  | lose_part(Series)
  | damage_part(Series)
  | damage_start(Series)
  | make_noise
  | flood(Topic)
  | echo
  | echo_renamed
  | echo_reworded  // This writes a depth's offset, or a wind's speed, another way.
  | choose(Taste, rate: Int)
  | reconnect(port: Int)

pub data Step { device: Int, action: Action, pause: Duration }

// Most pauses are short, so that reports pile up. The others straddle the limits of 5 and 30 s.
const pauses = [0s, 0s, 0s, 0s, 0s, 0s, 0s, 0s, 0s, 30ms, 30ms, 400ms, 400ms, 2s, 5s, 6s, 31s]

// Each seed has its own number of senders and floods, so some runs are busy and some are quiet.
pub fn draw(seed: u64, count: Size, rates: [Int]) -> List<Step> {
  var rng = random.new(seed), floods_left = rng.below(4)
  senders = 2 + rng.below(2)
  List.filled_by(count, _ => {
    device = rng.below(senders)
    topic = pick(edit rng, Topic.all)
    series = pick(edit rng, Series.all)
    action: Action = match rng.below(33) {
      0..=9 => :say(topic)
      10..=11 => :say_again(topic)
      12..=16 => :say_part(series)
      17..=20 => :finish(series)
      21 => :lose_part(series)
      22 => pick(edit rng, [Action.damage_part(series), :damage_start(series)])
      23 => :echo
      24 => :echo_renamed
      25 => :echo_reworded
      26..=27 => :choose(pick(edit rng, Taste.all), pick(edit rng, rates))
      28 => :reconnect(device)  // This is the port that it began on.
      29 => :reconnect(rng.below(senders))
      30..=31 if floods_left > 0 => :flood(pick(edit rng, [Topic.waypoint, :call]))
      else => :make_noise
    }

    if action is :flood(_) { floods_left -= 1 }
    Step { device, action, pause: pick(edit rng, pauses) }
  })
}

// Two devices keep moving between two ports, while their reports wait for slow lines.
pub fn draw_reconnections(seed: u64, count: Size) -> List<Step> {
  var rng = random.new(seed)
  List.filled_by(count, _ => {
    action: Action = match rng.below(8) {
      0..=1 => :reconnect(rng.below(2))
      2 => :finish(:satellites)
      else => :say(pick(edit rng, [Topic.depth, :true_wind, :apparent_wind, :waypoint, :call]))
    }

    Step { device: rng.below(2), action, pause: pick(edit rng, [0s, 0s, 400ms]) }
  })
}

// Two devices often hang up and come back to one port, so that their connections overlap. The third
// listens, and changes its choice.
pub fn draw_scripts(seed: u64, count: Size) -> List<Step> {
  var rng = random.new(seed)
  List.filled_by(count, _ => {
    pause = pick(edit rng, [0s, 0s, 0s, 400ms])
    device = 1 + rng.below(2)
    match rng.below(16) {
      0 => Step { device: 0, action: :choose(pick(edit rng, Taste.all), 24), pause }
      1..=5 => Step { device, action: :reconnect(2), pause }
      6 => Step { device, action: :finish(:satellites), pause }
      else => Step { device, action: :say(pick(edit rng, Topic.all)), pause }
    }
  })
}

// Port 1 is no source of the wind. The times are odd, so that they're never a whole number of
// rounds.
pub const groups: List<GroupSetting> = [
  GroupSetting { types: ["DPT", "GSV"], prefer: [1, 0, 2], timeout: 5, recovery: 3 },
  GroupSetting { types: ["MWV"], prefer: [2, 0], timeout: 3, recovery: 0 },
]

// This is mixed traffic in which half the steps are key reports, and the pauses meet the groups'
// times.
pub fn draw_switches(seed: u64, count: Size, rates: [Int]) -> List<Step> {
  var rng = random.new(seed +% 1), steps = draw(seed, count, rates)
  for edit step in steps {
    step.pause = pick(edit rng, [0s, 0s, 0s, 0s, 1us, 1s, 1s, 2s])
    if rng.below(2) == 0 { continue }
    topic = pick(edit rng, [Topic.depth, :depth, :true_wind])
    step.device = rng.below(device_count)
    step.action = if rng.below(4) == 0 { :say_void(topic) } else { :say(topic) }
  }

  steps
}

// Most ports get a limit, and they often differ.
pub fn draw_limits(seed: u64) -> Limits {
  var rng = random.new(seed +% 2), limits = Map<Int, Duration>()
  for port in 0..device_count {
    if rng.below(4) > 0 { limits[port] = pick(edit rng, [1s, 2s, 2s, 5s, 30s]) }
  }

  limits
}

fn pick<T: Copy>(edit rng: random.Rng, items: [T]) -> T { items[rng.below(items.size)] }

fn wants_of(taste: Taste) -> List<(Text, Int)> {
  match taste {
    :everything => [("other", 5)]
    :ranked => [("DSC", 1), ("DPT", 2), ("MWV", 2), ("VDM", 3), ("other", 9)]
    :reversed => [("WPL", 1), ("RTE", 1), ("GSV", 4), ("PGRME", 4), ("DPT", 8), ("DSC", 9)]
    :narrow => [("DPT", 1), ("GSV", 1), ("DSC", 2)]
  }
}

// Returns what a port chooses for its devices. Each device begins on the port with its number.
pub fn port_setting(port: Int, rates: [Int]) -> Setting {
  Setting { rate: rates[port], wants: wants_of(Taste.all[port]) }
}

fn distress(talker: Str, kind: Str, fields: Str, part: Part? = none) -> Line {
  Line { talker, kind, fields, part, is_distress: true }
}

fn line_about(topic: Topic, value: Int) -> Line {
  match topic {
    :depth => Line { talker: "SD", kind: "DPT", fields: "{value},0.5", subject: "" }
    :true_wind => Line { talker: "WI", kind: "MWV", fields: "{value},T,8,N,A", subject: "T" }
    :apparent_wind => Line { talker: "WI", kind: "MWV", fields: "{value},R,8,N,A", subject: "R" }
    :waypoint => Line { talker: "GP", kind: "WPL", fields: "4917.16,N,12310.64,W,{value}" }
    :call => distress("CD", "DSC", "12,3380400790,12,06,00,{value}")
    :overboard => distress("IN", "MOB", "000FF,A,{value}")
    :beacon => distress("AI", "VDM", "1,1,,A,{ais_start(1, 972_000_001)}{value},0")
    :makers_own => Line { talker: "", kind: "PGRME", fields: "{value},M" }
  }
}

// A maker's own sentence has no talker to change.
fn renamed(line: Line, talker: Str) -> Line {
  if line.talker.is_empty() { line } else { Line { ..line, talker } }
}

fn reworded(line: Line) -> Line {
  Line { ..line, wording: line.fields.replace(",0.5", ",+.50").replace(",8,N", ",08.0,N") }
}

fn total_of(series: Series) -> Int {
  if series is :satellites | :route { 3 } else { 2 }
}

fn part_of(series: Series, number: Int, value: Int) -> Line {
  total = total_of(series)
  part = Part { id: series.name, number, total }
  start = "{total},{number}"
  match series {
    :satellites => {
      count: Text? = match value % 11 {
        0 => "07"
        1 | 5 => none
        else => "08"
      }

      fields = "{start},{count else ""},{value},40,083,46"
      Line { talker: "GP", kind: "GSV", fields, part: Part { ..part, count }, subject: "" }
    }
    :ship => Line { talker: "AI", kind: "VDM", fields: "{start},1,A,55P5TL0{value},0", part }
    :other_ship => Line { talker: "AI", kind: "VDM", fields: "{start},1,B,55P5TL0{value},0", part }
    :beacon_text => {
      payload = if number == 1 { ais_start(14, 970_000_001) } else { "" }
      distress("AI", "VDM", "{start},2,A,{payload}{value},0", part)
    }
    // A route has about 120 bytes, which the tests' middling line carries in two seconds.
    :route => {
      fields = "{start},c,0,{value.zero_pad(16 + value % 7)}"
      Line { talker: "GP", kind: "RTE", fields, part }
    }
  }
}

// `serial` makes each sentence differ from the others. `parts_said` counts by device and series.
pub type Traffic { rates: List<Int>, serial: Int = 0, parts_said: Map<(Int, Series), Int> = Map() }

pub fn Traffic.new(rates: [Int]) -> Traffic { Traffic { rates } }

// Tells the model of a step, and returns the bytes that its device writes.
pub fn Traffic.play(edit self, step: Step, edit model: Model, now: MonotonicTime) -> Text {
  device = step.device
  var lines = List<Line>()
  match step.action {
    :say(topic) => lines.push(line_about(topic, @next_serial()))
    :say_again(topic) => lines.push(renamed(line_about(topic, 0), "U{device}"))
    :say_void(topic) => {
      fields = if topic is :depth { ",{@next_serial()}" } else { "{@next_serial()},T,8,N,V" }
      lines.push(Line { ..line_about(topic, 0), fields, is_void: true })
    }
    :say_part(series) => lines.push(@next_part(device, series))
    :finish(series) => while lines.last()?.part?.number != total_of(series) {
      lines.push(@next_part(device, series))
    }
    :lose_part(series) => _ = @next_part(device, series)
    :damage_part(series) => {
      model.hear_damage(device)
      return @next_part(device, series).text().replace_first(",", ".")
    }
    :damage_start(series) => {
      model.hear_damage(device)
      return @next_part(device, series).text().replace("$", "%")
    }
    :make_noise => return "\\s:bridge,c:1700000000*4A\\"
    // Two floods overfill a priority. Their sizes differ, to avoid ties.
    :flood(topic) => for _ in 0..70 {
      fields = @next_serial().zero_pad(500 - 3 * device)
      lines.push(Line { ..line_about(topic, 0), fields })
    }
    :echo => lines = model.last_sent(device)
    :echo_renamed => lines = model.last_sent(device).map(line => renamed(line, "U{device}"))
    :echo_reworded => lines = model.last_sent(device).map(reworded)
    :choose(taste, rate) => {
      wants = wants_of(taste)
      model.choose(device, Setting { rate, wants }, now)
      return nmea("PMUXS,{rate},{wants.map(((kind, priority)) => "{kind}:{priority}").join(",")}")
    }
    :reconnect(port) => model.reconnect(device, port, port_setting(port, @rates), now)
  }

  for line in lines { model.hear(device, line, now) }
  lines.map(line => line.text()).join("")
}

fn Traffic.next_serial(edit self) -> Int {
  @serial += 1
  @serial
}

fn Traffic.next_part(edit self, device: Int, series: Series) -> Line {
  said = @parts_said.get((device, series)) else 0
  @parts_said[(device, series)] = said + 1
  part_of(series, said % total_of(series) + 1, @next_serial())
}
