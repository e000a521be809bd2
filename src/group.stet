// A group of types that displays take from one port at a time, and the choice of that port. It's
// made by how healthy the ports are, which the reports of the group's first type, its key, show.
import ./device { PortId }
import ./readings
import ./report { Report }
import ./sentence { Sentence }

pub type GroupType = Text where readings.is_always_reading(it)

pub fn is_key(kind: [u8]) -> Bool {
  kind is "RMC" | "GGA" | "MWV" | "DPT" | "HDG" | "HDM" | "HDT" | "DBT"
}

// Returns whether a key report shows that its instrument is working.
fn is_good(key: Sentence) -> Bool {
  match key.kind() {
    "RMC" => key.field(2) == "A"
    "GGA" => key.field(6).parse_digits(10) is some(1..=5)
    "MWV" => key.field(5) == "A"
    "DPT" | "HDG" | "HDM" | "HDT" => not key.field(1).is_empty()
    "DBT" => not key.field(1).is_empty() or not key.field(3).is_empty()
    else => false
  }
}

// A source's name goes into a sentence, so it has to be short and plain.
pub type SourceName = Text where 1 <= it.size <= 20 and it.bytes.all(is_plain)

fn is_plain(byte: u8) -> Bool { byte is 'A'..='Z' | 'a'..='z' | '0'..='9' | ' ' | '-' }

// All of a port's connections count as one source.
pub data Source { port: PortId, name: SourceName }

// What the owner asked for. `prefer` has the best source first.
pub data Rule {
  types: List<GroupType>,
  prefer: List<Source>,
  timeout: Duration,
  recovery: Duration,
} where not types.is_empty() and not prefer.is_empty()

pub fn Rule.key(self) -> Str { @types[0] }

pub fn Rule.has(self, kind: [u8]) -> Bool { @types.any(each => each.bytes == kind) }

// Returns the port's place in `prefer`, or none if it isn't listed.
pub fn Rule.rank_of(self, port: PortId) -> Size? { @prefer.find_where(each => each.port == port) }

// When the first and the latest came, of good key reports with no break between them.
data Run { first: MonotonicTime, latest: MonotonicTime }

// `runs` has one for each source, unless its latest key report was bad or it has sent none.
// `active` is a rank.
pub type Group { pub readonly rule: Rule, runs: List<Run?>, active: Size }
  where runs.size == rule.prefer.size and active < runs.size

pub fn Group.new(take rule: Rule, now: MonotonicTime) -> Group {
  var runs = List<Run?>.filled(rule.prefer.size, none)
  runs[0] = Run { first: now, latest: now }
  Group { rule, runs, active: 0 }
}

pub fn Group.source(self) -> read Source { @rule.prefer[@active] }

// Returns what tells the skipper that the active source has taken over.
pub fn Group.notice(self) -> Report {
  composed = sentence.compose("MXTXT,01,01,01,{@rule.key()} from {@source().name}")
    else panic("a type and a source's name are short and plain")
  report.alone(composed) else panic("a notice has one part")
}

// Takes note of any report, and returns the source that has given way, if there's been a switch.
pub fn Group.hear(edit self, port: PortId, heard: Report, now: MonotonicTime) -> Source? {
  if heard.kind() != @rule.key().bytes { return none }
  sender = try @rule.rank_of(port)
  first = @healthy_since(sender, now) else now
  @runs[sender] = if is_good(heard.parts[0]) { Run { first, latest: now } } else { none }

  next = try @successor(sender, now)
  @rule.prefer[replace(edit @active, next)]
}

// Returns the rank of the source that should take over, if any, once the sender has been counted.
fn Group.successor(self, sender: Size, now: MonotonicTime) -> Size? {
  require sender < @runs.size

  if @healthy_since(@active, now) is none {
    return @runs.find_where(run => is_healthy(run, @rule.timeout, now))
  }

  since = try @healthy_since(sender, now)
  if sender < @active and now - since >= @rule.recovery { sender } else { none }
}

// Returns none if the source isn't healthy.
fn Group.healthy_since(self, rank: Size, now: MonotonicTime) -> MonotonicTime? {
  require rank < @runs.size

  if is_healthy(@runs[rank], @rule.timeout, now) { @runs[rank]?.first } else { none }
}

fn is_healthy(run: Run?, timeout: Duration, now: MonotonicTime) -> Bool {
  run is some(good) and now - good.latest <= timeout
}
