// A group of types that displays take from one port at a time, and the choice of that port. It's
// made by how healthy the ports are, which the reports of the group's first type, its key, show.
import ./readings
import ./report { Report }
import ./sender { PortId }
import ./sentence { Sentence }

pub type GroupType = Text where readings.is_always_reading(it)

pub fn is_key(kind: [u8]) -> Bool {
  kind is "RMC" | "GGA" | "MWV" | "DPT" | "HDG" | "HDM" | "HDT" | "DBT"
}

// Returns whether a key report shows that its instrument is working.
fn is_good(key: Sentence) -> Bool {
  match key.kind() {
    "RMC" => key.field(2) == "A"
    "GGA" => key.field(6).parse_digits(10) is some(1..=5)
    "MWV" => key.field(5) == "A"
    "DPT" | "HDG" | "HDM" | "HDT" => not key.field(1).is_empty()
    "DBT" => not key.field(1).is_empty() or not key.field(3).is_empty()
    else => false
  }
}

// A source's name goes into a sentence, so it has to be short and plain.
pub type SourceName = Text where 1 <= it.size <= 20 and it.bytes.all(is_plain)

fn is_plain(byte: u8) -> Bool { byte is 'A'..='Z' | 'a'..='z' | '0'..='9' | ' ' | '-' }

// All of a port's connections count as one source.
pub data Source { port: PortId, name: SourceName }

// What the owner asked for. `prefer` has the best source first.
pub data Rule {
  types: List<GroupType>,
  prefer: List<Source>,
  timeout: Duration,
  recovery: Duration,
} where not types.is_empty() and not prefer.is_empty() and timeout > 0s

pub fn Rule.key(self) -> Str { @types[0] }

pub fn Rule.has(self, kind: [u8]) -> Bool {
  claim result == any each in @types { each.bytes == kind }

  @types.any(each => each.bytes == kind)
}

// So a call, an alarm or a notice is in no group.
pub proof fn has_only_readings(rule: Rule, report: Report) {
  claim if rule.has(report.kind()) { report.subject is not none and not report.is_distress }
}

// Returns the port's place in `prefer`, or none if it isn't listed.
pub fn Rule.rank_of(self, port: PortId) -> Size? {
  claim if result is some(rank) {
    rank < @prefer.size and @prefer[rank].port == port
  } else {
    every source in @prefer { source.port != port }
  }

  @prefer.find_where(each => each.port == port)
}

// When the first and the latest came, of good key reports with no break between them.
data Run { first: MonotonicTime, latest: MonotonicTime }

// `runs` has one for each source, unless its latest key report was bad or it has sent none.
// `active` is a rank.
pub type Group { pub readonly rule: Rule, runs: List<Run?>, pub readonly active: Size }
  where runs.size == rule.prefer.size and active < runs.size

pub fn Group.new(take rule: Rule, now: MonotonicTime) -> Group {
  claim result.rule == old rule and result.active == 0
  claim every rank, run in result.runs {
    if rank == 0 { run == Run { first: now, latest: now } } else { run is none }
  }

  var runs = List<Run?>.filled(rule.prefer.size, none)
  runs[0] = Run { first: now, latest: now }
  Group { rule, runs, active: 0 }
}

pub fn Group.source(self) -> read Source { @rule.prefer[@active] }

// Returns what tells the skipper that the active source has taken over.
pub fn Group.notice(self) -> Report {
  claim result.kind() == "TXT"

  composed = sentence.compose("MXTXT,01,01,01,{@rule.key()} from {@source().name}")
    else panic("a type and a source's name are short and plain")
  report.alone(composed) else panic("a notice has one part")
}

// Takes note of any report, and returns the source that has given way, if there's been a switch.
pub fn Group.hear(edit self, port: PortId, heard: Report, now: MonotonicTime) -> Source? {
  claim (old self).has_heard(port, heard, now, self)
  claim if @active == old @active { result is none } else { result == (old self).source() }

  // An unhealthy port never takes over, and a healthy one never gives way to one listed after it.
  claim @active == old @active or @is_healthy_at(@active, now)
  claim if @is_healthy_at(old @active, now) { @active <= old @active }

  if heard.kind() != @rule.key().bytes { return none }
  sender = try @rule.rank_of(port)
  first = @healthy_since(sender, now) else now
  @runs[sender] = if is_good(heard.parts[0]) { Run { first, latest: now } } else { none }

  next = try @successor(sender, now)
  @rule.prefer[replace(edit @active, next)]
}

// Only a listed port's key report changes anything. It's counted, and then the choice is made.
pub spec fn Group.has_heard(
  self,
  port: PortId,
  heard: Report,
  now: MonotonicTime,
  later: Group,
) -> Bool {
  if heard.kind() == @rule.types[0].bytes and @rule.rank_of(port) is some(sender) {
    later.rule == @rule
      and is_counted(self, sender, is_good(heard.parts[0]), now, later)
      and later.is_chosen(@active, sender, now)
  } else {
    later == self
  }
}

spec fn Group.is_healthy_at(self, rank: Int, now: MonotonicTime) -> Bool {
  @runs.get(rank) is some(some(run)) and now - run.latest <= @rule.timeout
}

// A good report lengthens a healthy sender's run, or else begins one. A bad one ends it.
spec fn is_counted(
  earlier: Group,
  sender: Int,
  is_ok: Bool,
  now: MonotonicTime,
  later: Group,
) -> Bool {
  later.runs.size == earlier.runs.size and every rank, run in later.runs {
    if rank != sender {
      run == earlier.runs[rank]
    } else if run is some(Run { first, latest }) {
      is_ok
        and latest == now
        and if earlier.is_healthy_at(rank, now) {
          first == earlier.runs[rank]?.first
        } else {
          first == now
        }
    } else {
      not is_ok
    }
  }
}

spec fn Group.is_chosen(self, previous: Int, sender: Int, now: MonotonicTime) -> Bool {
  if not @is_healthy_at(previous, now) {
    has_none = every rank in 0..@runs.size { not @is_healthy_at(rank, now) }
    if has_none { return @active == previous }
    return @is_healthy_at(@active, now)
      and every rank in 0..@active { not @is_healthy_at(rank, now) }
  }

  has_recovered = @runs.get(sender) is some(some(run)) and now - run.first >= @rule.recovery
  @active == if sender < previous and has_recovered { sender } else { previous }
}

// Returns the rank of the source that should take over, if any, once the sender has been counted.
fn Group.successor(self, sender: Size, now: MonotonicTime) -> Size? {
  require sender < @runs.size

  if @healthy_since(@active, now) is none {
    return @runs.find_where(run => is_healthy(run, @rule.timeout, now))
  }

  since = try @healthy_since(sender, now)
  if sender < @active and now - since >= @rule.recovery { sender } else { none }
}

// Returns none if the source isn't healthy.
fn Group.healthy_since(self, rank: Size, now: MonotonicTime) -> MonotonicTime? {
  require rank < @runs.size

  if is_healthy(@runs[rank], @rule.timeout, now) { @runs[rank]?.first } else { none }
}

fn is_healthy(run: Run?, timeout: Duration, now: MonotonicTime) -> Bool {
  run is some(good) and now - good.latest <= timeout
}
