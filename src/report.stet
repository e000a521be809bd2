// Reports, which are what the hub queues, sends and drops. Only this module can make one, and it
// only makes whole ones, so no other code can handle a part by itself.
import ./ais
import ./multipart { Place, are_of_different_lists, may_be_whole, place_of }
import ./readings { subject_of }
import ./sentence { Sentence }

pub const max_parts = 99

pub const max_unfinished = 32  // AIS interleaves at most ten reports on each of two channels.
pub const part_timeout = 5s

// One sentence that's complete by itself, or all the parts of a multipart report in order.
pub type Report {
  pub readonly parts: Parts,
  pub readonly size: u32,
  pub readonly subject: List<u8>?,  // This is none unless the report is a reading.
  pub readonly is_distress: Bool,
}
  claim is_whole(@parts)
  claim @size == @parts.sum(part => part.bytes.size)
  claim @subject == subject_of(@parts[0])
  claim @is_distress == tells_of_distress(@parts)
  claim not @is_distress or @subject is none
  claim @subject is not none or not readings.is_always_reading(@parts[0].kind())

spec fn is_whole(parts: [Sentence]) -> Bool {
  first = parts.first() else return false
  place = place_of(first) else return parts.size == 1 and may_be_whole(first)
  parts.size == place.total and are_first_parts(parts, place.series, place.total)
}

// Returns whether these are parts 1, 2, 3 and so on of one report.
spec fn are_first_parts(parts: [Sentence], series: [u8], total: Int) -> Bool {
  every index, part in parts {
    place_of(part) is some(place)
      and place.series == series
      and place.total == total
      and place.number == index + 1
      and every other in parts { not are_of_different_lists(part, other) }
  }
}

type Parts = List<Sentence> where 1 <= it.size <= max_parts

fn report_from(take parts: Parts) -> Report {
  proved require is_whole(parts)

  size = u32(parts.sum(part => part.bytes.size))
  subject = subject_of(parts[0])
  is_distress = tells_of_distress(parts)
  proof distress_is_no_reading(parts)
  Report { parts, size, subject, is_distress }
}

fn tells_of_distress(parts: Parts) -> Bool {
  spec message = parts.flat_map(part => part.field(5))
  spec is_from_beacon = ais.has_mmsi(message) and 970_000_000 <= ais.mmsi_in(message) <= 979_999_999
  claim result
    == (parts[0].kind() is "DSC" | "DSE" | "MOB"
      or (parts[0].kind() is "VDM" | "VDO" and is_from_beacon))

  match parts[0].kind() {
    "DSC" | "DSE" | "MOB" => true
    "VDM" | "VDO" => {
      payload = parts.flat_map(part => copy part.field(5))
      ais.sender(payload) is some(mmsi) and ais.is_beacon(mmsi)
    }
    else => false
  }
}

proof fn distress_is_no_reading(parts: Parts) {
  claim not tells_of_distress(parts) or subject_of(parts[0]) is none

  prove parts == [parts[0]] + parts[1..]
}

// Returns none if the sentence is only a part.
pub fn alone(take sentence: Sentence) -> Report? {
  if multipart.is_complete(sentence) { report_from([sentence]) } else { none }
}

pub fn Report.kind(self) -> [u8] { @parts[0].kind() }

// Returns what goes on the wire.
pub fn Report.bytes(self) -> List<u8> {
  claim result == @parts.flat_map(part => part.bytes)

  @parts.flat_map(part => copy part.bytes)
}

// The first parts of a report.
pub type Unfinished { series: List<u8>, total: Int, parts: List<Sentence>, deadline: MonotonicTime }
  claim are_first_parts(@parts, @series, @total) and 1 <= @parts.size < @total

// Collects one connection's sentences into reports. The list begins with the longest untouched.
pub type Assembler { unfinished: List<Unfinished> = [] }
  claim @unfinished.size <= 32
  claim every i, one in @unfinished {
    every j, other in @unfinished { i == j or one.series != other.series }
  }

spec fn Assembler.held(self, series: [u8]) -> Unfinished? {
  @unfinished[try @unfinished.find_where(each => each.series == series)]
}

// Returns the parts that this one would follow, if it came now.
spec fn Assembler.parts_before(
  self,
  part: Sentence,
  place: Place,
  now: MonotonicTime,
) -> [Sentence] {
  earlier = @held(place.series) else return []
  is_continued = place.number > 1
    and place.total == earlier.total
    and now <= earlier.deadline
    and every other in earlier.parts { not are_of_different_lists(part, other) }
  if is_continued { earlier.parts } else { [] }
}

pub fn Assembler.new() -> Assembler { Assembler {} }

// Returns the report that this sentence completes, if any. A part that's late or out of turn is
// dropped, along with the parts before it. One without a total is dropped by itself.
pub fn Assembler.add(edit self, take sentence: Sentence, now: MonotonicTime) -> Report? {
  claim if result is some(whole) { whole.parts.last() == old sentence }
  claim if place_of(old sentence) is none {
    (result is not none) == may_be_whole(old sentence) and self == old self
  }

  // A part in its turn completes its report, or else is held with the others for five seconds.
  claim if place_of(old sentence) is some(place) {
    so_far = (old self).parts_before(old sentence, place, now) + [old sentence]
    if place.number != so_far.size or place.total > 99 {
      result is none and @held(place.series) is none
    } else if place.number == place.total {
      result is some(whole) and whole.parts == so_far and @held(place.series) is none
    } else {
      result is none
        and @held(place.series) is some(kept)
        and kept.parts == so_far
        and kept.total == place.total
        and kept.deadline == now + 5s
    }
  }

  // Other reports are left alone, except for the longest untouched when there are too many.
  claim every index, other in old @unfinished {
    place_of(old sentence)?.series == other.series
      or @unfinished.has(other)
      or (index == 0 and old @unfinished.size == 32)
  }

  place = place_of(sentence) else return alone(sentence)
  var parts = List<Sentence>()
  if @unfinished.find_where(each => each.series == place.series) is some(index) {
    earlier = @unfinished.remove(index)
    is_continued = place.number > 1 and earlier.total == place.total and now <= earlier.deadline
    if is_continued and multipart.count_agrees(sentence, earlier.parts) {
      parts = take earlier.parts
    }
  }

  if place.number != parts.size + 1 or place.total > max_parts { return none }
  parts.push(sentence)
  if place.number == place.total { return report_from(parts) }

  if @unfinished.size == max_unfinished { _ = @unfinished.remove(0) }
  @unfinished.push(Unfinished {
    series: place.series,
    total: place.total,
    parts,
    deadline: now + part_timeout,
  })

  none
}

// Returns whether the start of a report of this series is held, and isn't overdue.
pub fn Assembler.is_holding(self, series: [u8], now: MonotonicTime) -> Bool {
  @unfinished.any(each => each.series == series and now <= each.deadline)
}

// Removes and returns what's held of a series.
pub fn Assembler.release(edit self, series: [u8]) -> Unfinished? {
  @unfinished.remove(try @unfinished.find_where(each => each.series == series))
}

// Holds parts that another assembler has released, in place of any of their series.
pub fn Assembler.hold(edit self, take start: Unfinished) {
  _ = @release(start.series)
  if @unfinished.size == max_unfinished { _ = @unfinished.remove(0) }
  @unfinished.push(start)
}

pub spec fn Assembler.is_empty(self) -> Bool { @unfinished.is_empty() }

pub fn Assembler.abandon_all(edit self) {
  claim @is_empty()

  @unfinished.clear()
}

// Whatever came before, a report whose parts arrive in order and in time comes out, at its last
// part and no sooner. Nothing calls this, since it's only here for its claim.
pub fn delivers_whole(take assembler: Assembler, parts: Parts, times: [MonotonicTime]) -> Bool {
  require times.size == parts.size
  proved require is_whole(parts), every i in 1..times.size { times[i] <= times[i - 1] + 5s }
  claim result

  last = parts.size - 1
  for i in 0..last {
    invariant i == 0
      or (place_of(parts[0]) is some(place)
        and assembler.held(place.series) is some(kept)
        and kept.parts == parts[..i]
        and kept.total == parts.size
        and kept.deadline == times[i - 1] + 5s)

    if assembler.add(parts[i], times[i]) is not none { return false }
  }

  assembler.add(parts[last], times[last])?.parts == parts
}
