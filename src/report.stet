// Reports, which are what the hub queues, sends and drops. Only this module can make one, and it
// only makes whole ones, so no other code can handle a part by itself.
import ./multipart { place_of }
import ./readings { subject_of }
import ./sentence { Sentence }

pub const max_parts = 99

const max_unfinished = 32  // AIS interleaves at most ten reports on each of two channels.
const part_timeout = 5s

// One sentence that's complete by itself, or all the parts of a multipart report in order.
pub type Report {
  pub readonly parts: Parts,
  pub readonly size: u32,
  pub readonly subject: List<u8>?,  // This is none unless the report is a reading.
}
  claim is_whole(@parts)
  claim @size == @parts.sum(part => part.bytes.size)

spec fn is_whole(parts: [Sentence]) -> Bool {
  first = parts.first() else return false
  place = place_of(first) else return parts.size == 1
  parts.size == place.total and are_first_parts(parts, place.series, place.total)
}

// Returns whether these are parts 1, 2, 3 and so on of one report.
spec fn are_first_parts(parts: [Sentence], series: [u8], total: Int) -> Bool {
  every index, part in parts {
    place_of(part) is some(place)
      and place.series == series
      and place.total == total
      and place.number == index + 1
  }
}

type Parts = List<Sentence> where 1 <= it.size <= max_parts

fn report_from(take parts: Parts) -> Report {
  proved require is_whole(parts)

  size = u32(parts.sum(part => part.bytes.size))
  subject = subject_of(parts[0])
  Report { parts, size, subject }
}

// Returns none if the sentence is only a part.
pub fn alone(take sentence: Sentence) -> Report? {
  if place_of(sentence) is none { report_from([sentence]) } else { none }
}

pub fn Report.kind(self) -> [u8] { @parts[0].kind() }

// Returns what goes on the wire.
pub fn Report.bytes(self) -> List<u8> {
  claim result == @parts.flat_map(part => part.bytes)

  @parts.flat_map(part => copy part.bytes)
}

type Unfinished { series: List<u8>, total: Int, parts: List<Sentence>, deadline: MonotonicTime }
  claim are_first_parts(@parts, @series, @total)

// Collects one talker's sentences into reports. The list begins with the longest untouched.
pub type Assembler { unfinished: List<Unfinished> = [] }

pub fn Assembler.new() -> Assembler { Assembler {} }

// Returns the report that this sentence completes, if any. A part that's late or out of turn is
// dropped, along with the parts before it.
pub fn Assembler.add(edit self, take sentence: Sentence, now: MonotonicTime) -> Report? {
  claim if result is some(whole) { whole.parts.last() == old sentence }
  claim if place_of(old sentence) is none { result is not none }

  place = place_of(sentence) else return report_from([sentence])
  var parts = List<Sentence>()
  if @unfinished.find_where(each => each.series == place.series) is some(index) {
    earlier = @unfinished.remove(index)
    if place.number > 1 and earlier.total == place.total and now <= earlier.deadline {
      parts = take earlier.parts
    }
  }

  if place.number != parts.size + 1 or place.total > max_parts { return none }
  parts.push(sentence)
  if place.number == place.total { return report_from(parts) }

  if @unfinished.size == max_unfinished { _ = @unfinished.remove(0) }
  @unfinished.push(Unfinished {
    series: place.series,
    total: place.total,
    parts,
    deadline: now + part_timeout,
  })

  none
}

// Call this after a damaged sentence. It may have been a part of any report, and without an id, as
// in GSV, the next report's parts could then be taken for the rest of this one.
pub fn Assembler.abandon_all(edit self) { @unfinished.clear() }
