// Collects one connection's sentences into reports, and decides whose each part is.
//
// A repeater may echo a report in between the parts of its own, with the same talker, type and id,
// so the two are assembled apart. A part is new if the connection wasn't just sent it, and a new
// part is always the device's own. Any other may be an echo's, or one that the device's own report
// happens to share. It's taken for the device's own only if no other report of its series overlaps
// it, and its report has a new part too. A report that needs a doubtful part is never finished.
import ./echoes { Echoes }
import ./multipart { Place }
import ./report { Assembler, Report, max_unfinished, part_timeout }
import ./sentence { Sentence }

pub type Collector {
  own: Assembler = Assembler.new(),
  echoed: Assembler = Assembler.new(),  // This has the reports that are echoes so far.

  // The assemblers drop a report's parts as soon as it's spoiled, but the device goes on saying it.
  // So this follows every report to its end, without its parts, longest untouched first.
  under_way: List<UnderWay> = [],
}

// There's room to follow all the reports that the two assemblers can hold between them.
const max_under_way = 2 * max_unfinished

// A report's latest part had this `number` and `standing`.
data UnderWay { series: List<u8>, number: Int, deadline: MonotonicTime, standing: Standing }

type Standing =
  | plainly_own  // The part is new, and no other report of its series is under way.
  | alone        // It isn't new, but no other has been under way since the start or a new part.
  | doubtful     // Another report of its series has overlapped it, or its start wasn't heard.

pub fn Collector.new() -> Collector { Collector {} }

// Returns the report that this sentence completes, if any, which may be an echo. `echoes` has what
// the connection was just sent.
pub fn Collector.add(
  edit self,
  take heard: Sentence,
  echoes: Echoes,
  now: MonotonicTime,
) -> Report? {
  place = multipart.place_of(heard) else return @own.add(heard, now)
  @assembler_for(place, not echoes.was_just_sent(heard, now), now).add(heard, now)
}

fn Collector.assembler_for(
  edit self,
  place: Place,
  is_new: Bool,
  now: MonotonicTime,
) -> edit Assembler {
  if @follow(place, is_new, now) is not :doubtful {
    if place.number > 1 and @own.is_holding(place.series, now) { return @own }

    // Anything that's held of an earlier report of the device's own will never be finished.
    _ = @own.release(place.series)

    // A new part shows that what seemed to be the start of an echo was the device's own.
    if is_new and @echoed.release(place.series) is some(start) { @own.hold(start) }
  }

  if is_new { @own } else { @echoed }
}

// Takes note that a report has got as far as this part, and returns the part's standing.
fn Collector.follow(edit self, place: Place, is_new: Bool, now: MonotonicTime) -> Standing {
  // A device that begins a report of its own has given up its last one.
  is_restart = is_new and place.number == 1
  @under_way.retain(each => {
    is_given_up = is_restart and each.standing is :plainly_own and each.series == place.series
    now <= each.deadline and not is_given_up
  })

  var standing: Standing = if place.number == 1 { :alone } else { :doubtful }
  if @under_way.find_last_where(each => each.is_continued_by(place)) is some(index) {
    if @under_way.remove(index).standing is not :doubtful { standing = :alone }
  }

  if is_new { standing = :plainly_own }
  for edit other in @under_way {
    if other.series != place.series { continue }
    other.standing = :doubtful
    standing = :doubtful
  }

  if 1 <= place.number < place.total {
    if @under_way.size == max_under_way { _ = @under_way.remove(0) }
    deadline = now + part_timeout
    @under_way.push(UnderWay { series: place.series, number: place.number, deadline, standing })
  }

  standing
}

fn UnderWay.is_continued_by(self, place: Place) -> Bool {
  @series == place.series and place.number > 1 and @number == place.number - 1
}

// A damaged sentence may have been a part of any report, and without an id, as in GSV, the next
// report's parts could then be taken for the rest of this one. So all the parts are dropped.
// `under_way` stays, since the rest of an echo may still come, and must not pass for a shared part
// of the device's next report.
pub fn Collector.note_damage(edit self) {
  claim @holds_no_parts()

  @own.abandon_all()
  @echoed.abandon_all()
}

pub spec fn Collector.holds_no_parts(self) -> Bool { @own.is_empty() and @echoed.is_empty() }
