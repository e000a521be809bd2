// Follows how far each of a device's multipart reports has got, its own and its echoes alike, to
// tell when two of one series overlap. It goes on following one whose parts have been dropped.
import ./multipart { Place }
import ./report { max_unfinished, part_timeout }

// A report's latest part had this `number`. It `is_own` if it was alone and that part was new.
data UnderWay {
  series: List<u8>,
  number: Int,
  deadline: MonotonicTime,
  is_alone: Bool,
  is_own: Bool,
}

// The list begins with the longest untouched.
pub type Overlaps { reports: List<UnderWay> = [] }

pub fn Overlaps.new() -> Overlaps { Overlaps {} }

// Takes note of a part, and returns whether its report has had its series to itself since its
// start, or since its latest part that `is_new`, and so can't be an echo's.
pub fn Overlaps.hear(edit self, place: Place, is_new: Bool, now: MonotonicTime) -> Bool {
  // A device that begins a report of its own has given up its last one.
  is_restart = is_new and place.number == 1
  @reports.retain(each => {
    now <= each.deadline and not (is_restart and each.is_own and each.series == place.series)
  })

  var is_alone = is_new or place.number == 1
  if @reports.find_last_where(each => each.is_before(place)) is some(index) {
    is_alone = @reports.remove(index).is_alone or is_new
  }

  for edit other in @reports {
    if other.series != place.series { continue }
    other.is_alone = false
    other.is_own = false
    is_alone = false
  }

  if 1 <= place.number < place.total {
    if @reports.size == 2 * max_unfinished { _ = @reports.remove(0) }
    @reports.push(UnderWay {
      series: place.series,
      number: place.number,
      deadline: now + part_timeout,
      is_alone,
      is_own: is_alone and is_new,
    })
  }

  is_alone
}

fn UnderWay.is_before(self, place: Place) -> Bool {
  @series == place.series and place.number > 1 and @number == place.number - 1
}
