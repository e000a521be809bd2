// The reports that wait for one listener at one priority. Each talker has a lane, and the lanes
// share the line and the room by bytes, so one that says more, or says it at greater length, gets
// no more than another that also has something to say.
import ./device { DeviceId }
import ./report { Report }

// The largest report fits in this, and a 4800 baud line takes over two minutes to carry it.
pub const capacity = 64 << 10

pub data Waiting { report: Frozen<Report>, since: MonotonicTime }

// `size` is the bytes that are waiting. `credit` is the bytes of the line that the lane has earned
// and not yet spent. It pays before it sends, so an empty lane owes nothing and can be removed.
type Lane { source: DeviceId, queue: Deque<Waiting> = Deque(), size: Int = 0, credit: Int = 0 }

spec fn is_replaced_by(stale: Waiting, fresh: Waiting) -> Bool {
  stale.report.subject is not none and stale.report.subject == fresh.report.subject
}

// Returns the credit that the lane still needs for its first report.
fn Lane.shortfall(self) -> Int { max(@queue[0].report.size - @credit, 0) }

// A reading takes the place of its stale one. At the back, a subject that's updated often would
// never reach the front.
fn Lane.add(edit self, waiting: Waiting) {
  claim @source == old @source and @queue.has(waiting)
  claim every item in @queue { item == waiting or (old @queue).has(item) }

  // Only a reading of the same subject gives way.
  claim every item in old @queue { @queue.has(item) or is_replaced_by(item, waiting) }

  @size += waiting.report.size
  if waiting.report.subject is not none {
    for index, stale in @queue {
      if stale.report.subject == waiting.report.subject {
        @size -= stale.report.size
        return @queue.set(index, waiting)
      }
    }
  }

  @queue.push_back(waiting)
}

pub type Level { lanes: List<Lane> = [] }
  claim every lane in @lanes { lane.queue.size > 0 }

pub spec fn Level.holds(self, item: Waiting) -> Bool {
  any lane in @lanes { lane.queue.has(item) }
}

pub fn Level.new() -> Level {
  claim every item: Waiting { not result.holds(item) }

  Level {}
}

pub fn Level.is_empty(self) -> Bool { @lanes.is_empty() }

// Returns all that's waiting, with each talker's in order.
pub fn Level.contents(self) -> List<(DeviceId, Waiting)> {
  @lanes.flat_map(lane => lane.queue.map(waiting => (lane.source, waiting)))
}

// Adds a report. If there's no room, the talker with the most waiting loses its oldest.
pub fn Level.add(edit self, source: DeviceId, waiting: Waiting) {
  claim every item: Waiting {
    if @holds(item) { item == waiting or (old self).holds(item) }
  }

  if not @lanes.any(lane => lane.source == source) { @lanes.push(Lane { source }) }
  edit lane = @lanes.first_where(each => each.source == source) else panic("it was just added")
  lane.add(waiting)

  while @lanes.sum(each => each.size) > capacity {
    _ = @remove_first(@lanes.find_max_by(each => each.size) else panic("some lane has the bytes"))
  }
}

// All lanes earn credit together, until one can pay for its first report, which is returned.
pub fn Level.next(edit self) -> Waiting? {
  claim if result is some(item) { (old self).holds(item) } else { (old self).is_empty() }
  claim every item: Waiting {
    if @holds(item) { (old self).holds(item) }
  }

  claim every item: Waiting {
    if (old self).holds(item) { @holds(item) or result == item }
  }

  winner = try @lanes.find_min_by(lane => lane.shortfall())
  earned = @lanes[winner].shortfall()
  for edit lane in @lanes { lane.credit += earned }
  @lanes[winner].credit -= @lanes[winner].queue[0].report.size
  @remove_first(winner)
}

fn Level.remove_first(edit self, index: Int) -> Waiting {
  claim (old self).holds(result)
  claim every item: Waiting {
    if @holds(item) { (old self).holds(item) }
  }

  claim every item: Waiting {
    if (old self).holds(item) { @holds(item) or result == item }
  }

  edit lane = @lanes[index]
  waiting = lane.queue.remove(0)
  lane.size -= waiting.report.size
  if lane.queue.is_empty() { _ = @lanes.remove(index) }
  waiting
}
