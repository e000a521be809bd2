// The reports that wait for one listener at one priority. Each talker has a lane, and the lanes
// share the line and the room by bytes, so one that says more, or says it at greater length, gets
// no more than another that also has something to say.
import ./device { DeviceId }
import ./report { Report }

// The largest report fits in this, and a 4800 baud line takes over two minutes to carry it.
pub const capacity = 64 << 10

pub data Waiting { report: Frozen<Report>, since: MonotonicTime }

// `size` is the bytes that are waiting. `credit` is the bytes of the line that the lane has earned
// and not yet spent. It pays before it sends, so an empty lane owes nothing and can be removed.
type Lane { source: DeviceId, queue: Deque<Waiting> = Deque(), size: Int = 0, credit: u32 = 0 }
  claim @size == @queue.into_list().sum(item => Int(item.report.size))

spec fn is_replaced_by(stale: Waiting, fresh: Waiting) -> Bool {
  stale.report.subject is not none and stale.report.subject == fresh.report.subject
}

// Returns the credit that the lane still needs for its first report.
fn Lane.shortfall(self) -> Int {
  first = @queue.first() else panic("an empty lane is removed")
  max(Int(first.report.size) - @credit, 0)
}

// A reading takes the place of its stale one. At the back, a subject that's updated often would
// never reach the front.
fn Lane.add(edit self, waiting: Waiting) {
  require @size <= capacity
  claim @source == old @source and @queue.has(waiting) and @size <= old @size + waiting.report.size
  claim every item in @queue { item == waiting or (old @queue).has(item) }

  // Only a reading of the same subject gives way.
  claim every item in old @queue { @queue.has(item) or is_replaced_by(item, waiting) }

  if waiting.report.subject is not none {
    for index, stale in @queue {
      if stale.report.subject == waiting.report.subject {
        @size += Int(waiting.report.size) - stale.report.size
        return @queue.set(index, waiting)
      }
    }
  }

  @size += waiting.report.size
  @queue.push_back(waiting)
}

pub type Level { lanes: List<Lane> = [] }
  claim every lane in @lanes { lane.queue.size > 0 and lane.size >= 0 }
  claim @lanes.sum(lane => lane.size) <= capacity

pub spec fn Level.holds(self, item: Waiting) -> Bool { is_in(@lanes, item) }

spec fn is_in(lanes: [Lane], item: Waiting) -> Bool {
  any lane in lanes { lane.queue.has(item) }
}

pub fn Level.new() -> Level {
  claim every item: Waiting { not result.holds(item) }

  Level {}
}

pub fn Level.is_empty(self) -> Bool { @lanes.is_empty() }

// Returns all that's waiting, with each talker's in order.
pub fn Level.contents(self) -> List<(DeviceId, Waiting)> {
  @lanes.flat_map(lane => lane.queue.map(waiting => (lane.source, waiting)))
}

// Adds a report. If there's no room, the talker with the most waiting loses its oldest.
pub fn Level.add(edit self, source: DeviceId, waiting: Waiting) {
  claim every item: Waiting {
    if @holds(item) { item == waiting or (old self).holds(item) }
  }

  // While there's room, nothing is lost but a stale reading.
  spec has_room = (old @lanes).sum(lane => lane.size) + waiting.report.size <= capacity
  claim if has_room { @holds(waiting) }
  claim every item: Waiting {
    if has_room and (old self).holds(item) { @holds(item) or is_replaced_by(item, waiting) }
  }

  if not @lanes.any(lane => lane.source == source) { @lanes.push(Lane { source }) }
  edit lane = @lanes.first_where(each => each.source == source) else panic("it was just added")
  lane.add(waiting)

  spec with_report = @lanes
  while @lanes.sum(each => each.size) > capacity {
    invariant @lanes.sum(each => each.size) <= capacity + waiting.report.size
    invariant if has_room { @lanes == with_report }

    fullest = @lanes.find_max_by(each => each.size) else panic("some lane has the bytes")
    _ = remove_first(edit @lanes, fullest)
  }
}

// All lanes earn credit together, until one can pay for its first report, which is returned.
pub fn Level.next(edit self) -> Waiting? {
  claim if result is some(item) { (old self).holds(item) } else { (old self).is_empty() }
  claim every item: Waiting {
    if @holds(item) { (old self).holds(item) }
  }

  claim every item: Waiting {
    if (old self).holds(item) { @holds(item) or result == item }
  }

  winner = try @lanes.find_min_by(lane => lane.shortfall())
  earned = @lanes[winner].shortfall()
  for edit lane in @lanes {
    lane.credit = u32.of(lane.credit + earned) else panic("no lane earns more than it lacks")
  }

  edit paying = @lanes[winner]
  paying.credit =
    u32.of(Int(paying.credit) - paying.queue[0].report.size) else panic("it has earned enough")
  remove_first(edit @lanes, winner)
}

fn remove_first(edit lanes: List<Lane>, index: Int) -> Waiting {
  require 0 <= index < lanes.size and lanes[index].queue.size > 0
  claim is_in(old lanes, result)
  claim every item: Waiting {
    if is_in(lanes, item) { is_in(old lanes, item) }
  }

  claim every item: Waiting {
    if is_in(old lanes, item) { is_in(lanes, item) or result == item }
  }

  edit lane = lanes[index]
  waiting = lane.queue.remove(0)
  lane.size -= waiting.report.size
  if lane.queue.is_empty() { _ = lanes.remove(index) }
  waiting
}
