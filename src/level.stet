// The reports that wait for one listener at one priority. Each talker has a lane, and the lanes
// share the line and the room by bytes, so one that says more, or says it at greater length, gets
// no more than another that also has something to say.
import ./device { DeviceId }
import ./report { Report }

// The largest report fits in this, and a 4800 baud line takes over two minutes to carry it.
pub const capacity = 64 << 10

// A display shows a reading as current, so an old depth is worse than none.
const shelf_life = 30s

pub data Waiting { source: DeviceId, report: Frozen<Report>, since: MonotonicTime }

// Returns the last time at which the report is worth sending.
pub fn Waiting.good_until(self) -> MonotonicTime {
  if @report.subject is none { MonotonicTime.distant_future() } else { @since + shelf_life }
}

// Nothing expires but a reading, and that just after thirty seconds.
pub spec fn unexpired(items: [Waiting], now: MonotonicTime) -> [Waiting] {
  items.filter(item => item.report.subject is none or now <= item.since + 30s)
}

// `size` is the bytes that are waiting. `credit` is the bytes of the line that the lane has earned
// and not yet spent. It pays before it sends, so an empty lane owes nothing and can be removed.
type Lane { source: DeviceId, queue: Deque<Waiting> = Deque(), size: Int = 0, credit: u32 = 0 }
  claim @size == bytes_in(@queue.items())
  claim every item in @queue { item.source == @source }
  claim has_nothing_stale(@queue.items())

pub spec fn bytes_in(items: [Waiting]) -> Int { items.sum(item => Int(item.report.size)) }

// Returns whether there's at most one reading of each subject.
pub spec fn has_nothing_stale(queue: [Waiting]) -> Bool {
  every i, one in queue {
    every j, other in queue { i == j or not is_replaced_by(one, other) }
  }
}

// Returns a talker's queue once a report has taken its stale one's place, or else joined the back.
pub spec fn joined(queue: [Waiting], fresh: Waiting) -> [Waiting] {
  index = queue.find_where(item => is_replaced_by(item, fresh)) else return queue + [fresh]
  queue.with_item_at(index, fresh)
}

// Returns whether `rest` is `queue`, less any number of its first items.
pub spec fn is_rest_of(rest: [Waiting], queue: [Waiting]) -> Bool {
  rest.size <= queue.size and rest == queue[queue.size - rest.size..]
}

pub spec fn is_replaced_by(stale: Waiting, fresh: Waiting) -> Bool {
  stale.report.subject is not none and stale.report.subject == fresh.report.subject
}

// Returns the credit that the lane still needs for its first report.
fn Lane.shortfall(self) -> Int {
  first = @queue.first() else panic("an empty lane is removed")
  max(Int(first.report.size) - @credit, 0)
}

// A reading takes the place of its stale one. At the back, a subject that's updated often would
// never reach the front.
fn Lane.add(edit self, waiting: Waiting) {
  require @size <= capacity
  proved require waiting.source == @source
  claim @queue.items() == joined((old @queue).items(), waiting)
  claim @source == old @source and @queue.has(waiting) and @size <= old @size + waiting.report.size
  claim every item in @queue { item == waiting or (old @queue).has(item) }

  // Only a reading of the same subject gives way.
  claim every item in old @queue { @queue.has(item) or is_replaced_by(item, waiting) }

  if waiting.report.subject is not none {
    for index, stale in @queue {
      if stale.report.subject == waiting.report.subject {
        @size += Int(waiting.report.size) - stale.report.size
        return @queue.set(index, waiting)
      }
    }
  }

  @size += waiting.report.size
  @queue.push_back(waiting)
}

fn Lane.without_expired(self, now: MonotonicTime) -> Lane {
  require @size <= capacity
  claim result.source == @source and result.queue.items() == unexpired(@queue.items(), now)
  claim 0 <= result.size <= @size

  var queue = Deque<Waiting>(), size = 0
  for done, item in @queue {
    invariant queue.items() == unexpired(@queue.items()[..done], now)
    invariant size == bytes_in(queue.items()) and 0 <= size <= bytes_in(@queue.items()[..done])

    if now <= item.good_until() {
      queue.push_back(item)
      size += item.report.size
    }
  }

  Lane { ..self, queue, size }
}

pub type Level { lanes: List<Lane> = [] }
  claim are_tidy(@lanes) and total_of(@lanes) <= capacity

// Returns whether each talker has one lane at most, and none is empty.
spec fn are_tidy(lanes: [Lane]) -> Bool {
  every i, lane in lanes {
    lane.queue.size > 0
      and lane.size >= 0
      and every j, other in lanes { i == j or lane.source != other.source }
  }
}

spec fn total_of(lanes: [Lane]) -> Int { lanes.sum(lane => lane.size) }

spec fn has_none_over(lanes: [Lane], limit: Int) -> Bool {
  every talker: DeviceId { bytes_in(queue_in(lanes, talker)) <= limit }
}

// Returns what waits from one talker, in the order in which it would be sent.
pub spec fn Level.queue_of(self, talker: DeviceId) -> [Waiting] {
  claim has_nothing_stale(result) and every item in result { item.source == talker }

  queue_in(@lanes, talker)
}

spec fn queue_in(lanes: [Lane], talker: DeviceId) -> [Waiting] {
  claim has_nothing_stale(result) and every item in result { item.source == talker }

  index = lanes.find_where(lane => lane.source == talker) else return []
  lanes[index].queue.items()
}

pub spec fn Level.bytes(self) -> Int { total_of(@lanes) }

// Says what adding a report does. While there's room, it joins its talker's queue, and nothing
// else changes. If there isn't, a talker with the most waiting may also lose its oldest reports.
pub spec fn is_added(earlier: Level, waiting: Waiting, later: Level) -> Bool {
  has_room = earlier.bytes() + waiting.report.size <= capacity
  later.bytes() <= earlier.bytes() + waiting.report.size and every talker: DeviceId {
    queue = earlier.queue_of(talker)
    owed = if talker == waiting.source { joined(queue, waiting) } else { queue }
    has_most = has_none_over(later.lanes, bytes_in(owed))
    later.queue_of(talker) == owed
      or (not has_room and has_most and is_rest_of(later.queue_of(talker), owed))
  }
}

pub spec fn Level.holds(self, item: Waiting) -> Bool { @queue_of(item.source).has(item) }

pub fn Level.new() -> Level {
  claim every item: Waiting { not result.holds(item) }

  Level {}
}

pub fn Level.is_empty(self) -> Bool {
  claim result == every talker: DeviceId { @queue_of(talker).is_empty() }

  prove if @lanes.first() is some(lane) { not @queue_of(lane.source).is_empty() }
  @lanes.is_empty()
}

// Returns all that's waiting, with each talker's in order.
pub fn Level.contents(self) -> List<Waiting> {
  claim result == @items()

  @lanes.flat_map(lane => lane.queue.into_list())
}

pub spec fn Level.items(self) -> [Waiting] {
  claim every talker: DeviceId { said_by(talker, result) == @queue_of(talker) } by {
    lanes_keep_order(@lanes, talker)
  }

  @lanes.flat_map(lane => lane.queue.items())
}

pub spec fn said_by(talker: DeviceId, items: [Waiting]) -> [Waiting] {
  items.filter(item => item.source == talker)
}

proof fn lanes_keep_order(lanes: [Lane], talker: DeviceId) {
  require are_tidy(lanes)
  claim said_by(talker, lanes.flat_map(lane => lane.queue.items())) == queue_in(lanes, talker)

  if lanes.last() is some(last) {
    earlier = lanes[..lanes.size - 1]
    lanes_keep_order(earlier, talker)
    prove said_by(talker, last.queue.items())
      == if last.source == talker { last.queue.items() } else { [] }
  }
}

// Adds a report. If there's no room, the talker with the most waiting loses its oldest.
pub fn Level.add(edit self, waiting: Waiting) {
  claim is_added(old self, waiting, self)
  claim every item: Waiting {
    if @holds(item) { item == waiting or (old self).holds(item) }
  }

  // A reading's stale one is gone, whether or not there's room.
  claim every item in @queue_of(waiting.source) {
    item == waiting or not is_replaced_by(item, waiting)
  }

  // While there's room, nothing is lost but a stale reading.
  spec has_room = (old self).bytes() + waiting.report.size <= capacity
  claim if has_room { @holds(waiting) }
  claim every item: Waiting {
    if has_room and (old self).holds(item) { @holds(item) or is_replaced_by(item, waiting) }
  }

  join_lane(edit @lanes, waiting)
  make_room(edit @lanes)
}

fn join_lane(edit lanes: List<Lane>, waiting: Waiting) {
  proved require are_tidy(lanes), total_of(lanes) <= capacity
  claim are_tidy(lanes) and total_of(lanes) <= total_of(old lanes) + waiting.report.size
  claim every talker: DeviceId {
    queue = queue_in(old lanes, talker)
    queue_in(lanes, talker) == if talker == waiting.source { joined(queue, waiting) } else { queue }
  }

  source = waiting.source
  if not lanes.any(lane => lane.source == source) { lanes.push(Lane { source }) }
  edit lane = lanes.first_where(each => each.source == source) else panic("it was just added")
  lane.add(waiting)
}

fn make_room(edit lanes: List<Lane>) {
  proved require are_tidy(lanes), total_of(lanes) <= capacity + (1 << 32)
  claim are_tidy(lanes) and total_of(lanes) <= min(total_of(old lanes), capacity)
  claim if total_of(old lanes) <= capacity { lanes == old lanes }
  claim every talker: DeviceId {
    is_rest_of(queue_in(lanes, talker), queue_in(old lanes, talker))
  }

  claim every talker: DeviceId {
    owed = queue_in(old lanes, talker)
    queue_in(lanes, talker) == owed or has_none_over(lanes, bytes_in(owed))
  }

  // The last report to be dropped wouldn't have fitted.
  claim lanes == old lanes or any talker: DeviceId { had_to_lose(talker, old lanes, lanes) }

  while lanes.sum(lane => lane.size) > capacity {
    invariant lanes == old lanes or any talker: DeviceId { had_to_lose(talker, old lanes, lanes) }
    invariant are_tidy(lanes) and total_of(lanes) <= total_of(old lanes)
    invariant if total_of(old lanes) <= capacity { lanes == old lanes }
    invariant every talker: DeviceId {
      is_rest_of(queue_in(lanes, talker), queue_in(old lanes, talker))
    }

    invariant every talker: DeviceId {
      owed = queue_in(old lanes, talker)
      queue_in(lanes, talker) == owed or has_none_over(lanes, bytes_in(owed))
    }

    fullest = lanes.find_max_by(lane => lane.size) else panic("some lane has the bytes")
    spec loser = lanes[fullest]
    spec earlier = lanes
    prove queue_in(lanes, loser.source) == loser.queue.items()
    prove has_none_over(lanes, loser.size)
    prove if queue_in(lanes, loser.source) == queue_in(old lanes, loser.source) {
      loser.size == bytes_in(queue_in(old lanes, loser.source))
    }

    prove has_none_over(lanes, bytes_in(queue_in(old lanes, loser.source)))
    _ = remove_first(edit lanes, fullest)
    prove every talker: DeviceId {
      bytes_in(queue_in(lanes, talker)) <= bytes_in(queue_in(earlier, talker))
    }

    prove had_to_lose(loser.source, old lanes, lanes)
  }
}

spec fn had_to_lose(talker: DeviceId, earlier: [Lane], later: [Lane]) -> Bool {
  owed = queue_in(earlier, talker)
  last_lost = owed.get(owed.size - queue_in(later, talker).size - 1) else return false
  total_of(later) + last_lost.report.size > capacity
}

pub fn Level.drop_expired(edit self, now: MonotonicTime) {
  claim is_unexpired_part(old self, now, self)

  var kept = List<Lane>()
  for done, lane in @lanes {
    invariant are_tidy(kept) and total_of(kept) <= total_of(@lanes[..done])
    invariant every one in kept {
      any other in @lanes[..done] { other.source == one.source }
    }

    invariant every talker: DeviceId {
      queue_in(kept, talker) == unexpired(queue_in(@lanes[..done], talker), now)
    }

    rest = lane.without_expired(now)
    if not rest.queue.is_empty() { kept.push(rest) }
  }

  @lanes = kept
}

pub spec fn is_unexpired_part(earlier: Level, now: MonotonicTime, later: Level) -> Bool {
  later.bytes() <= earlier.bytes() and every talker: DeviceId {
    later.queue_of(talker) == unexpired(earlier.queue_of(talker), now)
  }
}

// Gives each talker the credit that it had in `earlier`.
pub fn Level.keep_credit_from(edit self, earlier: Level) {
  claim @bytes() == (old self).bytes()
  claim every talker: DeviceId { @queue_of(talker) == (old self).queue_of(talker) }

  for edit lane in @lanes {
    invariant differ_only_in_credit(old @lanes, @lanes)

    if earlier.lanes.first_where(each => each.source == lane.source) is some(same) {
      lane.credit = same.credit
    }
  }
}

spec fn differ_only_in_credit(earlier: [Lane], later: [Lane]) -> Bool {
  later.size == earlier.size and total_of(later) == total_of(earlier) and every i, lane in later {
    lane.source == earlier[i].source
      and lane.size == earlier[i].size
      and lane.queue.items() == earlier[i].queue.items()
  }
}

// All lanes earn credit together, until one can pay for its first report, which is returned.
pub fn Level.next(edit self) -> Waiting? {
  claim never panics

  // What's returned was first in its talker's queue and has left it, and nothing else has moved.
  claim every talker: DeviceId {
    (old self).queue_of(talker) == only_from(talker, result) + @queue_of(talker)
  }

  claim if result is some(item) { (old self).holds(item) } else { (old self).is_empty() }
  claim every item: Waiting {
    if @holds(item) { (old self).holds(item) }
  }

  claim every item: Waiting {
    if (old self).holds(item) { @holds(item) or result == item }
  }

  winner = try @lanes.find_min_by(lane => lane.shortfall())
  earned = @lanes[winner].shortfall()
  for edit lane in @lanes {
    invariant differ_only_in_credit(old @lanes, @lanes)

    lane.credit = u32.of(lane.credit + earned) else panic("no lane earns more than it lacks")
  }

  edit paying = @lanes[winner]
  paying.credit =
    u32.of(Int(paying.credit) - paying.queue[0].report.size) else panic("it has earned enough")
  prove every talker: DeviceId { queue_in(@lanes, talker) == queue_in(old @lanes, talker) }
  remove_first(edit @lanes, winner)
}

pub spec fn only_from(talker: DeviceId, item: Waiting?) -> [Waiting] {
  if item is some(waiting) and waiting.source == talker { [waiting] } else { [] }
}

fn remove_first(edit lanes: List<Lane>, index: Int) -> Waiting {
  require 0 <= index < lanes.size and lanes[index].queue.size > 0
  proved require are_tidy(lanes)
  claim total_of(lanes) == total_of(old lanes) - result.report.size
  claim are_tidy(lanes) and result.source == (old lanes)[index].source
  claim every talker: DeviceId {
    queue_in(old lanes, talker) == only_from(talker, result) + queue_in(lanes, talker)
  }

  edit lane = lanes[index]
  waiting = lane.queue.remove(0)
  lane.size -= waiting.report.size
  if lane.queue.is_empty() { _ = lanes.remove(index) }
  waiting
}
