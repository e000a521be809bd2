// The reports that wait for one listener at one priority. Each talker has a lane, and the lanes
// share the line and the room by bytes, so one that says more, or says it at greater length, gets
// no more than another that also has something to say. A port's ended connections are one talker.
part proofs/level

import ./device { DeviceId }
import ./group { Rule }
import ./report { Report }

// The largest report fits in this, and a 4800 baud line takes over two minutes to carry it.
pub const capacity = 64 << 10

// A display shows a reading as current, so an old depth is worse than none.
const shelf_life = 30s

// How long a listener's port lets a report wait, if it has a limit.
pub type MaxWait = Duration?

pub data Waiting {
  source: DeviceId,
  connection: Int,  // The number of the device that said it, which it keeps once that has ended.
  report: Frozen<Report>,
  since: MonotonicTime,
  arrival: Int,  // How many reports the listener was offered before this one, or its stale one.
}

// Returns the last time at which the report is worth sending.
pub fn Waiting.good_until(self, max_wait: MaxWait) -> MonotonicTime {
  if @report.is_distress { return MonotonicTime.distant_future() }
  if max_wait is some(limit) { return @since + limit }
  if @report.subject is none { MonotonicTime.distant_future() } else { @since + shelf_life }
}

// Under a limit, all but a distress report expires just after it. Otherwise nothing expires but a
// reading, and that just after thirty seconds.
pub spec fn unexpired(items: [Waiting], max_wait: MaxWait, now: MonotonicTime) -> [Waiting] {
  items.filter(item => {
    if max_wait is some(limit) {
      item.report.is_distress or now <= item.since + limit
    } else {
      item.report.subject is none or now <= item.since + 30s
    }
  })
}

// A reading outdates those of its subject that came by an earlier connection to its port, if that
// has ended.
pub spec fn up_to_date(items: [Waiting], source: DeviceId, fresh: Report) -> [Waiting] {
  items.filter(item => {
    item.report.subject is none
      or item.report.subject != fresh.subject
      or item.source != device.ended_on(source.port)
      or item.connection > source.number
  })
}

// Returns the reports that aren't of a group's types.
pub spec fn outside(items: [Waiting], rule: Rule) -> [Waiting] {
  items.filter(item => not rule.has(item.report.kind()))
}

// `size` is the bytes that are waiting. `credit` is the bytes of the line that the lane has earned
// and not yet spent. It pays before it sends, so an empty lane owes nothing and can be removed.
type Lane {
  source: DeviceId,
  distress: Deque<Waiting> = Deque(),  // These are sent first, and lost last.
  ordinary: Deque<Waiting> = Deque(),
  size: Int = 0,
  credit: u32 = 0,
}
  claim @size == bytes_in(@distress.items()) + bytes_in(@ordinary.items())
  claim every item in @distress { item.source == @source and item.report.is_distress }
  claim every item in @ordinary { item.source == @source and not item.report.is_distress }
  claim has_nothing_stale(@ordinary.items())

// Returns what's waiting, in the order in which it would be sent.
spec fn Lane.items(self) -> [Waiting] {
  claim distress_in(result) == @distress.items() and ordinary_in(result) == @ordinary.items()
  claim has_nothing_stale(result) and bytes_in(result) == @size

  proof are_told_apart(@ordinary.items(), @distress.items())

  @distress.items() + @ordinary.items()
}

pub spec fn distress_in(items: [Waiting]) -> [Waiting] {
  items.filter(item => item.report.is_distress)
}

pub spec fn ordinary_in(items: [Waiting]) -> [Waiting] {
  items.filter(item => not item.report.is_distress)
}

// Returns whether no distress report waits behind an ordinary one.
pub spec fn has_distress_first(queue: [Waiting]) -> Bool {
  queue == distress_in(queue) + ordinary_in(queue)
}

// Returns a talker's reports in the order in which it would lose them for room.
pub spec fn in_losing_order(queue: [Waiting]) -> [Waiting] {
  ordinary_in(queue) + distress_in(queue)
}

pub spec fn bytes_in(items: [Waiting]) -> Int { items.sum(item => Int(item.report.size)) }

// Returns whether there's at most one reading of each subject.
pub spec fn has_nothing_stale(queue: [Waiting]) -> Bool {
  every i, one in queue {
    every j, other in queue { i == j or not is_replaced_by(one, other) }
  }
}

// Returns a talker's queue once a report has taken its stale one's place, or else joined the back.
// A distress report goes behind only the other distress reports.
pub spec fn joined(queue: [Waiting], fresh: Waiting) -> [Waiting] {
  claim result.has(as_queued(queue, fresh))
    and every item in result { item == as_queued(queue, fresh) or queue.has(item) }
  claim every item in queue { result.has(item) or is_replaced_by(item, fresh) }

  if fresh.report.is_distress { return distress_in(queue) + [fresh] + ordinary_in(queue) }
  index = queue.find_where(item => is_replaced_by(item, fresh)) else return queue + [fresh]
  queue.with_item_at(index, as_queued(queue, fresh))
}

// Returns a report as it waits in a queue, where it has its stale one's arrival if that's earlier.
pub spec fn as_queued(queue: [Waiting], fresh: Waiting) -> Waiting {
  claim result == Waiting { ..fresh, arrival: result.arrival } and result.arrival <= fresh.arrival

  index = queue.find_where(item => is_replaced_by(item, fresh)) else return fresh
  Waiting { ..fresh, arrival: min(fresh.arrival, queue[index].arrival) }
}

// Returns whether `rest` is `queue`, less any number of its first items.
pub spec fn is_rest_of(rest: [Waiting], queue: [Waiting]) -> Bool {
  rest.size <= queue.size and rest == queue[queue.size - rest.size..]
}

// Returns whether `rest` is `queue`, less its oldest ordinary reports. If it has none of those
// left, its oldest distress reports may be missing too.
pub spec fn is_cut_from(rest: [Waiting], queue: [Waiting]) -> Bool {
  is_rest_of(in_losing_order(rest), in_losing_order(queue))
}

pub spec fn is_replaced_by(stale: Waiting, fresh: Waiting) -> Bool {
  stale.report.subject is not none and stale.report.subject == fresh.report.subject
}

fn Lane.is_empty(self) -> Bool { @distress.is_empty() and @ordinary.is_empty() }

fn Lane.first(self) -> read Waiting {
  @distress.first() else @ordinary.first() else panic("an empty lane is removed")
}

// Returns the credit that the lane still needs for its first report.
fn Lane.shortfall(self) -> Int { max(Int(@first().report.size) - @credit, 0) }

// Returns where the reading of `fresh`'s subject is among the ordinary reports, if there's one.
fn Lane.find_stale(self, fresh: Report) -> Size? {
  claim if result is some(index) { index < @ordinary.size }
  claim result == @ordinary.items().find_where(item => {
    fresh.subject is not none and item.report.subject == fresh.subject
  })

  if fresh.subject is none { return none }
  for index, item in @ordinary {
    if item.report.subject == fresh.subject { return index }
  }

  none
}

fn Lane.remove_stale(edit self, index: Size) -> Waiting {
  require index < @ordinary.size and 0 <= @size <= capacity
  claim result == (old @ordinary)[index] and @size == old @size - result.report.size and @size >= 0
  claim @source == old @source and @distress.items() == (old @distress).items()
  claim @ordinary.items() == (old @ordinary).items()[..index] + (old @ordinary).items()[index + 1..]
  claim every item in @items() {
    (old self).items().has(item) and not is_replaced_by(item, result)
  }

  claim every item in (old self).items() { item == result or @items().has(item) }

  stale = @ordinary.remove(index)
  @size -= stale.report.size
  stale
}

// A reading takes the place of its stale one. At the back, a subject that's updated often would
// never reach the front.
fn Lane.add(edit self, waiting: Waiting) {
  require 0 <= @size <= capacity
  proved require waiting.source == @source
  spec added = as_queued((old self).items(), waiting)
  claim @items() == joined((old self).items(), waiting)
  claim @source == old @source and @items().has(added) and @size <= old @size + waiting.report.size
  claim every item in @items() { item == added or (old self).items().has(item) }

  // Only a reading of the same subject gives way.
  claim every item in (old self).items() { @items().has(item) or is_replaced_by(item, waiting) }

  proof find_join(@distress.items(), @ordinary.items(), item => is_replaced_by(item, waiting))
  prove @distress.items().find_where(item => is_replaced_by(item, waiting)) is none
  if @find_stale(waiting.report) is some(index) {
    @size += Int(waiting.report.size) - @ordinary[index].report.size
    arrival = min(waiting.arrival, @ordinary[index].arrival)
    return @ordinary.set(index, Waiting { ..waiting, arrival })
  }

  @size += waiting.report.size
  if waiting.report.is_distress {
    @distress.push_back(waiting)
  } else {
    @ordinary.push_back(waiting)
  }
}

// Merges in the whole lane of a connection that has ended, a report at a time.
fn Lane.merge_lane(edit self, left: Lane) {
  require 0 <= left.size <= capacity and 0 <= @size <= capacity - left.size
  claim @source == old @source and 0 <= @size <= old @size + left.size
  claim are_kept_from(@items(), (old self).items() + left.items())

  items = left.distress.into_list() + left.ordinary.into_list()
  proof keeps_itself(@items())
  prove items == left.items()
  for done, item in items {
    invariant @source == old @source and 0 <= @size <= old @size + bytes_in(items[..done])

    // The lane has what it had and what it has merged so far, less the rivals that have lost.
    invariant are_kept_from(@items(), (old self).items() + items[..done])

    spec earlier = @items()
    @merge_report(item)
    proof one_more_is_kept((old self).items() + items[..done], earlier, item, @items())
  }
}

// Merges in one report, by its arrival. Of two readings of one subject, the later connection's
// stays, with the earlier arrival.
fn Lane.merge_report(edit self, left: Waiting) {
  require 0 <= @size <= capacity
  claim @source == old @source and 0 <= @size <= old @size + left.report.size
  claim are_kept_from(@items(), (old self).items() + [left])

  var kept = Waiting { ..left, source: @source }
  spec var gone = left
  if @find_stale(left.report) is some(index) {
    rival = @remove_stale(index)
    spec gone = rival
    if rival.connection > left.connection { kept = copy rival }
    kept.arrival = min(left.arrival, rival.arrival)
  }

  spec rest = @items()
  @insert_by_arrival(kept)
  proof one_of_two_is_kept((old self).items(), left, gone, rest, kept, @items())
}

fn Lane.insert_by_arrival(edit self, waiting: Waiting) {
  require @size <= capacity
  proved require waiting.source == @source,
    every item in @items() { not is_replaced_by(item, waiting) }
  claim @source == old @source and @size == old @size + waiting.report.size
  claim every item: Waiting {
    @items().has(item) == (item == waiting or (old self).items().has(item))
  }

  @size += waiting.report.size
  edit queue = if waiting.report.is_distress { @distress } else { @ordinary }
  var index = queue.size
  while index > 0 and queue[index - 1].arrival > waiting.arrival { index -= 1 }
  queue.insert(index, waiting)
}

// Says that the same reports wait as before, except for readings that have given way to one from a
// connection that was opened no earlier.
pub spec fn are_kept_from(later: [Waiting], earlier: [Waiting]) -> Bool {
  (every item in later {
    any one in earlier { item.was(one) }
  })
    and every one in earlier {
      any item in later {
        item.was(one) or (is_replaced_by(one, item) and item.connection >= one.connection)
      }
    }
}

// A report can move to another lane, and take an earlier arrival.
pub spec fn Waiting.was(self, earlier: Waiting) -> Bool {
  @report == earlier.report
    and @connection == earlier.connection
    and @since == earlier.since
    and @arrival <= earlier.arrival
}

type Removal = to_send | for_room

spec fn Removal.order(self, queue: [Waiting]) -> [Waiting] {
  if self is :to_send { queue } else { in_losing_order(queue) }
}

fn Lane.remove(edit self, removal: Removal) -> Waiting {
  proved require @items().size > 0
  claim removal.order((old self).items()) == [result] + removal.order(@items())
  claim @source == old @source and result.source == @source
  claim @size == old @size - result.report.size and @size >= 0

  is_distress = match removal {
    :to_send => not @distress.is_empty()
    :for_room => @ordinary.is_empty()
  }

  waiting = if is_distress { @distress.remove(0) } else { @ordinary.remove(0) }
  @size -= waiting.report.size
  waiting
}

fn Lane.first_expiry(self, max_wait: MaxWait) -> MonotonicTime {
  claim every item in @items() { result <= item.good_until(max_wait) }

  var first = MonotonicTime.distant_future()
  for done, item in @ordinary {
    invariant every one in @ordinary.items()[..done] { first <= one.good_until(max_wait) }

    first = min(first, item.good_until(max_wait))
  }

  first
}

// Drops the ordinary reports that pass the test. The distress reports all stay.
fn Lane.drop_ordinary(edit self, is_dropped: fn(Waiting) -> Bool) {
  require @size <= capacity
  claim @source == old @source and @items() == less_ordinary((old self).items(), is_dropped)
  claim 0 <= @size <= old @size

  proof filter_all(@distress.items(), item => item.report.is_distress or not is_dropped(item))
  if not @ordinary.any(is_dropped) {
    proof filter_all(@ordinary.items(), item => item.report.is_distress or not is_dropped(item))
    return
  }

  var size = @size
  for done, item in @ordinary {
    invariant size
      == @size
        - bytes_in(@ordinary.items()[..done])
        + bytes_in(less_ordinary(@ordinary.items()[..done], is_dropped))

    if is_dropped(item) { size -= item.report.size }
  }

  proof ordinary_is_filtered(@ordinary.items(), is_dropped)
  @ordinary.retain(item => not is_dropped(item))
  @size = size
}

spec fn less_ordinary(items: [Waiting], is_dropped: fn(Waiting) -> Bool) -> [Waiting] {
  items.filter(item => item.report.is_distress or not is_dropped(item))
}

pub type Level { lanes: List<Lane> = [] }
  claim are_tidy(@lanes) and total_of(@lanes) <= capacity

// Returns whether each talker has one lane at most, and none is empty.
spec fn are_tidy(lanes: [Lane]) -> Bool {
  every i, lane in lanes {
    lane.items().size > 0
      and lane.size >= 0
      and every j, other in lanes { i == j or lane.source != other.source }
  }
}

spec fn total_of(lanes: [Lane]) -> Int { lanes.sum(lane => lane.size) }

spec fn has_none_over(lanes: [Lane], limit: Int) -> Bool {
  every talker: DeviceId { bytes_in(queue_in(lanes, talker)) <= limit }
}

// Returns what waits from one talker, in the order in which it would be sent.
pub spec fn Level.queue_of(self, talker: DeviceId) -> [Waiting] {
  claim has_nothing_stale(result) and every item in result { item.source == talker }
  claim has_distress_first(result)

  queue_in(@lanes, talker)
}

spec fn queue_in(lanes: [Lane], talker: DeviceId) -> [Waiting] {
  claim has_nothing_stale(result) and every item in result { item.source == talker }
  claim has_distress_first(result)

  index = lanes.find_where(lane => lane.source == talker) else return []
  lanes[index].items()
}

pub spec fn Level.bytes(self) -> Int { total_of(@lanes) }

// Says what adding a report does. While there's room, it joins its talker's queue, and nothing
// else changes. If there isn't, a talker with the most waiting may also lose some.
pub spec fn is_added(earlier: Level, waiting: Waiting, later: Level) -> Bool {
  has_room = earlier.bytes() + waiting.report.size <= capacity
  later.bytes() <= earlier.bytes() + waiting.report.size and every talker: DeviceId {
    queue = earlier.queue_of(talker)
    owed = if talker == waiting.source { joined(queue, waiting) } else { queue }
    has_most = has_none_over(later.lanes, bytes_in(owed))
    later.queue_of(talker) == owed
      or (not has_room and has_most and is_cut_from(later.queue_of(talker), owed))
  }
}

pub spec fn Level.holds(self, item: Waiting) -> Bool { @queue_of(item.source).has(item) }

pub fn Level.new() -> Level {
  claim every item: Waiting { not result.holds(item) }

  Level {}
}

pub fn Level.is_empty(self) -> Bool {
  claim result == every talker: DeviceId { @queue_of(talker).is_empty() }

  prove if @lanes.first() is some(lane) { not @queue_of(lane.source).is_empty() }
  @lanes.is_empty()
}

// Returns all that's waiting, with each talker's in order.
pub fn Level.contents(self) -> List<Waiting> {
  claim result == @items()

  @lanes.flat_map(lane => lane.distress.into_list() + lane.ordinary.into_list())
}

pub spec fn Level.items(self) -> [Waiting] {
  claim every talker: DeviceId { said_by(talker, result) == @queue_of(talker) } by {
    lanes_keep_order(@lanes, talker)
  }

  @lanes.flat_map(lane => lane.items())
}

pub spec fn said_by(talker: DeviceId, items: [Waiting]) -> [Waiting] {
  items.filter(item => item.source == talker)
}

proof fn lanes_keep_order(lanes: [Lane], talker: DeviceId) {
  require are_tidy(lanes)
  claim said_by(talker, lanes.flat_map(lane => lane.items())) == queue_in(lanes, talker)

  if lanes.last() is some(last) {
    earlier = lanes[..lanes.size - 1]
    lanes_keep_order(earlier, talker)
    prove said_by(talker, last.items()) == if last.source == talker { last.items() } else { [] }
  }
}

// Adds a report. If there's no room, the talker with the most waiting loses its oldest ordinary
// report, or if it has none its oldest distress report. The report's lane gets at least `credit`.
pub fn Level.add(edit self, waiting: Waiting, credit: u32 = 0) {
  spec added = as_queued((old self).queue_of(waiting.source), waiting)
  claim is_added(old self, waiting, self)
  claim every item: Waiting {
    if @holds(item) { item == added or (old self).holds(item) }
  }

  // A reading's stale one is gone, whether or not there's room.
  claim every item in @queue_of(waiting.source) {
    item == added or not is_replaced_by(item, waiting)
  }

  // While there's room, nothing is lost but a stale reading.
  spec has_room = (old self).bytes() + waiting.report.size <= capacity
  claim if has_room { @holds(added) }
  claim every item: Waiting {
    if has_room and (old self).holds(item) { @holds(item) or is_replaced_by(item, waiting) }
  }

  // A distress report is never lost while its talker still has an ordinary one here.
  claim every item: Waiting {
    if item.report.is_distress and (item == added or (old self).holds(item)) {
      @holds(item) or ordinary_in(@queue_of(item.source)).is_empty()
    }
  }

  join_lane(edit @lanes, waiting, credit)
  spec full = @lanes
  prove every item: Waiting {
    if queue_in(full, item.source).has(item) { item == added or (old self).holds(item) }
  }

  prove every item: Waiting {
    if item == added or (old self).holds(item) {
      queue_in(full, item.source).has(item) or is_replaced_by(item, waiting)
    }
  }

  prove queue_in(full, waiting.source).has(added)
  prove has_nothing_stale(queue_in(full, waiting.source))
  prove every item in queue_in(full, waiting.source) {
    item == added or not is_replaced_by(item, waiting)
  }

  make_room(edit @lanes)
  prove every talker: DeviceId { is_fair_cut(@queue_of(talker), queue_in(full, talker)) } by {
    cut_spares_distress(@queue_of(talker), queue_in(full, talker))
  }

  prove every item: Waiting {
    if @holds(item) { queue_in(full, item.source).has(item) }
  } by {
    cut_spares_distress(@queue_of(item.source), queue_in(full, item.source))
  }
}

fn join_lane(edit lanes: List<Lane>, waiting: Waiting, credit: u32) {
  proved require are_tidy(lanes), total_of(lanes) <= capacity
  claim are_tidy(lanes) and total_of(lanes) <= total_of(old lanes) + waiting.report.size
  claim every talker: DeviceId {
    queue = queue_in(old lanes, talker)
    queue_in(lanes, talker) == if talker == waiting.source { joined(queue, waiting) } else { queue }
  }

  source = waiting.source
  if not lanes.any(lane => lane.source == source) { lanes.push(Lane { source }) }
  edit lane = lanes.first_where(each => each.source == source) else panic("it was just added")
  lane.credit = max(lane.credit, credit)
  lane.add(waiting)
}

fn make_room(edit lanes: List<Lane>) {
  proved require are_tidy(lanes), total_of(lanes) <= capacity + (1 << 32)
  claim are_tidy(lanes) and total_of(lanes) <= min(total_of(old lanes), capacity)
  claim if total_of(old lanes) <= capacity { lanes == old lanes }
  claim every talker: DeviceId {
    is_cut_from(queue_in(lanes, talker), queue_in(old lanes, talker))
  }

  claim every talker: DeviceId {
    owed = queue_in(old lanes, talker)
    queue_in(lanes, talker) == owed or has_none_over(lanes, bytes_in(owed))
  }

  // The last report to be dropped wouldn't have fitted.
  claim lanes == old lanes or any talker: DeviceId { had_to_lose(talker, old lanes, lanes) }

  while is_overfull(lanes) {
    invariant every talker: DeviceId {
      is_cut_from(queue_in(lanes, talker), queue_in(old lanes, talker))
    }

    fullest = lanes.find_max_by(lane => lane.size) else panic("some lane has the bytes")
    spec loser = lanes[fullest]
    prove has_none_over(lanes, loser.size)

    _ = remove_from(edit lanes, fullest, :for_room)

    prove had_to_lose(loser.source, old lanes, lanes)
  }
}

fn is_overfull(lanes: [Lane]) -> Bool {
  proved require are_tidy(lanes), total_of(lanes) <= capacity + (1 << 32)
  claim result == (total_of(lanes) > capacity)

  var total = 0
  for lane in lanes { total += lane.size }

  total > capacity
}

spec fn had_to_lose(talker: DeviceId, earlier: [Lane], later: [Lane]) -> Bool {
  owed = in_losing_order(queue_in(earlier, talker))
  last_lost =
    owed.get(owed.size - in_losing_order(queue_in(later, talker)).size - 1) else return false
  total_of(later) + last_lost.report.size > capacity
}

pub fn Level.drop_expired(edit self, max_wait: MaxWait, now: MonotonicTime) {
  claim is_unexpired_part(old self, max_wait, now, self)

  @drop_ordinary(item => now > item.good_until(max_wait))
}

pub fn Level.first_expiry(self, max_wait: MaxWait) -> MonotonicTime {
  claim every item: Waiting {
    if @holds(item) { result <= item.good_until(max_wait) }
  }

  var first = MonotonicTime.distant_future()
  for done, lane in @lanes {
    invariant every one in @lanes[..done] {
      every item in one.items() { first <= item.good_until(max_wait) }
    }

    first = min(first, lane.first_expiry(max_wait))
  }

  first
}

// Moves what a connection left to the lane of its port's ended connections. That keeps its own
// credit, since it would otherwise gain some from every connection.
pub fn Level.move_to_ended(edit self, id: DeviceId) {
  require not id.has_ended()
  claim is_moved_to_ended(old self, id, self)

  ended = device.ended_on(id.port)
  proof keeps_itself(@queue_of(ended))
  index = @lanes.find_where(each => each.source == id) else return
  left = take_lane(edit @lanes, index)
  found = @lanes.find_where(each => each.source == ended)
  var lane = if found is some(at) {
    take_lane(edit @lanes, at)
  } else {
    Lane { source: ended, credit: left.credit }
  }

  prove left.items() == (old self).queue_of(id) and lane.items() == (old self).queue_of(ended)
  prove 0 <= left.size <= capacity and 0 <= lane.size <= capacity - left.size
  lane.merge_lane(left)
  prove lane.items().size > 0 by { prove (lane.items() + left.items()).has(left.items()[0]) }
  put_lane(edit @lanes, found else index, lane)
}

fn take_lane(edit lanes: List<Lane>, index: Size) -> Lane {
  require index < lanes.size
  proved require are_tidy(lanes)
  claim result == (old lanes)[index] and result.items() == queue_in(old lanes, result.source)
  claim are_tidy(lanes) and 0 <= total_of(lanes) == total_of(old lanes) - result.size
  claim lanes.size == old lanes.size - 1 and 0 <= result.size <= total_of(old lanes)
  claim every lane in lanes { lane.source != result.source }
  claim every talker: DeviceId {
    queue_in(lanes, talker)
      == if talker == result.source { [] } else { queue_in(old lanes, talker) }
  }

  lanes.remove(index)
}

fn put_lane(edit lanes: List<Lane>, index: Size, take lane: Lane) {
  require index <= lanes.size
  proved require are_tidy(lanes),
    lane.items().size > 0 and lane.size >= 0,
    every other in lanes { other.source != lane.source }
  claim are_tidy(lanes) and total_of(lanes) == total_of(old lanes) + old lane.size
  claim every talker: DeviceId {
    queue_in(lanes, talker)
      == if talker == old lane.source { (old lane).items() } else { queue_in(old lanes, talker) }
  }

  lanes.insert(index, lane)
}

pub spec fn is_moved_to_ended(earlier: Level, id: DeviceId, later: Level) -> Bool {
  ended = device.ended_on(id.port)
  later.bytes() <= earlier.bytes()
    and later.queue_of(id).is_empty()
    and are_kept_from(later.queue_of(ended), earlier.queue_of(ended) + earlier.queue_of(id))
    and every other: DeviceId {
      other == id or other == ended or later.queue_of(other) == earlier.queue_of(other)
    }
}

// What a reading takes over from the one that it outdates. There's credit only if that was the last
// in its lane, or a reading that always comes by a new connection might never save up its turn.
pub data Turn { arrival: Int, credit: u32 }

pub fn Level.drop_outdated(edit self, source: DeviceId, fresh: Report) -> Turn? {
  claim every talker: DeviceId {
    @queue_of(talker) == up_to_date((old self).queue_of(talker), source, fresh)
  }

  claim @bytes() <= (old self).bytes()
  claim if result is some(turn) {
    any item: Waiting { (old self).holds(item) and item.arrival == turn.arrival }
  }

  index = try @lanes.find_where(each => each.source == device.ended_on(source.port))
  stale = try @lanes[index].find_stale(fresh)
  if @lanes[index].ordinary[stale].connection > source.number { return none }

  prove every talker: DeviceId {
    talker == device.ended_on(source.port)
      or up_to_date(@queue_of(talker), source, fresh) == @queue_of(talker)
  } by {
    prove every item in @queue_of(talker) { item.source == talker }
  }

  var lane = take_lane(edit @lanes, index)
  spec earlier = lane
  prove 0 <= lane.size <= capacity
  gone = lane.remove_stale(stale)
  proof just_one_is_outdated(earlier.items(), earlier.distress.size + stale, source, fresh)
  prove lane.items() == up_to_date(earlier.items(), source, fresh) and (old self).holds(gone)
  prove earlier.items() == (old self).queue_of(device.ended_on(source.port))
  prove lane.is_empty() == lane.items().is_empty()
  if lane.is_empty() { return Turn { arrival: gone.arrival, credit: lane.credit } }
  put_lane(edit @lanes, index, lane)
  Turn { arrival: gone.arrival, credit: 0 }
}

// Drops all that waits of a group's types.
pub fn Level.drop_group(edit self, rule: Rule) {
  claim every talker: DeviceId {
    @queue_of(talker) == outside((old self).queue_of(talker), rule)
  }

  has_any = @lanes.any(lane => {
    lane.ordinary.any(item => item.report.subject is not none and rule.has(item.report.kind()))
  })

  prove every item: Waiting {
    if rule.has(item.report.kind()) {
      item.report.subject is not none and not item.report.is_distress
    }
  } by {
    group.has_only_readings(rule, item.report)
  }

  if not has_any {
    prove every talker: DeviceId { outside(@queue_of(talker), rule) == @queue_of(talker) } by {
      prove every item in @queue_of(talker) { not rule.has(item.report.kind()) }
    }

    return
  }

  @drop_ordinary(item => rule.has(item.report.kind()))
  prove every talker: DeviceId {
    @queue_of(talker) == outside((old self).queue_of(talker), rule)
  } by {
    only_readings_are_inside((old self).queue_of(talker), rule)
  }
}

fn Level.drop_ordinary(edit self, is_dropped: fn(Waiting) -> Bool) {
  claim @bytes() <= (old self).bytes()
  claim every talker: DeviceId {
    @queue_of(talker) == less_ordinary((old self).queue_of(talker), is_dropped)
  }

  var kept = List<Lane>()
  for done, lane in take replace(edit @lanes, []) {
    invariant are_tidy(kept) and total_of(kept) <= total_of((old @lanes)[..done])
    invariant every one in kept {
      any other in (old @lanes)[..done] { other.source == one.source }
    }

    invariant every talker: DeviceId {
      queue_in(kept, talker) == less_ordinary(queue_in((old @lanes)[..done], talker), is_dropped)
    }

    var rest = lane
    rest.drop_ordinary(is_dropped)
    if not rest.is_empty() { kept.push(rest) }
  }

  @lanes = kept
}

pub spec fn is_unexpired_part(
  earlier: Level,
  max_wait: MaxWait,
  now: MonotonicTime,
  later: Level,
) -> Bool {
  later.bytes() <= earlier.bytes() and every talker: DeviceId {
    later.queue_of(talker) == unexpired(earlier.queue_of(talker), max_wait, now)
  }
}

// Gives each talker the credit that it had in `earlier`, and its place there, which settles ties.
pub fn Level.keep_turns_from(edit self, earlier: Level) {
  claim @bytes() == (old self).bytes()
  claim every talker: DeviceId { @queue_of(talker) == (old self).queue_of(talker) }

  for edit lane in @lanes {
    invariant differ_only_in_credit(old @lanes, @lanes)

    if earlier.lanes.first_where(each => each.source == lane.source) is some(same) {
      lane.credit = same.credit
    }
  }

  spec unsorted = @lanes
  @lanes.sort_by_int(lane => {
    earlier.lanes.find_where(each => each.source == lane.source) else earlier.lanes.size
  })

  proof order_of_lanes_is_free(unsorted, @lanes)
}

spec fn differ_only_in_credit(earlier: [Lane], later: [Lane]) -> Bool {
  later.size == earlier.size and total_of(later) == total_of(earlier) and every i, lane in later {
    lane.source == earlier[i].source
      and lane.size == earlier[i].size
      and lane.distress.items() == earlier[i].distress.items()
      and lane.ordinary.items() == earlier[i].ordinary.items()
  }
}

// All lanes earn credit together, until one can pay for its first report, which is returned.
pub fn Level.next(edit self) -> Waiting? {
  claim never panics

  // What's returned was first in its talker's queue and has left it, and nothing else has moved.
  claim every talker: DeviceId {
    (old self).queue_of(talker) == only_from(talker, result) + @queue_of(talker)
  }

  claim if result is some(item) { (old self).holds(item) } else { (old self).is_empty() }
  claim every item: Waiting {
    if @holds(item) { (old self).holds(item) }
  }

  claim every item: Waiting {
    if (old self).holds(item) { @holds(item) or result == item }
  }

  winner = try @lanes.find_min_by(lane => lane.shortfall())
  earned = @lanes[winner].shortfall()
  for edit lane in @lanes {
    invariant differ_only_in_credit(old @lanes, @lanes)

    lane.credit = u32.of(lane.credit + earned) else panic("no lane earns more than it lacks")
  }

  edit paying = @lanes[winner]
  paying.credit =
    u32.of(Int(paying.credit) - paying.first().report.size) else panic("it has earned enough")
  prove every talker: DeviceId { queue_in(@lanes, talker) == queue_in(old @lanes, talker) }
  remove_from(edit @lanes, winner, :to_send)
}

pub spec fn only_from(talker: DeviceId, item: Waiting?) -> [Waiting] {
  if item is some(waiting) and waiting.source == talker { [waiting] } else { [] }
}

fn remove_from(edit lanes: List<Lane>, index: Int, removal: Removal) -> Waiting {
  require 0 <= index < lanes.size
  proved require are_tidy(lanes)
  claim total_of(lanes) == total_of(old lanes) - result.report.size
  claim are_tidy(lanes) and result.source == (old lanes)[index].source
  claim every talker: DeviceId {
    talker == result.source or queue_in(lanes, talker) == queue_in(old lanes, talker)
  }

  claim removal.order(queue_in(old lanes, result.source))
    == [result] + removal.order(queue_in(lanes, result.source))
  claim bytes_in(queue_in(lanes, result.source)) <= bytes_in(queue_in(old lanes, result.source))

  edit lane = lanes[index]
  waiting = lane.remove(removal)
  if lane.is_empty() { _ = lanes.remove(index) }
  waiting
}
