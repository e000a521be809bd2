// The reports that wait for one listener at one priority. They wait in lanes, which share the line
// and the room by bytes, so a sender that says more, or says it at greater length, gets no more
// than another that also has something to say.
part ended, proofs/ended, proofs/level

import ./group { Rule }
import ./lane {
  Lane, Removal, as_queued, bytes_in, capacity, distress_in, has_distress_first, has_nothing_stale,
  in_losing_order, is_cut_from, is_replaced_by, joined, less_ordinary, ordinary_in,
}
import ./report { Report }
import ./sender { ConnectionId, LaneId, Sender }
import ./waiting { MaxWait, Waiting, unexpired }

pub type Level { lanes: List<Lane> = [] }
  claim are_tidy(@lanes) and total_of(@lanes) <= capacity

// Returns whether each lane has an id of its own, and none is empty.
spec fn are_tidy(lanes: [Lane]) -> Bool {
  every i, lane in lanes {
    lane.items().size > 0
      and lane.size >= 0
      and every j, other in lanes { i == j or lane.id != other.id }
  }
}

spec fn total_of(lanes: [Lane]) -> Int { lanes.sum(lane => lane.size) }

pub spec fn Level.bytes(self) -> Int { total_of(@lanes) }

// Returns what waits in one lane, in the order in which it would be sent.
pub spec fn Level.queue_of(self, lane_id: LaneId) -> [Waiting] {
  claim has_nothing_stale(result) and every item in result { item.lane_id() == lane_id }
  claim has_distress_first(result)

  queue_in(@lanes, lane_id)
}

spec fn queue_in(lanes: [Lane], lane_id: LaneId) -> [Waiting] {
  claim has_nothing_stale(result) and every item in result { item.lane_id() == lane_id }
  claim has_distress_first(result)

  index = lanes.find_where(lane => lane.id == lane_id) else return []
  lanes[index].items()
}

pub spec fn Level.holds(self, item: Waiting) -> Bool { @queue_of(item.lane_id()).has(item) }

pub fn Level.new() -> Level {
  claim every item: Waiting { not result.holds(item) }

  Level {}
}

pub fn Level.is_empty(self) -> Bool {
  claim result == every lane_id: LaneId { @queue_of(lane_id).is_empty() }

  prove if @lanes.first() is some(lane) { not @queue_of(lane.id).is_empty() }
  @lanes.is_empty()
}

// Returns all that's waiting, with each lane's in order.
pub fn Level.contents(self) -> List<Waiting> {
  claim result == @items()

  @lanes.flat_map(lane => lane.contents())
}

pub spec fn Level.items(self) -> [Waiting] {
  claim every lane_id: LaneId { in_lane(lane_id, result) == @queue_of(lane_id) } by {
    lanes_keep_order(@lanes, lane_id)
  }

  @lanes.flat_map(lane => lane.items())
}

pub spec fn in_lane(lane_id: LaneId, items: [Waiting]) -> [Waiting] {
  items.filter(item => item.lane_id() == lane_id)
}

// All lanes earn credit together, until one can pay for its first report, which is returned.
pub fn Level.next(edit self) -> Waiting? {
  claim never panics

  // What's returned was first in its lane and has left it, and nothing else has moved.
  claim every lane_id: LaneId {
    (old self).queue_of(lane_id) == only_in(lane_id, result) + @queue_of(lane_id)
  }

  claim if result is some(item) { (old self).holds(item) } else { (old self).is_empty() }
  claim every item: Waiting {
    if @holds(item) { (old self).holds(item) }
  }

  claim every item: Waiting {
    if (old self).holds(item) { @holds(item) or result == item }
  }

  winner = try @lanes.find_min_by(lane => lane.shortfall())
  earned = @lanes[winner].shortfall()
  for edit lane in @lanes {
    invariant differ_only_in_credit(old @lanes, @lanes)

    lane.credit = u32.of(lane.credit + earned) else panic("no lane earns more than it lacks")
  }

  edit paying = @lanes[winner]
  paying.credit =
    u32.of(Int(paying.credit) - paying.first().report.size) else panic("it has earned enough")
  prove every lane_id: LaneId { queue_in(@lanes, lane_id) == queue_in(old @lanes, lane_id) }
  remove_from(edit @lanes, winner, :to_send)
}

pub spec fn only_in(lane_id: LaneId, item: Waiting?) -> [Waiting] {
  if item is some(waiting) and waiting.lane_id() == lane_id { [waiting] } else { [] }
}

fn remove_from(edit lanes: List<Lane>, index: Int, removal: Removal) -> Waiting {
  require 0 <= index < lanes.size
  proved require are_tidy(lanes)
  claim total_of(lanes) == total_of(old lanes) - result.report.size
  claim are_tidy(lanes) and result.lane_id() == (old lanes)[index].id
  claim every lane_id: LaneId {
    lane_id == result.lane_id() or queue_in(lanes, lane_id) == queue_in(old lanes, lane_id)
  }

  claim removal.order(queue_in(old lanes, result.lane_id()))
    == [result] + removal.order(queue_in(lanes, result.lane_id()))
  claim bytes_in(queue_in(lanes, result.lane_id()))
    <= bytes_in(queue_in(old lanes, result.lane_id()))

  edit lane = lanes[index]
  waiting = lane.remove(removal)
  if lane.is_empty() { _ = lanes.remove(index) }
  waiting
}

// Gives each lane the credit that it had in `earlier`, and its place there, which settles ties.
pub fn Level.keep_turns_from(edit self, earlier: Level) {
  claim @bytes() == (old self).bytes()
  claim every lane_id: LaneId { @queue_of(lane_id) == (old self).queue_of(lane_id) }

  for edit lane in @lanes {
    invariant differ_only_in_credit(old @lanes, @lanes)

    if earlier.lanes.first_where(each => each.id == lane.id) is some(same) {
      lane.credit = same.credit
    }
  }

  spec unsorted = @lanes
  @lanes.sort_by_int(lane => {
    earlier.lanes.find_where(each => each.id == lane.id) else earlier.lanes.size
  })

  proof order_of_lanes_is_free(unsorted, @lanes)
}

spec fn differ_only_in_credit(earlier: [Lane], later: [Lane]) -> Bool {
  later.size == earlier.size and total_of(later) == total_of(earlier) and every i, lane in later {
    lane.id == earlier[i].id
      and lane.size == earlier[i].size
      and lane.distress.items() == earlier[i].distress.items()
      and lane.ordinary.items() == earlier[i].ordinary.items()
  }
}

// Adds a report. If there's no room, the lane with the most waiting loses its oldest ordinary
// report, or if it has none its oldest distress report. The report's lane gets at least `credit`.
pub fn Level.add(edit self, waiting: Waiting, credit: u32 = 0) {
  spec added = as_queued((old self).queue_of(waiting.lane_id()), waiting)
  claim is_added(old self, waiting, self)
  claim every item: Waiting {
    if @holds(item) { item == added or (old self).holds(item) }
  }

  // A reading's stale one is gone, whether or not there's room.
  claim every item in @queue_of(waiting.lane_id()) {
    item == added or not is_replaced_by(item, waiting)
  }

  // While there's room, nothing is lost but a stale reading.
  spec has_room = (old self).bytes() + waiting.report.size <= capacity
  claim if has_room { @holds(added) }
  claim every item: Waiting {
    if has_room and (old self).holds(item) { @holds(item) or is_replaced_by(item, waiting) }
  }

  // A distress report is never lost while its lane still has an ordinary one.
  claim every item: Waiting {
    if item.report.is_distress and (item == added or (old self).holds(item)) {
      @holds(item) or ordinary_in(@queue_of(item.lane_id())).is_empty()
    }
  }

  join_lane(edit @lanes, waiting, credit)
  spec full = @lanes
  prove every item: Waiting {
    if queue_in(full, item.lane_id()).has(item) { item == added or (old self).holds(item) }
  }

  prove every item: Waiting {
    if item == added or (old self).holds(item) {
      queue_in(full, item.lane_id()).has(item) or is_replaced_by(item, waiting)
    }
  }

  prove queue_in(full, waiting.lane_id()).has(added)
  prove has_nothing_stale(queue_in(full, waiting.lane_id()))
  prove every item in queue_in(full, waiting.lane_id()) {
    item == added or not is_replaced_by(item, waiting)
  }

  make_room(edit @lanes)
  prove every lane_id: LaneId { is_fair_cut(@queue_of(lane_id), queue_in(full, lane_id)) } by {
    cut_spares_distress(@queue_of(lane_id), queue_in(full, lane_id))
  }

  prove every item: Waiting {
    if @holds(item) { queue_in(full, item.lane_id()).has(item) }
  } by {
    cut_spares_distress(@queue_of(item.lane_id()), queue_in(full, item.lane_id()))
  }
}

// Says what adding a report does. While there's room, it joins its lane, and nothing
// else changes. If there isn't, a lane with the most waiting may also lose some.
pub spec fn is_added(earlier: Level, waiting: Waiting, later: Level) -> Bool {
  has_room = earlier.bytes() + waiting.report.size <= capacity
  later.bytes() <= earlier.bytes() + waiting.report.size and every lane_id: LaneId {
    queue = earlier.queue_of(lane_id)
    owed = if lane_id == waiting.lane_id() { joined(queue, waiting) } else { queue }
    has_most = has_none_over(later.lanes, bytes_in(owed))
    later.queue_of(lane_id) == owed
      or (not has_room and has_most and is_cut_from(later.queue_of(lane_id), owed))
  }
}

spec fn has_none_over(lanes: [Lane], limit: Int) -> Bool {
  every lane_id: LaneId { bytes_in(queue_in(lanes, lane_id)) <= limit }
}

fn join_lane(edit lanes: List<Lane>, waiting: Waiting, credit: u32) {
  proved require are_tidy(lanes), total_of(lanes) <= capacity
  claim are_tidy(lanes) and total_of(lanes) <= total_of(old lanes) + waiting.report.size
  claim every lane_id: LaneId {
    queue = queue_in(old lanes, lane_id)
    queue_in(lanes, lane_id)
      == if lane_id == waiting.lane_id() { joined(queue, waiting) } else { queue }
  }

  id = waiting.lane_id()
  index = lanes.find_where(lane => lane.id == id) else lanes.size
  if index == lanes.size { lanes.push(Lane.new(id)) }
  edit lane = lanes[index]
  lane.credit = max(lane.credit, credit)
  lane.add(waiting)
}

fn make_room(edit lanes: List<Lane>) {
  proved require are_tidy(lanes), total_of(lanes) <= capacity + (1 << 32)
  claim are_tidy(lanes) and total_of(lanes) <= min(total_of(old lanes), capacity)
  claim if total_of(old lanes) <= capacity { lanes == old lanes }
  claim every lane_id: LaneId {
    is_cut_from(queue_in(lanes, lane_id), queue_in(old lanes, lane_id))
  }

  claim every lane_id: LaneId {
    owed = queue_in(old lanes, lane_id)
    queue_in(lanes, lane_id) == owed or has_none_over(lanes, bytes_in(owed))
  }

  // The last report to be dropped wouldn't have fitted.
  claim lanes == old lanes or any lane_id: LaneId { had_to_lose(lane_id, old lanes, lanes) }

  var total = room_taken(lanes)
  while total > capacity {
    invariant total == total_of(lanes)
    invariant every lane_id: LaneId {
      is_cut_from(queue_in(lanes, lane_id), queue_in(old lanes, lane_id))
    }

    fullest = lanes.find_max_by(lane => lane.size) else panic("some lane has the bytes")
    spec loser = lanes[fullest]
    prove has_none_over(lanes, loser.size)

    total -= remove_from(edit lanes, fullest, :for_room).report.size

    prove had_to_lose(loser.id, old lanes, lanes)
  }
}

fn room_taken(lanes: [Lane]) -> Int {
  proved require are_tidy(lanes), total_of(lanes) <= capacity + (1 << 32)
  claim result == total_of(lanes)

  var total = 0
  for lane in lanes { total += lane.size }

  total
}

spec fn had_to_lose(lane_id: LaneId, earlier: [Lane], later: [Lane]) -> Bool {
  owed = in_losing_order(queue_in(earlier, lane_id))
  last_lost =
    owed.get(owed.size - in_losing_order(queue_in(later, lane_id)).size - 1) else return false
  total_of(later) + last_lost.report.size > capacity
}

pub fn Level.drop_expired(edit self, max_wait: MaxWait, now: MonotonicTime) {
  claim is_unexpired_part(old self, max_wait, now, self)

  @drop_ordinary(item => now > item.good_until(max_wait))
}

pub spec fn is_unexpired_part(
  earlier: Level,
  max_wait: MaxWait,
  now: MonotonicTime,
  later: Level,
) -> Bool {
  later.bytes() <= earlier.bytes() and every lane_id: LaneId {
    later.queue_of(lane_id) == unexpired(earlier.queue_of(lane_id), max_wait, now)
  }
}

pub fn Level.first_expiry(self, max_wait: MaxWait) -> MonotonicTime {
  claim every item: Waiting {
    if @holds(item) { result <= item.good_until(max_wait) }
  }

  var first = MonotonicTime.distant_future()
  for done, lane in @lanes {
    invariant every one in @lanes[..done] {
      every item in one.items() { first <= item.good_until(max_wait) }
    }

    first = min(first, lane.first_expiry(max_wait))
  }

  first
}

// Drops all that waits of a group's types.
pub fn Level.drop_group(edit self, rule: Rule) {
  claim every lane_id: LaneId {
    @queue_of(lane_id) == outside((old self).queue_of(lane_id), rule)
  }

  has_any = @lanes.any(lane => {
    lane.ordinary.any(item => item.report.subject is not none and rule.has(item.report.kind()))
  })

  prove every item: Waiting {
    if rule.has(item.report.kind()) {
      item.report.subject is not none and not item.report.is_distress
    }
  } by {
    group.has_only_readings(rule, item.report)
  }

  if not has_any {
    prove every lane_id: LaneId { outside(@queue_of(lane_id), rule) == @queue_of(lane_id) } by {
      prove every item in @queue_of(lane_id) { not rule.has(item.report.kind()) }
    }

    return
  }

  @drop_ordinary(item => rule.has(item.report.kind()))
  prove every lane_id: LaneId {
    @queue_of(lane_id) == outside((old self).queue_of(lane_id), rule)
  } by {
    only_readings_are_inside((old self).queue_of(lane_id), rule)
  }
}

// Returns the reports that aren't of a group's types.
pub spec fn outside(items: [Waiting], rule: Rule) -> [Waiting] {
  items.filter(item => not rule.has(item.report.kind()))
}

fn Level.drop_ordinary(edit self, is_dropped: fn(Waiting) -> Bool) {
  claim @bytes() <= (old self).bytes()
  claim every lane_id: LaneId {
    @queue_of(lane_id) == less_ordinary((old self).queue_of(lane_id), is_dropped)
  }

  var kept = List<Lane>()
  for done, lane in take replace(edit @lanes, []) {
    invariant are_tidy(kept) and total_of(kept) <= total_of((old @lanes)[..done])
    invariant every one in kept {
      any other in (old @lanes)[..done] { other.id == one.id }
    }

    invariant every lane_id: LaneId {
      queue_in(kept, lane_id) == less_ordinary(queue_in((old @lanes)[..done], lane_id), is_dropped)
    }

    var rest = lane
    rest.drop_ordinary(is_dropped)
    if not rest.is_empty() { kept.push(rest) }
  }

  @lanes = kept
}
