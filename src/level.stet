// The reports that wait for one listener at one priority. Each talker has a lane, and the lanes
// share the line and the room by bytes, so one that says more, or says it at greater length, gets
// no more than another that also has something to say.
part ended, proofs/ended, proofs/level

import ./device { DeviceId }
import ./group { Rule }
import ./lane {
  Lane, Removal, as_queued, bytes_in, capacity, has_distress_first, has_nothing_stale,
  in_losing_order, is_cut_from, is_replaced_by, joined, less_ordinary, ordinary_in, distress_in,
}
import ./report { Report }
import ./waiting { MaxWait, Waiting, unexpired }

pub type Level { lanes: List<Lane> = [] }
  claim are_tidy(@lanes) and total_of(@lanes) <= capacity

// Returns whether each talker has one lane at most, and none is empty.
spec fn are_tidy(lanes: [Lane]) -> Bool {
  every i, lane in lanes {
    lane.items().size > 0
      and lane.size >= 0
      and every j, other in lanes { i == j or lane.source != other.source }
  }
}

spec fn total_of(lanes: [Lane]) -> Int { lanes.sum(lane => lane.size) }

pub spec fn Level.bytes(self) -> Int { total_of(@lanes) }

// Returns what waits from one talker, in the order in which it would be sent.
pub spec fn Level.queue_of(self, talker: DeviceId) -> [Waiting] {
  claim has_nothing_stale(result) and every item in result { item.source == talker }
  claim has_distress_first(result)

  queue_in(@lanes, talker)
}

spec fn queue_in(lanes: [Lane], talker: DeviceId) -> [Waiting] {
  claim has_nothing_stale(result) and every item in result { item.source == talker }
  claim has_distress_first(result)

  index = lanes.find_where(lane => lane.source == talker) else return []
  lanes[index].items()
}

pub spec fn Level.holds(self, item: Waiting) -> Bool { @queue_of(item.source).has(item) }

pub fn Level.new() -> Level {
  claim every item: Waiting { not result.holds(item) }

  Level {}
}

pub fn Level.is_empty(self) -> Bool {
  claim result == every talker: DeviceId { @queue_of(talker).is_empty() }

  prove if @lanes.first() is some(lane) { not @queue_of(lane.source).is_empty() }
  @lanes.is_empty()
}

// Returns all that's waiting, with each talker's in order.
pub fn Level.contents(self) -> List<Waiting> {
  claim result == @items()

  @lanes.flat_map(lane => lane.contents())
}

pub spec fn Level.items(self) -> [Waiting] {
  claim every talker: DeviceId { said_by(talker, result) == @queue_of(talker) } by {
    lanes_keep_order(@lanes, talker)
  }

  @lanes.flat_map(lane => lane.items())
}

pub spec fn said_by(talker: DeviceId, items: [Waiting]) -> [Waiting] {
  items.filter(item => item.source == talker)
}

// All lanes earn credit together, until one can pay for its first report, which is returned.
pub fn Level.next(edit self) -> Waiting? {
  claim never panics

  // What's returned was first in its talker's queue and has left it, and nothing else has moved.
  claim every talker: DeviceId {
    (old self).queue_of(talker) == only_from(talker, result) + @queue_of(talker)
  }

  claim if result is some(item) { (old self).holds(item) } else { (old self).is_empty() }
  claim every item: Waiting {
    if @holds(item) { (old self).holds(item) }
  }

  claim every item: Waiting {
    if (old self).holds(item) { @holds(item) or result == item }
  }

  winner = try @lanes.find_min_by(lane => lane.shortfall())
  earned = @lanes[winner].shortfall()
  for edit lane in @lanes {
    invariant differ_only_in_credit(old @lanes, @lanes)

    lane.credit = u32.of(lane.credit + earned) else panic("no lane earns more than it lacks")
  }

  edit paying = @lanes[winner]
  paying.credit =
    u32.of(Int(paying.credit) - paying.first().report.size) else panic("it has earned enough")
  prove every talker: DeviceId { queue_in(@lanes, talker) == queue_in(old @lanes, talker) }
  remove_from(edit @lanes, winner, :to_send)
}

pub spec fn only_from(talker: DeviceId, item: Waiting?) -> [Waiting] {
  if item is some(waiting) and waiting.source == talker { [waiting] } else { [] }
}

fn remove_from(edit lanes: List<Lane>, index: Int, removal: Removal) -> Waiting {
  require 0 <= index < lanes.size
  proved require are_tidy(lanes)
  claim total_of(lanes) == total_of(old lanes) - result.report.size
  claim are_tidy(lanes) and result.source == (old lanes)[index].source
  claim every talker: DeviceId {
    talker == result.source or queue_in(lanes, talker) == queue_in(old lanes, talker)
  }

  claim removal.order(queue_in(old lanes, result.source))
    == [result] + removal.order(queue_in(lanes, result.source))
  claim bytes_in(queue_in(lanes, result.source)) <= bytes_in(queue_in(old lanes, result.source))

  edit lane = lanes[index]
  waiting = lane.remove(removal)
  if lane.is_empty() { _ = lanes.remove(index) }
  waiting
}

// Gives each talker the credit that it had in `earlier`, and its place there, which settles ties.
pub fn Level.keep_turns_from(edit self, earlier: Level) {
  claim @bytes() == (old self).bytes()
  claim every talker: DeviceId { @queue_of(talker) == (old self).queue_of(talker) }

  for edit lane in @lanes {
    invariant differ_only_in_credit(old @lanes, @lanes)

    if earlier.lanes.first_where(each => each.source == lane.source) is some(same) {
      lane.credit = same.credit
    }
  }

  spec unsorted = @lanes
  @lanes.sort_by_int(lane => {
    earlier.lanes.find_where(each => each.source == lane.source) else earlier.lanes.size
  })

  proof order_of_lanes_is_free(unsorted, @lanes)
}

spec fn differ_only_in_credit(earlier: [Lane], later: [Lane]) -> Bool {
  later.size == earlier.size and total_of(later) == total_of(earlier) and every i, lane in later {
    lane.source == earlier[i].source
      and lane.size == earlier[i].size
      and lane.distress.items() == earlier[i].distress.items()
      and lane.ordinary.items() == earlier[i].ordinary.items()
  }
}

// Adds a report. If there's no room, the talker with the most waiting loses its oldest ordinary
// report, or if it has none its oldest distress report. The report's lane gets at least `credit`.
pub fn Level.add(edit self, waiting: Waiting, credit: u32 = 0) {
  spec added = as_queued((old self).queue_of(waiting.source), waiting)
  claim is_added(old self, waiting, self)
  claim every item: Waiting {
    if @holds(item) { item == added or (old self).holds(item) }
  }

  // A reading's stale one is gone, whether or not there's room.
  claim every item in @queue_of(waiting.source) {
    item == added or not is_replaced_by(item, waiting)
  }

  // While there's room, nothing is lost but a stale reading.
  spec has_room = (old self).bytes() + waiting.report.size <= capacity
  claim if has_room { @holds(added) }
  claim every item: Waiting {
    if has_room and (old self).holds(item) { @holds(item) or is_replaced_by(item, waiting) }
  }

  // A distress report is never lost while its talker still has an ordinary one here.
  claim every item: Waiting {
    if item.report.is_distress and (item == added or (old self).holds(item)) {
      @holds(item) or ordinary_in(@queue_of(item.source)).is_empty()
    }
  }

  join_lane(edit @lanes, waiting, credit)
  spec full = @lanes
  prove every item: Waiting {
    if queue_in(full, item.source).has(item) { item == added or (old self).holds(item) }
  }

  prove every item: Waiting {
    if item == added or (old self).holds(item) {
      queue_in(full, item.source).has(item) or is_replaced_by(item, waiting)
    }
  }

  prove queue_in(full, waiting.source).has(added)
  prove has_nothing_stale(queue_in(full, waiting.source))
  prove every item in queue_in(full, waiting.source) {
    item == added or not is_replaced_by(item, waiting)
  }

  make_room(edit @lanes)
  prove every talker: DeviceId { is_fair_cut(@queue_of(talker), queue_in(full, talker)) } by {
    cut_spares_distress(@queue_of(talker), queue_in(full, talker))
  }

  prove every item: Waiting {
    if @holds(item) { queue_in(full, item.source).has(item) }
  } by {
    cut_spares_distress(@queue_of(item.source), queue_in(full, item.source))
  }
}

// Says what adding a report does. While there's room, it joins its talker's queue, and nothing
// else changes. If there isn't, a talker with the most waiting may also lose some.
pub spec fn is_added(earlier: Level, waiting: Waiting, later: Level) -> Bool {
  has_room = earlier.bytes() + waiting.report.size <= capacity
  later.bytes() <= earlier.bytes() + waiting.report.size and every talker: DeviceId {
    queue = earlier.queue_of(talker)
    owed = if talker == waiting.source { joined(queue, waiting) } else { queue }
    has_most = has_none_over(later.lanes, bytes_in(owed))
    later.queue_of(talker) == owed
      or (not has_room and has_most and is_cut_from(later.queue_of(talker), owed))
  }
}

spec fn has_none_over(lanes: [Lane], limit: Int) -> Bool {
  every talker: DeviceId { bytes_in(queue_in(lanes, talker)) <= limit }
}

fn join_lane(edit lanes: List<Lane>, waiting: Waiting, credit: u32) {
  proved require are_tidy(lanes), total_of(lanes) <= capacity
  claim are_tidy(lanes) and total_of(lanes) <= total_of(old lanes) + waiting.report.size
  claim every talker: DeviceId {
    queue = queue_in(old lanes, talker)
    queue_in(lanes, talker) == if talker == waiting.source { joined(queue, waiting) } else { queue }
  }

  source = waiting.source
  if not lanes.any(lane => lane.source == source) { lanes.push(Lane.new(source)) }
  edit lane = lanes.first_where(each => each.source == source) else panic("it was just added")
  lane.credit = max(lane.credit, credit)
  lane.add(waiting)
}

fn make_room(edit lanes: List<Lane>) {
  proved require are_tidy(lanes), total_of(lanes) <= capacity + (1 << 32)
  claim are_tidy(lanes) and total_of(lanes) <= min(total_of(old lanes), capacity)
  claim if total_of(old lanes) <= capacity { lanes == old lanes }
  claim every talker: DeviceId {
    is_cut_from(queue_in(lanes, talker), queue_in(old lanes, talker))
  }

  claim every talker: DeviceId {
    owed = queue_in(old lanes, talker)
    queue_in(lanes, talker) == owed or has_none_over(lanes, bytes_in(owed))
  }

  // The last report to be dropped wouldn't have fitted.
  claim lanes == old lanes or any talker: DeviceId { had_to_lose(talker, old lanes, lanes) }

  while is_overfull(lanes) {
    invariant every talker: DeviceId {
      is_cut_from(queue_in(lanes, talker), queue_in(old lanes, talker))
    }

    fullest = lanes.find_max_by(lane => lane.size) else panic("some lane has the bytes")
    spec loser = lanes[fullest]
    prove has_none_over(lanes, loser.size)

    _ = remove_from(edit lanes, fullest, :for_room)

    prove had_to_lose(loser.source, old lanes, lanes)
  }
}

fn is_overfull(lanes: [Lane]) -> Bool {
  proved require are_tidy(lanes), total_of(lanes) <= capacity + (1 << 32)
  claim result == (total_of(lanes) > capacity)

  var total = 0
  for lane in lanes { total += lane.size }

  total > capacity
}

spec fn had_to_lose(talker: DeviceId, earlier: [Lane], later: [Lane]) -> Bool {
  owed = in_losing_order(queue_in(earlier, talker))
  last_lost =
    owed.get(owed.size - in_losing_order(queue_in(later, talker)).size - 1) else return false
  total_of(later) + last_lost.report.size > capacity
}

pub fn Level.drop_expired(edit self, max_wait: MaxWait, now: MonotonicTime) {
  claim is_unexpired_part(old self, max_wait, now, self)

  @drop_ordinary(item => now > item.good_until(max_wait))
}

pub spec fn is_unexpired_part(
  earlier: Level,
  max_wait: MaxWait,
  now: MonotonicTime,
  later: Level,
) -> Bool {
  later.bytes() <= earlier.bytes() and every talker: DeviceId {
    later.queue_of(talker) == unexpired(earlier.queue_of(talker), max_wait, now)
  }
}

pub fn Level.first_expiry(self, max_wait: MaxWait) -> MonotonicTime {
  claim every item: Waiting {
    if @holds(item) { result <= item.good_until(max_wait) }
  }

  var first = MonotonicTime.distant_future()
  for done, lane in @lanes {
    invariant every one in @lanes[..done] {
      every item in one.items() { first <= item.good_until(max_wait) }
    }

    first = min(first, lane.first_expiry(max_wait))
  }

  first
}

// Drops all that waits of a group's types.
pub fn Level.drop_group(edit self, rule: Rule) {
  claim every talker: DeviceId {
    @queue_of(talker) == outside((old self).queue_of(talker), rule)
  }

  has_any = @lanes.any(lane => {
    lane.ordinary.any(item => item.report.subject is not none and rule.has(item.report.kind()))
  })

  prove every item: Waiting {
    if rule.has(item.report.kind()) {
      item.report.subject is not none and not item.report.is_distress
    }
  } by {
    group.has_only_readings(rule, item.report)
  }

  if not has_any {
    prove every talker: DeviceId { outside(@queue_of(talker), rule) == @queue_of(talker) } by {
      prove every item in @queue_of(talker) { not rule.has(item.report.kind()) }
    }

    return
  }

  @drop_ordinary(item => rule.has(item.report.kind()))
  prove every talker: DeviceId {
    @queue_of(talker) == outside((old self).queue_of(talker), rule)
  } by {
    only_readings_are_inside((old self).queue_of(talker), rule)
  }
}

// Returns the reports that aren't of a group's types.
pub spec fn outside(items: [Waiting], rule: Rule) -> [Waiting] {
  items.filter(item => not rule.has(item.report.kind()))
}

fn Level.drop_ordinary(edit self, is_dropped: fn(Waiting) -> Bool) {
  claim @bytes() <= (old self).bytes()
  claim every talker: DeviceId {
    @queue_of(talker) == less_ordinary((old self).queue_of(talker), is_dropped)
  }

  var kept = List<Lane>()
  for done, lane in take replace(edit @lanes, []) {
    invariant are_tidy(kept) and total_of(kept) <= total_of((old @lanes)[..done])
    invariant every one in kept {
      any other in (old @lanes)[..done] { other.source == one.source }
    }

    invariant every talker: DeviceId {
      queue_in(kept, talker) == less_ordinary(queue_in((old @lanes)[..done], talker), is_dropped)
    }

    var rest = lane
    rest.drop_ordinary(is_dropped)
    if not rest.is_empty() { kept.push(rest) }
  }

  @lanes = kept
}
