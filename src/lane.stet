// The reports that wait for one listener at one priority, from one sender or from all of a port's
// ended connections. A reading is stale once a newer one of its subject has come.
part proofs/lane

import ./report { Report }
import ./sender { LaneId }
import ./waiting { MaxWait, Waiting }

// This is the room that the lanes at one priority share. The largest report fits in it, and a 4800
// baud line takes over two minutes to carry it.
pub const capacity = 64 << 10

// `size` is the bytes that are waiting. `credit` is the bytes of the line that the lane has earned
// and not yet spent. It pays before it sends, so an empty lane owes nothing and can be removed.
pub type Lane {
  pub readonly id: LaneId,
  pub readonly distress: Deque<Waiting> = Deque(),  // These are sent first, and lost last.
  pub readonly ordinary: Deque<Waiting> = Deque(),
  pub readonly size: Int = 0,
  pub credit: u32 = 0,
}
  claim @size == bytes_in(@distress.items()) + bytes_in(@ordinary.items())
  claim every item in @distress { item.lane_id() == @id and item.report.is_distress }
  claim every item in @ordinary { item.lane_id() == @id and not item.report.is_distress }
  claim has_nothing_stale(@ordinary.items())

// Returns what's waiting, in the order in which it would be sent.
pub spec fn Lane.items(self) -> [Waiting] {
  claim distress_in(result) == @distress.items() and ordinary_in(result) == @ordinary.items()
  claim has_nothing_stale(result) and bytes_in(result) == @size

  proof are_told_apart(@ordinary.items(), @distress.items())

  @distress.items() + @ordinary.items()
}

pub spec fn distress_in(items: [Waiting]) -> [Waiting] {
  items.filter(item => item.report.is_distress)
}

pub spec fn ordinary_in(items: [Waiting]) -> [Waiting] {
  items.filter(item => not item.report.is_distress)
}

// Returns whether no distress report waits behind an ordinary one.
pub spec fn has_distress_first(queue: [Waiting]) -> Bool {
  queue == distress_in(queue) + ordinary_in(queue)
}

pub spec fn bytes_in(items: [Waiting]) -> Int { items.sum(item => Int(item.report.size)) }

pub fn Lane.new(id: LaneId, credit: u32 = 0) -> Lane { Lane { id, credit } }

// Returns what's waiting, in the order in which it would be sent.
pub fn Lane.contents(self) -> List<Waiting> {
  claim result == @items()

  @distress.into_list() + @ordinary.into_list()
}

pub fn Lane.is_empty(self) -> Bool { @distress.is_empty() and @ordinary.is_empty() }

pub fn Lane.first(self) -> read Waiting {
  @distress.first() else @ordinary.first() else panic("an empty lane is removed")
}

// Returns the credit that the lane still needs for its first report.
pub fn Lane.shortfall(self) -> Int { max(Int(@first().report.size) - @credit, 0) }

pub spec fn is_replaced_by(stale: Waiting, fresh: Waiting) -> Bool {
  stale.report.subject is not none and stale.report.subject == fresh.report.subject
}

// Returns whether there's at most one reading of each subject.
pub spec fn has_nothing_stale(queue: [Waiting]) -> Bool {
  every i, one in queue {
    every j, other in queue { i == j or not is_replaced_by(one, other) }
  }
}

// Returns where the reading of `fresh`'s subject is among the ordinary reports, if there's one.
pub fn Lane.find_stale(self, fresh: Report) -> Size? {
  claim if result is some(index) { index < @ordinary.size }
  claim result == @ordinary.items().find_where(item => {
    fresh.subject is not none and item.report.subject == fresh.subject
  })

  if fresh.subject is none { return none }
  for index, item in @ordinary {
    if item.report.subject == fresh.subject { return index }
  }

  none
}

pub fn Lane.remove_stale(edit self, index: Size) -> Waiting {
  require index < @ordinary.size and 0 <= @size <= capacity
  claim result == (old @ordinary)[index] and @size == old @size - result.report.size and @size >= 0
  claim @id == old @id and @distress.items() == (old @distress).items()
  claim @ordinary.items() == (old @ordinary).items()[..index] + (old @ordinary).items()[index + 1..]
  claim every item in @items() {
    (old self).items().has(item) and not is_replaced_by(item, result)
  }

  claim every item in (old self).items() { item == result or @items().has(item) }

  stale = @ordinary.remove(index)
  @size -= stale.report.size
  stale
}

// A reading takes the place of its stale one. At the back, a subject that's updated often would
// never reach the front.
pub fn Lane.add(edit self, waiting: Waiting) {
  require 0 <= @size <= capacity
  proved require waiting.lane_id() == @id
  spec added = as_queued((old self).items(), waiting)
  claim @items() == joined((old self).items(), waiting)
  claim @id == old @id and @items().has(added) and @size <= old @size + waiting.report.size
  claim every item in @items() { item == added or (old self).items().has(item) }

  // Only a reading of the same subject gives way.
  claim every item in (old self).items() { @items().has(item) or is_replaced_by(item, waiting) }

  proof find_join(@distress.items(), @ordinary.items(), item => is_replaced_by(item, waiting))
  prove @distress.items().find_where(item => is_replaced_by(item, waiting)) is none
  if @find_stale(waiting.report) is some(index) {
    @size += Int(waiting.report.size) - @ordinary[index].report.size
    arrival = min(waiting.arrival, @ordinary[index].arrival)
    return @ordinary.set(index, Waiting { ..waiting, arrival })
  }

  @size += waiting.report.size
  if waiting.report.is_distress {
    @distress.push_back(waiting)
  } else {
    @ordinary.push_back(waiting)
  }
}

// Returns a lane's queue once a report has taken its stale one's place, or else joined the back.
// A distress report goes behind only the other distress reports.
pub spec fn joined(queue: [Waiting], fresh: Waiting) -> [Waiting] {
  claim result.has(as_queued(queue, fresh))
    and every item in result { item == as_queued(queue, fresh) or queue.has(item) }
  claim every item in queue { result.has(item) or is_replaced_by(item, fresh) }

  if fresh.report.is_distress { return distress_in(queue) + [fresh] + ordinary_in(queue) }
  index = queue.find_where(item => is_replaced_by(item, fresh)) else return queue + [fresh]
  queue.with_item_at(index, as_queued(queue, fresh))
}

// Returns a report as it waits in a queue, where it has its stale one's arrival if that's earlier.
pub spec fn as_queued(queue: [Waiting], fresh: Waiting) -> Waiting {
  claim result == Waiting { ..fresh, arrival: result.arrival } and result.arrival <= fresh.arrival

  index = queue.find_where(item => is_replaced_by(item, fresh)) else return fresh
  Waiting { ..fresh, arrival: min(fresh.arrival, queue[index].arrival) }
}

pub fn Lane.insert_by_arrival(edit self, waiting: Waiting) {
  require @size <= capacity
  proved require waiting.lane_id() == @id,
    every item in @items() { not is_replaced_by(item, waiting) }
  claim @id == old @id and @size == old @size + waiting.report.size
  claim every item: Waiting {
    @items().has(item) == (item == waiting or (old self).items().has(item))
  }

  @size += waiting.report.size
  edit queue = if waiting.report.is_distress { @distress } else { @ordinary }
  var index = queue.size
  while index > 0 and queue[index - 1].arrival > waiting.arrival { index -= 1 }
  queue.insert(index, waiting)
}

pub type Removal = to_send | for_room

pub spec fn Removal.order(self, queue: [Waiting]) -> [Waiting] {
  if self is :to_send { queue } else { in_losing_order(queue) }
}

pub fn Lane.remove(edit self, removal: Removal) -> Waiting {
  proved require @items().size > 0
  claim removal.order((old self).items()) == [result] + removal.order(@items())
  claim @id == old @id and result.lane_id() == @id
  claim @size == old @size - result.report.size and @size >= 0

  is_distress = match removal {
    :to_send => not @distress.is_empty()
    :for_room => @ordinary.is_empty()
  }

  waiting = if is_distress { @distress.remove(0) } else { @ordinary.remove(0) }
  @size -= waiting.report.size
  waiting
}

// Returns a lane's reports in the order in which it would lose them for room.
pub spec fn in_losing_order(queue: [Waiting]) -> [Waiting] {
  ordinary_in(queue) + distress_in(queue)
}

// Returns whether `rest` is `queue`, less any number of its first items.
pub spec fn is_rest_of(rest: [Waiting], queue: [Waiting]) -> Bool {
  rest.size <= queue.size and rest == queue[queue.size - rest.size..]
}

// Returns whether `rest` is `queue`, less its oldest ordinary reports. If it has none of those
// left, its oldest distress reports may be missing too.
pub spec fn is_cut_from(rest: [Waiting], queue: [Waiting]) -> Bool {
  is_rest_of(in_losing_order(rest), in_losing_order(queue))
}

pub fn Lane.first_expiry(self, max_wait: MaxWait) -> MonotonicTime {
  claim every item in @items() { result <= item.good_until(max_wait) }

  var first = MonotonicTime.distant_future()
  for done, item in @ordinary {
    invariant every one in @ordinary.items()[..done] { first <= one.good_until(max_wait) }

    first = min(first, item.good_until(max_wait))
  }

  first
}

// Drops the ordinary reports that pass the test. The distress reports all stay.
pub fn Lane.drop_ordinary(edit self, is_dropped: fn(Waiting) -> Bool) {
  require @size <= capacity
  claim @id == old @id and @items() == less_ordinary((old self).items(), is_dropped)
  claim 0 <= @size <= old @size

  proof filter_all(@distress.items(), item => item.report.is_distress or not is_dropped(item))
  if not @ordinary.any(is_dropped) {
    proof filter_all(@ordinary.items(), item => item.report.is_distress or not is_dropped(item))
    return
  }

  var size = @size
  for done, item in @ordinary {
    invariant size
      == @size
        - bytes_in(@ordinary.items()[..done])
        + bytes_in(less_ordinary(@ordinary.items()[..done], is_dropped))

    if is_dropped(item) { size -= item.report.size }
  }

  proof ordinary_is_filtered(@ordinary.items(), is_dropped)
  @ordinary.retain(item => not is_dropped(item))
  @size = size
}

pub spec fn less_ordinary(items: [Waiting], is_dropped: fn(Waiting) -> Bool) -> [Waiting] {
  items.filter(item => item.report.is_distress or not is_dropped(item))
}
