// All of a port's ended connections share one lane, so connecting again and again gains nothing.
// This moves what a connection leaves to that lane, and drops the readings there that a later
// connection outdates.
part of level

// Moves what a connection left to the lane of its port's ended connections. That keeps its own
// credit, since it would otherwise gain some from every connection.
pub fn Level.move_to_ended(edit self, id: ConnectionId) {
  claim is_moved_to_ended(old self, id, self)

  open = LaneId.open(id)
  ended = LaneId.ended_on(id.port)
  proof keeps_itself(@queue_of(ended))
  index = @lanes.find_where(each => each.id == open) else return
  left = take_lane(edit @lanes, index)
  found = @lanes.find_where(each => each.id == ended)
  var lane = if found is some(at) {
    take_lane(edit @lanes, at)
  } else {
    Lane.new(ended, left.credit)
  }

  prove left.items() == (old self).queue_of(open) and lane.items() == (old self).queue_of(ended)
  prove 0 <= left.size <= capacity and 0 <= lane.size <= capacity - left.size
  merge_lane(edit lane, id, left)
  prove lane.items().size > 0 by { prove (lane.items() + left.items()).has(left.items()[0]) }
  put_lane(edit @lanes, found else index, lane)
}

pub spec fn is_moved_to_ended(earlier: Level, id: ConnectionId, later: Level) -> Bool {
  open = LaneId.open(id)
  ended = LaneId.ended_on(id.port)
  later.bytes() <= earlier.bytes()
    and later.queue_of(open).is_empty()
    and are_kept_from(later.queue_of(ended), earlier.queue_of(ended) + earlier.queue_of(open))
    and every other: LaneId {
      other == open or other == ended or later.queue_of(other) == earlier.queue_of(other)
    }
}

// Merges in the whole lane of a connection that has ended, a report at a time.
fn merge_lane(edit ended: Lane, id: ConnectionId, left: Lane) {
  require 0 <= left.size <= capacity and 0 <= ended.size <= capacity - left.size
  proved require ended.id == :ended_on(id.port), left.id == :open(id)
  claim ended.id == old ended.id and 0 <= ended.size <= old ended.size + left.size
  claim are_kept_from(ended.items(), (old ended).items() + left.items())

  items = left.contents()
  proof keeps_itself(ended.items())
  for done, item in items {
    invariant ended.id == old ended.id
      and 0 <= ended.size <= old ended.size + bytes_in(items[..done])

    // The lane has what it had and what it has merged so far, less the rivals that have lost.
    invariant are_kept_from(ended.items(), (old ended).items() + items[..done])

    spec earlier = ended.items()
    merge_report(edit ended, id, item)
    proof one_more_is_kept((old ended).items() + items[..done], earlier, item, ended.items())
  }
}

// Merges in one report, by its arrival. Of two readings of one subject, the later connection's
// stays, with the earlier arrival.
fn merge_report(edit ended: Lane, id: ConnectionId, left: Waiting) {
  require 0 <= ended.size <= capacity
  proved require ended.id == :ended_on(id.port), left.sender == :open(id)
  claim ended.id == old ended.id and 0 <= ended.size <= old ended.size + left.report.size
  claim are_kept_from(ended.items(), (old ended).items() + [left])

  var kept = Waiting { ..left, sender: :ended(id) }
  spec var gone = left
  if ended.find_stale(left.report) is some(index) {
    rival = ended.remove_stale(index)
    spec gone = rival
    if rival.sender.is_later_than(left.sender) { kept = copy rival }
    kept.arrival = min(left.arrival, rival.arrival)
  }

  spec rest = ended.items()
  ended.insert_by_arrival(kept)
  proof one_of_two_is_kept((old ended).items(), left, gone, rest, kept, ended.items())
}

// Says that the same reports wait as before, except for readings that have given way to one from a
// connection that was opened no earlier.
pub spec fn are_kept_from(later: [Waiting], earlier: [Waiting]) -> Bool {
  (every item in later {
    any one in earlier { is_same_report(item, one) }
  })
    and every one in earlier {
      any item in later {
        is_same_report(item, one)
          or (is_replaced_by(one, item) and not one.sender.is_later_than(item.sender))
      }
    }
}

// A report can move to another lane, and take an earlier arrival.
pub spec fn is_same_report(later: Waiting, earlier: Waiting) -> Bool {
  later.report == earlier.report
    and later.sender.connection() == earlier.sender.connection()
    and later.since == earlier.since
    and later.arrival <= earlier.arrival
}

// What a reading takes over from the one that it outdates. There's credit only if that was the last
// in its lane, or a reading that always comes by a new connection might never save up its turn.
pub data Turn { arrival: Int, credit: u32 }

// A device that reconnects is given a new lane, where its new reading would overtake its old one.
// So this drops the reading that `fresh` outdates, if there's one.
pub fn Level.drop_outdated(edit self, sender: Sender, fresh: Report) -> Turn? {
  claim every lane_id: LaneId {
    @queue_of(lane_id) == up_to_date((old self).queue_of(lane_id), sender, fresh)
  }

  claim @bytes() <= (old self).bytes()
  claim if result is some(turn) {
    any item: Waiting { (old self).holds(item) and item.arrival == turn.arrival }
  }

  if @lanes.is_empty() { return none }  // Most levels are, and each reading visits them all.
  ended = LaneId.ended_on(try sender.port())
  prove every lane_id: LaneId {
    lane_id == ended or up_to_date(@queue_of(lane_id), sender, fresh) == @queue_of(lane_id)
  } by {
    prove every item in @queue_of(lane_id) { item.lane_id() == lane_id }
  }

  index = try @lanes.find_where(each => each.id == ended)
  stale = try @lanes[index].find_stale(fresh)
  if @lanes[index].ordinary[stale].sender.is_later_than(sender) {
    proof none_is_outdated(@queue_of(ended), @lanes[index].distress.size + stale, sender, fresh)
    return none
  }

  var lane = take_lane(edit @lanes, index)
  spec earlier = lane
  prove 0 <= lane.size <= capacity
  gone = lane.remove_stale(stale)
  proof just_one_is_outdated(earlier.items(), earlier.distress.size + stale, sender, fresh)
  prove lane.items() == up_to_date(earlier.items(), sender, fresh) and (old self).holds(gone)
  prove earlier.items() == (old self).queue_of(ended)
  prove lane.is_empty() == lane.items().is_empty()
  if lane.is_empty() { return Turn { arrival: gone.arrival, credit: lane.credit } }
  put_lane(edit @lanes, index, lane)
  Turn { arrival: gone.arrival, credit: 0 }
}

// A reading outdates those of its subject that came by an earlier connection to its port, if that
// has ended.
pub spec fn up_to_date(items: [Waiting], sender: Sender, fresh: Report) -> [Waiting] {
  items.filter(item => {
    item.report.subject is none
      or item.report.subject != fresh.subject
      or item.sender is not :ended(_)
      or item.sender.port() != sender.port()
      or item.sender.is_later_than(sender)
  })
}

fn take_lane(edit lanes: List<Lane>, index: Size) -> Lane {
  require index < lanes.size
  proved require are_tidy(lanes)
  claim result == (old lanes)[index] and result.items() == queue_in(old lanes, result.id)
  claim are_tidy(lanes) and 0 <= total_of(lanes) == total_of(old lanes) - result.size
  claim lanes.size == old lanes.size - 1 and 0 <= result.size <= total_of(old lanes)
  claim every lane in lanes { lane.id != result.id }
  claim every lane_id: LaneId {
    queue_in(lanes, lane_id) == if lane_id == result.id { [] } else { queue_in(old lanes, lane_id) }
  }

  lanes.remove(index)
}

fn put_lane(edit lanes: List<Lane>, index: Size, take lane: Lane) {
  require index <= lanes.size
  proved require are_tidy(lanes),
    lane.items().size > 0 and lane.size >= 0,
    every other in lanes { other.id != lane.id }
  claim are_tidy(lanes) and total_of(lanes) == total_of(old lanes) + old lane.size
  claim every lane_id: LaneId {
    queue_in(lanes, lane_id)
      == if lane_id == old lane.id { (old lane).items() } else { queue_in(old lanes, lane_id) }
  }

  lanes.insert(index, lane)
}
