// All of a port's ended connections share one lane, so connecting again and again gains nothing.
// This moves what a connection leaves to that lane, and drops the readings there that a later
// connection outdates.
part of level

// Moves what a connection left to the lane of its port's ended connections. That keeps its own
// credit, since it would otherwise gain some from every connection.
pub fn Level.move_to_ended(edit self, id: DeviceId) {
  require not id.has_ended()
  claim is_moved_to_ended(old self, id, self)

  ended = device.ended_on(id.port)
  proof keeps_itself(@queue_of(ended))
  index = @lanes.find_where(each => each.source == id) else return
  left = take_lane(edit @lanes, index)
  found = @lanes.find_where(each => each.source == ended)
  var lane = if found is some(at) {
    take_lane(edit @lanes, at)
  } else {
    Lane.new(ended, left.credit)
  }

  prove left.items() == (old self).queue_of(id) and lane.items() == (old self).queue_of(ended)
  prove 0 <= left.size <= capacity and 0 <= lane.size <= capacity - left.size
  merge_lane(edit lane, left)
  prove lane.items().size > 0 by { prove (lane.items() + left.items()).has(left.items()[0]) }
  put_lane(edit @lanes, found else index, lane)
}

pub spec fn is_moved_to_ended(earlier: Level, id: DeviceId, later: Level) -> Bool {
  ended = device.ended_on(id.port)
  later.bytes() <= earlier.bytes()
    and later.queue_of(id).is_empty()
    and are_kept_from(later.queue_of(ended), earlier.queue_of(ended) + earlier.queue_of(id))
    and every other: DeviceId {
      other == id or other == ended or later.queue_of(other) == earlier.queue_of(other)
    }
}

// Merges in the whole lane of a connection that has ended, a report at a time.
fn merge_lane(edit ended: Lane, left: Lane) {
  require 0 <= left.size <= capacity and 0 <= ended.size <= capacity - left.size
  claim ended.source == old ended.source and 0 <= ended.size <= old ended.size + left.size
  claim are_kept_from(ended.items(), (old ended).items() + left.items())

  items = left.contents()
  proof keeps_itself(ended.items())
  for done, item in items {
    invariant ended.source == old ended.source
      and 0 <= ended.size <= old ended.size + bytes_in(items[..done])

    // The lane has what it had and what it has merged so far, less the rivals that have lost.
    invariant are_kept_from(ended.items(), (old ended).items() + items[..done])

    spec earlier = ended.items()
    merge_report(edit ended, item)
    proof one_more_is_kept((old ended).items() + items[..done], earlier, item, ended.items())
  }
}

// Merges in one report, by its arrival. Of two readings of one subject, the later connection's
// stays, with the earlier arrival.
fn merge_report(edit ended: Lane, left: Waiting) {
  require 0 <= ended.size <= capacity
  claim ended.source == old ended.source and 0 <= ended.size <= old ended.size + left.report.size
  claim are_kept_from(ended.items(), (old ended).items() + [left])

  var kept = Waiting { ..left, source: ended.source }
  spec var gone = left
  if ended.find_stale(left.report) is some(index) {
    rival = ended.remove_stale(index)
    spec gone = rival
    if rival.connection > left.connection { kept = copy rival }
    kept.arrival = min(left.arrival, rival.arrival)
  }

  spec rest = ended.items()
  ended.insert_by_arrival(kept)
  proof one_of_two_is_kept((old ended).items(), left, gone, rest, kept, ended.items())
}

// Says that the same reports wait as before, except for readings that have given way to one from a
// connection that was opened no earlier.
pub spec fn are_kept_from(later: [Waiting], earlier: [Waiting]) -> Bool {
  (every item in later {
    any one in earlier { is_same_report(item, one) }
  })
    and every one in earlier {
      any item in later {
        is_same_report(item, one)
          or (is_replaced_by(one, item) and item.connection >= one.connection)
      }
    }
}

// A report can move to another lane, and take an earlier arrival.
pub spec fn is_same_report(later: Waiting, earlier: Waiting) -> Bool {
  later.report == earlier.report
    and later.connection == earlier.connection
    and later.since == earlier.since
    and later.arrival <= earlier.arrival
}

// What a reading takes over from the one that it outdates. There's credit only if that was the last
// in its lane, or a reading that always comes by a new connection might never save up its turn.
pub data Turn { arrival: Int, credit: u32 }

pub fn Level.drop_outdated(edit self, source: DeviceId, fresh: Report) -> Turn? {
  claim every talker: DeviceId {
    @queue_of(talker) == up_to_date((old self).queue_of(talker), source, fresh)
  }

  claim @bytes() <= (old self).bytes()
  claim if result is some(turn) {
    any item: Waiting { (old self).holds(item) and item.arrival == turn.arrival }
  }

  index = try @lanes.find_where(each => each.source == device.ended_on(source.port))
  stale = try @lanes[index].find_stale(fresh)
  if @lanes[index].ordinary[stale].connection > source.number { return none }

  prove every talker: DeviceId {
    talker == device.ended_on(source.port)
      or up_to_date(@queue_of(talker), source, fresh) == @queue_of(talker)
  } by {
    prove every item in @queue_of(talker) { item.source == talker }
  }

  var lane = take_lane(edit @lanes, index)
  spec earlier = lane
  prove 0 <= lane.size <= capacity
  gone = lane.remove_stale(stale)
  proof just_one_is_outdated(earlier.items(), earlier.distress.size + stale, source, fresh)
  prove lane.items() == up_to_date(earlier.items(), source, fresh) and (old self).holds(gone)
  prove earlier.items() == (old self).queue_of(device.ended_on(source.port))
  prove lane.is_empty() == lane.items().is_empty()
  if lane.is_empty() { return Turn { arrival: gone.arrival, credit: lane.credit } }
  put_lane(edit @lanes, index, lane)
  Turn { arrival: gone.arrival, credit: 0 }
}

// A reading outdates those of its subject that came by an earlier connection to its port, if that
// has ended.
pub spec fn up_to_date(items: [Waiting], source: DeviceId, fresh: Report) -> [Waiting] {
  items.filter(item => {
    item.report.subject is none
      or item.report.subject != fresh.subject
      or item.source != device.ended_on(source.port)
      or item.connection > source.number
  })
}

fn take_lane(edit lanes: List<Lane>, index: Size) -> Lane {
  require index < lanes.size
  proved require are_tidy(lanes)
  claim result == (old lanes)[index] and result.items() == queue_in(old lanes, result.source)
  claim are_tidy(lanes) and 0 <= total_of(lanes) == total_of(old lanes) - result.size
  claim lanes.size == old lanes.size - 1 and 0 <= result.size <= total_of(old lanes)
  claim every lane in lanes { lane.source != result.source }
  claim every talker: DeviceId {
    queue_in(lanes, talker)
      == if talker == result.source { [] } else { queue_in(old lanes, talker) }
  }

  lanes.remove(index)
}

fn put_lane(edit lanes: List<Lane>, index: Size, take lane: Lane) {
  require index <= lanes.size
  proved require are_tidy(lanes),
    lane.items().size > 0 and lane.size >= 0,
    every other in lanes { other.source != lane.source }
  claim are_tidy(lanes) and total_of(lanes) == total_of(old lanes) + old lane.size
  claim every talker: DeviceId {
    queue_in(lanes, talker)
      == if talker == old lane.source { (old lane).items() } else { queue_in(old lanes, talker) }
  }

  lanes.insert(index, lane)
}
