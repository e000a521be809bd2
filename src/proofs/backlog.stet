// The lemmas that show that a new choice keeps what's waiting, and what expires.
part of backlog

proof fn one_more_is_sorted(
  earlier: [Level],
  items: [Waiting],
  fresh: Waiting,
  chosen: Choice,
  later: [Level],
) {
  require are_sorted_into(earlier, items, chosen), is_added_to(earlier, fresh, chosen, later)
  require replaces_none(items, fresh), is_lost_after(items, fresh)
  claim are_sorted_into(later, items + [fresh], chosen)

  prove every index, level in later {
    is_filled_from(level, wanted_at(index + 1, chosen, items + [fresh]))
  } by {
    if priority_in(chosen, fresh.report) == index + 1 {
      one_more_fills(earlier[index], wanted_at(index + 1, chosen, items), fresh, level)
      prove wanted_at(index + 1, chosen, items + [fresh])
        == wanted_at(index + 1, chosen, items) + [fresh]
    } else {
      prove wanted_at(index + 1, chosen, items + [fresh]) == wanted_at(index + 1, chosen, items)
      prove is_filled_from(earlier[index], wanted_at(index + 1, chosen, items))
      prove every lane_id: LaneId { level.queue_of(lane_id) == earlier[index].queue_of(lane_id) }
    }
  }
}

proof fn one_more_fills(earlier: Level, items: [Waiting], fresh: Waiting, later: Level) {
  require is_filled_from(earlier, items),
    is_added(earlier, fresh, later),
    replaces_none(items, fresh),
    is_lost_after(items, fresh)
  claim is_filled_from(later, items + [fresh])

  queue = earlier.queue_of(fresh.lane_id())
  prove every item in queue { items.has(item) and item.lane_id() == fresh.lane_id() }
  joins_last_to_lose(queue, fresh)
  prove every lane_id: LaneId {
    owed = in_lane(lane_id, items + [fresh])
    kept = in_losing_order(later.queue_of(lane_id))
    kept == owed or (bytes_in(items + [fresh]) > 65_536 and is_rest_of(kept, owed))
  } by {
    prove in_lane(lane_id, items + [fresh]) == in_lane(lane_id, items) + only_in(lane_id, fresh)
  }
}

proof fn joins_last_to_lose(queue: [Waiting], fresh: Waiting) {
  require every item in queue { not is_replaced_by(item, fresh) }
  require is_lost_after(queue, fresh)
  claim in_losing_order(joined(queue, fresh)) == in_losing_order(queue) + [fresh]

  if fresh.report.is_distress {
    are_told_apart(ordinary_in(queue), distress_in(queue))
  } else {
    filter_none(queue, item => item.report.is_distress)
    prove joined(queue, fresh) == queue + [fresh]
  }
}

spec fn is_lost_after(items: [Waiting], fresh: Waiting) -> Bool {
  fresh.report.is_distress or every item in items { not item.report.is_distress }
}

proof fn ordinary_has_nothing_stale(items: [Waiting], lane_id: LaneId) {
  require has_nothing_stale(in_lane(lane_id, items))
  claim has_nothing_stale(in_lane(lane_id, ordinary_in(items)))

  if items.last() is some(last) {
    earlier = items[..items.size - 1]
    ordinary_has_nothing_stale(earlier, lane_id)
    if last.lane_id() == lane_id and not last.report.is_distress {
      prove every item in in_lane(lane_id, ordinary_in(earlier)) {
        in_lane(lane_id, earlier).has(item)
      }

      prove every item in in_lane(lane_id, earlier) {
        not is_replaced_by(item, last) and not is_replaced_by(last, item)
      }

      prove in_lane(lane_id, ordinary_in(items)) == in_lane(lane_id, ordinary_in(earlier)) + [last]
    }
  }
}

proof fn is_open_or_left(items: [Waiting], lane_id: LaneId) {
  claim if lane_id is :ended_on(_) {
    in_lane(lane_id, left_in(items)) == in_lane(lane_id, items)
  } else {
    in_lane(lane_id, open_in(items)) == in_lane(lane_id, items)
  }

  if not items.is_empty() { is_open_or_left(items[..items.size - 1], lane_id) }
}

proof fn moving_makes_none_stale(moved: [Waiting], items: [Waiting], lane_id: LaneId) {
  require is_moving_order(moved, items), has_nothing_stale(in_lane(lane_id, items))
  claim has_nothing_stale(in_lane(lane_id, moved))

  ordinary = ordinary_in(items)
  left = left_in(ordinary_in(moved))
  ordinary_has_nothing_stale(items, lane_id)
  is_open_or_left(ordinary, lane_id)
  if lane_id is :ended_on(_) {
    prove in_lane(lane_id, open_in(ordinary)).is_empty()
    prove is_permutation(in_lane(lane_id, left), in_lane(lane_id, ordinary))
    prove has_nothing_stale(in_lane(lane_id, left))
  } else {
    prove in_lane(lane_id, left).is_empty()
  }

  prove has_nothing_stale(in_lane(lane_id, open_in(ordinary) + left))
  prove every item in in_lane(lane_id, distress_in(moved)) { item.report.subject is none }
}

spec fn replaces_none(items: [Waiting], fresh: Waiting) -> Bool {
  every item in items {
    item.lane_id() != fresh.lane_id() or not is_replaced_by(item, fresh)
  }
}

proof fn replaces_none_before(items: [Waiting], index: Int) {
  require 0 <= index < items.size, has_nothing_stale(in_lane(items[index].lane_id(), items))
  claim replaces_none(items[..index], items[index])
}

// Readings of one subject have one type, so they can't be waiting at two priorities.
proof fn nothing_is_dropped(backlog: Backlog, count: Int, lane_id: LaneId) {
  require 0 <= count <= lowest_priority

  spec items = in_lane(lane_id, all_in(backlog.levels[..count]))
  claim has_nothing_stale(items)
  claim every item in items { (priority_in(backlog.chosen, item.report) else 10) <= count }

  if count > 0 {
    nothing_is_dropped(backlog, count - 1, lane_id)
    last = backlog.levels[count - 1]
    higher = in_lane(lane_id, all_in(backlog.levels[..count - 1]))
    prove items == higher + last.queue_of(lane_id)
    prove every item in last.queue_of(lane_id) {
      last.holds(item) and priority_in(backlog.chosen, item.report) == count
    }

    prove every one in higher {
      every other in last.queue_of(lane_id) {
        not is_replaced_by(one, other) and not is_replaced_by(other, one)
      }
    } by {
      subject_gives_kind(one.report, other.report)
    }
  }
}

proof fn subject_gives_kind(one: Report, other: Report) {
  claim if one.subject is not none and one.subject == other.subject { one.kind() == other.kind() }

  readings.subject_tells_readings_apart(one.parts[0], other.parts[0])
}

proof fn sorting_invents_none(earlier: Backlog, moved: [Waiting], later: Backlog, item: Waiting) {
  require is_moving_order(moved, all_in(earlier.levels)),
    are_sorted_into(later.levels, moved, later.chosen)
  claim if later.holds(item) { earlier.holds(item) }

  if later.levels.find_where(level => level.holds(item)) is some(index) {
    prove in_losing_order(later.levels[index].queue_of(item.lane_id())).has(item)
    prove in_lane(item.lane_id(), wanted_at(index + 1, later.chosen, moved)).has(item)
    prove moved.has(item)
    moving_invents_none(moved, all_in(earlier.levels))
    is_in_some_level(earlier.levels, item)
  }
}

proof fn is_in_some_level(levels: [Level], item: Waiting) {
  require all_in(levels).has(item)
  claim any level in levels { level.holds(item) }

  if levels.last() is some(last) {
    if last.items().has(item) {
      prove in_lane(item.lane_id(), last.items()).has(item)
    } else {
      is_in_some_level(levels[..levels.size - 1], item)
    }
  }
}

proof fn arrived_earlier(backlog: Backlog, moved: [Waiting]) {
  require is_moving_order(moved, all_in(backlog.levels))
  claim every item in moved { item.arrival < backlog.arrivals }

  prove every level in backlog.levels {
    every item in level.items() { item.arrival < backlog.arrivals }
  } by {
    prove in_lane(item.lane_id(), level.items()).has(item)
    prove level.holds(item)
  }

  prove every item in all_in(backlog.levels) { item.arrival < backlog.arrivals }
}

proof fn only_the_old_expire(
  earlier: [Level],
  max_wait: MaxWait,
  now: MonotonicTime,
  later: [Level],
  item: Waiting,
) {
  require are_unexpired_parts(earlier, max_wait, now, later)
  claim (any level in later { level.holds(item) })
    == (now <= item.good_until(max_wait) and any level in earlier { level.holds(item) })

  prove every index, level in earlier {
    later[index].holds(item) == (level.holds(item) and now <= item.good_until(max_wait))
  }
}

proof fn three_are_told_apart(open: [Waiting], left: [Waiting], distress: [Waiting]) {
  require every item in open { not item.report.is_distress and item.sender is not :ended(_) }
  require every item in left { not item.report.is_distress and item.sender is :ended(_) }
  require every item in distress { item.report.is_distress }
  claim distress_in(open + left + distress) == distress
  claim left_in(ordinary_in(open + left + distress)) == left

  are_told_apart(open + left, distress)
  prove left_in(open).is_empty() and left_in(left) == left
}

proof fn ending_invents_none(earlier: Level, id: ConnectionId, later: Level, item: Waiting) {
  require is_moved_to_ended(earlier, id, later)
  claim if later.holds(item) {
    any one: Waiting {
      earlier.holds(one) and is_same_report(item, one) and has_same_origin(item, one)
    }
  }

  ended = LaneId.ended_on(id.port)
  prove is_same_report(item, item)
  prove every one in earlier.queue_of(ended) + earlier.queue_of(:open(id)) {
    earlier.holds(one) and one.sender.port() == id.port
  }
}

proof fn only_its_priority_is_outdated(
  backlog: Backlog,
  index: Int,
  sender: Sender,
  fresh: Report,
) {
  require 0 <= index < backlog.levels.size
  claim priority_in(backlog.chosen, fresh) == index + 1
    or would_hold_up(backlog.chosen, fresh)
    or every lane_id: LaneId {
      queue = backlog.levels[index].queue_of(lane_id)
      up_to_date(queue, sender, fresh) == queue
    }

  level = backlog.levels[index]
  if priority_in(backlog.chosen, fresh) != index + 1 and not would_hold_up(backlog.chosen, fresh) {
    prove every lane_id: LaneId {
      up_to_date(level.queue_of(lane_id), sender, fresh) == level.queue_of(lane_id)
    } by {
      prove every item in level.queue_of(lane_id) {
        item.report.subject is none or item.report.subject != fresh.subject
      } by {
        prove level.holds(item)
        subject_gives_kind(item.report, fresh)
      }
    }
  }
}

proof fn moving_invents_none(moved: [Waiting], items: [Waiting]) {
  require is_moving_order(moved, items)
  claim every item in moved { items.has(item) }

  prove every item in left_in(ordinary_in(moved)) { left_in(ordinary_in(items)).has(item) }
  prove every item in distress_in(moved) { distress_in(items).has(item) }
}
