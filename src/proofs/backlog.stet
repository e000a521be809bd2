// The lemmas that show that a new choice keeps what's waiting.
part of backlog

proof fn one_more_is_sorted(
  earlier: [Level],
  items: [Waiting],
  fresh: Waiting,
  chosen: Choice,
  later: [Level],
) {
  require are_sorted_into(earlier, items, chosen), is_added_to(earlier, fresh, chosen, later)
  require replaces_none(items, fresh)
  claim are_sorted_into(later, items + [fresh], chosen)

  prove every index, level in later {
    is_filled_from(level, wanted_at(index + 1, chosen, items + [fresh]))
  } by {
    if priority_in(chosen, fresh.report) == index + 1 {
      one_more_fills(earlier[index], wanted_at(index + 1, chosen, items), fresh, level)
      prove wanted_at(index + 1, chosen, items + [fresh])
        == wanted_at(index + 1, chosen, items) + [fresh]
    } else {
      prove wanted_at(index + 1, chosen, items + [fresh]) == wanted_at(index + 1, chosen, items)
      prove is_filled_from(earlier[index], wanted_at(index + 1, chosen, items))
      prove every talker: DeviceId { level.queue_of(talker) == earlier[index].queue_of(talker) }
    }
  }
}

proof fn one_more_fills(earlier: Level, items: [Waiting], fresh: Waiting, later: Level) {
  require is_filled_from(earlier, items),
    is_added(earlier, fresh, later),
    replaces_none(items, fresh)
  claim is_filled_from(later, items + [fresh])

  prove every item in earlier.queue_of(fresh.source) { said_by(fresh.source, items).has(item) }
  prove every item in earlier.queue_of(fresh.source) { not is_replaced_by(item, fresh) }
}

spec fn replaces_none(items: [Waiting], fresh: Waiting) -> Bool {
  every item in items {
    item.source != fresh.source or not is_replaced_by(item, fresh)
  }
}

proof fn replaces_none_before(items: [Waiting], index: Int) {
  require 0 <= index < items.size, has_nothing_stale(said_by(items[index].source, items))
  claim replaces_none(items[..index], items[index])
}

// Readings of one subject have one type, so they can't be waiting at two priorities.
proof fn nothing_is_stale(backlog: Backlog, count: Int, talker: DeviceId) {
  require 0 <= count <= lowest_priority

  spec items = said_by(talker, all_in(backlog.levels[..count]))
  claim has_nothing_stale(items)
  claim every item in items { (priority_in(backlog.chosen, item.report) else 10) <= count }

  if count > 0 {
    nothing_is_stale(backlog, count - 1, talker)
    last = backlog.levels[count - 1]
    higher = said_by(talker, all_in(backlog.levels[..count - 1]))
    prove items == higher + last.queue_of(talker)
    prove every item in last.queue_of(talker) {
      last.holds(item) and priority_in(backlog.chosen, item.report) == count
    }

    prove every one in higher {
      every other in last.queue_of(talker) {
        not is_replaced_by(one, other) and not is_replaced_by(other, one)
      }
    } by {
      subject_gives_kind(one.report, other.report)
    }
  }
}

proof fn subject_gives_kind(one: Report, other: Report) {
  claim if one.subject is not none and one.subject == other.subject { one.kind() == other.kind() }

  readings.subject_tells_readings_apart(one.parts[0], other.parts[0])
}

proof fn sorting_adds_none(earlier: Backlog, later: Backlog, talker: DeviceId) {
  require are_sorted_into(later.levels, all_in(earlier.levels), later.chosen)
  claim later.has_none_from(talker) or not earlier.has_none_from(talker)

  if earlier.has_none_from(talker) {
    items = all_in(earlier.levels)

    prove every item in items { item.source != talker }
    prove every index, level in later.levels { level.queue_of(talker).is_empty() } by {
      wanted = wanted_at(index + 1, later.chosen, items)
      filter_none(wanted, item => item.source == talker)
    }
  }
}
