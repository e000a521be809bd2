// All that waits for one listener, and when it may go. Each priority has room of its own, and the
// highest goes first, so a flood at one priority takes neither room nor turns from a higher one.
part proofs/backlog

import ./choice { Choice, lowest_priority }
import ./group { Rule }
import ./lane {
  are_told_apart, bytes_in, distress_in, has_nothing_stale, in_losing_order, is_replaced_by,
  is_rest_of, joined, ordinary_in,
}
import ./level {
  Level, Turn, in_lane, is_added, is_moved_to_ended, is_same_report, is_unexpired_part, only_in,
  outside, up_to_date,
}
import ./pace { Pace }
import ./readings
import ./report { Report }
import ./sender { ConnectionId, LaneId, Sender }
import ./waiting { MaxWait, Waiting, unexpired }

// Once a report is in the network's buffers, nothing can replace it or overtake it. So they're
// given a second's worth at most, and too little for the write of an ordinary report to wait.
const max_unacknowledged = 8 << 10
const stall_recheck = 50ms

const max_report_seconds = 2

pub type Backlog {
  chosen: Choice,
  max_wait: MaxWait,  // This is the port's, so it's no part of a choice.
  levels: List<Level> = empty_levels(),  // Priority p waits in `levels[p - 1]`.
  reply: Frozen<Report>? = none,  // The reply to the listener's latest request goes before those.
  pace: Pace = Pace.new(),
  arrivals: Int = 0,
  good_until: MonotonicTime = MonotonicTime.distant_future(),  // Nothing expires before this.
} where levels.size == lowest_priority
  // All that waits is of a type that the listener chose, isn't too long for it, and waits at the
  // priority that it chose.
  claim every index, level in @levels {
    every item: Waiting {
      if level.holds(item) { priority_in(@chosen, item.report) == index + 1 }
    }
  }
  claim every level in @levels {
    every item: Waiting {
      if level.holds(item) { @good_until <= item.good_until(@max_wait) }
    }
  }
  // A report that arrives is numbered after all that are waiting.
  claim every level in @levels {
    every item: Waiting {
      if level.holds(item) { item.arrival < @arrivals }
    }
  }

// Returns none if the listener doesn't want the report's type, or the report is too long for it.
spec fn priority_in(chosen: Choice, report: Report) -> Int? {
  if would_hold_up(chosen, report) { none } else { choice.priority_of(chosen.wants, report.kind()) }
}

spec fn would_hold_up(chosen: Choice, report: Report) -> Bool {
  priority = choice.priority_of(chosen.wants, report.kind()) else return false
  report.parts.size > 1
    and report.size > 2 * chosen.rate
    and any _, other in chosen.wants { other < priority }
}

// A report is never interrupted, so a long one would hold up all that the listener ranks above it.
pub fn Backlog.is_too_long(self, report: Report) -> Bool {
  claim result == would_hold_up(@chosen, report)

  if report.parts.size == 1 or report.size <= @chosen.rate * max_report_seconds { return false }
  priority = choice.priority_of(@chosen.wants, report.kind()) else return false
  @chosen.wants.any((_, other) => other < priority)
}

pub spec fn Backlog.holds(self, item: Waiting) -> Bool {
  any level in @levels { level.holds(item) }
}

pub spec fn Backlog.has_none_from(self, sender: Sender) -> Bool {
  every item: Waiting {
    if @holds(item) { item.sender != sender }
  }
}

// Says that no report has been added, so a sender with nothing waiting has gained nothing.
pub spec fn Backlog.has_nothing_beyond(self, earlier: Backlog) -> Bool {
  every item: Waiting {
    if @holds(item) { earlier.holds(item) }
  }
}

// Says that the listener's choice, its limit, the reply that it's owed and its pace are unchanged.
spec fn differ_only_in_reports(earlier: Backlog, later: Backlog) -> Bool {
  identical(later.chosen, earlier.chosen)
    and later.max_wait == earlier.max_wait
    and later.reply == earlier.reply
    and later.pace == earlier.pace
}

spec fn are_empty(levels: [Level]) -> Bool {
  every level in levels {
    every lane_id: LaneId { level.queue_of(lane_id).is_empty() }
  }
}

pub spec fn Backlog.owes_reply(self) -> Bool { @reply is not none }

pub fn Backlog.new(take chosen: Choice, max_wait: MaxWait = none) -> Backlog {
  claim every item: Waiting { not result.holds(item) }
  claim identical(result.chosen, old chosen)
    and result.max_wait == max_wait
    and are_empty(result.levels)

  Backlog { chosen, max_wait }
}

fn empty_levels() -> List<Level> { List.filled(lowest_priority, Level.new()) }

pub fn Backlog.is_empty(self) -> Bool {
  claim result == (not @owes_reply() and are_empty(@levels))

  @reply is none and @levels.all(level => level.is_empty())
}

// Returns when the line will have carried all that `next` has returned.
pub fn Backlog.free_at(self) -> MonotonicTime { @pace.free_at }

// `offer`, `choose`, `next` and `move_to_ended` begin with this, so that an expired report takes
// neither room nor turns. The steps that only drop reports don't know the time, and leave it out.
fn Backlog.drop_expired(edit self, now: MonotonicTime) {
  claim are_unexpired_parts(old @levels, @max_wait, now, @levels)
  claim @has_nothing_beyond(old self) and differ_only_in_reports(old self, self)

  // Nothing is dropped before it has waited the listener's limit, and a call never is.
  claim every item: Waiting {
    if (old self).holds(item) and not @holds(item) {
      now > item.since + (@max_wait else 30s) and not item.report.is_distress
    }
  }

  if now <= @good_until {
    prove every level in @levels {
      every lane_id: LaneId {
        unexpired(level.queue_of(lane_id), @max_wait, now) == level.queue_of(lane_id)
      }
    } by {
      prove every item in level.queue_of(lane_id) { level.holds(item) }
    }

    return
  }

  for edit level in @levels { level.drop_expired(@max_wait, now) }
  @good_until = first_expiry(@levels, @max_wait)
  prove every item: Waiting {
    if (old self).holds(item) and not @holds(item) {
      now > item.since + (@max_wait else 30s) and not item.report.is_distress
    }
  } by {
    only_the_old_expire(old @levels, @max_wait, now, @levels, item)
  }
}

fn first_expiry(levels: [Level], max_wait: MaxWait) -> MonotonicTime {
  claim every level in levels {
    every item: Waiting {
      if level.holds(item) { result <= item.good_until(max_wait) }
    }
  }

  var first = MonotonicTime.distant_future()
  for level in levels { first = min(first, level.first_expiry(max_wait)) }
  first
}

spec fn are_unexpired_parts(
  earlier: [Level],
  max_wait: MaxWait,
  now: MonotonicTime,
  later: [Level],
) -> Bool {
  later.size == earlier.size
    and every index, level in earlier { is_unexpired_part(level, max_wait, now, later[index]) }
}

// Counts what a connection that has just ended left waiting as its port's ended connections'.
pub fn Backlog.move_to_ended(edit self, id: ConnectionId, now: MonotonicTime) {
  claim has_moved_to_ended(old self, id, now, self) and @has_none_from(:open(id))
  claim every item: Waiting {
    if @holds(item) {
      any one: Waiting {
        (old self).holds(one) and one.report == item.report and has_same_origin(item, one)
      }
    }
  }

  @drop_expired(now)
  spec live = self
  for edit level in @levels { level.move_to_ended(id) }

  prove every index, level in @levels {
    every item: Waiting {
      if level.holds(item) {
        any one: Waiting {
          live.levels[index].holds(one) and is_same_report(item, one) and has_same_origin(item, one)
        }
      }
    }
  } by {
    ending_invents_none(live.levels[index], id, level, item)
  }
}

// A report keeps its sender, except that the connection may have ended.
spec fn has_same_origin(later: Waiting, earlier: Waiting) -> Bool {
  later.sender.connection() == earlier.sender.connection()
    and (later.sender == earlier.sender or later.sender is :ended(_))
}

// Says that what hadn't expired has been moved at each priority, and nothing else has changed.
pub spec fn has_moved_to_ended(
  earlier: Backlog,
  id: ConnectionId,
  now: MonotonicTime,
  later: Backlog,
) -> Bool {
  opaque
  differ_only_in_reports(earlier, later) and any live: List<Level> {
    are_unexpired_parts(earlier.levels, earlier.max_wait, now, live)
      and every index, level in live { is_moved_to_ended(level, id, later.levels[index]) }
  }
}

// Drops the reading of `fresh`'s subject that earlier connections to its port left when they ended.
pub fn Backlog.drop_outdated(edit self, sender: Sender, fresh: Report) -> Turn? {
  claim is_updated(old self, sender, fresh, self) and @has_nothing_beyond(old self)
  claim if result is some(turn) { fresh.subject is not none and turn.arrival < @arrivals }

  // No reading is lost to one from a connection that was opened before its own.
  claim every item: Waiting {
    if (old self).holds(item) and item.sender.is_later_than(sender) { @holds(item) }
  }

  if fresh.subject is none or @is_too_long(fresh) { return none }
  var turn: Turn? = none
  for edit level in @levels { turn = level.drop_outdated(sender, fresh) else turn }
  turn
}

// Says that just the outdated readings have gone, or nothing if `fresh` is too long.
pub spec fn is_updated(earlier: Backlog, sender: Sender, fresh: Report, later: Backlog) -> Bool {
  opaque
  differ_only_in_reports(earlier, later)
    and later.arrivals == earlier.arrivals
    and are_up_to_date(earlier.levels, sender, fresh, earlier.chosen, later.levels)
}

spec fn are_up_to_date(
  earlier: [Level],
  sender: Sender,
  fresh: Report,
  chosen: Choice,
  later: [Level],
) -> Bool {
  later.size == earlier.size and every index, level in earlier {
    later[index].bytes() <= level.bytes() and every lane_id: LaneId {
      queue = level.queue_of(lane_id)
      later[index].queue_of(lane_id)
        == if would_hold_up(chosen, fresh) { queue } else { up_to_date(queue, sender, fresh) }
    }
  }
}

// Drops all that waits of a group's types, at whatever priorities.
pub fn Backlog.drop_group(edit self, rule: Rule) {
  claim is_cleared(old self, rule, self)
  claim every item: Waiting {
    @holds(item) == ((old self).holds(item) and not rule.has(item.report.kind()))
  }

  for edit level in @levels { level.drop_group(rule) }
}

// Says that just the group's reports have gone. The others keep their priority and their order.
pub spec fn is_cleared(earlier: Backlog, rule: Rule, later: Backlog) -> Bool {
  opaque
  differ_only_in_reports(earlier, later)
    and later.arrivals == earlier.arrivals
    and every index, level in earlier.levels {
      every lane_id: LaneId {
        later.levels[index].queue_of(lane_id) == outside(level.queue_of(lane_id), rule)
      }
    }
}

// Adds the report if the listener wants it and it isn't too long, and returns whether that's so.
pub fn Backlog.offer(
  edit self,
  sender: Sender,
  report: Frozen<Report>,
  now: MonotonicTime,
) -> Bool {
  claim result == (priority_in(@chosen, report) is not none) and @pace == old @pace
  claim is_offered(old self, sender, report, now, self)
  claim every item: Waiting {
    if @holds(item) {
      (old self).holds(item) or (item.sender == sender and item.report == report)
    }
  }

  // While its priority has room, a report that's wanted then waits.
  claim if priority_in(@chosen, report) is some(priority) {
    (old @levels)[priority - 1].bytes() + report.size > 65_536 or any item: Waiting {
      (old self).is_stamped(sender, report, now, item) and @levels[priority - 1].holds(item)
    }
  }

  // However much is offered at one priority, nothing is lost at another unless it had expired.
  claim every index, level in old @levels {
    priority_in(@chosen, report) == index + 1
      or is_unexpired_part(level, @max_wait, now, @levels[index])
  }

  @drop_expired(now)
  spec live = self
  turn = @drop_outdated(sender, report) else Turn { arrival: @arrivals, credit: 0 }
  prove are_up_to_date(live.levels, sender, report, @chosen, @levels)

  prove every index, level in live.levels {
    priority_in(@chosen, report) == index + 1
      or every lane_id: LaneId { @levels[index].queue_of(lane_id) == level.queue_of(lane_id) }
  } by {
    only_its_priority_is_outdated(live, index, sender, report)
  }

  @arrivals += 1

  // The wait for what's already on the line doesn't count, or a long sentence of low priority could
  // make an urgent reading expire.
  since = max(now, @pace.free_at)
  @add(Waiting { sender, report, since, arrival: turn.arrival }, turn.credit)
}

// Only a reading can count as having arrived earlier than it did.
spec fn Backlog.is_stamped(
  self,
  sender: Sender,
  report: Frozen<Report>,
  now: MonotonicTime,
  item: Waiting,
) -> Bool {
  item.sender == sender
    and item.report == report
    and item.since == max(now, @pace.free_at)
    and if report.subject is none { item.arrival == @arrivals } else { item.arrival <= @arrivals }
}

// Says what offering a report does: it's added to what it hasn't outdated and hasn't expired, at
// the priority that the listener chose, if any.
pub spec fn is_offered(
  earlier: Backlog,
  sender: Sender,
  report: Frozen<Report>,
  now: MonotonicTime,
  later: Backlog,
) -> Bool {
  opaque
  differ_only_in_reports(earlier, later)
    and later.arrivals > earlier.arrivals
    and any live: List<Level> {
      are_unexpired_parts(earlier.levels, earlier.max_wait, now, live)
        and any updated: List<Level> {
          are_up_to_date(live, sender, report, earlier.chosen, updated) and any waiting: Waiting {
            earlier.is_stamped(sender, report, now, waiting)
              and is_added_to(updated, waiting, earlier.chosen, later.levels)
          }
        }
    }
}

spec fn is_added_to(earlier: [Level], waiting: Waiting, chosen: Choice, later: [Level]) -> Bool {
  later.size == earlier.size and every index, level in earlier {
    if priority_in(chosen, waiting.report) == index + 1 {
      is_added(level, waiting, later[index])
    } else {
      later[index] == level
    }
  }
}

fn Backlog.add(edit self, waiting: Waiting, credit: u32 = 0) -> Bool {
  proved require waiting.arrival < @arrivals
  claim is_added_to(old @levels, waiting, @chosen, @levels) and @arrivals == old @arrivals

  if @is_too_long(waiting.report) { return false }
  priority = choice.priority_of(@chosen.wants, waiting.report.kind()) else return false
  @levels[priority - 1].add(waiting, credit)
  @good_until = min(@good_until, waiting.good_until(@max_wait))
  true
}

// Changes the listener's choice. What's waiting stays if it's still wanted, at its new priority.
// Returns a report that was dropped because it's now too long, if there's one.
pub fn Backlog.choose(edit self, take chosen: Choice, now: MonotonicTime) -> Frozen<Report>? {
  claim @pace == old @pace and @reply == old @reply and identical(@chosen, old chosen)
  claim @max_wait == old @max_wait and @has_nothing_beyond(old self)
  claim any live: List<Level> {
    are_unexpired_parts(old @levels, @max_wait, now, live) and any moved: List<Waiting> {
      is_moving_order(moved, all_in(live)) and are_sorted_into(@levels, moved, @chosen)
    }
  }

  @drop_expired(now)
  spec live = self
  all = in_moving_order(@levels.flat_map(level => level.contents()))
  prove is_moving_order(all, all_in(@levels))
  prove every lane_id: LaneId { has_nothing_stale(in_lane(lane_id, all)) } by {
    nothing_is_dropped(self, lowest_priority, lane_id)
    moving_makes_none_stale(all, all_in(@levels), lane_id)
  }

  proof arrived_earlier(self, all)
  previous = replace(edit @levels, empty_levels())
  @chosen = chosen
  for done, waiting in all {
    invariant are_sorted_into(@levels, all[..done], @chosen) and @arrivals == live.arrivals

    spec earlier = @levels
    _ = @add(waiting)
    proof replaces_none_before(all, done)
    proof one_more_is_sorted(earlier, all[..done], waiting, @chosen, @levels)
  }

  // A long report has to save up its turns, and would never go if each choice wiped them out.
  for index, edit level in @levels {
    invariant are_sorted_into(@levels, all, @chosen)

    level.keep_turns_from(previous[index])
  }

  prove every item: Waiting {
    if @holds(item) { live.holds(item) }
  } by {
    sorting_invents_none(live, all, self, item)
  }

  all.first_where(waiting => @is_too_long(waiting.report))?.report
}

// Distress reports move last, so that no ordinary report takes the room of one that has been lost.
// They move in the order that they came, whichever priorities they had, and so does all else that
// ended connections left.
fn in_moving_order(items: [Waiting]) -> List<Waiting> {
  claim is_moving_order(result, items)

  distress = items.filter(item => item.report.is_distress).sorted_by(item => item.arrival)
  ordinary = items.filter(item => not item.report.is_distress)
  left = ordinary.filter(item => item.sender is :ended(_)).sorted_by(item => item.arrival)
  open = ordinary.filter(item => item.sender is not :ended(_))
  proof three_are_told_apart(open, left, distress)
  open + left + distress
}

spec fn is_moving_order(moved: [Waiting], items: [Waiting]) -> Bool {
  distress = distress_in(moved)
  left = left_in(ordinary_in(moved))
  moved == open_in(ordinary_in(items)) + left + distress
    and is_permutation(left, left_in(ordinary_in(items)))
    and is_permutation(distress, distress_in(items))
    and is_in_order(left)
    and is_in_order(distress)
}

spec fn open_in(items: [Waiting]) -> [Waiting] {
  items.filter(item => item.sender is not :ended(_))
}

spec fn left_in(items: [Waiting]) -> [Waiting] { items.filter(item => item.sender is :ended(_)) }

spec fn is_in_order(items: [Waiting]) -> Bool {
  every i in 1..items.size { items[i - 1].arrival <= items[i].arrival }
}

// Returns all that's waiting, from the highest priority to the lowest.
spec fn all_in(levels: [Level]) -> [Waiting] { levels.flat_map(level => level.items()) }

// Returns whether each level has the items that are wanted at its priority, once each and in their
// lane's order, though its distress reports are sent first. If they don't all fit, a lane's
// first items may be missing.
spec fn are_sorted_into(levels: [Level], items: [Waiting], chosen: Choice) -> Bool {
  every index, level in levels { is_filled_from(level, wanted_at(index + 1, chosen, items)) }
}

spec fn wanted_at(priority: Int, chosen: Choice, items: [Waiting]) -> [Waiting] {
  items.filter(item => priority_in(chosen, item.report) == priority)
}

spec fn is_filled_from(level: Level, items: [Waiting]) -> Bool {
  level.bytes() <= bytes_in(items) and every lane_id: LaneId {
    owed = in_lane(lane_id, items)
    kept = in_losing_order(level.queue_of(lane_id))
    kept == owed or (bytes_in(items) > 65_536 and is_rest_of(kept, owed))
  }
}

pub fn Backlog.answer(edit self, reply: Frozen<Report>) {
  claim @reply == reply and @levels == old @levels and @pace == old @pace
  claim identical(@chosen, old @chosen) and @max_wait == old @max_wait

  @reply = reply
}

// Removes and returns what should be sent now, if the line is free, and counts it as sent.
// `unacknowledged` is how many bytes the listener has been sent and has yet to accept.
pub fn Backlog.next(edit self, now: MonotonicTime, unacknowledged: Int = 0) -> Frozen<Report>? {
  spec owed_reply = (old self).owes_reply()
  claim identical(@chosen, old @chosen) and @max_wait == old @max_wait
  claim @has_nothing_beyond(old self)

  // Nothing goes out on a busy line, and what goes out keeps it busy for as long as it takes.
  claim if result is some(report) {
    now >= old @pace.free_at
      and @pace.free_at
        == max(old @pace.free_at, now - 20ms) + pace.time_to_carry(report.size, @chosen.rate)
  } else {
    @pace.free_at >= old @pace.free_at
  }

  // A free line to a listener that's keeping up is never left idle.
  claim if result is none and now >= old @pace.free_at and unacknowledged <= 0 {
    has_only_expired(old self, lowest_priority, now)
  }

  // A reply goes first, and once.
  claim if result is none {
    @reply == old @reply
  } else {
    not @owes_reply() and (not owed_reply or result == old @reply)
  }

  // Any other report that goes out has the highest priority of those that wait.
  claim if result is some(report) and not owed_reply { is_most_urgent(report, old self, now) }

  // It has left the backlog, so it can't go twice. Nothing else is lost unless it had expired.
  claim if result is some(report) and not owed_reply {
    any item: Waiting { item.report == report and is_sent(old self, item, self, now) }
  } else {
    are_unexpired_parts(old @levels, @max_wait, now, @levels)
  }

  // It doesn't hold the line too long, and hasn't waited past the limit.
  claim if result is some(report) and not owed_reply {
    frees_line_in_time(report, @chosen) and any item: Waiting {
      item.report == report and (old self).holds(item) and is_within_limit(item, @max_wait, now)
    }
  }

  @drop_expired(now)
  prove every item: Waiting {
    if @holds(item) { now <= item.good_until(@max_wait) }
  }

  if now < @pace.free_at or @is_empty() { return none }
  if unacknowledged > min(@chosen.rate, max_unacknowledged) {
    @pace.pause_until(now + stall_recheck)
    return none
  }

  due = if @reply is none { @most_urgent() } else { none }
  prove if due is some(item) { is_sent(old self, item, self, now) }
  next = @reply.take() else due?.report

  // The backlog isn't empty, so something goes.
  prove next is not none
  report = try next
  @pace.spend(report.size, @chosen.rate, now)
  report
}

// A multipart report doesn't hold the line for over two seconds, if the listener ranks another type
// above it.
spec fn frees_line_in_time(report: Report, chosen: Choice) -> Bool {
  report.parts.size == 1
    or pace.time_to_carry(report.size, chosen.rate) <= 2s
    or (choice.priority_of(chosen.wants, report.kind()) is some(own)
      and every _, priority in chosen.wants { own <= priority })
}

// Only a distress report may wait past the listener's limit.
spec fn is_within_limit(item: Waiting, max_wait: MaxWait, now: MonotonicTime) -> Bool {
  limit = max_wait else return true
  item.report.is_distress or now <= item.since + limit
}

// The report was chosen, and nothing of a higher priority waits, unless it has expired.
spec fn is_most_urgent(report: Report, backlog: Backlog, now: MonotonicTime) -> Bool {
  priority = priority_in(backlog.chosen, report) else return false
  has_only_expired(backlog, priority - 1, now)
}

// Returns whether nothing worth sending waits in the first `count` levels.
spec fn has_only_expired(backlog: Backlog, count: Int, now: MonotonicTime) -> Bool {
  every index, level in backlog.levels {
    index >= count or every lane_id: LaneId {
      unexpired(level.queue_of(lane_id), backlog.max_wait, now).is_empty()
    }
  }
}

// Returns whether all that has left the queues is `sent`, and reports that had expired. It was the
// first in its lane that was worth sending.
spec fn is_sent(earlier: Backlog, sent: Waiting, later: Backlog, now: MonotonicTime) -> Bool {
  priority = priority_in(earlier.chosen, sent.report) else return false
  every index, level in earlier.levels {
    every lane_id: LaneId {
      taken = if index + 1 == priority { only_in(lane_id, sent) } else { [] }
      unexpired(level.queue_of(lane_id), earlier.max_wait, now)
        == taken + later.levels[index].queue_of(lane_id)
    }
  }
}

fn Backlog.most_urgent(edit self) -> Waiting? {
  claim @has_nothing_beyond(old self)
  claim if result is some(item) { (old self).holds(item) }
  claim if result is some(item) {
    priority_in(@chosen, item.report) is some(priority) and every index, level in old @levels {
      every lane_id: LaneId {
        taken = if index + 1 == priority { only_in(lane_id, item) } else { [] }
        level.queue_of(lane_id) == taken + @levels[index].queue_of(lane_id)
          and (index + 1 >= priority or level.queue_of(lane_id).is_empty())
      }
    }
  } else {
    @levels == old @levels and are_empty(@levels)
  }

  edit level = @levels.first_where(each => not each.is_empty()) else return none
  level.next()
}
