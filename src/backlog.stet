// All that waits for one listener, and when it may go. Each priority has room of its own, and the
// highest goes first, so a flood at one priority takes neither room nor turns from a higher one.
import ./choice { Choice, lowest_priority }
import ./device { DeviceId }
import ./level { Level, Waiting }
import ./pace { Pace }
import ./report { Report }

// A display shows a reading as current, so an old depth is worse than none.
const shelf_life = 30s

// Once a report is in the network's buffers, nothing can replace it or overtake it. So they're
// given a second's worth at most, and never so much that a write would have to wait.
const max_unacknowledged = 8 << 10
const stall_recheck = 50ms

pub type Backlog {
  chosen: Choice,
  levels: List<Level> = empty_levels(),  // Priority p waits in `levels[p - 1]`.
  reply: Frozen<Report>? = none,  // The reply to the listener's latest request goes before those.
  pace: Pace = Pace.new(),
} where levels.size == lowest_priority
  // All that waits is of a type that the listener chose, and waits at the priority that it chose.
  claim every index, level in @levels {
    every item: Waiting {
      if level.holds(item) { priority_in(@chosen, item.report) == index + 1 }
    }
  }

spec fn priority_in(chosen: Choice, report: Report) -> Int? {
  choice.priority_of(chosen.wants, report.kind())
}

pub fn Backlog.new(take chosen: Choice) -> Backlog { Backlog { chosen } }

fn empty_levels() -> List<Level> { List.filled(lowest_priority, Level.new()) }

pub fn Backlog.is_empty(self) -> Bool { @reply is none and @levels.all(level => level.is_empty()) }

// Returns when the line will have carried all that `next` has returned.
pub fn Backlog.free_at(self) -> MonotonicTime { @pace.free_at }

// Adds the report if the listener wants it, and returns whether it does.
pub fn Backlog.offer(
  edit self,
  source: DeviceId,
  report: Frozen<Report>,
  now: MonotonicTime,
) -> Bool {
  claim result == (priority_in(@chosen, report) is not none) and @pace == old @pace

  // However much is offered at one priority, nothing that waits at another is touched.
  claim every index, level in @levels {
    priority_in(@chosen, report) == index + 1 or level == old @levels[index]
  }

  // The wait for what's already on the line doesn't count, or a long report of low priority could
  // make an urgent reading expire.
  @add(Waiting { source, report, since: max(now, @pace.free_at) })
}

fn Backlog.add(edit self, waiting: Waiting) -> Bool {
  priority = choice.priority_of(@chosen.wants, waiting.report.kind()) else return false
  @levels[priority - 1].add(waiting)
  true
}

// Changes the listener's choice. What's waiting stays if it's still wanted, at its new priority.
pub fn Backlog.choose(edit self, take chosen: Choice) {
  claim @pace == old @pace

  @chosen = chosen
  for level in replace(edit @levels, empty_levels()) {
    for waiting in level.contents() { _ = @add(waiting) }
  }
}

pub fn Backlog.answer(edit self, reply: Frozen<Report>) { @reply = reply }

// Removes and returns what should be sent now, if the line is free, and counts it as sent.
// `unacknowledged` is how many bytes the listener has been sent and has yet to accept.
pub fn Backlog.next(edit self, now: MonotonicTime, unacknowledged: Int = 0) -> Frozen<Report>? {
  // Nothing goes out on a busy line, and what goes out keeps it busy for as long as it takes.
  claim if result is some(report) {
    now >= old @pace.free_at
      and @pace.free_at
        == max(old @pace.free_at, now - 20ms) + pace.time_to_carry(report.size, @chosen.rate)
  }

  claim @pace.free_at >= old @pace.free_at

  // A free line to a listener that's keeping up is never left idle.
  claim if result is none and now >= old @pace.free_at and unacknowledged <= 0 {
    has_only_expired(old @levels, lowest_priority, now)
  }

  // Apart from a reply, what goes out was chosen, and nothing of a higher priority is left behind
  // or dropped, unless it had expired.
  claim if result is some(report) and old @reply is none { is_most_urgent(report, old self, now) }

  if now < @pace.free_at or @is_empty() { return none }
  if unacknowledged > min(@chosen.rate, max_unacknowledged) {
    @pace.pause_until(now + stall_recheck)
    return none
  }

  report = try (@reply.take() else @most_urgent(now))
  @pace.spend(report.size, @chosen.rate, now)
  report
}

spec fn is_most_urgent(report: Report, backlog: Backlog, now: MonotonicTime) -> Bool {
  priority = priority_in(backlog.chosen, report) else return false
  has_only_expired(backlog.levels, priority - 1, now)
}

// Returns whether nothing worth sending waits in the first `count` levels.
spec fn has_only_expired(levels: [Level], count: Int, now: MonotonicTime) -> Bool {
  every index, level in levels {
    every item: Waiting {
      if index < count and level.holds(item) { has_expired(item, now) }
    }
  }
}

fn Backlog.most_urgent(edit self, now: MonotonicTime) -> Frozen<Report>? {
  claim if result is some(report) { is_most_urgent(report, old self, now) }
  claim if result is none { has_only_expired((old self).levels, lowest_priority, now) }

  for index, edit level in @levels {
    invariant has_only_expired(old @levels, index, now)

    while level.next() is some(waiting) {
      invariant every item: Waiting {
        if (old @levels)[index].holds(item) { level.holds(item) or has_expired(item, now) }
      }

      if not has_expired(waiting, now) { return waiting.report }
    }
  }

  none
}

fn has_expired(waiting: Waiting, now: MonotonicTime) -> Bool {
  // Nothing expires but a reading, and that only after thirty seconds.
  claim if result {
    waiting.report.subject is not none and now - waiting.since > 30s
  }

  waiting.report.subject is not none and now - waiting.since > shelf_life
}
