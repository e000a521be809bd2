// All that waits for one listener, and when it may go. Each priority has room of its own, and the
// highest goes first, so a flood at one priority takes neither room nor turns from a higher one.
import ./choice { Choice, lowest_priority }
import ./device { DeviceId }
import ./level { Level, Waiting }
import ./pace { Pace }
import ./report { Report }

// A display shows a reading as current, so an old depth is worse than none.
const shelf_life = 30s

// Once a report is in the network's buffers, nothing can replace it or overtake it. So they're
// given a second's worth at most, and never so much that a write would have to wait.
const max_unacknowledged = 8 << 10
const stall_recheck = 50ms

pub type Backlog {
  chosen: Choice,
  levels: List<Level> = empty_levels(),  // Priority p waits in `levels[p - 1]`.
  reply: Frozen<Report>? = none,  // The reply to the listener's latest request goes before those.
  pace: Pace = Pace.new(),
} where levels.size == lowest_priority

pub fn Backlog.new(take chosen: Choice) -> Backlog { Backlog { chosen } }

fn empty_levels() -> List<Level> { List.filled(lowest_priority, Level.new()) }

pub fn Backlog.is_empty(self) -> Bool { @reply is none and @levels.all(level => level.is_empty()) }

// Returns when the line will have carried all that `next` has returned.
pub fn Backlog.free_at(self) -> MonotonicTime { @pace.free_at }

// Adds the report if the listener wants it, and returns whether it does.
pub fn Backlog.offer(
  edit self,
  source: DeviceId,
  report: Frozen<Report>,
  now: MonotonicTime,
) -> Bool {
  // The wait for what's already on the line doesn't count, or a long report of low priority could
  // make an urgent reading expire.
  @add(source, Waiting { report, since: max(now, @pace.free_at) })
}

fn Backlog.add(edit self, source: DeviceId, waiting: Waiting) -> Bool {
  priority = choice.priority_of(@chosen.wants, waiting.report.kind()) else return false
  @levels[priority - 1].add(source, waiting)
  true
}

// Changes the listener's choice. What's waiting stays if it's still wanted, at its new priority.
pub fn Backlog.choose(edit self, take chosen: Choice) {
  @chosen = chosen
  for level in replace(edit @levels, empty_levels()) {
    for (source, waiting) in level.contents() { _ = @add(source, waiting) }
  }
}

pub fn Backlog.answer(edit self, reply: Frozen<Report>) { @reply = reply }

// Removes and returns what should be sent now, if the line is free, and counts it as sent.
// `unacknowledged` is how many bytes the listener has been sent and has yet to accept.
pub fn Backlog.next(edit self, now: MonotonicTime, unacknowledged: Int = 0) -> Frozen<Report>? {
  if now < @pace.free_at or @is_empty() { return none }
  if unacknowledged > min(@chosen.rate, max_unacknowledged) {
    @pace.pause_until(now + stall_recheck)
    return none
  }

  report = try (@reply.take() else @most_urgent(now))
  @pace.spend(report.size, @chosen.rate, now)
  report
}

fn Backlog.most_urgent(edit self, now: MonotonicTime) -> Frozen<Report>? {
  for edit level in @levels {
    while level.next() is some(waiting) {
      if not has_expired(waiting, now) { return waiting.report }
    }
  }

  none
}

fn has_expired(waiting: Waiting, now: MonotonicTime) -> Bool {
  waiting.report.subject is not none and now - waiting.since > shelf_life
}
