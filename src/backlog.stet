// All that waits for one listener, and when it may go. Each priority has room of its own, and the
// highest goes first, so a flood at one priority takes neither room nor turns from a higher one.
import ./choice { Choice, lowest_priority }
import ./device { DeviceId }
import ./level { Level, Waiting }
import ./pace { Pace }
import ./report { Report }

// A display shows a reading as current, so an old depth is worse than none.
const shelf_life = 30s

// Priority p waits in `levels[p - 1]`.
pub type Backlog { chosen: Choice, levels: List<Level>, pace: Pace = Pace.new() }
  where levels.size == lowest_priority

pub fn Backlog.new(take chosen: Choice) -> Backlog {
  Backlog { chosen, levels: List.filled(lowest_priority, Level.new()) }
}

pub fn Backlog.is_empty(self) -> Bool { @levels.all(level => level.is_empty()) }

// Returns when the line will have carried all that `next` has returned.
pub fn Backlog.free_at(self) -> MonotonicTime { @pace.free_at }

// Adds the report if the listener wants it, and returns whether it does.
pub fn Backlog.offer(
  edit self,
  source: DeviceId,
  report: Frozen<Report>,
  now: MonotonicTime,
) -> Bool {
  priority = choice.priority_of(@chosen.wants, report.kind()) else return false

  // The wait for what's already on the line doesn't count, or a long report of low priority could
  // make an urgent reading expire.
  @levels[priority - 1].add(source, Waiting { report, since: max(now, @pace.free_at) })
  true
}

// Removes and returns what should be sent now, if the line is free, and counts it as sent.
pub fn Backlog.next(edit self, now: MonotonicTime) -> Frozen<Report>? {
  if now < @pace.free_at { return none }
  for edit level in @levels {
    while level.next() is some(waiting) {
      if has_expired(waiting, now) { continue }
      @pace.spend(waiting.report.size, @chosen.rate, now)
      return waiting.report
    }
  }

  none
}

fn has_expired(waiting: Waiting, now: MonotonicTime) -> Bool {
  waiting.report.subject is not none and now - waiting.since > shelf_life
}
