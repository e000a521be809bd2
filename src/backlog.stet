// All that waits for one listener. Each priority has room of its own, and the highest goes first,
// so a flood at one priority takes neither room nor turns from a higher one.
import ./choice { Wants, lowest_priority }
import ./device { DeviceId }
import ./level { Level }
import ./report { Report }

// Priority p waits in `levels[p - 1]`.
pub type Backlog { wants: Wants, levels: List<Level> } where levels.size == lowest_priority

pub fn Backlog.new(take wants: Wants) -> Backlog {
  Backlog { wants, levels: List.filled(lowest_priority, Level.new()) }
}

pub fn Backlog.is_empty(self) -> Bool { @levels.all(level => level.is_empty()) }

// Adds the report if the listener wants it, and returns whether it does.
pub fn Backlog.offer(edit self, source: DeviceId, report: Frozen<Report>) -> Bool {
  priority = choice.priority_of(@wants, report.kind()) else return false
  @levels[priority - 1].add(source, report)
  true
}

// Removes and returns what should be sent next.
pub fn Backlog.next(edit self) -> Frozen<Report>? {
  highest = try @levels.find_where(level => not level.is_empty())
  @levels[highest].next()
}
