// The reports that wait for one listener at one priority.
import ./report { Report }

// The largest report fits in this, and a 4800 baud line takes over two minutes to carry it.
pub const capacity = 64 << 10

pub type Level { waiting: Deque<Frozen<Report>> = Deque(), size: Int = 0 }

pub fn Level.new() -> Level { Level {} }

pub fn Level.is_empty(self) -> Bool { @waiting.is_empty() }

// Adds a report, and drops the oldest ones if that's what it takes to make room.
pub fn Level.add(edit self, report: Frozen<Report>) {
  @waiting.push_back(report)
  @size += report.size
  while @size > capacity { _ = @next() }
}

pub fn Level.next(edit self) -> Frozen<Report>? {
  report = try @waiting.pop_front()
  @size -= report.size
  report
}
