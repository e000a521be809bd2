// A report that waits for one listener, and when it expires.
import ./report { Report }
import ./sender { LaneId, Sender }

// A display shows a reading as current, so an old depth is worse than none.
const shelf_life = 30s

// How long a listener's port lets a report wait, if it has a limit.
pub type MaxWait = Duration?

pub data Waiting {
  sender: Sender,
  report: Frozen<Report>,
  since: MonotonicTime,
  arrival: Int,  // How many reports the listener was offered before this one, or its stale one.
}

pub fn Waiting.lane_id(self) -> LaneId { @sender.lane_id() }

// Returns the last time at which the report is worth sending.
pub fn Waiting.good_until(self, max_wait: MaxWait) -> MonotonicTime {
  if @report.is_distress { return MonotonicTime.distant_future() }
  if max_wait is some(limit) { return @since + limit }
  if @report.subject is none { MonotonicTime.distant_future() } else { @since + shelf_life }
}

// Under a limit, all but a distress report expires just after it. Otherwise nothing expires but a
// reading, and that just after thirty seconds.
pub spec fn unexpired(items: [Waiting], max_wait: MaxWait, now: MonotonicTime) -> [Waiting] {
  items.filter(item => {
    if max_wait is some(limit) {
      item.report.is_distress or now <= item.since + limit
    } else {
      item.report.subject is none or now <= item.since + 30s
    }
  })
}
