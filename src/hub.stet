// The state that all connections share: who is connected, and what waits to be sent to each.
import tasks
import ./report { Report }

const max_waiting = 1000

pub shared port Hub = Devices { join, leave, publish, has_waiting, next }

// Each connection is one device, which may both talk and listen.
pub type DeviceId = distinct Int

pub type Devices { waiting: Map<DeviceId, Deque<Frozen<Report>>> = Map(), next_id: Int = 0 }

pub fn new() -> Devices { Devices {} }

const output_added = tasks.Notify.new()

// Returns what's woken when the device has something new to be sent.
pub fn output_added_for(id: DeviceId) -> tasks.Notify { output_added.derive(Int(id)) }

// However a connection ends, its Membership is dropped, and that removes the device.
pub unique type Membership { pub readonly id: DeviceId } cleanup Hub.leave(id)

fn Devices.join(edit self) -> Membership {
  id = DeviceId(@next_id)
  @next_id += 1
  @waiting[id] = Deque()
  Membership { id }
}

fn Devices.leave(edit self, id: DeviceId) { @waiting.swap_remove(id) }

// Offers a report to every device but the one that it came from.
fn Devices.publish(edit self, source: DeviceId, report: Frozen<Report>) {
  for id, edit waiting in @waiting {
    if id == source { continue }
    if waiting.size == max_waiting { waiting.pop_front() }
    waiting.push_back(report)
    output_added_for(id).wake_all()
  }
}

fn Devices.has_waiting(self, id: DeviceId) -> Bool {
  @waiting.get(id) is some(waiting) and not waiting.is_empty()
}

fn Devices.next(edit self, id: DeviceId) -> Frozen<Report>? {
  edit waiting = @waiting.get(id) else panic("a device stays until its Membership is dropped")
  waiting.pop_front()
}
