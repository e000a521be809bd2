// The state that all connections share: who is connected, what waits to be sent to each, and which
// port each group's reports are taken from.
import tasks
import ./backlog { Backlog, is_offered, is_updated }
import ./choice { Choice }
import ./device { DeviceId, PortId }
import ./group { Group }
import ./report { Report }

pub shared port Hub = Devices { join, leave, publish, choose, answer, has_waiting, free_at, next }

pub type Devices {
  groups: List<Group>,
  backlogs: Map<DeviceId, Backlog> = Map(),
  connected: Set<DeviceId> = Set(),
  unwarned: Map<DeviceId, Text> = Map(),  // Each has its port's name, until it loses a long report.
  next_id: Int = 0,
}
  claim every id, _ in @backlogs { id.number < @next_id }
  claim every id: DeviceId { @connected.has(id) == @backlogs.has(id) }
  // Nobody is waiting to be sent their own sentence.
  claim every id, backlog in @backlogs { backlog.has_none_from(id) }

spec fn keeps_others(earlier: Devices, id: DeviceId, later: Devices) -> Bool {
  every other: DeviceId {
    other == id or identical(later.backlogs.get(other), earlier.backlogs.get(other))
  }
}

pub fn new(take groups: List<Group> = []) -> Devices { Devices { groups } }

const output_added = tasks.Notify.new()

// Returns what's woken when the device has something new to be sent.
pub fn output_added_for(id: DeviceId) -> tasks.Notify { output_added.derive(id.number) }

// However a connection ends, its Membership is dropped, and that removes the device.
pub unique type Membership { pub readonly id: DeviceId } cleanup Hub.leave(id)

fn Devices.join(edit self, port: PortId, port_name: Str, take chosen: Choice) -> Membership {
  claim not (old @backlogs).has(result.id) and keeps_others(old self, result.id, self)
  claim identical(@backlogs.get(result.id), Backlog.new(old chosen)) and result.id.port == port

  id = DeviceId { port, number: @next_id }
  @next_id += 1
  @backlogs[id] = Backlog.new(chosen)
  @connected.add(id)
  @unwarned[id] = port_name
  Membership { id }
}

fn Devices.leave(edit self, id: DeviceId) {
  claim not @backlogs.has(id) and keeps_others(old self, id, self)

  @backlogs.swap_remove(id)
  @connected.swap_remove(id)
  @unwarned.swap_remove(id)
}

// What became of a report. Its group may list its port as a standby, or not at all.
pub type Outcome = passed_on | standby | unlisted

// Passes a report on, unless it's of a group's type and its port isn't then the active one.
fn Devices.publish(
  edit self,
  source: DeviceId,
  report: Frozen<Report>,
  now: MonotonicTime,
) -> Outcome {
  if @groups.find_where(group => group.rule.has(report.kind())) is some(index) {
    if @groups[index].rule.rank_of(source.port) is none { return :unlisted }
    has_switched = @count(index, source.port, report, now)
    if has_switched {
      @pass_on(device.hub_itself, Frozen.of(@groups[index].notice()), now)
    }

    if @groups[index].source().port != source.port { return :standby }
  }

  @pass_on(source, report, now)
  :passed_on
}

// Has a group hear one of its reports, and returns whether that made it switch.
fn Devices.count(edit self, index: Size, port: PortId, report: Report, now: MonotonicTime) -> Bool {
  require index < @groups.size

  edit group = @groups[index]
  previous = group.hear(port, report, now) else return false
  for _, edit backlog in @backlogs { backlog.drop_group(group.rule) }
  Log.line("switched {group.rule.key()} from {previous.name} to {group.source().name}")
  true
}

// Offers a report to every device but the one that it came from. What it outdates is dropped for
// that one too.
fn Devices.pass_on(edit self, source: DeviceId, report: Frozen<Report>, now: MonotonicTime) {
  claim every id, earlier in old @backlogs {
    @backlogs.get(id) is some(later)
      and is_published(earlier, id, source, report, @connected, now, later)
  }

  claim identical(@connected, old @connected)

  for id, edit backlog in @backlogs {
    invariant every other, earlier in old @backlogs {
      @backlogs.get(other) is some(later)
        and if _rest.has(other) {
          identical(later, earlier)
        } else {
          is_published(earlier, other, source, report, @connected, now, later)
        }
    }

    backlog.drop_outdated(source, report, @connected)
    if id == source { continue }
    if backlog.offer(source, report, now) {
      output_added_for(id).wake_all()
    } else if backlog.is_too_long(report) {
      warn_once(edit @unwarned, id, report)
    }
  }
}

spec fn is_published(
  earlier: Backlog,
  listener: DeviceId,
  source: DeviceId,
  report: Frozen<Report>,
  connected: Set<DeviceId>,
  now: MonotonicTime,
  later: Backlog,
) -> Bool {
  if listener == source { return is_updated(earlier, source, report, connected, later) }
  any updated: Backlog {
    is_updated(earlier, source, report, connected, updated)
      and is_offered(updated, source, report, now, later)
  }
}

fn warn_once(edit unwarned: Map<DeviceId, Text>, id: DeviceId, dropped: Report) {
  port_name = unwarned.swap_remove(id) else return
  kind = dropped.kind().utf8_lossy()
  Log.line("dropped a multipart {kind} report that's too long for a listener on {port_name}")
}

fn Devices.choose(edit self, id: DeviceId, take chosen: Choice, now: MonotonicTime) {
  claim keeps_others(old self, id, self) and Backlog.choose.calls.size == 1
  claim before Backlog.choose(_, given, time) { identical(given, old chosen) and time == now }

  if @backlog_of(id).choose(chosen, now) is some(dropped) { warn_once(edit @unwarned, id, dropped) }
}

fn Devices.answer(edit self, id: DeviceId, reply: Frozen<Report>) {
  claim keeps_others(old self, id, self)

  @backlog_of(id).answer(reply)
}

fn Devices.has_waiting(self, id: DeviceId) -> Bool { not @backlog_of(id).is_empty() }

fn Devices.free_at(self, id: DeviceId) -> MonotonicTime { @backlog_of(id).free_at() }

fn Devices.next(
  edit self,
  id: DeviceId,
  now: MonotonicTime,
  unacknowledged: Int,
) -> Frozen<Report>? {
  claim keeps_others(old self, id, self)
  claim before Backlog.next(_, time, bytes) { time == now and bytes == unacknowledged }
  claim Backlog.next.calls.size == 1
  claim every call in Backlog.next.calls { call.result is some(taken) and taken == result }

  @backlog_of(id).next(now, unacknowledged)
}

fn Devices.backlog_of(self, id: DeviceId) -> edit Backlog {
  @backlogs.get(id) else panic("a device stays until its Membership is dropped")
}
