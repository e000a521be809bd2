// The state that all connections share: who is connected, what waits to be sent to each of them,
// and which port each group's reports are taken from.
import tasks
import ./backlog { Backlog, has_moved_to_ended, is_cleared, is_offered, is_updated }
import ./choice { Choice }
import ./group { Group, Rule }
import ./report { Report }
import ./sender { ConnectionId, NewId, Numbering, PortId, Sender }
import ./waiting { MaxWait, Waiting }

pub shared port Hub = State {
  new_id,
  join,
  leave,
  publish,
  choose,
  answer,
  has_waiting,
  free_at,
  next,
}

// Every connection is a listener, though it may want nothing.
type Listener { backlog: Backlog, port_name: Text, has_lost_long_report: Bool = false }

pub type State {
  groups: List<Group>,
  listeners: Map<ConnectionId, Listener> = Map(),
  numbering: Numbering = Numbering.new(),
}
  // Nobody is waiting to be sent their own sentence.
  claim every id, listener in @listeners { listener.backlog.has_none_from(:open(id)) }
  // All that waits of a group's types came from its active port.
  claim every _, listener in @listeners { has_only_allowed(listener.backlog, @groups) }
  // The numbering never goes back, so each NewId is new to this hub.
  claim every method except [listener] { @numbering.count >= old @numbering.count }

spec fn has_only_allowed(backlog: Backlog, groups: [Group]) -> Bool {
  every item: Waiting {
    if backlog.holds(item) { is_allowed(groups, item.sender.port(), item.report) }
  }
}

// Returns whether the report's type is in no group, or else its group's active port is this one.
spec fn is_allowed(groups: [Group], port: PortId?, report: Report) -> Bool {
  index = group_of(groups, report) else return true
  groups[index].source().port == port
}

spec fn group_of(groups: [Group], report: Report) -> Int? {
  groups.find_where(group => group.rule.has(report.kind()))
}

spec fn keeps_others(earlier: State, id: ConnectionId, later: State) -> Bool {
  later.groups == earlier.groups and every other: ConnectionId {
    other == id or identical(later.listeners.get(other), earlier.listeners.get(other))
  }
}

pub fn new(take groups: List<Group> = []) -> State { State { groups } }

const output_added = tasks.Notify.new()

// Returns what's woken when the listener has something new to be sent.
pub fn output_added_for(id: ConnectionId) -> tasks.Notify { output_added.derive(id.number) }

// However a connection ends, its Membership is dropped, and that removes its listener.
pub unique type Membership { pub readonly id: ConnectionId }
  cleanup Hub.leave(id, Clock.monotonic())

fn State.new_id(edit self, port: PortId) -> NewId {
  claim result.id == ConnectionId { port, number: old @numbering.count }
  claim @numbering.count > result.id.number

  @numbering.next(port)
}

fn State.join(
  edit self,
  take unused: NewId,
  port_name: Str,
  take chosen: Choice,
  max_wait: MaxWait,
) -> Membership {
  claim result.id == old unused.id and keeps_others(old self, result.id, self)
  claim identical(@listeners.get(result.id)?.backlog, Backlog.new(old chosen, max_wait))

  id = unused.id
  @listeners[id] = Listener { backlog: Backlog.new(chosen, max_wait), port_name }
  Membership { id }
}

fn State.leave(edit self, id: ConnectionId, now: MonotonicTime) {
  claim not @listeners.has(id) and @groups == old @groups

  // Whatever it left waiting now counts as its port's ended connections'.
  claim every other, earlier in old @listeners {
    other == id
      or not (old @listeners).has(id)
      or (@listeners.get(other) is some(later)
        and has_moved_to_ended(earlier.backlog, id, now, later.backlog))
  }

  if @listeners.swap_remove(id) is none { return }
  for _, edit listener in @listeners { listener.backlog.move_to_ended(id, now) }
}

// What became of a report. Its group may list its port as a standby, or not at all.
pub type Outcome = passed_on | standby | unlisted

// Passes a report on, unless it's of a group's type and its port isn't then the active one.
fn State.publish(
  edit self,
  from: ConnectionId,
  report: Frozen<Report>,
  now: MonotonicTime,
) -> Outcome {
  claim (result is :passed_on) == is_allowed(@groups, from.port, report)

  // A report that's in no group changes none, and is passed on whichever ports are active.
  claim if group_of(old @groups, report) is some(index) {
    is_heard(old @groups, index, from.port, report, now, @groups)
  } else {
    @groups == old @groups and result is :passed_on
  }

  // Each listener goes through any switch, and is then offered the report only if it's passed on.
  claim every id, earlier in old @listeners {
    @listeners.get(id) is some(later) and any told: Backlog {
      is_told(earlier.backlog, id, switched(old @groups, report, @groups), now, told)
        and if result is :passed_on {
          is_published(told, id, :open(from), report, now, later.backlog)
        } else {
          identical(later.backlog, told)
        }
    }
  }

  if @groups.find_where(group => group.rule.has(report.kind())) is some(index) {
    @hear_and_switch(index, from.port, report, now)
    group = @groups[index]
    if group.source().port != from.port {
      return if group.rule.rank_of(from.port) is none { :unlisted } else { :standby }
    }
  }

  @pass_on(:open(from), report, now)
  :passed_on
}

// Says that one group has heard the report, and the others are as they were.
spec fn is_heard(
  earlier: [Group],
  index: Int,
  port: PortId,
  report: Report,
  now: MonotonicTime,
  later: [Group],
) -> Bool {
  later.size == earlier.size and every i, one in earlier {
    if i == index { one.has_heard(port, report, now, later[i]) } else { later[i] == one }
  }
}

// Returns the report's group as it is now, if it has switched.
spec fn switched(earlier: [Group], report: Report, later: [Group]) -> Group? {
  index = try group_of(earlier, report)
  after = try later.get(index)
  if after.active == earlier[index].active { none } else { after }
}

// A switch drops just its group's reports, and then its notice is published like any other report.
spec fn is_told(
  earlier: Backlog,
  id: ConnectionId,
  switched_group: Group?,
  now: MonotonicTime,
  later: Backlog,
) -> Bool {
  after = switched_group else return identical(later, earlier)
  any cleared: Backlog {
    is_cleared(earlier, after.rule, cleared) and any notice: Frozen<Report> {
      notice.kind() == "TXT" and is_published(cleared, id, :hub, notice, now, later)
    }
  }
}

// Has a group hear one of its reports. If that changes its active port, this logs the switch, drops
// the group's waiting reports and sends the notice.
fn State.hear_and_switch(edit self, index: Size, port: PortId, report: Report, now: MonotonicTime) {
  require index < @groups.size
  proved require group_of(@groups, report) == index
  claim is_heard(old @groups, index, port, report, now, @groups)
  claim group_of(@groups, report) == index
  claim every id, earlier in old @listeners {
    @listeners.get(id) is some(later)
      and is_told(earlier.backlog, id, switched(old @groups, report, @groups), now, later.backlog)
  }

  edit group = @groups[index]
  previous = group.hear(port, report, now) else return
  Log.line("switched {group.rule.key()} from {previous.name} to {group.source().name}")
  notice = Frozen.of(group.notice())
  drop_group(edit @listeners, group.rule)

  // What's left is still allowed, since the switch makes no difference to other types.
  prove every item: Waiting {
    is_allowed(@groups, item.sender.port(), item.report)
        == is_allowed(old @groups, item.sender.port(), item.report)
      or @groups[index].rule.has(item.report.kind())
  }

  // A group has only readings, so none can stop a notice.
  prove every each in @groups { not each.rule.has(notice.kind()) }
  @pass_on(:hub, notice, now)
}

fn drop_group(edit listeners: Map<ConnectionId, Listener>, rule: Rule) {
  claim every id: ConnectionId { listeners.has(id) == (old listeners).has(id) }
  claim every id, earlier in old listeners {
    listeners.get(id) is some(later) and is_cleared(earlier.backlog, rule, later.backlog)
  }

  claim every id, later in listeners {
    (old listeners).get(id) is some(earlier) and every item: Waiting {
      if later.backlog.holds(item) {
        earlier.backlog.holds(item) and not rule.has(item.report.kind())
      }
    }
  }

  for _, edit listener in listeners { listener.backlog.drop_group(rule) }
}

// Offers a report to every connection but the one that it came from. What it outdates is dropped
// for that one too.
fn State.pass_on(edit self, sender: Sender, report: Frozen<Report>, now: MonotonicTime) {
  proved require is_allowed(@groups, sender.port(), report)
  claim every id, earlier in old @listeners {
    @listeners.get(id) is some(later)
      and is_published(earlier.backlog, id, sender, report, now, later.backlog)
  }

  claim @groups == old @groups

  for id, edit listener in @listeners {
    invariant every other, earlier in old @listeners {
      @listeners.get(other) is some(later)
        and if _rest.has(other) {
          identical(later, earlier)
        } else {
          is_published(earlier.backlog, other, sender, report, now, later.backlog)
        }
    }

    if sender == :open(id) {
      _ = listener.backlog.drop_outdated(sender, report)
    } else if listener.backlog.offer(sender, report, now) {
      output_added_for(id).wake_all()
    } else if listener.backlog.is_too_long(report) {
      listener.note_long_report(report)
    }
  }
}

spec fn is_published(
  earlier: Backlog,
  id: ConnectionId,
  sender: Sender,
  report: Frozen<Report>,
  now: MonotonicTime,
  later: Backlog,
) -> Bool {
  if sender == :open(id) { return is_updated(earlier, sender, report, later) }
  is_offered(earlier, sender, report, now, later)
}

// Logs the first report that's dropped for being too long, since there may be many.
fn Listener.note_long_report(edit self, dropped: Report) {
  if replace(edit @has_lost_long_report, true) { return }
  kind = dropped.kind().utf8_lossy()
  Log.line("dropped a multipart {kind} report that's too long for a listener on {@port_name}")
}

fn State.choose(edit self, id: ConnectionId, take chosen: Choice, now: MonotonicTime) {
  claim keeps_others(old self, id, self) and Backlog.choose.calls.size == 1
  claim before Backlog.choose(_, given, time) { identical(given, old chosen) and time == now }

  edit listener = @listener(id)
  if listener.backlog.choose(chosen, now) is some(dropped) { listener.note_long_report(dropped) }
}

fn State.answer(edit self, id: ConnectionId, reply: Frozen<Report>) {
  claim keeps_others(old self, id, self)

  @listener(id).backlog.answer(reply)
}

fn State.has_waiting(self, id: ConnectionId) -> Bool { not @listener(id).backlog.is_empty() }

fn State.free_at(self, id: ConnectionId) -> MonotonicTime { @listener(id).backlog.free_at() }

fn State.next(
  edit self,
  id: ConnectionId,
  now: MonotonicTime,
  unacknowledged: Int,
) -> Frozen<Report>? {
  claim keeps_others(old self, id, self)
  claim before Backlog.next(_, time, bytes) { time == now and bytes == unacknowledged }
  claim Backlog.next.calls.size == 1
  claim every call in Backlog.next.calls { call.result is some(taken) and taken == result }

  // Apart from a reply, a report of a group's type goes out only if it came from the active port.
  claim if result is some(report) and (old @listeners).get(id)?.backlog is some(earlier) {
    earlier.owes_reply() or any item: Waiting {
      earlier.holds(item)
        and item.report == report
        and is_allowed(@groups, item.sender.port(), report)
    }
  }

  @listener(id).backlog.next(now, unacknowledged)
}

fn State.listener(self, id: ConnectionId) -> edit Listener {
  @listeners.get(id) else panic("a listener stays until its Membership is dropped")
}
