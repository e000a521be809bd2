// Handles one device's connection. It passes what the device says to the hub, and sends the device
// what the hub has for it.
import net
import tasks
import server/listener { Connection }
import ./collector { Collector }
import ./echoes { Echoes }
import ./hub { Hub }
import ./ports { Port }
import ./report { Assembler, Report }
import ./requests
import ./sender { ConnectionId, NewId }
import ./sentence { Piece, Sentence }

pub const options: listener.Options = listener.Options {
  max_connections: 32,
  evict_when_full: :never,  // A display may never say anything, and it keeps its place.
  idle_timeout: forever,    // TCP keepalive notices a device that has been switched off.
  files_per_connection: 0,
  shutdown_timeout: 4s,
}

// What only this connection's task needs to know. A device that does something wrong does it many
// times a second, so the flags see that each fault is logged once.
type Session {
  id: ConnectionId,
  name: Text,
  collector: Collector = Collector.new(),
  echoes: Echoes = Echoes.new(),
  has_echoed: Bool = false,
  has_sent_damage: Bool = false,
  has_been_unlisted: Bool = false,
}

pub fn handle_connection(edit connection: Connection, take id: NewId, port: Port)
    fails listener.EndReason {
  // A wait only flushes what `Connection.send` was given, which is nothing.
  claim never uses Net.write except [send_report, Connection.wait_for_more_input_or]
  claim never uses Connection.send

  // There's no way round the checks on what comes in, or the memory of what goes out.
  claim never uses Hub.publish except [Session.hear]
  claim never uses Hub.next except [Session.take_output]
  claim never uses Session.take_output except [Session.send_next]
  claim never uses send_report except [Session.send_next]

  // The listener has its own port's limit on waiting.
  claim before Hub.join(_, _, _, max_wait) { max_wait == port.max_wait }

  member = Hub.join(id, port.name, port.choice, port.max_wait)
  var session = Session { id: member.id, name: port.name }
  loop {
    connection.mark_idle()
    if listener.is_draining() { fail :draining }
    if session.wait(edit connection) is :input { session.read_piece(edit connection) }

    // A busy device's waits all end with :input, so look for output every time.
    session.send_next(connection)
  }
}

// Waits for input, or else for the line to be free, or if it's free for something to send.
fn Session.wait(self, edit connection: Connection) -> listener.InputWaitResult {
  time_left = Hub.free_at(@id) - Clock.monotonic()
  is_free = time_left <= 0s
  connection.wait_for_more_input_or(
    hub.output_added_for(@id),
    if is_free { forever } else { time_left },
    () => is_free and Hub.has_waiting(@id),
  )
}

fn Session.read_piece(edit self, edit connection: Connection) {
  (piece, size) = sentence.first_piece(connection.buffered()) else return
  connection.skip(size)
  @receive(piece, Clock.monotonic())
}

fn Session.receive(edit self, take piece: Piece, now: MonotonicTime) {
  claim Session.hear.calls.size == if old piece is :sentence(_) { 1 } else { 0 }
  claim before Session.hear(_, heard, time) { old piece == :sentence(heard) and time == now }

  // Damage drops the unfinished reports, and nothing else does.
  claim Session.note_damage.calls.size == if old piece is :damaged { 1 } else { 0 }
  claim Assembler.abandon_all.calls.size == if old piece is :damaged { 2 } else { 0 }

  match take piece {
    :sentence(good) => @hear(good, now)
    :damaged => @note_damage()
    :noise => {}
  }
}

fn Session.note_damage(edit self) {
  claim @collector.holds_no_parts()

  @collector.note_damage()
  if not replace(edit @has_sent_damage, true) {
    Log.line("a device on {@name} sent a damaged sentence")
  }
}

fn Session.hear(edit self, take good: Sentence, now: MonotonicTime) {
  // What's published is the device's own report, once, and never an echo.
  claim before Hub.publish(id, whole, time) {
    id == old @id
      and time == now
      and whole.parts.last() == old good
      and not (old @echoes).is_echo(whole, now)
  }

  claim Hub.publish.calls.size <= 1 and identical(@echoes, old @echoes)

  // The hub's own sentences go no further. Any other is assembled, and published unless it's an
  // echo.
  claim Assembler.add.calls.size == if (old good).address() is "PMUXS" | "PMUXR" { 0 } else { 1 }
  claim before Hub.publish(_, _, _) { Assembler.add called }
  claim after Assembler.add(_, _, _) returned some(whole) {
    (old @echoes).is_echo(whole, now) or Hub.publish called
  }

  if good.address() == requests.request_address { return @choose(good, now) }
  if good.address() == requests.reply_address { return }  // This is an echo or a forgery.

  whole = @collector.add(good, @echoes, now) else return
  if not @echoes.is_echo(whole, now) {
    report = Frozen.of(whole)
    if Hub.publish(@id, report, now) is :unlisted and not replace(edit @has_been_unlisted, true) {
      kind = report.kind().utf8_lossy()
      Log.line("dropped {kind} from a device on {@name}, which isn't listed as a source of it")
    }
  } else if not replace(edit @has_echoed, true) {
    Log.line("a device on {@name} repeats what it's sent, so its echoes are being dropped")
  }
}

fn Session.choose(self, request: Sentence, now: MonotonicTime) {
  chosen = requests.choice_in(request) catch refusal {
    return Hub.answer(@id, Frozen.of(requests.reply(refusal)))
  }

  Hub.choose(@id, chosen, now)
  Hub.answer(@id, Frozen.of(requests.reply(none)))
}

// A report leaves the hub only when the line is free, and then in one write.
fn Session.send_next(edit self, connection: Connection) {
  // What's written is just what left the hub.
  claim send_report.calls.size <= 1
  claim before send_report(_, whole) { last Hub.next returned some(taken) and taken == whole }
  claim after Hub.next(_, _, _) returned some(_) { send_report called }

  next = @take_output(Clock.monotonic(), Net.unacked_bytes(connection.socket)) else return
  send_report(connection, next)
}

// Returns what should be sent now, and remembers it in case the device repeats it.
fn Session.take_output(edit self, now: MonotonicTime, unacknowledged: Int) -> Frozen<Report>? {
  claim before Hub.next(id, time, _) { id == old @id and time == now }
  claim Echoes.remember.calls.size == if result is none { 0 } else { 1 }
  claim before Echoes.remember(_, sent, time, _) {
    time == now and last Hub.next returned some(taken) and taken == sent
  }

  next = try Hub.next(@id, now, unacknowledged)
  @echoes.remember(next, now, Hub.free_at(@id))
  next
}

// All output goes through here, so what a Report's and a Sentence's claims say is true of the wire.
fn send_report(connection: Connection, whole: Report) fails listener.EndReason {
  claim before Net.write(_, bytes) { bytes == whole.parts.flat_map(part => part.bytes) }
  claim Net.write.calls.size == 1

  // A device that has hung up may have spoken first, so its session goes on until a read finds the
  // end. `Connection.send` would make the reads fail too.
  outcome = tasks.idle_write_timeout(
    options.write_timeout,
    () => Net.write(connection.socket, whole.bytes()),
  )
  if outcome is not :sent | :closed { fail :aborted }
}
