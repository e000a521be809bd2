// Handles one device's connection. It passes what the device says to the hub, and sends the device
// what the hub has for it.
import server/listener
import ./hub { DeviceId, Hub }
import ./report { Assembler }
import ./sentence

pub const options: listener.Options = listener.Options {
  max_connections: 32,
  evict_when_full: :never,  // A display may never say anything, and it keeps its place.
  idle_timeout: forever,    // TCP keepalive notices a device that has been switched off.
  files_per_connection: 0,
  shutdown_timeout: 4s,
}

pub fn handle_connection(edit connection: listener.Connection) fails listener.EndReason {
  member = Hub.join()
  id = member.id
  var assembler = Assembler.new()
  loop {
    connection.mark_idle()
    if listener.is_draining() { fail :draining }
    event = connection.wait_for_more_input_or(
      hub.output_added_for(id),
      forever,
      () => Hub.has_waiting(id),
    )
    if event is :input { read_piece(edit connection, id, edit assembler) }

    // A busy talker's waits all end with :input, so look for output every time.
    if Hub.next(id) is some(next) {
      connection.send(next.bytes())
      connection.flush()
    }
  }
}

fn read_piece(edit connection: listener.Connection, id: DeviceId, edit assembler: Assembler) {
  (piece, size) = sentence.first_piece(connection.buffered()) else return
  connection.skip(size)
  match take piece {
    :sentence(good) => {
      whole = assembler.add(good, Clock.monotonic()) else return
      Hub.publish(id, Frozen.of(whole))
    }
    :damaged => assembler.abandon_all()
    :noise => {}
  }
}
