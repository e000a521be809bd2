// An NMEA 0183 hub, which shares a boat's instrument sentences among its displays.
must only panic explicitly

import cli
import net
import serving
import sockets { Sockets }
import tasks
import server/listener
import ./accepted { Accepted }
import ./group { Group }
import ./hub { Hub }
import ./ports { Port }
import ./talk

// The exit code is 2 for a bad option or config file, and 1 for any other failure.
fn main() {
  _ = cli.read<ports.Options>("boatmux")
  (all_ports, rules) = ports.load()
  groups = rules.map(rule => Group.new(rule, Clock.monotonic()))
  with Hub = hub.new(groups), Accepted = accepted.new() { _ = tasks.map(all_ports, serve) }
}

fn serve(port: Port) {
  _serving = serving.begin()
  socket = net.listen(port.host, port.number) catch e {
    Log.line("{e}")
    tasks.quit(1)
  }

  address = Sockets.local_address(socket)?.endpoint() else panic("a port is a TCP port")
  Console.line("listening on port {address.port} for {port.name}")
  listener.serve_on(
    socket,
    talk.options,
    () => accepted.accept(socket, port.id),
    connection => {
      id = Accepted.take_id(connection.socket.key()) else panic("every connection was accepted")
      talk.handle_connection(edit connection, id, port)
    },
    (_, _) => {},  // NMEA has no message for the end of a connection.
  )
}
