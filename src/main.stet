// An NMEA 0183 hub, which shares a boat's instrument sentences among its displays.
must only panic explicitly

import cli
import tasks
import server/listener
import ./group { Group }
import ./hub { Hub }
import ./ports { Port }
import ./talk

// The exit code is 2 for a bad option or config file, and 1 for any other failure.
fn main() {
  _ = cli.read<ports.Options>("boatmux")
  (all_ports, rules) = ports.load()
  groups = rules.map(rule => Group.new(rule, Clock.monotonic()))
  with Hub = hub.new(groups) { _ = tasks.map(all_ports, serve) }
}

fn serve(port: Port) {
  has_listened = listener.serve(
    port.host,
    port.number,
    talk.options,
    number => Console.line("listening on port {number} for {port.name}"),
    connection => talk.handle_connection(edit connection, port),
    (_, _) => {},  // NMEA has no message for the end of a connection.
  )
  if not has_listened { tasks.quit(1) }
}
