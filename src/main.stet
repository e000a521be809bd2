// An NMEA 0183 hub, which shares a boat's instrument sentences among its displays.
import cli
import net
import tasks
import server/listener
import ./hub { Hub }
import ./talk

data Options is cli.Cli {
  listen: net.Address,  // where devices connect
}

// The exit code is 2 for a bad option, and 1 for any other failure.
fn main() {
  Options { listen: address } = cli.read<Options>("boatmux")
  with Hub = hub.new() {
    has_listened = listener.serve(
      address.host,
      address.port,
      talk.options,
      port => Console.line("listening on {address.line_with_port(port)}"),
      connection => talk.handle_connection(edit connection),
      (_, _) => {},  // NMEA has no message for the end of a connection.
    )
    if not has_listened { tasks.quit(1) }
  }
}
