// Gives each connection its id as it's accepted, which is in the order that they were opened. The
// listener starts the tasks of connections that arrive together in any order, so that's too late.
import net
import ./hub { Hub }
import ./sender { NewId, PortId }

pub shared port Accepted = Unstarted { add, take_id }

// The connections whose tasks haven't started yet.
pub type Unstarted { ids: Map<net.ConnKey, NewId> = Map() }

pub fn new() -> Unstarted { Unstarted {} }

pub fn accept(socket: net.Conn, port: PortId) -> Net.accept {
  outcome = Net.accept(socket)
  if outcome is :ok(connection) { Accepted.add(connection.id().key(), Hub.new_id(port)) }
  outcome
}

fn Unstarted.add(edit self, key: net.ConnKey, take id: NewId) {
  // A full port closes a connection without ever starting its task.
  @ids.retain((other, _) => other.id() is not none)
  @ids[key] = id
}

fn Unstarted.take_id(edit self, key: net.ConnKey) -> NewId? { @ids.swap_remove(key) }
