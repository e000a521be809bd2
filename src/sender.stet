// Who a report came from, and whose share of a listener's line and room it counts against.
//
// The code keeps these words apart. A device is the thing at the far end of a connection. A talker
// is the GP of GPRMC, and a source is one of a group's ports.

// A port's place in the config file. Two ports may have the same name, or the same number.
pub type PortId = distinct Int

// A connection that was opened later has a higher `number`.
pub data ConnectionId { number: Int, port: PortId }

// An id that no connection has had. Only `Numbering.next` makes one, and it can't be copied, so
// whatever takes one can never be given the same id twice.
pub unique type NewId { pub readonly id: ConnectionId }

pub type Numbering { pub readonly count: Size = 0 }

pub fn Numbering.new() -> Numbering { Numbering {} }

pub fn Numbering.next(edit self, port: PortId) -> NewId {
  claim result.id == ConnectionId { port, number: old @count } and @count > old @count

  @count += 1
  NewId { id: ConnectionId { port, number: @count - 1 } }
}

// A report comes by a connection, which may end while the report waits, or else is the hub's
// notice.
pub type Sender = open(ConnectionId) | ended(ConnectionId) | hub

// Each sender has a lane of its own, except that all of a port's ended connections share one.
pub type LaneId = open(ConnectionId) | ended_on(PortId) | hub

pub fn Sender.lane_id(self) -> LaneId {
  match self {
    :open(id) => :open(id)
    :ended(id) => :ended_on(id.port)
    :hub => :hub
  }
}

// Two senders share a lane just if they're the same, or both have ended on one port.
pub proof fn only_the_ended_share_a_lane(a: Sender, b: Sender) {
  claim (a.lane_id() == b.lane_id())
    == (a == b or (a is :ended(one) and b is :ended(other) and one.port == other.port))
}

pub fn Sender.connection(self) -> ConnectionId? {
  claim if result is some(id) { self == :open(id) or self == :ended(id) } else { self is :hub }

  match self {
    :open(id) | :ended(id) => id
    :hub => none
  }
}

pub fn Sender.port(self) -> PortId? {
  claim if self is :open(id) | :ended(id) { result == id.port } else { result is none }

  @connection()?.port
}

// Returns whether this one's connection was opened after the other's. The hub was there first.
pub fn Sender.is_later_than(self, other: Sender) -> Bool {
  claim if @connection() is some(one) and other.connection() is some(another) {
    result == (one.number > another.number)
  }

  own = @connection() else return false
  others = other.connection() else return true
  own.number > others.number
}
