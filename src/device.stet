// A port's place in the config file. Two ports may have the same name, or the same number.
pub type PortId = distinct Int

// Each connection is one device, which may both talk and listen. One that was opened later has a
// higher `number`.
pub data DeviceId { port: PortId, number: Int }

// All that a port's ended connections left waiting counts as coming from this one instrument.
pub fn ended_on(port: PortId) -> DeviceId { DeviceId { port, number: -2 } }

pub fn DeviceId.has_ended(self) -> Bool { self == ended_on(@port) }

// The hub's notices come from this instrument, which is no connection and is on no port.
pub const hub_itself: DeviceId = DeviceId { port: PortId(-1), number: -1 }
