// A port's place in the config file. Two ports may have the same name, or the same number.
pub type PortId = distinct Int

// Each connection is one device, which may both talk and listen. No two have the same `number`.
pub data DeviceId { port: PortId, number: Int }
