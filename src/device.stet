// Each connection is one device, which may both talk and listen.
pub type DeviceId = distinct Int
