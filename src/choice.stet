// What a listener has chosen: its sentence types, their priorities and its byte rate.
import ./pace { BytesPerSecond }

pub const lowest_priority = 9

// Priority 1 is sent first.
pub type Priority = Int where 1 <= it <= lowest_priority

// This stands for every type that isn't named. It's in lower case, so it's no type's name.
const other = "other"

// A name with a talker, such as GPRMC, would never match, so it's refused.
fn is_type_name(name: Str) -> Bool {
  is_spelled_right = name.bytes.all(byte => byte is 'A'..='Z' | '0'..='9')
  name == other or (is_spelled_right and (name.size == 3 or (name.size > 3 and name[0] == 'P')))
}

pub type Wants = Map<Text, Priority>
  where it.all((name, _) => is_type_name(name)), "must name types such as RMC, PGRME or other"

pub data Choice { rate: BytesPerSecond, wants: Wants }

// Returns none if the listener doesn't want this type.
pub fn priority_of(wants: Wants, kind: [u8]) -> Priority? {
  claim every name, priority in wants {
    if name.bytes == kind { result == priority }
  }

  claim result == wants.get("other") or any name, _ in wants { name.bytes == kind }

  if kind.utf8() is some(name) and wants.get(name) is some(priority) { return priority }
  wants.get(other)
}
