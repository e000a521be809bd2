// Remembers what one device was just sent, to recognize it if the device says it back. Two devices
// that repeat their input would otherwise pass a sentence to and fro for ever.
import ./readings
import ./report { Report }
import ./sentence { Sentence }

const reaction_time = 5s

// `recent` has each sentence's content, and the last time at which it counts as an echo.
pub type Echoes {
  recent: Map<List<u8>, MonotonicTime> = Map(),
  next_sweep: MonotonicTime = MonotonicTime.distant_past(),
}

pub fn Echoes.new() -> Echoes {
  claim result.recent.is_empty()

  Echoes {}
}

// Notes a report that's being sent now, and that the line will have carried by `carried_at`. The
// way back is allowed as long as the way there.
pub fn Echoes.remember(edit self, sent: Report, now: MonotonicTime, carried_at: MonotonicTime) {
  claim @is_echo(sent, now + 5s)

  // Nothing is forgotten early, and nothing else becomes an echo.
  claim every content, until in old @recent {
    until < now or (@recent.get(content) is some(kept) and kept >= until)
  }

  claim every content, _ in @recent { (old @recent).has(content) or is_in(content, sent.parts) }

  // A repeat is no longer an echo once it has had the time to go there and back, and five seconds.
  claim every content, until in @recent {
    until == (old @recent).get(content)
      or (is_in(content, sent.parts) and until == now + max(carried_at - now, 0s) * 2 + 5s)
  }

  if now >= @next_sweep {
    @recent.retain((_, until) => now <= until)
    @next_sweep = now + reaction_time
  }

  until = now + max(carried_at - now, 0s) * 2 + reaction_time
  spec swept = @recent
  for done, part in sent.parts {
    invariant every each in sent.parts[..done] {
      @recent.get(content_of(each)) is some(kept) and kept >= until
    }

    invariant every content, time in swept { @recent.get(content) is some(kept) and kept >= time }
    invariant every content, time in @recent {
      time == swept.get(content) or (time == until and is_in(content, sent.parts))
    }

    edit latest = @recent.get_or_insert(content_of(part), until)
    latest = max(latest, until)
  }
}

spec fn is_in(content: [u8], parts: [Sentence]) -> Bool {
  any part in parts { content_of(part) == content }
}

pub fn Echoes.was_just_sent(self, heard: Sentence, now: MonotonicTime) -> Bool {
  claim result == any content, until in @recent { content == content_of(heard) and now <= until }

  @recent.get(content_of(heard)) is some(until) and now <= until
}

// A repeater that skips sentences may join parts of several reports. One repeated part isn't
// enough, since two ships' AIS reports often end alike.
pub fn Echoes.is_echo(self, heard: Report, now: MonotonicTime) -> Bool {
  claim result == every part in heard.parts { @was_just_sent(part, now) }

  heard.parts.all(part => @was_just_sent(part, now))
}

// Returns what a repeater leaves alone, which is a sentence's type and fields. Many put their own
// talker on it, and so a new checksum. Some change its line ending, or reword a reading's numbers.
fn content_of(sentence: Sentence) -> List<u8> {
  claim readings.is_always_reading(sentence.kind()) or result == sentence.without_talker()

  if not readings.is_always_reading(sentence.kind()) { return sentence.without_talker() }
  var content = List<u8>()
  content.reserve(sentence.bytes.size)
  for field in sentence.without_talker().split(',') {
    add_by_value(edit content, field)
    content.push(',')
  }

  content
}

// Adds a number in the one form that its value has, such as "-9.5", "90." or "0.", and any other
// field as it's written. It works on the digits, since a number may be too long for a float.
fn add_by_value(edit content: List<u8>, field: [u8]) {
  (whole, after_point) = (field.strip_prefix("-") else field.strip_prefix("+") else field).cut('.')
  fraction = after_point else []
  is_number = whole.size + fraction.size > 0
    and whole.all(byte => byte.is_digit())
    and fraction.all(byte => byte.is_digit())
  if not is_number { return content.extend(field) }

  first = whole.find_where(digit => digit != '0')
  last = fraction.find_last_where(digit => digit != '0')
  if field.starts_with("-") and (first is not none or last is not none) { content.push('-') }
  content.extend(if first is some(at) { whole[at..] } else { "0".bytes })
  content.push('.')
  if last is some(at) { content.extend(fraction[..at + 1]) }
}
