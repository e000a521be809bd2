// Remembers what one device was just sent, to recognize it if the device says it back. Two devices
// that repeat their input would otherwise pass a sentence to and fro for ever.
import ./report { Report }

const reaction_time = 5s

// `recent` has the content of each report, and the last time at which it counts as an echo.
pub type Echoes {
  recent: Map<List<u8>, MonotonicTime> = Map(),
  next_sweep: MonotonicTime = MonotonicTime.distant_past(),
}

pub fn Echoes.new() -> Echoes { Echoes {} }

// Notes a report that's being sent now, and that the line will have carried by `carried_at`. The
// way back is allowed as long as the way there.
pub fn Echoes.remember(edit self, sent: Report, now: MonotonicTime, carried_at: MonotonicTime) {
  claim @is_echo(sent, now + 5s)

  // Nothing is forgotten early, and nothing else becomes an echo.
  claim every content, until in old @recent {
    until < now or (@recent.get(content) is some(kept) and kept >= until)
  }

  claim every content, _ in @recent { (old @recent).has(content) or content == content_of(sent) }

  if now >= @next_sweep {
    @recent.retain((_, until) => now <= until)
    @next_sweep = now + reaction_time
  }

  until = now + max(carried_at - now, 0s) * 2 + reaction_time
  edit latest = @recent.get_or_insert(content_of(sent), until)
  latest = max(latest, until)
}

pub fn Echoes.is_echo(self, heard: Report, now: MonotonicTime) -> Bool {
  @recent.get(content_of(heard)) is some(until) and now <= until
}

// Returns what a repeater leaves alone. Many put their own talker on a sentence, and so a new
// checksum, and some change its line ending.
fn content_of(whole: Report) -> List<u8> {
  whole.parts.flat_map(part => concat([part.without_talker(), "\n"]))
}
