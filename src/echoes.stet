// Remembers what one device was just sent, to recognize it if the device says it back. Two devices
// that repeat their input would otherwise pass a sentence to and fro for ever.
import ./report { Report }
import ./sentence { Sentence }

const reaction_time = 5s

// `recent` has the content of each report, and the last time at which it counts as an echo.
pub type Echoes {
  recent: Map<List<u8>, MonotonicTime> = Map(),
  next_sweep: MonotonicTime = MonotonicTime.distant_past(),
}

pub fn Echoes.new() -> Echoes {
  claim result.recent.is_empty()

  Echoes {}
}

// Notes a report that's being sent now, and that the line will have carried by `carried_at`. The
// way back is allowed as long as the way there.
pub fn Echoes.remember(edit self, sent: Report, now: MonotonicTime, carried_at: MonotonicTime) {
  claim @is_echo(sent, now + 5s)

  // Nothing is forgotten early, and nothing else becomes an echo.
  claim every content, until in old @recent {
    until < now or (@recent.get(content) is some(kept) and kept >= until)
  }

  claim every content, _ in @recent { (old @recent).has(content) or content == content_of(sent) }

  // A repeat is no longer an echo once it has had the time to go there and back, and five seconds.
  claim every content, until in @recent {
    until == (old @recent).get(content)
      or (content == content_of(sent) and until == now + max(carried_at - now, 0s) * 2 + 5s)
  }

  if now >= @next_sweep {
    @recent.retain((_, until) => now <= until)
    @next_sweep = now + reaction_time
  }

  until = now + max(carried_at - now, 0s) * 2 + reaction_time
  edit latest = @recent.get_or_insert(content_of(sent), until)
  latest = max(latest, until)
}

pub fn Echoes.is_echo(self, heard: Report, now: MonotonicTime) -> Bool {
  claim result == any content, until in @recent { content == content_of(heard) and now <= until }

  @recent.get(content_of(heard)) is some(until) and now <= until
}

// Returns what a repeater leaves alone. Many put their own talker on a sentence, and so a new
// checksum, and some change its line ending.
fn content_of(whole: Report) -> List<u8> {
  claim result == whole.parts.flat_map(part => part.without_talker() + "\n")

  whole.parts.flat_map(part => concat([part.without_talker(), "\n"]))
}

// Reports count as the same just when their parts have the same types and fields.
pub proof fn content_tells_reports_apart(a: Report, b: Report) {
  claim (content_of(a) == content_of(b))
    == (a.parts.map(part => part.without_talker()) == b.parts.map(part => part.without_talker()))

  lines_split_back(a.parts)
  lines_split_back(b.parts)
  if a.parts.map(part => part.without_talker()) == b.parts.map(part => part.without_talker()) {
    flat_map_same(
      a.parts,
      part => part.without_talker() + "\n",
      b.parts,
      part => part.without_talker() + "\n",
    )
  }
}

proof fn lines_split_back(parts: [Sentence]) {
  claim parts.flat_map(part => part.without_talker() + "\n").parts('\n')
    == parts.map(part => part.without_talker()) + [[]]

  if parts.first() is some(first) {
    lines_split_back(parts[1..])
    flat_map_join([first], parts[1..], part => part.without_talker() + "\n")
  }
}
