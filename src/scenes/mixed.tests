// Drawn traffic through the real main, held to src/model.tests.
import tasks
import server/scenarios { close, connect_to }
import ../model { GroupSetting, Model }
import ../samples { at }
import ../traffic { Step, Traffic, device_count, port_setting }
import ./boat { GroupEntry, PortEntry, exchange, plug_in, port_number, wanting, with_hub }

with scenarios

// On lines this fast, all that a step causes is over within a round, which stands in for its pause.
// Rounds begin on even seconds, so that none falls on the edge of a time limit.
const fast_rates = [100_000, 90_000, 80_000]
const round = 2s

test "mixed traffic reaches each connection just as the rules say" (seed: u64) {
  check_rounds(traffic.draw(seed, 40, fast_rates), [])
}

test "with groups, each connection gets just what the rules say" (seed: u64) {
  check_rounds(traffic.draw_switches(seed, 40, fast_rates), traffic.groups)
}

fn check_rounds(steps: [Step], groups: [GroupSetting]) {
  settings = List.filled_by(device_count, device => port_setting(device, fast_rates))
  ports = List.filled_by(device_count, i => {
    PortEntry { name: "{i}", bytes_per_second: settings[i].rate, wants: wanting(settings[i].wants) }
  })

  sources = groups.map(group => GroupEntry {
    types: group.types,
    prefer: group.prefer.map(port => "{port}"),
    timeout_seconds: group.timeout,
    recover_seconds: group.recovery,
  })

  with_hub(ports, sources, () => {
    plug_in(ports.map(port => port.name[..]))
    var model = Model.new(settings, groups)
    var chatter = Traffic.new(fast_rates), elapsed = 0s
    start = Clock.monotonic()
    for step in steps {
      if step.action is :reconnect(port) {
        close("{step.device}")
        connect_to("{step.device}", port_number(port))
      }

      said = chatter.play(step, edit model, at(elapsed))
      received = tasks.map_index(device_count, device => {
        exchange("{device}", if device == step.device { said } else { "" }, 1500ms)
      })

      if model.is_undecided { return }
      for device, text in received {
        var checked = 0
        while model.check_sent(device, text[checked..], max(at(elapsed), model.free_at(device)))
            is some(size) {
          checked += size
        }
      }

      elapsed += round
      scenarios.wait(start + elapsed - Clock.monotonic())
    }
  })
}
