// A port's limit on how long a report may wait.
import tasks
import server/scenarios { write_bytes_until }
import ../samples { ais_start, nmea, padded }
import ./boat { Cue, PortEntry, config_file, expect_refusal, plug_in, wanting, with_hub }

with scenarios

// The display and the tablet are alike, except for the display's limit.
fn limited_ports(limit: Int) -> List<PortEntry> {
  tablet = PortEntry {
    name: "tablet",
    bytes_per_second: 100,
    wants: wanting([("DPT", 1), ("other", 5)]),
  }

  [
    PortEntry { name: "instruments" },
    PortEntry { ..tablet, name: "display", max_wait_seconds: limit },
    tablet,
  ]
}

// A device receives this, at this time to the nearest tenth of a second.
type Arrival = (Duration, Text)

// Has a device say its own cues on time, and returns what it receives in the first minute.
fn act_out(device: Str, cues: [Cue], start: MonotonicTime) -> List<Arrival> {
  var arrivals = List<Arrival>(), to_say = ""
  for (time, _, text) in cues.filter(cue => cue.1 == device) + [(1m, Text(device), Text(""))] {
    while Clock.monotonic() < start + time {
      time_left = start + time - Clock.monotonic()
      reply = write_bytes_until(
        device,
        replace(edit to_say, ""),
        time_left,
        so_far => so_far.bytes().ends_with("\n"),
      )

      // A read returns 100 ms after its bytes have arrived.
      tenths = ((Clock.monotonic() - 100ms - start).ms() + 50) / 100
      if not reply.bytes().is_empty() {
        arrivals.push((100ms * tenths, reply.bytes().utf8_lossy()))
      }
    }

    to_say += text
  }

  arrivals
}

// Plays the cues, and checks that the display and the tablet are each sent just these reports, one
// straight after another. Both get `opening` first, which is said at time 0.
fn check_limit(
  cues: List<Cue>,
  display: [Text],
  tablet: [Text],
  opening: Text = padded("PFEC,opening", 80),
  limit: Int = 2,
) {
  with_hub(limited_ports(limit), scene: () => {
    devices = ["instruments", "display", "tablet"]
    plug_in(devices)
    start = Clock.monotonic()
    all_cues = [(0s, Text("instruments"), opening)] + cues
    arrivals = tasks.map(devices, device => act_out(device, all_cues, start))
    expect arrivals[1] == back_to_back([opening] + display)
    expect arrivals[2] == back_to_back([opening] + tablet)
  })
}

// Returns when each report begins, on a line of 100 bytes a second that's never idle.
fn back_to_back(reports: [Text]) -> List<Arrival> {
  List.filled_by(reports.size, i => {
    (100ms * ((reports[..i].sum(report => report.size) + 5) / 10), reports[i])
  })
}

// Each of these takes those lines 0.8 seconds, as does any other sentence of 80 bytes.
fn attitudes(count: Size) -> List<Text> { List.filled_by(count, i => padded("PFEC,GPatt,{i}", 80)) }

test "a display misses what has waited past its limit, and a tablet with none gets it all" {
  six = attitudes(6)
  check_limit([(100ms, "instruments", six.join(""))], display: six[..3], tablet: six)
}

test "a later reading doesn't wait for what's past the limit on waiting" {
  six = attitudes(6)
  later = padded("HCHDT,271.0,T", 80)
  cues: List<Cue> = [(100ms, "instruments", six.join("")), (2s, "instruments", later)]
  check_limit(cues, display: six[..3] + [later], tablet: six + [later])
}

test "a multipart report that starts within the limit finishes, and a later one is dropped whole" {
  names = List.filled_by(2, i => {
    start = ais_start(5, 235_000_001 + i)
    nmea("AIVDM,2,1,{i},A,{start.pad_end(58, '0')},0", "!")
      + nmea("AIVDM,2,2,{i},A,{"0".repeat(58)},0", "!")
  })

  expect names.all(name => name.size == 160)
  said = attitudes(2) + names
  check_limit([(100ms, "instruments", said.join(""))], display: said[..3], tablet: said)
}

test "a reading expires at its port's limit on waiting" {
  three = attitudes(3)
  older = padded("HCHDT,271.0,T", 80)
  cues: List<Cue> = [(100ms, "instruments", three.join("") + older)]
  check_limit(cues, display: three, tablet: three + [older])
}

test "a reading that replaces another has its own wait" {
  three = attitudes(3)
  newer = padded("HCHDT,272.0,T", 80)
  cues: List<Cue> = [
    (100ms, "instruments", three.join("") + padded("HCHDT,271.0,T", 80)),
    (2s, "instruments", newer),
  ]
  check_limit(cues, display: three + [newer], tablet: three + [newer])
}

test "what's on the line when a report comes doesn't count toward the limit" {
  sounding = padded("SDDPT,4.2", 80)
  check_limit(
    [(100ms, "instruments", sounding)],
    display: [sounding],
    tablet: [sounding],
    opening: padded("PFEC", 400),
  )
}

test "a listener's own choice keeps its port's limit, and starts no wait again" {
  six = attitudes(6)
  cues: List<Cue> = [
    (100ms, "instruments", six.join("")),
    (2s, "display", nmea("PMUXS,100,other:3")),
  ]
  check_limit(cues, display: six[..2] + [Text("$PMUXR,OK*6A\r\n"), six[2]], tablet: six)
}

test "a waypoint expires behind higher priorities, and a distress call doesn't" {
  soundings = ["SD", "II", "YD"].map(talker => padded("{talker}DPT,4.2", 80))
  (first, is_kept) = each((padded("GPWPL,1", 80), false), (padded("CDDSC,12", 80), true))
  all = soundings + [first]
  check_limit(
    [(100ms, "instruments", first + soundings.join(""))],
    display: if is_kept { all } else { soundings },
    tablet: all,
  )
}

test "a limit that isn't a whole number from 1 to 30 is named, and stops the hub before it listens" {
  limit = each("0", "31", "-1", "1.5", `"soon"`, `"2"`, "null", "true")
  file = config_file(limited_ports(2)).replace(`wait_seconds":2`, `wait_seconds":` + limit)
  expect_refusal(file, "max_wait_seconds")
}

test "a limit on waiting may be 1 second, or 30" {
  (limit, count) = each((1, 2), (30, 38))
  said = attitudes(40)
  check_limit(
    [(100ms, "instruments", said.join(""))],
    display: said[..count],
    tablet: said,
    limit: limit,
  )
}
