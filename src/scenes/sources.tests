// Groups of types that are taken from one preferred port at a time.
import tasks
import server/scenarios { checkpoint, close }
import ../samples {
  call, depth_to_plotter, dpt, fix, gga, heading, nmea, padded, rmc, satellites, to_gps, to_plotter,
  waypoints,
}
import ./boat {
  Cue, GroupEntry, PortEntry, choose, config_file, count_lines, everything, exchange,
  expect_refusal, plug_in, receive, say, wanting, with_boat, with_hub,
}

with scenarios

const position = GroupEntry { types: ["RMC", "GGA", "GSV"], prefer: ["gps", "plotter"] }

// Returns the ports of a boat with rival sources, and after them one for each of `more_names`.
fn rival_ports(plotter_wants: [(Text, Int)] = [], more_names: [Text] = []) -> List<PortEntry> {
  usual: List<PortEntry> = [
    PortEntry { name: "gps" },
    PortEntry { name: "plotter", wants: wanting(plotter_wants) },
    PortEntry { name: "instruments" },
    PortEntry { name: "tablet", bytes_per_second: 11_520, wants: everything },
    PortEntry { name: "radio", wants: wanting([("GSV", 1), ("RMC", 2), ("DPT", 3)]) },
  ]
  usual + more_names.map(name => PortEntry { name })
}

fn of_types(types: [Text]) -> GroupEntry { GroupEntry { types, prefer: ["gps"] } }

fn preferring(prefer: [Text]) -> GroupEntry { GroupEntry { types: ["RMC"], prefer } }

test "a mistake in a group is named, and stops the hub before it listens" {
  mistakes: List<(List<GroupEntry>, Text)> = [
    ([of_types(["RMC", "DSC"])], `"DSC" isn't always a reading`),
    ([of_types(["RMC", "VDM"])], `"VDM" isn't always a reading`),
    ([of_types(["RMC", "VDO"])], `"VDO" isn't always a reading`),
    ([of_types(["RMC", "other"])], `"other" isn't always a reading`),
    ([of_types(["GSV", "RMC"])], `"GSV" can't be the key`),
    ([of_types([])], "at least one type"),
    ([of_types(["RMC", "GGA", "RMC"])], `"RMC" is named twice`),
    ([position, of_types(["GGA"])], `"GGA" is named twice`),
    ([preferring([])], "at least one port"),
    ([preferring(["gps", "gps"])], `"gps" is named twice`),
    ([preferring(["gsp"])], `"gsp" isn't the name of exactly one port`),
    ([preferring(["twin"])], `"twin" isn't the name of exactly one port`),
    ([preferring(["gps,aft"])], `"gps,aft" isn't 1 to 20`),
    ([preferring([""])], "isn't 1 to 20"),
    ([preferring(["ré"])], "isn't 1 to 20"),
    ([preferring(["twenty-one characters"])], "isn't 1 to 20"),
    ([GroupEntry { ..position, timeout_seconds: 0 }], "1 to 60"),
    ([GroupEntry { ..position, timeout_seconds: 61 }], "1 to 60"),
    ([GroupEntry { ..position, recover_seconds: -1 }], "0 to 300"),
    ([GroupEntry { ..position, recover_seconds: 301 }], "0 to 300"),
  ]
  (groups, message) = each(mistakes)
  ports = rival_ports(more_names: ["twin", "twin", "gps,aft", "", "ré", "twenty-one characters"])
  expect_refusal(config_file(ports, groups), message)
}

test "a group's timeout must be a whole number" {
  file = config_file(rival_ports(), [GroupEntry { ..position, timeout_seconds: 1 }])
  expect_refusal(file.replace(`"timeout_seconds":1`, `"timeout_seconds":1.5`), "timeout_seconds")
}

test "a group may have the extreme times and names, and other ports may have any name" {
  group = each(
    GroupEntry { ..preferring(["gps"]), timeout_seconds: 1, recover_seconds: 0 },
    GroupEntry {
      ..preferring(["gps", "Aft GPS-2 of 20 char"]),
      timeout_seconds: 60,
      recover_seconds: 300,
    },
  )
  ports = rival_ports(more_names: ["Aft GPS-2 of 20 char", "twin", "twin", "gps,aft"])
  with_hub(ports, [group], () => {
    plug_in(["tablet"])
    say("gps", fix)
    expect receive("tablet") == fix
  })
}

const quick_position = GroupEntry { ..position, timeout_seconds: 2, recover_seconds: 3 }

// Starts the hub with a device on each port, and plays the cues. Then `check` is given the log.
fn with_cues(
  cues: [Cue],
  check: fn([Text]),
  groups: [GroupEntry] = [quick_position],
  plotter_wants: [(Text, Int)] = [],
) {
  with_hub(rival_ports(plotter_wants), groups, () => {
    start = Clock.monotonic()
    since = checkpoint()
    plug_in(["plotter", "instruments", "tablet", "radio"])
    for (time, device, text) in cues.sorted_by(cue => cue.0) {
      expect Clock.monotonic() <= start + time
      scenarios.wait(start + time - Clock.monotonic())
      if text.is_empty() { close(device) } else { say(device, text) }
    }

    check(since.log_lines())
  })
}

// The GPS falls silent after 1.5 s.
fn failing_gps() -> List<Cue> {
  var cues: List<Cue> = [(500ms, "gps", rmc("g1")), (1500ms, "gps", rmc("g2"))]
  for i in 1..=4 {
    cues.push((1s * i, "plotter", rmc("p{i}") + gga("p{i}") + dpt("{i}")))
  }

  for i in 1..=2 { cues.push((1s * i + 50ms, "instruments", rmc("i{i}"))) }
  cues
}

fn after_failing_gps() -> Text {
  earlier = rmc("g1") + dpt("1") + rmc("g2") + dpt("2") + dpt("3")
  earlier + to_plotter + rmc("p4") + gga("p4") + dpt("4")
}

test "the backup takes over from a silent GPS, and an unlisted port is never heard" {
  with_cues(failing_gps(), log => {
    expect receive("tablet") == after_failing_gps()
    expect count_lines(log, ["switched"]) == 1
    expect count_lines(log, ["switched", "RMC", "gps", "plotter"]) == 1
    expect count_lines(log, ["instruments"]) == 1 and count_lines(log, ["instruments", "RMC"]) == 1
    expect count_lines(log, ["dropped"]) == 1
  })
}

test "the GPS comes back once it has been healthy without a break for the recovery time" {
  has_break = each(false, true)
  var cues = failing_gps()
  for i in 5..=8 { cues.push((1s * i, "plotter", rmc("p{i}"))) }
  for i in 0..5 {
    cues.push(
      (4500ms + 800ms * i, "gps", rmc("back{i}", if has_break and i == 1 { "V" } else { "A" }))
    )
  }

  with_cues(cues, _ => {
    last = if has_break { rmc("p8") } else { to_gps + rmc("back4") }
    expect receive("tablet") == after_failing_gps() + rmc("p5") + rmc("p6") + rmc("p7") + last
  })
}

test "a lost fix switches at once to a healthy backup, and is passed on if there's none" {
  has_backup = each(true, false)
  var cues: List<Cue> = [(1s, "gps", rmc("g", "V") + gga("g")), (1500ms, "plotter", gga("p"))]
  if has_backup { cues.push((500ms, "plotter", rmc("p"))) }
  with_cues(cues, _ => {
    expect receive("tablet")
      == if has_backup { to_plotter + gga("p") } else { rmc("g", "V") + gga("g") }
  })
}

test "a standby still listens, and its echoes and damaged sentences don't make it healthy" {
  with_cues([(500ms, "gps", rmc("g"))], plotter_wants: [("RMC", 1)], check: _ => {
    expect receive("plotter", 490ms) == rmc("g")
    for _ in 1..3 { expect exchange("plotter", rmc("g"), 1s) == "" }
    expect exchange("plotter", rmc("g"), 500ms) == ""
    say("plotter", rmc("p").replace("4807", "4808"))
    expect receive("tablet", 490ms) == rmc("g")
    say("plotter", rmc("p"))
    expect receive("tablet") == to_plotter + rmc("p")
  })
}

test "a switch drops the group's waiting reports, but not the one on the line or another type" {
  list = List.filled_by(9, i => padded("GPGSV,9,{i + 1},36", 70)).join("")
  expect list.size == 630
  var cues: List<Cue> = [
    (500ms, "plotter", rmc("p1")),
    (1s, "gps", list + rmc("g1") + dpt("1")),
    (1300ms, "gps", rmc("g2", "V")),
    (1600ms, "plotter", rmc("p2")),
  ]
  if each(false, true) { cues.push((1100ms, "gps", "")) }
  with_cues(cues, _ => { expect receive("radio", 5s) == list + rmc("p2") + dpt("1") })
}

test "a standby's reading doesn't replace the active port's, which is waiting" {
  cues: List<Cue> = [
    (1s, "gps", satellites(20, "g").join("") + rmc("g")),
    (1100ms, "gps", ""),
    (1200ms, "plotter", rmc("p")),
  ]
  with_cues(cues, _ => {
    expect receive("radio", 5s) == satellites(20, "g").join("") + rmc("g")
  })
}

test "a port stays healthy while its device reconnects" {
  cues: List<Cue> = [
    (500ms, "gps", rmc("g1")),
    (600ms, "gps", ""),
    (1500ms, "plotter", rmc("p1")),
    (2s, "gps", rmc("g2")),
    (3s, "plotter", rmc("p2")),
  ]
  with_cues(cues, _ => { expect receive("tablet") == rmc("g1") + rmc("g2") })
}

const depths = GroupEntry { types: ["DPT"], prefer: ["instruments", "plotter"] }

test "groups switch independently, and other types pass from any port" {
  cues: List<Cue> = [
    (500ms, "plotter", nmea("IIDPT,4.2,0")),
    (1s, "instruments", nmea("SDDPT,,0")),
    (1500ms, "plotter", nmea("IIDPT,4.1,0") + rmc("p") + call),
    (1550ms, "gps", rmc("g")),
  ]
  with_cues(cues, groups: [quick_position, depths], check: _ => {
    expect receive("tablet") == depth_to_plotter + nmea("IIDPT,4.1,0") + call + rmc("g")
  })
}

test "a group's timeout is 3 seconds and its recovery 10, unless the file says otherwise" {
  var cues: List<Cue> = [(2900ms, "plotter", dpt("1")), (3100ms, "plotter", dpt("2"))]
  for time in [4s, 6s, 8s, 10s, 12s] {
    cues += [(time, "instruments", dpt("3")), (time + 500ms, "plotter", dpt("4"))]
  }

  cues += [(13900ms, "instruments", dpt("5")), (14100ms, "instruments", dpt("6"))]
  with_cues(cues, groups: [depths], check: _ => {
    // A depth is shorter than a notice, so it's the first to earn its turn.
    back = nmea("MXTXT,01,01,01,DPT from instruments")
    expect receive("tablet") == dpt("2") + depth_to_plotter + dpt("4").repeat(5) + dpt("6") + back
  })
}

test "a multipart report is judged by the port that's active once it's whole" {
  ours = satellites(2, "g")
  theirs = satellites(2, "p")
  cues: List<Cue> = [
    (500ms, "plotter", rmc("p") + theirs[0]),
    (1s, "gps", ours[0] + rmc("g", "V") + ours[1]),
    (1500ms, "plotter", theirs[1]),
  ]
  with_cues(cues, _ => { expect receive("tablet") == to_plotter + theirs.join("") })
}

test "the new port's own device is told of a switch, and its echo of that goes no further" {
  with_cues([(500ms, "plotter", rmc("p1"))], plotter_wants: [("TXT", 1)], check: _ => {
    expect receive("tablet", 2s) == ""
    expect exchange("plotter", rmc("p2"), 1s) == to_plotter
    say("plotter", to_plotter)
    expect receive("tablet") == to_plotter + rmc("p2")
    expect receive("radio") == rmc("p2")
  })
}

test "a notice doesn't wait behind the backlog of the device that caused it" {
  with_cues([(500ms, "plotter", rmc("p"))], _ => {
    choose("radio", "480,other:5")
    route = waypoints(100)
    say("gps", route.join("") + rmc("g", "V"))
    expect receive("radio", 11s) == route[0] + to_plotter + route[1..].join("")
  })
}

test "each connection to an unlisted port is logged once" {
  cues: List<Cue> = [(500ms, "gps", dpt("1") + dpt("2")), (1s, "gps", ""), (2s, "gps", dpt("3"))]
  with_cues(cues, groups: [depths], check: log => {
    expect receive("tablet") == "" and count_lines(log, ["gps", "DPT"]) == 2
  })
}

test "when three ports speak at once after the GPS has failed, there's one switch" {
  with_cues([(500ms, "plotter", rmc("p1"))], _ => {
    scenarios.wait(1700ms)
    since = checkpoint()
    said: List<(Text, Text)> = [
      ("gps", rmc("g", "V")),
      ("plotter", rmc("p2") + call),
      ("instruments", rmc("i")),
    ]
    _ = simulate(only: [], () => tasks.map(said, ((device, text)) => exchange(device, text, 1s)))
    expect receive("tablet").lines().sorted() == (to_plotter + rmc("p2") + call).lines().sorted()
    expect count_lines(since.log_lines(), ["switched"]) == 1
  })
}

test "a connection that two groups don't list is logged once for both" {
  with_boat(
    groups: [preferring(["gps"]), GroupEntry { types: ["DPT"], prefer: ["instruments"] }],
    scene: () => {
      since = checkpoint()
      say("radio", nmea("GPRMC,123519,A") + dpt("2.0") + heading)
      expect receive("display") == heading
      expect since.log_lines().size == 1 and count_lines(since.log_lines(), ["RMC", "radio"]) == 1
    },
  )
}
