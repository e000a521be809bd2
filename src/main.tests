// These tests run the real main on a simulated network and clock.
import tasks
import server/scenarios {
  checkpoint, close, connect_to, send_sigterm, write_bytes, write_bytes_until,
}
import ./model { GroupSetting, Model }
import ./samples {
  ais_start, at, call, depth, depth_to_plotter, dpt, fix, gga, heading, long_waypoint, nmea, padded,
  rmc, satellites, to_gps, to_plotter, waypoints,
}
import ./scenes/boat {
  GroupEntry, PortEntry, config_file, count_lines, everything, exchange, expect_refusal, plug_in,
  port_number, receive, say, wanting, with_file, with_hub,
}
import ./traffic { Step, Traffic, device_count, port_setting }

with scenarios

// Starts the hub with these devices connected. All but a radio are on a fast port.
fn with_devices(names: [Str], scene: fn()) {
  ports = [
    PortEntry { name: "fast", bytes_per_second: 100_000, wants: everything },
    PortEntry { name: "radio", wants: wanting([("RMC", 1), ("WPL", 2)]) },
    PortEntry { name: "fast" },
  ]
  with_hub(ports, scene: () => {
    plug_in(names)
    scene()
  })
}

test "a sentence reaches every other device byte for byte" {
  with_devices(["sounder", "plotter", "tablet"], () => {
    sentences = depth + "$HCHDT,271.9,T*24\n"
    say("sounder", sentences)
    expect receive("plotter") == sentences
    expect receive("tablet") == sentences
    expect receive("sounder") == ""
  })
}

test "damage and noise aren't forwarded, and don't cost the talker its connection" {
  with_devices(["sounder", "plotter"], () => {
    say("sounder", depth.replace("4.2", "9.2") + "hello\r\n$SDDPT,4.2,0.5\r\n")
    say("sounder", "$" + "x".repeat(5000) + heading)
    expect receive("plotter") == heading
  })
}

test "a device that stops in the middle of a sentence still listens" {
  with_devices(["sounder", "compass"], () => {
    say("sounder", depth[..9])
    say("compass", heading)
    expect receive("sounder", 10m) == heading
    say("sounder", depth[9..])
    expect receive("compass") == depth
  })
}

test "a report is held until it's whole, and then goes out with nothing between its parts" {
  with_devices(["gps", "other gps", "plotter"], () => {
    ours = satellites(2, "ours")
    theirs = satellites(2, "theirs")
    say("gps", ours[0] + depth)
    expect exchange("other gps", theirs[0], 10ms) == depth
    expect receive("plotter") == depth
    say("gps", ours[1])
    expect exchange("other gps", theirs[1], 1s) == ours.join("")
    expect receive("plotter") == (ours + theirs).join("")
  })
}

test "damage can't splice the start of one report to the end of the next" {
  with_devices(["gps", "plotter"], () => {
    first = satellites(2, "first")
    second = satellites(2, "second")
    say("gps", first[0] + (first[1] + second[0]).replace("GPGSV", "GP?SV") + second[1])
    expect receive("plotter") == ""
  })
}

test "nor can damage that falls on the first byte of each sentence" {
  with_devices(["gps", "plotter"], () => {
    first = satellites(2, "first")
    second = satellites(2, "second")
    say("gps", first[0] + (first[1] + second[0]).replace("$", "%") + second[1])
    expect receive("plotter") == ""
  })
}

test "halves of satellite lists with different counts aren't joined" {
  with_devices(["gps", "plotter"], () => {
    part = nmea("GPGSV,2,1,06,07,40,083,46")
    say("gps", part + nmea("GPGSV,2,2,05,09,41,083,44"))
    expect receive("plotter") == ""

    afresh = nmea("GPGSV,2,1,05,07,40,083,46") + nmea("GPGSV,2,2,05,09,41,083,44")
    say("gps", part + afresh)
    expect receive("plotter") == afresh

    uncounted = part + nmea("GPGSV,2,2,,09,41,083,44")
    say("gps", uncounted)
    expect receive("plotter") == uncounted
  })
}

test "half a route doesn't go out when a part's total is wrong or missing" {
  (first, second) = each(("2", ""), ("2", "2.0"), ("2", "+2"), ("2", "1"), ("2", "0"), ("", "2"))
  with_boat(() => {
    say("gps", nmea("GPRTE,{first},1,c,HOME,A,B") + nmea("GPRTE,{second},2,c,HOME,C,D"))
    say("gps", nmea("GPRTE,2,1,c,HOME,A,B") + nmea("GPRTE,,2,,,C,D"))
    expect receive("display") == ""
  })
}

test "a part with no total doesn't replace a satellite list that's waiting" {
  with_boat(() => {
    whole = long_waypoint + satellites(2, "a").join("")
    say("gps", whole + nmea("GPGSV,,2,,31,05,120,20"))
    expect receive("display", 3s) == whole
  })
}

test "a sentence of a multipart type that tells of no other part goes out alone" {
  line = nmea(each("GPGSV,1,1,00", "GPGSV,0,0,00", "GPTXT,,,01,HI", "GPTXT,hello"))
  with_boat(() => {
    say("gps", line)
    expect receive("display") == line
  })
}

test "a VER report goes out whole or not at all" {
  with_devices(["ais", "plotter"], () => {
    first = nmea("AIVER,2,1,AI,ACM,,123,M1,1.0,A,3")
    say("ais", first + nmea("AIVER,2,2,AI,ACM,,123,M1,1.1,A,4"))
    expect receive("plotter") == ""

    second = nmea("AIVER,2,2,AI,ACM,,123,M1,1.1,A,3")
    say("ais", first)
    expect receive("plotter") == ""
    say("ais", second)
    expect receive("plotter") == first + second

    alone = nmea("AIVER,1,1,AI,ACM,,123,M1,1.0,A,")
    say("ais", alone)
    expect receive("plotter") == alone
  })
}

test "TAG blocks and blank lines between a report's parts don't spoil it" {
  with_devices(["gps", "plotter"], () => {
    parts = satellites(2, "a")
    say("gps", parts.join(each(`\g:2-2-73*6F\`, `\g:2-2-73*6F\` + "\r\n", "\r\n", "*")))
    expect receive("plotter") == parts.join("")
  })
}

test "a report whose talker leaves partway through is dropped" {
  with_devices(["gps", "plotter"], () => {
    parts = satellites(2, "a")
    say("gps", parts[0])
    close("gps")
    say("gps", parts[1])
    expect receive("plotter") == ""
  })
}

test "a device that leaves doesn't disturb the others" {
  with_devices(["sounder", "plotter", "tablet"], () => {
    close("tablet")
    say("sounder", depth)
    close("sounder")
    expect receive("plotter") == depth
  })
}

test "a slow line is filled at its own rate, and doesn't hold up a fast one" {
  with_devices(["plotter", "radio", "tablet"], () => {
    route = waypoints(100)
    say("plotter", route.join(""))
    expect receive("tablet", 100ms) == route.join("")
    expect receive("radio", 4840ms) == route[..50].join("")
    expect receive("radio", 5s) == route[50..].join("")
  })
}

test "a listener gets only the types that it chose" {
  with_devices(["gps", "radio"], () => {
    say("gps", depth + fix + heading)
    expect receive("radio") == fix
  })
}

test "a reading waits only for the sentence on the line, however much else is waiting" {
  with_devices(["plotter", "radio"], () => {
    route = waypoints(100)
    say("plotter", route.join("") + fix)
    expect receive("radio", 100ms) == route[0] + fix
    expect receive("radio", 11s) == route[1..].join("")
  })
}

test "a slow line skips to the newest reading" {
  with_devices(["gps", "radio"], () => {
    fixes = List.filled_by(50, i => nmea("GPRMC,1235{i.zero_pad(2)},A,4807.038,N,01131.000,E"))
    say("gps", fixes.join(""))
    expect receive("radio", 10s) == fixes[0] + fixes[49]
  })
}

test "instruments at one priority share a slow line" {
  with_devices(["plotter", "radio"], () => {
    route = waypoints(100)
    say("plotter", route[..99].join(""))
    say("tablet", route[99])
    expect receive("radio", 11s) == (route[..2] + route[99..] + route[2..99]).join("")
  })
}

// Has a device ask for a rate and types, as in "480,DPT:1".
fn choose(device: Str, choice: Str) {
  expect exchange(device, nmea("PMUXS,{choice}"), 1s) == nmea("PMUXR,OK")
}

// Returns a ship's name, which has two parts and 115 bytes.
fn ship_name(ship: Int) -> Text {
  nmea("AIVDM,2,1,{ship % 10},A,{ais_start(5, 235_000_000 + ship).pad_end(60, '0')},0", "!")
    + nmea("AIVDM,2,2,{ship % 10},A,00000000000,2", "!")
}

test "a distress call and a beacon get through a flood from their own connection" {
  with_devices(["receiver", "display"], () => {
    choose("display", "480,other:5")
    names = List.filled_by(700, ship_name)
    beacon = nmea("AIVDM,1,1,,A,{ais_start(1, 972_000_001).pad_end(28, '0')},0", "!")
    say("receiver", names[..100].join("") + call + beacon + names[100..].join(""))
    first = receive("display", 800ms)
    expect first.starts_with(names[0] + call + beacon)

    fitting = (65_536 - call.size - beacon.size) / 115
    expect first + receive("display", 3m)
      == names[0] + call + beacon + names.last_items(fitting).join("")
  })
}

test "distress reports go first at their type's priority, in the order that they came" {
  with_devices(["receiver", "display"], () => {
    choose("display", "480,DPT:1,other:5")
    text = nmea("GPTXT,01,01,02,hello")
    overboard = nmea("INMOB,000FF,A,123519,1,090127,123519,4807.038,N,01131.000,E,,,,0")
    expansion = nmea("CDDSE,1,1,A,3380400790,00,45894494")
    say("receiver", fix + text + overboard + depth + call + expansion)
    expect receive("display", 2s) == fix + depth + overboard + call + expansion + text
  })
}

// Returns a route whose parts have 80 bytes each, except that the last has `extra` more.
fn route_of(total: Size, name: Str, extra: Size = 0) -> Text {
  parts = List.filled_by(total, i => {
    padded("GPRTE,{total},{i + 1},c,{name}", if i + 1 == total { 80 + extra } else { 80 })
  })

  parts.join("")
}

test "long routes don't hold up the depth" {
  with_devices(["plotter", "sounder", "display"], () => {
    choose("plotter", "480")
    choose("sounder", "480")
    choose("display", "480,DPT:1,RTE:5")
    for second in 0..50 {
      sounding = nmea("SDDPT,{second}.0,0")
      say("plotter", route_of(99, "{second}"))
      say("sounder", sounding)
      expect receive("display") == sounding
    }
  })
}

const long_drop: List<Str> = ["fast", "RTE", "too long"]

test "a report that would take over two seconds is dropped, and each listener's first is logged" {
  with_devices(["plotter", "slow", "quick", "later"], () => {
    choose("slow", "480,DPT:1,RTE:5")
    choose("quick", "3840,DPT:1,RTE:5")
    choose("later", "480")
    routes = [route_of(12, "a"), route_of(12, "b", extra: 1), route_of(12, "c", extra: 1)]
    expect routes.map(route => route.size) == [960, 961, 961]
    since = checkpoint()
    for i, route in routes {
      say("plotter", route)
      expect receive("slow", 3s) == if i == 0 { route } else { "" }
      expect receive("quick") == route
      expect count_lines(since.log_lines(), long_drop) == min(i, 1)
    }

    choose("later", "480,DPT:1,RTE:5")
    say("plotter", routes[1])
    expect count_lines(since.log_lines(), long_drop) == 2
  })
}

test "a long report goes out at the top priority, until a new choice ranks something above it" {
  with_devices(["plotter", "display"], () => {
    choose("display", "480,DPT:2,RTE:2,other:5")
    since = checkpoint()
    say("plotter", route_of(20, "a") + route_of(20, "b"))
    expect receive("display") == route_of(20, "a")
    expect exchange("display", nmea("PMUXS,480,DPT:1,RTE:2"), 10s) == nmea("PMUXR,OK")
    expect count_lines(since.log_lines(), long_drop) == 1
  })
}

// Returns 20 sentences of 80 bytes, which keep a 4800 baud line busy for over three seconds.
fn makers_backlog() -> Text { List.filled_by(20, i => padded("PFEC,{i}", 80)).join("") }

test "a bridge's old depth doesn't follow the new one after it reconnects" {
  with_devices(["bridge", "display"], () => {
    choose("display", "480,other:5")
    say("bridge", makers_backlog() + nmea("SDDPT,9.0,0"))
    close("bridge")
    scenarios.wait(500ms)
    say("bridge", nmea("SDDPT,2.0,0"))
    received = receive("display", 10s)
    expect received.count(nmea("SDDPT,2.0,0")) == 1
    expect received.replace(nmea("SDDPT,2.0,0"), "") == makers_backlog()
  })
}

test "a connection that's still open, or is on another port, is a separate instrument" {
  with_devices(["bridge", "display"], () => {
    choose("display", "480,other:5")
    say("bridge", makers_backlog() + nmea("SDDPT,9.0,0"))
    connect_to("namesake", port_number(2))  // Its port has the same name as the bridge's.
    second = each("another bridge", "radio", "namesake")
    if second != "another bridge" { close("bridge") }
    scenarios.wait(500ms)
    say(second, nmea("SDDPT,2.0,0"))
    received = receive("display", 10s)
    expect received.count(nmea("SDDPT,2.0,0")) == 1
    expect received.replace(nmea("SDDPT,2.0,0"), "") == makers_backlog() + nmea("SDDPT,9.0,0")
  })
}

// Starts the hub with a device on each of these ports but `instruments`, which is the script's.
fn with_boat(scene: fn(), groups: [GroupEntry] = []) {
  ports = [
    PortEntry { name: "instruments" },
    PortEntry { name: "gps" },
    PortEntry { name: "plotter", wants: everything },
    PortEntry { name: "radio" },
    PortEntry { name: "display", wants: everything },
  ]
  with_hub(ports, groups, () => {
    plug_in(["gps", "plotter", "radio", "display"])
    scene()
  })
}

// Opens a connection for each sentence, and closes it before the next, which is `gap` later.
fn run_script(sentences: [Text], gap: Duration = 100us) {
  for line in sentences {
    expect exchange("script", line, 50us) == ""
    close("script")
    scenarios.wait(gap - 50us)
  }
}

fn pitches(count: Size) -> List<Text> {
  List.filled_by(count, i => nmea("PFEC,GPatt,{(i + 1).zero_pad(5)},+01.2,-00.4"))
}

test "a call doesn't wait behind a script that connects for each sentence" {
  with_boat(() => {
    said = pitches(800)
    run_script(said[..400], 50ms)
    earlier = receive("display", 1ms)
    if each(false, true) { run_script([call]) } else { say("radio", call) }
    (_, soon) = tasks.all(() => run_script(said[400..], 50ms), () => receive("display", 400ms))
    expect soon.contains(call)
    expect (earlier + soon + receive("display", 30s)).replace(call, "") == said.join("")
  })
}

test "nor is a call lost when the script has taken all the room" {
  with_boat(() => {
    run_script(pitches(3000))
    _ = receive("display")
    say("radio", call)
    expect receive("display", 400ms).contains(call)
  })
}

test "a script's long reading gets its turn among its short ones" {
  kinds = "RMC GLL VTG ZDA HDG HDM HDT ROT DBT DPT MTW VHW VLW MTA".words().list()
  gap = each(66ms, 100us)
  with_boat(() => {
    for second in 0..30 {
      long = padded("GPGGA,{second}", 76)
      run_script([long] + kinds.map(kind => padded("II{kind},{second}", 39)), gap)
      scenarios.wait(1s - gap * 15)
    }

    received = receive("display", 1ms)
    for kind in kinds + ["GGA"] { expect received.count(kind) >= 10 }
  })
}

// A busy hub can find its connections' words, and their ends, in any order.
test "the last connection's depth is the one that stays, whichever the hub hears last" {
  with_boat(() => {
    say("earlier", long_waypoint)
    say("later", nmea("SDDPT,2.0,0"))
    is_later_gone_first = each(true, false)
    if is_later_gone_first { close("later") }
    say("earlier", nmea("SDDPT,9.0,0"))
    close("earlier")
    if not is_later_gone_first { close("later") }
    expect receive("display", 3s) == long_waypoint + nmea("SDDPT,2.0,0")
  })
}

test "a repeater's echoes go no further, but its own sentences do" {
  with_devices(["sounder", "plotter", "tablet"], () => {
    since = checkpoint()
    say("sounder", depth)
    expect receive("plotter") == depth
    say("plotter", depth + fix + depth)
    expect receive("tablet") == depth + fix
    expect receive("sounder") == fix
    expect since.log_lines().count(line => line.contains("repeats what it's sent")) == 1
  })
}

test "two repeaters that rename the talker don't make a loop" {
  with_devices(["sounder", "plotter", "tablet"], () => {
    say("sounder", depth)
    expect receive("plotter") == depth and receive("tablet") == depth
    say("plotter", nmea("ECDPT,4.2,0.5"))
    say("tablet", nmea("IIDPT,4.2,0.5"))
    for device in ["sounder", "plotter", "tablet"] { expect receive(device) == "" }
  })
}

test "a reading is an echo however its numbers are written, and a waypoint isn't" {
  with_boat(() => {
    sent = nmea("SDDPT,9.0,0") + nmea("GPWPL,4807.0,N,01131.0,E,01")
    say("gps", sent)
    expect receive("plotter", 500ms) == sent and receive("display", 1ms) == sent
    said = [
      "IIDPT,09.00,0.0", "IIDPT,9.01,0", "IIDPT,90,0", "IIDPT,9.0,", "GPWPL,4807.0,N,01131.0,E,1",
    ]
    for i, body in said {
      say("plotter", nmea(body))
      expect receive("display", 490ms) == if i == 0 { "" } else { nmea(body) }
    }
  })
}

test "a plotter that repeats a position with .00 on its time doesn't take over" {
  with_boat(groups: [GroupEntry { types: ["RMC"], prefer: ["plotter", "gps"] }], scene: () => {
    var latest: Text? = none
    for second in 0..30 {
      time = "1235{second.zero_pad(2)}"
      say("gps", rmc(time))
      if receive("plotter", 490ms).contains(rmc(time)) { latest = time }
      _ = exchange("plotter", latest.map(each => rmc("{each}.00")) else "", 500ms)
    }

    received = receive("display")
    expect received.count("TXT") == 1 and received.contains(to_gps)
    expect received.count("RMC,") >= 26 and not received.contains(".00,A")
  })
}

test "a repeater's echo isn't spliced to its own report" {
  with_devices(["gps", "plotter"], () => {
    theirs = satellites(2, "theirs")
    ours = satellites(2, "ours")
    say("gps", theirs.join(""))
    expect receive("plotter") == theirs.join("")
    say("plotter", ours[0] + theirs[0] + ours[1] + theirs[1])
    expect receive("gps") == ours.join("")
  })
}

fn five_satellites(first_strength: Int, last_strength: Int) -> List<Text> {
  [
    nmea("GPGSV,2,1,05,01,40,083,{first_strength},02,17,308,41,12,07,344,39,14,22,228,45"),
    nmea("GPGSV,2,2,05,31,05,120,{last_strength}"),
  ]
}

test "half a plotter's list isn't joined to half an echo when the other half was just sent" {
  ends_like_the_first = each(true, false)
  own = five_satellites(30, if ends_like_the_first { 20 } else { 19 })
  echo = five_satellites(47, 21)
  with_boat(() => {
    for list in [five_satellites(46, 20), echo] {
      say("gps", list.join(""))
      expect receive("plotter") == list.join("") and receive("display", 1ms) == list.join("")
    }

    say("plotter", own[0] + echo[0] + own[1] + echo[1])
    expect receive("display") == if ends_like_the_first { "" } else { own.join("") }
  })
}

test "a repeater that skips sentences can't make a new report out of two echoes" {
  with_devices(["gps", "plotter"], () => {
    first = satellites(2, "first")
    second = satellites(2, "second")
    say("gps", (first + second).join(""))
    expect receive("plotter") == (first + second).join("")
    say("plotter", first[0] + second[1])
    expect receive("gps") == ""
  })
}

test "a device's own report gets out, though it shares a part with one that it was sent" {
  with_devices(["gps", "plotter"], () => {
    theirs = satellites(3, "theirs")
    var ours = satellites(3, "ours")
    common = each(0..3)
    ours[common] = theirs[common]
    say("gps", theirs.join(""))
    expect receive("plotter") == theirs.join("")
    say("plotter", ours.join(""))
    expect receive("gps") == ours.join("")
  })
}

test "so it does after one that it gave up, or five seconds after an echo that was cut short" {
  with_devices(["gps", "plotter"], () => {
    theirs = satellites(2, "theirs")
    ours = satellites(2, "ours")[0] + theirs[1]
    (cut_short, pause) = each((satellites(2, "given up")[0], 1ms), (theirs[0], 5s))
    for (said, time) in [(cut_short, pause), (ours, 1ms)] {
      say("gps", theirs.join(""))
      expect receive("plotter") == theirs.join("")
      say("plotter", said)
      scenarios.wait(time)
    }

    expect receive("gps") == ours
  })
}

test "a steady reading isn't taken for an echo" {
  with_devices(["sounder", "plotter"], () => {
    for _ in 0..3 {
      say("sounder", depth)
      expect receive("plotter") == depth
      say("plotter", depth)
    }
  })
}

test "a device can't echo what it wasn't sent" {
  with_devices(["sounder", "radio", "plotter"], () => {
    say("sounder", depth)
    say("radio", depth)
    expect receive("plotter") == depth + depth
  })
}

test "a listener's own choice replaces its port's, for that connection alone" {
  with_devices(["gps", "tablet", "plotter"], () => {
    expect exchange("tablet", nmea("PMUXS,48,WPL:1"), 1s) == nmea("PMUXR,OK")
    route = waypoints(3)
    say("gps", depth + route.join(""))
    expect receive("tablet", 1500ms) == route[..2].join("")
    expect receive("plotter") == depth + route.join("")
  })
}

test "a refused request changes nothing, and a reply isn't forwarded" {
  with_devices(["gps", "radio"], () => {
    expect exchange("radio", nmea("PMUXS,480,DPT:1,DPT:2"), 1s)
      == nmea("PMUXR,ERROR,a type is named twice")
    say("radio", nmea("PMUXR,OK"))
    say("gps", depth + fix)
    expect receive("radio") == fix
  })
}

test "a mistake in the config file is named, and stops the hub" {
  (ports, message) = each(
    ("", "at least one port"),
    (`{"name": "a", "listen": "nowhere"}`, "HOST:PORT"),
    (`{"name": "a", "listen": ":8090", "bytes_per_second": 0}`, "bytes_per_second"),
    (`{"name": "a", "listen": ":8090", "wants": {"RMC": 10}}`, "1 to 9"),
    (`{"name": "a", "listen": ":8090", "wants": {"GPRMC": 1}}`, "types such as RMC"),
    (`{"name": "a", "listen": ":8090", "baud": 4800}`, "the name at column 45"),
  )
  expect_refusal("\{\"ports\": [{ports}]}", message)
}

const position = GroupEntry { types: ["RMC", "GGA", "GSV"], prefer: ["gps", "plotter"] }

// Returns the ports of a boat with rival sources, and after them one for each of `more_names`.
fn rival_ports(plotter_wants: [(Text, Int)] = [], more_names: [Text] = []) -> List<PortEntry> {
  usual: List<PortEntry> = [
    PortEntry { name: "gps" },
    PortEntry { name: "plotter", wants: wanting(plotter_wants) },
    PortEntry { name: "instruments" },
    PortEntry { name: "tablet", bytes_per_second: 11_520, wants: everything },
    PortEntry { name: "radio", wants: wanting([("GSV", 1), ("RMC", 2), ("DPT", 3)]) },
  ]
  usual + more_names.map(name => PortEntry { name })
}

fn of_types(types: [Text]) -> GroupEntry { GroupEntry { types, prefer: ["gps"] } }

fn preferring(prefer: [Text]) -> GroupEntry { GroupEntry { types: ["RMC"], prefer } }

test "a mistake in a group is named, and stops the hub before it listens" {
  mistakes: List<(List<GroupEntry>, Text)> = [
    ([of_types(["RMC", "DSC"])], `"DSC" isn't always a reading`),
    ([of_types(["RMC", "VDM"])], `"VDM" isn't always a reading`),
    ([of_types(["RMC", "VDO"])], `"VDO" isn't always a reading`),
    ([of_types(["RMC", "other"])], `"other" isn't always a reading`),
    ([of_types(["GSV", "RMC"])], `"GSV" can't be the key`),
    ([of_types([])], "at least one type"),
    ([of_types(["RMC", "GGA", "RMC"])], `"RMC" is named twice`),
    ([position, of_types(["GGA"])], `"GGA" is named twice`),
    ([preferring([])], "at least one port"),
    ([preferring(["gps", "gps"])], `"gps" is named twice`),
    ([preferring(["gsp"])], `"gsp" isn't the name of exactly one port`),
    ([preferring(["twin"])], `"twin" isn't the name of exactly one port`),
    ([preferring(["gps,aft"])], `"gps,aft" isn't 1 to 20`),
    ([preferring([""])], "isn't 1 to 20"),
    ([preferring(["ré"])], "isn't 1 to 20"),
    ([preferring(["twenty-one characters"])], "isn't 1 to 20"),
    ([GroupEntry { ..position, timeout_seconds: 0 }], "1 to 60"),
    ([GroupEntry { ..position, timeout_seconds: 61 }], "1 to 60"),
    ([GroupEntry { ..position, recover_seconds: -1 }], "0 to 300"),
    ([GroupEntry { ..position, recover_seconds: 301 }], "0 to 300"),
  ]
  (groups, message) = each(mistakes)
  ports = rival_ports(more_names: ["twin", "twin", "gps,aft", "", "ré", "twenty-one characters"])
  expect_refusal(config_file(ports, groups), message)
}

test "a group's timeout must be a whole number" {
  file = config_file(rival_ports(), [GroupEntry { ..position, timeout_seconds: 1 }])
  expect_refusal(file.replace(`"timeout_seconds":1`, `"timeout_seconds":1.5`), "timeout_seconds")
}

test "a group at the limits starts, and other ports may have any name" {
  group = each(
    GroupEntry { ..preferring(["gps"]), timeout_seconds: 1, recover_seconds: 0 },
    GroupEntry {
      ..preferring(["gps", "Aft GPS-2 of 20 char"]),
      timeout_seconds: 60,
      recover_seconds: 300,
    },
  )
  ports = rival_ports(more_names: ["Aft GPS-2 of 20 char", "twin", "twin", "gps,aft"])
  with_hub(ports, [group], () => {
    plug_in(["tablet"])
    say("gps", fix)
    expect receive("tablet") == fix
  })
}

const quick_position = GroupEntry { ..position, timeout_seconds: 2, recover_seconds: 3 }

// A device says something, this long after start-up. It hangs up if that's nothing.
type Cue = (Duration, Text, Text)

// Starts the hub with a device on each port, and plays the cues. Then `check` is given the log.
fn with_cues(
  cues: [Cue],
  check: fn([Text]),
  groups: [GroupEntry] = [quick_position],
  plotter_wants: [(Text, Int)] = [],
) {
  with_hub(rival_ports(plotter_wants), groups, () => {
    start = Clock.monotonic()
    since = checkpoint()
    plug_in(["plotter", "instruments", "tablet", "radio"])
    for (time, device, text) in cues.sorted_by(cue => cue.0) {
      expect Clock.monotonic() <= start + time
      scenarios.wait(start + time - Clock.monotonic())
      if text.is_empty() { close(device) } else { say(device, text) }
    }

    check(since.log_lines())
  })
}

// The GPS falls silent after 1.5 s.
fn failing_gps() -> List<Cue> {
  var cues: List<Cue> = [(500ms, "gps", rmc("g1")), (1500ms, "gps", rmc("g2"))]
  for i in 1..=4 {
    cues.push((1s * i, "plotter", rmc("p{i}") + gga("p{i}") + dpt("{i}")))
  }

  for i in 1..=2 { cues.push((1s * i + 50ms, "instruments", rmc("i{i}"))) }
  cues
}

fn after_failing_gps() -> Text {
  earlier = rmc("g1") + dpt("1") + rmc("g2") + dpt("2") + dpt("3")
  earlier + to_plotter + rmc("p4") + gga("p4") + dpt("4")
}

test "the backup takes over from a silent GPS, and an unlisted port is never heard" {
  with_cues(failing_gps(), log => {
    expect receive("tablet") == after_failing_gps()
    expect count_lines(log, ["switched"]) == 1
    expect count_lines(log, ["switched", "RMC", "gps", "plotter"]) == 1
    expect count_lines(log, ["instruments"]) == 1 and count_lines(log, ["instruments", "RMC"]) == 1
    expect count_lines(log, ["dropped"]) == 1
  })
}

test "the GPS comes back once it has been healthy without a break for the recovery time" {
  has_break = each(false, true)
  var cues = failing_gps()
  for i in 5..=8 { cues.push((1s * i, "plotter", rmc("p{i}"))) }
  for i in 0..5 {
    cues.push(
      (4500ms + 800ms * i, "gps", rmc("back{i}", if has_break and i == 1 { "V" } else { "A" }))
    )
  }

  with_cues(cues, _ => {
    last = if has_break { rmc("p8") } else { to_gps + rmc("back4") }
    expect receive("tablet") == after_failing_gps() + rmc("p5") + rmc("p6") + rmc("p7") + last
  })
}

test "a lost fix switches at once to a healthy backup, and is passed on if there's none" {
  has_backup = each(true, false)
  var cues: List<Cue> = [(1s, "gps", rmc("g", "V") + gga("g")), (1500ms, "plotter", gga("p"))]
  if has_backup { cues.push((500ms, "plotter", rmc("p"))) }
  with_cues(cues, _ => {
    expect receive("tablet")
      == if has_backup { to_plotter + gga("p") } else { rmc("g", "V") + gga("g") }
  })
}

test "a standby still listens, and its echoes and damaged sentences don't make it healthy" {
  with_cues([(500ms, "gps", rmc("g"))], plotter_wants: [("RMC", 1)], check: _ => {
    expect receive("plotter", 490ms) == rmc("g")
    for _ in 1..3 { expect exchange("plotter", rmc("g"), 1s) == "" }
    expect exchange("plotter", rmc("g"), 500ms) == ""
    say("plotter", rmc("p").replace("4807", "4808"))
    expect receive("tablet", 490ms) == rmc("g")
    say("plotter", rmc("p"))
    expect receive("tablet") == to_plotter + rmc("p")
  })
}

test "a switch drops the group's waiting reports, but not the one on the line or another type" {
  list = List.filled_by(9, i => padded("GPGSV,9,{i + 1},36", 70)).join("")
  expect list.size == 630
  var cues: List<Cue> = [
    (500ms, "plotter", rmc("p1")),
    (1s, "gps", list + rmc("g1") + dpt("1")),
    (1300ms, "gps", rmc("g2", "V")),
    (1600ms, "plotter", rmc("p2")),
  ]
  if each(false, true) { cues.push((1100ms, "gps", "")) }
  with_cues(cues, _ => { expect receive("radio", 5s) == list + rmc("p2") + dpt("1") })
}

test "a standby's reading doesn't replace the active port's, which is waiting" {
  cues: List<Cue> = [
    (1s, "gps", satellites(20, "g").join("") + rmc("g")),
    (1100ms, "gps", ""),
    (1200ms, "plotter", rmc("p")),
  ]
  with_cues(cues, _ => {
    expect receive("radio", 5s) == satellites(20, "g").join("") + rmc("g")
  })
}

test "a port stays healthy while its device reconnects" {
  cues: List<Cue> = [
    (500ms, "gps", rmc("g1")),
    (600ms, "gps", ""),
    (1500ms, "plotter", rmc("p1")),
    (2s, "gps", rmc("g2")),
    (3s, "plotter", rmc("p2")),
  ]
  with_cues(cues, _ => { expect receive("tablet") == rmc("g1") + rmc("g2") })
}

const depths = GroupEntry { types: ["DPT"], prefer: ["instruments", "plotter"] }

test "groups switch independently, and other types pass from any port" {
  cues: List<Cue> = [
    (500ms, "plotter", nmea("IIDPT,4.2,0")),
    (1s, "instruments", nmea("SDDPT,,0")),
    (1500ms, "plotter", nmea("IIDPT,4.1,0") + rmc("p") + call),
    (1550ms, "gps", rmc("g")),
  ]
  with_cues(cues, groups: [quick_position, depths], check: _ => {
    expect receive("tablet") == depth_to_plotter + nmea("IIDPT,4.1,0") + call + rmc("g")
  })
}

test "the timeout is 3 seconds and the recovery 10, unless the file says otherwise" {
  var cues: List<Cue> = [(2900ms, "plotter", dpt("1")), (3100ms, "plotter", dpt("2"))]
  for time in [4s, 6s, 8s, 10s, 12s] {
    cues += [(time, "instruments", dpt("3")), (time + 500ms, "plotter", dpt("4"))]
  }

  cues += [(13900ms, "instruments", dpt("5")), (14100ms, "instruments", dpt("6"))]
  with_cues(cues, groups: [depths], check: _ => {
    // A depth is shorter than a notice, so it's the first to earn its turn.
    back = nmea("MXTXT,01,01,01,DPT from instruments")
    expect receive("tablet") == dpt("2") + depth_to_plotter + dpt("4").repeat(5) + dpt("6") + back
  })
}

test "a multipart report is judged by the port that's active once it's whole" {
  ours = satellites(2, "g")
  theirs = satellites(2, "p")
  cues: List<Cue> = [
    (500ms, "plotter", rmc("p") + theirs[0]),
    (1s, "gps", ours[0] + rmc("g", "V") + ours[1]),
    (1500ms, "plotter", theirs[1]),
  ]
  with_cues(cues, _ => { expect receive("tablet") == to_plotter + theirs.join("") })
}

test "the new port's own device is told of a switch, and its echo of that goes no further" {
  with_cues([(500ms, "plotter", rmc("p1"))], plotter_wants: [("TXT", 1)], check: _ => {
    expect receive("tablet", 2s) == ""
    expect exchange("plotter", rmc("p2"), 1s) == to_plotter
    say("plotter", to_plotter)
    expect receive("tablet") == to_plotter + rmc("p2")
    expect receive("radio") == rmc("p2")
  })
}

test "a notice doesn't wait behind the backlog of the device that caused it" {
  with_cues([(500ms, "plotter", rmc("p"))], _ => {
    choose("radio", "480,other:5")
    route = waypoints(100)
    say("gps", route.join("") + rmc("g", "V"))
    expect receive("radio", 11s) == route[0] + to_plotter + route[1..].join("")
  })
}

const sample: [u8] = embed "../boat.json"

test "the sample prefers the instruments' position to the plotter's" {
  // A scene waits for the hub to listen on its first port.
  with_file(sample.replace("10113", "{port_number(0)}"), () => {
    connect_to("instruments", 10110)
    connect_to("plotter", 10111)
    connect_to("radio", 10112)
    plug_in(["instruments", "plotter", "radio"])
    say("plotter", rmc("p1"))
    say("instruments", rmc("i1"))
    expect receive("radio") == rmc("i1") and receive("plotter") == rmc("i1")
    say("instruments", rmc("i2", "V"))
    expect exchange("plotter", rmc("p2"), 1s) == to_plotter
    expect receive("radio") == rmc("p2")
  })
}

test "each connection to an unlisted port is logged once" {
  cues: List<Cue> = [(500ms, "gps", dpt("1") + dpt("2")), (1s, "gps", ""), (2s, "gps", dpt("3"))]
  with_cues(cues, groups: [depths], check: log => {
    expect receive("tablet") == "" and count_lines(log, ["gps", "DPT"]) == 2
  })
}

// The display and the tablet are alike, except for the display's limit.
fn limited_ports(limit: Int) -> List<PortEntry> {
  tablet = PortEntry {
    name: "tablet",
    bytes_per_second: 100,
    wants: wanting([("DPT", 1), ("other", 5)]),
  }

  [
    PortEntry { name: "instruments" },
    PortEntry { ..tablet, name: "display", max_wait_seconds: limit },
    tablet,
  ]
}

// A device receives this, at this time to the nearest tenth of a second.
type Arrival = (Duration, Text)

// Has a device say its own cues on time, and returns what it receives in the first minute.
fn act_out(device: Str, cues: [Cue], start: MonotonicTime) -> List<Arrival> {
  var arrivals = List<Arrival>(), to_say = ""
  for (time, _, text) in cues.filter(cue => cue.1 == device) + [(1m, Text(device), Text(""))] {
    while Clock.monotonic() < start + time {
      time_left = start + time - Clock.monotonic()
      reply = write_bytes_until(
        device,
        replace(edit to_say, ""),
        time_left,
        so_far => so_far.bytes().ends_with("\n"),
      )

      // A read returns 100 ms after its bytes have arrived.
      tenths = ((Clock.monotonic() - 100ms - start).ms() + 50) / 100
      if not reply.bytes().is_empty() {
        arrivals.push((100ms * tenths, reply.bytes().utf8_lossy()))
      }
    }

    to_say += text
  }

  arrivals
}

// Plays the cues, and checks that the display and the tablet are each sent just these reports, one
// straight after another. Both get `opening` first, which is said at time 0.
fn check_limit(
  cues: List<Cue>,
  display: [Text],
  tablet: [Text],
  opening: Text = padded("PFEC,opening", 80),
  limit: Int = 2,
) {
  with_hub(limited_ports(limit), scene: () => {
    devices = ["instruments", "display", "tablet"]
    plug_in(devices)
    start = Clock.monotonic()
    all_cues = [(0s, Text("instruments"), opening)] + cues
    arrivals = tasks.map(devices, device => act_out(device, all_cues, start))
    expect arrivals[1] == back_to_back([opening] + display)
    expect arrivals[2] == back_to_back([opening] + tablet)
  })
}

// Returns when each report begins, on a line of 100 bytes a second that's never idle.
fn back_to_back(reports: [Text]) -> List<Arrival> {
  List.filled_by(reports.size, i => {
    (100ms * ((reports[..i].sum(report => report.size) + 5) / 10), reports[i])
  })
}

// Each of these takes those lines 0.8 seconds, as does any other sentence of 80 bytes.
fn attitudes(count: Size) -> List<Text> { List.filled_by(count, i => padded("PFEC,GPatt,{i}", 80)) }

test "a display misses what has waited past its limit, and a tablet with none gets it all" {
  six = attitudes(6)
  check_limit([(100ms, "instruments", six.join(""))], display: six[..3], tablet: six)
}

test "a later reading doesn't wait for what's past the limit" {
  six = attitudes(6)
  later = padded("HCHDT,271.0,T", 80)
  cues: List<Cue> = [(100ms, "instruments", six.join("")), (2s, "instruments", later)]
  check_limit(cues, display: six[..3] + [later], tablet: six + [later])
}

test "a multipart report that starts within the limit finishes, and a later one is dropped whole" {
  names = List.filled_by(2, i => {
    start = ais_start(5, 235_000_001 + i)
    nmea("AIVDM,2,1,{i},A,{start.pad_end(58, '0')},0", "!")
      + nmea("AIVDM,2,2,{i},A,{"0".repeat(58)},0", "!")
  })

  expect names.all(name => name.size == 160)
  said = attitudes(2) + names
  check_limit([(100ms, "instruments", said.join(""))], display: said[..3], tablet: said)
}

test "a reading expires at the limit" {
  three = attitudes(3)
  older = padded("HCHDT,271.0,T", 80)
  cues: List<Cue> = [(100ms, "instruments", three.join("") + older)]
  check_limit(cues, display: three, tablet: three + [older])
}

test "a reading that replaces another has its own wait" {
  three = attitudes(3)
  newer = padded("HCHDT,272.0,T", 80)
  cues: List<Cue> = [
    (100ms, "instruments", three.join("") + padded("HCHDT,271.0,T", 80)),
    (2s, "instruments", newer),
  ]
  check_limit(cues, display: three + [newer], tablet: three + [newer])
}

test "what's on the line when a report comes doesn't count toward the limit" {
  sounding = padded("SDDPT,4.2", 80)
  check_limit(
    [(100ms, "instruments", sounding)],
    display: [sounding],
    tablet: [sounding],
    opening: padded("PFEC", 400),
  )
}

test "a listener's own choice keeps its port's limit, and starts no wait again" {
  six = attitudes(6)
  cues: List<Cue> = [
    (100ms, "instruments", six.join("")),
    (2s, "display", nmea("PMUXS,100,other:3")),
  ]
  check_limit(cues, display: six[..2] + [Text("$PMUXR,OK*6A\r\n"), six[2]], tablet: six)
}

test "a waypoint expires behind higher priorities, and a distress call doesn't" {
  soundings = ["SD", "II", "YD"].map(talker => padded("{talker}DPT,4.2", 80))
  (first, is_kept) = each((padded("GPWPL,1", 80), false), (padded("CDDSC,12", 80), true))
  all = soundings + [first]
  check_limit(
    [(100ms, "instruments", first + soundings.join(""))],
    display: if is_kept { all } else { soundings },
    tablet: all,
  )
}

test "a limit that isn't a whole number from 1 to 30 is named, and stops the hub before it listens" {
  limit = each("0", "31", "-1", "1.5", `"soon"`, `"2"`, "null", "true")
  file = config_file(limited_ports(2)).replace(`wait_seconds":2`, `wait_seconds":` + limit)
  expect_refusal(file, "max_wait_seconds")
}

test "a limit may be 1 second, or 30" {
  (limit, count) = each((1, 2), (30, 38))
  said = attitudes(40)
  check_limit(
    [(100ms, "instruments", said.join(""))],
    display: said[..count],
    tablet: said,
    limit: limit,
  )
}

test "a web page can't post a sentence" {
  with_devices(["plotter"], () => {
    path = "x".repeat(each(0, 5000))
    expect write_bytes("browser", "POST /{path} HTTP/1.1\r\n\r\n{depth}", 1s).is_closed()
    expect receive("plotter") == ""
  })
}

test "devices that talk at once each hear the others" {
  with_devices(["0", "1", "2"], () => {
    said = List.filled_by(3, i => nmea("SDDPT,{i}.0,0.5"))
    heard = simulate(only: [], () => tasks.map_index(3, i => exchange("{i}", said[i], 1s)))
    for i, text in heard {
      expect (text + said[i]).lines().sorted() == said.join("").lines()
    }
  })
}

test "when three ports speak at once after the GPS has failed, there's one switch" {
  with_cues([(500ms, "plotter", rmc("p1"))], _ => {
    scenarios.wait(1700ms)
    since = checkpoint()
    said: List<(Text, Text)> = [
      ("gps", rmc("g", "V")),
      ("plotter", rmc("p2") + call),
      ("instruments", rmc("i")),
    ]
    _ = simulate(only: [], () => tasks.map(said, ((device, text)) => exchange(device, text, 1s)))
    expect receive("tablet").lines().sorted() == (to_plotter + rmc("p2") + call).lines().sorted()
    expect count_lines(since.log_lines(), ["switched"]) == 1
  })
}

// On lines this fast, all that a step causes is over within a round, which stands in for its pause.
// Rounds begin on even seconds, so that none falls on the edge of a time limit.
const fast_rates = [100_000, 90_000, 80_000]
const round = 2s

test "mixed traffic reaches each connection just as the rules say" (seed: u64) {
  check_rounds(traffic.draw(seed, 40, fast_rates), [])
}

test "with groups, each connection gets just what the rules say" (seed: u64) {
  check_rounds(traffic.draw_switches(seed, 40, fast_rates), traffic.groups)
}

fn check_rounds(steps: [Step], groups: [GroupSetting]) {
  settings = List.filled_by(device_count, device => port_setting(device, fast_rates))
  ports = List.filled_by(device_count, i => {
    PortEntry { name: "{i}", bytes_per_second: settings[i].rate, wants: wanting(settings[i].wants) }
  })

  sources = groups.map(group => GroupEntry {
    types: group.types,
    prefer: group.prefer.map(port => "{port}"),
    timeout_seconds: group.timeout,
    recover_seconds: group.recovery,
  })

  with_hub(ports, sources, () => {
    plug_in(ports.map(port => port.name[..]))
    var model = Model.new(settings, groups)
    var talkers = Traffic.new(fast_rates), elapsed = 0s
    start = Clock.monotonic()
    for step in steps {
      if step.action is :reconnect(port) {
        close("{step.device}")
        connect_to("{step.device}", port_number(port))
      }

      said = talkers.play(step, edit model, at(elapsed))
      received = tasks.map_index(device_count, device => {
        exchange("{device}", if device == step.device { said } else { "" }, 1500ms)
      })

      if model.is_undecided { return }
      for device, text in received {
        var checked = 0
        while model.check_sent(device, text[checked..], max(at(elapsed), model.free_at(device)))
            is some(size) {
          checked += size
        }
      }

      elapsed += round
      scenarios.wait(start + elapsed - Clock.monotonic())
    }
  })
}

test "a shutdown doesn't wait for a silent display" {
  with_devices(["plotter"], () => {
    since = checkpoint()
    send_sigterm()
    expect since.exit_codes() == [0]
    expect checkpoint().at - since.at < 1000
  })
}
