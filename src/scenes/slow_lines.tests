// What a slow line is sent, and in what order: rates, priorities, distress, long reports and
// choices.
import server/scenarios { checkpoint }
import ../samples {
  ais_start, call, depth, dpt, fix, heading, long_waypoint, nmea, padded, waypoints,
}
import ./boat { choose, count_lines, exchange, receive, say, with_boat, with_devices }

with scenarios

test "a slow line is filled at its own rate, and doesn't hold up a fast one" {
  with_devices(["plotter", "radio", "tablet"], () => {
    route = waypoints(100)
    say("plotter", route.join(""))
    expect receive("tablet", 100ms) == route.join("")
    expect receive("radio", 4840ms) == route[..50].join("")
    expect receive("radio", 5s) == route[50..].join("")
  })
}

test "a listener gets only the types that it chose" {
  with_devices(["gps", "radio"], () => {
    say("gps", depth + fix + heading)
    expect receive("radio") == fix
  })
}

test "a reading waits only for the sentence on the line, however much else is waiting" {
  with_devices(["plotter", "radio"], () => {
    route = waypoints(100)
    say("plotter", route.join("") + fix)
    expect receive("radio", 100ms) == route[0] + fix
    expect receive("radio", 11s) == route[1..].join("")
  })
}

test "a slow line skips to the newest reading" {
  with_devices(["gps", "radio"], () => {
    fixes = List.filled_by(50, i => nmea("GPRMC,1235{i.zero_pad(2)},A,4807.038,N,01131.000,E"))
    say("gps", fixes.join(""))
    expect receive("radio", 10s) == fixes[0] + fixes[49]
  })
}

test "senders at one priority share a slow line" {
  with_devices(["plotter", "radio"], () => {
    route = waypoints(100)
    say("plotter", route[..99].join(""))
    say("tablet", route[99])
    expect receive("radio", 11s) == (route[..2] + route[99..] + route[2..99]).join("")
  })
}

// Returns a ship's name, which has two parts and 115 bytes.
fn ship_name(ship: Int) -> Text {
  nmea("AIVDM,2,1,{ship % 10},A,{ais_start(5, 235_000_000 + ship).pad_end(60, '0')},0", "!")
    + nmea("AIVDM,2,2,{ship % 10},A,00000000000,2", "!")
}

test "a distress call and a beacon get through a flood from their own connection" {
  with_devices(["receiver", "display"], () => {
    choose("display", "480,other:5")
    names = List.filled_by(700, ship_name)
    beacon = nmea("AIVDM,1,1,,A,{ais_start(1, 972_000_001).pad_end(28, '0')},0", "!")
    say("receiver", names[..100].join("") + call + beacon + names[100..].join(""))
    first = receive("display", 800ms)
    expect first.starts_with(names[0] + call + beacon)

    fitting = (65_536 - call.size - beacon.size) / 115
    expect first + receive("display", 3m)
      == names[0] + call + beacon + names.last_items(fitting).join("")
  })
}

test "distress reports go first at their type's priority, in the order that they came" {
  with_devices(["receiver", "display"], () => {
    choose("display", "480,DPT:1,other:5")
    text = nmea("GPTXT,01,01,02,hello")
    overboard = nmea("INMOB,000FF,A,123519,1,090127,123519,4807.038,N,01131.000,E,,,,0")
    expansion = nmea("CDDSE,1,1,A,3380400790,00,45894494")
    say("receiver", fix + text + overboard + depth + call + expansion)
    expect receive("display", 2s) == fix + depth + overboard + call + expansion + text
  })
}

// Returns a route whose parts have 80 bytes each, except that the last has `extra` more.
fn route_of(total: Size, name: Str, extra: Size = 0) -> Text {
  parts = List.filled_by(total, i => {
    padded("GPRTE,{total},{i + 1},c,{name}", if i + 1 == total { 80 + extra } else { 80 })
  })

  parts.join("")
}

test "long routes don't hold up the depth" {
  with_devices(["plotter", "sounder", "display"], () => {
    choose("plotter", "480")
    choose("sounder", "480")
    choose("display", "480,DPT:1,RTE:5")
    for second in 0..50 {
      sounding = nmea("SDDPT,{second}.0,0")
      say("plotter", route_of(99, "{second}"))
      say("sounder", sounding)
      expect receive("display") == sounding
    }
  })
}

const long_drop: List<Str> = ["fast", "RTE", "too long"]

test "a report that would take over two seconds is dropped, and each listener's first is logged" {
  with_devices(["plotter", "slow", "quick", "later"], () => {
    choose("slow", "480,DPT:1,RTE:5")
    choose("quick", "3840,DPT:1,RTE:5")
    choose("later", "480")
    routes = [route_of(12, "a"), route_of(12, "b", extra: 1), route_of(12, "c", extra: 1)]
    expect routes.map(route => route.size) == [960, 961, 961]
    since = checkpoint()
    for i, route in routes {
      say("plotter", route)
      expect receive("slow", 3s) == if i == 0 { route } else { "" }
      expect receive("quick") == route
      expect count_lines(since.log_lines(), long_drop) == min(i, 1)
    }

    choose("later", "480,DPT:1,RTE:5")
    say("plotter", routes[1])
    expect count_lines(since.log_lines(), long_drop) == 2
  })
}

test "a long report goes out at the top priority, until a new choice ranks something above it" {
  with_devices(["plotter", "display"], () => {
    choose("display", "480,DPT:2,RTE:2,other:5")
    since = checkpoint()
    say("plotter", route_of(20, "a") + route_of(20, "b"))
    expect receive("display") == route_of(20, "a")
    expect exchange("display", nmea("PMUXS,480,DPT:1,RTE:2"), 10s) == nmea("PMUXR,OK")
    expect count_lines(since.log_lines(), long_drop) == 1
  })
}

test "a listener's own choice replaces its port's, for that connection alone" {
  with_devices(["gps", "tablet", "plotter"], () => {
    expect exchange("tablet", nmea("PMUXS,48,WPL:1"), 1s) == nmea("PMUXR,OK")
    route = waypoints(3)
    say("gps", depth + route.join(""))
    expect receive("tablet", 1500ms) == route[..2].join("")
    expect receive("plotter") == depth + route.join("")
  })
}

test "a refused request changes nothing, and a reply isn't forwarded" {
  with_devices(["gps", "radio"], () => {
    expect exchange("radio", nmea("PMUXS,480,DPT:1,DPT:2"), 1s)
      == nmea("PMUXR,ERROR,a type is named twice")
    say("radio", nmea("PMUXR,OK"))
    say("gps", depth + fix)
    expect receive("radio") == fix
  })
}

test "of two requests on a busy line, the accepted one counts and only the later is answered" {
  refused = nmea("PMUXS,0")
  accepted = nmea("PMUXS,480,DPT:1")
  (requests, reply) = each(
    (refused + accepted, nmea("PMUXR,OK")),
    (accepted + refused, nmea("PMUXR,ERROR,the rate must be 1 to 100000")),
  )
  with_boat(() => {
    say("gps", long_waypoint)
    expect exchange("display", requests, 200ms) == long_waypoint
    say("gps", heading + dpt("2.0"))
    expect receive("display", 3s) == reply + dpt("2.0")
  })
}
