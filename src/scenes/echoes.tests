// What a device repeats goes no further, and what it says of its own does.
import server/scenarios { checkpoint }
import ../samples { damaged, depth, fix, nmea, rmc, satellites, to_gps }
import ./boat { GroupEntry, count_lines, exchange, receive, say, with_boat, with_devices }

with scenarios

test "a repeater's echoes go no further, but its own sentences do" {
  with_devices(["sounder", "plotter", "tablet"], () => {
    since = checkpoint()
    say("sounder", depth)
    expect receive("plotter") == depth
    say("plotter", depth + fix + depth)
    expect receive("tablet") == depth + fix
    expect receive("sounder") == fix
    expect count_lines(since.log_lines(), ["repeats what it's sent"]) == 1
  })
}

test "two repeaters that rename the talker don't make a loop" {
  with_devices(["sounder", "plotter", "tablet"], () => {
    say("sounder", depth)
    expect receive("plotter") == depth and receive("tablet") == depth
    say("plotter", nmea("ECDPT,4.2,0.5"))
    say("tablet", nmea("IIDPT,4.2,0.5"))
    for device in ["sounder", "plotter", "tablet"] { expect receive(device) == "" }
  })
}

test "a reading is an echo however its numbers are written, and a waypoint isn't" {
  with_boat(() => {
    sent = nmea("SDDPT,9.0,0") + nmea("GPWPL,4807.0,N,01131.0,E,01")
    say("gps", sent)
    expect receive("plotter", 500ms) == sent and receive("display", 1ms) == sent
    said = [
      "IIDPT,09.00,0.0", "IIDPT,9.01,0", "IIDPT,90,0", "IIDPT,9.0,", "GPWPL,4807.0,N,01131.0,E,1",
    ]
    for i, body in said {
      say("plotter", nmea(body))
      expect receive("display", 490ms) == if i == 0 { "" } else { nmea(body) }
    }
  })
}

test "a plotter that repeats a position with .00 on its time doesn't take over" {
  with_boat(groups: [GroupEntry { types: ["RMC"], prefer: ["plotter", "gps"] }], scene: () => {
    var latest: Text? = none
    for second in 0..30 {
      time = "1235{second.zero_pad(2)}"
      say("gps", rmc(time))
      if receive("plotter", 490ms).contains(rmc(time)) { latest = time }
      _ = exchange("plotter", latest.map(each => rmc("{each}.00")) else "", 500ms)
    }

    received = receive("display")
    expect received.count("TXT") == 1 and received.contains(to_gps)
    expect received.count("RMC,") >= 26 and not received.contains(".00,A")
  })
}

test "a repeater's echo isn't spliced to its own report" {
  with_devices(["gps", "plotter"], () => {
    theirs = satellites(2, "theirs")
    ours = satellites(2, "ours")
    say("gps", theirs.join(""))
    expect receive("plotter") == theirs.join("")
    say("plotter", ours[0] + theirs[0] + ours[1] + theirs[1])
    expect receive("gps") == ours.join("")
  })
}

fn five_satellites(first_strength: Int, last_strength: Int) -> List<Text> {
  [
    nmea("GPGSV,2,1,05,01,40,083,{first_strength},02,17,308,41,12,07,344,39,14,22,228,45"),
    nmea("GPGSV,2,2,05,31,05,120,{last_strength}"),
  ]
}

test "half a plotter's list isn't joined to half an echo when the other half was just sent" {
  ends_like_the_first = each(true, false)
  own = five_satellites(30, if ends_like_the_first { 20 } else { 19 })
  echo = five_satellites(47, 21)
  with_boat(() => {
    for list in [five_satellites(46, 20), echo] {
      say("gps", list.join(""))
      expect receive("plotter") == list.join("") and receive("display", 1ms) == list.join("")
    }

    say("plotter", own[0] + echo[0] + own[1] + echo[1])
    expect receive("display") == if ends_like_the_first { "" } else { own.join("") }
  })
}

test "a repeater that skips sentences can't make a new report out of two echoes" {
  with_devices(["gps", "plotter"], () => {
    first = satellites(2, "first")
    second = satellites(2, "second")
    say("gps", (first + second).join(""))
    expect receive("plotter") == (first + second).join("")
    say("plotter", first[0] + second[1])
    expect receive("gps") == ""
  })
}

test "a device's own report gets out, though it shares a part with one that it was sent" {
  with_devices(["gps", "plotter"], () => {
    theirs = satellites(3, "theirs")
    var ours = satellites(3, "ours")
    common = each(0..3)
    ours[common] = theirs[common]
    say("gps", theirs.join(""))
    expect receive("plotter") == theirs.join("")
    say("plotter", ours.join(""))
    expect receive("gps") == ours.join("")
  })
}

test "a shared part gets out after a report that was given up, or 5 seconds after half an echo" {
  with_devices(["gps", "plotter"], () => {
    theirs = satellites(2, "theirs")
    ours = satellites(2, "ours")[0] + theirs[1]
    (cut_short, pause) = each((satellites(2, "given up")[0], 1ms), (theirs[0], 5s))
    for (said, time) in [(cut_short, pause), (ours, 1ms)] {
      say("gps", theirs.join(""))
      expect receive("plotter") == theirs.join("")
      say("plotter", said)
      scenarios.wait(time)
    }

    expect receive("gps") == ours
  })
}

test "an echo that damage cuts short still overlaps a report that shares a part with it" {
  echo = [nmea("GPGSV,2,1,05,01,40,083,46"), nmea("GPGSV,2,2,05,31,05,120,20")]
  own = nmea("GPGSV,2,1,05,01,40,083,30") + echo[1]
  (start, expected) = each<(Text, Text)>((echo[0], ""), ("", own))
  with_boat(() => {
    say("gps", echo.join(""))
    expect receive("plotter") == echo.join("") and receive("display", 1ms) == echo.join("")
    say("plotter", start + damaged + own)
    expect receive("display") == expected
  })
}

test "a steady reading isn't taken for an echo" {
  with_devices(["sounder", "plotter"], () => {
    for _ in 0..3 {
      say("sounder", depth)
      expect receive("plotter") == depth
      say("plotter", depth)
    }
  })
}

test "a device can't echo what it wasn't sent" {
  with_devices(["sounder", "radio", "plotter"], () => {
    say("sounder", depth)
    say("radio", depth)
    expect receive("plotter") == depth + depth
  })
}
