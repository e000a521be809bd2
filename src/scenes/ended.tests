// What becomes of the reports that a connection leaves waiting when it ends.
import tasks
import server/scenarios { close, connect_to }
import ../samples { call, long_waypoint, nmea, padded }
import ./boat { choose, exchange, port_number, receive, say, with_boat, with_devices }

with scenarios

// Returns 20 sentences of 80 bytes, which keep a 4800 baud line busy for over three seconds.
fn makers_backlog() -> Text { List.filled_by(20, i => padded("PFEC,{i}", 80)).join("") }

test "a bridge's old depth doesn't follow the new one after it reconnects" {
  with_devices(["bridge", "display"], () => {
    choose("display", "480,other:5")
    say("bridge", makers_backlog() + nmea("SDDPT,9.0,0"))
    close("bridge")
    scenarios.wait(500ms)
    say("bridge", nmea("SDDPT,2.0,0"))
    received = receive("display", 10s)
    expect received.count(nmea("SDDPT,2.0,0")) == 1
    expect received.replace(nmea("SDDPT,2.0,0"), "") == makers_backlog()
  })
}

test "a connection that's still open, or is on another port, is a separate sender" {
  with_devices(["bridge", "display"], () => {
    choose("display", "480,other:5")
    say("bridge", makers_backlog() + nmea("SDDPT,9.0,0"))
    connect_to("namesake", port_number(2))  // Its port has the same name as the bridge's.
    second = each("another bridge", "radio", "namesake")
    if second != "another bridge" { close("bridge") }
    scenarios.wait(500ms)
    say(second, nmea("SDDPT,2.0,0"))
    received = receive("display", 10s)
    expect received.count(nmea("SDDPT,2.0,0")) == 1
    expect received.replace(nmea("SDDPT,2.0,0"), "") == makers_backlog() + nmea("SDDPT,9.0,0")
  })
}

// Opens a connection for each sentence, and closes it before the next, which is `gap` later.
fn run_script(sentences: [Text], gap: Duration = 100us) {
  for line in sentences {
    expect exchange("script", line, 50us) == ""
    close("script")
    scenarios.wait(gap - 50us)
  }
}

fn pitches(count: Size) -> List<Text> {
  List.filled_by(count, i => nmea("PFEC,GPatt,{(i + 1).zero_pad(5)},+01.2,-00.4"))
}

test "a call doesn't wait behind a script that connects for each sentence" {
  with_boat(() => {
    said = pitches(800)
    run_script(said[..400], 50ms)
    earlier = receive("display", 1ms)
    if each(false, true) { run_script([call]) } else { say("radio", call) }
    (_, soon) = tasks.all(() => run_script(said[400..], 50ms), () => receive("display", 400ms))
    expect soon.contains(call)
    expect (earlier + soon + receive("display", 30s)).replace(call, "") == said.join("")
  })
}

test "a call isn't lost when a script that connects for each sentence has taken all the room" {
  with_boat(() => {
    run_script(pitches(3000))
    _ = receive("display")
    say("radio", call)
    expect receive("display", 400ms).contains(call)
  })
}

test "a script's long reading gets its turn among its short ones" {
  kinds = "RMC GLL VTG ZDA HDG HDM HDT ROT DBT DPT MTW VHW VLW MTA".words().list()
  gap = each(66ms, 100us)
  with_boat(() => {
    for second in 0..30 {
      long = padded("GPGGA,{second}", 76)
      run_script([long] + kinds.map(kind => padded("II{kind},{second}", 39)), gap)
      scenarios.wait(1s - gap * 15)
    }

    received = receive("display", 1ms)
    for kind in kinds + ["GGA"] { expect received.count(kind) >= 10 }
  })
}

// A busy hub can find its connections' words, and their ends, in any order.
test "the last connection's depth is the one that stays, whichever the hub hears last" {
  with_boat(() => {
    say("earlier", long_waypoint)
    say("later", nmea("SDDPT,2.0,0"))
    is_later_gone_first = each(true, false)
    if is_later_gone_first { close("later") }
    say("earlier", nmea("SDDPT,9.0,0"))
    close("earlier")
    if not is_later_gone_first { close("later") }
    expect receive("display", 3s) == long_waypoint + nmea("SDDPT,2.0,0")
  })
}

test "two ports' ended connections take turns" {
  from_first = List.filled_by(3, i => nmea("PFEC,A{i + 1}"))
  from_second = List.filled_by(3, i => nmea("PFEC,B{i + 1}"))
  with_boat(() => {
    say("radio", long_waypoint)
    run_script(from_first, 50ms)
    connect_to("script", port_number(1))
    run_script(from_second, 50ms)
    in_turns = List.filled_by(3, i => from_first[i] + from_second[i])
    expect receive("display", 3s) == long_waypoint + in_turns.join("")
  })
}
