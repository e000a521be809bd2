// Good sentences reach every other device as they were sent, and nothing else does.
import tasks
import server/scenarios { checkpoint, close, connect_to, write_bytes }
import ../samples { damaged, depth, dpt, heading, nmea }
import ./boat { count_lines, exchange, port_number, receive, say, with_boat, with_devices }

with scenarios

test "a sentence reaches every other device byte for byte" {
  with_devices(["sounder", "plotter", "tablet"], () => {
    sentences = depth + "$HCHDT,271.9,T*24\n"
    say("sounder", sentences)
    expect receive("plotter") == sentences
    expect receive("tablet") == sentences
    expect receive("sounder") == ""
  })
}

test "damage and noise aren't forwarded, and don't cost a device its connection" {
  with_devices(["sounder", "plotter"], () => {
    say("sounder", depth.replace("4.2", "9.2") + "hello\r\n$SDDPT,4.2,0.5\r\n")
    say("sounder", "$" + "x".repeat(5000) + heading)
    expect receive("plotter") == heading
  })
}

test "a device that stops in the middle of a sentence still listens" {
  with_devices(["sounder", "compass"], () => {
    say("sounder", depth[..9])
    say("compass", heading)
    expect receive("sounder", 10m) == heading
    say("sounder", depth[9..])
    expect receive("compass") == depth
  })
}

test "a device that leaves doesn't disturb the others" {
  with_devices(["sounder", "plotter", "tablet"], () => {
    close("tablet")
    say("sounder", depth)
    close("sounder")
    expect receive("plotter") == depth
  })
}

test "a connection that opens with a web request is closed, so a page can't post a sentence" {
  with_devices(["plotter"], () => {
    path = "x".repeat(each(0, 5000))
    expect write_bytes("browser", "POST /{path} HTTP/1.1\r\n\r\n{depth}", 1s).is_closed()
    expect receive("plotter") == ""
  })
}

test "devices that talk at once each hear the others" {
  with_devices(["0", "1", "2"], () => {
    said = List.filled_by(3, i => nmea("SDDPT,{i}.0,0.5"))
    heard = simulate(only: [], () => tasks.map_index(3, i => exchange("{i}", said[i], 1s)))
    for i, text in heard {
      expect (text + said[i]).lines().sorted() == said.join("").lines()
    }
  })
}

test "a port turns a 33rd connection away, and takes another once one has hung up" {
  with_boat(() => {
    others = List.filled_by(31, i => "gps {i}")
    for device in others + ["33rd", "newcomer"] { connect_to(device, port_number(1)) }
    for device in others { say(device, "") }
    expect write_bytes("33rd", dpt("9.0"), 1s).is_closed()
    expect receive("display") == ""

    close("gps")
    scenarios.wait(1s)
    say("newcomer", dpt("2.0"))
    expect receive("display") == dpt("2.0")
  })
}

test "each connection's first damaged sentence is logged, with its port" {
  with_boat(() => {
    since = checkpoint()
    connect_to("second gps", port_number(1))
    for earlier, device in ["gps", "second gps"] {
      say(device, damaged.repeat(3))
      expect count_lines(since.log_lines(), ["damaged"]) == earlier + 1
      expect count_lines(since.log_lines(), ["damaged", "gps"]) == earlier + 1
    }

    expect receive("display") == ""
  })
}
