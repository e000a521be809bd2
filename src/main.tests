// These tests start and stop the real main. The other scenes are in src/scenes/, by subject.
import io
import server/scenarios { checkpoint, connect_to, run_command, send_sigterm }
import ./samples { rmc, to_plotter }
import ./scenes/boat {
  exchange, expect_refusal, plug_in, port_number, receive, say, with_boat, with_devices, with_file,
}

with scenarios

test "a mistake in the config file is named, and stops the hub" {
  (ports, message) = each(
    ("", "at least one port"),
    (`{"name": "a", "listen": "nowhere"}`, "HOST:PORT"),
    (`{"name": "a", "listen": ":8090", "bytes_per_second": 0}`, "bytes_per_second"),
    (`{"name": "a", "listen": ":8090", "wants": {"RMC": 10}}`, "1 to 9"),
    (`{"name": "a", "listen": ":8090", "wants": {"GPRMC": 1}}`, "types such as RMC"),
    (`{"name": "a", "listen": ":8090", "baud": 4800}`, "the name at column 45"),
  )
  expect_refusal("\{\"ports\": [{ports}]}", message)
}

test "a second hub names the address that's taken, and exits with 1" {
  with_boat(() => {
    address = "127.0.0.1:{port_number(1)}"  // This is the first hub's `gps`.
    io.save("second.json", "\{\"ports\": [\{\"name\": \"a\", \"listen\": \"{address}\"}]}")
    outcome = run_command("--config second.json")
    expect outcome.exit_code == 1 and outcome.stdout == ""
    expect outcome.stderr.contains(address)
  })
}

test "with no config file, the hub exits with 2 before it listens" {
  with_boat(() => {
    outcome = run_command(each("", "--config missing.json"))
    expect outcome.exit_code == 2 and outcome.stdout == ""
  })
}

const sample: [u8] = embed "../boat.json"

fn with_sample(scene: fn()) {
  // A scene waits for the hub to listen on 8090, so the tablet's port moves there.
  with_file(sample.replace("10113", "{port_number(0)}"), () => {
    connect_to("instruments", 10110)
    connect_to("plotter", 10111)
    connect_to("radio", 10112)
    plug_in(["instruments", "plotter", "radio"])
    scene()
  })
}

test "in README.md's example, the radio receives just the good position" {
  good = "$GPRMC,123519,A,4807.038,N,01131.000,E,022.4,084.4,230394,003.1,W*6A\r\n"
  with_sample(() => {
    say("instruments", "$SDDPT,4.2,0.5*54\r\n$GPRMC,123518,A*00\r\n" + good)
    expect receive("radio") == good
  })
}

test "the sample boat.json prefers the instruments' position to the plotter's" {
  with_sample(() => {
    say("plotter", rmc("p1"))
    say("instruments", rmc("i1"))
    expect receive("radio") == rmc("i1") and receive("plotter") == rmc("i1")
    say("instruments", rmc("i2", "V"))
    expect exchange("plotter", rmc("p2"), 1s) == to_plotter
    expect receive("radio") == rmc("p2")
  })
}

test "a shutdown doesn't wait for a silent display" {
  with_devices(["plotter"], () => {
    since = checkpoint()
    send_sigterm()
    expect since.exit_codes() == [0]
    expect checkpoint().at - since.at < 1000
  })
}
