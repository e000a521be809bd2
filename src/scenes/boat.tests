// Starts the real main on a simulated network and clock, and plays the devices on its ports. Every
// scene's hub is started here.
import json { Json }
import net
import server/scenarios { connect_to, run_command, write_bytes_until }
import ../main
import ../samples { nmea }

// These are what the config file says. A field that's none is left out, and so gets its default.
pub data PortEntry is Json {
  name: Text,
  listen: Text = "",  // `config_file` fills this in.
  bytes_per_second: Int? = none,
  wants: Map<Text, Int>? = none,
  max_wait_seconds: Int? = none,
}

pub data GroupEntry is Json {
  types: List<Text>,
  prefer: List<Text>,
  timeout_seconds: Int? = none,
  recover_seconds: Int? = none,
}

data Config is Json { ports: List<PortEntry>, sources: List<GroupEntry>? }

pub fn wanting(priorities: [(Text, Int)]) -> Map<Text, Int> { Map.of_pairs(priorities) }

pub const everything = wanting([("other", 5)])

// A scene waits for the hub to listen on 8090, so that's the first port.
pub fn port_number(index: Int) -> net.Port {
  net.Port(if index == 0 { 8090 } else { 10_110 + index })
}

pub fn config_file(ports: [PortEntry], groups: [GroupEntry] = []) -> Text {
  json.encode(Config {
    ports: List.filled_by(ports.size, i => PortEntry {
      ..ports[i],
      listen: "127.0.0.1:{port_number(i)}",
    }),
    sources: if groups.is_empty() { none } else { copy groups },
  })
}

// Starts the hub from this text of a config file, and runs the scene.
pub fn with_file(file: [u8], scene: fn()) {
  scenarios.run(main.main, settings: ["--config", "boat.json"], files: [("boat.json", file)], scene)
}

// Starts the hub and runs the scene. A device connects when it's first used, to the first port that
// has its name, or else to the first port of all.
pub fn with_hub(ports: [PortEntry], groups: [GroupEntry] = [], scene: fn()) {
  with_file(config_file(ports, groups), () => {
    for index, port in reverse ports { connect_to(port.name, port_number(index)) }
    scene()
  })
}

// Starts the hub with these devices connected. All but a radio are on a fast port.
pub fn with_devices(names: [Str], scene: fn()) {
  ports = [
    PortEntry { name: "fast", bytes_per_second: 100_000, wants: everything },
    PortEntry { name: "radio", wants: wanting([("RMC", 1), ("WPL", 2)]) },
    PortEntry { name: "fast" },
  ]
  with_hub(ports, scene: () => {
    plug_in(names)
    scene()
  })
}

// Starts the hub with a device on each of these ports but `instruments`, which is the script's.
pub fn with_boat(scene: fn(), groups: [GroupEntry] = []) {
  ports = [
    PortEntry { name: "instruments" },
    PortEntry { name: "gps" },
    PortEntry { name: "plotter", wants: everything },
    PortEntry { name: "radio" },
    PortEntry { name: "display", wants: everything },
  ]
  with_hub(ports, groups, () => {
    plug_in(["gps", "plotter", "radio", "display"])
    scene()
  })
}

// Expects the hub to name a mistake in its config file, and to stop before it listens.
pub fn expect_refusal(file: Str, message: Str) {
  scenarios.run(main.main, autostart: false, files: [("boat.json", file)], () => {
    outcome = run_command("--config boat.json")
    expect outcome.exit_code == 2 and outcome.stdout == ""
    expect outcome.stderr.contains(message)
  })
}

// Sends text from a device, and returns what the device receives in the next `time`. If something
// arrives just before the end, it reads for up to 100 ms more.
pub fn exchange(device: Str, text: Str, time: Duration) -> Text {
  write_bytes_until(device, text, time, _ => false).bytes().utf8_lossy()
}

// Sends text from a device that isn't due to receive anything.
pub fn say(device: Str, text: Str) { expect exchange(device, text, 10ms) == "" }

pub fn receive(device: Str, time: Duration = 1s) -> Text { exchange(device, "", time) }

pub fn plug_in(devices: [Str]) {
  for device in devices { say(device, "") }
}

// Has a device ask for a rate and types, as in "480,DPT:1".
pub fn choose(device: Str, choice: Str) {
  expect exchange(device, nmea("PMUXS,{choice}"), 1s) == nmea("PMUXR,OK")
}

// A device says something, this long after start-up. It hangs up if that's nothing.
pub type Cue = (Duration, Text, Text)

// Returns how many of a log's lines have all these words.
pub fn count_lines(log: [Text], words: [Str]) -> Int {
  log.count(line => words.all(word => line.contains(word)))
}
