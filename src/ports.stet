// The owner's file, which lists the hub's ports and what each one's devices are sent.
import cli
import json { Json }
import net
import settings
import system
import ./choice { Choice, Wants }
import ./device { PortId }
import ./pace { BytesPerSecond }

pub data Options is cli.Cli {
  config: cli.File,  // the JSON file that lists the ports
}

data Config is Json { ports: List<Entry> } where not ports.is_empty(), "needs at least one port"

data Entry is Json {
  name: Text,
  listen: system.Setting,
  bytes_per_second: BytesPerSecond = 480,  // This is 4800 baud, NMEA 0183's standard speed.
  wants: Wants = Map(),
}

pub data Port { id: PortId, name: Text, host: net.Host, number: net.Port, choice: Choice }

pub fn load() -> List<Port> {
  config = settings.load(() => settings.read_json<Config>(cli.given<Options>().config.path()))
  List.filled_by(config.ports.size, index => {
    entry = config.ports[index]
    (host, number) = settings.parse_address(entry.listen)
      else fail settings.invalid("listen", "must be HOST:PORT, for the port named {entry.name}")
    chosen = Choice { rate: entry.bytes_per_second, wants: entry.wants }
    Port { id: PortId(index), name: entry.name, host, number, choice: chosen }
  })
}
