// The owner's file, which lists the hub's ports, what each one's devices are sent, and which ports
// are the preferred sources of some readings.
import cli
import json { Json }
import net
import settings
import system
import ./choice { Choice, Wants }
import ./group { GroupType, Rule, Source, SourceName }
import ./pace { BytesPerSecond }
import ./sender { PortId }
import ./waiting { MaxWait }

pub data Options is cli.Cli {
  config: cli.File,  // the JSON file that lists the ports
}

data Config is Json { ports: List<Entry>, sources: List<GroupEntry> = [] }
  where not ports.is_empty(), "needs at least one port"

type MaxWaitSeconds = Int where 1 <= it <= 30

data Entry {
  name: Text,
  listen: system.Setting,
  bytes_per_second: BytesPerSecond = 480,  // This is 4800 baud, NMEA 0183's standard speed.
  wants: Wants = Map(),
  max_wait_seconds: MaxWaitSeconds? = none,
}

Entry is Json { null_is_none = false }

type TimeoutSeconds = Int where 1 <= it <= 60
type RecoverSeconds = Int where 0 <= it <= 300

data GroupEntry is Json {
  types: List<Text>,
  prefer: List<Text>,
  timeout_seconds: TimeoutSeconds = 3,
  recover_seconds: RecoverSeconds = 10,
}

pub data Port {
  id: PortId,
  name: Text,
  host: net.Host,
  number: net.Port,
  choice: Choice,
  max_wait: MaxWait,
}

// Returns the ports, and a rule for each group. No type is in two groups.
pub fn load() -> (List<Port>, List<Rule>) {
  config = settings.load(() => settings.read_json<Config>(cli.given<Options>().config.path()))
  ports = List.filled_by(config.ports.size, index => {
    entry = config.ports[index]
    (host, number) = settings.parse_address(entry.listen)
      else fail settings.invalid("listen", "must be HOST:PORT, for the port named {entry.name}")
    chosen = Choice { rate: entry.bytes_per_second, wants: entry.wants }
    max_wait = entry.max_wait_seconds.map(seconds => 1s * seconds)
    Port { id: PortId(index), name: entry.name, host, number, choice: chosen, max_wait }
  })

  rules = config.sources.map(entry => rule_from(entry, ports))
  if first_repeat(config.sources.flat_map(entry => entry.types)) is some(kind) {
    fail settings.invalid("types", "{kind} is named twice")
  }

  (ports, rules)
}

fn rule_from(entry: GroupEntry, ports: [Port]) -> Rule {
  types = entry.types.map(kind => {
    GroupType.of(kind) else fail settings.invalid("types", "{kind} isn't always a reading")
  })

  key = types.first() else fail settings.invalid("types", "needs at least one type")
  if not group.is_key(key) {
    fail settings.invalid(
      "types",
      "{key} can't be the key, which is RMC, GGA, MWV, DPT, DBT, HDG, HDM or HDT",
    )
  }

  prefer = entry.prefer.map(name => source_named(name, ports))
  if prefer.is_empty() { fail settings.invalid("prefer", "needs at least one port") }
  if first_repeat(entry.prefer) is some(name) {
    fail settings.invalid("prefer", "{name} is named twice")
  }

  Rule { types, prefer, timeout: 1s * entry.timeout_seconds, recovery: 1s * entry.recover_seconds }
}

fn source_named(given: Text, ports: [Port]) -> Source {
  name = SourceName.of(given) else fail settings.invalid(
    "prefer",
    "{given} isn't 1 to 20 ASCII letters, digits, spaces or hyphens",
  )
  [port] = ports.filter(each => each.name == name)
    else fail settings.invalid("prefer", "{name} isn't the name of exactly one port")
  Source { port: port.id, name }
}

fn first_repeat(names: [Text]) -> read Text? {
  for index, name in names {
    if names[..index].has(name) { return name }
  }

  none
}
