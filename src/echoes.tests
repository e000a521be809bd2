import random
import ./samples { at, depth, nmea, report_of, satellites }

// Returns the memory of a device that was sent these lines at 0s, and had them after a second.
fn after_sending(lines: [Text]) -> Echoes {
  var echoes = Echoes.new()
  echoes.remember(report_of(lines), at(0s), at(1s))
  echoes
}

test "a repeat is an echo, even with another talker or line ending" {
  repeat = each(depth, depth.replace("\r", ""), nmea("ECDPT,4.2,0.5"))
  expect after_sending([depth]).is_echo(report_of([repeat]), at(1s))
}

test "another value or another type isn't an echo" {
  other = nmea(each("SDDPT,4.3,0.5", "SDDBT,4.2,0.5", "SDDPT,4.2", "PSDPT,4.2,0.5"))
  expect not after_sending([depth]).is_echo(report_of([other]), at(1s))
}

// Returns one of the ways to write this many hundredths.
fn spelled(hundredths: Int, edit rng: random.Rng) -> Text {
  signs: List<Str> = match hundredths.sign() {
    -1 => ["-"]
    0 => ["", "+", "-"]
    else => ["", "+"]
  }

  var whole = "{hundredths.abs() / 100}", fraction = (hundredths.abs() % 100).zero_pad(2)
  while fraction.ends_with("0") and rng.below(3) > 0 { _ = fraction.pop() }
  if whole == "0" and not fraction.is_empty() and rng.below(2) == 0 { whole = "" }
  point = if fraction.is_empty() and rng.below(2) == 0 { "" } else { ".{fraction}" }
  padding = "0".repeat([0, 0, 1, 30][rng.below(4)])
  "{signs[rng.below(signs.size)]}{padding}{whole}{point}{if point == "" { "" } else { padding }}"
}

test "a reading is an echo just if its numbers have the same values" (seed: u64) {
  values = [0, 1, 10, 100, 101, 110, 1000, 10_000, -10, -100]
  var rng = random.new(seed)
  for first in values {
    for second in values {
      sent = "{spelled(first, edit rng)},M,{spelled(second, edit rng)}"
      other = values[rng.below(values.size)]
      for (one, two) in [(first, second), (first, other), (other, second)] {
        said = "{spelled(one, edit rng)},M,{spelled(two, edit rng)}"
        expect is_repeat("SDDBT,{sent}", "IIDBT,{said}") == (one == first and two == second)
        expect is_repeat("GPWPL,{sent}", "IIWPL,{said}") == (said == sent)
      }
    }
  }
}

fn is_repeat(sent: Str, said: Str) -> Bool {
  after_sending([nmea(sent)]).is_echo(report_of([nmea(said)]), at(1s))
}

// None of these has the value of another.
test "what isn't a number is compared as written, and a long number exactly" {
  fields = "|.|+|-|+.|0|1|1.0.0|1.0.|01A|1A|1a|1e0|+-1|--1|1-| 1|1 |0x1".split('|').list()
    + ["12345678901234567890123", "12345678901234567890124", "1.00000000000000000001"]
  for sent in fields {
    for said in fields {
      expect is_repeat("SDDPT,{sent}", "SDDPT,{said}") == (said == sent)
    }
  }
}

test "only the types that are always readings are compared by value" {
  for kind in ["GPRMC", "GPGSV", "IIXDR", "AIVDM", "CDDSC", "IIALR", "GPTXT", "PFEC"] {
    expect is_repeat("{kind},1,1,07", "{kind},1,1,7") == (kind is "GPRMC" | "GPGSV" | "IIXDR")
  }
}

test "an echo has the time to go there and back, and five seconds more" {
  echoes = after_sending([depth])
  expect echoes.is_echo(report_of([depth]), at(7s))
  expect not echoes.is_echo(report_of([depth]), at(7001ms))
}

test "a report is an echo only if all its parts are" {
  sent = satellites(2, "a")
  echoes = after_sending(sent)
  expect echoes.is_echo(report_of(sent), at(1s))
  expect not echoes.is_echo(report_of([sent[0], satellites(2, "b")[1]]), at(1s))
}

test "what was sent is remembered for five seconds, and then forgotten" {
  var echoes = Echoes.new()
  for second in 5..1000 {
    now = at(1s * second)
    echoes.remember(report_of([nmea("SDDPT,{second}")]), now, now)
    expect echoes.recent.size <= 11
    expect echoes.is_echo(report_of([nmea("SDDPT,{max(second - 5, 5)}")]), now)
  }
}
