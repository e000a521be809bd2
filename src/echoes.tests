import ./samples { at, nmea, report_of, satellites }

const depth = nmea("SDDPT,4.2,0.5")

// Returns the memory of a device that was sent these lines at 0s, and had them after a second.
fn after_sending(lines: [Text]) -> Echoes {
  var echoes = Echoes.new()
  echoes.remember(report_of(lines), at(0s), at(1s))
  echoes
}

test "a repeat is an echo, even with another talker or line ending" {
  repeat = each(depth, depth.replace("\r", ""), nmea("ECDPT,4.2,0.5"))
  expect after_sending([depth]).is_echo(report_of([repeat]), at(1s))
}

test "another value or another type isn't an echo" {
  other = nmea(each("SDDPT,4.3,0.5", "SDDBT,4.2,0.5", "SDDPT,4.2", "PSDPT,4.2,0.5"))
  expect not after_sending([depth]).is_echo(report_of([other]), at(1s))
}

test "an echo has the time to go there and back, and five seconds more" {
  echoes = after_sending([depth])
  expect echoes.is_echo(report_of([depth]), at(7s))
  expect not echoes.is_echo(report_of([depth]), at(7001ms))
}

test "a report is an echo only if all its parts are" {
  sent = satellites(2, "a")
  echoes = after_sending(sent)
  expect echoes.is_echo(report_of(sent), at(1s))
  expect not echoes.is_echo(report_of([sent[0], satellites(2, "b")[1]]), at(1s))
}

test "only recent reports are kept, and all of those are" {
  var echoes = Echoes.new()
  for second in 5..1000 {
    now = at(1s * second)
    echoes.remember(report_of([nmea("SDDPT,{second}")]), now, now)
    expect echoes.recent.size <= 11
    expect echoes.is_echo(report_of([nmea("SDDPT,{max(second - 5, 5)}")]), now)
  }
}
