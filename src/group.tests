import ./samples { at, nmea, parsed, report_of, text_of }

test "a key report is good just when its own fields say so" {
  (body, expected) = each(
    ("GPRMC,1,A", true),
    ("GPRMC,A,V,A", false),
    ("GPRMC,1,a", false),
    ("GPRMC,1,AV", false),
    ("GPRMC", false),
    ("GPGGA,,,,,,1", true),
    ("GPGGA,,,,,,5,0", true),
    ("GPGGA,,,,,,01", true),
    ("GPGGA,1,1,1,1,1,0,1", false),
    ("GPGGA,,,,,,6", false),
    ("GPGGA,,,,,,12", false),
    ("GPGGA,1,1,1,1,1,,1", false),
    ("WIMWV,,,,,A", true),
    ("WIMWV,10,R,8,N,V", false),
    ("WIMWV,10,R,8,A", false),
    ("SDDBT,13.8,f,,M,,F", true),
    ("SDDBT,,f,4.2,M,,F", true),
    ("SDDBT,,f,,M,2.3,F", false),
  )
  expect is_key(parsed(nmea(body)).kind()) and is_good(parsed(nmea(body))) == expected
}

test "a depth or a heading is good if it has a value" {
  kind = each("DPT", "HDG", "HDM", "HDT")
  expect is_key(kind) and is_good(parsed(nmea("II{kind},0")))
  expect not is_good(parsed(nmea("II{kind},,1,1")))
}

const good = "GPRMC,1,A"
const void = "GPRMC,1,V"

// Ports 0, 1 and 2 are preferred in that order, and the timeout is two seconds.
fn new_group(recovery: Duration = 3s) -> Group {
  prefer = List.filled_by(3, port => Source { port: PortId(port), name: "{port}" })
  Group.new(Rule { types: ["RMC", "GGA"], prefer, timeout: 2s, recovery }, at(0s))
}

// Returns the port that's then active.
fn Group.after(edit self, time: Duration, port: Int, body: Str = good) -> Int {
  previous = copy @source()
  gave_way = @hear(PortId(port), report_of([nmea(body)]), at(time))
  expect gave_way == if @source() == previous { none } else { previous }
  @active
}

test "the first port is active from the start, until it has been silent for over the timeout" {
  var group = new_group()
  expect group.after(2s, 1) == 0
  expect group.after(2s + 1us, 1) == 1
}

test "the first healthy port takes over, whoever's key report shows the need" {
  var group = new_group()
  for port in [2, 1] { expect group.after(1s, port) == 0 }
  (time, sender, body) = each((1s, 0, void), (3s, 2, good), (3s, 2, void))
  expect group.after(time, sender, body) == 1
}

test "with no healthy port, the active one stays" {
  var group = new_group()
  expect group.after(0s, 2) == 0 and group.after(0s, 1, void) == 0
  expect group.after(3s, 0, void) == 0
  expect group.after(3s, 2) == 2
  expect group.after(24h, 0, void) == 2
}

test "other types and unlisted ports don't change a group" {
  var group = new_group()
  expect group.after(1s, 1) == 0
  earlier = copy group
  (port, body) = each((3, good), (0, "GPGGA,,,,,,1"), (1, "GPGGA,,,,,,0"), (1, "SDDPT,4.2"))
  expect group.after(3s, port, body) == 0 and group == earlier
}

// Port 1 took over at 10 s, and stays healthy.
fn Group.after_backup(edit self, time: Duration, body: Str = good) -> Int {
  expect @after(time, 1) == 1
  @after(time, 0, body)
}

test "a better port comes back once it has been healthy for the recovery time" {
  var group = new_group()
  for time in [10s, 12s, 13s - 1us] { expect group.after_backup(time) == 1 }
  expect group.after(13s, 1) == 1 and group.after(13s, 0) == 0
}

test "a bad report or a gap starts the recovery again" {
  var group = new_group()
  expect group.after_backup(10s) == 1
  if each(true, false) {
    expect group.after_backup(11s) == 1 and group.after_backup(12s, void) == 1
  }

  for time in [12s + 1us, 14s, 15s] { expect group.after_backup(time) == 1 }
  expect group.after_backup(15s + 1us) == 0
}

test "with no recovery time, a better port comes back with its first good report" {
  var group = new_group(recovery: 0s)
  expect group.after_backup(10s, void) == 1
  expect group.after_backup(10s) == 0
  expect group.after(10s, 1) == 0
}

test "a better port needn't recover if the active one fails" {
  var group = new_group()
  expect group.after_backup(10s) == 1
  expect group.after(10s, 1, void) == 0
}

test "a notice has the key and the name, whatever characters a name may have" {
  name = each("plotter", " ", "-", "AZaz09 -".pad_end(20, 'x'))
  prefer = [Source { port: PortId(0), name }]
  group = Group.new(Rule { ..new_group().rule, prefer }, at(0s))
  expect text_of(group.notice()) == nmea("MXTXT,01,01,01,RMC from {name}")
}
