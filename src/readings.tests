import ./samples { nmea, parsed }

fn subject(body: Str) -> List<u8>? { subject_of(parsed(nmea(body))) }

fn gsa(first_satellite: Str, system: Str = "") -> Text {
  "GNGSA,A,3,{first_satellite},,,,,,,,,,,,1.8,1.0,1.5{system}"
}

// These payloads were published with their MMSIs.
expect positioned_vessel("177KQJ5000G?tO`K>RA1wUbN0TKH") == 477_553_000
expect positioned_vessel("B52K>;h00Fc>jpUlNV@ikwpUoP06") == 338_087_471

expect is_always_reading(each("RMC", "GSV", "MWV", "XDR"))
expect not is_always_reading(each("DSC", "TXT", "VDM", "VDO", "GPRMC", "rmc", "other", ""))

test "a new value is a reading of the same thing" {
  (older, newer) = each(
    ("SDDPT,4.2,0.5", "SDDPT,3.9,0.5"),
    ("WIMWV,10,R,8,N,A", "WIMWV,20,R,9,N,A"),
    ("ERRPM,E,1,2400,,A", "ERRPM,E,1,900,,A"),
    ("IIXDR,C,19,C,AIR,P,1.01,B,BARO", "IIXDR,C,20,C,AIR,P,1.02,B,BARO"),
    ("GPGSV,1,1,01,07,40,083,46", "GPGSV,2,1,05,09,41,083,44"),
    (gsa("07"), gsa("32")),
    ("AIVDM,1,1,,A,177KQJ5000G,0", "AIVDM,1,1,,B,3G7KQJ0123G,0"),
  )
  expect subject(older) is not none and subject(older) == subject(newer)
}

test "readings of different things are kept apart" {
  (one, another) = each(
    ("SDDPT,4.2,0.5", "IIDPT,4.2,0.5"),
    ("GPRMC,1", "GPGGA,1"),
    ("WIMWV,10,R,8,N,A", "WIMWV,10,T,8,N,A"),
    ("ERRPM,E,1,2400,,A", "ERRPM,E,2,2400,,A"),
    ("ERRPM,E,1,2400,,A", "ERRPM,S,1,2400,,A"),
    ("RATTM,01,1.2", "RATTM,02,1.2"),
    ("IIXDR,C,19,C,AIR,V,50,P,FUEL", "IIXDR,C,19,C,AIR,V,50,P,WATER"),
    ("GPGSV,1,1,01,07,40,083,46,1", "GPGSV,1,1,01,07,40,083,46,6"),
    (gsa("07"), gsa("65")),
    (gsa("07", ",1"), gsa("07", ",3")),
    ("AIVDM,1,1,,A,177KQJ5000G,0", "AIVDM,1,1,,A,177KQJE000G,0"),
  )
  expect subject(one) != subject(another)
}

test "calls, alarms, routes and unknown types aren't readings" {
  expect subject(each("CDDSC,12", "CDDSE,1", "IIALR,,1", "GPWPL,1", "GPRTE,1", "PGRMC,1")) is none
}

test "an AIS message is a reading only if it's an ordinary vessel's position" {
  man_overboard = "1>Nv;0N000G"  // Its MMSI is 972000001.
  safety_text = ">77KQJ5000G"
  expect subject("AIVDM,1,1,,A,{each(man_overboard, safety_text, "177", "177KQX5000G")},0") is none
}
