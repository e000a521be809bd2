import ./samples { nmea, parsed, text_of }

fn ask(fields: Str) -> Choice { choice_in(parsed(nmea("PMUXS{fields}"))) }

test "a request has a rate, and any number of types" {
  wants = Map.of_pairs<Text, Priority>([("RMC", 1), ("other", 9)])
  expect ask(",480,RMC:1,other:9") == Choice { rate: 480, wants }
  expect ask(",100000") == Choice { rate: 100_000, wants: Map() }
}

test "a bad request is refused with its reason" {
  expect ask(
    each("", ",", ",0", ",100001", ",-1", ",99999999999999999999", ",RMC:1")
  ) fails :bad_rate
  expect ask(",480,RMC{each("", ":", ":0", ":10", ":1:2", ":1,")}") fails :bad_priority
  expect ask(",480,{each("", "rmc", "GPRMC")}:1") fails :bad_type
  expect ask(",480,RMC:1,RMC:2") fails :repeated_type
}

test "every reply is a good sentence" {
  refusal = each(Refusal.all)
  expect text_of(reply(refusal)) == nmea("PMUXR,ERROR,{refusal.reason}")
  expect text_of(reply(none)) == nmea("PMUXR,OK")
}
