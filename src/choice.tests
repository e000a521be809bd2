test "a named type has its own priority, and the rest have that of `other`" {
  wants = Map.of_pairs<Text, Priority>([("RMC", 1), ("GSV", 9), ("other", 5)])
  expect priority_of(wants, "RMC") == 1
  expect priority_of(wants, "GSV") == 9
  expect priority_of(wants, "DPT") == 5
  expect priority_of(wants, [255]) == 5
}

test "without `other`, only the named types are wanted" {
  wants = Map.of_pairs<Text, Priority>([("RMC", 1)])
  expect priority_of(wants, each("DPT", "", "other", "PGRMC")) is none
}

expect is_type_name(each("RMC", "R00", "PGRME", "PUBX", "other"))
expect not is_type_name(each("", "rmc", "GPRMC", "RM", "*"))
