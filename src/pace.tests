import ./samples { at }

expect time_to_carry(480, 480) == 1s
expect time_to_carry(1, 3) == 333_334us

test "a quiet line saves up no more than its allowance for late timers" {
  var pace = Pace.new()
  pace.spend(48, 480, at(0s))
  pace.spend(48, 480, at(1h))
  expect pace.free_at == at(1h + 80ms)
}

test "late timers don't slow the line" {
  var pace = Pace.new()
  pace.spend(48, 480, at(0s))
  for _ in 1..100 { pace.spend(48, 480, pace.free_at + 15ms) }
  expect pace.free_at == at(10s - 20ms)
}
