fn at(ms: Int) -> Moment { Moment.epoch() + 1ms * ms }

test "four large probes can go at once, and then one in every 3.2 seconds" {
  var budget = ProbeBudget.new(), times = List<Int>()
  for ms in 0..8000 {
    if not budget.can_afford(large_probe, at(ms)) { continue }
    budget.charge(large_probe, at(ms))
    times.push(ms)
  }

  expect times == [0, 1, 2, 3, 1000, 4200, 7400]
}

test "large probes always leave enough for four small ones a second" {
  var budget = ProbeBudget.new()
  for ms in 0..60_000 by 250 {
    expect budget.can_afford(small_probe, at(ms))
    budget.charge(small_probe, at(ms))
    while budget.can_afford(large_probe, at(ms)) { budget.charge(large_probe, at(ms)) }
  }
}
