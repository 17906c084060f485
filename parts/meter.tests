test "a packet costs its size and the overhead, down to the plan's last byte" {
  var meter = Meter.new(1100, 0, 50)
  meter.charge(500)
  expect meter.allowance == 550
  expect meter.can_afford(500) and not meter.can_afford(501)
  meter.charge(500)
  expect meter.allowance == 0 and not meter.can_afford(1)
}

test "only what's above the reserve can be spared" {
  var meter = Meter.new(1000, 400, 50)
  expect meter.can_spare(550) and not meter.can_spare(551) and not meter.is_nearly_used_up()
  meter.charge(550)
  expect meter.is_nearly_used_up() and meter.can_afford(350)
}

test "a reserve may be larger than the allowance" {
  meter = Meter.new(100, Int.max_value(), 0)
  expect meter.is_nearly_used_up() and not meter.can_spare(1) and meter.can_afford(100)
}

test "a new allowance holds back no less than nothing, and no more than the spare data" {
  now = Moment.epoch()
  var meter = Meter.new(1_003_000, 1000, 0)
  meter.set_end(now + 1s, now)
  meter.set_allowance(900_000, now)
  expect meter.held_back(now) == 0

  meter.set_allowance(0, now)
  meter.set_allowance(5000, now)
  meter.charge(3000)
  expect meter.held_back(now) == 4000
  meter.set_allowance(2500, now)
  expect meter.held_back(now) == 1500
}
