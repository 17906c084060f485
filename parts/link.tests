fn at(ms: Int) -> Moment { Moment.epoch() + 1ms * ms }

fn packet(number: Size) -> Packet {
  Packet { number, size: 960, importance: :essential, deadline: at(60_000) }
}

fn new_link() -> Link { Link.new(Meter.new(1_000_000, 1000, 40), 100_000) }

// At time 0, this takes 10 ms for each packet, and has a round trip of 100 ms.
fn probed() -> Link {
  var link = new_link()
  _ = link.acknowledge(link.transmit(none, at(-100)), at(0))
  link
}

// Gives the link some packets at time 0. Each has the same number as its transmission.
fn carrying(count: Size) -> Link {
  var link = probed()
  for number in 1..=count { expect link.transmit(packet(number), at(0)) == number }
  link
}

test "probes and packets are both charged to the plan" {
  expect carrying(3).meter.allowance == 1_000_000 - 56 - 3000
}

test "the backlog drains as time passes" {
  link = carrying(5)
  expect link.backlog(at(0)) == 50ms and link.backlog(at(30)) == 20ms
  expect link.backlog(at(50)) == 0s
}

test "the backlog comes back if the acknowledgments don't" {
  var link = carrying(15)
  expect link.backlog(at(160)) == 50ms
  _ = link.acknowledge(15, at(160))
  expect link.backlog(at(160)) == 0s
}

test "an acknowledgment counts once, and an unknown one not at all" {
  var link = carrying(2)
  expect link.acknowledge(2, at(120)) == packet(2)
  for sequence in [2, 3, -1, Int.max_value()] { expect link.acknowledge(sequence, at(121)) is none }
  expect link.bytes_delivered == 56 + 1000
  expect link.acknowledge(1, at(122)) == packet(1)
}
