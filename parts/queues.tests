import ./packet { Importance }

fn at(ms: Int) -> Moment { Moment.epoch() + 1ms * ms }

fn held(number: Size, importance: Importance, deadline: Int) -> Held {
  Held {
    packet: Packet { number, size: 100, importance, submitted_at: at(0), deadline: at(deadline) },
  }
}

test "a queue is in order of deadline, and then of number" {
  var queues = Queues.new()
  for (number, deadline) in [(3, 20), (1, 30), (2, 20), (0, 40), (4, 10)] {
    queues.put(held(number, :essential, deadline))
  }

  expect queues.by_stage[Int(Stage.essential)].map(each => each.packet.number) == [4, 2, 3, 1, 0]
}

test "a packet that's lost waits again, unless another link has it by then" {
  var video = held(0, :essential, 10)
  video.note_sent(1)
  video.note_lost(0)
  expect video.stage() == :sent
  video.note_lost(1)
  expect video.stage() == :essential and video.was_sent()
}

test "a packet is found once, whatever its stage" (packets: List<(Importance, u8, Bool)>) {
  var queues = Queues.new(), all = List<Held>()
  for number, (importance, deadline, is_sent) in packets {
    var one = held(number, importance, deadline)
    if is_sent { one.note_sent(0) }
    queues.put(one)
    all.push(one)
  }

  for one in all {
    expect queues.remove(one.packet) == one and queues.remove(one.packet) is none
  }
}

test "exactly the packets that are past their deadline expire" (
  packets: List<(Importance, u8)>,
  now: u8,
) {
  var queues = Queues.new(), expired = 0
  for number, (importance, deadline) in packets { queues.put(held(number, importance, deadline)) }
  while queues.remove_expired(at(now)) is some(one) {
    expect one.packet.deadline < at(now)
    expired += 1
  }

  expect expired == packets.count(packet => packet.1 < now)
}

test "a packet counts as sent until each of its copies has been reported" {
  var queues = Queues.new(), sound = held(0, :critical, 10)
  for link in 0..2 { sound.note_sent(link) }
  queues.put(sound)
  reports = each(1, 2)
  for _ in 0..reports { queues.note_unsent(sound.packet) }
  expect queues.remove(sound.packet)?.was_sent() == (reports == 1)
}
