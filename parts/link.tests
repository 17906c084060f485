import random

fn at(ms: Int) -> Moment { Moment.epoch() + 1ms * ms }

fn packet(number: Size) -> Packet {
  Packet { number, size: 960, importance: :essential, submitted_at: at(0), deadline: at(60_000) }
}

fn new_link() -> Link { Link.new(Meter.new(1_000_000, 1000, 40), 100_000) }

// At time 0, this takes 10 ms for each packet, and has a round trip of 100 ms.
fn probed() -> Link {
  var link = new_link()
  _ = link.acknowledge(link.transmit(none, at(-100)), at(0))
  link
}

// Gives the link some packets at time 0. Each has the same number as its transmission.
fn carrying(count: Size) -> Link {
  var link = probed()
  for number in 1..=count { expect link.transmit(packet(number), at(0)) == number }
  link
}

test "probes and packets are both charged to the plan" {
  expect carrying(3).meter.allowance == 1_000_000 - 56 - 3000
}

test "the backlog drains as time passes" {
  link = carrying(5)
  expect link.backlog(at(0)) == 50ms and link.backlog(at(30)) == 20ms
  expect link.backlog(at(50)) == 0s
}

test "the backlog comes back if the acknowledgments don't" {
  var link = carrying(15)
  expect link.backlog(at(160)) == 50ms
  _ = link.acknowledge(15, at(160))
  expect link.backlog(at(160)) == 0s
}

test "an acknowledgment counts once, and an unknown one not at all" {
  var link = carrying(2)
  expect link.acknowledge(2, at(120)) == packet(2)
  for sequence in [2, 3, -1, Int.max_value()] { expect link.acknowledge(sequence, at(121)) is none }
  expect link.bytes_delivered == 56 + 1000
  expect link.acknowledge(1, at(122)) == packet(1)
}

test "a link is untested until it answers a probe" {
  expect new_link().health == :untested and new_link().wants_probe(at(0))
  expect probed().health == :working
}

test "an overtaken packet is lost without stalling the link" {
  var link = carrying(2)
  _ = link.acknowledge(2, at(120))
  expect link.give_up_overdue(at(200)) == []
  expect link.give_up_overdue(at(300)) == [packet(1)]
  expect link.health == :working and link.estimate.loss > 0.0
}

test "a silent link stalls, and gives up even the packets that aren't due yet" {
  var link = carrying(1)
  _ = link.transmit(packet(2), at(290))
  expect link.give_up_overdue(at(300)) == [packet(1), packet(2)]
  expect link.health == :stalled and link.backlog(at(300)) == 0s
}

test "a late packet still counts as delivered, but only a probe ends a stall" {
  var link = carrying(2)
  _ = link.give_up_overdue(at(300))
  expect link.acknowledge(1, at(2000)) == packet(1)
  expect link.health == :stalled and link.estimate.round_trip == 100ms
  _ = link.acknowledge(link.transmit(none, at(2000)), at(2080))
  expect link.health == :working and link.estimate.round_trip == 80ms
}

test "a link whose round trip is longer than was guessed still gets to work" {
  var link = new_link()
  probe = link.transmit(none, at(0))
  _ = link.give_up_overdue(at(900))
  expect link.health == :stalled
  _ = link.acknowledge(probe, at(1000))
  expect link.health == :working and link.estimate.round_trip == 1s
}

test "a lost packet is forgotten after ten seconds" {
  var link = carrying(2)
  for ms in [300, 10_000] { _ = link.give_up_overdue(at(ms)) }
  expect link.acknowledge(1, at(10_000)) == packet(1)
  _ = link.give_up_overdue(at(10_001))
  expect link.acknowledge(2, at(10_001)) is none
}

test "a quiet link is probed each second, and less often once its plan is nearly used up" {
  var link = probed()
  expect not link.wants_probe(at(899)) and link.wants_probe(at(900))
  link.set_allowance(56, at(0))
  expect not link.wants_probe(at(4899)) and link.wants_probe(at(4900))
  link.set_allowance(55, at(0))
  expect not link.wants_probe(at(60_000))
}

test "a stalled link is probed four times a second, for five seconds" {
  var link = carrying(1)
  var probes = List<Int>()
  for ms in 300..=8000 by 50 {
    _ = link.give_up_overdue(at(ms))
    if link.wants_probe(at(ms)) {
      _ = link.transmit(none, at(ms))
      probes.push(ms)
    }
  }

  expect probes[..3] == [300, 550, 800] and probes.last_items(3) == [5050, 6050, 7050]
}

test "a small probe only raises the speed of a link that's alone, and was quiet and not stalled" {
  var link = carrying(20)
  _ = link.give_up_overdue(at(300))
  for sequence in 1..=20 { _ = link.acknowledge(sequence, at(100 + 100 * sequence)) }
  slow = link.estimate.speed
  expect slow < 50_000
  probes = [link.transmit(none, at(2750)), link.transmit(none, at(3000))]
  is_alone = each(false, true)
  for probe in probes { _ = link.acknowledge(probe, at(3100), is_alone) }
  expect link.estimate.speed == slow
  _ = link.acknowledge(link.transmit(none, at(4000)), at(4100), is_alone)
  expect link.estimate.speed == if is_alone { slow * 2 } else { slow }
}

test "a link that falls behind while it's still answering is overrun, and a silent one isn't" {
  var silent = carrying(5), slow = carrying(5)
  _ = slow.acknowledge(1, at(210))
  _ = silent.give_up_overdue(at(250))
  _ = slow.give_up_overdue(at(250))
  expect silent.health == :stalled and not silent.is_overrun
  expect slow.health == :stalled and slow.is_overrun
  _ = slow.acknowledge(slow.transmit(none, at(300)), at(400))
  expect slow.health == :working and not slow.is_overrun
}

test "a probe that waited behind packets doesn't lengthen the round trip, but a longer path does" {
  (last_packet_at, round_trip) = each((1190, 100ms), (900, 900ms))
  var link = carrying(2)
  _ = link.give_up_overdue(at(300))
  probe = link.transmit(none, at(300))
  for sequence in [1, 2] { _ = link.acknowledge(sequence, at(last_packet_at)) }
  _ = link.acknowledge(probe, at(1200))
  expect link.health == :working and link.estimate.round_trip == round_trip
}

test "three packets show that a link has been throttled, unless it's the only one" {
  is_alone = each(false, true)
  var link = carrying(3)
  for sequence in 1..=3 {
    _ = link.acknowledge(sequence, at(100 + 100 * sequence), is_alone)
  }

  expect if is_alone {
    link.estimate.speed == 100_000
  } else {
    10_000 <= link.estimate.speed < 10_500
  }
}

test "packets that are sent apart, over a path that has got longer, don't make a link slow" {
  var link = probed()
  for number in 1..=20 {
    sequence = link.transmit(packet(number), at(300 * number))
    _ = link.acknowledge(sequence, at(300 * number + 200))
  }

  expect link.estimate.speed == 100_000
}

// This has been found to carry about 10 kB/s, by packets that were all acknowledged by 400 ms.
fn throttled() -> Link {
  var link = carrying(3)
  for sequence in 1..=3 { _ = link.acknowledge(sequence, at(100 + 100 * sequence)) }
  link
}

// Sends all the probes that the link wants between two times, and answers them as a link of this
// speed would. Returns when the large ones were sent.
fn Link.probe_between(edit self, from: Int, to: Int, speed: Int) -> List<Int> {
  var large = List<Int>()
  for ms in from..to by 1000 {
    var answers = List<(Size, Moment)>(), answered_at = at(ms + 100)
    while @probe_to_send(at(ms)) is some(size) {
      answered_at += 1s * (size + 40) / speed
      answers.push((@transmit(none, at(ms), size), answered_at))
      if size == 1200 { large.push(ms) }
    }

    for (sequence, time) in answers { _ = @acknowledge(sequence, time) }
  }

  large
}

test "a throttled link gets a large probe every five seconds, and is restored once it recovers" {
  var link = throttled()
  slow = link.estimate.speed
  expect link.probe_between(1000, 16_000, 10_000) == [1000, 6000, 11_000]
  expect link.estimate.speed == slow
  expect link.probe_between(16_000, 60_000, 250_000) == [16_000, 17_000, 18_000]
  expect link.estimate.speed == 120_000
}

test "large probes correct a guess that's too low, and leave one that's right" {
  (guess, speed, found) = each((1000, 250_000, 120_000), (10_000, 10_000, 10_000))
  var link = Link.new(Meter.new(1_000_000, 1000, 40), guess)
  _ = link.acknowledge(link.transmit(none, at(-100)), at(0))
  expect not link.probe_between(1000, 10_000, speed).is_empty()
  expect link.estimate.speed == found
}

test "a link gets no large probes if it isn't slow, or if they would use its reserve" {
  var link = probed(), nearly_used_up = throttled()
  nearly_used_up.set_allowance(each(1000, 1000 + 1239), at(0))
  expect link.probe_between(1000, 60_000, 100_000) == []
  expect nearly_used_up.probe_between(5000, 60_000, 10_000) == []
}

test "a slow link that's kept busy with small packets still gets a large probe" {
  var link = throttled()
  _ = link.transmit(Packet { ..packet(4), size: 40 }, at(6000))
  expect link.probe_to_send(at(6000)) == 1200 and link.probe_to_send(at(6005)) is none
}

test "a drop only raises the speed of an idle link that can't pay for a large probe, once a second" {
  var roomy = throttled(), idle = throttled()
  slow = roomy.estimate.speed
  idle.set_allowance(1000, at(0))
  var busy = copy idle
  _ = busy.transmit(packet(4), at(1000))
  for ms in [1000, 1999, 2000] {
    roomy.note_drop(at(ms))
    idle.note_drop(at(ms))
    busy.note_drop(at(ms))
  }

  expect roomy.estimate.speed == slow and busy.estimate.speed == slow
  expect idle.estimate.speed == slow * 4
}

// Gives the link packets of one size for a minute, as fast as `rate` and its backlog allow. It
// really carries `speed`, and holds each one up by a random time, but keeps them in order. Returns
// the lowest and the highest that its speed was taken to be, after the first 20 seconds.
fn Link.speeds_under_jitter(
  edit self,
  speed: Int,
  jitter: Duration,
  size: PacketSize,
  rate: Int,
) -> (Int, Int) {
  var rng = random.new(1), answers = Deque<(Size, Moment)>(), clear_at = at(0), next_at = at(0)
  var lowest = Int.max_value(), highest = 0
  for ms in 1000..60_000 by 5 {
    now = at(ms)
    while answers.first() is some((sequence, time)) and time <= now {
      _ = @acknowledge(sequence, now)
      answers.pop_front()
    }

    _ = @give_up_overdue(now)
    if ms >= 20_000 {
      (lowest, highest) = (min(lowest, @estimate.speed), max(highest, @estimate.speed))
    }

    has_room = @health == :working and @backlog(now) < @estimate.backlog_limit()
    sequence = if @probe_to_send(now) is some(probe_size) {
      @transmit(none, now, probe_size)
    } else if has_room and now >= next_at {
      next_at = now + 1s * size / rate
      @transmit(Packet { ..packet(0), size }, now)
    } else {
      continue
    }

    clear_at = max(clear_at, now) + 1s * (@in_flight.last()?.bytes else 0) / speed
    answers.push_back((sequence, clear_at + 60ms + jitter * rng.below(1001) / 1000))
  }

  (lowest, highest)
}

test "jitter doesn't make a busy link look much faster or slower than it is" {
  speed = each(15_000, 30_000, 50_000)
  var link = Link.new(Meter.new(1_000_000_000, 0, 80), 125_000)
  (lowest, highest) =
    link.speeds_under_jitter(speed, each(0ms, 40ms, 100ms, 150ms), 1200, 1_000_000)
  expect speed * 2 / 3 <= lowest and highest <= speed * 3 / 2
}

test "jitter doesn't make a link look too slow for the small packets that it's carrying" {
  var link = throttled()
  link.set_allowance(1_000_000_000, at(0))
  (lowest, _) =
    link.speeds_under_jitter(each(15_000, 50_000), each(0ms, 40ms, 100ms, 150ms), 120, 6000)
  expect lowest >= 8000
}

test "packets that were given up in stalls only rest a link if later ones got past them" {
  were_only_late = each(false, true)
  var link = probed()
  for ms in 0..9000 by 3000 {
    sequences = List.filled_by(10, number => link.transmit(packet(number), at(ms)))
    _ = link.give_up_overdue(at(ms + 1000))
    probe = link.transmit(none, at(ms + 1000))
    if were_only_late {
      for sequence in sequences { _ = link.acknowledge(sequence, at(ms + 1100)) }
    }

    _ = link.acknowledge(probe, at(ms + 1100))
    _ = link.give_up_overdue(at(ms + 2900))
  }

  expect link.health == :working and link.drops.is_resting(at(9000)) == not were_only_late
}

test "packets that never left aren't losses, but rest a link that keeps refusing them" {
  var link = probed()
  for ms in 0..20_000 by 200 {
    sequences = List.filled_by(2, number => link.transmit(packet(number), at(ms)))
    _ = link.acknowledge(sequences[1], at(ms + 110))
    expect link.report_unsent(sequences[0], at(ms + 110))?.lost == [packet(0)]
    expect link.give_up_overdue(at(ms + 200)) == []
  }

  expect link.estimate.loss == 0.0 and link.drops.is_resting(at(20_000))
}

test "a packet that has been counted as a drop isn't counted again when it's reported" {
  var link = carrying(2)
  _ = link.acknowledge(2, at(120))
  _ = link.give_up_overdue(at(300))
  drops = link.drops
  expect link.report_unsent(1, at(300))?.packet == packet(1) and link.drops == drops
}

test "one outage doesn't rest a link, however many packets and probes it refuses" {
  var link = carrying(20)
  for sequence in 1..=20 { _ = link.report_unsent(sequence, at(0)) }
  for ms in 250..30_000 by 250 { _ = link.report_unsent(link.transmit(none, at(ms)), at(ms)) }
  expect link.drops.caught_at is none
}

test "a link that refuses a probe is no longer just overrun, and its stall doesn't start again" {
  var link = carrying(5)
  _ = link.acknowledge(1, at(210))
  _ = link.give_up_overdue(at(250))
  expect link.is_overrun
  _ = link.report_unsent(link.transmit(none, at(5100)), at(5100))
  expect link.has_cut_out(at(5100))
  expect not link.wants_probe(at(6099)) and link.wants_probe(at(6100))
}
