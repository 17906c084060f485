// 100 kB/s, with a round trip of 100 ms.
fn probed() -> Estimate {
  var estimate = Estimate.new(100_000)
  estimate.note_probe(100ms)
  estimate
}

// A packet of 1,000 bytes in a steady flow.
fn flowing(speed: Int, round_trip: Duration) -> Sample {
  carried = speed * round_trip.ms() / 1000
  Sample { round_trip, bytes: 1000, bytes_ahead: carried - 1000, bytes_delivered: carried }
}

fn Estimate.repeat(edit self, sample: Sample) {
  for _ in 0..100 { @note_delivery(sample) }
}

test "a packet arrives after the backlog, its own bytes and half a round trip" {
  expect probed().time_to_arrive(30ms, 1000) == 30ms + 10ms + 50ms
  expect probed().patience(30ms, 1000) == 30ms + 10ms + 100ms + 100ms
}

test "the speed rises to what the link delivers" {
  var estimate = probed()
  estimate.repeat(flowing(300_000, 100ms))
  expect 299_000 <= estimate.speed <= 300_000
}

test "a link with little to carry isn't taken for a slow one" {
  var estimate = probed()
  estimate.repeat(flowing(20_000, 100ms))
  estimate.note_delivery(flowing(4_000, 500ms))
  expect estimate.speed == 100_000
}

test "the speed falls to what the link delivers once packets queue up" {
  var estimate = probed()
  estimate.repeat(flowing(40_000, 300ms))
  expect 39_000 <= estimate.speed <= 41_000
  expect estimate.base_trip == 100ms and estimate.time_to_arrive(0s, 1000) >= 249ms
}

test "the speed falls on a link that drops its excess without queueing it" {
  var estimate = probed()
  for _ in 0..100 {
    estimate.note_loss()
    estimate.note_delivery(flowing(60_000, 100ms))
  }

  expect 59_000 <= estimate.speed <= 61_000 and 0.45 < estimate.loss < 0.55
}

test "a packet that had the link to itself shows a longer path" {
  var estimate = probed()
  estimate.note_delivery(flowing(4_000, 250ms))
  expect estimate.base_trip == 250ms
}

test "a slow link is restored to its usual speed, and no further" {
  var estimate = probed()
  estimate.repeat(flowing(10_000, 2s))
  expect estimate.speed < 11_000
  for _ in 0..5 { estimate.restore_speed() }
  expect estimate.speed == 100_000 and estimate.shown_speed < 11_000.0
}

// A packet that's sent alone over a link of this speed.
fn alone(speed: Int) -> Sample {
  Sample {
    round_trip: 100ms + 1s * 1000 / speed,
    bytes: 1000,
    bytes_ahead: 0,
    bytes_delivered: 1000,
  }
}

test "a link that's in light use gets its speed back, but only if it's really faster again" {
  var estimate = probed()
  estimate.repeat(flowing(25_000, 400ms))
  estimate.repeat(alone(25_000))
  expect 25_000 <= estimate.speed <= 25_100
  estimate.repeat(alone(100_000))

  // Beyond this, one packet is too quick to measure.
  expect 50_000 <= estimate.speed <= 57_000 and estimate.shown_speed < 25_100.0
  estimate.repeat(Sample { ..alone(400_000), bytes_ahead: 2000, backlog: 20ms })
  expect estimate.speed == 120_000
}

test "early packets don't restore the speed of a link that's dropping others" {
  var estimate = probed()
  estimate.repeat(flowing(25_000, 400ms))
  for _ in 0..100 {
    estimate.note_loss()
    estimate.note_delivery(alone(100_000))
  }

  expect estimate.speed <= 25_100
}

test "the way back isn't lengthened by a packet's own bytes, but is by a longer path" {
  var estimate = probed()
  estimate.note_delivery(Sample {
    round_trip: 130ms,
    bytes: 1000,
    bytes_ahead: 0,
    bytes_delivered: 1000,
  })

  expect estimate.time_to_return() == 50ms
  estimate.note_delivery(flowing(4_000, 250ms))
  expect estimate.time_to_return() == 100ms
}

test "an acknowledgment that takes no time says nothing about speed" {
  var estimate = probed()
  estimate.note_delivery(Sample { round_trip: 0s, bytes: 9, bytes_ahead: 0, bytes_delivered: 9 })
  expect estimate.speed == 100_000
}

test "jitter that probes don't bear out is forgotten, so that it can't keep a link idle for good" {
  var estimate = probed()
  for _ in 0..8 { estimate.note_delivery(flowing(40_000, 300ms)) }
  for _ in 0..30 { estimate.note_probe(100ms) }
  expect estimate.time_to_arrive(0s, 0) == 50ms
}

test "whatever a link has been through, a minute of steady probes gives it a fresh start" (
  history: List<(u16, u16, Bool)>,
  round_trip_ms: u16,
) {
  var estimate = probed(), fresh = Estimate.new(100_000)
  for (speed, ms, is_lost) in history {
    if is_lost {
      estimate.note_loss()
    } else {
      estimate.note_delivery(flowing(Int(speed), 1ms * ms))
    }
  }

  for _ in 0..60 {
    estimate.note_probe(1ms * round_trip_ms)
    estimate.restore_speed()
  }

  fresh.note_probe(1ms * round_trip_ms)
  expect estimate.time_to_arrive(0s, 1000) <= fresh.time_to_arrive(0s, 1000) * 101 / 100
}

test "a slow link's own time isn't taken for a longer path, or for a sign that it has recovered" {
  // At 4,000 bytes a second, a probe takes 24 ms.
  var estimate = probed()
  estimate.repeat(flowing(4000, 2s))
  estimate.note_probe(124ms, 96)
  bytes = each(160, 1280)
  estimate.repeat(Sample {
    ..alone(4000),
    round_trip: 100ms + 250us * bytes,
    bytes,
    bytes_delivered: bytes,
  })

  expect estimate.speed < 4200 and estimate.time_to_return() == 62ms
}

test "timings bring the speed down at once, and give back no more than the link had" {
  var estimate = probed()
  estimate.repeat(flowing(300_000, 100ms))
  before = estimate.speed
  estimate.note_verdict(:slower(8000.0))
  expect estimate.speed == 8000 and estimate.shown_speed == 8000.0 and estimate.is_slow()
  estimate.note_verdict(:faster(40_000.0))
  expect estimate.speed == 40_000 and estimate.shown_speed == 40_000.0
  estimate.note_verdict(each(Verdict.too_fast_to_time, :faster(900_000.0)))
  expect estimate.speed == before and not estimate.is_slow()
}

test "a slow link has a margin on its backlog, but none on a packet that has it to itself" {
  var estimate = probed()
  estimate.note_verdict(:slower(10_000.0))
  expect estimate.time_to_arrive(0s, 1000) == 100ms + 50ms
  expect estimate.time_to_arrive(80ms, 1000) == 100ms + 100ms + 50ms
}

test "a wait that jitter accounts for isn't taken for a queue, but a longer one is" {
  var estimate = probed()
  estimate.repeat(flowing(110_000, 100ms))
  before = estimate.speed
  estimate.repeat(Sample { ..flowing(40_000, 300ms), scatter: 150ms })
  expect estimate.speed == before
  estimate.repeat(Sample { ..flowing(40_000, 600ms), scatter: 150ms })
  expect 39_000 <= estimate.speed <= 41_000
}

test "jitter doesn't keep a guess from coming down" {
  var estimate = probed()
  estimate.repeat(Sample { ..flowing(40_000, 300ms), scatter: 150ms })
  expect 39_000 <= estimate.speed <= 41_000
}

test "deliveries that jitter may have bunched up count for less" {
  var estimate = probed()
  estimate.repeat(Sample { ..flowing(300_000, 100ms), scatter: 80ms })
  expect 249_000 <= estimate.speed <= 250_000
}

test "small packets bring back up a slow link that has jitter" {
  var estimate = probed()
  estimate.note_verdict(:slower(3000.0))
  estimate.repeat(Sample { ..flowing(10_000, 160ms), bytes: 160, scatter: 40ms })
  expect 8000 <= estimate.speed <= 10_000
}

test "however high a guess is, it comes down once packets queue up" {
  var estimate = Estimate.new(each(1_000_000, 12_500_000_000))
  estimate.note_probe(100ms)
  for _ in 0..3 { estimate.repeat(flowing(150_000, 300ms)) }
  expect 149_000 <= estimate.speed <= 151_000
}
