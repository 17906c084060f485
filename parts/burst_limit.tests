import ./estimate { Estimate }
import ./meter { Meter }
import ./packet { Packet }

fn at(ms: Int) -> Moment { Moment.epoch() + 1ms * ms }

// This takes 50 ms each way, and has room for 50,000 bytes within a deadline of 550 ms.
fn route() -> Route {
  var estimate = Estimate.new(100_000)
  estimate.note_probe(100ms)
  Route { link: 0, meter: Meter.new(99_000, 0, 0), estimate, backlog: 0s }
}

// What becomes of a key frame's last packet. The number is when it arrives, in milliseconds.
type Fate = arrives(Int) | dropped | lost | dropped_in_stall

type Run { limit: BurstLimit, output: Output, routes: List<Route>, ms: Int = 0 }

fn start() -> Run {
  Run { limit: BurstLimit.new(at(0)), output: Output.new(at(0)), routes: [route()] }
}

// Runs for the four seconds after a key frame, and returns whether the limit came down.
fn Run.key_frame(edit self, fate: Fate, size: Int = 40_000) -> Bool {
  burst = Burst { bytes: @output.note_essential(size, at(@ms)), room: room_within(@routes, 550ms) }
  packet = Packet {
    number: @ms,
    size: 1000,
    importance: :essential,
    submitted_at: at(@ms),
    deadline: at(@ms + 550),
  }

  held = Held { packet, burst }
  match fate {
    :arrives(ms) => {
      @limit.note_expiry(Held { ..held, copies_sent: 1 })
      @limit.note_late_acknowledgment(packet.number, 50ms, at(@ms + ms + 50))
    }
    :dropped => @limit.note_expiry(held)
    :lost => @limit.note_expiry(Held { ..held, copies_sent: 1 })
    :dropped_in_stall => {
      @limit.note_stall(at(@ms + 200))
      @limit.note_expiry(held)
    }
  }

  var came_down = false
  for _ in 0..8 {
    @ms += 500
    @output.end_period(10_000.0, 500ms, at(@ms))
    if @limit.review(@output, @routes, at(@ms)) { came_down = true }
  }

  came_down
}

fn Run.bytes(self) -> F64 { @limit.bytes(@output, @routes, 550ms).round() }

// Two key frames of 40,000 bytes have been dropped.
fn limited() -> Run {
  var run = start()
  expect not run.key_frame(:dropped) and run.key_frame(:dropped)
  run
}

test "the limit comes down at the second key frame to miss, however it missed" {
  var run = start()
  fate = each(Fate.dropped, :lost, :arrives(551), :arrives(900))
  expect not run.key_frame(fate) and run.bytes() == 42_500.0
  expect run.key_frame(fate) and run.bytes() == 34_000.0
}

test "a packet that's acknowledged after its deadline isn't a miss if it arrived before it" {
  var run = start()
  for _ in 0..5 { expect not run.key_frame(:arrives(540)) }
}

test "a miss doesn't count if a smaller burst wouldn't have helped" {
  var run = start(), unlinked = Run { ..start(), routes: [] }
  for _ in 0..5 {
    expect not run.key_frame(:lost, 24_000) and not run.key_frame(:arrives(900), 3000)
    expect not unlinked.key_frame(:dropped)
  }
}

test "it takes four misses if links stalled under them, and they have to be close together" {
  var run = start()
  for count in 1..=4 { expect run.key_frame(:dropped_in_stall) == (count == 4) }
  for _ in 0..3 { expect not run.key_frame(:arrives(500)) }
  expect not run.key_frame(:dropped)
}

test "a limit stays while key frames need their time, and goes when the links get better" {
  var run = limited()
  for _ in 0..100 {
    expect not run.key_frame(:arrives(480), 34_000) and run.bytes() == 34_000.0
  }

  run.routes.push(route())
  expect not run.key_frame(:arrives(480), 34_000) and run.bytes() == 85_000.0
}

test "time to spare eases a limit, but less and less often if that leads to misses" {
  var run = limited(), waits = List<Int>()
  for _ in 0..5 {
    since = run.ms
    while run.bytes() == 34_000.0 and run.ms - since < 600_000 {
      _ = run.key_frame(:arrives(200), 34_000)
    }

    waits.push((run.ms - since) / 1000)
    expect run.key_frame(:dropped)
  }

  expect waits == [8, 32, 128, 240, 240]
}

test "when a link begins to rest, the limit goes back to what it was without that link" {
  var run = limited()
  run.routes.push(route())
  expect not run.key_frame(:arrives(480), 34_000) and run.bytes() == 85_000.0

  // This lesson is the link's fault.
  for _ in 0..4 { _ = run.key_frame(:dropped, 20_000) }
  expect run.bytes() < 20_000.0
  run.routes[1].standing = :resting
  run.limit.note_rest(run.routes, at(run.ms))
  expect run.bytes() == 34_000.0
}

test "a miss from before a rest brings the encoder down at once, but sets no limit" {
  var run = start()
  run.limit.note_rest(run.routes, at(200))
  expect run.key_frame(:dropped) and run.bytes() == 42_500.0
  expect not run.key_frame(:dropped)
}
