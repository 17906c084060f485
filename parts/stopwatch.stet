// Finds a link's speed from how long it takes over single packets. That only works for a slow link,
// but it needs just a few packets, and a slow link may never be given more.

// The caller reports acknowledgments about this often, so no timing is more exact.
pub const tick = 5ms

// A full packet costs about this much.
pub const full_cost = 1280.0

// Jitter makes single timings too long or too short. So a speed is only wrong if several in a row
// say so, and between them are out by this much.
const fewest_timings = 3
const most_timings = 8
const least_error = 60ms

// Above this speed, a full packet takes about a tick.
const fastest_timed = 120_000.0

// How long a link took over one packet, not counting the path or any wait in a queue.
pub data Timing { bytes: Int, taken: Duration }

// Returns the speed that's nearest to the expected one, of those that this timing allows for.
fn Timing.nearest_speed(self, expected: F64) -> F64 {
  (bytes, taken, margin) = (F64(@bytes), @taken.float_seconds(), tick.float_seconds())
  predicted = bytes / expected
  if (taken - predicted).abs() <= margin + predicted / 16.0 { return expected }
  if taken < predicted { return bytes / (max(taken, 0.0) + margin) }

  // A whole tick off a small packet's time would make the link look far too fast.
  bytes / (taken - margin * min(bytes / full_cost, 1.0))
}

pub type Verdict = slower(F64) | faster(F64) | too_fast_to_time

// The newest timing is first.
pub type Stopwatch { timings: List<Timing> = [] }

pub fn Stopwatch.new() -> Stopwatch { Stopwatch {} }

pub fn Stopwatch.note(edit self, timing: Timing) {
  @timings.truncate(most_timings - 1)
  @timings.insert(0, timing)
}

// Returns none unless the latest timings agree that this speed is wrong. It's then corrected by as
// little as they allow.
pub fn Stopwatch.verdict(self, speed: F64) -> Verdict? {
  var lowest = F64.infinity(), highest = 0.0, bytes = 0.0
  for age, timing in @timings {
    nearest = timing.nearest_speed(speed)
    (lowest, highest) = (min(lowest, nearest), max(highest, nearest))
    bytes += F64(timing.bytes)
    if lowest <= speed <= highest { return none }
    if age + 1 < fewest_timings { continue }

    if bytes / highest - bytes / speed >= least_error.float_seconds() { return :slower(highest) }
    if bytes / speed - bytes / lowest >= least_error.float_seconds() {
      return if lowest >= fastest_timed { :too_fast_to_time } else { :faster(lowest) }
    }
  }

  none
}
