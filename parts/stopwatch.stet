// Finds a link's speed from how long it takes over single packets. That only works for a slow link,
// but it needs just a few packets, and a slow link may never be given more.

import ./meter { BilledSize }

// The caller reports acknowledgments about this often, so no timing is more exact.
pub const tick = 5ms

// A full packet costs about this much.
pub const full_cost = 1280.0

// Jitter makes single timings too long or too short. So a speed is only wrong if several in a row
// say so, and between them are out by this much more than the link's scatter accounts for.
const fewest_timings = 3
const most_timings = 8
const least_error = 60ms

// A stall makes two large differences between timings, and a new speed makes one. Jitter goes on
// making them, so it's measured by the largest of the rest.
const differences_kept = 32
const differences_ignored = 3

// Above this speed, a full packet takes about a tick.
pub const fastest_timed = 120_000

// A link that takes part of each key frame never has to wait this long for a timing.
const test_interval = 4500ms
const retest_interval = 900ms

// How long a link took over one packet or probe, not counting the path or any wait in a queue.
pub data Timing { bytes: BilledSize, taken: Duration }

// Returns the speed that's nearest to the expected one, of those that this timing allows for.
fn Timing.nearest_speed(self, expected: F64) -> F64 {
  (bytes, taken, margin) = (F64(@bytes), @taken.float_seconds(), tick.float_seconds())
  predicted = bytes / expected
  if (taken - predicted).abs() <= margin + predicted / 16.0 { return expected }
  if taken < predicted { return bytes / (max(taken, 0.0) + margin) }

  // A whole tick off a small packet's time would make the link look far too fast.
  bytes / (taken - margin * min(bytes / full_cost, 1.0))
}

// Returns how far two timings disagree, over the smaller one's bytes. Each may be out by a tick.
fn Timing.difference_from(self, other: Timing) -> Duration {
  bytes = min(@bytes, other.bytes)
  max((@taken * bytes / @bytes - other.taken * bytes / other.bytes).abs() - tick * 2, 0s)
}

pub type Verdict = slower(F64) | faster(F64) | too_fast_to_time

pub type Stopwatch {
  // Both of these have the newest first. Each difference is between a timing and the one before it.
  timings: List<Timing> = [],
  differences: List<Duration> = [],
  // How far jitter puts the link's timings out. Unlike the spread of its round trips, this doesn't
  // grow with a backlog, and is zero on a steady link that has no jitter.
  pub readonly scatter: Duration = 0s,
  // When the link last had something that was large enough to show a recovery.
  tested_at: Moment? = none,
}

pub fn Stopwatch.new() -> Stopwatch { Stopwatch {} }

pub fn Stopwatch.note(edit self, timing: Timing) {
  if @timings.first() is some(last) {
    @differences.truncate(differences_kept - 1)
    @differences.insert(0, timing.difference_from(last))
    ranked = @differences.filter(difference => difference > 0s).sorted()
    @scatter = ranked.get(ranked.size - 1 - differences_ignored) else 0s
  }

  @timings.truncate(most_timings - 1)
  @timings.insert(0, timing)
}

pub fn Stopwatch.note_test(edit self, now: Moment) { @tested_at = now }

// Returns whether it's time for another timing. That's sooner if the last one didn't fit the speed.
pub fn Stopwatch.needs_test(self, speed: F64, now: Moment) -> Bool {
  then = @tested_at else return true
  is_in_doubt = @timings.first() is some(last) and last.nearest_speed(speed) != speed
  now - then > if is_in_doubt { retest_interval } else { test_interval }
}

// Returns none unless the latest timings agree that this speed is wrong. It's then corrected by as
// little as they allow.
pub fn Stopwatch.verdict(self, speed: F64) -> Verdict? {
  // Packets that bunch up behind one that was held are all early, and so agree with each other.
  // But however many there are, jitter only moves the start and the end of their run.
  slack = @scatter.float_seconds() * 2.0
  var lowest = F64.infinity(), highest = 0.0, bytes = 0.0
  for age, timing in @timings {
    nearest = timing.nearest_speed(speed)
    (lowest, highest) = (min(lowest, nearest), max(highest, nearest))
    bytes += F64(timing.bytes)
    if lowest <= speed <= highest { return none }
    if age + 1 < fewest_timings { continue }

    (shortest, longest) = (bytes / highest - slack, bytes / lowest + slack)
    if shortest - bytes / speed >= least_error.float_seconds() { return :slower(bytes / shortest) }
    if bytes / speed - longest >= least_error.float_seconds() {
      return if bytes / longest >= F64(fastest_timed) {
        :too_fast_to_time
      } else {
        :faster(bytes / longest)
      }
    }
  }

  none
}
