// Measures what the encoder puts out: its rate, and its bursts of essential packets. A key frame
// isn't marked, and just shows up as the largest burst.

import ./meter { PacketSize }

pub const longest_key_gap = 4s

// At half a second each, these cover two such gaps.
pub const periods_kept = 16

// A burst fades by a factor of e in this time, so a frame needn't be submitted all at once, and
// has little to do with the next one.
const fade_time = 40ms

// One period's output. Sizes are floats, as they only feed an estimate.
type Reading { end: Moment, seconds: F64, bytes: F64, largest_burst: F64 }

// The rate without the largest burst, which the encoder's rate was at least.
fn Reading.least_rate(self) -> F64 { max(@bytes - @largest_burst, 0.0) / @seconds }

pub type Output {
  burst: F64 = 0.0,
  burst_at: Moment,
  // This is for the period that's under way.
  pub readonly largest_burst: F64 = 0.0,
  // The newest is first.
  readings: List<Reading> = [],
}

pub fn Output.new(now: Moment) -> Output { Output { burst_at: now } }

// Returns the size of the burst so far, up to and including this packet.
pub fn Output.note_essential(edit self, size: PacketSize, now: Moment) -> F64 {
  kept = ((@burst_at - now).float_seconds() / fade_time.float_seconds()).exp()
  (@burst, @burst_at) = (@burst * kept + F64(size), now)
  @largest_burst = max(@largest_burst, @burst)
  @burst
}

pub fn Output.end_period(edit self, bytes: F64, elapsed: Duration, now: Moment) {
  largest_burst = replace(edit @largest_burst, 0.0)
  @readings.insert(0, Reading { end: now, seconds: elapsed.float_seconds(), bytes, largest_burst })
  @readings.truncate(periods_kept)
}

// Returns the rate of a steady encoder, or lags about four seconds behind one that's changing. The
// middle periods weigh the most, since a plain average would jump as a key frame came or went.
pub fn Output.average_rate(self) -> F64 {
  half = F64(periods_kept) / 2.0
  var average = 0.0
  for age, reading in @readings {
    weight = (half - (F64(age) + 0.5 - half).abs()) / (half * half)
    average += weight * reading.bytes / reading.seconds
  }

  average
}

pub fn Output.largest_recent_burst(self) -> F64 {
  @readings.map(reading => reading.largest_burst).max() else 0.0
}

// The same, but only in the periods that ended after a time.
pub fn Output.largest_burst_after(self, start: Moment) -> F64 {
  @readings.filter(reading => reading.end > start).map(reading => reading.largest_burst).max()
    else 0.0
}

// Returns the rate at which the largest bursts would be this size, taking them to grow in step with
// the rate. It errs on the low side for a few seconds after the rate has changed.
pub fn Output.rate_for_bursts_of(self, bytes: F64) -> F64 {
  average = @average_rate()
  var rate = F64.infinity()
  for reading in @readings {
    if reading.largest_burst == 0.0 { continue }
    rate = min(rate, max(average, reading.least_rate()) * bytes / reading.largest_burst)
  }

  rate
}
