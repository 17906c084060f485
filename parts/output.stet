// Measures what the encoder puts out: its rate, and its bursts of essential packets. A key frame
// isn't marked, and just shows up as the largest burst.

import ./meter { PacketSize }

pub const period_length = 500ms

// How many periods there are from one key frame to the next. Less than four seconds is too little
// to judge a stream by. The most is ten seconds, and a period for a key frame that just misses one.
const shortest_gap = 8
const longest_gap = 21
type KeyGap = Int where shortest_gap <= it <= longest_gap

// These always have two key frames among them.
pub const periods_kept = 2 * longest_gap

// A burst fades by a factor of e in this time, so a frame needn't be submitted all at once, and
// has little to do with the next one.
const fade_time = 40ms

// One period's output. Sizes are floats, as they only feed an estimate.
type Reading {
  end: Moment,
  seconds: F64,
  bytes: F64,
  largest_burst: F64,
  // These take in the period before, where the burst may have begun.
  wide_seconds: F64,
  wide_bytes: F64,
}

// The rate without the largest burst, which the encoder's rate was at least.
fn Reading.least_rate(self) -> F64 { max(@bytes - @largest_burst, 0.0) / @seconds }

// A key frame stands out by this whatever the rate was at the time.
fn Reading.burst_share(self) -> F64 { @largest_burst / @wide_bytes }

// Returns the encoder's rate at the time, if the largest burst is a key frame that comes this
// often.
fn Reading.rate_with_keys(self, gap: Duration) -> F64 {
  max(@wide_bytes - @largest_burst, 0.0) / @wide_seconds + @largest_burst / gap.float_seconds()
}

pub type Output {
  burst: F64 = 0.0,
  burst_at: Moment,
  // This is for the period that's under way.
  pub readonly largest_burst: F64 = 0.0,
  // The newest is first.
  readings: List<Reading> = [],
  key_gap: KeyGap = shortest_gap,
}

pub fn Output.new(now: Moment) -> Output { Output { burst_at: now } }

// Returns the size of the burst so far, up to and including this packet.
pub fn Output.note_essential(edit self, size: PacketSize, now: Moment) -> F64 {
  kept = ((@burst_at - now).float_seconds() / fade_time.float_seconds()).exp()
  (@burst, @burst_at) = (@burst * kept + F64(size), now)
  @largest_burst = max(@largest_burst, @burst)
  @burst
}

pub fn Output.end_period(edit self, bytes: F64, elapsed: Duration, now: Moment) {
  seconds = elapsed.float_seconds()
  reading = Reading {
    end: now,
    seconds,
    bytes,
    largest_burst: replace(edit @largest_burst, 0.0),
    wide_seconds: seconds + (@readings.first()?.seconds else 0.0),
    wide_bytes: bytes + (@readings.first()?.bytes else 0.0),
  }

  @readings.insert(0, reading)
  @readings.truncate(periods_kept)
  @key_gap = measure_key_gap(@readings)
}

// Returns the longest gap that has had a key frame at both ends. Until the next one comes, a long
// gap can't be told from key frames that have got smaller.
fn measure_key_gap(readings: [Reading]) -> KeyGap {
  busy = readings.filter(reading => reading.bytes > 0.0)
  shares = busy.map(reading => reading.burst_share()).sorted()
  largest = shares.last() else return shortest_gap

  // Key frames vary, so this is well below the largest, but it has to be above the other frames.
  key_share = max(largest * 0.4, shares[shares.size / 4] * 1.3)
  var longest = 0, later: Size? = none
  for age, reading in busy {
    if reading.burst_share() < key_share { continue }
    longest = max(longest, age - (later else age))
    later = age
  }

  longest.clamp(shortest_gap, longest_gap)
}

// Returns how long it may be from one key frame to the next, which is four seconds or more.
pub fn Output.time_between_keys(self) -> Duration { period_length * @key_gap }

// The encoder is judged by this many periods, which cover two gaps between key frames.
pub fn Output.recent_periods(self) -> Size { 2 * @key_gap }

fn Output.recent(self) -> [Reading] { @readings.first_items(@recent_periods()) }

// Returns the rate of a steady encoder, or lags a key frame's gap behind one that's changing. The
// middle periods weigh the most, since a plain average would jump as a key frame came or went.
pub fn Output.average_rate(self) -> F64 {
  half = F64(@key_gap)
  var average = 0.0
  for age, reading in @recent() {
    weight = (half - (F64(age) + 0.5 - half).abs()) / (half * half)
    average += weight * reading.bytes / reading.seconds
  }

  average
}

// Returns a rate that a steady encoder has at least. It's known sooner than the average is, and
// comes close to it after a gap between key frames.
pub fn Output.least_rate(self) -> F64 {
  readings = @readings.first_items(@key_gap + 1)
  burst = readings.map(reading => reading.largest_burst).max() else return 0.0
  max(readings.sum(reading => reading.bytes) - burst, 0.0)
    / readings.sum(reading => reading.seconds)
}

pub fn Output.largest_recent_burst(self) -> F64 {
  @recent().map(reading => reading.largest_burst).max() else 0.0
}

// The same, but only in the periods that ended after a time.
pub fn Output.largest_burst_after(self, start: Moment) -> F64 {
  @recent().filter(reading => reading.end > start).map(reading => reading.largest_burst).max()
    else 0.0
}

// Returns the rate at which the largest bursts would be this size, taking them to grow in step with
// the rate. It errs on the low side for a few seconds after the rate has changed.
pub fn Output.rate_for_bursts_of(self, bytes: F64) -> F64 {
  average = @average_rate()
  var rate = F64.infinity()
  for reading in @recent() {
    if reading.largest_burst == 0.0 { continue }

    // In a long gap the average can rise so far that the last key frame would seem small for it.
    rate_then = if @key_gap > shortest_gap {
      reading.rate_with_keys(@time_between_keys())
    } else {
      max(average, reading.least_rate())
    }

    rate = min(rate, rate_then * bytes / reading.largest_burst)
  }

  rate
}
