// Learns a link's speed and delay from its acknowledgments.

import ./stopwatch { Verdict, fastest_timed, full_cost }

// The estimate stays above zero so that it can be divided by, and below 100 Gbit/s.
const min_speed = 1_000
const max_speed = 12_500_000_000

// Below this speed, a full packet takes long enough to be timed.
const slow_speed = 60_000

// A cheap plan can be expected to carry this, which is 1 Mbit/s.
const modest_speed = 125_000

// Bytes per second.
pub type Speed = Int where min_speed <= it <= max_speed

// What one acknowledgment showed.
pub data Sample {
  round_trip: Duration,
  // What the packet cost.
  bytes: Int,
  // What the link was already carrying when the packet was sent.
  bytes_ahead: Int,
  // What was acknowledged while the packet was on its way, including the packet itself.
  bytes_delivered: Int,
  // How long the packet was predicted to wait for those ahead of it.
  backlog: Duration = 0s,
  // How far jitter has been putting the link's timings out.
  scatter: Duration = 0s,
  // The stream depends on this link, and its deadlines leave no time to fill it.
  is_cramped: Bool = false,
}

pub type Estimate {
  pub readonly speed: Speed,
  // The same, but it only rises to what the link has delivered or been timed at.
  pub readonly shown_speed: F64,
  // The round trip with no backlog. These three are guesses until a probe is answered.
  pub readonly base_trip: Duration = 400ms,
  pub readonly round_trip: Duration = 400ms,
  pub readonly jitter: Duration = 0s,
  // The share of recent packets that were lost, from 0 to 1.
  pub readonly loss: F64 = 0.0,
  usual_speed: Speed,
  // Until the link has delivered more than its speed, that may be a guess on its way down.
  has_outrun_speed: Bool = false,
  // The highest speed that timings have brought it down from, and at least the usual one.
  former_speed: Speed,
  // The last small probe's round trip, and what it cost.
  pub readonly probe_trip: Duration = 400ms,
  probe_bytes: Size = 0,
  // How many probes have been answered since a packet was, up to `probes_to_forget`.
  idle_probes: Size = 0,
  // How many packets in a row have been cleared sooner than predicted, up to `early_to_restore`.
  early_deliveries: Size = 0,
}
  claim @base_trip >= 0s and @probe_trip >= 0s and @jitter >= 0s

pub fn Estimate.new(usual_speed: Speed) -> Estimate {
  Estimate {
    speed: usual_speed,
    shown_speed: F64(usual_speed),
    usual_speed,
    former_speed: usual_speed,
  }
}

// Returns the speed that the link is brought toward. A guess may be too low for it to be given what
// would show that, so this is at least the highest speed that timings can measure.
fn Estimate.hoped_speed(self) -> Speed { max(@usual_speed, fastest_timed) }

// Returns whether no delivery has moved the speed yet.
pub fn Estimate.is_first_guess(self) -> Bool { @shown_speed == F64(@usual_speed) }

// Returns whether the link is so slow that each packet matters.
pub fn Estimate.is_slow(self) -> Bool { @speed < slow_speed }

// The same, if it's also slower than it should be.
fn Estimate.has_slowed(self) -> Bool { @is_slow() and @speed < @former_speed }

pub fn Estimate.time_to_send(self, bytes: Int) -> Duration { 1s * bytes / @speed }

// Returns how much backlog the link may be given. Packets beyond that wait in the library, where
// an essential one can still overtake them. It grows with the round trip, since this is also the
// headroom in which a higher speed can show itself. The base trip won't do for that, as jitter
// would then be taken for a backlog.
pub fn Estimate.backlog_limit(self) -> Duration {
  claim result >= 50ms

  max(50ms, @round_trip / 2)
}

// Returns how long a packet should take to reach the receiver, with a margin for jitter. The way
// back is taken to be half of the base trip, and to have no backlog.
pub fn Estimate.time_to_arrive(self, backlog: Duration, bytes: Int) -> Duration {
  // A slowed link's backlog is only known roughly, and it would be filled up to each deadline.
  wait = if @has_slowed() { backlog * 5 / 4 } else { backlog }
  modeled = wait + @time_to_send(bytes) + @base_trip
  max(modeled, @round_trip) - @base_trip / 2 + @jitter * 2
}

// The most of a packet's own time on the link that's left in the base trip.
const sending_in_base_trip = 50ms

// Returns how long an acknowledgment takes to come back. The base trip may include the time to send
// a packet, which would hide a late arrival, so a probe's is used unless the path has changed
// since.
pub fn Estimate.time_to_return(self) -> Duration {
  min(max(@probe_trip, @base_trip - sending_in_base_trip), @base_trip) / 2
}

// Returns how long to wait for a packet's acknowledgment before taking the packet as lost.
pub fn Estimate.patience(self, backlog: Duration, bytes: Int) -> Duration {
  claim if backlog >= 0s and bytes >= 0 { result >= 100ms }

  @time_to_arrive(backlog, bytes) + @base_trip / 2 + max(100ms, @jitter * 2)
}

// Returns how long a packet needs on a link that drops many, to be tried often enough.
pub fn Estimate.time_for_tries(self, backlog: Duration, bytes: Int) -> Duration {
  @patience(backlog, bytes) * 2 + @time_to_arrive(backlog, bytes)
}

// Learns from a packet that was acknowledged in time.
pub fn Estimate.note_delivery(edit self, sample: Sample) {
  proved require sample.round_trip >= 0s

  // A longer path looks just like a backlog, except to a packet that had the link to itself.
  @base_trip = min(@base_trip, sample.round_trip)
  if sample.bytes_ahead == 0 {
    sending = max(@time_to_send(sample.bytes) - sending_in_base_trip, 0s)
    @base_trip = max(@base_trip, sample.round_trip - sending)
  }

  @jitter += ((sample.round_trip - @round_trip).abs() - @jitter) / 8
  @round_trip += (sample.round_trip - @round_trip) / 8
  @loss -= @loss * loss_weight
  @idle_probes = 0
  @note_speed(sample)
  @restore_speed_if_early(sample)
}

const early_to_restore = 8

// With a short deadline, a link that's thought to be slow is never given enough at once to deliver
// more. If it's in use it gets no probes either, so only early packets show that it's faster.
fn Estimate.restore_speed_if_early(edit self, sample: Sample) {
  // A shorter time can't be measured.
  predicted = sample.backlog + @time_to_send(sample.bytes)
  if predicted < 20ms { return }

  taken = sample.round_trip - @time_to_return() * 2 + @time_to_send(@probe_bytes)
  @early_deliveries = if taken < predicted * 7 / 8 {
    min(@early_deliveries + 1, early_to_restore)
  } else {
    0
  }

  // Early packets can overstate a speed, so they're only relied on if nothing better can show it.
  limit = if sample.is_cramped { max_speed } else { @hoped_speed() }

  // A link that drops its excess is early with the rest.
  if @early_deliveries == early_to_restore and @speed < limit and @loss < 0.05 {
    (@speed, @early_deliveries) = (min(@speed + @speed / 8, limit), 0)
  }
}

const loss_weight = 1.0 / 32.0

pub fn Estimate.note_loss(edit self) { @loss += (1.0 - @loss) * loss_weight }

const probes_to_forget = 5

// Learns from a small probe. The link was quiet or stalled, so what was known of it is out of date.
pub fn Estimate.note_probe(edit self, round_trip: Duration, bytes: Size = 0) {
  proved require round_trip >= 0s

  // Jitter that's left from one key frame is a useful margin for the next. After that it has to be
  // able to fall all the way, or a far link might never be tried again.
  if @idle_probes < probes_to_forget {
    @idle_probes += 1
  } else {
    @jitter = min(@jitter, (round_trip - @probe_trip).abs())
  }

  @base_trip = round_trip
  (@probe_trip, @probe_bytes) = (round_trip, bytes)
  @round_trip = round_trip
  @jitter = min(@jitter, round_trip / 8)
  @loss /= 2.0
}

// Gives a link another chance, with nothing to show that it's any faster.
pub fn Estimate.restore_speed(edit self) { @double_speed(@usual_speed) }

// The same, for a link that can't be tested. Its usual speed may then be what keeps it idle.
pub fn Estimate.restore_untested_speed(edit self) { @double_speed(@hoped_speed()) }

fn Estimate.double_speed(edit self, limit: Speed) {
  if @speed < limit { @speed = min(@speed * 2, limit) }
}

// Returns how much of a round trip was spent waiting for the link, or being sent by it.
pub fn Estimate.time_on_link(self, round_trip: Duration) -> Duration {
  round_trip - @probe_trip + @time_to_send(@probe_bytes)
}

// Timings can only give a speed that they can measure, or that the link had. Any more has to be
// delivered.
pub fn Estimate.note_verdict(edit self, verdict: Verdict) {
  limit = max(@former_speed, fastest_timed)
  match verdict {
    :slower(speed) => {
      @former_speed = max(@former_speed, @speed)
      @speed = speed.to_int_clamped(min_speed, max_speed)
      @shown_speed = min(@shown_speed, F64(@speed))
    }
    :faster(speed) => @raise_speed(min(speed.to_int_clamped(min_speed, max_speed), limit))
    :too_fast_to_time => @raise_speed(limit)
  }
}

fn Estimate.raise_speed(edit self, speed: Speed) {
  if speed > @speed { (@speed, @shown_speed) = (speed, F64(speed)) }
}

// Learns only the speed from a packet, which a late one shows as well as any.
pub fn Estimate.note_speed(edit self, sample: Sample) {
  if sample.round_trip <= 0s { return }

  // A link is at least as fast as it has delivered. It's only known to be no faster than that if
  // it was struggling, since otherwise it may just have had little to carry.
  measured = min(F64(sample.bytes_delivered) / sample.round_trip.float_seconds(), F64(max_speed))
  speed = F64(@speed)
  if measured > speed { @has_outrun_speed = true }
  change = if measured > speed {
    max(@least_speed(sample, measured) - speed, 0.0) / 4.0
  } else if @was_struggling(sample) {
    (max(measured, speed / 2.0) - speed) / 8.0
  } else {
    0.0
  }

  @speed = (speed + change).to_int_clamped(min_speed, max_speed)
  @shown_speed = min(@shown_speed + max(measured - @shown_speed, 0.0) / 4.0, F64(@speed))
}

// Returns what's left of a measured speed, without what may have flattered it.
fn Estimate.least_speed(self, sample: Sample, measured: F64) -> F64 {
  // Jitter can hold back earlier deliveries until they're counted with this packet's.
  seconds = sample.round_trip.float_seconds()
  share = seconds / (seconds + sample.scatter.float_seconds() / 4.0)
  if not @has_slowed() { return measured * share }

  // The first of them may have been mostly sent already. Jitter also pulls the speed down, and
  // small packets could never bring it back up if a full one were left out.
  head_start = if sample.scatter > 0s { min(F64(sample.bytes), full_cost) } else { full_cost }
  measured * share - head_start / seconds
}

// A link that's given too much either queues it or drops it. Either can also happen by chance,
// so it only counts if the link had something to carry.
fn Estimate.was_struggling(self, sample: Sample) -> Bool {
  // Jitter looks like a queue too, but that's no reason to keep a guess.
  held = if @has_outrun_speed { sample.scatter } else { 0s }
  waited = sample.round_trip - @base_trip - @time_to_send(sample.bytes) - held

  // By a guess that's far too high, no stream would ever load the link.
  speed = if @has_outrun_speed { @speed } else { min(@speed, modest_speed) }
  was_loaded = 1s * sample.bytes_ahead / speed >= @base_trip / 2
  was_loaded and (waited > @backlog_limit() or @loss > 0.15)
}
