// Learns how large a burst of essential packets the links deliver in time. Their estimates give a
// first answer, and the packets that miss their deadlines correct it.

import ./output { Output, periods_kept }
import ./queues { Burst, Held }
import ./routing { Route, room_within }

// The share to aim for, of the room that the estimates give or of a burst that failed.
const target_share = 0.85

// The share of their time in queues that bursts may grow to use, and the most they grow at once.
const target_time_used = 0.8
const largest_growth = 1.45

const strikes_to_lower = 4

// After a miss, the queues and the encoder get this long to settle before another one counts.
const settling_time = 1s

// A packet that still isn't acknowledged this long after its deadline is taken never to have
// arrived.
const patience = 1s

// A limit isn't eased until it has held for two gaps between key frames, or at most this long.
const longest_hold = 4m

// An essential packet that missed its deadline, and that a smaller burst might have got through.
type Miss { burst: Burst, submitted_at: Moment, lifetime: Duration }

// The limit that misses have led to, and the last of them.
type Lesson { bytes: F64, miss: Miss, hold: Duration, learned_at: Moment, eased_at: Moment? = none }

pub type BurstLimit {
  // The essential packets that were sent, and reached their deadline without an acknowledgment.
  unconfirmed: Map<Size, Held> = Map(),
  // The earliest miss since the last review, among packets submitted at or after `counts_from`.
  miss: Miss? = none,
  counts_from: Moment,
  last_stall_at: Moment? = none,
  last_rest_at: Moment? = none,
  strikes: List<Moment> = [],
  lesson: Lesson? = none,
  // The last lesson that was forgotten because the links got better.
  outgrown: Lesson? = none,
  // For each period, newest first, the most that a packet has used of the time that it could spend
  // in queues. That's from 0 to 1.
  time_used: List<F64> = [0.0],
}

pub fn BurstLimit.new(now: Moment) -> BurstLimit { BurstLimit { counts_from: now } }

// Returns the largest burst that the encoder should be led to.
pub fn BurstLimit.bytes(self, output: Output, routes: [Route], lifetime: Duration) -> F64 {
  // A far link only shows a higher speed once it's full, so bursts with time to spare may fill it.
  room = room_within(routes, max(lifetime, @lesson?.miss.lifetime else 0s))
  estimated = min(max(room * target_share, @grown_burst(output)), room)
  min(estimated, @lesson?.bytes else estimated)
}

// Returns how large bursts could be, going by the time that the recent ones had to spare.
fn BurstLimit.grown_burst(self, output: Output) -> F64 {
  used = @time_used.first_items(output.recent_periods() + 1).max() else 0.0
  output.largest_recent_burst() * min(target_time_used / used, largest_growth)
}

// Notes that a link has gone silent.
pub fn BurstLimit.note_stall(edit self, now: Moment) { @last_stall_at = now }

// Notes that a link has begun to rest. It's to blame for the misses so far, and for any lesson from
// when it was counted on. One from before that applies again.
pub fn BurstLimit.note_rest(edit self, routes: [Route], now: Moment) {
  @last_rest_at = now
  @strikes.clear()
  @lesson = if_still_apt(@lesson, routes) else if_still_apt(@outgrown, routes)
}

// Returns none if the lesson was learned with more room than these links have.
fn if_still_apt(lesson: Lesson?, routes: [Route]) -> Lesson? {
  miss = try lesson?.miss
  if miss.burst.room > room_within(routes, miss.lifetime) * 1.05 { none } else { lesson }
}

pub fn BurstLimit.note_expiry(edit self, held: Held) {
  burst = held.burst else return
  if held.was_sent() { @unconfirmed[held.packet.number] = held } else { @note_miss(held, burst) }
}

// `delay` is how long the link takes each way with no backlog.
pub fn BurstLimit.note_acknowledgment(edit self, held: Held, delay: Duration, now: Moment) {
  // A packet with hardly anything ahead of it would take as long at any rate.
  burst = held.burst else return
  if burst.bytes < burst.room / 16.0 { return }

  // When it arrived is only known to within a few milliseconds.
  arrived_at = now - delay
  if arrived_at + 5ms > held.packet.deadline {
    @note_miss(held, burst)
  } else if not held.was_lost and edit @time_used.first() is some(most) {
    queued = arrived_at - held.packet.submitted_at - delay
    most = max(most, queued.float_seconds() / max(held.lifetime() - delay, 1ms).float_seconds())
  }
}

// The same, for a packet that has been released.
pub fn BurstLimit.note_late_acknowledgment(edit self, packet: Size, delay: Duration, now: Moment) {
  if @unconfirmed.swap_remove(packet) is some(held) { @note_acknowledgment(held, delay, now) }
}

// Links lose packets at any rate. A burst is only to blame if it's large, and so leaves no time to
// send them again.
fn BurstLimit.give_up_unconfirmed(edit self, now: Moment) {
  for held in @unconfirmed.values() {
    if now - held.packet.deadline < patience { continue }
    _ = @unconfirmed.swap_remove(held.packet.number)
    if held.burst is some(burst) and burst.bytes > burst.room / 2.0 { @note_miss(held, burst) }
  }
}

fn BurstLimit.note_miss(edit self, held: Held, burst: Burst) {
  // With no room, no link was working and near enough, so no rate would have helped.
  if burst.room == 0.0 or held.packet.submitted_at < @counts_from { return }
  if @miss is some(first)
      and (first.submitted_at, first.burst.bytes) <= (held.packet.submitted_at, burst.bytes) {
    return
  }

  @miss = Miss { burst, submitted_at: held.packet.submitted_at, lifetime: held.lifetime() }
}

// Ends a period. Returns whether essential packets keep missing, and so the limit has come down, or
// have missed on a link that's no longer counted on.
pub fn BurstLimit.review(edit self, output: Output, routes: [Route], now: Moment) -> Bool {
  @give_up_unconfirmed(now)
  @time_used.insert(0, if @miss is none { 0.0 } else { 1.0 })
  @time_used.truncate(periods_kept + 1)
  @ease(output, routes, now)

  miss = @miss.take() else return false
  @counts_from = now + settling_time

  // The encoder has to come down to what the other links can carry, but this shows nothing of them.
  if @last_rest_at is some(rest) and miss.submitted_at <= rest { return true }
  if not @add_strikes(miss, output) { return false }

  // What was ahead of the first packet to miss got through. But a small frame can miss in the wake
  // of a large one, so the step is limited.
  bytes = max(miss.burst.bytes, @key_frame_size(output) * 0.8) * target_share
  @lesson = Lesson { bytes, miss, hold: @next_hold(output), learned_at: now }
  true
}

// Returns how large key frames are now. Those from before the last lesson have been scaled down.
fn BurstLimit.key_frame_size(self, output: Output) -> F64 {
  largest = output.largest_recent_burst()
  lesson = @lesson else return largest
  max(output.largest_burst_after(lesson.learned_at), min(largest, lesson.bytes))
}

// Returns whether there have been enough misses to act on. That's two, or four if links went silent
// under them, or just one if the limit has only just been eased.
fn BurstLimit.add_strikes(edit self, miss: Miss, output: Output) -> Bool {
  // This is long enough to span four key frames.
  memory = output.time_between_keys() * 3 + 1s
  had_stall = @last_stall_at is some(stall) and stall >= miss.submitted_at
  count = if had_stall { 1 } else if @follows_easing(miss, memory) { strikes_to_lower } else { 2 }
  @strikes.retain(strike => miss.submitted_at - strike <= memory)
  @strikes.grow_by(count, miss.submitted_at)
  @strikes.size >= strikes_to_lower
}

fn BurstLimit.follows_easing(self, miss: Miss, memory: Duration) -> Bool {
  @lesson is some(lesson) and lesson.eased_at is some(then) and miss.submitted_at - then <= memory
}

// Each time that an eased limit has to come down again, the next try is put off for longer.
fn BurstLimit.next_hold(self, output: Output) -> Duration {
  lesson = @lesson else return output.time_between_keys() * 2
  if lesson.eased_at is none { lesson.hold } else { min(lesson.hold * 4, longest_hold) }
}

// Forgets a lesson once the links are clearly better than they were. Time to spare shows room that
// the estimates don't, as when the misses had a passing cause, but is less to be trusted.
fn BurstLimit.ease(edit self, output: Output, routes: [Route], now: Moment) {
  lesson = @lesson else return
  bytes = @grown_burst(output)
  if room_within(routes, lesson.miss.lifetime) > lesson.miss.burst.room * 1.2 {
    @outgrown = @lesson.take()
  } else if now - lesson.learned_at > lesson.hold and bytes > lesson.bytes * 1.1 {
    @lesson = Lesson { ..lesson, bytes, eased_at: now }
  }
}
