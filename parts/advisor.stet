// Works out when the encoder should change its rate. Rates are in bytes per second of the caller's
// packets, without overhead.

import ./burst_limit { BurstLimit }
import ./meter { Meter, PacketSize }
import ./output { Output, period_length }
import ./pacer { Pacer, Supply }
import ./packet { Importance }
import ./queues { Burst, Held }
import ./routing { Route, full_packet, has_sound_link, room_within }

const calm_before_raising = 2s

// The share of the links' speed to aim for. The rest clears the queue and absorbs key frames.
const target_load = 0.85

// An encoder that has stopped starts again at this rate. The speeds of idle links are no guide,
// and a rate that swamped them would only get it stopped again.
const restart_rate = 8000

// A stream on reserves is never calm. If it goes on for this long after it was told to go down,
// that advice isn't why it stops.
const time_to_obey = 5s

pub type Advice = lower(Int) | raise(Int)

// What has happened since the last review. The totals are floats, as they only feed an estimate.
type Period {
  start: Moment,
  offered: F64 = 0.0,
  largest_size: PacketSize = 1,
  longest_lifetime: Duration = 0s,
  // The sizes of the packets that were sent for the first time, and what they and duplicates cost.
  sent: F64 = 0.0,
  billed: F64 = 0.0,
  is_strained: Bool = false,
  had_long_wait: Bool = false,
  rested_at: Moment? = none,
  // What the links' speeds added up to, when any was first working.
  first_speed: F64 = 0.0,
}
  claim @offered >= 0.0

pub type Advisor {
  period: Period,
  // How long it has been since the last strain or raise, and what was offered in that time.
  calm: Duration = 0s,
  offered_in_calm: F64 = 0.0,
  // When a period last ended in which anything was offered.
  last_offer_at: Moment? = none,
  // The encoder was told to go down, and hasn't had a calm or a lasting stream since.
  pub readonly was_lowered: Bool = false,
  streamed_since_lowered: Duration = 0s,
  last_long_wait_at: Moment? = none,
  last_strain_at: Moment? = none,
  pacer: Pacer = Pacer.new(),
  output: Output,
  pub burst_limit: BurstLimit,
  // The working links, as they were at the last call of `review`.
  routes: List<Route> = [],
}

pub spec fn Advisor.reviewed_at(self) -> Moment { @period.start }

// Returns the size of the largest packet since the last review, or 1 if there has been none.
pub spec fn Advisor.largest_offer(self) -> Int { @period.largest_size }

// Says that a strain at this time hasn't been counted as calm, and won't be.
pub spec fn Advisor.allows_for_strain_at(self, then: Moment) -> Bool {
  @period.is_strained or @calm <= @period.start - then
}

// Says that an offer at this time has been counted, or will be when the period ends.
pub spec fn Advisor.allows_for_offer_at(self, then: Moment) -> Bool {
  @period.offered > 0.0 or (@last_offer_at is some(last) and then <= last)
}

pub fn Advisor.new(now: Moment) -> Advisor {
  Advisor {
    period: Period { start: now },
    output: Output.new(now),
    burst_limit: BurstLimit.new(now),
  }
}

pub fn Advisor.note_offer(edit self, size: PacketSize, lifetime: Duration) {
  @period.offered += F64(size)
  @period.largest_size = max(@period.largest_size, size)
  @period.longest_lifetime = max(@period.longest_lifetime, lifetime)
}

// Returns none for an optional packet, which has to wait for the essential ones in any case.
pub fn Advisor.add_to_burst(
  edit self,
  size: PacketSize,
  importance: Importance,
  deadline: Moment,
  now: Moment,
) -> Burst? {
  if importance == :optional { return none }
  Burst { bytes: @output.note_essential(size, now), room: room_within(@routes, deadline - now) }
}

// Resends are left out, since a link's speed already allows for what it loses.
pub fn Advisor.note_send(edit self, held: Held, meter: Meter) {
  if not held.was_sent() { @period.sent += F64(held.packet.size) }
  if not held.was_sent() or held.stage() == :duplicate {
    @period.billed += F64(meter.cost(held.packet.size))
  }

  @pacer.note_send(held, meter)
  if not meter.can_spare(held.packet.size) { @note_strain() }
}

// Notes that a packet had to risk a resting link. It counts as dropped whether or not it arrives,
// since the stream should fit the other links.
pub fn Advisor.note_risk(edit self, held: Held) {
  if not has_sound_link(@routes, held.lifetime()) { return }
  @note_strain()
  @burst_limit.note_expiry(Held { ..held, copies_sent: 0 })
}

// Notes that a packet was dropped, or had to use a reserve.
pub fn Advisor.note_strain(edit self) { @period.is_strained = true }

// Notes that a link has been found to keep dropping packets.
pub fn Advisor.note_rest(edit self, now: Moment) { @period.rested_at = now }

// Notes that a packet has waited a third of its time, as it may behind any key frame.
pub fn Advisor.note_long_wait(edit self) { @period.had_long_wait = true }

// Gives advice at most once in each period. `overrun_speed` is that of the links which aren't among
// the routes only because they were overrun, and so will be back in a moment.
pub fn Advisor.review(
  edit self,
  routes: [Route],
  now: Moment,
  overrun_speed: F64 = 0.0,
  supply: Supply? = none,
) -> Advice? {
  claim @reviewed_at() >= (old self).reviewed_at()
  claim if result is some(:lower(rate) | :raise(rate)) {
    rate >= 0 and now - (old self).reviewed_at() >= 500ms and @reviewed_at() == now
  }

  claim every then: Moment {
    if then <= now and (old self).allows_for_strain_at(then) {
      @allows_for_strain_at(then) and (result is not some(:raise(_)) or now - then >= 2s)
    }
  }

  claim every then: Moment {
    if then <= now and (old self).allows_for_offer_at(then) { @allows_for_offer_at(then) }
  }

  claim if @was_lowered { old @was_lowered or result is some(:lower(_)) }
  claim if result is some(:raise(rate))
      and every route in routes { route.meter.allowance <= route.meter.reserve } {
    rate == 8000
      and old @was_lowered
      and (any route in routes { route.meter.allowance >= 1200 + route.meter.overhead })
      and every then: Moment {
        if then <= now and (old self).allows_for_offer_at(then) { now - then >= 2s }
      }
  }

  claim if result is some(:lower(rate)) {
    rate == 0 or any route in routes {
      route.meter.allowance >= (old self).largest_offer() + route.meter.overhead
    }
  }

  @routes.clear()
  @routes.extend(routes)
  if @period.first_speed == 0.0 { @period.first_speed = total_speed(routes) + overrun_speed }

  elapsed = now - @period.start
  if elapsed < period_length { return none }
  is_overloaded = @is_overloaded(elapsed, overrun_speed)
  period = replace(edit @period, Period { start: now })
  if period.had_long_wait { @last_long_wait_at = now }
  if period.is_strained { @last_strain_at = now }
  if period.offered > 0.0 { @note_streaming(elapsed, now) }
  @output.end_period(period.offered, elapsed, now)
  if period.rested_at is some(then) and has_sound_link(routes, period.longest_lifetime) {
    @burst_limit.note_rest(routes, then)
  }

  keeps_missing = @burst_limit.review(@output, routes, now)

  // The budget is for the stream's average, and the ceiling is for its key frames.
  budget = period.budget(routes)
  ceiling = @output.rate_for_bursts_of(@burst_limit.bytes(@output, routes, period.longest_lifetime))
  was_strained = @last_strain_at is some(then) and now - then <= @output.time_between_keys()
  paced = @pacer.review(supply, period.best_routes(routes), @output, was_strained, elapsed, now)
  lowered: Int? = if keeps_missing {
    whole(min(budget, ceiling))
  } else if is_overloaded {
    whole(budget)
  } else if period.offered > 0.0 {
    paced
  } else {
    none
  }

  if lowered is some(rate) {
    (@calm, @offered_in_calm, @was_lowered, @streamed_since_lowered) = (0s, 0.0, true, 0s)
    return :lower(@pacer.lower_to(rate, now))
  }

  // An encoder that has stopped by itself is left alone.
  has_stopped = not (@last_offer_at is some(then) and now - then < calm_before_raising)
  if period.is_strained or (has_stopped and not @was_lowered) {
    (@calm, @offered_in_calm) = (0s, 0.0)
    return none
  }

  @calm += elapsed
  @offered_in_calm += period.offered
  if @calm < calm_before_raising { return none }

  // The ceiling depends on the deadlines, so an encoder that's between frames waits for its next.
  if period.offered == 0.0 and not has_stopped { return none }
  offered = @offered_in_calm / @calm.float_seconds()
  (@calm, @offered_in_calm, @was_lowered) = (0s, 0.0, has_stopped)

  // Reserves are there to keep the stream going, and not for a better picture. Packets with long
  // deadlines can wait for seconds with nowhere to go, so calm doesn't show that there's more.
  has_only_reserves = routes.all(route => route.meter.is_nearly_used_up())
  can_restart = not has_only_reserves or routes.any(route => route.meter.can_afford(full_packet))
  if has_stopped and can_restart { return :raise(restart_rate) }
  if has_only_reserves { return none }

  // A link only shows its speed under load, so the rate has to go past the budget to find more,
  // unless packets are having to wait already. The upper limit is there because an idle link's
  // speed may be just a guess.
  is_loaded = @last_long_wait_at is some(then) and now - then <= @output.time_between_keys()
  wanted = if is_loaded { budget } else { max(budget, offered * 1.1) }
  raised = min(min(wanted, offered * 1.5), ceiling)
  if raised > offered {
    :raise(try @pacer.raise_to(whole(raised), @output, is_loaded, now))
  } else {
    none
  }
}

fn Advisor.note_streaming(edit self, elapsed: Duration, now: Moment) {
  @last_offer_at = now
  @streamed_since_lowered += elapsed
  if @streamed_since_lowered > time_to_obey { @was_lowered = false }
}

// Returns whether the links are struggling with the stream's average rate. A key frame can make one
// period's rate look too high, so as much of its largest burst as fits is left out.
fn Advisor.is_overloaded(self, elapsed: Duration, overrun_speed: F64) -> Bool {
  seconds = elapsed.float_seconds()
  budget = @period.budget(@routes)
  if @period.offered / seconds <= budget { return false }

  lifetime = @period.longest_lifetime
  room = room_within(@routes, lifetime) + overrun_speed * lifetime.float_seconds()
  burst = @output.largest_burst
  rate = max((@period.offered - min(burst, room)) / seconds, @output.average_rate())
  if @period.is_strained { return rate > budget }

  // Nothing has been dropped yet, and nothing need be, unless the rate is beyond the links' full
  // speed. That speed is unknown until they've carried something, and for as long as it's rising.
  is_speed_unknown = total_speed(@routes) + overrun_speed > @period.first_speed * 1.1
    or (burst <= room and @routes.all(route => route.estimate.is_first_guess()))
  @period.had_long_wait and not is_speed_unknown and rate > budget / target_load + overrun_speed
}

fn total_speed(routes: [Route]) -> F64 { routes.sum(route => F64(route.estimate.speed)) }

// Returns the rate that the best links should be able to keep up with.
fn Period.budget(self, routes: [Route]) -> F64 {
  claim result == 0.0 or any route in routes { route.meter.can_afford(@largest_size) }

  best = @best_routes(routes)
  if best.is_empty() { return 0.0 }
  speed = best.sum(route => route.reliable_speed(routes, @longest_lifetime))
  useful_share = if @sent > 0.0 { @sent / @billed } else { 1.0 }
  speed * useful_share * target_load
}

fn Period.best_routes(self, routes: [Route]) -> List<Route> {
  claim result.is_empty() or any route in routes { route.meter.can_afford(@largest_size) }

  usable = routes.filter(route => route.meter.can_afford(@largest_size))
  fewest = usable.map(route => @drawbacks(route)).min() else return []
  usable.filter(route => @drawbacks(route) == fewest)
}

// A link that's too slow for the deadlines or nearly used up only counts if there's none better.
fn Period.drawbacks(self, route: Route) -> (Bool, Bool) {
  delay = route.estimate.time_to_arrive(0s, route.meter.cost(@largest_size))
  (delay > @longest_lifetime, route.meter.is_nearly_used_up())
}

fn whole(rate: F64) -> Int { rate.to_int_clamped(0, Int.max_value()) }
