// Works out when the encoder should change its rate. Rates are in bytes per second of the caller's
// packets, without overhead.

import ./meter { Meter, PacketSize }
import ./queues { Held }
import ./routing { Route }

const period_length = 500ms
const calm_before_raising = 2s

// The share of the links' speed to aim for. The rest clears the queue and absorbs key frames.
const target_load = 0.85

pub type Advice = lower(Int) | raise(Int)

// What has happened since the last review. The totals are floats, as they only feed an estimate.
type Period {
  start: Moment,
  offered: F64 = 0.0,
  largest_size: PacketSize = 1,
  longest_lifetime: Duration = 0s,
  // The sizes of the packets that were sent for the first time, and what they and duplicates cost.
  sent: F64 = 0.0,
  billed: F64 = 0.0,
  is_strained: Bool = false,
}

pub type Advisor {
  period: Period,
  // How long it has been since the last strain or raise, and what was offered in that time.
  calm: Duration = 0s,
  offered_in_calm: F64 = 0.0,
}

pub fn Advisor.new(now: Moment) -> Advisor { Advisor { period: Period { start: now } } }

pub fn Advisor.note_offer(edit self, size: PacketSize, lifetime: Duration) {
  @period.offered += F64(size)
  @period.largest_size = max(@period.largest_size, size)
  @period.longest_lifetime = max(@period.longest_lifetime, lifetime)
}

// Resends are left out, since a link's speed already allows for what it loses.
pub fn Advisor.note_send(edit self, held: Held, meter: Meter) {
  if not held.was_sent { @period.sent += F64(held.packet.size) }
  if not held.was_sent or held.stage() == :duplicate {
    @period.billed += F64(meter.cost(held.packet.size))
  }

  if meter.is_nearly_used_up() { @note_strain() }
}

// Notes that a packet waited too long, was dropped, or had to use a reserve.
pub fn Advisor.note_strain(edit self) { @period.is_strained = true }

// Gives advice at most once in each period.
pub fn Advisor.review(edit self, routes: [Route], now: Moment) -> Advice? {
  elapsed = now - @period.start
  if elapsed < period_length { return none }
  period = replace(edit @period, Period { start: now })
  budget = period.budget(routes)

  if period.is_strained or period.offered == 0.0 {
    (@calm, @offered_in_calm) = (0s, 0.0)

    // If the links could carry what was offered, then a lower rate isn't the cure.
    return if period.offered / elapsed.float_seconds() > budget {
      :lower(whole(budget))
    } else {
      none
    }
  }

  @calm += elapsed
  @offered_in_calm += period.offered
  if @calm < calm_before_raising { return none }
  offered = @offered_in_calm / @calm.float_seconds()
  (@calm, @offered_in_calm) = (0s, 0.0)

  // A link only shows its speed under load, so the rate has to go past the budget to find more. The
  // upper limit is there because an idle link's speed may be just a guess.
  :raise(whole(min(max(budget, offered * 1.1), offered * 1.5)))
}

// Returns the rate that the best links should be able to keep up with.
fn Period.budget(self, routes: [Route]) -> F64 {
  usable = routes.filter(route => route.meter.can_afford(@largest_size))
  fewest = usable.map(route => @drawbacks(route)).min() else return 0.0
  var speed = 0.0
  for route in usable {
    if @drawbacks(route) == fewest { speed += F64(route.estimate.speed) }
  }

  useful_share = if @sent > 0.0 { @sent / @billed } else { 1.0 }
  speed * useful_share * target_load
}

// A link that's too slow for the deadlines or nearly used up only counts if there's none better.
fn Period.drawbacks(self, route: Route) -> (Bool, Bool) {
  delay = route.estimate.time_to_arrive(0s, route.meter.cost(@largest_size))
  (delay > @longest_lifetime, route.meter.is_nearly_used_up())
}

fn whole(rate: F64) -> Int { rate.to_int_clamped(0, Int.max_value()) }
