// Works out what rate the plans can pay for until the stream's end, and keeps the advice to that.

import ./meter { Meter }
import ./output { Output }
import ./queues { Held }
import ./routing { Route }

// Below this there's no picture worth saving data for.
const lowest_rate = 8000
type PacedRate = Int where it >= lowest_rate

// The aim is to spend this share of the data, over the time left and a little more. What's left
// over absorbs key frames, including the last one.
const target_share = 0.96
const extra_time = 3s

// The share of a link's speed to aim for, and the most that it's led to in search of more.
const target_load = 0.85
const highest_load = 0.95

// A link may come back from a stall, or turn out to be faster. It gets this long to do so, unless
// waiting has cost this share of the data that's left.
const patience = 3s
const most_overspent = 0.02

// A smaller step up than this isn't worth disturbing the picture for.
const smallest_step = 1.04

// A packet's weight in the costs fades by a factor of e in this many seconds.
const fade_seconds = 4.0

// The time until the end, and the spare data of all the plans, whatever state their links are in.
pub data Supply { time_left: Duration, spare: F64 }

// The sizes of packets that were sent for the first time, and what all their copies cost.
type Tally { sent: F64 = 0.0, billed: F64 = 0.0 }

fn Tally.times(self, share: F64) -> Tally { Tally { sent: @sent * share, billed: @billed * share } }

fn Tally.useful_share(self) -> F64? {
  if @sent < 1.0 { none } else { @sent / @billed }
}

// The rate to bring the encoder down to, and the most that it may be led up to.
type Pace { target: PacedRate, highest: PacedRate }

pub type Pacer {
  // The recent packets, and how long a time they stand for.
  all: Tally = Tally {},
  critical: Tally = Tally {},
  seconds: F64 = 0.0,
  // How far the encoder's output is above the rate that it's given, as it is if the sound is extra.
  // Until that has been seen, it's taken to be as much as the best sound needs, at 256 kbit/s.
  excess: F64 = 32_000.0,
  advised_rate: F64 = 0.0,
  advised_at: Moment? = none,
  // How long the stream has been costing too much, less how long it hasn't.
  time_over: Duration = 0s,
  // This is none if pacing is off, or if there's plenty of data.
  pace: Pace? = none,
}

pub fn Pacer.new() -> Pacer { Pacer {} }

pub fn Pacer.note_send(edit self, held: Held, meter: Meter) {
  sent = if held.was_sent() { 0.0 } else { F64(held.packet.size) }
  billed = F64(meter.cost(held.packet.size))
  (@all.sent, @all.billed) = (@all.sent + sent, @all.billed + billed)
  if held.packet.importance != :critical { return }
  (@critical.sent, @critical.billed) = (@critical.sent + sent, @critical.billed + billed)
}

fn Pacer.fade(edit self, kept: F64) {
  (@all, @critical, @seconds) = (@all.times(kept), @critical.times(kept), @seconds * kept)
}

// Returns what's sent and billed each second for sound that's on top of the encoder's rate.
fn Pacer.sound(self) -> Tally {
  if @critical.sent < 1.0 { return Tally {} }
  @critical.times(min(1.0 / @seconds, @excess / @critical.sent))
}

// Returns the encoder's rate at which the plans would be billed this many bytes a second.
fn Pacer.rate_costing(self, billed: F64) -> F64 {
  sound = @sound()
  rest = Tally {
    sent: @all.sent - sound.sent * @seconds,
    billed: @all.billed - sound.billed * @seconds,
  }

  (billed - sound.billed) * (rest.useful_share() else @all.useful_share() else 1.0)
}

fn Pacer.advice_costing(self, billed: F64) -> PacedRate {
  @rate_costing(billed).to_int_clamped(lowest_rate, Int.max_value())
}

// Returns what the plans can spend each second, if each spends this share of its data a second,
// and its link carries no more than this share of its speed.
fn spending(routes: [Route], share: F64, load: F64) -> F64 {
  routes.sum(route => min(F64(route.meter.spare()) * share, F64(route.estimate.speed) * load))
}

// A resting link's data only counts if there's no other.
fn counted_routes(routes: [Route]) -> List<Route> {
  trusted = routes.filter(route => route.standing is :sound | :flawed)
  if trusted.is_empty() { copy routes } else { trusted }
}

// Returns the last advice, if it's too recent to have shown in the encoder's average rate.
fn Pacer.recent_advice(self, output: Output, now: Moment) -> F64? {
  if now - try @advised_at <= output.time_between_keys() * 2 { @advised_rate } else { none }
}

fn Pacer.measured_rate(self, output: Output) -> F64 {
  max(output.average_rate(), output.least_rate()) - @sound().sent
}

// Ends a period. Returns the rate to go down to, if the stream costs more than the data can pay
// for. `routes` are the links that suit the stream, and `is_strained` says that it's been dropping
// packets.
pub fn Pacer.review(
  edit self,
  supply: Supply?,
  routes: [Route],
  output: Output,
  is_strained: Bool,
  elapsed: Duration,
  now: Moment,
) -> PacedRate? {
  claim if supply is none or routes.is_empty() { result is none }

  @seconds += elapsed.float_seconds()
  @fade((-elapsed.float_seconds() / fade_seconds).exp())
  @pace = none
  time_over = replace(edit @time_over, 0s)
  Supply { time_left, spare } = try supply
  if routes.is_empty() {
    @pace = Pace { target: lowest_rate, highest: lowest_rate }
    return none
  }

  // If no link could use up its plan, only their speeds limit the rate, as they do with no end.
  counted = counted_routes(routes)
  even_share = 1.0 / time_left.float_seconds()
  share = target_share / (time_left + extra_time).float_seconds()
  if counted.all(route => F64(route.meter.spare()) * share >= F64(route.estimate.speed)) {
    return none
  }

  advice = @recent_advice(output, now)
  if advice is none and @advised_at is not none {
    @excess = max(output.average_rate() - @advised_rate, 0.0)
  }

  target = @advice_costing(spending(counted, share, target_load))
  @pace = Pace { target, highest: @advice_costing(spending(counted, share, highest_load)) }

  rate = min(@measured_rate(output), advice else F64.infinity())
  load = if is_strained { target_load } else { 1.0 }
  limit = @rate_costing(spending(counted, even_share, load))
  is_at_lowest = min(rate + @sound().sent, advice else F64.infinity()) <= F64(lowest_rate)
  if rate <= limit or is_at_lowest {
    @time_over = max(time_over - elapsed, 0s)
    return none
  }

  @time_over = min(time_over + elapsed, patience)
  overspent = (rate - limit) * @time_over.float_seconds()
  if @time_over == patience or overspent * even_share > limit * most_overspent { return target }

  // There's nothing to wait for if even all the plans together couldn't pay.
  if rate > @rate_costing(spare * even_share) { @advice_costing(spare * share) } else { none }
}

// Returns the advice to give, when the encoder has to go down to this rate or less.
pub fn Pacer.lower_to(edit self, rate: Int, now: Moment) -> Int {
  claim min(rate, lowest_rate) <= result <= rate

  // Each byte costs more at a lower rate, since packets are smaller and duplicates find room.
  if @pace is not none { @fade(0.25) }
  lowered = min(rate, @pace?.target else rate)
  (@advised_rate, @advised_at) = (F64(lowered), now)
  lowered
}

// Returns the advice to give, if any, when the links could carry this rate. `is_loaded` says that
// packets are having to wait already.
pub fn Pacer.raise_to(edit self, rate: Int, output: Output, is_loaded: Bool, now: Moment) -> Int? {
  claim if result is some(raised) { min(rate, lowest_rate) <= raised <= rate }

  var raised = rate
  if @pace is some(pace) {
    limit = if is_loaded { pace.target } else { pace.highest }
    current = max(@measured_rate(output), @recent_advice(output, now) else 0.0)
    if F64(limit) < current * smallest_step { return none }
    raised = min(rate, limit)
  }

  (@advised_rate, @advised_at) = (F64(raised), now)
  raised
}
