// Notices a link that keeps dropping packets, and says how long it should rest.

import ./stopwatch { full_cost }

// A link that drops a tenth is well above this share, and one that drops a twentieth is below it.
const tolerated_share = 0.07

// It's only worth moving packets to a link that drops less than this share.
const sound_share = 0.03

// This many drops beyond the tolerated ones could be chance.
const chance_excess = 3.0

// An outage drops all that was in flight, but only once. So the excess has to reach a new peak this
// many times, each a while after the last.
const spells_to_rest = 3
const spell_length = 2500ms

// A link that has been caught once is caught again as soon as it runs out of credit. Each drop
// costs 1, and each delivery earns a little.
const first_credit = 2.5
const most_credit = 6.0
const credit_per_delivery = 0.05

// These run from when the link was last caught. Each trial may cost a key frame, so the rest is as
// long as will leave time to be in full use within a minute of recovering.
const rest_time = 40s
const trial_end = 45s
const suspect_time = 2m

// A packet's weight in the rates fades by a factor of e in this many seconds.
const fade_seconds = 4.0

// A link that's on trial is given packets as usual, but the encoder isn't led to rely on it yet.
// One that's `flawed` is used in full, but drops too much to take a resting link's packets.
pub type Standing = sound | flawed | on_trial | resting

// A carrier that limits a link's bytes lets small packets through, which mustn't hide the rest.
fn weight(bytes: Int) -> F64 { min(F64(bytes) / full_cost, 1.0) }

// The drops since they were last within the tolerated share.
type Streak {
  excess: F64 = 0.0,
  peak: F64 = chance_excess,
  spells: Size = 0,
  last_spell_at: Moment? = none,
}

fn Streak.add_drop(edit self, bytes: Int, now: Moment) {
  @excess += (1.0 - tolerated_share) * weight(bytes)
  if @excess <= @peak { return }
  @peak = @excess
  if @last_spell_at is some(then) and now - then < spell_length { return }
  (@spells, @last_spell_at) = (min(@spells + 1, spells_to_rest), now)
}

pub type Drops {
  streak: Streak = Streak {},
  pub readonly caught_at: Moment? = none,
  credit: F64 = first_credit,
  // These are in bytes per second, as of the last packet.
  delivered: F64 = 0.0,
  dropped: F64 = 0.0,
  last_packet_at: Moment? = none,
}

pub fn Drops.new() -> Drops { Drops {} }

fn Drops.was_caught_within(self, time: Duration, now: Moment) -> Bool {
  @caught_at is some(then) and now - then < time
}

pub fn Drops.is_resting(self, now: Moment) -> Bool { @was_caught_within(rest_time, now) }

pub fn Drops.standing(self, now: Moment) -> Standing {
  if @is_resting(now) { return :resting }
  if @was_caught_within(trial_end, now) { return :on_trial }
  if @dropped > (@dropped + @delivered) * sound_share { :flawed } else { :sound }
}

fn Drops.share_unfaded(self, now: Moment) -> F64 {
  (((@last_packet_at else now) - now).float_seconds() / fade_seconds).exp()
}

// Returns how many bytes a second have been getting through.
pub fn Drops.delivery_rate(self, now: Moment) -> F64 { @delivered * @share_unfaded(now) }

fn Drops.advance(edit self, now: Moment) {
  // A trial isn't judged by what was dropped before it.
  if @is_resting(@last_packet_at else now) and not @is_resting(now) {
    @credit = max(@credit, first_credit)
  }

  share = @share_unfaded(now)
  (@delivered, @dropped, @last_packet_at) = (@delivered * share, @dropped * share, now)
}

pub fn Drops.note_delivery(edit self, bytes: Int, now: Moment) {
  @advance(now)
  @delivered += F64(bytes) / fade_seconds
  @credit = min(@credit + credit_per_delivery * weight(bytes), most_credit)
  @streak.excess -= tolerated_share * weight(bytes)
  if @streak.excess <= 0.0 { @streak = Streak {} }
}

pub fn Drops.note_drop(edit self, bytes: Int, now: Moment) {
  @advance(now)
  @dropped += F64(bytes) / fade_seconds
  @credit -= weight(bytes)
  @streak.add_drop(bytes, now)
  has_relapsed = @was_caught_within(suspect_time, now) and @credit < 0.0
  if has_relapsed or @streak.spells >= spells_to_rest {
    (@streak, @caught_at, @credit) = (Streak {}, now, first_credit)
  }
}
