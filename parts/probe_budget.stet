// Limits what a link's probes cost. Each adds to a debt, which is paid off at 400 bytes a second
// and can't pass 6,000 bytes. That comes to 30,000 bytes in a minute.

import ./meter { PacketSize }

// Both are before overhead. A small probe measures the round trip, and a large one the speed.
pub const small_probe = 16
pub const large_probe = 1200

// A plan's own overhead isn't used, or a high one would leave too little for the small probes.
const usual_overhead = 80
const time_per_byte = 2500us
const largest_debt = 15s

pub type ProbeBudget {
  // How long the debt would take to pay off, as of the last probe.
  debt: Duration = 0s,
  last_probe_at: Moment? = none,
}

pub fn ProbeBudget.new() -> ProbeBudget { ProbeBudget {} }

fn ProbeBudget.debt_after(self, size: PacketSize, now: Moment) -> Duration {
  left = max(@debt - (now - (@last_probe_at else now)), 0s)
  left + time_per_byte * (size + usual_overhead)
}

// A small probe is paid off in 240 ms, so there's always enough for four a second.
pub fn ProbeBudget.can_afford(self, size: PacketSize, now: Moment) -> Bool {
  @debt_after(size, now) <= largest_debt
}

pub fn ProbeBudget.charge(edit self, size: PacketSize, now: Moment) {
  (@debt, @last_probe_at) = (@debt_after(size, now), now)
}
