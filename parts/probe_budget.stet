// Limits what a link's probes cost. Each adds to a debt, which is paid off at 400 bytes a second
// and can't pass 6,000 bytes. That comes to 30,000 bytes in a minute.

import ./meter { PacketSize }

// Both are before overhead. A small probe measures the round trip, and a large one the speed.
pub const small_probe = 16
pub const large_probe = 1200

// A plan's own overhead isn't used, or a high one would leave too little for the small probes.
const usual_overhead = 80
const time_per_byte = 2500us
const largest_debt = 15s

pub data SentProbe { at: Moment, size: PacketSize }

pub type ProbeBudget {
  // How long the debt would take to pay off, as of the last probe.
  debt: Duration = 0s,
  pub readonly last_probe_at: Moment? = none,
  // Every probe so far. This takes no memory.
  pub readonly sent: ProofOnly<List<SentProbe>> = proof_only([]),
}
  claim 0s <= @debt <= largest_debt and (@debt == 0s or @last_probe_at is not none)
  claim every start: Moment { cost_in_minute(@sent, start) <= 30_000 }
  // The debt is what hasn't been paid off, of the probes since any time.
  claim every start: Moment {
    if @last_probe_at is some(last) and start <= last {
      cost_since(@sent, start) * 2500 <= @debt.micros() + (last - start).micros()
    } else {
      cost_since(@sent, start) == 0
    }
  }

// Returns what the probes in the minute from this time cost, with an overhead of 80.
pub spec fn cost_in_minute(probes: [SentProbe], start: Moment) -> Int {
  claim result <= cost_since(probes, start)

  last = probes.last() else return 0
  cost_in_minute(probes[..probes.size - 1], start)
    + if 0s <= last.at - start <= 60s { last.size + 80 } else { 0 }
}

spec fn cost_since(probes: [SentProbe], start: Moment) -> Int {
  last = probes.last() else return 0
  cost_since(probes[..probes.size - 1], start) + if start <= last.at { last.size + 80 } else { 0 }
}

pub fn ProbeBudget.new() -> ProbeBudget { ProbeBudget {} }

fn ProbeBudget.debt_after(self, size: PacketSize, now: Moment) -> Duration {
  left = max(@debt - (now - (@last_probe_at else now)), 0s)
  left + time_per_byte * (size + usual_overhead)
}

// A small probe is paid off in 240 ms, so there's always enough for four a second.
pub fn ProbeBudget.can_afford(self, size: PacketSize, now: Moment) -> Bool {
  @debt_after(size, now) <= largest_debt
}

pub fn ProbeBudget.charge(edit self, size: PacketSize, now: Moment) {
  proved require (@last_probe_at else now) <= now and @can_afford(size, now)
  claim @sent == old @sent + [SentProbe { at: now, size }] and @last_probe_at == now

  (@debt, @last_probe_at) = (@debt_after(size, now), now)
  @sent = proof_only(@sent + [SentProbe { at: now, size }])
}
