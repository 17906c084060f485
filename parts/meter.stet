// Counts what a link has taken from its data plan, and what the plan holds back for later.

pub type ByteCount = Int where it >= 0

// No IP packet is larger than this.
pub type PacketSize = Int where 1 <= it <= 65_535
pub type Overhead = Int where 0 <= it <= 65_535

// A size with its overhead.
pub type BilledSize = Int where it >= 1

// This much of a plan's spare data isn't held back at first, which leaves room for key frames.
const head_start = 1_000_000

// An amount that was held back at one time, and is let go evenly until the stream's end.
pub data Hold { amount: ByteCount, since: Moment, end: Moment }

// Only this module can change the allowance, and its type keeps it from going below zero.
pub type Meter {
  pub readonly allowance: ByteCount,
  pub readonly reserve: ByteCount,
  pub readonly overhead: Overhead,
  pub readonly hold: Hold? = none,
}

pub fn Meter.new(allowance: ByteCount, reserve: ByteCount, overhead: Overhead) -> Meter {
  Meter { allowance, reserve, overhead }
}

pub spec fn Meter.has_terms_of(self, other: Meter) -> Bool {
  @reserve == other.reserve and @overhead == other.overhead and @hold == other.hold
}

// Returns what the carrier bills for a packet.
pub fn Meter.cost(self, size: PacketSize) -> Int { size + @overhead }

pub fn Meter.can_afford(self, size: PacketSize) -> Bool { @cost(size) <= @allowance }

// Returns whether a packet can be paid for without touching the reserve.
pub fn Meter.can_spare(self, size: PacketSize) -> Bool { @cost(size) <= @allowance - @reserve }

pub fn Meter.is_nearly_used_up(self) -> Bool { @allowance <= @reserve }

pub fn Meter.spare(self) -> ByteCount { max(@allowance - @reserve, 0) }

// This is more than the spare data if essential packets have been using it.
pub fn Meter.held_back(self, now: Moment) -> ByteCount {
  hold = @hold else return 0
  if hold.end <= now { return 0 }
  if now <= hold.since { return hold.amount }
  Int(i128(hold.amount) * (hold.end - now).micros() / (hold.end - hold.since).micros())
}

// Starts holding data back for a new end, or stops if there's none.
pub fn Meter.set_end(edit self, end: Moment?, now: Moment) {
  @hold = end.map(time => Hold { amount: max(@spare() - head_start, 0), since: now, end: time })
}

pub fn Meter.charge(edit self, size: PacketSize) {
  proved require @can_afford(size)
  claim @allowance == old @allowance - size - @overhead

  @allowance -= @cost(size)
}

// Gives back what was charged for something that never left.
pub fn Meter.refund(edit self, cost: BilledSize) {
  proved require cost <= Int.max_value() - @allowance

  @allowance += cost
}

// What isn't held back stays the same, as far as it can, and any debt to the hold is forgiven.
pub fn Meter.set_allowance(edit self, allowance: ByteCount, now: Moment) {
  unheld = max(@spare() - @held_back(now), 0)
  @allowance = allowance
  if @hold is some(hold) {
    @hold = Hold { amount: max(@spare() - unheld, 0), since: now, end: hold.end }
  }
}
