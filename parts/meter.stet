// Counts what a link has taken from its data plan.

pub type ByteCount = Int where it >= 0

// No IP packet is larger than this.
pub type PacketSize = Int where 1 <= it <= 65_535
pub type Overhead = Int where 0 <= it <= 65_535

// A size with its overhead.
pub type BilledSize = Int where it >= 1

// Only this module can change the allowance, and its type keeps it from going below zero.
pub type Meter {
  pub readonly allowance: ByteCount,
  pub readonly reserve: ByteCount,
  pub readonly overhead: Overhead,
}

pub fn Meter.new(allowance: ByteCount, reserve: ByteCount, overhead: Overhead) -> Meter {
  Meter { allowance, reserve, overhead }
}

pub spec fn Meter.has_terms_of(self, other: Meter) -> Bool {
  @reserve == other.reserve and @overhead == other.overhead
}

// Returns what the carrier bills for a packet.
pub fn Meter.cost(self, size: PacketSize) -> Int { size + @overhead }

pub fn Meter.can_afford(self, size: PacketSize) -> Bool { @cost(size) <= @allowance }

// Returns whether a packet can be paid for without touching the reserve.
pub fn Meter.can_spare(self, size: PacketSize) -> Bool { @cost(size) <= @allowance - @reserve }

pub fn Meter.is_nearly_used_up(self) -> Bool { @allowance <= @reserve }

pub fn Meter.charge(edit self, size: PacketSize) {
  proved require @can_afford(size)
  claim @allowance == old @allowance - size - @overhead

  @allowance -= @cost(size)
}

pub fn Meter.set_allowance(edit self, allowance: ByteCount) { @allowance = allowance }
