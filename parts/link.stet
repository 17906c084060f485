// Keeps track of what one connection is carrying, and what that shows about it.

import ./drops { Drops }
import ./estimate { Estimate, Sample, Speed }
import ./meter { BilledSize, ByteCount, Meter, PacketSize }
import ./packet { Packet }
import ./probe_budget { ProbeBudget, SentProbe, large_probe, small_probe }
import ./stopwatch { Stopwatch, Timing, tick }

// How long a flight that was taken as lost is remembered, in case it was only late. A report that
// a flight never left counts for as long.
const memory = 10s

// A link that's untested or stalled is only given probes, and is working once it answers one.
pub type Health = untested | working | stalled

// One transmission that hasn't been acknowledged.
type Flight {
  sequence: Size,
  // This is none for a probe.
  packet: Packet?,
  bytes: BilledSize,
  sent_at: Moment,
  // It's taken as lost after this.
  due: Moment,
  // The link's health, load and total of deliveries when this was sent.
  health: Health,
  bytes_ahead: Int,
  backlog: Duration,
  delivered_before: ByteCount,
  // How long after the link's previous flight this was sent.
  pause: Duration,
}

pub type Link {
  pub readonly meter: Meter,
  pub readonly estimate: Estimate,
  pub readonly health: Health = :untested,
  pub readonly drops: Drops = Drops.new(),
  stopwatch: Stopwatch = Stopwatch.new(),
  pub readonly probe_budget: ProbeBudget = ProbeBudget.new(),
  // Both of these have the oldest first.
  in_flight: Deque<Flight> = Deque(),
  missing: Deque<Flight> = Deque(),
  last_sent_at: Moment? = none,
  last_heard_at: Moment? = none,
  was_small_probe_heard_last: Bool = false,
  stalled_at: Moment? = none,
  restored_at: Moment? = none,
  // It's taken as stalled, but hadn't gone silent, so it's probably just slower than was thought.
  pub readonly is_overrun: Bool = false,
  next_sequence: Size = 0,
  newest_acknowledged: Int = -1,
  // The missing flights before this one have been counted as drops.
  first_uncounted: Size = 0,
  // The flights before this one were charged to an allowance that has since been replaced.
  first_refundable: Size = 0,
  bytes_delivered: ByteCount = 0,
  // All that the link has been given, by sequence number, with none for a probe. This takes no
  // memory.
  pub readonly given: ProofOnly<List<Packet?>> = proof_only([]),
  // What the plan was charged for each of those.
  costs: ProofOnly<List<Int>> = proof_only([]),
}
  claim @given.size == @next_sequence and @newest_acknowledged < @next_sequence
  claim are_as_given(@in_flight.items(), @given) and are_as_given(@missing.items(), @given)
  claim @costs.size == @next_sequence and @first_refundable <= @next_sequence
  claim are_as_charged(@in_flight.items(), @costs) and are_as_charged(@missing.items(), @costs)
  // Nothing is awaited twice, or again once it has been acknowledged, reported or forgotten.
  claim every sequence: Int {
    times_in(@in_flight.items(), sequence) + times_in(@missing.items(), sequence) <= 1
  }
  claim every pub method {
    every sequence in 0..old @next_sequence { (old self).awaits(sequence) or not @awaits(sequence) }
  }
  // Reports can't make the allowance overflow.
  claim @meter.allowance
      + refundable(@in_flight.items(), @first_refundable)
      + refundable(@missing.items(), @first_refundable)
    <= Int.max_value()
  claim every pub method except [set_allowance] { @first_refundable == old @first_refundable }
  claim @health == :working or every flight in @in_flight.items() { flight.packet is none }
  claim @stalled_at is none or @health == :stalled
  // Nothing is overdue in its first 100 ms, whatever the estimates are.
  claim every flight in @in_flight.items() { flight.due >= flight.sent_at + 100ms }
  claim if @probe_budget.last_probe_at is some(probed_at) {
    @last_sent_at is some(sent_at) and probed_at <= sent_at
  }
  claim every pub method except [set_allowance, set_end, transmit, report_unsent] {
    @meter == old @meter
  }
  claim every pub method except [transmit] { @given == old @given and @costs == old @costs }
  claim every pub method except [transmit] { @probe_budget.sent == old @probe_budget.sent }
  // The claims on quiet links and on stalls are stated in terms of these two.
  claim every pub method except [transmit] { @last_sent_at == old @last_sent_at }
  claim every pub method except [acknowledge] { @newest_acknowledged == old @newest_acknowledged }
  claim every pub method except [give_up_overdue, report_unsent] {
    @drops.caught_at == old @drops.caught_at
  }
  claim every pub method except [acknowledge, give_up_overdue, report_unsent] {
    @health == old @health
  }
  claim every pub method except [transmit, acknowledge, give_up_overdue, report_unsent] {
    @in_flight == old @in_flight
  }

spec fn are_as_given(flights: [Flight], given: [Packet?]) -> Bool {
  every flight in flights {
    flight.sequence < given.size and given[flight.sequence] == flight.packet
  }
}

spec fn are_as_charged(flights: [Flight], costs: [Int]) -> Bool {
  every flight in flights {
    flight.sequence < costs.size and costs[flight.sequence] == flight.bytes
  }
}

spec fn times_in(flights: [Flight], sequence: Int) -> Int {
  claim result >= 0 and (result > 0) == has_flight(flights, sequence)

  flights.count(flight => flight.sequence == sequence)
}

spec fn refundable(flights: [Flight], first: Int) -> Int {
  flights.sum(flight => if flight.sequence >= first { flight.bytes } else { 0 })
}

// Returns what was charged for this sequence number, or 0 if the allowance has been set since.
pub spec fn Link.refund_for(self, sequence: Int) -> Int {
  if sequence < @first_refundable { 0 } else { @costs.get(sequence) else 0 }
}

// Returns how many copies of a packet the link is carrying. Those are the ones that it was given,
// and that haven't been acknowledged or taken as lost.
pub spec fn Link.copies_of(self, number: Size) -> Int {
  @in_flight.items().count(flight => flight.packet is some(packet) and packet.number == number)
}

// Says that the link still has each flight that it had before, unless that's overdue or the link
// has gone silent.
pub spec fn Link.has_kept_flights_of(self, before: Link, now: Moment) -> Bool {
  before.has_gone_silent(now) or every flight in before.in_flight.items() {
    flight.due < now or @in_flight.items().has(flight)
  }
}

pub spec fn Link.differs_only_in_estimate(self, before: Link) -> Bool {
  identical(self, Link { ..before, estimate: @estimate, restored_at: @restored_at })
}

pub spec fn Link.differs_only_in_hold(self, before: Link) -> Bool {
  identical(self, Link { ..before, meter: @meter })
    and @meter.allowance == before.meter.allowance
    and @meter.reserve == before.meter.reserve
    and @meter.overhead == before.meter.overhead
}

pub spec fn Link.has_been_quiet_for(self, time: Duration, now: Moment) -> Bool {
  then = @last_sent_at else return true
  now - then >= time
}

pub spec fn Link.has_just_sent(self, now: Moment) -> Bool {
  @last_sent_at == now and @in_flight.last()?.sent_at == now
}

// Says that this time isn't before any flight was sent.
pub spec fn Link.was_all_sent_by(self, now: Moment) -> Bool {
  (@last_sent_at else now) <= now
    and (every flight in @in_flight.items() { flight.sent_at <= now })
    and every flight in @missing.items() { flight.sent_at <= now }
}

// Says that an acknowledgment of this sequence number would count.
pub spec fn Link.awaits(self, sequence: Int) -> Bool {
  has_flight(@in_flight.items(), sequence) or has_flight(@missing.items(), sequence)
}

// Says that a report of this sequence number would count.
pub spec fn Link.awaits_report(self, sequence: Int, now: Moment) -> Bool {
  has_recent_flight(@in_flight.items(), sequence, now)
    or has_recent_flight(@missing.items(), sequence, now)
}

spec fn has_recent_flight(flights: [Flight], sequence: Int, now: Moment) -> Bool {
  any flight in flights { flight.sequence == sequence and now - flight.sent_at <= 10s }
}

pub spec fn Link.has_acknowledged_after(self, sequence: Int) -> Bool {
  sequence < @newest_acknowledged
}

// Returns the packet that was sent with this sequence number, if the link still carries that copy.
pub spec fn Link.packet_carried_as(self, sequence: Int) -> Packet? {
  if has_flight(@in_flight.items(), sequence) { try @given.get(sequence) } else { none }
}

pub spec fn Link.has_all_flights_of(self, before: Link) -> Bool {
  every flight in before.in_flight.items() { @in_flight.items().has(flight) }
}

// Says that the link still has each flight that it had before, except for this one.
pub spec fn Link.has_kept_flights_but(self, before: Link, sequence: Int) -> Bool {
  every flight in before.in_flight.items() {
    flight.sequence == sequence or @in_flight.items().has(flight)
  }
}

// Says that the link has been quiet for as long as before, and has as much left for probes.
pub spec fn Link.has_probe_timing_of(self, before: Link) -> Bool {
  @last_sent_at == before.last_sent_at and identical(@probe_budget, before.probe_budget)
}

spec fn has_flight(flights: [Flight], sequence: Int) -> Bool {
  any flight in flights { flight.sequence == sequence }
}

// Says that this is a probe that's still awaited, and that nothing after it has been acknowledged.
pub spec fn Link.awaits_probe(self, sequence: Int) -> Bool {
  0 <= sequence < @given.size
    and @given[sequence] is none
    and @awaits(sequence)
    and sequence >= @newest_acknowledged
}

// Says that a flight is overdue, as are all those before it, and that nothing after it has been
// acknowledged.
pub spec fn Link.has_gone_silent(self, now: Moment) -> Bool {
  flights = @in_flight.items()
  any index, flight in flights {
    flight.sequence >= @newest_acknowledged
      and every earlier in 0..=index { flights[earlier].due < now }
  }
}

pub fn Link.new(meter: Meter, usual_speed: Speed) -> Link {
  Link { meter, estimate: Estimate.new(usual_speed) }
}

pub fn Link.set_allowance(edit self, allowance: ByteCount, now: Moment) {
  claim every sequence: Int { @refund_for(sequence) == 0 }

  @meter.set_allowance(allowance, now)
  @first_refundable = @next_sequence
}

pub fn Link.set_end(edit self, end: Moment?, now: Moment) { @meter.set_end(end, now) }

// A flight is overtaken once a later one is acknowledged. It's then in no queue, and probably lost.
fn Link.is_overtaken(self, flight: Flight) -> Bool { flight.sequence < @newest_acknowledged }

// Returns when a link should have cleared these flights, leaving out those before `first_sequence`.
spec fn clear_time(
  flights: [Flight],
  first_sequence: Int,
  estimate: Estimate,
  now: Moment,
) -> Moment {
  last = flights.last() else return now - estimate.base_trip
  others = clear_time(flights[..flights.size - 1], first_sequence, estimate, now)
  if last.sequence < first_sequence { return others }
  max(others, last.sent_at) + estimate.time_to_send(last.bytes)
}

// Returns the backlog that was ahead of the link's newest flight, if that has only just been sent.
pub spec fn Link.backlog_before_last(self, now: Moment) -> Duration {
  ahead = @in_flight.items()[..max(@in_flight.size - 1, 0)]
  max(clear_time(ahead, @newest_acknowledged, @estimate, now) - now, 0s)
}

// Returns how long the link should take to clear what it has been given.
pub fn Link.backlog(self, now: Moment) -> Duration {
  claim result
    == max(clear_time(@in_flight.items(), @newest_acknowledged, @estimate, now) - now, 0s)

  // Whatever was cleared more than a base trip ago would have been acknowledged by now.
  var clear_at = now - @estimate.base_trip
  for done, flight in @in_flight {
    invariant clear_at
      == clear_time(@in_flight.items()[..done], @newest_acknowledged, @estimate, now)

    if @is_overtaken(flight) { continue }
    clear_at = max(clear_at, flight.sent_at) + @estimate.time_to_send(flight.bytes)
  }

  max(clear_at - now, 0s)
}

// Charges the plan for a packet, or for a probe of `probe_size` if there's none, and returns the
// sequence number that its acknowledgment has to give. Every byte that a link is given goes through
// here.
pub fn Link.transmit(
  edit self,
  packet: Packet?,
  now: Moment,
  probe_size: PacketSize = small_probe,
) -> Size {
  proved require @meter.can_afford(packet?.size else probe_size)
  proved require packet is none or @health == :working
  proved require packet is not none or @probe_budget.can_afford(probe_size, now)
  proved require @was_all_sent_by(now)
  claim @probe_budget.sent
    == if packet is none {
      old @probe_budget.sent + [SentProbe { at: now, size: probe_size }]
    } else {
      old @probe_budget.sent
    }

  claim result == (old @given).size and @given == old @given + [packet] and @awaits(result)
  claim @in_flight.size == old @in_flight.size + 1
  claim (old @in_flight).items().is_prefix_of(@in_flight.items()) and @has_all_flights_of(old self)
  claim every number: Size {
    @copies_of(number)
      == (old self).copies_of(number) + if packet?.number == number { 1 } else { 0 }
  }

  claim @has_just_sent(now) and @backlog_before_last(now) == (old self).backlog(now)
  claim @meter.has_terms_of(old @meter)
  claim @meter.allowance == old @meter.allowance - (packet?.size else probe_size) - @meter.overhead
  claim @costs == old @costs + [old @meter.allowance - @meter.allowance]

  size = packet?.size else probe_size
  var bytes_ahead = 0
  for flight in @in_flight {
    if not @is_overtaken(flight) { bytes_ahead = add_bytes(bytes_ahead, flight.bytes) }
  }

  sequence = @next_sequence
  backlog = @backlog(now)
  @in_flight.push_back(Flight {
    sequence,
    packet,
    bytes: @meter.cost(size),
    sent_at: now,
    due: now + @estimate.patience(backlog, @meter.cost(size)),
    health: @health,
    bytes_ahead,
    backlog,
    delivered_before: @bytes_delivered,
    pause: now - (@last_sent_at else now),
  })

  @meter.charge(size)
  if packet is none { @probe_budget.charge(size, now) }
  if packet is none and size == large_probe { @stopwatch.note_test(now) }
  @next_sequence += 1
  @given = proof_only(@given + [packet])
  @costs = proof_only(@costs + [@meter.cost(size)])
  @last_sent_at = now
  sequence
}

fn add_bytes(total: ByteCount, bytes: ByteCount) -> ByteCount {
  total.checked_add(bytes) else panic("no link carries 2^63 bytes")
}

fn Link.is_small_probe(self, flight: Flight) -> Bool {
  flight.packet is none and flight.bytes == @meter.cost(small_probe)
}

// Returns the packet that arrived, or none for a probe or a sequence number that isn't awaited.
// `is_alone` says that no other link is working.
pub fn Link.acknowledge(edit self, sequence: Int, now: Moment, is_alone: Bool = false) -> Packet? {
  proved require @was_all_sent_by(now)
  claim @was_all_sent_by(now) and not @awaits(sequence)
  claim if (old self).awaits(sequence) { result == @given[sequence] } else { result is none }
  claim @newest_acknowledged
    == if (old self).awaits(sequence) {
      max(old @newest_acknowledged, sequence)
    } else {
      old @newest_acknowledged
    }

  claim @health == if (old self).awaits_probe(sequence) { :working } else { old @health }
  claim every number: Size {
    result?.number == number or @copies_of(number) == (old self).copies_of(number)
  }

  awaited = remove_flight(edit @in_flight, sequence)
  flight = try (awaited else remove_flight(edit @missing, sequence))
  @bytes_delivered = add_bytes(@bytes_delivered, flight.bytes)
  gap = now - (@last_heard_at else flight.sent_at)
  if @can_time(flight) { @note_timing(flight, gap, now, is_alone) }
  (@last_heard_at, @was_small_probe_heard_last) = (now, @is_small_probe(flight))
  sample = Sample {
    round_trip: now - flight.sent_at,
    bytes: flight.bytes,
    bytes_ahead: flight.bytes_ahead,
    bytes_delivered: @bytes_delivered - flight.delivered_before,
    backlog: flight.backlog,
    scatter: @stopwatch.scatter,
    is_cramped: is_alone and @was_urgent(flight),
  }

  if flight.packet is none {
    if not @is_overtaken(flight) {
      if @is_small_probe(flight) { @note_probe(flight, sample.round_trip, gap, is_alone) }
      (@health, @stalled_at, @is_overrun) = (:working, none, false)
    }
  } else if awaited is not none {
    @estimate.note_delivery(sample)
  } else {
    // Its delay was the stall's, and says nothing about the link's next packet.
    @estimate.note_speed(sample)
  }

  if flight.packet is not none { @drops.note_delivery(flight.bytes, now) }
  @newest_acknowledged = max(@newest_acknowledged, sequence)
  flight.packet
}

// Returns whether a flight was an essential packet with less than two base trips to arrive in.
fn Link.was_urgent(self, flight: Flight) -> Bool {
  packet = flight.packet else return false
  packet.importance != :optional and packet.deadline - flight.sent_at < @estimate.base_trip * 2
}

// Returns whether this flight's acknowledgment shows how long the link took over it.
fn Link.can_time(self, flight: Flight) -> Bool {
  if @is_small_probe(flight) or flight.sequence != @newest_acknowledged + 1 { return false }
  predicted = @estimate.time_to_send(flight.bytes)
  if flight.bytes < 600 and predicted < 15ms { return false }

  // One that's sent by itself could be late from a longer path, unless a probe has just measured
  // that. If the link is slow already, it's likelier to have slowed further.
  flight.pause <= predicted + tick or @was_small_probe_heard_last or @estimate.is_slow()
}

// The link started on a flight once it had that, and had finished with the one ahead.
fn Link.note_timing(edit self, flight: Flight, gap: Duration, now: Moment, is_alone: Bool) {
  taken = min(gap, @estimate.time_on_link(now - flight.sent_at))
  @stopwatch.note(Timing { bytes: flight.bytes, taken })
  if flight.packet is not none and @estimate.time_to_send(flight.bytes) >= 20ms {
    @stopwatch.note_test(now)
  }

  verdict = @stopwatch.verdict(F64(@estimate.speed)) else return

  // With no other link to take its packets, it's better to try one that might be late.
  if not (is_alone and verdict is :slower(_)) { @estimate.note_verdict(verdict) }
}

// `gap` is the time since the link's previous acknowledgment.
fn Link.note_probe(edit self, probe: Flight, round_trip: Duration, gap: Duration, is_alone: Bool) {
  proved require round_trip >= 0s

  // A probe that caught up with the flight ahead of it waited in a queue, and not on a longer path.
  was_queued = gap < round_trip and gap < probe.pause / 2
  path_trip = if was_queued { min(round_trip, @estimate.probe_trip) } else { round_trip }
  @estimate.note_probe(path_trip, @meter.cost(small_probe))

  // Too high a guess would take packets that other links could deliver, so it's only made if there
  // are none. A link that has just stalled may have done so from being given too much.
  if is_alone and probe.health == :working { @estimate.restore_speed() }
}

fn find_flight(flights: Deque<Flight>, sequence: Int) -> Flight? {
  claim match result {
    some(flight) => flight.sequence == sequence
      and flights.items().has(flight)
      and (times_in(flights.items(), sequence) > 1
        or every other in flights.items() { other.sequence != sequence or other == flight })
    none => not has_flight(flights.items(), sequence)
  }

  for flight in flights {
    if flight.sequence == sequence { return flight }
  }

  none
}

fn remove_flight(edit flights: Deque<Flight>, sequence: Int) -> Flight? {
  claim match result {
    some(flight) => flight.sequence == sequence and any index, each in (old flights).items() {
      each == flight and flights.items() == (old flights).items().without(index)
    }
    none => flights == old flights and not has_flight(flights.items(), sequence)
  }

  claim times_in(flights.items(), sequence) == max(times_in((old flights).items(), sequence) - 1, 0)

  for index in 0..flights.size {
    if flights[index].sequence == sequence { return flights.remove(index) }
  }

  none
}

// Stops waiting for the flights that are overdue, and returns their packets. One that was overtaken
// is just a loss. If nothing has got past it, the link has stalled, and all that it has is given
// up.
pub fn Link.give_up_overdue(edit self, now: Moment) -> List<Packet> {
  claim every packet in result { @given.has(some(packet)) }
  claim @health == if (old self).has_gone_silent(now) { :stalled } else { old @health }
  claim @has_kept_flights_of(old self, now)
  claim if (old self).was_all_sent_by(now) { @was_all_sent_by(now) }
  claim every number: Size {
    @copies_of(number) + result.count(packet => packet.number == number)
      == (old self).copies_of(number)
  }

  while @missing.first() is some(oldest) and now - oldest.sent_at > memory { @missing.pop_front() }

  spec flights = @in_flight.items()
  var lost = List<Packet>(), has_stalled = false
  while @in_flight.first() is some(oldest) and (has_stalled or oldest.due < now) {
    invariant @in_flight.items() == flights[flights.size - @in_flight.size..]
    invariant if has_stalled {
      (old self).has_gone_silent(now)
    } else {
      every index in 0..flights.size - @in_flight.size {
        flights[index].due < now and flights[index].sequence < @newest_acknowledged
      }
    }

    if @is_overtaken(oldest) { @estimate.note_loss() } else { has_stalled = true }
    if oldest.packet is some(packet) { lost.push(packet) }
    @missing.push_back(oldest)
    @in_flight.pop_front()
  }

  if has_stalled {
    (@health, @stalled_at) = (:stalled, @stalled_at else now)
    @is_overrun = @last_heard_at is some(heard_at) and now - heard_at < 100ms
  }

  @count_drops(now)
  lost
}

// What a report has undone.
pub data Unsent {
  // What never left. This is none for a probe.
  packet: Packet?,
  // The packets that the link was carrying until then, and no longer is.
  lost: List<Packet>,
}

// Forgets a flight that never left, gives back its cost, and stalls the link unless something later
// has got through. Returns none, and changes nothing, if the flight isn't awaited or is too old.
pub fn Link.report_unsent(edit self, sequence: Int, now: Moment) -> Unsent? {
  claim (result is not none) == (old self).awaits_report(sequence, now)
  claim if result is none { identical(self, old self) }
  claim if (old self).was_all_sent_by(now) { @was_all_sent_by(now) }
  claim @has_probe_timing_of(old self) and @meter.has_terms_of(old @meter)
  claim if result is some(unsent) {
    0 <= sequence < @given.size
      and unsent.packet == @given[sequence]
      and not @awaits(sequence)
      and @meter.allowance == old @meter.allowance + @refund_for(sequence)
      and if @has_acknowledged_after(sequence) {
        @health == old @health and @has_kept_flights_but(old self, sequence)
      } else {
        @health == :stalled
      }
  }

  claim if result is some(unsent) {
    (every packet in unsent.lost { @given.has(some(packet)) })
      and (if (old self).packet_carried_as(sequence) is some(packet) { unsent.lost.has(packet) })
      and every number: Size {
        @copies_of(number) + unsent.lost.count(packet => packet.number == number)
          == (old self).copies_of(number)
      }
  }

  carried = find_flight(@in_flight, sequence)
  flight = try (carried else find_flight(@missing, sequence))
  if now - flight.sent_at > memory { return none }

  var lost = List<Packet>()
  if carried is none {
    // This copy has been given up already, and the link may be carrying a newer one.
    _ = remove_flight(edit @missing, sequence)
  } else {
    _ = remove_flight(edit @in_flight, sequence)
    if flight.packet is some(packet) { lost.push(packet) }
  }

  if sequence >= @first_refundable { @meter.refund(flight.bytes) }

  // A link that keeps refusing packets spoils a stream as one that drops them does.
  if flight.packet is not none and sequence >= @first_uncounted {
    @drops.note_drop(flight.bytes, now)
  }

  if not @is_overtaken(flight) {
    while @in_flight.pop_front() is some(oldest) {
      invariant every number: Size {
        @copies_of(number) + lost.count(packet => packet.number == number)
          == (old self).copies_of(number)
      }

      if oldest.packet is some(packet) { lost.push(packet) }
      @missing.push_back(oldest)
    }

    (@health, @stalled_at, @is_overrun) = (:stalled, @stalled_at else now, false)
  }

  Unsent { packet: flight.packet, lost }
}

// A packet that was given up in a stall may just be held up, so it isn't a drop until it has been
// overtaken too.
fn Link.count_drops(edit self, now: Moment) {
  var start = @missing.size
  while start > 0 and @missing[start - 1].sequence >= @first_uncounted { start -= 1 }
  for index in start..@missing.size {
    flight = @missing[index]
    if not @is_overtaken(flight) or now <= flight.due { return }
    if flight.packet is not none { @drops.note_drop(flight.bytes, now) }
    @first_uncounted = flight.sequence + 1
  }
}

// Returns whether the link is stalled, and that isn't from being overrun or from dropping packets.
pub fn Link.has_cut_out(self, now: Moment) -> Bool {
  @health == :stalled and not @is_overrun and not @drops.is_resting(now)
}

// Notes that an essential packet was dropped for want of a link. A plan that can't pay for a large
// probe has no other way to show that it has recovered, so if it was idle it gets another chance.
pub fn Link.note_drop(edit self, now: Moment) {
  if @meter.can_spare(large_probe) or not @in_flight.is_empty() { return }
  if @restored_at is some(then) and now - then < 1s { return }
  @restored_at = now
  @estimate.restore_untested_speed()
}

// Returns the size of the probe that the link should be given now, if any.
pub fn Link.probe_to_send(self, now: Moment) -> PacketSize? {
  if @wants_probe(now) { small_probe } else if @wants_large_probe(now) { large_probe } else { none }
}

// A slow link may be given no packets that could show it has recovered. A large probe goes right
// behind something else, so the gap between their answers is its own time, whatever the path's is.
fn Link.wants_large_probe(self, now: Moment) -> Bool {
  @health == :working
    and @estimate.is_slow()
    and @last_sent_at is some(then)
    and now - then < tick
    and @stopwatch.needs_test(F64(@estimate.speed), now)
    and @meter.can_spare(large_probe)
    and @probe_budget.can_afford(large_probe, now)
}

// Returns whether the link has been quiet for long enough to be tested, and can pay for that.
pub fn Link.wants_probe(self, now: Moment) -> Bool {
  if not @meter.can_afford(small_probe) { return false }
  last_sent_at = @last_sent_at else return true
  now - last_sent_at >= @probe_interval(now)
}

// Most stalls are short, so a link is watched closely at first.
fn Link.probe_interval(self, now: Moment) -> Duration {
  if @stalled_at is some(start) and now - start < 5s { return 250ms }
  if @meter.is_nearly_used_up() { 5s } else { 1s }
}
