// Spreads a live video's packets over several unreliable mobile connections. The caller keeps the
// encoder, the sockets and the clock. It describes each packet to `submit`, passes on each
// acknowledgment, reports each datagram that never left, and does what `next` says.

// A panic would end the caller's stream.
must only panic explicitly

part terms, proofs/bonder

import ./parts/advisor { Advice, Advisor }
import ./parts/estimate { Speed }
import ./parts/link { Health, Link }
import ./parts/meter { ByteCount, Meter, Overhead, PacketSize }
import ./parts/pacer { Supply }
import ./parts/packet { Importance, Packet }
import ./parts/probe_budget { SentProbe, cost_in_minute }
import ./parts/queues { Held, Queues, is_as_submitted }
import ./parts/routing

// A link's data plan.
pub data Plan {
  // How many bytes are left.
  allowance: Int,
  // The plan is nearly used up once only this many are left, and is then kept for essential
  // packets.
  reserve: Int,
  // What the carrier bills for each packet beyond its size: all headers, and the acknowledgment.
  overhead: Int,
  // A first guess at the link's speed, in bytes per second.
  usual_speed: Int,
}

// Why a call was refused. A refused call changes nothing.
pub type Problem =
  | unknown_link
  // An allowance or a reserve is below zero.
  | negative_allowance
  // The overhead isn't from 0 to 65,535.
  | bad_overhead
  // The speed isn't from 1,000 to 12,500,000,000.
  | bad_speed
  // The size isn't from 1 to 65,535.
  | bad_size
  // The deadline is more than 2^59 microseconds from zero, which is about 18,000 years.
  | bad_deadline
  // The stream's end is more than 2^59 microseconds from zero.
  | bad_end

// Send this packet on this link now. The receiver acknowledges it by the link and the sequence.
pub data Send { packet: Size, link: Size, sequence: Size }

// Send `size` bytes of anything on this link now, to be acknowledged as a packet is. That's at most
// 1,200 bytes, and it's timed, so don't compress it.
pub data Probe { link: Size, sequence: Size, size: PacketSize }

// A packet is `unconfirmed` if it was sent but not acknowledged by its deadline, so it may still
// have arrived. It's `dropped` if it was never sent, or every copy was reported as unsent.
pub type Outcome = delivered | unconfirmed | dropped

// This packet will never be asked for again, so its buffer can be freed.
pub data Release { packet: Size, outcome: Outcome }

pub type Action =
  | idle
  | send(Send)
  | probe(Probe)
  | release(Release)
  // The links can't keep up, on average or with its key frames, or the data won't last until the
  // end. Set the encoder to at most this many bytes per second, or as near as it goes. It's 0 if
  // every link is stalled or out of data.
  | lower_rate(Int)
  // The links are keeping up. If the encoder is below this many bytes per second, it may go up to
  // it. If it has stopped, it can start again at this rate, or as near as it goes.
  | raise_rate(Int)

pub data LinkStatus {
  health: Health,
  allowance: ByteCount,
  is_nearly_used_up: Bool,
  // In bytes per second. A link that has had little to carry may be faster than this.
  speed: Speed,
  round_trip: Duration,
  // How long the link should take to clear what it has been given.
  backlog: Duration,
  // The share of recent packets that were lost, from 0 to 1.
  loss: F64,
  // How many bytes beyond the reserve are being kept for later in the stream. This can be more than
  // the plan has, if essential packets have been using them.
  held_back: ByteCount,
}

// One stream's links and packets.
pub type Bonder {
  links: List<Link> = [],
  queues: Queues,
  advisor: Advisor,
  // The numbers of packets that were acknowledged, and are still to be released.
  delivered: Deque<Size> = Deque(),
  // The latest time that the caller has given, so that time never runs backward here.
  now: Moment,
  // When the stream has to last until. Pacing is on while the clock is before this.
  end: Moment? = none,
  // What `next` has returned so far. This takes no memory.
  history: ProofOnly<History> = proof_only(History {}),
}
  // **Release.** A packet that has been submitted is in just one place: in the queues, delivered or
  // released. So none is mislaid, and none is released twice.
  claim every number: Size {
    (if @queues.by_number.has(number) { 1 } else { 0 })
        + @delivered.items().count_of(number)
        + @history.released.count_of(number)
      == if number < @queues.submitted.size { 1 } else { 0 }
  }
  claim every link in @links {
    every given in link.given {
      if given is some(packet) { is_as_submitted(packet, @queues.submitted) }
    }
  }
  claim every link in @links { link.was_all_sent_by(@now) }
  // **Duplicates.** A packet's record names just the links that are carrying it.
  claim every number: Size {
    if @queues.by_number.get(number) is some(held) {
      held.carriers.are_among(@links.size)
        and every index, link in @links { link.copies_of(number) == held.carriers.copies_on(index) }
    }
  }
  // **Probes.** With an overhead of 80, they cost a link at most 30,000 bytes in any minute.
  claim every link in @links {
    every start: Moment { cost_in_minute(link.probe_budget.sent, start) <= 30_000 }
  }
  // **Pacing.** Every plan's hold has begun, and runs to the stream's end.
  claim every link in @links {
    link.meter.hold?.end == @end and (link.meter.hold?.since else @now) <= @now
  }
  // **Advice.** The advisor allows for all that has happened.
  claim if @history.advised_at is some(then) { then <= @advisor.reviewed_at() }
  claim if @history.strained_at is some(then) {
    then <= @now and @advisor.allows_for_strain_at(then)
  }
  claim every packet in @queues.submitted {
    packet.submitted_at <= @now and @advisor.allows_for_offer_at(packet.submitted_at)
  }
  claim if @advisor.was_lowered { @history.was_ever_lowered }

// Each export that edits a bonder claims what it does to the plans, `submitted` and `history`. A
// `claim every pub method` would be shorter, but the C header lists those as not proved, even when
// they are. test/new_calls.sh proves those of a copy, so that no new call is left out.

// Times are microseconds on any one clock that doesn't jump, such as CLOCK_MONOTONIC.
export fn Bonder.new(now: Moment) -> Bonder {
  Bonder { queues: Queues.new(), advisor: Advisor.new(now), now }
}

// Adds a link, and returns its number. Links are numbered from 0.
export fn Bonder.add_link(edit self, plan: Plan) -> Size fails Problem {
  claim succeeds
    == (plan.allowance >= 0
      and plan.reserve >= 0
      and 0 <= plan.overhead <= 65_535
      and 1_000 <= plan.usual_speed <= 12_500_000_000)
  claim @links.size == old @links.size + if succeeds { 1 } else { 0 }
  claim has_same_meters(@links[..old @links.size], old @links)
  claim if succeeds {
    result == old @links.size
      and @links[result].meter.allowance == plan.allowance
      and @links[result].meter.reserve == plan.reserve
      and @links[result].meter.overhead == plan.overhead
      and has_new_hold(@links[result].meter, @end, @now)
  }

  claim has_same_health(@links[..old @links.size], old @links)
  claim has_same_probes(@links[..old @links.size], old @links)
  claim has_same_copies(@links[..old @links.size], old @links, @queues)
  claim if succeeds { @links[result].health == :untested }
  claim @queues.submitted == old @queues.submitted and @history == old @history
  claim @delivered == old @delivered and @now == old @now and identical(@advisor, old @advisor)

  allowance = ByteCount.of(plan.allowance) else fail :negative_allowance
  reserve = ByteCount.of(plan.reserve) else fail :negative_allowance
  overhead = Overhead.of(plan.overhead) else fail :bad_overhead
  speed = Speed.of(plan.usual_speed) else fail :bad_speed
  var meter = Meter.new(allowance, reserve, overhead)
  meter.set_end(@end, @now)
  @links.push(Link.new(meter, speed))
  @links.size - 1
}

// Replaces what a plan has left, as after a top-up. While pacing is on, what the plan holds back
// changes by as much as its spare data does, to between zero and all of that.
export fn Bonder.set_allowance(edit self, link: Int, allowance: Int) fails Problem {
  claim fails == not (0 <= link < @links.size and allowance >= 0)
  claim @links.size == old @links.size
  claim every index, after in @links {
    before = (old @links)[index].meter
    if succeeds and index == link {
      after.meter.allowance == allowance
        and after.meter.reserve == before.reserve
        and after.meter.overhead == before.overhead
        and has_adjusted_hold(after.meter, before, @now)
        and every sequence: Int { after.refund_for(sequence) == 0 }
    } else {
      after.meter == before
    }
  }

  claim has_same_health(@links, old @links) and has_same_copies(@links, old @links, @queues)
  claim has_same_probes(@links, old @links)
  claim @queues.submitted == old @queues.submitted and @history == old @history
  claim @delivered == old @delivered and @now == old @now and identical(@advisor, old @advisor)

  if not 0 <= link < @links.size { fail :unknown_link }
  @links[link].set_allowance(ByteCount.of(allowance) else fail :negative_allowance, @now)
}

// Says when the stream has to last until, in microseconds on the same clock as `now`. Each plan
// then holds back all but 1,000,000 bytes of what it has beyond its reserve, and lets that go
// evenly. The same end again only moves the clock, and one that isn't after the clock turns pacing
// off.
export fn Bonder.set_end(edit self, end: Int, now: Moment) fails Problem {
  claim succeeds == (-(1 << 59) <= end <= 1 << 59)
  claim if fails { identical(self, old self) }
  claim if succeeds {
    @now == max(old @now, now) and @end == Moment.checked_from_micros(end)
  }

  claim if @end == old @end { identical(@links, old @links) }
  claim @links.size == old @links.size
  claim every index, link in @links {
    link.differs_only_in_hold((old @links)[index])
      and (@end == old @end or has_new_hold(link.meter, @end, @now))
  }

  claim identical(self, Bonder { ..old self, links: @links, now: @now, end: @end })

  time = Moment.checked_from_micros(end) else fail :bad_end
  @now = max(@now, now)
  if @end == time { return }
  @end = time
  for edit link in @links { link.set_end(time, @now) }
}

// Queues a packet that has to reach the receiver by `deadline`, and returns its number. Packets
// are numbered from 0. Keep its contents until `next` releases that number. The deadline is in
// microseconds on the same clock as `now`, and may be any number, since one that's too far away is
// refused.
export fn Bonder.submit(
  edit self,
  bytes: Int,
  importance: Importance,
  deadline: Int,
  now: Moment,
) -> Size fails Problem {
  claim succeeds == (1 <= bytes <= 65_535 and -(1 << 59) <= deadline <= 1 << 59)
  claim if succeeds {
    result == (old @queues.submitted).size
      and Moment.checked_from_micros(deadline) is some(due)
      and @queues.submitted
        == old @queues.submitted
          + [Packet { number: result, size: bytes, importance, submitted_at: @now, deadline: due }]
  }

  claim if fails { identical(self, old self) }
  claim if succeeds {
    @advisor.largest_offer() == max((old @advisor).largest_offer(), bytes)
  }

  claim @history == old @history and @delivered == old @delivered
  claim if succeeds { @now == max(old @now, now) }
  claim identical(@links, old @links)

  size = PacketSize.of(bytes) else fail :bad_size
  due = Moment.checked_from_micros(deadline) else fail :bad_deadline
  @now = max(@now, now)
  @advisor.note_offer(size, due - @now)
  burst = @advisor.add_to_burst(size, importance, due, @now)
  @queues.admit(size, importance, due, burst, @now)
}

// Reports that the receiver got a packet or a probe. These numbers come from the network, so any
// are accepted, and unknown or repeated ones are ignored.
export fn Bonder.acknowledge(edit self, link: Int, sequence: Int, now: Moment) {
  claim has_same_meters(@links, old @links) and has_same_copies(@links, old @links, @queues)
  claim has_same_probes(@links, old @links)
  claim @queues.submitted == old @queues.submitted and @history == old @history
  claim @now == max(old @now, now) and @advisor.largest_offer() == (old @advisor).largest_offer()

  // **Release.** An acknowledgment that's awaited delivers its own packet, and no other.
  claim match (old self).packet_awaited_as(link, sequence) {
    some(number) => @delivered.items() == (old @delivered).items() + [number]
    none => @delivered == old @delivered
  }

  // **Reports.** Once a datagram has been acknowledged, a report of it doesn't count.
  claim if 0 <= link < @links.size { not @links[link].awaits(sequence) }

  // **Stalls.** A link is marked as working just when it answers a probe.
  claim every index, before in old @links {
    @links[index].health
      == if index == link and before.awaits_probe(sequence) { :working } else { before.health }
  }

  @now = max(@now, now)
  if not 0 <= link < @links.size { return }
  working = @links.count(each => each.health == :working)
  is_alone = working == if @links[link].health == :working { 1 } else { 0 }
  packet = @links[link].acknowledge(sequence, @now, is_alone) else return
  delay = @links[link].estimate.time_to_return()
  if @queues.remove(packet) is some(held) {
    @delivered.push_back(packet.number)
    @advisor.burst_limit.note_acknowledgment(held, delay, @now)
  } else {
    @advisor.burst_limit.note_late_acknowledgment(packet.number, delay, @now)
  }
}

// Reports that a packet or a probe never left, as when its socket refuses it. The plan gets back
// what that cost, unless its allowance has been set since. The link stalls, unless something later
// has been acknowledged on it, and `next` sends the packet again if it can. Only the first report
// or acknowledgment of a datagram counts, for ten seconds after the send. Unknown numbers are
// ignored.
export fn Bonder.report_unsent(edit self, link: Int, sequence: Int, now: Moment) {
  claim @queues.submitted == old @queues.submitted and @history == old @history
  claim @delivered == old @delivered and has_same_probes(@links, old @links)
  claim @now == max(old @now, now) and @advisor.largest_offer() == (old @advisor).largest_offer()

  // **Reports.** One that doesn't count only moves the clock, and none changes another link.
  claim if not (old self).awaits_report(link, sequence, @now) {
    identical(self, Bonder { ..old self, now: @now })
  }

  claim every index, before in old @links { index == link or identical(@links[index], before) }

  // One that counts is the last word on its datagram. The plan gets back just what that cost, and
  // the link stalls unless something later has been acknowledged.
  claim if (old self).awaits_report(link, sequence, @now) {
    (before, after) = ((old @links)[link], @links[link])
    not after.awaits(sequence)
      and after.given == before.given
      and after.has_probe_timing_of(before)
      and after.meter.has_terms_of(before.meter)
      and after.meter.allowance == before.meter.allowance + before.refund_for(sequence)
      and if before.has_acknowledged_after(sequence) {
        after.health == before.health and after.has_kept_flights_but(before, sequence)
      } else {
        after.health == :stalled
      }
  }

  // The link no longer carries the packet, so the claim on progress in `next` says that it goes
  // again if it can.
  claim if (old self).awaits_report(link, sequence, @now)
      and (old @links)[link].packet_carried_as(sequence) is some(packet)
      and @queues.by_number.has(packet.number) {
    @links[link].copies_of(packet.number) == 0
  }

  @now = max(@now, now)
  if not 0 <= link < @links.size { return }
  was_working = @links[link].health == :working
  was_resting = @links[link].drops.is_resting(@now)
  unsent = @links[link].report_unsent(sequence, @now) else return
  @queues.note_lost(unsent.lost, link)
  if unsent.packet is some(packet) { @queues.note_unsent(packet) }
  if not was_resting and @links[link].drops.is_resting(@now) { @advisor.note_rest(@now) }
  if was_working and @links[link].has_cut_out(@now) { @advisor.burst_limit.note_stall(@now) }
}

// Returns the next thing to do. Call it until it returns `idle`, every 5 ms or so and after each
// batch of packets. Report the acknowledgments that have come in first, or links will look stalled.
export fn Bonder.next(edit self, now: Moment) -> Action {
  claim @now == max(old @now, now)
  claim @history == (old @history).after(result, @links, @now)
  claim @queues.submitted == old @queues.submitted
  claim if result is :send(send) {
    send.link < @links.size and send.packet < @queues.submitted.size
  }

  claim if result is :probe(probe) { probe.link < @links.size }

  // **Allowance.** Whatever a link is given comes off its allowance, and is never more than that.
  claim is_billed(result, @links, old @links, @queues.submitted)
  claim every index, link in old @links {
    bill(result, index, link.meter.overhead, @queues.submitted) <= link.meter.allowance
  }

  // **Release.** A packet is released just once, and is never asked for afterward. One that's
  // acknowledged or past its deadline is released before anything else is done, and no other is.
  claim if result is :release(release) { not (old @history).released.has(release.packet) }
  claim if result is :send(send) { not @history.released.has(send.packet) }
  claim if result is not :release(_) { @has_nothing_to_release() }
  claim every number in @delivered.items() { (old @delivered).items().has(number) }
  claim if result is :release(release) {
    release.packet < @queues.submitted.size
      and if release.outcome == :delivered {
        (old @delivered).items().has(release.packet)
      } else {
        @queues.submitted[release.packet].deadline < @now
      }
  }

  // **Progress.** It isn't idle while a packet can go or a link needs a probe. That includes a
  // packet that a stalled link was carrying, and one that only a resting link can deliver.
  claim if result is :idle | :lower_rate(_) | :raise_rate(_) { @has_nothing_to_send() }
  claim if result == :idle {
    every link in @links { not needs_probe(link, @now) }
  }

  // **Probes.** Each counts toward its link's limit. A large one never uses a reserve, and a small
  // one only goes on a link that has been quiet.
  claim are_probes_counted(result, @links, old @links, @now)
  claim if result is :probe(probe) {
    after = @links[probe.link]
    if probe.size == 1200 {
      after.meter.allowance >= after.meter.reserve
    } else {
      probe.size == 16
        and (old @links)[probe.link].has_been_quiet_for(
          least_quiet(after, (old @links)[probe.link].meter),
          @now,
        )
    }
  }

  // **Deadline.**
  claim if result is :send(send) { now <= @queues.submitted[send.packet].deadline }

  // **Priority.** An optional packet only gets a link that could have delivered no waiting
  // essential one. Whatever the estimates are, it doesn't leave behind one that's no larger and no
  // more urgent.
  claim if result is :send(send) and @queues.submitted[send.packet].importance == :optional {
    @took_no_essential_room(@queues.submitted[send.packet], @links[send.link])
      and @has_only_harder_essentials(@queues.submitted[send.packet])
  }

  // **Stalls.** Packets only go on working links. A link is marked as stalled just when it has gone
  // silent, which is looked for once there's nothing to release.
  claim if result is :send(send) { @links[send.link].health == :working }
  claim every index, before in old @links {
    @links[index].health
      == if result is not :release(_) and before.has_gone_silent(@now) {
        :stalled
      } else {
        before.health
      }
  }

  // A sequence number is never used twice on a link, and is kept with what it was used for.
  claim is_recorded(result, @links, old @links, @queues.submitted)
  claim if result is :send(Send { link, .. }) | :probe(Probe { link, .. }) {
    @links[link].has_just_sent(@now)
  }

  // **Duplicates.** A link is never given a packet that it's still carrying. If another link is
  // carrying it, it's critical, no third link has it, and it doesn't use the reserve.
  claim if result is :send(send) { is_fair_copy(send, @links, @queues.submitted[send.packet]) }

  // A link goes on carrying what it was given until that's overdue, or the link goes silent.
  claim every index, before in old @links { @links[index].has_kept_flights_of(before, @now) }

  // **Reserve.**
  claim if result is :send(send) and @queues.submitted[send.packet].importance == :optional {
    @links[send.link].meter.allowance >= @links[send.link].meter.reserve
  }

  // A plan that's nearly used up only gets a packet that can't wait for another plan.
  claim if result is :send(send) { @has_spared_reserve(send) }

  // **Pacing.** Optional packets and duplicates never spend data that's held back.
  claim if result is :send(send) and @is_extra(send) { has_all_held_back(@links, send.link, @now) }

  // Other packets only do if they can't wait for another plan. The claim on progress says that they
  // then go.
  claim if result is :send(send) {
    has_spared_held_back(@links, send.link, @queues.submitted[send.packet], @now)
  }

  // **Advice.** It comes at most twice a second.
  claim if result is :lower_rate(rate) | :raise_rate(rate) {
    rate >= 0 and is_at_least_ago((old @history).advised_at, 500ms, @now)
  }

  // The rate only goes up if for two seconds no packet has been dropped or has used a reserve. A
  // working link has to have data beyond its reserve, except to restart an encoder at 8,000.
  claim if result is :raise_rate(rate) {
    is_at_least_ago(@history.strained_at, 2s, @now)
      and (has_data_to_spare(@links) or (rate == 8000 and @may_restart()))
  }

  // It goes down to 0 if no working link can pay for the largest packet since the last review.
  claim @advisor.reviewed_at() == @now or @advisor.largest_offer() == (old @advisor).largest_offer()
  claim if result is :lower_rate(rate) and can_take_none(@links, (old @advisor).largest_offer()) {
    rate == 0
  }

  @now = max(@now, now)
  if @next_release() is some(release) { return :release(release) }
  @requeue_lost()
  if @next_send() is some(send) { return :send(send) }
  if @next_probe() is some(probe) { return :probe(probe) }

  match @next_advice() {
    some(:lower(rate)) => :lower_rate(rate)
    some(:raise(rate)) => :raise_rate(rate)
    none => :idle
  }
}

// Returns what's known of a link, or none if there's no such link.
export fn Bonder.link_status(self, link: Int) -> LinkStatus? {
  claim match result {
    some(status) => 0 <= link < @links.size
      and status.health == @links[link].health
      and status.allowance == @links[link].meter.allowance
      and status.held_back == held_back(@links[link].meter, @now)
    none => not 0 <= link < @links.size
  }

  found = try @links.get(link)
  LinkStatus {
    health: found.health,
    allowance: found.meter.allowance,
    is_nearly_used_up: found.meter.is_nearly_used_up(),
    speed: found.estimate.speed,
    round_trip: found.estimate.round_trip,
    backlog: found.backlog(@now),
    loss: found.estimate.loss,
    held_back: found.meter.held_back(@now),
  }
}

fn Bonder.next_release(edit self) -> Release? {
  if @delivered.pop_front() is some(packet) {
    @history = proof_only(@history.after_release(packet, false, @now))
    return Release { packet, outcome: :delivered }
  }

  held = try @queues.remove_expired(@now)
  @history = proof_only(@history.after_release(held.packet.number, not held.was_sent(), @now))
  if not held.was_sent() { @advisor.note_strain() }
  if not held.was_sent() and held.packet.importance != :optional { note_drop(edit @links, @now) }
  @advisor.burst_limit.note_expiry(held)
  Release {
    packet: held.packet.number,
    outcome: if held.was_sent() { :unconfirmed } else { :dropped },
  }
}

fn note_drop(edit links: List<Link>, now: Moment) {
  claim links.size == old links.size
  claim every index, link in links { link.differs_only_in_estimate((old links)[index]) }

  for edit link in links { link.note_drop(now) }
}

fn Bonder.requeue_lost(edit self) {
  claim every number: Size {
    @queues.by_number.has(number) == (old @queues).by_number.has(number)
  }

  claim has_same_meters(@links, old @links) and has_same_probes(@links, old @links)
  claim is_recorded(:idle, @links, old @links, @queues.submitted)
  claim every index, before in old @links { @links[index].has_kept_flights_of(before, @now) }
  claim every index, before in old @links {
    @links[index].health == if before.has_gone_silent(@now) { :stalled } else { before.health }
  }

  for link in 0..@links.size {
    invariant @links.size == old @links.size
      and every index in link..@links.size { identical(@links[index], (old @links)[index]) }

    was_working = @links[link].health == :working
    was_resting = @links[link].drops.is_resting(@now)
    @queues.note_lost(@links[link].give_up_overdue(@now), link)
    if not was_resting and @links[link].drops.is_resting(@now) { @advisor.note_rest(@now) }
    if was_working and @links[link].has_cut_out(@now) { @advisor.burst_limit.note_stall(@now) }
  }
}

fn Bonder.next_send(edit self) -> Send? {
  proved require @has_nothing_to_release()
  claim has_all_flights(@links, old @links)
  claim if result is none { @has_nothing_to_send() }
  claim match result {
    some(send) => send.link < @links.size
      and send.packet < @queues.submitted.size
      and is_billed(:send(send), @links, old @links, @queues.submitted)
      and is_recorded(:send(send), @links, old @links, @queues.submitted)
      and is_fair_copy(send, @links, @queues.submitted[send.packet])
      and @has_spared_reserve(send)
      and has_spared_held_back(@links, send.link, @queues.submitted[send.packet], @now)
      and (not @is_extra(send) or has_all_held_back(@links, send.link, @now))
      and has_same_probes(@links, old @links)
      and @history == (old @history).after(:send(send), @links, @now)
    none => identical(self, old self)
  }

  claim if result is some(send) and @queues.submitted[send.packet].importance == :optional {
    @took_no_essential_room(@queues.submitted[send.packet], @links[send.link])
      and @has_only_harder_essentials(@queues.submitted[send.packet])
  }

  routes = routing.working_routes(@links, @now)
  choice = routing.choose(@queues, routes, @now) else {
    proof nothing_can_go(self, routes)
    return none
  }

  spec before = @links
  spec demand = routing.demand_on(routes, @queues, @now)
  link = choice.route.link
  var held = @queues.remove_at(choice.stage, choice.index)
  sequence = @links[link].transmit(held.packet, @now)
  proof holds_were_kept(@links, before, routes, choice.route, held, demand, @now)
  @advisor.note_send(held, choice.route.meter)
  if not held.was_sent() and choice.route.is_risky_for(held.packet, @now) {
    @advisor.note_risk(held)
  }

  held.note_sent(link)
  @queues.put(held)
  @history = proof_only(@history.after_send(@links[link].meter, @now))
  prove if choice.stage == :optional {
    @took_no_essential_room(held.packet, @links[link]) and @has_only_harder_essentials(held.packet)
  } by {
    essentials_went_first(self, choice.route, held.packet)
  }

  Send { packet: held.packet.number, link, sequence }
}

fn Bonder.next_probe(edit self) -> Probe? {
  claim if result is none {
    every link in @links { not needs_probe(link, @now) }
  }

  claim has_all_flights(@links, old @links)
  claim match result {
    some(probe) => probe.link < @links.size
      and is_billed(:probe(probe), @links, old @links, @queues.submitted)
      and is_recorded(:probe(probe), @links, old @links, @queues.submitted)
      and are_probes_counted(:probe(probe), @links, old @links, @now)
    none => identical(self, old self)
  }

  link = try @links.find_where(each => each.probe_to_send(@now) is not none)
  size = try @links[link].probe_to_send(@now)
  Probe { link, sequence: @links[link].transmit(none, @now, size), size }
}

fn Bonder.next_advice(edit self) -> Advice? {
  claim identical(self, Bonder { ..old self, advisor: @advisor, history: @history })
  claim @history
    == if result is some(advice) {
      (old @history).after_advice(advice is :lower(_), @now)
    } else {
      old @history
    }

  claim if (old self).has_nothing_to_send() { @has_nothing_to_send() }
  claim if result is some(:lower(rate) | :raise(rate)) {
    rate >= 0 and is_at_least_ago((old @history).advised_at, 500ms, @now)
  }

  claim if result is some(:raise(_)) { is_at_least_ago(@history.strained_at, 2s, @now) }
  claim if result is some(:raise(rate)) {
    has_data_to_spare(@links) or (rate == 8000 and @may_restart())
  }

  claim if result is some(:lower(rate)) and can_take_none(@links, (old @advisor).largest_offer()) {
    rate == 0
  }

  if @queues.is_falling_behind(@now) { @advisor.note_long_wait() }
  overrun_speed = @links.sum(link => if link.is_overrun { F64(link.estimate.speed) } else { 0.0 })
  advice = try @advisor.review(routing.working_routes(@links, @now), @now, overrun_speed, @supply())
  @history = proof_only(@history.after_advice(advice is :lower(_), @now))
  advice
}

// Returns none unless pacing is on.
fn Bonder.supply(self) -> Supply? {
  end = try @end
  if end <= @now { return none }
  Supply { time_left: end - @now, spare: @links.sum(link => F64(link.meter.spare())) }
}
