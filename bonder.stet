// Spreads a live video's packets over several unreliable mobile connections. The caller keeps the
// encoder, the sockets and the clock. It describes each packet to `submit`, passes on each
// acknowledgment, and does what `next` says.

import ./parts/advisor { Advisor }
import ./parts/estimate { Speed }
import ./parts/link { Health, Link, probe_size }
import ./parts/meter { ByteCount, Meter, Overhead, PacketSize }
import ./parts/packet { Importance, Packet }
import ./parts/queues { Held, Queues }
import ./parts/routing { Route }

// A link's data plan.
pub data Plan {
  // How many bytes are left.
  allowance: Int,
  // The plan is nearly used up once only this many are left, and is then kept for essential
  // packets.
  reserve: Int,
  // What the carrier bills for each packet beyond its size: all headers, and the acknowledgment.
  overhead: Int,
  // A first guess at the link's speed, in bytes per second.
  usual_speed: Int,
}

// Why a call was refused. A refused call changes nothing.
pub type Problem =
  | unknown_link
  // An allowance or a reserve is below zero.
  | negative_allowance
  // The overhead isn't from 0 to 65,535.
  | bad_overhead
  // The speed isn't from 1,000 to 12,500,000,000.
  | bad_speed
  // The size isn't from 1 to 65,535.
  | bad_size

// Send this packet on this link now. The receiver acknowledges it by the link and the sequence.
pub data Send { packet: Size, link: Size, sequence: Size }

// Send `size` bytes of anything on this link now, to be acknowledged as a packet is.
pub data Probe { link: Size, sequence: Size, size: PacketSize }

// A packet is `unconfirmed` if it was sent but not acknowledged by its deadline, so it may still
// have arrived. It's `dropped` if it was never sent.
pub type Outcome = delivered | unconfirmed | dropped

// This packet will never be asked for again, so its buffer can be freed.
pub data Release { packet: Size, outcome: Outcome }

pub type Action =
  | idle
  | send(Send)
  | probe(Probe)
  | release(Release)
  // The links can't keep up. Set the encoder to at most this many bytes per second, or as near as
  // it goes. It's 0 if every link is stalled or out of data.
  | lower_rate(Int)
  // The links are keeping up. If the encoder is below this many bytes per second, it may go up to
  // it.
  | raise_rate(Int)

pub data LinkStatus {
  health: Health,
  allowance: ByteCount,
  is_nearly_used_up: Bool,
  // In bytes per second. A link that has had little to carry may be faster than this.
  speed: Speed,
  round_trip: Duration,
  // How long the link should take to clear what it has been given.
  backlog: Duration,
  // The share of recent packets that were lost, from 0 to 1.
  loss: F64,
}

// One stream's links and packets.
pub type Bonder {
  links: List<Link> = [],
  queues: Queues,
  advisor: Advisor,
  // The numbers of packets that were acknowledged, and are still to be released.
  delivered: Deque<Size> = Deque(),
  next_number: Size = 0,
  // The latest time that the caller has given, so that time never runs backward here.
  now: Moment,
}

// Times are microseconds on any one clock that doesn't jump, such as CLOCK_MONOTONIC.
export fn Bonder.new(now: Moment) -> Bonder {
  Bonder { queues: Queues.new(), advisor: Advisor.new(now), now }
}

// Adds a link, and returns its number. Links are numbered from 0.
export fn Bonder.add_link(edit self, plan: Plan) -> Size fails Problem {
  allowance = ByteCount.of(plan.allowance) else fail :negative_allowance
  reserve = ByteCount.of(plan.reserve) else fail :negative_allowance
  overhead = Overhead.of(plan.overhead) else fail :bad_overhead
  speed = Speed.of(plan.usual_speed) else fail :bad_speed
  @links.push(Link.new(Meter.new(allowance, reserve, overhead), speed))
  @links.size - 1
}

// Replaces what a plan has left, as after a top-up.
export fn Bonder.set_allowance(edit self, link: Int, allowance: Int) fails Problem {
  if not 0 <= link < @links.size { fail :unknown_link }
  @links[link].set_allowance(ByteCount.of(allowance) else fail :negative_allowance)
}

// Queues a packet that has to reach the receiver by `deadline`, and returns its number. Packets
// are numbered from 0. Keep its contents until `next` releases that number.
export fn Bonder.submit(
  edit self,
  bytes: Int,
  importance: Importance,
  deadline: Moment,
  now: Moment,
) -> Size fails Problem {
  size = PacketSize.of(bytes) else fail :bad_size
  @now = max(@now, now)
  number = @next_number
  @queues.put(Held { packet: Packet { number, size, importance, deadline }, submitted_at: @now })
  @next_number += 1
  @advisor.note_offer(size, deadline - @now)
  number
}

// Reports that the receiver got a packet or a probe. These numbers come from the network, so any
// are accepted, and unknown or repeated ones are ignored.
export fn Bonder.acknowledge(edit self, link: Int, sequence: Int, now: Moment) {
  @now = max(@now, now)
  if not 0 <= link < @links.size { return }
  packet = @links[link].acknowledge(sequence, @now) else return
  if @queues.remove(packet) is not none { @delivered.push_back(packet.number) }
}

// Returns the next thing to do. Call it until it returns `idle`, every 5 ms or so and after each
// batch of packets. Report the acknowledgments that have come in first, or links will look stalled.
export fn Bonder.next(edit self, now: Moment) -> Action {
  @now = max(@now, now)
  if @next_release() is some(release) { return :release(release) }
  @requeue_lost()
  routes = routing.working_routes(@links, @now)
  if @next_send(routes) is some(send) { return :send(send) }
  if @next_probe() is some(probe) { return :probe(probe) }

  if @queues.is_falling_behind(@now) { @advisor.note_strain() }
  match @advisor.review(routes, @now) {
    some(:lower(rate)) => :lower_rate(rate)
    some(:raise(rate)) => :raise_rate(rate)
    none => :idle
  }
}

// Returns what's known of a link, or none if there's no such link.
export fn Bonder.link_status(self, link: Int) -> LinkStatus? {
  found = try @links.get(link)
  LinkStatus {
    health: found.health,
    allowance: found.meter.allowance,
    is_nearly_used_up: found.meter.is_nearly_used_up(),
    speed: found.estimate.speed,
    round_trip: found.estimate.round_trip,
    backlog: found.backlog(@now),
    loss: found.estimate.loss,
  }
}

fn Bonder.next_release(edit self) -> Release? {
  if @delivered.pop_front() is some(packet) { return Release { packet, outcome: :delivered } }
  held = try @queues.remove_expired(@now)
  if not held.was_sent { @advisor.note_strain() }
  Release {
    packet: held.packet.number,
    outcome: if held.was_sent { :unconfirmed } else { :dropped },
  }
}

fn Bonder.requeue_lost(edit self) {
  for link in 0..@links.size {
    for packet in @links[link].give_up_overdue(@now) {
      var held = @queues.remove(packet) else continue
      held.note_lost(link)
      @queues.put(held)
    }
  }
}

fn Bonder.next_send(edit self, routes: [Route]) -> Send? {
  choice = try routing.choose(@queues, routes, @now)
  link = choice.route.link
  var held = @queues.remove_at(choice.stage, choice.index)
  sequence = @links[link].transmit(held.packet, @now)
  @advisor.note_send(held, choice.route.meter)
  held.note_sent(link)
  @queues.put(held)
  Send { packet: held.packet.number, link, sequence }
}

fn Bonder.next_probe(edit self) -> Probe? {
  link = try @links.find_where(each => each.wants_probe(@now))
  Probe { link, sequence: @links[link].transmit(none, @now), size: probe_size }
}
