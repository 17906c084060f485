// Holds each packet from when it's submitted until it's delivered or its deadline passes.

import ./meter { PacketSize }
import ./packet { Importance, Packet }

// The links that a packet is on now. A link that has lost it no longer counts.
pub type Carriers = nobody | one(Size) | two(Size, Size)

pub spec fn Carriers.copies_on(self, link: Int) -> Int {
  match self {
    :nobody => 0
    :one(only) => if only == link { 1 } else { 0 }
    :two(first, second) => (if first == link { 1 } else { 0 }) + if second == link { 1 } else { 0 }
  }
}

// Says that these are different links, among this many.
pub spec fn Carriers.are_among(self, links: Int) -> Bool {
  match self {
    :nobody => true
    :one(only) => only < links
    :two(first, second) => first < links and second < links and first != second
  }
}

// Says that these are what's left once a link has lost this many copies.
pub spec fn Carriers.are_left_of(self, before: Carriers, link: Size, lost: Int) -> Bool {
  if lost == 0 { return self == before }
  match before {
    :one(only) if only == link => self == :nobody
    :two(first, second) if first == link and second == link => self == :nobody or self == :one(link)
    :two(first, second) if first == link => self == :one(second)
    :two(first, second) if second == link => self == :one(first)
    else => self == before
  }
}

// How things stood when an essential packet was submitted: the size of its burst up to there, and
// how many bytes the links were thought able to deliver by its deadline.
pub data Burst { bytes: F64, room: F64 }

pub data Held {
  packet: Packet,
  // This is none for an optional packet.
  burst: Burst? = none,
  carriers: Carriers = :nobody,
  // This leaves out the copies that were reported never to have left.
  copies_sent: Int = 0,
  was_lost: Bool = false,
}

// What a packet is waiting for. All but the last wait for a link, and are served in this order. A
// `duplicate` is a critical packet that's on one link, and waits for a second.
pub type Stage = critical | essential | duplicate | optional | sent

pub fn Held.stage(self) -> Stage {
  match (@carriers, @packet.importance) {
    (:nobody, :critical) => :critical
    (:nobody, :essential) => :essential
    (:nobody, :optional) => :optional
    (:one(_), :critical) => :duplicate
    (:one(_), :essential | :optional) | (:two(_, _), _) => :sent
  }
}

pub fn Held.was_sent(self) -> Bool { @copies_sent > 0 }

pub fn Held.lifetime(self) -> Duration { @packet.deadline - @packet.submitted_at }

// Returns whether the packet has used up more than a third of its time.
pub fn Held.is_running_late(self, now: Moment) -> Bool {
  (now - @packet.submitted_at) * 3 > @lifetime()
}

pub fn Held.note_sent(edit self, link: Size) {
  @carriers = if @carriers is :one(first) { :two(first, link) } else { :one(link) }
  @copies_sent += 1
}

pub fn Held.note_lost(edit self, link: Size) {
  @was_lost = true
  @carriers = match @carriers {
    :one(only) if only == link => :nobody
    :two(first, second) if first == link => :one(second)
    :two(first, second) if second == link => :one(first)
    else => @carriers
  }
}

// A queue for each stage, with the earliest deadline first. Video's deadlines mostly rise, so
// packets go in near the back and come out near the front, where a Deque is quick.
pub type Queues {
  pub readonly by_stage: [Deque<Held>; 5],
  next_number: Size = 0,
  // Every packet as it was submitted, by number. This takes no memory.
  pub readonly submitted: ProofOnly<List<Packet>> = proof_only([]),
  // The packets that are in the queues, for claims to look up. This takes no memory either.
  pub readonly by_number: ProofOnly<SpecMap<Size, Held>> = proof_only(SpecMap<Size, Held>()),
}
  claim @submitted.size == @next_number
  claim every number, packet in @submitted { packet.number == number }
  claim every stage in 0..5 {
    every held in @by_stage[stage].items() {
      Int(held.stage()) == stage and is_as_submitted(held.packet, @submitted)
    }
  }
  claim every stage in 0..5 { is_in_order(@by_stage[stage].items()) }
  // The queues have just the packets in `by_number`, so none is there twice.
  claim every stage in 0..5 {
    every held in @by_stage[stage].items() { @holds(held) }
  }
  claim every number: Size {
    if @by_number.get(number) is some(held) {
      held.packet.number == number and is_queued(held, @by_stage[Int(held.stage())].items())
    }
  }
  // What a packet was submitted with is never changed.
  claim every pub method except [admit] { @submitted == old @submitted }

pub spec fn is_as_submitted(packet: Packet, submitted: [Packet]) -> Bool {
  packet.number < submitted.size and submitted[packet.number] == packet
}

spec fn is_in_order(queue: [Held]) -> Bool {
  every later in 0..queue.size {
    every earlier in 0..later { is_before(queue[earlier].packet, queue[later].packet) }
  }
}

spec fn is_queued(held: Held, queue: [Held]) -> Bool {
  any other in queue { identical(other, held) }
}

pub spec fn Queues.holds(self, held: Held) -> Bool {
  identical(@by_number.get(held.packet.number), some(held))
}

// Says that nothing has changed, except perhaps for this packet.
pub spec fn Queues.differs_only_at(self, before: Queues, number: Size) -> Bool {
  every other: Size {
    other == number or identical(@by_number.get(other), before.by_number.get(other))
  }
}

// Says that the same packets are held, and that only these copies on this link are gone.
pub spec fn Queues.has_lost(self, before: Queues, lost: [Packet], link: Size) -> Bool {
  every number: Size {
    match before.by_number.get(number) {
      some(was) => @by_number.get(number) is some(held)
        and held.carriers.are_left_of(was.carriers, link, lost.count(each => each.number == number))
      none => not @by_number.has(number)
    }
  }
}

pub fn Queues.new() -> Queues {
  Queues { by_stage: [Deque(), Deque(), Deque(), Deque(), Deque()] }
}

// Queues a new packet, and returns its number.
pub fn Queues.admit(
  edit self,
  size: PacketSize,
  importance: Importance,
  deadline: Moment,
  burst: Burst?,
  now: Moment,
) -> Size {
  claim result == (old @submitted).size
  claim @submitted
    == old @submitted + [Packet { number: result, size, importance, submitted_at: now, deadline }]
  claim @by_number.get(result) is some(held) and held.carriers == :nobody and not held.was_sent()
  claim @differs_only_at(old self, result)

  packet = Packet { number: @next_number, size, importance, submitted_at: now, deadline }
  @next_number += 1
  @submitted = proof_only(@submitted + [packet])
  @put(Held { packet, burst })
  packet.number
}

// Puts back a packet that was removed, in the queue for its new stage.
pub fn Queues.put(edit self, held: Held) {
  proved require is_as_submitted(held.packet, @submitted) and not @by_number.has(held.packet.number)
  claim @holds(held) and @differs_only_at(old self, held.packet.number)

  @by_number = proof_only(@by_number.with_entry(held.packet.number, held))
  edit queue = @by_stage[Int(held.stage())]
  queue.insert(place_for(queue, held.packet), held)
}

pub fn Queues.remove_at(edit self, stage: Stage, index: Size) -> Held {
  require index < @by_stage[Int(stage)].size
  claim identical(result, (old @by_stage)[Int(stage)][index]) and (old self).holds(result)
  claim not @by_number.has(result.packet.number)
    and @differs_only_at(old self, result.packet.number)

  held = @by_stage[Int(stage)].remove(index)
  @by_number = proof_only(@by_number.without(held.packet.number))
  held
}

// Returns none if the packet is no longer held.
pub fn Queues.remove(edit self, packet: Packet) -> Held? {
  proved require is_as_submitted(packet, @submitted)
  claim identical(result, (old @by_number).get(packet.number))
  claim not @by_number.has(packet.number) and @differs_only_at(old self, packet.number)

  for stage in Stage.all {
    index = place_for(@by_stage[Int(stage)], packet)
    if @by_stage[Int(stage)].get(index) is some(held) and held.packet == packet {
      return @remove_at(stage, index)
    }
  }

  none
}

// Notes that a link is no longer carrying these packets, so that those still held may go again.
pub fn Queues.note_lost(edit self, lost: [Packet], link: Size) {
  proved require every packet in lost { is_as_submitted(packet, @submitted) }
  claim @has_lost(old self, lost, link)

  for packet in lost {
    var held = @remove(packet) else continue
    held.note_lost(link)
    @put(held)
  }
}

// Notes that one of a packet's copies never left.
pub fn Queues.note_unsent(edit self, packet: Packet) {
  proved require is_as_submitted(packet, @submitted)
  claim every number: Size {
    @by_number.get(number)?.carriers == (old @by_number).get(number)?.carriers
  }

  var held = @remove(packet) else return
  held.copies_sent -= 1
  @put(held)
}

// Removes one packet whose deadline has passed, if there is one.
pub fn Queues.remove_expired(edit self, now: Moment) -> Held? {
  claim if result is some(held) {
    (old self).holds(held)
      and held.packet.deadline < now
      and not @by_number.has(held.packet.number)
      and @differs_only_at(old self, held.packet.number)
  }

  claim if result is none {
    identical(self, old self) and every number: Size {
      if @by_number.get(number) is some(held) { now <= held.packet.deadline }
    }
  }

  for stage in Stage.all {
    if @by_stage[Int(stage)].first() is some(held) and held.packet.deadline < now {
      return @remove_at(stage, 0)
    }
  }

  none
}

// Returns whether a packet at the front of a queue is running late for want of a link.
pub fn Queues.is_falling_behind(self, now: Moment) -> Bool {
  @by_stage.any(
    queue => queue.first() is some(held) and not held.was_sent() and held.is_running_late(now)
  )
}

// Returns the index where a packet is, or would go.
fn place_for(queue: Deque<Held>, packet: Packet) -> Size {
  proved require is_in_order(queue.items())
  claim result <= queue.size
  claim every index, held in queue.items() { is_before(held.packet, packet) == (index < result) }

  var low = 0, high = queue.size
  while low < high {
    middle = (low + high) / 2
    if is_before(queue[middle].packet, packet) { low = middle + 1 } else { high = middle }
  }

  low
}

fn is_before(a: Packet, b: Packet) -> Bool {
  a.deadline < b.deadline or (a.deadline == b.deadline and a.number < b.number)
}
