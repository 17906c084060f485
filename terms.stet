// Defines the terms that the claims in bonder.stet use. Nothing here is built.

part of bonder

spec fn has_same_meters(links: [Link], before: [Link]) -> Bool {
  links.size == before.size
    and every link in 0..links.size { links[link].meter == before[link].meter }
}

// Returns what the carrier bills a link for an action.
spec fn bill(action: Action, link: Int, overhead: Int, submitted: [Packet]) -> Int {
  match action {
    :send(send) if send.link == link and send.packet < submitted.size =>
      submitted[send.packet].size + overhead
    :probe(probe) if probe.link == link => probe.size + overhead
    else => 0
  }
}

// Says that an action's bill came off the allowances, and that no plan changed in any other way.
spec fn is_billed(action: Action, links: [Link], before: [Link], submitted: [Packet]) -> Bool {
  links.size == before.size and every link in 0..links.size {
    meter = before[link].meter
    links[link].meter.has_terms_of(meter)
      and links[link].meter.allowance
        == meter.allowance - bill(action, link, meter.overhead, submitted)
  }
}

// Says that what an action sends was added to its link's record, under the action's sequence
// number, and that no record changed in any other way.
spec fn is_recorded(action: Action, links: [Link], before: [Link], submitted: [Packet]) -> Bool {
  links.size == before.size and every link in 0..links.size {
    given = before[link].given
    match action {
      :send(send) if send.link == link =>
        send.sequence == given.size and links[link].given == given + [submitted.get(send.packet)]
      :probe(probe) if probe.link == link =>
        probe.sequence == given.size and links[link].given == given + [none]
      else => links[link].given == given
    }
  }
}

// `links` are as they are once the packet has been sent.
spec fn is_fair_copy(send: Send, links: [Link], packet: Packet) -> Bool {
  chosen = links.get(send.link) else return false
  chosen.copies_of(send.packet) == 1 and every index, other in links {
    if index != send.link and other.copies_of(send.packet) > 0 {
      packet.importance == :critical
        and chosen.meter.allowance >= chosen.meter.reserve
        and every third in 0..links.size {
          third == send.link or third == index or links[third].copies_of(send.packet) == 0
        }
    }
  }
}

spec fn has_same_health(links: [Link], before: [Link]) -> Bool {
  links.size == before.size
    and every link in 0..links.size { links[link].health == before[link].health }
}

// Returns the packet that was sent with these numbers, if it's still held and they're awaited.
spec fn Bonder.packet_awaited_as(self, link: Int, sequence: Int) -> Size? {
  found = try @links.get(link)
  packet = try (try found.given.get(sequence))
  if found.awaits(sequence) and @queues.by_number.has(packet.number) { packet.number } else { none }
}

spec fn Bonder.has_nothing_to_release(self) -> Bool {
  @delivered.is_empty() and every packet in @queues.submitted {
    @released.has(packet.number) or @now <= packet.deadline
  }
}

// Says that a link works, can pay for a packet, and is predicted to deliver it in time. Only the
// prediction is shared with the scheduler.
spec fn could_deliver(link: Link, packet: Packet, now: Moment) -> Bool {
  cost = packet.size + link.meter.overhead
  link.health == :working
    and cost <= link.meter.allowance
    and link.estimate.time_to_arrive(link.backlog(now), cost) <= packet.deadline - now
}

// Says that a packet hasn't been released, and that no working link is carrying it.
spec fn Bonder.is_waiting(self, packet: Packet) -> Bool {
  not @released.has(packet.number) and every link in @links {
    link.health != :working or link.copies_of(packet.number) == 0
  }
}

// Says that a packet is critical and hasn't been released, and that only one link is carrying it.
spec fn Bonder.lacks_duplicate(self, packet: Packet) -> Bool {
  packet.importance == :critical
    and not @released.has(packet.number)
    and any first in 0..@links.size {
      every index, link in @links { (link.copies_of(packet.number) > 0) == (index == first) }
    }
}

// Says that a packet has waited a third of its time, or that no plan above its reserve could
// deliver it.
spec fn Bonder.has_only_reserves_for(self, packet: Packet) -> Bool {
  (@queues.by_number.get(packet.number) is some(held)
      and (@now - held.submitted_at) * 3 > packet.deadline - held.submitted_at)
    or every link in @links {
      link.meter.allowance <= link.meter.reserve or not could_deliver(link, packet, @now)
    }
}

// Says that a link has room for a packet and could deliver it, and that no rule holds it back.
spec fn Bonder.can_go(self, packet: Packet, link: Link) -> Bool {
  beyond_reserve = link.meter.allowance - link.meter.reserve
  is_spare = packet.size + link.meter.overhead <= beyond_reserve
  if link.backlog(@now) >= link.estimate.backlog_limit() { return false }
  if not could_deliver(link, packet, @now) { return false }
  if not @is_waiting(packet) {
    return is_spare and @lacks_duplicate(packet) and link.copies_of(packet.number) == 0
  }

  is_spare
    or (packet.importance != :optional and (beyond_reserve > 0 or @has_only_reserves_for(packet)))
}

spec fn Bonder.has_nothing_to_send(self) -> Bool {
  every packet in @queues.submitted {
    every link in @links { not @can_go(packet, link) }
  }
}

// Says that a link has been quiet for as long as any may be, and can pay for a probe.
spec fn needs_probe(link: Link, now: Moment) -> Bool {
  16 + link.meter.overhead <= link.meter.allowance
    and link.has_been_quiet_for(
      if link.meter.allowance > link.meter.reserve { 1s } else { 5s },
      now,
    )
}
