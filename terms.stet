// Defines the terms that the claims in bonder.stet use. Nothing here is built.

part of bonder

spec fn has_same_meters(links: [Link], before: [Link]) -> Bool {
  links.size == before.size
    and every link in 0..links.size { links[link].meter == before[link].meter }
}

// Returns what the carrier bills a link for an action.
spec fn bill(action: Action, link: Int, overhead: Int, submitted: [Packet]) -> Int {
  match action {
    :send(send) if send.link == link and send.packet < submitted.size =>
      submitted[send.packet].size + overhead
    :probe(probe) if probe.link == link => probe.size + overhead
    else => 0
  }
}

// Says that an action's bill came off the allowances, and that no plan changed in any other way.
spec fn is_billed(action: Action, links: [Link], before: [Link], submitted: [Packet]) -> Bool {
  links.size == before.size and every link in 0..links.size {
    meter = before[link].meter
    links[link].meter.has_terms_of(meter)
      and links[link].meter.allowance
        == meter.allowance - bill(action, link, meter.overhead, submitted)
  }
}

// Says that what an action sends was added to its link's record, under the action's sequence
// number, and that no record changed in any other way.
spec fn is_recorded(action: Action, links: [Link], before: [Link], submitted: [Packet]) -> Bool {
  links.size == before.size and every link in 0..links.size {
    given = before[link].given
    match action {
      :send(send) if send.link == link =>
        send.sequence == given.size and links[link].given == given + [submitted.get(send.packet)]
      :probe(probe) if probe.link == link =>
        probe.sequence == given.size and links[link].given == given + [none]
      else => links[link].given == given
    }
  }
}

// `links` are as they are once the packet has been sent.
spec fn is_fair_copy(send: Send, links: [Link], packet: Packet) -> Bool {
  chosen = links.get(send.link) else return false
  chosen.copies_of(send.packet) == 1 and every index, other in links {
    if index != send.link and other.copies_of(send.packet) > 0 {
      packet.importance == :critical
        and chosen.meter.allowance >= chosen.meter.reserve
        and every third in 0..links.size {
          third == send.link or third == index or links[third].copies_of(send.packet) == 0
        }
    }
  }
}

spec fn has_same_health(links: [Link], before: [Link]) -> Bool {
  links.size == before.size
    and every link in 0..links.size { links[link].health == before[link].health }
}

// Returns the packet that was sent with these numbers, if it's still held and they're awaited.
spec fn Bonder.packet_awaited_as(self, link: Int, sequence: Int) -> Size? {
  found = try @links.get(link)
  packet = try (try found.given.get(sequence))
  if found.awaits(sequence) and @queues.by_number.has(packet.number) { packet.number } else { none }
}
