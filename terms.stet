// Defines the terms that the claims in bonder.stet use. Nothing here is built.

part of bonder

spec data History {
  released: List<Size> = [],
  advised_at: Moment? = none,
  was_ever_lowered: Bool = false,
  // When a packet was last dropped, or used a reserve.
  strained_at: Moment? = none,
}

// `links` are as the action has left them.
spec fn History.after(self, action: Action, links: [Link], now: Moment) -> History {
  match action {
    :release(release) => @after_release(release.packet, release.outcome == :dropped, now)
    :send(send) if send.link < links.size => @after_send(links[send.link].meter, now)
    :lower_rate(_) => @after_advice(true, now)
    :raise_rate(_) => @after_advice(false, now)
    else => self
  }
}

spec fn History.after_release(self, packet: Size, is_dropped: Bool, now: Moment) -> History {
  History {
    ..self,
    released: @released + [packet],
    strained_at: if is_dropped { now } else { @strained_at },
  }
}

spec fn History.after_send(self, meter: Meter, now: Moment) -> History {
  if meter.allowance < meter.reserve { History { ..self, strained_at: now } } else { self }
}

spec fn History.after_advice(self, is_lowering: Bool, now: Moment) -> History {
  History { ..self, advised_at: now, was_ever_lowered: @was_ever_lowered or is_lowering }
}

spec fn has_same_meters(links: [Link], before: [Link]) -> Bool {
  links.size == before.size
    and every link in 0..links.size { links[link].meter == before[link].meter }
}

spec fn spare_data(meter: Meter) -> Int { max(meter.allowance - meter.reserve, 0) }

// Returns the hold's amount times the share of its time that's left, rounded down.
spec fn held_back(meter: Meter, now: Moment) -> Int {
  hold = meter.hold else return 0
  if hold.end <= now { return 0 }
  if now <= hold.since { return hold.amount }
  hold.amount * (hold.end - now).micros() / (hold.end - hold.since).micros()
}

spec fn unheld(meter: Meter, now: Moment) -> Int { spare_data(meter) - held_back(meter, now) }

spec fn total_unheld(links: [Link], now: Moment) -> Int {
  links.sum(link => if link.health == :working { unheld(link.meter, now) } else { 0 })
}

// Says that a plan has just begun to hold back all but 1,000,000 bytes of its spare data.
spec fn has_new_hold(meter: Meter, end: Moment?, now: Moment) -> Bool {
  hold = meter.hold else return end is none
  hold.amount == max(spare_data(meter) - 1_000_000, 0) and hold.since == now and hold.end == end
}

// Says that what's held back has just changed by as much as the spare data, within its limits.
spec fn has_adjusted_hold(meter: Meter, before: Meter, now: Moment) -> Bool {
  hold = meter.hold else return before.hold is none
  changed = held_back(before, now) + spare_data(meter) - spare_data(before)
  hold.amount == min(max(changed, 0), spare_data(meter))
    and hold.since == now
    and hold.end == before.hold?.end
}

// Returns what the carrier bills a link for an action.
spec fn bill(action: Action, link: Int, overhead: Int, submitted: [Packet]) -> Int {
  match action {
    :send(send) if send.link == link and send.packet < submitted.size =>
      submitted[send.packet].size + overhead
    :probe(probe) if probe.link == link => probe.size + overhead
    else => 0
  }
}

// Says that an action's bill came off the allowances, and that no plan changed in any other way.
spec fn is_billed(action: Action, links: [Link], before: [Link], submitted: [Packet]) -> Bool {
  links.size == before.size and every link in 0..links.size {
    meter = before[link].meter
    links[link].meter.has_terms_of(meter)
      and links[link].meter.allowance
        == meter.allowance - bill(action, link, meter.overhead, submitted)
  }
}

// Says that what an action sends was added to its link's record, under the action's sequence
// number, and that no record changed in any other way.
spec fn is_recorded(action: Action, links: [Link], before: [Link], submitted: [Packet]) -> Bool {
  links.size == before.size and every link in 0..links.size {
    given = before[link].given
    match action {
      :send(send) if send.link == link =>
        send.sequence == given.size and links[link].given == given + [submitted.get(send.packet)]
      :probe(probe) if probe.link == link =>
        probe.sequence == given.size and links[link].given == given + [none]
      else => links[link].given == given
    }
  }
}

spec fn has_same_probes(links: [Link], before: [Link]) -> Bool {
  links.size == before.size and every link in 0..links.size {
    links[link].probe_budget.sent == before[link].probe_budget.sent
  }
}

// Says that a probe was added to those that count toward its link's limit, and nothing else was.
spec fn are_probes_counted(action: Action, links: [Link], before: [Link], now: Moment) -> Bool {
  links.size == before.size and every link in 0..links.size {
    sent = before[link].probe_budget.sent
    if action is :probe(probe) and probe.link == link {
      links[link].probe_budget.sent == sent + [SentProbe { at: now, size: probe.size }]
    } else {
      links[link].probe_budget.sent == sent
    }
  }
}

// Returns how long a link has to be quiet before a small probe. `meter` is from before the probe.
spec fn least_quiet(link: Link, meter: Meter) -> Duration {
  if link.health == :stalled { 250ms } else if meter.allowance > meter.reserve { 1s } else { 5s }
}

// `links` are as they are once the packet has been sent.
spec fn is_fair_copy(send: Send, links: [Link], packet: Packet) -> Bool {
  chosen = links.get(send.link) else return false
  chosen.copies_of(send.packet) == 1 and every index, other in links {
    if index != send.link and other.copies_of(send.packet) > 0 {
      packet.importance == :critical
        and chosen.meter.allowance >= chosen.meter.reserve
        and every third in 0..links.size {
          third == send.link or third == index or links[third].copies_of(send.packet) == 0
        }
    }
  }
}

// Says that the links have the same copies as before of each packet that's still in the queues.
spec fn has_same_copies(links: [Link], before: [Link], queues: Queues) -> Bool {
  links.size == before.size and every number: Size {
    not queues.by_number.has(number) or every link in 0..links.size {
      links[link].copies_of(number) == before[link].copies_of(number)
    }
  }
}

spec fn has_all_flights(links: [Link], before: [Link]) -> Bool {
  links.size == before.size
    and every link in 0..links.size { links[link].has_all_flights_of(before[link]) }
}

spec fn has_same_health(links: [Link], before: [Link]) -> Bool {
  links.size == before.size
    and every link in 0..links.size { links[link].health == before[link].health }
}

// Returns the packet that was sent with these numbers, if it's still held and they're awaited.
spec fn Bonder.packet_awaited_as(self, link: Int, sequence: Int) -> Size? {
  found = try @links.get(link)
  packet = try (try found.given.get(sequence))
  if found.awaits(sequence) and @queues.by_number.has(packet.number) { packet.number } else { none }
}

// Says that these numbers are awaited, and were sent at most ten seconds before this time.
spec fn Bonder.awaits_report(self, link: Int, sequence: Int, now: Moment) -> Bool {
  0 <= link < @links.size and @links[link].awaits_report(sequence, now)
}

spec fn Bonder.has_nothing_to_release(self) -> Bool {
  @delivered.is_empty() and every packet in @queues.submitted {
    @history.released.has(packet.number) or @now <= packet.deadline
  }
}

// Says that a packet is predicted to arrive in time behind this backlog. The prediction is all that
// these terms share with the scheduler.
spec fn is_in_time(packet: Packet, link: Link, backlog: Duration, now: Moment) -> Bool {
  link.estimate.time_to_arrive(backlog, packet.size + link.meter.overhead) <= packet.deadline - now
}

spec fn could_deliver(link: Link, packet: Packet, now: Moment) -> Bool {
  link.health == :working
    and packet.size + link.meter.overhead <= link.meter.allowance
    and is_in_time(packet, link, link.backlog(now), now)
}

// Says that a packet could have been paid for and would have been in time, in place of one that the
// link has just been given.
spec fn could_have_replaced(packet: Packet, sent: Packet, link: Link, now: Moment) -> Bool {
  packet.size <= link.meter.allowance + sent.size
    and is_in_time(packet, link, link.backlog_before_last(now), now)
}

// Says that a packet hasn't been released, and that no working link is carrying it.
spec fn Bonder.is_waiting(self, packet: Packet) -> Bool {
  not @history.released.has(packet.number) and every link in @links {
    link.health != :working or link.copies_of(packet.number) == 0
  }
}

// Says that no essential packet that's waiting could have had the room that this one has just got.
spec fn Bonder.took_no_essential_room(self, sent: Packet, link: Link) -> Bool {
  every packet in @queues.submitted {
    if packet.importance != :optional and @is_waiting(packet) {
      not could_have_replaced(packet, sent, link, @now)
    }
  }
}

// Says that each essential packet that's waiting is larger or more urgent than this one.
spec fn Bonder.has_only_harder_essentials(self, sent: Packet) -> Bool {
  every packet in @queues.submitted {
    if packet.importance != :optional and @is_waiting(packet) {
      packet.size > sent.size or packet.deadline < sent.deadline
    }
  }
}

// Says that a packet is critical and hasn't been released, and that only one link is carrying it.
spec fn Bonder.lacks_duplicate(self, packet: Packet) -> Bool {
  packet.importance == :critical
    and not @history.released.has(packet.number)
    and any first in 0..@links.size {
      every index, link in @links { (link.copies_of(packet.number) > 0) == (index == first) }
    }
}

spec fn has_waited_a_third(packet: Packet, now: Moment) -> Bool {
  (now - packet.submitted_at) * 3 > packet.deadline - packet.submitted_at
}

// Says that a packet has waited a third of its time, or that no plan above its reserve could
// deliver it.
spec fn Bonder.has_only_reserves_for(self, packet: Packet) -> Bool {
  has_waited_a_third(packet, @now) or every link in @links {
    link.meter.allowance <= link.meter.reserve or not could_deliver(link, packet, @now)
  }
}

// Says that the plan which has just paid for a packet was above its reserve until then, or that
// only reserves were left for the packet.
spec fn Bonder.has_spared_reserve(self, send: Send) -> Bool {
  packet = @queues.submitted.get(send.packet) else return false
  link = @links.get(send.link) else return false
  link.meter.allowance + packet.size + link.meter.overhead > link.meter.reserve
    or @has_only_reserves_for(packet)
}

// Says that a packet has waited a third of its time, or that no plan with unheld data could deliver
// it.
spec fn Bonder.has_only_held_back_for(self, packet: Packet) -> Bool {
  has_waited_a_third(packet, @now) or every link in @links {
    unheld(link.meter, @now) <= 0 or not could_deliver(link, packet, @now)
  }
}

// Says that the plan which has just paid for a packet had unheld data until then, or that the
// packet couldn't wait for one that has. It needn't wait for a link that was lately caught
// dropping.
spec fn has_spared_held_back(links: [Link], chosen: Size, packet: Packet, now: Moment) -> Bool {
  meter = links.get(chosen)?.meter else return false
  meter.allowance + packet.size + meter.overhead - meter.reserve > held_back(meter, now)
    or has_waited_a_third(packet, now)
    or every link in links {
      unheld(link.meter, now) <= 0
        or not could_deliver(link, packet, now)
        or not is_at_least_ago(link.drops.caught_at, 40s, now)
    }
}

// Says that a packet which has just been sent is optional, or is also on another link.
spec fn Bonder.is_extra(self, send: Send) -> Bool {
  @queues.submitted.get(send.packet)?.importance == :optional
    or any index, other in @links { index != send.link and other.copies_of(send.packet) > 0 }
}

// Says that the plan which has just paid for a packet still has all that it holds back, and that so
// do the working plans between them.
spec fn has_all_held_back(links: [Link], chosen: Size, now: Moment) -> Bool {
  meter = links.get(chosen)?.meter else return false
  meter.allowance - meter.reserve >= held_back(meter, now) and total_unheld(links, now) >= 0
}

// Says that a link was caught dropping packets in the last 40 seconds, and may leave this one to a
// link that drops hardly any. An optional packet may also have to wait for the essential ones.
spec fn Bonder.may_rest(self, packet: Packet, link: Link) -> Bool {
  if is_at_least_ago(link.drops.caught_at, 40s, @now) { return false }
  cost = packet.size + link.meter.overhead
  has_time = link.estimate.time_for_tries(link.backlog(@now), cost) <= packet.deadline - @now
  any other in @links {
    other.health == :working
      and other.drops.standing(@now) == :sound
      and ((packet.importance == :optional and @has_waiting_essential())
        or (not has_time
          and could_deliver(other, packet, @now)
          and packet.size + other.meter.overhead <= other.meter.allowance - other.meter.reserve))
  }
}

spec fn Bonder.has_waiting_essential(self) -> Bool {
  any packet in @queues.submitted { packet.importance != :optional and @is_waiting(packet) }
}

// Says that a link has room for a packet and could deliver it, and that no rule holds it back.
spec fn Bonder.can_go(self, packet: Packet, link: Link) -> Bool {
  cost = packet.size + link.meter.overhead
  is_spare = cost <= unheld(link.meter, @now) and cost <= total_unheld(@links, @now)
  if link.backlog(@now) >= link.estimate.backlog_limit() { return false }
  if not could_deliver(link, packet, @now) or @may_rest(packet, link) { return false }
  if not @is_waiting(packet) {
    return is_spare and @lacks_duplicate(packet) and link.copies_of(packet.number) == 0
  }

  if packet.importance == :optional { return is_spare }
  if link.meter.allowance <= link.meter.reserve { return @has_only_reserves_for(packet) }
  unheld(link.meter, @now) > 0 or @has_only_held_back_for(packet)
}

spec fn Bonder.has_nothing_to_send(self) -> Bool {
  every packet in @queues.submitted {
    every link in @links { not @can_go(packet, link) }
  }
}

// Says that a link has been quiet for as long as any may be, and can pay for a probe.
spec fn needs_probe(link: Link, now: Moment) -> Bool {
  16 + link.meter.overhead <= link.meter.allowance
    and link.has_been_quiet_for(
      if link.meter.allowance > link.meter.reserve { 1s } else { 5s },
      now,
    )
}

// This is also true of what has never happened.
spec fn is_at_least_ago(moment: Moment?, time: Duration, now: Moment) -> Bool {
  then = moment else return true
  now - then >= time
}

spec fn has_data_to_spare(links: [Link]) -> Bool {
  any link in links {
    link.health == :working and link.meter.allowance > link.meter.reserve
  }
}

// Says that the encoder has been told to go down and has submitted nothing for two seconds, and
// that a working link can pay for a full packet.
spec fn Bonder.may_restart(self) -> Bool {
  @history.was_ever_lowered
    and (every packet in @queues.submitted { @now - packet.submitted_at >= 2s })
    and not can_take_none(@links, 1200)
}

spec fn can_take_none(links: [Link], size: Int) -> Bool {
  every link in links {
    link.health != :working or link.meter.allowance < size + link.meter.overhead
  }
}
