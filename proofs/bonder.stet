// Connects the claims in bonder.stet, which are about packets and links, with the scheduler's
// records and routes.

part of bonder

// A packet is waiting just when its record names no link.
proof fn record_shows_waiting(bonder: Bonder, packet: Packet) {
  require bonder.delivered.is_empty() and is_as_submitted(packet, bonder.queues.submitted)
  claim match bonder.queues.by_number.get(packet.number) {
    some(held) => held.packet == packet
      and not bonder.history.released.has(packet.number)
      and bonder.is_waiting(packet) == (held.carriers == :nobody)
    none => bonder.history.released.has(packet.number)
  }

  if bonder.queues.by_number.get(packet.number) is some(held) {
    if held.carriers is :one(first) | :two(first, _) {
      prove bonder.links[first].copies_of(packet.number) > 0
    }
  }
}

// The scheduler lets a packet go wherever the claims say that it can.
proof fn scheduler_agrees(bonder: Bonder, routes: [routing.Route], packet: Packet, link: Size) {
  require bonder.has_nothing_to_release() and is_as_submitted(packet, bonder.queues.submitted)
  require routing.are_working_routes(routes, bonder.links, bonder.now)
  require link < bonder.links.size and bonder.can_go(packet, bonder.links[link])
  claim bonder.queues.by_number.get(packet.number) is some(held)
    and routing.may_carry(
      routing.route_on(bonder.links, link, bonder.now),
      held,
      routes,
      routing.demand_on(routes, bonder.queues, bonder.now),
      bonder.now,
    )

  record_shows_waiting(bonder, packet)
  if bonder.queues.by_stage[0].first() is some(held) { record_shows_waiting(bonder, held.packet) }
  if bonder.queues.by_stage[1].first() is some(held) { record_shows_waiting(bonder, held.packet) }
  if bonder.queues.by_number.get(packet.number) is some(held)
      and held.carriers is :two(first, second) {
    prove bonder.links[first].copies_of(packet.number) > 0
    prove bonder.links[second].copies_of(packet.number) > 0
  }
}

proof fn nothing_can_go(bonder: Bonder, routes: [routing.Route]) {
  require bonder.has_nothing_to_release()
  require routing.are_working_routes(routes, bonder.links, bonder.now)
  require routing.can_carry_none(routes, bonder.queues, bonder.now)
  claim bonder.has_nothing_to_send()

  prove every packet in bonder.queues.submitted {
    every index, link in bonder.links { not bonder.can_go(packet, link) }
  } by {
    if bonder.can_go(packet, link) { scheduler_agrees(bonder, routes, packet, index) }
  }
}

// `route` is how the link was just before it was given the packet.
proof fn essentials_went_first(bonder: Bonder, route: routing.Route, sent: Packet) {
  require bonder.has_nothing_to_release() and route.link < bonder.links.size
  require route.can_deliver(sent, bonder.now)
  require routing.can_deliver_no_essential(route, bonder.queues, bonder.now)
  require identical(route.estimate, bonder.links[route.link].estimate)
  require route.backlog == bonder.links[route.link].backlog_before_last(bonder.now)
  require route.meter.overhead == bonder.links[route.link].meter.overhead
  require route.meter.allowance
    == bonder.links[route.link].meter.allowance + sent.size + route.meter.overhead
  claim bonder.took_no_essential_room(sent, bonder.links[route.link])
  claim bonder.has_only_harder_essentials(sent)

  prove every packet in bonder.queues.submitted {
    if packet.importance != :optional and bonder.is_waiting(packet) {
      bonder.now <= packet.deadline and not route.can_deliver(packet, bonder.now)
    }
  } by {
    record_shows_waiting(bonder, packet)
  }
}
