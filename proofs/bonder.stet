// Connects the claims in bonder.stet, which are about packets and links, with the scheduler's
// records and routes.

part of bonder

// A packet is waiting just when its record names no link.
proof fn record_shows_waiting(bonder: Bonder, packet: Packet) {
  require bonder.delivered.is_empty() and is_as_submitted(packet, bonder.queues.submitted)
  claim match bonder.queues.by_number.get(packet.number) {
    some(held) => held.packet == packet
      and not bonder.history.released.has(packet.number)
      and bonder.is_waiting(packet) == (held.carriers == :nobody)
    none => bonder.history.released.has(packet.number)
  }

  if bonder.queues.by_number.get(packet.number) is some(held) {
    if held.carriers is :one(first) | :two(first, _) {
      prove bonder.links[first].copies_of(packet.number) > 0
    }
  }
}

// The scheduler lets a packet go wherever the claims say that it can.
proof fn scheduler_agrees(bonder: Bonder, routes: [routing.Route], packet: Packet, link: Size) {
  require bonder.has_nothing_to_release() and is_as_submitted(packet, bonder.queues.submitted)
  require routing.are_working_routes(routes, bonder.links, bonder.now)
  require link < bonder.links.size and bonder.can_go(packet, bonder.links[link])
  claim bonder.queues.by_number.get(packet.number) is some(held)
    and routing.may_carry(
      routing.route_on(bonder.links, link, bonder.now),
      held,
      routes,
      routing.demand_on(routes, bonder.queues, bonder.now),
      bonder.now,
    )

  record_shows_waiting(bonder, packet)
  totals_agree(bonder.links, bonder.now)
  if bonder.queues.by_stage[0].first() is some(held) { record_shows_waiting(bonder, held.packet) }
  if bonder.queues.by_stage[1].first() is some(held) { record_shows_waiting(bonder, held.packet) }
  if bonder.queues.by_number.get(packet.number) is some(held)
      and held.carriers is :two(first, second) {
    prove bonder.links[first].copies_of(packet.number) > 0
    prove bonder.links[second].copies_of(packet.number) > 0
  }
}

proof fn nothing_can_go(bonder: Bonder, routes: [routing.Route]) {
  require bonder.has_nothing_to_release()
  require routing.are_working_routes(routes, bonder.links, bonder.now)
  require routing.can_carry_none(routes, bonder.queues, bonder.now)
  claim bonder.has_nothing_to_send()

  prove every packet in bonder.queues.submitted {
    every index, link in bonder.links { not bonder.can_go(packet, link) }
  } by {
    if bonder.can_go(packet, link) { scheduler_agrees(bonder, routes, packet, index) }
  }
}

// `route` is how the link was just before it was given the packet.
proof fn essentials_went_first(bonder: Bonder, route: routing.Route, sent: Packet) {
  require bonder.has_nothing_to_release() and route.link < bonder.links.size
  require route.can_deliver(sent, bonder.now)
  require routing.can_deliver_no_essential(route, bonder.queues, bonder.now)
  require identical(route.estimate, bonder.links[route.link].estimate)
  require route.backlog == bonder.links[route.link].backlog_before_last(bonder.now)
  require route.meter.overhead == bonder.links[route.link].meter.overhead
  require route.meter.allowance
    == bonder.links[route.link].meter.allowance + sent.size + route.meter.overhead
  claim bonder.took_no_essential_room(sent, bonder.links[route.link])
  claim bonder.has_only_harder_essentials(sent)

  prove every packet in bonder.queues.submitted {
    if packet.importance != :optional and bonder.is_waiting(packet) {
      bonder.now <= packet.deadline and not route.can_deliver(packet, bonder.now)
    }
  } by {
    record_shows_waiting(bonder, packet)
  }
}

// The scheduler's total of unheld data is the one that the claims use.
proof fn totals_agree(links: [Link], now: Moment) {
  claim routing.unheld_on_working(links, now) == total_unheld(links, now)
}

// What a working link is billed for comes off the total.
proof fn total_falls(links: [Link], before: [Link], link: Size, cost: Int, now: Moment) {
  require links.size == before.size and link < links.size
  require has_same_health(links, before) and before[link].health == :working
  require every index in 0..links.size {
    unheld(links[index].meter, now)
      == unheld(before[index].meter, now) - if index == link { cost } else { 0 }
  }

  claim total_unheld(links, now) == total_unheld(before, now) - cost
}

// `links` are as `before`, except that the route's link has been given the packet.
proof fn holds_were_kept(
  links: [Link],
  before: [Link],
  routes: [routing.Route],
  route: routing.Route,
  held: Held,
  demand: routing.Demand,
  now: Moment,
) {
  require routing.are_working_routes(routes, before, now) and routing.is_among(route, routes)
  require routing.may_carry(route, held, routes, demand, now)
  require has_same_health(links, before) and route.link < links.size
  require every index in 0..links.size {
    index == route.link or identical(links[index], before[index])
  }

  require links[route.link].meter.has_terms_of(route.meter)
  require links[route.link].meter.allowance
    == route.meter.allowance - held.packet.size - route.meter.overhead
  claim has_spared_held_back(links, route.link, held.packet, now)
  claim if held.carriers != :nobody or held.packet.importance == :optional {
    has_all_held_back(links, route.link, now)
  }

  prove route.held_back == held_back(links[route.link].meter, now)

  if held.carriers != :nobody or held.packet.importance == :optional {
    totals_agree(before, now)
    total_falls(links, before, route.link, held.packet.size + route.meter.overhead, now)
  }
}
