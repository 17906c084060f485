// Chooses the next packet to send, and the link for it.

import ./estimate { Estimate }
import ./link { Link }
import ./meter { Meter }
import ./packet { Packet }
import ./queues { Held, Queues, Stage }

// A working link, as it is at one moment.
pub data Route { link: Size, meter: Meter, estimate: Estimate, backlog: Duration }

pub fn route_on(links: [Link], link: Size, now: Moment) -> Route {
  require link < links.size

  Route {
    link,
    meter: links[link].meter,
    estimate: links[link].estimate,
    backlog: links[link].backlog(now),
  }
}

pub spec fn are_working_routes(routes: [Route], links: [Link], now: Moment) -> Bool {
  (every route in routes {
    route.link < links.size
      and links[route.link].health == :working
      and identical(route, route_on(links, route.link, now))
  })
    and every index, link in links {
      if link.health == :working { is_among(route_on(links, index, now), routes) }
    }
}

pub fn working_routes(links: [Link], now: Moment) -> List<Route> {
  claim are_working_routes(result, links, now)

  var routes = List<Route>()
  for link in 0..links.size {
    if links[link].health == :working { routes.push(route_on(links, link, now)) }
  }

  routes
}

// A large frame is taken to come in packets of about this size.
pub const full_packet = 1200

// Returns about how many bytes of packets idle links could deliver in this time.
pub fn room_within(routes: [Route], time: Duration) -> F64 {
  var room = 0.0
  for route in routes {
    if not route.meter.can_afford(full_packet) { continue }
    useful_share = F64(full_packet) / F64(route.meter.cost(full_packet))
    sending_time = max(time - route.estimate.time_to_return(), 0s)
    room += route.estimate.shown_speed * useful_share * sending_time.float_seconds()
  }

  room
}

// This doesn't depend on a packet's size, so small packets can't keep a large one waiting.
fn Route.has_room(self) -> Bool { @backlog < @estimate.backlog_limit() }

fn Route.delay(self, packet: Packet) -> Duration {
  @estimate.time_to_arrive(@backlog, @meter.cost(packet.size))
}

// Returns whether the plan can pay for the packet, and it's predicted to arrive in time. The
// deadline is also tested by itself, so that keeping to it doesn't rest on an estimate.
pub fn Route.can_deliver(self, packet: Packet, now: Moment) -> Bool {
  @meter.can_afford(packet.size)
    and now <= packet.deadline
    and @delay(packet) <= packet.deadline - now
}

// Lower is better. A loss costs about two round trips, to notice it and send the packet again.
fn Route.rank(self, packet: Packet) -> (Bool, F64) {
  risk = @estimate.loss * 2.0 * @estimate.round_trip.float_seconds()
  (@meter.is_nearly_used_up(), @delay(packet).float_seconds() + risk)
}

// A reserve is for an essential packet that no other plan can deliver, or that's running late
// from waiting for one.
fn needs_reserve(held: Held, routes: [Route], now: Moment) -> Bool {
  held.is_running_late(now) or not routes.any(route => {
    not route.meter.is_nearly_used_up() and route.can_deliver(held.packet, now)
  })
}

pub fn may_carry(route: Route, held: Held, routes: [Route], now: Moment) -> Bool {
  if not route.has_room() or not route.can_deliver(held.packet, now) { return false }
  match held.stage() {
    :critical | :essential =>
      not route.meter.is_nearly_used_up() or needs_reserve(held, routes, now)
    :duplicate => route.meter.can_spare(held.packet.size) and held.carriers != :one(route.link)
    :optional => route.meter.can_spare(held.packet.size)
    :sent => false
  }
}

pub spec fn is_among(route: Route, routes: [Route]) -> Bool {
  any other in routes { identical(other, route) }
}

fn best_route(held: Held, routes: [Route], now: Moment) -> Route? {
  claim match result {
    some(route) => is_among(route, routes) and may_carry(route, held, routes, now)
    none => every route in routes { not may_carry(route, held, routes, now) }
  }

  var best: Route? = none
  for route in routes {
    if not may_carry(route, held, routes, now) { continue }
    if best is some(other) and other.rank(held.packet) <= route.rank(held.packet) { continue }
    best = route
  }

  best
}

// A packet, by its place in the queues, and where it should go.
pub data Choice { stage: Stage, index: Size, route: Route }

// A packet that can't go now doesn't hold up those behind it. That's how a slow link gets packets
// with time to spare, while the urgent ones wait for a quick link.
pub fn choose(queues: Queues, routes: [Route], now: Moment) -> Choice? {
  claim if result is some(choice) {
    queue = queues.by_stage[Int(choice.stage)]
    choice.index < queue.size
      and is_among(choice.route, routes)
      and may_carry(choice.route, queue[choice.index], routes, now)
  }

  // **Priority.**
  claim if result is some(choice) and choice.stage == :optional {
    can_deliver_no_essential(choice.route, queues, now)
  }

  // **Duplicates.** A packet that's on a link already is only chosen if it's critical and on just
  // one, and then it goes on another link, without using a reserve.
  claim if result is some(choice) {
    held = queues.by_stage[Int(choice.stage)][choice.index]
    meter = choice.route.meter
    held.carriers == :nobody
      or (held.carriers is :one(first)
        and first != choice.route.link
        and held.packet.importance == :critical
        and meter.allowance - held.packet.size - meter.overhead >= meter.reserve)
  }

  claim if result is none { can_carry_none(routes, queues, now) }

  if not routes.any(route => route.has_room()) { return none }
  choose_in(:critical, queues, routes, now)
    else choose_in(:essential, queues, routes, now)
    else choose_in(:duplicate, queues, routes, now)
    else choose_in(:optional, queues, routes, now)
}

pub spec fn can_carry_none(routes: [Route], queues: Queues, now: Moment) -> Bool {
  every number: Size {
    if queues.by_number.get(number) is some(held) {
      every route in routes { not may_carry(route, held, routes, now) }
    }
  }
}

pub spec fn can_deliver_no_essential(route: Route, queues: Queues, now: Moment) -> Bool {
  every number: Size {
    if queues.by_number.get(number) is some(held) {
      held.packet.importance == :optional
        or held.carriers != :nobody
        or not route.can_deliver(held.packet, now)
    }
  }
}

fn choose_in(stage: Stage, queues: Queues, routes: [Route], now: Moment) -> Choice? {
  claim if result is none {
    every held in queues.by_stage[Int(stage)].items() {
      every route in routes { not may_carry(route, held, routes, now) }
    }
  }

  for index, held in queues.by_stage[Int(stage)] {
    if best_route(held, routes, now) is some(route) { return Choice { stage, index, route } }
  }

  none
}
