// Chooses the next packet to send, and the link for it.

import ./drops { Standing }
import ./estimate { Estimate }
import ./link { Link }
import ./meter { ByteCount, Meter, PacketSize }
import ./packet { Packet }
import ./queues { Held, Queues, Stage }

// A working link, as it is at one moment.
pub data Route {
  link: Size,
  meter: Meter,
  estimate: Estimate,
  backlog: Duration,
  standing: Standing = :sound,
  // This is only worked out for a link that's resting or on trial, since it's slow.
  delivery_rate: F64 = 0.0,
  held_back: ByteCount = 0,
}

pub fn route_on(links: [Link], link: Size, now: Moment) -> Route {
  require link < links.size

  drops = links[link].drops
  standing = drops.standing(now)
  Route {
    link,
    meter: links[link].meter,
    estimate: links[link].estimate,
    backlog: links[link].backlog(now),
    standing,
    delivery_rate: if standing is :resting | :on_trial { drops.delivery_rate(now) } else { 0.0 },
    held_back: links[link].meter.held_back(now),
  }
}

pub spec fn are_working_routes(routes: [Route], links: [Link], now: Moment) -> Bool {
  (every route in routes {
    route.link < links.size
      and links[route.link].health == :working
      and identical(route, route_on(links, route.link, now))
  })
    and every index, link in links {
      if link.health == :working { is_among(route_on(links, index, now), routes) }
    }
    and unheld_on(routes) == unheld_on_working(links, now)
}

pub spec fn unheld_on(routes: [Route]) -> Int { routes.sum(route => route.unheld()) }

pub spec fn unheld_on_working(links: [Link], now: Moment) -> Int {
  links.sum(link => {
    if link.health == :working { link.meter.spare() - link.meter.held_back(now) } else { 0 }
  })
}

pub fn working_routes(links: [Link], now: Moment) -> List<Route> {
  claim are_working_routes(result, links, now)

  var routes = List<Route>()
  for link in 0..links.size {
    invariant unheld_on(routes) == unheld_on_working(links[..link], now)

    if links[link].health == :working { routes.push(route_on(links, link, now)) }
  }

  routes
}

// A large frame is taken to come in packets of about this size.
pub const full_packet = 1200

// Returns whether a link that drops hardly anything could deliver a full packet in this time.
pub fn has_sound_link(routes: [Route], time: Duration) -> Bool {
  routes.any(route => {
    route.is_better_for(full_packet)
      and route.estimate.time_to_arrive(0s, route.meter.cost(full_packet)) <= time
  })
}

// Returns whether a packet of this size is better off here than on a link that's resting.
fn Route.is_better_for(self, size: PacketSize) -> Bool {
  @standing == :sound and @meter.can_spare(size)
}

// Returns whether the stream should be able to do without this link, for packets with this long.
fn Route.is_doubted(self, routes: [Route], time: Duration) -> Bool {
  @standing is :resting | :on_trial and has_sound_link(routes, time)
}

// A link that drops its excess looks fast, so it's only relied on for a little more than it has
// been delivering, and only for the time that leaves enough to make up for a loss.
fn Route.proven_speed(self) -> F64 { min(@estimate.shown_speed, @delivery_rate * 1.25) }

fn Route.safe_time(self, time: Duration) -> Duration {
  max(time - @estimate.time_for_tries(0s, @meter.cost(full_packet)), 0s)
}

// Returns the speed that the encoder can rely on, if its packets have this long.
pub fn Route.reliable_speed(self, routes: [Route], time: Duration) -> F64 {
  if not @is_doubted(routes, time) { return F64(@estimate.speed) }
  if @safe_time(time) > 0s { @proven_speed() } else { 0.0 }
}

fn Route.useful_share(self) -> F64 { F64(full_packet) / F64(@meter.cost(full_packet)) }

// Returns about how many bytes of packets idle links could deliver in this time.
pub fn room_within(routes: [Route], time: Duration) -> F64 {
  var room = 0.0
  for route in routes {
    if not route.meter.can_afford(full_packet) { continue }
    (speed, sending_time) = if route.is_doubted(routes, time) {
      (route.proven_speed(), route.safe_time(time))
    } else {
      (route.estimate.shown_speed, max(time - route.estimate.time_to_return(), 0s))
    }

    room += speed * route.useful_share() * sending_time.float_seconds()
  }

  room
}

// This doesn't depend on a packet's size, so small packets can't keep a large one waiting.
fn Route.has_room(self) -> Bool { @backlog < @estimate.backlog_limit() }

fn Route.delay(self, packet: Packet) -> Duration {
  @estimate.time_to_arrive(@backlog, @meter.cost(packet.size))
}

// Returns whether the plan can pay for the packet, and it's predicted to arrive in time. The
// deadline is also tested by itself, so that keeping to it doesn't rest on an estimate.
pub fn Route.can_deliver(self, packet: Packet, now: Moment) -> Bool {
  @meter.can_afford(packet.size)
    and now <= packet.deadline
    and @delay(packet) <= packet.deadline - now
}

// Returns the spare data that isn't held back, which is below zero if the plan has run ahead.
pub fn Route.unheld(self) -> Int { @meter.spare() - @held_back }

// Where a plan's next byte comes from, with the best first. A packet may dip into the next one.
type Source = unheld | held_back | reserve

fn Route.source(self) -> Source {
  if @meter.is_nearly_used_up() { :reserve } else if @unheld() > 0 { :unheld } else { :held_back }
}

// Lower is better. A loss costs about two round trips, to notice it and send the packet again.
fn Route.rank(self, packet: Packet) -> (Int, F64) {
  risk = @estimate.loss * 2.0 * @estimate.round_trip.float_seconds()
  (Int(@source()), @delay(packet).float_seconds() + risk)
}

// Returns whether a packet that the stream can do without may be paid for here. It has to fit the
// total too, or one plan's data could go on extras while essential packets drained the others.
fn Route.can_pay_for_extra(self, size: PacketSize, routes: [Route]) -> Bool {
  claim result == (@meter.cost(size) <= min(@unheld(), unheld_on(routes)))

  cost = @meter.cost(size)
  cost <= @unheld() and cost <= routes.sum(route => i128(route.unheld()))
}

// A reserve is for an essential packet that no other plan can deliver, or that's running late
// from waiting for one.
fn needs_reserve(held: Held, routes: [Route], now: Moment) -> Bool {
  held.is_running_late(now) or not routes.any(route => {
    not route.meter.is_nearly_used_up() and route.can_deliver(held.packet, now)
  })
}

// Returns whether the link is resting, and there wouldn't be time to make up for losing a packet.
pub fn Route.is_risky_for(self, packet: Packet, now: Moment) -> Bool {
  @standing == :resting
    and @estimate.time_for_tries(@backlog, @meter.cost(packet.size)) > packet.deadline - now
}

// What the essential packets that are waiting ask of a resting link. They're `too_many` if the
// other links couldn't deliver them all in time.
pub type Demand = nothing | some_waiting | too_many

pub fn demand_on(routes: [Route], queues: Queues, now: Moment) -> Demand {
  claim (result == :nothing)
    == (queues.by_stage[Int(Stage.critical)].is_empty()
      and queues.by_stage[Int(Stage.essential)].is_empty())

  essential = queues.by_stage[Int(Stage.essential)]
  if essential.is_empty() and queues.by_stage[Int(Stage.critical)].is_empty() { return :nothing }
  if routes.all(route => route.standing != :resting) { return :some_waiting }
  last = essential.last() else return :some_waiting

  var excess = 0.0
  for held in essential { excess += F64(held.packet.size) }
  for route in routes {
    if route.standing == :resting { continue }
    time = last.packet.deadline - now - route.estimate.time_to_return() - route.backlog
    excess -= F64(route.estimate.speed) * route.useful_share() * max(time, 0s).float_seconds()
  }

  if excess > 0.0 { :too_many } else { :some_waiting }
}

// Returns whether a resting link should leave this packet to a better one. If it's leaving
// essential packets, it can't take an optional one.
fn should_rest(route: Route, packet: Packet, routes: [Route], demand: Demand, now: Moment) -> Bool {
  if route.standing != :resting { return false }
  if packet.importance == :optional and demand != :nothing {
    return routes.any(other => other.standing == :sound)
  }

  demand != :too_many
    and route.is_risky_for(packet, now)
    and routes.any(other => other.is_better_for(packet.size) and other.can_deliver(packet, now))
}

// Held-back data is used as a reserve is, but a link that's leaving the packet to others is no
// reason to wait.
fn needs_held_back(held: Held, routes: [Route], demand: Demand, now: Moment) -> Bool {
  held.is_running_late(now) or not routes.any(route => {
    route.source() == :unheld
      and route.can_deliver(held.packet, now)
      and not should_rest(route, held.packet, routes, demand, now)
  })
}

pub fn may_carry(route: Route, held: Held, routes: [Route], demand: Demand, now: Moment) -> Bool {
  if not route.has_room() or not route.can_deliver(held.packet, now) { return false }
  if should_rest(route, held.packet, routes, demand, now) { return false }
  match held.stage() {
    :critical | :essential => match route.source() {
      :unheld => true
      :held_back => needs_held_back(held, routes, demand, now)
      :reserve => needs_reserve(held, routes, now)
    }
    :duplicate =>
      route.can_pay_for_extra(held.packet.size, routes) and held.carriers != :one(route.link)
    :optional => route.can_pay_for_extra(held.packet.size, routes)
    :sent => false
  }
}

pub spec fn is_among(route: Route, routes: [Route]) -> Bool {
  any other in routes { identical(other, route) }
}

fn best_route(held: Held, routes: [Route], demand: Demand, now: Moment) -> Route? {
  claim match result {
    some(route) => is_among(route, routes) and may_carry(route, held, routes, demand, now)
    none => every route in routes { not may_carry(route, held, routes, demand, now) }
  }

  var best: Route? = none
  for route in routes {
    if not may_carry(route, held, routes, demand, now) { continue }
    if best is some(other) and other.rank(held.packet) <= route.rank(held.packet) { continue }
    best = route
  }

  best
}

// A packet, by its place in the queues, and where it should go.
pub data Choice { stage: Stage, index: Size, route: Route }

// A packet that can't go now doesn't hold up those behind it. That's how a slow link gets packets
// with time to spare, while the urgent ones wait for a quick link.
pub fn choose(queues: Queues, routes: [Route], now: Moment) -> Choice? {
  claim if result is some(choice) {
    queue = queues.by_stage[Int(choice.stage)]
    choice.index < queue.size
      and is_among(choice.route, routes)
      and may_carry(choice.route, queue[choice.index], routes, demand_on(routes, queues, now), now)
  }

  // **Priority.**
  claim if result is some(choice) and choice.stage == :optional {
    can_deliver_no_essential(choice.route, queues, now)
  }

  // **Duplicates.** A packet that's on a link already is only chosen if it's critical and on just
  // one, and then it goes on another link, without using a reserve.
  claim if result is some(choice) {
    held = queues.by_stage[Int(choice.stage)][choice.index]
    meter = choice.route.meter
    held.carriers == :nobody
      or (held.carriers is :one(first)
        and first != choice.route.link
        and held.packet.importance == :critical
        and meter.allowance - held.packet.size - meter.overhead >= meter.reserve)
  }

  // **Pacing.** An optional packet or a duplicate leaves all that's held back.
  claim if result is some(choice) {
    held = queues.by_stage[Int(choice.stage)][choice.index]
    (held.carriers == :nobody and held.packet.importance != :optional)
      or choice.route.meter.cost(held.packet.size) <= min(choice.route.unheld(), unheld_on(routes))
  }

  claim if result is none { can_carry_none(routes, queues, now) }

  if not routes.any(route => route.has_room()) { return none }
  demand = demand_on(routes, queues, now)
  choose_in(:critical, queues, routes, demand, now)
    else choose_in(:essential, queues, routes, demand, now)
    else choose_in(:duplicate, queues, routes, demand, now)
    else choose_in(:optional, queues, routes, demand, now)
}

pub spec fn can_carry_none(routes: [Route], queues: Queues, now: Moment) -> Bool {
  demand = demand_on(routes, queues, now)
  every number: Size {
    if queues.by_number.get(number) is some(held) {
      every route in routes { not may_carry(route, held, routes, demand, now) }
    }
  }
}

pub spec fn can_deliver_no_essential(route: Route, queues: Queues, now: Moment) -> Bool {
  every number: Size {
    if queues.by_number.get(number) is some(held) {
      held.packet.importance == :optional
        or held.carriers != :nobody
        or not route.can_deliver(held.packet, now)
    }
  }
}

fn choose_in(
  stage: Stage,
  queues: Queues,
  routes: [Route],
  demand: Demand,
  now: Moment,
) -> Choice? {
  claim if result is none {
    every held in queues.by_stage[Int(stage)].items() {
      every route in routes { not may_carry(route, held, routes, demand, now) }
    }
  }

  for index, held in queues.by_stage[Int(stage)] {
    if best_route(held, routes, demand, now) is some(route) {
      return Choice { stage, index, route }
    }
  }

  none
}
