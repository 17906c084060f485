import ./packet { Importance }

fn at(ms: Int) -> Moment { Moment.epoch() + 1ms * ms }

// This takes 10 ms for each packet, and has a reserve of 5,000 bytes.
fn route(
  link: Size,
  round_trip: Duration,
  backlog: Duration = 0s,
  allowance: Size = 99_000,
) -> Route {
  var estimate = Estimate.new(100_000)
  estimate.note_probe(round_trip)
  Route { link, meter: Meter.new(allowance, 5000, 0), estimate, backlog }
}

fn held(number: Size, importance: Importance, deadline: Int = 900) -> Held {
  Held {
    packet: Packet { number, size: 1000, importance, submitted_at: at(0), deadline: at(deadline) },
  }
}

// Returns the number of the packet that's chosen, and its link.
fn chosen(packets: [Held], routes: [Route], now: Int = 0) -> (Int, Int)? {
  var queues = Queues.new()
  for packet in packets { queues.put(packet) }
  choice = try choose(queues, routes, at(now))
  (queues.by_stage[Int(choice.stage)][choice.index].packet.number, choice.route.link)
}

test "a packet takes the link that will deliver it soonest" {
  expect chosen([held(0, :essential)], [route(0, 140ms), route(1, 100ms)]) == (0, 1)
  expect chosen([held(0, :essential)], [route(0, 140ms), route(1, 100ms, 30ms)]) == (0, 0)
}

test "a link that loses packets gives way to a slightly slower one" {
  var lossy = route(0, 100ms)
  for _ in 0..8 { lossy.estimate.note_loss() }
  expect chosen([held(0, :essential)], [lossy, route(1, 140ms)]) == (0, 1)
}

test "a packet isn't sent on a link that's full, too slow or out of data" {
  expect chosen([held(0, :essential, 60)], [route(0, 100ms)]) == (0, 0)
  expect chosen([held(0, :essential, 59)], [route(0, 100ms)]) is none
  expect chosen([held(0, :essential)], [route(0, 100ms, 50ms)]) is none
  expect chosen([held(0, :essential)], [route(0, 100ms, allowance: 999)]) is none
}

test "importance comes before deadlines" {
  packets = [held(0, :optional, 100), held(1, :essential, 200), held(2, :critical, 300)]
  expect chosen(packets, [route(0, 100ms)]) == (2, 0)
  expect chosen(packets[..2], [route(0, 100ms)]) == (1, 0)
}

test "an optional packet may use a link that's too slow for the essential one" {
  packets = [held(0, :essential, 200), held(1, :optional)]
  expect chosen(packets, [route(0, 100ms, 50ms), route(1, 600ms)]) == (1, 1)
}

test "a plan that's nearly used up is passed over for a slower one" {
  expect chosen([held(0, :critical)], [route(0, 20ms, allowance: 5000), route(1, 600ms)]) == (0, 1)
}

test "an essential packet waits a while for another plan before it uses a reserve" {
  routes = [route(0, 100ms, allowance: 5000), route(1, 100ms, 50ms)]
  expect chosen([held(0, :essential)], routes, 300) is none
  expect chosen([held(0, :essential)], routes, 301) == (0, 0)
  expect chosen([held(0, :essential, 100)], routes) == (0, 0)
}

test "an optional packet never uses a reserve" {
  expect chosen([held(0, :optional)], [route(0, 100ms, allowance: 6000)]) == (0, 0)
  expect chosen([held(0, :optional)], [route(0, 100ms, allowance: 5999)], 800) is none
}

// Three tries take this link 730 ms.
fn resting(link: Size) -> Route { Route { ..route(link, 200ms), standing: :resting } }

test "a resting link only gets a packet if there's time to make up for losing it" {
  routes = [resting(0), route(1, 100ms, 50ms)]
  expect chosen([held(0, :essential, 730)], routes) == (0, 0)
  expect chosen([held(0, each(Importance.all), 729)], routes) is none
}

test "a resting link is used if no other is sound, in time and above its reserve" {
  other = each(
    Route { ..route(1, 100ms, 50ms), standing: each(Standing.flawed, :on_trial, :resting) },
    route(1, 800ms),
    route(1, 100ms, 50ms, allowance: 5999),
  )

  expect chosen([held(0, :essential, 400)], [resting(0), other]) == (0, 0)
  expect chosen([held(0, :essential, 400)], [resting(0)]) == (0, 0)
}

test "a resting link helps with essential packets that are too many for the others" {
  (count, choice) = each((30, none), (31, some((0, 0))))
  packets = List.filled_by(count, number => held(number, :essential, 405))
  expect chosen(packets, [resting(0), route(1, 100ms, 50ms)]) == choice
}

test "an optional packet doesn't get a resting link that an essential one was kept off" {
  packets = [held(0, :essential, 400), held(1, :optional)]
  routes = [resting(0), route(1, 100ms, 50ms)]
  expect chosen(packets, routes) is none and chosen(packets[1..], routes) == (1, 0)
}

test "a resting link only adds room for what it has been delivering, if there's a sound one" {
  sound = route(1, 100ms)
  busy = Route { ..resting(0), delivery_rate: 8000.0 }
  expect room_within([busy], 500ms).round() == 40_000.0
  expect room_within([busy, sound], 500ms) == room_within([sound], 500ms)
  expect (room_within([busy, sound], 1736ms) - room_within([sound], 1736ms)).round() == 10_000.0
}

// This has 94,000 bytes of spare data.
fn holding(link: Size, round_trip: Duration, held_back: Size, backlog: Duration = 0s) -> Route {
  Route { ..route(link, round_trip, backlog), held_back }
}

test "an optional packet or a duplicate doesn't use held-back data, on its plan or in total" {
  extra = each(held(0, :optional), Held { ..held(0, :critical), carriers: :one(2) })
  expect chosen([extra], [holding(0, 100ms, 93_000), route(1, 200ms)], 700) == (0, 0)
  expect chosen([extra], [holding(0, 100ms, 93_001), route(1, 200ms)], 700) == (0, 1)
  expect chosen([extra], [holding(0, 100ms, 187_000), route(1, 200ms)], 700) == (0, 1)
  expect chosen([extra], [holding(0, 100ms, 187_001), route(1, 200ms)], 700) is none
}

test "an essential packet waits a while for another plan before it uses held-back data" {
  packet = held(0, each(Importance.essential, :critical))
  routes = [holding(0, 100ms, 94_000), route(1, 100ms, 50ms)]
  expect chosen([packet], routes, 300) is none and chosen([packet], routes, 301) == (0, 0)
  expect chosen([held(0, :essential, 100)], routes) == (0, 0)
  expect chosen([packet], [holding(0, 100ms, 93_999), routes[1]]) == (0, 0)
}

test "an essential packet takes unheld data, then held-back data, and a reserve last" {
  routes = [route(0, 20ms, allowance: 5000), holding(1, 100ms, 94_000), route(2, 300ms)]
  now = each(0, 301)
  expect chosen([held(0, :essential)], routes, now) == (0, 2)
  expect chosen([held(0, :essential)], routes[..2], now) == (0, 1)
}

test "an essential packet doesn't wait for a resting link that would pass it up" {
  full = Route { ..resting(0), backlog: 100ms }
  sound = holding(1, 100ms, 94_000)
  expect chosen([held(0, :essential, 400)], [each(resting(0), full), sound]) == (0, 1)
  expect chosen([held(0, :essential, 1100)], [full, sound]) is none
}
