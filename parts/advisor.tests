import ./estimate { Estimate }
import ./packet { Packet }
import ./drops

fn at(ms: Int) -> Moment { Moment.epoch() + 1ms * ms }

// This carries 100 kB/s, and has a reserve of 5,000 bytes.
fn route(allowance: Size = 99_000, round_trip: Duration = 100ms) -> Route {
  var estimate = Estimate.new(100_000)
  estimate.note_probe(round_trip)
  Route { link: 0, meter: Meter.new(allowance, 5000, 0), estimate, backlog: 0s }
}

// Offers half a second of packets at this many kB/s.
fn Advisor.offer(edit self, rate: Size) {
  for _ in 0..rate / 2 { @note_offer(1000, 1s) }
}

fn advice_under_strain(rate: Size, routes: [Route]) -> Advice? {
  var advisor = Advisor.new(at(0))
  advisor.offer(rate)
  advisor.note_strain()
  expect advisor.review(routes, at(499)) is none
  advisor.review(routes, at(500))
}

test "under strain, the rate is lowered to what the links can carry" {
  expect advice_under_strain(300, [route(), route()]) == :lower(170_000)
  expect advice_under_strain(300, []) == :lower(0)
}

test "a rate that already fits isn't lowered" {
  expect advice_under_strain(160, [route(), route()]) is none
  expect advice_under_strain(0, []) is none
}

test "a link that's too slow or nearly used up doesn't count, unless there's none better" {
  expect advice_under_strain(300, [route(round_trip: 3s)]) == :lower(85_000)
  expect advice_under_strain(300, [route(), route(round_trip: 3s), route(5000)]) == :lower(85_000)
  expect advice_under_strain(300, [route(5000), route(5000), route(999)]) == :lower(170_000)
}

test "overhead and duplicates come out of the rate, and resends don't" {
  var advisor = Advisor.new(at(0))
  advisor.offer(300)
  packet = Packet {
    number: 0,
    size: 1000,
    importance: :critical,
    submitted_at: at(0),
    deadline: at(1000),
  }

  first = Held { packet }
  resend = Held { ..first, copies_sent: 1 }
  for held in [first, Held { ..resend, carriers: :one(0) }, resend] {
    advisor.note_send(held, Meter.new(99_000, 0, 1000))
  }

  advisor.note_strain()
  expect advisor.review([route()], at(500)) == :lower(21_250)
}

test "after two calm seconds the rate may rise, by a tenth to a half" {
  (rate, raised) = each((20, 30_000), (70, 85_000), (200, 220_000))
  var advisor = Advisor.new(at(0))
  advisor.note_strain()
  for ms in 500..=2500 by 500 {
    advisor.offer(if ms == 500 { 0 } else { rate })
    expect advisor.review([route()], at(ms))
      == if ms == 2500 { some(Advice.raise(raised)) } else { none }
  }
}

test "an encoder that's down to a frame a second may rise too" {
  var advisor = Advisor.new(at(0)), rates = List<Advice>()
  for ms in 500..=5000 by 500 {
    if ms % 1000 == 0 { advisor.offer(20) }
    if advisor.review([route()], at(ms)) is some(advice) { rates.push(advice) }
  }

  // The first is from three frames in two and a half seconds.
  expect rates == [:raise(18_000), :raise(15_000)]
}

test "an encoder that has stopped is only told to start if it was told to go down" {
  was_lowered = each(false, true)
  var advisor = Advisor.new(at(0)), rates = List<Advice>()
  advisor.offer(20)
  if was_lowered { advisor.note_strain() }
  expect (advisor.review([], at(500)) == :lower(0)) == was_lowered

  // It may have had one more frame on the way.
  advisor.offer(each(0, 20))
  for ms in 1000..=5000 by 500 {
    if advisor.review([route()], at(ms)) is some(advice) { rates.push(advice) }
  }

  expect rates == if was_lowered { List.filled(2, Advice.raise(8000)) } else { [] }
}

// The encoder has been told to stop at 500 ms.
fn lowered() -> Advisor {
  var advisor = Advisor.new(at(0))
  advisor.offer(20)
  advisor.note_strain()
  expect advisor.review([], at(500)) == :lower(0)
  advisor
}

fn Advisor.advice_between(edit self, from: Int, to: Int, routes: [Route]) -> List<Advice> {
  var rates = List<Advice>()
  for ms in from..=to by 500 {
    if @review(routes, at(ms)) is some(advice) { rates.push(advice) }
  }

  rates
}

test "an encoder starts again on a reserve, if that can pay for a full packet" {
  (allowance, restarts) = each((5000, 2), (1200, 2), (1199, 0))
  var advisor = lowered()
  expect advisor.advice_between(1000, 5000, [route(allowance)])
    == List.filled(restarts, Advice.raise(8000))
}

test "an encoder that has gone on for a while on reserves, and then stops by itself, is left alone" {
  var advisor = lowered()
  for ms in 1000..=6000 by 500 {
    advisor.offer(8)
    advisor.note_strain()
    expect advisor.review([route(5000)], at(ms)) is none
  }

  expect advisor.advice_between(6500, 20_000, [route(5000)]) == []
}

// This carries 100 kB/s, and its plan can pay for this many kB/s for 1,000 seconds.
fn paying(rate: Size) -> Route { route(5000 + rate * 1_000_000) }

// Streams this many kB/s from one time to another, with the end always 1,000 seconds away. Each
// packet of 1,000 bytes is billed for 1,250. `stalled` is what the other plans could pay for.
fn Advisor.paced(
  edit self,
  rate: Size,
  routes: [Route],
  from: Int,
  to: Int,
  stalled: Size = 0,
  importance: Importance = :essential,
) -> List<Advice> {
  spare = routes.sum(route => F64(route.meter.spare())) + F64(stalled) * 1e6
  supply = Supply { time_left: 1000s, spare }
  var rates = List<Advice>()
  for ms in from..=to by 500 {
    @offer(rate)
    packet = Packet {
      number: 0,
      size: 1000,
      importance,
      submitted_at: at(ms),
      deadline: at(ms + 1000),
    }

    for _ in 0..rate / 2 { @note_send(Held { packet }, Meter.new(99_000, 0, 250)) }
    if @review(routes, at(ms), supply: supply) is some(advice) { rates.push(advice) }
  }

  rates
}

test "a stream that the data can't pay for is lowered at once, and only once, but not below 8,000" {
  (pays, lowered) = each((50, 38_285), (5, 8000), (0, 8000))
  var advisor = Advisor.new(at(0))
  expect advisor.paced(60, [paying(pays)], 500, 500) == [:lower(lowered)]
  expect advisor.paced(min(pays * 3 / 4, 8), [paying(pays)], 1000, 2000) == []
}

test "a stream is led up to what the data can pay for, and isn't slowed until it passes that" {
  var advisor = Advisor.new(at(0))
  expect advisor.paced(30, [paying(51)], 500, 2000) == [:raise(39_050)]
  advisor = Advisor.new(at(0))
  expect advisor.paced(40, [paying(51)], 500, 20_000) == []
}

test "data doesn't count beyond its link's speed, or if that rests or stays stalled" {
  (routes, stalled, lowered) = each(
    ([paying(50), paying(9000)][..], 0, 106_285),
    (
      [paying(50), Route { ..paying(9000), standing: each(drops.Standing.resting, :on_trial) }][..],
      0,
      38_285,
    ),
    ([paying(50)][..], 9000, 38_285),
  )

  var advisor = Advisor.new(at(0))
  expect advisor.paced(140, routes, 500, 2500, stalled) == []
  expect advisor.paced(140, routes, 3000, 3000, stalled) == [:lower(lowered)]
}

test "plenty of data leaves the advice as it is with no end, even if the only link is resting" {
  var advisor = Advisor.new(at(0))
  only = Route { ..paying(9000), standing: each(drops.Standing.sound, :resting) }
  expect advisor.paced(200, [only], 500, 4000) == List.filled(2, Advice.raise(220_000))
}

test "pacing says nothing while no link works" {
  var advisor = Advisor.new(at(0))
  expect advisor.paced(60, [], 500, 6000, stalled: 5) == []
}

test "critical packets are taken for sound on top of the rate, until the encoder shows otherwise" {
  var advisor = Advisor.new(at(0))
  routes = [paying(80)]
  expect advisor.paced(90, routes, 500, 500, importance: :critical) == [:lower(29_256)]

  var rate: Size = 29
  for ms in 1000..=40_000 by 500 {
    for advice in advisor.paced(rate, routes, ms, ms, importance: :critical) {
      :raise(raised) = advice else panic("it's never told to go down again")
      rate = Size.of(raised / 1000) else panic("in range")
    }
  }

  expect rate == 61
}

test "a stream isn't led up on the last bytes of spare data, which can't pay for a packet" {
  var advisor = Advisor.new(at(0))
  expect advisor.paced(60, [Route { ..route(), meter: Meter.new(999, 0, 0) }], 500, 6000) == []
}

test "an encoder isn't told 8,000 over and over, though its sound alone costs too much" {
  var advisor = Advisor.new(at(0))
  expect advisor.paced(16, [paying(5)], 500, 8000, importance: :critical) == [:lower(8000)]
}
