fn at(ms: Int) -> Moment { Moment.epoch() + 1ms * ms }

const roomy = Plan { allowance: 1_000_000, reserve: 0, overhead: 40, usual_speed: 100_000 }

// Returns all that there is to do at one time.
fn Bonder.actions(edit self, ms: Int) -> List<Action> {
  var actions = List<Action>()
  loop {
    action = @next(at(ms))
    if action == :idle { return actions }
    actions.push(action)
  }
}

// Submits a packet that costs 1,000 bytes, which is 10 ms of a link's time.
fn Bonder.add(edit self, importance: Importance, deadline: Int = 1000) {
  _ = @submit(960, importance, at(deadline).micros(), @now)
}

// Every link has answered its first probe by time 0. They took 100, 200 and 300 ms.
fn ready(plans: [Plan]) -> Bonder {
  var bonder = Bonder.new(at(-1000))
  for index, plan in plans { expect bonder.add_link(plan) == index }
  expect bonder.actions(-300).size == plans.size
  for index in 0..plans.size { bonder.acknowledge(index, 0, at(-200 + 100 * index)) }
  expect bonder.actions(0) == []
  bonder
}

fn send(packet: Size, link: Size, sequence: Size) -> Action {
  :send(Send { packet, link, sequence })
}

fn probe(link: Size, sequence: Size) -> Action { :probe(Probe { link, sequence, size: 16 }) }
fn release(packet: Size, outcome: Outcome) -> Action { :release(Release { packet, outcome }) }

test "a link is probed, and then a packet is sent, acknowledged and released" {
  var bonder = Bonder.new(at(0))
  _ = bonder.add_link(roomy)
  bonder.add(:essential)
  expect bonder.actions(0) == [probe(0, 0)]
  bonder.acknowledge(0, 0, at(100))
  expect bonder.actions(100) == [send(0, 0, 1)]
  bonder.acknowledge(0, 1, at(210))
  expect bonder.actions(210) == [release(0, :delivered)]
  expect bonder.link_status(0)?.allowance == 1_000_000 - 56 - 1000
}

test "with no links, packets are dropped at their deadline" {
  var bonder = Bonder.new(at(0))
  bonder.add(:critical)
  expect bonder.actions(1000) == [:lower_rate(0)]
  expect bonder.actions(1001) == [release(0, :dropped)]
}

test "a packet that's already late is dropped, even if the clock then goes back" {
  var bonder = ready([roomy])
  _ = bonder.submit(960, :critical, at(400).micros(), at(500))
  expect bonder.actions(0) == [release(0, :dropped)]
}

test "a packet that's sent and not acknowledged in time is unconfirmed, and released only once" {
  var bonder = ready([roomy])
  bonder.add(:essential, 80)
  expect bonder.actions(0) == [send(0, 0, 1)] and bonder.actions(81) == [release(0, :unconfirmed)]
  bonder.acknowledge(0, 1, at(110))
  expect bonder.actions(110) == []
}

test "an essential packet overtakes optional ones that are waiting for room" {
  var bonder = ready([roomy])
  for _ in 0..8 { bonder.add(:optional) }
  expect bonder.actions(0).size == 5
  bonder.add(:essential, 2000)
  expect bonder.actions(10) == [send(8, 0, 6)] and bonder.actions(20) == [send(5, 0, 7)]
}

test "a plan's last bytes go to the essential packet, and a top-up frees the rest" {
  var bonder = ready([Plan { ..roomy, allowance: 56 + 1000 }])
  bonder.add(:optional)
  bonder.add(:essential)
  expect bonder.actions(0) == [send(1, 0, 1)] and bonder.link_status(0)?.allowance == 0
  bonder.set_allowance(0, 1000)
  expect bonder.actions(0) == [send(0, 0, 2)]
}

test "packets move off a stalled link, which is used again once it answers a probe" {
  var bonder = ready([roomy, roomy])
  bonder.add(:essential)
  bonder.add(:optional)
  expect bonder.actions(0) == [send(0, 0, 1), send(1, 0, 2)]
  expect bonder.actions(300) == [send(0, 1, 1), send(1, 1, 2), probe(0, 3)]
  expect bonder.link_status(0)?.health == :stalled
  bonder.acknowledge(0, 3, at(400))
  bonder.add(:essential)
  expect bonder.actions(400) == [send(2, 0, 4)]
}

test "a packet that was only late isn't sent again" {
  var bonder = ready([roomy])
  bonder.add(:essential)
  expect bonder.actions(0) == [send(0, 0, 1)] and bonder.actions(300) == [probe(0, 2)]
  for sequence in [1, 2] { bonder.acknowledge(0, sequence, at(400)) }
  expect bonder.actions(400) == [release(0, :delivered)]
}

test "an unknown link is ignored" {
  var bonder = ready([roomy])
  link = each(-1, 1, Int.max_value())
  bonder.acknowledge(link, 0, at(0))
  expect bonder.set_allowance(link, 5) fails :unknown_link
  expect bonder.link_status(link) is none
  expect bonder.actions(0) == []
}

test "a critical packet goes on the two best links, and no other packet is duplicated" {
  var bonder = ready([roomy, roomy, roomy])
  for importance in Importance.all { bonder.add(importance) }
  expect bonder.actions(0) == [send(2, 0, 1), send(1, 0, 2), send(2, 1, 1), send(0, 0, 3)]
  for link in [1, 0] { bonder.acknowledge(link, 1, at(150)) }
  expect bonder.actions(150) == [release(2, :delivered)]
}

test "a duplicate never shares its link or uses a reserve, and doesn't hold up other packets" {
  var bonder = ready(each([roomy][..], [roomy, Plan { ..roomy, reserve: 999_000 }][..]))
  bonder.add(:critical)
  bonder.add(:optional)
  expect bonder.actions(0) == [send(0, 0, 1), send(1, 0, 2)]
}

test "a critical packet gets a new duplicate when one of its links stalls" {
  var bonder = ready([roomy, roomy, roomy])
  bonder.add(:critical)
  expect bonder.actions(0) == [send(0, 0, 1), send(0, 1, 1)]
  expect bonder.actions(250) == [send(0, 2, 1), probe(0, 2)]
}

test "the encoder is told to lower its rate before any packet is dropped" {
  var bonder = ready([roomy])
  for _ in 0..200 { bonder.add(:essential, 1200) }
  expect bonder.actions(500).last() == :lower_rate(81_600)
}

test "a number that's out of range is refused, and changes nothing" {
  var bonder = ready([roomy])
  before = bonder
  expect bonder.submit(each(-1, 0, 65_536), :essential, at(900).micros(), at(5)) fails :bad_size
  too_far = each(Int.min_value(), -(1 << 59) - 1, (1 << 59) + 1, Int.max_value())
  expect bonder.submit(1, :essential, too_far, at(5)) fails :bad_deadline
  expect bonder.submit(0, :essential, too_far, at(5)) fails :bad_size
  expect bonder.set_allowance(0, -1) fails :negative_allowance
  expect bonder.add_link(Plan { ..roomy, allowance: -1 }) fails :negative_allowance
  expect bonder.add_link(Plan { ..roomy, reserve: -1 }) fails :negative_allowance
  expect bonder.add_link(Plan { ..roomy, overhead: each(-1, 65_536) }) fails :bad_overhead
  expect bonder.add_link(Plan { ..roomy, usual_speed: each(999, 12_500_000_001) }) fails :bad_speed
  expect bonder.now == before.now and bonder.links.size == 1
  expect bonder.link_status(0) == before.link_status(0)
  expect bonder.submit(1, :essential, at(900).micros(), at(5)) == 0
}

test "the largest numbers and the most distant times are handled" {
  first = Moment.checked_from_micros(-(1 << 59)) else panic("in range")
  last = Moment.checked_from_micros(1 << 59) else panic("in range")
  var bonder = Bonder.new(first)
  usual_speed = each(1000, 12_500_000_000)
  _ = bonder.add_link(Plan {
    allowance: Int.max_value(),
    reserve: 0,
    overhead: 65_535,
    usual_speed,
  })

  expect bonder.next(first) == probe(0, 0)
  bonder.acknowledge(0, 0, first + 1us)
  _ = bonder.submit(65_535, :critical, last.micros(), first)
  expect bonder.next(first) == send(0, 0, 1)
  bonder.acknowledge(0, 1, last)
  expect bonder.next(last) == release(0, :delivered) and bonder.next(last) == probe(0, 2)
}

// Streams one packet in each half second for two seconds, and returns whether the encoder was then
// told that it may go up. Whatever is sent is acknowledged.
fn Bonder.is_raised_after_streaming(edit self, importance: Importance) -> Bool {
  for ms in 100..2000 by 500 {
    _ = @submit(960, importance, at(ms + 30_000).micros(), at(ms))
    for action in @actions(ms) {
      match action {
        :send(send) => @acknowledge(send.link, send.sequence, at(ms + 110))
        :probe(probe) => @acknowledge(probe.link, probe.sequence, at(ms + 100))
        else => {}
      }
    }

    if @actions(ms + 400).any(action => action is :raise_rate(_)) { return true }
  }

  false
}

test "the encoder isn't told to go up just after a packet has dipped into a reserve" {
  (spare, is_raised) = each((4001, true), (3999, false))
  var bonder = ready([Plan { ..roomy, reserve: 1_000_000 - 56 - spare }])
  expect bonder.is_raised_after_streaming(:essential) == is_raised
}

test "the encoder isn't told to go up with only reserves left, though nothing is dropped yet" {
  var bonder = ready([Plan { ..roomy, reserve: 1_000_000 }])
  expect not bonder.is_raised_after_streaming(:optional)
}

test "the encoder isn't told to go up while no link works, though nothing is dropped yet" {
  var bonder = ready([])
  expect not bonder.is_raised_after_streaming(:optional)
}

test "the encoder is told to go down to 0 once every link is stalled or out of data" {
  // The second plan has a few bytes left after its first probe, but not enough for another.
  var bonder = ready([roomy, Plan { ..roomy, allowance: 56 + each(0, 55) }])
  bonder.add(:essential)
  expect bonder.actions(0) == [send(0, 0, 1)] and bonder.actions(300) == [probe(0, 2)]
  bonder.add(:essential, 450)

  // The rate was last reviewed at 300 ms.
  expect bonder.actions(799) == [release(1, :dropped), probe(0, 3)]
  expect bonder.actions(800) == [:lower_rate(0)]
}

fn plan(allowance: Int, reserve: Int) -> Plan {
  Plan { allowance, reserve, overhead: 80, usual_speed: 125_000 }
}

// Sets the end, with both times in seconds, and returns what each link then holds back.
fn Bonder.held_with_end(edit self, end: Int, now: Int) -> List<Int> {
  @set_end(at(end * 1000).micros(), at(now * 1000))
  @held()
}

fn Bonder.held(self) -> List<Int> {
  List.filled_by(@links.size, link => @link_status(link)?.held_back else panic("it was added"))
}

test "a plan lets its data go evenly, through new allowances, links and ends" {
  var bonder = Bonder.new(at(0))
  _ = bonder.add_link(plan(12_000_000, 1_000_000))
  expect bonder.held() == [0] and bonder.held_with_end(100, 0) == [10_000_000]
  expect bonder.held_with_end(100, 25) == [7_500_000]
  bonder.set_allowance(0, 15_000_000)
  expect bonder.held() == [10_500_000] and bonder.held_with_end(100, 50) == [7_000_000]
  bonder.set_allowance(0, 9_000_000)
  expect bonder.held() == [1_000_000] and bonder.held_with_end(100, 75) == [500_000]
  _ = bonder.add_link(plan(5_000_001, 0))
  expect bonder.held() == [500_000, 4_000_001]
  expect bonder.held_with_end(100, 90) == [200_000, 1_600_000]
  too_far = each(Int.min_value(), -(1 << 59) - 1, (1 << 59) + 1, Int.max_value())
  expect bonder.set_end(too_far, at(95_000)) fails :bad_end
  expect bonder.held() == [200_000, 1_600_000]
  expect bonder.held_with_end(190, 90) == [7_000_000, 4_000_001]
  expect bonder.held_with_end(90, 90) == [0, 0]
}

test "the largest allowance is held back exactly, until the most distant end" {
  var bonder = Bonder.new(at(0))
  _ = bonder.add_link(plan(Int.max_value(), 0))
  bonder.set_end(1 << 59, at(0))
  bonder.set_end(1 << 59, Moment.checked_from_micros(1 << 58) else panic("in range"))
  expect bonder.held() == [4_611_686_018_426_887_903]
}

test "once the end has been reached, neither a top-up nor a new link holds anything back" {
  var bonder = Bonder.new(at(0))
  _ = bonder.add_link(plan(12_000_000, 0))
  expect bonder.held_with_end(100, 0) == [11_000_000]
  _ = bonder.next(at(100_000))
  bonder.set_allowance(0, 20_000_000)
  _ = bonder.add_link(plan(12_000_000, 0))

  // An end is compared with the latest time, even if the caller's clock has gone back.
  expect bonder.held() == [0, 0] and bonder.held_with_end(each(99, 100), 50) == [0, 0]
}

test "an essential packet takes held-back data, and an optional one waits until the total allows" {
  var bonder = Bonder.new(at(0))
  for _ in 0..2 { _ = bonder.add_link(plan(1_000_000, 1_000_000)) }
  bonder.set_end(at(1_000_000_000).micros(), at(0))
  expect bonder.actions(0) == [probe(0, 0), probe(1, 0)]
  bonder.acknowledge(0, 0, at(20))
  bonder.acknowledge(1, 0, at(60))
  bonder.set_allowance(1, 2_000_000)
  expect bonder.held() == [0, 1_000_000]

  for importance in [Importance.essential, :optional] {
    _ = bonder.submit(1200, importance, at(900).micros(), at(60))
  }

  expect bonder.actions(60) == [send(0, 1, 1)]
  for ms in 65..130 by 5 { expect bonder.actions(ms) == [] }
  bonder.acknowledge(1, 1, at(130))
  allowance = each(2000, 3000)
  _ = bonder.add_link(plan(allowance, 0))
  expect bonder.actions(130) == [release(0, :delivered), probe(2, 0)]
  for ms in 135..190 by 5 { expect bonder.actions(ms) == [] }
  bonder.acknowledge(2, 0, at(190))
  if allowance == 3000 {
    expect bonder.actions(190) == [send(1, 2, 1)]
  } else {
    for ms in 190..=900 by 5 { expect bonder.actions(ms) == [] }
    expect bonder.actions(905) == [release(1, :dropped)]
  }
}

// The links answer their first probes at 20, 60 and 80 ms, and it's then 100 ms.
fn on_air(links: Size = 2, allowance: Int = 1_000_000) -> Bonder {
  var bonder = Bonder.new(at(0))
  for _ in 0..links { _ = bonder.add_link(plan(allowance, 0)) }
  expect bonder.actions(0).size == links
  for link in 0..links { bonder.acknowledge(link, 0, at([20, 60, 80][link])) }
  expect bonder.actions(100) == []
  bonder
}

fn Bonder.add_full(edit self, deadline: Int = 200) {
  _ = @submit(1200, :essential, at(deadline).micros(), @now)
}

// The same, just after a packet has been sent on link 0 as sequence 1.
fn sending(deadline: Int = 200) -> Bonder {
  var bonder = on_air()
  bonder.add_full(deadline)
  expect bonder.actions(100) == [send(0, 0, 1)]
  bonder
}

// Asks what to do every 5 ms until a time, and returns each action with when it came.
fn Bonder.actions_until(edit self, last: Int) -> List<(Int, Action)> {
  var timed = List<(Int, Action)>()
  for ms in @now.ms()..=last by 5 { timed.extend(@actions(ms).map(action => (ms, action))) }
  timed
}

fn Bonder.healths(self) -> List<Health> {
  List.filled_by(@links.size, link => @link_status(link)?.health else panic("it was added"))
}

fn Bonder.allowances(self) -> List<Int> {
  List.filled_by(@links.size, link => @link_status(link)?.allowance else panic("it was added"))
}

test "a packet that never left goes on another link, and its own is stalled until a probe" {
  var bonder = sending()
  expect bonder.allowances() == [998_624, 999_904]
  bonder.report_unsent(0, 1, at(100))
  expect bonder.healths() == [:stalled, :working] and bonder.allowances() == [999_904, 999_904]
  expect bonder.actions_until(165) == [(100, send(0, 1, 1))]
  bonder.acknowledge(1, 1, at(170))
  expect bonder.actions_until(365) == [(170, release(0, :delivered)), (350, probe(0, 2))]
  bonder.acknowledge(0, 2, at(370))
  expect bonder.healths() == [:working, :working] and bonder.allowances() == [999_808, 998_624]
}

test "a report moves all that its link was carrying" {
  var bonder = sending(1000)
  bonder.add_full(1000)
  expect bonder.actions(100) == [send(1, 0, 2)]
  bonder.report_unsent(0, 2, at(100))
  expect bonder.healths() == [:stalled, :working] and bonder.allowances() == [998_624, 999_904]
  expect bonder.actions(100) == [send(0, 1, 1), send(1, 1, 2)]

  // The first packet did leave, so its acknowledgment still counts.
  bonder.acknowledge(0, 1, at(130))
  expect bonder.actions(130) == [release(0, :delivered)]
}

test "a report doesn't stall a link that has delivered something later" {
  var bonder = sending(1000)
  bonder.add_full(1000)
  expect bonder.actions_until(135) == [(100, send(1, 0, 2))]
  bonder.acknowledge(0, 2, at(140))
  bonder.report_unsent(0, 1, at(140))
  expect bonder.healths() == [:working, :working] and bonder.allowances() == [998_624, 999_904]
  expect bonder.actions(140) == [release(1, :delivered), send(0, 0, 3)]
}

test "a critical packet gets a new duplicate when one copy is reported, if there's a third link" {
  links = each(2, 3)
  var bonder = on_air(links)
  _ = bonder.submit(160, :critical, at(200).micros(), at(100))
  expect bonder.actions(100) == [send(0, 0, 1), send(0, 1, 1)]
  bonder.report_unsent(0, 1, at(100))
  expect bonder.actions(100) == if links == 3 { [send(0, 2, 1)][..] } else { [] }
  expect bonder.allowances() == [999_904, 999_664, 999_664][..links]
  expect bonder.actions_until(205) == [(205, release(0, :unconfirmed))]
}

test "a late report of an old copy leaves the link carrying a newer one" {
  var bonder = sending(1000)
  bonder.add_full(1000)
  expect bonder.actions(100) == [send(1, 0, 2)]
  bonder.acknowledge(0, 2, at(140))
  expect bonder.actions_until(240) == [(140, release(1, :delivered)), (235, send(0, 0, 3))]
  bonder.report_unsent(0, 1, at(240))
  expect bonder.healths() == [:working, :working] and bonder.actions(240) == []
  expect bonder.allowances() == [999_904 - 2 * 1280, 999_904]
}

// Returns whether nothing but the time tells a bonder from how it was, now or for two seconds.
fn Bonder.has_only_moved_clock(self, before: Bonder, ms: Int) -> Bool {
  var actual = copy self, wanted = Bonder { ..before, now: at(ms) }
  @now == at(ms)
    and [0, 1].all(link => @link_status(link) == wanted.link_status(link))
    and actual.actions_until(ms + 2000) == wanted.actions_until(ms + 2000)
}

test "an acknowledgment or another report only moves the clock once a datagram is reported" {
  var bonder = sending()
  bonder.report_unsent(0, 1, at(100))
  expect bonder.actions(100) == [send(0, 1, 1)]
  before = bonder
  bonder.report_unsent(0, 1, at(105))
  bonder.acknowledge(0, 1, at(110))
  expect bonder.has_only_moved_clock(before, 110) and bonder.actions(110) == []
}

test "a report only moves the clock once its datagram is acknowledged" {
  var bonder = sending()
  bonder.acknowledge(0, 1, at(130))
  before = bonder
  bonder.report_unsent(0, 1, at(135))
  expect bonder.has_only_moved_clock(before, 135)
  expect bonder.actions_until(300) == [(135, release(0, :delivered))]
}

test "a report of an unknown link or sequence only moves the clock" {
  var bonder = sending()
  before = bonder
  for link in [-1, 2, Int.max_value()] { bonder.report_unsent(link, 1, at(105)) }
  for sequence in [-1, 99, Int.max_value()] { bonder.report_unsent(0, sequence, at(110)) }
  expect bonder.has_only_moved_clock(before, 110)
}

test "a report counts for ten seconds, even if nothing has been asked since the send" {
  (ms, health, left) = each((10_100, Health.stalled, 999_904), (10_101, Health.working, 998_624))
  var bonder = sending()
  bonder.report_unsent(0, 1, at(ms))
  expect bonder.healths() == [health, :working] and bonder.allowances() == [left, 999_904]
}

test "a probe that never left costs nothing, and the next is timed as though it had" {
  var bonder = Bonder.new(at(0))
  _ = bonder.add_link(plan(96, 0))
  expect bonder.actions(0) == [probe(0, 0)] and bonder.allowances() == [0]
  bonder.report_unsent(0, 0, at(0))
  expect bonder.healths() == [:stalled] and bonder.allowances() == [96]
  expect bonder.actions_until(250) == [(250, probe(0, 1))]
}

test "a report doesn't change what a plan holds back" {
  var bonder = Bonder.new(at(0))
  for _ in 0..2 { _ = bonder.add_link(plan(3_000_000, 0)) }
  bonder.set_end(at(100_000).micros(), at(0))
  expect bonder.actions(0) == [probe(0, 0), probe(1, 0)]
  bonder.acknowledge(0, 0, at(20))
  bonder.acknowledge(1, 0, at(60))
  bonder.add_full()
  expect bonder.actions(100) == [send(0, 0, 1)]
  expect bonder.allowances()[0] == 2_998_624 and bonder.held()[0] == 1_998_000
  bonder.report_unsent(0, 1, at(100))
  expect bonder.allowances()[0] == 2_999_904 and bonder.held()[0] == 1_998_000
}

test "a report adds nothing to an allowance that was set after the send, but still stalls" {
  allowance = each(0, 5000, Int.max_value())
  var bonder = sending()
  bonder.set_allowance(0, allowance)
  bonder.report_unsent(0, 1, at(100))
  expect bonder.healths() == [:stalled, :working] and bonder.allowances() == [allowance, 999_904]
  expect bonder.actions(100) == [send(0, 1, 1)]
}

test "a report gives back what was sent after the allowance was set, up to the largest" {
  var bonder = on_air()
  bonder.set_allowance(0, Int.max_value())
  bonder.add_full()
  expect bonder.actions(100) == [send(0, 0, 1)]
  bonder.report_unsent(0, 1, at(100))
  expect bonder.allowances() == [Int.max_value(), 999_904]
}

test "a packet that's reported after its release is still given back" {
  var bonder = sending()
  expect bonder.actions_until(205) == [(205, release(0, :unconfirmed))]
  bonder.report_unsent(0, 1, at(205))
  expect bonder.healths() == [:stalled, :working] and bonder.allowances() == [999_904, 999_904]
  expect bonder.actions(205) == []
}

test "a packet is dropped if every copy was reported, and unconfirmed if one may have left" {
  is_reported = each(true, false)
  var bonder = sending()
  bonder.report_unsent(0, 1, at(100))
  expect bonder.actions(100) == [send(0, 1, 1)]
  if is_reported {
    bonder.report_unsent(1, 1, at(100))
    expect bonder.healths() == [:stalled, :stalled] and bonder.allowances() == [999_904, 999_904]
  }

  outcome: Outcome = if is_reported { :dropped } else { :unconfirmed }
  expect bonder.actions_until(300) == [(205, release(0, outcome))]
}

test "a copy that was given up in a stall may have left, until it's reported too" {
  is_reported = each(true, false)
  var bonder = on_air(1)
  for _ in 0..2 { bonder.add_full() }
  expect bonder.actions(100) == [send(0, 0, 1), send(1, 0, 2)]
  bonder.report_unsent(0, 1, at(100))
  if is_reported { bonder.report_unsent(0, 2, at(100)) }
  outcome: Outcome = if is_reported { :dropped } else { :unconfirmed }
  expect bonder.actions(205) == [release(0, :dropped), release(1, outcome)]
}
