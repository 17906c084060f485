// Checks the rules in NOTES.md from outside, with books that the test keeps for itself.

import random
import ../bonder { Action, Bonder, LinkStatus, Plan, Release, Send }
import ../parts/packet { Importance }

type LinkNumber = Int where 0 <= it <= 2
type Length = Int where 1 <= it <= 1500
type Lifetime = Int where -20 <= it <= 1200
type Pause = Int where 0 <= it <= 400
type Amount = Int where 0 <= it <= 20_000
type TimeLeft = Int where -20 <= it <= 6000

type Step =
  | submit(Length, Importance, Lifetime)
  | burst(Length, Importance)
  | wait(Pause)
  | answer_all(LinkNumber)
  | answer(LinkNumber, u8)
  | report(LinkNumber, u8)
  | report_newest(LinkNumber)
  | top_up(LinkNumber, Amount)
  | end_in(TimeLeft)
  | same_end
  | act
  | act_fully

data Entry {
  size: Int,
  importance: Importance,
  submitted_at: Moment,
  deadline: Moment,
  sends: List<Send> = [],
  is_acknowledged: Bool = false,
  is_released: Bool = false,
}

data Transmission {
  is_probe: Bool,
  sent_at: Moment,
  // What it cost, or 0 once the allowance has been replaced.
  refund: Int,
  // However the link's estimates stand, the library should have stopped waiting after this.
  overdue_at: Moment,
  // If the link had stalled already, it can give this up without any change in its health.
  was_stalled: Bool,
  is_answered: Bool = false,
  is_reported: Bool = false,
  // It has been reported, or its link has stalled since it was sent.
  is_given_up: Bool = false,
}

data Account {
  left: Int,
  reserve: Int,
  transmissions: List<Transmission> = [],
  newest_answered: Int = -1,
  longest_trip: Duration = 0s,
  // When an answer first skipped over something, or a packet was first reported.
  first_skip_at: Moment? = none,
  // What was held back at the last change, and when that was.
  held: Int = 0,
  held_at: Moment = Moment.epoch(),
}

fn Account.spare(self) -> Int { max(@left - @reserve, 0) }

const overhead = 30

type Books {
  bonder: Bonder,
  now: Moment,
  // The latest time that the bonder has been given.
  told_at: Moment = Moment.epoch(),
  accounts: List<Account>,
  entries: List<Entry>,
  end: Moment = Moment.epoch(),
  advised_at: Moment? = none,
  // When a packet was last dropped, or used a reserve.
  strained_at: Moment? = none,
  // These show that a run has reached the hard cases.
  late_duplicates: Int = 0,
  resends: Int = 0,
}

// Every link starts out working, if it can pay for a probe.
fn open_books(plans: [(Amount, Amount); 3]) -> Books {
  now = Moment.epoch()
  var books = Books { bonder: Bonder.new(now), now, accounts: [], entries: [] }
  for (allowance, reserve) in plans {
    _ = books.bonder.add_link(Plan { allowance, reserve, overhead, usual_speed: 50_000 })
    books.accounts.push(Account { left: allowance, reserve })
  }

  books.run([:act_fully, :wait(80), :answer_all(0), :answer_all(1), :answer_all(2)])
  books
}

fn Books.run(edit self, steps: [Step]) {
  for step in steps {
    match step {
      :submit(size, importance, lifetime) => @submit(size, importance, 1ms * lifetime)
      :burst(size, importance) => {
        for _ in 0..6 { @submit(size, importance, 900ms) }
      }
      :wait(ms) => @now += 1ms * ms
      :answer_all(link) => {
        for sequence in 0..@accounts[link].transmissions.size { @answer(link, sequence) }
      }
      :answer(link, sequence) => @answer(link, sequence)
      :report(link, sequence) => @report(link, sequence)
      :report_newest(link) => @report(link, @accounts[link].transmissions.size - 1)
      :top_up(link, allowance) => @set_allowance(link, allowance)
      :end_in(ms) => @set_end(@now + 1ms * ms)
      :same_end => @set_end(@end)
      :act => _ = @act()
      :act_fully => {
        while @act() != :idle {}
      }
    }

    for link, account in @accounts {
      expect @status(link).allowance == account.left
      expect @status(link).held_back == @held_back(link)
    }
  }
}

fn Books.held_back(self, link: Int) -> Int {
  account = @accounts[link]
  if @end <= @told_at { return 0 }
  account.held * (@end - @told_at).ms() / (@end - account.held_at).ms()
}

fn Books.unheld(self, link: Int) -> Int { @accounts[link].spare() - @held_back(link) }

fn Books.total_unheld(self) -> Int {
  [0, 1, 2].sum(link => if @status(link).health == :working { @unheld(link) } else { 0 })
}

fn Books.set_allowance(edit self, link: Int, allowance: Int) {
  @bonder.set_allowance(link, allowance)
  (held, spare) = (@held_back(link), @accounts[link].spare())
  edit account = @accounts[link]
  account.left = allowance
  for edit sent in account.transmissions { sent.refund = 0 }
  account.held = (held + account.spare() - spare).clamp(0, account.spare())
  account.held_at = @told_at
}

fn Books.set_end(edit self, end: Moment) {
  @bonder.set_end(end.micros(), @now)
  @told_at = @now
  if end == @end { return }
  @end = end
  for edit account in @accounts {
    (account.held, account.held_at) = (max(account.spare() - 1_000_000, 0), @now)
  }
}

fn Books.submit(edit self, size: Length, importance: Importance, lifetime: Duration) {
  deadline = @now + lifetime
  expect @bonder.submit(size, importance, deadline.micros(), @now) == @entries.size
  @told_at = @now
  @entries.push(Entry { size, importance, submitted_at: @now, deadline })
}

fn Books.status(self, link: Int) -> LinkStatus {
  @bonder.link_status(link) else panic("there are three links")
}

fn Books.answer(edit self, link: Int, sequence: Int) {
  health = @status(link).health
  @bonder.acknowledge(link, sequence, @now)
  @told_at = @now
  if @accounts[link].transmissions.get(sequence)?.is_reported == true {
    expect @status(link).health == health
    return
  }

  for edit entry in @entries {
    if entry.sends.any(send => send.link == link and send.sequence == sequence) {
      entry.is_acknowledged = true
    }
  }

  // Only a probe's answer ends a stall. The newest one does, unless it has been forgotten.
  sent = @accounts[link].transmissions.get(sequence)
  if sent is some(probe) and probe.is_probe and not probe.is_answered {
    if sequence > @accounts[link].newest_answered and @now - probe.sent_at <= 10s {
      expect @status(link).health == :working
    }
  } else {
    expect @status(link).health == health
  }

  edit account = @accounts[link]
  edit answered = account.transmissions.get(sequence) else return
  if answered.is_answered { return }
  answered.is_answered = true
  if sequence > account.newest_answered + 1 {
    account.first_skip_at = account.first_skip_at else @now
  }

  account.newest_answered = max(account.newest_answered, sequence)
  account.longest_trip = max(account.longest_trip, @now - answered.sent_at)
}

// `run` checks what this does to the allowances.
fn Books.report(edit self, link: Int, sequence: Int) {
  var healths = List.filled_by(3, index => @status(index).health)
  @bonder.report_unsent(link, sequence, @now)
  @told_at = @now

  edit account = @accounts[link]
  if edit account.transmissions.get(sequence) is some(sent)
      and not sent.is_answered
      and not sent.is_reported
      and @now - sent.sent_at <= 10s {
    (sent.is_reported, sent.is_given_up) = (true, true)
    account.left += sent.refund
    if not sent.is_probe { account.first_skip_at = account.first_skip_at else @now }
    if sequence > account.newest_answered {
      healths[link] = :stalled
      for edit other in account.transmissions { other.is_given_up = true }
    }
  }

  expect List.filled_by(3, index => @status(index).health) == healths
}

fn Books.was_reported(self, send: Send) -> Bool {
  @accounts[send.link].transmissions[send.sequence].is_reported
}

fn Books.act(edit self) -> Action {
  before = List.filled_by(3, link => @status(link))
  action = @bonder.next(@now)
  @told_at = @now
  for link, status in before { @check_health(link, status) }
  match action {
    :send(send) => @check_send(send)
    :probe(probe) => @charge(probe.link, probe.sequence, probe.size, true)
    :release(release) => @check_release(release)
    :lower_rate(rate) | :raise_rate(rate) => @check_advice(rate, action is :raise_rate(_))
    :idle => @check_idle()
  }

  action
}

// `next` never ends a stall, and only starts one if something has gone unanswered.
fn Books.check_health(edit self, link: Int, before: LinkStatus) {
  health = @status(link).health
  if health == before.health { return }
  expect health == :stalled
  expect @accounts[link].transmissions.any(sent => {
    not sent.is_answered and not sent.is_given_up and @now - sent.sent_at > 100ms
  })

  for edit sent in @accounts[link].transmissions { sent.is_given_up = true }
}

// Returns a time that no prediction of this link's should exceed, and its slowest round trip.
fn Books.worst_times(self, link: Int, size: Int) -> (Duration, Duration) {
  status = @status(link)
  trip = max(@accounts[link].longest_trip, status.round_trip)
  (status.backlog + 1s * (size + overhead) / status.speed + trip * 3, trip)
}

fn Books.charge(edit self, link: Int, sequence: Int, size: Int, is_probe: Bool) {
  (delay, trip) = @worst_times(link, size)
  was_stalled = @status(link).health == :stalled
  edit account = @accounts[link]
  expect sequence == account.transmissions.size
  overdue_at =
    max(@now + delay + trip * 2 + 100ms, account.transmissions.last()?.overdue_at else @now)
  account.transmissions.push(Transmission {
    is_probe,
    sent_at: @now,
    refund: size + overhead,
    overdue_at,
    was_stalled,
  })

  account.left -= size + overhead
  expect account.left >= 0
}

// A copy that has been overtaken may be taken as lost at any time after 100 ms, and that can't be
// seen from outside. So for a while it's neither surely carried nor surely lost.
fn Books.is_surely_carried(self, send: Send) -> Bool {
  sent = @accounts[send.link].transmissions[send.sequence]
  not sent.is_given_up
    and (send.sequence > @accounts[send.link].newest_answered or @now - sent.sent_at <= 100ms)
}

fn Books.is_surely_lost(self, send: Send) -> Bool {
  sent = @accounts[send.link].transmissions[send.sequence]
  sent.is_given_up or sent.overdue_at < @now
}

fn Books.is_surely_waiting(self, entry: Entry) -> Bool {
  not entry.is_released and entry.sends.all(send => @is_surely_lost(send))
}

fn Books.check_send(edit self, send: Send) {
  entry = @entries[send.packet]
  expect not entry.is_released and not entry.is_acknowledged and @now <= entry.deadline
  expect @status(send.link).health == :working
  @charge(send.link, send.sequence, entry.size, false)
  uses_reserve = @accounts[send.link].left < @accounts[send.link].reserve
  if uses_reserve { @strained_at = @now }
  uses_held_back = @unheld(send.link) < 0 or @total_unheld() < 0

  carried = entry.sends.filter(earlier => @is_surely_carried(earlier))
  if carried.first() is some(first) {
    expect entry.importance == :critical and carried.size == 1 and first.link != send.link
    expect not uses_reserve and not uses_held_back
    if @accounts[first.link].transmissions[first.sequence].sent_at < @now { @late_duplicates += 1 }
  } else if not entry.sends.is_empty() {
    @resends += 1
  }

  if entry.importance == :optional {
    expect not uses_reserve and not uses_held_back

    // An essential packet that's no larger and no more urgent could have had this room.
    expect not @entries.any(other => {
      other.importance != :optional
        and @is_surely_waiting(other)
        and other.size <= entry.size
        and other.deadline >= entry.deadline
    })
  }

  @entries[send.packet].sends.push(send)
}

fn Books.check_release(edit self, release: Release) {
  if release.outcome == :dropped { @strained_at = @now }
  never_left = @entries[release.packet].sends.all(send => @was_reported(send))
  edit entry = @entries[release.packet]
  expect not entry.is_released
  entry.is_released = true
  expect (release.outcome == :dropped) == never_left
  expect (release.outcome == :delivered) == entry.is_acknowledged
  expect release.outcome == :delivered or entry.deadline < @now
}

fn Books.check_advice(edit self, rate: Int, is_raise: Bool) {
  expect rate >= 0
  if @advised_at is some(then) { expect @now - then >= 500ms }
  @advised_at = @now

  working = List.filled_by(3, link => link).filter(link => @status(link).health == :working)
  if is_raise {
    if working.all(link => @accounts[link].left <= @accounts[link].reserve) {
      expect rate == 8000 and @entries.all(entry => @now - entry.submitted_at >= 2s)
      expect working.any(link => @accounts[link].left >= 1200 + overhead)
    }

    if @strained_at is some(then) { expect @now - then >= 2s }
  } else if working.all(link => @accounts[link].left <= overhead) {
    expect rate == 0
  }
}

// A rest can't be seen from outside. It takes five seconds of drops, and another link that works.
fn Books.may_be_resting(self, link: Int) -> Bool {
  then = @accounts[link].first_skip_at else return false
  @now - then >= 5s and [0, 1, 2].any(other => other != link and @status(other).health == :working)
}

fn Books.check_idle(self) {
  expect @entries.all(entry => {
    entry.is_released or (@now <= entry.deadline and not entry.is_acknowledged)
  })

  waiting = @entries.filter(entry => @is_surely_waiting(entry))
  for link, account in @accounts {
    status = @status(link)
    if status.health != :working { continue }

    // A link that has gone silent has been noticed.
    for sent in account.transmissions[account.newest_answered + 1..] {
      expect sent.is_given_up or sent.was_stalled or @now <= sent.overdue_at
    }

    // No packet is left waiting that this link has the room, the data and plenty of time for.
    if status.backlog >= 50ms or @may_be_resting(link) { continue }
    for entry in waiting {
      is_late = (@now - entry.submitted_at) * 3 > entry.deadline - entry.submitted_at
      usable = match entry.importance {
        :optional => min(@unheld(link), @total_unheld())
        :essential | :critical => if is_late { account.left } else { @unheld(link) }
      }

      expect entry.size + overhead > usable
        or @worst_times(link, entry.size).0 > entry.deadline - @now
    }
  }
}

test "the rules hold whatever the caller and the network do" (
  plans: [(Amount, Amount); 3],
  steps: List<Step>,
) {
  var books = open_books(plans)
  books.run(steps)
  books.run([:act_fully, :wait(400), :wait(400), :wait(400), :wait(1), :act_fully])
  expect books.entries.all(entry => entry.is_released)
}

test "a link that's as fast as its low guess is given all that it can deliver in time" {
  var books = open_books([(0, 0), (0, 0), (0, 0)])
  books.run([:top_up(1, 139), :act, :answer_all(1)])
  books.run([:submit(1, :critical, 1), :submit(1, :optional, 2), :submit(1, :optional, 2)])
  books.run([:act_fully])
  expect books.entries.all(entry => entry.sends.size == 1)
}

// Generated runs are short, so this is a long one, in which packets compete and plans run out.
test "the rules hold in a long, busy stream" (seed: u8) {
  var rng = random.new(seed)
  var books = open_books([(20_000, 3000), (20_000, 0), (9000, 6000)])
  for _ in 0..150 {
    importance = Importance.all[rng.below(3)]
    books.run([:submit(1 + rng.below(1500), importance, rng.below(1200)), :wait(rng.below(40))])
    if rng.below(2) == 0 { books.run([:act_fully]) }
    if rng.below(2) == 0 { books.run([:answer_all(rng.below(3))]) }
    if rng.below(30) == 0 { books.run([:top_up(rng.below(3), 20_000)]) }
  }

  expect books.entries.count(entry => entry.is_acknowledged) >= 20
}

// The plans start out empty, so that all they're given is held back, and is let go too slowly.
test "the rules hold while plans hold data back" (seed: u8) {
  var rng = random.new(seed)
  var books = open_books([(100, 100), (3000, 3000), (100, 100)])
  books.run([:end_in(4000)])
  for step in 0..200 {
    if step % 20 == 0 { books.run([:top_up(rng.below(3), rng.below(20_001))]) }
    books.run([:submit(1 + rng.below(600), Importance.all[rng.below(3)], rng.below(1200))])
    books.run([:wait(rng.below(40)), :act_fully, :wait(10), :answer_all(rng.below(3))])
    if rng.below(100) == 0 { books.run([:end_in(rng.below(6000))]) }
  }

  expect books.entries.count(entry => entry.is_acknowledged) >= 20
}

// The plans here are kept topped up, and one link at a time goes silent.
test "the rules hold while links take turns to stall" (seed: u8) {
  var rng = random.new(seed)
  var books = open_books([(20_000, 0), (20_000, 0), (20_000, 19_000)])
  for step in 0..240 {
    // A large frame fills the links, so a duplicate has to wait for room.
    for _ in 0..if step % 20 == 0 { 24 } else { rng.below(2) } {
      books.run([:submit(1 + rng.below(1500), Importance.all[rng.below(3)], 300 + rng.below(900))])
    }

    books.run([:act_fully, :wait(10 + rng.below(20))])
    for link in 0..3 {
      if link == step / 40 % 3 or rng.below(3) != 0 { continue }
      books.run([:answer_all(link), :top_up(link, 20_000)])
    }
  }

  expect books.resends > 0 and books.late_duplicates > 0
}

// The first link drops every third packet, and is resting by the end.
test "the rules hold while a link keeps dropping packets" (seed: u8) {
  var rng = random.new(seed)
  var books = open_books([(20_000, 0), (20_000, 0), (0, 0)])
  for _ in 0..80 {
    for _ in 0..rng.below(8) {
      books.run([:submit(1200, Importance.all[rng.below(3)], 200 + rng.below(900))])
    }

    books.run([:act_fully, :wait(120), :answer_all(1), :top_up(0, 20_000), :top_up(1, 20_000)])
    for sequence in books.accounts[0].newest_answered + 1..books.accounts[0].transmissions.size {
      if sequence % 3 != 0 { books.answer(0, sequence) }
    }
  }

  expect books.resends > 0
}

// Reports come at once, late, twice and after answers, and some links answer out of order.
test "the rules hold while datagrams are reported as unsent" (seed: u8) {
  var rng = random.new(seed)
  var books = open_books([(20_000, 0), (20_000, 3000), (9000, 6000)])
  if seed % 2 == 0 { books.run([:end_in(6000)]) }
  for _ in 0..150 {
    for _ in 0..rng.below(4) {
      books.run([:submit(1 + rng.below(900), Importance.all[rng.below(3)], rng.below(900))])
    }

    books.run([:act_fully, :wait(rng.below(60))])
    link = rng.below(3)
    newest = books.accounts[link].transmissions.size - 1
    if rng.below(2) == 0 { books.answer(link, newest - rng.below(3)) }
    if rng.below(4) == 0 { books.run([:top_up(rng.below(3), rng.below(20_001))]) }
    for _ in 0..rng.below(3) {
      books.report(link, newest - rng.below(6))
      books.run([if rng.below(2) == 0 { :act_fully } else { :act }])
    }

    books.run([:answer_all(rng.below(3))])
  }

  expect books.entries.any(entry => entry.sends.size > 1 and books.was_reported(entry.sends[0]))
}
