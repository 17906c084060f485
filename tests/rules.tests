// Checks the rules in NOTES.md from outside, with books that the test keeps for itself.

import random
import ../bonder { Action, Bonder, Plan, Send }
import ../parts/packet { Importance }

type LinkNumber = Int where 0 <= it <= 2
type Length = Int where 1 <= it <= 1500
type Lifetime = Int where -20 <= it <= 1200
type Pause = Int where 0 <= it <= 400
type Amount = Int where 0 <= it <= 20_000

type Step =
  | submit(Length, Importance, Lifetime)
  | burst(Length, Importance)
  | wait(Pause)
  | answer_all(LinkNumber)
  | answer(LinkNumber, u8)
  | top_up(LinkNumber, Amount)
  | act
  | act_fully

data Entry {
  size: Int,
  importance: Importance,
  deadline: Moment,
  sends: List<Send> = [],
  last_sent_at: Moment? = none,
  is_acknowledged: Bool = false,
  is_released: Bool = false,
}

data Account { left: Int, reserve: Int, transmissions: Int = 0 }

const overhead = 30

type Books { bonder: Bonder, now: Moment, accounts: List<Account>, entries: List<Entry> }

// Every link starts out working, if it can pay for a probe.
fn open_books(plans: [(Amount, Amount); 3]) -> Books {
  now = Moment.epoch()
  var books = Books { bonder: Bonder.new(now), now, accounts: [], entries: [] }
  for (allowance, reserve) in plans {
    _ = books.bonder.add_link(Plan { allowance, reserve, overhead, usual_speed: 50_000 })
    books.accounts.push(Account { left: allowance, reserve })
  }

  books.run([:act_fully, :wait(80), :answer_all(0), :answer_all(1), :answer_all(2)])
  books
}

fn Books.run(edit self, steps: [Step]) {
  for step in steps {
    match step {
      :submit(size, importance, lifetime) => @submit(size, importance, 1ms * lifetime)
      :burst(size, importance) => {
        for _ in 0..6 { @submit(size, importance, 900ms) }
      }
      :wait(ms) => @now += 1ms * ms
      :answer_all(link) => {
        for sequence in 0..@accounts[link].transmissions { @answer(link, sequence) }
      }
      :answer(link, sequence) => @answer(link, sequence)
      :top_up(link, allowance) => {
        @bonder.set_allowance(link, allowance)
        @accounts[link].left = allowance
      }
      :act => _ = @act()
      :act_fully => {
        while @act() != :idle {}
      }
    }

    for link, account in @accounts { expect @bonder.link_status(link)?.allowance == account.left }
  }
}

fn Books.submit(edit self, size: Length, importance: Importance, lifetime: Duration) {
  deadline = @now + lifetime
  expect @bonder.submit(size, importance, deadline, @now) == @entries.size
  @entries.push(Entry { size, importance, deadline })
}

fn Books.answer(edit self, link: Int, sequence: Int) {
  @bonder.acknowledge(link, sequence, @now)
  for edit entry in @entries {
    if entry.sends.any(send => send.link == link and send.sequence == sequence) {
      entry.is_acknowledged = true
    }
  }
}

fn Books.act(edit self) -> Action {
  action = @bonder.next(@now)
  match action {
    :send(send) => @check_send(send)
    :probe(probe) => @charge(probe.link, probe.sequence, probe.size)
    :release(release) => {
      edit entry = @entries[release.packet]
      expect not entry.is_released
      entry.is_released = true
      expect (release.outcome == :dropped) == entry.sends.is_empty()
      expect (release.outcome == :delivered and entry.is_acknowledged)
        or (release.outcome != :delivered and entry.deadline < @now)
    }
    :lower_rate(rate) | :raise_rate(rate) => { expect rate >= 0 }
    :idle => {
      expect @entries.all(entry => entry.is_released or @now <= entry.deadline)
    }
  }

  action
}

fn Books.charge(edit self, link: Int, sequence: Int, size: Int) {
  edit account = @accounts[link]
  expect sequence == account.transmissions
  account.transmissions += 1
  account.left -= size + overhead
  expect account.left >= 0
}

fn Books.check_send(edit self, send: Send) {
  entry = @entries[send.packet]
  expect not entry.is_released and not entry.is_acknowledged and @now <= entry.deadline
  expect @bonder.link_status(send.link)?.health == :working
  @charge(send.link, send.sequence, entry.size)
  account = @accounts[send.link]

  // Nothing is taken as lost at the moment it was sent, so such a second copy is a duplicate.
  if entry.last_sent_at == @now {
    expect entry.importance == :critical and entry.sends.last()?.link != send.link
    expect account.left >= account.reserve
  }

  if entry.importance == :optional {
    expect account.left >= account.reserve

    // An essential packet that's no larger and no more urgent could have had this room.
    expect not @entries.any(other => {
      other.importance != :optional
        and other.sends.is_empty()
        and other.size <= entry.size
        and other.deadline >= entry.deadline
    })
  }

  @entries[send.packet].sends.push(send)
  @entries[send.packet].last_sent_at = @now
}

test "the rules hold whatever the caller and the network do" (
  plans: [(Amount, Amount); 3],
  steps: List<Step>,
) {
  var books = open_books(plans)
  books.run(steps)
  books.run([:act_fully, :wait(400), :wait(400), :wait(400), :wait(1), :act_fully])
  expect books.entries.all(entry => entry.is_released)
}

// Generated runs are short, so this is a long one, in which packets compete and plans run out.
test "the rules hold in a long, busy stream" (seed: u8) {
  var rng = random.new(seed)
  var books = open_books([(20_000, 3000), (20_000, 0), (9000, 6000)])
  for _ in 0..150 {
    importance = Importance.all[rng.below(3)]
    books.run([:submit(1 + rng.below(1500), importance, rng.below(1200)), :wait(rng.below(40))])
    if rng.below(2) == 0 { books.run([:act_fully]) }
    if rng.below(2) == 0 { books.run([:answer_all(rng.below(3))]) }
    if rng.below(30) == 0 { books.run([:top_up(rng.below(3), 20_000)]) }
  }

  expect books.entries.count(entry => entry.is_acknowledged) >= 20
}
