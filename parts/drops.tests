import random

fn at(ms: Int) -> Moment { Moment.epoch() + 1ms * ms }

// Carries 100 full packets a second, and drops this percentage of them at random. Returns for how
// many of them the link was resting.
fn Drops.carry(edit self, from: Int, to: Int, percent: Int, seed: Int = 1) -> Int {
  var rng = random.new(seed), rested = 0
  for ms in from..to by 10 {
    if rng.below(100) < percent { @note_drop(1280, at(ms)) } else { @note_delivery(1280, at(ms)) }
    if @is_resting(at(ms)) { rested += 1 }
  }

  rested
}

// This was last caught at time 0.
fn caught() -> Drops {
  var drops = Drops.new()
  for ms in [-5000, -2500] {
    for _ in 0..5 { drops.note_drop(1280, at(ms)) }
  }

  expect not drops.is_resting(at(0))
  drops.note_drop(1280, at(0))
  drops
}

test "a link that drops a tenth or more is resting within half a minute, and stays so" {
  (percent, seed) = (each(10, 30, 90), each(1..=10))
  var drops = Drops.new()
  _ = drops.carry(0, 30_000, percent, seed)
  expect drops.carry(30_000, 120_000, percent, seed + 10) == 9000
}

test "light loss never rests a link" {
  var drops = Drops.new()
  expect drops.carry(0, 120_000, each(0, 1, 3), each(1..=10)) == 0
}

test "an outage doesn't rest a link, however much was in flight" {
  var drops = Drops.new()
  for _ in 0..each(5, 50, 5000) { drops.note_drop(1280, at(0)) }
  expect drops.standing(at(0)) == :flawed
  expect drops.carry(3000, 60_000, 1) == 0 and drops.standing(at(60_000)) == :sound
}

test "small packets that get through don't hide large ones that are dropped" {
  var drops = Drops.new()
  for ms in 0..12_000 by 20 {
    drops.note_delivery(160, at(ms))
    if ms % 400 == 0 { drops.note_drop(1280, at(ms)) }
  }

  expect drops.is_resting(at(12_000))
}

test "a rest lasts 40 seconds, and is followed by a trial of five" {
  var drops = caught()
  expect drops.standing(at(39_999)) == :resting and drops.standing(at(40_000)) == :on_trial
  _ = drops.carry(40_000, 45_000, 0)
  expect drops.standing(at(44_999)) == :on_trial and drops.standing(at(45_000)) == :sound
}

test "three drops end a trial, whatever was dropped before it, but not once the link is cleared" {
  (ms, is_caught) = each((40_000, true), (120_000, false))
  var drops = caught()
  for _ in 0..each(0, 2) { drops.note_drop(1280, at(0)) }
  for count in 1..=3 {
    drops.note_drop(1280, at(ms))
    expect drops.is_resting(at(ms)) == (is_caught and count == 3)
  }
}

test "the delivery rate leaves out drops, and fades while the link is idle" {
  var drops = Drops.new()
  _ = drops.carry(0, 30_000, 50)
  expect 58_000.0 < drops.delivery_rate(at(30_000)) < 70_000.0
  expect drops.delivery_rate(at(50_000)) < 1000.0
}
