fn at(ms: Int) -> Moment { Moment.epoch() + 1ms * ms }

// Puts out 25 frames a second at 100 kB/s, with key frames `weight` times the size of the others.
fn steady(group: Int, seconds: Int, weight: Int = 20) -> Output {
  require 1 <= group <= 250 and weight >= 1

  var output = Output.new(at(0)), bytes = 0
  for ms in 0..seconds * 1000 by 20 {
    if ms % 40 == 0 {
      for _ in 0..if ms / 40 % group == 0 { weight } else { 1 } {
        size = 4000 * group / (group + weight - 1)
        _ = output.note_essential(size, at(ms))
        bytes += size
      }
    }

    if ms % 500 == 480 {
      output.end_period(F64(replace(edit bytes, 0)), 500ms, at(ms + 20))
    }
  }

  output
}

test "the average rate doesn't depend on where the key frames fall" {
  output = steady(each(12, 25, 30, 50, 60, 75, 90, 100), each(8..13))
  expect 96_000.0 <= output.average_rate() <= 104_000.0
}

test "halving the bursts takes half the rate" {
  output = steady(each(25, 50, 100), 10)
  expect 48_000.0 <= output.rate_for_bursts_of(output.largest_recent_burst() / 2.0) <= 52_000.0
}

test "a burst is a frame's packets so far, and is forgotten after eight seconds" {
  var output = Output.new(at(0))
  expect output.note_essential(1000, at(0)) == 1000.0
  expect output.note_essential(500, at(0)) == 1500.0
  expect output.note_essential(100, at(400)) < 101.0
  for ms in 500..=8000 by 500 { output.end_period(0.0, 500ms, at(ms)) }
  expect output.largest_recent_burst() == 1500.0 and output.largest_burst_after(at(500)) == 0.0
  output.end_period(0.0, 500ms, at(8500))
  expect output.rate_for_bursts_of(1.0) == F64.infinity()
}

test "the time between key frames is found, up to ten seconds, and is taken to be at least four" {
  (group, gap) = each((1, 4s), (12, 4s), (100, 4s), (125, 5s), (250, 10s))
  expect steady(group, each(21, 26, 30, 43), each(2, 3, 20, 80)).time_between_keys() == gap
}

test "a key frame that's ten seconds from the next still limits the rate until then" {
  output = steady(250, each(21..=30))
  expect output.largest_recent_burst() >= 20.0 * 3717.0
  expect 46_000.0 <= output.rate_for_bursts_of(output.largest_recent_burst() / 2.0) <= 52_000.0
}

test "what's left of a key frame in the next period isn't taken for a larger one" {
  var output = Output.new(at(0))
  for ms in 500..=30_000 by 500 {
    size = if ms % 10_000 == 0 { 60_000 } else { 100 }
    _ = output.note_essential(size, at(if ms == 20_500 { 20_020 } else { ms }))
    output.end_period(F64(5000 + size), 500ms, at(ms))
  }

  expect output.time_between_keys() == 10s
}

test "two key frames that are twice the usual size don't make the gap look longer" {
  var output = Output.new(at(0))
  for ms in 500..=10_000 by 500 {
    size = if ms is 2000 | 8000 { 6000 } else if ms % 2000 == 0 { 3000 } else { 400 }
    _ = output.note_essential(size, at(ms))
    output.end_period(F64(5000 + size), 500ms, at(ms))
  }

  expect output.time_between_keys() == 4s
}
