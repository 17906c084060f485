// Each is a full packet's time, in milliseconds, with the oldest first.
fn timed(times: [Int]) -> Stopwatch {
  var stopwatch = Stopwatch.new()
  for ms in times { stopwatch.note(Timing { bytes: 1280, taken: 1ms * ms }) }
  stopwatch
}

test "three slow packets in a row lower the speed, to what the quickest of them allows" {
  expect timed([85, 85]).verdict(125_000.0) is none
  expect timed([10, 900, 85, 95]).verdict(125_000.0) is some(:slower(speed))
    and speed.round() == 16_000.0
}

test "a stall or jitter isn't taken for a lower speed" {
  expect timed([10, 10, 2000]).verdict(125_000.0) is none
  expect timed([50, 50, 0, 50, 50]).verdict(125_000.0) is none
}

test "a smaller error takes more packets" {
  expect timed([30, 30, 30, 30]).verdict(125_000.0) is none
  expect timed([30, 30, 30, 30, 30]).verdict(125_000.0) is some(:slower(_))
}

test "three quick packets raise the speed, to what the slowest of them shows" {
  expect timed([160, 27, 20, 10]).verdict(8000.0) is some(:faster(speed))
    and speed.round() == 40_000.0
  expect timed([160, 5, 0, 5]).verdict(8000.0) == :too_fast_to_time
}

type LinkSpeed = Int where 1000 <= it <= 1_000_000
type Cost = Int where 1 <= it <= 1500
type Slip = Int where -4999 <= it <= 4999

test "a steady link's true speed is never found wrong" (
  speed: LinkSpeed,
  packets: List<(Cost, Slip)>,
) {
  var stopwatch = Stopwatch.new()
  for (bytes, slip) in packets {
    stopwatch.note(Timing { bytes, taken: 1s * bytes / speed + 1us * slip })
    expect stopwatch.verdict(F64(speed)) is none
  }
}

// A link that takes 30 ms over each packet, but holds some up, so that others bunch behind them.
const wobbling: List<Int> = [70, 0, 20, 30, 80, 0, 10, 30, 65, 0, 25, 30]

test "a stall and a new speed leave no scatter, but jitter does, until it has stopped" {
  expect timed([10, 10, 2000, 10, 10, 160, 165, 156]).scatter == 0s
  expect timed(wobbling).scatter == 40ms
  expect timed(wobbling + List.filled(32, 30)).scatter == 0s
}

test "packets that jitter has bunched up or spread out don't change the speed" {
  run = each(List.filled(3, 0), List.filled(4, 0), List.filled(3, 65))
  expect timed([30, 30] + run).verdict(42_667.0) is not none
  expect timed(wobbling + run).verdict(42_667.0) is none
}

test "a link with jitter is still found to be throttled, and to have recovered" {
  throttled = wobbling + [330, 310, 320]
  expect timed(throttled).verdict(42_667.0) is some(:slower(slow)) and 4000.0 <= slow <= 5000.0
  expect timed(throttled + [40, 0, 30]).verdict(4000.0) is some(:faster(fast))
    and 12_000.0 <= fast <= 42_667.0
}
