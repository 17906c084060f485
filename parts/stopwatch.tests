// Each is a full packet's time, in milliseconds, with the oldest first.
fn timed(times: [Int]) -> Stopwatch {
  var stopwatch = Stopwatch.new()
  for ms in times { stopwatch.note(Timing { bytes: 1280, taken: 1ms * ms }) }
  stopwatch
}

test "three slow packets in a row lower the speed, to what the quickest of them allows" {
  expect timed([85, 85]).verdict(125_000.0) is none
  expect timed([10, 900, 85, 95]).verdict(125_000.0) is some(:slower(speed))
    and speed.round() == 16_000.0
}

test "a stall or jitter isn't taken for a lower speed" {
  expect timed([10, 10, 2000]).verdict(125_000.0) is none
  expect timed([50, 50, 0, 50, 50]).verdict(125_000.0) is none
}

test "a smaller error takes more packets" {
  expect timed([30, 30, 30, 30]).verdict(125_000.0) is none
  expect timed([30, 30, 30, 30, 30]).verdict(125_000.0) is some(:slower(_))
}

test "three quick packets raise the speed, to what the slowest of them shows" {
  expect timed([160, 27, 20, 10]).verdict(8000.0) is some(:faster(speed))
    and speed.round() == 40_000.0
  expect timed([160, 5, 0, 5]).verdict(8000.0) == :too_fast_to_time
}

type LinkSpeed = Int where 1000 <= it <= 1_000_000
type Cost = Int where 1 <= it <= 1500
type Slip = Int where -4999 <= it <= 4999

test "a steady link's true speed is never found wrong" (
  speed: LinkSpeed,
  packets: List<(Cost, Slip)>,
) {
  var stopwatch = Stopwatch.new()
  for (bytes, slip) in packets {
    stopwatch.note(Timing { bytes, taken: 1s * bytes / speed + 1us * slip })
    expect stopwatch.verdict(F64(speed)) is none
  }
}
