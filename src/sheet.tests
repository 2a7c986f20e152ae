import random
import ./network
import ./video

fn written(nanos: Int) -> Text {
  "{nanos / 1_000_000_000}.{(nanos % 1_000_000_000).zero_pad(9)}"
}

test "each row ends within half a millisecond of where its file says" (seed: u64) {
  // In nanoseconds. Half of the files repeat one duration, where errors would all go the same way.
  var rng = random.new(seed)
  longest = [2_000_000, 50_000_000, 10_000_000_000, 5_000_000_000_000][rng.below(4)]
  kinds = List.filled_by(if seed % 2 == 0 { 1 } else { 20 }, _ => 1_000_000 + rng.below(longest))
  durations = List.filled_by(1 + rng.below(150), _ => kinds[rng.below(kinds.size)])

  rows = durations.map(nanos => "{written(nanos)},1\n").join("")
  segments = video.parse("duration,only\n{rows}").segments
  stretches = network.parse("duration,kbps\n{rows}")
  expect segments.size == durations.size and stretches.size == durations.size
  for row in 0..durations.size {
    end = durations[..row + 1].sum()
    expect (segments[row].end * 1_000_000 - end).abs() <= 500_000
    expect (stretches[..row + 1].sum(stretch => stretch.duration) * 1_000_000 - end).abs()
      <= 500_000
  }
}

test "a row has to have a millisecond of its own, and round to at least one" {
  rows = each("0.0006,1\n0.0006,1", "0.0014,1\n0.0004,1")
  expect network.parse("duration,kbps\n{rows}") fails Mistake {
    line: 3,
    message: "the duration has to be at least 0.001 seconds",
  }

  // Subtracting timestamps leaves rows like these.
  stretches = network.parse("duration,kbps\n0.00099993,1\n0.00100017,1\n0.00099993,1")
  expect stretches.map(stretch => stretch.duration) == [1, 1, 1]
}

test "the limit is on the total as it's written" {
  expect network.parse("duration,kbps\n{"333333.3335,1\n".repeat(2)}333333.333,1").size == 3
  expect network.parse("duration,kbps\n{"333333.3334,1\n".repeat(2)}333333.3337,1") fails Mistake {
    line: 4,
    message: "the durations add up to more than 1,000,000 seconds",
  }
}
