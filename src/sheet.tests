import random
import ./network
import ./video

fn written(nanos: Int) -> Text {
  "{nanos / 1_000_000_000}.{(nanos % 1_000_000_000).zero_pad(9)}"
}

test "each row ends within half a millisecond of where its file says" (seed: u64) {
  // In nanoseconds. Half of the files repeat one duration, where errors would all go the same way.
  var rng = random.new(seed)
  longest = [2_000_000, 50_000_000, 10_000_000_000, 5_000_000_000_000][rng.below(4)]
  kinds = List.filled_by(if seed % 2 == 0 { 1 } else { 20 }, _ => 1_000_000 + rng.below(longest))
  durations = List.filled_by(1 + rng.below(150), _ => kinds[rng.below(kinds.size)])

  rows = durations.map(nanos => "{written(nanos)},1\n").join("")
  segments = video.parse("duration,only\n{rows}").segments
  stretches = network.parse("duration,kbps\n{rows}")
  expect segments.size == durations.size and stretches.size == durations.size
  for row in 0..durations.size {
    end = durations[..row + 1].sum()
    expect (segments[row].end * 1_000_000 - end).abs() <= 500_000
    expect (stretches[..row + 1].sum(stretch => stretch.duration) * 1_000_000 - end).abs()
      <= 500_000
  }
}
