// Puts policies in order, and says how each one's stalls are spread over its viewings.
import ./units { Millis }

// Where a viewing began. `trace` is a position among the traces, in the order that they were given.
pub data Origin { trace: Size, start: Millis }

pub data Viewing { origin: Origin, stalled: Millis }

// The least stalled time that this percentage of the viewings don't exceed.
pub fn stalled_percentile(viewings: [Viewing], percent: Int) -> Millis {
  require not viewings.is_empty() and 1 <= percent <= 100

  times = viewings.map(viewing => viewing.stalled).sorted()
  times[(times.size * percent).ceil_div(100) - 1]
}

// The viewing that stalled for longest, or none if nothing stalled.
pub fn worst(viewings: [Viewing]) -> Viewing? {
  found =
    try viewings.min_by(viewing => (-viewing.stalled, viewing.origin.trace, viewing.origin.start))
  if found.stalled == 0 { none } else { found }
}

// A policy's figures, rounded just as they're printed. None is printed as "-".
pub data Score {
  waiting: Int?,  // In hundredths of a percent.
  kbps: Int?,
}

// The scores' positions, with the best first.
pub fn best_first(scores: [Score]) -> List<Int> {
  positions = List.filled_by(scores.size, at => at)
  positions.sorted_by(at => (scores[at].waiting else 0, -(scores[at].kbps else 0)))
}

test "a percentile's number is rounded up, and counts from 1" {
  (count, expected) =
    each((1, [1, 1, 1]), (2, [1, 2, 2]), (9, [5, 9, 9]), (10, [5, 9, 10]), (11, [6, 10, 11]))
  viewings = List.filled_by(count, start => {
    Viewing { origin: Origin { trace: 0, start }, stalled: count - start }
  })

  expect [50, 90, 100].map(percent => Int(stalled_percentile(viewings, percent))) == expected
}

test "waiting comes before bitrate, a dash counts as 0, and ties keep their order" {
  scores = [
    Score { waiting: 1, kbps: 900 },
    Score { waiting: 0, kbps: 0 },
    Score { waiting: none, kbps: none },
    Score { waiting: 0, kbps: 0 },
    Score { waiting: 0, kbps: 1 },
  ]
  expect best_first(scores) == [4, 1, 2, 3, 0]
}
