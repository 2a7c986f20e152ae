// Puts policies in order, and says how each one's stalls are spread over its viewings.
import ./units { Millis }

// Where a viewing began. `trace` is a position among the traces, in the order that they were given.
pub data Origin { trace: Size, start: Millis }

pub data Viewing { origin: Origin, stalled: Millis }

// The least stalled time that this percentage of the viewings don't exceed.
pub fn stalled_percentile(viewings: [Viewing], percent: Int) -> Millis {
  require not viewings.is_empty() and 1 <= percent <= 100
  claim viewings.count(viewing => viewing.stalled <= result) * 100 >= viewings.size * percent
  claim viewings.count(viewing => viewing.stalled < result) * 100 < viewings.size * percent

  sorted = viewings.sorted_by(viewing => viewing.stalled)
  sorted[(sorted.size * percent).ceil_div(100) - 1].stalled
}

// The viewing that stalled for longest, or none if nothing stalled.
pub fn worst(viewings: [Viewing]) -> Viewing? {
  claim (result is none) == viewings.all(viewing => viewing.stalled == 0)

  // It really happened, and a tie goes to the first trace and then to the earliest start.
  claim if result is some(chosen) {
    viewings.has(chosen) and every other in viewings {
      other.stalled < chosen.stalled
        or (other.stalled == chosen.stalled
          and (chosen.origin.trace, chosen.origin.start)
            <= (other.origin.trace, other.origin.start))
    }
  }

  found =
    try viewings.min_by(viewing => (-viewing.stalled, viewing.origin.trace, viewing.origin.start))
  if found.stalled == 0 { none } else { found }
}

// A policy's figures, rounded just as they're printed. None is printed as "-".
pub data Score {
  waiting: Int?,  // In hundredths of a percent.
  kbps: Int?,
}

spec fn beats(scores: [Score], winner: Int, loser: Int) -> Bool {
  (some(a), some(b)) = (scores.get(winner), scores.get(loser)) else return false
  if (a.waiting else 0) != (b.waiting else 0) { return (a.waiting else 0) < (b.waiting else 0) }
  if (a.kbps else 0) != (b.kbps else 0) { return (a.kbps else 0) > (b.kbps else 0) }
  winner < loser
}

// The scores' positions, with the best first.
pub fn best_first(scores: [Score]) -> List<Int> {
  // No policy is left out or shown twice, and none is above one that beats it.
  claim is_permutation(result, range_list(0, scores.size))
  claim every lower in 0..result.size {
    every higher in 0..lower { beats(scores, result[higher], result[lower]) }
  }

  positions = List.filled_by(scores.size, at => at)
  positions.sorted_by(at => (scores[at].waiting else 0, -(scores[at].kbps else 0)))
}

test "a percentile's number is rounded up, and counts from 1" {
  (count, expected) =
    each((1, [1, 1, 1]), (2, [1, 2, 2]), (9, [5, 9, 9]), (10, [5, 9, 10]), (11, [6, 10, 11]))
  viewings = List.filled_by(count, start => {
    Viewing { origin: Origin { trace: 0, start }, stalled: count - start }
  })

  expect [50, 90, 100].map(percent => Int(stalled_percentile(viewings, percent))) == expected
}

test "waiting comes before bitrate, a dash counts as 0, and ties keep their order" {
  scores = [
    Score { waiting: 1, kbps: 900 },
    Score { waiting: 0, kbps: 0 },
    Score { waiting: none, kbps: none },
    Score { waiting: 0, kbps: 0 },
    Score { waiting: 0, kbps: 1 },
  ]
  expect best_first(scores) == [4, 1, 2, 3, 0]
}
