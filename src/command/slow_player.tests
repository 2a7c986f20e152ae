// On random files and options, the whole output has to match what model_report.tests works out.
// Each focus has its own test, since one test with `each` would get about a third as many runs.
import server/scenarios
import ./helpers { expect_slow_players_report }

test "the report is just what the slow player would print" (seed: u64) with scenarios {
  expect_slow_players_report(seed, :basics)
}

test "each viewing is the slow player's, on a trace that's cut by hand" (seed: u64) with scenarios {
  expect_slow_players_report(seed, :starts)
}

test "with a latency, the report is still just the slow player's" (seed: u64) with scenarios {
  expect_slow_players_report(seed, :latency)
}

test "whatever the viewer does in a stall, the report is the slow player's" (seed: u64)
    with scenarios {
  expect_slow_players_report(seed, :actions_in_stall)
}
