import ./meter { Meter }

// Two seconds at 100, 200, 400 and 800 kbps.
const ladder = Segment { start: 0, end: 2000, sizes: [25_000, 50_000, 100_000, 200_000] }

fn measured(kbps: Int, millis: Int) -> Attempt {
  var request = Download(0, 0, 1_000_000_000)
  request.receive(kbps * 1000, millis)
  Attempt { download: request, outcome: :abandoned }
}

fn decide(policy: Policy, level: Int, kbps: Int) -> Decision {
  policy.choose(View { segment: ladder, level, is_draining: true, recent: [measured(kbps, 1000)] })
}

test "the estimate is the bytes over the time of the latest downloads" {
  history = [measured(9000, 1000), measured(1000, 1000), measured(200, 3000)]
  (window, expected) = each((2, 400_000), (Policy { kind: :speed }.window, 2_120_000))
  var meter = Meter(window, latency: 0)
  expect estimate_speed(meter.recent) is none
  for attempt in history { meter.add(attempt) }
  expect estimate_speed(meter.recent) == expected
}

test "the first segment is fetched in the lowest quality" {
  view = View { segment: ladder, level: 0, is_draining: false, recent: [] }
  expect Policy { kind: each(Kind.all) }.choose(view).quality == 0
}

test "the speed policy takes the best that fits, whatever is buffered" (level: Millis) {
  policy = Policy { kind: :speed, safety: 50 }
  expect decide(policy, level, 800) == Decision { quality: 2, reason: :fits_speed }
  expect decide(policy, level, 792) == Decision { quality: 1, reason: :fits_speed }
  expect decide(policy, level, each(0, 192)) == Decision { quality: 0, reason: :nothing_fits }
}

test "the buffer policy climbs with the buffer, whatever the speed" (kbps: u16) {
  levels = [0, 9999, 10_000, 15_000, 19_999, 20_000, 90_000]
  expect levels.map(level => decide(Policy { kind: :buffer }, level, kbps).quality)
    == [0, 0, 1, 2, 2, 3, 3]
}

test "the hybrid takes the higher suggestion, unless it risks half of the buffer" {
  policy = Policy { kind: :hybrid, safety: 100 }
  expect decide(policy, 4000, 800).quality == 3
  expect decide(policy, 3999, 800).quality == 2
  expect decide(policy, 20_000, 160).quality == 3
  expect decide(policy, 20_000, 80)
    == Decision { quality: 2, reason: :higher_suggestion(by_speed: 0, by_buffer: 3) }
  expect decide(policy, 20_000, 0).quality == 0
}

// What replaces a download in the highest quality, of which `received` bytes have arrived.
fn instead(received: Int, kbps: Int, level: Int, is_draining: Bool = true) -> Size? {
  var current = Download(0, 3, 200_000)
  current.receive(8000, received)
  view = View { segment: ladder, level, is_draining, recent: [] }
  Policy { kind: :speed, abandons: true }.reconsider(view, current, kbps * 1000)?.quality
}

test "a download that would be late is replaced by the best that wouldn't" {
  expect instead(0, 400, 4000) is none
  expect instead(0, 400, 3999) == 2
  expect instead(0, 400, 1999) == 1
}

test "if everything would be late, the smallest is taken, unless less than that is left" {
  expect instead(174_999, 0, 9000) == 0
  expect instead(175_000, 0, 9000) is none
}

test "a player that's waiting allows a segment's length" {
  expect instead(0, 800, 0, is_draining: false) is none
  expect instead(0, 799, 0, is_draining: false) == 2
}
