import ./worlds { World }

// Five segments of two seconds, at 100 and 400 kbps.
fn start(
  rule: Policy,
  min_buffer: Int = 2000,
  max_buffer: Int = 30_000,
  latency: Int = 0,
) -> Player {
  movie = video.parse("duration,low,high\n{"2,25000,100000\n".repeat(5)}")
  Player(Frozen.of(movie), rule, Settings { min_buffer, max_buffer, latency })
}

fn Player.pass(edit self, millis: Int, kbps: Int) {
  @handle(:elapse(Stretch { duration: millis, speed: kbps * 1000 }))
}

const by_speed = Policy { kind: :speed }

test "a fast network starts low, switches up once and never stalls" {
  var player = start(by_speed)
  player.pass(60_000, 800)
  expect player.is_over() and player.now == 10_250
  expect player.startup == 250 and player.stalls == [] and player.switches == 1
  expect player.time_at_quality == [2000, 8000]
  expect player.choices.map(choice => choice.at) == [0, 250, 1250, 2250, 3250]
}

test "a full buffer holds the next request back" {
  var player = start(by_speed, max_buffer: 2000)
  player.pass(60_000, 800)
  expect player.choices.map(choice => choice.at) == [0, 250, 2250, 4250, 6250]
}

test "a tunnel stalls playback until the minimum is buffered again" {
  var player = start(by_speed, min_buffer: 4000)
  player.pass(1250, 800)
  player.pass(10_000, 0)
  player.pass(60_000, 800)

  // The third segment arrives at 12.25 s, and the fourth, in low quality, at 12.5 s.
  expect player.stalls.map(stall => (stall.at, stall.length, stall.late.segment))
    == [(5250, 7250, 2)]
  expect player.switches == 2
}

test "a segment that arrives just as it's needed isn't a stall, but a millisecond later is" {
  delay = each(0, 1)
  var player = start(by_speed)
  player.pass(2000, 100)
  if delay > 0 { player.pass(delay, 0) }
  player.pass(60_000, 100)
  expect player.stalls.map(stall => stall.length) == List.filled(delay, 1)
}

test "a video that's shorter than the minimum buffer still plays" {
  var player = start(by_speed, min_buffer: 30_000)
  player.pass(60_000, 800)
  expect player.is_over() and player.startup == 4250
}

test "a dead network never starts" {
  var player = start(by_speed)
  player.pass(units.max_millis, 0)
  expect player.phase == :starting and player.startup == units.max_millis and player.stalls == []
}

test "the wait after a seek isn't a stall" {
  var player = start(by_speed)
  player.pass(1000, 800)
  player.act(:seek(8000))
  player.pass(60_000, 800)
  expect player.seek_wait == 1000 and player.stalls == [] and player.now == 4000
  expect player.buffer.ledger().skipped == 75_000 and player.switches == 1
}

test "a quality that's skipped over isn't a switch" {
  var player = start(by_speed)
  player.pass(1250, 800)
  player.act(:quit)
  player.pass(60_000, 800)
  expect player.now == 1250 and player.switches == 0
  expect player.buffer.ledger().buffered == 100_000
}

test "a pause fills the buffer, and isn't part of a stall" {
  var player = start(by_speed)
  player.pass(250, 800)
  player.pass(3000, 0)
  player.act(:pause)
  player.pass(5000, 800)
  expect player.buffer.level() == 8000
  player.act(:resume)
  player.pass(60_000, 0)
  expect player.stalls.map(stall => stall.length) == [1000] and player.paused == 5000
  expect player.is_over()
}

test "seeking away ends a stall" {
  var player = start(by_speed)
  player.pass(250, 800)
  player.pass(3000, 0)
  player.act(:seek(0))
  player.pass(4000, 0)
  expect player.stalls.map(stall => stall.length) == [1000] and player.seek_wait == 4000
}

test "abandoning a slow download can prevent a stall" {
  abandons = each(false, true)
  var player = start(Policy { ..by_speed, abandons })
  player.pass(1250, 800)
  player.pass(60_000, 160)

  // The third segment would take 5 s in high quality, with 3 s buffered.
  expect player.stalls.is_empty() == abandons
  expect player.buffer.ledger().abandoned == if abandons { 20_000 } else { 0 }
}

test "a request gets nothing during its wait, which counts in the estimate" {
  var player = start(by_speed, latency: 250)
  player.pass(250, 100_000)
  expect player.buffer.downloaded == 0
  player.pass(1, 1600)
  expect player.buffer.downloaded == 200
  player.pass(200, 1600)
  expect player.startup == 375 and player.choices[1].estimate == 533_333
}

test "a seek or a pause that keeps a download doesn't restart its wait" {
  var player = start(by_speed, latency: 400)
  player.pass(300, 800)
  player.act(each(:seek(500), :pause))
  player.pass(1000, 800)
  expect player.choices.map(choice => choice.at) == [0, 650]
}

test "a download that's cut off in its wait has nothing, and the next waits in full" {
  var player = start(by_speed, latency: 400)
  player.pass(300, 800)
  player.act(:seek(8000))
  player.pass(60_000, 800)
  expect player.history.map(attempt => (attempt.download.elapsed, attempt.download.received()))
    == [(300, 0), (650, 25_000)]
}

test "a request counts from the first millisecond after its wait, even with nothing" {
  (cut_at, estimate) = each((399, none), (400, none), (401, some(0)))
  var player = start(by_speed, latency: 400)
  player.pass(cut_at, 0)
  player.act(:seek(8000))
  player.pass(1, 800)
  expect player.choices[1].estimate == estimate
  expect (player.choices[1].decision.reason is :no_estimate) == (estimate is none)
}

test "the checks come each second after the wait, and a replacement waits too" {
  (latency, good_seconds) = (each(300, 1000, 2500), each(0, 1))
  var player = start(Policy { ..by_speed, abandons: true, safety: 1000 }, latency: latency)
  player.act(:pause)
  player.pass(latency + 25, 8000)

  // The second segment is in high. It's left alone at 400 kbps, and given up after a dead second.
  player.pass(latency + good_seconds * 1000, 400)
  player.pass(1000, 0)
  player.pass(latency + 25, 8000)
  expect player.history[1..].map(attempt => (attempt.outcome, attempt.download.elapsed))
    == [(:abandoned, latency + (good_seconds + 1) * 1000), (:arrived, latency + 25)]
}

// The same world until the time `cut`. From then on its speeds are `other`'s, and after that so are
// its viewer's actions.
fn World.with_future_of(self, other: World, cut: Int) -> World {
  past = @speeds().first_items(cut).map(speed => Stretch { duration: 1, speed })
  later = other.actions.filter(timed => {
    timed.at > cut and not (timed.action is :seek(position) and position >= @film.lengths.sum())
  })

  World {
    ..self,
    stretches: past + other.stretches,
    actions: @actions.filter(timed => timed.at <= cut) + later,
  }
}

test "changing the future never changes a choice" (seed: u64, other_seed: u64) {
  world = worlds.generate(seed, has_latency: each(false, true))
  choices = world.run().choices

  // The future changes in the very millisecond of each choice, where a peek would show.
  for cut in choices.map(choice => choice.at) {
    changed = world.with_future_of(worlds.generate(other_seed), cut).run().choices
    expect changed.filter(choice => choice.at <= cut) == choices.filter(choice => choice.at <= cut)
  }
}

test "splitting a trace's rows changes nothing at all" (seed: u64, part: u8) {
  world = worlds.generate(seed, has_latency: each(false, true))
  var stretches = List<Stretch>()
  for stretch in world.stretches {
    first = stretch.duration * part / 256
    if first > 0 { stretches.push(Stretch { ..stretch, duration: first }) }
    stretches.push(Stretch { ..stretch, duration: stretch.duration - first })
  }

  expect_alike(World { ..world, stretches }.run(), world.run())
}

fn expect_alike(split: Player, whole: Player) {
  expect split.choices == whole.choices and split.history == whole.history
  expect split.buffer == whole.buffer and split.stalls == whole.stalls
  expect split.time_at_quality == whole.time_at_quality and split.switches == whole.switches
  expect (split.now, split.phase, split.startup, split.seek_wait, split.paused, split.has_quit)
    == (whole.now, whole.phase, whole.startup, whole.seek_wait, whole.paused, whole.has_quit)
}

// Each viewing has 50 million rows. If even a few were stepped through, that would go past the
// test's limit on steps.
test "no pause pays for its rows, once there's nothing to download" {
  (has_latency, resumes) = (each(false, true), each(false, true))
  rows = List.filled(50_000, Stretch { duration: 1, speed: 1_000_000 })
  for seed in 0..200 {
    var world = worlds.generate(u64(seed), has_latency)
    paused_at = seed % 50 * 250
    world.actions.retain(timed => timed.at <= paused_at)
    world.actions.push(viewer.TimedAction { at: paused_at, action: :pause })
    if resumes {
      world.actions.push(viewer.TimedAction { at: 45_000_000 + seed * 7919, action: :resume })
    }

    split = World { ..world, stretches: world.stretches + rows }
    world.stretches.push(Stretch { duration: 50_000, speed: 1_000_000 })
    expect_alike(split.run(laps: 1000), world.run(laps: 1000))
  }
}
