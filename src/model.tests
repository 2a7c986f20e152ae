// A slow, plain player that ticks through every millisecond and keeps a list of all its requests.
// It shares no logic with the real one, which jumps from event to event, nor with the parser.
import ./network { Stretch }
import ./worlds { Column, World }

pub type Fate = loading | buffered | played | abandoned | skipped

pub data Fetch {
  at: Int,
  segment: Int,
  quality: Int,
  size: Int,
  level: Int,
  basis: Basis,
  millibits: Int = 0,
  ticks: Int = 0,
  fate: Fate = :loading,
}

// What a fetch's quality was chosen from.
pub type Basis =
  | level_alone
  | nothing_measured
  | measured(estimate: Int, by_speed: Int?, by_buffer: Int)
  | slowed_to(speed: Int)

// `received` is what the last of those fetches had when the stall began.
pub data Stop {
  at: Int,
  length: Int = 0,
  fetches_before: Int,
  received: Int,
  refilled_at: Int? = none,  // When enough had arrived to play again, if that's what ended it.
}

pub type Wait = startup | seek | stall

pub data Model {
  world: World,
  ladder: List<Column>,  // The lowest quality first.
  ends: List<Int>,       // Of the segments.
  fetches: List<Fetch> = [],
  ready: List<Int> = [],  // The fetches that are in the buffer, in the order of the video.
  position: Int = 0,
  wait: Wait? = :startup,
  is_paused: Bool = false,
  has_quit: Bool = false,
  bytes_a_second_ago: Int = 0,
  ticks: List<Tick> = [],
  stalls: List<Stop> = [],
}

pub type Tick = paused | waited(Wait) | showed(Int)

pub fn Fetch.bytes(self) -> Int { @millibits / 8000 }

fn Model.segment_at(self, position: Int) -> Int? { @ends.find_where(end => position < end) }

fn Model.end_of(self, fetch: Int) -> Int { @ends[@fetches[fetch].segment] }

fn Model.level(self) -> Int {
  if @ready.last() is some(last) { @end_of(last) - @position } else { 0 }
}

fn Model.needed(self) -> Int? { @segment_at(@position + @level()) }

fn Model.is_loading(self) -> Bool { @fetches.last()?.fate == :loading }

fn Model.seek(edit self, position: Int) {
  target = @segment_at(position)
  keeps = @ready.any(fetch => @fetches[fetch].segment == target) or @needed() == target
  for fetch in copy @ready {
    if keeps and @end_of(fetch) > position { continue }
    @ready.retain(other => other != fetch)
    if @fetches[fetch].fate is :buffered { @fetches[fetch].fate = :skipped }
  }

  if @is_loading() and not keeps { @fetches[@fetches.size - 1].fate = :skipped }
  @position = position
  @wait = if @ticks.any(tick => tick is :showed(_)) { :seek } else { :startup }
}

fn highest_in_time(sizes: [Int], below: Int, speed: Int, time: Int) -> Int? {
  for quality in reverse 0..below {
    if sizes[quality] * 8000 <= speed * time { return quality }
  }

  none
}

pub fn Model.sizes(self, segment: Int) -> List<Int> { @ladder.map(column => column.sizes[segment]) }

fn Model.pick(self, segment: Int) -> (Int, Basis) {
  rule = @world.policy
  steps = @ladder.size - 1
  by_buffer = List
    .filled_by(steps, below => below + 1)
    .count(step => (@level() - rule.low) * steps >= (rule.high - rule.low) * step)
  if rule.kind is :buffer { return (by_buffer, :level_alone) }
  counted = @fetches.filter(past => past.ticks > @world.settings.latency)
  if counted.is_empty() { return (0, :nothing_measured) }

  recent = counted.last_items(rule.window)
  estimate = recent.sum(past => past.bytes()) * 8000 / recent.sum(past => past.ticks)
  speed = estimate * rule.safety / 100
  by_speed = highest_in_time(@sizes(segment), @ladder.size, speed, @world.film.lengths[segment])
  basis = Basis.measured(estimate, by_speed, by_buffer)
  if rule.kind is :speed { return (by_speed else 0, basis) }

  wanted = max(by_speed else 0, by_buffer)
  (highest_in_time(@sizes(segment), wanted + 1, speed, @level() / 2) else 0, basis)
}

fn Model.fetch(edit self, segment: Int, quality: Int, basis: Basis) {
  size = @sizes(segment)[quality]
  @fetches.push(Fetch { at: @ticks.size, segment, quality, size, level: @level(), basis })
  @bytes_a_second_ago = 0
}

fn Model.maybe_abandon(edit self) {
  current = @fetches[@fetches.size - 1]
  first_check = current.at + @world.settings.latency + 1000
  if @ticks.size < first_check or (@ticks.size - first_check) % 1000 != 0 { return }
  speed = (current.bytes() - @bytes_a_second_ago) * 8
  @bytes_a_second_ago = current.bytes()

  left = current.size - current.bytes()
  is_idle = @is_paused or @wait is not none
  deadline = max(@level(), if is_idle { @world.film.lengths[current.segment] } else { 0 })
  if current.quality == 0 or left * 8000 <= speed * deadline { return }

  sizes = @sizes(current.segment)
  var smallest = 0
  for lower in 0..current.quality {
    if sizes[lower] < sizes[smallest] { smallest = lower }
  }

  quality = highest_in_time(sizes, current.quality, speed, deadline) else smallest
  if sizes[quality] >= left { return }
  @fetches[@fetches.size - 1].fate = :abandoned
  @fetch(current.segment, quality, :slowed_to(speed))
}

fn Model.tick(edit self, speed: Int) {
  if @wait is none and @level() == 0 and not @is_paused {
    @wait = :stall
    received = @fetches[@fetches.size - 1].bytes()
    @stalls.push(Stop { at: @ticks.size, fetches_before: @fetches.size, received })
  }

  if @level() >= @world.settings.min_buffer or @needed() is none {
    if @wait == :stall { @stalls[@stalls.size - 1].refilled_at = @ticks.size }
    @wait = none
  }

  if @is_loading() {
    if @world.policy.abandons { @maybe_abandon() }
  } else if @needed() is some(segment) and @level() <= @world.settings.max_buffer {
    (quality, basis) = @pick(segment)
    @fetch(segment, quality, basis)
  }

  if @is_paused {
    @ticks.push(:paused)
  } else if @wait is some(reason) {
    @ticks.push(:waited(reason))
    if reason is :stall { @stalls[@stalls.size - 1].length += 1 }
  } else {
    @fetches[@ready[0]].fate = :played
    @ticks.push(:showed(@fetches[@ready[0]].quality))
    @position += 1
    if @position == @end_of(@ready[0]) { _ = @ready.remove(0) }
  }

  if not @is_loading() { return }
  last = @fetches.size - 1
  edit current = @fetches[last]
  current.ticks += 1
  if current.ticks <= @world.settings.latency { return }
  current.millibits = min(current.millibits + speed, current.size * 8000)
  if current.bytes() == current.size {
    current.fate = :buffered
    @ready.push(last)
  }
}

fn Model.run(edit self) {
  actions = copy @world.actions
  for now, speed in @world.speeds() {
    if @segment_at(@position) is none { return }
    for timed in actions {
      if timed.at != now or @has_quit { continue }
      match timed.action {
        :seek(position) => @seek(position)
        :pause => @is_paused = true
        :resume => @is_paused = false
        :quit => @has_quit = true
      }
    }

    if @has_quit { return }
    @tick(speed)
  }

  if @segment_at(@position) is none { return }
  @has_quit = actions.any(timed => timed.at == @ticks.size and timed.action is :quit)
}

// The trace that a viewing gets, as someone would cut and repeat its file by hand.
pub fn cut_by_hand(stretches: [Stretch], start: Int, laps: Int?) -> List<Stretch> {
  var before = List<Stretch>(), after = List<Stretch>()
  for stretch in stretches {
    early = min(start - worlds.length_of(before), stretch.duration)
    if early > 0 { before.push(Stretch { ..stretch, duration: early }) }
    if early < stretch.duration {
      after.push(Stretch { ..stretch, duration: stretch.duration - early })
    }
  }

  count = laps else return after
  List.filled(count, 0).flat_map(_ => after + before)
}

pub fn play(world: World) -> Model {
  var model = Model {
    world,
    ladder: world.film.columns.sorted_by(column => column.sizes.sum()),
    ends: List.filled_by(
      world.film.lengths.size,
      segment => world.film.lengths[..segment + 1].sum(),
    ),
  }

  model.run()
  model
}

pub fn Model.time_in(self, kind: Tick) -> Int { @ticks.count(tick => tick == kind) }

pub fn Model.bytes(self, fate: Fate) -> Int {
  @fetches.filter(fetch => fetch.fate == fate).sum(fetch => fetch.bytes())
}

pub fn Model.switches(self) -> Int {
  var shown = @ticks.filter(tick => tick is :showed(_))
  shown.dedup()
  max(shown.size - 1, 0)
}

test "the player agrees with one that ticks through every millisecond" (seed: u64) {
  world = worlds.generate(seed, has_latency: each(false, true))
  trial = world.run()
  model = play(world)

  expect trial.choices.map(
    choice => (Int(choice.at), Int(choice.segment), Int(choice.decision.quality))
  ) == model.fetches.map(fetch => (fetch.at, fetch.segment, fetch.quality))
  for at, fetch in model.fetches {
    if fetch.basis is :nothing_measured { expect trial.choices[at].estimate is none }
    if fetch.basis is :measured(estimate, _, _) { expect trial.choices[at].estimate == estimate }
  }

  expect trial.now == model.ticks.size
  expect trial.startup == model.time_in(:waited(:startup))
  expect trial.seek_wait == model.time_in(:waited(:seek))
  expect trial.paused == model.time_in(:paused)
  expect trial.stalls.map(stall => (Int(stall.at), Int(stall.length)))
    == model.stalls.map(stop => (stop.at, stop.length))
  for quality, time in trial.time_at_quality { expect time == model.time_in(:showed(quality)) }
  expect trial.switches == model.switches()

  ledger = trial.buffer.ledger()
  expect ledger.downloaded == model.fetches.sum(fetch => fetch.bytes())
  expect ledger.played == model.bytes(:played)
  expect ledger.abandoned == model.bytes(:abandoned)
  expect ledger.skipped == model.bytes(:skipped)
  expect ledger.buffered == model.bytes(:buffered) + model.bytes(:loading)
}

test "the random worlds reach every quality, and every way of losing time or bytes" {
  trials = List.filled_by(200, seed => worlds.generate(u64(seed)).run())
  expect trials.count(trial => trial.stalls.size > 0) >= 20
  expect trials.count(trial => trial.seek_wait > 0) >= 20
  expect trials.count(trial => trial.buffer.is_finished()) >= 20
  expect trials.count(trial => trial.buffer.ledger().abandoned > 0) >= 10
  expect trials.count(trial => trial.buffer.ledger().skipped > 0) >= 20
  for quality in 0..5 {
    expect trials.count(trial => trial.time_at_quality.size == quality + 1) >= 10
    expect trials.count(trial => (trial.time_at_quality.get(quality) else 0) > 0) >= 10
  }
}

test "the random latencies meet seeks, stalls and abandoning" {
  trials = List.filled_by(300, seed => worlds.generate(u64(seed), has_latency: true).run())
  expect trials.count(trial => trial.buffer.ledger().abandoned > 0) >= 10
  for past_the_wait in [0, 1] {
    expect trials.count(trial => {
      trial.history.any(attempt => {
        attempt.outcome is :cut_off_by_seek
          and attempt.download.elapsed == trial.settings.latency + past_the_wait
      })
    }) >= 10
  }

  expect trials.count(trial => {
    trial.history.any(attempt => attempt.download.elapsed < trial.settings.latency)
  }) >= 10

  expect trials.count(trial => {
    trial.stalls.any(stall => stall.late.elapsed < trial.settings.latency)
  }) >= 10
}
