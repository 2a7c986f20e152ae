// Small random viewings for other tests. Half of them use only round numbers, so that arrivals,
// actions and an empty buffer often fall in the same millisecond.
import random
import ./network { Stretch }
import ./player { Player, Settings }
import ./policy { Kind, Policy }
import ./routes { Route, Trace }
import ./timeline { Timeline }
import ./video
import ./viewer { Action, TimedAction }

// A quality as the video's file has it, with a size for each segment.
pub data Column { name: Text, sizes: List<Int> }

// A video, as its file has it.
pub data Film {
  lengths: List<Int>,     // Of the segments.
  columns: List<Column>,  // In no particular order.
}

// All that one trial depends on.
pub data World {
  film: Film,
  stretches: List<Stretch>,
  actions: List<TimedAction>,
  policy: Policy,
  settings: Settings,
}

// Writes 1500 as 1.500.
pub fn thousandths(count: Int) -> Text { "{count / 1000}.{(count % 1000).zero_pad(3)}" }

pub fn Film.file(self) -> Text {
  var text = "duration,{@columns.map(column => copy column.name).join(",")}\n"
  for segment, length in @lengths {
    sizes = @columns.map(column => "{column.sizes[segment]}")
    text.add("{thousandths(length)},{sizes.join(",")}\n")
  }

  text
}

pub fn World.run(self, laps: routes.Laps? = none) -> Player {
  recording = Trace("", @stretches)
  var events = Timeline(Route(recording, laps: laps), @actions)
  player.run(Frozen.of(video.parse(@film.file())), @policy, @settings, edit events)
}

// The speed in each millisecond of the trace.
pub fn World.speeds(self) -> List<Int> {
  @stretches.flat_map(stretch => List.filled(stretch.duration, Int(stretch.speed)))
}

// What one run of the command is given.
pub data Session {
  film: Film,
  actions: List<TimedAction>,
  settings: Settings,
  traces: List<List<Stretch>>,
  policies: List<Policy>,  // If there are none, the command is left to choose.
  lead_up: Int?,           // None leaves the option out.
  is_summary: Bool,
  start: Int? = none,
  interval: Int? = none,  // For --every.
  laps: Int? = none,
  gives_latency: Bool = false,  // Whether the settings' latency is given to --latency.
}

// The world of one of its trials.
pub fn Session.world(self, take stretches: List<Stretch>, rule: Policy) -> World {
  World { film: @film, stretches, actions: @actions, policy: rule, settings: @settings }
}

pub fn length_of(stretches: [Stretch]) -> Int { stretches.sum(stretch => stretch.duration) }

pub fn trace_file(stretches: [Stretch]) -> Text {
  rows = stretches.map(stretch => "{thousandths(stretch.duration)},{thousandths(stretch.speed)}\n")
  "duration,kbps\n{rows.join("")}"
}

pub fn Session.viewer_file(self) -> Text {
  rows = @actions.map(timed => {
    cells = match timed.action {
      :seek(position) => "seek,{thousandths(position)}"
      :pause => "pause,"
      :resume => "resume,"
      :quit => "quit,"
    }

    "{thousandths(timed.at)},{cells}\n"
  })

  "time,action,position\n{rows.join("")}"
}

// The command refuses a `high` above the buffer's size, so that's brought down to it.
fn fitted(rule: Policy, max_buffer: Int) -> Policy {
  high = min(rule.high, max_buffer)
  Policy { ..rule, low: if rule.low < high { rule.low } else { high / 4 }, high }
}

pub fn generate_session(seed: u64) -> Session {
  var rng = random.new(seed)

  // They're all round, or none of them is.
  others = List.filled_by(3, _ => generate(u64(rng.below(1 << 40) * 2) + seed % 2))

  // A few have a buffer on either side of the size at which the defaults and the names change.
  var world = generate(seed)
  if rng.below(6) == 0 {
    world.settings.max_buffer = [19_999, 20_000, 30_000][rng.below(3)]
  }

  policies = others.map(other => fitted(other.policy, world.settings.max_buffer))
  Session {
    film: world.film,
    actions: world.actions,
    settings: world.settings,
    traces: others[..1 + rng.below(3)].map(other => copy other.stretches),
    policies: policies[..[0, 1, 1, 2, 2, 2, 2, 3][rng.below(8)]],
    lead_up: if rng.below(4) == 0 { none } else { 1 + rng.below(8) },
    is_summary: rng.below(8) == 0,
  }
}

// A session that may also have the options which say where its viewings start and end.
pub fn generate_planned_session(seed: u64) -> Session {
  var dice = Dice { rng: random.new(~seed), is_round: seed % 2 == 0 }
  session = generate_session(seed)
  lengths = session.traces.map(stretches => length_of(stretches)).sorted()

  // That's up to a dozen starts or so, since the slow player has to watch from each.
  interval =
    (lengths.sum() / (1 + dice.below(12)) + 1).round_up(if dice.is_round { 250 } else { 1 })
  var planned = Session {
    ..session,
    start: if dice.below(3) == 0 { none } else { dice.amount(100, 250) % lengths[0] },
    interval: if dice.below(2) == 0 { none } else { interval },
    laps: if dice.below(2) == 0 { none } else { 1 + dice.below(3) },
  }

  if dice.below(2) == 0 {
    lap = length_of(planned.traces[0])
    end = if planned.laps is some(laps) { laps * lap } else { lap - (planned.start else 0) }
    add_actions(edit planned.actions, edit dice, planned.film, [end - 1, end, end, end, end + 1])
  }

  planned
}

// A session with --latency, and half of the time with those other options too.
pub fn generate_session_with_latency(seed: u64) -> Session {
  var session = if seed % 4 < 2 { generate_session(seed) } else { generate_planned_session(seed) }
  delayed = generate_with_latency(seed)
  session.settings.latency = delayed.settings.latency
  session.actions = delayed.actions
  session.gives_latency = true
  if session.policies.size > 0 {
    session.policies[0] = fitted(delayed.policy, session.settings.max_buffer)
  }

  session
}

// One trace and one policy, with a viewer who acts during a stall if there is one.
pub fn generate_impatient_session(seed: u64) -> Session {
  var dice = Dice { rng: random.new(~seed), is_round: false }
  var world = if seed % 4 < 2 { generate(seed) } else { generate_with_latency(seed) }

  // The stall is found with the real player, which only decides what's tried.
  if dice.rng.choice(world.run().stalls) is some(stall) {
    end = stall.at + stall.length
    inside = List.filled_by(2, _ => stall.at + dice.below(stall.length + 1))
    add_actions(edit world.actions, edit dice, world.film, inside + [end - 1, end, end, end + 1])
  }

  Session {
    film: world.film,
    actions: world.actions,
    settings: world.settings,
    traces: [world.stretches],
    policies: [world.policy],
    lead_up: none,
    is_summary: false,
    gives_latency: true,
  }
}

type Dice { rng: random.Rng, is_round: Bool }

fn Dice.below(edit self, limit: Int) -> Int { @rng.below(limit) }

// From 1 to `most` times `step`, or else anything up to that.
fn Dice.amount(edit self, most: Int, step: Int) -> Int {
  if @is_round { (1 + @below(most)) * step } else { 1 + @below(most * step) }
}

pub fn generate(seed: u64) -> World {
  var dice = Dice { rng: random.new(seed), is_round: seed % 2 == 0 }
  lengths = List.filled_by(1 + dice.below(14), _ => dice.amount(6, 250))
  low = if dice.below(5) == 0 { 0 } else { dice.amount(4, 250) }
  min_buffer = dice.amount(8, 250)
  world = World {
    film: Film { lengths, columns: random_columns(edit dice, lengths.size) },
    stretches: List.filled_by(1 + dice.below(12), _ => Stretch {
      duration: dice.amount(12, 250),
      speed: [0, 1, 4, 16][dice.below(4)] * dice.amount(2, 8000),
    }),
    actions: random_actions(edit dice, lengths.sum()),
    policy: Policy {
      kind: Kind.all[dice.below(3)],
      abandons: dice.below(2) == 0,
      safety: dice.amount(3, 50),
      window: 1 + dice.below(4),
      low,
      high: low + dice.amount(8, 250),
    },
    settings: Settings { min_buffer, max_buffer: min_buffer + dice.below(4) * 1000 },
  }

  World { ..world, policy: fitted(world.policy, world.settings.max_buffer) }
}

// The same world, but its requests wait. Most waits are short, so that the video still plays.
pub fn generate_with_latency(seed: u64) -> World {
  var dice = Dice { rng: random.new(seed +% 1), is_round: seed % 2 == 0 }
  var world = generate(seed)
  world.settings.latency = dice.amount([1, 2, 4, 4, 10, 40][dice.below(6)], 250)

  // Waits hold the estimate down, so it takes a bolder policy to have anything to abandon.
  if dice.below(2) == 0 {
    world.policy = Policy { ..world.policy, abandons: true, safety: 1000 }
  }

  // Quick seeks cut requests off on either side of the end of their wait.
  latency = world.settings.latency
  var at = dice.below(12) * 250
  for _ in 0..[0, 0, 3, 6][dice.below(4)] {
    at += [latency / 2, latency, latency, latency + 1][dice.below(4)]
    world.actions.push(TimedAction {
      at,
      action: :seek(dice.amount(50, 250) % world.film.lengths.sum()),
    })
  }

  world.actions.sort_by(timed => timed.at)
  world
}

// From one to five qualities, whose sizes overlap, so a higher one is sometimes the smaller.
fn random_columns(edit dice: Dice, segments: Size) -> List<Column> {
  var largest: List<Int> = [2, 4, 6, 16, 24]
  dice.rng.shuffle(edit largest)
  largest.first_items([1, 2, 3, 3, 4, 4, 5, 5][dice.below(8)]).map(most => Column {
    name: "q{most}",
    sizes: List.filled_by(segments, _ => dice.amount(most, 1000)),
  })
}

fn random_actions(edit dice: Dice, video_length: Int) -> List<TimedAction> {
  actions = List.filled_by(dice.below(8), _ => {
    action: Action = match dice.below(16) {
      0 => :quit
      1..=3 => :pause
      4..=9 => :resume
      else => :seek(dice.amount(50, 250) % video_length)
    }

    TimedAction { at: dice.below(2) * dice.amount(30, 250) + dice.below(8) * 1000, action }
  })

  actions.sorted_by(timed => timed.at)
}

// A few more actions of any kind, at times that chance would seldom pick.
fn add_actions(edit actions: List<TimedAction>, edit dice: Dice, film: Film, times: [Int]) {
  for _ in 0..1 + dice.below(4) {
    kinds: List<Action> = [:pause, :pause, :resume, :quit, :seek(dice.below(film.lengths.sum()))]
    actions.push(TimedAction { at: times[dice.below(times.size)], action: kinds[dice.below(5)] })
  }

  actions.sort_by(timed => timed.at)
}
