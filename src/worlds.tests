// Small random trials for other tests. sessions.tests puts them together into runs of the command.
import random
import ./network { Stretch }
import ./player { Player, Settings }
import ./policy { Kind, Policy }
import ./routes { Route, Trace }
import ./timeline { Timeline }
import ./video
import ./viewer { Action, TimedAction }

// A quality as the video's file has it, with a size for each segment.
pub data Column { name: Text, sizes: List<Int> }

// A video, as its file has it.
pub data Film {
  lengths: List<Int>,     // Of the segments.
  columns: List<Column>,  // In no particular order.
}

// All that one trial depends on.
pub data World {
  film: Film,
  stretches: List<Stretch>,
  actions: List<TimedAction>,
  policy: Policy,
  settings: Settings,
}

// Writes 1500 as 1.500.
pub fn thousandths(count: Int) -> Text { "{count / 1000}.{(count % 1000).zero_pad(3)}" }

pub fn Film.file(self) -> Text {
  var text = "duration,{@columns.map(column => copy column.name).join(",")}\n"
  for segment, length in @lengths {
    sizes = @columns.map(column => "{column.sizes[segment]}")
    text.add("{thousandths(length)},{sizes.join(",")}\n")
  }

  text
}

pub fn World.run(self, laps: routes.Laps? = none) -> Player {
  recording = Trace("", @stretches)
  var events = Timeline(Route(recording, laps: laps), @actions)
  player.run(Frozen.of(video.parse(@film.file())), @policy, @settings, edit events)
}

// The speed in each millisecond of the trace.
pub fn World.speeds(self) -> List<Int> {
  @stretches.flat_map(stretch => List.filled(stretch.duration, Int(stretch.speed)))
}

pub fn length_of(stretches: [Stretch]) -> Int { stretches.sum(stretch => stretch.duration) }

// The command refuses a `high` above the buffer's size, so that's brought down to it.
pub fn fitted(rule: Policy, max_buffer: Int) -> Policy {
  high = min(rule.high, max_buffer)
  Policy { ..rule, low: if rule.low < high { rule.low } else { high / 4 }, high }
}

// Everything that's generated from a seed comes from one Dice. Half of the seeds give only round
// numbers, so that arrivals, actions and an empty buffer often fall in the same millisecond.
pub data Dice { rng: random.Rng, is_round: Bool }

pub fn Dice.new(seed: u64) -> Dice { Dice { rng: random.new(seed), is_round: seed % 2 == 0 } }

pub fn Dice.below(edit self, limit: Int) -> Int { @rng.below(limit) }

// From 1 to `most` times `step`, or else anything up to that.
pub fn Dice.amount(edit self, most: Int, step: Int) -> Int {
  if @is_round { (1 + @below(most)) * step } else { 1 + @below(most * step) }
}

pub fn generate(seed: u64, has_latency: Bool = false) -> World {
  var dice = Dice(seed)
  random_world(edit dice, has_latency)
}

pub fn random_world(edit dice: Dice, has_latency: Bool = false) -> World {
  lengths = List.filled_by(1 + dice.below(14), _ => dice.amount(6, 250))
  low = if dice.below(5) == 0 { 0 } else { dice.amount(4, 250) }
  min_buffer = dice.amount(8, 250)
  var world = World {
    film: Film { lengths, columns: random_columns(edit dice, lengths.size) },
    stretches: List.filled_by(1 + dice.below(12), _ => Stretch {
      duration: dice.amount(12, 250),
      speed: [0, 1, 4, 16][dice.below(4)] * dice.amount(2, 8000),
    }),
    actions: random_actions(edit dice, lengths.sum()),
    policy: Policy {
      kind: Kind.all[dice.below(3)],
      abandons: dice.below(2) == 0,
      safety: dice.amount(3, 50),
      window: 1 + dice.below(4),
      low,
      high: low + dice.amount(8, 250),
    },
    settings: Settings { min_buffer, max_buffer: min_buffer + dice.below(4) * 1000 },
  }

  world.policy = fitted(world.policy, world.settings.max_buffer)
  if has_latency { add_latency(edit world, edit dice) }
  world
}

fn add_latency(edit world: World, edit dice: Dice) {
  // Most waits are short, so that the video still plays.
  world.settings.latency = dice.amount([1, 2, 4, 4, 10, 40][dice.below(6)], 250)

  // Waits hold the estimate down, so it takes a bolder policy to have anything to abandon.
  if dice.below(2) == 0 {
    world.policy = Policy { ..world.policy, abandons: true, safety: 1000 }
  }

  // Quick seeks cut requests off on either side of the end of their wait.
  latency = world.settings.latency
  var at = dice.below(12) * 250
  for _ in 0..[0, 0, 3, 6][dice.below(4)] {
    at += [latency / 2, latency, latency, latency + 1][dice.below(4)]
    world.actions.push(TimedAction {
      at,
      action: :seek(dice.amount(50, 250) % world.film.lengths.sum()),
    })
  }

  world.actions.sort_by(timed => timed.at)
}

// From one to five qualities, whose sizes overlap, so a higher one is sometimes the smaller.
fn random_columns(edit dice: Dice, segments: Size) -> List<Column> {
  var largest: List<Int> = [2, 4, 6, 16, 24]
  dice.rng.shuffle(edit largest)
  largest.first_items([1, 2, 3, 3, 4, 4, 5, 5][dice.below(8)]).map(most => Column {
    name: "q{most}",
    sizes: List.filled_by(segments, _ => dice.amount(most, 1000)),
  })
}

fn random_actions(edit dice: Dice, video_length: Int) -> List<TimedAction> {
  actions = List.filled_by(dice.below(8), _ => {
    action: Action = match dice.below(16) {
      0 => :quit
      1..=3 => :pause
      4..=9 => :resume
      else => :seek(dice.amount(50, 250) % video_length)
    }

    TimedAction { at: dice.below(2) * dice.amount(30, 250) + dice.below(8) * 1000, action }
  })

  actions.sorted_by(timed => timed.at)
}
