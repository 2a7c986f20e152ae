// Small random viewings for other tests. Half of them use only round numbers, so that arrivals,
// actions and an empty buffer often fall in the same millisecond.
import random
import ./network { Stretch }
import ./player { Player, Settings }
import ./policy { Kind, Policy }
import ./timeline
import ./video { Video }
import ./viewer { Action, TimedAction }

pub data World {
  video: Video,
  stretches: List<Stretch>,
  actions: List<TimedAction>,
  policy: Policy,
  settings: Settings,
}

pub fn World.run(self) -> Player {
  player.run(Frozen.of(@video), @policy, @settings, timeline.merge(@stretches, @actions))
}

// The speed in each millisecond of the trace.
pub fn World.speeds(self) -> List<Int> {
  @stretches.flat_map(stretch => List.filled(stretch.duration, Int(stretch.speed)))
}

type Dice { rng: random.Rng, is_round: Bool }

fn Dice.below(edit self, limit: Int) -> Int { @rng.below(limit) }

// From 1 to `most` times `step`, or else anything up to that.
fn Dice.amount(edit self, most: Int, step: Int) -> Int {
  if @is_round { (1 + @below(most)) * step } else { 1 + @below(most * step) }
}

pub fn generate(seed: u64) -> World {
  var dice = Dice { rng: random.new(seed), is_round: seed % 2 == 0 }
  var manifest = "duration,a,b,c\n"
  for _ in 0..1 + dice.below(14) {
    sizes = [2, 6, 16].map(most => "{dice.amount(most, 1000)}")
    manifest.add("{F64(dice.amount(6, 250)) / 1000.0},{sizes.join(",")}\n")
  }

  movie = video.parse(manifest)
  low = dice.amount(4, 250)
  min_buffer = dice.amount(8, 250)
  World {
    video: movie,
    stretches: List.filled_by(1 + dice.below(12), _ => Stretch {
      duration: dice.amount(12, 250),
      speed: [0, 1, 4, 16][dice.below(4)] * dice.amount(2, 8000),
    }),
    actions: random_actions(edit dice, movie.length()),
    policy: Policy {
      kind: Kind.all[dice.below(3)],
      abandons: dice.below(2) == 0,
      safety: dice.amount(3, 50),
      window: 1 + dice.below(4),
      low,
      high: low + dice.amount(8, 250),
    },
    settings: Settings { min_buffer, max_buffer: min_buffer + dice.below(4) * 1000 },
  }
}

fn random_actions(edit dice: Dice, video_length: Int) -> List<TimedAction> {
  actions = List.filled_by(dice.below(8), _ => {
    action: Action = match dice.below(16) {
      0 => :quit
      1..=3 => :pause
      4..=9 => :resume
      else => :seek(dice.amount(50, 250) % video_length)
    }

    TimedAction { at: dice.below(2) * dice.amount(30, 250) + dice.below(8) * 1000, action }
  })

  actions.sorted_by(timed => timed.at)
}
