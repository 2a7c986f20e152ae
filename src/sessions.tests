// Random runs of the whole command, which are put together from random worlds.
import ./network { Stretch }
import ./player { Settings }
import ./policy { Policy }
import ./viewer { Action, TimedAction }
import ./worlds { Dice, Film, World, thousandths }

// What one run of the command is given.
pub data Session {
  film: Film,
  actions: List<TimedAction>,
  settings: Settings,
  traces: List<List<Stretch>>,
  policies: List<Policy>,  // If there are none, the command is left to choose.
  lead_up: Int?,           // None leaves the option out.
  is_summary: Bool,
  start: Int? = none,
  interval: Int? = none,  // For --every.
  laps: Int? = none,
  gives_latency: Bool = false,  // Whether the settings' latency is given to --latency.
}

// The world of one of its trials.
pub fn Session.world(self, take stretches: List<Stretch>, rule: Policy) -> World {
  World { film: @film, stretches, actions: @actions, policy: rule, settings: @settings }
}

pub fn trace_file(stretches: [Stretch]) -> Text {
  rows = stretches.map(stretch => "{thousandths(stretch.duration)},{thousandths(stretch.speed)}\n")
  "duration,kbps\n{rows.join("")}"
}

pub fn Session.viewer_file(self) -> Text {
  rows = @actions.map(timed => {
    cells = match timed.action {
      :seek(position) => "seek,{thousandths(position)}"
      :pause => "pause,"
      :resume => "resume,"
      :quit => "quit,"
    }

    "{thousandths(timed.at)},{cells}\n"
  })

  "time,action,position\n{rows.join("")}"
}

// What a random session is meant to try.
pub type Focus =
  | basics            // Several traces and policies, each watched once from the beginning.
  | starts            // The basics, with any of --start, --every and --laps.
  | latency           // Either of those, with --latency and quick seeks.
  | actions_in_stall  // One trial, with or without a latency, whose viewer acts during a stall.

pub fn generate(seed: u64, focus: Focus) -> Session {
  var dice = Dice(seed)
  if focus is :actions_in_stall { return with_actions_in_stall(edit dice) }

  var session = random_session(edit dice, has_latency: focus is :latency)
  if focus is :starts or (focus is :latency and dice.below(2) == 0) {
    session.add_starts(edit dice)
  }

  session
}

fn random_session(edit dice: Dice, has_latency: Bool) -> Session {
  var first = worlds.random_world(edit dice, has_latency)

  // A few have a buffer on either side of the size at which the defaults and the names change.
  if dice.below(6) == 0 {
    first.settings.max_buffer = [19_999, 20_000, 30_000][dice.below(3)]
  }

  // Two more worlds lend it their traces and policies.
  drawn = [first] + List.filled_by(2, _ => worlds.random_world(edit dice))
  policies = drawn.map(world => worlds.fitted(world.policy, first.settings.max_buffer))
  Session {
    film: first.film,
    actions: first.actions,
    settings: first.settings,
    traces: drawn[..1 + dice.below(3)].map(world => copy world.stretches),
    policies: policies[..[0, 1, 1, 2, 2, 2, 2, 3][dice.below(8)]],
    lead_up: if dice.below(4) == 0 { none } else { 1 + dice.below(8) },
    is_summary: dice.below(8) == 0,
    gives_latency: has_latency,
  }
}

fn Session.add_starts(edit self, edit dice: Dice) {
  lengths = @traces.map(stretches => worlds.length_of(stretches))
  shortest = lengths.sorted()[0]

  // That's up to a dozen starts or so, since the slow player has to watch from each.
  interval =
    (lengths.sum() / (1 + dice.below(12)) + 1).round_up(if dice.is_round { 250 } else { 1 })
  @start = if dice.below(3) == 0 { none } else { dice.amount(100, 250) % shortest }
  @interval = if dice.below(2) == 0 { none } else { interval }
  @laps = if dice.below(2) == 0 { none } else { 1 + dice.below(3) }

  // Half of the viewers act just as the first viewing's trace runs out.
  if dice.below(2) == 0 {
    end = if @laps is some(laps) { laps * lengths[0] } else { lengths[0] - (@start else 0) }
    @add_actions(edit dice, [end - 1, end, end, end, end + 1])
  }
}

fn with_actions_in_stall(edit dice: Dice) -> Session {
  has_latency = dice.below(2) == 0
  world = worlds.random_world(edit dice, has_latency)
  var session = Session {
    film: world.film,
    actions: world.actions,
    settings: world.settings,
    traces: [world.stretches],
    policies: [world.policy],
    lead_up: none,
    is_summary: false,
    gives_latency: true,
  }

  // The stall is found with the real player, which only decides what's tried.
  if dice.rng.choice(world.run().stalls) is some(stall) {
    end = stall.at + stall.length
    inside = List.filled_by(2, _ => stall.at + dice.below(stall.length + 1))
    session.add_actions(edit dice, inside + [end - 1, end, end, end + 1])
  }

  session
}

// A few more actions of any kind, at times that chance would seldom pick.
fn Session.add_actions(edit self, edit dice: Dice, times: [Int]) {
  for _ in 0..1 + dice.below(4) {
    kinds: List<Action> = [:pause, :pause, :resume, :quit, :seek(dice.below(@film.lengths.sum()))]
    @actions.push(TimedAction { at: times[dice.below(times.size)], action: kinds[dice.below(5)] })
  }

  @actions.sort_by(timed => timed.at)
}
