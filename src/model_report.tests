// The whole report, worked out from the slow player's ticks and fetches. It uses none of the
// program's code, not even to print a number, so that a slip there can't be made here too.
import ./model { Model }
import ./policy { Kind, Policy }
import ./worlds { Column, Session, World, policy_option, thousandths }

pub fn report(session: Session) -> Text {
  policies = if session.policies.is_empty() { default_policies() } else { copy session.policies }
  viewings = session.traces.map(stretches => {
    policies.map(rule => World { ..session.world, stretches, policy: rule })
  })

  by_trace = viewings.map(on_trace => on_trace.map(world => model.play(world)))

  var text = describe_video(by_trace[0][0])
  for number, trials in by_trace {
    text.add("\nTrace: trace{number}.csv\n\n{viewing_table(trials)}\n{bytes_table(trials)}")
  }

  if by_trace.size > 1 {
    text.add("\nAll {by_trace.size} traces\n\n{totals_table(by_trace)}")
  }

  text
}

fn default_policies() -> List<Policy> {
  [Kind.speed, :buffer, :hybrid].flat_map(kind => [false, true].map(abandons => {
    Policy { kind, abandons, safety: 85, window: 5, low: 5000, high: 20_000 }
  }))
}

fn describe_video(trial: Model) -> Text {
  count = trial.ends.size
  rows = trial.ladder.map(column => "{column.name}|{kbps(average_bitrate(trial, column))}")
  segments = "{count} segment{if count == 1 { "" } else { "s" }}"
  "Video: {seconds(trial.ends[count - 1])} in {segments}\n\n{lay_out("quality|average", rows)}"
}

fn viewing_table(trials: [Model]) -> Text {
  rows = trials.map(trial => "{viewing_cells([trial])}|{ended_by(trial)}")
  lay_out("policy|startup|stalls|stalled|seek wait|switches|bitrate|watched|ended by", rows)
}

fn bytes_table(trials: [Model]) -> Text {
  rows = trials.map(trial => {
    counts = [
      trial.fetches.sum(fetch => fetch.bytes()),
      trial.bytes(:played),
      trial.bytes(:abandoned),
      trial.bytes(:skipped),
      trial.bytes(:waiting) + trial.bytes(:loading),
    ]
    cells = counts.map(count => count.with_commas()).join("|")
    "{policy_option(trial.world.policy)}|{cells}|{wasted([trial])}"
  })

  lay_out("policy|downloaded|= played|+ abandoned|+ skipped|+ buffered|wasted", rows)
}

fn totals_table(by_trace: [List<Model>]) -> Text {
  rows = List.filled_by(by_trace[0].size, row => {
    trials = by_trace.map(on_trace => copy on_trace[row])
    "{viewing_cells(trials)}|{wasted(trials)}"
  })

  lay_out("policy|mean startup|stalls|stalled|seek wait|switches|bitrate|watched|wasted", rows)
}

// For one or more trials of the same policy.
fn viewing_cells(trials: [Model]) -> Text {
  startup = trials.sum(trial => trial.time_in(:waited(:startup))) / trials.size
  var watched = 0, bits = 0
  for trial in trials {
    for quality, column in trial.ladder {
      time = trial.time_in(:showed(quality))
      watched += time
      bits += time * average_bitrate(trial, column)
    }
  }

  cells: List<Text> = [
    policy_option(trials[0].world.policy),
    "{if trials.any(trial => trial.wait == :startup) { ">" } else { "" }}{seconds(startup)}",
    "{trials.sum(trial => trial.stalls.size)}",
    seconds(trials.sum(trial => trial.time_in(:waited(:stall)))),
    seconds(trials.sum(trial => trial.time_in(:waited(:seek)))),
    "{trials.sum(trial => trial.switches())}",
    if watched == 0 { "-" } else { kbps(bits / watched) },
    seconds(watched),
  ]
  cells.join("|")
}

fn ended_by(trial: Model) -> Text {
  if trial.position == trial.world.lengths.sum() { return "video" }
  if trial.has_quit { "viewer" } else { "trace" }
}

fn wasted(trials: [Model]) -> Text {
  lost = trials.sum(trial => trial.bytes(:abandoned) + trial.bytes(:skipped))
  total = trials.sum(trial => trial.fetches.sum(fetch => fetch.bytes()))
  if total == 0 { return "-" }
  tenths = (lost * 2000 + total) / (total * 2)
  "{tenths / 10}.{tenths % 10}%"
}

fn average_bitrate(trial: Model, column: Column) -> Int {
  column.sizes.sum() * 8000 / trial.world.lengths.sum()
}

fn seconds(millis: Int) -> Text { "{thousandths(millis)} s" }

fn kbps(speed: Int) -> Text {
  "{(speed / 1000 + if speed % 1000 >= 500 { 1 } else { 0 }).with_commas()} kbps"
}

// A line's cells have | between them.
fn lay_out(header: Str, lines: [Text]) -> Text {
  rows = [header.split('|').list()] + lines.map(line => line.split('|').list())
  var text = ""
  for row in rows {
    for at, cell in row {
      width = rows.map(other => other[at].size).max() else 0
      text.add(if at == 0 { cell.pad_end(width) } else { cell.pad_start(width + 2) })
    }

    text.add("\n")
  }

  text
}
