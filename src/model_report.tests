// The whole report, worked out from the slow player's ticks and fetches. It uses none of the
// program's code, not even to print a number, so that a slip there can't be made here too.
import ./model { Fetch, Model, Stop }
import ./model_policy
import ./sessions { Session }
import ./viewer { Action, TimedAction }
import ./worlds { Column, thousandths }

pub fn report(session: Session) -> Text {
  policies = if session.policies.is_empty() {
    model_policy.defaults(session.settings.max_buffer)
  } else {
    copy session.policies
  }

  var text = "", everywhere = List<Viewing>()
  for number, stretches in session.traces {
    starts = starts_in(session, worlds.length_of(stretches))
    viewings = starts.map(start => {
      cut = model.cut_by_hand(stretches, start, session.laps)
      Viewing {
        trace: number,
        start,
        trials: policies.map(rule => model.play(session.world(cut, rule))),
      }
    })

    if number == 0 { text.add(describe_video(viewings[0].trials[0])) }
    text.add("\n{heading(session, number, starts.size)}\n\n")
    text.add(
      if session.interval is none {
        one_viewing(session, viewings[0].trials)
      } else {
        "{totals_table(viewings)}\n{ranking_table(viewings, names_traces: false)}"
      }
    )

    everywhere.append(viewings)
  }

  if session.traces.size == 1 { return text }
  text.add("\nAll {session.traces.size} traces")
  if session.interval is not none { text.add(", {counted(everywhere.size, "start")}") }
  text.add("\n\n{totals_table(everywhere)}")
  if session.interval is not none {
    text.add("\n{ranking_table(everywhere, names_traces: true)}")
  }

  text
}

// Each policy's trial from one start.
data Viewing { trace: Int, start: Int, trials: List<Model> }

fn starts_in(session: Session, length: Int) -> List<Int> {
  var starts: List<Int> = [session.start else 0]
  while session.interval is some(interval) and starts[starts.size - 1] + interval < length {
    starts.push(starts[starts.size - 1] + interval)
  }

  starts
}

fn one_viewing(session: Session, trials: [Model]) -> Text {
  var text = "{viewing_table(trials)}\n{bytes_table(trials)}"
  if session.is_summary { return text }
  for trial in trials {
    for stall in 0..trial.stalls.size { text.add(explain(trial, stall, session.lead_up else 4)) }
  }

  text
}

fn heading(session: Session, number: Int, starts: Int) -> Text {
  var parts: List<Text> = ["Trace: trace{number}.csv"]
  if session.start is some(start) { parts.push("from {seconds(start)}") }
  if session.interval is not none { parts.push(counted(starts, "start")) }
  if session.laps is some(laps) { parts.push(counted(laps, "lap")) }
  if session.gives_latency { parts.push("{seconds(session.settings.latency)} latency") }

  parts.join(", ")
}

fn counted(count: Int, noun: Str) -> Text { "{count} {noun}{if count == 1 { "" } else { "s" }}" }

fn policy_name(trial: Model) -> Text {
  model_policy.name(trial.world.policy, trial.world.settings.max_buffer)
}

fn describe_video(trial: Model) -> Text {
  count = trial.ends.size
  rows = trial.ladder.map(column => "{column.name}|{kbps(average_bitrate(trial, column))}")
  segments = counted(count, "segment")
  "Video: {seconds(trial.ends[count - 1])} in {segments}\n\n{lay_out("quality|average", rows)}"
}

fn viewing_table(trials: [Model]) -> Text {
  rows = trials.map(trial => "{viewing_cells([trial])}|{ended_by(trial)}")
  lay_out("policy|startup|stalls|stalled|seek wait|switches|bitrate|watched|ended by", rows)
}

fn bytes_table(trials: [Model]) -> Text {
  rows = trials.map(trial => {
    counts = [
      trial.fetches.sum(fetch => fetch.bytes()),
      trial.bytes(:played),
      trial.bytes(:abandoned),
      trial.bytes(:skipped),
      trial.bytes(:buffered) + trial.bytes(:loading),
    ]
    cells = counts.map(count => count.with_commas()).join("|")
    "{policy_name(trial)}|{cells}|{wasted([trial])}"
  })

  lay_out("policy|downloaded|= played|+ abandoned|+ skipped|+ buffered|wasted", rows)
}

fn totals_table(viewings: [Viewing]) -> Text {
  rows = List.filled_by(viewings[0].trials.size, row => {
    trials = viewings.map(viewing => copy viewing.trials[row])
    cut_short = trials.count(trial => ended_by(trial) == "trace")
    "{viewing_cells(trials)}|{wasted(trials)}|{cut_short}"
  })

  header = "policy|mean startup|stalls|stalled|seek wait|switches|bitrate|watched|wasted|cut short"
  lay_out(header, rows)
}

data Standing { waiting: Int, bitrate: Int, cells: Text }

fn ranking_table(viewings: [Viewing], names_traces: Bool) -> Text {
  var ranked = List<Standing>()
  for row in 0..viewings[0].trials.size {
    next = standing(viewings, row, names_traces)
    beaten = ranked.find_where(other => {
      next.waiting < other.waiting
        or (next.waiting == other.waiting and next.bitrate > other.bitrate)
    })

    ranked.insert(beaten else ranked.size, next)
  }

  header = "policy|waiting|bitrate|with a stall|median stalled|90th|worst|worst start"
  lay_out(header, ranked.map(row => copy row.cells))
}

fn standing(viewings: [Viewing], row: Int, names_traces: Bool) -> Standing {
  trials = viewings.map(viewing => copy viewing.trials[row])
  (watched, millibits) = on_screen(trials)
  waited = trials.sum(trial => trial.ticks.count(tick => tick is :waited(_)))
  total = waited + watched
  waiting = if total == 0 { 0 } else { (waited * 20_000 + total) / (total * 2) }

  stalled = trials.map(trial => trial.time_in(:waited(:stall)))
  sorted = stalled.sorted()
  count = sorted.size
  most = sorted[count - 1]
  worst = viewings[stalled.find(most) else panic("it's one of them")]
  place = if names_traces { " in trace{worst.trace}.csv" } else { "" }
  cells: List<Text> = [
    policy_name(trials[0]),
    if total == 0 { "-" } else { "{waiting / 100}.{waiting / 10 % 10}{waiting % 10}%" },
    if watched == 0 { "-" } else { kbps(millibits / watched) },
    "{trials.count(trial => trial.stalls.size > 0)}",
    seconds(sorted[(count + 1) / 2 - 1]),
    seconds(sorted[(9 * count + 9) / 10 - 1]),
    seconds(most),
    if most == 0 { "-" } else { "{seconds(worst.start)}{place}" },
  ]
  bitrate = cells[2].trim_suffix(" kbps").replace(",", "").to_int() else 0
  Standing { waiting, bitrate, cells: cells.join("|") }
}

// The time watched, and the sum of the bitrates in each millisecond of it.
fn on_screen(trials: [Model]) -> (Int, Int) {
  var watched = 0, millibits = 0
  for trial in trials {
    for quality, column in trial.ladder {
      time = trial.time_in(:showed(quality))
      watched += time
      millibits += time * average_bitrate(trial, column)
    }
  }

  (watched, millibits)
}

// For one or more trials of the same policy.
fn viewing_cells(trials: [Model]) -> Text {
  startup = trials.sum(trial => trial.time_in(:waited(:startup))) / trials.size
  (watched, millibits) = on_screen(trials)
  cells: List<Text> = [
    policy_name(trials[0]),
    "{if trials.any(trial => trial.wait == :startup) { ">" } else { "" }}{seconds(startup)}",
    "{trials.sum(trial => trial.stalls.size)}",
    seconds(trials.sum(trial => trial.time_in(:waited(:stall)))),
    seconds(trials.sum(trial => trial.time_in(:waited(:seek)))),
    "{trials.sum(trial => trial.switches())}",
    if watched == 0 { "-" } else { kbps(millibits / watched) },
    seconds(watched),
  ]
  cells.join("|")
}

fn ended_by(trial: Model) -> Text {
  if trial.position == trial.world.film.lengths.sum() { return "video" }
  if trial.has_quit { "viewer" } else { "trace" }
}

// Whether it was watched, or still might have been.
fn is_useful(trial: Model, fetch: Fetch) -> Bool {
  fetch.fate is :played or (fetch.fate is :buffered | :loading and ended_by(trial) == "trace")
}

fn wasted(trials: [Model]) -> Text {
  lost = trials.sum(trial => {
    trial.fetches.filter(fetch => not is_useful(trial, fetch)).sum(fetch => fetch.bytes())
  })

  total = trials.sum(trial => trial.fetches.sum(fetch => fetch.bytes()))
  if total == 0 { return "-" }
  tenths = (lost * 2000 + total) / (total * 2)
  "{tenths / 10}.{tenths % 10}%"
}

fn explain(trial: Model, number: Int, lead_up: Int) -> Text {
  stall = trial.stalls[number]
  var first_try = stall.fetches_before - 1
  while trial.fetches[first_try].basis is :slowed_to(_) { first_try -= 1 }
  shown =
    trial.fetches[..stall.fetches_before].last_items(max(lead_up, stall.fetches_before - first_try))

  // It's unfinished if the viewer saw nothing and waited for nothing else from then on.
  is_unfinished =
    trial.wait == :stall and trial.ticks[stall.at..].all(tick => tick is :paused | :waited(:stall))
  var text = "\nStall {number + 1} of {trial.stalls.size} with {policy_name(trial)}"
  text.add(": at {seconds(stall.at)} for {seconds(stall.length)}")
  text.add(if is_unfinished { ", until the trial ended\n" } else { "\n" })
  text + story(trial, stall, shown) + verdict(trial, stall, trial.fetches[first_try])
}

fn story(trial: Model, stall: Stop, shown: [Fetch]) -> Text {
  var lines = List<(Text, Text)>()
  for now in shown[0].at..=stall.at {
    for timed in trial.world.actions {
      if timed.at == now {
        lines.push((seconds(now), "the viewer {deed(timed.action)}"))
      }
    }

    fetch = shown.first_where(other => other.at == now) else continue
    needs = kbps((fetch.size * 8000).ceil_div(trial.world.film.lengths[fetch.segment]))
    what = "segment {fetch.segment + 1} in {trial.ladder[fetch.quality].name} ({needs})"
    lines.push((seconds(now), "asks for {what}, with {seconds(fetch.level)} buffered"))
    lines.push(("", "  why: {why(trial, fetch)}"))
    lines.push(("", "  result: {outcome(fetch)}"))
  }

  late = progress(stall.received, shown[shown.size - 1])
  lines.push((seconds(stall.at), "the buffer runs out, with {late}"))
  for timed in during(trial, stall) {
    lines.push((seconds(timed.at), "the viewer {deed(timed.action)}"))
  }

  width = lines[lines.size - 1].0.size
  lines.map(((time, line)) => "  {time.pad_start(width)}  {line}\n").join("")
}

fn during(trial: Model, stall: Stop) -> List<TimedAction> {
  trace_end = worlds.length_of(trial.world.stretches)
  var listed = List<TimedAction>()
  for timed in trial.world.actions {
    if timed.at <= stall.at or timed.at > (stall.refilled_at else trace_end) { continue }
    if timed.at == trace_end and timed.action is not :quit { continue }
    listed.push(timed)
    if timed.action is :seek(_) | :quit { break }
  }

  listed
}

fn deed(action: Action) -> Text {
  match action {
    :seek(position) => "seeks to {seconds(position)}"
    :pause => "pauses"
    :resume => "resumes"
    :quit => "quits"
  }
}

fn why(trial: Model, fetch: Fetch) -> Text {
  rule = trial.world.policy
  match fetch.basis {
    :nothing_measured => "no speed has been measured yet"
    :slowed_to(speed) => "the last try was on course to be late, at {kbps(speed)} just now"
    :level_alone if fetch.level <= rule.low => "the buffer is at most {seconds(rule.low)}"
    :level_alone if fetch.level >= rule.high => "the buffer is at least {seconds(rule.high)}"
    :level_alone => {
      share = 100 * (fetch.level - rule.low) / (rule.high - rule.low)
      "the buffer is {share}% of the way from {seconds(rule.low)} to {seconds(rule.high)}"
    }
    :measured(estimate, by_speed, by_buffer) => {
      speed = "{rule.safety}% of the estimated {kbps(estimate)}"
      if rule.kind is :speed {
        return "{if by_speed is none { "nothing" } else { "it's the best that" }} fits in {speed}"
      }

      var text = "{speed} suggests {trial.ladder[by_speed else 0].name}"
      text.add(", and the buffer {trial.ladder[by_buffer].name}")
      if fetch.quality < (by_speed else 0) or fetch.quality < by_buffer {
        text.add(", but a higher quality would take over half of the buffer")
      }

      text
    }
  }
}

fn outcome(fetch: Fetch) -> Text {
  after = "after {seconds(fetch.ticks)}"
  if fetch.bytes() == fetch.size {
    return "arrived {after}, at {kbps(fetch.millibits / fetch.ticks)}"
  }

  match fetch.fate {
    :abandoned => "abandoned {after}, with {progress(fetch.bytes(), fetch)}"
    :skipped => "cut off by a seek {after}"
    :loading => "still downloading when the trial ended"
    :buffered | :played => panic("only a whole segment is kept")
  }
}

fn progress(received: Int, fetch: Fetch) -> Text {
  "{received.with_commas()} of {fetch.size.with_commas()} bytes received"
}

// This adds up the trace, where the program adds up what its downloads received.
fn verdict(trial: Model, stall: Stop, first_try: Fetch) -> Text {
  speeds = copy trial.world.speeds()[first_try.at..stall.at]
  segment = "segment {first_try.segment + 1}"
  after_wait = speeds[min(trial.world.settings.latency, speeds.size)..].sum()
  best = trial.ladder.last_where(column => column.sizes[first_try.segment] * 8000 <= after_wait)
  advice = if best is some(column) {
    "Asking then for {segment} in {column.name}, and keeping to it, would have been in time."
  } else {
    "No quality of {segment} would have arrived in time."
  }

  average = kbps(speeds.sum() / speeds.size)
  "  From {seconds(first_try.at)} until the stall, the network averaged {average}.\n  {advice}\n"
}

fn average_bitrate(trial: Model, column: Column) -> Int {
  column.sizes.sum() * 8000 / trial.world.film.lengths.sum()
}

fn seconds(millis: Int) -> Text { "{thousandths(millis)} s" }

fn kbps(speed: Int) -> Text {
  "{(speed / 1000 + if speed % 1000 >= 500 { 1 } else { 0 }).with_commas()} kbps"
}

// A line's cells have | between them.
fn lay_out(header: Str, lines: [Text]) -> Text {
  rows = [header.split('|').list()] + lines.map(line => line.split('|').list())
  var text = ""
  for row in rows {
    for at, cell in row {
      width = rows.map(other => other[at].size).max() else 0
      text.add(if at == 0 { cell.pad_end(width) } else { cell.pad_start(width + 2) })
    }

    text.add("\n")
  }

  text
}

test "the random sessions reach every kind of line in a report" {
  reports = List.filled_by(300, seed => report(sessions.generate(u64(seed), :basics)))
  phrases: List<Str> = [
    "All 2 traces",
    "All 3 traces",
    "  >",
    "  -",
    "viewer\n",
    "video\n",
    "trace\n",
    "Stall 2 of",
    "until the trial ended",
    "viewer seeks",
    "viewer pauses",
    "viewer resumes",
    "no speed has",
    "the last try",
    "is at most",
    "is at least",
    "of the way from",
    "the best that fits",
    "nothing fits",
    "suggests",
    "over half of the buffer",
    "arrived after",
    "abandoned after",
    "cut off by a seek",
    "still downloading",
    "Asking then",
    "No quality",
  ]
  expect phrases.filter(phrase => reports.count(text => text.contains(phrase)) < 5) == []
}

test "the random starts and laps reach every kind of heading and worst start" {
  reports = List.filled_by(200, seed => report(sessions.generate(u64(seed), :starts)))
  phrases: List<Str> = [
    ", from ", " 1 start", " starts\n", " starts, ", " 1 lap\n", " laps\n", " traces, ",
    " in trace1",
  ]
  expect phrases.filter(phrase => reports.count(text => text.contains(phrase)) < 5) == []
}

test "the random viewers do everything in a stall, and at the moment that it ends" {
  var within = List<Text>(), at_the_end = List<Text>()
  for seed in 0..300 {
    session = sessions.generate(u64(seed), :actions_in_stall)
    trial = model.play(session.world(session.traces[0], session.policies[0]))
    for stall in trial.stalls {
      for timed in during(trial, stall) {
        edit found = if timed.at == stall.refilled_at { at_the_end } else { within }
        found.push(deed(timed.action))
      }
    }
  }

  for verb in ["seeks", "pauses", "resumes", "quits"] {
    expect within.count(text => text.starts_with(verb)) >= 5
  }

  expect at_the_end.size >= 5
}
