// Tells the story of each stall: the choices that led to it, and whether another would have helped.
import printf
import unicode
import ./download { Attempt, Download, millibits_per_byte }
import ./player { Choice, Player, Stall }
import ./policy { Policy }
import ./policy_text
import ./units { SegmentBytes, kbps, seconds }
import ./video { Video }
import ./viewer { Action, TimedAction }

// With hindsight, the time from the first request for the late segment until the stall.
pub data Hindsight {
  first_request: Size,  // Its position among the choices.
  millibits: i128,      // What the network could carry in that time, waits included.
  in_time: Size?,       // The highest quality that would have arrived in it, after one wait.
}

// There was always a download in that time, since one that's abandoned is replaced at once. So what
// those downloads received, and missed while they waited, is all that the network could carry.
pub fn hindsight(trial: Player, stall: Stall) -> Hindsight {
  proved require trial.stalls.has(stall)

  // It starts from the first try at the late segment, and adds up the network until the stall.
  // Only abandoned tries lead from there to the late one, so it isn't one from before a seek.
  claim trial.choices[result.first_request].segment == stall.late.segment
  claim trial.history.get(result.first_request - 1)?.outcome != :abandoned
  claim result.first_request < stall.choices_before
  claim every at in result.first_request..stall.choices_before - 1 {
    trial.history[at].outcome is :abandoned
  }

  claim result.millibits == trial.speeds[trial.choices[result.first_request].at..stall.at].sum()

  // A quality that it names would have arrived between the end of the first try's wait and the
  // stall, and no higher one would.
  spec first_byte = min(trial.choices[result.first_request].at + trial.settings.latency, stall.at)
  spec usable = trial.speeds[first_byte..stall.at].sum()
  spec ladder = trial.buffer.video.segments[stall.late.segment].sizes
  claim if result.in_time is some(best) { ladder[best] * 8000 <= usable }
  claim every quality, size in ladder {
    if size * 8000 <= usable { result.in_time is some(best) and best >= quality }
  }

  var first = stall.choices_before - 1, first_try = stall.late
  var millibits = i128(first_try.missed) + first_try.millibits
  while first > 0 and trial.history[first - 1].outcome is :abandoned {
    invariant millibits == trial.speeds[trial.choices[first].at..stall.at].sum()

    first -= 1
    first_try = trial.history[first].download
    millibits += i128(first_try.missed) + first_try.millibits
  }

  // A request that was kept to would have had the first try's wait, but none of the later ones.
  sizes = trial.buffer.video.segments[stall.late.segment].sizes
  in_time = best_within(sizes, millibits - first_try.missed)
  Hindsight { first_request: first, millibits, in_time }
}

fn best_within(sizes: [SegmentBytes], millibits: i128) -> Size? {
  claim if result is some(best) { best < sizes.size and sizes[best] * 8000 <= millibits }
  claim every quality, size in sizes {
    if size * 8000 <= millibits { result is some(best) and best >= quality }
  }

  sizes.find_last_where(size => size * millibits_per_byte <= millibits)
}

// Shows the last `lead_up` choices before the stall, or more if they were all for the late segment.
pub fn one_stall(trial: Player, number: Size, lead_up: Int) -> Text {
  stall = trial.stalls[number]
  view = hindsight(trial, stall)
  first = min(max(stall.choices_before - lead_up, 0), view.first_request)
  "\n{heading(trial, number)}\n{story(trial, stall, first)}{verdict(trial, stall, view)}"
}

fn heading(trial: Player, number: Size) -> Text {
  stall = trial.stalls[number]
  is_unfinished = number == trial.stalls.size - 1 and trial.phase is :stalled
  length = "{seconds(stall.length)}{if is_unfinished { ", until the trial ended" } else { "" }}"
  name = policy_text.name(trial.policy, trial.settings.max_buffer)
  "Stall {number + 1} of {trial.stalls.size} with {name}: at {seconds(stall.at)} for {length}"
}

type Entry { at: Int, lines: List<Text> }

// The choices from `first` on, and what the viewer did among them and then during the stall.
fn story(trial: Player, stall: Stall, first: Size) -> Text {
  movie = trial.buffer.video.value
  before = trial.actions[..stall.actions_before]
  during = trial.actions[stall.actions_before..][..stall.actions_during]
  from = before.partition_point(timed => timed.at < trial.choices[first].at)
  var entries = before[from..].map(action_entry)
  for index in first..stall.choices_before {
    choice = trial.choices[index]
    lines: List<Text> = [
      request(movie, choice),
      "  why: {reason(movie, trial.policy, choice)}",
      "  result: {result_of(trial.history.get(index))}",
    ]
    entries.push(Entry { at: choice.at, lines })
  }

  // The sort is stable, so an action stays ahead of the choice that it caused.
  entries.sort_by(entry => entry.at)
  entries.push(Entry { at: stall.at, lines: ["the buffer runs out, with {progress(stall.late)}"] })
  entries.append(during.map(action_entry))

  var rows = List<List<Text>>()
  for entry in entries {
    for at, line in entry.lines {
      rows.push(["", if at == 0 { seconds(entry.at) } else { "" }, line])
    }
  }

  unicode.format_table(rows, [:left, :right])
}

fn action_entry(timed: TimedAction) -> Entry { Entry { at: timed.at, lines: [deed(timed.action)] } }

fn deed(action: Action) -> Text {
  match action {
    :seek(position) => "the viewer seeks to {seconds(position)}"
    :pause => "the viewer pauses"
    :resume => "the viewer resumes"
    :quit => "the viewer quits"
  }
}

fn request(movie: Video, choice: Choice) -> Text {
  quality = choice.decision.quality
  needs = kbps(movie.segments[choice.segment].bitrate(quality))
  what = "segment {choice.segment + 1} in {movie.qualities[quality].name} ({needs})"
  "asks for {what}, with {seconds(choice.level)} buffered"
}

fn reason(movie: Video, rule: Policy, choice: Choice) -> Text {
  match choice.decision.reason {
    :no_estimate => "no speed has been measured yet"
    :fits_speed => "it's the best that fits in {allowance(rule, choice)}"
    :nothing_fits => "nothing fits in {allowance(rule, choice)}"
    :buffer_level => {
      if choice.level <= rule.low { return "the buffer is at most {seconds(rule.low)}" }
      if choice.level >= rule.high { return "the buffer is at least {seconds(rule.high)}" }
      share = (choice.level - rule.low) * 100 / (rule.high - rule.low)
      "the buffer is {share}% of the way from {seconds(rule.low)} to {seconds(rule.high)}"
    }
    :higher_suggestion(by_speed, by_buffer) => {
      speed = "{allowance(rule, choice)} suggests {movie.qualities[by_speed].name}"
      both = "{speed}, and the buffer {movie.qualities[by_buffer].name}"
      if choice.decision.quality == max(by_speed, by_buffer) { return both }
      "{both}, but a higher quality would take over half of the buffer"
    }
    :replacement(speed) => "the last try was on course to be late, at {kbps(speed)} just now"
  }
}

fn allowance(rule: Policy, choice: Choice) -> Text {
  estimate = choice.estimate else panic("this reason is only given with an estimate")
  "{rule.safety}% of the estimated {kbps(estimate)}"
}

fn result_of(ended: read Attempt?) -> Text {
  attempt = ended else return "still downloading when the trial ended"
  elapsed = attempt.download.elapsed
  match attempt.outcome {
    :arrived => {
      speed = attempt.download.size * millibits_per_byte / elapsed
      "arrived after {seconds(elapsed)}, at {kbps(speed)}"
    }
    :abandoned => "abandoned after {seconds(elapsed)}, with {progress(attempt.download)}"
    :cut_off_by_seek => "cut off by a seek after {seconds(elapsed)}"
  }
}

fn progress(partial: Download) -> Text {
  "{partial.received().with_commas()} of {partial.size.with_commas()} bytes received"
}

fn verdict(trial: Player, stall: Stall, view: Hindsight) -> Text {
  asked_at = trial.choices[view.first_request].at
  speed = kbps(Int(view.millibits / (stall.at - asked_at)))
  cause = "  From {seconds(asked_at)} until the stall, the network averaged {speed}.\n"
  segment = "segment {stall.late.segment + 1}"
  quality =
    view.in_time else return "{cause}  No quality of {segment} would have arrived in time.\n"
  name = printf.replace_control_chars(trial.buffer.video.qualities[quality].name)
  "{cause}  Asking then for {segment} in {name}, and keeping to it, would have been in time.\n"
}
