// Tries every policy on every trace, and puts the report together.
import io
import printf
import ./explain
import ./plan { Plan }
import ./player { Player, Settings }
import ./policy { Policy }
import ./policy_text
import ./ranking { Origin }
import ./report { Totals }
import ./routes { Route, Trace }
import ./timeline { Timeline }
import ./units { Millis, seconds }
import ./video { Video }
import ./viewer { TimedAction }

pub data Study {
  video: Frozen<Video>,
  traces: List<Trace>,
  plan: Plan,
  actions: List<TimedAction>,
  policies: List<Policy>,
  settings: Settings,
  shows_latency: Bool,  // In each trace's heading.
  lead_up: Int?,        // How many choices to show before a stall, or none for no explanations.
}

pub spec fn Study.is_valid(self) -> Bool {
  @plan.suits(@traces)
    and viewer.is_in_order(@actions)
    and every rule in @policies { rule.fits_in(@settings.max_buffer) }
}

fn Study.trials_on(self, recording: Trace, start: Millis) -> List<Player> {
  proved require @is_valid() and start < recording.length()
  claim result.size == @policies.size
  claim every at, trial in result {
    trial.policy == @policies[at]
      and trial.settings == @settings
      and player.lived_through(trial, recording.cut(start, @plan.laps))
      and player.heeded_quits(trial, @actions, recording.cut(start, @plan.laps).size)
  }

  @policies.map(rule => {
    var events = Timeline(Route(recording, start, @plan.laps), @actions)
    player.run(@video, rule, @settings, edit events)
  })
}

// With many starts, totals and a ranking take the place of each viewing's tables and explanations.
fn Study.is_ranked(self) -> Bool { @plan.interval is not none }

// Passes the report to `add` a piece at a time, since the explanations can be very long.
pub fn Study.write_report(self, add: fn([u8]) fails io.Error) {
  proved require @is_valid()

  add(report.describe_video(@video.value))
  var overall = @new_totals()
  for number, recording in @traces {
    add("\n{@heading(recording)}\n")
    var on_trace = @new_totals()
    for start in @plan.starts(recording) {
      trials = @trials_on(recording, start)
      origin = Origin { trace: number, start }
      for at, trial in trials {
        on_trace[at].add(trial, origin)
        overall[at].add(trial, origin)
      }

      if not @is_ranked() { @write_viewing(trials, add) }
    }

    if @is_ranked() { @write_totals(on_trace, add, names_traces: false) }
  }

  if @traces.size > 1 {
    add("\n{@overall_heading()}\n")
    @write_totals(overall, add, names_traces: true)
  }
}

fn Study.heading(self, recording: Trace) -> Text {
  var text = "Trace: {printf.replace_control_chars(recording.name)}"
  if @plan.start is some(start) { text.add(", from {seconds(start)}") }
  if @is_ranked() {
    text.add(", {@plan.count_starts(recording).with_noun("start")}")
  }

  if @plan.laps is some(laps) { text.add(", {laps.with_noun("lap")}") }
  if @shows_latency { text.add(", {seconds(@settings.latency)} latency") }
  text
}

fn Study.overall_heading(self) -> Text {
  text = "All {@traces.size} traces"
  if not @is_ranked() { return text }
  "{text}, {@traces.sum(recording => @plan.count_starts(recording)).with_noun("start")}"
}

fn Study.new_totals(self) -> List<Totals> {
  @policies.map(rule => Totals(@video.value, policy_text.name(rule, @settings.max_buffer)))
}

fn Study.write_viewing(self, trials: [Player], add: fn([u8]) fails io.Error) {
  add("\n{report.viewing_table(@video.value, trials)}\n{report.bytes_table(trials)}")
  lead_up = @lead_up else return
  for trial in trials {
    for number in 0..trial.stalls.size { add(explain.one_stall(trial, number, lead_up)) }
  }
}

fn Study.write_totals(self, totals: [Totals], add: fn([u8]) fails io.Error, names_traces: Bool) {
  add("\n{report.totals_table(@video.value, totals)}")
  if not @is_ranked() { return }
  ranked = report.ranking_table(@video.value, totals, origin => {
    start = seconds(origin.start)
    if names_traces { "{start} in {@traces[origin.trace].name}" } else { start }
  })

  add("\n{ranked}")
}
