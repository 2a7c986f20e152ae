// Tries every policy on every trace, and puts the report together.
import io
import ./explain
import ./plan { Plan }
import ./player { Player, Settings }
import ./policy { Policy }
import ./policy_text
import ./report
import ./routes { Route, Trace }
import ./timeline { Timeline }
import ./units { Millis }
import ./video { Video }
import ./viewer { TimedAction }

pub data Study {
  video: Frozen<Video>,
  traces: List<Trace>,
  plan: Plan,
  actions: List<TimedAction>,
  policies: List<Policy>,
  settings: Settings,
  lead_up: Int?,  // How many choices to show before a stall, or none for no explanations.
}

spec fn Study.is_valid(self) -> Bool {
  viewer.is_in_order(@actions) and every rule in @policies { rule.fits_in(@settings.max_buffer) }
}

fn Study.trials_on(self, recording: Trace, start: Millis) -> List<Player> {
  proved require @is_valid()
  claim result.size == @policies.size
  claim every at, trial in result {
    trial.policy == @policies[at]
      and player.lived_through(trial, Route(recording, start, @plan.laps).speeds())
  }

  @policies.map(rule => {
    var events = Timeline(Route(recording, start, @plan.laps), @actions)
    player.run(@video, rule, @settings, edit events)
  })
}

// Passes the report to `add` a piece at a time, since the explanations can be very long.
pub fn Study.write_report(self, add: fn([u8]) fails io.Error) {
  proved require @is_valid()

  add(report.describe_video(@video.value))
  names = @policies.map(rule => policy_text.name(rule, @settings.max_buffer))
  var totals = names.map(name => report.Totals(@video.value, name))
  for recording in @traces {
    trials = @trials_on(recording, @plan.first_start())
    for at, trial in trials { totals[at].add(trial) }

    add("\n{@plan.heading(recording)}\n")
    add("\n{report.viewing_table(trials)}\n{report.bytes_table(trials)}")
    lead_up = @lead_up else continue
    for trial in trials {
      for number in 0..trial.stalls.size {
        add(explain.one_stall(trial, number, @actions, lead_up))
      }
    }
  }

  if @traces.size > 1 {
    add("\nAll {@traces.size} traces\n\n{report.totals_table(@video.value, totals)}")
  }
}
