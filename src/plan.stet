// Where in each trace the viewings start, and how far they may go.
import printf
import ./routes { Laps, Trace }
import ./units { seconds }

// An option that wasn't given is none, and is left out of the headings.
pub data Plan { start: Size?, laps: Laps? }

pub data BadPlan { message: Text }

pub fn Plan.first_start(self) -> Size { @start else 0 }

pub fn Plan.check(self, traces: [Trace]) {
  for recording in traces {
    length = seconds(recording.length())
    if @first_start() >= recording.length() {
      fail BadPlan { message: "{recording.name}: --start has to be before its end, {length}" }
    }

    if @laps is some(laps) and laps * recording.length() > units.max_millis {
      fail BadPlan { message: "{recording.name}: --laps makes it longer than 1,000,000 seconds" }
    }
  }
}

pub fn Plan.heading(self, recording: Trace) -> Text {
  var text = "Trace: {printf.replace_control_chars(recording.name)}"
  if @start is some(start) { text.add(", from {seconds(start)}") }
  if @laps is some(laps) { text.add(", {laps.with_noun("lap")}") }
  text
}
