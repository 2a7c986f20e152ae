// Where in each trace the viewings start, and how far they may go.
import printf
import ./routes { Trace }
import ./units { seconds }

// An option that wasn't given is none, and is left out of the headings.
pub data Plan { start: Size? }

pub data BadPlan { message: Text }

pub fn Plan.first_start(self) -> Size { @start else 0 }

pub fn Plan.check(self, traces: [Trace]) {
  for recording in traces {
    length = seconds(recording.length())
    if @first_start() >= recording.length() {
      fail BadPlan { message: "{recording.name}: --start has to be before its end, {length}" }
    }
  }
}

pub fn Plan.heading(self, recording: Trace) -> Text {
  var text = "Trace: {printf.replace_control_chars(recording.name)}"
  if @start is some(start) { text.add(", from {seconds(start)}") }
  text
}
