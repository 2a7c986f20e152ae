// Where in each trace the viewings start, and how far they may go.
import ./routes { Laps, Trace }
import ./units { Millis, seconds }

const max_starts = 100_000  // Over all of the traces.

pub type Interval = Int where it >= 1

// An option that wasn't given is none, and is left out of the headings.
pub data Plan { start: Size?, interval: Interval?, laps: Laps? }

pub data BadPlan { message: Text }

fn Plan.first_start(self) -> Size { @start else 0 }

spec fn Plan.steps_within(self, length: Int) -> Int {
  if @interval is some(interval) {
    (length - 1 - (@start else 0)).floor_div(interval) + 1
  } else {
    1
  }
}

pub fn Plan.count_starts(self, recording: Trace) -> Int {
  claim result == @steps_within(recording.length())

  interval = @interval else return 1
  (recording.length() - @first_start()).ceil_div(interval)
}

pub fn Plan.starts(self, recording: Trace) -> List<Millis> {
  proved require @first_start() < recording.length()

  // They're evenly spaced from the first, and go on for just as long as the trace does.
  claim result.first() == (@start else 0) and every start in result { start < recording.length() }
  claim if @interval is some(interval) {
    result[result.size - 1] + interval >= recording.length()
      and every at in 1..result.size { result[at] == result[at - 1] + interval }
  } else {
    result.size == 1
  }

  List.filled_by(@count_starts(recording), number => @first_start() + number * (@interval else 0))
}

pub spec fn Plan.suits(self, traces: [Trace]) -> Bool {
  every recording in traces {
    (@start else 0) < recording.length() and (@laps else 1) * recording.length() <= 1_000_000_000
  }
}

pub fn Plan.check(self, traces: [Trace]) {
  spec starts = traces.sum(recording => @steps_within(recording.length()))
  claim succeeds == (@suits(traces) and (@interval is none or starts <= 100_000))

  for recording in traces {
    length = seconds(recording.length())
    if @first_start() >= recording.length() {
      fail BadPlan { message: "{recording.name}: --start has to be before its end, {length}" }
    }

    if @laps is some(laps) and laps * recording.length() > units.max_millis {
      fail BadPlan { message: "{recording.name}: --laps makes it longer than 1,000,000 seconds" }
    }
  }

  total = traces.sum(recording => @count_starts(recording))
  if @interval is not none and total > max_starts {
    fail BadPlan {
      message: "--every gives {total.with_commas()} starts, and the most is {max_starts.with_commas()}",
    }
  }
}
