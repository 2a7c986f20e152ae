// The command line. This is the only module that reads files or prints.
import cli
import io
import system
import ./network
import ./plan { Plan }
import ./player { Settings }
import ./policy { Policy }
import ./policy_text
import ./routes { Laps, Trace }
import ./sheet
import ./study { Study }
import ./units { Span }
import ./video
import ./viewer

// Compares a video player's quality policies over recorded network speeds.
data Options {
  video: cli.File,  // CSV of segments: duration, and then the bytes at each quality
  traces: Traces,  // CSV of speeds: duration,kbps
  viewer: cli.File?,  // CSV of actions: time,action,position
  policies: List<Text>,  // speed, buffer or hybrid, and settings, as in hybrid,abandon,safety=70
  min_buffer: BufferTime = 4s,  // playback starts or resumes when this much is buffered
  max_buffer: BufferTime = 30s,  // nothing is requested while more than this is buffered
  latency: WaitTime?,  // each request waits this long for its first byte (0 by default)
  start: Duration?,  // begin the viewing this far into each trace
  interval: Interval?,  // start again this often along each trace, and rank the policies
  laps: Laps?,  // wrap around at the trace's end, for N times its length in all
  lead_up: LeadUp = 4,  // how many choices to show before each stall
  summary: Bool,  // leave out the explanations of stalls
} where min_buffer <= max_buffer, "--min-buffer is above --max-buffer"

type Traces = List<cli.File> where it.size > 0
type LeadUp = Int where it >= 1
type BufferTime = Duration where 1ms <= it <= 1_000_000s, "has to be from 1ms to 1000000s"
type WaitTime = Duration where 0s <= it <= 10s, "has to be from 0 to 10s"
type Interval = Duration where it >= 1ms, "has to be 1ms or more"

Options is cli.Cli {
  video as "VIDEO", traces as "TRACE", policies as "-p --policy POLICY", interval as "--every TIME"
}

type BadInput { message: Text }

// It's inline so that a proof can use what `parse` claims.
inline fn load<T: Owned>(file: cli.File, parse: fn(Str) -> T fails sheet.Mistake) -> T {
  text = io.read_text(file.path()) catch e { fail BadInput { message: "{e.unquoted()}" } }
  parse(text) catch e {
    fail BadInput { message: "{file.text()}:{e.line}: {e.message}" }
  }
}

// If none are named, each kind is tried with and without abandoning.
fn read_policies(names: [Text], max_buffer: Span) -> List<Policy> {
  if names.is_empty() {
    return policy.Kind.all.flat_map(kind => {
      rule = policy.with_defaults(kind, max_buffer)
      [rule, Policy { ..rule, abandons: true }]
    })
  }

  names.map(name => {
    policy_text.parse(name, max_buffer) catch e {
      fail BadInput { message: "--policy {name}: {e.message}" }
    }
  })
}

fn nearest_millis(time: Duration) -> Int { (time + 500us).ms() }

// Every file is read before anything is printed, so a mistake can't leave half a report.
fn read_study(options: Options) -> Study {
  claim if succeeds { result.is_valid() }

  movie = load(options.video, video.parse)
  actions = if options.viewer is some(file) {
    load(file, text => viewer.parse(text, movie.length()))
  } else {
    []
  }

  settings = Settings {
    min_buffer: nearest_millis(options.min_buffer),
    max_buffer: nearest_millis(options.max_buffer),
    latency: nearest_millis(options.latency else 0s),
  }

  traces = options.traces.map(file => Trace(file.text(), load(file, network.parse)))
  viewings = Plan {
    start: options.start.map(time => nearest_millis(time)),
    interval: options.interval.map(time => nearest_millis(time)),
    laps: options.laps,
  }

  viewings.check(traces) catch e { fail BadInput { message: e.message } }

  Study {
    video: Frozen.of(movie),
    traces,
    plan: viewings,
    actions,
    policies: read_policies(options.policies, settings.max_buffer),
    settings,
    shows_latency: options.latency is not none,
    lead_up: if options.summary { none } else { options.lead_up },
  }
}

fn read_options() -> Options {
  options = cli.read<Options>("buffer-trials", reject_repeats: true)

  // `reject_repeats` doesn't cover a flag. After "--", this word would be a file's name.
  words = Env.args().map(arg => "{arg}")
  before_files = words[..words.find("--") else words.size]
  if before_files.count(word => word == "--summary") > 1 {
    fail cli.invalid("buffer-trials", "--summary was given twice")
  }

  options
}

fn main() -> u8 {
  options = read_options() catch e { return cli.report(e) }
  inputs = read_study(options) catch e {
    return io.report(2, "buffer-trials: {system.unquoted_line(e.message)}")
  }

  io.with_stdout(add => inputs.write_report(add)) catch e {
    return io.report(3, "buffer-trials: the output is incomplete: {e}")
  }

  0
}
