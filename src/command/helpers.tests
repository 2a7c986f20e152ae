// The tests in this folder run the real main on a simulated machine, with a file for each subject.
// These are the helpers and sample files that they share.
import server/scenarios { CommandResult, run_command, write_file }
import ../main
import ../model_policy
import ../model_report
import ../sessions { Focus, Session }

// The machine starts with no files.
pub fn with_tool(scene: fn()) { scenarios.run(main.main, autostart: false, files: [], scene) }

pub fn refusal(message: Str) -> CommandResult {
  CommandResult { exit_code: 2, stderr: "buffer-trials: {message}\n" }
}

pub data Report { text: Text }

// Runs a command that has to succeed.
pub fn report_of(command: Str) -> Report {
  result = run_command(command)
  expect result.exit_code == 0 and result.stderr == ""
  Report { text: result.stdout }
}

// The lines that begin with `start`, without their padding.
pub fn Report.rows(self, start: Str = "") -> List<Text> {
  @text.lines().map(line => line.words().list().join(" ")).filter(line => line.starts_with(start))
}

// All but the description of the video.
pub fn Report.from_first_trace(self) -> Text { @text[@text.find_bytes("Trace: ") else 0..] }

// The cells of a row of a table.
pub fn cells(line: Str) -> List<Text> {
  line.split_text("  ").map(cell => copy cell.trim()).filter(cell => cell != "")
}

// Five segments of two seconds at 100 and 400 kbps, a trace with a tunnel of ten seconds, and one
// that ends before a segment can arrive.
pub fn write_tunnel_samples() {
  write_file("video.csv", "duration,low,high\n{"2,25000,100000\n".repeat(5)}")
  write_file("tunnel.csv", "duration,kbps\n1.25,800\n10,0\n60,800\n")
  write_file("short.csv", "duration,kbps\n0.1,800\n")
}

// A video whose segments last two seconds, at 100, 400 and 1,000 kbps.
pub fn three_qualities(segments: Int) -> Text {
  "duration,lo,mid,hi\n{"2,25000,100000,250000\n".repeat(segments)}"
}

// It's fast enough for any of those qualities.
pub const fast_network = "duration,kbps\n60,8000\n"

// It slows down at 14 s, and is dead from 24 s to 30 s.
pub const journey = "duration,kbps\n14,2000\n10,100\n6,0\n10,1000\n"

// A thousand rows of 10 ms, which begin with an outage.
pub fn fine_trace() -> Text {
  rows = List.filled_by(1000, row => "0.01,{if row < 450 { 0 } else { 300 + row * 7919 % 2999 }}\n")
  "duration,kbps\n{rows.join("")}"
}

// Writes the session's files, and returns its command line.
pub fn set_up(session: Session) -> Text {
  write_file("video.csv", session.film.file())
  write_file("viewer.csv", session.viewer_file())
  var command = "video.csv --viewer viewer.csv"
  for number, stretches in session.traces {
    write_file("trace{number}.csv", sessions.trace_file(stretches))
    command.add(" trace{number}.csv")
  }

  settings = session.settings
  for rule in session.policies {
    command.add(" -p {model_policy.option(rule, settings.max_buffer)}")
  }

  if session.lead_up is some(count) { command.add(" --lead-up {count}") }
  if session.start is some(start) { command.add(" --start {start}ms") }
  if session.interval is some(interval) { command.add(" --every {interval}ms") }
  if session.laps is some(laps) { command.add(" --laps {laps}") }
  if session.gives_latency { command.add(" --latency {settings.latency}ms") }
  if session.is_summary { command.add(" --summary") }
  "{command} --min-buffer {settings.min_buffer}ms --max-buffer {settings.max_buffer}ms"
}

pub fn expect_slow_players_report(seed: u64, focus: Focus) {
  session = sessions.generate(seed, focus)
  with_tool(() => {
    expect run_command(set_up(session))
      == CommandResult { exit_code: 0, stdout: model_report.report(session) }
  })
}
