// The tables that compare policies.
import unicode
import ./player { Player }
import ./policy_text
import ./ranking { Origin, Score, Viewing }
import ./units { kbps, seconds }
import ./video { Video }

pub fn describe_video(movie: Video) -> Text {
  var rows: List<List<Text>> = [["quality", "average"]]
  for quality in movie.qualities { rows.push([quality.name, kbps(quality.bitrate)]) }
  segments = movie.segments.size.with_noun("segment", "segments")
  "Video: {seconds(movie.length())} in {segments}\n\n{lay_out(rows)}"
}

// What the viewer saw in one trial, or in several that are added up.
type Playback {
  trials: Int = 0,
  startup: Int = 0,
  has_unfinished_startup: Bool = false,
  stalls: Int = 0,
  stalled: Int = 0,
  seek_wait: Int = 0,
  switches: Int = 0,
  time_at_quality: List<Int>,
}

fn Playback.new(movie: Video) -> Playback {
  Playback { time_at_quality: List.filled(movie.qualities.size, 0) }
}

fn Playback.add(edit self, trial: Player) {
  @trials += 1
  @startup += trial.startup
  if trial.phase is :starting { @has_unfinished_startup = true }
  @stalls += trial.stalls.size
  @stalled += trial.stalled()
  @seek_wait += trial.seek_wait
  @switches += trial.switches
  for quality, time in trial.time_at_quality { @time_at_quality[quality] += time }
}

// These head the columns that `Playback.cells` fills.
fn playback_header(startup_title: Str) -> List<Text> {
  [startup_title, "stalls", "stalled", "seek wait", "switches", "bitrate", "watched"]
}

fn Playback.cells(self, movie: Video) -> List<Text> {
  [
    startup(@startup / @trials, @has_unfinished_startup),
    "{@stalls}",
    seconds(@stalled),
    seconds(@seek_wait),
    "{@switches}",
    bitrate(movie, @time_at_quality),
    seconds(@time_at_quality.sum()),
  ]
}

fn Playback.score(self, movie: Video) -> Score {
  waited = @startup + @stalled + @seek_wait
  Score {
    waiting: waited.mul_div(10_000, waited + @time_at_quality.sum(), :half_up),
    kbps: mean_bitrate(movie, @time_at_quality).map(mean => units.nearest_kbps(mean)),
  }
}

// What the viewer saw in each trial.
pub fn viewing_table(movie: Video, trials: [Player]) -> Text {
  var rows: List<List<Text>> = [["policy"] + playback_header("startup") + ["ended by"]]
  for trial in trials {
    var playback = Playback(movie)
    playback.add(trial)
    name = policy_text.name(trial.policy, trial.settings.max_buffer)
    rows.push([name] + playback.cells(movie) + [trial.ending().name])
  }

  lay_out(rows)
}

// Where each trial's bytes went.
pub fn bytes_table(trials: [Player]) -> Text {
  var rows: List<List<Text>> = [
    ["policy", "downloaded", "= played", "+ abandoned", "+ skipped", "+ buffered", "wasted"],
  ]
  for trial in trials {
    ledger = trial.buffer.ledger()
    rows.push([
      policy_text.name(trial.policy, trial.settings.max_buffer),
      ledger.downloaded.with_commas(),
      ledger.played.with_commas(),
      ledger.abandoned.with_commas(),
      ledger.skipped.with_commas(),
      ledger.buffered.with_commas(),
      percent(trial.wasted(), ledger.downloaded),
    ])
  }

  lay_out(rows)
}

// One policy's trials on several traces or from several starts, added up.
pub type Totals {
  policy_name: Text,
  playback: Playback,
  downloaded: i128 = 0,
  wasted: i128 = 0,
  cut_short: Int = 0,  // The trials that ran out of trace.
  viewings: List<Viewing> = [],
}

pub fn Totals.new(movie: Video, take policy_name: Text) -> Totals {
  Totals { policy_name, playback: Playback(movie) }
}

pub fn Totals.add(edit self, trial: Player, origin: Origin) {
  // A trial is cut short just if the viewer was still there, with some of the video left.
  spec was_watching =
    not trial.has_quit and trial.buffer.position < trial.buffer.video.value.length()
  claim @cut_short == old @cut_short + if was_watching { 1 } else { 0 }

  // After a quit, every downloaded byte is either played or wasted.
  claim if trial.has_quit {
    @wasted == old @wasted + trial.buffer.downloaded - trial.buffer.played
  }

  @viewings.push(Viewing { origin, stalled: trial.stalled() })
  @playback.add(trial)
  @downloaded += trial.buffer.downloaded
  @wasted += trial.wasted()
  if trial.ending() is :trace { @cut_short += 1 }
}

pub fn totals_table(movie: Video, all_totals: [Totals]) -> Text {
  var rows: List<List<Text>> = [
    ["policy"] + playback_header("mean startup") + ["wasted", "cut short"],
  ]
  for totals in all_totals {
    wasted = percent(totals.wasted, totals.downloaded)
    rows.push([totals.policy_name] + totals.playback.cells(movie) + [wasted, "{totals.cut_short}"])
  }

  lay_out(rows)
}

// `describe` writes a worst start.
pub fn ranking_table(movie: Video, all_totals: [Totals], describe: fn(Origin) -> Text) -> Text {
  var rows: List<List<Text>> = [
    [
      "policy", "waiting", "bitrate", "with a stall", "median stalled", "90th", "worst",
      "worst start",
    ],
  ]
  scores = all_totals.map(totals => totals.playback.score(movie))
  for at in ranking.best_first(scores) {
    totals = all_totals[at]
    rows.push([
      totals.policy_name,
      if scores[at].waiting is some(share) {
        "{share / 100}.{(share % 100).zero_pad(2)}%"
      } else {
        "-"
      },
      bitrate(movie, totals.playback.time_at_quality),
      "{totals.viewings.count(viewing => viewing.stalled > 0)}",
      seconds(ranking.stalled_percentile(totals.viewings, 50)),
      seconds(ranking.stalled_percentile(totals.viewings, 90)),
      seconds(ranking.stalled_percentile(totals.viewings, 100)),
      if ranking.worst(totals.viewings) is some(worst) { describe(worst.origin) } else { "-" },
    ])
  }

  lay_out(rows)
}

// If a trial ended while it was still starting, the delay is only known to be longer than that.
fn startup(millis: Int, is_unfinished: Bool) -> Text {
  if is_unfinished { ">{seconds(millis)}" } else { seconds(millis) }
}

fn bitrate(movie: Video, time_at_quality: [Int]) -> Text {
  if mean_bitrate(movie, time_at_quality) is some(mean) { kbps(mean) } else { "-" }
}

// The qualities' average bitrates, weighted by their time on screen.
fn mean_bitrate(movie: Video, time_at_quality: [Int]) -> Int? {
  watched = time_at_quality.sum()
  if watched == 0 { return none }
  var total: i128 = 0
  for at, quality in movie.qualities { total += i128(quality.bitrate) * time_at_quality[at] }
  Int(total / watched)
}

fn percent(part: i128, whole: i128) -> Text {
  tenths = part.mul_div(1000, whole, :half_up) else return "-"
  "{tenths / 10}.{tenths % 10}%"
}

// The first column names the row, and the rest are figures.
fn lay_out(rows: [List<Text>]) -> Text {
  unicode.format_table(rows, List.filled_by(rows[0].size, at => if at == 0 {
    :left
  } else {
    :right
  }))
}

test "the bitrate is weighted by time on screen" {
  movie = video.parse("duration,low,high\n2,25000,100000")
  expect bitrate(movie, [3000, 1000]) == "175 kbps"
  expect bitrate(movie, [0, 0]) == "-"
}

expect percent(2, 3) == "66.7%" and percent(0, 0) == "-"
expect percent(1, 2000) == "0.1%" and percent(1, 2001) == "0.0%"
