// The command line. This is the only module that reads files or prints.
import cli
import io
import system
import ./sheet
import ./units
import ./video

// Compares a video player's quality policies over recorded network speeds.
data Options {
  video: cli.File,  // CSV of segments: duration, and then the bytes at each quality
}

Options is cli.Cli { video as "VIDEO" }

type BadInput { message: Text }

fn load<T: Owned>(file: cli.File, parse: fn(Str) -> T fails sheet.Mistake) -> T {
  text = io.read_text(file.path()) catch e { fail BadInput { message: "{e.unquoted()}" } }
  parse(text) catch e {
    fail BadInput { message: "{file.text()}:{e.line}: {e.message}" }
  }
}

fn run(options: Options) -> Text {
  movie = load(options.video, video.parse)
  ladder = movie.qualities.map(quality => "{quality.name} ({units.kbps(quality.bitrate)})")
  "{units.seconds(movie.length())} at {ladder.join(", ")}\n"
}

fn main() -> u8 {
  options = cli.read<Options>("buffer-trials") catch e { return cli.report(e) }
  output = run(options) catch e {
    return io.report(2, "buffer-trials: {system.unquoted_line(e.message)}")
  }

  io.with_stdout(add => add(output)) catch e {
    return io.report(3, "buffer-trials: the output is incomplete: {e}")
  }

  0
}
