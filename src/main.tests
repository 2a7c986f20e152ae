// These tests run the real main on a simulated machine.
import server/scenarios { CommandResult, run_command, write_file }

const video_file = "duration,low,high\n2,25000,100000\n2,25000,100000\n2,25000,100000\n"

fn with_tool(scene: fn()) {
  scenarios.run(main, autostart: false, files: [("video.csv", video_file)], scene)
}

fn refusal(message: Str) -> CommandResult {
  CommandResult { exit_code: 2, stderr: "buffer-trials: {message}\n" }
}

test "the video is described" with scenarios {
  with_tool(() => {
    expect run_command("video.csv").stdout == "6.000 s at low (100 kbps), high (400 kbps)\n"
  })
}

test "a file that can't be used is named" with scenarios {
  with_tool(() => {
    write_file("bad.csv", "duration,low\n0,5\n")
    expect run_command("bad.csv")
      == refusal("bad.csv:2: the duration has to be at least 0.001 seconds")
    expect run_command("gone.csv") == refusal("gone.csv: no such file or folder")
  })
}
