// On random files and options, the whole output has to match what model_report.tests works out.
import server/scenarios { CommandResult, run_command }
import ../model_report
import ../sessions
import ./helpers { set_up, with_tool }

test "the report is just what the slow player would print" (seed: u64) with scenarios {
  session = sessions.generate(seed, :basics)
  with_tool(() => {
    expect run_command(set_up(session))
      == CommandResult { exit_code: 0, stdout: model_report.report(session) }
  })
}

test "each viewing is the slow player's, on a trace that's cut by hand" (seed: u64) with scenarios {
  session = sessions.generate(seed, :starts)
  with_tool(() => {
    expect run_command(set_up(session))
      == CommandResult { exit_code: 0, stdout: model_report.report(session) }
  })
}

test "with a latency, the report is still just the slow player's" (seed: u64) with scenarios {
  session = sessions.generate(seed, :latency)
  with_tool(() => {
    expect run_command(set_up(session))
      == CommandResult { exit_code: 0, stdout: model_report.report(session) }
  })
}

test "whatever the viewer does in a stall, the report is the slow player's" (seed: u64)
    with scenarios {
  session = sessions.generate(seed, :actions_in_stall)
  with_tool(() => {
    expect run_command(set_up(session))
      == CommandResult { exit_code: 0, stdout: model_report.report(session) }
  })
}
