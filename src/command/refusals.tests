// What the command refuses, and the nearest things that it accepts.
import server/scenarios { run_command, write_file }
import ./helpers { refusal, report_of, three_qualities, with_tool, write_tunnel_samples }

test "a file that can't be used is named, and nothing else is printed" with scenarios {
  with_tool(() => {
    write_tunnel_samples()
    write_file("bad.csv", "duration,kbps\n0,5\n")
    expect run_command("video.csv tunnel.csv bad.csv")
      == refusal("bad.csv:2: the duration has to be at least 0.001 seconds")
    expect run_command("gone.csv tunnel.csv") == refusal("gone.csv: no such file or folder")
  })
}

test "a seek is checked against the video that was given" with scenarios {
  with_tool(() => {
    write_tunnel_samples()
    write_file("viewer.csv", "time,action,position\n1,seek,9.999\n2,seek,10\n")
    expect run_command("video.csv tunnel.csv --viewer viewer.csv")
      == refusal("viewer.csv:3: a seek needs a position before the video's end, 10.000 s")
  })
}

test "each limit is accepted, and anything more is refused" with scenarios {
  with_tool(() => {
    write_file("most.csv", "duration,only\n999999,1000000000000\n1,1\n")
    write_file("fastest.csv", "duration,kbps\n999999,100000000\n1,0\n")
    write_file("latest.csv", "time,action,position\n1000000,seek,999999.999\n")
    command = "most.csv fastest.csv --viewer latest.csv --max-buffer 1000000s --min-buffer 1ms"
    expect report_of("{command} -p hybrid,safety=1000,window=1000,high=1000000").rows("hybrid")[1]
      == "hybrid,safety=1000,window=1000,high=1000000 1,000,000,000,001 1,000,000,000,000 0 0 1 0.0%"

    too_long = "3: the durations add up to more than 1,000,000 seconds"
    cases: List<(Str, Str, Str)> = [
      ("most.csv", "duration,only\n999999,1\n1.001,1", too_long),
      ("fastest.csv", "duration,kbps\n999999,1\n1.001,1", too_long),
      ("fastest.csv", "duration,kbps\n1,100000000.001", "2: the speed has to be 0 to 10^8 kbps"),
      (
        "most.csv",
        "duration,only\n1,1000000000001",
        "2: a size has to be a whole number of bytes, 1 to 10^12",
      ),
      (
        "latest.csv",
        "time,action,position\n1000000.001,quit,",
        "2: the time has to be 0 to 1,000,000 seconds",
      ),
      (
        "latest.csv",
        "time,action,position\n1,seek,1000000",
        "2: a seek needs a position before the video's end, 1000000.000 s",
      ),
    ]
    (file, text, message) = cases[each(0..cases.size)]
    write_file(file, text)
    expect run_command(command) == refusal("{file}:{message}")
  })
}

test "a command with no trace, or with no lead-up, is refused" with scenarios {
  with_tool(() => {
    write_tunnel_samples()
    (command, named) =
      each(("video.csv", "TRACE"), ("video.csv tunnel.csv --lead-up 0", "--lead-up"))
    result = run_command(command)
    expect result.exit_code == 2 and result.stdout == "" and result.stderr.contains(named)
  })
}

test "buffer sizes that can't work are refused" with scenarios {
  with_tool(() => {
    write_tunnel_samples()
    option = each("--min-buffer 31s", "--min-buffer 0s", "--max-buffer 1000001s")
    result = run_command("video.csv tunnel.csv {option}")
    expect result.exit_code == 2 and result.stderr.contains(option.cut(' ').0)
  })
}

test "a high that the buffer can't reach is refused" with scenarios {
  with_tool(() => {
    write_tunnel_samples()
    command = "video.csv tunnel.csv -p speed -p"
    expect run_command("{command} hybrid,high=20 --max-buffer 8s")
      == refusal("--policy hybrid,high=20: high, 20.000 s, is above --max-buffer, 8.000 s")
    expect run_command("{command} buffer,high=30.001")
      == refusal("--policy buffer,high=30.001: high, 30.001 s, is above --max-buffer, 30.000 s")
    expect run_command("{command} buffer,high=30").exit_code == 0
  })
}

test "a level that's given doesn't move the other out of its way" with scenarios {
  with_tool(() => {
    write_tunnel_samples()
    command = "video.csv tunnel.csv --max-buffer 8s -p"
    expect run_command("{command} buffer,low=8")
      == refusal("--policy buffer,low=8: low, 8.000 s, has to be below high, 8.000 s")
    expect run_command("{command} buffer,high=2")
      == refusal("--policy buffer,high=2: low, 2.000 s, has to be below high, 2.000 s")
  })
}

test "laps don't allow a later start, or a longer trace" with scenarios {
  with_tool(() => {
    write_tunnel_samples()
    write_file("long.csv", "duration,kbps\n1000.001,8000\n")
    write_file("short.csv", "duration,kbps\n20,2000000\n")
    expect run_command("video.csv long.csv short.csv --start 20s --laps 2")
      == refusal("short.csv: --start has to be before its end, 20.000 s")
    expect run_command("video.csv short.csv long.csv --laps 1000")
      == refusal("long.csv: --laps makes it longer than 1,000,000 seconds")

    write_file("dead.csv", "duration,kbps\n1000.0004,0\n")
    longest = "video.csv dead.csv --start 999.999s --laps 1000"
    expect report_of(longest).rows("Trace:") == ["Trace: dead.csv, from 999.999 s, 1,000 laps"]
    expect report_of(longest).rows("speed ")[0]
      == "speed >1000000.000 s 0 0.000 s 0.000 s 0 - 0.000 s trace"

    result = run_command("video.csv short.csv --laps {each("0", "1001", "1.5")}")
    expect result.exit_code == 2 and result.stdout == "" and result.stderr.contains("--laps")
  })
}

test "too short a step, or too many starts over all traces, is refused" with scenarios {
  with_tool(() => {
    write_tunnel_samples()
    write_file("t.csv", "duration,kbps\n50,8000\n")
    write_file("u.csv", "duration,kbps\n50.001,8000\n")
    expect run_command("video.csv t.csv u.csv --every 1ms")
      == refusal("--every gives 100,001 starts, and the most is 100,000")
    expect run_command("video.csv short.csv --every {each("0s", "0.999ms")}")
      == refusal("--every: has to be 1ms or more (see --help)")
  })
}

test "a latency that's out of range, or given twice, is refused" with scenarios {
  with_tool(() => {
    write_tunnel_samples()
    command = "video.csv tunnel.csv --latency"
    expect run_command("{command} {each("10001ms", "10.0004s")}")
      == refusal("--latency: has to be from 0 to 10s (see --help)")
    expect run_command("{command}={each("-1ms", "-0.1ms", "250")}")
      == refusal("--latency has to be a length of time, such as 250ms, 30s or 1h30m (see --help)")
    expect run_command("{command} 0ms --latency 0ms")
      == refusal("--latency was given twice (see --help)")
  })
}

test "an option that's given twice is refused" with scenarios {
  with_tool(() => {
    write_tunnel_samples()
    write_file("a.csv", "time,action,position\n1,quit,\n")
    write_file("b.csv", "time,action,position\n2,quit,\n")
    (options, named) = each(
      ("--viewer a.csv --viewer b.csv", "--viewer"),
      ("--viewer gone.csv --viewer=b.csv", "--viewer"),
      ("--max-buffer 25s --max-buffer 30s", "--max-buffer"),
    )
    result = run_command("video.csv tunnel.csv {options}")
    expect result.exit_code == 2 and result.stdout == ""
    expect result.stderr.contains("{named} was given twice")
  })
}

test "each option in the help can be given once, and only a policy twice" with scenarios {
  with_tool(() => {
    write_tunnel_samples()
    write_file("viewer.csv", "time,action,position\n")
    values = Map.of_pairs([("PATH", "viewer.csv"), ("POLICY", "speed"), ("TIME", "9s"), ("N", "2")])
    lines = report_of("--help").rows("-").filter(line => line != "-h, --help")
    expect lines.size >= 6
    for line in lines {
      words = line[line.find_bytes("--") else 0..].words().list()
      option = "{words[0]} {values.get(words[1]) else ""}"
      expect run_command("video.csv tunnel.csv {option}").exit_code == 0

      twice = run_command("{option} video.csv tunnel.csv {option}")
      if words[0] == "--policy" {
        expect twice.exit_code == 0
      } else {
        expect twice.exit_code == 2 and twice.stdout == ""
        expect twice.stderr.contains("{words[0]} was given twice")
      }
    }
  })
}

test "a file that's named like an option isn't a repeat of it" with scenarios {
  with_tool(() => {
    write_tunnel_samples()
    write_file("--summary", "duration,kbps\n60,800\n")
    expect report_of("video.csv --summary -- --summary").rows("Trace:") == ["Trace: --summary"]
  })
}

test "a setting that's given twice in one policy is refused" with scenarios {
  with_tool(() => {
    write_tunnel_samples()
    rule = "speed,safety=85,window=3,safety=90"
    expect run_command("video.csv tunnel.csv -p {rule}")
      == refusal("--policy {rule}: safety was given twice")
  })
}

test "actions that are out of order are refused" with scenarios {
  with_tool(() => {
    write_file("v.csv", three_qualities(3))
    write_file("t.csv", "duration,kbps\n60,2000\n")
    write_file("a.csv", "time,action,position\n2,pause,\n1.999,resume,\n")
    expect run_command("v.csv t.csv --viewer a.csv")
      == refusal("a.csv:3: the time is earlier than in the row above")
  })
}

test "a trace that's given in the video's place is refused" with scenarios {
  with_tool(() => {
    write_file("v.csv", three_qualities(3))
    write_file("t.csv", "duration,kbps\n60,2000\n")
    expect run_command("t.csv v.csv")
      == refusal("t.csv:1: this is a trace, and the video has to come first")
  })
}
