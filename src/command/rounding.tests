// How times are rounded as they're read, and figures as they're printed and ranked.
import server/scenarios { run_command, write_file }
import ./helpers { cells, refusal, report_of, with_tool, write_tunnel_samples }

test "half a millisecond is rounded the same way in a file and in an option" with scenarios {
  with_tool(() => {
    write_tunnel_samples()

    // A segment is 15 frames at 29.97 a second, and one of them is enough to start with.
    write_file("ntsc.csv", "duration,only\n{"0.5005,25000\n".repeat(4)}")
    report = report_of("ntsc.csv tunnel.csv -p speed --min-buffer 0.5005s")
    expect report.rows("speed ")[0].starts_with("speed 0.250 s ")
  })
}

test "rows that aren't whole milliseconds don't drift" with scenarios {
  with_tool(() => {
    write_tunnel_samples()

    // A minute in a tunnel, sampled 30 times a second. Nothing can arrive until it's over.
    write_file("sampled.csv", "duration,kbps\n{"0.0333333333,0\n".repeat(1800)}60,800\n")
    expect report_of("video.csv sampled.csv").rows("buffer ")[0].starts_with("buffer 60.500 s ")

    write_file("ntsc.csv", "duration,only\n{"0.5005,25000\n".repeat(200)}")
    write_file("viewer.csv", "time,action,position\n1,seek,100.05\n")
    expect report_of("ntsc.csv tunnel.csv --viewer viewer.csv").rows("Video:")
      == ["Video: 100.100 s in 200 segments"]
  })
}

test "the buffer's sizes are rounded to the millisecond, like the times in a file" with scenarios {
  with_tool(() => {
    write_tunnel_samples()

    // One segment is enough for 2 s, and 2.001 s takes two.
    command = "video.csv tunnel.csv -p speed --min-buffer"
    expect report_of("{command} 2.0004s").rows("speed ")[0].starts_with("speed 0.250 s ")
    expect report_of("{command} 2.0006s").rows("speed ")[0].starts_with("speed 1.250 s ")

    // The viewer never plays anything, so a second segment is only fetched if 2 s is allowed.
    write_file("paused.csv", "time,action,position\n0,pause,\n")
    paused = "{command} 1s --viewer paused.csv --max-buffer"
    expect report_of("{paused} 1.9994s").rows("speed ")[1] == "speed 25,000 0 0 0 25,000 0.0%"
    expect report_of("{paused} 1.9996s").rows("speed ")[1] == "speed 125,000 0 0 0 125,000 0.0%"
  })
}

test "a start is rounded, and has to be before the end of every rounded trace" with scenarios {
  with_tool(() => {
    write_tunnel_samples()
    write_file("short.csv", "duration,kbps\n{each("0.0995", "0.1004")},800\n")
    command = "video.csv tunnel.csv short.csv --start"
    expect report_of("{command} 99.499ms").rows("Trace:")
      == ["Trace: tunnel.csv, from 0.099 s", "Trace: short.csv, from 0.099 s"]
    expect run_command("{command} {each("99.5ms", "100ms", "71s")}")
      == refusal("short.csv: --start has to be before its end, 0.100 s")
    expect run_command("{command} 1000001s")
      == refusal("tunnel.csv: --start has to be before its end, 71.250 s")
    expect run_command("{command}=-0.1ms")
      == refusal("--start has to be a length of time, such as 250ms, 30s or 1h30m (see --help)")
  })
}

test "a latency is rounded to the millisecond, and ends the heading" with scenarios {
  with_tool(() => {
    write_tunnel_samples()
    (time, shown) = each(
      ("0", "0.000"),
      ("0.499ms", "0.000"),
      ("0.5ms", "0.001"),
      ("9.9995s", "10.000"),
      ("10s", "10.000"),
    )
    expect report_of("video.csv short.csv --latency {time} --laps 2").rows("Trace:")
      == ["Trace: short.csv, 2 laps, {shown} s latency"]
  })
}

test "waiting is rounded half up, leaves out pauses, and is a dash with no time" with scenarios {
  with_tool(() => {
    write_tunnel_samples()

    // The startup is one millisecond.
    write_file("v.csv", "duration,only\n30,1\n")
    (actions, waiting) = each(
      ("20,quit,", "0.01%"),
      ("20.001,quit,", "0.00%"),
      ("0.004,pause,", "25.00%"),
      ("0,pause,", "-"),
      ("0,quit,", "-"),
    )
    write_file("a.csv", "time,action,position\n{actions}\n")
    text = report_of("v.csv tunnel.csv --viewer a.csv --every 100s -p speed").text
    expect cells(text.lines().last_items(1)[0])[1] == waiting
  })
}

test "bitrates that print the same are a tie" with scenarios {
  with_tool(() => {
    write_tunnel_samples()

    // Only speed takes the second segment in high, for a mean of 100.498 or 100.5 kbps.
    (size, expected) = each((25_249, ["buffer", "speed"]), (25_250, ["speed", "buffer"]))
    write_file("v.csv", "duration,low,high\n{"2,25000,{size}\n".repeat(2)}")
    text = report_of("v.csv tunnel.csv --every 100s --min-buffer 2s -p buffer -p speed").text
    expect text.lines().last_items(2).map(line => line.cut(' ').0) == expected
  })
}
