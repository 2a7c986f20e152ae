// Which policies are tried, with which settings, and how the buffer's sizes affect them.
import server/scenarios { run_command, write_file }
import ./helpers {
  fast_network, refusal, report_of, three_qualities, with_tool, write_tunnel_samples,
}

test "only the policies that are named are tried, with their settings" with scenarios {
  with_tool(() => {
    write_tunnel_samples()
    expect report_of("video.csv tunnel.csv -p speed,safety=40").rows("speed") == [
      "speed,safety=40 0.500 s 0 0.000 s 0.000 s 0 100 kbps 10.000 s video",
      "speed,safety=40 125,000 125,000 0 0 0 0.0%",
    ]
    expect run_command("video.csv tunnel.csv --policy speed,low=3")
      == refusal("--policy speed,low=3: the speed policy has no setting \"low=3\"")
  })
}

test "a trace or a whole policy that's given twice is tried twice" with scenarios {
  with_tool(() => {
    write_tunnel_samples()
    command = "video.csv tunnel.csv tunnel.csv -p speed,abandon --policy speed,abandon"
    expect report_of(command).rows("Trace:") == ["Trace: tunnel.csv", "Trace: tunnel.csv"]

    // It has a row in each trace's two tables, and in the totals.
    expect report_of(command).rows("speed,abandon ").size == 2 * 5
  })
}

test "the buffer is as large as the options say, or else from 4 to 30 seconds" with scenarios {
  with_tool(() => {
    // A segment lasts a millisecond and takes one to fetch, and the viewer never plays any. So the
    // startup is the minimum, and the bytes are one more than the maximum.
    write_file("fine.csv", "duration,only\n{"0.001,1\n".repeat(100)}")
    write_file("steady.csv", "duration,kbps\n60,8\n")
    write_file("paused.csv", "time,action,position\n0,pause,\n")
    command = "fine.csv steady.csv -p speed --min-buffer 7ms --max-buffer 40ms"
    expect report_of(command).rows("speed ")[0].starts_with("speed 0.007 s ")
    expect report_of("{command} --viewer paused.csv").rows("speed ")[1] == "speed 41 0 0 0 41 0.0%"

    // With 30 s buffered it asks for more, and with 30.001 s it doesn't.
    write_file("edges.csv", "duration,only\n3.999,1\n0.001,1\n26,1\n0.001,1\n9,1\n")
    expect report_of("edges.csv steady.csv").rows("speed ")[0].starts_with("speed 0.002 s ")
    expect report_of("edges.csv steady.csv --viewer paused.csv").rows("speed ")[1]
      == "speed 4 0 0 0 4 0.0%"
  })
}

test "a small buffer sets the levels that aren't given, and names show both" with scenarios {
  with_tool(() => {
    write_file("v.csv", three_qualities(10))
    write_file("t.csv", fast_network)
    command = "v.csv t.csv --summary --max-buffer 8s -p buffer -p buffer,low=5 -p buffer,high=4"
    expect report_of(command).rows("buffer") == [
      "buffer,low=2,high=8 0.050 s 0 0.000 s 0.000 s 2 610 kbps 20.000 s video",
      "buffer,low=5,high=8 0.050 s 0 0.000 s 0.000 s 2 580 kbps 20.000 s video",
      "buffer,low=2,high=4 0.050 s 0 0.000 s 0.000 s 1 820 kbps 20.000 s video",
      "buffer,low=2,high=8 1,525,000 1,525,000 0 0 0 0.0%",
      "buffer,low=5,high=8 1,450,000 1,450,000 0 0 0 0.0%",
      "buffer,low=2,high=4 2,050,000 2,050,000 0 0 0 0.0%",
    ]
  })
}

test "a small buffer sets the levels of the policies that are tried with no -p" with scenarios {
  with_tool(() => {
    write_file("v.csv", three_qualities(10))
    write_file("t.csv", fast_network)
    lines = report_of("v.csv t.csv --summary --max-buffer 10003ms").rows()
    expect lines.filter(line => line.ends_with(" video") or line.ends_with("%")) == [
      "speed 0.275 s 0 0.000 s 0.000 s 1 910 kbps 20.000 s video",
      "speed,abandon 0.275 s 0 0.000 s 0.000 s 1 910 kbps 20.000 s video",
      "buffer,low=2.5,high=10.003 0.050 s 0 0.000 s 0.000 s 2 520 kbps 20.000 s video",
      "buffer,abandon,low=2.5,high=10.003 0.050 s 0 0.000 s 0.000 s 2 520 kbps 20.000 s video",
      "hybrid,low=2.5,high=10.003 0.275 s 0 0.000 s 0.000 s 1 910 kbps 20.000 s video",
      "hybrid,abandon,low=2.5,high=10.003 0.275 s 0 0.000 s 0.000 s 1 910 kbps 20.000 s video",
      "speed 2,275,000 2,275,000 0 0 0 0.0%",
      "speed,abandon 2,275,000 2,275,000 0 0 0 0.0%",
      "buffer,low=2.5,high=10.003 1,300,000 1,300,000 0 0 0 0.0%",
      "buffer,abandon,low=2.5,high=10.003 1,300,000 1,300,000 0 0 0 0.0%",
      "hybrid,low=2.5,high=10.003 2,275,000 2,275,000 0 0 0 0.0%",
      "hybrid,abandon,low=2.5,high=10.003 2,275,000 2,275,000 0 0 0 0.0%",
    ]
  })
}

test "from 20 s of buffer, the levels are 5 and 20, and names leave those out" with scenarios {
  with_tool(() => {
    write_file("v.csv", three_qualities(14))
    write_file("t.csv", fast_network)
    size = each("20s", "19.9995s")
    command = "v.csv t.csv --summary --max-buffer {size} -p buffer -p hybrid,low=4,high=20"
    expect report_of(command).rows("buffer") + report_of(command).rows("hybrid") == [
      "buffer 0.050 s 0 0.000 s 0.000 s 2 379 kbps 28.000 s video",
      "buffer 1,325,000 1,325,000 0 0 0 0.0%",
      "hybrid,low=4 0.275 s 0 0.000 s 0.000 s 1 936 kbps 28.000 s video",
      "hybrid,low=4 3,275,000 3,275,000 0 0 0 0.0%",
    ]
  })
}

type UpTo40s = Int where 1 <= it <= 40_000

test "on a fast network, buffer climbs to the top with any size of buffer" (millis: UpTo40s)
    with scenarios {
  with_tool(() => {
    // With two qualities, one switch is from the lowest to the highest, for good.
    write_file("long.csv", "duration,low,high\n{"2,25000,100000\n".repeat(30)}")
    write_file("fast.csv", "duration,kbps\n100,100000\n")
    row = report_of("long.csv fast.csv -p buffer --min-buffer 1ms --max-buffer {millis}ms")
      .rows("buffer")[0]
    switches = row.words().get(8)
    expect switches == "1"
  })
}
