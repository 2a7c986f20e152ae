// These tests run the real main on a simulated machine.
import server/scenarios { run_command, write_file }
import ./command/helpers {
  fast_network, refusal, report_of, three_qualities, with_tool, write_tunnel_samples,
}

test "each policy is tried on the trace" with scenarios {
  with_tool(() => {
    write_tunnel_samples()
    expect report_of("video.csv tunnel.csv").rows("speed ") == [
      "speed 1.250 s 1 7.250 s 0.000 s 2 220 kbps 10.000 s video",
      "speed 275,000 275,000 0 0 0 0.0%",
    ]
    expect report_of("video.csv tunnel.csv").rows("buffer ") == [
      "buffer 0.500 s 0 0.000 s 0.000 s 0 100 kbps 10.000 s video",
      "buffer 125,000 125,000 0 0 0 0.0%",
    ]
  })
}

test "a trace that ends before playback starts says so" with scenarios {
  with_tool(() => {
    write_tunnel_samples()
    expect report_of("video.csv short.csv").rows("speed ")
      == ["speed >0.100 s 0 0.000 s 0.000 s 0 - 0.000 s trace", "speed 10,000 0 0 0 10,000 0.0%"]
  })
}

test "only the policies that are named are tried, with their settings" with scenarios {
  with_tool(() => {
    write_tunnel_samples()
    expect report_of("video.csv tunnel.csv -p speed,safety=40").rows("speed") == [
      "speed,safety=40 0.500 s 0 0.000 s 0.000 s 0 100 kbps 10.000 s video",
      "speed,safety=40 125,000 125,000 0 0 0 0.0%",
    ]
    expect run_command("video.csv tunnel.csv --policy speed,low=3")
      == refusal("--policy speed,low=3: the speed policy has no setting \"low=3\"")
  })
}

test "several traces are added up at the end" with scenarios {
  with_tool(() => {
    write_tunnel_samples()
    write_file("viewer.csv", "time,action,position\n2,seek,8\n13,quit,\n")
    expect report_of("video.csv tunnel.csv tunnel.csv short.csv").rows("speed ").last()
      == "speed >0.866 s 2 14.500 s 0.000 s 4 220 kbps 20.000 s 0.0% 1"
    expect report_of("video.csv tunnel.csv tunnel.csv --viewer viewer.csv").rows("speed ").last()
      == "speed 1.250 s 0 0.000 s 20.500 s 2 250 kbps 3.000 s 44.4% 0"
  })
}

test "abandoned bytes are wasted, on each trace and in the totals" with scenarios {
  with_tool(() => {
    write_tunnel_samples()

    // The third segment is given up after a second at 160 kbps, which is 20,000 bytes.
    write_file("slow.csv", "duration,kbps\n1.25,800\n60,160\n")
    report = report_of("video.csv slow.csv slow.csv -p speed,abandon")
    expect report.rows("speed,abandon ").last_items(2) == [
      "speed,abandon 220,000 200,000 20,000 0 0 9.1%",
      "speed,abandon 1.250 s 0 0.000 s 0.000 s 4 160 kbps 20.000 s 9.1% 0",
    ]
  })
}

test "the buffer is as large as the options say, or else from 4 to 30 seconds" with scenarios {
  with_tool(() => {
    // A segment lasts a millisecond and takes one to fetch, and the viewer never plays any. So the
    // startup is the minimum, and the bytes are one more than the maximum.
    write_file("fine.csv", "duration,only\n{"0.001,1\n".repeat(100)}")
    write_file("steady.csv", "duration,kbps\n60,8\n")
    write_file("paused.csv", "time,action,position\n0,pause,\n")
    command = "fine.csv steady.csv -p speed --min-buffer 7ms --max-buffer 40ms"
    expect report_of(command).rows("speed ")[0].starts_with("speed 0.007 s ")
    expect report_of("{command} --viewer paused.csv").rows("speed ")[1] == "speed 41 0 0 0 41 0.0%"

    // With 30 s buffered it asks for more, and with 30.001 s it doesn't.
    write_file("edges.csv", "duration,only\n3.999,1\n0.001,1\n26,1\n0.001,1\n9,1\n")
    expect report_of("edges.csv steady.csv").rows("speed ")[0].starts_with("speed 0.002 s ")
    expect report_of("edges.csv steady.csv --viewer paused.csv").rows("speed ")[1]
      == "speed 4 0 0 0 4 0.0%"
  })
}

test "a name can't send a control character to the terminal" with scenarios {
  with_tool(() => {
    write_tunnel_samples()
    write_file("odd.csv", "duration,lo\u{1b}w,hi\u{1b}gh\n{"2,25000,100000\n".repeat(5)}")
    write_file("sl\u{1b}ow.csv", "duration,kbps\n1.25,800\n60,160\n")
    text = report_of("odd.csv sl\u{1b}ow.csv").text
    expect text.contains("Trace: sl\u{fffd}ow.csv\n")
    expect text.contains("Asking then for segment 3 in lo\u{fffd}w,")
    expect not text.contains("\u{1b}")

    ranked = report_of("odd.csv sl\u{1b}ow.csv short.csv --every 100s").text
    expect ranked.contains("0.000 s in sl\u{fffd}ow.csv\n") and not ranked.contains("\u{1b}")
    refused = run_command("odd.csv sl\u{1b}ow.csv --start 100s")
    expect refused.exit_code == 2 and not refused.stderr.contains("\u{1b}")
  })
}

test "a small buffer sets the levels that aren't given, and names show both" with scenarios {
  with_tool(() => {
    write_file("v.csv", three_qualities(10))
    write_file("t.csv", fast_network)
    command = "v.csv t.csv --summary --max-buffer 8s -p buffer -p buffer,low=5 -p buffer,high=4"
    expect report_of(command).rows("buffer") == [
      "buffer,low=2,high=8 0.050 s 0 0.000 s 0.000 s 2 610 kbps 20.000 s video",
      "buffer,low=5,high=8 0.050 s 0 0.000 s 0.000 s 2 580 kbps 20.000 s video",
      "buffer,low=2,high=4 0.050 s 0 0.000 s 0.000 s 1 820 kbps 20.000 s video",
      "buffer,low=2,high=8 1,525,000 1,525,000 0 0 0 0.0%",
      "buffer,low=5,high=8 1,450,000 1,450,000 0 0 0 0.0%",
      "buffer,low=2,high=4 2,050,000 2,050,000 0 0 0 0.0%",
    ]
  })
}

test "a small buffer sets the levels of the policies that are tried with no -p" with scenarios {
  with_tool(() => {
    write_file("v.csv", three_qualities(10))
    write_file("t.csv", fast_network)
    lines = report_of("v.csv t.csv --summary --max-buffer 10003ms").rows()
    expect lines.filter(line => line.ends_with(" video") or line.ends_with("%")) == [
      "speed 0.275 s 0 0.000 s 0.000 s 1 910 kbps 20.000 s video",
      "speed,abandon 0.275 s 0 0.000 s 0.000 s 1 910 kbps 20.000 s video",
      "buffer,low=2.5,high=10.003 0.050 s 0 0.000 s 0.000 s 2 520 kbps 20.000 s video",
      "buffer,abandon,low=2.5,high=10.003 0.050 s 0 0.000 s 0.000 s 2 520 kbps 20.000 s video",
      "hybrid,low=2.5,high=10.003 0.275 s 0 0.000 s 0.000 s 1 910 kbps 20.000 s video",
      "hybrid,abandon,low=2.5,high=10.003 0.275 s 0 0.000 s 0.000 s 1 910 kbps 20.000 s video",
      "speed 2,275,000 2,275,000 0 0 0 0.0%",
      "speed,abandon 2,275,000 2,275,000 0 0 0 0.0%",
      "buffer,low=2.5,high=10.003 1,300,000 1,300,000 0 0 0 0.0%",
      "buffer,abandon,low=2.5,high=10.003 1,300,000 1,300,000 0 0 0 0.0%",
      "hybrid,low=2.5,high=10.003 2,275,000 2,275,000 0 0 0 0.0%",
      "hybrid,abandon,low=2.5,high=10.003 2,275,000 2,275,000 0 0 0 0.0%",
    ]
  })
}

test "from 20 s of buffer, the levels are 5 and 20, and names leave those out" with scenarios {
  with_tool(() => {
    write_file("v.csv", three_qualities(14))
    write_file("t.csv", fast_network)
    size = each("20s", "19.9995s")
    command = "v.csv t.csv --summary --max-buffer {size} -p buffer -p hybrid,low=4,high=20"
    expect report_of(command).rows("buffer") + report_of(command).rows("hybrid") == [
      "buffer 0.050 s 0 0.000 s 0.000 s 2 379 kbps 28.000 s video",
      "buffer 1,325,000 1,325,000 0 0 0 0.0%",
      "hybrid,low=4 0.275 s 0 0.000 s 0.000 s 1 936 kbps 28.000 s video",
      "hybrid,low=4 3,275,000 3,275,000 0 0 0 0.0%",
    ]
  })
}

type UpTo40s = Int where 1 <= it <= 40_000

test "on a fast network, buffer climbs to the top with any size of buffer" (millis: UpTo40s)
    with scenarios {
  with_tool(() => {
    // With two qualities, one switch is from the lowest to the highest, for good.
    write_file("long.csv", "duration,low,high\n{"2,25000,100000\n".repeat(30)}")
    write_file("fast.csv", "duration,kbps\n100,100000\n")
    row = report_of("long.csv fast.csv -p buffer --min-buffer 1ms --max-buffer {millis}ms")
      .rows("buffer")[0]
    switches = row.words().get(8)
    expect switches == "1"
  })
}

test "a trace or a whole policy that's given twice is tried twice" with scenarios {
  with_tool(() => {
    write_tunnel_samples()
    command = "video.csv tunnel.csv tunnel.csv -p speed,abandon --policy speed,abandon"
    expect report_of(command).rows("Trace:") == ["Trace: tunnel.csv", "Trace: tunnel.csv"]

    // It has a row in each trace's two tables, and in the totals.
    expect report_of(command).rows("speed,abandon ").size == 2 * 5
  })
}

test "the totals say how many trials were cut short, and still count them" with scenarios {
  with_tool(() => {
    write_file("v.csv", three_qualities(6))
    write_file("t.csv", fast_network)
    write_file("dip.csv", "duration,kbps\n1,2000\n13,200\n")
    write_file("short.csv", "duration,kbps\n5,8000\n")
    text = report_of("v.csv t.csv dip.csv short.csv --summary -p speed -p buffer").text
    expect text.lines().last_items(5) == [
      "All 3 traces",
      "",
      "policy  mean startup  stalls  stalled  seek wait  switches   bitrate   watched  wasted  cut short",
      "speed        0.850 s       1  3.000 s    0.000 s         5  662 kbps  25.725 s    0.0%          2",
      "buffer       0.100 s       0  0.000 s    0.000 s         0  100 kbps  28.950 s    0.0%          1",
    ]
  })
}

test "a video that ends just as its trace does isn't cut short" with scenarios {
  with_tool(() => {
    write_tunnel_samples()
    write_file("exact.csv", "duration,kbps\n10.5,800\n")
    write_file("less.csv", "duration,kbps\n10.499,800\n")
    expect report_of("video.csv exact.csv less.csv -p buffer").rows("buffer ").last()
      == "buffer 0.500 s 0 0.000 s 0.000 s 0 100 kbps 19.999 s 0.0% 1"
  })
}
