// The tables for one viewing, and the totals over several traces.
import server/scenarios { run_command, write_file }
import ./helpers { fast_network, report_of, three_qualities, with_tool, write_tunnel_samples }

test "each policy is tried on the trace" with scenarios {
  with_tool(() => {
    write_tunnel_samples()
    expect report_of("video.csv tunnel.csv").rows("speed ") == [
      "speed 1.250 s 1 7.250 s 0.000 s 2 220 kbps 10.000 s video",
      "speed 275,000 275,000 0 0 0 0.0%",
    ]
    expect report_of("video.csv tunnel.csv").rows("buffer ") == [
      "buffer 0.500 s 0 0.000 s 0.000 s 0 100 kbps 10.000 s video",
      "buffer 125,000 125,000 0 0 0 0.0%",
    ]
  })
}

test "a trace that ends before playback starts says so" with scenarios {
  with_tool(() => {
    write_tunnel_samples()
    expect report_of("video.csv short.csv").rows("speed ")
      == ["speed >0.100 s 0 0.000 s 0.000 s 0 - 0.000 s trace", "speed 10,000 0 0 0 10,000 0.0%"]
  })
}

test "abandoned bytes are wasted, on each trace and in the totals" with scenarios {
  with_tool(() => {
    write_tunnel_samples()

    // The third segment is given up after a second at 160 kbps, which is 20,000 bytes.
    write_file("slow.csv", "duration,kbps\n1.25,800\n60,160\n")
    report = report_of("video.csv slow.csv slow.csv -p speed,abandon")
    expect report.rows("speed,abandon ").last_items(2) == [
      "speed,abandon 220,000 200,000 20,000 0 0 9.1%",
      "speed,abandon 1.250 s 0 0.000 s 0.000 s 4 160 kbps 20.000 s 9.1% 0",
    ]
  })
}

test "several traces are added up at the end" with scenarios {
  with_tool(() => {
    write_tunnel_samples()
    write_file("viewer.csv", "time,action,position\n2,seek,8\n13,quit,\n")
    expect report_of("video.csv tunnel.csv tunnel.csv short.csv").rows("speed ").last()
      == "speed >0.866 s 2 14.500 s 0.000 s 4 220 kbps 20.000 s 0.0% 1"
    expect report_of("video.csv tunnel.csv tunnel.csv --viewer viewer.csv").rows("speed ").last()
      == "speed 1.250 s 0 0.000 s 20.500 s 2 250 kbps 3.000 s 44.4% 0"
  })
}

test "the totals say how many trials were cut short, and still count them" with scenarios {
  with_tool(() => {
    write_file("v.csv", three_qualities(6))
    write_file("t.csv", fast_network)
    write_file("dip.csv", "duration,kbps\n1,2000\n13,200\n")
    write_file("short.csv", "duration,kbps\n5,8000\n")
    text = report_of("v.csv t.csv dip.csv short.csv --summary -p speed -p buffer").text
    expect text.lines().last_items(5) == [
      "All 3 traces",
      "",
      "policy  mean startup  stalls  stalled  seek wait  switches   bitrate   watched  wasted  cut short",
      "speed        0.850 s       1  3.000 s    0.000 s         5  662 kbps  25.725 s    0.0%          2",
      "buffer       0.100 s       0  0.000 s    0.000 s         0  100 kbps  28.950 s    0.0%          1",
    ]
  })
}

test "a video that ends just as its trace does isn't cut short" with scenarios {
  with_tool(() => {
    write_tunnel_samples()
    write_file("exact.csv", "duration,kbps\n10.5,800\n")
    write_file("less.csv", "duration,kbps\n10.499,800\n")
    expect report_of("video.csv exact.csv less.csv -p buffer").rows("buffer ").last()
      == "buffer 0.500 s 0 0.000 s 0.000 s 0 100 kbps 19.999 s 0.0% 1"
  })
}

test "a name can't send a control character to the terminal" with scenarios {
  with_tool(() => {
    write_tunnel_samples()
    write_file("odd.csv", "duration,lo\u{1b}w,hi\u{1b}gh\n{"2,25000,100000\n".repeat(5)}")
    write_file("sl\u{1b}ow.csv", "duration,kbps\n1.25,800\n60,160\n")
    text = report_of("odd.csv sl\u{1b}ow.csv").text
    expect text.contains("Trace: sl\u{fffd}ow.csv\n")
    expect text.contains("Asking then for segment 3 in lo\u{fffd}w,")
    expect not text.contains("\u{1b}")

    ranked = report_of("odd.csv sl\u{1b}ow.csv short.csv --every 100s").text
    expect ranked.contains("0.000 s in sl\u{fffd}ow.csv\n") and not ranked.contains("\u{1b}")
    refused = run_command("odd.csv sl\u{1b}ow.csv --start 100s")
    expect refused.exit_code == 2 and not refused.stderr.contains("\u{1b}")
  })
}

test "qualities are ranked by their average, whatever their columns' order" with scenarios {
  with_tool(() => {
    write_file(
      "v.csv",
      "duration,hi,lo,mid\n2,250000,25000,100000\n0.5,9000,10000,30000\n3.5,400000,40000,170000\n1.001,125000,12000,50000\n",
    )
    write_file("t.csv", "duration,kbps\n30,600\n")
    report = report_of("v.csv t.csv --min-buffer 1000ms --summary -p speed -p hybrid,abandon")
    expect report.text == """
      Video: 7.001 s in 4 segments

      quality   average
      lo        99 kbps
      mid      400 kbps
      hi       896 kbps

      Trace: t.csv

      policy          startup  stalls  stalled  seek wait  switches   bitrate  watched  ended by
      speed           0.334 s       0  0.000 s    0.000 s         2  350 kbps  7.001 s     video
      hybrid,abandon  0.334 s       0  0.000 s    0.000 s         3  199 kbps  7.001 s     video

      policy          downloaded  = played  + abandoned  + skipped  + buffered  wasted
      speed              254,000   254,000            0          0           0    0.0%
      hybrid,abandon     124,000   124,000            0          0           0    0.0%

      """
  })
}
