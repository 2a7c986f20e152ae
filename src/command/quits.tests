// What a quit wastes, and quits that come just as the trace or the video ends.
import server/scenarios { write_file }
import ./helpers { fast_network, report_of, three_qualities, with_tool, write_tunnel_samples }

test "what's buffered at a quit is wasted, and is still shown as buffered" with scenarios {
  with_tool(() => {
    write_file("v.csv", three_qualities(10))
    write_file("t.csv", fast_network)
    write_file("a.csv", "time,action,position\n5,quit,\n")
    report = report_of("v.csv t.csv --viewer a.csv --max-buffer 8000ms -p speed -p buffer")
    expect report.from_first_trace() == """
      Trace: t.csv

      policy               startup  stalls  stalled  seek wait  switches   bitrate  watched  ended by
      speed                0.275 s       0  0.000 s    0.000 s         1  619 kbps  4.725 s    viewer
      buffer,low=2,high=8  0.050 s       0  0.000 s    0.000 s         0  100 kbps  4.950 s    viewer

      policy               downloaded  = played  + abandoned  + skipped  + buffered  wasted
      speed                 1,525,000   525,000            0          0   1,000,000   65.6%
      buffer,low=2,high=8     775,000    75,000            0          0     700,000   90.3%

      """
  })
}

test "a quit just as the trace ends counts, and a seek then doesn't" with scenarios {
  with_tool(() => {
    write_file("v.csv", three_qualities(10))
    write_file("long.csv", "duration,kbps\n60,8000\n")
    write_file("short.csv", "duration,kbps\n6.999,8000\n")
    write_file("exact.csv", "duration,kbps\n7,8000\n")
    write_file("a.csv", "time,action,position\n7,seek,0\n7,quit,\n")
    report =
      report_of("v.csv long.csv short.csv exact.csv --viewer a.csv --max-buffer 8000ms -p speed")
    expect report.from_first_trace() == """
      Trace: long.csv

      policy  startup  stalls  stalled  seek wait  switches   bitrate  watched  ended by
      speed   0.275 s       0  0.000 s    0.000 s         1  732 kbps  6.725 s    viewer

      policy  downloaded  = played  + abandoned  + skipped  + buffered  wasted
      speed    1,775,000   775,000            0  1,000,000           0   56.3%

      Trace: short.csv

      policy  startup  stalls  stalled  seek wait  switches   bitrate  watched  ended by
      speed   0.275 s       0  0.000 s    0.000 s         1  732 kbps  6.724 s     trace

      policy  downloaded  = played  + abandoned  + skipped  + buffered  wasted
      speed    1,775,000   775,000            0          0   1,000,000    0.0%

      Trace: exact.csv

      policy  startup  stalls  stalled  seek wait  switches   bitrate  watched  ended by
      speed   0.275 s       0  0.000 s    0.000 s         1  732 kbps  6.725 s    viewer

      policy  downloaded  = played  + abandoned  + skipped  + buffered  wasted
      speed    1,775,000   775,000            0          0   1,000,000   56.3%

      All 3 traces

      policy  mean startup  stalls  stalled  seek wait  switches   bitrate   watched  wasted  cut short
      speed        0.275 s       0  0.000 s    0.000 s         3  732 kbps  20.174 s   37.6%          1

      """
  })
}

test "the last lap ends inside a row, even if the viewer has more to do" with scenarios {
  with_tool(() => {
    write_tunnel_samples()
    (time, ended_by) = each(("0.1", "viewer"), ("0.101", "trace"), ("5", "trace"))
    write_file("viewer.csv", "time,action,position\n{time},quit,\n")
    report = report_of("video.csv short.csv --start 30ms --laps 1 --viewer viewer.csv")
    expect report.rows("speed ")[0] == "speed >0.100 s 0 0.000 s 0.000 s 0 - 0.000 s {ended_by}"
  })
}

test "a quit just as the last lap ends is listed in its stall, and a pause then isn't"
    with scenarios {
  with_tool(() => {
    write_file("v.csv", three_qualities(20))
    write_file("t.csv", "duration,kbps\n1,0\n0.3,8000\n5.7,0\n")
    write_file("a.csv", "time,action,position\n14,pause,\n14,quit,\n")
    report = report_of("v.csv t.csv --viewer a.csv --start 1000ms --laps 2 --lead-up 1 -p speed")
    expect report.from_first_trace() == """
      Trace: t.csv, from 1.000 s, 2 laps

      policy  startup  stalls  stalled  seek wait  switches   bitrate  watched  ended by
      speed   0.275 s       1  9.725 s    0.000 s         1  550 kbps  4.000 s    viewer

      policy  downloaded  = played  + abandoned  + skipped  + buffered  wasted
      speed      600,000   275,000            0          0     325,000   54.2%

      Stall 1 of 1 with speed: at 4.275 s for 9.725 s, until the trial ended
         0.275 s  asks for segment 3 in hi (1,000 kbps), with 4.000 s buffered
                    why: it's the best that fits in 85% of the estimated 8,000 kbps
                    result: arrived after 6.950 s, at 288 kbps
         4.275 s  the buffer runs out, with 25,000 of 250,000 bytes received
        14.000 s  the viewer quits
        From 0.275 s until the stall, the network averaged 50 kbps.
        Asking then for segment 3 in lo, and keeping to it, would have been in time.

      """
  })
}

test "a video that ends just as the trace does and the viewer quits is ended by the video"
    with scenarios {
  with_tool(() => {
    write_tunnel_samples()
    write_file("exact.csv", "duration,kbps\n10.5,800\n")
    write_file("a.csv", "time,action,position\n10.5,quit,\n")
    report = report_of("video.csv exact.csv --viewer a.csv -p buffer")
    expect report.rows("buffer ")[0].ends_with(" video")
  })
}
