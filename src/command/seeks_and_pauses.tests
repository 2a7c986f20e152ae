// How the viewer's seeks and pauses change a trial.
import server/scenarios { write_file }
import ./helpers { fine_trace, report_of, three_qualities, with_tool, write_tunnel_samples }

test "the viewer's actions are followed" with scenarios {
  with_tool(() => {
    write_tunnel_samples()

    // The seek is in the tunnel, but the policy has only measured 800 kbps, and asks for high.
    write_file("viewer.csv", "time,action,position\n2,seek,8\n13,quit,\n")
    expect report_of("video.csv tunnel.csv --viewer viewer.csv").rows("speed ") == [
      "speed 1.250 s 0 0.000 s 10.250 s 1 250 kbps 1.500 s viewer",
      "speed 225,000 125,000 0 100,000 0 44.4%",
    ]
  })
}

test "the wait for the first picture is startup, however full the buffer was" with scenarios {
  with_tool(() => {
    write_tunnel_samples()

    // The viewer opens the video paused, and then jumps to its last segment. By then `buffer` has
    // enough to start with, and `speed` doesn't.
    write_file("viewer.csv", "time,action,position\n0,pause,\n0.6,seek,8\n0.6,resume,\n")
    write_file("steady.csv", "duration,kbps\n60,800\n")
    command = "video.csv steady.csv --viewer viewer.csv"
    expect report_of(command).rows("speed ")[0]
      == "speed 1.000 s 0 0.000 s 0.000 s 0 400 kbps 2.000 s video"
    expect report_of(command).rows("buffer ")[0]
      == "buffer 0.250 s 0 0.000 s 0.000 s 0 100 kbps 2.000 s video"

    write_file("steady.csv", "duration,kbps\n0.6,800\n20,0\n")
    expect report_of(command).rows("buffer ")[0]
      == "buffer >20.000 s 0 0.000 s 0.000 s 0 - 0.000 s trace"
  })
}

test "a pause that never ends doesn't pay for the laps that are left" with scenarios {
  with_tool(() => {
    write_file("v.csv", three_qualities(4))
    write_file("t.csv", fine_trace())
    write_file("a.csv", "time,action,position\n2,pause,\n")
    report = report_of("v.csv t.csv --viewer a.csv --max-buffer 4000ms --every 20ms --laps 1000")
    expect report.from_first_trace() == """
      Trace: t.csv, 500 starts, 1,000 laps

      policy                       mean startup  stalls  stalled  seek wait  switches   bitrate    watched  wasted  cut short
      speed                             1.525 s       0  0.000 s    0.000 s         0  100 kbps  237.162 s    0.0%        500
      speed,abandon                     1.525 s       0  0.000 s    0.000 s         0  100 kbps  237.162 s    7.9%        500
      buffer,low=1,high=4               0.907 s       0  0.000 s    0.000 s         0  100 kbps  546.156 s    0.0%        500
      buffer,abandon,low=1,high=4       0.907 s       0  0.000 s    0.000 s         0  100 kbps  546.156 s    4.0%        500
      hybrid,low=1,high=4               1.132 s       0  0.000 s    0.000 s         0  100 kbps  433.667 s    0.0%        500
      hybrid,abandon,low=1,high=4       1.132 s       0  0.000 s    0.000 s         0  100 kbps  433.667 s    5.6%        500

      policy                       waiting   bitrate  with a stall  median stalled     90th    worst  worst start
      buffer,low=1,high=4           45.38%  100 kbps             0         0.000 s  0.000 s  0.000 s            -
      buffer,abandon,low=1,high=4   45.38%  100 kbps             0         0.000 s  0.000 s  0.000 s            -
      hybrid,low=1,high=4           56.63%  100 kbps             0         0.000 s  0.000 s  0.000 s            -
      hybrid,abandon,low=1,high=4   56.63%  100 kbps             0         0.000 s  0.000 s  0.000 s            -
      speed                         76.28%  100 kbps             0         0.000 s  0.000 s  0.000 s            -
      speed,abandon                 76.28%  100 kbps             0         0.000 s  0.000 s  0.000 s            -

      """
  })
}

test "a long pause doesn't pay for its laps, and ends at the right place in a row" with scenarios {
  with_tool(() => {
    write_file("v.csv", three_qualities(5))
    write_file("t.csv", fine_trace())
    write_file("a.csv", "time,action,position\n2,pause,\n9003.005,resume,\n")
    report = report_of("v.csv t.csv --viewer a.csv --max-buffer 4000ms --every 20ms --laps 1000")
    expect report.from_first_trace() == """
      Trace: t.csv, 500 starts, 1,000 laps

      policy                       mean startup  stalls    stalled  seek wait  switches   bitrate     watched  wasted  cut short
      speed                             1.525 s     208  300.547 s    0.000 s       621  399 kbps  5000.000 s    0.0%          0
      speed,abandon                     1.525 s     148  162.235 s    0.000 s       694  280 kbps  5000.000 s   10.2%          0
      buffer,low=1,high=4               0.907 s     326  457.670 s    0.000 s       706  571 kbps  5000.000 s    0.0%          0
      buffer,abandon,low=1,high=4       0.907 s     263  239.789 s    0.000 s       882  426 kbps  5000.000 s    7.8%          0
      hybrid,low=1,high=4               1.132 s     241  297.311 s    0.000 s       893  343 kbps  5000.000 s    0.0%          0
      hybrid,abandon,low=1,high=4       1.132 s     178  147.606 s    0.000 s       833  236 kbps  5000.000 s    9.5%          0

      policy                       waiting   bitrate  with a stall  median stalled     90th    worst  worst start
      buffer,abandon,low=1,high=4   12.18%  426 kbps           263         0.180 s  1.298 s  1.735 s      5.760 s
      hybrid,abandon,low=1,high=4   12.49%  236 kbps           178         0.000 s  0.884 s  1.738 s      5.320 s
      hybrid,low=1,high=4           14.73%  343 kbps           241         0.000 s  1.717 s  1.739 s      5.940 s
      buffer,low=1,high=4           15.42%  571 kbps           326         1.174 s  1.717 s  1.737 s      6.300 s
      speed,abandon                 15.61%  280 kbps           148         0.000 s  1.147 s  2.073 s      4.660 s
      speed                         17.54%  399 kbps           208         0.000 s  2.054 s  2.074 s      5.180 s

      """
  })
}

test "a seek before the first picture is startup, and a late one finds some trials over"
    with scenarios {
  with_tool(() => {
    write_file("v.csv", three_qualities(6))
    write_file("t.csv", "duration,kbps\n60,2000\n")
    write_file("a.csv", "time,action,position\n0,pause,\n0.6,seek,8\n0.6,resume,\n5,seek,6\n")
    report = report_of(
      "v.csv t.csv --viewer a.csv --max-buffer 4000ms --latency 100ms --summary -p speed -p buffer"
    )
    expect report.from_first_trace() == """
      Trace: t.csv, 0.100 s latency

      policy               startup  stalls  stalled  seek wait  switches     bitrate  watched  ended by
      speed                2.200 s       0  0.000 s    2.200 s         0  1,000 kbps  8.200 s     video
      buffer,low=1,high=4  0.400 s       0  0.000 s    0.000 s         0    100 kbps  4.000 s     video

      policy               downloaded   = played  + abandoned  + skipped  + buffered  wasted
      speed                 1,350,000  1,250,000            0    100,000           0    7.4%
      buffer,low=1,high=4     125,000     50,000            0     75,000           0   60.0%

      """
  })
}
