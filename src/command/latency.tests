// The wait that --latency puts before each request's first byte.
import server/scenarios { write_file }
import ../sessions
import ./helpers { report_of, set_up, three_qualities, with_tool }

test "a latency of 0 is shown in the heading" with scenarios {
  with_tool(() => {
    write_file("v.csv", three_qualities(3))
    write_file("t.csv", "duration,kbps\n60,1600\n")
    expect report_of("v.csv t.csv -p speed --latency 0ms").from_first_trace() == """
      Trace: t.csv, 0.000 s latency

      policy  startup  stalls  stalled  seek wait  switches   bitrate  watched  ended by
      speed   1.375 s       0  0.000 s    0.000 s         1  700 kbps  6.000 s     video

      policy  downloaded  = played  + abandoned  + skipped  + buffered  wasted
      speed      525,000   525,000            0          0           0    0.0%

      """
  })
}

test "a latency of 0 changes only the traces' headings" (seed: u64) with scenarios {
  session = sessions.generate(seed, :starts)
  with_tool(() => {
    command = set_up(session)
    without = report_of(command).text
    expect report_of("{command} --latency 0ms").text.lines().map(line => copy line)
      == without.lines().map(line => {
        "{line}{if line.starts_with("Trace: ") { ", 0.000 s latency" } else { "" }}"
      })
  })
}

test "the wait holds back the startup and the estimate" with scenarios {
  with_tool(() => {
    write_file("v.csv", three_qualities(6))
    write_file("t.csv", "duration,kbps\n60,1600\n")
    expect report_of("v.csv t.csv -p speed -p buffer --latency 250ms").from_first_trace() == """
      Trace: t.csv, 0.250 s latency

      policy  startup  stalls  stalled  seek wait  switches   bitrate   watched  ended by
      speed   1.125 s       0  0.000 s    0.000 s         1  350 kbps  12.000 s     video
      buffer  0.750 s       0  0.000 s    0.000 s         0  100 kbps  12.000 s     video

      policy  downloaded  = played  + abandoned  + skipped  + buffered  wasted
      speed      525,000   525,000            0          0           0    0.0%
      buffer     150,000   150,000            0          0           0    0.0%

      """
  })
}

test "the trace goes on during a wait, and may end in it" with scenarios {
  with_tool(() => {
    write_file("v.csv", three_qualities(2))
    write_file("t.csv", "duration,kbps\n0.5,8000\n0.5,400\n0.5,0\n10,800\n")
    write_file("u.csv", "duration,kbps\n0.4,8000\n")
    expect report_of("v.csv t.csv u.csv -p speed --latency 499.5ms").from_first_trace() == """
      Trace: t.csv, 0.500 s latency

      policy  startup  stalls  stalled  seek wait  switches   bitrate  watched  ended by
      speed   1.750 s       0  0.000 s    0.000 s         0  100 kbps  4.000 s     video

      policy  downloaded  = played  + abandoned  + skipped  + buffered  wasted
      speed       50,000    50,000            0          0           0    0.0%

      Trace: u.csv, 0.500 s latency

      policy   startup  stalls  stalled  seek wait  switches  bitrate  watched  ended by
      speed   >0.400 s       0  0.000 s    0.000 s         0        -  0.000 s     trace

      policy  downloaded  = played  + abandoned  + skipped  + buffered  wasted
      speed            0         0            0          0           0       -

      All 2 traces

      policy  mean startup  stalls  stalled  seek wait  switches   bitrate  watched  wasted  cut short
      speed       >1.075 s       0  0.000 s    0.000 s         0  100 kbps  4.000 s    0.0%          1

      """
  })
}

test "a download that replaces an abandoned one waits again" with scenarios {
  with_tool(() => {
    write_file("v.csv", three_qualities(6))
    write_file("t.csv", "duration,kbps\n2.6,20000\n30,200\n")
    report = report_of(
      "v.csv t.csv --summary -p speed,safety=400 -p speed,abandon,safety=400 --latency 1.2s"
    )
    expect report.from_first_trace() == """
      Trace: t.csv, 1.200 s latency

      policy                    startup  stalls   stalled  seek wait  switches   bitrate   watched  ended by
      speed,safety=400          2.450 s       2  18.800 s    0.000 s         3  453 kbps  11.350 s     trace
      speed,abandon,safety=400  2.450 s       2   7.400 s    0.000 s         2  150 kbps  12.000 s     video

      policy                    downloaded  = played  + abandoned  + skipped  + buffered  wasted
      speed,safety=400             675,000   675,000            0          0           0    0.0%
      speed,abandon,safety=400     300,000   225,000       75,000          0           0   25.0%

      """
  })
}

test "the viewer goes on during a wait" with scenarios {
  with_tool(() => {
    write_file("v.csv", three_qualities(8))
    write_file("t.csv", "duration,kbps\n60,1600\n")
    write_file("a.csv", "time,action,position\n0.2,seek,0.5\n1.7,seek,12\n1.8,pause,\n2,resume,\n")
    report = report_of("v.csv t.csv --summary --viewer a.csv -p buffer --latency 400ms")
    expect report.from_first_trace() == """
      Trace: t.csv, 0.400 s latency

      policy  startup  stalls  stalled  seek wait  switches   bitrate  watched  ended by
      buffer  1.575 s       0  0.000 s    0.850 s         0  100 kbps  4.125 s     video

      policy  downloaded  = played  + abandoned  + skipped  + buffered  wasted
      buffer     125,000    75,000            0     50,000           0   40.0%

      """
  })
}

test "the wait is part of a download's result" with scenarios {
  with_tool(() => {
    write_file("v.csv", three_qualities(3))
    write_file("t.csv", "duration,kbps\n0.4,2000\n5.6,0\n10,2000\n")
    expect report_of("v.csv t.csv -p buffer --latency 100ms").from_first_trace() == """
      Trace: t.csv, 0.100 s latency

      policy  startup  stalls  stalled  seek wait  switches   bitrate  watched  ended by
      buffer  0.400 s       1  1.700 s    0.000 s         0  100 kbps  6.000 s     video

      policy  downloaded  = played  + abandoned  + skipped  + buffered  wasted
      buffer      75,000    75,000            0          0           0    0.0%

      Stall 1 of 1 with buffer: at 4.400 s for 1.700 s
        0.000 s  asks for segment 1 in lo (100 kbps), with 0.000 s buffered
                   why: the buffer is at most 5.000 s
                   result: arrived after 0.200 s, at 1,000 kbps
        0.200 s  asks for segment 2 in lo (100 kbps), with 2.000 s buffered
                   why: the buffer is at most 5.000 s
                   result: arrived after 0.200 s, at 1,000 kbps
        0.400 s  asks for segment 3 in lo (100 kbps), with 4.000 s buffered
                   why: the buffer is at most 5.000 s
                   result: arrived after 5.700 s, at 35 kbps
        4.400 s  the buffer runs out, with 0 of 25,000 bytes received
        From 0.400 s until the stall, the network averaged 0 kbps.
        No quality of segment 3 would have arrived in time.

      """
  })
}

test "a request that's cut off in its wait isn't in the estimate, but is explained" with scenarios {
  with_tool(() => {
    write_file("v.csv", three_qualities(20))
    write_file("t.csv", "duration,kbps\n3,8000\n6,0\n30,8000\n")
    write_file(
      "a.csv",
      "time,action,position\n1,seek,12\n1.1,seek,18\n1.4,seek,24\n1.701,seek,34\n",
    )
    report = report_of(
      "v.csv t.csv --viewer a.csv --min-buffer 2000ms --latency 300ms --lead-up 7 -p speed,window=2"
    )
    expect report.from_first_trace() == """
      Trace: t.csv, 0.300 s latency

      policy          startup  stalls  stalled  seek wait  switches   bitrate  watched  ended by
      speed,window=2  0.325 s       1  2.950 s    1.101 s         2  549 kbps  6.675 s     video

      policy          downloaded  = played  + abandoned  + skipped  + buffered  wasted
      speed,window=2     576,000   475,000            0    101,000           0   17.5%

      Stall 1 of 1 with speed,window=2: at 6.101 s for 2.950 s
        0.725 s  asks for segment 3 in hi (1,000 kbps), with 3.600 s buffered
                   why: it's the best that fits in 85% of the estimated 1,379 kbps
                   result: cut off by a seek after 0.275 s
        1.000 s  the viewer seeks to 12.000 s
        1.000 s  asks for segment 7 in hi (1,000 kbps), with 0.000 s buffered
                   why: it's the best that fits in 85% of the estimated 1,379 kbps
                   result: cut off by a seek after 0.100 s
        1.100 s  the viewer seeks to 18.000 s
        1.100 s  asks for segment 10 in hi (1,000 kbps), with 0.000 s buffered
                   why: it's the best that fits in 85% of the estimated 1,379 kbps
                   result: cut off by a seek after 0.300 s
        1.400 s  the viewer seeks to 24.000 s
        1.400 s  asks for segment 13 in hi (1,000 kbps), with 0.000 s buffered
                   why: it's the best that fits in 85% of the estimated 1,379 kbps
                   result: cut off by a seek after 0.301 s
        1.701 s  the viewer seeks to 34.000 s
        1.701 s  asks for segment 18 in mid (400 kbps), with 0.000 s buffered
                   why: it's the best that fits in 85% of the estimated 1,153 kbps
                   result: arrived after 0.400 s, at 2,000 kbps
        2.101 s  asks for segment 19 in mid (400 kbps), with 2.000 s buffered
                   why: it's the best that fits in 85% of the estimated 1,153 kbps
                   result: arrived after 0.400 s, at 2,000 kbps
        2.501 s  asks for segment 20 in hi (1,000 kbps), with 3.600 s buffered
                   why: it's the best that fits in 85% of the estimated 2,000 kbps
                   result: arrived after 6.550 s, at 305 kbps
        6.101 s  the buffer runs out, with 199,000 of 250,000 bytes received
        From 2.501 s until the stall, the network averaged 1,109 kbps.
        Asking then for segment 20 in mid, and keeping to it, would have been in time.

      """
  })
}

test "a latency works with starts and laps" with scenarios {
  with_tool(() => {
    write_file("v.csv", three_qualities(3))
    write_file("t.csv", "duration,kbps\n1,2000\n3.701,0\n3.299,2000\n")
    report = report_of(
      "v.csv t.csv --laps 2 --start 0ms --every 2000ms -p buffer -p speed,abandon --latency 300ms"
    )
    expect report.from_first_trace() == """
      Trace: t.csv, from 0.000 s, 4 starts, 2 laps, 0.300 s latency

      policy         mean startup  stalls  stalled  seek wait  switches   bitrate   watched  wasted  cut short
      buffer              1.500 s       1  0.001 s    0.000 s         0  100 kbps  24.000 s    0.0%          0
      speed,abandon       2.575 s       0  0.000 s    0.000 s         3  175 kbps  24.000 s    0.0%          0

      policy         waiting   bitrate  with a stall  median stalled     90th    worst  worst start
      buffer          20.01%  100 kbps             1         0.000 s  0.001 s  0.001 s      0.000 s
      speed,abandon   30.04%  175 kbps             0         0.000 s  0.000 s  0.000 s            -

      """
  })
}
