// Where viewings begin and end, with --start, --laps and --every.
import server/scenarios { write_file }
import ./helpers { journey, report_of, three_qualities, with_tool, write_tunnel_samples }

test "a viewing can start inside a row, and its times count from there" with scenarios {
  with_tool(() => {
    write_file("v.csv", three_qualities(8))
    write_file("t.csv", journey)
    write_file("a.csv", "time,action,position\n3,pause,\n4,resume,\n")
    report =
      report_of("v.csv t.csv --start 11500ms --lead-up 1 --viewer a.csv --max-buffer 6s -p speed")
    expect report.text == """
      Video: 16.000 s in 8 segments

      quality     average
      lo         100 kbps
      mid        400 kbps
      hi       1,000 kbps

      Trace: t.csv, from 11.500 s

      policy  startup  stalls   stalled  seek wait  switches   bitrate   watched  ended by
      speed   1.100 s       1  10.800 s    0.000 s         2  446 kbps  15.600 s     trace

      policy  downloaded  = played  + abandoned  + skipped  + buffered  wasted
      speed      875,000   875,000            0          0           0    0.0%

      Stall 1 of 1 with speed: at 8.100 s for 10.800 s
        2.100 s  asks for segment 4 in hi (1,000 kbps), with 5.000 s buffered
                   why: it's the best that fits in 85% of the estimated 2,000 kbps
                   result: arrived after 16.600 s, at 120 kbps
        3.000 s  the viewer pauses
        4.000 s  the viewer resumes
        8.100 s  the buffer runs out, with 170,000 of 250,000 bytes received
        From 2.100 s until the stall, the network averaged 227 kbps.
        Asking then for segment 4 in mid, and keeping to it, would have been in time.

      """
  })
}

test "with laps, a viewing wraps around, and lasts as long wherever it started" with scenarios {
  with_tool(() => {
    write_file("v.csv", three_qualities(8))
    write_file("t.csv", "duration,kbps\n2,2000\n7,0\n")
    write_file("u.csv", "duration,kbps\n4,8000\n")
    report = report_of("v.csv t.csv u.csv --start 1s --laps 2 --summary -p speed -p buffer")
    expect report.text == """
      Video: 16.000 s in 8 segments

      quality     average
      lo         100 kbps
      mid        400 kbps
      hi       1,000 kbps

      Trace: t.csv, from 1.000 s, 2 laps

      policy  startup  stalls  stalled  seek wait  switches   bitrate   watched  ended by
      speed   8.100 s       0  0.000 s    0.000 s         2  282 kbps   9.900 s     trace
      buffer  0.200 s       0  0.000 s    0.000 s         1  138 kbps  16.000 s     video

      policy  downloaded  = played  + abandoned  + skipped  + buffered  wasted
      speed      650,000   350,000            0          0     300,000    0.0%
      buffer     275,000   275,000            0          0           0    0.0%

      Trace: u.csv, from 1.000 s, 2 laps

      policy  startup  stalls  stalled  seek wait  switches   bitrate  watched  ended by
      speed   0.275 s       0  0.000 s    0.000 s         1  767 kbps  7.725 s     trace
      buffer  0.050 s       0  0.000 s    0.000 s         0  100 kbps  7.950 s     trace

      policy  downloaded  = played  + abandoned  + skipped  + buffered  wasted
      speed    1,775,000   775,000            0          0   1,000,000    0.0%
      buffer     275,000   100,000            0          0     175,000    0.0%

      All 2 traces

      policy  mean startup  stalls  stalled  seek wait  switches   bitrate   watched  wasted  cut short
      speed        4.187 s       0  0.000 s    0.000 s         3  494 kbps  17.625 s    0.0%          2
      buffer       0.125 s       0  0.000 s    0.000 s         1  125 kbps  23.950 s    0.0%          1

      """
  })
}

test "there's a start at every step that's before the trace's end" with scenarios {
  with_tool(() => {
    write_tunnel_samples()
    (options, heading) = each(
      ("--every 50ms", "2 starts"),
      ("--every 49.5ms", "2 starts"),
      ("--every 49.499ms", "3 starts"),
      ("--every 1.4ms", "100 starts"),
      ("--every 99999999999s", "1 start"),
      ("--laps 3 --every 40ms --start 20ms", "from 0.020 s, 2 starts, 3 laps"),
    )
    expect report_of("video.csv short.csv {options}").rows("Trace:")
      == ["Trace: short.csv, {heading}"]
  })
}
