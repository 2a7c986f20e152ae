// The ranked report that --every gives.
import server/scenarios { write_file }
import ../sessions { Session }
import ./helpers { cells, journey, report_of, set_up, three_qualities, with_tool }

test "with --every, a trace gets its totals and a ranking, and nothing else" with scenarios {
  with_tool(() => {
    write_file("v.csv", three_qualities(10))
    write_file("t.csv", journey)
    report = report_of("v.csv t.csv --every 4s --max-buffer 8s -p speed -p speed,abandon -p buffer")
    expect report.text == """
      Video: 20.000 s in 10 segments

      quality     average
      lo         100 kbps
      mid        400 kbps
      hi       1,000 kbps

      Trace: t.csv, 10 starts

      policy               mean startup  stalls   stalled  seek wait  switches   bitrate    watched  wasted  cut short
      speed                     2.320 s       5  32.900 s    0.000 s        10  479 kbps  136.200 s    0.0%          7
      speed,abandon             2.320 s       4  10.100 s    0.000 s         9  433 kbps  140.400 s    0.7%          6
      buffer,low=2,high=8       1.840 s       5  31.660 s    0.000 s        16  354 kbps  140.380 s    0.0%          7

      policy               waiting   bitrate  with a stall  median stalled     90th     worst  worst start
      speed,abandon         19.17%  433 kbps             3         0.000 s  2.400 s   5.300 s     12.000 s
      buffer,low=2,high=8   26.29%  354 kbps             5         0.000 s  9.020 s   9.020 s      8.000 s
      speed                 29.17%  479 kbps             5         0.000 s  8.900 s  11.100 s     12.000 s

      """
  })
}

test "several traces are ranked together, and the first one wins a tie for worst" with scenarios {
  with_tool(() => {
    write_file("v.csv", three_qualities(10))
    write_file("fast.csv", "duration,kbps\n20,2000000\n")
    write_file("t.csv", journey)
    write_file("u.csv", journey)
    write_file("a.csv", "time,action,position\n5,seek,9\n")
    report = report_of(
      "v.csv fast.csv t.csv u.csv --start 2s --every 9s --laps 2 --viewer a.csv --max-buffer 8s -p buffer -p speed -p hybrid,abandon"
    )
    expect report.text == """
      Video: 20.000 s in 10 segments

      quality     average
      lo         100 kbps
      mid        400 kbps
      hi       1,000 kbps

      Trace: fast.csv, from 2.000 s, 2 starts, 2 laps

      policy                       mean startup  stalls  stalled  seek wait  switches   bitrate   watched  wasted  cut short
      buffer,low=2,high=8               0.002 s       0  0.000 s    0.000 s         8  531 kbps  31.996 s    8.2%          0
      speed                             0.002 s       0  0.000 s    0.000 s         2  887 kbps  31.996 s   11.0%          0
      hybrid,abandon,low=2,high=8       0.002 s       0  0.000 s    0.000 s         2  887 kbps  31.996 s   11.0%          0

      policy                       waiting   bitrate  with a stall  median stalled     90th    worst  worst start
      speed                          0.01%  887 kbps             0         0.000 s  0.000 s  0.000 s            -
      hybrid,abandon,low=2,high=8    0.01%  887 kbps             0         0.000 s  0.000 s  0.000 s            -
      buffer,low=2,high=8            0.01%  531 kbps             0         0.000 s  0.000 s  0.000 s            -

      Trace: t.csv, from 2.000 s, 5 starts, 2 laps

      policy                       mean startup  stalls  stalled  seek wait  switches   bitrate   watched  wasted  cut short
      buffer,low=2,high=8               1.240 s       1  5.600 s   10.800 s        18  401 kbps  73.800 s   10.2%          0
      speed                             1.720 s       0  0.000 s   24.100 s         6  480 kbps  71.400 s   21.5%          0
      hybrid,abandon,low=2,high=8       1.480 s       1  2.750 s   14.200 s        12  447 kbps  72.600 s   17.6%          0

      policy                       waiting   bitrate  with a stall  median stalled     90th    worst  worst start
      buffer,low=2,high=8           23.44%  401 kbps             1         0.000 s  5.600 s  5.600 s     11.000 s
      hybrid,abandon,low=2,high=8   25.12%  447 kbps             1         0.000 s  2.750 s  2.750 s     11.000 s
      speed                         31.41%  480 kbps             0         0.000 s  0.000 s  0.000 s            -

      Trace: u.csv, from 2.000 s, 5 starts, 2 laps

      policy                       mean startup  stalls  stalled  seek wait  switches   bitrate   watched  wasted  cut short
      buffer,low=2,high=8               1.240 s       1  5.600 s   10.800 s        18  401 kbps  73.800 s   10.2%          0
      speed                             1.720 s       0  0.000 s   24.100 s         6  480 kbps  71.400 s   21.5%          0
      hybrid,abandon,low=2,high=8       1.480 s       1  2.750 s   14.200 s        12  447 kbps  72.600 s   17.6%          0

      policy                       waiting   bitrate  with a stall  median stalled     90th    worst  worst start
      buffer,low=2,high=8           23.44%  401 kbps             1         0.000 s  5.600 s  5.600 s     11.000 s
      hybrid,abandon,low=2,high=8   25.12%  447 kbps             1         0.000 s  2.750 s  2.750 s     11.000 s
      speed                         31.41%  480 kbps             0         0.000 s  0.000 s  0.000 s            -

      All 3 traces, 12 starts

      policy                       mean startup  stalls   stalled  seek wait  switches   bitrate    watched  wasted  cut short
      buffer,low=2,high=8               1.033 s       2  11.200 s   21.600 s        44  424 kbps  179.596 s    9.7%          0
      speed                             1.433 s       0   0.000 s   48.200 s        14  554 kbps  174.796 s   18.6%          0
      hybrid,abandon,low=2,high=8       1.233 s       2   5.500 s   28.400 s        26  527 kbps  177.196 s   15.7%          0

      policy                       waiting   bitrate  with a stall  median stalled     90th    worst        worst start
      buffer,low=2,high=8           20.11%  424 kbps             2         0.000 s  5.600 s  5.600 s  11.000 s in t.csv
      hybrid,abandon,low=2,high=8   21.56%  527 kbps             2         0.000 s  2.750 s  2.750 s  11.000 s in t.csv
      speed                         27.23%  554 kbps             0         0.000 s  0.000 s  0.000 s                  -

      """
  })
}

test "a viewing that never starts is all waiting" with scenarios {
  with_tool(() => {
    write_file("v.csv", three_qualities(2))
    write_file("t.csv", "duration,kbps\n5,0\n")
    expect report_of("v.csv t.csv --start 0s --every 5s --laps 1 -p speed -p buffer").text == """
      Video: 4.000 s in 2 segments

      quality     average
      lo         100 kbps
      mid        400 kbps
      hi       1,000 kbps

      Trace: t.csv, from 0.000 s, 1 start, 1 lap

      policy  mean startup  stalls  stalled  seek wait  switches  bitrate  watched  wasted  cut short
      speed       >5.000 s       0  0.000 s    0.000 s         0        -  0.000 s       -          1
      buffer      >5.000 s       0  0.000 s    0.000 s         0        -  0.000 s       -          1

      policy  waiting  bitrate  with a stall  median stalled     90th    worst  worst start
      speed   100.00%        -             0         0.000 s  0.000 s  0.000 s            -
      buffer  100.00%        -             0         0.000 s  0.000 s  0.000 s            -

      """
  })
}

test "a worst start, given to --start, shows the same stalled time" (seed: u64) with scenarios {
  drawn = sessions.generate(seed, each(:starts, :latency))
  with_tool(() => {
    text = report_of(set_up(Session { ..drawn, interval: drawn.interval else 777 })).text
    var file = "", ranked_rows = 0
    for line in text.lines() {
      if line.strip_prefix("Trace: ") is some(heading) { file = copy heading.cut(',').0 }
      [name, _, _, _, _, _, worst, place] = cells(line) else continue
      ranked_rows += 1
      if name == "policy" or place == "-" { continue }

      (start, named) = place.cut_text(" in ")
      number = (named else file).trim_prefix("trace").trim_suffix(".csv").to_int()
        else panic("the traces are numbered")
      alone = Session { ..drawn, traces: [drawn.traces[number]], start: none, interval: none }
      single = report_of("{set_up(alone)} --start '{start}'").text
      row = single.lines().filter(other => other.starts_with("{name} "))[0]
      expect cells(row)[3] == worst
    }

    expect ranked_rows >= 2
  })
}
