// What the explanation of a stall shows.
import server/scenarios { write_file }
import ./helpers { report_of, three_qualities, with_tool, write_tunnel_samples }

test "stalls are explained, in as much detail as is asked for" with scenarios {
  with_tool(() => {
    write_tunnel_samples()
    command = "video.csv tunnel.csv -p speed"
    expect report_of(command).rows("Stall") == ["Stall 1 of 1 with speed: at 5.250 s for 7.250 s"]
    expect report_of(command).rows("why:").size == 3
    expect report_of("{command} --lead-up 1").rows("why:").size == 1
    expect report_of("{command} --summary").rows("Stall") == []
  })
}

test "an explanation shows what the viewer did before and during the stall" with scenarios {
  with_tool(() => {
    write_tunnel_samples()
    write_file("viewer.csv", "time,action,position\n2,pause,\n3,resume,\n4,seek,0\n9,quit,\n")
    lines = report_of("video.csv tunnel.csv -p speed --viewer viewer.csv").rows()
    expect lines.filter(line => line.contains("the viewer")) == [
      "2.000 s the viewer pauses",
      "3.000 s the viewer resumes",
      "4.000 s the viewer seeks to 0.000 s",
      "9.000 s the viewer quits",
    ]
  })
}

test "a stall lists the viewer's actions up to the moment that enough has arrived" with scenarios {
  with_tool(() => {
    write_file("v.csv", three_qualities(6))
    write_file("t.csv", "duration,kbps\n0.3,8000\n12,0\n30,8000\n")
    write_file("a.csv", "time,action,position\n6,pause,\n10.5,resume,\n12.55,pause,\n13,resume,\n")
    expect report_of("v.csv t.csv --viewer a.csv -p speed").from_first_trace() == """
      Trace: t.csv

      policy  startup  stalls  stalled  seek wait  switches   bitrate   watched  ended by
      speed   0.275 s       1  3.775 s    0.000 s         2  400 kbps  12.000 s     video

      policy  downloaded  = played  + abandoned  + skipped  + buffered  wasted
      speed      600,000   600,000            0          0           0    0.0%

      Stall 1 of 1 with speed: at 4.275 s for 3.775 s
         0.000 s  asks for segment 1 in lo (100 kbps), with 0.000 s buffered
                    why: no speed has been measured yet
                    result: arrived after 0.025 s, at 8,000 kbps
         0.025 s  asks for segment 2 in hi (1,000 kbps), with 2.000 s buffered
                    why: it's the best that fits in 85% of the estimated 8,000 kbps
                    result: arrived after 0.250 s, at 8,000 kbps
         0.275 s  asks for segment 3 in hi (1,000 kbps), with 4.000 s buffered
                    why: it's the best that fits in 85% of the estimated 8,000 kbps
                    result: arrived after 12.250 s, at 163 kbps
         4.275 s  the buffer runs out, with 25,000 of 250,000 bytes received
         6.000 s  the viewer pauses
        10.500 s  the viewer resumes
        12.550 s  the viewer pauses
        From 0.275 s until the stall, the network averaged 50 kbps.
        Asking then for segment 3 in lo, and keeping to it, would have been in time.

      """
  })
}

test "a seek that ends a stall is the last action listed" with scenarios {
  with_tool(() => {
    write_file("v.csv", three_qualities(8))
    write_file("t.csv", "duration,kbps\n0.3,8000\n12,0\n30,8000\n")
    write_file("a.csv", "time,action,position\n5,seek,4.5\n5,pause,\n6,resume,\n")
    expect report_of("v.csv t.csv --viewer a.csv --lead-up 1 -p speed").from_first_trace() == """
      Trace: t.csv

      policy  startup  stalls  stalled  seek wait  switches   bitrate   watched  ended by
      speed   0.275 s       1  0.725 s    6.575 s         2  303 kbps  15.500 s     video

      policy  downloaded  = played  + abandoned  + skipped  + buffered  wasted
      speed      650,000   650,000            0          0           0    0.0%

      Stall 1 of 1 with speed: at 4.275 s for 0.725 s
        0.275 s  asks for segment 3 in hi (1,000 kbps), with 4.000 s buffered
                   why: it's the best that fits in 85% of the estimated 8,000 kbps
                   result: arrived after 12.250 s, at 163 kbps
        4.275 s  the buffer runs out, with 25,000 of 250,000 bytes received
        5.000 s  the viewer seeks to 4.500 s
        From 0.275 s until the stall, the network averaged 50 kbps.
        Asking then for segment 3 in lo, and keeping to it, would have been in time.

      """
  })
}

test "every try at the late segment is shown, even beyond the lead-up" with scenarios {
  with_tool(() => {
    write_file("v.csv", three_qualities(6))
    write_file("t.csv", "duration,kbps\n0.3,8000\n1.5,500\n6,0\n")
    report = report_of("v.csv t.csv --lead-up 1 -p speed,abandon")
    expect report.from_first_trace() == """
      Trace: t.csv

      policy         startup  stalls  stalled  seek wait  switches   bitrate  watched  ended by
      speed,abandon  0.275 s       1  3.525 s    0.000 s         1  550 kbps  4.000 s     trace

      policy         downloaded  = played  + abandoned  + skipped  + buffered  wasted
      speed,abandon     393,750   275,000      118,750          0           0   30.2%

      Stall 1 of 1 with speed,abandon: at 4.275 s for 3.525 s, until the trial ended
        0.275 s  asks for segment 3 in hi (1,000 kbps), with 4.000 s buffered
                   why: it's the best that fits in 85% of the estimated 8,000 kbps
                   result: abandoned after 2.000 s, with 118,750 of 250,000 bytes received
        2.275 s  asks for segment 3 in lo (100 kbps), with 2.000 s buffered
                   why: the last try was on course to be late, at 263 kbps just now
                   result: still downloading when the trial ended
        4.275 s  the buffer runs out, with 0 of 25,000 bytes received
        From 0.275 s until the stall, the network averaged 238 kbps.
        Asking then for segment 3 in mid, and keeping to it, would have been in time.

      """
  })
}

test "the buffer's and the hybrid's choices each give their reason" with scenarios {
  with_tool(() => {
    write_file("v.csv", three_qualities(8))
    write_file("t.csv", "duration,kbps\n1.2,2000\n9,0\n30,2000\n")
    report = report_of("v.csv t.csv --lead-up 5 -p buffer,low=1,high=5 -p hybrid,low=1,high=5")
    expect report.from_first_trace() == """
      Trace: t.csv

      policy               startup  stalls  stalled  seek wait  switches   bitrate   watched  ended by
      buffer,low=1,high=5  0.200 s       1  4.500 s    0.000 s         5  513 kbps  16.000 s     video
      hybrid,low=1,high=5  0.500 s       1  6.100 s    0.000 s         4  325 kbps  16.000 s     video

      policy               downloaded   = played  + abandoned  + skipped  + buffered  wasted
      buffer,low=1,high=5   1,025,000  1,025,000            0          0           0    0.0%
      hybrid,low=1,high=5     650,000    650,000            0          0           0    0.0%

      Stall 1 of 1 with buffer,low=1,high=5: at 6.200 s for 4.500 s
        0.000 s  asks for segment 1 in lo (100 kbps), with 0.000 s buffered
                   why: the buffer is at most 1.000 s
                   result: arrived after 0.100 s, at 2,000 kbps
        0.100 s  asks for segment 2 in lo (100 kbps), with 2.000 s buffered
                   why: the buffer is 25% of the way from 1.000 s to 5.000 s
                   result: arrived after 0.100 s, at 2,000 kbps
        0.200 s  asks for segment 3 in mid (400 kbps), with 4.000 s buffered
                   why: the buffer is 75% of the way from 1.000 s to 5.000 s
                   result: arrived after 0.400 s, at 2,000 kbps
        0.600 s  asks for segment 4 in hi (1,000 kbps), with 5.600 s buffered
                   why: the buffer is at least 5.000 s
                   result: arrived after 10.000 s, at 200 kbps
        6.200 s  the buffer runs out, with 150,000 of 250,000 bytes received
        From 0.600 s until the stall, the network averaged 214 kbps.
        Asking then for segment 4 in mid, and keeping to it, would have been in time.

      Stall 1 of 1 with hybrid,low=1,high=5: at 4.500 s for 6.100 s
        0.000 s  asks for segment 1 in lo (100 kbps), with 0.000 s buffered
                   why: no speed has been measured yet
                   result: arrived after 0.100 s, at 2,000 kbps
        0.100 s  asks for segment 2 in mid (400 kbps), with 2.000 s buffered
                   why: 85% of the estimated 2,000 kbps suggests hi, and the buffer lo, but a higher quality would take over half of the buffer
                   result: arrived after 0.400 s, at 2,000 kbps
        0.500 s  asks for segment 3 in hi (1,000 kbps), with 4.000 s buffered
                   why: 85% of the estimated 2,000 kbps suggests hi, and the buffer mid
                   result: arrived after 10.000 s, at 200 kbps
        4.500 s  the buffer runs out, with 175,000 of 250,000 bytes received
        From 0.500 s until the stall, the network averaged 350 kbps.
        Asking then for segment 3 in mid, and keeping to it, would have been in time.

      """
  })
}

test "each of several stalls has its own lead-up" with scenarios {
  with_tool(() => {
    write_file("v.csv", three_qualities(6))
    write_file("t.csv", "duration,kbps\n0.1,2000\n20,80\n30,2000\n")
    report = report_of("v.csv t.csv --min-buffer 2000ms --lead-up 2 -p speed,abandon,window=1")
    expect report.from_first_trace() == """
      Trace: t.csv

      policy                  startup  stalls  stalled  seek wait  switches   bitrate   watched  ended by
      speed,abandon,window=1  0.100 s       5  3.500 s    0.000 s         0  100 kbps  12.000 s     video

      policy                  downloaded  = played  + abandoned  + skipped  + buffered  wasted
      speed,abandon,window=1     160,000   150,000       10,000          0           0    6.3%

      Stall 1 of 5 with speed,abandon,window=1: at 2.100 s for 1.500 s
        0.100 s  asks for segment 2 in hi (1,000 kbps), with 2.000 s buffered
                   why: it's the best that fits in 85% of the estimated 2,000 kbps
                   result: abandoned after 1.000 s, with 10,000 of 250,000 bytes received
        1.100 s  asks for segment 2 in lo (100 kbps), with 1.000 s buffered
                   why: the last try was on course to be late, at 80 kbps just now
                   result: arrived after 2.500 s, at 80 kbps
        2.100 s  the buffer runs out, with 10,000 of 25,000 bytes received
        From 0.100 s until the stall, the network averaged 80 kbps.
        No quality of segment 2 would have arrived in time.

      Stall 2 of 5 with speed,abandon,window=1: at 5.600 s for 0.500 s
        1.100 s  asks for segment 2 in lo (100 kbps), with 1.000 s buffered
                   why: the last try was on course to be late, at 80 kbps just now
                   result: arrived after 2.500 s, at 80 kbps
        3.600 s  asks for segment 3 in lo (100 kbps), with 2.000 s buffered
                   why: nothing fits in 85% of the estimated 80 kbps
                   result: arrived after 2.500 s, at 80 kbps
        5.600 s  the buffer runs out, with 20,000 of 25,000 bytes received
        From 3.600 s until the stall, the network averaged 80 kbps.
        No quality of segment 3 would have arrived in time.

      Stall 3 of 5 with speed,abandon,window=1: at 8.100 s for 0.500 s
        3.600 s  asks for segment 3 in lo (100 kbps), with 2.000 s buffered
                   why: nothing fits in 85% of the estimated 80 kbps
                   result: arrived after 2.500 s, at 80 kbps
        6.100 s  asks for segment 4 in lo (100 kbps), with 2.000 s buffered
                   why: nothing fits in 85% of the estimated 80 kbps
                   result: arrived after 2.500 s, at 80 kbps
        8.100 s  the buffer runs out, with 20,000 of 25,000 bytes received
        From 6.100 s until the stall, the network averaged 80 kbps.
        No quality of segment 4 would have arrived in time.

      Stall 4 of 5 with speed,abandon,window=1: at 10.600 s for 0.500 s
         6.100 s  asks for segment 4 in lo (100 kbps), with 2.000 s buffered
                    why: nothing fits in 85% of the estimated 80 kbps
                    result: arrived after 2.500 s, at 80 kbps
         8.600 s  asks for segment 5 in lo (100 kbps), with 2.000 s buffered
                    why: nothing fits in 85% of the estimated 80 kbps
                    result: arrived after 2.500 s, at 80 kbps
        10.600 s  the buffer runs out, with 20,000 of 25,000 bytes received
        From 8.600 s until the stall, the network averaged 80 kbps.
        No quality of segment 5 would have arrived in time.

      Stall 5 of 5 with speed,abandon,window=1: at 13.100 s for 0.500 s
         8.600 s  asks for segment 5 in lo (100 kbps), with 2.000 s buffered
                    why: nothing fits in 85% of the estimated 80 kbps
                    result: arrived after 2.500 s, at 80 kbps
        11.100 s  asks for segment 6 in lo (100 kbps), with 2.000 s buffered
                    why: nothing fits in 85% of the estimated 80 kbps
                    result: arrived after 2.500 s, at 80 kbps
        13.100 s  the buffer runs out, with 20,000 of 25,000 bytes received
        From 11.100 s until the stall, the network averaged 80 kbps.
        No quality of segment 6 would have arrived in time.

      """
  })
}

test "a second pause, and a resume with no pause, are listed and change nothing" with scenarios {
  with_tool(() => {
    write_file("v.csv", three_qualities(6))
    write_file("t.csv", "duration,kbps\n0.3,8000\n9,0\n30,8000\n")
    write_file(
      "a.csv",
      "time,action,position\n0.275,resume,\n4.275,pause,\n4.275,resume,\n5,resume,\n6,pause,\n6.5,pause,\n7,resume,\n",
    )
    report = report_of("v.csv t.csv --viewer a.csv --lead-up 1 -p speed")
    expect report.from_first_trace() == """
      Trace: t.csv

      policy  startup  stalls  stalled  seek wait  switches   bitrate   watched  ended by
      speed   0.275 s       1  4.275 s    0.000 s         3  450 kbps  12.000 s     video

      policy  downloaded  = played  + abandoned  + skipped  + buffered  wasted
      speed      675,000   675,000            0          0           0    0.0%

      Stall 1 of 1 with speed: at 4.275 s for 4.275 s
        0.275 s  the viewer resumes
        0.275 s  asks for segment 3 in hi (1,000 kbps), with 4.000 s buffered
                   why: it's the best that fits in 85% of the estimated 8,000 kbps
                   result: arrived after 9.250 s, at 216 kbps
        4.275 s  the viewer pauses
        4.275 s  the viewer resumes
        4.275 s  the buffer runs out, with 25,000 of 250,000 bytes received
        5.000 s  the viewer resumes
        6.000 s  the viewer pauses
        6.500 s  the viewer pauses
        7.000 s  the viewer resumes
        From 0.275 s until the stall, the network averaged 50 kbps.
        Asking then for segment 3 in lo, and keeping to it, would have been in time.

      """
  })
}
