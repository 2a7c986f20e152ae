// What the explanation of a stall shows.
import server/scenarios { write_file }
import ./helpers { report_of, three_qualities, with_tool, write_tunnel_samples }

test "stalls are explained, in as much detail as is asked for" with scenarios {
  with_tool(() => {
    write_tunnel_samples()
    command = "video.csv tunnel.csv -p speed"
    expect report_of(command).rows("Stall") == ["Stall 1 of 1 with speed: at 5.250 s for 7.250 s"]
    expect report_of(command).rows("why:").size == 3
    expect report_of("{command} --lead-up 1").rows("why:").size == 1
    expect report_of("{command} --summary").rows("Stall") == []
  })
}

test "an explanation shows what the viewer did before and during the stall" with scenarios {
  with_tool(() => {
    write_tunnel_samples()
    write_file("viewer.csv", "time,action,position\n2,pause,\n3,resume,\n4,seek,0\n9,quit,\n")
    lines = report_of("video.csv tunnel.csv -p speed --viewer viewer.csv").rows()
    expect lines.filter(line => line.contains("the viewer")) == [
      "2.000 s the viewer pauses",
      "3.000 s the viewer resumes",
      "4.000 s the viewer seeks to 0.000 s",
      "9.000 s the viewer quits",
    ]
  })
}

test "a stall lists the viewer's actions up to the moment that enough has arrived" with scenarios {
  with_tool(() => {
    write_file("v.csv", three_qualities(6))
    write_file("t.csv", "duration,kbps\n0.3,8000\n12,0\n30,8000\n")
    write_file("a.csv", "time,action,position\n6,pause,\n10.5,resume,\n12.55,pause,\n13,resume,\n")
    expect report_of("v.csv t.csv --viewer a.csv -p speed").from_first_trace() == """
      Trace: t.csv

      policy  startup  stalls  stalled  seek wait  switches   bitrate   watched  ended by
      speed   0.275 s       1  3.775 s    0.000 s         2  400 kbps  12.000 s     video

      policy  downloaded  = played  + abandoned  + skipped  + buffered  wasted
      speed      600,000   600,000            0          0           0    0.0%

      Stall 1 of 1 with speed: at 4.275 s for 3.775 s
         0.000 s  asks for segment 1 in lo (100 kbps), with 0.000 s buffered
                    why: no speed has been measured yet
                    result: arrived after 0.025 s, at 8,000 kbps
         0.025 s  asks for segment 2 in hi (1,000 kbps), with 2.000 s buffered
                    why: it's the best that fits in 85% of the estimated 8,000 kbps
                    result: arrived after 0.250 s, at 8,000 kbps
         0.275 s  asks for segment 3 in hi (1,000 kbps), with 4.000 s buffered
                    why: it's the best that fits in 85% of the estimated 8,000 kbps
                    result: arrived after 12.250 s, at 163 kbps
         4.275 s  the buffer runs out, with 25,000 of 250,000 bytes received
         6.000 s  the viewer pauses
        10.500 s  the viewer resumes
        12.550 s  the viewer pauses
        From 0.275 s until the stall, the network averaged 50 kbps.
        Asking then for segment 3 in lo, and keeping to it, would have been in time.

      """
  })
}

test "a seek that ends a stall is the last action listed" with scenarios {
  with_tool(() => {
    write_file("v.csv", three_qualities(8))
    write_file("t.csv", "duration,kbps\n0.3,8000\n12,0\n30,8000\n")
    write_file("a.csv", "time,action,position\n5,seek,4.5\n5,pause,\n6,resume,\n")
    expect report_of("v.csv t.csv --viewer a.csv --lead-up 1 -p speed").from_first_trace() == """
      Trace: t.csv

      policy  startup  stalls  stalled  seek wait  switches   bitrate   watched  ended by
      speed   0.275 s       1  0.725 s    6.575 s         2  303 kbps  15.500 s     video

      policy  downloaded  = played  + abandoned  + skipped  + buffered  wasted
      speed      650,000   650,000            0          0           0    0.0%

      Stall 1 of 1 with speed: at 4.275 s for 0.725 s
        0.275 s  asks for segment 3 in hi (1,000 kbps), with 4.000 s buffered
                   why: it's the best that fits in 85% of the estimated 8,000 kbps
                   result: arrived after 12.250 s, at 163 kbps
        4.275 s  the buffer runs out, with 25,000 of 250,000 bytes received
        5.000 s  the viewer seeks to 4.500 s
        From 0.275 s until the stall, the network averaged 50 kbps.
        Asking then for segment 3 in lo, and keeping to it, would have been in time.

      """
  })
}
