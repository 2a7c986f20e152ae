# Reviews
The slow run and cases 2, 4, 6 and 8 below have since been fixed. Cases 1, 3, 5, 7 and 9 are open.

## 2027-01-09, at cb1a05b (after `--latency`)
**No bug was found.**

### What was tried
- 10,000 random viewings with about 4,500 stalls, against a throwaway player that ticks through every
  millisecond. They mixed latency, starts, laps, seeks, pauses and every policy setting, and many were
  on a coarse grid so that events tied. Times, switches, bitrates, bytes and each stall's hindsight
  all agreed. That player was written after reading the code, so it may share a misreading.
- The edges of `--latency`, `--start`, `--every`, `--laps` and `--lead-up`, and repeated options.
- Files that were empty, cut short, doubled, not UTF-8 or in each other's places, a link, pipes, the
  report piped back in, and names with control characters or that look like options.
- 100,000 starts of the film with a latency (6 s), a trace with 1 ms rows, 5,000 traces, 2,000
  qualities, and the largest sizes and speeds. Nothing panicked.

### For the owner to decide
These follow the written rules, but could mislead or slow down a user.

1. **Without `--laps`, `--every` counts viewings that are only seconds long.**
   `examples/film.csv examples/tunnel.csv --every 10s` gives every policy a median stalled time of
   0.000 s, and ranks `hybrid` above `speed`. With `--laps 2`, the medians are 10 to 16 s and those two
   swap. The only sign is "cut short" (24 or 25 of 36) in the table above. Should the ranking warn too?
2. **With a latency, quick seeks make a fast network look dead.** A request that's cut off in its wait
   counts as 0 bytes in the estimate, and five of them fill the default window. Take the film at a
   steady 20,000 kbps with `-p speed --latency 300ms`, and a viewer who quits at 41 s. One seek at 21 s
   to 150 gives 4,080 kbps and 2 switches. Six seeks 0.2 s apart from 20 s, to 100, 110 and so on up to
   150, give 3,231 kbps and 6 switches. With no latency, it's 4,340 and 4,328 kbps. Should the estimate
   leave out a request that never got past its wait?
3. **With a latency, abandoning can lengthen a stall and lower the quality too.** It leaves fewer
   bytes, but they wait again. Take two 2 s segments of 250,000 or 500,000 bytes, at a steady
   1,600 kbps with `--min-buffer 2s --latency 500ms`. `buffer,low=0,high=2` stalls for 1.000 s, and with
   `abandon` for 1.250 s. The ticket says that policies aren't told the latency, so this is likely meant.
4. **A quit at the very moment that the trace ends is ignored.** With the film, a 100 s trace and
   `100,quit,`, the trial is ended by "trace" and counts as cut short, though the viewer's whole session
   was covered. A video that ends at that moment isn't cut short. Should the quit count too?
5. **`abandon` is slow through a very long outage.** The film on 600 s at 4,000 kbps and then 85,800 s
   at 0, with `--every 10s --laps 1`, takes 12 s, and 0.1 s without the three `abandon` policies. It
   would only take minutes with days of outage or far more starts.

## 2027-01-09, at 8ad5e9b (a second look at the same code)
**One bug was found: a slow run.** No answer broke a written rule, and nothing panicked.

### The bug
**With `--every`, a viewer who pauses and never comes back makes a run take minutes.**

    awk 'BEGIN { print "duration,kbps"; while (n++ < 86400) print "1," 2000 + n * 7919 % 4999 }' > day.csv
    printf 'time,action,position\n100,pause,\n' > pause.csv
    tmp/main examples/film.csv day.csv --every 10s --laps 4 --viewer pause.csv

- **It should take about a second,** as README.md says of the film from every 10 s of a day's trace. A
  real viewer's log can end with a pause, and once the buffer has filled, no figure can change.
- **It took 118 s.** With `100,quit,` added to the viewer's file, it takes 0.2 s, and the report is the
  same except for "cut short". It also took 18 s with no `--laps`, and about 3 minutes with `--every 1s`
  and no `--laps`.

### What was tried
- 4,000 random command lines, with the printed explanations checked against the input files: about
  27,000 stalls and 240,000 choices, with their times, bytes, speeds and reasons. A quarter drew their
  sizes, times and speeds from the whole range that the limits allow. All agreed. The speed estimate
  and the buffer level were taken as printed.
- For 800 of those, the totals and the ranking's figures against a separate run from each start. All
  agreed. The ranking's order and the combined bitrate weren't checked.
- Other spellings of options and numbers, odd CSV, wide and right-to-left characters in names, file
  names that aren't UTF-8, the same pipe twice, and a closed output.
- Pauses and seeks during a stall and before the first picture, and buffers no longer than a segment.

### For the owner to decide
These follow the written rules, but could mislead a user. They're numbered on from the last review's.

6. **What's buffered when the viewer quits isn't wasted, though nobody will watch it.** Take the film at
   a steady 20,000 kbps with `-p speed`, and `30,quit,`. It downloads 33.7 MB, plays 15.4 MB and shows
   0.0% wasted. With `--max-buffer 240s` it downloads 75.0 MB, and still shows 0.0%. A seek to 100 just
   before the quit turns the first of those into 54.4%. The totals have no "buffered" column, so
   `--every` hides those bytes altogether. Should they count as wasted after a quit?
7. **A late action reaches only the policies that stalled more.** Take the film and the tunnel with
   `--laps 2`, and `260,seek,0`. The `abandon` policies have finished by then and ignore it, while the
   others watch the film again. `buffer` then shows 33.237 s stalled, and not 23.041 s, against
   `buffer,abandon`'s 10.474 s in both. The only sign is "watched". Should the report say when a trial
   missed some of the actions?
8. **A stall's explanation leaves out what the viewer did during it.** Take the film and the tunnel with
   `-p speed`, and `20,seek,60`. The first stall lasts 20.157 s. With `71,seek,108.5` as well, it's "for
   0.361 s", and with a pause from 75 to 85 it's "for 10.157 s". Both still say that the segment arrived
   about 20 s after the buffer ran out, and neither shows that seek or pause. Should they?
9. **Rounding a trace's rows keeps its length, but not its bytes.** Take rows of 0.0015 s that alternate
   between 1,600 and 0 kbps, and one 4 s segment of 400,000 bytes. As written, it would arrive after
   about 4 s. The startup is 2.999 s, or 6.000 s if the 0 comes first. This only matters if the rows are
   a few milliseconds long, and their speeds follow a pattern.
