# Reviews

## 2027-01-09, at cb1a05b (after `--latency`)
**No bug was found.**

### What was tried
- 10,000 random viewings with about 4,500 stalls, against a throwaway player that ticks through every
  millisecond. They mixed latency, starts, laps, seeks, pauses and every policy setting, and many were
  on a coarse grid so that events tied. Times, switches, bitrates, bytes and each stall's hindsight
  all agreed. That player was written after reading the code, so it may share a misreading.
- The edges of `--latency`, `--start`, `--every`, `--laps` and `--lead-up`, and repeated options.
- Files that were empty, cut short, doubled, not UTF-8 or in each other's places, a link, pipes, the
  report piped back in, and names with control characters or that look like options.
- 100,000 starts of the film with a latency (6 s), a trace with 1 ms rows, 5,000 traces, 2,000
  qualities, and the largest sizes and speeds. Nothing panicked.

### For the owner to decide
These follow the written rules, but could mislead or slow down a user.

1. **Without `--laps`, `--every` counts viewings that are only seconds long.**
   `examples/film.csv examples/tunnel.csv --every 10s` gives every policy a median stalled time of
   0.000 s, and ranks `hybrid` above `speed`. With `--laps 2`, the medians are 10 to 16 s and those two
   swap. The only sign is "cut short" (24 or 25 of 36) in the table above. Should the ranking warn too?
2. **With a latency, quick seeks make a fast network look dead.** A request that's cut off in its wait
   counts as 0 bytes in the estimate, and five of them fill the default window. Take the film at a
   steady 20,000 kbps with `-p speed --latency 300ms`, and a viewer who quits at 41 s. One seek at 21 s
   to 150 gives 4,080 kbps and 2 switches. Six seeks 0.2 s apart from 20 s, to 100, 110 and so on up to
   150, give 3,231 kbps and 6 switches. With no latency, it's 4,340 and 4,328 kbps. Should the estimate
   leave out a request that never got past its wait?
3. **With a latency, abandoning can lengthen a stall and lower the quality too.** It leaves fewer
   bytes, but they wait again. Take two 2 s segments of 250,000 or 500,000 bytes, at a steady
   1,600 kbps with `--min-buffer 2s --latency 500ms`. `buffer,low=0,high=2` stalls for 1.000 s, and with
   `abandon` for 1.250 s. The ticket says that policies aren't told the latency, so this is likely meant.
4. **A quit at the very moment that the trace ends is ignored.** With the film, a 100 s trace and
   `100,quit,`, the trial is ended by "trace" and counts as cut short, though the viewer's whole session
   was covered. A video that ends at that moment isn't cut short. Should the quit count too?
5. **`abandon` is slow through a very long outage.** The film on 600 s at 4,000 kbps and then 85,800 s
   at 0, with `--every 10s --laps 1`, takes 12 s, and 0.1 s without the three `abandon` policies. It
   would only take minutes with days of outage or far more starts.
