# Notes

## Rules that must always hold
1. A policy sees only the past: what the network or the viewer does later never changes a choice.
2. A segment plays only after it has fully arrived. No byte of it arrives before its request's wait is
   over, or faster than the trace allows.
3. Downloaded bytes equal played, abandoned, skipped and still-buffered bytes exactly. After a quit,
   every one of them is either played or wasted.
4. No waiting is hidden: every millisecond is startup, playing, paused, a seek's wait or a stall.
   Until the first picture, it's startup or paused.
5. Abandoning a download always leaves less to fetch than carrying on would.
6. When the report says that another quality would have arrived in time, it would have.
7. No trial runs with a `high` above `--max-buffer`.
8. A policy's name in the report, given back to `-p` with the same other options, is that same policy.
9. No file, option or setting that's given is silently replaced by a later one.
10. Each viewing gives just the figures that a trace file would if it were cut and repeated by hand.
    Nothing carries over from another viewing, or from before its start.
11. A worst start, given to `--start` on its trace without `--every` and with the same other options,
    shows that same stalled time.
12. A viewing doesn't pay, in time or memory, for rows and laps that it never reaches, nor for those
    that pass while it's paused with nothing to download.
13. A request that never got past its wait doesn't change the speed estimate.

## Other rules
These are the ones that neither SPEC.md nor README.md gives.

### Reading the inputs
- Times are rounded to the millisecond, with a half going up, and speeds to the bit per second.
  In a video or a trace it's each row's end that's rounded, so errors don't add up, and equal rows
  may differ by a millisecond. A row under 0.001 s is refused unless it rounds to that and gets a
  millisecond of its own.
- `--latency`, `--start` and `--every` are checked against their ranges as they're written, so a
  latency of 10.0004s is refused. Then each is rounded, so the starts are evenly spaced places in the
  rounded trace.
- `--max-buffer` is rounded before it sets a default or is compared with a `high`, so 19.9995s is 20 s.
- To keep the arithmetic exact in 64 bits, a video or a trace lasts at most 1,000,000 seconds, a
  segment has at most 10^12 bytes, a speed is at most 10^8 kbps, and `safety` and `window` are at
  most 1,000. Anything more is refused.
- Qualities are ranked by their average bitrate, whatever the order of their columns. Only an exact
  tie is left in that order.
- These are refused: actions that are out of order, a seek to the video's end or beyond, a setting
  that a policy wouldn't use, and a video whose only quality is "kbps", which is taken for a trace.
- `--help` prints the help however often it's given.

### Playing
- A download ends on a whole millisecond. Within a millisecond, a segment arrives first, then the
  viewer acts, and then the policy chooses. So a segment that arrives just as it's needed isn't a stall.
- The first segment is fetched in the lowest quality.
- Downloads that were abandoned or cut off count toward the speed estimate if they got past their
  wait, and time with nothing to download doesn't.
- While the player is waiting or paused, a download isn't abandoned if it should end within one
  segment's length.
- A seek keeps the buffer if it lands in a buffered segment or the next one. Nothing is kept behind
  the playhead's segment, so going further back downloads again.
- Every seek ends a stall, even one into the segment that the stall is waiting for. The rest of that
  wait is seek wait.
- A second pause and a resume with no pause are ignored, though an explanation lists them like any
  other action.

### The report
- Kbps and the wasted percentage are rounded half up, and a mean startup is rounded down to the
  millisecond.
- A control character in a name is printed as U+FFFD.
- A heading writes its starts and laps with commas, as it does segments: `8,640 starts, 1,000 laps`.
- The ranking compares waiting and bitrate as they're printed, with `-` counting as 0.
- Explanations number the segments from 1, and count times from the viewing's start. They show every
  try at the late segment before the stall, even if that's more than `--lead-up`.
