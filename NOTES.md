# Notes

## Open questions
None.

## Rules that must always hold
1. A policy sees only the past: what the network or the viewer does later never changes a choice.
2. A segment plays only after it has fully arrived, and it never arrives faster than the trace allows.
3. Downloaded bytes equal played, abandoned, skipped and still-buffered bytes exactly.
4. No waiting is hidden: every millisecond is startup, playing, paused, a seek's wait or a stall.
   Until the first picture, it's startup or paused.
5. Abandoning a download always leaves less to fetch than carrying on would.
6. When the report says that another quality would have arrived in time, it would have.
7. No trial runs with a `high` above `--max-buffer`.
8. A policy's name in the report, given back to `-p` with the same other options, is that same policy.
9. No file, option or setting that's given is silently replaced by a later one.
10. Each viewing gives just the figures that a trace file would if it were cut and repeated by hand.
    Nothing carries over from another viewing, or from before its start.
11. A worst start, given to `--start` on its trace without `--every` and with the same other options,
    shows that same stalled time.
12. A viewing doesn't pay, in time or memory, for rows and laps that it never reaches, nor for those
    that pass while it's paused with nothing to download.
13. No byte of a request arrives before its wait is over.
14. `--latency 0ms` changes only the traces' headings.
15. After a quit, every downloaded byte is either played or wasted.
16. A request that never got past its wait doesn't change the speed estimate.

## Other rules
- Times are rounded to the millisecond, with a half going up, and speeds to the bit per second.
  In a video or a trace it's each row's end that's rounded, so errors don't add up, and equal rows
  may differ by a millisecond. A row under 0.001 s is refused unless it rounds to that and gets a
  millisecond of its own.
- `--max-buffer` is rounded before it sets a default or is compared with a `high`, so 19.9995s is 20 s.
- In the report, kbps and the wasted percentage are rounded half up, and a mean startup is rounded
  down to the millisecond. A control character in a name is printed as U+FFFD.
- To keep the arithmetic exact in 64 bits, a video or a trace lasts at most 1,000,000 seconds, a
  segment has at most 10^12 bytes, a speed is at most 10^8 kbps, and `safety` and `window` are at
  most 1,000. Anything more is refused.
- Qualities are ranked by their average bitrate, whatever the order of their columns. Only an exact
  tie is left in that order.
- A download ends on a whole millisecond.
- `--latency` is checked against 0 and 10s as it's written, and then rounded, so 10.0004s is refused.
- "The network averaged" is the trace's own average from the first try at the late segment until the
  stall, and so includes what it could have carried during the waits.
- "Would have been in time" is about one request, made at that first try and kept to. It waits once,
  however many tries the policy made.
- Within a millisecond, a segment arrives first, then the viewer acts, and then the policy chooses.
  So a segment that arrives just as it's needed isn't a stall.
- The first segment is fetched in the lowest quality. Downloads that were abandoned or cut off count
  toward the speed estimate if they got past their wait, and time with nothing to download doesn't.
- While the player is waiting or paused, a download isn't abandoned if it should end within one
  segment's length.
- A seek keeps the buffer if it lands in a buffered segment or the next one. Nothing is kept behind
  the playhead's segment, so going further back downloads again.
- A download that a seek cuts off is skipped, so "abandoned" measures only what the policy gave up.
- Every seek ends a stall, even one into the segment that the stall is waiting for. The rest of that
  wait is seek wait.
- A segment that's partly watched is wholly played, since its bytes aren't spread evenly over it.
- A trial stops when its trace ends, or with `--laps N` after N times the trace's length, wherever it
  started. The totals count such a trial as cut short, and it's included in every other figure.
- `--start` and `--every` are checked against 0 and 1ms as they're written, and then each is rounded
  to the millisecond, so the starts are evenly spaced. They're places in the rounded trace.
- The viewer's actions, and the times in explanations, count from the viewing's start.
- A start at or past the end of any trace is refused, even with `--laps`. So are laps that make a
  trace longer than 1,000,000 s, and more than 100,000 starts over all traces. Laps add no starts.
- A heading writes its starts and laps with commas, as it does segments: `8,640 starts, 1,000 laps`.
- With `--every`, policies are ranked by the least waiting and then the highest bitrate, both as
  printed, with `-` counting as 0, and then in the order given. A tie for the worst start goes to the
  trace that was given first, and then to the earliest start.
- Actions that are out of order, or a seek to the video's end or beyond, are refused. Actions after
  the trial has ended are ignored, and so are a second pause and a resume with no pause, though an
  explanation lists those two like any other action.
- `--help` prints the help however often it's given.
- A setting that a policy wouldn't use is refused, and so is a video whose only quality is "kbps",
  which is taken for a trace.
- Explanations number the segments from 1, and show every try at the late segment before the stall,
  even if that's more than `--lead-up`. Their hindsight is about that one segment only.
