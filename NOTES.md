# Notes

## Open questions
None.

## Rules that must always hold
1. A policy sees only the past: what the network or the viewer does later never changes a choice.
2. A segment plays only after it has fully arrived, and it never arrives faster than the trace allows.
3. Downloaded bytes equal played, abandoned, skipped and still-buffered bytes exactly.
4. No waiting is hidden: every millisecond is startup, playing, paused, a seek's wait or a stall.
   Until the first picture, it's startup or paused.
5. Abandoning a download always leaves less to fetch than carrying on would.
6. When the report says that another quality would have arrived in time, it would have.
7. No trial runs with a `high` above `--max-buffer`.
8. A policy's name in the report, given back to `-p` with the same other options, is that same policy.
9. No file, option or setting that's given is silently replaced by a later one.

## Other rules
- Times are rounded to the millisecond, with a half going up, and speeds to the bit per second.
  In a video or a trace it's each row's end that's rounded, so errors don't add up, and equal rows
  may differ by a millisecond. A row under 0.001 s is refused unless it rounds to that and gets a
  millisecond of its own.
- `--max-buffer` is rounded before it sets a default or is compared with a `high`, so 19.9995s is 20 s.
- In the report, kbps and the wasted percentage are rounded half up, and a mean startup is rounded
  down to the millisecond. A control character in a name is printed as U+FFFD.
- To keep the arithmetic exact in 64 bits, a video or a trace lasts at most 1,000,000 seconds, a
  segment has at most 10^12 bytes, a speed is at most 10^8 kbps, and `safety` and `window` are at
  most 1,000. Anything more is refused.
- Qualities are ranked by their average bitrate, whatever the order of their columns. Only an exact
  tie is left in that order.
- A request has no latency, and a download ends on a whole millisecond.
- Within a millisecond, a segment arrives first, then the viewer acts, and then the policy chooses.
  So a segment that arrives just as it's needed isn't a stall.
- The first segment is fetched in the lowest quality. Downloads that were abandoned or cut off count
  toward the speed estimate, and time with nothing to download doesn't.
- While the player is waiting or paused, a download isn't abandoned if it should end within one
  segment's length.
- A seek keeps the buffer if it lands in a buffered segment or the next one. Nothing is kept behind
  the playhead's segment, so going further back downloads again.
- A download that a seek cuts off is skipped, so "abandoned" measures only what the policy gave up.
- Every seek ends a stall, even one into the segment that the stall is waiting for. The rest of that
  wait is seek wait.
- A segment that's partly watched is wholly played, since its bytes aren't spread evenly over it.
- A trial stops when its trace ends, since repeating the trace or holding its last speed would make
  up a network. The totals count such a trial as cut short, and include it in every other figure.
- Actions that are out of order, or a seek to the video's end or beyond, are refused. Actions after
  the trial has ended are ignored, and so are a second pause and a resume with no pause.
- `--help` prints the help however often it's given.
- A setting that a policy wouldn't use is refused, and so is a video whose only quality is "kbps",
  which is taken for a trace.
- Explanations number the segments from 1, and show every try at the late segment before the stall,
  even if that's more than `--lead-up`. Their hindsight is about that one segment only.
