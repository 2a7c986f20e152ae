# Notes

## Open questions
- **What happens when a trace is shorter than the viewing?** The spec doesn't say. The trial stops
  there and says so, since repeating the trace or holding its last speed would make up a network.
- **Is a segment that was only partly watched "played"?** Here all of its bytes are, because a
  video's bytes aren't spread evenly over a segment.
- **Is a download that a seek cuts off "abandoned" or "skipped"?** Here it's skipped, so that
  "abandoned" measures only what the policy gave up.

## Rules that must always hold
1. A policy sees only the past: what the network or the viewer does later never changes a choice.
2. A segment plays only after it has fully arrived, and it never arrives faster than the trace allows.
3. Downloaded bytes equal played, abandoned, skipped and still-buffered bytes exactly.
4. No waiting is hidden: every millisecond is startup, playing, paused, a seek's wait or a stall.
5. Abandoning a download always leaves less to fetch than carrying on would.
6. When the report says that another quality would have arrived in time, it would have.
