# buffer-trials

Drains and refills a video player's buffer over recorded network speeds. It compares quality
policies by startup delay, stalls, switches and wasted bytes, and explains each stall.

    stet build && cp tmp/main tmp/buffer-trials
    tmp/buffer-trials examples/film.csv examples/tunnel.csv --viewer examples/viewer.csv \
      -p speed -p speed,abandon --lead-up 2

Part of what that prints:

    policy         startup  stalls   stalled  seek wait  switches     bitrate    watched  ended by
    speed          0.200 s       2  35.681 s    2.639 s         7  3,275 kbps  166.480 s    viewer
    speed,abandon  0.200 s       1  10.118 s    2.639 s         7  2,643 kbps  192.043 s    viewer

    policy         downloaded    = played  + abandoned  + skipped  + buffered  wasted
    speed          81,395,618  63,291,747            0  8,849,443   9,254,428   22.2%
    speed,abandon  68,554,434  58,111,728    1,012,444  8,849,443     580,819   15.2%

    Stall 1 of 2 with speed: at 70.639 s for 20.157 s
      47.352 s  asks for segment 27 in 1080p (3,092 kbps), with 19.287 s buffered
                  why: it's the best that fits in 85% of the estimated 7,081 kbps
                  result: arrived after 3.909 s, at 3,164 kbps
      51.261 s  asks for segment 28 in 1080p (4,625 kbps), with 19.378 s buffered
                  why: it's the best that fits in 85% of the estimated 5,883 kbps
                  result: arrived after 39.535 s, at 468 kbps
      70.639 s  the buffer runs out, with 1,069,117 of 2,312,446 bytes received
      From 51.261 s until the stall, the network averaged 441 kbps.
      Asking then for segment 28 in 480p, and keeping to it, would have been in time.

An explanation also lists what the viewer did, both among those choices and during the stall. A seek
or a quit that ends the stall is the last action listed. Otherwise the list goes up to and including
the millisecond in which enough has arrived to play again, even if the player is paused.

With several traces it ends with totals for each policy. Their last column, "cut short", counts the
trials that ran out of trace, and so may have had more stalls to come. Those trials still count in the
other totals. `--summary` leaves out the explanations.

    tmp/buffer-trials examples/film.csv examples/tunnel.csv examples/cafe.csv --summary

It exits with 2 for a mistake in an option or a file, and with 3 if its output was lost. Giving
any option but `-p` twice is a mistake, and so is giving a setting twice in one policy, even with the
same value. A trace or a whole policy that's given twice is tried twice.

## Many starts
In one viewing, the tunnel always meets the same segment. These options work alone or together.

| Option | What it does |
|-|-|
| `--start TIME` | Begins the viewing that far into each trace, even inside a row. |
| `--laps N` | Wraps from the trace's end to its beginning. The trace then runs out after N times its length, wherever the viewing started. N is from 1 to 1,000. |
| `--every TIME` | Tries each policy from `--start`, or else 0, and again every TIME (1ms or more) that's before the trace's end. Laps add no starts. |

A start at or past the end of any trace is refused. So are laps that make a trace longer than
1,000,000 s, and more than 100,000 starts over all traces.

With `--every`, there are no tables for single viewings and no explanations. Each trace gets its
totals and a ranking, and several traces end with both tables for all of them together.

    tmp/buffer-trials examples/film.csv examples/tunnel.csv --every 10s --laps 2

That ranking begins:

    policy          waiting     bitrate  with a stall  median stalled      90th     worst  worst start
    buffer,abandon    4.12%  3,790 kbps            25        10.298 s  16.582 s  30.596 s    150.000 s
    hybrid,abandon    4.69%  3,918 kbps            26        10.474 s  22.703 s  30.596 s    150.000 s

- **Waiting** is all startup, stalled time and seek wait, as a share of that plus the time watched.
  The least comes first, and then the highest bitrate.
- **Median stalled**, **90th** and **worst** are of each viewing's total stalled time. With n viewings
  sorted from least, they're numbers n/2, 9n/10 and n, rounded up.
- **Worst start** is the earliest that gave the worst. To have its stalls explained, give it to
  `--start` on that trace, without `--every` and with the same other options.

## Latency
With `--latency TIME`, from 0 (the default) to 10s, every request receives nothing for that long, and
then gets the trace's speed. That includes the first, one after a seek, and one that replaces an
abandoned download. It works with all of the other options, and each trace's heading ends with it, as
in `Trace: t.csv, 4 starts, 2 laps, 0.300 s latency`.

- The trace, playback and the viewer go on meanwhile, and what the trace could have carried is lost.
  A seek or a pause that keeps a download doesn't restart its wait.
- The wait is part of a download's time, in the speed estimate and in its "result" line. With
  `--latency 250ms` at 1,600 kbps, 25,000 bytes arrive after 0.375 s, at 533 kbps.
- A request that a seek cuts off during its wait, or just as that ends, has measured nothing. It isn't
  in the estimate and takes no place in `window`, though explanations show it. One that got a
  millisecond further counts, even with 0 bytes.
- Policies aren't told the latency. With `abandon`, the first check is a second after the wait ends.
- In an explanation, "the network averaged" is the trace's speed, waits included. "Would have been in
  time" allows for one wait, so a fast network can still have no quality that's in time.

## The inputs
Each is a CSV file, with times in seconds. The ones in examples/ are made up.

| File | Header | Each row |
|-|-|-|
| VIDEO | `duration,240p,720p`, with your own qualities | a segment's length, and its bytes at each quality |
| TRACE | `duration,kbps` | a speed, and how long it lasts. 0 is an outage |
| `--viewer` | `time,action,position` | `20,seek,60`, `115,pause,`, `125,resume,` or `215,quit,` |

An action's time counts from the viewing's start, and a seek's position is in the video. A trial stops
when the video ends, the viewer quits or the trace runs out, and "ended by" says which. A quit at the
very moment that the trace runs out counts, unless the video ends then too. Other actions at that
moment are ignored, and aren't listed.

## The policies
With no `-p`, all three are tried, each with and without `abandon`.

| Policy | Chooses | Settings and defaults |
|-|-|-|
| `speed` | the best quality whose next segment would download as fast as it plays, at `safety` percent of the speed over the last `window` downloads | `safety=85`, `window=5` |
| `buffer` | the lowest quality with up to `low` seconds buffered, the highest from `high`, and even steps between | `low=5`, `high=20` |
| `hybrid` | the higher of those two, and then steps down until the download should take at most half of the buffer | all four |

Settings follow commas, as in `-p hybrid,abandon,safety=70,high=25`. With `abandon`, a download is
checked every second. If at that second's speed it would outlast the buffer, it's replaced by the
best lower quality that wouldn't, or else the smallest, provided that this leaves less to fetch.

The player fetches one segment at a time, whenever no more than `--max-buffer` (30s) is buffered. It
starts or resumes when it has `--min-buffer` (4s), or the rest of the video.

`low` has to be below `high`, and a `high` above `--max-buffer` is refused. If `--max-buffer` is under
20 s, it's the default `high`, and a quarter of it, rounded down to the millisecond, is the default
`low`. Giving one level doesn't move the other's default. The report's names leave out settings that
have their defaults, but under 20 s they show both levels, as in `buffer,low=2,high=8`.

## The figures
- A **stall** begins when the buffer runs out during playback. Any wait before the first picture is
  **startup**, and a later one after a seek is **seek wait**. Paused time is in none of them. `>`
  marks a startup that never ended.
- A **switch** is a change of quality on screen. **Bitrate** is the mean of the qualities' average
  bitrates, weighted by their time on screen.
- A segment's bytes are **played** once any of it is shown. They're **abandoned** if the policy gave
  up on them, **skipped** if a seek dropped them unseen, and **buffered** if they were waiting or
  downloading at the end. **Wasted** is the share that was abandoned or skipped, or that was buffered
  when the viewer quit. What's buffered when the trace runs out isn't, since it might have been watched.

## What's proved, and what's tested
Each rule on the left is proved for every input, unless the program panics. Indexes and overflow are
checked at run time, and it isn't proved that those checks never fail.

The rules rely on some jobs that are only tested:
- reading the files and most of the options, and putting the qualities in order
- handing each of the viewer's actions to the player, once and at its time, apart from missing no quit
- counting switches, working out bitrates, and adding up several viewings
- wording the explanations, choosing the actions that they list, and all printing

With `--start` or `--laps`, "the trace" below is the one that's been cut and repeated.

| Proved | Only tested |
|-|-|
| **A policy sees only the past.** After the same speeds and actions, its choices up to and including that millisecond are the same whatever comes next. | That splitting a trace's row in two changes nothing. |
| **A segment is shown only after every byte of it has arrived.** Downloads run one at a time, and each gets just what the trace carried once its latency had passed, up to its size. | That a download ends in the first millisecond that it could. |
| **No byte of a request arrives before its wait is over.** Every request waits for the same latency, counted from when it was made, whatever the viewer does. A download can only be abandoned 1, 2, 3 or more whole seconds after that wait. | That a latency of 0 changes only the headings, that `abandon` never misses a check, and that the estimate and the "result" line include the wait. |
| **Downloaded bytes equal played, abandoned, skipped and buffered bytes exactly.** They're the sum of what each download received. A segment's bytes are played when it's first shown, the abandoned bytes are just those of the downloads that a policy gave up, and the wasted bytes are all that are neither played nor buffered, unless the viewer quit. **After a quit, every downloaded byte is either played or wasted.** | The wasted percentage. |
| **No waiting is hidden.** Startup, playing, pauses, seek waits and stalls add up to the trial's length, which is the trace's unless the video ends or the viewer quits. Startup is all of the unpaused time before the first picture, and no more. Paused time is only counted during a pause, and seek wait between a seek and the next picture. | That playback and requests begin as soon as they're due, and which stall a millisecond belongs to. |
| **No quit is missed.** A trial has ended by the time of any quit, even one just as the trace runs out, and so isn't counted as cut short. | That other actions at that moment are ignored, and that "ended by" is "video" if the video ends then too. |
| **A request that never got past its wait doesn't change the speed estimate.** The estimate is taken from just the last `window` requests that did. | Working out the estimate from those. |
| **Abandoning leaves fewer bytes to fetch,** though with a latency they may take longer. The download is replaced at once, by the same segment in a lower quality. At a check during playback, `abandon` gives up if, and only if, the download looks late and a lower quality leaves fewer bytes. | The speed and buffer level that a check uses, which lower quality it takes, and that the player acts on it. |
| **"Would have been in time" is true of the late segment.** The quality is the highest that would have arrived by the stall, if the first try had asked for it and kept to it. If there's none, none would have. Later segments could still be late. The network's average counts all that the trace carried from that try until the stall. | Dividing for that average. |
| **`speed` picks the best quality that would keep up** at `safety` percent of the estimated speed, or else the lowest. `hybrid` picks the lowest, or one that should download in half of the buffered time. | The estimate, the buffer level, the rest of `buffer`'s and `hybrid`'s picks, and that the player requests what was picked. |
| **No trial runs with a `high` above `--max-buffer`,** whether it was given or is a default. A request that `buffer` makes with a full buffer is for the highest quality, unless it replaces an abandoned one. | The defaults' values, that every `high` that fits is accepted, and that a policy's name reads back as that policy. |
| **No setting is replaced by a later one.** A policy that has the same setting twice is never accepted. | That each setting is then used, and that an option that's given twice is refused. |
| **A viewing gets just the speeds of its trace, cut and repeated,** millisecond for millisecond. It begins with a new player, so nothing carries over. | That its figures are those from a file that's cut by hand, and that it doesn't pay for rows and laps that it never reaches, or that pass while it's paused with nothing to download. |
| **The starts are evenly spaced from the first, and go on for just as long as the trace does.** Valid values of `--start`, `--every` and `--laps` are refused if, and only if, the start is too late, the laps are too long or there are too many starts. | That each start is tried once. |
| **The ranking has every policy once,** by least waiting, then highest bitrate, then the order given. The median, 90th and worst are picked correctly from the viewings' stalled times. The worst start is that of a viewing that stalled longest, with ties going to the first trace and the earliest start. | Working out and rounding waiting and bitrate, recording each viewing's stalled time and start, filling in the table, and that a worst start gives the same time with `--start`. |

The main test runs the whole command on random files and options, with one to five qualities, up to
three traces and up to six policies. Its output has to match, byte for byte, a report that's worked
out from a separate player that ticks through every millisecond. A second run adds `--start`,
`--laps` and `--every`, and gives that player traces that are cut and repeated row by row. A third
adds `--latency` and quick seeks, and in a fourth the viewer acts during a stall. Those traces last under
40 seconds, with up to three laps, so the limits, the refusals and exact ties have fixed tests. Random
viewings are also rerun with a different future, from their worst starts, and with a pause over millions
of rows.

A script checks the samples above, and runs a million seconds of trace against half a million
segments, with and without a latency, which takes a few seconds and about 500 MB. It also runs 100,000
starts, and the film from every 10 s of a day's trace, which takes about a second, even with a long pause.
