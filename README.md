# buffer-trials

This command shows playback engineers how a video player's quality policy behaves on a real network,
such as when a train enters a tunnel. It plays a video over recorded network speeds, once for each
policy. It then compares the policies by startup delay, stalls, switches of quality and wasted bytes,
and explains the choices that led to each stall.

## The three files
Each input is a CSV file, with its times in seconds. The ones in examples/ are made up.

**The video** has a row for each segment, which gives its length and then its bytes at each quality.
You name the qualities in the header.

    duration,240p,480p,720p,1080p
    4,179415,518959,1112237,2332171

**A trace** is a recording of the network. Each row gives a length of time and the speed during it, and
a speed of 0 is an outage. You can give several traces.

    duration,kbps
    15,7200

**The viewer's file** is optional, and lists when the viewer seeks, pauses, resumes or quits. An action's
time counts from the start of the viewing, and a seek's position is a place in the video.

    time,action,position
    20,seek,60
    115,pause,
    125,resume,
    215,quit,

## Comparing policies
From the top of the project, these commands build the program and compare two policies in a tunnel.

    stet build && cp tmp/main tmp/buffer-trials
    tmp/buffer-trials examples/film.csv examples/tunnel.csv --viewer examples/viewer.csv \
      -p speed -p speed,abandon --lead-up 2

Here is part of what that prints:

    policy         startup  stalls   stalled  seek wait  switches     bitrate    watched  ended by
    speed          0.200 s       2  35.681 s    2.639 s         7  3,275 kbps  166.480 s    viewer
    speed,abandon  0.200 s       1  10.118 s    2.639 s         7  2,643 kbps  192.043 s    viewer

    policy         downloaded    = played  + abandoned  + skipped  + buffered  wasted
    speed          81,395,618  63,291,747            0  8,849,443   9,254,428   22.2%
    speed,abandon  68,554,434  58,111,728    1,012,444  8,849,443     580,819   15.2%

    Stall 1 of 2 with speed: at 70.639 s for 20.157 s
      47.352 s  asks for segment 27 in 1080p (3,092 kbps), with 19.287 s buffered
                  why: it's the best that fits in 85% of the estimated 7,081 kbps
                  result: arrived after 3.909 s, at 3,164 kbps
      51.261 s  asks for segment 28 in 1080p (4,625 kbps), with 19.378 s buffered
                  why: it's the best that fits in 85% of the estimated 5,883 kbps
                  result: arrived after 39.535 s, at 468 kbps
      70.639 s  the buffer runs out, with 1,069,117 of 2,312,446 bytes received
      From 51.261 s until the stall, the network averaged 441 kbps.
      Asking then for segment 28 in 480p, and keeping to it, would have been in time.

Each row is a *trial*, which is one policy's attempt at one viewing. Here, abandoning slow downloads
saved about 25 seconds of stalls, at the cost of a lower bitrate. `--help` lists all of the options.

## The policies
Name each policy with `-p`. If you name none, all three are tried, each with and without `abandon`.

- **`speed`** estimates the network's speed from the last `window` downloads (5 by default), and counts
  on `safety` percent of that (85). It takes the best quality whose next segment would then download as
  fast as it plays.
- **`buffer`** takes the lowest quality with up to `low` seconds buffered (5), and the highest from
  `high` seconds (20). It climbs in even steps between them.
- **`hybrid`** has all four settings. It takes the higher of those two choices, and then steps down
  until the download should take at most half of the buffered time.

Settings follow commas, as in `-p hybrid,abandon,safety=70,high=25`. With `abandon`, a download is
checked every second. If at that second's speed it would outlast the buffer, it's replaced by the
best lower quality that wouldn't, or else the smallest, provided that this leaves less to fetch.

The player fetches one segment at a time, whenever no more than `--max-buffer` (30s) is buffered. It
starts or resumes when it has `--min-buffer` (4s), or the rest of the video.

`low` has to be below `high`, and a `high` above `--max-buffer` is refused. If `--max-buffer` is under
20 s, it's the default `high`, and a quarter of it, rounded down to the millisecond, is the default
`low`. Giving one level doesn't move the other's default. The report's names leave out settings that
have their defaults, but under 20 s they show both levels, as in `buffer,low=2,high=8`.

## Reading the report
### The figures
- A **stall** begins when the buffer runs out during playback. Any wait before the first picture is
  **startup**, and a later one after a seek is **seek wait**. Paused time is in none of them. `>`
  marks a startup that never ended.
- A **switch** is a change of quality on screen. **Bitrate** is the mean of the qualities' average
  bitrates, weighted by their time on screen.
- A trial stops when the video ends, the viewer quits or the trace runs out, and **ended by** says
  which. Later actions are ignored. A quit at the very moment that the trace runs out counts, unless
  the video ends then too. Other actions at that moment are ignored, and aren't listed.
- A segment's bytes are all **played** once any of it is shown. They're **abandoned** if the policy gave
  up on them, **skipped** if a seek dropped them unseen or cut their download off, and **buffered** if
  they were waiting or downloading at the end.
- **Wasted** is the share that was abandoned or skipped, or that was buffered when the viewer quit.
  What's buffered when the trace runs out isn't wasted, since it might have been watched.

### The explanations
An explanation shows the last `--lead-up` choices (4) before a stall, and `--summary` leaves the
explanations out. Each also lists what the viewer did, both among those choices and during the stall. A
seek or a quit that ends the stall is the last action listed. Otherwise the list goes up to and including
the millisecond in which enough has arrived to play again, even if the player is paused.

The last two lines look back from the stall to the first try at the late segment. "The network averaged"
is the trace's own speed over that time. "Would have been in time" names the highest quality that would
have arrived, if that first try had asked for it and kept to it. Later segments could still be late.

### Several traces
With several traces, the report ends with totals for each policy. Their last column, **cut short**,
counts the trials that ran out of trace, and so may have had more stalls to come. Those trials still
count in the other totals.

    tmp/buffer-trials examples/film.csv examples/tunnel.csv examples/cafe.csv --summary

### Mistakes
The command exits with 2 for a mistake in an option or a file, and with 3 if its output was lost. Giving
any option but `-p` twice is a mistake, and so is giving a setting twice in one policy, even with the
same value. A trace or a whole policy that's given twice is tried twice.

## Many starts
In one viewing, the tunnel always meets the same segment. Three options, which work alone or together,
let you try other places in the trace.

- `--start TIME` begins the viewing that far into each trace, even inside a row.
- `--laps N`, from 1 to 1,000, wraps from the trace's end to its beginning. The trace then runs out
  after N times its length, wherever the viewing started.
- `--every TIME`, which is 1ms or more, tries each policy from `--start`, or else from 0. It starts
  again that often until the trace's end. Laps add no starts.

A start at or past the end of any trace is refused, even with `--laps`. So are laps that make a trace
longer than 1,000,000 s, and more than 100,000 starts over all traces.

With `--every`, there are no tables for single viewings and no explanations. Each trace gets its
totals and a ranking, and several traces end with both tables for all of them together.

    tmp/buffer-trials examples/film.csv examples/tunnel.csv --every 10s --laps 2

That ranking begins:

    policy          waiting     bitrate  with a stall  median stalled      90th     worst  worst start
    buffer,abandon    4.12%  3,790 kbps            25        10.298 s  16.582 s  30.596 s    150.000 s
    hybrid,abandon    4.69%  3,918 kbps            26        10.474 s  22.703 s  30.596 s    150.000 s

- **Waiting** is all startup, stalled time and seek wait, as a share of that plus the time watched.
  The least waiting comes first. A tie goes to the highest bitrate, and then to the order given.
- **Median stalled**, **90th** and **worst** are of each viewing's total stalled time. With n viewings
  sorted from least, they're numbers n/2, 9n/10 and n, rounded up.
- **Worst start** is where the worst viewing began. A tie goes to the trace that was given first, and
  then to the earliest start. To have its stalls explained, give it to `--start` on that trace, without
  `--every` and with the same other options.

## Latency
With `--latency TIME`, from 0 (the default) to 10s, every request receives nothing for that long, and
then gets the trace's speed. That includes the first, one after a seek, and one that replaces an
abandoned download. It works with all of the other options, and each trace's heading ends with it, as
in `Trace: t.csv, 4 starts, 2 laps, 0.300 s latency`.

- The trace, playback and the viewer go on meanwhile, and what the trace could have carried is lost.
  A seek or a pause that keeps a download doesn't restart its wait.
- The wait is part of a download's time, in the speed estimate and in its "result" line. With
  `--latency 250ms` at 1,600 kbps, 25,000 bytes arrive after 0.375 s, at 533 kbps.
- A request that a seek cuts off during its wait, or just as that ends, has measured nothing. It isn't
  in the estimate and takes no place in `window`, though explanations show it. One that got a
  millisecond further counts, even with 0 bytes.
- Policies aren't told the latency. With `abandon`, the first check is a second after the wait ends.
  A replacement has fewer bytes to fetch but waits again, so it can lengthen a stall.
- In an explanation, "the network averaged" includes what the trace could have carried during the waits.
  "Would have been in time" allows for one wait, however many tries the policy made. So a fast network
  can still have no quality that's in time.

## Limits
- **Without `--laps`, `--every` counts viewings that last only seconds,** since a late start soon runs
  out of trace. That can change the ranking. Without `--laps 2`, the example above gives every policy a
  median of 0.000 s, and `hybrid` and `speed` change places. A large "cut short" is the sign of it.
- **An action reaches only the policies that haven't finished by then,** so a late one can make a
  comparison unfair. After a late seek to the beginning, a policy that stalled more watches the video
  again, while one that had finished doesn't. Check that "watched" is about the same for each.
- **`abandon` is slow through hours of outage from thousands of starts.** On a day's trace that's nearly
  all outage, `--every 10s --laps 1` takes about 12 s, and 0.1 s without the `abandon` policies.
- **Rounding a trace's rows keeps its length, but can change its bytes** when rows last only a few
  milliseconds. If rows of 0.0015 s alternate between 1,600 and 0 kbps, a segment that should take 4 s
  takes 3 s or 6 s, depending on which row comes first.

## What's proved, and what's only tested
Each rule in bold is proved for every input, unless the program panics. Indexes and overflow are checked
as it runs, and it isn't proved that those checks never fail. With `--start` or `--laps`, "the trace"
here is the one that's been cut and repeated.

All of the rules rely on some jobs that are only tested. These are reading the files and most of the
options, putting the qualities in order, and handing each of the viewer's actions to the player once and
at its time. So are counting switches, working out bitrates, adding up several viewings, wording the
explanations, choosing the actions that they list, and all printing.

### Downloads and playback
**A segment is shown only after every byte of it has arrived.** Downloads run one at a time, and each
gets just what the trace carried after its wait, up to its size. It's only tested that a download ends
in the first millisecond that it could.

**No byte of a request arrives before its wait is over.** Every request waits for the same latency,
counted from when it was made, whatever the viewer does. It's only tested that a latency of 0 changes
nothing but the headings, and that the estimate and the "result" line include the wait.

**Downloaded bytes equal played, abandoned, skipped and buffered bytes exactly.** They're the sum of
what each download received. A segment's bytes are played when it's first shown, and the abandoned bytes
are just those of the downloads that a policy gave up.

**After a quit, every downloaded byte is either played or wasted.** Without a quit, the wasted bytes are
those that are neither played nor buffered. Turning them into a percentage is only tested.

**No waiting is hidden.** Startup, playing, pauses, seek waits and stalls add up to the trial's length,
which is the trace's unless the video ends or the viewer quits. Startup is just the unpaused time before
the first picture. Paused time is counted only during a pause, and seek wait only between a seek and the
next picture. It's only tested that playback and requests begin as soon as they're due, and that a
stalled millisecond is added to the right stall.

**No quit is missed.** A trial has ended by the time of any quit, even one just as the trace runs out,
and so isn't counted as cut short. It's only tested that other actions at that moment are ignored, and
that "ended by" says "video" if the video ends then too.

### The policies' choices
**A policy sees only the past.** After the same speeds and actions, its choices up to and including that
millisecond are the same, whatever comes next. It's only tested that splitting a trace's row in two
changes nothing.

**A request that never got past its wait doesn't change the speed estimate.** A policy is shown just the
last `window` requests that did get past it. Working out the estimate from those is only tested.

**`speed` picks the best quality that would keep up** at `safety` percent of the estimated speed, or
else the lowest. `hybrid` picks the lowest, or one that should download in half of the buffered time.
The rest of `hybrid`'s and `buffer`'s choices are only tested. It's also only tested that a policy is
told the right buffer level, and that the player requests what was picked.

**Abandoning leaves fewer bytes to fetch.** The download is replaced at once, by the same segment in a
lower quality. That only happens 1, 2, 3 or more whole seconds after its wait. At a check during
playback, `abandon` gives up if, and only if, the download looks late and a lower quality leaves fewer
bytes. It's only tested that no check is missed, that a check uses the right speed and buffer level,
that it takes the right lower quality, and that the player acts on it.

**No trial runs with a `high` above `--max-buffer`,** whether it was given or is a default. A request
that `buffer` makes with a full buffer is for the highest quality, unless it replaces an abandoned one.
It's only tested that the defaults have the values above, that every `high` that fits is accepted, and
that a policy's name reads back as that policy.

**A policy that has the same setting twice is never accepted.** It's only tested that each setting is
then used, and that an option that's given twice is refused.

### Explanations, starts and rankings
**"Would have been in time" is true of the late segment.** The quality is the highest that would have
arrived by the stall, and if none is named, none would have. The bits behind "the network averaged" are
all that the trace carried from the first try until the stall. Dividing them by that time, to get the
speed that's printed, is only tested.

**A viewing gets just the speeds of its trace, cut and repeated,** millisecond for millisecond. It
begins with a new player, so nothing carries over. It's only tested that its figures match those from a
file that's cut by hand, and that it spends no time on rows and laps that it never reaches, or that pass
while it's paused with nothing to download.

**The starts are evenly spaced from the first, and go on for just as long as the trace does.** Valid
values of `--start`, `--every` and `--laps` are refused if, and only if, the start is too late, the laps
are too long or there are too many starts. It's only tested that each start is tried once.

**The ranking has every policy once,** by least waiting, then highest bitrate, then the order in which
the policies were given. The median, 90th and worst are picked correctly from the viewings' stalled
times, and so is the worst start, with its ties. Recording those times and starts, working out and
rounding waiting and bitrate, and filling in the table are only tested. It's also only tested that a
worst start, given to `--start`, shows the same stalled time.

### How it's tested
The main tests run the whole command on random files and options, with one to five qualities, up to three
traces and up to six policies. Its output has to match, byte for byte, a report that's worked out from a
separate, slow player that ticks through every millisecond. They also try starts and laps, a latency with
quick seeks, and a viewer who acts during a stall. Those traces last under 40 seconds, with up to three
laps, so the limits, the refusals and exact ties have fixed tests. Random viewings are also rerun with a
different future, from their worst starts, and with a pause over millions of rows.

A script checks the samples above, and runs a million seconds of trace against half a million segments,
with and without a latency. That takes a few seconds and about 500 MB. It also runs 100,000 starts, and
the film from every 10 s of a day's trace, which takes about a second, even with a long pause.

## Working on it
`stet prove` proves the claims, and `stet test --scripts` runs the tests and that script, test/run.sh.
NOTES.md has the rules that must always hold, and the finer ones that this page leaves out.

To follow a run, read src/main.stet, src/study.stet and then src/player.stet. The tests of the whole
command are in src/command/, with a file for each subject and their helpers in helpers.tests. The slow
player is in src/model.tests, and its random inputs come from src/worlds.tests and src/sessions.tests.
