// The terms that the player's claims are written in, and the proof that a policy sees only the
// past. None of this runs in a trial.
part of player

spec fn end_of(request: Download, choice: Choice) -> Int { choice.at + request.elapsed }

// It's what was chosen. It missed all that the network carried in its wait, and has all that it
// carried since then, until it was complete.
spec fn follows_from(request: Download, choice: Choice, latency: Latency, speeds: [Speed]) -> Bool {
  end = end_of(request, choice)
  first_byte = min(choice.at + latency, end)
  request.segment == choice.segment
    and request.quality == choice.decision.quality
    and end <= speeds.size
    and request.missed == speeds[choice.at..first_byte].sum()
    and request.millibits == min(speeds[first_byte..end].sum(), request.size * 8000)
}

spec fn is_checked_now(request: Download, latency: Int) -> Bool {
  request.elapsed >= latency + 1000 and (request.elapsed - latency) % 1000 == 0
}

spec fn leaves_less(decision: Decision, request: Download, movie: Video) -> Bool {
  decision.quality < request.quality
    and movie.segments.get(request.segment)?.sizes.get(decision.quality) is some(size)
    and size < request.size - request.received()
}

// The trial had just these speeds, and only stopped short if the video ended or the viewer quit.
pub spec fn lived_through(trial: Player, speeds: [Speed]) -> Bool {
  trial.now <= speeds.size
    and trial.speeds == speeds[..trial.now]
    and (trial.now == speeds.size or trial.is_over())
}

// The trial didn't go on after any quit, up to and including the moment that its trace ran out.
pub spec fn heeded_quits(trial: Player, actions: [TimedAction], length: Int) -> Bool {
  every timed in actions {
    if timed.action is :quit and timed.at <= length { trial.is_over() and trial.now <= timed.at }
  }
}

// While the viewer does nothing, a pause counts all of the time or none, and the startup and a
// seek's wait end for good once anything is shown. Any other time without a picture is a stall.
spec fn counts_waits(before: Player, after: Player) -> Bool {
  is_waiting = after.phase is :starting | :seeking
  after.is_paused == before.is_paused
    and after.has_quit == before.has_quit
    and after.paused == before.paused + if before.is_paused { after.now - before.now } else { 0 }
    and (before.phase is :starting or after.startup == before.startup)
    and (before.phase is :seeking or after.seek_wait == before.seek_wait)
    and if is_waiting {
      after.phase == before.phase and after.buffer.position == before.buffer.position
    }
}

// `choices` begins with `earlier`, and none of the rest were made before the time `from`.
spec fn continues(choices: [Choice], earlier: [Choice], from: Int) -> Bool {
  earlier.size <= choices.size and every index, choice in choices {
    if index < earlier.size { choice == earlier[index] } else { choice.at >= from }
  }
}

// The choices so far and those that are due now. What matters is that it's worked out from the
// player alone, with no events to look at.
fn Player.choices_by_now(self) -> List<Choice> {
  var player = copy self
  player.react()
  player.choices
}

// To a proof, it's none if the call wouldn't return.
fn Player.after(self, event: Event) -> Player? {
  var player = copy self
  player.handle(event)
  player
}

spec fn replay(start: Player, events: [Event]) -> Player? {
  last = events.last() else return start
  (try replay(start, events[..events.size - 1])).after(last)
}

// A policy sees only the past. Whatever the future is, the choices up to and including the
// millisecond in which it begins are those that follow from the past alone.
pub proof fn future_is_unseen(start: Player, past: [Event], future: [Event]) {
  require future.first() is some(:elapse(_) | :idle(_))
  claim if replay(start, past) is some(present)
      and not present.is_over()
      and replay(start, past + future) is some(last) {
    last.now > present.now and continues(last.choices, present.choices_by_now(), present.now + 1)
  }

  if future.size > 1 { future_is_unseen(start, past, future[..future.size - 1]) }
}
