// Advances downloads and playback together. A Player never holds the trace. It's handed one
// event at a time, and all of its decisions are made in `react`, which isn't told the speed.
// What only its claims and proofs use is in player_claims.stet.
part player_claims

import ./buffer { Buffer }
import ./download { Attempt, Download, Outcome, millibits_per_byte }
import ./meter { Meter }
import ./network { Stretch }
import ./policy { Decision, Policy, View }
import ./routes { Gap }
import ./timeline { Event, Timeline }
import ./units { Latency, Millis, Span, Speed }
import ./video { Video }
import ./viewer { Action, TimedAction }

pub data Settings {
  min_buffer: Span,      // Playback starts or resumes when this much is buffered.
  max_buffer: Span,      // Nothing is requested while more than this is buffered.
  latency: Latency = 0,  // Each request waits this long for its first byte.
} where min_buffer <= max_buffer

// In each phase but `playing`, the player is waiting for its buffer to fill.
pub type Phase = starting | playing | seeking | stalled

// What stopped a trial.
pub type Ending = video | viewer | trace

// A request that the policy made, and what it knew then.
pub data Choice { at: Millis, segment: Size, level: Millis, estimate: Int?, decision: Decision }

pub data Stall {
  at: Millis,
  length: Millis = 0,
  late: Download,  // As it was when the buffer ran out.
  choices_before: Size,
  actions_before: Size,
  actions_during: Size = 0,  // This includes one that ended it.
}

pub type Player {
  pub readonly policy: Policy,
  pub readonly settings: Settings,
  pub readonly buffer: Buffer,
  pub readonly now: Millis = 0,
  pub readonly phase: Phase = :starting,
  is_paused: Bool = false,
  pub readonly has_quit: Bool = false,
  pub readonly choices: List<Choice> = [],
  pub readonly history: List<Attempt> = [],      // How each choice turned out, once that's known.
  pub readonly actions: List<TimedAction> = [],  // What the viewer has done so far.
  meter: Meter,
  received_at_check: Size = 0,  // What the download had when it was last reconsidered.
  pub readonly startup: Millis = 0,
  pub readonly seek_wait: Millis = 0,
  pub readonly paused: Millis = 0,
  pub readonly time_at_quality: List<Millis>,
  pub readonly stalls: List<Stall> = [],
  on_screen: Size? = none,
  pub readonly switches: Size = 0,
  pub readonly speeds: ProofOnly<List<Speed>> = proof_only([]),  // In each millisecond so far.
}
  // No trial runs with a `high` that its buffer can't reach.
  claim @policy.fits_in(@settings.max_buffer)

  // Every millisecond is accounted for.
  claim @now
    == @startup + @seek_wait + @paused + @time_at_quality.sum() + @stalls.sum(stall => stall.length)

  // Until the first picture, the startup is all of the time that wasn't paused.
  claim if @time_at_quality.sum() == 0 { @now == @startup + @paused }

  // That's because it can't stall, or wait for a seek, until something has been on screen.
  claim (@on_screen is none) == (@time_at_quality.sum() == 0)
  claim if @phase is :starting { @on_screen is none }
  claim if @on_screen is none {
    not @buffer.is_finished()
      and (@phase is :starting or (@phase is :playing and not @buffer.is_empty()))
  }

  // Each choice has a download, which gets what the network carries after its wait, and ends before
  // the next.
  claim @choices.size == @history.size + if @buffer.download is none { 0 } else { 1 }
  claim @speeds.size == @now
  claim every at, attempt in @history {
    follows_from(attempt.download, @choices[at], @settings.latency, @speeds)
      and (attempt.outcome is :arrived) == attempt.download.is_complete()
      and end_of(attempt.download, @choices[at]) <= (@choices.get(at + 1)?.at else @now)
  }
  claim if @buffer.download is some(current) {
    follows_from(current, @choices[@history.size], @settings.latency, @speeds)
      and not current.is_complete()
      and end_of(current, @choices[@history.size]) == @now
  }

  // No byte of a request arrives before its wait is over.
  claim every attempt in @history {
    if attempt.download.received() > 0 { attempt.download.elapsed > @settings.latency }
  }
  claim if @buffer.download is some(current) and current.received() > 0 {
    @now > @choices[@history.size].at + @settings.latency
  }

  // A download is only abandoned a whole number of seconds after its wait, and at least one.
  claim every attempt in @history {
    if attempt.outcome is :abandoned { is_checked_now(attempt.download, @settings.latency) }
  }

  // The ledger counts just those downloads, and as abandoned just the ones that were given up.
  claim @buffer.downloaded
    == @history.sum(attempt => attempt.download.received()) + (@buffer.download?.received() else 0)
  claim @buffer.abandoned == @history.sum(attempt => if attempt.outcome is :abandoned {
    attempt.download.received()
  } else {
    0
  })

  // An abandoned download is replaced at once, by a lower quality with less left to fetch.
  claim every at, attempt in @history {
    if attempt.outcome is :abandoned {
      @choices.get(at + 1) is some(next)
        and next.at == end_of(attempt.download, @choices[at])
        and next.segment == attempt.download.segment
        and leaves_less(next.decision, attempt.download, @buffer.video.value)
    }
  }

  // A request that never got past its wait doesn't change what the speed is estimated from.
  claim @meter.window == @policy.window and @meter.latency == @settings.latency
  claim @meter.recent == meter.measured(@history, @settings.latency).last_items(@policy.window)

  // A stall keeps the latest download, unfinished, as it was at that time.
  claim every stall in @stalls {
    @choices.get(stall.choices_before - 1) is some(latest)
      and follows_from(stall.late, latest, @settings.latency, @speeds)
      and not stall.late.is_complete()
      and end_of(stall.late, latest) == stall.at
  }

fn Player.new(movie: Frozen<Video>, rule: Policy, settings: Settings) -> Player {
  proved require rule.fits_in(settings.max_buffer)

  Player {
    policy: rule,
    settings,
    buffer: Buffer(movie),
    meter: Meter(rule.window, settings.latency),
    time_at_quality: List.filled(movie.qualities.size, 0),
  }
}

pub fn run(
  movie: Frozen<Video>,
  rule: Policy,
  settings: Settings,
  edit events: Timeline,
) -> Player {
  proved require rule.fits_in(settings.max_buffer) and events.past.is_empty()
  proved require events.is_before_quits()
  claim result.policy == rule and result.settings == settings
  claim heeded_quits(result, (old events).actions, (old events).route.length)
  claim lived_through(result, (old events).route.speeds())

  // It never looks ahead: it ends up just as a new one that's told a single event at a time.
  claim replay(Player(movie, rule, settings), events.past) is some(told) and identical(result, told)

  var player = Player(movie, rule, settings)
  player.follow(edit events)
  player
}

fn Player.follow(edit self, edit events: Timeline) {
  proved require events.past.is_empty() and events.is_before_quits() and @now == 0
  claim heeded_quits(self, (old events).actions, (old events).route.length)

  // A policy sees only the past. The choices up to and including this millisecond are the same
  // whatever speed comes next, however long it lasts and whatever happens after that.
  claim continues(@choices, old @choices, old @now)
  claim if events.past.first() is some(:elapse(_) | :idle(_)) {
    continues(@choices, (old self).choices_by_now(), old @now + 1)
  }

  claim @policy == old @policy and lived_through(self, old @speeds + (old events).route.speeds())
  claim replay(old self, events.past) is some(told) and identical(self, told)

  while not @is_over() {
    invariant replay(old self, events.past) is some(told) and identical(self, told)
    invariant lived_through(self, old @speeds + timeline.speeds(events.past))
    invariant @now >= old @now and continues(@choices, old @choices, old @now)
    invariant events.is_before_quits() or @is_over()
    invariant @now <= events.route.now
    invariant every timed in events.actions {
      if timed.action is :quit { @now <= timed.at }
    }

    invariant if events.past.is_empty() { identical(self, old self) }
    invariant if events.past.first() is some(:elapse(_) | :idle(_)) {
      @now > old @now and continues(@choices, (old self).choices_by_now(), old @now + 1)
    }

    event = events.next(@is_idle()) else return
    @handle(event)
  }
}

fn Player.handle(edit self, event: Event) {
  if @is_over() { return }
  match event {
    :elapse(stretch) => @elapse(stretch)
    :idle(gap) => @idle(gap)
    :act(action) => @act(action)
  }
}

pub fn Player.is_over(self) -> Bool {
  claim result == (@has_quit or @buffer.position == @buffer.video.value.length())

  @has_quit or @buffer.is_finished()
}

// For a trial that has been run to its end.
pub fn Player.ending(self) -> Ending {
  if @has_quit { :viewer } else if @buffer.is_finished() { :video } else { :trace }
}

pub fn Player.stalled(self) -> Int { @stalls.sum(stall => stall.length) }

pub fn Player.wasted(self) -> Int {
  // It's every byte that wasn't shown and never can be. After a quit, none can.
  claim result
    == @buffer.downloaded - @buffer.played - if @has_quit { 0 } else { @buffer.ledger().buffered }

  ledger = @buffer.ledger()
  ledger.abandoned + ledger.skipped + if @has_quit { ledger.buffered } else { 0 }
}

fn Player.is_draining(self) -> Bool { @phase is :playing and not @is_paused }

// Until the viewer acts, it will neither play nor download, whatever the network does.
fn Player.is_idle(self) -> Bool {
  @is_paused and @buffer.download is none and not @is_request_due()
}

fn Player.act(edit self, action: Action) {
  // The viewer alone pauses or ends a trial early, and only a seek changes the kind of wait.
  claim @is_paused == (action is :pause or (old @is_paused and action is not :resume))
  claim @has_quit == (action is :quit or old @has_quit)
  spec wait = if old @on_screen is none { Phase.starting } else { Phase.seeking }
  claim @phase == if action is :seek(_) { wait } else { old @phase }

  @actions.push(TimedAction { at: @now, action })
  if @phase is :stalled { @stalls[@stalls.size - 1].actions_during += 1 }

  match action {
    :pause => @is_paused = true
    :resume => @is_paused = false
    :quit => @has_quit = true
    :seek(position) => {
      if @buffer.seek(position) is some(cut_off) {
        end_download(edit @history, edit @meter, cut_off, :cut_off_by_seek)
      }

      // The buffer may have filled during a pause, so the phase can't say if anything was shown.
      @phase = if @on_screen is none { :starting } else { :seeking }
    }
  }
}

// Lives through a stretch of the trace, or as much of it as the viewing lasts.
fn Player.elapse(edit self, stretch: Stretch) {
  require not @is_over()
  claim @now > old @now and continues(@choices, old @choices, old @now)
  claim continues(@choices, (old self).choices_by_now(), old @now + 1)
  claim @now == old @now + stretch.duration or (@now < old @now + stretch.duration and @is_over())
  claim @speeds == old @speeds + network.steady(stretch.speed, @now - old @now)
  claim counts_waits(old self, self)

  end = @now + stretch.duration
  while @now < end and not @is_over() {
    invariant identical(self, old self)
      or (@now > old @now and continues(@choices, (old self).choices_by_now(), old @now + 1))

    @react()
    @advance(stretch.speed, @time_to_next_event(stretch.speed, end - @now))
  }
}

fn Player.idle(edit self, gap: Gap) {
  require @is_idle()
  claim @now == old @now + gap.duration and @speeds == old @speeds + gap.speeds
  claim @choices == old @choices and counts_waits(old self, self)

  @react()  // The last download may just have ended a wait.
  @paused += gap.duration
  @now += gap.duration
  @speeds = proof_only(@speeds + gap.speeds)
}

// Makes the decisions that are due now.
fn Player.react(edit self) {
  claim @now == old @now and continues(@choices, old @choices, @now)

  // It never waits with enough buffered, and never plays on with nothing. Only that begins a stall.
  spec runs_out = (old self).is_draining() and (old @buffer).is_empty()
  spec has_enough =
    (old @buffer).level() >= (old @settings).min_buffer or (old @buffer).has_the_rest()
  claim @stalls.size == old @stalls.size + if runs_out { 1 } else { 0 }
  claim @phase == if runs_out { :stalled } else if has_enough { :playing } else { old @phase }

  // The network is only left idle when the buffer is full, or has the rest of the video.
  claim if old @buffer.download is none {
    (@buffer.download is none) == (@buffer.has_the_rest() or @buffer.level() > @settings.max_buffer)
  }

  // However small the buffer is, the buffer policy asks for the highest quality once it's full.
  spec is_full = (old @buffer).level() >= (old @settings).max_buffer
  claim if @policy.kind is :buffer and is_full and old @buffer.download is none {
    if @buffer.download is some(asked) {
      asked.quality == @buffer.video.segments[asked.segment].sizes.size - 1
    }
  }

  @update_phase()
  @reconsider()
  if @is_request_due() { @request(@policy.choose(@view())) }
}

fn Player.update_phase(edit self) {
  if @phase is not :playing {
    if @buffer.level() >= @settings.min_buffer or @buffer.has_the_rest() { @phase = :playing }
  } else if @buffer.is_empty() and not @is_paused {
    late = @buffer.download else panic("a segment is requested before the buffer runs out")
    @stalls.push(Stall {
      at: @now,
      late,
      choices_before: @choices.size,
      actions_before: @actions.size,
    })

    @phase = :stalled
  }
}

fn Player.reconsider(edit self) {
  current = @buffer.download else return
  receiving = current.time_since_wait(@settings.latency)
  if not @policy.abandons or receiving <= 0 or receiving % policy.check_interval != 0 { return }

  speed = (current.received() - @received_at_check) * millibits_per_byte / policy.check_interval
  @received_at_check = current.received()
  decision = @policy.reconsider(@view(), current, speed) else return
  @request(decision)
}

// How much longer the download has to wait for its first byte, if there's one that does.
fn Player.wait_left(self) -> Span? {
  current = try @buffer.download
  Span.of(-current.time_since_wait(@settings.latency))
}

fn Player.wants_more(self) -> Bool { @buffer.download is none and not @buffer.has_the_rest() }

fn Player.is_request_due(self) -> Bool { @wants_more() and @buffer.level() <= @settings.max_buffer }

fn Player.view(self) -> View {
  // A request that never got past its wait has no place in the window, and every other one has.
  spec measured = meter.measured(@history, @settings.latency)
  claim result.recent == measured.last_items(@policy.window)

  View {
    segment: @buffer.video.segments[@buffer.next_segment()],
    level: @buffer.level(),
    is_draining: @is_draining(),
    recent: @meter.recent,
  }
}

// If a download is under way, this takes its place.
fn Player.request(edit self, decision: Decision) {
  proved require if @buffer.download is some(current) {
    leaves_less(decision, current, @buffer.video.value)
      and is_checked_now(current, @settings.latency)
  }

  if @buffer.download is not none {
    end_download(edit @history, edit @meter, @buffer.abandon(), :abandoned)
  }

  @choices.push(Choice {
    at: @now,
    segment: @buffer.next_segment(),
    level: @buffer.level(),
    estimate: policy.estimate_speed(@meter.recent),
    decision,
  })

  @buffer.request(decision.quality)
  @received_at_check = 0
}

// It takes two fields and not the player, whose claims don't hold partway through a change.
fn end_download(edit history: List<Attempt>, edit meter: Meter, ended: Download, outcome: Outcome) {
  attempt = Attempt { download: ended, outcome }
  history.push(attempt)
  meter.add(attempt)
}

// How far time can jump before something may need a reaction, up to `limit`.
fn Player.time_to_next_event(self, speed: Speed, limit: Span) -> Span {
  var time: Int = limit
  if @wait_left() is some(left) {
    time = min(time, left)
  } else if @buffer.download is some(current) {
    if current.time_left(speed) is some(left) { time = min(time, left) }
    if @policy.abandons {
      receiving = current.time_since_wait(@settings.latency)
      time = min(time, policy.check_interval - receiving % policy.check_interval)
    }
  }

  if @is_draining() {
    time = min(time, @buffer.left_in_segment())
    if @wants_more() { time = min(time, @buffer.level() - @settings.max_buffer) }
  }

  time
}

fn Player.advance(edit self, speed: Speed, duration: Span) {
  proved require if @wait_left() is some(left) { duration <= left }

  // Playback uses only what had arrived before this time began, so it has to go first.
  claim if @buffer.position != old @buffer.position {
    not (old @buffer).is_empty() and duration <= (old @buffer).left_in_segment()
  }

  claim @time_at_quality.sum() - (old @time_at_quality).sum()
    == @buffer.position - old @buffer.position
  claim @speeds == old @speeds + network.steady(speed, duration)
  claim @now == old @now + duration and counts_waits(old self, self)
  claim @buffer.position
    == old @buffer.position + if (old self).is_draining() { duration } else { 0 }
  claim if not @is_paused and @phase is :seeking { @seek_wait == old @seek_wait + duration }

  is_before_first_byte = @wait_left() is not none
  match @phase {
    _ if @is_paused => @paused += duration
    :starting => @startup += duration
    :seeking => @seek_wait += duration
    :stalled => @stalls[@stalls.size - 1].length += duration
    :playing => {
      quality = @buffer.play(duration)
      @time_at_quality[quality] += duration
      if @on_screen is some(previous) and previous != quality { @switches += 1 }
      @on_screen = quality
    }
  }

  if is_before_first_byte {
    @buffer.wait(speed, duration)
  } else if @buffer.receive(speed, duration) is some(arrived) {
    end_download(edit @history, edit @meter, arrived, :arrived)
  }

  @now += duration
  @speeds = proof_only(@speeds + network.steady(speed, duration))
}
