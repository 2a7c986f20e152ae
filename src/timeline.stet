// Merges a trace and the viewer's actions into the one sequence that a player lives through.
import ./network { Stretch }
import ./routes { Gap, Route }
import ./units { Speed }
import ./viewer { Action, TimedAction }

pub type Event = elapse(Stretch) | idle(Gap) | act(Action)

// The speed in each millisecond that these events last.
pub spec fn speeds(events: [Event]) -> [Speed] {
  last = events.last() else return []
  before = speeds(events[..events.size - 1])
  match last {
    :elapse(stretch) => before + network.steady(stretch.speed, stretch.duration)
    :idle(gap) => before + gap.speeds
    :act(_) => before
  }
}

// Each event is only worked out when it's asked for, so a viewing that ends early doesn't pay for
// the rest.
pub type Timeline {
  pub readonly route: Route,
  pub readonly actions: [TimedAction],
  next_action: Size = 0,
  pub readonly past: ProofOnly<List<Event>> = proof_only([]),
}
  // No millisecond of the route is lost, added or given another speed.
  claim speeds(@past) == @route.speeds()[..@route.now]

  claim viewer.is_in_order(@actions)
  claim every index in @next_action..@actions.size { @route.now <= @actions[index].at }

// Every quit is still to come.
pub spec fn Timeline.is_before_quits(self) -> Bool {
  every index, timed in @actions {
    if timed.action is :quit { index >= @next_action }
  }
}

pub fn Timeline.new(route: Route, actions: [TimedAction]) -> Timeline {
  proved require route.now == 0 and viewer.is_in_order(actions)

  Timeline { route, actions }
}

// Actions after the route's end are left out. If the player `is_idle`, all of the time until the
// next action or that end is one event.
pub fn Timeline.next(edit self, is_idle: Bool) -> Event? {
  claim @route.speeds() == (old @route).speeds()
  claim @past == if result is some(event) { old @past + [event] } else { old @past }
  claim if result is none { speeds(@past) == @route.speeds() }

  // No quit is passed over, unless it's after the route's end.
  claim @actions == old @actions
  claim if (old self).is_before_quits() and result is not some(:act(:quit)) { @is_before_quits() }
  claim if result is none {
    every index in @next_action..@actions.size { @actions[index].at > @route.length }
  }

  until = @actions.get(@next_action)?.at else @route.length
  event: Event = if @route.now == until or @route.now == @route.length {
    :act(try @take_due_action())
  } else if is_idle {
    :idle(@route.skip(until))
  } else {
    :elapse(@route.advance(until))
  }

  @past = proof_only(@past + [event])
  event
}

// At the route's end only a quit counts, so other actions are passed over.
fn Timeline.take_due_action(edit self) -> Action? {
  while @actions.get(@next_action) is some(timed) and timed.at == @route.now {
    @next_action += 1
    if @route.now < @route.length or timed.action is :quit { return timed.action }
  }

  none
}
