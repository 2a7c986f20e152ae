// Merges a trace and the viewer's actions into the one sequence that a player lives through.
import ./network { Stretch }
import ./units { Speed }
import ./viewer { Action, TimedAction }

pub type Event = elapse(Stretch) | act(Action)

// The speed in each millisecond that these events last.
pub spec fn speeds(events: [Event]) -> [Speed] {
  last = events.last() else return []
  before = speeds(events[..events.size - 1])
  if last is :elapse(stretch) {
    before + network.steady(stretch.speed, stretch.duration)
  } else {
    before
  }
}

// Any actions at or after the trace's end are left out.
pub fn merge(stretches: [Stretch], actions: [TimedAction]) -> List<Event> {
  require viewer.is_in_order(actions)

  // No millisecond of the trace is lost, added or given another speed.
  claim speeds(result) == network.speeds(stretches)

  var events = List<Event>(), now = 0, next_action = 0
  for done, stretch in stretches {
    end = now + stretch.duration
    while actions.get(next_action) is some(timed) and timed.at < end {
      invariant end - stretch.duration <= now < end
      invariant speeds(events)
        == network.speeds(stretches[..done])
          + network.steady(stretch.speed, stretch.duration - (end - now))
      invariant if actions.get(next_action) is some(next) { now <= next.at }

      if timed.at > now {
        events.push(:elapse(Stretch { ..stretch, duration: timed.at - now }))
      }

      events.push(:act(timed.action))
      now = timed.at
      next_action += 1
    }

    events.push(:elapse(Stretch { ..stretch, duration: end - now }))
    now = end
  }

  events
}

test "an action splits the stretch that it's in" {
  stretches = [Stretch { duration: 10, speed: 1 }, Stretch { duration: 10, speed: 2 }]
  actions = [4, 10, 10, 20].map(at => TimedAction { at, action: :seek(at) })
  expect merge(stretches, actions) == [
    :elapse(Stretch { duration: 4, speed: 1 }),
    :act(:seek(4)),
    :elapse(Stretch { duration: 6, speed: 1 }),
    :act(:seek(10)),
    :act(:seek(10)),
    :elapse(Stretch { duration: 10, speed: 2 }),
  ]
}
