// Merges a trace and the viewer's actions into the one sequence that a player lives through.
import ./network { Stretch }
import ./viewer { Action, TimedAction }

pub type Event = elapse(Stretch) | act(Action)

// The actions have to be in order of time. Any at or after the trace's end are left out.
pub fn merge(stretches: [Stretch], actions: [TimedAction]) -> List<Event> {
  var events = List<Event>(), now = 0, next_action = 0
  for stretch in stretches {
    end = now + stretch.duration
    while actions.get(next_action) is some(timed) and timed.at < end {
      if timed.at > now {
        events.push(:elapse(Stretch { ..stretch, duration: timed.at - now }))
      }

      events.push(:act(timed.action))
      now = timed.at
      next_action += 1
    }

    events.push(:elapse(Stretch { ..stretch, duration: end - now }))
    now = end
  }

  events
}

test "an action splits the stretch that it's in" {
  stretches = [Stretch { duration: 10, speed: 1 }, Stretch { duration: 10, speed: 2 }]
  actions = [4, 10, 10, 20].map(at => TimedAction { at, action: :seek(at) })
  expect merge(stretches, actions) == [
    :elapse(Stretch { duration: 4, speed: 1 }),
    :act(:seek(4)),
    :elapse(Stretch { duration: 6, speed: 1 }),
    :act(:seek(10)),
    :act(:seek(10)),
    :elapse(Stretch { duration: 10, speed: 2 }),
  ]
}
