// The events on a trace of two rows, with seeks at these times.
fn events(times: [Int], is_idle: Bool) -> List<Text> {
  stretches = [Stretch { duration: 10, speed: 1 }, Stretch { duration: 10, speed: 2 }]
  actions = times.map(at => TimedAction { at, action: :seek(at) })
  recording = routes.Trace("", stretches)
  var timeline = Timeline(Route(recording), actions), found = List<Text>()
  while timeline.next(is_idle) is some(event) {
    found.push(match event {
      :elapse(stretch) => "{stretch.duration} ms at {stretch.speed}"
      :idle(gap) => "{gap.duration} ms idle"
      :act(action) => "{action}"
    })
  }

  found
}

test "an action splits the stretch that it's in" {
  expect events([4, 10, 10, 20], is_idle: false)
    == ["4 ms at 1", "seek(4)", "6 ms at 1", "seek(10)", "seek(10)", "10 ms at 2"]
}

test "an idle player jumps to the next action, and never past the end" {
  expect events([14, 25], is_idle: true) == ["14 ms idle", "seek(14)", "6 ms idle"]
}
