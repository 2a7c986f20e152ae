import ./network
import ./routes { Route, Trace }
import ./timeline { Timeline }
import ./worlds

fn stalls(trial: Player, lead_up: Int) -> Text {
  List.filled_by(trial.stalls.size, number => one_stall(trial, number, lead_up)).join("")
}

// Five segments of two seconds, at 100 and 400 kbps.
fn explained(rule: Str, speeds: Str, deeds: Str = "", lead_up: Int = 1, latency: Int = 0) -> Text {
  movie = video.parse("duration,low,high\n{"2,25000,100000\n".repeat(5)}")
  actions = viewer.parse("time,action,position\n{deeds}", movie.length())
  recording = Trace("", network.parse("duration,kbps\n{speeds}"))
  var events = Timeline(Route(recording), actions)
  settings = player.Settings { min_buffer: 2000, max_buffer: 30_000, latency }
  chosen = policy_text.parse(rule, settings.max_buffer)
  trial = player.run(Frozen.of(movie), chosen, settings, edit events)
  stalls(trial, lead_up)
}

test "a stall that a lower quality would have avoided" {
  expect explained("speed", "1.25,800\n5,160\n60,800", lead_up: 9) == """

    Stall 1 of 1 with speed: at 4.250 s for 2.000 s
      0.000 s  asks for segment 1 in low (100 kbps), with 0.000 s buffered
                 why: no speed has been measured yet
                 result: arrived after 0.250 s, at 800 kbps
      0.250 s  asks for segment 2 in high (400 kbps), with 2.000 s buffered
                 why: it's the best that fits in 85% of the estimated 800 kbps
                 result: arrived after 1.000 s, at 800 kbps
      1.250 s  asks for segment 3 in high (400 kbps), with 3.000 s buffered
                 why: it's the best that fits in 85% of the estimated 800 kbps
                 result: arrived after 5.000 s, at 160 kbps
      4.250 s  the buffer runs out, with 60,000 of 100,000 bytes received
      From 1.250 s until the stall, the network averaged 160 kbps.
      Asking then for segment 3 in low, and keeping to it, would have been in time.

    """
}

test "a tunnel that nothing would have got through, with every try at the late segment" {
  expect explained("speed,abandon", "1.25,800\n9,0", "2,pause,\n3,resume,\n6,pause,") == """

    Stall 1 of 1 with speed,abandon: at 5.250 s for 0.750 s, until the trial ended
      1.250 s  asks for segment 3 in high (400 kbps), with 3.000 s buffered
                 why: it's the best that fits in 85% of the estimated 800 kbps
                 result: abandoned after 1.000 s, with 0 of 100,000 bytes received
      2.000 s  the viewer pauses
      2.250 s  asks for segment 3 in low (100 kbps), with 2.250 s buffered
                 why: the last try was on course to be late, at 0 kbps just now
                 result: still downloading when the trial ended
      3.000 s  the viewer resumes
      5.250 s  the buffer runs out, with 0 of 25,000 bytes received
      6.000 s  the viewer pauses
      From 1.250 s until the stall, the network averaged 0 kbps.
      No quality of segment 3 would have arrived in time.

    """
}

test "hindsight counts the bytes of a download that was abandoned" {
  // High is given up with 30,000 bytes to go, in a lull. Low then gets 24,000 of its 25,000.
  text = explained("speed,abandon", "1.25,800\n1,560\n1,0\n1,192\n9,0")
  expect text.contains("abandoned after 2.000 s, with 70,000 of 100,000 bytes received")
  expect text.contains("From 1.250 s until the stall, the network averaged 251 kbps.")
  expect text.contains("Asking then for segment 3 in low")
}

test "the buffer's and the hybrid's reasons are given" {
  by_buffer = explained("buffer,low=1,high=4", "1,800\n60,0", lead_up: 9)
  expect by_buffer.contains("why: the buffer is at most 1.000 s\n")
  expect by_buffer.contains("why: the buffer is 33% of the way from 1.000 s to 4.000 s\n")
  expect by_buffer.contains("why: the buffer is at least 4.000 s\n")

  hybrid = explained("hybrid", "1,800\n60,0", lead_up: 9)
  expect hybrid.contains("800 kbps suggests high, and the buffer low, but a higher quality would")
  expect hybrid.contains("800 kbps suggests high, and the buffer low\n")
}

test "the hybrid names the quality that the buffer suggests" {
  // At 200 kbps the speed only ever suggests low, and 3 s of buffer suggests high.
  text = explained("hybrid,low=1,high=3", "2,200\n60,0", lead_up: 9)
  expect text.lines().filter(line => line.contains("suggests")).map(line => line.trim()) == [
    "why: 85% of the estimated 200 kbps suggests low, and the buffer low",
    "why: 85% of the estimated 200 kbps suggests low, and the buffer high, but a higher quality "
      + "would take over half of the buffer",
  ]
}

test "only the last stall lasts until the trial ends" {
  text = explained("buffer", "0.25,800\n3,0\n0.25,800\n9,0")
  expect text.lines().filter(line => line.starts_with("Stall")) == [
    "Stall 1 of 2 with buffer: at 2.250 s for 1.250 s",
    "Stall 2 of 2 with buffer: at 5.500 s for 7.000 s, until the trial ended",
  ]
}

test "a download that a seek cut off isn't said to have arrived" {
  text = explained("speed", "0.25,800\n9,0", "3,seek,8")
  expect text.lines().filter(line => line.contains("result:")).map(line => line.trim())
    == ["result: cut off by a seek after 2.750 s"]
}

test "a quality that would have arrived just as it was needed is in time" {
  // Low takes 25,000 bytes, which is a second at 200 kbps.
  expect explained("speed", "1.25,800\n1,200\n9,0").contains("Asking then for segment 3 in low")
  expect explained("speed", "1.25,800\n1,199.999\n9,0").contains("No quality of segment 3")
}

test "what the network could have carried in the wait is in its average, but helps no quality" {
  // The second segment is asked for at 0.75 s, and only its wait is fast.
  text = explained("buffer", "1.25,800\n9,0", latency: 500)
  expect text.contains("From 0.750 s until the stall, the network averaged 200 kbps.")
  expect text.contains("No quality of segment 2")
}

test "a request that's kept to would have had the replacement's wait to arrive in" {
  // High is asked for at 0.75 s and replaced at 2.25 s. Low needs 0.5 s at 400 kbps.
  (kbps, advice) = each(("400", "Asking then for segment 2 in low"), ("399.999", "No quality"))
  text = explained("speed,abandon,safety=400", "0.75,800\n1.5,0\n0.5,{kbps}\n9,0", latency: 500)
  expect text.contains("abandoned after 1.500 s, with 0 of 100,000 bytes received")
  expect text.contains("2.750 s  the buffer runs out, with 0 of 25,000 bytes received")
  expect text.contains("From 0.750 s until the stall, the network averaged 100 kbps.")
  expect text.contains(advice)
}

test "no quality is in time if the wait outlasts the buffer" {
  text = explained("buffer", "60,8000", latency: each(2000, 2001, 10_000))
  expect text.contains("the network averaged 8,000 kbps.\n  No quality of segment 2")
}

test "an action in the same millisecond as the stall is shown before it" {
  expect explained("speed", "0.25,800\n9,0", "2.25,pause,\n3,resume,")
    .contains("  3.000 s  the viewer resumes\n  3.000 s  the buffer runs out")
}

test "a buffer that's just at a policy's limit has reached it" {
  expect explained("buffer,low=2,high=3", "0.25,800\n9,0").contains("is at most 2.000 s\n")
  expect explained("buffer,low=1,high=2", "0.25,800\n9,0").contains("is at least 2.000 s\n")
}

expect explained("speed", "60,800") == ""

test "hindsight agrees with adding up the trace" (seed: u64, lead_up: u8) {
  world = worlds.generate(seed, has_latency: each(false, true))
  trial = world.run()
  speeds = world.speeds()
  for stall in trial.stalls {
    view = hindsight(trial, stall)
    first = trial.choices[view.first_request]
    expect first.segment == stall.late.segment and first.decision.reason is not :replacement(_)

    meanwhile = speeds[first.at..stall.at]
    expect view.millibits == meanwhile.sum()
    capacity = meanwhile.sum() - meanwhile.first_items(world.settings.latency).sum()
    expect view.in_time == trial.buffer.video.segments[first.segment].sizes.find_last_where(
      size => size * 8000 <= capacity
    )
  }

  text = stalls(trial, Int(lead_up) + 1)
  expect text.count("the buffer runs out") == trial.stalls.size
}
